# Is This Batch Recalled?

A drill for recall hotline agents. Made-up callers read out codes from the very edges of a notice, some with a smudged character or a torn label. The page learns what each agent overlooks, and reports who is ready for the phones.

- **Recall** is where a supervisor describes the code's segments (lists, numbers and dates), enters the batches and their exceptions, and tries real codes against them. The page opens with a sample.
- **Drill** is where an agent answers Covered, Not covered or Ask for more, with the keys 1, 2 and 3. After each call they see the nearly identical code across the edge, or all that the gap could have hidden.
- **Team** shows who is ready, and which segment or exception the others miss. "Add a sample team" fills it with five made-up agents, four of whom have a bad habit for the drill to find.

It's written in Stet, whose pages are experimental. It has no server, and has only been tried in Chromium. These commands need Node 22.15 or later.

    stet run --watch    # serves it at http://127.0.0.1:8080
    stet test           # a few tests need Chromium
    stet prove
    stet release        # writes the site to site/dist

## The rules

1. **Both ends of a listed range are covered.** An exception's range includes its ends too, and only takes codes out of its own batch.
2. **A smudged code is decidable only if every allowed character in that spot gives the same verdict.** The same goes for the values of a missing segment.
3. **An agent who recently cleared a recalled product is never reported as ready.**

The brief leaves these open, and this is what was decided.

- A character is *allowed* if it gives its segment a value that was really made: a listed code, a number in range, or a real day of production. The notice lists those.
- *Clearing* is saying "not covered" when that's wrong, even if the right answer was to ask for more. In the drill, such a caller's product always is recalled.
- It's *recent* until both an hour and 20 more calls have gone by. Reloading, changing the notice, or leaving the team and coming back doesn't lift that hold.
- To be *ready*, an agent also needs 18 of their last 20 calls right, and has to pass every check. There's one for each side of each edge, and for gaps that matter and gaps that don't. One right answer passes a check, or two in a row after a miss.
- Changing the codes or the batches makes everyone qualify again. Rewording doesn't.
- An agent *overlooks* a topic if they missed at least two of their last ten calls on it.

## What's proved

The rules are in site/src/rules, which has no state or views. These hold for every call that returns.

- A code is recalled just when it's within all of some batch's limits, ends included, and isn't within one of that batch's exceptions (batches.stet). Turning what the supervisor types into those limits is only tested.
- The right answer is never "not covered" for a recalled product, or "covered" for a safe one, whatever a gap hides. A whole code is always decided (verdicts.stet).
- A smudged code is decided just when all the allowed characters agree, and a torn one just when all the segment's values do (verdicts.stet). Printing and reading a segment, which is what says that a character is allowed, is only tested.
- Answering "not covered" about a recalled product is marked as clearing it (coaching.stet). An agent whose record has a recent one is on hold, and not ready, in their standing and in their row of the report (readiness.stet and roster.stet). Saving the record, drawing the row and writing the CSV are only tested.
- Nobody is ready unless their latest answer to every check of this notice was right (readiness.stet). Finding the checks, and telling that a notice has changed, are only tested.

## What's only tested

Everything else, including that a careful agent does become ready.

- The edges and their twin codes are compared with a full search, on generated batches that overlap.
- Made-up agents with one habit each take the drill, which has to name that habit.
- The page tests answer calls from their own copy of the sample notice, and read back the debrief, the report and the editor. Some use several tabs at once.

## Limits

- Records stay in one browser. A recall can go to another computer as a file, and the report as a CSV, but records can't be merged.
- There are no passwords, and holds go by the device's clock. Anyone can edit the recall, or sign in under another name.
- A call has at most one gap. A list's codes all have the same length, and dates are from 2000 to 2099. For a year and a week, use two number segments.
- The search for an edge tries up to 500 kinds of code, so on a very tangled notice it could miss one that other batches almost wholly hide.

## Stet's parts

The page uses the look, data_table, sortable, combobox's MultiSelect, dialog, toasts, menus, shortcuts, uploads, relative_time, avatar and icons. It leaves out these.

- tabs, since the three screens are links in the look's own bar, so that Back and a reload work.
- panes, since the notice has to go under the call on a phone, and the page scrolls as a whole.
- tooltips, since each mark has its words or a legend beside it, which a phone can show too.
