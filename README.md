# Is This Batch Recalled?

This page trains the people who answer a recall hotline. A supervisor describes how the product's codes are built, and enters the batches that are recalled. Made-up callers then read out codes from the very edges of that notice, some with a smudged character or a torn label. An agent answers Covered, Not covered or Ask for more. The page learns what each agent overlooks, and reports who is ready for the phones.

It has no server and no accounts, and keeps everything in the browser.

## Try it

You need Stet, and Node 22.15 or later. Run this in the project's folder, and open http://127.0.0.1:8080 in a browser that hasn't used the page before.

    stet run --watch

**1. Set up the recall.** Press "Recall". It opens on a sample about kettles, whose codes have a model, a plant, a date and a line. Batch A is models K20 and K26 from plant LD, made from 9 March to 17 April 2026, except on lines 5 and 6. Batch B is model K28 from plants LZ and GZ, made from 1 to 24 June. Type these into "Try a code".

| Code | The page says | Why |
|-|-|-|
| `K20-LD-260417-1` | Covered | 17 April is Batch A's last day. |
| `K20-LD-260418-1` | Not covered | It's a day too late. |
| `K20-LD-26041?-1` | Ask for more | The smudge could hide either of those days. |

Change "Product" to `Our kettle`, and press "Save recall". The page says "Saved. The drill has 35 checks." For a recall of your own, begin with "Start from" and "A blank recall".

**2. Take some calls.** Press "Drill", type the name `Ann`, and press "Start taking calls". Give these answers, with the buttons or the keys 1, 2 and 3, and press "Next call" after each.

| The caller's code | Answer | The page says |
|-|-|-|
| `K26-LD-260417-1` | Covered | Right. That one is recalled. |
| `K28-GZ-260624-1` | Covered | Right. That one is recalled. |
| `K28-LZ-??????-3` | Ask for more | Right. It could go either way. |
| `K28-GZ-260609-5` | Not covered | You cleared a recalled product. |

The last answer is wrong, since line 5 is only spared in Batch A. It puts Ann on hold, and the page says "The hold lifts after 20 more calls and 60 minutes." Had she answered every call rightly, she would be Ready within 45 calls.

After each call, the *debrief* shows the nearly identical code across the edge, which is its *twin*. Or it names the range or the picked code that decided the call, or lists all that a gap could have hidden.

**3. Read the report.** Press "Team". Ann is On hold, with 3 of 35 checks passed. Click her row to open her sheet, which has her mistakes and her checks. Close that, and press "Download CSV". Her row in it begins `Ann,On hold,3,35,4`, where 4 is her number of calls.

Team also shows when each agent last took a call on this notice, and which segment or exception they overlook. While it's empty, "Add a sample team" fills it with five made-up agents, four of whom have a bad habit for the drill to find.

## What you can rely on

These things are proved, which means that they hold for any input, as long as the code runs to its end.

- A code gets the verdict that the notice gives it, and both ends of a range count. A code with a gap is decided just when all that the gap could hide agrees.
- An agent whose record has a recent clearing of a recalled product is on hold, and is never ready.
- Adding results to an agent's record loses no answer, counts none twice, and gives the same answers in any order.

Saving and loading are only tested. So are what the screens and the CSV show, which names match, and finding the checks that an agent has to pass. [What's proved, and what's only tested](#whats-proved-and-whats-only-tested) goes through each rule. Read the [limits](#limits) too, before you rely on a report.

## Running a team on several desks

Each browser keeps its own records, and results travel between them as files.

1. **Give every desk the same recall.** Press "Download" on Recall, and at each desk "Open" that file and save it. Check that the desks' clocks are right.
2. **Have agents press "Hand in my results"** on Drill when they stop, and send you the file. At a desk that's shared, "Download results" on Team has everyone's, even those who are off the team.
3. **Press "Add results" on your Team,** and choose as many files as you like. The page says what each one brought, until you dismiss that or reload. If it says that an agent's answers were on another notice, that desk's recall differs from yours.
4. **Look at Last call before you trust a row,** since the report knows only what has been handed in. The table has 25 agents to a page. The CSV has them all, with the recall's name and the time of the report. Its times are in your own time zone, and it guards names that look like formulas.
5. **If agents change desks, add your own "Download results" at each one.** Their progress and their holds then follow them.

To correct a name, open the agent's sheet on Team, press "Rename", edit the name and press "Save name". One desk is enough, and adding its "Download results" at another gives that the new name too.

## The rules

The code refers to these by their numbers. No question about them is open.

### 1. Both ends of a listed range are covered

An exception's range includes its ends too, and only takes codes out of its own batch.

### 2. A smudged code is decidable only if every allowed character in that spot gives the same verdict

The same goes for the values of a missing segment. A character is *allowed* if it gives its segment a value that was really made: a listed code, a number in range, or a real day of production. The notice lists those.

### 3. An agent who recently cleared a recalled product is never reported as ready

*Clearing* is saying "not covered" when that's wrong, even if the right answer was to ask for more. In the drill, such a caller's product always is recalled. A clearing puts the agent *on hold* until both an hour and 20 more calls have gone by. No other mistake does, even if it can't be saved.

- **Nothing lifts a hold sooner.** It outlasts a reload, a change of notice, a rename, and leaving the team and coming back.
- **It travels in files,** whatever caused it, and whichever notice it was on. Its hour runs from the clearing. Later calls at any desk count toward its 20, and earlier ones never do.
- **When clocks disagree, it's kept the longer.** A call at another desk counts only if its time is later than the clearing's, and than any time that the agent's record at the clearing's desk already had.
- **Calls under another name don't work it off.** If one desk kept two records under names that now match, the hold keeps the calls and the time that it had left. That's so at the desk and in any one file from it, even if the clearing had already been handed in. Results in separate files count as two desks' do.
- **It outlasts a failed save.** Each agent's recent clearings are also kept in a small *note*, apart from their record. A clearing that the record has lost is put back in its own place, so later calls still count.
- **A note that's gone or damaged counts as a clearing.** One that can't be brought up to date is removed, which works even when storage is full. Nobody knows when that clearing was, so its hour runs from when the record is next saved, which handing in does. In a file it's a hold, and isn't counted as a new answer.

### 4. Nobody is ready without passing every check

To be *ready*, an agent has to be off hold, have 18 of their last 20 calls right, and pass every *check*. One right answer passes a check, or two in a row after a miss.

- There's a check for each side of each *edge*, which is a place where a small change to a code tips the verdict. There are checks for gaps that matter, and for gaps that don't.
- There's one for every end of a range that matters, and every picked code that matters, up to 30 a line. That goes for numbers, dates and lists, in batches and exceptions. An end or a picked code *matters* if a code that was made has that value, and would get the other verdict if the line left it out. Its check asks only such codes, whole, and it gets no second if another check does that already.
- A miss counts toward its segment or exception. An agent *overlooks* a topic if they missed at least two of their last ten calls on it.
- Answers count only toward the notice that they were given on. So changing the codes or the batches makes everyone qualify again, and going back to an earlier notice brings back its answers. Rewording changes nothing.

### 5. Two names are one agent's if they match, or if a rename links them

So no way of typing a name gets an agent out of a hold, whether it's typed now, or is in a record, a rename or a file from earlier.

- **Names match** if they differ only in white space, case, how an accent was typed, or characters that print nothing. Any run of white space counts as one space, and I, İ, ı and i count as one letter.
- **A renamed agent's old name stays theirs.** Signing in under it, or adding a file that has it, reaches the same record. The exception is a name that was given by a rename and replaced before it was *used*, so that renaming the wrong agent can be undone. Signing in, answering, leaving the team, and downloading or adding the agent's results all use it.
- **A file has all of an agent's names,** and results that share any name are one agent's. If that's true of two agents here, they become one, as if their answers had come from two desks.
- **Records that turn out to be one agent's** give them all their answers and holds. The agent is on the team if any of those records was.
- **Names are shown** with single spaces, and without what prints nothing. The latest rename gives the name, wherever it was made, and the page says when a file changes one.
- **A blank name is refused,** at sign-in and as a rename. A saved record with a blank name stays on Team until it's taken off, but nobody can sign in to it, and other desks leave out its results until it's renamed. An agent with a saved blank rename is shown under their name before that, in lower case, until they're renamed.

### 6. Nobody is drilled or reported on the sample in place of a recall that can't be read

Drill and Team then show only a message, with a link to Recall, and the keys answer nothing. Recall opens on the sample with a warning, though work that was begun before the damage stays in the form. Saving any sound recall there, even the untouched sample, asks no question and brings Drill and Team back in every tab. Records and holds are kept throughout. A browser that has never saved a recall opens on the sample.

### 7. A debrief's closest batch covers its twin

The segment that it names is the one in which the two codes differ, and no reason names a line that the code fits as one that it doesn't. For a whole code that fits no batch, the *closest* batch is the one with the fewest lines that don't fit, and the reason names the first of those lines. A code that fits a batch, and that an exception takes out, is told that instead. A tie is broken by these, in turn:

1. In a debrief that shows a twin, a batch that covers the twin. "Try a code" has no twin, so it may name another batch for the same code.
2. The fewest lines of listed codes that don't fit.
3. The least distance outside the batch's ranges, in numbers or days, added up.
4. The earlier batch.

### 8. Files give the same answers and standing in any order, however often they're added

An answer counts once, by whatever route it came. Answers go by their times, but each desk's keep their order, even if its clock was put back. If answers from two desks have the same time, a wrong one is the later. A new answer comes after all of the agent's that its desk already has, even those from a desk whose clock is ahead.

### 9. A desk's file gives its agents the standing that they have at that desk

That's when it's added in an empty browser with the same recall. Results are all of an agent's answers, on every notice, and any hold.

### 10. Adding results never loses an answer or a hold

Rule 3 holds for a clearing in any file that was added.

### 11. A file takes nobody off the team, and never changes the recall

Anyone who is on the team in the file joins it here, unless they were taken off here and the file has no new answer of theirs. Someone who has only come in files, in which they were off the team, wasn't taken off here.

A file is refused whole if it isn't results, can't be read in full, or has a blank rename. Results under a blank name are left out, the page says so, and the rest of their file is added. Nothing is handed in or added while the recall or the records can't be read.

### 12. A rename changes only the name, and no two agents on Team have matching names

The agent has the same checks, calls, last call and hold. Team, the CSV, Drill and later files show the new name, and a tab where the agent is signed in stays so, on the same call.

The name is tidied as at sign-in, and may be as long. Changing only its case is allowed. It's refused if rule 5 makes it another agent's in this browser, on the team or off it. A sample agent can't be renamed, and nobody can be renamed to a sample agent's name, even where there has never been a sample team. A rename that's refused, cancelled or can't be saved changes nothing.

### 13. A saved recall has every limit that was typed, and just the codes that were chosen

- A date that's unfinished or doesn't exist never counts as blank, even after a reload, a visit to another screen, or a download that's opened elsewhere. A browser won't say what was half typed, so once the form is drawn again, that field is marked but shows no digits. Type the whole date, or empty it with Backspace, Delete or "Empty both dates".
- Typing a listed code in full, in either case, and pressing Enter gives that code and no other, even if it's chosen already. Text that's left in a list's field counts as a code, and has to be on the list. A code that a file picks twice is shown once.
- The editor asks before it drops unsaved work, or saves over a recall that another tab has changed.

### 14. The page says when it can't save or read

- Calls are paused once a save fails, and the agent is offered "Try saving again". So the drill needs a browser that allows storage. A record that couldn't be saved takes in whatever other tabs save meanwhile.
- A recall or a new name that couldn't be saved stays in its form, and the old one stands. A saved name is kept apart from the record, and in it too from its next save, so either can be damaged without parting the agent from their hold.
- Results that couldn't be saved count in that tab, which says so beside the file's name. Add the file again once there's room. A clearing among them is kept by the note or by its removal, so its hold may run from later than the clearing.
- If the browser refuses to read the records, Drill and Team say so, and no record is changed.
- Team names any record that can't be read. That agent starts again at their next sign-in, with their hold and any answers that are still saved under another of their names. A file of their results brings the rest back. Until then, "Download results" has just their hold, and has them off the team.

## Limits

Stet's pages are experimental. This one has only been tried in Chromium, and not with a screen reader.

**The drill**

- If one line has more than 30 picked codes that matter, 30 of them are checked. They're drawn from the whole line, and are the same at every desk. An agent can be Ready without meeting the rest.
- Calls with a gap come from a sample of the edges' codes, and smudges also from within 400 values of an edge. A kind of gap that none of those gives has no check, so an agent can be Ready without meeting a rare smudge. With codes of 000000 to 200000, recalled up to 199999, ?00000 is one.
- A call has at most one gap. A list's codes all have the same length, and dates are from 2000 to 2099. For a year and a week, use two number segments.
- "Try a code" ignores where its separators are typed.
- A very large notice makes you wait. With 100 batches of 30 models each, saving takes from 14 to 40 seconds, and loading the page from 8 to 18. The longer times are for 3,000 different models. With 30 such batches, or 1,000 picks from a list of 1,500, each takes about a second. A large team is quicker: 80 agents of 600 answers each, or 300 renamed agents, are added within 3 seconds.

**Names**

- There are no passwords, and no list of agents. Anyone can edit the recall, sign in under another name, or clear the site's data.
- Any difference that rule 5 doesn't ignore makes another agent, who has none of the first one's hold. That includes the kind of apostrophe, as in "Pat O'Neil" and "Pat O’Neil", and a look-alike letter from another alphabet.
- Two people who once typed the same name at different desks become one when their files meet, even if both have been renamed since. The page doesn't ask first, and they can't be parted again. Have one of them sign in under a name of their own.
- An old name hands its record to a newcomer. Once "Sam" is renamed Sam Jones, anyone who signs in as "Sam" is Sam Jones, and may be Ready.
- One answered call makes a rename of the wrong agent permanent, so undo it before the name is used.
- Anyone who signs in under a sample agent's own name, such as Priya Sample, gets that agent's made-up answers. So does anyone whom an earlier version of the page let a rename link to such a name, and that link travels in files. They can be renamed away only if the name was never used, so have them sign in under another.

**Desks, files and clocks**

- A clearing at another desk holds nobody here until its file is added, so someone who is on hold at one desk can look ready at another.
- Holds go by each desk's clock, and nothing warns of one that's wrong. One that's slow shortens the hour of a clearing that's made there, even to nothing. One that's fast can make its earlier calls work off another desk's clearing. It also lengthens the hour of its own clearings by as much as it's fast, and there's no way to lift a hold.
- Files aren't signed. Anyone can edit one, or hand in an older one, so an agent can delete a clearing from their file and be Ready at your desk. An answer that has been added can't be taken out.

**Saving**

- Only a clearing is sure to outlast a failed save. Any other answer is lost if its tab closes before saving works again, or if two tabs save one agent at the same moment.
- A browser that's killed can lose its last minute of notes. An agent who was new there in that minute, by signing in or by "Add results", is then put on hold. Adding the file again doesn't lift that hold, and that browser's files carry it to other desks, the agent's own among them.
- A browser that's killed at the instant that a recall is saved can lose that save.
- A record that has never had a note gets one as the page opens. If there's no room for it even then, a hold in a file that can't be saved lasts only until that tab is reloaded.
- Reload any tab that's still open on an earlier version of the page. It can make answers count twice, show an old name, or refuse a file that has a renamed agent. It can also report someone as Ready who lacks some checks, or who is on hold under another of their names.

## What's proved, and what's only tested

Whatever this doesn't call proved is only tested, including rules 6 and 13, and most of rule 14. Holds are proved by the times that the desks' clocks gave, right or wrong. The files are in site/src/rules, but for those in state/, whose claims rest on Stet's experimental model of a page.

**Rule 1** (building.stet, intent.stet, batches.stet and drafts.stet)

- If a recall is accepted, a code is covered just when it fits a batch and none of that batch's exceptions. Every limit that the form hands on counts in full, and each segment is as it was entered.
- *Only tested:* that a sound recall is accepted, splitting a list into codes, removing a segment, and that the form hands on what was typed.

**Rule 2** (verdicts.stet, segments.stet, dates.stet and readings.stet)

- The right answer is never "not covered" for a recalled product, or "covered" for a safe one, whatever a gap hides. A whole code is always decided, and one with a gap just when all that it could hide agrees.
- A segment's characters are read as a value just when that value was made and is printed that way. On a label, its text hides just what the gap does.
- *Only tested:* the caller's words, the debrief, and splitting up a code that's typed into "Try a code".

**Rules 3 to 5**

- Answering "not covered" about a recalled product is marked as clearing it, and is handed on to be recorded (coaching.stet and state/line.stet).
- An agent whose record has a recent clearing is on hold, in their standing and in their row of the report. They're ready just when rule 4 says, by the checks that were found (readiness.stet and roster.stet).
- A note has every recent clearing. The page tries to save a note before each record, and to remove one that it couldn't save (notes.stet, state/saving.stet and state/saved_notes.stet).
- The record that the page judges has every answer and noted clearing that was found under any of the agent's names. It's on hold if any of those records is, or has lost its note, and on the team just when any of them is. A note keeps a hold for its hour, whatever record is found beside it (combining.stet).
- Joining such records leaves a hold with at least as many calls to go as it had. Merging an unsaved record with the saved one gives just the answers of both (combining.stet).
- *Only tested, of holds:* that an answer goes to the right record, that all of an agent's records and notes are found, when they're joined or merged and in what order, that a joined hold is no longer than it was, and that calls under another name don't work off a clearing which only a note has.
- *Only tested, of being ready:* finding the checks, telling that a notice has changed, and that the calls do bring a careful agent to be ready.

**Rule 7** (closest.stet and building.stet)

- A closest batch is found just when there are batches and the code fits none, and the line that's chosen is one of its lines that the code doesn't fit. Given a covered twin that differs in one segment, that batch covers it, and the line is on that segment.
- *Only tested:* the rest of the ranking, that the line is the first that doesn't fit, that the debrief hands on such a twin, and the words of the reason.

**Rules 8 to 11** (results.stet, combining.stet, stamps.stet and state/adding.stet)

- Adding results to a record gives just the answers of both, each once, and in the same order whichever file came first. The agent is then on the team just when rule 11 says.
- A file reads back as it was written, and an empty record gets its answers just as they were.
- After adding, a clearing from either side has the agent on hold for its hour, and for as long as fewer than 20 calls are later than it. A call is later if it was placed after it at the same desk, or has a later time at another.
- No results with a blank name or a blank rename are ever added, and a file is refused for its names just when it has a blank rename.
- *Only tested:* that the order goes by the times and keeps each desk's, that later calls do lift a hold, that a file has every hold and the right agents, and refusing files that can't be read. So are which record results go to, and what's kept when a file makes two agents one or has a blank name.

**Rule 12** (renaming.stet and state/renames.stet)

- A new name is allowed just when it isn't blank, someone else's or a sample agent's, and the agent has no sample's name that they'd keep. The rename keeps every name that the agent has used, and takes none from anyone else.
- All the names in one rename lead to the same agent, and two agents' names never match.
- Renaming saves only a name that was allowed, fails if that save does, and saves or removes no record or note.
- *Only tested:* that the latest rename shows, that the agent keeps their row and stays signed in, finding which names are in use, and all that files do with names.

Three things are checked at run time. A saved recall is built again as it's loaded, a note has to hold nothing but clearings, and every answer in a file has to have a *stamp*, which gives its desk and its place in the order.

**The tests** compare the rules with slow, plain models on generated input. Those cover the edges and their twins, the smudges on codes of one segment, rule 4's ends and picked codes, rule 7, joined holds, linked names, and days at three desks whose clocks stop and jump. A notice is known by a 64-bit fingerprint, so no proof could say that two always differ, and some 10,000 small ones are compared instead.

The page tests answer calls from their own copy of the kettle notice, and read back the screens and the CSV. They use several tabs and browsers at once, fill the storage, damage what's saved, and open what earlier versions saved. One follows "Try it". Most run in a simulated browser. In Chromium, dates are typed a key at a time, and the scripts in test/ put a clock back, add thirty files in one go, and refuse storage.

## Working on the code

    stet test --scripts # a few tests need Chromium, and the scripts need Python too
    stet prove
    stet release        # writes the site to site/dist, which works in any folder of a host

In site/src, rules/ has plain functions and their claims, and state/ has what the browser keeps. The screens are in editor/, drill/ and report/, and notice/ draws the notice beside them. Before you change how agents are stored, read the tops of two files. state/homes.stet says what names, keys and homes are, and rules/combining.stet has the four ways in which records are combined.

Tests sit beside the file that they test. Their shared helpers are in steps.tests, earlier.tests and rules/fixtures.tests. Keep spec functions, slow models and the kettle notice in steps.tests apart from the code that they check, however alike they look.

The page uses Stet's look, data_table, sortable, combobox's MultiSelect, dialog, toasts, menus, shortcuts, uploads, relative_time, avatar and icons. It leaves out these parts.

- It has no tabs, since the three screens are links in the look's own bar, so that Back and a reload work.
- It has no panes, since the notice has to go under the call on a phone, and the page scrolls as a whole.
- It has no tooltips, since each mark has its words or a legend beside it, which a phone can show too.
