# Is This Batch Recalled?

A drill for recall hotline agents. Made-up callers read out codes from the very edges of a notice, some with a smudged character or a torn label. The page learns what each agent overlooks, and reports who is ready for the phones.

- **Recall** is where a supervisor describes the code's segments (lists, numbers and dates), enters the batches and their exceptions, and tries real codes against them. The page opens with a sample.
- **Drill** is where an agent answers Covered, Not covered or Ask for more, with the keys 1, 2 and 3. After each call they see the nearly identical code across the edge, the range whose end it was, or all that the gap could have hidden.
- **Team** shows who is ready, when each agent last took a call on this notice, and which segment or exception the others miss. An agent's sheet has "Rename", to correct their name. "Add a sample team" fills it with five made-up agents, four of whom have a bad habit for the drill to find.

It's written in Stet, whose pages are experimental. It has no server, and has only been tried in Chromium. These commands need Node 22.15 or later.

    stet run --watch    # serves it at http://127.0.0.1:8080
    stet test --scripts # a few tests need Chromium, and the scripts need Python too
    stet prove
    stet release        # writes the site to site/dist

## Running a team on several desks

Each browser keeps its own records, and results travel between them as files.

1. **Give every desk the same recall.** Press "Download" on Recall, and at each desk "Open" that file and save it. Check that the desks' clocks are right.
2. **Have agents press "Hand in my results"** on Drill when they stop, and send you the file. For a desk that's shared, "Download results" on its Team has everyone's, even those who are off the team.
3. **Press "Add results" on your Team,** and choose as many files as you like. The page says what each one brought, until you dismiss that or reload. The order doesn't matter, and an old file or a repeat does no harm.
4. **Look at Last call before you trust a row.** The report knows only what has been handed in. The CSV has Last call too, with the recall's name and the time of the report, in your own time zone.
5. **If agents change desks, add your own "Download results" at each one.** Their progress and their holds then follow them. Until then, someone who is on hold at one desk can look ready at another.

If the page says that an agent's answers were on another notice, that desk's recall differs from yours. Those answers count whenever your recall is the same as that one.

## Correcting a name

Open the agent's row on Team, press "Rename", edit the name and press "Save name". One desk is enough. The others needn't change anything: files under the old name still go to the renamed agent, and adding your "Download results" at a desk gives it the new name.

Renaming can't tell apart two people who typed the same name at different desks, since the old name stays with both. Have one of them sign in under a name of their own.

## The rules

1. **Both ends of a listed range are covered.** An exception's range includes its ends too, and only takes codes out of its own batch.
2. **A smudged code is decidable only if every allowed character in that spot gives the same verdict.** The same goes for the values of a missing segment.
3. **An agent who recently cleared a recalled product is never reported as ready.**
4. **Nobody is ready without having answered rightly on every end of a range that matters, and every picked code that matters, up to 30 a line.** An end *matters* if a code that was made lies on it, and would get the other verdict if the range left that value out. A picked code matters if a product that was made has it, and would get the other verdict if that line didn't match it. That goes for numbers, dates and lists, in batches and exceptions. Each has a check that asks only such codes, whole, and gets no second if another check does that already. A miss counts toward its segment or exception, and the debrief names the range or the picked code.
5. **No spacing or case of a name, now or in a record, a rename or a file from earlier, gets an agent out of a hold.** Any run of white space counts as one space, and characters that print nothing are ignored, as are case and how an accent was typed. I, İ, ı and i count as one letter. A name with nothing else in it is refused. Records that were saved under names which now match are one agent, with the answers and the holds of them all, who is on the team if any of them was.
6. **Nobody is drilled or reported on the sample in place of a recall that can't be read.** Drill and Team then show only a message, with a link to Recall, and the keys answer nothing. Recall opens on the sample, with a warning. Saving any sound recall there, even the untouched sample, brings them back in every tab. Records and holds are kept throughout. A browser that has never saved a recall opens on the sample.
7. **When a debrief names a closest batch and shows a twin, that batch covers the twin, and the segment that it names is the one in which the two codes differ. No reason names a line that the code fits as one that it doesn't.** For a whole code that fits no batch, the *closest* batch is the one with the fewest lines that don't fit, and the reason names the first of those lines. A code that fits a batch, and that an exception takes out, is told that instead. A tie is broken by these, in turn:
   1. In a debrief that shows a twin, a batch that covers the twin. "Try a code" has no twin, so it may name another batch for the same code.
   2. The fewest lines of listed codes that don't fit.
   3. The least distance outside the batch's ranges, in numbers or days, added up.
   4. The earlier batch.
8. **An agent's answers and standing are the same in whatever order files of results are added, and however often.** An answer counts once, by whatever route it came. Answers go by their times, but each desk's keep their order, even if its clock was put back. If answers from two desks have the same time, a wrong one is the later.
9. **One desk's file, added in an empty browser with the same recall, gives its agents the standing that they have at that desk, with the same hold.** Results are all of an agent's answers, on every notice, and any hold, whatever its cause.
10. **Adding results never loses an answer, and rule 3 holds for a clearing in any file that was added.** A hold's hour runs from the clearing. Later calls at any desk count toward its 20, and earlier ones never do. Answers on another notice count only toward that notice, but their holds count.
11. **A file takes nobody off the team, and never changes the recall.** Anyone who is on the team in the file joins it here, unless they were taken off here and the file has no new answer of theirs. A file that isn't results, or can't be read in full, is refused whole, and so is one with a blank rename. Results under a blank name are left out, the page says so, and the rest of their file is added. Nothing is handed in or added while the recall or the records can't be read.
12. **A renamed agent has the same checks, calls, last call and hold, and no two agents on Team have matching names.** Team, the CSV, Drill and later files show the new name, and a tab where the agent is signed in stays so, on the same call. The name is tidied as at sign-in, and may be as long. It's refused if it has nothing in it, or matches another agent's in this browser, on the team or off it. A sample agent can't be renamed, and nobody can be renamed to a sample agent's name, even where there has never been a sample team. Changing only its case is allowed. A rename that's refused, cancelled or can't be saved changes nothing.
13. **A recall that's saved has every limit that was typed, and just the codes that were chosen.** A date that's unfinished or doesn't exist never counts as blank. It needs finishing until it's finished or emptied, even after a reload, a visit to another screen, or a download that's opened elsewhere. Typing a listed code in full, in either case, and pressing Enter gives that code and no other, even if it's chosen already.

The brief and the tickets leave these open, and this is what was decided. No question is open.

- A character is *allowed* if it gives its segment a value that was really made: a listed code, a number in range, or a real day of production. The notice lists those.
- *Clearing* is saying "not covered" when that's wrong, even if the right answer was to ask for more. In the drill, such a caller's product always is recalled.
- It's *recent* until both an hour and 20 more calls have gone by. Reloading, changing the notice, or leaving the team and coming back doesn't lift that hold.
- To be *ready*, an agent also needs 18 of their last 20 calls right, and has to pass every check. There's one for each side of each edge, for the ends and picked codes in rule 4, and for gaps that matter and gaps that don't. One right answer passes a check, or two in a row after a miss.
- Changing the codes or the batches makes everyone qualify again. Rewording doesn't, and going back to an earlier notice brings back the answers to it.
- Names that differ only in their kind of i are treated as two *spacings* are, here and below.
- When records from two spacings are joined, calls that were taken under one don't work off the other's hold. It keeps the calls and the time that it had left, here and in files, even if its clearing had been stamped or handed in before the join. That goes for an earlier file that has both, too. Results that come in separate files are added as any two desks' are, by rule 10.
- **A renamed agent's old name stays theirs,** since rules 3, 8 and 10 would otherwise fail. Signing in under it, or adding a file that has it, reaches the same record and the same hold. So it's refused as another agent's new name.
- A name that was given by a rename is let go if it's replaced before it has been used, so renaming the wrong agent can be undone. It's *used* once the agent's record is saved under it, which signing in, answering, leaving the team, and downloading or adding their results all do.
- A file has all of a renamed agent's names, and results that share any name are one agent's. If that's true of two agents here, they become one, as if their answers had come from two desks. The latest rename gives the name, wherever it was made, and the page says when a file changes one.
- When clocks disagree, a hold is kept the longer. A call at another desk counts toward it only if its time is later than the clearing's, and than any time that the agent's record at the clearing's desk already had.
- A new answer comes after all of the agent's that its desk already has, even if some of those came from a desk whose clock is ahead. Otherwise calls that were taken before a clearing could work it off.
- Someone who only came in a file, in which they were off the team, wasn't *taken off here*. So their own file puts them on the team.
- Names are shown with single spaces, and without what prints nothing. An old record whose name had nothing else stays on Team until it's taken off, but nobody can sign in to it, and other desks leave out its results until it's renamed. An agent whom an earlier file renamed to nothing is shown under their name before that, in lower case, until they're renamed.
- The editor asks before it drops unsaved work, or saves over a recall that another tab has changed. A recall that can't be read is replaced with no question, and work that was begun before the damage stays in the form. Text that's left in a list's field counts as a code, and has to be on the list. A code that a file picks twice is shown once.
- A browser won't say what was typed in an unfinished date. So once the form is drawn again, that field is marked but shows no digits. Type the whole date, or empty it with Backspace, Delete or "Empty both dates".
- An agent *overlooks* a topic if they missed at least two of their last ten calls on it.

## When saving fails

Each agent's recent clearings are also kept in a small *note*, apart from their record. If the note can't be brought up to date, it's removed, which works even when storage is full.

- A clearing that the record has lost is put back from the note, in its own place, so later calls still count toward its 20.
- A note that's gone or damaged counts as a clearing. Nobody knows when that was, so its hour runs from when the agent's record is next saved.
- A mistake that isn't a clearing brings no hold, even if it can't be saved.
- Calls are paused once a save fails, and the agent is offered "Try saving again". So the drill needs a browser that allows storage.
- A record that couldn't be saved takes in whatever other tabs save meanwhile, so saving it later keeps their answers.
- If the browser refuses to read the records, Drill and Team say so, and no record is changed.
- A new name that couldn't be saved stays in the form, and the agent keeps the old one. One that's saved is kept apart from the record, and in it too from its next save, so either can be damaged without parting the agent from their hold.
- A recall that couldn't be saved stays in the form, and the team keeps the old one.
- Team names any record that can't be read. That agent starts again at their next sign-in, from any answers that were saved under another spacing, and keeps any hold. A file of their results brings their answers back. Until then, "Download results" has just their hold, and has them off the team.
- Results that couldn't be saved count in that tab, which says so beside the file's name. A clearing among them is kept by the note, or by its removal, so the hold may then run from later than the clearing. Add the file again once there's room.
- What stands for a lost note travels in files as a hold, and isn't counted as a new answer. Handing in saves the record, which starts that hour.

## What's proved

The rules are in site/src/rules, which has no state or views. Each proof holds for any input, as long as the code runs to its end.

Three things that most rules rely on are only tested: saving and loading, what the screens and the CSV show, and how names are tidied and which ones match. Holds are proved by the times that the desks' clocks gave, right or wrong.

**Rule 1**

- If a recall is accepted, a code is covered just when it fits a batch and none of that batch's exceptions. Every limit that the form hands on counts, on its own segment, with both ends of its range or all its picked codes (building.stet, intent.stet and batches.stet).
- Each segment has the range of what was made, the width and the date style that were entered. Setting one limit of a batch or an exception leaves its others alone (drafts.stet).
- *Only tested:* that a sound recall is accepted, splitting a list's lines into codes, removing a segment, and that the form hands on what was typed.

**Rule 2**

- The right answer is never "not covered" for a recalled product, or "covered" for a safe one, whatever a gap hides. A whole code is always decided (verdicts.stet).
- A smudged code is decided just when all the allowed characters agree. That's also just when all the products that were made, and whose labels would look the same, agree. A torn one is decided just when all the segment's values do.
- A segment is printed as its listed code, its number with leading zeros, or its date's pattern. A segment's characters are read as a value just when that value was made and is printed that way (segments.stet and dates.stet).
- The text of each segment on a label hides just what the gap does (readings.stet).
- *Only tested:* the caller's words, the debrief, and splitting up a code that's typed into "Try a code".

**Rule 3, and who is ready**

- Answering "not covered" about a recalled product is marked as clearing it (coaching.stet). An agent whose record has a recent one is on hold, and not ready, in their standing and in their row of the report (readiness.stet and roster.stet).
- An agent is ready just when they aren't on hold, got 18 of their last 20 calls on this notice right, and have passed every check, with two right in a row after any miss.
- A note has every recent clearing. Reading a record with its note puts back any that the record lacks, and adds nothing otherwise. If the record had a note and that's gone, the agent is on hold (notes.stet).
- Merging a record that couldn't be saved with the saved one gives just the answers of both. If either had a note, so must the merged one (agents.stet).
- Joining records from two spacings of a name gives just the answers of both, and the agent is on the team just when either record was (agents.stet).
- The record that the page really judges has every answer from every spacing, and every clearing in their notes. It's on hold if any spacing's record is, or has lost its note. Joining leaves a hold with at least as many calls to go as it had. All this holds whether or not the answers had stamps (judging.stet).
- The answer that gets marked is the one that was given, and it's handed on to be recorded. The page tries to remove a note that it couldn't save (line.stet and saved_notes.stet, in site/src/state). These two rest on Stet's experimental model of a page.
- *Only tested, of holds:* that an answer goes to the right agent's record, that every record is read with its note, and that calls are paused when saving fails.
- *Only tested, of merging and joining:* when they happen, the order of the answers, that a joined hold is no longer than it was, and that another spacing's calls don't work off a clearing which only a note has.
- *Only tested, of being ready:* finding the checks, telling that a notice has changed, and finding the last call. Ready says nothing of a check that wasn't found.

**Rule 7**

- A closest batch is found just when there are batches and the code fits none. The line that's chosen is one of that batch's, and the code doesn't fit it (closest.stet).
- Given a covered twin that differs in one segment, the closest batch covers it, and the line is on that segment. That needs a batch to have at most one line for each segment, which every accepted recall does (closest.stet and building.stet).
- *Only tested:* the rest of the order in which batches are ranked, that the line is the first that doesn't fit, that the drill's twins are such twins and the debrief hands on the one that it shows, and putting the batch and the line into words.

**Rules 8 to 11**

Each answer is *stamped* with its desk and its place in the agent's order (stamps.stet). Records from before there were stamps get them as they're read.

- Adding an agent's results to their record gives just the answers of both, each once. Two files give the same answers in the same order whichever is added first, and adding one again changes no answer (results.stet). A standing is worked out from those answers, the recall and the time alone.
- A file reads back as it was written. Added to an empty record, a desk's answers for an agent come out just as they were, in the same order.
- After adding, a clearing from either side has the agent on hold for its hour, and for as long as fewer than 20 calls are later than it. A call is later if it was placed after it at the same desk, or has a later time at another.
- The agent is then on the team just when they were, or the file has them on it and either has a new answer or they were never on it here.
- No results with a blank name or a blank rename are ever added. A file that can be read is refused for its names just when it has a blank rename, and is marked as having nameless results just when it has some (results.stet, and team.stet in site/src/state).
- Stamping an old record loses none of its answers. A new stamp always comes after the one that it's meant to follow, whatever the clock says.
- *Only tested:* that this order goes by the times and keeps each desk's and each old record's, that later calls do lift a hold, that a file has every hold and the right agents, joining results in one file whose names now match, which agent's record results are added to, that two agents whom a file makes one keep their answers and holds, that the rest of a file with a blank name is added, and refusing files that can't be read.

**Rule 12**

- A new name is allowed just when it isn't blank or a sample agent's, is either one of the agent's own or nobody's, and the agent has no sample's name that they'd keep. The rename that's made has that name, tidied, and every name that the agent has used. It has no name of anyone else's, and none of the sample team's (renaming.stet).
- Whatever renames have been saved, all the names in one rename lead to the same agent, and two different agents' names never match.
- Renaming saves only a name that was allowed, and fails if that save does. It uses none of the page's functions for changing a record or a note (team.stet, in site/src/state). This rests on Stet's experimental model of a page.
- *Only tested:* that the latest rename is the one that shows, that a renamed agent keeps their own record and row, and that renaming never makes two agents one. So are finding which names are in use, the limit on length, staying signed in, and all that files do with names.

## What's only tested

Everything else, including that the drill's calls do bring a careful agent to be ready.

- The edges and their twin codes are compared with a full search, on generated batches that overlap. So are the kinds of smudge that get drilled, on codes of one segment.
- Rule 4 is compared with a model that leaves out each end and each picked code in turn and tries every code, on generated batches and exceptions. Its limit of 30 is tried on a list of 100.
- A notice is known by a 64-bit fingerprint, so no proof could say that two always differ. The tests change each kind of field in turn, and compare some 10,000 small notices.
- Rule 13's dates are typed a key at a time in Chromium, whole, in part or not at all, and taken through Team, a reload and a file. Its codes are entered on generated lists whose names hold other codes.
- Rule 6 is tried with six kinds of damage, in several tabs. The type of the drill's plan also keeps Drill and Team from being drawn without one.
- Rule 7 is compared with a slow model, on every code of generated notices and every twin that their drills could show.
- Rules 8 to 10 are tried on generated days at three desks, whose clocks stop and jump, and which pass files to each other. The hold is compared with a count of the later calls.
- The page tests take files between separate browsers. test/many_desks.py has Chromium put a clock back, and add many files in one go, including thirty of 300 answers each.
- Joined holds are compared with a count of each spacing's own calls, on generated records with and without stamps.
- Generated names are put in upper and lower case, by Turkish rules and the default ones, and have to match. The page tests open earlier records, renames and files under such names.
- Linked names are compared with a plain grouping, on generated renames. The page tests add files under an old and a new name in every order, and have four tabs rename agents and take their calls.
- Made-up agents with one habit each take the drill, which has to name that habit.
- The page tests answer calls from their own copy of the sample notice, and read back the debrief, the report and the editor. Some use several tabs at once.
- Others fill the storage, damage the recall, a record or a note, join records that were saved under several spacings, and let a tab save an older copy. That's in a simulated browser. test/refused_storage.py has Chromium refuse a read, and all storage.

Three things are checked at run time. A saved recall is built again as it's loaded, a note has to hold nothing but clearings, and every answer in a file has to have a stamp.

## Limits

**The drill**

- If one line has more than 30 picked codes that matter, 30 of them are checked. They're drawn from the whole line, and are the same at every desk. An agent can be Ready without meeting the rest.
- Calls with a gap come from a sample of the edges' codes, and smudges also from within 400 values of an edge. A kind of gap that none of those gives has no check, so an agent can be Ready without meeting a rare smudge. With codes of 000000 to 200000, recalled up to 199999, ?00000 is one.
- A call has at most one gap. A list's codes all have the same length, and dates are from 2000 to 2099. For a year and a week, use two number segments.
- "Try a code" ignores where its separators are typed.

**Names**

- There are no passwords, and no list of agents. Anyone can edit the recall, sign in under another name, or clear the site's data.
- Any difference in a name that rule 5 doesn't ignore makes another agent, who has none of the first one's hold, unless a rename links the two. That includes the kind of apostrophe, as in "Pat O'Neil" and "Pat O’Neil", and a look-alike letter from another alphabet.
- Two people who once typed the same name at different desks become one when their files meet, even if both have been renamed since. The page doesn't ask first, and agents whom a file has made one can't be parted again.
- An old name hands its record to a newcomer. Once "Sam" is renamed Sam Jones, anyone who signs in as "Sam" is Sam Jones, and may be Ready.
- One answered call makes a rename of the wrong agent permanent. The name stays theirs, and files under it go to them. So undo it at once, before they sign in or answer a call, and before you download or add their results.
- A rename of a sample agent, or to a sample agent's name, that was made on an earlier version of the page stays, and travels in files. Whoever has that name shares the sample's made-up answers, as does anyone who signs in under a sample agent's own name. Have them use another.

**Desks, files and clocks**

- A report knows only what has been handed in. A clearing at another desk holds nobody here until its file is added.
- Holds go by each desk's clock, and nothing warns of one that's wrong. One that's slow shortens the hour of a clearing that's made there, even to nothing. One that's fast can make its earlier calls work off another desk's clearing. It also lengthens the hour of its own clearings by as much as it's fast, and there's no way to lift a hold.
- Files aren't signed. Anyone can edit one, or hand in an older one, so an agent can delete a clearing from their file and be Ready at your desk. An answer that has been added can't be taken out.

**Saving**

- Only a clearing is sure to outlast a failed save. Any other answer is lost if its tab closes before saving works again, or if two tabs save one agent at the same moment.
- A browser that's killed can lose its last minute of notes. An agent who first signed in during that minute is then put on hold. So is one who was new there when it's killed just after "Add results". Adding the file again doesn't lift that hold, and that browser's files carry it to other desks, the agent's own among them.
- A browser that's killed at the instant that a recall is saved can lose that save.
- A record from before there were notes gets one as the page opens. If there's no room for it even then, a hold in a file that can't be saved lasts only until that tab is reloaded.

**Tabs that are still open on an earlier version of the page.** Reload them all.

- One from before results could travel drops the stamps of a record that it saves, whose answers may then count twice.
- One from before renaming shows the old name, and refuses a file that has a renamed agent. It takes the new name for another agent, so it can report someone who is on hold as Ready.
- One from before picked codes had checks reports agents as Ready without those, and takes a Turkish name in capitals for another agent.

## Stet's parts

The page uses the look, data_table, sortable, combobox's MultiSelect, dialog, toasts, menus, shortcuts, uploads, relative_time, avatar and icons. It leaves out these.

- tabs, since the three screens are links in the look's own bar, so that Back and a reload work.
- panes, since the notice has to go under the call on a phone, and the page scrolls as a whole.
- tooltips, since each mark has its words or a legend beside it, which a phone can show too.
