# Reviews

Each says what was seen at its commit. The three bugs have since been fixed, and so have the second review's first two gaps. The other gaps are among README.md's limits.

## 8 Jan 2027, at 037827b

Two bugs were found. All that's below was seen in Chromium, on the built page, with the kettle sample unless it says otherwise.

### Bugs

**1. A date range that's unfinished at both ends is dropped from a downloaded recall, with no warning.**

- *Input:* on Recall, add an exception to Batch B, with Line 2 to 2 and Date 06/01 to 06/03, leaving out the year. Press "Download". In another browser, "Open" that file, save it, and try K28-LZ-260610-2. Typing 06/31/2026 at both ends drops the range too.
- *Right answer:* the page says that the dates need finishing, as it does for a range with one end. That kettle was made on 10 June, outside the days that were typed, so it's recalled. README.md had "No limit is dropped" as proved, and says that the editor asks before it drops unsaved work.
- *What it did:* the form showed the typed dates, and listed nothing to finish. The notice beside it and the file had the exception on Line 2 alone, for every date. The other browser saved that, and said **Not covered**.
- In the first browser, "Save recall" is stopped while the dates are showing. But going to Team and back empties them with no question, and it then saves the same wider exception.

**2. A Turkish name in another case is another agent, which gets its owner out of a hold.**

- *Input:* sign in as "Ayşe Yıldız", and clear a recalled product. Press "Switch agent", sign in as "AYŞE YILDIZ", which is that name in capitals, and answer 45 calls rightly.
- *Right answer:* one agent, On hold. Rule 5 says that case is ignored, and SPEC.md that an agent who recently cleared a recalled product is never reported as ready.
- *What it did:* within a minute of the clearing, the CSV had `AYŞE YILDIZ,Ready,31,31,45` beside `Ayşe Yıldız,On hold,1,31,2`. "İpek" and "ipek" are two agents as well. Renaming Bo to "AYŞE YILDIZ" is allowed while Ayşe Yıldız is on the team, which the ticket refuses.

### For the owner to decide

README.md names each of these, so they aren't counted as bugs. Each could hurt someone, and the worst are first.

1. **Two people who once typed the same name become one for good, even after both are renamed.** "Sam" at one desk answers 45 calls and is renamed Sam Jones. "Sam" at another answers one, and is renamed Sam Smith. Adding both files gives just `Sam Smith,Ready,31,31,46`. The page asks nothing first, and says afterward that "Sam Jones is now called Sam Smith."
2. **An old name hands its record to a newcomer.** Once "Sam" is Sam Jones, anyone who signs in there as "Sam" is Sam Jones, and Ready.
3. **One answered call makes a rename of the wrong agent permanent.** Bo is renamed "Ann Lee" by mistake, answers one call, and is renamed Bo again. "ann le" can then never be renamed "Ann Lee". Ann Lee's file from another desk goes to Bo, with "Bo: 45 new answers.", and makes him Ready.
4. **A desk's wrong clock changes a hold, with no warning.**
   - Two hours slow: an agent clears a recalled product and answers 45 calls rightly. Their file makes them Ready at the supervisor's desk within a minute, while their own desk says On hold.
   - Three hours fast: 45 calls that were taken there *before* a clearing at another desk work off all its 20.
   - A year fast, and then put right: the hold has 525,660 minutes left, and the page offers no way to lift it.
5. **A tab on the build before renaming reports a held agent as ready.** "ann le" is on hold, and is renamed Ann Lee. She signs in under her new name in such a tab, and answers 45 calls. Its CSV has `Ann Lee,Ready` beside `ann le,On hold`. The present build rightly has one row, On hold.
6. **The kind of apostrophe gets an agent out of a hold.** "Pat O'Neil" and "Pat O’Neil" are two agents, and many keyboards choose between those by themselves.
7. **An agent can delete a clearing from their file** in a text editor, and is then Ready at the supervisor's desk.
8. **A rare smudge may have no check.** With one segment of 000000 to 200000, recalled up to 199999, ?00000 needs "Ask for more". No check asks about a smudge that matters, so an agent can be Ready without meeting one.

### Tried, and found sound

- Sixty random sessions of 45 steps at three desks, as page tests: signing in under several names, renaming, clearing, adding old and new files, reloading and filling the storage. No answer or hold was lost, no answer counted twice, and the desks agreed once they had swapped files.
- Case 7 with the real build from before spacings were joined, and then a rename, a file and the 20 calls. Case 6 with a really full localStorage.
- Names with `/`, `%`, `&`, `#`, `=`, quotes, emoji and `__proto__`. A desk's own file added to itself. A tab that was frozen, and one that came back by Back, after answers and a rename in another.
- Notices of 100 batches, 300 single lots and a list of 1,500 codes, where no step took over 2 s. A file of 300 renamed agents took 3 s to add.

Not tried: a browser that's killed, any browser but Chromium, and the two limits that the ticket accepts.

## 8 Jan 2027, again, at 0b99c5b

This looked where the review above didn't: the editor's lists, recalls other than the kettles, a killed browser, and large teams. One more bug was found. The code hasn't changed, so the two above are still open. All that's below was seen in Chromium, on the built page.

### Bug

**3. Typing a listed code in full and pressing Enter can put a different code in the batch.**

- *Input:* on Recall, with the kettle sample, add the line "LE Leicester" to the end of Plant's codes. In Batch B's Plant, type LE and press Enter. Save, and try K28-LE-260610-2 and K28-LD-260610-2.
- *Right answer:* Batch B gains LE, so the first is Covered and the second is Not covered. LE is exactly a listed code, README.md says that text in a list's field counts as a code, and the same typing followed by Tab does give LE.
- *What it did:* Batch B gained "LD Leeds", and the recall was saved. The recalled Leicester kettle was **Not covered**, and the Leeds one was Covered.
- With the plants "B Bedford" and "D Dayton", D and Enter gives Bedford, so one-letter codes meet this easily. The wrong plant does show in the list, the field and the notice, but nothing warns of it.

### For the owner to decide

These follow from what README.md says, so they aren't counted as bugs. The worst are first.

1. **An agent can be Ready without being asked about half of the recalled models.** A list has one check for each side, however many codes it has. With 20 of 30 models in a batch, Ann was Ready after 23 calls, and 10 of the 20 had never come up. She was just as Ready, with nothing missed, when she took four of them for safe.
2. **A renamed sample agent gives a real one its made-up answers, even after the samples are removed.** Add the sample team, rename Priya Sample to "Ann Lee", and press "Remove the sample team". Team says that nobody is on it. The real Ann Lee's file, with one answer, then gives `Ann Lee,Ready,31,31,47`. "Remove the sample team" comes back, and takes her off.
3. **A browser that's killed just after "Add results" puts the agents who were new there on hold.** README.md names this only for a first sign-in. Ann's file of 45 right answers made her Ready. After a kill 2 s later she was On hold, and adding the file again said "nothing was new". That browser's "Download results" then put her on hold at her own desk too. A kill after 20 s did no harm.

### Tried, and found sound

- Seventy-five random recalls, against a separate model of rules 1 and 2, with every date style and separator, leap days, and numbers of up to 18 digits. All 900 codes in "Try a code" agreed. Seventeen recalls were refused as having nothing to drill. On the other 58, all 1,354 calls and their twins agreed, and a careful agent became Ready, at their desk and by file at another.
- Killing the browser after a clearing or a rename, at once and a second later, lost neither. A saved recall outlasted a kill a second later, but not one at the instant that "Saved" appeared.
- Text that's left in a list's field before Save, Download or another screen. Pasted codes, and correcting a picked one. Saving an earlier recall again from a tab that was frozen, or that came back by Back.
- Eighty agents of 600 answers each, and notices of up to 30 overlapping batches with exceptions, or 30 exceptions to one. No step took over 3 s. The CSV had every page of the table, and guarded names that look like formulas.
- Plain http, a host's subfolder, three odd time zones, and a 24-character code on a phone in dark mode. Ctrl, Alt or Meta with an answer's key. The names ".", ".." and "A+B". Files that were empty, doubled, in UTF-16 or with a byte-order mark.

Not tried: any browser but Chromium, and a screen reader.
