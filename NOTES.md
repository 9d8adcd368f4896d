# Notes

## Rules that must always hold
1. The merged stream is exactly what an ordinary merge produces, even when logs are empty or uneven in length.
2. Every read is either used or set aside with a stated reason, once. So a log that's seen to lose bytes during a run never gives results.
3. The order of the logs never changes anyone's place, and the order of the corrections never changes a report. Whether a log is refused doesn't depend on the order of the logs, on its size, or on where its good line comes.
4. Nobody is placed behind a slower runner, and runners with the same time share a place.
5. Nobody gets a time that the evidence doesn't support: it comes from the reads of the chips that they wore, their wave's gun or an official, in course order and at a possible pace. Even with credits, nobody's time beats the fastest pace over the course.
6. A placed runner's time is the finish, less the start, plus penalties, less credits, and a team's score is the sum of its fastest finishers' times.
7. Nobody takes a place or scores for a team who is disqualified, didn't finish or missed too many checkpoints. Nor does anyone whose finish is in doubt by README.md's rule for stray finishes, until an official rules.
8. Nobody whom two mats read at a possible pace, unvoided, is `did_not_start`.
9. The evidence shown for a runner gives the same result as the published one.
10. With `clock` and `chip`, the six reports are exactly as if the logs had held the right times and bibs.
11. An outage only turns `missed` into `excused`, and a credit only shortens the time of its own runner, if they're placed. Neither changes a checkpoint's time or a read's verdict, or settles a doubt.
12. No log or entry list makes the program panic.

## Other rules

### Reading the files
- A mistake in course.txt, entries.csv or corrections.txt stops the run before anything is written, and so does a broken link to one. So does an event's folder that can't be listed, since it might hold misnamed corrections.
- A course is at most 10,000 km, an age 150, `fastest` 3600, and `team-size` and `may-miss` a million.
- A lone CR or another kind of line break inside a line of course.txt or corrections.txt is a mistake, even in a comment. In a log, a comment with a CR inside it is a bad line.
- A file in logs/ that isn't named for a checkpoint stops the run, unless its name begins with a dot. So does an `--out` inside logs/.
- Files' names sort by their bytes, so capitals come first.
- A log's line whose time or bib is out of range is `unreadable`. Leading zeros in a bib are ignored.
- A cut-off last line never counts as a log's good line, even if it looks whole, or as one of the reads that a `clock` moves. A CR is in the middle of a line only if there's more than white space on each side of it, so a log whose only line is a read and a CR is taken to be cut off, and is accepted. In a log, white space is spaces, tabs, CRs and form feeds.
- A log's length is that of whichever file has its name. So one that's seen to be swapped for a longer file, and then back, has got shorter.
- An entry list that changes while it's being read is read again, whole, even if it got shorter. A log or entry list that changes during each of five whole readings stops the run, unless it was just added to between the last two. Then the fourth is used.

### Corrections
- A runner's official times have to be possible from their gun and from each other, and there can be only one for a checkpoint. An official start may be before the gun, and then stands in for it.
- An excused start is timed from the gun. A voided checkpoint counts as missed, unless it's given an `excuse` or a `time`.
- A repeated `void`, `excuse`, `disqualify` or `outage` is accepted, and counts once. Of several repeated penalties or credits, the first in the file is reported.
- A `clock`'s LOG may have spaces in it, and runs up to the first later word that's valid as SECONDS. SECONDS needs a digit on each side of any point. It may be zero, and then `explain` lists the `clock` but shows no read as changed by it.
- If a log and its copy each have a `clock`, and they differ, both lines are wrong, even one that adds zero. Of several copies, the one whose name sorts first is named. A copy's good line counts even if its `clock` moves it out of range.
- Once the rest of corrections.txt has been accepted, these are reported in this order, by `results` and by `explain` of any bib: a log that got shorter, the first `clock` in the file that's wrong for the logs, an unreadable log, and an impossible credit. Each runner's credits are added up in the file's order, and the first line that takes anyone past the fastest pace is reported.

### Judging
- Of two equally long series of reads, the one that gets further is used, and then the earlier one, comparing from the end. Of identical reads, the one in the log whose name sorts first is used, and then the one on the earlier line.
- A run with no time at the finish is `in_doubt` if the finish mat read the runner after they'd come round, and after any time that they have between the start and the finish. They've come round if they were read earlier in between, or at the start in time to run the course. Voided reads don't count.
- Runners who tie are listed by bib, and teams by name. In a team, genders score together, and if teammates tie for the last scoring position, the lower bib scores.

### What's written
- In splits.csv, `started_at` is the wave's gun for anyone who has no time at the start. A leg is blank if the checkpoint before it has no time, except that the first leg may run from the gun.
- A cell that a spreadsheet would run as a formula is written with a ' before it.
- If one of the reports can't be opened for writing, none is replaced.
- `explain` lists each line of a repeated `outage`, but none at a checkpoint where the runner has their own `excuse`, since it wouldn't have been `missed`. For a bib that's neither entered nor a CHIP, it shows how each read was logged, but lists no corrections.
- `invent` only writes to a new or empty folder.
