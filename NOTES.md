# Notes

## Rules that must always hold
1. The merged stream is exactly what an ordinary merge produces, even when logs are empty or uneven in length. It's made a batch of bibs at a time, so the batches and the unknown bibs together have to hold every read, once.
2. Every read is either used or set aside with a stated reason.
3. Loading the logs in a different order never changes anyone's place.
4. Nobody is placed behind a slower runner, and runners with the same time share a place.
5. Nobody gets a time that the evidence doesn't support: it comes from the reads of the chips that they wore, their wave's gun or an official, in course order and at a possible pace. Even with credits, nobody's time beats the fastest pace over the course.
6. Nobody who is disqualified, didn't finish or missed too many checkpoints takes a place or scores for a team.
7. The evidence shown for a runner gives the same result as the published one.
8. A placed runner's time is the finish, less the start, plus penalties, less credits, and a team's score is the sum of its fastest finishers' times.
9. No log or entry list makes the program panic.
10. Nobody whose finish is in doubt by README.md's rule for stray finishes takes a place or scores for a team until an official rules.
11. Whether a log is refused doesn't depend on its size, where its good line comes, or the order of the logs.
12. With `clock` and `chip`, the six reports are exactly as if the logs had held the right times and bibs.
13. An outage only turns `missed` into `excused`. It never changes a checkpoint's time or a read's verdict, or settles a doubt.
14. The corrections' order never changes a report.
15. A credit never changes a checkpoint's time, a read's verdict or another runner's time, and never gives a place to someone who has none.
16. A log that's seen to lose bytes during a run never gives results.
17. Nobody whom two mats read at a possible pace, unvoided, is `did_not_start`.

## Other rules
- A mistake in course.txt, entries.csv or corrections.txt stops the run before anything is written, and so does a broken link to one. A bad line in a log that has a good one doesn't, and is set aside.
- A lone CR or another kind of line break inside a line of course.txt or corrections.txt is a mistake, even in a comment. In a log, a comment with a CR inside it is a bad line.
- A cut-off last line never counts as a log's good line, even if it looks whole. A CR is in the middle of a line only if there's more than white space on each side of it, so a log whose only line is a read and a CR is taken to be cut off, and is accepted. In a log, white space is spaces, tabs, CRs and form feeds.
- A file in logs/ that isn't named for a checkpoint stops the run, unless its name begins with a dot. So does an `--out` inside logs/.
- Files' names sort by their bytes, so capitals come first.
- An event's folder that can't be listed stops the run, since it might hold misnamed corrections.
- An entry list that changes while it's being read is read again, whole, even if it got shorter.
- A log's length is that of whichever file has its name. So one that's seen to be swapped for a longer file, and then back, has got shorter. That's reported ahead of any wrong `clock`.
- A log or entry list that changes during each of five whole readings stops the run, unless it was just added to between the last two. Then the fourth is used.
- If one of the reports can't be opened for writing, none is replaced.
- A log's line whose time or bib is out of range is `unreadable`. Leading zeros in a bib are ignored.
- Of two equally long series of reads, the one that gets further is used, and then the earlier one, comparing from the end.
- Of identical reads, the one in the log whose name sorts first is used, and then the one on the earlier line.
- A runner's official times have to be possible from their gun and from each other, and there can be only one for a checkpoint. An official start may be before the gun, and then stands in for it.
- A run with no time at the finish is `in_doubt` if the finish mat read the runner after they'd come round, and after any time that they have between the start and the finish. They've come round if they were read earlier in between, or at the start in time to run the course. Voided reads don't count.
- In splits.csv, `started_at` is the wave's gun for anyone who has no time at the start, even if they have no time at all.
- An excused start is timed from the gun. A voided checkpoint counts as missed, unless it's given an `excuse` or a `time`.
- Of several repeated penalties or credits, the first in the file is reported. A repeated `void`, `excuse` or `disqualify` is accepted, and counts once.
- A `clock`'s LOG may have spaces in it, and runs up to the first later word that's valid as SECONDS. SECONDS needs a digit on each side of any point. It may be zero, and then `explain` lists the `clock` but shows no read as changed by it.
- Each `clock` is checked against the logs once the rest of corrections.txt has been accepted and the logs are loaded. The first in the file that's wrong is reported, ahead of any unreadable log. A cut-off last line isn't one of the reads that a `clock` moves.
- If a log and its copy each have a `clock`, and they differ, both lines are wrong, even one that adds zero. Of several copies, the one whose name sorts first is named. A copy's good line counts even if its `clock` moves it out of range.
- Credits are checked against the runners' times after every other check of the event, by `results` and by `explain` of any bib. Each runner's are added up in the file's order, and the first line that takes anyone past the fastest pace is reported.
- `explain` doesn't list an `outage` at a checkpoint where the runner has their own `excuse`, since it wouldn't have been `missed`. For a bib that's neither entered nor a CHIP, it shows how each read was logged, but lists no corrections.
- A repeated `outage` is accepted, and `explain` lists each of its lines.
- `gun_time`, splits and legs leave out penalties and credits. A leg is blank if the checkpoint before it has no time, except that the first leg may run from the gun.
- Runners who tie are listed by bib, and teams by name. If teammates tie for the last scoring position, the lower bib scores.
- In a team, genders score together.
- A cell that a spreadsheet would run as a formula is written with a ' before it.
- A course is at most 10,000 km, an age 150, `fastest` 3600, and `team-size` and `may-miss` a million. A penalty or a credit is under 48 hours.
- `invent` only writes to a new or empty folder.
