# Reviews

## 2027-01-06, of 8cd3a56

A second review of the same code, which looked where the one below didn't. One bug was found. It
changes nobody's place.

### Bug: an early starter who was read at three mats is `did_not_start`, and isn't in missed.csv

**Input.** Bib 12 is entered in a 9:30 wave, and goes with wave A at 9:00. The start, the bridge and the
hill read her. Then she drops out, or the finish mat misses her.

    cp -r example tmp/early
    echo 'wave C 09:30:00' >> tmp/early/course.txt
    echo '12,Lea Roth,F,44,C,' >> tmp/early/entries.csv
    echo 09:00:20.000,12 >> tmp/early/logs/start.log
    echo 09:10:00.000,12 >> tmp/early/logs/bridge.log
    echo 09:17:00.000,12 >> tmp/early/logs/hill.log
    tmp/main results tmp/early --out tmp/early-out
    grep Lea tmp/early-out/*
    tmp/main explain tmp/early 12

**Right answer.** `in_doubt`, since README.md says that "someone whom the start mat read going with an
earlier wave is `in_doubt`". An owner might prefer `did_not_finish`, but she plainly started. Either
way, README.md promises a row in splits.csv for each starter, and one in missed.csv for where each
unfinished run was last seen.

**What it did.** overall.csv says `did_not_start`, and `explain` says "Not placed: did not start." above
her three reads, which are in course order at a possible pace. She has no row in splits.csv or
missed.csv, so a crew that's looking for those who never came in would take her to have stayed at home.
The exit code is 0. With a read at the finish too, at 9:24:00, she's rightly `in_doubt`.

### Gaps for the owner to decide

Each was seen in a changed copy of example/. All but the last publish a wrong result with exit code 0.

1. **A `chip` can join two people's whole runs.** With `chip 2 3 given a spare`, as a slip or as half of
   a swap, bib 3 wins in 19:00 on bib 2's reads. Her own 20:30 is set aside as repeats. Should two chips
   that finish 88 seconds apart put their wearer in doubt?
2. **On a course that loops back over the start, an early starter can win.** Bib 10, of wave B, starts
   at 9:00:20 and crosses the start again at 9:05:30. She's read at bridge 9:10:00, hill 9:17:00 and
   finish 9:24:00, and wins in 18:30, though she ran 23:40. The same reads could be from someone who
   strayed onto the mat while waiting. Should README.md's warning about early starters say so?
3. **A cool-down can replace a good finish.** Bib 10 is read at start 9:05:20, bridge 9:15:00 and finish
   9:30:00, for 24:40. If she then jogs over the hill at 9:50:00 and the finish at 10:05:00, she's placed
   in 59:40, even with an `outage` or an `excuse` for the hill. `void 10 hill` mends it. A finisher
   whom the start and the bridge missed, and who then walks over the first three mats, becomes
   `did_not_finish`. Should an earlier finish that would have counted put these in doubt?
4. **A no-break space after a team's name makes another team,** which looks the same in teams.csv. With
   U+00A0 after bib 2's `Harriers`, as pasting from a web page can leave, Bakers win in their place.
   Should NOTES.md's "spaces around them" include that one?
5. **A lost finish log doesn't stand out.** If finish.left.log is all zero bytes, as after a power cut,
   or is one line of JSON with no ending, it counts as one `cut_off` line, and three of six places go. A
   finish with no log at all is accepted too. The totals count gaps at every mat but the finish. Should
   a checkpoint with no log, or a cut-off line that couldn't begin a read, be refused?
6. **Times that wrap at midnight aren't questioned.** After `wave A 23:40:00`, `wave B 00:10:00` is taken
   to be a day early, so a warm-up read at 23:35:00 turns bib 4's 19:55 into 55:00. A reader that logs
   a finish as 00:06:00 makes its runner `did_not_finish`, and a `clock` can't move just part of a log.
   Should a log that jumps back by nearly a day be refused, or carried on past 24:00?
7. **A reason can swallow the next correction.** If corrections.txt ends in `credit 2 5 held` with no line
   ending, and `disqualify 11 rode a scooter` is appended, bib 11 wins. So he does with
   `disqualify 1 11 rode scooters`. Should such reasons be refused?
8. **course.txt may be cut short, and stray quotes may join two entries.** A last line `fastest 120`,
   without its last two bytes, lets a 4:40 run win. With `"Ada Okafor` and `Ben Silva"` on their two
   lines, bib 2 isn't entered, and bib 1 is ranked as a man of 41. Should a last line with no ending, or
   a name with a line break, be refused?
9. **A link that leaves the event's folder stops the run,** whether it's a log, logs/ or entries.csv. The
   exit code is 2, and the message tells the crew to edit package.stet. Should README.md say so?

### What else was tried, and was right

- 12,000 runs of `results` and `explain`, each with one of example/'s files damaged at random. None
  panicked or wrote a row of the wrong width.
- 250 logs and 300 entry lists with long, blank, quoted and cut-off lines at the edges of the pieces that
  they're read in. Each line's number and reason, and each name, was as expected.
- The largest event that `invent` makes, with 9,998,999 runners and 144 million reads, took 9 s. The used
  and set-aside reads added up to the logs' lines, and `explain` agreed for the last bib. Events of 0, 1
  and 2 runners ran, and so did 2,006 logs with only 64 files allowed open.
- A run stopped by SIGINT, SIGTERM, SIGHUP, SIGKILL or a limit on a file's size left the old reports, and
  a run after it had ended cleared away its drafts.
- entries.csv was copied over itself during 160 runs. Each was refused, or counted every entrant.
- A folder, a pipe or a link in a report's place was refused, and replaced reports kept their
  permissions. Odd names for the event's folder worked, and so did using it as `--out`.

## 2027-01-06, of 93ad552

One bug was found. It needs a log to be rewritten in the fraction of a second that it's being read.

### Bug: a log that's copied over itself during a run loses reads, without warning

**Input.** The crew copies a log in again with `cp -p`, unchanged, while `results` is reading it. The
loop only looks for the right moment, so a slower machine may need longer delays.

    tmp/main invent --out tmp/big --runners 1500000
    cp -p tmp/big/logs/10k.centre.log tmp/saved.log
    for delay in $(seq 0.02 0.005 0.1); do
      tmp/main results tmp/big --out tmp/out | grep 'read, from' &
      sleep $delay; cp -p tmp/saved.log tmp/big/logs/10k.centre.log; wait
    done

**Right answer.** 21,612,128 reads and 1,420,803 finishers, as in an undisturbed run, since the log
has the same bytes before and after. SPEC.md says that every read is used or set aside with a reason,
and NOTES.md that a log that changes while it's being read is read again, whole.

**What it did.** One run counted 19,932,268 reads and placed 1,415,253, so 5,550 fewer runners had a
place. The lost reads weren't set aside, no line was `cut_off`, standard error was empty, and the exit
code was 0. With the copy timed to begin just after the first log was first read, and to end before
half of the event's bytes had been, 10 runs of 10 lost reads. With plain `cp` and that timing, all 10
were right. Renaming another version over a log, and then the original back, also lost a read, in 2
runs of 30.

### Gaps for the owner to decide

Each of these was seen, and none is ruled out by README.md or NOTES.md. All but the last publish a
wrong result with exit code 0. Apart from the first, they're changes to example/.

1. **A log that's still being copied** is accepted as empty or short, even when it changed during the
   run. A plain `cp` over 10k.centre.log, begun in the first 30 ms of the 300,000-runner event's
   results, lost that whole log and 1,440 places in 4 runs of 60. Should a log that shrinks during a
   run stop it?
2. **A spare copy of a log undoes a `clock`.** With `clock finish.left.log +60 slow`, bib 3 has 21:30.
   With a copy called finish.left.log.bak beside it, she has 20:30, as the copy's reads are earlier.
   Should two logs with the same reads be refused when their clocks differ?
3. **An outage can make a dropout the winner, even with `may-miss 0`.** Bib 10 is read at start
   9:05:10, bridge 9:15:00 and, in passing, finish 9:21:30, and is `missed_checkpoints`. With
   `outage hill 09:18:00 09:18:05 reboot` she wins in 16:20. README.md only warns of this "if
   `may-miss` allows it". Should five seconds' outage excuse everyone who could have been there?
4. **`excuse` settles a doubtful finish in favour of the stray read.** Without that outage, give her a
   real finish at 9:35:00 too, and she's `in_doubt`. With `excuse 10 hill marshal saw her` she wins in
   16:20, and not 29:50. Should README.md say to use `time` here, as it does for early starters?
5. **On a course with only a start and a finish, a stroll afterward can win.** The start mat misses bib
   10, who finishes at 9:35:00, walks over the start at 9:36:00 and over the finish at 9:48:00. She
   wins in 12:00, though she ran 30:00. Should an earlier, possible finish put such a run in doubt?
6. **A slip in a credit is accepted.** `credit 3 2 minutes at the crossing` gives 2 seconds, and
   `credit 3 4 45 held`, meant for two bibs, gives bib 3 four. `credit 3 450 held`, for 45, has her win
   in 13:00. Should a reason that begins with a number or a unit be refused?
7. **Corrections in corrections.csv, or with no extension, are ignored.** Bib 11, who rode a scooter,
   then wins. Should those names be refused too?
8. **entries.csv may be cut short in its last cell.** Without its last three bytes, bib 11 runs for a
   new team, `Bake`. Should a last line with no ending be questioned, as it is in a log?
9. **One oversized credit holds up everyone's results,** which is NOTES.md's open question.
   `credit 8 600 x` is accepted until `outage hill 09:00:00 09:20:00 flat` gives bib 8 a place. Such a
   credit stops `explain` too, so the crew can't look at the runner's evidence to mend it.

Two gaps that the owner has already accepted are as README.md says. An early starter whose start is
missed or excused gains the gap between the waves, and a stray finish after the last mat counts.

### What else was tried, and was right

- 4,000 random small events against a model written for this review, with its own search for the
  reads to use. They had all nine corrections, ties, paces at the limit, times near 0, 24 and 48 hours,
  and odd names. All six reports, `explain`'s time, place and credits, and 368 refused credits agreed.
- The 300,000-runner event on one core, shuffled into 2,048 logs, and with a credit and a penalty for
  everyone. Each set-aside read's line number was checked. A `chip` for everyone, a chip with two
  million reads, and 50,000 runners tied over 100 mats each took under 3 s.
- Credits at each limit, and repeated. Entry lists with CRs, quotes, formulas and extra columns. A log
  given twice, odd names for logs, a pipe, and an event inside another.
- A log that was appended to, overwritten or replaced by one rename during a run. `--out` through
  links, six runs into one folder at once, and a full standard output.
