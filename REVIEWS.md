# Reviews

## 2027-01-06, of 93ad552

One bug was found. It needs a log to be rewritten in the fraction of a second that it's being read.

### Bug: a log that's copied over itself during a run loses reads, without warning

**Input.** The crew copies a log in again with `cp -p`, unchanged, while `results` is reading it. The
loop only looks for the right moment, so a slower machine may need longer delays.

    tmp/main invent --out tmp/big --runners 1500000
    cp -p tmp/big/logs/10k.centre.log tmp/saved.log
    for delay in $(seq 0.02 0.005 0.1); do
      tmp/main results tmp/big --out tmp/out | grep 'read, from' &
      sleep $delay; cp -p tmp/saved.log tmp/big/logs/10k.centre.log; wait
    done

**Right answer.** 21,612,128 reads and 1,420,803 finishers, as in an undisturbed run, since the log
has the same bytes before and after. SPEC.md says that every read is used or set aside with a reason,
and NOTES.md that a log that changes while it's being read is read again, whole.

**What it did.** One run counted 19,932,268 reads and placed 1,415,253, so 5,550 fewer runners had a
place. The lost reads weren't set aside, no line was `cut_off`, standard error was empty, and the exit
code was 0. With the copy timed to begin just after the first log was first read, and to end before
half of the event's bytes had been, 10 runs of 10 lost reads. With plain `cp` and that timing, all 10
were right. Renaming another version over a log, and then the original back, also lost a read, in 2
runs of 30.

### Gaps for the owner to decide

Each of these was seen, and none is ruled out by README.md or NOTES.md. All but the last publish a
wrong result with exit code 0. Apart from the first, they're changes to example/.

1. **A log that's still being copied** is accepted as empty or short, even when it changed during the
   run. A plain `cp` over 10k.centre.log, begun in the first 30 ms of the 300,000-runner event's
   results, lost that whole log and 1,440 places in 4 runs of 60. Should a log that shrinks during a
   run stop it?
2. **A spare copy of a log undoes a `clock`.** With `clock finish.left.log +60 slow`, bib 3 has 21:30.
   With a copy called finish.left.log.bak beside it, she has 20:30, as the copy's reads are earlier.
   Should two logs with the same reads be refused when their clocks differ?
3. **An outage can make a dropout the winner, even with `may-miss 0`.** Bib 10 is read at start
   9:05:10, bridge 9:15:00 and, in passing, finish 9:21:30, and is `missed_checkpoints`. With
   `outage hill 09:18:00 09:18:05 reboot` she wins in 16:20. README.md only warns of this "if
   `may-miss` allows it". Should five seconds' outage excuse everyone who could have been there?
4. **`excuse` settles a doubtful finish in favour of the stray read.** Without that outage, give her a
   real finish at 9:35:00 too, and she's `in_doubt`. With `excuse 10 hill marshal saw her` she wins in
   16:20, and not 29:50. Should README.md say to use `time` here, as it does for early starters?
5. **On a course with only a start and a finish, a stroll afterward can win.** The start mat misses bib
   10, who finishes at 9:35:00, walks over the start at 9:36:00 and over the finish at 9:48:00. She
   wins in 12:00, though she ran 30:00. Should an earlier, possible finish put such a run in doubt?
6. **A slip in a credit is accepted.** `credit 3 2 minutes at the crossing` gives 2 seconds, and
   `credit 3 4 45 held`, meant for two bibs, gives bib 3 four. `credit 3 450 held`, for 45, has her win
   in 13:00. Should a reason that begins with a number or a unit be refused?
7. **Corrections in corrections.csv, or with no extension, are ignored.** Bib 11, who rode a scooter,
   then wins. Should those names be refused too?
8. **entries.csv may be cut short in its last cell.** Without its last three bytes, bib 11 runs for a
   new team, `Bake`. Should a last line with no ending be questioned, as it is in a log?
9. **One oversized credit holds up everyone's results,** which is NOTES.md's open question.
   `credit 8 600 x` is accepted until `outage hill 09:00:00 09:20:00 flat` gives bib 8 a place. Such a
   credit stops `explain` too, so the crew can't look at the runner's evidence to mend it.

Two gaps that the owner has already accepted are as README.md says. An early starter whose start is
missed or excused gains the gap between the waves, and a stray finish after the last mat counts.

### What else was tried, and was right

- 4,000 random small events against a model written for this review, with its own search for the
  reads to use. They had all nine corrections, ties, paces at the limit, times near 0, 24 and 48 hours,
  and odd names. All six reports, `explain`'s time, place and credits, and 368 refused credits agreed.
- The 300,000-runner event on one core, shuffled into 2,048 logs, and with a credit and a penalty for
  everyone. Each set-aside read's line number was checked. A `chip` for everyone, a chip with two
  million reads, and 50,000 runners tied over 100 mats each took under 3 s.
- Credits at each limit, and repeated. Entry lists with CRs, quotes, formulas and extra columns. A log
  given twice, odd names for logs, a pipe, and an event inside another.
- A log that was appended to, overwritten or replaced by one rename during a run. `--out` through
  links, six runs into one folder at once, and a full standard output.
