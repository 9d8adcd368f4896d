# funrun

funrun is a command for the timing crew of a fun run. It reads the course, the entry list and the logs
from the timing mats, and writes splits, overall and age-group rankings, team scores and a report of
missed checkpoints. It copes with wave starts, repeated reads, unknown bibs and officials'
corrections, and it can show the evidence behind any runner's result.

Most of the rules for times, places and teams are proved, while loading the files and writing the
reports are mostly only tested. [The last section](#whats-proved-and-whats-only-tested) says which is
which. Before you publish any results, read the [limits](#limits).

## Getting the results

Build the program, and give `results` an event's folder and a folder for the reports. The event in
[example/](example) is a small race that has one of each kind of trouble.

    stet build -o tmp/funrun

Then `results` prints how many runners ended each way, and what became of the reads.

    $ tmp/funrun results example --out tmp/results
    11 entered
              6  finished
              1  in_doubt
              1  missed_checkpoints
              1  did_not_finish
              1  did_not_start
              1  disqualified
    39 read, from 6 logs
             32  used: it gives the runner's time at its checkpoint
              2  repeat: an earlier read at the checkpoint was used
              2  before_start: it came before the runner's wave, or their official start
              0  out_of_sequence: it doesn't fit the run in course order at a possible pace
              0  overruled: an official gave a time for the checkpoint
              0  voided: an official threw out the runner's reads at the checkpoint
              1  unknown_bib: the bib isn't on the entry list
              1  unreadable: the line isn't a time and a bib
              1  cut_off: the log ends partway through the line
    Runners with no time at a checkpoint, and one further on
              2  start
              1  bridge
              2  hill

The places are in overall.csv.

    $ head -4 tmp/results/overall.csv
    place,bib,name,gender,age_group,wave,team,status,time,gun_time,penalty,gender_place,group_place,credit
    1,1,Ada Okafor,F,F18-39,A,Harriers,finished,00:19:10.400,00:19:11.400,,1,1,
    2,2,Ben Silva,M,M40-59,A,Harriers,finished,00:19:30.000,00:19:02.000,00:00:30.000,1,1,
    3,3,"Chen, Mei",F,F18-39,A,Bakers,finished,00:20:30.000,00:20:30.000,,2,2,

It's one of six reports.

| File | A row for each |
|-|-|
| overall.csv | entrant, with their status, time and places, and last their total `credit`, if they have any |
| age-groups.csv | finisher who gave an age, by gender and age group |
| teams.csv | team, with its scorers |
| splits.csv | starter, with the time to each checkpoint and for each leg |
| missed.csv | gap in a run, and for where each unfinished run was last seen |
| set-aside.csv | read that wasn't used, with its log, line and reason |

To see why someone has their result, give `explain` their bib. This runner crossed the start before
his own wave's gun.

    $ tmp/funrun explain example 6
    Bib 6: Finn Byrne, M40-59, wave B at 09:05:00.000
    Not placed: a checkpoint's reads don't fit the run, so an official has to rule.

    Checkpoint  Evidence  Clock         Split         Leg
    start       doubtful
    bridge      chip      09:10:00.000  00:05:00.000  00:05:00.000
    hill        chip      09:17:30.000  00:12:30.000  00:07:30.000
    finish      chip      09:25:00.000  00:20:00.000  00:07:30.000

    Read at       Log line           Verdict
    09:00:20.000  start.log:7        before_start: it came before the runner's wave, or their official start
    09:10:00.000  bridge.log:5       used
    09:17:30.000  hill.log:6         used
    09:25:00.000  finish.left.log:5  used

An official would settle that by adding `time 6 start 09:00:20 went with wave A` to corrections.txt,
and running `results` again.

The exit code is 1 if `explain` knows nothing of the bib, 2 for a mistake in the input, and 3 if the
output couldn't be written.

## An event's folder

An event's folder has course.txt, entries.csv, a folder called logs and perhaps corrections.txt. Times
are `H:MM:SS` with up to three decimals. For a race that crosses midnight, the hours run on to 47.
Except in entries.csv, blank lines and lines that begin with `#` are skipped. Lines end with LF or
CR LF.

**course.txt** describes the race, with these lines. The last four are optional, and are shown with
their defaults.

| Line | Meaning |
|-|-|
| `checkpoint NAME METRES` | These go in course order. The first is the start, at 0, and the last is the finish. |
| `wave NAME TIME` | This names a wave, and gives the time of its gun. |
| `ages 20 30 40 50 60 70` | Each age group after the youngest begins at one of these. |
| `team-size 4` | This many runners score for a team. |
| `may-miss 0` | A finisher may miss this many checkpoints between the start and the finish. |
| `fastest 120` | Nobody can go faster than this, in seconds per kilometre. Lower it for wheelchairs. |

**entries.csv** has the columns `bib` (0 to 9999999), `name`, `gender` (F, M or X), `age`, `wave` and
`team`, in any order. The age and the team may be blank.

**logs/** has up to 2,048 logs. Each is named for its checkpoint up to the first dot, as in
`finish.left.log`, and has a line such as `09:19:11.400,1042` for each read, in any order. Finish
copying the logs in before you run the command, and keep spare copies somewhere else.

**corrections.txt** has the officials' decisions, in any order. Each line ends with a reason, as in
`credit 2 45 held at the crossing`. The last three kinds are for equipment that failed, so the logs
never need editing.

| Line | Meaning |
|-|-|
| `time BIB CHECKPOINT TIME REASON` | This gives the time there, whatever the chip says. |
| `void BIB CHECKPOINT REASON` | This throws out the runner's reads there. |
| `excuse BIB CHECKPOINT REASON` | This forgives having no time there. The finish can't be excused. |
| `penalty BIB SECONDS REASON` | This adds to the runner's time. |
| `credit BIB SECONDS REASON` | This takes those seconds off the time of a runner who was held up. |
| `disqualify BIB REASON` | This takes away the runner's place. |
| `clock LOG SECONDS REASON` | This adds to the time of every read in a log. |
| `chip CHIP BIB REASON` | This gives every read of a chip to the entrant who wore it. |
| `outage CHECKPOINT FROM TO REASON` | This excuses those who could have passed a mat while it was down. |

## How results are decided

- **Reads.** Those before the runner's gun are set aside. Of the rest, the longest series is used
  that has one read at each checkpoint, in course order and at a possible pace, and that fits any
  official times. Of repeated reads, the first that fits is used. The readers' clocks are taken to be
  in step, once any `clock` is added.
- **Time** is the finish, less the start, plus penalties, less credits. A runner whom the start mat
  missed is timed from the gun, and needs no official. `gun_time`, splits and legs leave out penalties
  and credits.
- **Places** go by that chip time, to the millisecond, and not by gun time. Equal times share a place
  (1, 2, 2, 4).
- **Teams** score the sum of their fastest finishers' times, and equal sums share a place. A team
  with too few finishers is listed without one.
- **Incomplete runs** are listed without a place, as `did_not_start`, `did_not_finish`,
  `missed_checkpoints` (more than `may-miss`), `disqualified` or `in_doubt`. A run is in doubt if a
  mat read the runner before they finished, but none of its reads fits, as when someone goes with an
  earlier wave or cuts the course. That mat may be the finish itself. An official settles it with
  `time`, `excuse`, `void` or `disqualify`.
- **Stray finishes.** Where the course passes near the finish, its mat may read someone who is still
  on their way round. So if the finish time is the chip's, a missed checkpoint after the start that
  isn't voided, and has no time between it and the finish, is `doubtful` if its own mat read the
  runner after that finish time, or the finish mat read them again more than 60 seconds after it.
  The run is then `in_doubt` too, and is settled in the same way. Other stray finishes can't be told
  from real ones, so a dropout who is never read again may still be placed if `may-miss` allows it.

## Limits

Some slips give a wrong result with no warning, so the crew has to watch for them.

- A cool-down or a stroll over the mats afterward can replace a good finish.
- A short `outage` can place a dropout who has a stray finish, even with `may-miss 0`.
- Settle a doubtful finish with `time`, since `excuse` keeps the stray read.
- An early starter whose start is missed, excused or voided, or whom the start mat reads again after
  their own gun, may be placed and gain up to the gap between the waves. Use `time` to say when they
  really started.
- Half of a `chip` swap joins two people's runs, so write both lines.
- A reason can swallow a mistyped number, so `credit 3 4 45 held` is a credit of 4 seconds. It also
  swallows a correction that's appended to a line with no line ending.
- Corrections in a file called corrections.csv, or one with no extension, are ignored.
- A course.txt or entries.csv that's cut short or half copied may be accepted, and stray quotes can
  join two entries into one.
- A checkpoint with no log isn't questioned. Nor are times that wrap at midnight, so five past
  midnight has to be written as `24:05:00`.

A link that leaves the event's folder stops the run, so copy the files in.

## Refusals and rare cases

[NOTES.md](NOTES.md) has some finer rules besides these.

### Teams' names

In a team's name, a no-break space (U+00A0) is read and written as an ordinary one, and white space at
either end is dropped. Otherwise names must match exactly, in capitals, accents and the spaces inside
them, or they're different teams.

### Damaged and changing logs

A log's last line is set aside if it has no line ending, since `10` may be all that's left of `1042`.

A log in which no line gives a time and a bib, entered or not, is refused if it has an unreadable
line or a line with a CR in the middle, as one in UTF-16, with CR endings or with its columns swapped
does. It's also refused if its cut-off last line has anything but digits, colons, points, commas and
white space, as when a power cut leaves only zero bytes. Of several such logs, the one whose name
sorts first is reported. A log may be empty, or have only blank lines, comments, even a cut-off one,
and a last line that's cut off partway through a read. If it has one good line, its bad ones are just
set aside.

A log that's found shorter than it was earlier in the run is refused, as it may be if it's copied in
again just then. After any other change that's noticed, it's read again, whole. Changes are noticed
by a file's size, times and identity, so some can't be, and it's best to finish copying first:

- A copy that was already under way when the log was first looked at, or that gets past the old
  length between two looks, seems to be a growing log. Only what has arrived is counted.
- A rewrite that keeps the size is missed if the disk doesn't give it a new time, as within one tick
  of its clock (2 s on FAT), or on a share that reports changes late.
- A change after the logs are loaded, or a log that arrives after logs/ is listed, is left for the
  next run.

### Misnamed corrections

Any name at the top of the event's folder that begins with `correction` and ends with `.txt`, in any
mix of capitals, is refused unless it's exactly corrections.txt, even if that file is there too. Of
several, the one that sorts first is reported.

### Penalties and credits

A penalty or a credit is for 1 to 172799 whole seconds. A penalty with the same bib, seconds and reason
as an earlier one is refused. The numbers are compared by value, and the reasons word by word, with
capitals counting. Penalties that differ add up.

Credits add up and are refused as repeats in the same way, but never count as repeats of penalties. A
credit is refused if it leaves a placed runner with a time, after any penalties, that beats the
`fastest` pace over the course. One for someone who has no place is accepted, and doesn't give them
one. `explain` lists each credit, and ends its Time line with their total.

### Equipment that failed

- **A wrong clock** is corrected by a line such as `clock finish.left.log +37.25 ran slow`. LOG is a
  log's exact name. SECONDS needs a `+` or `-`, has up to three decimals, and is under 48 hours either
  way. Guns, official times and outages don't move. A line whose time is out of range, before or
  after, is `unreadable`. A `clock` is refused if its log isn't there or already has one, or if the
  log has reads and it moves them all out of range. It's also refused if another log of the same
  checkpoint is moved by a different amount, counting no `clock` as zero, and one of the two is a copy
  of the other. A copy has a good line, and the other log begins with all of its bytes, so an earlier,
  shorter download counts. Other copies, such as one that was sorted, edited or saved with other line
  endings, aren't recognized, and can still undo a `clock`. Keep spare copies out of logs/.
- **A wrong chip** is corrected by a line such as `chip 404 2 given a spare`. CHIP is the number in
  the logs, which needn't be entered, and can have only one such line. BIB has to be entered, and
  differ from CHIP. They keep their own number's reads, unless another line gives those away, and may
  have several chips. A read moves only once, so `chip 1 2` with `chip 2 1` is a swap. Other
  corrections name the runner, and cover all the reads that they end up with.
- **A dead mat** is allowed for by a line such as `outage hill 09:10:00 09:15:00 flat battery`. Both
  times are included, and TO can't be before FROM. It can't be at the start or the finish. Where the
  checkpoint would be `missed`, and isn't voided, it's `excused` if some moment of the outage allows a
  possible pace both from the runner's nearest time earlier on the course, or else their gun, and to
  their nearest time further on, which they must have. `doubtful` stays `doubtful`, and reads during
  an outage still count. A checkpoint may have several outages, even overlapping.

The reports give corrected times and bibs. `explain` also shows how a changed read was logged, as in
`finish.left.log:3 (logged 09:19:23.000,404)`. With an entrant's own corrections, it lists each
`clock` for a log that read them, each `chip` that has their number, and each `outage` that alone
would excuse a checkpoint that they missed. For a CHIP that isn't entered, it just says who wore it.

### Early starters, and runs with no times

Someone whom the start mat read going with an earlier wave is `in_doubt` once they come in at the
finish. Until then they're `did_not_finish`, and are in missed.csv, or `did_not_start` if they have no
time and no two mats read them at a possible pace.

Someone who has no time anywhere, and isn't in doubt, is `did_not_finish` if any two mats read them in
course order at a possible pace, leaving out voided reads. Otherwise they're `did_not_start`. Up to
the furthest mat of any such pair, each checkpoint is `excused` if they have an `excuse` there, else
`doubtful` if it has an unvoided read of theirs, else `missed`. The next is `not_reached`. They're in
splits.csv and missed.csv, but gain no times, and their reads keep their verdicts. A disqualified
runner has the same gaps.

### Interrupted runs

Each report is replaced whole, but one at a time, so run `results` again if it's interrupted. The disk
needs room for all the new files beside the old ones.

## Speed

`invent` makes up an event, so that you can try the program at full size.

    tmp/funrun invent --out tmp/city --runners 300000
    tmp/funrun results tmp/city --out tmp/city-results

That made-up event has 4.3 million reads, and its results take 0.4 s and 95 MB. With 1.5 million
runners and 22 million reads, `results` takes 1.3 s and 300 MB, and `explain` 0.4 s and 230 MB. Those
are from four cores of a busy virtual machine, and [slow/time.sh](slow/time.sh) measures the larger
event on yours. A `clock` for every log, 5,000 `chip` lines and a dead mat add about a tenth to the
time for the smaller event's results.

## How it works

A read becomes one integer, with its time above its bib and its log's number
([src/key.stet](src/key.stet)).

1. The cores read the logs in pieces ([src/loader.stet](src/loader.stet)), parse eight lines at a time
   ([src/logs.stet](src/logs.stet)), and keep each read in about six bytes, grouped into batches of
   2,048 bibs ([src/parcel.stet](src/parcel.stet)).
2. Each core then takes a batch, which fits in its cache. The logs' sorted keys for that batch are
   merged by a bitonic network that takes 16 keys at a time, in AVX-512 or AVX2 registers where the
   processor has them ([src/merge.stet](src/merge.stet)). The merged stream is dealt out to the
   runners, who are judged ([src/run.stet](src/run.stet)), and their splits, gaps and set-aside reads
   are written at once.
3. Only the finishers' times are kept, to be ranked and scored.

`explain` judges everyone in the same way, and counts those who were faster.

Slower code gives the same answers for what's unusual: a read that isn't written as
`HH:MM:SS.mmm,BIB`, a log that's far out of order, a quoted cell, a name that needs escaping, and a
runner who has corrections or whose first reads don't fit together.

## What's proved, and what's only tested

The claims are beside the code, with the terms for a judged run in
[src/run/rules.stet](src/run/rules.stet) and the lemmas in [src/proofs/](src/proofs). They're about
calls that return. Each module's tests are beside it, and [src/tests/](src/tests) runs the whole
command, with a file for each rule. The scripts in [test/](test) run the built program, mostly at full
size. `stet prove --thorough` checks the proofs, and `stet test --thorough --scripts` runs all of the
tests.

**Proved**

These rules are proved of the steps between loading the files and writing the reports. The jobs around
those steps are only tested, and are listed under "Where the proofs stop".

- **Reading a log.** Each line that was loaded gives one read, or one reason why not, unless it's blank
  or a comment. Reading eight lines at a time gives just what reading them singly would. Packing and
  storing a read loses nothing of its time, bib or log, and reads sort by those, in that order.
- **Clocks and chips.** Each read gets its log's `clock` added, and moves once, to its chip's wearer.
  It becomes unreadable if its time is then out of range. No other line changes. From here on, a read
  is a corrected one. That the reports are then as if the logs had been right is only tested.
- **The merge.** The streams that are merged are always sorted, and the result has exactly their
  reads, in order, whatever their lengths.
- **No read is lost once it's loaded.** Each goes to the runner with its bib, or else to the unknown
  bibs, once. A runner has only their own reads, in order of time. Each bad line is listed.
- **Unreadable logs.** A log is called unreadable just if none of its lines gave a read, and one was
  unreadable, or cut off with a CR inside it or a byte that no read has, wherever those lines come.
  That such a log stops the run, and which is reported, is only tested.
- **Every read is used or has a reason.** A read is used just if it gives the time at its
  checkpoint, and no identical read already has. Each other one is noted for set-aside.csv, with a
  reason. That reason is true, except that `out_of_sequence` is only proved to mean that no other
  applies.
- **Which reads are used.** The longest series that fits is used. That's proved for the usual runner,
  who has no corrections of their own, and whose first reads that could be reached from the gun fit
  each other. For others it's only tested.
- **Times.** A time is the finish, less the start or the gun, plus penalties, less credits. Each time
  at a checkpoint is an official's, or from a read of the runner's there that wasn't voided or before
  their start. Those times, even official ones, are in course order at a possible pace, so before
  credits, nobody beats the fastest pace over the course.
- **Credits** come off the runner's time, if they have one, and change no checkpoint, read's verdict or
  status. That they change nobody else's time rests on finding each runner's own corrections, which is
  only tested. That the time that's left doesn't beat the fastest pace is checked each time it's worked
  out. Refusing such a credit beforehand, by its line, is only tested.
- **Who finishes.** A runner is `finished`, and gets a time to rank, just if they aren't disqualified,
  have a time at the finish, have no doubtful checkpoint and missed no more than is allowed. Each gap
  is called missed, doubtful, excused or not reached by the rules above, so nobody is ranked whose
  finish is in doubt by the rule for stray finishes.
- **Who doesn't.** Someone whom two mats read in course order at a possible pace, leaving out voided
  reads, is never `did_not_start`, whatever their wave. If the second is the finish, they're only
  `did_not_finish` if they were timed on the course afterward. Otherwise, which status an unplaced
  runner gets is only tested.
- **The shortcut for usual runners** gives just what the full search does, so all of that holds for it.
- **Outages** turn `missed` into `excused` just where the rule above says, in whatever order they come,
  and change no other checkpoint and no read's verdict. The only status or time that can change is
  that of a run with `missed_checkpoints`, to `finished`.
- **The order of the logs.** If two sets of logs saw a bib at the same checkpoints and times, the
  runner gets the same status and times from both. Places depend only on the finishers' times and
  entries, and not on their order.
- **Places.** The ranking has each finisher once, in order of time. Each place, overall, by gender
  and by age group, is one more than the number in that group who were faster. The places that
  `explain` counts meet the same rule, so from the same finishers they're the same.
- **Teams.** A team's scorers are its fastest finishers, and its score is the sum of their times. It
  has a score just if it has enough of them, and its place is one more than the number of such teams
  that were faster. That holds in the published list and in `explain`.
- **Panics while reading input.** No input should make the program panic, and that's proved in part.
  The code that reads the course, the corrections, the entry list and the logs can only panic where it
  names an assumption, such as that the names take less than a terabyte. That covers course,
  corrections, input, source, watch, entries, logs, repair and parcel.stet, but not the code that
  they call.

**Where the proofs stop.** These jobs join the proved parts, and are only tested:

- Loading each line of a file, once, under its own log and with that log's `clock`. That includes
  noticing that a log has changed, and reading it again or refusing it.
- Turning text into values: an entry's cells, the course, the corrections, and a log's line that isn't
  written as `HH:MM:SS.mmm,BIB`.
- Finding all of a runner's corrections, and nobody else's.
- Sharing the work among the cores, so that each runner is judged once, with the event's own course,
  entries and logs, and every finisher is collected for the reports or for `explain`.
- Working out splits, legs and `gun_time`, and filling in the `penalty` and `credit` columns.
- Carrying a read's line number through to its row, and writing every row and total.

**Also only tested**

- Every report equals a slow, plain model's ([src/plain.tests](src/plain.tests)), on made-up and
  generated events, and `explain` agrees with every published row. The model uses the program's own
  judge, and its readers of times, the course and the runners' corrections, so those have tests of
  their own. For `clock` and `chip` it edits the logs, and for `outage` it tries every moment. It
  reads, subtracts and refuses credits by itself.
- Where a runner has corrections or their first reads don't fit, as many reads are used as can fit,
  so none is `out_of_sequence` needlessly. In a made-up event, nobody is given a faster time than
  they ran.
- Every line of a log that's a read is used or is in set-aside.csv, once. The order of the logs, and
  of their lines, changes no report but that one, and the number of cores changes none.
- Misnamed corrections, repeated penalties and mistakes in `credit`, `clock`, `chip` and `outage` are
  refused, and so is a `clock` that a copy of a log would undo. The corrections' order changes no
  report.
- `explain` lists the right corrections, and shows how each changed read was logged.
- Each team is listed once, and so is each finisher in their age group. Teams, age groups and runners
  who tie are in the right order.
- The quick ways to read entries and write a row agree with the plain ways.

**Checked at run time.** In the other modules, which hand out the pieces, store the names, merge,
deal, judge, rank and write, an index or a sum that isn't proved safe is tested as it runs. If one
failed, the program would stop with a panic rather than go on with a wrong value.
