import ./course

// The gun is at 100, and each leg takes at least 10 ms. One checkpoint may be missed.
const gun = 100

fn tiny_course() -> Course {
  course.parse("""
    checkpoint start 0
    checkpoint a 10
    checkpoint b 20
    checkpoint finish 30
    wave A 0:00:00.100
    fastest 1
    may-miss 1
    """)
}

fn at(checkpoint: Size, time: Time) -> Sighting { Sighting { checkpoint, time } }

fn run_of(reads: [Sighting], rulings: [Ruling] = []) -> Run {
  judge(tiny_course(), gun, rulings, reads)
}

fn clean() -> List<Sighting> { [at(0, 110), at(1, 130), at(2, 150), at(3, 170)] }

test "a run is timed from mat to mat, without its warm-up and repeats" {
  run = run_of([at(0, 99), at(0, 100), at(0, 101), at(3, 102), at(1, 130), at(2, 150), at(3, 170)])
  expect run.time == 70
  expect run.verdicts == [:before_start, :used, :repeat, :out_of_sequence, :used, :used, :used]
}

test "a runner whom the start mat missed is timed from the gun" {
  run = run_of([at(1, 130), at(3, 170), at(0, 190)])
  expect run.time == 70
  expect run.visits == [:missed, :chip(130), :missed, :chip(170)]
}

test "too many missed checkpoints cost the place, unless they're excused" {
  reads = [at(0, 110), at(3, 170)]
  expect run_of(reads).status == :missed_checkpoints
  expect run_of(reads, [:excuse(2)]).time == 60
}

test "going with an earlier wave gains nothing" {
  reads = [at(0, 80), at(1, 110), at(2, 130), at(3, 150)]
  expect run_of(reads).status == :in_doubt
  expect run_of(reads, [:time(at(0, 80))]).time == 70
}

test "an early starter gains the gap if their start is missed, excused or voided" {
  reads = [at(0, 80), at(1, 110), at(2, 130), at(3, 150)]
  expect run_of(reads[1..]).time == 50
  expect run_of(reads, [each(Ruling.excuse(0), Ruling.void(0))]).time == 50
  expect run_of(reads[1..], [:time(at(0, 80))]).time == 70
}

test "cutting the course isn't forgiven as a failed mat" {
  run = run_of([at(0, 110), at(1, 130), at(2, 150), at(3, 151)])
  expect run.status == :in_doubt and run.visits[2] == :doubtful
}

test "a finish that's too soon to be used is in doubt, until an official rules" {
  reads = [at(0, 110), at(1, 120), at(3, 125)]
  expect run_of(reads).status == :in_doubt
  expect run_of(reads).visits == [:chip(110), :chip(120), :missed, :doubtful]
  expect run_of(reads, [:void(3)]).status == :did_not_finish
}

test "a stray read at the finish leaves no doubt about someone who didn't get there" {
  expect run_of([at(0, 50), at(3, 51)]).status == :did_not_start
  expect run_of([at(0, 110), at(3, 111)]).status == :did_not_finish
  expect run_of([at(0, 110), at(1, 120), at(3, 125), at(2, 150)]).status == :did_not_finish
}

test "a finish is questioned by reads after it, at each mat that was missed on the way in" {
  reads = [at(0, 110), at(3, 170)]
  (again, too_late) = (at(3, 60_170), at(3, 60_171))
  expect run_of(reads + [again]).visits[1..3] == [:missed, :missed]
  expect run_of(reads + [again, too_late]).visits[1..3] == [:doubtful, :doubtful]
  expect run_of(reads + [at(1, 171)]).visits[1..3] == [:doubtful, :missed]
  expect run_of(reads + [at(2, 171)]).visits[1..3] == [:missed, :doubtful]

  // The start isn't such a mat, and nor is one that has a time between it and the finish.
  expect run_of([at(3, 170), at(0, 190)]).visits[0] == :missed
  expect run_of([at(3, 170), too_late]).visits[0] == :missed
  expect run_of(reads + [at(2, 150), at(1, 190), too_late]).time == 60
  expect run_of(reads + [at(1, 190), too_late], [:time(at(2, 150))]).time == 60
}

test "each of the usual corrections settles a finish that may be stray" {
  reads = [at(0, 110), at(1, 130), at(3, 170), each(at(2, 180), at(3, 70_000))]
  expect run_of(reads).status == :in_doubt
  expect run_of(reads, [:penalty(5), :excuse(1)]).status == :in_doubt
  expect run_of(reads, [:excuse(2)]).time == 60
  expect run_of(reads, [:void(2)]).time == 60
  expect run_of(reads, [:time(at(2, 150))]).time == 60
  expect run_of(reads, [:time(at(3, 170))]).time == 60
  expect run_of(reads, [:void(3)]).status == :did_not_finish
  expect run_of(reads, [:disqualify]).status == :disqualified
}

test "runs that don't reach the finish" {
  expect run_of([]).status == :did_not_start
  expect run_of([at(0, 50)]).status == :did_not_start
  run = run_of([at(0, 110), at(2, 150)])
  expect run.status == :did_not_finish
  expect run.visits == [:chip(110), :missed, :chip(150), :not_reached]
}

test "an official time overrules the chip, and the reads that don't fit it" {
  run = run_of(clean(), [:time(at(3, 155)), :excuse(2)])
  expect run.time == 45
  expect run.verdicts == [:used, :used, :out_of_sequence, :overruled]
}

test "voided reads leave a missed checkpoint" {
  run = run_of(clean(), [:void(1)])
  expect run.visits[1] == :missed and run.verdicts[1] == :voided and run.time == 60
}

test "penalties add up, and a disqualified runner has no time" {
  expect run_of(clean(), [:penalty(5), :penalty(7)]).time == 72
  run = run_of(clean(), [:disqualify])
  expect run.status == :disqualified and run.time is none
}

test "credits add up, and give nobody a place" {
  expect run_of(clean(), [:credit(5), :penalty(1), :credit(7)]).time == 49
  expect run_of(clean(), [:credit(999), :disqualify]).time is none
  expect run_of(clean()[..3], [:credit(999)]).status == :did_not_finish
}

fn down(checkpoint: Size, from: Time, to: Time) -> Outage { Outage { checkpoint, from, to } }

fn run_with(outages: [Outage], reads: [Sighting], rulings: [Ruling] = []) -> Run {
  var run = run_of(reads, rulings)
  run.allow_for(outages, tiny_course(), gun, rulings)
  run
}

test "an outage excuses a mat just if some moment of it is at a possible pace both ways" {
  // Mat 2 is 20 ms from the start or the gun, and 10 ms from each of its neighbours.
  (reads, rulings, earliest): (List<Sighting>, List<Ruling>, Int) = each(
    ([at(3, 170)], [], 120),
    ([at(0, 110), at(3, 170)], [], 130),
    ([at(0, 110), at(1, 140), at(3, 170)], [], 150),
    ([], [:time(at(0, 80)), :time(at(3, 170))], 100),
  )
  for moment in 90..180 {
    expect run_with([down(2, moment, moment)], reads, rulings).visits[2]
      == if earliest <= moment <= 160 { :excused } else { :missed }
  }

  around = [down(2, 0, earliest - 1), down(2, 161, 999), down(1, 0, 999)]
  expect run_with(around, reads, rulings).visits[2] == :missed
  expect run_with(around + [down(2, 0, 999)], reads, rulings).visits[2] == :excused
}

test "an outage gives a place only to a runner who lacked nothing else" {
  (all_day, reads) = ([down(1, 0, 99_999), down(2, 0, 99_999)], [at(0, 110), at(3, 170)])
  expect run_with(all_day, reads, [:penalty(5)]).time == 65
  expect run_with(all_day, reads, [:credit(5)]).time == 55
  expect run_with(all_day, reads, [:disqualify]).time is none
  expect run_with(all_day, reads, [:void(1), :void(2)]).status == :missed_checkpoints
  expect run_with(all_day, reads + [each(at(1, 111), at(2, 171), at(3, 70_000))]).status
    == :in_doubt
  expect run_with(all_day, [at(0, 110), at(2, 150)]).visits[1..]
    == [:excused, :chip(150), :not_reached]

  // A doubtful finish isn't a time further on.
  expect run_with(all_day, [at(0, 110), at(1, 120), at(3, 125)]).visits[2..] == [:missed, :doubtful]
}

type Mat = Int where 0 <= it <= 3
type Tick = Int where 0 <= it <= 15

test "every time has evidence, in course order and at a possible pace" (
  ticks: List<(Mat, Tick)>,
  voided: Mat?,
  timed: (Mat, Tick)?,
) {
  reads = ticks.map(((mat, tick)) => at(mat, 90 + 5 * tick)).sorted_by(read => read.time)
  var rulings = List<Ruling>()
  if voided is some(mat) { rulings.push(:void(mat)) }
  if timed is some((mat, tick)) { rulings.push(:time(at(mat, gun + 10 * mat + 3 * tick))) }
  run = run_of(reads, rulings)

  var used = List<Sighting>(), before = at(0, gun)
  for mat, visit in run.visits {
    time = visit.time() else continue
    expect time - before.time >= 10 * (mat - before.checkpoint)
    before = at(mat, time)
    expect (visit is :official(_)) == rulings.has(:time(before))
    if visit is :chip(_) {
      expect voided != mat
      used.push(before)
    }
  }

  var marked_used = List<Sighting>()
  for i, read in reads {
    if run.verdicts[i] is :used { marked_used.push(read) }
  }

  expect marked_used == used
  if run.time is some(time) { expect time >= 30 }
}

type Few = List<(Mat, Tick)> where it.size <= 8

test "someone with no times has gaps up to the furthest of any two reads at a possible pace" (
  ticks: Few,
  voided: Mat?,
  excused: Mat?,
  is_disqualified: Bool,
) {
  // These are all before the gun, and none is at the finish.
  reads = ticks.map(((mat, tick)) => at(mat % 3, 2 * tick))
  var rulings = List<Ruling>(), furthest = -1
  if voided is some(mat) { rulings.push(:void(mat)) }
  if excused is some(mat) { rulings.push(:excuse(mat % 3)) }
  if is_disqualified { rulings.push(:disqualify) }
  kept = reads.filter(read => voided != read.checkpoint)
  for a in kept {
    for b in kept {
      legs = b.checkpoint - a.checkpoint
      if legs > 0 and b.time - a.time >= 10 * legs { furthest = max(furthest, b.checkpoint) }
    }
  }

  run = run_of(reads, rulings)
  for mat, visit in run.visits {
    expect visit
      == if mat > furthest {
        :not_reached
      } else if rulings.has(:excuse(mat)) {
        :excused
      } else if kept.any(read => read.checkpoint == mat) {
        :doubtful
      } else {
        :missed
      }
  }

  usual: Status = if furthest < 0 { :did_not_start } else { :did_not_finish }
  expect run.status == if is_disqualified { :disqualified } else { usual }
  expect run.verdicts
    == reads.map(read => if voided == read.checkpoint { Verdict.voided } else { :before_start })
}

// The claims would allow a corrected runner's good reads to be set aside as out of sequence.
test "with corrections, as many reads are used as can fit" (
  ticks: Few,
  voided: Mat?,
  timed: (Mat, Tick)?,
) {
  reads = ticks.map(((mat, tick)) => at(mat, 90 + 5 * tick))
  var rulings: List<Ruling> = [:penalty(5)], officials = List<Sighting>(), start = gun
  if voided is some(mat) { rulings.push(:void(mat)) }
  if timed is some((mat, tick)) {
    official = at(mat, if mat == 0 { 90 + tick } else { gun + 10 * mat + 3 * tick })
    rulings.push(:time(official))
    officials.push(official)
    if mat == 0 { start = official.time }
  }

  var most = 0
  for subset in 0..1 << reads.size {
    var chosen = List<Sighting>()
    for i, read in reads {
      if (subset >> i) & 1 == 1 and voided != read.checkpoint { chosen.push(read) }
    }

    series = (chosen + officials).sorted_by(seen => seen.checkpoint)
    leads = [start].list() + series.map(seen => seen.time - 10 * seen.checkpoint)
    if leads.is_sorted() and Set.of(series.map(seen => seen.checkpoint)).size == series.size {
      most = max(most, chosen.size)
    }
  }

  expect run_of(reads, rulings).verdicts.count(verdict => verdict is :used) == most
}
