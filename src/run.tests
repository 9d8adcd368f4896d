import ./course

// The gun is at 100, and each leg takes at least 10 ms. One checkpoint may be missed.
const gun = 100

fn tiny_course() -> Course {
  course.parse("""
    checkpoint start 0
    checkpoint a 10
    checkpoint b 20
    checkpoint finish 30
    wave A 0:00:00.100
    fastest 1
    may-miss 1
    """)
}

fn at(checkpoint: Size, time: Time) -> Sighting { Sighting { checkpoint, time } }

fn run_of(reads: [Sighting], rulings: [Ruling] = []) -> Run {
  judge(tiny_course(), gun, rulings, reads)
}

fn clean() -> List<Sighting> { [at(0, 110), at(1, 130), at(2, 150), at(3, 170)] }

test "a run is timed from mat to mat, without its warm-up and repeats" {
  run = run_of([at(0, 99), at(0, 100), at(0, 101), at(3, 102), at(1, 130), at(2, 150), at(3, 170)])
  expect run.time == 70
  expect run.verdicts == [:before_start, :used, :repeat, :out_of_sequence, :used, :used, :used]
}

test "a runner whom the start mat missed is timed from the gun" {
  run = run_of([at(1, 130), at(3, 170), at(0, 190)])
  expect run.time == 70
  expect run.visits == [:missed, :chip(130), :missed, :chip(170)]
}

test "too many missed checkpoints cost the place, unless they're excused" {
  reads = [at(0, 110), at(3, 170)]
  expect run_of(reads).status == :missed_checkpoints
  expect run_of(reads, [:excuse(2)]).time == 60
}

test "going with an earlier wave gains nothing" {
  reads = [at(0, 80), at(1, 110), at(2, 130), at(3, 150)]
  expect run_of(reads).status == :in_doubt
  expect run_of(reads, [:time(at(0, 80))]).time == 70
}

test "an early starter gains the gap if their start is missed, excused or voided" {
  reads = [at(0, 80), at(1, 110), at(2, 130), at(3, 150)]
  expect run_of(reads[1..]).time == 50
  expect run_of(reads, [each(Ruling.excuse(0), Ruling.void(0))]).time == 50
  expect run_of(reads[1..], [:time(at(0, 80))]).time == 70
}

test "an official time overrules the chip, and the reads that don't fit it" {
  run = run_of(clean(), [:time(at(3, 155)), :excuse(2)])
  expect run.time == 45
  expect run.verdicts == [:used, :used, :out_of_sequence, :overruled]
}

test "voided reads leave a missed checkpoint" {
  run = run_of(clean(), [:void(1)])
  expect run.visits[1] == :missed and run.verdicts[1] == :voided and run.time == 60
}

test "penalties add up, and a disqualified runner has no time" {
  expect run_of(clean(), [:penalty(5), :penalty(7)]).time == 72
  run = run_of(clean(), [:disqualify])
  expect run.status == :disqualified and run.time is none
}

test "credits add up, and give nobody a place" {
  expect run_of(clean(), [:credit(5), :penalty(1), :credit(7)]).time == 49
  expect run_of(clean(), [:credit(999), :disqualify]).time is none
  expect run_of(clean()[..3], [:credit(999)]).status == :did_not_finish
}

type Mat = Int where 0 <= it <= 3
type Tick = Int where 0 <= it <= 15

test "every time has evidence, in course order and at a possible pace" (
  ticks: List<(Mat, Tick)>,
  voided: Mat?,
  timed: (Mat, Tick)?,
) {
  reads = ticks.map(((mat, tick)) => at(mat, 90 + 5 * tick)).sorted_by(read => read.time)
  var rulings = List<Ruling>()
  if voided is some(mat) { rulings.push(:void(mat)) }
  if timed is some((mat, tick)) { rulings.push(:time(at(mat, gun + 10 * mat + 3 * tick))) }
  run = run_of(reads, rulings)

  var used = List<Sighting>(), before = at(0, gun)
  for mat, visit in run.visits {
    time = visit.time() else continue
    expect time - before.time >= 10 * (mat - before.checkpoint)
    before = at(mat, time)
    expect (visit is :official(_)) == rulings.has(:time(before))
    if visit is :chip(_) {
      expect voided != mat
      used.push(before)
    }
  }

  var marked_used = List<Sighting>()
  for i, read in reads {
    if run.verdicts[i] is :used { marked_used.push(read) }
  }

  expect marked_used == used
  if run.time is some(time) { expect time >= 30 }
}

type Few = List<(Mat, Tick)> where it.size <= 8

// The claims would allow a corrected runner's good reads to be set aside as out of sequence.
test "with corrections, as many reads are used as can fit" (
  ticks: Few,
  voided: Mat?,
  timed: (Mat, Tick)?,
) {
  reads = ticks.map(((mat, tick)) => at(mat, 90 + 5 * tick))
  var rulings: List<Ruling> = [:penalty(5)], officials = List<Sighting>(), start = gun
  if voided is some(mat) { rulings.push(:void(mat)) }
  if timed is some((mat, tick)) {
    official = at(mat, if mat == 0 { 90 + tick } else { gun + 10 * mat + 3 * tick })
    rulings.push(:time(official))
    officials.push(official)
    if mat == 0 { start = official.time }
  }

  var most = 0
  for subset in 0..1 << reads.size {
    var chosen = List<Sighting>()
    for i, read in reads {
      if (subset >> i) & 1 == 1 and voided != read.checkpoint { chosen.push(read) }
    }

    series = (chosen + officials).sorted_by(seen => seen.checkpoint)
    leads = [start].list() + series.map(seen => seen.time - 10 * seen.checkpoint)
    if leads.is_sorted() and Set.of(series.map(seen => seen.checkpoint)).size == series.size {
      most = max(most, chosen.size)
    }
  }

  expect run_of(reads, rulings).verdicts.count(verdict => verdict is :used) == most
}
