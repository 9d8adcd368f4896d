test "cutting the course isn't forgiven as a failed mat" {
  run = run_of([at(0, 110), at(1, 130), at(2, 150), at(3, 151)])
  expect run.status == :in_doubt and run.visits[2] == :doubtful
}

test "a finish that's too soon to be used is in doubt, until an official rules" {
  reads = [at(0, 110), at(1, 120), at(3, 125)]
  expect run_of(reads).status == :in_doubt
  expect run_of(reads).visits == [:chip(110), :chip(120), :missed, :doubtful]
  expect run_of(reads, [:void(3)]).status == :did_not_finish
}

test "a stray read at the finish leaves no doubt about someone who didn't get there" {
  expect run_of([at(0, 50), at(3, 51)]).status == :did_not_start
  expect run_of([at(0, 110), at(3, 111)]).status == :did_not_finish
  expect run_of([at(0, 110), at(1, 120), at(3, 125), at(2, 150)]).status == :did_not_finish
}

test "a finish is questioned by reads after it, at each mat that was missed on the way in" {
  reads = [at(0, 110), at(3, 170)]
  (again, too_late) = (at(3, 60_170), at(3, 60_171))
  expect run_of(reads + [again]).visits[1..3] == [:missed, :missed]
  expect run_of(reads + [again, too_late]).visits[1..3] == [:doubtful, :doubtful]
  expect run_of(reads + [at(1, 171)]).visits[1..3] == [:doubtful, :missed]
  expect run_of(reads + [at(2, 171)]).visits[1..3] == [:missed, :doubtful]

  // The start isn't such a mat, and nor is one that has a time between it and the finish.
  expect run_of([at(3, 170), at(0, 190)]).visits[0] == :missed
  expect run_of([at(3, 170), too_late]).visits[0] == :missed
  expect run_of(reads + [at(2, 150), at(1, 190), too_late]).time == 60
  expect run_of(reads + [at(1, 190), too_late], [:time(at(2, 150))]).time == 60
}

test "each of the usual corrections settles a finish that may be stray" {
  reads = [at(0, 110), at(1, 130), at(3, 170), each(at(2, 180), at(3, 70_000))]
  expect run_of(reads).status == :in_doubt
  expect run_of(reads, [:penalty(5), :excuse(1)]).status == :in_doubt
  expect run_of(reads, [:excuse(2)]).time == 60
  expect run_of(reads, [:void(2)]).time == 60
  expect run_of(reads, [:time(at(2, 150))]).time == 60
  expect run_of(reads, [:time(at(3, 170))]).time == 60
  expect run_of(reads, [:void(3)]).status == :did_not_finish
  expect run_of(reads, [:disqualify]).status == :disqualified
}

test "runs that don't reach the finish" {
  expect run_of([]).status == :did_not_start
  expect run_of([at(0, 50)]).status == :did_not_start
  run = run_of([at(0, 110), at(2, 150)])
  expect run.status == :did_not_finish
  expect run.visits == [:chip(110), :missed, :chip(150), :not_reached]
}

test "someone with no times has gaps up to the furthest of any two reads at a possible pace" (
  ticks: Few,
  voided: Mat?,
  excused: Mat?,
  is_disqualified: Bool,
) {
  // These are all before the gun, and none is at the finish.
  reads = ticks.map(((mat, tick)) => at(mat % 3, 2 * tick))
  var rulings = List<Ruling>(), furthest = -1
  if voided is some(mat) { rulings.push(:void(mat)) }
  if excused is some(mat) { rulings.push(:excuse(mat % 3)) }
  if is_disqualified { rulings.push(:disqualify) }
  kept = reads.filter(read => voided != read.checkpoint)
  for a in kept {
    for b in kept {
      legs = b.checkpoint - a.checkpoint
      if legs > 0 and b.time - a.time >= 10 * legs { furthest = max(furthest, b.checkpoint) }
    }
  }

  run = run_of(reads, rulings)
  for mat, visit in run.visits {
    expect visit
      == if mat > furthest {
        :not_reached
      } else if rulings.has(:excuse(mat)) {
        :excused
      } else if kept.any(read => read.checkpoint == mat) {
        :doubtful
      } else {
        :missed
      }
  }

  usual: Status = if furthest < 0 { :did_not_start } else { :did_not_finish }
  expect run.status == if is_disqualified { :disqualified } else { usual }
  expect run.verdicts
    == reads.map(read => if voided == read.checkpoint { Verdict.voided } else { :before_start })
}
