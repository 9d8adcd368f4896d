fn down(checkpoint: Size, from: Time, to: Time) -> Outage { Outage { checkpoint, from, to } }

fn run_with(outages: [Outage], reads: [Sighting], rulings: [Ruling] = []) -> Run {
  var run = run_of(reads, rulings)
  run.allow_for(outages, tiny_course(), gun, rulings)
  run
}

test "an outage excuses a mat just if some moment of it is at a possible pace both ways" {
  // Mat 2 is 20 ms from the start or the gun, and 10 ms from each of its neighbours.
  (reads, rulings, earliest): (List<Sighting>, List<Ruling>, Int) = each(
    ([at(3, 170)], [], 120),
    ([at(0, 110), at(3, 170)], [], 130),
    ([at(0, 110), at(1, 140), at(3, 170)], [], 150),
    ([], [:time(at(0, 80)), :time(at(3, 170))], 100),
  )
  for moment in 90..180 {
    expect run_with([down(2, moment, moment)], reads, rulings).visits[2]
      == if earliest <= moment <= 160 { :excused } else { :missed }
  }

  around = [down(2, 0, earliest - 1), down(2, 161, 999), down(1, 0, 999)]
  expect run_with(around, reads, rulings).visits[2] == :missed
  expect run_with(around + [down(2, 0, 999)], reads, rulings).visits[2] == :excused
}

test "an outage gives a place only to a runner who lacked nothing else" {
  (all_day, reads) = ([down(1, 0, 99_999), down(2, 0, 99_999)], [at(0, 110), at(3, 170)])
  expect run_with(all_day, reads, [:penalty(5)]).time == 65
  expect run_with(all_day, reads, [:credit(5)]).time == 55
  expect run_with(all_day, reads, [:disqualify]).time is none
  expect run_with(all_day, reads, [:void(1), :void(2)]).status == :missed_checkpoints
  expect run_with(all_day, reads + [each(at(1, 111), at(2, 171), at(3, 70_000))]).status
    == :in_doubt
  expect run_with(all_day, [at(0, 110), at(2, 150)]).visits[1..]
    == [:excused, :chip(150), :not_reached]

  // A doubtful finish isn't a time further on.
  expect run_with(all_day, [at(0, 110), at(1, 120), at(3, 125)]).visits[2..] == [:missed, :doubtful]
}
