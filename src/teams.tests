import ./course
import ./entries

expect places_by_total([]) == []
expect places_by_total([30, 20, 10, 20]) == [4, 2, 1, 2]

// Takes each runner's team and time, and shows each team as NAME SCORERS TOTAL PLACE.
fn pairs_scored(runners: [(Str, Size?)]) -> List<Text> {
  race = course.parse("checkpoint start 0\ncheckpoint finish 1\nwave A 0:00:00")
  var list = "bib,name,gender,age,wave,team\n"
  for bib, (team, _) in runners { list.add("{bib},,X,,A,{team}\n") }
  entered = entries.parse(list, race)
  var finishers = List<Finisher>()
  for runner, (_, maybe) in runners {
    if maybe is some(time) {
      finishers.push(Finisher { time, runner: u32(runner), finish: 0 })
    }
  }

  score([finishers], entered, 2).map(team => {
    expect score_one(team.name, [finishers], entered, 2) == team
    result = if team.score is some(scored) { "{scored.total} {scored.place}" } else { "unplaced" }
    "{team.name} {team.scorers.map(scorer => scorer.runner)} {result}"
  })
}

test "only a team's fastest count" {
  expect pairs_scored([
    ("Owls", 90),
    ("Owls", 10),
    ("Owls", 20),
    ("Bats", 14),
    ("Bats", 15),
    ("", 1),
  ]) == ["Bats [3, 4] 29 1", "Owls [1, 2] 30 2"]
}

test "equal totals share a place" {
  expect pairs_scored([("C", 1), ("C", 9), ("B", 5), ("B", 5), ("A", 5), ("A", 6)])
    == ["B [2, 3] 10 1", "C [0, 1] 10 1", "A [4, 5] 11 3"]
}

test "a team with too few finishers is listed, and beats nobody" {
  expect pairs_scored([("B", 1), ("B", none), ("A", none), ("C", 50), ("C", 50)])
    == ["C [3, 4] 100 1", "A [] unplaced", "B [0] unplaced"]
}
