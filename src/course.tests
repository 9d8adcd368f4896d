const smallest = "checkpoint start 0\ncheckpoint finish 5000\nwave A 8:00:00\n"

test "a course with every kind of line" {
  text = """
    \u{feff}# The park run
    checkpoint start 0
      checkpoint   bridge 2500\r

    checkpoint finish 5000
    wave A 8:00:00
    wave B 8:10:00.5
    ages 18 40
    team-size 3
    may-miss 1
    fastest 150
    """
  expect parse(text) == Course {
    checkpoints: [
      Checkpoint { name: "start", metres: 0 },
      Checkpoint { name: "bridge", metres: 2500 },
      Checkpoint { name: "finish", metres: 5000 },
    ],
    waves: [Wave { name: "A", gun: 28_800_000 }, Wave { name: "B", gun: 29_400_500 }],
    rules: Rules { age_limits: [18, 40], team_size: 3, may_miss: 1, fastest: 150 },
  }
}

fn refusal(text: Str) -> Text {
  _ = parse(text) catch e { return "{e.line else 0}: {e.message}" }
  "accepted"
}

test refusal {
  ""                                 => "0: a course needs a start and a finish"
  "checkpoint a 0\ncheckpoint b 9"   => "0: a course needs a wave"
  "checkpoint a 5"                   => "1: the first checkpoint is the start, so it must be at 0 metres"
  "checkpoint a.b 0"                 => "1: a checkpoint's name can only have letters, digits, - and _"
  "{smallest}checkpoint start 6000"  => "4: there are two checkpoints called 'start'"
  "{smallest}checkpoint late 5000"   => "4: 'late' must be further along than 'finish'"
  "{smallest}wave A 9:00:00"         => "4: there are two waves called 'A'"
  "{smallest}wave B 9am"             => "4: expected a time such as 08:30:00 or 08:30:00.250, not '9am'"
  "{smallest}ages 40 40"             => "4: the ages must go up"
  "{smallest}team-size 0"            => "4: team-size must be a whole number from 1 to 1000000, not '0'"
  "{smallest}may-miss 1\nmay-miss 2" => "5: 'may-miss' is given twice"
}

expect refusal("{smallest}chekpoint x 1").starts_with("4: expected checkpoint NAME METRES")

fn group_of(age: Age, age_limits: List<Age>) -> Text {
  rules = Rules { age_limits }
  rules.age_group_name(rules.age_group(age))
}

test group_of {
  0, [18, 40]  => "0-17"
  17, [18, 40] => "0-17"
  18, [18, 40] => "18-39"
  39, [18, 40] => "18-39"
  40, [18, 40] => "40+"
  40, []       => "0+"
}

test "the fastest pace is possible, and anything faster or backward isn't" {
  course = parse(smallest)
  start = Sighting { checkpoint: 0, time: 1000 }
  expect course.is_possible(start, Sighting { checkpoint: 1, time: 601_000 })
  expect not course.is_possible(start, Sighting { checkpoint: 1, time: 600_999 })
  expect not course.is_possible(start, Sighting { checkpoint: 0, time: 601_000 })
  expect not course.is_possible(Sighting { checkpoint: 1, time: 0 }, start)
}
