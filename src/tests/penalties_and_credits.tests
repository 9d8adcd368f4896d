// Penalties add to a runner's time, and credits come off it, down to the fastest that's possible.
import random
import server/scenarios { read_file, run_command, write_file }
import ./helpers/commands {
  evidence, expect_both_refuse, expect_plain_results, refused, refused_credit,
}
import ./helpers/drawn { odd_event }
import ./helpers/published { lines_of }
import ./helpers/races { Race, race_allowing_one_miss, with_race }

test "a penalty that was pasted twice is refused" with scenarios {
  with_race(race_allowing_one_miss("09:15:00.000,2\n", "09:19:00.000,2\n"), () => {
    write_file(
      "race/corrections.txt",
      "penalty 2 60 litter\npenalty 2 60 litter again\npenalty 2 60 litter\n",
    )
    expect_both_refuse(
      refused(
        "corrections.txt:3: line 1 already gives this penalty, "
          + "so remove one, or give them different reasons if both are meant"
      )
    )
  })
}

// Bibs 1 to 3 take 20:00, 20:30 and 19:50, and bib 4 drops out. Each team's fastest scores.
fn race_with_close_times() -> Race {
  Race {
    has_hill: false,
    settings: "team-size 1",
    entrants: [
      "1,Runner One,F,34,A,Owls",
      "2,Runner Two,F,35,A,Owls",
      "3,Runner Three,M,41,A,Hares",
      "4,Runner Four,M,44,A,Hares",
    ],
    logs: [
      ("start.log", "09:00:05.000,1\n09:00:10.000,2\n09:00:12.000,4\n"),
      ("bridge.log", "09:07:50.000,3\n09:08:00.000,1\n09:08:10.000,2\n09:09:00.000,4\n"),
      ("finish.log", "09:19:50.000,3\n09:20:05.000,1\n09:20:40.000,2\n"),
    ],
  }
}

test "places and team scores go by the time that a credit leaves" with scenarios {
  corrections = "credit 2 45 held at the crossing\n"
  with_race(race_with_close_times().corrected(corrections), () => {
    expect evidence(2) == """
      Bib 2: Runner Two, F30-39, wave A at 09:00:00.000
      Time 00:19:45.000 = finish 09:20:40.000 - start 09:00:10.000 - credit 00:00:45.000
      Place 1 of 3, 1 in F, 1 in F30-39
      Scores for Owls, which is in place 1

      Checkpoint  Evidence  Clock         Split         Leg
      start       chip      09:00:10.000
      bridge      chip      09:08:10.000  00:08:00.000  00:08:00.000
      finish      chip      09:20:40.000  00:20:30.000  00:12:30.000

      Corrections
      corrections.txt:1  credit 2 45 held at the crossing

      Read at       Log line      Verdict
      09:00:10.000  start.log:2   used
      09:08:10.000  bridge.log:3  used
      09:20:40.000  finish.log:3  used

      """
    expect evidence(1) == """
      Bib 1: Runner One, F30-39, wave A at 09:00:00.000
      Time 00:20:00.000 = finish 09:20:05.000 - start 09:00:05.000
      Place 3 of 3, 2 in F, 2 in F30-39
      Doesn't score for Owls, which is in place 1

      Checkpoint  Evidence  Clock         Split         Leg
      start       chip      09:00:05.000
      bridge      chip      09:08:00.000  00:07:55.000  00:07:55.000
      finish      chip      09:20:05.000  00:20:00.000  00:12:05.000

      Read at       Log line      Verdict
      09:00:05.000  start.log:1   used
      09:08:00.000  bridge.log:2  used
      09:20:05.000  finish.log:2  used

      """
  })
}

test "credits are totalled after any penalty, and never repeat one" with scenarios {
  corrections = "credit 2 15 marshal's report\npenalty 2 15 marshal's report\n"
    + "credit 2 45 held at the crossing\n"
  with_race(race_with_close_times().corrected(corrections), () => {
    expect evidence(2) == """
      Bib 2: Runner Two, F30-39, wave A at 09:00:00.000
      Time 00:19:45.000 = finish 09:20:40.000 - start 09:00:10.000 + penalty 00:00:15.000 - credit 00:01:00.000
      Place 1 of 3, 1 in F, 1 in F30-39
      Scores for Owls, which is in place 1

      Checkpoint  Evidence  Clock         Split         Leg
      start       chip      09:00:10.000
      bridge      chip      09:08:10.000  00:08:00.000  00:08:00.000
      finish      chip      09:20:40.000  00:20:30.000  00:12:30.000

      Corrections
      corrections.txt:1  credit 2 15 marshal's report
      corrections.txt:2  penalty 2 15 marshal's report
      corrections.txt:3  credit 2 45 held at the crossing

      Read at       Log line      Verdict
      09:00:10.000  start.log:2   used
      09:08:10.000  bridge.log:3  used
      09:20:40.000  finish.log:3  used

      """
  })
}

test "credits come off a time from the gun too" with scenarios {
  corrections = "credit 3 20 held at the crossing\ncredit 3 20 held for an ambulance\n"
  with_race(race_with_close_times().corrected(corrections), () => {
    expect evidence(3) == """
      Bib 3: Runner Three, M40-49, wave A at 09:00:00.000
      Time 00:19:10.000 = finish 09:19:50.000 - gun 09:00:00.000 - credit 00:00:40.000
      Place 1 of 3, 1 in M, 1 in M40-49
      Scores for Hares, which is in place 1

      Checkpoint  Evidence  Clock         Split         Leg
      start       missed
      bridge      chip      09:07:50.000  00:07:50.000  00:07:50.000
      finish      chip      09:19:50.000  00:19:50.000  00:12:00.000

      Corrections
      corrections.txt:1  credit 3 20 held at the crossing
      corrections.txt:2  credit 3 20 held for an ambulance

      Read at       Log line      Verdict
      09:07:50.000  bridge.log:1  used
      09:19:50.000  finish.log:1  used

      """
  })
}

test "a credit doesn't give a dropout a place" with scenarios {
  corrections = "credit 4 45 held at the crossing\ncredit 2 45 held at the crossing\n"
  with_race(race_with_close_times().corrected(corrections), () => {
    expect evidence(4) == """
      Bib 4: Runner Four, M40-49, wave A at 09:00:00.000
      Not placed: did not finish.

      Checkpoint  Evidence     Clock         Split         Leg
      start       chip         09:00:12.000
      bridge      chip         09:09:00.000  00:08:48.000  00:08:48.000
      finish      not_reached

      Corrections
      corrections.txt:1  credit 4 45 held at the crossing

      Read at       Log line      Verdict
      09:00:12.000  start.log:3   used
      09:09:00.000  bridge.log:4  used

      """
  })
}

test "the reports show each runner's credits, which may tie them but move no split" with scenarios {
  with_race(race_with_close_times(), () => {
    expect run_command("results race --out before").exit_code == 0
    write_file(
      "race/corrections.txt",
      "credit 2 15 train\ncredit 2 30 ambulance\npenalty 2 5 litter\ncredit 4 172799 train\n",
    )
    expect run_command("results race --out out").exit_code == 0
    expect lines_of("overall") == [
      "1,2,Runner Two,F,F30-39,A,Owls,finished,00:19:50.000,00:20:40.000,00:00:05.000,1,1,00:00:45.000",
      "1,3,Runner Three,M,M40-49,A,Hares,finished,00:19:50.000,00:19:50.000,,1,1,",
      "3,1,Runner One,F,F30-39,A,Owls,finished,00:20:00.000,00:20:05.000,,2,2,",
      ",4,Runner Four,M,M40-49,A,Hares,did_not_finish,,,,,,47:59:59.000",
    ]
    expect lines_of("teams") == ["1,Hares,00:19:50.000,1,3", "1,Owls,00:19:50.000,1,2"]
    for name in ["splits", "missed", "set-aside"] {
      expect read_file("out/{name}.csv") == read_file("before/{name}.csv")
    }
  })
}

test "a credit that's repeated, is for no time or is for no entrant is refused" with scenarios {
  (lines, message): (Text, Text) = each(
    (
      "credit 1 45 held at the crossing\ncredit 02 045 held  at the crossing",
      "3: line 1 already gives this credit, "
        + "so remove one, or give them different reasons if both are meant",
    ),
    (
      "credit 1 0 held at the crossing",
      "2: a credit's seconds must be a whole number from 1 to 172799, not '0'",
    ),
    ("credit 9 45 held at the crossing", "2: bib 9 isn't on the entry list"),
  )
  corrections = "credit 2 45 held at the crossing\n{lines}\n"
  with_race(race_with_close_times().corrected(corrections), () => {
    expect_both_refuse(refused("corrections.txt:{message}"))
  })
}

test "the first credit that would have anyone beat the fastest pace is refused" with scenarios {
  (lines, first): (Text, Int) = each(
    ("credit 2 631 why", 1),
    ("credit 2 1230 why", 1),
    ("credit 2 172799 why", 1),
    ("credit 1 600 why\ncredit 2 600 why\ncredit 2 31 why\ncredit 1 1 why\ncredit 2 1 why", 3),
    ("credit 2 641 why\npenalty 2 10 why", 1),
    ("credit 2 630 why\nclock finish.log -0.001 why", 1),
    ("credit 4 601 why\ntime 4 finish 09:20:12 why", 1),
  )
  with_race(race_with_close_times().corrected(lines), () => {
    expect_both_refuse(refused_credit(first, "00:10:00.000"))
  })
}

test "credits may leave just the fastest possible time" with scenarios {
  corrections: Text = each("credit 2 630 why", "credit 2 640 why\npenalty 2 10 why")
  with_race(race_with_close_times().corrected(corrections), () => {
    expect evidence(2).contains("\nTime 00:10:00.000 = ")
  })
}

test "any credit is accepted for someone with no place, until they get one" with scenarios {
  with_race(race_with_close_times().corrected("credit 2 172799 why"), () => {
    write_file("race/logs/bridge.log", "")
    expect evidence(2).contains("\nNot placed: missed more")
    write_file("race/corrections.txt", "credit 2 172799 why\noutage bridge 9:00:00 9:30:00 why")
    expect_both_refuse(refused_credit(1, "00:10:00.000"))
  })
}

test "an odd event's credits are refused just where the plain model says" (seed: u32)
    with scenarios {
  var rng = random.new(seed)
  expect_plain_results(odd_event(edit rng))
}

// Bib 2 only has a place through the outage, and takes 20:40 once the clock and the penalty count.
fn race_with_faults(second_credit: Int) -> Race {
  Race {
    has_hill: false,
    logs: [
      ("start.log", "09:00:05.000,1\n09:00:10.000,2\n"),
      ("bridge.log", "09:08:00.000,1\n"),
      ("finish.left (2).log", "09:20:10.000,1\n09:20:45.000,2\n"),
    ],
    corrections: """
      credit 2 600 held at the crossing
      credit 2 {second_credit} held for an ambulance
      penalty 2 10 litter
      outage bridge 09:08:05 09:12:00 flat battery
      clock finish.left (2).log -5 ran fast
      """,
  }
}

test "credits come off the time that a clock, an outage and a penalty leave" with scenarios {
  with_race(race_with_faults(40), () => {
    expect evidence(2) == """
      Bib 2: Runner Two, F30-39, wave A at 09:00:00.000
      Time 00:10:00.000 = finish 09:20:40.000 - start 09:00:10.000 + penalty 00:00:10.000 - credit 00:10:40.000
      Place 1 of 2, 1 in F, 1 in F30-39

      Checkpoint  Evidence  Clock         Split         Leg
      start       chip      09:00:10.000
      bridge      excused
      finish      chip      09:20:40.000  00:20:30.000

      Corrections
      corrections.txt:1  credit 2 600 held at the crossing
      corrections.txt:2  credit 2 40 held for an ambulance
      corrections.txt:3  penalty 2 10 litter
      corrections.txt:4  outage bridge 09:08:05 09:12:00 flat battery
      corrections.txt:5  clock finish.left (2).log -5 ran fast

      Read at       Log line                                       Verdict
      09:00:10.000  start.log:2                                    used
      09:20:40.000  finish.left (2).log:2 (logged 09:20:45.000,2)  used

      """
  })
}

test "one second more is refused, even when another runner is explained" with scenarios {
  with_race(race_with_faults(41), () => {
    expect run_command("explain race 1") == refused_credit(2, "00:10:00.000")
  })
}
