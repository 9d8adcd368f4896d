// `clock` corrects every read in a log, unless a copy of the log would undo it.
import random
import server/scenarios { CommandResult, run_command, write_file }
import ../invent { File }
import ./helpers/commands {
  evidence, expect_both_refuse, expect_plain_results, refused, refused_copy, refused_log,
}
import ./helpers/drawn { pick }
import ./helpers/published { lines_of }
import ./helpers/races { race_with_slow_clocks, race_with_teammates, teammates_finish, with_race }

const slow_clocks = "clock finish.left.log +37.25 ran slow\nclock start.log +10 ran slow\n"

test "a log's clock is corrected before its reads are judged" with scenarios {
  with_race(race_with_slow_clocks().corrected(slow_clocks), () => {
    expect evidence(2) == """
      Bib 2: Runner Two, F30-39, wave A at 09:00:00.000
      Time 00:20:12.100 = finish 09:20:20.100 - start 09:00:08.000
      Place 2 of 2, 2 in F, 2 in F30-39

      Checkpoint  Evidence  Clock         Split         Leg
      start       chip      09:00:08.000
      bridge      chip      09:08:10.000  00:08:02.000  00:08:02.000
      hill        chip      09:14:10.000  00:14:02.000  00:06:00.000
      finish      chip      09:20:20.100  00:20:12.100  00:06:10.100

      Corrections
      corrections.txt:1  clock finish.left.log +37.25 ran slow
      corrections.txt:2  clock start.log +10 ran slow

      Read at       Log line                                   Verdict
      09:00:08.000  start.log:2 (logged 08:59:58.000,2)        used
      09:08:10.000  bridge.log:2                               used
      09:14:10.000  hill.log:2                                 used
      09:20:20.100  finish.right.log:2                         used
      09:20:20.250  finish.left.log:1 (logged 09:19:43.000,2)  repeat: an earlier read at the checkpoint was used

      """

    // The left mat never read bib 1.
    expect evidence(1)
      .contains("\nCorrections\ncorrections.txt:2  clock start.log +10 ran slow\n\n")
  })
}

test "a second clock for a log is refused" with scenarios {
  corrections = slow_clocks + "clock finish.left.log +37.25 ran slow\n"
  with_race(race_with_slow_clocks().corrected(corrections), () => {
    expect_both_refuse(refused("corrections.txt:3: line 1 already corrects this log's clock"))
  })
}

test "a clock for a log that isn't there is refused" with scenarios {
  name = each("finish", "Start.log", "logs/start.log", ".hidden")
  with_race(race_with_slow_clocks().corrected(slow_clocks + "clock {name} +1 why\n"), () => {
    write_file("race/logs/.hidden", "09:00:00.000,1\n")
    expect_both_refuse(refused("corrections.txt:3: there's no log called '{name}'"))
  })
}

test "a clock may move some of a log's reads out of range, but not all" with scenarios {
  (shift, lost, kept, moved) = each(
    ("-10", "00:00:09.999", "00:00:10.000", "00:00:00.000"),
    ("+10", "47:59:50.000", "47:59:49.999", "47:59:59.999"),
  )
  with_race(race_with_slow_clocks().corrected("clock hill.b {shift} why"), () => {
    write_file("race/logs/hill.b", "{lost},1\njunk\n{kept},1")
    expect_both_refuse(refused("corrections.txt:1: this moves every read in 'hill.b' out of range"))

    // A time that was out of range to begin with is no read, and isn't the clock's fault.
    write_file("race/logs/hill.b", "48:00:01.000,1\n")
    expect_both_refuse(refused_log("hill.b"))

    write_file("race/logs/hill.b", "# nobody came\n{lost},1")
    expect run_command("results race --out out").exit_code == 0

    write_file("race/logs/hill.b", "{lost},1\n48:00:01.000,1\n{kept},404\n")
    expect run_command("results race --out out").exit_code == 0
    expect lines_of("set-aside")[..3]
      == ["hill.b,1,unreadable,,", "hill.b,2,unreadable,,", "hill.b,3,unknown_bib,404,{moved}"]
    expect evidence(404).contains("\n{moved}  hill.b:3 (logged {kept},404)  unknown_bib")
    expect not evidence(404).contains("Corrections") and not evidence(1).contains("Corrections")
  })
}

test "a clock that adds nothing is listed, but changes no read" with scenarios {
  with_race(race_with_slow_clocks().corrected("clock hill.log -0 checked"), () => {
    expect evidence(1).contains("corrections.txt:1") and not evidence(1).contains("logged")
  })
}

test "a clock is refused if a copy of its log would undo it" with scenarios {
  (name, text, before, line): (Text, Text, Text, Int) = each(
    ("finish.left.log.bak", teammates_finish, "", 1),
    ("finish.early.log", "09:20:05.000,1\n09:20", "penalty 2 30 litter\n", 2),
  )
  corrections = "{before}clock finish.left.log +60 ran slow\n"
  with_race(race_with_teammates().with_log(name, text).corrected(corrections), () => {
    expect_both_refuse(refused_copy(line, "finish.left.log", name))
  })
}

test "a clock that a copy undoes is reported in its turn among the wrong ones" with scenarios {
  (lines, refusal): (Text, CommandResult) = each(
    (
      "clock finish.left.log +1 why\nclock finish.copy +172000 why\nclock nowhere +1 why",
      refused_copy(1, "finish.left.log", "finish.copy"),
    ),
    (
      "clock nowhere +1 why\nclock finish.left.log +1 why",
      refused("corrections.txt:1: there's no log called 'nowhere'"),
    ),
  )
  race = race_with_teammates()
    .with_log("bridge.bad", "junk\n")
    .with_log("finish.copy", "09:20:05.000,1\n")
    .corrected(lines)
  with_race(race, () => expect_both_refuse(refusal))
}

test "copies that are moved alike are accepted, and one with no good line is no copy"
    with scenarios {
  race = race_with_teammates()
    .with_log("finish.left.log.bak", teammates_finish)
    .with_log("finish.spare.log", each("09:20:4", "09:20:0"))
    .corrected("clock finish.left.log +60 ran slow\nclock finish.left.log.bak +60.0 its copy\n")
  with_race(race, () => {
    expect evidence(2) == """
      Bib 2: Runner Two, M40-49, wave A at 09:00:00.000
      Time 00:21:30.000 = finish 09:21:40.000 - start 09:00:10.000
      Place 2 of 2, 1 in M, 1 in M40-49
      Scores for City Owls, which is in place 1

      Checkpoint  Evidence  Clock         Split         Leg
      start       chip      09:00:10.000
      bridge      chip      09:08:10.000  00:08:00.000  00:08:00.000
      hill        chip      09:14:20.000  00:14:10.000  00:06:10.000
      finish      chip      09:21:40.000  00:21:30.000  00:07:20.000

      Corrections
      corrections.txt:1  clock finish.left.log +60 ran slow
      corrections.txt:2  clock finish.left.log.bak +60.0 its copy

      Read at       Log line                                       Verdict
      09:00:10.000  start.log:2                                    used
      09:08:10.000  bridge.log:2                                   used
      09:14:20.000  hill.log:2                                     used
      09:21:40.000  finish.left.log:2 (logged 09:20:40.000,2)      used
      09:21:40.000  finish.left.log.bak:2 (logged 09:20:40.000,2)  repeat: an earlier read at the checkpoint was used

      """
  })
}

test "whatever copies there are, a clock is refused just when the plain model says" (seed: u32)
    with scenarios {
  var rng = random.new(seed), clocks = List<Text>()
  var files = invent.invent(2, 1).files.filter(file => file.name != "corrections.txt")

  // The logs are downloads of two that only differ near their ends, which may be a long way in.
  comment = "#".repeat([40, 4096, 8192][rng.below(3)] - rng.below(34))
  for name in ["finish.a", "finish.b", "finish.c", "finish.d", "5k.a"] {
    whole = "{comment}\n09:40:00.000,1\n09:41:00.000,{1 + rng.below(2)}\n"
    cut = [0, 0, 1, 15, 16, rng.below(30)][rng.below(6)]
    files.push(File { name: "logs/{name}", text: whole[..whole.size - cut] })
    if rng.chance(0.4) {
      clocks.push("clock {name} {pick(edit rng, ["+60", "+60.0", "-0", "-0.001"])} why")
    }
  }

  rng.shuffle(edit clocks)
  files.push(File { name: "corrections.txt", text: clocks.join("\n") })
  expect_plain_results(files)
}
