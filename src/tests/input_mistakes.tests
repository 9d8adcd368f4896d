// A mistake in a hand-written file, or in a file's name, stops the run.
import random { Rng }
import server/scenarios { CommandResult, read_file, run_command, write_file }
import ./helpers/commands { evidence, expect_both_refuse, refused }
import ./helpers/drawn { pick }
import ./helpers/races {
  Race, race_allowing_one_miss, race_with_clean_logs, with_example, with_race, women,
}

test "a mistake in the input is named, and nothing is written" with scenarios {
  with_example(() => {
    expect run_command("results nowhere --out out")
      == refused(`"nowhere/course.txt": no such file or folder`)
    expect run_command("results race --out race/logs") == refused("--out is among the logs")
    write_file("race/logs/finsh.log", "")
    expect run_command("results race --out out")
      == refused("logs/finsh.log: a log's name must be a checkpoint's, up to its first dot")
    write_file("race/corrections.txt", "\ndisqualify 99 why")
    expect run_command("results race --out out")
      == refused("corrections.txt:2: bib 99 isn't on the entry list")
    expect read_file("out/overall.csv") is none
  })
}

test "what the quick reader of entries gives up on is refused with its reason" with scenarios {
  with_example(() => {
    header = "bib,name,gender,age,wave,team\n"
    write_file("race/entries.csv", "{header}7,Al,M,,A,\n9000,Bo,F,,A,\n07,Cy,X,,A,\n")
    expect run_command("results race --out out") == refused("entries.csv:4: bib 7 is entered twice")
    write_file("race/entries.csv", concat([header, "7,Zo", [0xeb], ",F,,A,\n"]))
    expect run_command("results race --out out")
      == refused(`"race/entries.csv": it isn't UTF-8 text`)
  })
}

test "a bib that's entered again with a leading zero is refused by its line" with scenarios {
  race = Race { ..race_with_clean_logs(), entrants: women(2) + ["01,Runner Three,M,41,A,"] }
  with_race(race, () => expect_both_refuse(refused("entries.csv:4: bib 1 is entered twice")))
}

test "corrections whose lines end in a lone CR are refused" with scenarios {
  with_example(() => {
    write_file("race/corrections.txt", "penalty 2 30 littering\rdisqualify 11 rode a scooter\r")
    expect run_command("results race --out out")
      == refused("corrections.txt:1: a line has to end with LF or CR LF")
  })
}

fn refused_name(name: Str) -> CommandResult {
  refused(
    "{name}: only corrections.txt is read, so put every correction in a file "
      + "with exactly that name, and keep nothing under this one"
  )
}

test "corrections that were saved as Corrections.txt are refused" with scenarios {
  with_race(race_allowing_one_miss("09:15:00.000,2\n", "09:19:00.000,2\n"), () => {
    write_file("race/Corrections.txt", "disqualify 2 rode a bike\n")
    expect_both_refuse(refused_name("Corrections.txt"))
  })
}

fn in_any_capitals(edit rng: Rng, name: Str) -> Text {
  var mixed = ""
  for c in name.chars {
    mixed.add(if rng.chance(0.2) { "{c}".upper_ascii() } else { "{c}" })
  }

  mixed
}

test "the first of any names like corrections.txt is refused, even beside it" (seed: u32)
    with scenarios {
  var rng = random.new(seed), names = List<Text>()
  while names.is_empty() or rng.chance(0.5) {
    middle = pick(edit rng, ["", "s", "s.txt", "s (2)", "s-final", "s_révisées", "al"])
    name = in_any_capitals(edit rng, "correction{middle}.txt")
    if name != "corrections.txt" { names.push(name) }
  }

  with_example(() => {
    for name in names { write_file("race/{name}", "") }
    expect_both_refuse(refused_name(names.sorted()[0]))
  })
}

test "other names in the event's folder are ignored" with scenarios {
  with_example(() => {
    for name in [
      "corrections.txt.bak", "Corrections", "correctionstxt", "correct.txt",
      "old-corrections.txt", ".corrections.txt", "old/Corrections.txt",
    ] {
      write_file("race/{name}", "disqualify 1 a slip\n")
    }

    expect evidence(1).contains("\nPlace 1 of 6")
  })
}
