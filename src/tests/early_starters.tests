// Someone who goes with an earlier wave is put to an official, or listed for the crew to look for.
import server/scenarios { run_command, write_file }
import ./helpers/commands { evidence }
import ./helpers/published { lines_of, rows_of }
import ./helpers/races { Race, race_with_teammates, with_example, with_race }

test "someone who finished before their own wave's gun is put to an official" with scenarios {
  with_example(() => {
    write_file("race/logs/start.early", "08:30:10,10\n")
    write_file("race/logs/bridge.early", "08:40:00,10\n")
    write_file("race/logs/finish.early", "08:55:00,10\n")
    summary = run_command("results race --out out").stdout
    expect rows_of("overall").any(row => row["bib"] == "10" and row["status"] == "in_doubt")
    gaps = rows_of("missed").filter(row => row["bib"] == "10")
    expect gaps.map(row => "{row["checkpoint"]} {row["finding"]}")
      == ["start doubtful", "bridge doubtful", "hill missed", "finish doubtful"]

    // They have no time further on, so they aren't counted against any mat.
    expect summary.words().list().last_items(6) == ["2", "start", "1", "bridge", "2", "hill"]

    write_file("race/corrections.txt", "time 10 start 08:30:10 went with an earlier wave\n")
    expect evidence(10).contains("\nTime 00:24:50.000 = ")
  })
}

// Bib 3 goes with wave A, half an hour before her own, and is read at the start and the hill.
fn race_with_early_starter() -> Race {
  race_with_teammates()
    .with_log("start.log", "09:00:05.000,1\n09:00:10.000,2\n09:00:20.000,3\n")
    .with_log("hill.log", "09:14:00.000,1\n09:14:20.000,2\n09:17:00.000,3\n")
}

test "someone whom two mats read before their gun is out on the course" with scenarios {
  with_race(race_with_early_starter(), () => {
    expect evidence(3) == """
      Bib 3: Runner Three, F40-49, wave C at 09:30:00.000
      Not placed: did not finish.

      Checkpoint  Evidence     Clock  Split  Leg
      start       doubtful
      bridge      missed
      hill        doubtful
      finish      not_reached

      Read at       Log line     Verdict
      09:00:20.000  start.log:3  before_start: it came before the runner's wave, or their official start
      09:17:00.000  hill.log:3   before_start: it came before the runner's wave, or their official start

      """
  })
}

test "they're listed for the crew to look for, even if they're disqualified" with scenarios {
  (corrections, status) = each(("", "did_not_finish"), ("disqualify 3 why", "disqualified"))
  lines = "excuse 3 start why\noutage bridge 9:00:00 9:59:00 why\n{corrections}"
  with_race(race_with_early_starter().corrected(lines), () => {
    expect run_command("results race --out out").exit_code == 0
    expect lines_of("overall")[2] == ",3,Runner Three,F,F40-49,C,,{status},,,,,,"
    expect lines_of("splits")[2] == "3,Runner Three,{status},09:30:00.000,,,,,,"
    expect lines_of("missed")
      == ["start,excused", "bridge,missed", "hill,doubtful", "finish,not_reached"].map(
        gap => "3,Runner Three,{status},{gap},,,,"
      )
  })
}

test "a voided read doesn't show that anyone started" with scenarios {
  corrections = "void 3 hill was marshalling there\n"
  with_race(race_with_early_starter().corrected(corrections), () => {
    expect evidence(3) == """
      Bib 3: Runner Three, F40-49, wave C at 09:30:00.000
      Not placed: did not start.

      Checkpoint  Evidence     Clock  Split  Leg
      start       not_reached
      bridge      not_reached
      hill        not_reached
      finish      not_reached

      Corrections
      corrections.txt:1  void 3 hill was marshalling there

      Read at       Log line     Verdict
      09:00:20.000  start.log:3  before_start: it came before the runner's wave, or their official start
      09:17:00.000  hill.log:3   voided: an official threw out the runner's reads at the checkpoint

      """
  })
}
