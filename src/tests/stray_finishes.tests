// A finish is in doubt if the runner's later reads suggest that they were still on their way round.
import server/scenarios { run_command, write_file }
import ./helpers/commands { evidence }
import ./helpers/published { lines_of, rows_of }
import ./helpers/races { race_allowing_one_miss, with_example, with_race }

test "a finish is in doubt if a missed mat read the runner afterward" with scenarios {
  with_race(race_allowing_one_miss("09:17:30.000,2\n", "09:16:10.000,2\n"), () => {
    expect evidence(2) == """
      Bib 2: Runner Two, F30-39, wave A at 09:00:00.000
      Not placed: a checkpoint's reads don't fit the run, so an official has to rule.

      Checkpoint  Evidence  Clock         Split         Leg
      start       chip      09:00:10.000
      bridge      chip      09:10:00.000  00:09:50.000  00:09:50.000
      hill        doubtful
      finish      chip      09:16:10.000  00:16:00.000

      Read at       Log line      Verdict
      09:00:10.000  start.log:2   used
      09:10:00.000  bridge.log:2  used
      09:16:10.000  finish.log:2  used
      09:17:30.000  hill.log:2    out_of_sequence: it doesn't fit the run in course order at a possible pace

      """

    write_file("race/corrections.txt", "excuse 2 hill walked home over the mat\n")
    expect evidence(2) == """
      Bib 2: Runner Two, F30-39, wave A at 09:00:00.000
      Time 00:16:00.000 = finish 09:16:10.000 - start 09:00:10.000
      Place 1 of 2, 1 in F, 1 in F30-39

      Checkpoint  Evidence  Clock         Split         Leg
      start       chip      09:00:10.000
      bridge      chip      09:10:00.000  00:09:50.000  00:09:50.000
      hill        excused
      finish      chip      09:16:10.000  00:16:00.000

      Corrections
      corrections.txt:1  excuse 2 hill walked home over the mat

      Read at       Log line      Verdict
      09:00:10.000  start.log:2   used
      09:10:00.000  bridge.log:2  used
      09:16:10.000  finish.log:2  used
      09:17:30.000  hill.log:2    out_of_sequence: it doesn't fit the run in course order at a possible pace

      """
  })
}

test "a finish after a missed mat is in doubt if it's read again much later" with scenarios {
  with_race(race_allowing_one_miss("", "09:16:10.000,2\n09:25:00.000,2\n"), () => {
    expect evidence(2) == """
      Bib 2: Runner Two, F30-39, wave A at 09:00:00.000
      Not placed: a checkpoint's reads don't fit the run, so an official has to rule.

      Checkpoint  Evidence  Clock         Split         Leg
      start       chip      09:00:10.000
      bridge      chip      09:10:00.000  00:09:50.000  00:09:50.000
      hill        doubtful
      finish      chip      09:16:10.000  00:16:00.000

      Read at       Log line      Verdict
      09:00:10.000  start.log:2   used
      09:10:00.000  bridge.log:2  used
      09:16:10.000  finish.log:2  used
      09:25:00.000  finish.log:3  repeat: an earlier read at the checkpoint was used

      """
  })
}

test "a finish that's read again exactly a minute later raises no doubt" with scenarios {
  with_race(race_allowing_one_miss("", "09:16:10.000,2\n09:17:10.000,2\n"), () => {
    // Neither of these is a mistake.
    write_file("race/logs/hill.b", "# spare mat\n09:1")
    write_file("race/corrections.txt.bak", "disqualify 2 a slip\n")
    expect evidence(2) == """
      Bib 2: Runner Two, F30-39, wave A at 09:00:00.000
      Time 00:16:00.000 = finish 09:16:10.000 - start 09:00:10.000
      Place 1 of 2, 1 in F, 1 in F30-39

      Checkpoint  Evidence  Clock         Split         Leg
      start       chip      09:00:10.000
      bridge      chip      09:10:00.000  00:09:50.000  00:09:50.000
      hill        missed
      finish      chip      09:16:10.000  00:16:00.000

      Read at       Log line      Verdict
      09:00:10.000  start.log:2   used
      09:10:00.000  bridge.log:2  used
      09:16:10.000  finish.log:2  used
      09:17:10.000  finish.log:3  repeat: an earlier read at the checkpoint was used

      """
  })
}

test "a dropout whose finish is in doubt takes no place and scores for no team" with scenarios {
  with_example(() => {
    write_file("race/logs/hill.late", "09:27:00.000,4\n")
    expect run_command("results race --out out").exit_code == 0
    expect rows_of("overall")
      .any(row => row["place"] == "" and row["bib"] == "4" and row["status"] == "in_doubt")
    expect not rows_of("age-groups").any(row => row["bib"] == "4")
    expect lines_of("teams").has(",Bakers,,1,3")
    expect lines_of("missed").filter(line => line.starts_with("4,"))
      == ["4,Dev Patel,in_doubt,hill,doubtful,bridge,09:13:02.000,finish,09:25:32.000"]
  })
}
