// `chip` gives the reads of a chip to the runner who wore it.
import server/scenarios { CommandResult, run_command }
import ./helpers/commands { evidence }
import ./helpers/races { Logs, Race, race_with_clean_logs, with_race }

test "a spare chip's reads join its wearer's own" with scenarios {
  corrections = """
    chip 404 2 spare chip from the bridge marshal
    clock hill.log -3600 left on summer time
    """
  logs: Logs = [
    ("start.log", "09:00:05.000,1\n09:00:10.000,2\n"),
    ("bridge.log", "09:08:00.000,1\n9:07:50,0404\n09:07:50.000,2\n"),
    ("hill.log", "10:14:00.000,1\n10:13:40.000,404\n"),
    ("finish.log", "09:20:05.000,1\n09:19:23.000,404\n"),
  ]

  with_race(Race { logs, corrections }, () => {
    expect evidence(2) == """
      Bib 2: Runner Two, F30-39, wave A at 09:00:00.000
      Time 00:19:13.000 = finish 09:19:23.000 - start 09:00:10.000
      Place 1 of 2, 1 in F, 1 in F30-39

      Checkpoint  Evidence  Clock         Split         Leg
      start       chip      09:00:10.000
      bridge      chip      09:07:50.000  00:07:40.000  00:07:40.000
      hill        chip      09:13:40.000  00:13:30.000  00:05:50.000
      finish      chip      09:19:23.000  00:19:13.000  00:05:43.000

      Corrections
      corrections.txt:1  chip 404 2 spare chip from the bridge marshal
      corrections.txt:2  clock hill.log -3600 left on summer time

      Read at       Log line                                Verdict
      09:00:10.000  start.log:2                             used
      09:07:50.000  bridge.log:2 (logged 09:07:50.000,404)  used
      09:07:50.000  bridge.log:3                            repeat: an earlier read at the checkpoint was used
      09:13:40.000  hill.log:2 (logged 10:13:40.000,404)    used
      09:19:23.000  finish.log:2 (logged 09:19:23.000,404)  used

      """
    expect run_command("explain race 404")
      == CommandResult { stdout: "Chip 404 was worn by bib 2.\n" }
  })
}

test "two chips can be swapped, and other corrections stay with the runner" with scenarios {
  corrections = """
    chip 1 2 swapped at home
    penalty 2 30 litter
    chip 2 1 swapped at home
    time 2 hill 09:14:02 seen on video
    """
  with_race(race_with_clean_logs().corrected(corrections), () => {
    expect evidence(2) == """
      Bib 2: Runner Two, F30-39, wave A at 09:00:00.000
      Time 00:20:30.000 = finish 09:20:05.000 - start 09:00:05.000 + penalty 00:00:30.000
      Place 1 of 2, 1 in F, 1 in F30-39

      Checkpoint  Evidence  Clock         Split         Leg
      start       chip      09:00:05.000
      bridge      chip      09:08:00.000  00:07:55.000  00:07:55.000
      hill        official  09:14:02.000  00:13:57.000  00:06:02.000
      finish      chip      09:20:05.000  00:20:00.000  00:06:03.000

      Corrections
      corrections.txt:1  chip 1 2 swapped at home
      corrections.txt:2  penalty 2 30 litter
      corrections.txt:3  chip 2 1 swapped at home
      corrections.txt:4  time 2 hill 09:14:02 seen on video

      Read at       Log line                              Verdict
      09:00:05.000  start.log:1 (logged 09:00:05.000,1)   used
      09:08:00.000  bridge.log:1 (logged 09:08:00.000,1)  used
      09:14:00.000  hill.log:1 (logged 09:14:00.000,1)    overruled: an official gave a time for the checkpoint
      09:20:05.000  finish.log:1 (logged 09:20:05.000,1)  used

      """
  })
}

test "the evidence for a chip that was given away, or was never read" with scenarios {
  with_race(race_with_clean_logs().corrected("chip 1 2 lent\nchip 99 2 spare"), () => {
    expect evidence(1).ends_with("\nCorrections\ncorrections.txt:1  chip 1 2 lent\n\nNo reads\n")
    expect run_command("explain race 99")
      == CommandResult { stdout: "Chip 99 was worn by bib 2.\n" }
    expect run_command("explain race {each(98, -1, 10_000_000)}").exit_code == 1
  })
}
