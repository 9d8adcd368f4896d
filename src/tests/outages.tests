// `outage` excuses those who could have passed a mat while it was down.
import server/scenarios { run_command, write_file }
import ./helpers/commands { evidence, expect_both_refuse, refused }
import ./helpers/published { rows_of }
import ./helpers/races { Logs, Race, race_with_clean_logs, race_with_slow_clocks, with_race, women }

test "an outage excuses those who could have passed the mat while it was down" with scenarios {
  corrections = """
    outage hill 09:10:00 09:15:00 flat battery
    outage hill 09:24:00.001 09:30:00 cable pulled out
    void 4 hill seen on the short cut
    """
  logs: Logs = [
    ("start.log", [1, 2, 3, 4, 5, 6].map(bib => "09:00:0{bib}.000,{bib}\n").join("")),
    (
      "bridge.log",
      "09:12:00.001,1\n09:12:00.000,2\n" + [3, 4, 5, 6].map(bib => "09:08:00.000,{bib}\n").join(""),
    ),
    ("hill.log", "09:14:00.000,6\n"),
    (
      "finish.log",
      "09:27:00.000,1\n09:27:00.000,2\n09:20:00.000,3\n"
        + "09:25:00.000,3\n09:20:00.000,4\n09:20:00.000,6\n",
    ),
  ]

  with_race(Race { entrants: women(6), logs, corrections }, () => {
    expect evidence(2) == """
      Bib 2: Runner Two, F30-39, wave A at 09:00:00.000
      Time 00:26:58.000 = finish 09:27:00.000 - start 09:00:02.000
      Place 2 of 2, 2 in F, 2 in F30-39

      Checkpoint  Evidence  Clock         Split         Leg
      start       chip      09:00:02.000
      bridge      chip      09:12:00.000  00:11:58.000  00:11:58.000
      hill        excused
      finish      chip      09:27:00.000  00:26:58.000

      Corrections
      corrections.txt:1  outage hill 09:10:00 09:15:00 flat battery

      Read at       Log line      Verdict
      09:00:02.000  start.log:2   used
      09:12:00.000  bridge.log:2  used
      09:27:00.000  finish.log:2  used

      """
    expect run_command("results race --out out").stdout == """
      6 entered
                2  finished
                1  in_doubt
                2  missed_checkpoints
                1  did_not_finish
                0  did_not_start
                0  disqualified
      19 read, from 4 logs
               18  used: it gives the runner's time at its checkpoint
                1  repeat: an earlier read at the checkpoint was used
                0  before_start: it came before the runner's wave, or their official start
                0  out_of_sequence: it doesn't fit the run in course order at a possible pace
                0  overruled: an official gave a time for the checkpoint
                0  voided: an official threw out the runner's reads at the checkpoint
                0  unknown_bib: the bib isn't on the entry list
                0  unreadable: the line isn't a time and a bib
                0  cut_off: the log ends partway through the line
      Runners with no time at a checkpoint, and one further on
                0  start
                0  bridge
                4  hill

      """
    expect rows_of("missed").map(row => "{row["bib"]} {row["finding"]}")
      == ["1 missed", "2 excused", "3 doubtful", "4 missed", "5 not_reached"]
    for bib in [1, 3, 4, 5, 6] { expect not evidence(bib).contains("outage") }
  })
}

fn corrections_listed(bib: Int) -> List<Text> {
  evidence(bib)
    .lines()
    .filter_map(line => Text(try line.cut(' ').0.strip_prefix("corrections.txt:")))
}

test "explain lists each outage that would do alone, unless an official excused the mat"
    with scenarios {
  outages = "outage hill 09:00:00 09:11:00 a\noutage hill 09:17:05.001 10:00:00 b\n"
    + "outage bridge 09:00:00 10:00:00 c\noutage hill 09:10:00 10:00:00 d\n"
  with_race(race_with_clean_logs().corrected(outages), () => {
    write_file("race/logs/hill.log", "")
    expect corrections_listed(1) == ["1", "4"]
    write_file("race/corrections.txt", outages + "excuse 1 hill why")
    expect corrections_listed(1) == ["5"]
  })
}

test "an outage at the finish is refused" with scenarios {
  corrections = "clock start.log +10 ran slow\noutage finish 09:19:00 09:21:00 power cut\n"
  with_race(race_with_slow_clocks().corrected(corrections), () => {
    expect_both_refuse(refused("corrections.txt:2: an outage can't be at the start or the finish"))
  })
}
