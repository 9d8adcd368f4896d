// What `explain` shows, and that it agrees with the reports.
import random
import server/scenarios { CommandResult, run_command }
import ../invent { File }
import ../main { with_event }
import ../plain
import ./helpers/commands { evidence, expect_both_refuse, refused_log }
import ./helpers/drawn { odd_event }
import ./helpers/published { rows_of }
import ./helpers/races { with_example }

test "the evidence behind a result" with scenarios {
  with_example(() => {
    expect evidence(2) == """
      Bib 2: Ben Silva, M40-59, wave A at 09:00:00.000
      Time 00:19:30.000 = finish 09:19:02.000 - start 09:00:02.000 + penalty 00:00:30.000
      Place 2 of 6, 1 in M, 1 in M40-59
      Scores for Harriers, which is in place 1

      Checkpoint  Evidence  Clock         Split         Leg
      start       chip      09:00:02.000
      bridge      chip      09:07:35.000  00:07:33.000  00:07:33.000
      hill        chip      09:13:20.000  00:13:18.000  00:05:45.000
      finish      chip      09:19:02.000  00:19:00.000  00:05:42.000

      Corrections
      corrections.txt:2  penalty 2 30 dropped a bottle on the course

      Read at       Log line           Verdict
      09:00:02.000  start.log:4        used
      09:07:35.000  bridge.log:3       used
      09:13:20.000  hill.log:2         used
      09:19:02.000  finish.left.log:2  used

      """
    expect evidence(1).contains("09:19:11.450  finish.right.log:2  repeat")
    expect evidence(3).contains("= finish 09:20:30.000 - gun 09:00:00.000\n")
    expect evidence(5).contains("Doesn't score for Harriers")
    expect evidence(5).contains("finish      official  09:36:10.000")
    expect evidence(6).contains("start       doubtful\n")
    expect evidence(8).contains("Not placed: missed more checkpoints than the 1 allowed.")
    expect evidence(10).ends_with("No reads\n")
  })
}

test "the evidence for a bib that isn't entered" with scenarios {
  with_example(() => {
    expect evidence(404).contains("09:12:30.000  bridge.log:6  unknown_bib")
    expect run_command("explain race 99") == CommandResult {
      exit_code: 1,
      stderr: "funrun: bib 99 isn't on the entry list, and was never read\n",
    }
  })
}

// The proofs cover the places, given the finishers. This covers collecting those from each batch.
test "in an odd event, explain agrees with every published row" (seed: u32) with scenarios {
  set_time_limit(120s)
  var rng = random.new(seed)
  files = plain.without_impossible_credits(odd_event(edit rng))
  with_event(files, () => {
    if plain.first_refused(files) is some(log) { return expect_both_refuse(refused_log(log)) }
    expect run_command("results race --out out").exit_code == 0
    (overall, teams) = (rows_of("overall"), rows_of("teams"))
    finishers = overall.count(row => row["status"] == "finished")
    for row in overall {
      (bib, gender, group, team) = (row["bib"], row["gender"], row["age_group"], row["team"])
      lines = run_command("explain race {bib}").stdout.lines().map(line => Text(line))
      outcome = lines[lines.find_where(line => line.contains(", wave ")) else 0..][1..]
      if row["status"] != "finished" {
        expect outcome[0].starts_with("Not placed: ")
        continue
      }

      in_group = if group == "" { "" } else { ", {row["group_place"]} in {group}" }
      expect outcome[0].starts_with("Time {row["time"]} = ")
      expect outcome[1]
        == "Place {row["place"]} of {finishers}, {row["gender_place"]} in {gender}{in_group}"
      if teams.first_where(each => each["team"] == team) is some(listed) {
        role = if listed["bibs"].words().has(bib) { "Scores" } else { "Doesn't score" }
        place = listed["place"]
        standing = if place == "" { "has too few finishers" } else { "is in place {place}" }
        expect outcome[2] == "{role} for {team.trim_prefix("'")}, which {standing}"
      } else {
        expect team == "" and outcome[2] == ""
      }
    }
  })
}

// It crosses midnight. Its entry list is as a spreadsheet might save one, with a byte-order mark,
// CR LF, and its columns in another order.
fn midnight_race() -> List<File> {
  course = "checkpoint start 0\ncheckpoint bridge 2000\ncheckpoint finish 5000\n"
    + "wave A 23:45:00\nwave B 23:50:00\nteam-size 2\n"
  list = "\u{feff}team,shirt,bib,name,gender,age,wave\r\n"
    + "Owls,S,1,Runner One,F,34,A\r\n"
    + "Owls,M,2,Runner Two,F,39,A\r\n"
    + " Owls ,M,3,\"Three, Runner\",F,30,B\r\n"
    + "Bats,L,4096,Runner Four,X,,B\r\n"
    + "Bats,L,5,Runner Five,M,70,A\r\n"
  start = "23:45:05.000,1\n23:45:10.000,2\n23:45:12.000,5\n23:45:20.000,3\n23:50:02.500,4096\n"
  bridge = "23:53:00.000,1\n23:53:10.000,2\n23:53:30.000,3\n23:54:00,0404\n23:58:00.000,4096\n"
    + "23:49:30.000,5\n"
  finish = "23:45:30.000,3\n23:52:00.000,5\n24:05:05.000,1\n24:05:40.000,2\n24:05:50.000,3\n"
    + "24:06:00.25,404\n24:10:32.500,4096\n24:10:33.000,40"
  [
    File { name: "course.txt", text: course },
    File { name: "entries.csv", text: list },
    File { name: "corrections.txt", text: "time 3 start 23:45:20 went with wave A\n" },
    File { name: "logs/start.log", text: start },
    File { name: "logs/bridge.log", text: bridge },
    File { name: "logs/finish.log", text: finish },
  ]
}

test "the evidence for someone with no age, whose team has too few finishers" with scenarios {
  with_event(midnight_race(), () => {
    expect evidence(4096) == """
      Bib 4096: Runner Four, X, wave B at 23:50:00.000
      Time 00:20:30.000 = finish 24:10:32.500 - start 23:50:02.500
      Place 2 of 4, 1 in X
      Scores for Bats, which has too few finishers

      Checkpoint  Evidence  Clock         Split         Leg
      start       chip      23:50:02.500
      bridge      chip      23:58:00.000  00:07:57.500  00:07:57.500
      finish      chip      24:10:32.500  00:20:30.000  00:12:32.500

      Read at       Log line      Verdict
      23:50:02.500  start.log:5   used
      23:58:00.000  bridge.log:5  used
      24:10:32.500  finish.log:7  used

      """
  })
}

test "the evidence for an official start before the gun, and a tie that the lower bib scores for"
    with scenarios {
  with_event(midnight_race(), () => {
    expect evidence(3) == """
      Bib 3: Three, Runner, F30-39, wave B at 23:50:00.000
      Time 00:20:30.000 = finish 24:05:50.000 - start 23:45:20.000
      Place 2 of 4, 2 in F, 2 in F30-39
      Doesn't score for Owls, which is in place 1

      Checkpoint  Evidence  Clock         Split         Leg
      start       official  23:45:20.000
      bridge      chip      23:53:30.000  00:08:10.000  00:08:10.000
      finish      chip      24:05:50.000  00:20:30.000  00:12:20.000

      Corrections
      corrections.txt:1  time 3 start 23:45:20 went with wave A

      Read at       Log line      Verdict
      23:45:20.000  start.log:4   overruled: an official gave a time for the checkpoint
      23:45:30.000  finish.log:1  out_of_sequence: it doesn't fit the run in course order at a possible pace
      23:53:30.000  bridge.log:3  used
      24:05:50.000  finish.log:5  used

      """
  })
}

test "the evidence for a finish that came too soon after the bridge" with scenarios {
  with_event(midnight_race(), () => {
    expect evidence(5) == """
      Bib 5: Runner Five, M70+, wave A at 23:45:00.000
      Not placed: a checkpoint's reads don't fit the run, so an official has to rule.

      Checkpoint  Evidence  Clock         Split         Leg
      start       chip      23:45:12.000
      bridge      chip      23:49:30.000  00:04:18.000  00:04:18.000
      finish      doubtful

      Read at       Log line      Verdict
      23:45:12.000  start.log:3   used
      23:49:30.000  bridge.log:6  used
      23:52:00.000  finish.log:2  out_of_sequence: it doesn't fit the run in course order at a possible pace

      """
  })
}

test "a bib that isn't entered has its reads shown, but a cut-off line isn't one" with scenarios {
  with_event(midnight_race(), () => {
    expect evidence(404) == """
      Bib 404 isn't on the entry list.

      Read at       Log line      Verdict
      23:54:00.000  bridge.log:4  unknown_bib: the bib isn't on the entry list
      24:06:00.250  finish.log:6  unknown_bib: the bib isn't on the entry list

      """
    expect run_command("explain race 40") == CommandResult {
      exit_code: 1,
      stderr: "funrun: bib 40 isn't on the entry list, and was never read\n",
    }
  })
}
