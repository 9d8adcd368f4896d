// What `explain` shows, and that it agrees with the reports.
import random
import server/scenarios { CommandResult, run_command }
import ../main { with_event }
import ../plain
import ./helpers/commands { evidence, expect_both_refuse, refused_log }
import ./helpers/drawn { odd_event }
import ./helpers/published { rows_of }
import ./helpers/races { with_example }

test "the evidence behind a result" with scenarios {
  with_example(() => {
    expect evidence(2) == """
      Bib 2: Ben Silva, M40-59, wave A at 09:00:00.000
      Time 00:19:30.000 = finish 09:19:02.000 - start 09:00:02.000 + penalty 00:00:30.000
      Place 2 of 6, 1 in M, 1 in M40-59
      Scores for Harriers, which is in place 1

      Checkpoint  Evidence  Clock         Split         Leg
      start       chip      09:00:02.000
      bridge      chip      09:07:35.000  00:07:33.000  00:07:33.000
      hill        chip      09:13:20.000  00:13:18.000  00:05:45.000
      finish      chip      09:19:02.000  00:19:00.000  00:05:42.000

      Corrections
      corrections.txt:2  penalty 2 30 dropped a bottle on the course

      Read at       Log line           Verdict
      09:00:02.000  start.log:4        used
      09:07:35.000  bridge.log:3       used
      09:13:20.000  hill.log:2         used
      09:19:02.000  finish.left.log:2  used

      """
    expect evidence(1).contains("09:19:11.450  finish.right.log:2  repeat")
    expect evidence(3).contains("= finish 09:20:30.000 - gun 09:00:00.000\n")
    expect evidence(5).contains("Doesn't score for Harriers")
    expect evidence(5).contains("finish      official  09:36:10.000")
    expect evidence(6).contains("start       doubtful\n")
    expect evidence(8).contains("Not placed: missed more checkpoints than the 1 allowed.")
    expect evidence(10).ends_with("No reads\n")
  })
}

test "the evidence for a bib that isn't entered" with scenarios {
  with_example(() => {
    expect evidence(404).contains("09:12:30.000  bridge.log:6  unknown_bib")
    expect run_command("explain race 99") == CommandResult {
      exit_code: 1,
      stderr: "funrun: bib 99 isn't on the entry list, and was never read\n",
    }
  })
}

// The proofs cover the places, given the finishers. This covers collecting those from each batch.
test "in an odd event, explain agrees with every published row" (seed: u32) with scenarios {
  set_time_limit(120s)
  var rng = random.new(seed)
  files = plain.without_impossible_credits(odd_event(edit rng))
  with_event(files, () => {
    if plain.first_refused(files) is some(log) { return expect_both_refuse(refused_log(log)) }
    expect run_command("results race --out out").exit_code == 0
    (overall, teams) = (rows_of("overall"), rows_of("teams"))
    finishers = overall.count(row => row["status"] == "finished")
    for row in overall {
      (bib, gender, group, team) = (row["bib"], row["gender"], row["age_group"], row["team"])
      lines = run_command("explain race {bib}").stdout.lines().map(line => Text(line))
      outcome = lines[lines.find_where(line => line.contains(", wave ")) else 0..][1..]
      if row["status"] != "finished" {
        expect outcome[0].starts_with("Not placed: ")
        continue
      }

      in_group = if group == "" { "" } else { ", {row["group_place"]} in {group}" }
      expect outcome[0].starts_with("Time {row["time"]} = ")
      expect outcome[1]
        == "Place {row["place"]} of {finishers}, {row["gender_place"]} in {gender}{in_group}"
      if teams.first_where(each => each["team"] == team) is some(listed) {
        role = if listed["bibs"].words().has(bib) { "Scores" } else { "Doesn't score" }
        place = listed["place"]
        standing = if place == "" { "has too few finishers" } else { "is in place {place}" }
        expect outcome[2] == "{role} for {team.trim_prefix("'")}, which {standing}"
      } else {
        expect team == "" and outcome[2] == ""
      }
    }
  })
}
