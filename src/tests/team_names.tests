// A no-break space in a team's name counts as an ordinary one.
import server/scenarios { read_file, run_command, write_file }
import ./helpers/commands { evidence }
import ./helpers/published { lines_of }
import ./helpers/races { race_with_teammates, with_example, with_race }

test "no-break spaces don't split a team" with scenarios {
  var race = race_with_teammates()
  race.entrants[1] = "2,Runner Two,M,41,A,City\u{a0}Owls\u{a0}"
  with_race(race, () => {
    expect evidence(2) == """
      Bib 2: Runner Two, M40-49, wave A at 09:00:00.000
      Time 00:20:30.000 = finish 09:20:40.000 - start 09:00:10.000
      Place 2 of 2, 1 in M, 1 in M40-49
      Scores for City Owls, which is in place 1

      Checkpoint  Evidence  Clock         Split         Leg
      start       chip      09:00:10.000
      bridge      chip      09:08:10.000  00:08:00.000  00:08:00.000
      hill        chip      09:14:20.000  00:14:10.000  00:06:10.000
      finish      chip      09:20:40.000  00:20:30.000  00:06:20.000

      Read at       Log line           Verdict
      09:00:10.000  start.log:2        used
      09:08:10.000  bridge.log:2       used
      09:14:20.000  hill.log:2         used
      09:20:40.000  finish.left.log:2  used

      """
  })
}

test "a no-break space after a team's name doesn't cost it the win" with scenarios {
  with_example(() => {
    list = read_file("race/entries.csv") else ""
    write_file("race/entries.csv", list.replace("41,A,Harriers", "41,A,Harriers\u{a0}"))
    expect run_command("results race --out out").exit_code == 0
    expect lines_of("teams")
      == ["1,Harriers,00:38:40.400,2,1 2", "2,Bakers,00:41:00.000,2,3 4", ",Owls,,1,7"]
  })
}
