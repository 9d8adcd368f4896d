// What `results` writes and prints.
import random
import server/scenarios { read_file, run_command, write_file }
import ../invent
import ../plain
import ./helpers/commands { expect_plain_results }
import ./helpers/drawn { odd_event }
import ./helpers/published { report }
import ./helpers/races { with_example }

test "the example's overall results" with scenarios {
  with_example(() => {
    expect run_command("results race --out out").exit_code == 0
    expect read_file("out/overall.csv") == """
      place,bib,name,gender,age_group,wave,team,status,time,gun_time,penalty,gender_place,group_place,credit
      1,1,Ada Okafor,F,F18-39,A,Harriers,finished,00:19:10.400,00:19:11.400,,1,1,
      2,2,Ben Silva,M,M40-59,A,Harriers,finished,00:19:30.000,00:19:02.000,00:00:30.000,1,1,
      3,3,"Chen, Mei",F,F18-39,A,Bakers,finished,00:20:30.000,00:20:30.000,,2,2,
      3,4,Dev Patel,M,M0-17,B,Bakers,finished,00:20:30.000,00:20:32.000,,2,1,
      5,7,Gil Moreau,X,,B,Owls,finished,00:27:00.000,00:27:12.000,,1,,
      6,5,Eva Novák,F,F60+,B,Harriers,finished,00:31:00.000,00:31:10.000,,3,1,
      ,6,Finn Byrne,M,M40-59,B,Owls,in_doubt,,,,,,
      ,8,Hana Sato,F,F18-39,A,,missed_checkpoints,,,,,,
      ,9,Ivo Kovač,M,M40-59,B,,did_not_finish,,,,,,
      ,10,Jo Lind,F,F40-59,B,,did_not_start,,,,,,
      ,11,Kit Shaw,M,M18-39,A,Bakers,disqualified,,,,,,

      """
  })
}

test "the example's age groups, teams, splits and missed checkpoints" with scenarios {
  with_example(() => {
    expect run_command("results race --out out").exit_code == 0
    expect read_file("out/age-groups.csv") == """
      age_group,place,bib,name,age,time,overall_place
      F18-39,1,1,Ada Okafor,34,00:19:10.400,1
      F18-39,2,3,"Chen, Mei",29,00:20:30.000,3
      F60+,1,5,Eva Novák,62,00:31:00.000,6
      M0-17,1,4,Dev Patel,17,00:20:30.000,3
      M40-59,1,2,Ben Silva,41,00:19:30.000,2

      """
    expect read_file("out/teams.csv") == """
      place,team,total,scorers,bibs
      1,Harriers,00:38:40.400,2,1 2
      2,Bakers,00:41:00.000,2,3 4
      ,Owls,,1,7

      """
    expect read_file("out/missed.csv") == """
      bib,name,status,checkpoint,finding,last_seen,last_seen_at,next_seen,next_seen_at
      3,"Chen, Mei",finished,start,missed,,,bridge,09:08:10.000
      4,Dev Patel,finished,hill,missed,bridge,09:13:02.000,finish,09:25:32.000
      6,Finn Byrne,in_doubt,start,doubtful,,,bridge,09:10:00.000
      8,Hana Sato,missed_checkpoints,bridge,missed,start,09:00:04.500,finish,09:15:04.500
      8,Hana Sato,missed_checkpoints,hill,missed,start,09:00:04.500,finish,09:15:04.500
      9,Ivo Kovač,did_not_finish,hill,not_reached,bridge,09:18:45.000,,

      """

    splits = report("splits")
    expect splits.lines().size == 11
    expect splits.lines()[0]
      == "bib,name,status,started_at,split_bridge,leg_bridge,"
        + "split_hill,leg_hill,split_finish,leg_finish"
    expect splits.lines()[3]
      == `3,"Chen, Mei",finished,09:00:00.000,00:08:10.000,00:08:10.000,`
        + "00:14:15.000,00:06:05.000,00:20:30.000,00:06:15.000"
    expect splits.lines()[4]
      == "4,Dev Patel,finished,09:05:02.000,00:08:00.000,00:08:00.000,,,00:20:30.000,"
  })
}

test "the example's reads are all accounted for" with scenarios {
  with_example(() => {
    expect run_command("results race --out out").stdout == """
      11 entered
                6  finished
                1  in_doubt
                1  missed_checkpoints
                1  did_not_finish
                1  did_not_start
                1  disqualified
      39 read, from 6 logs
               32  used: it gives the runner's time at its checkpoint
                2  repeat: an earlier read at the checkpoint was used
                2  before_start: it came before the runner's wave, or their official start
                0  out_of_sequence: it doesn't fit the run in course order at a possible pace
                0  overruled: an official gave a time for the checkpoint
                0  voided: an official threw out the runner's reads at the checkpoint
                1  unknown_bib: the bib isn't on the entry list
                1  unreadable: the line isn't a time and a bib
                1  cut_off: the log ends partway through the line
      Runners with no time at a checkpoint, and one further on
                2  start
                1  bridge
                2  hill

      """
    expect read_file("out/set-aside.csv") == """
      log,line,reason,bib,time
      finish.right.log,4,cut_off,,
      hill.log,5,unreadable,,
      bridge.log,6,unknown_bib,404,09:12:30.000
      start.log,1,before_start,1,08:51:12.300
      start.log,3,repeat,1,09:00:01.250
      finish.right.log,2,repeat,1,09:19:11.450
      start.log,7,before_start,6,09:00:20.000

      """
  })
}

test "a log's name is quoted where it needs to be" with scenarios {
  with_example(() => {
    write_file("race/logs/hill.a,b", "junk\n09:13:20.000,2\n")
    expect run_command("results race --out out").exit_code == 0
    expect report("set-aside").contains(`"hill.a,b",1,unreadable,,`)
  })
}

test "a name can't run as a formula" with scenarios {
  with_example(() => {
    write_file("race/entries.csv", "bib,name,gender,age,wave,team\n1,=1+1,F,,A,\n")
    write_file("race/corrections.txt", "")
    expect run_command("results race --out out").exit_code == 0
    expect report("overall").contains("'=1+1")
  })
}

test "an invented event's results are the plain model's" with scenarios {
  expect_plain_results(invent.invent(400, 3).files)
}

test "an odd event's results are the plain model's" (seed: u32) with scenarios {
  var rng = random.new(seed)
  expect_plain_results(plain.without_impossible_credits(odd_event(edit rng)))
}
