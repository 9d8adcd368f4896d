// A file that changes during a run is read again, unless it's a log that gets shorter.
import sim
import server/scenarios { CommandResult, run_command, write_file }
import ./helpers/commands { refused }
import ./helpers/races { race_allowing_one_miss, with_race }

// Runs the command on the example again and again, with a file rewritten just before each of the
// run's file operations in turn. Returns how the runs ended, with each stretch of alike ones once.
fn outcomes_if_rewritten(command: Str, name: Str, before: Str, after: Str) -> List<CommandResult> {
  var outcomes = List<CommandResult>(), operation = 1
  loop {
    write_file("race/{name}", before)
    (outcome, rewrite) = sim.pause_at_file_operation(
      operation,
      1m,
      () => run_command(command),
      _ => write_file("race/{name}", after),
    )

    if rewrite is none { break }
    outcomes.push(outcome)
    operation += 1
  }

  outcomes.dedup()
  outcomes
}

fn outcome_with(command: Str, name: Str, text: Str) -> CommandResult {
  write_file("race/{name}", text)
  run_command(command)
}

test "a log that's cut short during a run is refused by name" with scenarios {
  set_time_limit(120s)
  with_race(race_allowing_one_miss("", ""), () => {
    (command, log) = (each("explain race 2", "results race --out out"), "logs/finish.log")
    (whole, short) = ("09:20:05.000,1\n09:21:00.000,2\n", "09:20:05.000,1\n")
    refusal = refused("{log}: it got shorter during the run, so run again once it's been copied in")
    expect outcomes_if_rewritten(command, log, whole, short)
      == [outcome_with(command, log, short), refusal, outcome_with(command, log, whole)]
  })
}

test "an entry list that's cut short during a run is read again" with scenarios {
  set_time_limit(120s)
  with_race(race_allowing_one_miss("", ""), () => {
    (command, name) = ("explain race 2", "entries.csv")
    short = "bib,name,gender,age,wave,team\n1,Runner One,F,34,A,\n"
    whole = "{short}2,{each("Runner Two", "\"Two\nlines\"")},F,35,A,\n"
    expect outcomes_if_rewritten(command, name, whole, short)
      == [outcome_with(command, name, short), outcome_with(command, name, whole)]
  })
}
