// Runs the commands on the event in race/, and says how they should end.
import server/scenarios { CommandResult, read_file, run_command }
import ../../clock
import ../../invent { File }
import ../../main { with_event }
import ../../plain

pub fn evidence(bib: Int) -> Text { run_command("explain race {bib}").stdout }

pub fn refused(message: Str) -> CommandResult {
  CommandResult { exit_code: 2, stderr: "funrun: {message}\n" }
}

pub fn refused_log(name: Str) -> CommandResult {
  refused(
    "logs/{name}: no line gives a time and a bib, so save it as UTF-8, "
      + "with lines such as 09:19:11.400,1042 that end with LF or CR LF"
  )
}

pub fn refused_copy(line: Int, log: Str, other: Str) -> CommandResult {
  refused(
    "corrections.txt:{line}: '{log}' and '{other}' are moved by different amounts, "
      + "but one is a copy of the other, so remove the copy or give both the same clock"
  )
}

pub fn refused_credit(line: Int, least: Str) -> CommandResult {
  refused(
    "corrections.txt:{line}: this credit takes the runner's time below {least}, "
      + "the fastest that's possible"
  )
}

pub fn expect_both_refuse(refusal: CommandResult) {
  expect run_command("explain race 2") == refusal
  expect run_command("results race --out out") == refusal
  for name in ["overall", "age-groups", "teams", "splits", "missed", "set-aside"] {
    expect read_file("out/{name}.csv") is none
  }
}

pub fn expect_plain_results(files: [File]) {
  with_event(files, () => {
    if plain.first_undone_clock(files) is some((line, log, other)) {
      return expect_both_refuse(refused_copy(line, log, other))
    }

    if plain.first_refused(files) is some(log) { return expect_both_refuse(refused_log(log)) }
    if plain.first_impossible_credit(files) is some(line) {
      return expect_both_refuse(refused_credit(line, clock.text(plain.least_time(files))))
    }

    summary = run_command("results race --out out").stdout
    for name, text in plain.results(files) {
      expect (if name == "summary" { summary } else { read_file("out/{name}") else "" }) == text
    }
  })
}
