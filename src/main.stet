import cli
import io
import system
import ./event
import ./explain
import ./folder { BadFile }
import ./invent
import ./publish

// Turns a fun run's checkpoint logs into results. An EVENT is a folder that has course.txt,
// entries.csv, logs/ and perhaps corrections.txt.
type Command =
  | results(event: cli.File, ResultsOptions)  // write the rankings and reports
  | explain(event: cli.File, bib: Int)        // show the evidence behind a runner's result
  | invent(InventOptions)                     // make up an event

data ResultsOptions {
  out: cli.File,  // the folder to write them in
}

data InventOptions {
  out: cli.File,                          // a new or empty folder for the event
  runners: invent.RunnerCount = 300_000,  // how many are entered
  seed: Int = 1,                          // the same seed gives the same event
}

Command is cli.Cli
InventOptions is cli.Cli { out as "-o --out FOLDER" }
ResultsOptions is cli.Cli { out as "-o --out FOLDER" }

// The ways that a run can fail. Each one holds the message for the user.
type Failure = not_found(Text) | bad_input(Text) | write_failed(Text)

fn load(path: Path) -> event.Event {
  folder.load(path) catch e {
    fail Failure.bad_input(match e {
      BadFile(bad) => bad.message()
      io.Error(failure) => "{failure}"
    })
  }
}

fn save_results(path: Path, out: Path) {
  race = load(path)
  summary = {
    if io.is_within(out, "{path}/logs") { fail Failure.bad_input("--out is among the logs") }
    io.make_folders(out)
    publish.save(race, out)
  } catch io.Error(e) {
    fail Failure.write_failed("the results are incomplete: {e}")
  }

  print(summary)
}

fn show_evidence(path: Path, bib: Int) {
  race = load(path)
  print(
    explain.explain(race, bib)
      else fail Failure.not_found("bib {bib} isn't on the entry list, and was never read")
  )
}

fn save_invention(out: Path, runners: invent.RunnerCount, seed: Int) {
  {
    // A real event's logs can't be made again.
    io.make_folders(out)
    if not io.list_names(out).is_empty() { fail Failure.bad_input("--out isn't empty") }
    io.make_folders("{out}/logs")
    for file in invent.invent(runners, seed).files {
      io.save(out.inside(file.name) else panic("the names are our own"), file.text, durable: false)
    }
  } catch io.Error(e) {
    fail Failure.write_failed("the event is incomplete: {e}")
  }
}

fn print(text: Str) {
  io.with_stdout(add => add(text)) catch e {
    fail Failure.write_failed("the output is incomplete: {e}")
  }
}

fn run(command: Command) {
  match command {
    :results(path, options) => save_results(path.path(), options.out.path())
    :explain(path, bib) => show_evidence(path.path(), bib)
    :invent(options) => save_invention(options.out.path(), options.runners, options.seed)
  }
}

fn report_error(exit_code: u8, message: Str) -> u8 {
  io.report(exit_code, "funrun: {system.unquoted_line(message)}")
}

fn main() -> u8 {
  command = cli.read<Command>("funrun") catch e { return cli.report(e) }
  run(command) catch failure {
    return match failure {
      :not_found(message) => report_error(1, message)
      :bad_input(message) => report_error(2, message)
      :write_failed(message) => report_error(3, message)
    }
  }

  0
}
