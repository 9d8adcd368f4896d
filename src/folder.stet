// Loads an event from its folder.
import cores
import io
import ./clock
import ./corrections { Corrections, Faults }
import ./course { Course }
import ./entries { Entries }
import ./event { Event }
import ./input { Invalid }
import ./key
import ./loader { Loaded, LogFile, LogFiles, Shrunk }
import ./reads { Log }
import ./source

// `file` is a name within the event's folder.
pub data BadFile { file: Text, problem: Invalid }

pub fn BadFile.message(self) -> Text {
  line = if @problem.line is some(number) { ":{number}" } else { "" }
  "{@file}{line}: {@problem.message}"
}

pub fn load(folder: Path) -> Event { open(folder).load() }

// An event whose hand-written files have been read, and whose logs haven't yet.
pub data Opened { course: Course, entries: Entries, corrections: Corrections, logs: LogFiles }

pub fn open(folder: Path) -> Opened {
  race = course.parse(io.read_text("{folder}/course.txt")) catch Invalid(problem) {
    fail BadFile { file: "course.txt", problem }
  }

  entered = read_entries("{folder}/entries.csv", race) catch Invalid(problem) {
    fail BadFile { file: "entries.csv", problem }
  }

  check_names(io.list_names(folder))

  // A broken link exists, and so is reported.
  path: Path = "{folder}/corrections.txt"
  rulings = if io.exists(path) { io.read_text(path) } else { "" }
  corrected = corrections.parse(rulings, race, entered) catch problem {
    fail BadFile { file: "corrections.txt", problem }
  }

  logs = open_logs("{folder}/logs", race)
  Opened { course: race, entries: entered, corrections: corrected, logs }
}

// Reads the logs, and checks them and the corrections against each other.
pub fn Opened.load(take self) -> Event {
  Opened { course: race, entries: entered, corrections: corrected, logs } = take self
  repairs = corrected.faults.repairs()
  Loaded { reads: merged, moved_apart } = loader.load(logs, entered, repairs) catch Shrunk(shrunk) {
    message = "it got shorter during the run, so run again once it's been copied in"
    fail BadFile { file: "logs/{shrunk.log}", problem: Invalid { message } }
  }

  check_clocks(corrected.faults, merged.logs, moved_apart)
  check_readable(merged.logs)
  loaded = Event { course: race, entries: entered, corrections: corrected, reads: merged }
  check_credits(loaded)
  loaded
}

// An event needn't have corrections, so nothing else would notice that they were misnamed.
fn check_names(names: [Text]) {
  for name in names {
    lower = name.lower_ascii()
    if name != "corrections.txt" and lower.starts_with("correction") and lower.ends_with(".txt") {
      message = "only corrections.txt is read, so put every correction in a file "
        + "with exactly that name, and keep nothing under this one"
      fail BadFile { file: name, problem: Invalid { message } }
    }
  }
}

// An event's reads are kept in thousands of short lists, which huge pages make quicker to fill and
// to visit. They'd only cost a small event memory, and the entry list's size tells which this is.
const large_list = 1 << 21

fn read_entries(path: Path, race: Course) -> Entries {
  file = source.open(path)
  if file.size() > large_list { cores.use_huge_pages() }
  quick = entries.parse_quickly(file, race)
  bytes = match file.recheck() {
    :unchanged => if take quick is some(entered) { return entered } else { file.read_whole() }
    :changed(now) | :shrunk(now) => now
  }

  entries.parse(bytes.utf8() else fail io.error(path, :not_utf8), race)
}

// A file that belongs to no checkpoint is refused. If it's a misnamed log, skipping it would cost
// runners their places.
fn open_logs(folder: Path, race: Course) -> LogFiles {
  var files = List<LogFile>()
  for name in io.list_names(folder) {
    if name.starts_with(".") { continue }
    checkpoint = race.find_checkpoint(name.cut('.').0) else fail BadFile {
      file: "logs/{name}",
      problem: Invalid { message: "a log's name must be a checkpoint's, up to its first dot" },
    }

    files.push(LogFile { name, checkpoint, source: source.open("{folder}/{name}") })
  }

  if files.size > key.max_logs {
    problem = Invalid { message: "a key only has room for {key.max_logs} logs" }
    fail BadFile { file: "logs", problem }
  }

  files
}

fn check_clocks(faults: Faults, logs: [Log], moved_apart: Map<Size, Size>) {
  for name, wrong in faults.clocks {
    message = match logs.find_where(log => log.name == name) {
      none => "there's no log called '{name}'"
      some(number) if logs[number].is_shifted_away() =>
        "this moves every read in '{name}' out of range"
      some(number) => {
        other = logs[moved_apart.get(number) else continue].name
        "'{name}' and '{other}' are moved by different amounts, but one is a copy of the other, "
          + "so remove the copy or give both the same clock"
      }
    }

    fail BadFile { file: "corrections.txt", problem: Invalid { line: wrong.line.number, message } }
  }
}

// A slip in typing a credit could hand someone the race, as one in an official time could.
fn check_credits(loaded: Event) {
  line = loaded.first_impossible_credit() else return
  least = clock.text(loaded.course.fastest_time())
  message = "this credit takes the runner's time below {least}, the fastest that's possible"
  fail BadFile { file: "corrections.txt", problem: Invalid { line, message } }
}

// Setting a whole log aside would cost its runners their places. The logs are in order of name.
fn check_readable(logs: [Log]) {
  log = logs.first_where(each => each.is_unreadable()) else return
  message = "no line gives a time and a bib, so save it as UTF-8, "
    + "with lines such as 09:19:11.400,1042 that end with LF or CR LF"
  fail BadFile { file: "logs/{log.name}", problem: Invalid { message } }
}
