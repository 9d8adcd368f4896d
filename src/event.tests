// Tests the rules that must always hold, on whole events, from their files to their reports.
import io
import random
import system { FakeDisk }
import ./clock
import ./explain
import ./folder
import ./invent { File }
import ./plain
import ./publish
import ./tests/helpers/drawn { faulty_event, messy_event, with_corrections }
import ./tests/helpers/published { report, rows_of }

fn open(files: [File]) -> folder.Opened {
  io.remove_tree("race", durable: false)
  io.make_folders("race/logs", durable: false)
  for file in files {
    path: Path = "race"
    io.save(path.inside(file.name) else panic("the names are our own"), file.text, durable: false)
  }

  folder.open("race")
}

fn load(files: [File]) -> Event { open(files).load() }

with Fs, Disk, FileInfo, FileControl = FakeDisk.new()

// Returns the totals, and leaves the reports for `report` to read.
fn save(event: Event) -> Text {
  io.make_folders("out")
  publish.save(event, "out")
}

fn runs(event: Event) -> List<Run> {
  var desk = Desk.new(event), all = List<Run>()
  for batch in 0..parcel.batch_count(event.entries) {
    (first, end) = desk.deal(event, batch, with_lines: false)
    for runner in first..end {
      desk.judge(event, runner)
      all.push(desk.run())
    }
  }

  all
}

// set-aside.csv gives line numbers, so only its totals can be compared.
fn comparable_reports(event: Event) -> List<Text> {
  summary = save(event)
  ["overall", "age-groups", "teams", "splits", "missed"].map(name => report(name)) + [summary]
}

test "the order of the logs, and of their lines, changes nothing that's published" (seed: u32) {
  var rng = random.new(seed), files = messy_event(edit rng)
  before = load(files)

  for edit file in files {
    if not file.name.starts_with("logs/") { continue }
    var lines = file.text.split('\n').map(line => Text(line))
    rng.shuffle(edit lines[..lines.size - 1])
    file.text = lines.join("\n")
  }

  // A folder lists its logs by name, so they're shuffled once it's open.
  var opened = open(files)
  rng.shuffle(edit opened.logs)
  expect comparable_reports(opened.load()) == comparable_reports(before)
}

test "the reads that aren't listed as set aside are exactly those that were used" (seed: u32) {
  var rng = random.new(seed)
  files = messy_event(edit rng)
  event = load(files)

  // Each line of each log, under its log's name and its number.
  var remaining = Map<Text, Text>()
  for file in files {
    log = file.name.strip_prefix("logs/") else continue
    for index, line in file.text.lines() { remaining["{log}:{index + 1}"] = "{log[..1]} 0{line}" }
  }

  _ = save(event)
  for row in rows_of("set-aside") {
    expect remaining.swap_remove("{row["log"]}:{row["line"]}") is not none
    expect row["reason"] != "used" and row["reason"] != ""
  }

  var used = List<Text>()
  for runner, run in runs(event) {
    for mat, visit in run.visits {
      if visit is :chip(time) {
        used.push("{["a", "b", "c"][mat]} {clock.text(time).trim_suffix(".000")},{runner + 1}")
      }
    }
  }

  expect remaining.values().sorted() == used.sorted()
}

test "only finishers are placed or score, and the evidence agrees with the results" (seed: u32) {
  var rng = random.new(seed)
  event = load(if each(false, true) { faulty_event(edit rng) } else { messy_event(edit rng) })
  _ = save(event)
  overall = rows_of("overall")
  finishers = overall.filter(row => row["status"] == "finished")
  expect overall.size == 6

  for row in overall {
    (place, bib, status, time) = (row["place"], row["bib"], row["status"], row["time"])
    evidence = explain.explain(event, bib.to_int() else -1) else ""
    if status == "finished" {
      expect place == "{1 + finishers.count(other => other["time"] < time)}"
      expect evidence.contains("\nTime {time} = ") and evidence.contains("\nPlace {place} of ")
    } else {
      expect place == "" and evidence.contains("\nNot placed: ")
      expect not rows_of("teams").any(team => team["bibs"].words().has(bib))
      expect not rows_of("age-groups").any(ranked => ranked["bib"] == bib)
    }
  }
}

fn all_reports(files: [File]) -> List<Text> {
  comparable_reports(load(files)) + [report("set-aside")]
}

test "with clock and chip, the reports are as if the logs had been right" (seed: u32) {
  var rng = random.new(seed)
  files = faulty_event(edit rng)
  expect all_reports(files) == all_reports(plain.with_right_logs(files))
}

test "with clocks, chips, outages and credits, the reports are the plain model's" (seed: u32) {
  var rng = random.new(seed)
  files = faulty_event(edit rng)
  summary = save(load(files))
  for name, text in plain.results(files) {
    expect (if name == "summary" { summary } else { io.read_text("out/{name}") }) == text
  }
}

test "the order of the corrections changes no report" (seed: u32) {
  var rng = random.new(seed)
  files = faulty_event(edit rng)
  before = all_reports(files)
  var lines = plain.text_of(files, "corrections.txt").lines().map(line => Text(line))
  rng.shuffle(edit lines)
  expect all_reports(with_corrections(files, lines.join("\n"))) == before
}

test "in an invented event, nobody's time is faster than they ran, and most are exact" {
  invention = invent.invent(3000, 7)
  var exact = 0
  for runner, run in runs(load(invention.files)) {
    time = run.time else continue
    expect invention.true_times[runner] is some(truth) and time >= truth
    exact += Int(invention.true_times[runner] == time)
  }

  // About 95% start and finish, and about 1% of those lose a read that matters.
  expect exact > 2780
}
