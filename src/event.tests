// Tests the rules that must always hold, on whole events, from their files to their reports.
import io
import random { Rng }
import system { FakeDisk }
import ./clock
import ./corrections
import ./course
import ./entries
import ./explain
import ./invent { File }
import ./plain { text_of }
import ./publish
import ./reads { LogFile }
import ./tests/helpers/published { report, rows_of }

// Loads the logs in the order that they're given.
fn load(files: [File]) -> Event {
  race = course.parse(text_of(files, "course.txt"))
  entered = entries.parse(text_of(files, "entries.csv"), race)
  var logs = List<LogFile>()
  for file in files {
    name = file.name.strip_prefix("logs/") else continue
    checkpoint = race.find_checkpoint(name.cut('.').0) else panic("it's named for one")
    logs.push(LogFile { name, checkpoint, source: :in_memory(copy file.text.bytes) })
  }

  corrected = corrections.parse(text_of(files, "corrections.txt"), race, entered)
  Event {
    reads: reads.load(logs, entered, corrected.faults.repairs),
    corrections: corrected,
    course: race,
    entries: entered,
  }
}

with Fs, Disk, FileInfo, FileControl = FakeDisk.new()

// Returns the totals, and leaves the reports for `report` to read.
fn save(event: Event) -> Text {
  io.make_folders("out")
  publish.save(event, "out")
}

fn runs(event: Event) -> List<Run> {
  var desk = Desk.new(event), all = List<Run>()
  for batch in 0..parcel.batch_count(event.entries) {
    (first, end) = desk.deal(event, batch, with_lines: false)
    for runner in first..end {
      desk.judge(event, runner)
      all.push(desk.run())
    }
  }

  all
}

// set-aside.csv gives line numbers, so only its totals can be compared.
fn comparable_reports(event: Event) -> List<Text> {
  summary = save(event)
  ["overall", "age-groups", "teams", "splits", "missed"].map(name => report(name)) + [summary]
}

// A short race on a coarse clock, so that ties, strays and identical reads are common.
fn messy_event(edit rng: Rng) -> List<File> {
  race = "checkpoint a 0\ncheckpoint b 100\ncheckpoint c 200\nwave A 0:00:10\nwave B 0:00:20\n"
    + "fastest 100\nteam-size 2\nmay-miss {rng.below(2)}"
  var list = "bib,name,gender,age,wave,team\n"
  for bib in 1..=6 {
    list.add(
      "{bib},,{["F", "M"][rng.below(2)]},{29 + rng.below(2)},{["A", "B"][bib % 2]},T{bib / 4}\n"
    )
  }

  rulings = [
    "disqualify 1 why",
    "void 2 b why",
    "time 3 c 0:00:50 why",
    "excuse 4 a why",
    "penalty 5 10 why",
  ]
  var files: List<File> = [
    File { name: "course.txt", text: race },
    File { name: "entries.csv", text: list },
    File { name: "corrections.txt", text: rng.sample(rulings, rng.below(6)).join("\n") },
  ]

  for log in 0..rng.below(10) {
    mat = log % 3
    var text = ""
    for _ in 0..rng.below(12) {
      line = "0:00:{mat + rng.below(4)}0,{rng.below(8)}"
      text.add(if rng.chance(0.05) { "?{line}\n" } else { "{line}\n" })
    }

    if rng.chance(0.2) { text.add("0:00:50,1") }
    files.push(File { name: "logs/{["a", "b", "c"][mat]}.{log}", text })
  }

  files
}

test "the order of the logs, and of their lines, changes nothing that's published" (seed: u32) {
  var rng = random.new(seed), files = messy_event(edit rng)
  before = load(files)

  rng.shuffle(edit files)
  for edit file in files {
    if not file.name.starts_with("logs/") { continue }
    var lines = file.text.split('\n').map(line => Text(line))
    rng.shuffle(edit lines[..lines.size - 1])
    file.text = lines.join("\n")
  }

  expect comparable_reports(load(files)) == comparable_reports(before)
}

test "the reads that aren't listed as set aside are exactly those that were used" (seed: u32) {
  var rng = random.new(seed)
  files = messy_event(edit rng)
  event = load(files)

  // Each line of each log, under its log's name and its number.
  var remaining = Map<Text, Text>()
  for file in files {
    log = file.name.strip_prefix("logs/") else continue
    for index, line in file.text.lines() { remaining["{log}:{index + 1}"] = "{log[..1]} 0{line}" }
  }

  _ = save(event)
  for row in rows_of("set-aside") {
    expect remaining.swap_remove("{row["log"]}:{row["line"]}") is not none
    expect row["reason"] != "used" and row["reason"] != ""
  }

  var used = List<Text>()
  for runner, run in runs(event) {
    for mat, visit in run.visits {
      if visit is :chip(time) {
        used.push("{["a", "b", "c"][mat]} {clock.text(time).trim_suffix(".000")},{runner + 1}")
      }
    }
  }

  expect remaining.values().sorted() == used.sorted()
}

test "only finishers are placed or score, and the evidence agrees with the results" (seed: u32) {
  var rng = random.new(seed)
  event = load(if each(false, true) { faulty_event(edit rng) } else { messy_event(edit rng) })
  _ = save(event)
  overall = rows_of("overall")
  finishers = overall.filter(row => row["status"] == "finished")
  expect overall.size == 6

  for row in overall {
    (place, bib, status, time) = (row["place"], row["bib"], row["status"], row["time"])
    evidence = explain.explain(event, bib.to_int() else -1) else ""
    if status == "finished" {
      expect place == "{1 + finishers.count(other => other["time"] < time)}"
      expect evidence.contains("\nTime {time} = ") and evidence.contains("\nPlace {place} of ")
    } else {
      expect place == "" and evidence.contains("\nNot placed: ")
      expect not rows_of("teams").any(team => team["bibs"].words().has(bib))
      expect not rows_of("age-groups").any(ranked => ranked["bib"] == bib)
    }
  }
}

// Also has wrong clocks, wrong chips, outages and credits. Bibs 0 and 7 aren't entered.
fn faulty_event(edit rng: Rng) -> List<File> {
  var files = messy_event(edit rng), faults = ""
  for file in files {
    log = file.name.strip_prefix("logs/") else continue
    seconds = ["+10", "-10", "-20.0", "+0.001", "-0.001", "+0", "+172770"][rng.below(7)]
    if rng.chance(0.4) { faults.add("\nclock {log} {seconds} why") }
  }

  for chip in 0..8 {
    bib = 1 + rng.below(6)
    if bib != chip and rng.chance(0.3) { faults.add("\nchip {chip} {bib} why") }
  }

  for _ in 0..rng.below(4) {
    from = 10_000 * (2 + rng.below(3)) + rng.below(3) - 1
    faults.add("\noutage b {clock.text(from)} {clock.text(from + [0, 1, 9998][rng.below(3)])} why")
  }

  for i in 0..rng.below(8) {
    faults.add("\ncredit {1 + rng.below(6)} {[5, 10, 172_799][rng.below(3)]} train {i}")
  }

  files[2].text.add(faults)
  plain.without_impossible_credits(files)
}

fn all_reports(files: [File]) -> List<Text> {
  comparable_reports(load(files)) + [report("set-aside")]
}

test "with clock and chip, the reports are as if the logs had been right" (seed: u32) {
  var rng = random.new(seed)
  files = faulty_event(edit rng)
  expect all_reports(files) == all_reports(plain.with_right_logs(files))
}

test "with clocks, chips, outages and credits, the reports are the plain model's" (seed: u32) {
  var rng = random.new(seed)
  files = faulty_event(edit rng)
  summary = save(load(files.sorted_by(file => file.name[..])))  // as a folder lists them
  for name, text in plain.results(files) {
    expect (if name == "summary" { summary } else { io.read_text("out/{name}") }) == text
  }
}

test "the order of the corrections changes no report" (seed: u32) {
  var rng = random.new(seed), files = faulty_event(edit rng)
  before = all_reports(files)
  var lines = files[2].text.lines().map(line => Text(line))
  rng.shuffle(edit lines)
  files[2].text = lines.join("\n")
  expect all_reports(files) == before
}

test "in an invented event, nobody's time is faster than they ran, and most are exact" {
  invention = invent.invent(3000, 7)
  var exact = 0
  for runner, run in runs(load(invention.files)) {
    time = run.time else continue
    expect invention.true_times[runner] is some(truth) and time >= truth
    exact += Int(invention.true_times[runner] == time)
  }

  // About 95% start and finish, and about 1% of those lose a read that matters.
  expect exact > 2780
}
