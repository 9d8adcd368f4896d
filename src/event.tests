// Tests the rules that must always hold, on whole events, from their files to their reports.
import csv
import random { Rng }
import ./accounting
import ./clock
import ./corrections
import ./course
import ./entries
import ./explain
import ./invent { File }
import ./plain { text_of }
import ./reads { LogFile }
import ./reports { Report }

// Loads the logs in the order that they're given.
fn load(files: [File]) -> Event {
  race = course.parse(text_of(files, "course.txt"))
  entered = entries.parse(text_of(files, "entries.csv"), race)
  var logs = List<LogFile>()
  for file in files {
    name = file.name.strip_prefix("logs/") else continue
    checkpoint = race.find_checkpoint(name.cut('.').0) else panic("it's named for one")
    logs.push(LogFile { name, checkpoint, source: :in_memory(copy file.text.bytes) })
  }

  Event {
    corrections: corrections.parse(text_of(files, "corrections.txt"), race, entered),
    reads: reads.load(logs, entered),
    course: race,
    entries: entered,
  }
}

fn published(event: Event, report: Report) -> Text {
  report.text(event, event.results()).map(piece => piece.bytes().utf8_lossy()).join("")
}

fn rows(event: Event, report: Report) -> List<List<Text>> {
  copy csv.rows(published(event, report), ',')[1..]
}

// A short race on a coarse clock, so that ties, strays and identical reads are common.
fn messy_event(edit rng: Rng) -> List<File> {
  race = "checkpoint a 0\ncheckpoint b 100\ncheckpoint c 200\nwave A 0:00:10\nwave B 0:00:20\n"
    + "fastest 100\nteam-size 2\nmay-miss {rng.below(2)}"
  var list = "bib,name,gender,age,wave,team\n"
  for bib in 1..=6 {
    list.add(
      "{bib},,{["F", "M"][rng.below(2)]},{29 + rng.below(2)},{["A", "B"][bib % 2]},T{bib / 4}\n"
    )
  }

  rulings = [
    "disqualify 1 why",
    "void 2 b why",
    "time 3 c 0:00:50 why",
    "excuse 4 a why",
    "penalty 5 10 why",
  ]
  var files: List<File> = [
    File { name: "course.txt", text: race },
    File { name: "entries.csv", text: list },
    File { name: "corrections.txt", text: rng.sample(rulings, rng.below(6)).join("\n") },
  ]

  for log in 0..rng.below(10) {
    mat = log % 3
    var text = ""
    for _ in 0..rng.below(12) {
      line = "0:00:{mat + rng.below(4)}0,{rng.below(8)}"
      text.add(if rng.chance(0.05) { "?{line}\n" } else { "{line}\n" })
    }

    if rng.chance(0.2) { text.add("0:00:50,1") }
    files.push(File { name: "logs/{["a", "b", "c"][mat]}.{log}", text })
  }

  files
}

test "the order of the logs, and of their lines, changes nothing that's published" (seed: u32) {
  var rng = random.new(seed), files = messy_event(edit rng)
  before = load(files)

  rng.shuffle(edit files)
  for edit file in files {
    if not file.name.starts_with("logs/") { continue }
    var lines = file.text.split('\n').map(line => Text(line))
    rng.shuffle(edit lines[..lines.size - 1])
    file.text = lines.join("\n")
  }

  after = load(files)
  for report in Report.all {
    // This one gives line numbers, so only its totals can be compared.
    if report is not :set_aside { expect published(after, report) == published(before, report) }
  }

  expect accounting.summary(after, after.results()) == accounting.summary(before, before.results())
}

test "the reads that aren't listed as set aside are exactly those that were used" (seed: u32) {
  var rng = random.new(seed)
  files = messy_event(edit rng)
  event = load(files)

  // Each line of each log, under its log's name and its number.
  var remaining = Map<Text, Text>()
  for file in files {
    log = file.name.strip_prefix("logs/") else continue
    for index, line in file.text.lines() { remaining["{log}:{index + 1}"] = "{log[..1]} 0{line}" }
  }

  for row in rows(event, :set_aside) {
    expect remaining.swap_remove("{row[0]}:{row[1]}") is not none
    expect row[2] != "used" and row[2] != ""
  }

  var used = List<Text>()
  for runner, run in event.results().runs {
    for mat, visit in run.visits {
      if visit is :chip(time) {
        used.push("{["a", "b", "c"][mat]} {clock.text(time).trim_suffix(".000")},{runner + 1}")
      }
    }
  }

  expect remaining.values().sorted() == used.sorted()
}

test "only finishers are placed or score, and the evidence agrees with the results" (seed: u32) {
  var rng = random.new(seed)
  event = load(messy_event(edit rng))
  overall = rows(event, :overall)
  finishers = overall.filter(row => row[7] == "finished")
  expect overall.size == 6

  for row in overall {
    (place, bib, status, time) = (row[0], row[1], row[7], row[8])
    evidence = explain.explain(event, event.results(), bib.to_int() else -1) else ""
    if status == "finished" {
      expect place == "{1 + finishers.count(other => other[8] < time)}"
      expect evidence.contains("\nTime {time} = ") and evidence.contains("\nPlace {place} of ")
    } else {
      expect place == "" and evidence.contains("\nNot placed: ")
      expect not rows(event, :teams).any(team => team[4].words().has(bib))
      expect not rows(event, :age_groups).any(ranked => ranked[2] == bib)
    }
  }
}

test "in an invented event, nobody's time is faster than they ran, and most are exact" {
  invention = invent.invent(3000, 7)
  var exact = 0
  for runner, run in load(invention.files).results().runs {
    time = run.time else continue
    expect invention.true_times[runner] is some(truth) and time >= truth
    exact += Int(invention.true_times[runner] == time)
  }

  // About 95% start and finish, and about 1% of those lose a read that matters.
  expect exact > 2780
}
