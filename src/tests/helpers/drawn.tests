// Events that are drawn at random.
import random { Rng }
import ../../clock
import ../../invent { File }
import ../../plain

const odd_bibs: List<Int> = [0, 1, 9, 10, 63, 64, 2047, 2048, 4095, 4096, 9999, 10_000, 9_999_999]

// As they're written in entries.csv.
const odd_names: List<Text> = [
  "",
  "Al",
  " Zoë O'Neill ",
  `"Ng, Mei"`,
  "=1+1",
  "a@b",
  "-5",
  "ID",
  "Jean-Luc",
  `"Bo ""B"" Li"`,
  "李雷",
  "Maria del Carmen Fernández de la Vega y Santiago",
  `"Al"`,
]

pub fn pick(edit rng: Rng, choices: [Text]) -> Text { choices[rng.below(choices.size)] }

// A short race on a coarse clock, with far-apart bibs, awkward names and every way to write a read.
pub fn odd_event(edit rng: Rng) -> List<File> {
  mats: List<Text> = ["a", "-b", "a_checkpoint_with_quite_a_long_name", "d"]
  var race = "wave A 0:00:10\nwave =B 0:00:20\nfastest 100\nages 30\n"
    + "team-size {1 + rng.below(3)}\nmay-miss {rng.below(3)}\n"
  for i, mat in mats { race.add("checkpoint {mat} {100 * i}\n") }

  bibs = rng.sample(odd_bibs, rng.below(odd_bibs.size))
  ending = pick(edit rng, ["\n", "\r\n"])
  var list = "wave,bib,name,gender,age,team{ending}", rulings = ""
  for bib in bibs {
    name = if rng.chance(0.01) { "\"Two\nlines\"" } else { pick(edit rng, odd_names) }
    list.add("{pick(edit rng, ["A", "A", "=B"])},{bib},{name},{pick(edit rng, ["F", "m", "X"])},")
    team = pick(edit rng, odd_names[..5]).replace(" ", pick(edit rng, [" ", "\u{a0}"]))
    list.add("{pick(edit rng, ["", "9", "30", "150"])},{team}{ending}")
    for ruling in [
      "disqualify @", "void @ -b", "time @ d 0:01:00", "time @ a 0:00:00", "excuse @ a",
      "penalty @ 10", "penalty @ 172799", "penalty @ 172798", "penalty @ 100000",
      "credit @ 1", "credit @ 10", "credit @ 20", "credit @ 30", "credit @ 172799",
    ] {
      if rng.chance(0.08) { rulings.add("{ruling.replace("@", "{bib}")} why\n") }
    }
  }

  var logs = List<Text>.filled(2 * mats.size, "")
  for bib in odd_bibs {
    for _ in 0..rng.below(14) {
      log = rng.below(logs.size)
      step = if rng.chance(0.1) { rng.below(9) } else { 1 + 2 * (log / 2) + rng.below(2) }
      time = clock.text(10_000 * step + rng.below(2))
      logs[log].add(match rng.below(16) {
        0 => " {time[1..8]} , 00{bib}\n"
        1 => "{time},{bib}x\n\n# a comment\n"
        else => "{time},{bib}{ending}"
      })
    }
  }

  var files: List<File> = [
    File { name: "course.txt", text: race },
    File { name: "entries.csv", text: list },
    File { name: "corrections.txt", text: rulings },
  ]

  for log, text in logs {
    lane: Text = if log % 2 == 0 { "x" } else if log == 5 { "y".repeat(40) } else { "y,z" }
    name = "logs/{mats[log / 2]}.{lane}"
    files.push(File { name, text: if rng.chance(0.1) { text.trim_end() } else { text } })
  }

  files
}

// A short race on a coarse clock, so that ties, strays and identical reads are common.
pub fn messy_event(edit rng: Rng) -> List<File> {
  race = "checkpoint a 0\ncheckpoint b 100\ncheckpoint c 200\nwave A 0:00:10\nwave B 0:00:20\n"
    + "fastest 100\nteam-size 2\nmay-miss {rng.below(2)}"
  var list = "bib,name,gender,age,wave,team\n"
  for bib in 1..=6 {
    list.add(
      "{bib},,{["F", "M"][rng.below(2)]},{29 + rng.below(2)},{["A", "B"][bib % 2]},T{bib / 4}\n"
    )
  }

  rulings = [
    "disqualify 1 why",
    "void 2 b why",
    "time 3 c 0:00:50 why",
    "excuse 4 a why",
    "penalty 5 10 why",
  ]
  var files: List<File> = [
    File { name: "course.txt", text: race },
    File { name: "entries.csv", text: list },
    File { name: "corrections.txt", text: rng.sample(rulings, rng.below(6)).join("\n") },
  ]

  for log in 0..rng.below(10) {
    mat = log % 3
    var text = ""
    for _ in 0..rng.below(12) {
      line = "0:00:{mat + rng.below(4)}0,{rng.below(8)}"
      text.add(if rng.chance(0.05) { "?{line}\n" } else { "{line}\n" })
    }

    if rng.chance(0.2) { text.add("0:00:50,1") }

    // With one good line, its bad ones are just set aside.
    if plain.is_refused(text) { text = "0:00:00,0\n{text}" }
    files.push(File { name: "logs/{["a", "b", "c"][mat]}.{log}", text })
  }

  files
}

// Also has wrong clocks, wrong chips, outages and credits. Bibs 0 and 7 aren't entered.
pub fn faulty_event(edit rng: Rng) -> List<File> {
  files = messy_event(edit rng)
  var lines = plain.text_of(files, "corrections.txt")
  for file in files {
    log = file.name.strip_prefix("logs/") else continue
    seconds = ["+10", "-10", "-20.0", "+0.001", "-0.001", "+0", "+172770"][rng.below(7)]
    more = "{lines}\nclock {log} {seconds} why"
    if rng.chance(0.4) and are_clocks_accepted(with_corrections(files, more)) { lines = more }
  }

  for chip in 0..8 {
    bib = 1 + rng.below(6)
    if bib != chip and rng.chance(0.3) { lines.add("\nchip {chip} {bib} why") }
  }

  for _ in 0..rng.below(4) {
    from = 10_000 * (2 + rng.below(3)) + rng.below(3) - 1
    lines.add("\noutage b {clock.text(from)} {clock.text(from + [0, 1, 9998][rng.below(3)])} why")
  }

  for i in 0..rng.below(8) {
    lines.add("\ncredit {1 + rng.below(6)} {[5, 10, 172_799][rng.below(3)]} train {i}")
  }

  plain.without_impossible_credits(with_corrections(files, lines))
}

pub fn with_corrections(files: [File], text: Str) -> List<File> {
  files.map(file => if file.name == "corrections.txt" { File { ..file, text } } else { file })
}

// A log is left with only unreadable lines if its clock moves every read out of range.
fn are_clocks_accepted(files: [File]) -> Bool {
  plain.first_undone_clock(files) is none
    and plain.first_refused(plain.with_right_logs(files)) is none
}
