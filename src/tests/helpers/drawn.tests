// Events that are drawn at random.
import random { Rng }
import ../../clock
import ../../invent { File }

const odd_bibs: List<Int> = [0, 1, 9, 10, 63, 64, 2047, 2048, 4095, 4096, 9999, 10_000, 9_999_999]

// As they're written in entries.csv.
const odd_names: List<Text> = [
  "",
  "Al",
  " Zoë O'Neill ",
  `"Ng, Mei"`,
  "=1+1",
  "a@b",
  "-5",
  "ID",
  "Jean-Luc",
  `"Bo ""B"" Li"`,
  "李雷",
  "Maria del Carmen Fernández de la Vega y Santiago",
  `"Al"`,
]

pub fn pick(edit rng: Rng, choices: [Text]) -> Text { choices[rng.below(choices.size)] }

// A short race on a coarse clock, with far-apart bibs, awkward names and every way to write a read.
pub fn odd_event(edit rng: Rng) -> List<File> {
  mats: List<Text> = ["a", "-b", "a_checkpoint_with_quite_a_long_name", "d"]
  var race = "wave A 0:00:10\nwave =B 0:00:20\nfastest 100\nages 30\n"
    + "team-size {1 + rng.below(3)}\nmay-miss {rng.below(3)}\n"
  for i, mat in mats { race.add("checkpoint {mat} {100 * i}\n") }

  bibs = rng.sample(odd_bibs, rng.below(odd_bibs.size))
  ending = pick(edit rng, ["\n", "\r\n"])
  var list = "wave,bib,name,gender,age,team{ending}", rulings = ""
  for bib in bibs {
    name = if rng.chance(0.01) { "\"Two\nlines\"" } else { pick(edit rng, odd_names) }
    list.add("{pick(edit rng, ["A", "A", "=B"])},{bib},{name},{pick(edit rng, ["F", "m", "X"])},")
    team = pick(edit rng, odd_names[..5]).replace(" ", pick(edit rng, [" ", "\u{a0}"]))
    list.add("{pick(edit rng, ["", "9", "30", "150"])},{team}{ending}")
    for ruling in [
      "disqualify @", "void @ -b", "time @ d 0:01:00", "time @ a 0:00:00", "excuse @ a",
      "penalty @ 10", "penalty @ 172799", "penalty @ 172798", "penalty @ 100000",
      "credit @ 1", "credit @ 10", "credit @ 20", "credit @ 30", "credit @ 172799",
    ] {
      if rng.chance(0.08) { rulings.add("{ruling.replace("@", "{bib}")} why\n") }
    }
  }

  var logs = List<Text>.filled(2 * mats.size, "")
  for bib in odd_bibs {
    for _ in 0..rng.below(14) {
      log = rng.below(logs.size)
      step = if rng.chance(0.1) { rng.below(9) } else { 1 + 2 * (log / 2) + rng.below(2) }
      time = clock.text(10_000 * step + rng.below(2))
      logs[log].add(match rng.below(16) {
        0 => " {time[1..8]} , 00{bib}\n"
        1 => "{time},{bib}x\n\n# a comment\n"
        else => "{time},{bib}{ending}"
      })
    }
  }

  var files: List<File> = [
    File { name: "course.txt", text: race },
    File { name: "entries.csv", text: list },
    File { name: "corrections.txt", text: rulings },
  ]

  for log, text in logs {
    lane: Text = if log % 2 == 0 { "x" } else if log == 5 { "y".repeat(40) } else { "y,z" }
    name = "logs/{mats[log / 2]}.{lane}"
    files.push(File { name, text: if rng.chance(0.1) { text.trim_end() } else { text } })
  }

  files
}
