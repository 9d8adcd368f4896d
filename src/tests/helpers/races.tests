// The races that the tests are run on.
import ../../invent { File }
import ../../main { with_event }

const example = embed "../../../example/"

pub fn with_example(scene: fn()) {
  files = example.map(((name, bytes)) => File { name, text: bytes.utf8() else panic("it's text") })
  with_event(files, scene)
}

// Each log's lines, by its name.
pub type Logs = List<(Text, Text)>

// A 5 km race, which takes 10:00 at the fastest pace. It has a start, a bridge, perhaps a hill, and
// a finish, and its wave A goes at 09:00:00.
pub data Race {
  has_hill: Bool = true,
  settings: Text = "",  // more lines for course.txt
  entrants: List<Text> = women(2),
  logs: Logs,
  corrections: Text? = none,
}

// Rows for entries.csv, from bib 1, all in wave A and in no team.
pub fn women(count: Size) -> List<Text> {
  names = ["One", "Two", "Three", "Four", "Five", "Six"]
  List.filled_by(count, i => "{i + 1},Runner {names[i]},F,{34 + i},A,")
}

// Adds a log, or replaces the one that has its name.
pub fn Race.with_log(self, name: Str, lines: Str) -> Race {
  Race { ..self, logs: @logs.filter(log => log.0 != name) + [(Text(name), Text(lines))] }
}

pub fn Race.corrected(self, corrections: Str) -> Race { Race { ..self, corrections } }

pub fn with_race(race: Race, scene: fn()) {
  hill = if race.has_hill { "checkpoint hill 3500\n" } else { "" }
  course = "checkpoint start 0\ncheckpoint bridge 2000\n{hill}checkpoint finish 5000\n"
    + "wave A 09:00:00\n{race.settings}"
  var files: List<File> = [
    File { name: "course.txt", text: course },
    File {
      name: "entries.csv",
      text: "bib,name,gender,age,wave,team\n{race.entrants.join("\n")}\n",
    },
  ]

  for (name, text) in race.logs { files.push(File { name: "logs/{name}", text }) }
  if race.corrections is some(text) { files.push(File { name: "corrections.txt", text }) }
  with_event(files, scene)
}

// One checkpoint may be missed. Bib 1 takes 20:00. Bib 2 gets to the bridge, and then has just the
// reads that are given.
pub fn race_allowing_one_miss(hill: Str, finish: Str) -> Race {
  Race {
    settings: "wave B 09:05:00\nmay-miss 1",
    logs: [
      ("start.log", "09:00:05.000,1\n09:00:10.000,2\n"),
      ("bridge.log", "09:08:00.000,1\n09:10:00.000,2\n"),
      ("hill.log", "09:14:00.000,1\n{hill}"),
      ("finish.log", "09:20:05.000,1\n{finish}"),
    ],
  }
}

// Every mat reads both runners once. Bib 1 takes 20:00, and bib 2 takes 24:50.
pub fn race_with_clean_logs() -> Race {
  Race { logs: race_allowing_one_miss("09:17:30.000,2\n", "09:25:00.000,2\n").logs }
}

// The start's clock is 10 seconds slow, and the left finish mat's is 37.25.
pub fn race_with_slow_clocks() -> Race {
  Race {
    logs: [
      ("start.log", "08:59:55.000,1\n08:59:58.000,2\n"),
      ("bridge.log", "09:08:00.000,1\n09:08:10.000,2\n"),
      ("hill.log", "09:14:00.000,1\n09:14:10.000,2\n"),
      ("finish.left.log", "09:19:43.000,2\n"),
      ("finish.right.log", "09:20:05.000,1\n09:20:20.100,2\n"),
    ],
  }
}

pub const teammates_finish = "09:20:05.000,1\n09:20:40.000,2\n"

// Bibs 1 and 2 finish for one team. Bib 3 is in a late wave, and isn't read.
pub fn race_with_teammates() -> Race {
  Race {
    settings: "wave C 09:30:00\nteam-size 2\n",
    entrants: [
      "1,Runner One,F,34,A,City Owls",
      "2,Runner Two,M,41,A,City Owls",
      "3,Runner Three,F,44,C,",
    ],
    logs: [
      ("start.log", "09:00:05.000,1\n09:00:10.000,2\n"),
      ("bridge.log", "09:08:00.000,1\n09:08:10.000,2\n"),
      ("hill.log", "09:14:00.000,1\n09:14:20.000,2\n"),
      ("finish.left.log", teammates_finish),
    ],
  }
}
