// The entry list.
must only panic explicitly

import csv
import ./course { Age, Course, max_age }
import ./input { Invalid }
import ./key { Bib }

pub table Gender | letter: Str {
  female         | "F"
  male           | "M"
  other          | "X"
}

// `wave` is an index into the course's waves.
pub data Entry { bib: Bib, name: Text, gender: Gender, age: Age?, wave: Size, team: Text? }

// Elsewhere, a `runner` is an index into `all`, which is in order of bib.
pub type Entries {
  pub readonly all: List<Entry>,

  // Every read is looked up here, so it's a flat table and not a map. It has -1 for an unused bib.
  runner_by_bib: List<i32>,
}

pub fn Entries.find(self, bib: Int) -> Size? { Size.of(try @runner_by_bib.get(bib)) }

pub fn Entries.at(self, runner: Size) -> read Entry {
  @all.get(runner) else panic("a runner's index comes from this list")
}

const columns: List<Text> = ["bib", "name", "gender", "age", "wave", "team"]

pub fn parse(text: Str, course: Course) -> Entries {
  var all = read_rows(text, course) catch csv.ParseError(e) {
    fail Invalid { line: e.line, message: "{e.kind.message()}" }
  }

  all.sort_by_int(entry => entry.bib)
  var runner_by_bib = List.filled(if all.last() is some(last) { last.bib + 1 } else { 0 }, i32(-1))
  for runner, entry in all {
    edit slot = runner_by_bib.get(entry.bib) else panic("the last bib is the highest")
    slot = i32.of(runner) else panic("there are no more runners than bibs")
  }

  Entries { all, runner_by_bib }
}

fn read_rows(text: Str, course: Course) -> List<Entry> {
  var reader = csv.named_reader(text, ','), all = List<Entry>(), bibs = Set<Int>()
  for column in columns {
    if not reader.names.has(column) { fail Invalid { message: "there's no '{column}' column" } }
  }

  while reader.next() {
    line = reader.line
    entry = read_entry(reader, course) catch e { fail Invalid { ..e, line } }
    if bibs.has(entry.bib) {
      fail Invalid { line, message: "bib {entry.bib} is entered twice" }
    }

    bibs.add(entry.bib)
    all.push(entry)
  }

  all
}

fn read_entry(row: csv.Reader, course: Course) -> Entry {
  (gender, age, wave, team) =
    (cell(row, "gender"), cell(row, "age"), cell(row, "wave"), cell(row, "team"))
  Entry {
    bib: input.number(cell(row, "bib"), "a bib", 0, key.max_bib),
    name: cell(row, "name"),
    gender: Gender.all.first_where(known => known.letter.equals_no_case_ascii(gender))
      else fail Invalid { message: "the gender must be F, M or X, not '{gender}'" },
    age: if age.is_empty() { none } else { input.number(age, "an age", 0, max_age) },
    wave: course.waves.find_where(known => known.name == wave)
      else fail Invalid { message: "the course has no wave called '{wave}'" },
    team: if team.is_empty() { none } else { team },
  }
}

fn cell(row: csv.Reader, column: Str) -> Str {
  from row

  (row.get(column) else panic("every row has each of the header's columns")).trim()
}
