// The CSV files that are published.
import csv { Writer }
import parallel
import ./clock
import ./course { Rules }
import ./entries { Entry }
import ./event { Event, Results }
import ./ranking { Finisher }

pub table Report | file_name: Str {
  overall        | "overall.csv"
}

// Returns the file in pieces, which were made side by side.
pub fn Report.text(self, event: Event, results: Results) -> List<Text> {
  match self {
    :overall => overall(event, results)
  }
}

// The finishers by place, and then everyone else by bib.
fn overall(event: Event, results: Results) -> List<Text> {
  header = "place,bib,name,gender,age_group,wave,team,status,time,gun_time,penalty,"
    + "gender_place,group_place\n"
  placed = rows(results.finishers.size, (edit out, i) => {
    overall_row(edit out, event, results, results.finishers[i].runner, results.finishers[i])
  })

  unplaced = rows(results.runs.size, (edit out, runner) => {
    if results.runs[runner].time is none { overall_row(edit out, event, results, runner, none) }
  })

  [header] + placed + unplaced
}

fn overall_row(edit out: Writer, event: Event, results: Results, runner: Size, placed: Finisher?) {
  entry = event.entries.at(runner)
  run = results.runs[runner]
  wave = event.course.wave(entry.wave)
  finish = run.visits[event.course.finish()].time()
  out.write_row([
    number(placed?.place),
    "{entry.bib}",
    entry.name,
    entry.gender.letter,
    age_group(entry, event.course.rules) else "",
    wave.name,
    entry.team else "",
    run.status.name,
    time(run.time),
    time(if placed is not none and finish is some(at) { Size.of(at - wave.gun) } else { none }),
    time(if run.penalty > 0 { run.penalty } else { none }),
    number(placed?.gender_place),
    number(placed?.group_place),
  ])
}

pub fn age_group(entry: Entry, rules: Rules) -> Text? {
  "{entry.gender.letter}{rules.age_group_name(rules.age_group(try entry.age))}"
}

const items_per_piece = 4096

// Lets `add` write any number of rows for each of `count` items. Names come from the public, so the
// writer is one that stops a spreadsheet from running them as formulas.
fn rows(count: Size, add: pure fn(edit Writer, Size)) -> List<Text> {
  parallel.filled_by(count.ceil_div(items_per_piece), piece => {
    var out = Writer.for_people(',', line_ending: :lf)
    first = piece * items_per_piece
    for item in first..min(first + items_per_piece, count) { add(edit out, item) }
    out.take_text()
  })
}

fn number(value: Int?) -> Text {
  if value is some(n) { "{n}" } else { "" }
}

fn time(value: Size?) -> Text {
  if value is some(ms) { clock.text(ms) } else { "" }
}
