// The CSV files that are published.
import csv { Writer }
import parallel
import ./accounting
import ./clock
import ./course { Rules }
import ./entries { Entry }
import ./event { Event, Results }
import ./ranking { Finisher }

pub table Report | file_name: Str {
  overall        | "overall.csv"
  age_groups     | "age-groups.csv"
  teams          | "teams.csv"
  splits         | "splits.csv"
  missed         | "missed.csv"
  set_aside      | "set-aside.csv"
}

// Returns the file in pieces, which were made side by side.
pub fn Report.text(self, event: Event, results: Results) -> List<Text> {
  match self {
    :overall => overall(event, results)
    :age_groups => age_groups(event, results)
    :teams => teams(event, results)
    :splits => splits(event, results)
    :missed => missed(event, results)
    :set_aside => accounting.set_aside(event, results)
  }
}

// The finishers by place, and then everyone else by bib.
fn overall(event: Event, results: Results) -> List<Text> {
  header = "place,bib,name,gender,age_group,wave,team,status,time,gun_time,penalty,"
    + "gender_place,group_place\n"
  placed = rows(results.finishers.size, (edit out, i) => {
    overall_row(edit out, event, results, results.finishers[i].runner, results.finishers[i])
  })

  unplaced = rows(results.runs.size, (edit out, runner) => {
    if results.runs[runner].time is none { overall_row(edit out, event, results, runner, none) }
  })

  [header] + placed + unplaced
}

fn overall_row(edit out: Writer, event: Event, results: Results, runner: Size, placed: Finisher?) {
  entry = event.entries.at(runner)
  run = results.runs[runner]
  wave = event.course.wave(entry.wave)
  finish = run.visits[event.course.finish()].time()
  out.write_row([
    number(placed?.place),
    "{entry.bib}",
    entry.name,
    entry.gender.letter,
    age_group(entry, event.course.rules) else "",
    wave.name,
    entry.team else "",
    run.status.name,
    time(run.time),
    time(if placed is not none and finish is some(at) { Size.of(at - wave.gun) } else { none }),
    time(if run.penalty > 0 { run.penalty } else { none }),
    number(placed?.gender_place),
    number(placed?.group_place),
  ])
}

fn age_groups(event: Event, results: Results) -> List<Text> {
  rules = event.course.rules
  var grouped = results.finishers.filter(finisher => finisher.group_place is not none)
  grouped.sort_by_int(
    finisher => ranking.category(event.entries.at(finisher.runner), rules)
      else panic("whoever has a place in a group has a group")
  )
  ["age_group,place,bib,name,age,time,overall_place\n"] + rows(grouped.size, (edit out, i) => {
    finisher = grouped[i]
    entry = event.entries.at(finisher.runner)
    out.write_row([
      age_group(entry, rules) else "",
      number(finisher.group_place),
      "{entry.bib}",
      entry.name,
      number(entry.age),
      time(finisher.time),
      "{finisher.place}",
    ])
  })
}

fn teams(event: Event, results: Results) -> List<Text> {
  ["place,team,total,scorers,bibs\n"] + rows(results.teams.size, (edit out, i) => {
    team = results.teams[i]
    bibs = team.scorers.map(scorer => "{event.entries.at(scorer.runner).bib}").join(" ")
    out.write_row([
      number(team.score?.place),
      team.name,
      time(team.score?.total),
      "{team.scorers.size}",
      bibs,
    ])
  })
}

fn splits(event: Event, results: Results) -> List<Text> {
  var header = "bib,name,status,started_at"
  for checkpoint in event.course.checkpoints[1..] {
    header.add(",split_{checkpoint.name},leg_{checkpoint.name}")
  }

  ["{header}\n"] + rows(results.runs.size, (edit out, runner) => {
    run = results.runs[runner]
    if run.status is :did_not_start { return }
    entry = event.entries.at(runner)
    for cell in ["{entry.bib}", entry.name, run.status.name, time(run.start)] {
      out.write_cell(cell)
    }

    for checkpoint in 1..run.visits.size {
      out.write_cell(time(run.split(checkpoint)))
      out.write_cell(time(run.leg(checkpoint)))
    }

    out.end_row()
  })
}

// A row for each gap in a run, and one for where an unfinished run was last seen.
fn missed(event: Event, results: Results) -> List<Text> {
  header = "bib,name,status,checkpoint,finding,last_seen,last_seen_at,next_seen,next_seen_at\n"
  [header] + rows(results.runs.size, (edit out, runner) => {
    run = results.runs[runner]
    if run.visits.all(visit => visit is :not_reached) { return }
    entry = event.entries.at(runner)
    for checkpoint, visit in run.visits {
      if visit.time() is not none { continue }
      name = event.course.checkpoint(checkpoint).name
      for cell in ["{entry.bib}", entry.name, run.status.name, name, visit.word()] {
        out.write_cell(cell)
      }

      for seen in [run.last_seen_before(checkpoint), run.next_seen_after(checkpoint)] {
        out.write_cell(
          if seen is some(at) { event.course.checkpoint(at.checkpoint).name } else { "" }
        )
        out.write_cell(time(seen?.time))
      }

      out.end_row()
      if visit is :not_reached { break }
    }
  })
}

pub fn age_group(entry: Entry, rules: Rules) -> Text? {
  "{entry.gender.letter}{rules.age_group_name(rules.age_group(try entry.age))}"
}

const items_per_piece = 4096

// Lets `add` write any number of rows for each of `count` items. Names come from the public, so the
// writer is one that stops a spreadsheet from running them as formulas.
fn rows(count: Size, add: pure fn(edit Writer, Size)) -> List<Text> {
  parallel.filled_by(count.ceil_div(items_per_piece), piece => {
    var out = Writer.for_people(',', line_ending: :lf)
    first = piece * items_per_piece
    for item in first..min(first + items_per_piece, count) { add(edit out, item) }
    out.take_text()
  })
}

fn number(value: Int?) -> Text {
  if value is some(n) { "{n}" } else { "" }
}

pub fn time(value: Size?) -> Text {
  if value is some(ms) { clock.text(ms) } else { "" }
}
