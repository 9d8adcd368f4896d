// The CSV files that are published.
import parallel
import ./accounting
import ./clock
import ./course { Course, Rules }
import ./entries { Entry, Gender }
import ./event { Event, Results }
import ./ranking { Standing }
import ./run { Status }
import ./sheet { Labels, Sheet }

pub table Report | file_name: Str {
  overall        | "overall.csv"
  age_groups     | "age-groups.csv"
  teams          | "teams.csv"
  splits         | "splits.csv"
  missed         | "missed.csv"
  set_aside      | "set-aside.csv"
}

// Returns the file in pieces, which were made side by side.
pub fn Report.text(self, event: Event, results: Results) -> List<Sheet> {
  match self {
    :overall => overall(event, results)
    :age_groups => age_groups(event, results)
    :teams => teams(event, results)
    :splits => splits(event, results)
    :missed => missed(event, results)
    :set_aside => accounting.set_aside(event, results)
  }
}

// The cells that many rows share. `groups` is by `ranking.category`.
type Words { genders: Labels, groups: Labels, waves: Labels, statuses: Labels }

fn Words.new(course: Course) -> Words {
  group_count = course.rules.age_limits.size + 1
  groups = Gender.all.flat_map(
    gender => List.filled_by(group_count, i => "{gender.letter}{course.rules.age_group_name(i)}")
  )
  Words {
    genders: sheet.labels(Gender.all.map(gender => Text(gender.letter))),
    groups: sheet.labels(groups),
    waves: sheet.labels(course.waves.map(wave => wave.name)),
    statuses: sheet.labels(Status.all.map(status => Text(status.name))),
  }
}

// The finishers by place, and then everyone else by bib.
fn overall(event: Event, results: Results) -> List<Sheet> {
  words = Words.new(event.course)
  names = "place,bib,name,gender,age_group,wave,team,status,time,gun_time,penalty,"
    + "gender_place,group_place"
  ranked = ranking.rank(results.finishers, event.entries, event.course.rules)
  placed = rows(ranked.finishers.size, (edit out, i) => {
    overall_row(edit out, event, words, results, ranked.finishers[i].runner, ranked.standing(i))
  })

  unplaced = rows(results.runs.size, (edit out, runner) => {
    if results.runs[runner].time is none {
      overall_row(edit out, event, words, results, runner, none)
    }
  })

  [header(names)] + placed + unplaced
}

fn overall_row(
  edit out: Sheet,
  event: Event,
  words: Words,
  results: Results,
  runner: Size,
  placed: Standing?,
) {
  entry = event.entries.at(runner)
  run = results.runs[runner]
  finish = run.visits[event.course.finish()].time()
  gun = event.course.wave(entry.wave).gun
  out.number_or_blank(placed?.place)
  out.number(entry.bib())
  out.pooled(event.entries.texts, entry.name_at())
  out.label(words.genders, Int(entry.gender))
  if ranking.category(entry, event.course.rules) is some(group) {
    out.label(words.groups, group)
  } else {
    out.blank()
  }

  out.label(words.waves, entry.wave)
  out.pooled(event.entries.texts, event.entries.texts.after(entry.name_at()))
  out.label(words.statuses, Int(run.status))
  out.time_or_blank(run.time)
  out.time_or_blank(
    if placed is not none and finish is some(at) { Size.of(at - gun) } else { none }
  )
  out.time_or_blank(if run.penalty > 0 { run.penalty } else { none })
  out.number_or_blank(placed?.gender_place)
  out.number_or_blank(placed?.group_place)
  out.end_row(:whole_row)
}

fn age_groups(event: Event, results: Results) -> List<Sheet> {
  words = Words.new(event.course)
  ranked = ranking.rank(results.finishers, event.entries, event.course.rules)
  names = "age_group,place,bib,name,age,time,overall_place"
  [header(names)] + rows(ranked.by_category.size, (edit out, i) => {
    position = ranked.by_category[i]
    (finisher, standing) = (ranked.finishers[position], ranked.standing(position))
    entry = event.entries.at(finisher.runner)
    out.label(words.groups, ranked.category(position) else panic("it's listed by its category"))
    out.number_or_blank(standing.group_place)
    out.number(entry.bib())
    out.pooled(event.entries.texts, entry.name_at())
    out.number_or_blank(entry.age())
    out.time(finisher.time)
    out.number(standing.place)
    out.end_row(:whole_row)
  })
}

fn teams(event: Event, results: Results) -> List<Sheet> {
  [header("place,team,total,scorers,bibs")] + rows(results.teams.size, (edit out, i) => {
    team = results.teams[i]
    out.number_or_blank(team.score?.place)
    out.text(team.name)
    out.time_or_blank(team.score?.total)
    out.number(team.scorers.size)
    out.text(team.scorers.map(scorer => "{event.entries.at(scorer.runner).bib()}").join(" "))
    out.end_row(:whole_row)
  })
}

fn splits(event: Event, results: Results) -> List<Sheet> {
  words = Words.new(event.course)
  var names = "bib,name,status,started_at"
  for checkpoint in event.course.checkpoints[1..] {
    names.add(",split_{checkpoint.name},leg_{checkpoint.name}")
  }

  [header(names)] + rows(results.runs.size, (edit out, runner) => {
    run = results.runs[runner]
    if run.status is :did_not_start { return }
    entry = event.entries.at(runner)
    out.number(entry.bib())
    out.pooled(event.entries.texts, entry.name_at())
    out.label(words.statuses, Int(run.status))
    out.time(run.start)
    for checkpoint in 1..run.visits.size {
      out.time_or_blank(run.split(checkpoint))
      out.time_or_blank(run.leg(checkpoint))
    }

    out.end_row(:by_cell)
  })
}

// A row for each gap in a run, and one for where an unfinished run was last seen.
fn missed(event: Event, results: Results) -> List<Sheet> {
  names = "bib,name,status,checkpoint,finding,last_seen,last_seen_at,next_seen,next_seen_at"
  [header(names)] + rows(results.runs.size, (edit out, runner) => {
    run = results.runs[runner]
    if run.visits.all(visit => visit is :not_reached) { return }
    entry = event.entries.at(runner)
    for checkpoint, visit in run.visits {
      if visit.time() is not none { continue }
      out.number(entry.bib())
      for cell in [
        event.entries.name(runner),
        run.status.name,
        event.course.checkpoint(checkpoint).name,
        visit.word(),
      ] {
        out.text(cell)
      }

      for seen in [run.last_seen_before(checkpoint), run.next_seen_after(checkpoint)] {
        out.text(if seen is some(at) { event.course.checkpoint(at.checkpoint).name } else { "" })
        out.time_or_blank(seen?.time)
      }

      out.end_row(:by_cell)
      if visit is :not_reached { break }
    }
  })
}

pub fn age_group(entry: Entry, rules: Rules) -> Text? {
  "{entry.gender.letter}{rules.age_group_name(rules.age_group(try entry.age()))}"
}

const items_per_piece = 4096

// Lets `add` write any number of rows for each of `count` items.
fn rows(count: Size, add: pure fn(edit Sheet, Size)) -> List<Sheet> {
  parallel.filled_by(count.ceil_div(items_per_piece), piece => {
    var out = Sheet.new()
    first = piece * items_per_piece
    for item in first..min(first + items_per_piece, count) { add(edit out, item) }
    out
  })
}

fn header(names: Str) -> Sheet {
  var out = Sheet.new()
  out.header(names)
  out
}

pub fn time(value: Size?) -> Text {
  if value is some(ms) { clock.text(ms) } else { "" }
}
