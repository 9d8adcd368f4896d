// The rows of the CSV files that are published.
import ./clock
import ./course { Course }
import ./entries { Entry, Gender }
import ./event { Event }
import ./ranking { Ranking }
import ./run { Run, Status, Visit }
import ./sheet { Labels, Sheet, time_size }
import ./teams { Team }

// The cells that many rows share. `groups` is by `ranking.category`.
pub type Words {
  genders: Labels,
  groups: Labels,
  waves: Labels,
  statuses: Labels,
  checkpoints: Labels,
}

pub fn Words.new(course: Course) -> Words {
  group_count = course.rules.age_limits.size + 1
  groups = Gender.all.flat_map(
    gender => List.filled_by(group_count, i => "{gender.letter}{course.rules.age_group_name(i)}")
  )
  Words {
    genders: sheet.labels(Gender.all.map(gender => Text(gender.letter))),
    groups: sheet.labels(groups),
    waves: sheet.labels(course.waves.map(wave => wave.name)),
    checkpoints: sheet.labels(course.checkpoints.map(checkpoint => checkpoint.name)),
    statuses: sheet.labels(Status.all.map(status => Text(status.name))),
  }
}

pub const overall_header = "place,bib,name,gender,age_group,wave,team,status,time,gun_time,penalty,"
  + "gender_place,group_place,credit"

// In order of time, the entries are all over memory. So each is asked for this many rows before its
// name is, and that this many before it's written.
const rows_ahead = 12

inline fn prefetch_entries(event: Event, runner_at: fn(Size) -> Size, row: Size, end: Size) {
  if row + 2 * rows_ahead < end {
    event.entries.all.prefetch(runner_at(row + 2 * rows_ahead))
    name_at = event.entries.at(runner_at(row + rows_ahead)).name_at()
    event.entries.texts.bytes.prefetch(name_at)
    event.entries.texts.bytes.prefetch(name_at + 63)
  }
}

// Adds the finishers at the positions `from..to`.
pub simd fn add_placed(
  edit out: Sheet,
  event: Event,
  words: Words,
  ranked: Ranking,
  from: Size,
  to: Size,
) {
  for position in from..to {
    prefetch_entries(event, row => ranked.finishers[row].runner, position, to)
    if ranked.finishers.get(position + rows_ahead) is some(later) {
      event.corrections.prefetch(later.runner)
    }

    (finisher, standing) = (ranked.finishers[position], ranked.standing(position))
    entry = event.entries.at(finisher.runner)
    adjustments = event.corrections.adjustments_for(finisher.runner)
    out.number(standing.place)
    add_entry(edit out, event, words, entry, ranked.category(position))
    out.label(words.statuses, Int(Status.finished))
    out.time(finisher.time)
    out.time_or_blank(Size.of(Int(finisher.finish) - event.course.wave(entry.wave).gun))
    add_total(edit out, adjustments.penalty)
    out.number(standing.gender_place)
    out.number_or_blank(standing.group_place)
    add_total(edit out, adjustments.credit)
    out.end_row(:whole_row)
  }
}

pub data Unplaced { runner: u32, status: Status }

pub fn add_unplaced(edit out: Sheet, event: Event, words: Words, unplaced: Unplaced) {
  entry = event.entries.at(unplaced.runner)
  adjustments = event.corrections.adjustments_for(unplaced.runner)
  out.blank()
  add_entry(edit out, event, words, entry, ranking.category(entry, event.course.rules))
  out.label(words.statuses, Int(unplaced.status))
  out.blank()
  out.blank()
  add_total(edit out, adjustments.penalty)
  out.blank()
  out.blank()
  add_total(edit out, adjustments.credit)
  out.end_row(:whole_row)
}

inline fn add_entry(edit out: Sheet, event: Event, words: Words, entry: Entry, category: Int?) {
  add_bib_and_name(edit out, event, entry)
  out.label(words.genders, Int(entry.gender))
  if category is some(group) { out.label(words.groups, group) } else { out.blank() }
  out.label(words.waves, entry.wave)
  out.pooled(event.entries.texts, event.entries.texts.after(entry.name_at()))
}

inline fn add_bib_and_name(edit out: Sheet, event: Event, entry: Entry) {
  out.number(entry.bib())
  out.pooled(event.entries.texts, entry.name_at())
}

// Adds a runner's penalties or credits.
inline fn add_total(edit out: Sheet, ms: Size) {
  if ms > 0 { out.time(ms) } else { out.blank() }
}

pub const age_groups_header = "age_group,place,bib,name,age,time,overall_place"

// Adds the finishers in `ranked.by_category[from..to]`.
pub simd fn add_age_groups(
  edit out: Sheet,
  event: Event,
  words: Words,
  ranked: Ranking,
  from: Size,
  to: Size,
) {
  for row in from..to {
    if row + 3 * rows_ahead < to { ranked.prefetch(ranked.by_category[row + 3 * rows_ahead]) }
    prefetch_entries(event, later => ranked.finishers[ranked.by_category[later]].runner, row, to)
    position = ranked.by_category[row]
    (finisher, standing) = (ranked.finishers[position], ranked.standing(position))
    entry = event.entries.at(finisher.runner)
    out.label(words.groups, ranked.category(position) else panic("it's listed by its category"))
    out.number_or_blank(standing.group_place)
    add_bib_and_name(edit out, event, entry)
    out.number_or_blank(entry.age())
    out.time(finisher.time)
    out.number(standing.place)
    out.end_row(:whole_row)
  }
}

pub const teams_header = "place,team,total,scorers,bibs"

pub fn add_team(edit out: Sheet, event: Event, team: Team) {
  out.number_or_blank(team.score?.place)
  out.text(team.name)
  out.time_or_blank(team.score?.total)
  out.number(team.scorers.size)
  out.text(team.scorers.map(scorer => "{event.entries.at(scorer.runner).bib()}").join(" "))
  out.end_row(:whole_row)
}

pub fn splits_header(course: Course) -> Text {
  var names = "bib,name,status,started_at"
  for checkpoint in course.checkpoints[1..] {
    names.add(",split_{checkpoint.name},leg_{checkpoint.name}")
  }

  names
}

pub simd fn add_splits(edit out: Sheet, event: Event, words: Words, runner: Size, run: Run) {
  if run.status is :did_not_start { return }
  add_bib_and_name(edit out, event, event.entries.at(runner))
  out.label(words.statuses, Int(run.status))
  out.cells(
    32 * run.visits.size,
    (edit room) => store_splits(edit room, run.start, run.visits[1..]),
  )
  out.end_row(:by_cell)
}

// Stores the start, and then each split and leg. The first leg runs from the gun if it has to.
inline fn store_splits(edit room: [u8], start: clock.Time, visits: [Visit]) -> Size {
  sheet.store_time(edit room, start)
  var size: Size = time_size, before: Int? = start
  for visit in visits {
    edit cells = room[size..size + 32]
    if visit is :chip(time) | :official(time) {
      sheet.store_time(edit cells, time - start)
      if before is some(earlier) {
        sheet.store_time(edit cells[time_size..], time - earlier)
        size += 2 * time_size
      } else {
        cells[time_size] = ','
        size += time_size + 1
      }

      before = time
    } else {
      cells[..2].copy_from(",,")
      size += 2
      before = none
    }
  }

  size
}

pub const missed_header =
  "bib,name,status,checkpoint,finding,last_seen,last_seen_at,next_seen,next_seen_at"

// A row for each gap in a run, and one for where an unfinished run was last seen.
pub fn add_missed(edit out: Sheet, event: Event, words: Words, runner: Size, run: Run) {
  if run.visits.all(visit => visit is :not_reached) { return }
  for checkpoint, visit in run.visits {
    if visit.time() is not none { continue }
    add_bib_and_name(edit out, event, event.entries.at(runner))
    out.label(words.statuses, Int(run.status))
    out.label(words.checkpoints, checkpoint)
    out.text(visit.word())
    for seen in [run.last_seen_before(checkpoint), run.next_seen_after(checkpoint)] {
      if seen is some(at) { out.label(words.checkpoints, at.checkpoint) } else { out.blank() }
      out.time_or_blank(seen?.time)
    }

    out.end_row(:by_cell)
    if visit is :not_reached { break }
  }
}
