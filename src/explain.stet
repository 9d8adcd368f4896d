// Shows the evidence behind one runner's result.
import printf
import unicode
import ./clock
import ./corrections { Outage }
import ./course { Rules }
import ./entries { Entry }
import ./event { Desk, Event, finisher_of }
import ./key
import ./parcel { Read }
import ./ranking { Finisher }
import ./reads { Reads }
import ./run { Run }
import ./teams
import ./verdict { Verdict }

// Runners are judged just as they are for the published files. Returns none if nothing is known of
// the bib.
pub fn explain(take event: Event, bib: Int) -> Text? {
  runner = event.entries.find(bib) else return unknown_bib(event, bib)
  var desk = Desk.new(event)
  _ = desk.deal(event, bib / parcel.batch_size, with_lines: true)
  desk.judge(event, runner)
  run = desk.run()
  var out = heading(event, runner) + outcome(event, run)
  reads = desk.hand.of(bib)
  evidence =
    corrections_for(event, runner, run, reads) + "\n" + read_table(event, reads, run.verdicts)
  if finisher_of(runner, run) is some(finisher) {
    finishers = event.finishers()
    event.reads = Reads.empty()  // The teams can have their memory.
    out.add(places(event, finishers, finisher))
  }

  out + "\n" + checkpoints(event, run) + evidence
}

fn unknown_bib(event: Event, bib: Int) -> Text? {
  if event.corrections.faults.chips.get(try key.Bib.of(bib)) is some(wrong) {
    return "Chip {bib} was worn by bib {wrong.wearer}.\n"
  }

  reads = event.reads.unknown_bibs.filter(read => key.bib_of(read.key) == bib)
  if reads.is_empty() { return none }
  verdicts = List.filled(reads.size, Verdict.unknown_bib)
  "Bib {bib} isn't on the entry list.\n\n{read_table(event, reads, verdicts)}"
}

fn heading(event: Event, runner: Size) -> Text {
  entry = event.entries.at(runner)
  wave = event.course.wave(entry.wave)
  group = age_group(entry, event.course.rules) else entry.gender.letter
  "Bib {entry.bib()}: {safe(event.entries.name(runner))}, {group}, wave {safe(wave.name)} at {clock.text(wave.gun)}\n"
}

fn outcome(event: Event, run: Run) -> Text {
  match run.status {
    :finished => {
      time = run.time else panic("a finisher has a time")
      finish = run.visits[event.course.finish()].time() else panic("a finisher reached the finish")
      origin = if run.visits[0].time() is none { "gun" } else { "start" }
      penalty = if run.penalty > 0 { " + penalty {clock.text(run.penalty)}" } else { "" }
      credit = if run.credit > 0 { " - credit {clock.text(run.credit)}" } else { "" }
      "Time {clock.text(time)} = finish {clock.text(finish)} - {origin} {clock.text(run.start)}"
        + "{penalty}{credit}\n"
    }
    :in_doubt => "Not placed: a checkpoint's reads don't fit the run, so an official has to rule.\n"
    :missed_checkpoints =>
      "Not placed: missed more checkpoints than the {event.course.rules.may_miss} allowed.\n"
    :did_not_finish => "Not placed: did not finish.\n"
    :did_not_start => "Not placed: did not start.\n"
    :disqualified => "Not placed: disqualified.\n"
  }
}

fn places(event: Event, finishers: [List<Finisher>], finisher: Finisher) -> Text {
  entry = event.entries.at(finisher.runner)
  own = ranking.standing(finisher, finishers, event.entries, event.course.rules)
  var out = "Place {own.place} of {finishers.sum(batch => batch.size)}, "
    + "{own.gender_place} in {entry.gender.letter}"
  if (own.group_place, age_group(entry, event.course.rules)) is (some(place), some(group)) {
    out.add(", {place} in {group}")
  }

  out.add("\n")
  if entry.has_team {
    name = event.entries.team(finisher.runner)
    team = teams.score_one(name, finishers, event.entries, event.course.rules.team_size)
      else panic("every team is listed")
    role = if team.scorers.has(finisher) { "Scores" } else { "Doesn't score" }
    standing = if team.score is some(score) {
      "is in place {score.place}"
    } else {
      "has too few finishers"
    }

    out.add("{role} for {safe(team.name)}, which {standing}\n")
  }

  out
}

fn checkpoints(event: Event, run: Run) -> Text {
  var rows: List<List<Text>> = [["Checkpoint", "Evidence", "Clock", "Split", "Leg"]]
  for index, visit in run.visits {
    rows.push([
      event.course.checkpoint(index).name,
      visit.word(),
      time_or_blank(visit.time()),
      time_or_blank(if index > 0 { run.split(index) } else { none }),
      time_or_blank(if index > 0 { run.leg(index) } else { none }),
    ])
  }

  unicode.format_table(rows, [])
}

fn corrections_for(event: Event, runner: Size, run: Run, reads: [Read]) -> Text {
  bib = event.entries.at(runner).bib()
  faults = event.corrections.faults
  var listed = event.corrections.of(runner).map(own => own.line)
  for log, wrong in faults.clocks {
    if reads.any(read => event.reads.log_of(read).name == log) { listed.push(wrong.line) }
  }

  for chip, wrong in faults.chips {
    if chip == bib or wrong.wearer == bib { listed.push(wrong.line) }
  }

  for dead in faults.mats {
    if is_excused_by(dead.outage, event, runner, run) { listed.push(dead.line) }
  }

  if listed.is_empty() { return "" }
  var out = "\nCorrections\n"
  listed.sort_by_int(line => line.number)
  for line in listed {
    out.add("corrections.txt:{line.number}  {safe(line.text)}\n")
  }

  out
}

// A checkpoint that an official excused wouldn't have been missed anyway.
fn is_excused_by(outage: Outage, event: Event, runner: Size, run: Run) -> Bool {
  gun = event.course.wave(event.entries.at(runner).wave).gun
  run.visits[outage.checkpoint] is :excused
    and not event.corrections.of(runner).any(own => own.ruling == :excuse(outage.checkpoint))
    and run.could_pass_during([outage], outage.checkpoint, event.course, gun)
}

fn read_table(event: Event, reads: [Read], verdicts: [Verdict]) -> Text {
  require reads.size == verdicts.size

  if reads.is_empty() { return "No reads\n" }
  var rows: List<List<Text>> = [["Read at", "Log line", "Verdict"]]
  for i, read in reads {
    verdict = verdicts[i]
    rows.push([
      clock.text(key.time_of(read.key)),
      log_line(event.reads, read),
      if verdict is :used { verdict.name } else { "{verdict.name}: {verdict.meaning}" },
    ])
  }

  unicode.format_table(rows, [])
}

fn log_line(reads: Reads, read: Read) -> Text {
  line = "{reads.log_of(read).name}:{read.line}"
  logged = reads.as_logged(read)
  if logged == read.key { return line }
  "{line} (logged {clock.text(key.time_of(logged))},{key.bib_of(logged)})"
}

fn age_group(entry: Entry, rules: Rules) -> Text? {
  "{entry.gender.letter}{rules.age_group_name(rules.age_group(try entry.age()))}"
}

fn time_or_blank(value: Size?) -> Text {
  if value is some(ms) { clock.text(ms) } else { "" }
}

// An entrant's name could hold a terminal's escape codes.
fn safe(text: Str) -> Text { printf.replace_control_chars(text) }
