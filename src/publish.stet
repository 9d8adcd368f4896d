// Works out the results and writes the reports, a batch at a time.
import io
import tasks
import ./accounting { Auditor, Totals }
import ./event { Desk, Event, finisher_of }
import ./output { Draft }
import ./parcel
import ./ranking { Finisher }
import ./reads { Reads }
import ./reports { Unplaced, Words }
import ./sheet { Sheet }
import ./teams

// Each table's files are written together, and a job has a sheet for each, in this order.
table RunReport | file: Str {
  splits        | "splits.csv"
  missed        | "missed.csv"
  set_aside     | "set-aside.csv"
}

table RankingReport | file: Str {
  overall           | "overall.csv"
  age_groups        | "age-groups.csv"
  teams             | "teams.csv"
}

// Returns the totals. The reports on each run are written as it's judged, so no run is kept.
pub fn save(take event: Event, path: Path) -> Text {
  var summary = ""
  folder = io.Folder.open_to_edit(path)
  output.with_drafts(folder, RankingReport.all.map(report => report.file), rankings => {
    output.with_drafts(folder, RunReport.all.map(report => report.file), runs => {
      var totals = Totals.new(event.course)
      var finishers = List<List<Finisher>>(), unplaced = List<Unplaced>()
      for outcome in take write_runs(event, runs) {
        totals.add(outcome.totals)
        unplaced.extend(outcome.unplaced)
        if take outcome.finishers is some(batch) { finishers.push(batch) }
      }

      summary = totals.summary(event)
      event.reads = Reads.empty()  // Ranking can have their memory.
      _ = tasks.all(
        () => {
          write_rankings(event, finishers.take(), unplaced, rankings)
          output.commit_all(rankings)
        },
        () => output.commit_all(runs),
      )
    })
  })

  summary
}

// What's kept from a job. Only one that judged a batch has `finishers`.
data Outcome { finishers: List<Finisher>? = none, unplaced: List<Unplaced> = [], totals: Totals }

data Scratch { desk: Desk, auditor: Auditor }

// The jobs write the headers, then the reads that are nobody's, and then each batch.
fn write_runs(event: Event, drafts: [Draft]) -> List<Outcome> {
  words = Words.new(event.course)
  unowned = accounting.unowned(event.reads)
  first_batch = 1 + unowned.size
  count = first_batch + parcel.batch_count(event.entries)
  scratch = Scratch { desk: Desk.new(event), auditor: Auditor.new(event.reads) }
  output.write_jobs(drafts, count, scratch, (edit own, job, edit sheets) => {
    if job >= first_batch {
      return write_batch(event, words, job - first_batch, edit own, edit sheets)
    }

    var totals = Totals.new(event.course)
    if job == 0 {
      sheets[Int(RunReport.splits)].header(reports.splits_header(event.course))
      sheets[Int(RunReport.missed)].header(reports.missed_header)
      sheets[Int(RunReport.set_aside)].header(accounting.header)
    } else {
      own.auditor.write_unowned(
        edit sheets[Int(RunReport.set_aside)],
        event.reads,
        unowned[job - 1],
        edit totals,
      )
    }

    Outcome { totals }
  })
}

simd fn write_batch(
  event: Event,
  words: Words,
  batch: Size,
  edit own: Scratch,
  edit sheets: [Sheet],
) -> Outcome {
  var finishers = List<Finisher>(), unplaced = List<Unplaced>(), totals = Totals.new(event.course)
  (first, end) = own.desk.deal(event, batch, with_lines: true)
  finishers.reserve_exact(end - first)
  for runner in first..end {
    own.desk.judge(event, runner)
    run = own.desk.run()
    reports.add_splits(edit sheets[Int(RunReport.splits)], event, words, runner, run)
    if not run.is_complete() {
      reports.add_missed(edit sheets[Int(RunReport.missed)], event, words, runner, run)
    }

    own.auditor.note(run, own.desk.hand.first_of(event.entries.at(runner).bib()), edit totals)
    if finisher_of(runner, run) is some(finisher) {
      finishers.push(finisher)
    } else {
      unplaced.push(Unplaced { runner: u32(runner), status: run.status })
    }
  }

  own.auditor.write_noted(edit sheets[Int(RunReport.set_aside)], own.desk.hand, edit totals)
  Outcome { finishers, unplaced, totals }
}

const rows_per_job = 8192

// After the headers, each job writes its share of each file. overall.csv has the finishers by
// place, and then everyone else by bib.
fn write_rankings(
  event: Event,
  take finishers: List<List<Finisher>>,
  unplaced: [Unplaced],
  drafts: [Draft],
) {
  words = Words.new(event.course)
  scored = teams.score(finishers, event.entries, event.course.rules.team_size)
  ranked = ranking.rank(finishers, event.entries, event.course.rules)
  placed = ranked.finishers.size
  count = 1 + (placed + unplaced.size).ceil_div(rows_per_job)
  _ = output.write_jobs(drafts, count, 0, (edit _, job, edit sheets) => {
    if job == 0 {
      sheets[Int(RankingReport.overall)].header(reports.overall_header)
      sheets[Int(RankingReport.age_groups)].header(reports.age_groups_header)
      sheets[Int(RankingReport.teams)].header(reports.teams_header)
      return 0
    }

    (from, to) = ((job - 1) * rows_per_job, job * rows_per_job)
    reports.add_placed(
      edit sheets[Int(RankingReport.overall)],
      event,
      words,
      ranked,
      from,
      min(to, placed),
    )
    for row in max(from - placed, 0)..min(to - placed, unplaced.size) {
      reports.add_unplaced(edit sheets[Int(RankingReport.overall)], event, words, unplaced[row])
    }

    reports.add_age_groups(
      edit sheets[Int(RankingReport.age_groups)],
      event,
      words,
      ranked,
      from,
      min(to, ranked.by_category.size),
    )
    for row in from..min(to, scored.size) {
      reports.add_team(edit sheets[Int(RankingReport.teams)], event, scored[row])
    }

    0
  })
}
