// Accounts for every read: the list of those that were set aside, and the totals.
import parallel
import ./event { Event, Results }
import ./key
import ./parcel { Read }
import ./reads { Hand }
import ./run { Status }
import ./sheet { Labels, Sheet }
import ./verdict { Verdict }

// Returns set-aside.csv in pieces: the lines that gave no read, then the unknown bibs by time, and
// then each runner's reads.
pub fn set_aside(event: Event, results: Results) -> List<Sheet> {
  words = Words {
    logs: sheet.escaped_labels(event.reads.logs.map(log => log.name)),
    reasons: sheet.labels(Verdict.all.map(verdict => Text(verdict.name))),
  }

  var first = Sheet.new()
  first.header("log,line,reason,bib,time")
  for number, log in event.reads.logs {
    for bad in log.parcels.flat_map(each => each.bad_lines) {
      first.label(words.logs, number)
      first.number(bad.line)
      first.label(words.reasons, Int(bad.verdict))
      first.blank()
      first.blank()
      first.end_row(:by_cell)
    }
  }

  for read in event.reads.unknown_bibs { add_row(edit first, words, read, :unknown_bib) }

  runs = results.runs
  [first] + parallel.filled_by(parcel.batch_count(event.entries), batch => {
    var out = Sheet.new(), hand = Hand.new()
    event.reads.deal(batch, edit hand)
    (first_runner, end) = parcel.runners_in(event.entries, batch)
    for runner in first_runner..end {
      for i, read in hand.of(event.entries.at(runner).bib()) {
        verdict = runs[runner].verdicts[i]
        if verdict is not :used { add_row(edit out, words, read, verdict) }
      }
    }

    out
  })
}

type Words { logs: Labels, reasons: Labels }

fn add_row(edit out: Sheet, words: Words, read: Read, verdict: Verdict) {
  out.label(words.logs, key.log_of(read.key))
  out.number(read.line)
  out.label(words.reasons, Int(verdict))
  out.number(key.bib_of(read.key))
  out.time(key.time_of(read.key))
  out.end_row(:by_cell)
}

pub fn summary(event: Event, results: Results) -> Text {
  var out = "{results.runs.size.with_commas()} entered\n"
  for status in Status.all {
    add_count(edit out, results.runs.count(run => run.status == status), status.name)
  }

  counts = count_verdicts(event, results)
  out.add(
    "{counts.sum().with_commas()} read, from {event.reads.logs.size.with_noun("log", "logs")}\n"
  )
  for verdict in Verdict.all {
    add_count(edit out, counts[Int(verdict)], "{verdict.name}: {verdict.meaning}")
  }

  // A mat that failed, or a log that wasn't collected, stands out here.
  out.add("Runners with no time at a checkpoint, and one further on\n")
  for index, checkpoint in event.course.checkpoints[..event.course.finish()] {
    gaps = results.runs.count(run => run.visits[index] is :missed | :doubtful | :excused)
    add_count(edit out, gaps, checkpoint.name)
  }

  out
}

fn count_verdicts(event: Event, results: Results) -> List<Int> {
  var counts = List.filled(Verdict.all.size, 0)
  counts[Int(Verdict.unknown_bib)] = event.reads.unknown_bibs.size
  for log in event.reads.logs {
    for bad in log.parcels.flat_map(each => each.bad_lines) { counts[Int(bad.verdict)] += 1 }
  }

  for run in results.runs {
    for verdict in run.verdicts { counts[Int(verdict)] += 1 }
  }

  counts
}

fn add_count(edit out: Text, count: Int, label: Str) {
  out.add("{count.with_commas().pad_start(11)}  {label}\n")
}
