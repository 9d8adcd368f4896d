// Accounts for every read: the list of those that were set aside, and the totals.
import csv { Writer }
import parallel
import ./clock
import ./event { Event, Results }
import ./key
import ./reads { Read }
import ./run { Status }
import ./verdict { Verdict }

const runners_per_piece = 4096

// Returns set-aside.csv in pieces: the lines that gave no read, then the unknown bibs by time, and
// then each runner's reads. It can have millions of rows, so they're written without a Writer.
pub fn set_aside(event: Event, results: Results) -> List<Text> {
  log_cells = event.reads.logs.map(log => cell(log.name))
  var first = "log,line,reason,bib,time\n"
  for number, log in event.reads.logs {
    for bad in log.bad_lines {
      first.add("{log_cells[number]},{bad.line},{bad.verdict.name},,\n")
    }
  }

  for read in event.reads.of_unknown_bibs() { add_row(edit first, log_cells, read, :unknown_bib) }

  runs = results.runs
  [first] + parallel.filled_by(runs.size.ceil_div(runners_per_piece), piece => {
    var out = ""
    for runner in piece * runners_per_piece..min((piece + 1) * runners_per_piece, runs.size) {
      for i, read in event.reads.of(runner) {
        verdict = runs[runner].verdicts[i]
        if verdict is not :used { add_row(edit out, log_cells, read, verdict) }
      }
    }

    out
  })
}

fn add_row(edit out: Text, log_cells: [Text], read: Read, verdict: Verdict) {
  out.add("{log_cells[key.log_of(read.key)]},{read.line},{verdict.name},{key.bib_of(read.key)},")
  clock.add(edit out, key.time_of(read.key))
  out.push('\n')
}

fn cell(text: Str) -> Text {
  var out = Writer.for_people(',', line_ending: :lf)
  out.write_cell(text)
  out.take_text().trim_suffix("\n")
}

pub fn summary(event: Event, results: Results) -> Text {
  var out = "{results.runs.size.with_commas()} entered\n"
  for status in Status.all {
    add_count(edit out, results.runs.count(run => run.status == status), status.name)
  }

  counts = count_verdicts(event, results)
  out.add(
    "{counts.sum().with_commas()} read, from {event.reads.logs.size.with_noun("log", "logs")}\n"
  )
  for verdict in Verdict.all {
    add_count(edit out, counts[Int(verdict)], "{verdict.name}: {verdict.meaning}")
  }

  // A mat that failed, or a log that wasn't collected, stands out here.
  out.add("Runners with no time at a checkpoint, and one further on\n")
  for index, checkpoint in event.course.checkpoints[..event.course.finish()] {
    gaps = results.runs.count(run => run.visits[index] is :missed | :doubtful | :excused)
    add_count(edit out, gaps, checkpoint.name)
  }

  out
}

fn count_verdicts(event: Event, results: Results) -> List<Int> {
  var counts = List.filled(Verdict.all.size, 0)
  counts[Int(Verdict.unknown_bib)] = event.reads.of_unknown_bibs().size
  for log in event.reads.logs {
    for bad in log.bad_lines { counts[Int(bad.verdict)] += 1 }
  }

  for run in results.runs {
    for verdict in run.verdicts { counts[Int(verdict)] += 1 }
  }

  counts
}

fn add_count(edit out: Text, count: Int, label: Str) {
  out.add("{count.with_commas().pad_start(11)}  {label}\n")
}
