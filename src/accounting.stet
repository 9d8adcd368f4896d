// Accounts for every read: the list of those that were set aside, and the totals.
import ./course { Course }
import ./event { Event }
import ./key
import ./reads { Hand, Reads }
import ./run { Run, Status }
import ./sheet { Labels, Sheet }
import ./verdict { Verdict }

// set-aside.csv has the lines that gave no read, then the unknown bibs by time, and then each
// runner's reads.
pub const header = "log,line,reason,bib,time"

// Some of the reads that are nobody's.
pub type Strays = bad_lines(log: Size, parcel: Size) | unknown_bibs(from: Size, to: Size)

const reads_per_job = 1 << 15

pub fn strays(reads: Reads) -> List<Strays> {
  var all = List<Strays>()
  for number, log in reads.logs {
    for i, parcel in log.parcels {
      if not parcel.bad_lines.is_empty() { all.push(:bad_lines(number, i)) }
    }
  }

  for from in 0..reads.unknown_bibs.size by reads_per_job {
    all.push(:unknown_bibs(from, min(from + reads_per_job, reads.unknown_bibs.size)))
  }

  all
}

// Writes the rows of set-aside.csv. `noted[..count]` has the reads of a hand that are to be listed.
pub type Auditor { logs: Labels, reasons: Labels, noted: List<Noted> = [], count: Size = 0 }

data Noted { slot: Size, verdict: Verdict }

pub fn Auditor.new(reads: Reads) -> Auditor {
  Auditor {
    logs: sheet.escaped_labels(reads.logs.map(log => log.name)),
    reasons: sheet.labels(Verdict.all.map(verdict => Text(verdict.name))),
  }
}

pub fn Auditor.write_strays(
  self,
  edit out: Sheet,
  reads: Reads,
  some_of: Strays,
  edit totals: Totals,
) {
  match some_of {
    :bad_lines(log, parcel) => for bad in reads.logs[log].parcels[parcel].bad_lines {
      out.label(@logs, log)
      out.number(bad.line)
      out.label(@reasons, Int(bad.verdict))
      out.blank()
      out.blank()
      out.end_row(:by_cell)
      totals.verdicts[Int(bad.verdict)] += 1
    }
    :unknown_bibs(from, to) => for read in reads.unknown_bibs[from..to] {
      @add_row(edit out, read.key, read.line, :unknown_bib)
      totals.verdicts[Int(Verdict.unknown_bib)] += 1
    }
  }
}

// Counts a run, whose reads begin at `first_slot` of the hand.
pub inline fn Auditor.note(edit self, run: Run, first_slot: Size, edit totals: Totals) {
  totals.statuses[Int(run.status)] += 1
  if not run.is_complete() {
    for index, visit in run.visits {
      totals.gaps[index] += Int(visit is :missed | :doubtful | :excused)
    }
  }

  // Which reads were used can't be predicted, so each is stored, and only the others are kept.
  @noted.grow_to(@count + run.verdicts.size, Noted { slot: 0, verdict: :used })
  edit room = @noted[@count..@count + run.verdicts.size]
  var kept: Size = 0
  for i, verdict in run.verdicts {
    room[kept] = Noted { slot: first_slot + i, verdict }
    kept += Int(verdict is not :used)
  }

  @count += kept
  totals.verdicts[Int(Verdict.used)] += run.verdicts.size - kept
}

pub simd fn Auditor.write_noted(edit self, edit out: Sheet, hand: Hand, edit totals: Totals) {
  for each in @noted[..@count] {
    @add_row(edit out, hand.keys[each.slot], hand.lines[each.slot], each.verdict)
    totals.verdicts[Int(each.verdict)] += 1
  }

  @count = 0
}

inline fn Auditor.add_row(self, edit out: Sheet, read: Int, line: Size, verdict: Verdict) {
  out.label(@logs, key.log_of(read))
  out.number(line)
  out.label(@reasons, Int(verdict))
  out.number(key.bib_of(read))
  out.time(key.time_of(read))
  out.end_row(:by_cell)
}

// Counts by status, by verdict, and of the runners who have a gap at each checkpoint.
pub type Totals { statuses: List<Int>, verdicts: List<Int>, gaps: List<Int> }

pub fn Totals.new(course: Course) -> Totals {
  Totals {
    statuses: List.filled(Status.all.size, 0),
    verdicts: List.filled(Verdict.all.size, 0),
    gaps: List.filled(course.checkpoints.size, 0),
  }
}

pub fn Totals.add(edit self, more: Totals) {
  for i, count in more.statuses { @statuses[i] += count }
  for i, count in more.verdicts { @verdicts[i] += count }
  for i, count in more.gaps { @gaps[i] += count }
}

pub fn Totals.summary(self, event: Event) -> Text {
  var out = "{event.entries.all.size.with_commas()} entered\n"
  for status in Status.all { add_count(edit out, @statuses[Int(status)], status.name) }

  out.add(
    "{@verdicts.sum().with_commas()} read, from {event.reads.logs.size.with_noun("log", "logs")}\n"
  )
  for verdict in Verdict.all {
    add_count(edit out, @verdicts[Int(verdict)], "{verdict.name}: {verdict.meaning}")
  }

  // A mat that failed, or a log that wasn't collected, stands out here.
  out.add("Runners with no time at a checkpoint, and one further on\n")
  for index, checkpoint in event.course.checkpoints[..event.course.finish()] {
    add_count(edit out, @gaps[index], checkpoint.name)
  }

  out
}

fn add_count(edit out: Text, count: Int, label: Str) {
  out.add("{count.with_commas().pad_start(11)}  {label}\n")
}
