// Accounts for every read: the list of those that were set aside, and the totals.
import ./course { Course }
import ./event { Event }
import ./key
import ./reads { Hand, Reads }
import ./run { Run, Status }
import ./sheet { Sheet, ShortNumber }
import ./verdict { Verdict }

// set-aside.csv has the lines that gave no read, then the unknown bibs by time, and then each
// runner's reads.
pub const header = "log,line,reason,bib,time"

// Some of the reads that are nobody's.
pub type Unowned = bad_lines(log: Size, parcel: Size) | unknown_bibs(from: Size, to: Size)

const reads_per_job = 1 << 15

pub fn unowned(reads: Reads) -> List<Unowned> {
  var all = List<Unowned>()
  for number, log in reads.logs {
    for i, parcel in log.parcels {
      if not parcel.bad_lines.is_empty() { all.push(:bad_lines(number, i)) }
    }
  }

  for from in 0..reads.unknown_bibs.size by reads_per_job {
    all.push(:unknown_bibs(from, min(from + reads_per_job, reads.unknown_bibs.size)))
  }

  all
}

// Writes the rows of set-aside.csv. `noted[..count]` has the reads of a hand that are to be listed.
pub type Auditor {
  logs: List<Text>,
  log_stamps: List<Stamp>,
  reason_stamps: List<Stamp>,
  noted: List<Noted> = [],
  count: Size = 0,
}
  claim @count <= @noted.size

data Noted { slot: Size, verdict: Verdict }

// A short text that's copied in one piece. Its size is 0 if the text was too long.
data Stamp { bytes: [u8; stamp_size], size: StampSize }
type StampSize = Int where 0 <= it <= stamp_size
const stamp_size = 64

fn Stamp.new(text: [u8]) -> Stamp {
  var stamp = Stamp { bytes: [0; stamp_size], size: StampSize.of(text.size) else 0 }
  stamp.bytes[..stamp.size].copy_from(text[..stamp.size])
  stamp
}

pub fn Auditor.new(reads: Reads) -> Auditor {
  logs = reads.logs.map(log => sheet.escaped(log.name))
  Auditor {
    log_stamps: logs.map(name => Stamp.new("{name},")),
    reason_stamps: Verdict.all.map(verdict => Stamp.new(",{verdict.name},")),
    logs,
  }
}

pub fn Auditor.write_unowned(
  self,
  edit out: Sheet,
  reads: Reads,
  some_of: Unowned,
  edit totals: Totals,
) {
  match some_of {
    :bad_lines(log, parcel) => for bad in reads.logs[log].parcels[parcel].bad_lines {
      @start_row(edit out, log, bad.line, bad.verdict, edit totals)
      out.blank()
      out.blank()
      out.end_row(:by_cell)
    }
    :unknown_bibs(from, to) => for read in reads.unknown_bibs[from..to] {
      @add_row(edit out, read.key, read.line, :unknown_bib, edit totals)
    }
  }
}

fn Auditor.start_row(
  self,
  edit out: Sheet,
  log: Size,
  line: Size,
  verdict: Verdict,
  edit totals: Totals,
) {
  out.verbatim(@logs[log])
  out.number(line)
  out.verbatim(verdict.name)
  totals.verdicts[Int(verdict)] += 1
}

fn Auditor.add_row(
  self,
  edit out: Sheet,
  read: Int,
  line: Size,
  verdict: Verdict,
  edit totals: Totals,
) {
  @start_row(edit out, key.log_of(read), line, verdict, edit totals)
  out.number(key.bib_of(read))
  out.time(key.time_of(read))
  out.end_row(:by_cell)
}

spec fn set_aside(verdicts: [Verdict], first_slot: Size) -> [Noted] {
  verdict = verdicts.last() else return []
  before = set_aside(verdicts[..verdicts.size - 1], first_slot)
  slot = Size.of(first_slot + verdicts.size - 1) else 0
  if verdict is :used { before } else { before + [Noted { slot, verdict }] }
}

// Counts a run, whose reads begin at `first_slot` of the hand.
pub inline fn Auditor.note(edit self, run: Run, first_slot: Size, edit totals: Totals) {
  // Each read is either counted as used, or noted with its reason after those that already were.
  claim totals.verdicts.get(Int(Verdict.used))
    == (old totals.verdicts)[Int(Verdict.used)] + run.verdicts.count_of(:used)
  claim @noted[..@count] == (old @noted)[..old @count] + set_aside(run.verdicts, first_slot)

  totals.statuses[Int(run.status)] += 1
  if not run.is_complete() {
    for index, visit in run.visits {
      is_gap = visit is :missed | :doubtful | :excused
      totals.gaps[index] += Int(is_gap and run.next_seen_after(index) is not none)
    }
  }

  // Which reads were used can't be predicted, so each is stored, and only the others are kept.
  @noted.grow_to(@count + run.verdicts.size, Noted { slot: 0, verdict: :used })
  edit room = @noted[@count..@count + run.verdicts.size]
  var kept: Size = 0
  for i, verdict in run.verdicts {
    invariant kept == i - run.verdicts[..i].count_of(:used)
      and room[..kept] == set_aside(run.verdicts[..i], first_slot)

    room[kept] = Noted { slot: first_slot + i, verdict }
    kept += Int(verdict is not :used)
  }

  @count += kept
  totals.verdicts[Int(Verdict.used)] += run.verdicts.size - kept
}

pub fn Auditor.write_noted(edit self, edit out: Sheet, hand: Hand, edit totals: Totals) {
  var done: Size = 0
  while done < @count {
    some_rows = @noted[done..min(done + 256, @count)]
    var stamped: Size = 0
    out.rows(some_rows.size * most_per_row, (edit room) => {
      (count, size) = stamp_rows(
        edit room,
        some_rows,
        hand.keys,
        hand.lines,
        @log_stamps,
        @reason_stamps,
        edit totals.verdicts,
      )
      stamped = count
      size
    })

    done += stamped
    if some_rows.get(stamped) is some(each) {
      @add_row(edit out, hand.keys[each.slot], hand.lines[each.slot], each.verdict, edit totals)
      done += 1
    }
  }

  @count = 0
}

const most_per_row = 2 * stamp_size + 48

// Writes what `add_row` does, until a log's name or a line's number is too long. Returns the number
// of rows, and their size.
simd fn stamp_rows(
  edit room: [u8],
  noted: [Noted],
  keys: [Int],
  lines: [Size],
  logs: [Stamp],
  reasons: [Stamp],
  edit counts: [Int],
) -> (Size, Size) {
  require keys.size <= lines.size, reasons.size == Verdict.all.size, counts.size == reasons.size

  var size: Size = 0
  for i, each in noted {
    read = keys[each.slot]
    (log, reason) = (logs[key.log_of(read)], reasons[Int(each.verdict)])
    line = ShortNumber.of(lines[each.slot]) else return (i, size)
    if log.size == 0 { return (i, size) }

    edit row = room[size..size + most_per_row]
    row[..32].copy_from(log.bytes[..32])
    if log.size > 32 { row[32..64].copy_from(log.bytes[32..]) }
    (line_digits, line_size) = sheet.digits_of(line)
    row.store_le64(log.size, line_digits)
    reason_at = log.size + line_size
    row[reason_at..reason_at + 32].copy_from(reason.bytes[..32])
    bib_at = reason_at + reason.size
    (bib_digits, bib_size) = sheet.digits_of(key.bib_of(read))
    row.store_le64(bib_at, bib_digits)
    row[bib_at + bib_size] = ','
    time_at = bib_at + bib_size + 1
    sheet.store_time(edit row[time_at..time_at + 16], key.time_of(read))
    row[time_at + sheet.time_size - 1] = '\n'
    size += time_at + sheet.time_size
    counts[Int(each.verdict)] += 1
  }

  (noted.size, size)
}

// Counts by status, by verdict, and of the runners who have a gap at each checkpoint.
pub type Totals { statuses: List<Int>, verdicts: List<Int>, gaps: List<Int> }

pub fn Totals.new(course: Course) -> Totals {
  Totals {
    statuses: List.filled(Status.all.size, 0),
    verdicts: List.filled(Verdict.all.size, 0),
    gaps: List.filled(course.checkpoints.size, 0),
  }
}

pub fn Totals.add(edit self, more: Totals) {
  for i, count in more.statuses { @statuses[i] += count }
  for i, count in more.verdicts { @verdicts[i] += count }
  for i, count in more.gaps { @gaps[i] += count }
}

pub fn Totals.summary(self, event: Event) -> Text {
  var out = "{event.entries.all.size.with_commas()} entered\n"
  for status in Status.all { add_count(edit out, @statuses[Int(status)], status.name) }

  out.add(
    "{@verdicts.sum().with_commas()} read, from {event.reads.logs.size.with_noun("log", "logs")}\n"
  )
  for verdict in Verdict.all {
    add_count(edit out, @verdicts[Int(verdict)], "{verdict.name}: {verdict.meaning}")
  }

  // A mat that failed, or a log that wasn't collected, stands out here.
  out.add("Runners with no time at a checkpoint, and one further on\n")
  for index, checkpoint in event.course.checkpoints[..event.course.finish()] {
    add_count(edit out, @gaps[index], checkpoint.name)
  }

  out
}

fn add_count(edit out: Text, count: Int, label: Str) {
  out.add("{count.with_commas().pad_start(11)}  {label}\n")
}
