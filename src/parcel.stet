// The reads from one piece of a log, packed tightly and grouped by batch.
//
// A *batch* is a range of bibs. It's few enough that all of its reads can be merged, dealt out and
// judged without leaving the processor's cache.
import ./clock
import ./entries { Entries }
import ./key { LogNumber }
import ./logs
import ./verdict { Verdict }

const batch_bits = 11
pub const batch_size = 1 << batch_bits

pub fn batch_count(entries: Entries) -> Size {
  if entries.all.last() is some(last) { last.bib() / batch_size + 1 } else { 0 }
}

// Returns the runners whose bibs are in the batch, as a range.
pub fn runners_in(entries: Entries, batch: Size) -> (Size, Size) {
  (entries.count_below(batch * batch_size), entries.count_below((batch + 1) * batch_size))
}

pub data Read { key: Int, line: Size }

// A line that gave no key.
pub data BadLine { line: Size, verdict: Verdict }

type LineBits = Int where 0 <= it <= 25
type Width = Int where 4 <= it <= 8

// A record has a read's time after `earliest`, its bib's place in the batch, and its line's place
// in the piece, in as few bytes as this piece needs. Each batch's records are in the log's order.
pub type Parcel {
  log: LogNumber,
  records: List<u8>,
  starts: List<u32>,  // the number of records before each batch, and then of all of them
  earliest: clock.Time,
  line_bits: LineBits,
  width: Width,
  first_line: Size = 0,
  pub readonly line_count: Size,
  pub readonly unknown_bibs: List<Read>,
  pub readonly bad_lines: List<BadLine>,
}

// Takes what `logs.parse` gave for a piece. Its lines count from 0 until they're numbered.
pub simd fn pack(keys: [Int], log: LogNumber, entries: Entries) -> Parcel {
  var starts = List.filled(batch_count(entries) + 1, u32(0))
  var unknown_bibs = List<Read>(), bad_lines = List<BadLine>(), gaps = List<Size>()
  for line, found in keys {
    bib = key.bib_of(found)
    if found >= 0 and entries.has(bib) {
      starts[(bib >> batch_bits) + 1] += 1
    } else {
      gaps.push(line)
      if found >= 0 { unknown_bibs.push(Read { key: found, line }) }
      if logs.problem(found) is some(verdict) { bad_lines.push(BadLine { line, verdict }) }
    }
  }

  for batch in 1..starts.size { starts[batch] += starts[batch - 1] }

  // A negative code is never the highest as it is, nor the lowest without its sign.
  var lowest = Int.max_value(), highest = 0
  for found in keys {
    lowest = min(lowest, found & Int.max_value())
    highest = max(highest, found)
  }

  earliest = key.time_of(min(lowest, highest))
  line_bits = u64(keys.size).bit_width()
  bits = u64(key.time_of(highest) - earliest).bit_width() + batch_bits + line_bits
  width = max(bits.ceil_div(8), 4)

  // The last record is loaded as a whole word too.
  var records = List.filled((keys.size - gaps.size) * width + 8, u8(0))
  var next = copy starts
  var from = 0
  gaps.push(keys.size)
  for gap in gaps {
    scatter(keys[..gap], from, earliest, line_bits, width, edit next, edit records)
    from = gap + 1
  }

  Parcel {
    log,
    records,
    starts,
    earliest,
    line_bits,
    width,
    line_count: keys.size,
    unknown_bibs,
    bad_lines,
  }
}

simd fn scatter(
  keys: [Int],
  from: Size,
  earliest: clock.Time,
  line_bits: LineBits,
  width: Width,
  edit next: [u32],
  edit records: [u8],
) {
  for line in from..keys.size {
    bib = key.bib_of(keys[line])
    delay = u64(u32(key.time_of(keys[line]) - earliest))
    record = (((delay << batch_bits) | u64(bib % batch_size)) <<% line_bits) | u64(line)
    edit slot = next[bib >> batch_bits]
    edit bytes = records[Int(slot) * width..][..width]
    bytes.store_le32(0, u32.wrap(record))
    bytes.store_le32(width - 4, u32.wrap(record >> (8 * (width - 4))))
    slot += 1
  }
}

// Numbers the lines, once it's known how many the log has before this piece.
pub fn Parcel.number_from(edit self, first_line: Size) {
  @first_line += first_line
  for edit read in @unknown_bibs { read.line += first_line }
  for edit bad in @bad_lines { bad.line += first_line }
}

pub inline fn Parcel.count(self, batch: Size) -> Size { @starts[batch + 1] - @starts[batch] }

pub inline fn Parcel.prefetch(self, batch: Size) {
  for at in Int(@starts[batch]) * @width..Int(@starts[batch + 1]) * @width + 64 by 64 {
    @records.prefetch(at)
  }
}

// Fills `keys`, and `lines` unless it's empty. They're as long as the batch's count.
pub inline fn Parcel.unpack(self, batch: Size, edit keys: [Int], edit lines: [Size]) {
  records = @records[Int(@starts[batch]) * @width..]
  base = u64(key.pack(@earliest, batch * batch_size, @log))
  unpack_keys(records, @width, @line_bits, base, edit keys)
  (first_line, line_mask) = (@first_line, (1 << @line_bits) - 1)
  for i in 0..lines.size {
    lines[i] = first_line + (Int(records.load_le32(i * @width)) & line_mask)
  }
}

inline fn unpack_keys(
  records: [u8],
  width: Width,
  line_bits: LineBits,
  base: u64,
  edit keys: [Int],
) {
  require keys.size * width + 4 <= records.size

  (unused, time_at) = (64 - 8 * width, line_bits + batch_bits)
  for i in 0..keys.size {
    record = (records.load_le64(i * width) <<% unused) >> unused
    bib = (record >> line_bits) % batch_size
    keys[i] = Int.wrap(base +% ((record >> time_at) <<% key.time_shift) +% (bib << key.bib_shift))
  }
}
