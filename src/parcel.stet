// The reads from one piece of a log, packed tightly and grouped by batch.
//
// A *batch* is a range of bibs. It's few enough that all of its reads can be merged, dealt out and
// judged without leaving the processor's cache.
part proofs/parcel

must only panic explicitly

import ./buckets
import ./clock
import ./entries { Entries, is_among, runners_below }
import ./key { LogNumber }
import ./logs
import ./verdict { Verdict }

const batch_bits = 11
pub const batch_size = 1 << batch_bits

pub type Batch = Int where 0 <= it <= key.max_bib / batch_size

pub fn batch_count(entries: Entries) -> Size {
  // Every runner is in one of them.
  claim every entry in entries.all { entry.bib() / batch_size < result }
  claim result <= key.max_bib / batch_size + 1

  if entries.all.last() is some(last) { last.bib() / batch_size + 1 } else { 0 }
}

// Returns the runners whose bibs are in the batch, as a range.
pub fn runners_in(entries: Entries, batch: Batch) -> (Size, Size) {
  claim result.0 <= result.1 <= entries.all.size
  claim every runner, entry in entries.all {
    (result.0 <= runner < result.1) == (entry.bib() / batch_size == batch)
  }

  proof runners_below(entries.all, batch * batch_size)
  proof runners_below(entries.all, (batch + 1) * batch_size)
  (entries.count_below(batch * batch_size), entries.count_below((batch + 1) * batch_size))
}

pub data Read { key: Int, line: Size }

// A line that gave no key.
pub data BadLine { line: Size, verdict: Verdict }

type LineBits = Int where 0 <= it <= 25
type Width = Int where 4 <= it <= 8

// A record has a read's time after `earliest`, its bib's offset in the batch, and its line's
// number in the piece, in as few bytes as this piece needs.
data Format { earliest: clock.Time, line_bits: LineBits, width: Width }

// A record has room for the number of any of these.
pub const max_lines = 1 << 24

type LineNumber = Int where 0 <= it <= 1 << 55

// Each batch's records are in the log's order. `parsed` is what was packed.
pub type Parcel {
  log: LogNumber,
  records: List<u8>,
  starts: List<u32>,  // the number of records before each batch, and then of all of them
  format: Format,
  first_line: LineNumber = 0,
  pub readonly line_count: Size,
  pub readonly unknown_bibs: List<Read>,
  pub readonly bad_lines: List<BadLine>,
  pub readonly has_key: Bool,
  pub readonly has_garbled_line: Bool,
  pub readonly parsed: ProofOnly<List<Int>>,
}
  claim are_bounds(@starts, @records, @format.width)
  claim @has_key == any found in @parsed { found >= 0 }
  claim @has_garbled_line == any found in @parsed { logs.is_garbled(found) }

  // A batch has only its own bibs' keys.
  claim every batch: Batch {
    every found in @keys_in(batch) { key.is_key(found) and batch_of(found) == batch }
  }

  // Each read is in its batch or among the unknown bibs, once.
  claim every found: Int {
    found < 0
      or @parsed.count_of(found)
        == @keys_in(batch_of(found)).count_of(found) + keys_of(@unknown_bibs).count_of(found)
  }

pub spec fn batch_of(found: Int) -> Int { key.bib_of(found) / batch_size }
pub spec fn keys_of(reads: [Read]) -> [Int] { reads.map(read => read.key) }

pub spec fn is_entered(found: Int, entries: Entries) -> Bool {
  found >= 0 and is_among(entries.all, key.bib_of(found))
}

// The keys that the batch's records stand for.
pub spec fn Parcel.keys_in(self, batch: Int) -> [Int] {
  stored_keys(@records, @starts, @format, @log, batch)
}

// Takes what `logs.parse` gave for a piece. Its lines count from 0 until they're numbered.
pub simd fn pack(keys: [Int], log: LogNumber, entries: Entries) -> Parcel {
  proved require keys.size <= max_lines
  proved require every found in keys { logs.is_code(found, log) }

  claim result.parsed == keys and result.line_count == keys.size

  // The records lose nothing: a batch gives back exactly its entered bibs' keys.
  claim every batch: Batch {
    result.keys_in(batch)
      == keys.filter(found => is_entered(found, entries) and batch_of(found) == batch)
  }

  // Every other line that counts as a read is listed, under its own number.
  claim are_listed(keys, keys.size, entries, result.unknown_bibs, result.bad_lines)

  spec batches = batches_of(keys, entries)
  var unknown_bibs = List<Read>(), bad_lines = List<BadLine>()
  (starts, skips) = sort_out(keys, entries, edit unknown_bibs, edit bad_lines)
  format = format_for(keys)

  // The last record is loaded as a whole word too.
  var records = List.filled(Int(starts[starts.size - 1]) * format.width + 8, u8(0))
  var next = copy starts, from = 0
  for i, skip in skips {
    invariant from == if i == 0 { 0 } else { skips[i - 1] + 1 }

    // Every line before `from` that gets a record has it, in its batch's next free slot.
    invariant is_scattered(keys, batches, from, format, next, records)

    scatter(keys, from, skip, format, proof_only(batches), edit next, edit records)
    from = skip + 1
  }

  prove are_bounds(starts, records, format.width)

  prove every batch: Int {
    stored_keys(records, starts, format, log, batch)
      == keys.filter(found => is_entered(found, entries) and batch_of(found) == batch)
  } by {
    batch_reads_back(keys, entries, log, format, starts, next, records, batch)
  }

  Parcel {
    log,
    records,
    starts,
    format,
    line_count: keys.size,
    unknown_bibs,
    bad_lines,
    has_key: keys.any(found => found >= 0),
    has_garbled_line: not bad_lines.is_empty() and keys.any(found => logs.is_garbled(found)),
    parsed: proof_only(keys.list()),
  }
}

// Says that the lists have what they should of the first `count` lines.
pub spec fn are_listed(
  keys: [Int],
  count: Int,
  entries: Entries,
  unknown_bibs: [Read],
  bad_lines: [BadLine],
) -> Bool {
  0 <= count <= keys.size
    and keys_of(unknown_bibs)
      == keys[..count].filter(found => found >= 0 and not is_entered(found, entries))
    and bad_lines.size == keys[..count].count(found => found < logs.not_a_read)
    and (every read in unknown_bibs { read.line < count and keys[read.line] == read.key })
    and (every bad in bad_lines {
      bad.line < count and logs.problem(keys[bad.line]) == bad.verdict
    })
    and (every i in 1..unknown_bibs.size { unknown_bibs[i - 1].line < unknown_bibs[i].line })
    and every i in 1..bad_lines.size { bad_lines[i - 1].line < bad_lines[i].line }
}

// Returns where each batch's records will begin, and the *skips*, which are the lines that get no
// record and then the one after the last.
inline fn sort_out(
  keys: [Int],
  entries: Entries,
  edit unknown_bibs: List<Read>,
  edit bad_lines: List<BadLine>,
) -> (List<u32>, List<Size>) {
  proved require keys.size <= max_lines and unknown_bibs.is_empty() and bad_lines.is_empty()
  proved require every found in keys {
    (found < logs.not_a_read) == (logs.problem(found) is not none)
  }

  spec batches = batches_of(keys, entries)
  claim are_starts(batches, result.0)
  claim are_skips(batches, result.1) and result.1.last() == keys.size
  claim are_listed(keys, keys.size, entries, unknown_bibs, bad_lines)

  var starts = List.filled(batch_count(entries) + 1, u32(0)), skips = List<Size>()
  for line, found in keys {
    invariant starts[0] == 0
      and every batch in 1..starts.size { starts[batch] == buckets.seen(batches, batch - 1, line) }
    invariant every earlier in 0..line { batches[earlier] < starts.size - 1 }
    invariant are_skips(batches, skips) and after(skips, skips.size) <= line
    invariant every kept in after(skips, skips.size)..line { batches[kept] >= 0 }
    invariant are_listed(keys, line, entries, unknown_bibs, bad_lines)

    bib = key.bib_of(found)
    if found >= 0 and entries.has(bib) {
      starts[(bib >> batch_bits) + 1] += 1
    } else {
      skips.push(line)
      if found >= 0 { unknown_bibs.push(Read { key: found, line }) }
      if logs.problem(found) is some(verdict) { bad_lines.push(BadLine { line, verdict }) }
    }
  }

  skips.push(keys.size)
  for batch in 1..starts.size {
    invariant every done in 0..batch { starts[done] == buckets.start(batches, done) }
    invariant every later in batch..starts.size {
      starts[later] == buckets.seen(batches, later - 1, keys.size)
    }

    proof buckets.start_counts(batches, batch)
    starts[batch] += starts[batch - 1]
  }

  (starts, skips)
}

inline fn format_for(keys: [Int]) -> Format {
  proved require keys.size <= max_lines and every found in keys { found < 0 or key.is_key(found) }

  claim every line, found in keys { found < 0 or result.has_room_for(found, line) }

  // A negative code is never the highest as it is, nor the lowest without its sign.
  var lowest = Int.max_value(), highest = 0
  for line, found in keys {
    invariant every earlier in keys[..line] { earlier < 0 or lowest <= earlier <= highest }

    lowest = min(lowest, found & Int.max_value())
    highest = max(highest, found)
  }

  earliest = key.time_of(min(lowest, highest))
  line_bits = u64(keys.size).bit_width()
  time_bits = u64(key.time_of(highest) - earliest).bit_width()
  width = max((time_bits + batch_bits + line_bits).ceil_div(8), 4)
  Format { earliest, line_bits, width }
}

// Stores the lines `from..to`, which all have entered bibs.
simd fn scatter(
  keys: [Int],
  from: Size,
  to: Size,
  format: Format,
  batches: ProofOnly<List<Int>>,
  edit next: [u32],
  edit records: [u8],
) {
  proved require from <= to <= keys.size <= max_lines and batches.size == keys.size
  proved require records.size == buckets.start(batches, next.size - 1) * format.width + 8
  proved require every line in from..to {
    0 <= batches[line] < next.size - 1
      and batches[line] == batch_of(keys[line])
      and format.has_room_for(keys[line], line)
  }

  proved require is_scattered(keys, batches, from, format, next, records)

  claim is_scattered(keys, batches, to, format, next, records)

  for line in from..to {
    invariant is_scattered(keys, batches, line, format, next, records)

    proof buckets.slot_is_free(batches, line, next.size - 1)
    proof buckets.start_counts(batches, next.size - 1)
    found = keys[line]
    edit slot = next[key.bib_of(found) >> batch_bits]
    store(edit records, format.width, slot, record_of(found, line, format))
    slot += 1
  }
}

inline fn record_of(found: Int, line: Size, format: Format) -> u64 {
  proved require format.has_room_for(found, line)

  claim result < 1 << (8 * format.width) and stands_for(result, found, line, format)

  delay = u64(u32(key.time_of(found) - format.earliest))
  above_line = (delay << batch_bits) | u64(key.bib_of(found) % batch_size)
  proof line_fits_below(above_line, line, format.line_bits, format.width)
  (above_line <<% format.line_bits) | u64(line)
}

// The two stores overlap, unless the record has eight bytes.
inline fn store(edit records: [u8], width: Width, slot: Size, record: u64) {
  proved require (slot + 1) * width <= records.size and record < 1 << (8 * width)

  claim record_at(records, width, slot) == record
  claim every other: Int {
    other == slot or record_at(records, width, other) == record_at(old records, width, other)
  }

  edit bytes = records[slot * width..][..width]
  bytes.store_le32(0, u32.wrap(record))
  bytes.store_le32(width - 4, u32.wrap(record >> (8 * (width - 4))))
}

// Numbers the lines, once it's known how many the log has before this piece.
pub fn Parcel.number_from(edit self, first_line: Size) {
  spec was = @unknown_bibs
  @first_line = line_after(@first_line, first_line)
  for edit read in @unknown_bibs { read.line = line_after(read.line, first_line) }
  for edit bad in @bad_lines { bad.line = line_after(bad.line, first_line) }
  prove keys_of(@unknown_bibs) == keys_of(was)
}

fn line_after(line: Size, count: Size) -> LineNumber {
  LineNumber.of(line + count) else panic("no log has 30 petabytes")
}

// Returns the batch's records, as a range.
inline fn Parcel.slots(self, batch: Batch) -> (Size, Size) {
  claim batch + 1 < @starts.size and result.0 == @starts[batch] and result.1 == @starts[batch + 1]

  end = @starts.get(batch + 1) else panic("a batch comes from the same entry list")
  (@starts[batch], end)
}

pub inline fn Parcel.count(self, batch: Batch) -> Size {
  claim result == @keys_in(batch).size

  (first, end) = @slots(batch)
  end - first
}

pub inline fn Parcel.prefetch(self, batch: Batch) {
  (first, end) = @slots(batch)
  for at in first * @format.width..end * @format.width + 64 by 64 { @records.prefetch(at) }
}

// Fills `keys`, and `lines` unless it's empty.
pub inline fn Parcel.unpack(self, batch: Batch, edit keys: [Int], edit lines: [Size]) {
  proved require keys.size == @keys_in(batch).size and lines.size <= keys.size

  claim keys == @keys_in(batch)

  (first, _) = @slots(batch)
  width = @format.width
  records = @records[first * width..]
  prove every i in 0..keys.size {
    record_at(records, width, i) == record_at(@records, width, first + i)
  }

  base = key.pack(@format.earliest, batch * batch_size, @log)
  unpack_keys(records, width, @format.line_bits, base, edit keys)
  (first_line, line_mask) = (@first_line, (1 << @format.line_bits) - 1)
  for i in 0..lines.size {
    lines[i] = first_line + (Int(records.load_le32(i * width)) & line_mask)
  }
}

inline fn unpack_keys(
  records: [u8],
  width: Width,
  line_bits: LineBits,
  base: Int,
  edit keys: [Int],
) {
  require keys.size * width + 8 <= records.size

  claim every i, found in keys {
    found == key_from(record_at(records, width, i), line_bits, base)
  }

  for i in 0..keys.size { keys[i] = key_from(load(records, width, i), line_bits, base) }
}

inline fn load(records: [u8], width: Width, slot: Size) -> u64 {
  require slot * width + 8 <= records.size

  claim result == record_at(records, width, slot)

  unused = 64 - 8 * width
  word = records.load_le64(slot * width)
  record = (word <<% unused) >> unused
  prove record < 1 << (8 * width) and every k in 0..width { byte_of(record, k) == byte_of(word, k) }

  record
}

// `base` is the key of the earliest time, the batch's first bib and the log.
inline fn key_from(record: u64, line_bits: LineBits, base: Int) -> Int {
  above_line = record >> line_bits
  (delay, bib) = (above_line >> batch_bits, above_line % batch_size)
  Int.wrap(u64.wrap(base) +% (delay <<% key.time_shift) +% (bib << key.bib_shift))
}
