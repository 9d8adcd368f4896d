// Holds every log's reads. For each batch, merges them into one stream and deals it out to the
// runners.
part proofs/reads

import ./buckets
import ./clock { Shift }
import ./course { Sighting }
import ./key
import ./logs
import ./merge
import ./parcel { Batch, Parcel, Read, batch_of, batch_size }
import ./repair { Changes }

// The parcels hold its corrected reads.
pub data Log {
  name: Text,
  checkpoint: Size,
  shift: Shift,
  parcels: List<Parcel> = [],
  changes: Changes = Changes {},
}

// Says whether any line gave a time and a bib, before its clock was corrected.
pub fn Log.has_good_line(self) -> Bool {
  @changes.out_of_range > 0 or @parcels.any(each => each.has_key)
}

// Says whether it had reads, and correcting its clock left none.
pub fn Log.is_shifted_away(self) -> Bool {
  @changes.out_of_range > 0 and not @parcels.any(each => each.has_key)
}

// Says whether the log seems to be in another format, and not just to have read nobody.
pub fn Log.is_unreadable(self) -> Bool {
  // Only what its lines gave matters, and not where they come or how they fell into pieces.
  claim result
    == ((every each in @parcels {
      every found in each.parsed { found < 0 }
    })
      and any each in @parcels {
        any found in each.parsed { logs.is_garbled(found) }
      })

  not @parcels.any(each => each.has_key) and @parcels.any(each => each.has_garbled_line)
}

// `unknown_bibs` is in order of time.
pub type Reads { pub readonly logs: List<Log>, pub readonly unknown_bibs: List<Read> }
  claim every found: Int {
    parcel.keys_of(@unknown_bibs).count_of(found) == unknown_in(@logs, found)
  }

// How many of the logs' lines gave this key.
pub spec fn Reads.copies_of(self, found: Int) -> Int {
  @logs.sum(log => log.parcels.sum(each => each.parsed.count_of(found)))
}

// Whether any of the checkpoint's logs has a read of the bib at that time.
pub spec fn Reads.saw(self, bib: key.Bib, seen: Sighting) -> Bool {
  any number, log in @logs {
    number < key.max_logs
      and log.checkpoint == seen.checkpoint
      and @copies_of(key.pack(seen.time, bib, number)) > 0
  }
}

pub fn Reads.new(take all: List<Log>) -> Reads {
  Reads { unknown_bibs: merge_unknown_bibs(all), logs: all }
}

pub fn Reads.empty() -> Reads { Reads { logs: [], unknown_bibs: [] } }

pub fn Reads.log_of(self, read: Read) -> read Log { @logs[key.log_of(read.key)] }

// Returns the key that the read's line gave, before it was corrected.
pub fn Reads.as_logged(self, read: Read) -> Int {
  log = @log_of(read)
  chip = log.changes.chip_on(read.line) else key.bib_of(read.key)
  key.pack(key.time_of(read.key) - log.shift, chip, key.log_of(read.key))
}

fn merge_unknown_bibs(all: [Log]) -> List<Read> {
  claim parcel.keys_of(result).is_sorted()
  claim every found: Int {
    parcel.keys_of(result).count_of(found) == unknown_in(all, found)
  }

  var streams = List<List<Int>>(), lines = List<Size>(), next_line = List<Size>()
  for number, log in all {
    invariant every found: Int {
      merge.count_in(streams, found) == unknown_in(all[..number], found)
    }

    next_line.push(lines.size)
    var keys = unknown_keys(log, edit lines)
    sort_together(edit keys, edit lines[lines.size - keys.size..])
    streams.push(keys)
  }

  merged = merge.merge_all(streams)
  var out = List<Read>()
  for i, packed in merged {
    invariant parcel.keys_of(out) == merged[..i]

    edit next = next_line[key.log_of(packed)]
    out.push(Read { key: packed, line: lines[next] })
    next += 1
  }

  out
}

// Also appends the line that each came from.
fn unknown_keys(log: Log, edit lines: List<Size>) -> List<Int> {
  claim every found: Int { result.count_of(found) == unknown_among(log.parcels, found) }

  var keys = List<Int>()
  for each in log.parcels {
    spec before = keys
    for k, read in each.unknown_bibs {
      invariant keys == before + parcel.keys_of(each.unknown_bibs)[..k]

      keys.push(read.key)
      lines.push(read.line)
    }
  }

  keys
}

// One batch's reads, with a bucket for each bib, which is in order of time. Dealing another batch
// reuses the memory.
pub type Hand {
  pub readonly keys: List<Int> = [],
  pub readonly lines: List<Size> = [],
  bounds: List<Int> = [],
  lines_by_log: List<Size> = [],
}
  claim every bib in 0..batch_size { key.are_in_order(bucket_of(@keys, @bounds, bib)) }

// What `keys_of` returns.
pub spec fn Hand.bucket(self, bib: Int) -> [Int] { bucket_of(@keys, @bounds, bib % batch_size) }

// Says that the hand has all of the bib's reads that aren't among the unknown bibs, and no others.
pub spec fn Hand.has_reads_of(self, bib: Int, reads: Reads) -> Bool {
  (every found in @bucket(bib) { key.bib_of(found) == bib }) and every found: Int {
    if found >= 0 and key.bib_of(found) == bib {
      @bucket(bib).count_of(found) + parcel.keys_of(reads.unknown_bibs).count_of(found)
        == reads.copies_of(found)
    }
  }
}

pub fn Hand.new() -> Hand { Hand {} }

// Where the bib's bucket begins in `keys` and `lines`.
pub inline fn Hand.first_of(self, bib: Size) -> Size { @bounds[bib % batch_size] }

pub inline fn Hand.keys_of(self, bib: Size) -> [Int] {
  claim result == @bucket(bib) and key.are_in_order(result)

  @keys[@first_of(bib)..@bounds[bib % batch_size + 1]]
}

// This needs a hand that was dealt with its lines.
pub fn Hand.of(self, bib: Size) -> List<Read> {
  keys = @keys_of(bib)
  List.filled_by(keys.size, i => Read { key: keys[i], line: @lines[@first_of(bib) + i] })
}

pub fn Reads.deal(self, batch: Batch, edit hand: Hand, with_lines: Bool = true) {
  // The batches and the unknown bibs together hold every read, once.
  claim every bib in batch * batch_size..(batch + 1) * batch_size { hand.has_reads_of(bib, self) }

  var next_line = List<Int>()
  merged = @merge_batch(batch, with_lines, edit hand.lines_by_log, edit next_line)
  hand.keys.grow_to(merged.size, 0)
  hand.bounds.clear()
  hand.bounds.grow_to(batch_size + 2, 0)
  find_buckets(merged, edit hand.bounds)
  if with_lines {
    hand.lines.grow_to(merged.size, 0)
    deal_with_lines(
      merged,
      hand.lines_by_log,
      edit next_line,
      edit hand.bounds,
      edit hand.keys,
      edit hand.lines,
    )
  } else {
    hand.lines.clear()
    deal_keys(merged, edit hand.bounds, edit hand.keys)
  }

  prove every number in 0..batch_size {
    key.are_in_order(bucket_of(hand.keys, hand.bounds, number))
  } by {
    dealing_filters(merged, hand.bounds, hand.keys, batch, number)
  }

  prove every bib in batch * batch_size..(batch + 1) * batch_size {
    hand.has_reads_of(bib, self)
  } by {
    dealing_filters(merged, hand.bounds, hand.keys, batch, bib % batch_size)
    reads_are_shared_out(@logs, batch)
  }
}

// Returns the batch's merged stream. `next_line` gets where each log's lines begin.
fn Reads.merge_batch(
  self,
  batch: Batch,
  with_lines: Bool,
  edit lines_by_log: List<Size>,
  edit next_line: List<Int>,
) -> List<Int> {
  claim result.is_sorted()
  claim every found: Int { result.count_of(found) == packed_in(@logs, batch, found) }
  claim every found in result { key.is_key(found) and batch_of(found) == batch }

  var streams = List<List<Int>>(), total: Size = 0
  for number, log in @logs {
    invariant every found: Int {
      merge.count_in(streams, found) == packed_in(@logs[..number], batch, found)
    }

    count = log.count(batch)
    next_line.push(total)
    if count == 0 { continue }
    (from, to) = if with_lines { (total, total + count) } else { (0, 0) }
    lines_by_log.grow_to(to, 0)
    streams.push(stream_of(log, batch, count, edit lines_by_log[from..to]))
    total += count
  }

  merged = merge.merge_all(streams)
  prove every found in merged { key.is_key(found) and batch_of(found) == batch } by {
    packed_keys_are_in_batch(@logs, batch, found)
  }

  merged
}

fn Log.count(self, batch: Batch) -> Size {
  claim result == keys_among(@parcels, batch).size

  var count: Size = 0
  for each in @parcels { count += each.count(batch) }

  count
}

// Returns the log's sorted keys for the batch, and fills `lines`, unless it's empty, with the line
// that each came from.
simd fn stream_of(log: Log, batch: Batch, count: Size, edit lines: [Size]) -> List<Int> {
  proved require count == keys_among(log.parcels, batch).size

  claim result.is_sorted()
  claim every found: Int {
    result.count_of(found) == keys_among(log.parcels, batch).count_of(found)
  }

  var keys = merge.with_room(count), at: Size = 0
  keys.grow_by(count, 0)
  for i, each in log.parcels {
    invariant keys.size == count
      and at <= count
      and keys[..at] == keys_among(log.parcels[..i], batch)

    if log.parcels.get(i + 4) is some(later) { later.prefetch(batch) }
    end = at + each.count(batch)
    each.unpack(batch, edit keys[at..end], edit lines[min(at, lines.size)..min(end, lines.size)])
    at = end
  }

  sort_together(edit keys, edit lines)
  keys
}

// A reader with several antennas writes a little out of order, and any reader may write two reads
// from one millisecond with the higher bib first. An insertion sort mends that, and gives way to a
// general one if the keys have to move further. `lines` may be empty.
fn sort_together(edit keys: [Int], edit lines: [Size]) {
  require keys.size == lines.size or lines.is_empty()

  claim keys.is_sorted() and is_permutation(keys, old keys)

  var moves_left = 8 * keys.size
  for i in 1..keys.size {
    invariant is_permutation(keys, old keys) and moves_left >= 0

    // The keys before this one are in order.
    invariant every k in 1..i { keys[k - 1] <= keys[k] }

    if keys[i - 1] <= keys[i] { continue }
    var at = i
    while at > 0 and keys[at - 1] > keys[at] {
      invariant every k in 1..=i { k == at or keys[k - 1] <= keys[k] }
      invariant if 0 < at < i { keys[at - 1] <= keys[at + 1] }

      keys.swap(at - 1, at)
      if not lines.is_empty() { lines.swap(at - 1, at) }
      at -= 1
    }

    moves_left -= i - at
    if moves_left < 0 { break }
  }

  if moves_left >= 0 { return }
  if lines.is_empty() { return keys.sort() }
  var pairs = List.filled_by(keys.size, i => (keys[i], lines[i]))
  spec before = keys
  prove pairs.map(pair => pair.0) == keys
  pairs.sort_by_int(pair => pair.0)
  for i, pair in pairs { (keys[i], lines[i]) = pair }
  prove pairs.map(pair => pair.0) == keys
}

// Dealing is a counting sort, which keeps each bucket in the merged stream's order. This puts each
// bucket's start where its end belongs, and dealing moves it up to there.
fn find_buckets(merged: [Int], edit bounds: [Int]) {
  require bounds.size == batch_size + 2
  proved require every bound in bounds { bound == 0 }

  spec numbers = bucket_numbers(merged)
  claim are_bounds(merged, 0, bounds)

  for i, packed in merged {
    invariant bounds[0] == 0 and bounds[1] == 0
    invariant every k in 2..bounds.size { bounds[k] == buckets.seen(numbers, k - 2, i) }

    bounds[bucket_number(packed) + 2] += 1
  }

  for bucket in 1..bounds.size {
    invariant bounds[0] == 0 and every k in 1..bucket { bounds[k] == buckets.start(numbers, k - 1) }

    bounds[bucket] += bounds[bucket - 1]
  }
}

// Which of its batch's buckets a key goes in.
inline fn bucket_number(packed: Int) -> Size { key.bib_of(packed) % batch_size }

// Deals `merged[at]`, and returns its slot.
inline fn deal_one(merged: [Int], at: Size, edit bounds: [Int], edit keys: [Int]) -> Int {
  proved require is_dealt(merged, at, bounds, keys)

  claim is_dealt(merged, at + 1, bounds, keys)

  packed = merged[at]
  proof buckets.slot_is_free(bucket_numbers(merged), at, batch_size)
  edit next = bounds[bucket_number(packed) + 1]
  slot = next
  next += 1
  keys[slot] = packed
  slot
}

fn deal_keys(merged: [Int], edit bounds: [Int], edit keys: [Int]) {
  require bounds.size == batch_size + 2
  proved require are_bounds(merged, 0, bounds)

  claim is_dealt(merged, merged.size, bounds, keys)

  for at in 0..merged.size { _ = deal_one(merged, at, edit bounds, edit keys) }
}

// A log's keys come out of the merge in the order that they went in, so its line numbers needn't
// pass through the network.
fn deal_with_lines(
  merged: [Int],
  lines_by_log: [Size],
  edit next_line: [Int],
  edit bounds: [Int],
  edit keys: [Int],
  edit lines: [Size],
) {
  require bounds.size == batch_size + 2
  proved require are_bounds(merged, 0, bounds)

  claim is_dealt(merged, merged.size, bounds, keys)

  for at, packed in merged {
    slot = deal_one(merged, at, edit bounds, edit keys)
    edit next = next_line[key.log_of(packed)]
    lines[slot] = lines_by_log[next]
    next += 1
  }
}
