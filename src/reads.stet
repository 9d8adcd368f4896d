// Holds every log's reads. For each batch, merges them into one stream and deals it out to the
// runners.
import ./entries { Entries }
import ./key { LogNumber }
import ./logs
import ./merge
import ./parcel { Parcel, Read, batch_size }
import ./source { Piece, Source }
import ./spread

pub data LogFile { name: Text, checkpoint: Size, source: Source }
pub type LogFiles = List<LogFile> where it.size <= key.max_logs

pub data Log { name: Text, checkpoint: Size, parcels: List<Parcel> }

// `unknown_bibs` is in order of time.
pub type Reads { pub readonly logs: List<Log>, pub readonly unknown_bibs: List<Read> }

pub fn Reads.empty() -> Reads { Reads { logs: [], unknown_bibs: [] } }

pub fn Reads.log_of(self, read: Read) -> read Log { @logs[key.log_of(read.key)] }

// A piece has no more lines than bytes.
pub type PieceSize = Int where 1 <= it <= parcel.max_lines

pub fn load(files: LogFiles, entries: Entries, piece_size: PieceSize = 1 << 20) -> Reads {
  var all = List<Log>()
  for number, parcels in take parse_files(files, 0, entries, piece_size) {
    file = files[number]
    var log = Log { name: file.name, checkpoint: file.checkpoint, parcels }
    if file.source.replacement() is some(source) {
      log.parcels = parse_files([LogFile { ..file, source }], number, entries, piece_size).remove(0)
    }

    all.push(log)
  }

  Reads { unknown_bibs: merge_unknown_bibs(all), logs: all }
}

// A piece is read a little at a time, so that its text doesn't push its keys out of the cache.
const bytes_per_read = 1 << 17

data Scratch { piece: Piece = Piece.new(), keys: List<Int> = [] }

// Returns each file's parcels. The files' numbers begin at `first_log`.
fn parse_files(
  files: [LogFile],
  first_log: LogNumber,
  entries: Entries,
  piece_size: PieceSize,
) -> List<List<Parcel>> {
  var jobs = List<(Size, Size)>()
  for i, file in files {
    for from in 0..file.source.size() by piece_size { jobs.push((i, from)) }
  }

  parsed = spread.map(jobs.size, Scratch {}, (edit scratch, job) => {
    (i, from) = jobs[job]
    scratch.keys.clear()
    end = min(from + piece_size, files[i].source.size())
    for at in from..end by bytes_per_read {
      invariant every found in scratch.keys { logs.is_code(found, first_log + i) }

      files[i].source.read(at, min(at + bytes_per_read, end), edit scratch.piece)
      logs.parse(scratch.piece, first_log + i, edit scratch.keys)
    }

    parcel.pack(scratch.keys, first_log + i, entries)
  })

  var by_file = List.filled(files.size, List<Parcel>()), next_line = List.filled(files.size, 1)
  for job, each in take parsed {
    i = jobs[job].0
    var numbered = each
    numbered.number_from(next_line[i])
    next_line[i] += numbered.line_count
    by_file[i].push(numbered)
  }

  by_file
}

fn merge_unknown_bibs(all: [Log]) -> List<Read> {
  var streams = List<List<Int>>(), lines = List<Size>(), next_line = List<Size>()
  for log in all {
    var keys = List<Int>()
    next_line.push(lines.size)
    for each in log.parcels {
      for read in each.unknown_bibs {
        keys.push(read.key)
        lines.push(read.line)
      }
    }

    sort_together(edit keys, edit lines[lines.size - keys.size..])
    streams.push(keys)
  }

  var out = List<Read>()
  for packed in merge.merge_all(streams) {
    edit next = next_line[key.log_of(packed)]
    out.push(Read { key: packed, line: lines[next] })
    next += 1
  }

  out
}

// One batch's reads, with a bucket for each bib, which is in order of time. Dealing another batch
// reuses the memory.
pub type Hand {
  pub readonly keys: List<Int> = [],
  pub readonly lines: List<Size> = [],
  bounds: List<Int> = [],
  lines_by_log: List<Size> = [],
}

pub fn Hand.new() -> Hand { Hand {} }

// Where the bib's bucket begins in `keys` and `lines`.
pub inline fn Hand.first_of(self, bib: Size) -> Size { @bounds[bib % batch_size] }

pub inline fn Hand.keys_of(self, bib: Size) -> [Int] {
  @keys[@first_of(bib)..@bounds[bib % batch_size + 1]]
}

// This needs a hand that was dealt with its lines.
pub fn Hand.of(self, bib: Size) -> List<Read> {
  keys = @keys_of(bib)
  List.filled_by(keys.size, i => Read { key: keys[i], line: @lines[@first_of(bib) + i] })
}

pub fn Reads.deal(self, batch: Size, edit hand: Hand, with_lines: Bool = true) {
  var streams = List<List<Int>>(), next_line = List<Int>(), total: Size = 0
  for log in @logs {
    count = log.parcels.sum(each => each.count(batch))
    next_line.push(total)
    if count == 0 { continue }
    (from, to) = if with_lines { (total, total + count) } else { (0, 0) }
    hand.lines_by_log.grow_to(to, 0)
    streams.push(stream_of(log, batch, count, edit hand.lines_by_log[from..to]))
    total += count
  }

  merged = merge.merge_all(streams)
  hand.keys.grow_to(total, 0)
  hand.bounds.clear()
  hand.bounds.grow_to(batch_size + 2, 0)
  find_buckets(merged, edit hand.bounds)
  if with_lines {
    hand.lines.grow_to(total, 0)
    deal_with_lines(
      merged,
      hand.lines_by_log,
      edit next_line,
      edit hand.bounds,
      edit hand.keys,
      edit hand.lines,
    )
  } else {
    hand.lines.clear()
    deal_keys(merged, edit hand.bounds, edit hand.keys)
  }
}

// Returns the log's sorted keys for the batch, and fills `lines`, unless it's empty, with the line
// that each came from.
simd fn stream_of(log: Log, batch: Size, count: Size, edit lines: [Size]) -> List<Int> {
  claim result.is_sorted()

  var keys = merge.with_room(count), at: Size = 0
  keys.grow_by(count, 0)
  for i, each in log.parcels {
    invariant keys.size == count

    if log.parcels.get(i + 4) is some(later) { later.prefetch(batch) }
    end = at + each.count(batch)
    each.unpack(batch, edit keys[at..end], edit lines[min(at, lines.size)..min(end, lines.size)])
    at = end
  }

  sort_together(edit keys, edit lines)
  keys
}

// A reader with several antennas writes a little out of order, and any reader may write two reads
// from one millisecond with the higher bib first. An insertion sort mends that, and gives way to a
// general one if the keys have to move further. `lines` may be empty.
fn sort_together(edit keys: [Int], edit lines: [Size]) {
  require keys.size == lines.size or lines.is_empty()

  claim keys.is_sorted() and is_permutation(keys, old keys)

  var moves_left = 8 * keys.size
  for i in 1..keys.size {
    invariant is_permutation(keys, old keys) and moves_left >= 0
    invariant every k in 1..i { keys[k - 1] <= keys[k] }

    if keys[i - 1] <= keys[i] { continue }
    var at = i
    while at > 0 and keys[at - 1] > keys[at] {
      invariant is_permutation(keys, old keys)
      invariant every k in 1..=i { k == at or keys[k - 1] <= keys[k] }
      invariant if 0 < at < i { keys[at - 1] <= keys[at + 1] }

      keys.swap(at - 1, at)
      if not lines.is_empty() { lines.swap(at - 1, at) }
      at -= 1
    }

    moves_left -= i - at
    if moves_left < 0 { break }
  }

  if moves_left >= 0 { return }
  if lines.is_empty() { return keys.sort() }
  var pairs = List.filled_by(keys.size, i => (keys[i], lines[i]))
  spec before = keys
  spec unsorted = pairs
  prove pairs.map(pair => pair.0) == keys
  pairs.sort_by_int(pair => pair.0)
  proof permutation_map(pairs, unsorted, pair => pair.0)
  for i, pair in pairs { (keys[i], lines[i]) = pair }
  prove pairs.map(pair => pair.0) == keys
}

// Dealing is a counting sort, which keeps each bucket in the merged stream's order. This puts each
// bucket's start where its end belongs, and dealing moves it up to there.
fn find_buckets(merged: [Int], edit bounds: [Int]) {
  require bounds.size == batch_size + 2

  for packed in merged { bounds[key.bib_of(packed) % batch_size + 2] += 1 }
  for bucket in 1..bounds.size { bounds[bucket] += bounds[bucket - 1] }
}

inline fn take_slot(packed: Int, edit bounds: [Int]) -> Int {
  edit slot = bounds[key.bib_of(packed) % batch_size + 1]
  slot += 1
  slot - 1
}

fn deal_keys(merged: [Int], edit bounds: [Int], edit keys: [Int]) {
  require bounds.size == batch_size + 2

  for packed in merged { keys[take_slot(packed, edit bounds)] = packed }
}

// A log's keys come out of the merge in the order that they went in, so its line numbers needn't
// pass through the network.
fn deal_with_lines(
  merged: [Int],
  lines_by_log: [Size],
  edit next_line: [Int],
  edit bounds: [Int],
  edit keys: [Int],
  edit lines: [Size],
) {
  require bounds.size == batch_size + 2

  for packed in merged {
    slot = take_slot(packed, edit bounds)
    edit next = next_line[key.log_of(packed)]
    keys[slot] = packed
    lines[slot] = lines_by_log[next]
    next += 1
  }
}
