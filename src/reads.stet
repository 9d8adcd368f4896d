// Merges every log into one stream, and deals it out to the runners.
import parallel
import ./course { Sighting }
import ./entries { Entries }
import ./key
import ./logs { BadLine }
import ./merge

pub data LogFile { name: Text, checkpoint: Size, bytes: List<u8> }
pub type LogFiles = List<LogFile> where it.size <= key.max_logs

pub data Log { name: Text, checkpoint: Size, bad_lines: List<BadLine> }
pub data Read { key: Int, line: Size }

// `all` has a bucket for each runner, and then one for unknown bibs. Each is in order of time.
// `bounds` has the start of each bucket, and the end of the last.
pub type Reads { pub readonly logs: List<Log>, all: List<Read>, bounds: List<Size> }

pub fn Reads.of(self, runner: Size) -> [Read] { @all[@bounds[runner]..@bounds[runner + 1]] }
pub fn Reads.of_unknown_bibs(self) -> [Read] { @of(@bounds.size - 2) }

pub fn Reads.log_of(self, read: Read) -> read Log { @logs[key.log_of(read.key)] }

pub fn Reads.sighting(self, read: Read) -> Sighting {
  Sighting { checkpoint: @log_of(read).checkpoint, time: key.time_of(read.key) }
}

pub fn load(files: LogFiles, entries: Entries) -> Reads {
  streams = parallel.filled_by(files.size, number => logs.parse(files[number].bytes, number))
  var logs_read = List<Log>(), keys = List<List<Int>>(), lines = List<List<Size>>()
  for number, stream in take streams {
    file = files[number]
    logs_read.push(Log {
      name: file.name,
      checkpoint: file.checkpoint,
      bad_lines: take stream.bad_lines,
    })

    keys.push(take stream.keys)
    lines.push(take stream.lines)
  }

  (all, bounds) = deal(merge.merge_all(keys), lines, entries)
  Reads { logs: logs_read, all, bounds }
}

// A counting sort, which keeps each bucket in the merged stream's order. A log's keys come out of
// the merge in the order that they went in, so its line numbers needn't pass through the network.
fn deal(merged: [Int], lines: [List<Size>], entries: Entries) -> (List<Read>, List<Size>) {
  var bounds = List<Size>.filled(entries.all.size + 2, 0)
  for packed in merged { bounds[bucket_of(packed, entries) + 1] += 1 }
  for bucket in 1..bounds.size { bounds[bucket] += bounds[bucket - 1] }

  var all = List.filled(merged.size, Read { key: 0, line: 0 })
  var next_slot = copy bounds, next_line = List<Size>.filled(lines.size, 0)
  for packed in merged {
    (bucket, log) = (bucket_of(packed, entries), key.log_of(packed))
    all[next_slot[bucket]] = Read { key: packed, line: lines[log][next_line[log]] }
    next_slot[bucket] += 1
    next_line[log] += 1
  }

  (all, bounds)
}

inline fn bucket_of(packed: Int, entries: Entries) -> Size {
  entries.find(key.bib_of(packed)) else entries.all.size
}
