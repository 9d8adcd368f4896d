// Reads the logs' files, on all cores, and reads again any that change meanwhile.
import ./copies { Candidate }
import ./entries { Entries }
import ./key { LogNumber }
import ./logs
import ./parcel
import ./reads { Log, Reads }
import ./repair { Repairs }
import ./source { Piece, Source }
import ./spread

pub data LogFile { name: Text, checkpoint: Size, source: Source }
pub type LogFiles = List<LogFile> where it.size <= key.max_logs

// A piece has no more lines than bytes.
pub type PieceSize = Int where 1 <= it <= parcel.max_lines

// A log was found shorter than it had been, so what's left of it may not be all that was read.
pub data Shrunk { log: Text }

// The logs are numbered as their files were given. `moved_apart` has all that `copies.moved_apart`
// found.
pub data Loaded { reads: Reads, moved_apart: Map<Size, Size> }

pub fn load(
  take files: LogFiles,
  entries: Entries,
  repairs: Repairs = Repairs {},
  piece_size: PieceSize = 1 << 20,
) -> Loaded {
  var all = parse_files(files, 0, entries, repairs, piece_size), moved_apart = Map<Size, Size>()
  for _, group in take by_checkpoint(files) {
    for number, other in settle(group, edit all, entries, repairs, piece_size) {
      moved_apart[number] = other
    }
  }

  Loaded { reads: Reads.new(all), moved_apart }
}

// One checkpoint's files, and the number of each one's log.
data Group { numbers: List<Size> = [], files: List<LogFile> = [] }

fn by_checkpoint(take files: LogFiles) -> Map<Size, Group> {
  var groups = Map<Size, Group>()
  for number, file in take files {
    edit group = groups.get_or_insert(file.checkpoint, Group {})
    group.numbers.push(number)
    group.files.push(file)
  }

  groups
}

// Brings one checkpoint's logs up to date with their files, and returns those that are moved apart
// from a copy. It takes the files, so that only one checkpoint's changed ones are held at a time.
fn settle(
  take group: Group,
  edit all: [Log],
  entries: Entries,
  repairs: Repairs,
  piece_size: PieceSize,
) -> Map<Size, Size> {
  // Comparing the logs reads them too, so it's only good if none has changed by the end. A file is
  // replaced at most once.
  loop {
    moved_apart = copies.moved_apart(candidates(group, all))
    changed = replace_changed(edit group.files)
    if changed.is_empty() { return moved_apart }
    for i in changed {
      number = group.numbers[i]
      all[number] =
        parse_files(group.files[i..i + 1], number, entries, repairs, piece_size).remove(0)
    }
  }
}

fn candidates(group: Group, all: [Log]) -> List<Candidate> {
  var found = List<Candidate>()
  for i, number in group.numbers {
    found.push(Candidate {
      number,
      source: group.files[i].source,
      shift: all[number].shift,
      has_good_line: all[number].has_good_line(),
    })
  }

  found
}

// Reads each file that has changed into memory, and returns their indexes.
fn replace_changed(edit files: [LogFile]) -> List<Size> {
  var changed = List<Size>()
  for i, edit file in files {
    match file.source.recheck() {
      :unchanged => {}
      :shrunk(_) => fail Shrunk { log: file.name }
      :changed(bytes) => {
        file.source = :in_memory(bytes)
        changed.push(i)
      }
    }
  }

  changed
}

// A piece is read a little at a time, so that its text doesn't push its keys out of the cache.
const bytes_per_read = 1 << 17

data Scratch { piece: Piece = Piece.new(), keys: List<Int> = [] }

// The files' numbers begin at `first_log`.
fn parse_files(
  files: [LogFile],
  first_log: LogNumber,
  entries: Entries,
  repairs: Repairs,
  piece_size: PieceSize,
) -> List<Log> {
  var all = files.map(file => Log {
    name: file.name,
    checkpoint: file.checkpoint,
    shift: repairs.shift_of(file.name),
  })

  var jobs = List<(Size, Size)>()
  for i, file in files {
    for from in 0..file.source.size() by piece_size { jobs.push((i, from)) }
  }

  parsed = spread.map(jobs.size, Scratch {}, (edit scratch, job) => {
    (i, from) = jobs[job]
    scratch.keys.clear()
    end = min(from + piece_size, files[i].source.size())
    for at in from..end by bytes_per_read {
      invariant scratch.keys.size <= min(at, end) - from

      files[i].source.read(at, min(at + bytes_per_read, end), edit scratch.piece)
      logs.parse(scratch.piece, first_log + i, edit scratch.keys)
    }

    changes = repair.apply(edit scratch.keys, first_log + i, all[i].shift, repairs.wearers)
    (parcel.pack(scratch.keys, first_log + i, entries), changes)
  })

  var next_line = List.filled(files.size, 1)
  for job, (each, changes) in take parsed {
    i = jobs[job].0
    var numbered = each
    numbered.number_from(next_line[i])
    all[i].changes.out_of_range += changes.out_of_range
    for (line, chip) in changes.chips { all[i].changes.chips.push((next_line[i] + line, chip)) }
    next_line[i] += numbered.line_count
    all[i].parcels.push(numbered)
  }

  all
}
