// Keeps track of what the cores have seen of the files that they read.
must only panic explicitly

import file_details
import io
import system { FileTime }
import unix { Metadata }

// `cp -p` puts `modified` back, but nothing can do that to `changed`.
data Version { size: Size, modified: FileTime, changed: FileTime, device: Int, inode: Int }

fn Version.new(details: Metadata) -> Version {
  Version {
    size: Size.of(details.size) else panic("no file has 64 petabytes"),
    modified: details.modified,
    changed: details.changed,
    device: details.device,
    inode: details.inode,
  }
}

// `longest` is the most bytes that the file has been found to have.
data History { longest: Size, has_changed: Bool = false, has_shrunk: Bool = false }

type Histories { all: List<History> = [] }

fn Histories.add(edit self, size: Size) -> Size {
  @all.push(History { longest: size })
  @all.size - 1
}

fn Histories.of(self, file: Size) -> History { @all.get(file) else panic("it was added") }

// `earlier` is what `longest` was before the caller looked. By now another core may have found a
// growing file longer than this one did.
fn Histories.note(edit self, file: Size, earlier: Size, size: Size, has_changed: Bool) {
  edit history = @all.get(file) else panic("it was added")
  history.longest = max(history.longest, size)
  if has_changed { history.has_changed = true }
  if size < earlier { history.has_shrunk = true }
}

locked port Seen = Histories { add, of, note }

default Seen = Histories {}

// A regular file. It's opened afresh for each read, since there may be too many to keep open.
pub type Watched { path: Path, first: Version, number: Size }

// Returns none for anything but a regular file.
pub fn begin(path: Path) -> Watched? {
  details = try (file_details.metadata(path, follow: true) catch _ { none })
  if details.kind is not :file { return none }
  _ = io.open(path)
  first = Version(details)
  Watched { path, first, number: Seen.add(first.size) }
}

pub fn Watched.first_size(self) -> Size { @first.size }

// Says whether it was ever found shorter than it had been.
pub fn Watched.has_shrunk(self) -> Bool { Seen.of(@number).has_shrunk }

// Takes another look, and says whether this one or any before it found a change.
pub fn Watched.has_changed(self) -> Bool {
  _ = @look()
  Seen.of(@number).has_changed
}

// The name may be another file's for a while, so it's the one that was opened that's looked at.
fn Watched.look(self) -> (io.File, Version) {
  earlier = Seen.of(@number).longest
  file = io.open(@path)
  now = Version(file_details.metadata_of(file))
  Seen.note(@number, earlier, now.size, has_changed: now != @first)
  (file, now)
}

// Reads some of the bytes that it first had, and returns how many were there.
pub fn Watched.read_at(self, at: Size, edit into: [u8]) -> Size {
  require at + into.size <= @first_size()

  claim if succeeds { result <= into.size }

  count = @look().0.read_at(at, edit into)
  if count < into.size {
    Seen.note(@number, @first.size, at + count, has_changed: true)
  }

  count
}

const most_tries = 5

// Returns all that it held at some moment from now on. `io.read` would miss a `cp -p`, and wouldn't
// say that the file had shrunk.
pub fn Watched.read_whole(self) -> List<u8> {
  var bytes = List<u8>(), previous = List<u8>()
  for attempt in 1..=most_tries {
    (file, before) = @look()
    bytes.clear()
    bytes.reserve(before.size)
    while file.read_more(bytes.size, edit bytes) {}
    (_, after) = @look()
    if after == before and (bytes.size == before.size or before.size == 0) { return bytes }

    // It had these three sizes in turn.
    Seen.note(@number, before.size, bytes.size, has_changed: true)
    Seen.note(@number, bytes.size, after.size, has_changed: true)

    // A log that's being added to may never be still.
    if attempt == most_tries and bytes.starts_with(previous) { return previous }
    swap(edit bytes, edit previous)
  }

  fail io.error(@path, :changed)
}
