// A file that's read in pieces of whole lines, so that the cores can share it and none holds it
// all.
must only panic explicitly

import io
import ./watch { Watched }

// A pipe, or a file that's being written, has to be read in one go.
pub type Source = on_disk(Watched) | in_memory(List<u8>)

pub fn open(path: Path) -> Source {
  if watch.begin(path) is some(file) {
    :on_disk(file)
  } else {
    :in_memory(io.read(path))  // This also reports whatever kept `begin` from looking.
  }
}

pub fn Source.size(self) -> Size {
  match self {
    :on_disk(file) => file.first_size()
    :in_memory(bytes) => bytes.size
  }
}

// The pieces of a file that has changed may not fit together, so those cases have all that it holds
// now, to be read in their place. `shrunk` means that it was also seen to lose bytes.
pub type Recheck = unchanged | changed(List<u8>) | shrunk(List<u8>)

// Says what has become of the file since it was opened, and so whether the pieces so far are good.
pub fn Source.recheck(self) -> Recheck {
  :on_disk(file) = self else return :unchanged

  // A file that says that it's empty may just not give its size.
  if @size() > 0 and not file.has_changed() { return :unchanged }
  bytes = file.read_whole()
  if file.has_shrunk() { return :shrunk(bytes) }
  if @size() == 0 and bytes.is_empty() { :unchanged } else { :changed(bytes) }
}

pub fn Source.read_whole(take self) -> List<u8> {
  match take self {
    :on_disk(file) => file.read_whole()
    :in_memory(bytes) => bytes
  }
}

// A piece's lines are `bytes[start..end]`. At least `margin` bytes of no meaning come after them,
// so that they can be scanned in whole vectors.
pub type Piece { pub readonly bytes: List<u8>, pub readonly start: Size, pub readonly end: Size }
  claim @start <= @end and @end + margin <= @bytes.size

pub const margin = 64

pub fn Piece.new() -> Piece {
  Piece { bytes: List.filled(margin, u8(0)), start: 0, end: 0 }
}

pub fn Piece.lines(self) -> [u8] { @bytes[@start..@end] }

// Says that each line begins in the first `size` bytes.
pub spec fn Piece.has_lines_within(self, size: Int) -> Bool {
  every at in @start + size..@end { @bytes.get(at - 1) != '\n' }
}

// Reads the lines that begin at the offsets `from..to`, without any byte-order mark.
pub fn Source.read(self, from: Size, to: Int, edit piece: Piece) {
  require from < to <= 1 << 62, from <= @size()

  // However the file changes, the lines are no more than the offsets.
  claim if succeeds { piece.has_lines_within(to - from) }

  // The byte before tells whether a line begins at `from`.
  first = max(from - 1, 0)
  var filled = @read_more(first, 0, to - first + 256, edit piece.bytes)
  last = min(to - first, filled)
  var start = if from == 0 { 0 } else { min(piece.bytes[..last].find_or_end('\n') + 1, last) }
  var end = last
  if start < last {
    end -= 1
    loop {
      invariant every at in last - 1..end { piece.bytes[at] != '\n' }

      end += piece.bytes[end..filled].find_or_end('\n')
      if end < filled {
        end += 1
        break
      }

      filled = @read_more(first, filled, filled, edit piece.bytes)
      if filled == end { break }
    }
  }

  if from == 0 and piece.bytes[..end].starts_with("\u{feff}") { start = 3 }
  (piece.start, piece.end) = (start, end)
}

// Returns up to `count` bytes from the offset `from`, just as they are.
pub fn Source.read_bytes(self, from: Size, count: Size) -> List<u8> {
  require from <= @size()

  var bytes = List<u8>()
  filled = @read_more(from, 0, count, edit bytes)
  bytes.truncate(filled)
  bytes
}

// `buffer[..filled]` has the bytes from the offset `first`. Adds up to `more`, and returns the
// total.
fn Source.read_more(self, first: Size, filled: Size, more: Int, edit buffer: List<u8>) -> Size {
  require first + filled <= @size(), more >= 0

  claim buffer.size >= old buffer.size
  claim every at in 0..min(filled, old buffer.size) { buffer[at] == (old buffer)[at] }
  claim if succeeds {
    filled <= result <= @size() - first and result + margin <= buffer.size
  }

  at = first + filled
  wanted = min(more, @size() - at)
  buffer.grow_to(filled + wanted + margin, 0)
  edit room = buffer[filled..filled + wanted]
  match self {
    :on_disk(file) => filled + file.read_at(at, edit room)
    :in_memory(bytes) => {
      room.copy_from(bytes[at..at + wanted])
      filled + wanted
    }
  }
}
