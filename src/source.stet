// A file that's read in pieces of whole lines, so that the cores can share it and none holds it
// all.
import io

// A pipe can only be read once, and a file that's being written has to be read in one go.
pub type Source = on_disk(path: Path, stat: io.Stat) | in_memory(List<u8>)

pub fn open(path: Path) -> Source {
  stat = io.stat(path) catch _ { none }
  if stat is some(found) and found.kind is :file and found.size > 0 {
    _ = io.open(path)
    :on_disk(path, found)
  } else {
    :in_memory(io.read(path))  // This also reports whatever kept `stat` from looking.
  }
}

pub fn Source.size(self) -> Size {
  match self {
    :on_disk(_, stat) => stat.size
    :in_memory(bytes) => bytes.size
  }
}

// Ask after reading the pieces. If the file has changed since it was opened, they may not fit
// together, so this returns all that it holds now, to be read in their place.
pub fn Source.replacement(self) -> Source? {
  :on_disk(path, stat) = self else return none
  if io.stat(path) == stat { none } else { :in_memory(io.read(path)) }
}

// A piece's lines are `bytes[start..end]`. At least `margin` bytes of no meaning come after them,
// so that they can be scanned in whole vectors.
pub data Piece { bytes: List<u8> = [], start: Size = 0, end: Size = 0 }

pub const margin = 64

pub fn Piece.lines(self) -> [u8] { @bytes[@start..@end] }

// Reads the lines that begin at the offsets `from..to`, without any byte-order mark.
pub fn Source.read(self, from: Size, to: Size, edit piece: Piece) {
  require from < to

  // The byte before tells whether a line begins at `from`.
  first = max(from - 1, 0)
  var filled = @read_more(first, 0, to - first + 256, edit piece.bytes)
  last = min(to - first, filled)
  piece.start = if from == 0 { 0 } else { min(piece.bytes[..last].find_or_end('\n') + 1, last) }
  piece.end = last
  if piece.start == last { return }

  piece.end -= 1
  loop {
    piece.end += piece.bytes[piece.end..filled].find_or_end('\n')
    if piece.end < filled {
      piece.end += 1
      break
    }

    filled = @read_more(first, filled, filled, edit piece.bytes)
    if filled == piece.end { break }
  }

  if from == 0 and piece.lines().starts_with("\u{feff}") { piece.start = 3 }
}

// `buffer[..filled]` has the bytes from the offset `first`. Adds up to `more`, and returns the
// total.
fn Source.read_more(self, first: Size, filled: Size, more: Size, edit buffer: List<u8>) -> Size {
  at = first + filled
  wanted = min(more, @size() - at)
  buffer.grow_to(filled + wanted + margin, 0)
  edit room = buffer[filled..filled + wanted]
  match self {
    :on_disk(path, _) => filled + io.open(path).read_at(at, edit room)
    :in_memory(bytes) => {
      room.copy_from(bytes[at..at + wanted])
      filled + wanted
    }
  }
}
