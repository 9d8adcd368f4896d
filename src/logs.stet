// Turns a checkpoint's log into a sorted stream of keys.
must only panic explicitly

import ./clock
import ./key { LogNumber }
import ./verdict { Verdict }

// A line that gave no key.
pub data BadLine { line: Size, verdict: Verdict }

// `keys` is sorted, and `lines` has the number of the line that each came from.
pub data Stream { keys: List<Int>, lines: List<Size>, bad_lines: List<BadLine> }

// Each line is TIME,BIB. Only a blank line or a comment isn't counted as a read.
pub fn parse(bytes: [u8], log: LogNumber) -> Stream {
  var keys = List<Int>(), lines = List<Size>(), bad_lines = List<BadLine>()
  var rest = bytes.strip_prefix("\u{feff}") else bytes, line: Size = 0
  while not rest.is_empty() {
    line += 1
    (whole_line, after) = rest.cut('\n')
    rest = after else []
    text = whole_line.trim()
    if text.is_empty() or text[0] == '#' { continue }

    // If a reader died while writing bib 1042, what's left would be a read for bib 10.
    if after is none {
      bad_lines.push(BadLine { line, verdict: :cut_off })
    } else if parse_read(text, log) is some(read) {
      keys.push(read)
      lines.push(line)
    } else {
      bad_lines.push(BadLine { line, verdict: :unreadable })
    }
  }

  if not keys.is_sorted() { (keys, lines) = sort_together(keys, lines) }
  Stream { keys, lines, bad_lines }
}

inline fn parse_read(text: [u8], log: LogNumber) -> Int? {
  (time, some(bib)) = text.cut(',') else return none
  key.pack(try clock.parse(time.trim_end()), try key.parse_bib(bib.trim_start()), log)
}

// A reader with several antennas writes a little out of order, and any reader may write two reads
// from one millisecond with the higher bib first.
fn sort_together(keys: [Int], lines: [Size]) -> (List<Int>, List<Size>) {
  require keys.size == lines.size

  var pairs = List.filled_by(keys.size, i => (keys[i], lines[i]))
  pairs.sort_by_int(pair => pair.0)
  (pairs.map(pair => pair.0), pairs.map(pair => pair.1))
}
