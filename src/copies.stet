// Finds the copies of logs that would undo a `clock`, since the earlier of two reads is used.
import ./clock { Shift }
import ./source { Source }

// A log that may be a copy, or have one.
pub data Candidate { number: Size, source: read Source, shift: Shift, has_good_line: Bool }

const block_size = 1 << 12

// Takes one checkpoint's logs. For each one's number, finds the first other that's moved by a
// different amount, though one of the two is a copy. A copy has a good line, and the other log
// begins with all of its bytes.
pub fn moved_apart(logs: [Candidate]) -> Map<Size, Size> {
  var firsts = Map<Size, Size>()

  // A group's logs have the same bytes before its offset. Most part ways in their first block.
  var groups: List<(Size, List<Candidate>)> = [(0, logs.list())]
  while groups.pop() is some((from, group)) {
    if group.all(log => log.shift == group[0].shift) { continue }
    blocks = group.map(log => log.source.read_bytes(from, block_size))
    var longer = Map<List<u8>, List<Candidate>>()
    for i, own in group {
      if blocks[i].size == block_size {
        longer.get_or_insert(blocks[i], []).push(own)
      } else if own.has_good_line {
        for j, other in group {
          if other.shift != own.shift and blocks[j].starts_with(blocks[i]) {
            firsts[own.number] = min(firsts.get(own.number) else other.number, other.number)
            firsts[other.number] = min(firsts.get(other.number) else own.number, own.number)
          }
        }
      }
    }

    for alike in longer.values() { groups.push((from + block_size, alike)) }
  }

  firsts
}
