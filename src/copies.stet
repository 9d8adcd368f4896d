// Finds the copies of logs that would undo a `clock`, since the earlier of two reads is used.
import ./reads { Log, LogFile }

const block_size = 1 << 12

// Takes the numbers of one checkpoint's logs. For each, finds the first other that's moved by a
// different amount, though one of the two is a copy. A copy has a good line, and the other log
// begins with all of its bytes.
pub fn moved_apart(numbers: [Size], files: [LogFile], logs: [Log]) -> Map<Size, Size> {
  var firsts = Map<Size, Size>()

  // A group's logs have the same bytes before its offset. Most part ways in their first block.
  var groups: List<(Size, List<Size>)> = [(0, numbers.list())]
  while groups.pop() is some((from, group)) {
    if group.all(number => logs[number].shift == logs[group[0]].shift) { continue }
    blocks = group.map(number => files[number].source.read_bytes(from, block_size))
    var longer = Map<List<u8>, List<Size>>()
    for i, own in group {
      if blocks[i].size == block_size {
        longer.get_or_insert(blocks[i], []).push(own)
      } else if logs[own].has_good_line() {
        for j, other in group {
          if logs[other].shift != logs[own].shift and blocks[j].starts_with(blocks[i]) {
            firsts[own] = min(firsts.get(own) else other, other)
            firsts[other] = min(firsts.get(other) else own, own)
          }
        }
      }
    }

    for alike in longer.values() { groups.push((from + block_size, alike)) }
  }

  firsts
}
