// Finds the copies of logs that would undo a `clock`, since the earlier of two reads is used.
import ./reads { Log, LogFile }

const block_size = 1 << 12

// For each log, returns the first of its checkpoint's others that's moved by a different amount,
// though one of the two is a copy. A copy has a good line, and the other begins with all its bytes.
pub fn moved_apart(files: [LogFile], logs: [Log]) -> List<Size?> {
  require files.size == logs.size

  var firsts = List<Size?>.filled(logs.size, none)

  // A group's logs have the same bytes before its offset. Most part ways in their first block.
  numbers = List.filled_by(logs.size, number => Size(number))
  var groups = numbers.group_by(number => logs[number].checkpoint).values().map(all => (0, all))
  while groups.pop() is some((from, group)) {
    if group.all(number => logs[number].shift == logs[group[0]].shift) { continue }
    blocks = group.map(number => files[number].source.read_bytes(from, block_size))
    var longer = Map<List<u8>, List<Size>>()
    for i, own in group {
      if blocks[i].size == block_size {
        longer.get_or_insert(blocks[i], []).push(own)
      } else if logs[own].has_good_line() {
        for j, other in group {
          if logs[other].shift != logs[own].shift and blocks[j].starts_with(blocks[i]) {
            firsts[own] = min(firsts[own] else other, other)
            firsts[other] = min(firsts[other] else own, own)
          }
        }
      }
    }

    for alike in longer.values() { groups.push((from + block_size, alike)) }
  }

  firsts
}
