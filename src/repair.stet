// Corrects the keys that a log gave, before anything else sees them.
must only panic explicitly

import ./clock { Shift, Time }
import ./key { LogNumber }
import ./logs

// `shifts` has what to add to a log's times, by its name.
pub data Repairs { shifts: Map<Text, Shift> = Map() }

pub fn Repairs.shift_of(self, log: Str) -> Shift { @shifts.get(log) else 0 }

// What can't be told from the corrected keys. `out_of_range` counts the reads that became
// unreadable.
pub data Changes { out_of_range: Size = 0 }

// Takes what `logs.parse` gave for a piece.
pub fn apply(edit keys: [Int], log: LogNumber, shift: Shift) -> Changes {
  proved require every found in keys { logs.is_code(found, log) }

  claim every found in keys { logs.is_code(found, log) }
  claim every line, logged in old keys { is_corrected(keys[line], logged, shift) }

  var changes = Changes {}
  if shift == 0 { return changes }
  for edit found in keys {
    if found < 0 { continue }
    if Time.of(key.time_of(found) + shift) is some(time) {
      found = key.pack(time, key.bib_of(found), log)
    } else {
      found = logs.unreadable
      changes.out_of_range += 1
    }
  }

  changes
}

// A read gets its right time, or is unreadable if that's off the clock. No other line changes.
spec fn is_corrected(found: Int, logged: Int, shift: Shift) -> Bool {
  if logged < 0 { return found == logged }
  time = key.time_of(logged) + shift
  if not (0 <= time < 48 * 3_600_000) { return logs.problem(found) == :unreadable }
  found >= 0 and key.time_of(found) == time and key.bib_of(found) == key.bib_of(logged)
}
