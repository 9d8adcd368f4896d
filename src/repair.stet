// Corrects the keys that a log gave, before anything else sees them.
must only panic explicitly

import ./clock { Shift, Time }
import ./key { Bib, LogNumber }
import ./logs

// `shifts` has what to add to a log's times, by its name. `wearers` has who wore a chip, if it
// wasn't whoever has that number.
pub data Repairs { shifts: Map<Text, Shift> = Map(), wearers: Map<Bib, Bib> = Map() }

pub fn Repairs.shift_of(self, log: Str) -> Shift { @shifts.get(log) else 0 }

// What can't be told from the corrected keys.
pub data Changes {
  out_of_range: Size = 0,         // how many reads became unreadable
  chips: List<(Size, Bib)> = [],  // the line and chip of each read whose bib changed, in order
}

pub fn Changes.chip_on(self, line: Size) -> Bib? {
  (found, chip) = try @chips.get(@chips.partition_point(each => each.0 < line))
  if found == line { chip } else { none }
}

// Takes what `logs.parse` gave for a piece. Its lines count from 0.
pub fn apply(edit keys: [Int], log: LogNumber, shift: Shift, wearers: Map<Bib, Bib>) -> Changes {
  proved require every found in keys { logs.is_code(found, log) }

  claim every found in keys { logs.is_code(found, log) }
  claim every line, logged in old keys { is_corrected(keys[line], logged, shift, wearers) }

  var changes = Changes {}
  if shift == 0 and wearers.is_empty() { return changes }
  for line, edit found in keys {
    if found < 0 { continue }
    if Time.of(key.time_of(found) + shift) is some(time) {
      chip = key.bib_of(found)
      bib = wearers.get(chip) else chip
      if bib != chip { changes.chips.push((line, chip)) }
      found = key.pack(time, bib, log)
    } else {
      found = logs.unreadable
      changes.out_of_range += 1
    }
  }

  changes
}

// A read gets its right time and moves once, to its chip's wearer. It's unreadable if that time is
// off the clock. No other line changes.
spec fn is_corrected(found: Int, logged: Int, shift: Shift, wearers: Map<Bib, Bib>) -> Bool {
  if logged < 0 { return found == logged }
  time = key.time_of(logged) + shift
  if not (0 <= time < 48 * 3_600_000) { return logs.problem(found) == :unreadable }
  chip = Bib.of(key.bib_of(logged)) else return false
  found >= 0 and key.time_of(found) == time and key.bib_of(found) == (wearers.get(chip) else chip)
}
