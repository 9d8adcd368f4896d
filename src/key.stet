// A read packed into one integer, so that sorting integers puts reads in order of time.
//
//   bit 63    62 to 35    34 to 11    10 to 0
//   zero      time        bib         log
//
// The sign bit stays clear because AVX2 only compares signed 64-bit lanes.
must not panic

import ./clock { Time }

pub const max_bib = 9_999_999
pub const max_logs = 1 << 11

pub const bib_shift = 11
pub const time_shift = 35

const bib_unit = 1 << bib_shift
const time_unit = 1 << time_shift

pub type Bib = Int where 0 <= it <= max_bib
pub type LogNumber = Int where 0 <= it < max_logs

// Whether a number is one that `pack` can give.
pub spec fn is_key(key: Int) -> Bool {
  0 <= key < clock.end_of_clock * time_unit and bib_of(key) <= max_bib
}

pub spec fn are_in_order(keys: [Int]) -> Bool {
  every j, later in keys {
    is_key(later) and every i in 0..j { keys[i] <= later }
  }
}

pub fn pack(time: Time, bib: Bib, log: LogNumber) -> Int {
  // Packing loses nothing.
  claim time_of(result) == time and bib_of(result) == bib and log_of(result) == log
  claim is_key(result)

  time * time_unit + bib * bib_unit + log
}

pub fn time_of(key: Int) -> Int { key >> time_shift }
pub fn bib_of(key: Int) -> Int { (key >> bib_shift) & 0xff_ffff }
pub fn log_of(key: Int) -> LogNumber { key & (max_logs - 1) }

// Keys are in order of time, then of bib, and only then of log.
pub proof fn keys_sort_by_time(a: (Time, Bib, LogNumber), b: (Time, Bib, LogNumber)) {
  claim (pack(a.0, a.1, a.2) < pack(b.0, b.1, b.2)) == (a < b)
}

pub fn parse_bib(text: [u8]) -> Bib? { Bib.of(try text.parse_digits(10)) }

test "the largest fields stay apart" {
  key = pack(clock.end_of_clock - 1, max_bib, max_logs - 1)
  expect (time_of(key), bib_of(key), log_of(key)) == (172_799_999, 9_999_999, 2047)
}

test parse_bib {
  "007"      => 7
  "9999999"  => 9_999_999
  "10000000" => none
  "+7"       => none
  ""         => none
}
