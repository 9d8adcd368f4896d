// The officials' corrections.
must only panic explicitly

import ./clock
import ./course { Course, Sighting }
import ./entries { Entries }
import ./input { Invalid }
import ./key
import ./repair { Repairs }

// A checkpoint is an index into the course's checkpoints.
pub type Ruling =
  | time(Sighting)
  | void(checkpoint: Size)
  | excuse(checkpoint: Size)
  | penalty(ms: clock.Time)
  | credit(ms: clock.Time)
  | disqualify

// A checkpoint's mat was down at both of these times, and between them.
pub data Outage { checkpoint: Size, from: clock.Time, to: clock.Time } where checkpoint > 0

pub spec fn gives_time(rulings: [Ruling], checkpoint: Int) -> Bool {
  any ruling in rulings {
    ruling is :time(official) and official.checkpoint == checkpoint
  }
}

// The official times are possible from each other, and from the gun unless one is for the start.
pub spec fn times_fit(course: Course, gun: clock.Time, rulings: [Ruling]) -> Bool {
  every ruling in rulings {
    ruling is not :time(a)
      or ((gives_time(rulings, 0) or a.time - gun >= course.least_time(a.checkpoint))
        and every other in rulings {
          other is not :time(b) or a == b or course.allows(a, b) or course.allows(b, a)
        })
  }
}

pub spec fn rulings_of(corrections: [Correction]) -> [Ruling] {
  corrections.map(correction => correction.ruling)
}

pub fn without_credits(rulings: [Ruling]) -> List<Ruling> {
  rulings.filter(ruling => ruling is not :credit(_))
}

pub spec fn penalties(rulings: [Ruling]) -> Int {
  rulings.sum(ruling => if ruling is :penalty(ms) { Int(ms) } else { 0 })
}

pub spec fn credits(rulings: [Ruling]) -> Int {
  rulings.sum(ruling => if ruling is :credit(ms) { Int(ms) } else { 0 })
}

// What a runner's penalties and credits come to.
pub data Adjustments { penalty: Size = 0, credit: Size = 0 }

pub fn adjustments(rulings: [Ruling]) -> Adjustments {
  claim result.penalty == penalties(rulings) and result.credit == credits(rulings)

  var total = Adjustments {}
  for ruling in rulings {
    if ruling is :penalty(ms) { total.penalty = plus(total.penalty, ms) }
    if ruling is :credit(ms) { total.credit = plus(total.credit, ms) }
  }

  total
}

fn plus(total: Size, ms: clock.Time) -> Size {
  Size.of(total + ms) else panic("no file holds 400 million corrections")
}

// A line of corrections.txt.
pub data Line { number: Int, text: Text }

pub data Correction { ruling: Ruling, line: Line }

pub data WrongClock { shift: clock.Shift, line: Line }
pub data WrongChip { wearer: key.Bib, line: Line }
pub data DeadMat { outage: Outage, line: Line }

// The equipment that failed, which may bear on many runners. Each kind is in the file's order.
pub data Faults {
  clocks: Map<Text, WrongClock> = Map(),   // by the log's name
  chips: Map<key.Bib, WrongChip> = Map(),  // by the number in the logs
  mats: List<DeadMat> = [],
}

pub fn Faults.repairs(self) -> Repairs {
  Repairs {
    shifts: Map.of_pairs(@clocks.map((log, wrong) => (log, wrong.shift))),
    wearers: Map.of_pairs(@chips.map((chip, wrong) => (chip, wrong.wearer))),
  }
}

pub fn Faults.outages(self) -> List<Outage> { @mats.map(dead => dead.outage) }

// Few runners have any, and a bit for each runner is much quicker to ask than the Map.
pub type Corrections {
  by_runner: Map<Size, List<Correction>>,
  is_corrected: List<u64>,
  pub readonly faults: Faults,
}

pub inline fn Corrections.of(self, runner: Size) -> [Correction] {
  is_corrected = @is_corrected.get(runner >> 6) is some(word) and (word >> (runner & 63)) & 1 == 1
  if is_corrected { @by_runner.get(runner) else [] } else { [] }
}

pub inline fn Corrections.prefetch(self, runner: Size) { @is_corrected.prefetch(runner >> 6) }

pub inline fn Corrections.adjustments_for(self, runner: Size) -> Adjustments {
  own = @of(runner)
  if own.is_empty() {
    Adjustments {}
  } else {
    adjustments(own.map(correction => correction.ruling))
  }
}

// The runners who have a credit, in order of bib.
pub fn Corrections.credited(self) -> List<Size> {
  @by_runner.keys().filter(runner => @adjustments_for(runner).credit > 0).sorted()
}

// The most for one penalty or credit.
const max_seconds = clock.end_of_clock / 1000 - 1

// Corrections that contradict each other are refused, so their order never matters.
pub fn parse(text: Str, course: Course, entries: Entries) -> Corrections {
  claim if succeeds {
    every runner, entry in entries.all {
      if course.waves.get(entry.wave) is some(wave) {
        times_fit(course, wave.gun, rulings_of(result.of(runner)))
      }
    }
  }

  var by_runner = Map<Size, List<Correction>>()
  var first_lines = FirstLines(), faults = Faults {}
  input.each_statement(text, (number, statement) => {
    (line, words) = (Line { number, text: statement }, statement.words().list())
    match words {
      ["clock", ..] => faults.add_clock(line)
      ["chip", ..] => faults.add_chip(words, line, entries)
      ["outage", ..] => faults.mats.push(DeadMat { outage: parse_outage(words, course), line })
      else => {
        (bib, ruling) = parse_ruling(words, course)
        runner = entrant(bib, entries)
        if ruling is :penalty(_) | :credit(_) {
          refuse_repeat(edit first_lines, runner, ruling, words, number)
        }

        by_runner.get_or_insert(runner, []).push(Correction { ruling, line })
      }
    }
  })

  var is_corrected = List.filled(entries.all.size / 64 + 1, u64(0))
  for runner, corrections in by_runner {
    edit word = is_corrected.get(runner >> 6) else panic("the runner is on the list")
    word |= u64(1) << (runner & 63)
    check_times(corrections, course, course.wave(entries.at(runner).wave).gun)
  }

  Corrections { by_runner, is_corrected, faults }
}

// The line that first gave a penalty or a credit, by its runner, ruling and reason.
type FirstLines = Map<(Size, Ruling, Text), Int>

fn refuse_repeat(
  edit first_lines: FirstLines,
  runner: Size,
  ruling: Ruling,
  words: [Str],
  line: Int,
) {
  require words.size > 3

  first_line = first_lines.get_or_insert((runner, ruling, words[3..].join(" ")), line)
  if first_line != line {
    fail Invalid {
      message: "line {first_line} already gives this {words[0]}, "
        + "so remove one, or give them different reasons if both are meant",
    }
  }
}

// The failure for a line of no known kind, or one that has too few words to end with a reason.
fn malformed() -> Invalid {
  Invalid {
    message: "expected time BIB CHECKPOINT TIME, void BIB CHECKPOINT, excuse BIB CHECKPOINT, "
      + "penalty BIB SECONDS, credit BIB SECONDS, disqualify BIB, clock LOG SECONDS, "
      + "chip CHIP BIB or outage CHECKPOINT FROM TO, and then a reason",
  }
}

fn Faults.add_chip(edit self, words: [Str], take line: Line, entries: Entries) {
  [_, number, bib, _, ..] = words else fail malformed()
  chip = input.number(number, "a chip", 0, key.max_bib)
  wearer = entries.at(entrant(bib, entries)).bib()
  if chip == wearer {
    fail Invalid { message: "the chip and the bib are the same" }
  }

  if @chips.get(chip) is some(earlier) {
    fail Invalid { message: "line {earlier.line.number} already says who wore this chip" }
  }

  @chips[chip] = WrongChip { wearer, line }
}

fn parse_outage(words: [Str], course: Course) -> Outage {
  [_, name, from, to, _, ..] = words else fail malformed()
  mat = checkpoint(name, course)
  if not (0 < mat < course.finish()) {
    fail Invalid { message: "an outage can't be at the start or the finish" }
  }

  down = Outage { checkpoint: mat, from: input.time(from), to: input.time(to) }
  if down.to < down.from {
    fail Invalid { message: "this outage ends before it begins" }
  }

  down
}

fn Faults.add_clock(edit self, take line: Line) {
  (log, shift) = parse_clock(line.text.trim_prefix("clock").trim_start())
  if @clocks.get(log) is some(earlier) {
    fail Invalid { message: "line {earlier.line.number} already corrects this log's clock" }
  }

  @clocks[log] = WrongClock { shift, line }
}

// A log's name may have spaces in it, so it runs up to the first word that could be the seconds.
fn parse_clock(text: Str) -> (Text, clock.Shift) {
  var rest = text
  for word in text.words() {
    reason = rest.trim_prefix(word).trim_start()
    if clock.parse_shift(word) is some(shift) and rest.size < text.size and not reason.is_empty() {
      return (text.trim_suffix(rest).trim_end(), shift)
    }

    rest = reason
  }

  fail Invalid {
    message: "expected clock LOG SECONDS, and then a reason. SECONDS needs a + or -, "
      + "has up to three decimals, and is under 48 hours",
  }
}

// Each kind ends with a reason of at least one word.
fn parse_ruling(words: [Str], course: Course) -> (Text, Ruling) {
  match words {
    ["time", bib, name, time, _, ..] =>
      (bib, :time(Sighting { checkpoint: checkpoint(name, course), time: input.time(time) }))
    ["void", bib, name, _, ..] => (bib, :void(checkpoint(name, course)))
    ["excuse", bib, name, _, ..] => {
      excused = checkpoint(name, course)
      if excused == course.finish() {
        fail Invalid { message: "the finish can't be excused, but it can be given a time" }
      }

      (bib, :excuse(excused))
    }
    ["penalty", bib, seconds, _, ..] =>
      (bib, :penalty(1000 * input.number(seconds, "a penalty's seconds", 1, max_seconds)))
    ["credit", bib, seconds, _, ..] =>
      (bib, :credit(1000 * input.number(seconds, "a credit's seconds", 1, max_seconds)))
    ["disqualify", bib, _, ..] => (bib, :disqualify)
    else => fail malformed()
  }
}

fn entrant(bib: Str, entries: Entries) -> Size {
  entries.find(input.number(bib, "a bib", 0, key.max_bib))
    else fail Invalid { message: "bib {bib} isn't on the entry list" }
}

fn checkpoint(name: Str, course: Course) -> Size {
  course.find_checkpoint(name)
    else fail Invalid { message: "the course has no checkpoint called '{name}'" }
}

spec fn are_times_of(corrections: [Correction], times: [(Sighting, Int)]) -> Bool {
  (every correction in corrections {
    correction.ruling is not :time(official) or any pair in times { pair.0 == official }
  })
    and every pair in times {
      any correction in corrections { correction.ruling is :time(official) and official == pair.0 }
    }
}

// A slip in typing a time could hand someone the race, so official times must be possible too.
fn check_times(corrections: [Correction], course: Course, gun: clock.Time) {
  claim if succeeds { times_fit(course, gun, rulings_of(corrections)) }

  var times = List<(Sighting, Int)>()
  for correction in corrections {
    if correction.ruling is :time(official) { times.push((official, correction.line.number)) }
  }

  times.sort_by_int(pair => pair.0.checkpoint)
  prove are_times_of(corrections, times)
  var before: (Sighting, Int)? = none
  for k, (official, line) in times {
    invariant before == times.get(k - 1)
    invariant every j in 0..k {
      every i in 0..j { course.allows(times[i].0, times[j].0) }
    }

    invariant every j in 0..k {
      times[0].0.checkpoint == 0
        or times[j].0.time - gun >= course.least_time(times[j].0.checkpoint)
    }

    if before is some((earlier, earlier_line)) {
      if earlier.checkpoint == official.checkpoint {
        fail Invalid { line, message: "line {earlier_line} already gives this time" }
      }

      if not course.is_possible(earlier, official) {
        fail Invalid { line, message: "this time is too soon after the one on line {earlier_line}" }
      }
    } else if official.checkpoint > 0
        and not course.is_possible(Sighting { checkpoint: 0, time: gun }, official) {
      fail Invalid { line, message: "this time is too soon after the runner's wave" }
    }

    before = (official, line)
  }
}
