// Everything that's known about a race, and the results that follow from it.
import ./clock
import ./corrections { Corrections, Outage }
import ./course { Course, Sighting }
import ./entries { Entries }
import ./key
import ./parcel
import ./ranking { Finisher }
import ./reads { Hand, Reads }
import ./run { Judge, Run }
import ./spread

pub data Event { course: Course, entries: Entries, corrections: Corrections, reads: Reads }

// Where a batch is dealt out and its runners are judged. Each core has its own.
pub type Desk { pub readonly hand: Hand, referee: Judge, outages: List<Outage> }

pub spec fn Desk.is_for(self, event: Event) -> Bool {
  @referee.course == event.course
    and @referee.checkpoint_of_log == event.reads.logs.map(log => log.checkpoint)
    and @outages == event.corrections.faults.outages()
}

pub fn Desk.new(event: Event) -> Desk {
  claim result.is_for(event)

  referee = Judge.new(event.course, event.reads.logs.map(log => log.checkpoint))
  Desk { hand: Hand.new(), referee, outages: event.corrections.faults.outages() }
}

// Returns the batch's runners, as a range.
pub fn Desk.deal(edit self, event: Event, batch: parcel.Batch, with_lines: Bool) -> (Size, Size) {
  claim @referee == old @referee and @outages == old @outages
  claim every runner, entry in event.entries.all {
    (result.0 <= runner < result.1) == (entry.bib() / parcel.batch_size == batch)
  }

  claim every runner in result.0..result.1 {
    event.entries.all.get(runner) is some(entry) and @hand.has_reads_of(entry.bib(), event.reads)
  }

  (first, end) = parcel.runners_in(event.entries, batch)
  if first < end { event.reads.deal(batch, edit @hand, with_lines) }
  (first, end)
}

// Where and when the hand says that the bib was read.
pub spec fn sightings_in(hand: Hand, reads: Reads, bib: Int) -> [Sighting] {
  run.sightings_of(reads.logs.map(log => log.checkpoint), hand.bucket(bib))
}

// Takes a runner from the batch that was dealt. The result is `run()`.
pub inline fn Desk.judge(edit self, event: Event, runner: Size) {
  claim identical(@hand, old @hand) and (@is_for(event) == (old self).is_for(event))

  // A runner is judged on their own reads, their own wave's gun and their own corrections,
  // and then the event's outages are allowed for.
  spec own = event.entries.at(runner)
  spec own_gun = event.course.wave(own.wave).gun
  spec own_rulings = corrections.rulings_of(event.corrections.of(runner))
  spec outages = event.corrections.faults.outages()
  claim if @is_for(event)
      and run.judge(
        event.course,
        own_gun,
        own_rulings,
        sightings_in(@hand, event.reads, own.bib()),
      ) returns full {
    @run().allows_for(outages, full, event.course, own_gun, own_rulings)
      and (@run() == full or not outages.is_empty())
  }

  @judge_by(event, runner, event.corrections.of(runner).map(correction => correction.ruling))
}

inline fn Desk.judge_by(edit self, event: Event, runner: Size, rulings: [corrections.Ruling]) {
  entry = event.entries.at(runner)
  gun = event.course.wave(entry.wave).gun
  @referee.decide(gun, rulings, @hand.keys_of(entry.bib()))
  @referee.allow_for(@outages, gun, rulings)
}

pub inline fn Desk.run(self) -> read Run { @referee.run }

// Says that the bib's reads were all dealt to the hand, and came from these logs.
pub spec fn is_dealt(hand: Hand, reads: Reads, bib: Int) -> Bool {
  hand.has_reads_of(bib, reads)
    and (every read in reads.unknown_bibs { key.bib_of(read.key) != bib })
    and every found in hand.bucket(bib) { key.log_of(found) < reads.logs.size }
}

// However the same reads are ordered, or shared among logs, a runner has the same status and times.
// Places are worked out from those alone.
pub proof fn order_of_logs_changes_no_time(
  course: Course,
  gun: clock.Time,
  rulings: [corrections.Ruling],
  bib: key.Bib,
  a: (Reads, Hand),
  b: (Reads, Hand),
) {
  require every seen: Sighting { a.0.saw(bib, seen) == b.0.saw(bib, seen) }
  require is_dealt(a.1, a.0, bib), is_dealt(b.1, b.0, bib)

  spec in_a = sightings_in(a.1, a.0, bib)
  spec in_b = sightings_in(b.1, b.0, bib)
  claim if run.judge(course, gun, rulings, in_a) returns first
      and run.judge(course, gun, rulings, in_b) returns second {
    first.is_like(second)
  }

  hand_has_what_was_seen(a.1, a.0, bib)
  hand_has_what_was_seen(b.1, b.0, bib)
  run.order_changes_no_time(course, gun, rulings, in_a, in_b)
}

// A runner's evidence is exactly what the logs saw of their bib.
pub proof fn hand_has_what_was_seen(hand: Hand, reads: Reads, bib: key.Bib) {
  require is_dealt(hand, reads, bib)

  claim every seen: Sighting {
    sightings_in(hand, reads, bib).has(seen) == reads.saw(bib, seen)
  }

  spec keys = hand.bucket(bib)
  spec all = sightings_in(hand, reads, bib)

  prove every seen: Sighting {
    every number, log in reads.logs {
      if number < key.max_logs
          and log.checkpoint == seen.checkpoint
          and reads.copies_of(key.pack(seen.time, bib, number)) > 0 {
        all.has(seen)
      }
    }
  } by {
    spec found = key.pack(seen.time, bib, number)
    prove keys.has(found)
  }
}

// Returns the first line of corrections.txt at which a finisher's credits so far would have them
// beat the fastest pace. There has to be none before anyone is judged with their credits.
pub fn Event.first_impossible_credit(self) -> Int? {
  credited = @corrections.credited()
  if credited.is_empty() { return none }
  batches = credited.group_by(runner => @entries.at(runner).bib() / parcel.batch_size).entry_list()
  lines = spread.map(batches.size, Desk.new(self), (edit desk, job) => {
    _ = desk.deal(self, batches[job].key, with_lines: false)
    batches[job].value.filter_map(runner => desk.first_impossible_credit(self, runner))
  })

  lines.flat_map(found => found).min()
}

// Takes a runner from the batch that was dealt.
fn Desk.first_impossible_credit(edit self, event: Event, runner: Size) -> Int? {
  own = event.corrections.of(runner)
  @judge_by(event, runner, corrections.without_credits(own.map(correction => correction.ruling)))
  var left: Int = try @run().time
  for correction in own {
    :credit(ms) = correction.ruling else continue
    left -= ms
    if left < event.course.fastest_time() { return correction.line.number }
  }

  none
}

// Returns each batch's finishers, in order of bib.
pub fn Event.finishers(self) -> List<List<Finisher>> {
  spread.map(
    parcel.batch_count(@entries),
    Desk.new(self),
    (edit desk, batch) => desk.finishers(self, batch),
  )
}

simd fn Desk.finishers(edit self, event: Event, batch: Size) -> List<Finisher> {
  var found = List<Finisher>()
  (first, end) = @deal(event, batch, with_lines: false)
  found.reserve_exact(end - first)
  for runner in first..end {
    @judge(event, runner)
    if finisher_of(runner, @run()) is some(finisher) { found.push(finisher) }
  }

  found
}

pub inline fn finisher_of(runner: Size, run: Run) -> Finisher? {
  // Only a run that has a time is ranked, and by that time.
  claim result?.time == run.time
  claim if result is some(finisher) { finisher.runner == runner }

  time = try run.time
  finish = run.visits[run.visits.size - 1].time() else panic("a finisher reached the finish")
  Finisher { time, runner: u32(runner), finish: u32(finish) }
}
