// Everything that's known about a race, and the results that follow from it.
import ./corrections { Corrections }
import ./course { Course }
import ./entries { Entries }
import ./parcel
import ./ranking { Finisher }
import ./reads { Hand, Reads }
import ./run { Judge, Run }
import ./spread

pub data Event { course: Course, entries: Entries, corrections: Corrections, reads: Reads }

// Where a batch is dealt out and its runners are judged. Each core has its own.
pub type Desk { pub readonly hand: Hand, referee: Judge }

pub fn Desk.new(event: Event) -> Desk {
  referee = Judge.new(event.course, event.reads.logs.map(log => log.checkpoint))
  Desk { hand: Hand.new(), referee }
}

// Returns the batch's runners, as a range.
pub fn Desk.deal(edit self, event: Event, batch: Size, with_lines: Bool) -> (Size, Size) {
  (first, end) = parcel.runners_in(event.entries, batch)
  if first < end { event.reads.deal(batch, edit @hand, with_lines) }
  (first, end)
}

// Takes a runner from the batch that was dealt. The result is `run()`.
pub inline fn Desk.judge(edit self, event: Event, runner: Size) {
  entry = event.entries.at(runner)
  rulings = event.corrections.of(runner).map(correction => correction.ruling)
  gun = event.course.wave(entry.wave).gun
  @referee.decide(gun, rulings, @hand.keys_of(entry.bib()))
}

pub inline fn Desk.run(self) -> read Run { @referee.run }

// Returns each batch's finishers, in order of bib.
pub fn Event.finishers(self) -> List<List<Finisher>> {
  spread.map(
    parcel.batch_count(@entries),
    Desk.new(self),
    (edit desk, batch) => desk.finishers(self, batch),
  )
}

simd fn Desk.finishers(edit self, event: Event, batch: Size) -> List<Finisher> {
  var found = List<Finisher>()
  (first, end) = @deal(event, batch, with_lines: false)
  found.reserve_exact(end - first)
  for runner in first..end {
    @judge(event, runner)
    if finisher_of(runner, @run()) is some(finisher) { found.push(finisher) }
  }

  found
}

pub inline fn finisher_of(runner: Size, run: Run) -> Finisher? {
  time = try run.time
  finish = run.visits[run.visits.size - 1].time() else panic("a finisher reached the finish")
  Finisher { time, runner: u32(runner), finish: u32(finish) }
}
