// Everything that's known about a race, and the results that follow from it.
import parallel
import ./corrections { Corrections }
import ./course { Course }
import ./entries { Entries }
import ./parcel
import ./ranking { Finisher }
import ./reads { Hand, Reads }
import ./run { Judge, Run }
import ./teams { Team }

pub data Event { course: Course, entries: Entries, corrections: Corrections, reads: Reads }

// There's a run for each entry, in the same order, and a list of finishers for each batch.
pub data Results { runs: List<Run>, finishers: List<List<Finisher>>, teams: List<Team> }

pub fn Event.results(self) -> Results {
  batches = parallel.filled_by(parcel.batch_count(@entries), batch => {
    var hand = Hand.new(), judge = Judge.new(@course, @reads.logs.map(log => log.checkpoint))
    var runs = List<Run>(), finishers = List<Finisher>()
    @reads.deal(batch, edit hand, with_lines: false)
    (first, end) = parcel.runners_in(@entries, batch)
    for runner in first..end {
      @judge(runner, hand, edit judge)
      runs.push(judge.run)
      if finisher_of(runner, judge.run) is some(finisher) { finishers.push(finisher) }
    }

    (runs, finishers)
  })

  var runs = List<Run>(), finishers = List<List<Finisher>>()
  for batch in take batches {
    runs.append(take batch.0)
    finishers.push(take batch.1)
  }

  Results { runs, teams: teams.score(finishers, @entries, @course.rules.team_size), finishers }
}

pub inline fn finisher_of(runner: Size, run: Run) -> Finisher? {
  time = try run.time
  finish = run.visits[run.visits.size - 1].time() else panic("a finisher reached the finish")
  Finisher { time, runner: u32(runner), finish: u32(finish) }
}

inline fn Event.judge(self, runner: Size, hand: Hand, edit judge: Judge) {
  entry = @entries.at(runner)
  rulings = @corrections.of(runner).map(correction => correction.ruling)
  judge.decide(@course, @course.wave(entry.wave).gun, rulings, hand.keys_of(entry.bib()))
}
