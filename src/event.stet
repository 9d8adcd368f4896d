// Everything that's known about a race, and the results that follow from it.
import parallel
import ./corrections { Corrections }
import ./course { Course }
import ./entries { Entries }
import ./parcel { batch_size }
import ./ranking { Finisher }
import ./reads { Hand, Reads }
import ./run { Judge, Run }
import ./teams { Team }

pub data Event { course: Course, entries: Entries, corrections: Corrections, reads: Reads }

// There's a run for each entry, in the same order.
pub data Results { runs: List<Run>, finishers: List<Finisher>, teams: List<Team> }

// Returns the runners whose bibs are in the batch, as a range.
pub fn Event.runners_in(self, batch: Size) -> (Size, Size) {
  (@entries.count_below(batch * batch_size), @entries.count_below((batch + 1) * batch_size))
}

pub fn Event.results(self) -> Results {
  runs = parallel
    .filled_by(parcel.batch_count(@entries), batch => {
      var hand = Hand.new(), judge = Judge.new(@course, @reads.logs.map(log => log.checkpoint))
      @reads.deal(batch, edit hand, with_lines: false)
      (first, end) = @runners_in(batch)
      List.filled_by(end - first, i => {
        @judge(first + i, hand, edit judge)
        judge.run
      })
    })
    .flatten()

  finishers = ranking.rank(runs.map(each => each.time), @entries, @course.rules)
  scored = teams.score(finishers, @entries, @course.rules.team_size)
  Results { runs, finishers, teams: scored }
}

inline fn Event.judge(self, runner: Size, hand: Hand, edit judge: Judge) {
  entry = @entries.at(runner)
  rulings = @corrections.of(runner).map(correction => correction.ruling)
  judge.decide(@course, @course.wave(entry.wave).gun, rulings, hand.keys_of(entry.bib()))
}
