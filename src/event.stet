// Everything that's known about a race, and the results that follow from it.
import parallel
import ./corrections { Corrections }
import ./course { Course }
import ./entries { Entries }
import ./ranking { Finisher }
import ./reads { Reads }
import ./run { Run }
import ./teams { Team }

pub data Event { course: Course, entries: Entries, corrections: Corrections, reads: Reads }

// There's a run for each entry, in the same order.
pub data Results { runs: List<Run>, finishers: List<Finisher>, teams: List<Team> }

pub fn Event.results(self) -> Results {
  runs = parallel.filled_by(@entries.all.size, runner => @judge(runner))
  finishers = ranking.rank(runs.map(each => each.time), @entries, @course.rules)
  scored = teams.score(finishers, @entries, @course.rules.team_size)
  Results { runs, finishers, teams: scored }
}

fn Event.judge(self, runner: Size) -> Run {
  run.judge(
    @course,
    @course.wave(@entries.at(runner).wave).gun,
    @corrections.of(runner).map(correction => correction.ruling),
    @reads.of(runner).map(read => @reads.sighting(read)),
  )
}
