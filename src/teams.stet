// Team scores: the sum of the times of a team's fastest finishers.
import ./course { TeamSize }
import ./entries { Entries }
import ./ranking { Finisher }

// A team with too few finishers has no score.
pub data Team { name: Text, scorers: List<Finisher>, score: Score? }
pub data Score { total: Size, place: Int }

// `finishers` has to be in order of time. Returns the teams by place and then by name, with those
// that have no score last.
pub fn score(finishers: [Finisher], entries: Entries, team_size: TeamSize) -> List<Team> {
  var scorers_by_team = Map<Text, List<Finisher>>()
  for runner, entry in entries.all {
    if entry.has_team { _ = scorers_by_team.get_or_insert(entries.team(runner), []) }
  }

  for finisher in finishers {
    if not entries.at(finisher.runner).has_team { continue }
    name = entries.team(finisher.runner)
    edit scorers = scorers_by_team.get(name) else panic("every team was added above")
    if scorers.size < team_size { scorers.push(finisher) }
  }

  var complete = List<Team>(), incomplete = List<Team>()
  for name, scorers in scorers_by_team {
    edit list = if scorers.size == team_size { complete } else { incomplete }
    list.push(Team { name, scorers, score: none })
  }

  complete.sort_by(team => (total_of(team), team.name[..]))
  incomplete.sort_by(team => team.name[..])
  totals = complete.map(team => total_of(team))
  for i, place in ranking.places(totals) { complete[i].score = Score { total: totals[i], place } }
  complete + incomplete
}

fn total_of(team: Team) -> Int { team.scorers.sum(scorer => scorer.time) }
