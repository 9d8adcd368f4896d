// Team scores: the sum of the times of a team's fastest finishers.
import parallel
import ./course { TeamSize }
import ./entries { Entries }
import ./parcel
import ./ranking { Finisher }

// A team with too few finishers has no score.
pub data Team { name: Text, scorers: List<Finisher>, score: Score? }
pub data Score { total: Size, place: Int }

// Takes each batch's finishers in order of bib. Returns the teams by place and then by name, with
// those that have no score last.
pub fn score(batches: [List<Finisher>], entries: Entries, team_size: TeamSize) -> List<Team> {
  var complete = List<Team>(), incomplete = List<Team>()
  for shard in take gather_all(batches, entries, team_size) {
    for team in take shard {
      edit list = if team.scorers.size == team_size { complete } else { incomplete }
      list.push(team)
    }
  }

  complete.sort_by_int(team => total_of(team))
  totals = complete.map(team => total_of(team))
  var tied_from = 0
  for i in 1..=totals.size {
    if totals.get(i) == totals[tied_from] { continue }
    complete[tied_from..i].sort_by(team => team.name[..])
    tied_from = i
  }

  for i, place in ranking.places(totals) { complete[i].score = Score { total: totals[i], place } }
  incomplete.sort_by(team => team.name[..])
  complete.append(incomplete)
  complete
}

// Returns one of the teams that `score` would, without putting the others in order.
pub fn score_one(
  name: Str,
  batches: [List<Finisher>],
  entries: Entries,
  team_size: TeamSize,
) -> Team? {
  shards = gather_all(batches, entries, team_size)
  team = try shards[shard_of(name)].first_where(each => each.name == name)
  if team.scorers.size < team_size { return team }
  total = total_of(team)
  faster = shards.sum(
    shard => shard.count(other => other.scorers.size == team_size and total_of(other) < total)
  )
  Team { ..team, score: Score { total, place: 1 + faster } }
}

// Returns each shard's teams, with their scorers and no scores.
fn gather_all(
  batches: [List<Finisher>],
  entries: Entries,
  team_size: TeamSize,
) -> List<List<Team>> {
  members =
    parallel.filled_by(batches.size, batch => members_by_shard(batch, batches[batch], entries))
  parallel.filled_by(shard_count, shard => gather(members, shard, entries, team_size))
}

fn total_of(team: Team) -> Int { team.scorers.sum(scorer => scorer.time) }

// The teams are divided into shards by their names, so that each can be gathered on its own core.
const shard_bits = 3
const shard_count = 1 << shard_bits

fn shard_of(name: [u8]) -> Size {
  ends = name.load_le64_padded() +% name.last_items(8).load_le64_padded()
  Int((ends *% 0x9e37_79b9_7f4a_7c15) >> (64 - shard_bits))
}

// `team_at` is where the team's name is in the entry list's texts.
data Member { team_at: Size, finisher: Finisher? }

fn members_by_shard(batch: Size, finishers: [Finisher], entries: Entries) -> List<List<Member>> {
  var shards = List.filled(shard_count, List<Member>()), next: Size = 0
  (first, end) = parcel.runners_in(entries, batch)
  for runner in first..end {
    has_finished = finishers.get(next) is some(finisher) and finisher.runner == runner
    next += Int(has_finished)
    entry = entries.at(runner)
    if not entry.has_team { continue }
    team_at = entries.texts.after(entry.name_at())
    member = Member { team_at, finisher: if has_finished { finishers[next - 1] } else { none } }
    shards[shard_of(entries.texts.bytes_of(team_at))].push(member)
  }

  shards
}

fn gather(
  members: [List<List<Member>>],
  shard: Size,
  entries: Entries,
  size: TeamSize,
) -> List<Team> {
  var by_name = Map<List<u8>, List<Finisher>>()
  for batch in members {
    for member in batch[shard] { entries.texts.bytes.prefetch(member.team_at) }
    for member in batch[shard] {
      edit finishers = by_name.get_or_insert(entries.texts.bytes_of(member.team_at), [])
      if member.finisher is some(finisher) { finishers.push(finisher) }
    }
  }

  var teams = List<Team>()
  for name, edit finishers in by_name {
    finishers.sort_by_int(finisher => finisher.time)
    teams.push(Team {
      name: name.utf8_lossy(),
      scorers: copy finishers.first_items(size),
      score: none,
    })
  }

  teams
}
