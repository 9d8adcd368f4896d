// Team scores: the sum of the times of a team's fastest finishers.
part proofs/teams

import parallel
import ./course { TeamSize }
import ./entries { Entries }
import ./parcel
import ./ranking { Finisher, everyone }

// A team with too few finishers has no score.
pub data Team { name: Text, scorers: List<Finisher>, score: Score? }
pub data Score { total: Size, place: Int }

pub spec fn runs_for(finisher: Finisher, name: [u8], entries: Entries) -> Bool {
  entries.all.get(finisher.runner) is some(entry)
    and entry.has_team
    and entries.texts.text_at(entries.texts.end_of(entry.name_at())) == name
}

// The scorers are as many of the members as can score, and nobody who's left out was faster.
pub spec fn are_fastest(scorers: [Finisher], members: [Finisher], team_size: Int) -> Bool {
  scorers.size == min(team_size, members.size)
    and (every scorer in scorers { scorers.count_of(scorer) <= members.count_of(scorer) })
    and every member in members {
      scorers.count_of(member) == members.count_of(member)
        or every scorer in scorers { scorer.time <= member.time }
    }
}

pub spec fn Team.has_its_fastest(self, all: [Finisher], entries: Entries, team_size: Int) -> Bool {
  opaque
  are_fastest(@scorers, all.filter(finisher => runs_for(finisher, @name, entries)), team_size)
}

// A team with enough finishers scores the sum of their times, and its place is one more than the
// number of such teams that were faster.
pub spec fn Team.is_scored(self, shards: [List<Team>], team_size: Int) -> Bool {
  scored = @score else return @scorers.size != team_size
  @scorers.size == team_size
    and scored.total == @scorers.sum(scorer => scorer.time)
    and scored.place == 1 + shards.sum(shard => faster_teams(shard, scored.total, team_size))
}

pub spec fn faster_teams(teams: [Team], total: Int, team_size: Int) -> Int {
  teams.count(
    team => team.scorers.size == team_size and team.scorers.sum(scorer => scorer.time) < total
  )
}

// Takes each batch's finishers in order of bib. Returns the teams by place and then by name, with
// those that have no score last.
pub fn score(batches: [List<Finisher>], entries: Entries, team_size: TeamSize) -> List<Team> {
  spec shards = gather_all(batches, entries, team_size)
  claim result.size == shards.sum(shard => shard.size)
  claim every team in result {
    team.has_its_fastest(everyone(batches), entries, team_size)
      and team.is_scored(shards, team_size)
  }

  spec all = everyone(batches)
  split = by_completeness(gather_all(batches, entries, team_size), team_size)
  var complete = take split.0, incomplete = take split.1
  spec unsorted = complete
  sort_by_total(edit complete)
  totals = complete.map(team => total_of(team))
  places = places_by_total(totals)
  spec unscored = complete
  prove every team in unscored {
    team.has_its_fastest(all, entries, team_size) and team.scorers.size == team_size
  }

  prove every total in totals {
    totals.count(other => other < total)
      == shards.sum(shard => faster_teams(shard, total, team_size))
  } by {
    prove totals.count(other => other < total) == faster_teams(unscored, total, team_size)
    prove faster_teams(unscored, total, team_size) == faster_teams(unsorted, total, team_size)
  }

  for i, edit team in complete {
    invariant every j in 0..i {
      complete[j].has_its_fastest(all, entries, team_size)
        and complete[j].is_scored(shards, team_size)
    }

    invariant every j in i..complete.size { complete[j] == unscored[j] }

    team.score = Score { total: totals[i], place: places[i] }
  }

  incomplete.sort_by(team => team.name[..])
  complete.append(incomplete)
  complete
}

// Returns the place of each total, in the same order. Ties go 1, 2, 2, 4.
fn places_by_total(totals: [Int]) -> List<Int> {
  claim result.size == totals.size

  // A place is one more than the number that were faster.
  claim every i in 0..totals.size { result[i] == 1 + totals.count(other => other < totals[i]) }

  // No team is placed behind or level with a slower one, and equal totals share a place.
  claim every i in 0..totals.size {
    every j in 0..totals.size { (totals[i] < totals[j]) == (result[i] < result[j]) }
  }

  in_order = totals.sorted()
  totals.map(total => 1 + count_below(in_order, total))
}

fn count_below(in_order: [Int], total: Int) -> Size {
  proved require every j in 0..in_order.size {
    every i in 0..j { in_order[i] <= in_order[j] }
  }

  claim result == in_order.count(other => other < total)

  in_order.partition_point(other => other < total)
}

// Returns the teams that have enough finishers, and the others.
fn by_completeness(take shards: List<List<Team>>, team_size: TeamSize) -> (List<Team>, List<Team>) {
  claim are_split(result.0, result.1, shards, team_size)

  var complete = List<Team>(), incomplete = List<Team>()
  for i, shard in take shards {
    invariant are_split(complete, incomplete, (old shards)[..i], team_size)

    spec teams = shard
    spec were_complete = complete
    spec were_incomplete = incomplete
    for k, team in take shard {
      invariant complete
        == were_complete + teams[..k].filter(each => each.scorers.size == team_size)
      invariant incomplete
        == were_incomplete + teams[..k].filter(each => each.scorers.size != team_size)

      if team.scorers.size == team_size { complete.push(team) } else { incomplete.push(team) }
    }
  }

  (complete, incomplete)
}

// Teams that tie go by name.
fn sort_by_total(edit teams: [Team]) {
  claim is_permutation(teams, old teams)

  teams.sort_by_int(team => total_of(team))
  totals = teams.map(team => total_of(team))
  var tied_from = 0
  for i in 1..=totals.size {
    if totals.get(i) == totals[tied_from] { continue }
    teams[tied_from..i].sort_by(team => team.name[..])
    tied_from = i
  }
}

// Returns one of the teams that `score` would, without putting the others in order.
pub fn score_one(
  name: Str,
  batches: [List<Finisher>],
  entries: Entries,
  team_size: TeamSize,
) -> Team? {
  claim if result is some(team) {
    team.name == name
      and team.has_its_fastest(everyone(batches), entries, team_size)
      and team.is_scored(gather_all(batches, entries, team_size), team_size)
  }

  shards = gather_all(batches, entries, team_size)
  team = try shards[shard_of(name)].first_where(each => each.name == name)
  if team.scorers.size < team_size { return team }
  total = total_of(team)
  var faster = 0
  for i, shard in shards {
    invariant faster == shards[..i].sum(done => faster_teams(done, total, team_size))

    spec before = faster
    for k, other in shard {
      invariant faster == before + faster_teams(shard[..k], total, team_size)

      faster += Int(other.scorers.size == team_size and total_of(other) < total)
    }
  }

  Team { ..team, score: Score { total, place: 1 + faster } }
}

// Returns each shard's teams, with their scorers and no scores.
fn gather_all(
  batches: [List<Finisher>],
  entries: Entries,
  team_size: TeamSize,
) -> List<List<Team>> {
  claim result.size == shard_count
  claim every shard, teams in result {
    is_gathered(teams, shard, everyone(batches), entries, team_size)
  }

  members =
    parallel.filled_by(batches.size, batch => members_by_shard(batch, batches[batch], entries))
  finishers: ProofOnly<List<List<Finisher>>> = proof_only(batches.list())
  parallel.filled_by(shard_count, shard => gather(members, finishers, shard, entries, team_size))
}

// Each of the shard's teams that has a finisher is there, and none is there twice.
spec fn is_gathered(
  teams: [Team],
  shard: Int,
  all: [Finisher],
  entries: Entries,
  team_size: Int,
) -> Bool {
  (every i, team in teams {
    team.has_its_fastest(all, entries, team_size)
      and team.score is none
      and team.scorers.size <= team_size
      and shard_of(team.name) == shard
      and every j in 0..i { teams[j].name != team.name }
  })
    and every name: List<u8> {
      if shard_of(name) == shard and any finisher in all { runs_for(finisher, name, entries) } {
        any team in teams { team.name.bytes == name }
      }
    }
}

fn total_of(team: Team) -> Int { team.scorers.sum(scorer => scorer.time) }

// The teams are divided into shards by their names, so that each can be gathered on its own core.
const shard_bits = 3
const shard_count = 1 << shard_bits

fn shard_of(name: [u8]) -> Size {
  ends = name.load_le64_padded() +% name.last_items(8).load_le64_padded()
  Int((ends *% 0x9e37_79b9_7f4a_7c15) >> (64 - shard_bits))
}

// `team_at` is where the team's name is in the entry list's texts.
data Member { team_at: Size, finisher: Finisher? }

fn members_by_shard(batch: Size, finishers: [Finisher], entries: Entries) -> List<List<Member>> {
  claim are_members(result, finishers, entries)

  var shards = List.filled(shard_count, List<Member>())
  for i, finisher in finishers {
    invariant are_members(shards, finishers[..i], entries)

    add_member(edit shards, finisher.runner, finisher, entries, proof_only(finishers[..i].list()))
  }

  // A team is listed even if none of it finished.
  var next: Size = 0
  (first, end) = parcel.runners_in(entries, batch)
  for runner in first..end {
    if finishers.get(next) is some(finisher) and finisher.runner == runner {
      next += 1
    } else {
      add_member(edit shards, runner, none, entries, proof_only(finishers.list()))
    }
  }

  shards
}

inline fn add_member(
  edit shards: [List<Member>],
  runner: Size,
  finisher: Finisher?,
  entries: Entries,
  added: ProofOnly<List<Finisher>>,
) {
  proved require are_members(shards, added, entries)
    and (finisher is not some(own) or own.runner == runner)

  claim are_members(shards, if finisher is some(own) { added + [own] } else { added }, entries)

  entry = entries.at(runner)
  if not entry.has_team { return }
  team_at = entries.texts.after(entry.name_at())
  shards[shard_of(entries.texts.bytes_of(team_at))].push(Member { team_at, finisher })
}

fn gather(
  members: [List<List<Member>>],
  batches: ProofOnly<List<List<Finisher>>>,
  shard: Size,
  entries: Entries,
  size: TeamSize,
) -> List<Team> {
  proved require shard < shard_count
    and members.size == batches.size
    and every i, batch in members { are_members(batch, batches[i], entries) }

  claim is_gathered(result, shard, everyone(batches), entries, size)

  var by_name = Map<List<u8>, List<Finisher>>()
  for i, batch in members {
    invariant every name, _ in by_name { shard_of(name) == shard }
    invariant every name: List<u8> {
      shard_of(name) != shard
        or (by_name.get(name) else []) == team_among(everyone(batches[..i]), name, entries)
    }

    prove everyone(batches[..i + 1]) == everyone(batches[..i]) + batches[i]
    add_by_name(edit by_name, batch[shard], entries)
  }

  var teams = List<Team>()
  for name, finishers in by_name {
    invariant every i, team in teams {
      team.has_its_fastest(everyone(batches), entries, size)
        and team.score is none
        and team.scorers.size <= size
        and shard_of(team.name) == shard
        and not _rest.has(team.name.bytes.list())
        and every j in 0..i { teams[j].name != team.name }
    }

    invariant every done, _ in by_name {
      _rest.has(done) or any team in teams { team.name.bytes == done }
    }

    teams.push(Team {
      name: name.utf8() else panic("a team's name is text"),
      scorers: fastest(finishers, size),
      score: none,
    })
  }

  teams
}

fn add_by_name(edit by_name: Map<List<u8>, List<Finisher>>, members: [Member], entries: Entries) {
  claim every name: List<u8> {
    (by_name.get(name) else [])
      == ((old by_name).get(name) else []) + finishers_named(members, name, entries)
  }

  claim every name, _ in by_name {
    (old by_name).has(name)
      or any member in members { entries.texts.text_at(member.team_at) == name }
  }

  for member in members { entries.texts.bytes.prefetch(member.team_at) }
  for i, member in members {
    invariant every name: List<u8> {
      (by_name.get(name) else [])
        == ((old by_name).get(name) else []) + finishers_named(members[..i], name, entries)
    }

    invariant every name, _ in by_name {
      (old by_name).has(name) or any each in members { entries.texts.text_at(each.team_at) == name }
    }

    edit finishers = by_name.get_or_insert(entries.texts.bytes_of(member.team_at), [])
    if member.finisher is some(finisher) { finishers.push(finisher) }
  }
}

fn fastest(take finishers: List<Finisher>, size: TeamSize) -> List<Finisher> {
  claim are_fastest(result, old finishers, size)

  finishers.sort_by_int(finisher => finisher.time)

  finishers.truncate(size)
  finishers
}
