// The terms for the proofs that a team has just its own finishers.
part of teams

spec fn team_among(all: [Finisher], name: [u8], entries: Entries) -> [Finisher] {
  all.filter(finisher => runs_for(finisher, name, entries))
}

spec fn finishers_named(members: [Member], name: [u8], entries: Entries) -> [Finisher] {
  last = members.last() else return []
  before = finishers_named(members[..members.size - 1], name, entries)
  if last.finisher is some(finisher) and entries.texts.text_at(last.team_at) == name {
    before + [finisher]
  } else {
    before
  }
}

// Each team's finishers are in its own shard, in order.
spec fn are_members(shards: [List<Member>], finishers: [Finisher], entries: Entries) -> Bool {
  shards.size == shard_count
    and (every shard, members in shards {
      every member in members { shard_of(entries.texts.text_at(member.team_at)) == shard }
    })
    and every name: List<u8> {
      finishers_named(shards[shard_of(name)], name, entries) == team_among(finishers, name, entries)
    }
}

spec fn are_split(
  complete: [Team],
  incomplete: [Team],
  shards: [List<Team>],
  team_size: Int,
) -> Bool {
  complete.size + incomplete.size == shards.sum(shard => shard.size)
    and (every team in complete {
      team.scorers.size == team_size and any shard in shards { shard.has(team) }
    })
    and (every team in incomplete {
      team.scorers.size != team_size and any shard in shards { shard.has(team) }
    })
    and every total: Int {
      faster_teams(complete, total, team_size)
        == shards.sum(shard => faster_teams(shard, total, team_size))
    }
}
