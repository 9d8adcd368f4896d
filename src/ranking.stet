// Places overall, by gender and by age group.
import ./course { Rules }
import ./entries { Entries, Entry }

// Returns the place of each time, in the same order. Ties go 1, 2, 2, 4.
pub fn places(times: [Int]) -> List<Int> {
  claim result.size == times.size

  // A place is one more than the number who were faster.
  claim every i in 0..times.size { result[i] == 1 + times.count(other => other < times[i]) }

  // Nobody is placed behind or level with someone slower, and equal times share a place.
  claim every i in 0..times.size {
    every j in 0..times.size { (times[i] < times[j]) == (result[i] < result[j]) }
  }

  in_order = times.sorted()
  times.map(time => 1 + count_below(in_order, time))
}

fn count_below(in_order: [Int], time: Int) -> Size {
  proved require every j in 0..in_order.size {
    every i in 0..j { in_order[i] <= in_order[j] }
  }

  claim result == in_order.count(other => other < time)

  in_order.partition_point(other => other < time)
}

// A runner who gave no age has no place in an age group.
pub data Finisher { runner: Size, time: Size, place: Int, gender_place: Int, group_place: Int? }

// Numbers each gender's age groups from the youngest, one gender after another.
pub fn category(entry: Entry, rules: Rules) -> Int? {
  Int(entry.gender) * (rules.age_limits.size + 1) + rules.age_group(try entry.age())
}

// Takes each runner's time, if they have one. Returns the finishers by time, and then by bib.
pub fn rank(times: [Size?], entries: Entries, rules: Rules) -> List<Finisher> {
  var timed = List<Timed>()
  for runner, maybe in times {
    if maybe is some(time) { timed.push(Timed { runner, time }) }
  }

  timed.sort_by_int(each => each.time)
  overall = places(timed.map(each => Int(each.time)))
  by_gender = places_within(timed, runner => Int(entries.at(runner).gender))
  by_group = places_within(timed, runner => category(entries.at(runner), rules))
  List.filled_by(timed.size, i => Finisher {
    runner: timed[i].runner,
    time: timed[i].time,
    place: overall[i],
    gender_place: by_gender[i] else panic("everyone has a gender"),
    group_place: by_group[i],
  })
}

data Timed { runner: Size, time: Size }

fn places_within(timed: [Timed], group_of: fn(Size) -> Int?) -> List<Int?> {
  var groups = Map<Int, List<Size>>()
  for position, each in timed {
    if group_of(each.runner) is some(group) { groups.get_or_insert(group, []).push(position) }
  }

  var out = List<Int?>.filled(timed.size, none)
  for _, members in groups {
    for i, place in places(members.map(position => Int(timed[position].time))) {
      out[members[i]] = place
    }
  }

  out
}
