// Places overall, by gender and by age group.
part proofs/ranking

import parallel
import ./course { Age, Rules }
import ./entries { Entries, Entry, Gender }

// `time` is the one that's ranked, and `finish` is on the race clock.
pub data Finisher { time: Size, runner: u32, finish: u32 }

// Numbers each gender's age groups from the youngest, one gender after another.
pub fn category(entry: Entry, rules: Rules) -> Int? {
  category_at(entry.gender, try entry.age(), rules)
}

fn category_at(gender: Gender, age: Age, rules: Rules) -> Int {
  Int(gender) * (rules.age_limits.size + 1) + rules.age_group(age)
}

fn category_count(rules: Rules) -> Size { Gender.all.size * (rules.age_limits.size + 1) }

// Each gender's category for each age, and `category_count` for a runner who gave none.
type Categories { by_gender: [[u16; 256]; 3] }

fn Categories.new(rules: Rules) -> Categories {
  claim result.are_for(rules)

  var by_gender = [[u16(category_count(rules)); 256]; 3]
  for done, gender in Gender.all {
    for age in 0..course.max_age + 1 {
      invariant are_filled(by_gender, rules, done, age)

      by_gender[Int(gender)][age] = u16(category_at(gender, age, rules))
    }
  }

  Categories { by_gender }
}

inline fn Categories.of(self, entry: Entry) -> u16 {
  @by_gender[Int(entry.gender)][entry.age() else 255]
}

// A runner who gave no age has no place in an age group.
pub data Standing { place: Size, gender_place: Size, group_place: Size? }

pub spec fn is_same_gender(a: Finisher, b: Finisher, entries: Entries) -> Bool {
  entries.all.get(a.runner)?.gender == entries.all.get(b.runner)?.gender
}

pub spec fn age_group_of(finisher: Finisher, entries: Entries, rules: Rules) -> Int? {
  age = try (try entries.all.get(finisher.runner)).age()
  rules.age_limits.count(limit => limit <= age)
}

// Each place is one more than the number in that group who were faster. The published files and
// `explain` both claim this, and it allows only one answer.
pub spec fn Standing.is_right(
  self,
  own: Finisher,
  all: [Finisher],
  entries: Entries,
  rules: Rules,
) -> Bool {
  group = age_group_of(own, entries, rules)
  @place == 1 + all.count(other => other.time < own.time)
    and @gender_place
      == 1 + all.count(other => other.time < own.time and is_same_gender(other, own, entries))
    and (@group_place is none) == (group is none)
    and (@group_place is not some(place)
      or place
        == 1 + all.count(
          other => other.time < own.time
            and is_same_gender(other, own, entries)
            and age_group_of(other, entries, rules) == group
        ))
}

pub spec fn everyone(batches: [List<Finisher>]) -> [Finisher] { batches.flat_map(batch => batch) }

// Finds one finisher's places by counting, which is quicker than ranking everyone.
pub fn standing(
  own: Finisher,
  batches: [List<Finisher>],
  entries: Entries,
  rules: Rules,
) -> Standing {
  claim result.is_right(own, everyone(batches), entries, rules)

  categories = Categories.new(rules)
  counts = parallel.map(batches, batch => count_faster(own, batch, entries, categories))
  proof counts_add_up(counts, batches, own, entries, categories)
  proof categories_are_groups(own, everyone(batches), entries, rules, categories)
  has_age = entries.at(own.runner).age() is not none
  Standing {
    place: 1 + counts.sum(count => count.overall),
    gender_place: 1 + counts.sum(count => count.gender),
    group_place: if has_age { 1 + counts.sum(count => count.category) } else { none },
  }
}

// How many were faster than a runner.
data Faster { overall: Int, gender: Int, category: Int }

fn count_faster(
  own: Finisher,
  batch: [Finisher],
  entries: Entries,
  categories: Categories,
) -> Faster {
  claim are_counts(result, own, batch, entries, categories)

  entry = entries.at(own.runner)
  group = categories.of(entry)
  var overall = 0, gender = 0, category = 0
  for i, other in batch {
    invariant are_counts(Faster { overall, gender, category }, own, batch[..i], entries, categories)

    (rival, is_faster) = (entries.all[other.runner], other.time < own.time)
    overall += Int(is_faster)
    gender += Int(is_faster & (rival.gender == entry.gender))
    category += Int(is_faster & (categories.of(rival) == group))
  }

  Faster { overall, gender, category }
}

// Whom a finisher is placed among.
type Scope = overall | gender | category

// `finishers` is by time, and then by bib. A *position* is an index into it, and into the lists of
// groups and places. Those who gave no age have the category after the last.
pub type Ranking {
  pub readonly finishers: List<Finisher>,
  pub readonly by_category: List<u32>,  // the positions of those who have one
  categories: List<u16>,
  no_category: Size,
  places: List<List<u32>>,  // for each Scope
}

pub inline fn Ranking.category(self, position: Size) -> Size? {
  if @categories[position] == @no_category { none } else { @categories[position] }
}

pub inline fn Ranking.standing(self, position: Size) -> Standing {
  Standing {
    place: @places[Int(Scope.overall)][position],
    gender_place: @places[Int(Scope.gender)][position],
    group_place: if @category(position) is none {
      none
    } else {
      @places[Int(Scope.category)][position]
    },
  }
}

pub inline fn Ranking.prefetch(self, position: Size) {
  @finishers.prefetch(position)
  @categories.prefetch(position)
  @places[Int(Scope.overall)].prefetch(position)
  @places[Int(Scope.category)].prefetch(position)
}

// Only the finishers' times and entries decide a place, and not the order that they're in.
pub proof fn order_changes_no_standing(
  standing: Standing,
  own: Finisher,
  a: [Finisher],
  b: [Finisher],
  entries: Entries,
  rules: Rules,
) {
  require is_permutation(a, b)

  claim standing.is_right(own, a, entries, rules) == standing.is_right(own, b, entries, rules)
}

data Groups { gender: u16, category: u16 }

// Takes the finishers in order of bib.
pub fn rank(take batches: List<List<Finisher>>, entries: Entries, rules: Rules) -> Ranking {
  // Everyone is listed once, in order of time, beside their own places.
  claim is_permutation(result.finishers, everyone(batches)) and is_by_time(result.finishers)
  claim every position, own in result.finishers {
    result.standing(position).is_right(own, everyone(batches), entries, rules)
  }

  var finishers = joined(batches)
  parallel.sort_by_int(edit finishers, finisher => finisher.time)
  no_category = category_count(rules)

  // In order of time the entries are all over memory, so their groups are first copied out.
  categories = Categories.new(rules)
  by_runner = parallel.map(entries.all, entry => Groups {
    gender: u16(Int(entry.gender)),
    category: categories.of(entry),
  })

  both = parallel.map(finishers, finisher => by_runner[finisher.runner])
  groups: List<List<u16>> = parallel.filled_by(Scope.all.size, i => match Scope.all[i] {
    :overall => List.filled(both.size, u16(0))
    :gender => both.map(own => own.gender)
    :category => both.map(own => own.category)
  })

  (all_places, by_category) = parallel.both_complete(
    () => parallel.map(groups, each => places_within(finishers, each, no_category + 1)),
    () => positions_by_group(groups[Int(Scope.category)], no_category),
  )
  spec in_order = finishers
  spec kinds = groups
  ranked = Ranking {
    finishers,
    by_category,
    categories: groups[Int(Scope.category)],
    no_category,
    places: all_places,
  }

  prove every position, own in in_order {
    ranked.standing(position).is_right(own, everyone(old batches), entries, rules)
  } by {
    groups_are_counted(
      in_order,
      kinds[Int(Scope.overall)],
      kinds[Int(Scope.gender)],
      kinds[Int(Scope.category)],
      position,
      in_order.size,
      entries,
      categories,
    )
    categories_are_groups(own, in_order, entries, rules, categories)
    order_changes_no_standing(
      ranked.standing(position),
      own,
      in_order,
      everyone(old batches),
      entries,
      rules,
    )
  }

  ranked
}

fn joined(take batches: List<List<Finisher>>) -> List<Finisher> {
  claim result == everyone(batches)

  var bounds: List<Int> = [0]
  for i, batch in batches { bounds.push(bounds[i] + batch.size) }

  var all = List.filled(bounds[batches.size], Finisher { time: 0, runner: 0, finish: 0 })
  parallel.parts(edit all, bounds, (i, edit share) => {
    invariant all[..bounds[i]] == everyone(batches[..i])

    share.copy_from(batches[i])
  })

  all
}

pub spec fn is_by_time(finishers: [Finisher]) -> Bool {
  every j in 0..finishers.size {
    every i in 0..j { finishers[i].time <= finishers[j].time }
  }
}

// Counts those of the first `count` finishers who are in the group and beat the time.
spec fn faster_among(
  finishers: [Finisher],
  groups: [u16],
  group: Int,
  time: Int,
  count: Int,
) -> Int {
  if not (0 < count <= min(finishers.size, groups.size)) { return 0 }
  faster_among(finishers, groups, group, time, count - 1)
    + Int(groups[count - 1] == group and finishers[count - 1].time < time)
}

// How many of a group have been passed, and the time and place of the last.
data Progress { count: u32 = 0, time: Int = -1, place: u32 = 0 }

// Returns each finisher's place among those in the same group.
fn places_within(finishers: [Finisher], groups: [u16], group_count: Size) -> List<u32> {
  require groups.size == finishers.size
  proved require is_by_time(finishers)

  claim result.size == finishers.size

  // A place is one more than the number in the group who were faster.
  claim every i in 0..finishers.size {
    result[i] == 1 + faster_among(finishers, groups, groups[i], finishers[i].time, finishers.size)
  }

  var progress = List.filled(group_count, Progress {}), out = List.filled(finishers.size, u32(0))
  for i, finisher in finishers {
    invariant every j in 0..i {
      out[j] == 1 + faster_among(finishers, groups, groups[j], finishers[j].time, i)
    }

    invariant every g, own in progress {
      (every later in i..finishers.size { own.time <= finishers[later].time })
        and (own.time < 0 or own.place == 1 + faster_among(finishers, groups, g, own.time, i))
    }

    invariant every g, own in progress {
      every time: Int {
        if time > own.time { faster_among(finishers, groups, g, time, i) == own.count }
      }
    }

    edit group = progress[groups[i]]
    group.count += 1
    group.place = if finisher.time == group.time { group.place } else { group.count }
    group.time = finisher.time
    out[i] = group.place
  }

  out
}

// A counting sort, which leaves out the group that's numbered `count`.
fn positions_by_group(groups: [u16], count: Size) -> List<u32> {
  var next = List<Size>.filled(count + 2, 0)
  for group in groups { next[Int(group) + 1] += 1 }
  for group in 1..next.size { next[group] += next[group - 1] }

  kept = next[count]
  var positions = List.filled(groups.size, u32(0))
  for position, group in groups {
    positions[next[group]] = u32(position)
    next[group] += 1
  }

  positions.truncate(kept)
  positions
}
