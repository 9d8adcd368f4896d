// Why counting by the table of categories gives each group's places.
part of ranking

spec fn category_number(gender: Int, age: Int, rules: Rules) -> Int {
  group_count = rules.age_limits.size + 1
  if age > course.max_age {
    3 * group_count
  } else {
    gender * group_count + rules.age_limits.count(limit => limit <= age)
  }
}

// The table has the first `genders`, and the next one's first `ages`.
spec fn are_filled(table: [[u16; 256]; 3], rules: Rules, genders: Int, ages: Int) -> Bool {
  every gender in 0..3 {
    every age in 0..256 {
      is_done = gender < genders or (gender == genders and age < ages)
      table[gender][age] == category_number(gender, if is_done { age } else { 255 }, rules)
    }
  }
}

spec fn Categories.are_for(self, rules: Rules) -> Bool { are_filled(@by_gender, rules, 3, 0) }

spec fn Categories.number_of(self, finisher: Finisher, entries: Entries) -> Int {
  entry = entries.all.get(finisher.runner) else return -1
  @of(entry)
}

spec fn are_counts(
  counts: Faster,
  own: Finisher,
  all: [Finisher],
  entries: Entries,
  categories: Categories,
) -> Bool {
  counts.overall == all.count(other => other.time < own.time)
    and counts.gender
      == all.count(other => other.time < own.time and is_same_gender(other, own, entries))
    and counts.category == in_category(own, all, entries, categories)
}

spec fn in_category(
  own: Finisher,
  all: [Finisher],
  entries: Entries,
  categories: Categories,
) -> Int {
  all.count(
    other => other.time < own.time
      and categories.number_of(other, entries) == categories.number_of(own, entries)
  )
}

proof fn counts_add_up(
  counts: [Faster],
  batches: [List<Finisher>],
  own: Finisher,
  entries: Entries,
  categories: Categories,
) {
  require counts.size == batches.size,
    every i, batch in batches { are_counts(counts[i], own, batch, entries, categories) }
  decreases counts.size

  spec all = everyone(batches)
  claim counts.sum(count => count.overall) == all.count(other => other.time < own.time)
  claim counts.sum(count => count.gender)
    == all.count(other => other.time < own.time and is_same_gender(other, own, entries))
  claim counts.sum(count => count.category) == in_category(own, all, entries, categories)

  if counts.size > 0 {
    spec last = counts.size - 1
    counts_add_up(counts[..last], batches[..last], own, entries, categories)
  }
}

proof fn categories_are_groups(
  own: Finisher,
  all: [Finisher],
  entries: Entries,
  rules: Rules,
  categories: Categories,
) {
  require categories.are_for(rules)

  spec group = age_group_of(own, entries, rules)
  claim if own.runner < entries.all.size {
    (group is none) == (categories.number_of(own, entries) == 3 * (rules.age_limits.size + 1))
  }

  claim if group is not none {
    in_category(own, all, entries, categories) == all.count(
      other => other.time < own.time
        and is_same_gender(other, own, entries)
        and age_group_of(other, entries, rules) == group
    )
  }

  prove every other in all {
    group is none
      or (categories.number_of(other, entries) == categories.number_of(own, entries))
        == (is_same_gender(other, own, entries) and age_group_of(other, entries, rules) == group)
  }
}

proof fn groups_are_counted(
  all: [Finisher],
  zeros: [u16],
  genders: [u16],
  numbers: [u16],
  position: Int,
  count: Int,
  entries: Entries,
  categories: Categories,
) {
  require 0 <= position < all.size, 0 <= count <= all.size
  require zeros.size == all.size, genders.size == all.size, numbers.size == all.size
  require every i, each in all {
    each.runner < entries.all.size
      and zeros[i] == 0
      and genders[i] == Int(entries.all[each.runner].gender)
      and numbers[i] == categories.number_of(each, entries)
  }

  decreases count

  spec own = all[position]
  claim faster_among(all, zeros, 0, own.time, count)
    == all[..count].count(other => other.time < own.time)
  claim faster_among(all, genders, genders[position], own.time, count)
    == all[..count].count(other => other.time < own.time and is_same_gender(other, own, entries))
  claim faster_among(all, numbers, numbers[position], own.time, count)
    == in_category(own, all[..count], entries, categories)

  if count > 0 {
    groups_are_counted(all, zeros, genders, numbers, position, count - 1, entries, categories)
  }
}
