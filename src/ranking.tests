import ./course
import ./entries

type Lap = Int where 1 <= it <= 4
type NearForty = Int where 39 <= it <= 41
data Person { gender: Gender, age: NearForty?, time: Lap? }

test "a place counts those in the same group who were faster" (people: List<Person>) {
  race = course.parse("checkpoint start 0\ncheckpoint finish 1\nwave A 0:00:00\nages 40")
  var list = "bib,name,gender,age,wave,team\n"
  for bib, person in people {
    age = if person.age is some(years) { "{years}" } else { "" }
    list.add("{bib},,{person.gender.letter},{age},A,\n")
  }

  var expected = List<(Finisher, Standing)>(), batches = List.filled(2, List<Finisher>())
  for runner, person in people {
    time = person.time else continue
    faster = people.filter(other => other.time is some(theirs) and theirs < time)
    alike = faster.filter(other => other.gender == person.gender)
    group_place = person.age.map(
      age => Size(
        1 + alike.count(other => other.age is some(theirs) and (theirs < 40) == (age < 40))
      )
    )
    finisher = Finisher { time, runner: u32(runner), finish: 0 }
    batches[Int(runner > 2)].push(finisher)
    expected.push(
      (finisher, Standing { place: 1 + faster.size, gender_place: 1 + alike.size, group_place })
    )
  }

  expected.sort_by(pair => (pair.0.time, pair.0.runner))
  entered = entries.parse(list, race)
  ranked = rank(batches, entered, race.rules)
  expect List.filled_by(ranked.finishers.size, i => (ranked.finishers[i], ranked.standing(i)))
    == expected
  for (finisher, own) in expected {
    expect standing(finisher, batches, entered, race.rules) == own
  }
}
