import ./course
import ./entries { Gender }

expect places([]) == []
expect places([30, 20, 10, 20]) == [4, 2, 1, 2]

type Lap = Int where 1 <= it <= 4
type NearForty = Int where 39 <= it <= 41
data Person { gender: Gender, age: NearForty?, time: Lap? }

test "a place counts those in the same group who were faster" (people: List<Person>) {
  race = course.parse("checkpoint start 0\ncheckpoint finish 1\nwave A 0:00:00\nages 40")
  var list = "bib,name,gender,age,wave,team\n"
  for bib, person in people {
    age = if person.age is some(years) { "{years}" } else { "" }
    list.add("{bib},,{person.gender.letter},{age},A,\n")
  }

  var expected = List<Finisher>(), times = List<Size?>()
  for runner, person in people {
    times.push(person.time)
    time = person.time else continue
    faster = people.filter(other => other.time is some(theirs) and theirs < time)
    alike = faster.filter(other => other.gender == person.gender)
    group_place = person.age.map(
      age => 1 + alike.count(other => other.age is some(theirs) and (theirs < 40) == (age < 40))
    )
    expected.push(Finisher {
      runner,
      time,
      place: 1 + faster.size,
      gender_place: 1 + alike.size,
      group_place,
    })
  }

  expected.sort_by(finisher => (finisher.time, finisher.runner))
  expect rank(times, entries.parse(list, race), race.rules) == expected
}
