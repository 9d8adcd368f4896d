// The course description: checkpoints, waves, and the race's own rules.
must only panic explicitly

import ./clock { Time }
import ./input { Invalid }

pub const max_age = 150
const max_metres = 10_000_000
const max_pace = 3600
const max_count = 1_000_000

pub type Age = Int where 0 <= it <= max_age
pub type Metres = Int where 0 <= it <= max_metres
pub type TeamSize = Int where 1 <= it <= max_count

// Seconds per kilometre, which is also milliseconds per metre.
pub type Pace = Int where 1 <= it <= max_pace

pub data Checkpoint { name: Text, metres: Metres }
pub data Wave { name: Text, gun: Time }

// In course order. The first is the start, and the last is the finish.
pub type Checkpoints = List<Checkpoint> where it.size >= 2

spec fn go_further(checkpoints: [Checkpoint]) -> Bool {
  every j, later in checkpoints {
    (j > 0 or later.metres == 0) and every i in 0..j { checkpoints[i].metres < later.metres }
  }
}

pub type Course {
  pub readonly checkpoints: Checkpoints,
  pub readonly waves: List<Wave>,
  pub readonly rules: Rules,
}
  claim go_further(@checkpoints)

pub data Rules {
  age_limits: List<Age> = [20, 30, 40, 50, 60, 70],  // where each group but the youngest begins
  team_size: TeamSize = 4,
  may_miss: Size = 0,
  fastest: Pace = 120,
}

pub fn Course.finish(self) -> Size { @checkpoints.size - 1 }

pub fn Course.checkpoint(self, index: Size) -> read Checkpoint {
  @checkpoints.get(index) else panic("a checkpoint's index comes from this course")
}

pub fn Course.wave(self, index: Size) -> read Wave {
  @waves.get(index) else panic("a wave's index comes from this course")
}

pub fn Course.find_checkpoint(self, name: Str) -> Size? {
  @checkpoints.find_where(checkpoint => checkpoint.name == name)
}

// One runner's being at a checkpoint at a time. They sort by time.
pub data Sighting { time: Time, checkpoint: Size }

Sighting is Ordered

// How long the fastest pace takes from the start to the checkpoint.
pub spec fn Course.least_time(self, checkpoint: Int) -> Int {
  claim result >= 0 and (checkpoint != 0 or result == 0)

  (@checkpoints.get(checkpoint)?.metres else 0) * @rules.fastest
}

pub proof fn further_takes_longer(course: Course) {
  claim every j in 0..course.checkpoints.size {
    every i in 0..j { course.least_time(i) < course.least_time(j) }
  }
}

pub spec fn Course.allows(self, from: Sighting, to: Sighting) -> Bool {
  from.checkpoint < to.checkpoint < @checkpoints.size
    and to.time - from.time >= @least_time(to.checkpoint) - @least_time(from.checkpoint)
}

// Says whether someone could get from one to the other, going forward at the fastest pace.
pub fn Course.is_possible(self, from: Sighting, to: Sighting) -> Bool {
  claim if result { from.checkpoint < to.checkpoint and from.time < to.time }
  claim result == @allows(from, to)

  metres = @checkpoint(to.checkpoint).metres - @checkpoint(from.checkpoint).metres
  from.checkpoint < to.checkpoint and metres > 0 and to.time - from.time >= metres * @rules.fastest
}

// How long the fastest pace takes from one checkpoint to another.
pub fn Course.least_leg(self, from: Size, to: Size) -> Int {
  claim result == @least_time(to) - @least_time(from)

  (@checkpoint(to).metres - @checkpoint(from).metres) * @rules.fastest
}

// How long the fastest pace takes over the whole course. No credit may take anyone below it.
pub fn Course.fastest_time(self) -> Int {
  claim result == @least_time(@finish())

  @least_leg(0, @finish())
}

// Groups are numbered from the youngest.
pub fn Rules.age_group(self, age: Age) -> Size { @age_limits.count(limit => limit <= age) }

pub fn Rules.age_group_name(self, group: Size) -> Text {
  require group <= @age_limits.size

  youngest = if group == 0 { 0 } else { @age_limits[group - 1] }
  if @age_limits.get(group) is some(next) { "{youngest}-{next - 1}" } else { "{youngest}+" }
}

pub fn parse(text: Str) -> Course {
  var checkpoints = List<Checkpoint>(), waves = List<Wave>(), rules = Rules {}
  var rules_given = Set<Text>()
  input.each_statement(text, (_, statement) => {
    words = statement.words().list()
    match words {
      ["checkpoint", name, metres] => add_checkpoint(edit checkpoints, name, metres)
      ["wave", name, gun] => add_wave(edit waves, name, gun)
      else => {
        rules.set(words)
        rule = words.first() else panic("a statement isn't blank")
        if rules_given.has(rule) { fail Invalid { message: "'{rule}' is given twice" } }
        rules_given.add(rule)
      }
    }
  })

  if checkpoints.size < 2 {
    fail Invalid { message: "a course needs a start and a finish" }
  }

  if waves.is_empty() { fail Invalid { message: "a course needs a wave" } }
  Course { checkpoints, waves, rules }
}

// A checkpoint's name begins the names of its logs, and ends there at a dot.
const name_letters = ascii_set_where(c => c is 'a'..='z' | 'A'..='Z' | '0'..='9' | '-' | '_')

fn add_checkpoint(edit checkpoints: List<Checkpoint>, name: Str, distance: Str) {
  if name.skip(0, name_letters) < name.size {
    fail Invalid { message: "a checkpoint's name can only have letters, digits, - and _" }
  }

  if checkpoints.any(other => other.name == name) {
    fail Invalid { message: "there are two checkpoints called '{name}'" }
  }

  metres = input.number(distance, "a distance in metres", 0, max_metres)
  if checkpoints.last() is some(before) {
    if metres <= before.metres {
      fail Invalid { message: "'{name}' must be further along than '{before.name}'" }
    }
  } else if metres != 0 {
    fail Invalid { message: "the first checkpoint is the start, so it must be at 0 metres" }
  }

  checkpoints.push(Checkpoint { name, metres })
}

fn add_wave(edit waves: List<Wave>, name: Str, gun: Str) {
  if waves.any(other => other.name == name) {
    fail Invalid { message: "there are two waves called '{name}'" }
  }

  waves.push(Wave { name, gun: input.time(gun) })
}

fn Rules.set(edit self, words: [Str]) {
  match words {
    ["ages", ..] => @age_limits = parse_age_limits(words[1..])
    ["team-size", count] => @team_size = input.number(count, "team-size", 1, max_count)
    ["may-miss", count] => @may_miss = input.number(count, "may-miss", 0, max_count)
    ["fastest", pace] => @fastest = input.number(pace, "seconds per kilometre", 1, max_pace)
    else => fail Invalid {
      message: "expected checkpoint NAME METRES, wave NAME TIME, ages AGE..., team-size COUNT, "
        + "may-miss COUNT or fastest SECONDS",
    }
  }
}

fn parse_age_limits(words: [Str]) -> List<Age> {
  var limits = List<Age>()
  for word in words {
    age = input.number(word, "an age", 1, max_age)
    if limits.last() is some(before) and age <= before {
      fail Invalid { message: "the ages must go up" }
    }

    limits.push(age)
  }

  limits
}
