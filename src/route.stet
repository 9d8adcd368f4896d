// Picks the reads that tell the story of a run, from among repeats and strays.
//
// Taking the first read at each checkpoint in turn isn't enough. A runner who missed a mat and
// walks over it on the way home would lose their finish, and one who passes near the finish
// halfway round would lose the rest of the course.
import ./course { Course, Sighting, further_takes_longer }

// The end of a route that has `length` sightings. `before` is the position of its previous step.
data Step { index: Size, sighting: Sighting, length: Size, before: Size? }

pub spec fn is_by_time(sightings: [Sighting]) -> Bool {
  every j, later in sightings {
    every i in 0..j { sightings[i].time <= later.time }
  }
}

// Nothing was seen earlier at its checkpoint.
pub spec fn is_earliest(sightings: [Sighting], own: Sighting) -> Bool {
  every other in sightings { other.checkpoint != own.checkpoint or own.time <= other.time }
}

// The earliest sightings at the checkpoints make a route, as they nearly always do.
pub spec fn is_usual(course: Course, sightings: [Sighting]) -> Bool {
  every a in sightings {
    every b in sightings {
      if a.checkpoint < b.checkpoint and is_earliest(sightings, a) and is_earliest(sightings, b) {
        course.allows(a, b)
      }
    }
  }
}

// A route has one sighting at each of some checkpoints, in course order and at a possible pace.
// Returns the indexes of the longest. Among equals, going backward from its end, each step is at
// the furthest checkpoint, and then the earliest.
pub fn longest(course: Course, sightings: [Sighting]) -> List<Size> {
  proved require is_by_time(sightings)

  claim every index in result { index < sightings.size }
  claim every j, later in result {
    every i in 0..j { course.allows(sightings[result[i]], sightings[later]) }
  }

  // In a usual run, it has each checkpoint's earliest sighting.
  claim if is_usual(course, sightings) {
    (every index in result { is_earliest(sightings, sightings[index]) })
      and every seen in sightings {
        any index in result { sightings[index].checkpoint == seen.checkpoint }
      }
  }

  steps = steps_through(course, sightings)
  var route = List<Size>(), next = best_step(steps, _ => true)
  while next is some(at) {
    invariant every index in route { index < sightings.size }
    invariant every j, earlier in route {
      every i in 0..j { course.allows(sightings[earlier], sightings[route[i]]) }
    }

    invariant if next is some(k) {
      k < steps.size and every index in route { course.allows(steps[k].sighting, sightings[index]) }
    }

    invariant if is_usual(course, sightings) {
      route.size + (next else -1) + 1 == steps.size
        and every i, index in route { index == steps[steps.size - 1 - i].index }
    }

    route.push(steps[at].index)
    next = steps[at].before
  }

  route.reverse()
  prove if is_usual(course, sightings) {
    every k, step in steps { route[k] == step.index }
  }

  route
}

// Each step is one of the first `count` sightings, and can follow the step before it.
spec fn are_steps(course: Course, sightings: [Sighting], count: Int, steps: [Step]) -> Bool {
  every k, step in steps {
    step.index < count
      and sightings.get(step.index) == step.sighting
      and if step.before is some(at) {
        at < k and course.allows(steps[at].sighting, step.sighting)
      } else {
        true
      }
  }
}

// The steps make one route, through the earliest sighting at each checkpoint of the first `count`.
spec fn is_one_route(sightings: [Sighting], count: Int, steps: [Step]) -> Bool {
  (every k, step in steps {
    step.length == k + 1
      and (step.before else -1) == k - 1
      and is_earliest(sightings, step.sighting)
      and every i in 0..k { steps[i].sighting.checkpoint < step.sighting.checkpoint }
  })
    and every i, seen in sightings {
      i >= count or any step in steps { step.sighting.checkpoint == seen.checkpoint }
    }
}

// A later read at a checkpoint is only kept if it ends a longer route than the earlier ones did,
// so a chip that lies on a mat all day adds nothing to the steps that are searched.
fn steps_through(course: Course, sightings: [Sighting]) -> List<Step> {
  proved require is_by_time(sightings)

  claim are_steps(course, sightings, sightings.size, result)
  claim if is_usual(course, sightings) { is_one_route(sightings, sightings.size, result) }

  var steps = List<Step>()
  for index, sighting in sightings {
    invariant are_steps(course, sightings, index, steps)
    invariant if is_usual(course, sightings) { is_one_route(sightings, index, steps) }

    spec is_new = every step in steps { step.sighting.checkpoint != sighting.checkpoint }
    prove if is_usual(course, sightings) and is_new { is_earliest(sightings, sighting) }
    prove if is_usual(course, sightings) and is_new {
      every step in steps { course.allows(step.sighting, sighting) }
    }

    before = best_step(steps, step => course.is_possible(step.sighting, sighting))
    length = if before is some(at) { steps[at].length + 1 } else { 1 }
    if not steps.any(
      step => step.sighting.checkpoint == sighting.checkpoint and step.length >= length
    ) {
      prove if is_usual(course, sightings) { is_new and (before else -1) == steps.size - 1 }
      steps.push(Step { index, sighting, length, before })
    }
  }

  steps
}

fn best_step(steps: [Step], is_allowed: fn(Step) -> Bool) -> Size? {
  claim if result is some(at) { at < steps.size and is_allowed(steps[at]) }
  claim every step in steps {
    not is_allowed(step) or (result is some(at) and step.length <= steps[at].length)
  }

  var best: Size? = none
  for at, step in steps {
    is_better = best is not some(other) or step.merit() > steps[other].merit()
    if is_better and is_allowed(step) { best = at }
  }

  best
}

fn Step.merit(self) -> (Size, Size) { (@length, @sighting.checkpoint) }
