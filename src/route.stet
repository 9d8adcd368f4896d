// Picks the reads that tell the story of a run, from among repeats and strays.
//
// Taking the first read at each checkpoint in turn isn't enough. A runner who missed a mat and
// walks over it on the way home would lose their finish, and one who passes near the finish
// halfway round would lose the rest of the course.
import ./course { Course, Sighting }

// The end of a route that has `length` sightings. `before` is the position of its previous step.
data Step { index: Size, sighting: Sighting, length: Size, before: Size? }

// A route has one sighting at each of some checkpoints, in course order and at a possible pace.
// Returns the indexes of the longest. Among equals, going backward from its end, each step is at
// the furthest checkpoint, and then the earliest. `sightings` has to be in order of time.
pub fn longest(course: Course, sightings: [Sighting]) -> List<Size> {
  // A later read at a checkpoint is only kept if it ends a longer route than the earlier ones did,
  // so a chip that lies on a mat all day adds nothing to the steps that are searched.
  var steps = List<Step>()
  for index, sighting in sightings {
    before = best_step(steps, step => course.is_possible(step.sighting, sighting))
    length = if before is some(at) { steps[at].length + 1 } else { 1 }
    if not steps.any(
      step => step.sighting.checkpoint == sighting.checkpoint and step.length >= length
    ) {
      steps.push(Step { index, sighting, length, before })
    }
  }

  var route = List<Size>(), next = best_step(steps, _ => true)
  while next is some(at) {
    route.push(steps[at].index)
    next = steps[at].before
  }

  route.reverse()
  route
}

fn best_step(steps: [Step], is_allowed: fn(Step) -> Bool) -> Size? {
  var best: Size? = none
  for at, step in steps {
    is_better = best is not some(other) or step.merit() > steps[other].merit()
    if is_better and is_allowed(step) { best = at }
  }

  best
}

fn Step.merit(self) -> (Size, Size) { (@length, @sighting.checkpoint) }
