// What a judged run has to be, for the claims in run.stet and its other parts. There's no code
// here.
part of run

// The time that the runner can't have begun before: an official start, or else their gun.
pub spec fn earliest_start(visits: [Visit], gun: Time) -> Time {
  if visits.first() is some(:official(time)) { time } else { gun }
}

// Each time is an official's, or else from one of the runner's reads there that wasn't thrown out.
pub spec fn has_evidence(visits: [Visit], gun: Time, rulings: [Ruling], reads: [Sighting]) -> Bool {
  every checkpoint, visit in visits {
    (visit is :official(_)) == gives_time(rulings, checkpoint)
      and (visit is not :official(given)
        or rulings.has(:time(Sighting { time: given, checkpoint })))
      and (visit is not :chip(time)
        or (reads.has(Sighting { time, checkpoint })
          and not rulings.has(:void(checkpoint))
          and time >= earliest_start(visits, gun)))
  }
}

// The times are in course order, and at a possible pace from the gun and from each other.
pub spec fn is_possible_run(visits: [Visit], course: Course, gun: Time) -> Bool {
  every j, visit in visits {
    visit.time() is not some(time)
      or (time - earliest_start(visits, gun) >= course.least_time(j) and every i in 0..j {
        visits[i].time() is not some(before)
          or time - before >= course.least_time(j) - course.least_time(i)
      })
  }
}

// The time is the finish, less the start, plus penalties, less credits.
pub spec fn Run.adds_up(self, gun: Time, rulings: [Ruling]) -> Bool {
  @visits.size >= 2
    and @start == (@visits[0].time() else gun)
    and @penalty == penalties(rulings)
    and @credit == credits(rulings)
    and (@time is not some(time)
      or (@visits[@visits.size - 1].time() is some(finish)
        and time == finish - @start + @penalty - @credit))
}

// Each read has the verdict that's true of it.
pub spec fn Run.has_reasons(self, gun: Time, rulings: [Ruling], reads: [Sighting]) -> Bool {
  @verdicts.size == reads.size
    and every i, verdict in @verdicts { verdict == reason_for(reads, i, @visits, gun, rulings) }
}

pub spec fn reason_for(
  reads: [Sighting],
  i: Int,
  visits: [Visit],
  gun: Time,
  rulings: [Ruling],
) -> Verdict {
  require 0 <= i < reads.size

  read = reads[i]
  if rulings.has(:void(read.checkpoint)) { return :voided }
  if gives_time(rulings, read.checkpoint) { return :overruled }
  if read.time < earliest_start(visits, gun) { return :before_start }
  some(:chip(used)) = visits.get(read.checkpoint) else return :out_of_sequence
  if read.time < used { return :out_of_sequence }
  if read.time == used and every j in 0..i { reads[j] != read } { :used } else { :repeat }
}

// Each checkpoint that has no time says why.
pub spec fn names_its_gaps(
  visits: [Visit],
  course: Course,
  rulings: [Ruling],
  reads: [Sighting],
) -> Bool {
  end = end_of_run(course, last_seen(visits), rulings, reads)
  every checkpoint, visit in visits {
    visit.time() is not none
      or visit
        == if end is some(furthest) {
          gap_at(visits, checkpoint, furthest, rulings, reads)
        } else {
          untimed_gap_at(course, checkpoint, rulings, reads)
        }
  }
}

// A run that has no times goes as far as any mat that read the runner at a possible pace from
// another.
pub spec fn untimed_gap_at(
  course: Course,
  checkpoint: Int,
  rulings: [Ruling],
  reads: [Sighting],
) -> Visit {
  is_reached = any arrival in reads {
    0 <= checkpoint <= arrival.checkpoint and is_run_to(course, rulings, reads, arrival)
  }

  if not is_reached { return :not_reached }
  if rulings.has(:excuse(checkpoint)) { return :excused }
  was_read = any read in reads { read.checkpoint == checkpoint }
  if was_read and not rulings.has(:void(checkpoint)) { :doubtful } else { :missed }
}

// A run ends at its last time. If its finish is in doubt, it takes in every checkpoint and read.
pub spec fn end_of_run(
  course: Course,
  last: Sighting?,
  rulings: [Ruling],
  reads: [Sighting],
) -> Sighting? {
  if not doubts_finish(course, last, rulings, reads) { return last }
  Sighting { checkpoint: course.finish() + 1, time: clock.end_of_clock - 1 }
}

// The finish has no time, but its mat read the runner after they'd come round, and after any time
// that they have between the start and the finish.
pub spec fn doubts_finish(
  course: Course,
  last: Sighting?,
  rulings: [Ruling],
  reads: [Sighting],
) -> Bool {
  not rulings.has(:void(course.finish())) and any arrival in reads {
    arrival.checkpoint == course.finish()
      and (last is not some(seen)
        or seen.checkpoint == 0
        or (seen.checkpoint < arrival.checkpoint and seen.time < arrival.time))
      and any read in reads {
        not rulings.has(:void(read.checkpoint))
          and (course.allows(read, arrival)
            or (0 < read.checkpoint < arrival.checkpoint and read.time < arrival.time))
      }
  }
}

pub spec fn last_seen(visits: [Visit]) -> Sighting? {
  checkpoint = try visits.find_last_where(visit => visit.time() is not none)
  Sighting { time: try visits[checkpoint].time(), checkpoint: try Size.of(checkpoint) }
}

pub spec fn gap_at(
  visits: [Visit],
  checkpoint: Int,
  furthest: Sighting,
  rulings: [Ruling],
  reads: [Sighting],
) -> Visit {
  if not (0 <= checkpoint < furthest.checkpoint) { return :not_reached }
  if rulings.has(:excuse(checkpoint)) { return :excused }
  was_read = any read in reads { read.checkpoint == checkpoint and read.time <= furthest.time }
  is_questioned = was_read or hints_at_stray_finish(visits, checkpoint, reads)
  if is_questioned and not rulings.has(:void(checkpoint)) { :doubtful } else { :missed }
}

// The checkpoint was skipped on the way to a chip's finish. But its mat read the runner after that,
// or the finish mat did more than 60 seconds after it.
pub spec fn hints_at_stray_finish(visits: [Visit], checkpoint: Int, reads: [Sighting]) -> Bool {
  visits.last() is some(:chip(finish))
    and is_in_last_gap(visits, checkpoint)
    and any read in reads {
      (read.checkpoint == checkpoint and read.time > finish)
        or (read.checkpoint == visits.size - 1 and read.time - finish > 60_000)
    }
}

// It's between the start and the finish, and there's no time at it, or between it and the finish.
pub spec fn is_in_last_gap(visits: [Visit], checkpoint: Int) -> Bool {
  0 < checkpoint < visits.size - 1
    and every later in checkpoint..visits.size - 1 { visits[later].time() is none }
}

// It's a read that's possible from an earlier one, and neither was thrown out.
pub spec fn is_run_to(
  course: Course,
  rulings: [Ruling],
  reads: [Sighting],
  arrival: Sighting,
) -> Bool {
  not rulings.has(:void(arrival.checkpoint)) and any read in reads {
    course.allows(read, arrival) and not rulings.has(:void(read.checkpoint))
  }
}

pub spec fn have_same_reads(a: [Sighting], b: [Sighting]) -> Bool {
  (every read in a { b.has(read) }) and every read in b { a.has(read) }
}

// Given the times at the checkpoints, this decides all the rest of a run.
pub spec fn Run.is_settled(
  self,
  course: Course,
  gun: Time,
  rulings: [Ruling],
  reads: [Sighting],
) -> Bool {
  @visits.size == course.checkpoints.size
    and @has_reasons(gun, rulings, reads)
    and names_its_gaps(@visits, course, rulings, reads)
    and @follows_its_visits(course, gun, rulings)
}

pub spec fn Run.follows_its_visits(self, course: Course, gun: Time, rulings: [Ruling]) -> Bool {
  @adds_up(gun, rulings)
    and @status == status_of(@visits, course.rules.may_miss, rulings.has(:disqualify))
    and (@time is not none) == (@status is :finished)
}

// Passing then allows a possible pace from the nearest time earlier on the course, or else the gun,
// and to the nearest time further on, which there has to be.
pub spec fn could_pass(visits: [Visit], course: Course, gun: Time, passing: Sighting) -> Bool {
  if passing.checkpoint >= visits.size { return false }
  before = last_seen(visits[..passing.checkpoint]) else Sighting { checkpoint: 0, time: gun }
  after = seen_after(visits, passing.checkpoint) else return false
  course.allows(before, passing) and course.allows(passing, after)
}

pub spec fn seen_after(visits: [Visit], checkpoint: Int) -> Sighting? {
  if not (0 <= checkpoint < visits.size) { return none }
  next = checkpoint + 1 + try visits[checkpoint + 1..].find_where(visit => visit.time() is not none)
  Sighting { time: try visits[next].time(), checkpoint: try Size.of(next) }
}

pub spec fn is_in_outage(
  visits: [Visit],
  course: Course,
  gun: Time,
  checkpoint: Int,
  outages: [Outage],
) -> Bool {
  any down in outages {
    down.checkpoint == checkpoint and any time: Time {
      down.from <= time <= down.to
        and could_pass(visits, course, gun, Sighting { checkpoint: down.checkpoint, time })
    }
  }
}

// This is all that outages do to the run that was judged without them. Each missed checkpoint that
// isn't voided, and could have been passed during one, is excused. The status and time follow.
pub spec fn Run.allows_for(
  self,
  outages: [Outage],
  judged: Run,
  course: Course,
  gun: Time,
  rulings: [Ruling],
) -> Bool {
  @visits.size == judged.visits.size
    and (every checkpoint, visit in judged.visits {
      @visits[checkpoint]
        == if visit is :missed
            and not rulings.has(:void(checkpoint))
            and is_in_outage(judged.visits, course, gun, checkpoint, outages) {
              :excused
            } else {
              visit
            }
    })
    and @verdicts == judged.verdicts
    and @follows_its_visits(course, gun, rulings)
}

pub spec fn is_late_enough(course: Course, gun: Time, read: Sighting) -> Bool {
  read.checkpoint < course.checkpoints.size
    and read.time - gun >= course.least_time(read.checkpoint)
}

// Of the reads at its checkpoint that could be reached from the gun, none is earlier.
pub spec fn is_first(course: Course, gun: Time, reads: [Sighting], own: Sighting) -> Bool {
  is_late_enough(course, gun, own) and every other in reads {
    other.checkpoint != own.checkpoint
      or own.time <= other.time
      or not is_late_enough(course, gun, other)
  }
}

pub spec fn are_usual(course: Course, gun: Time, reads: [Sighting]) -> Bool {
  every a in reads {
    every b in reads {
      if a.checkpoint < b.checkpoint
          and is_first(course, gun, reads, a)
          and is_first(course, gun, reads, b) {
        course.allows(a, b)
      }
    }
  }
}

pub spec fn has_first_reads(visits: [Visit], course: Course, gun: Time, reads: [Sighting]) -> Bool {
  every checkpoint, visit in visits {
    if visit is :chip(time) {
      reads.has(Sighting { time, checkpoint })
        and is_first(course, gun, reads, Sighting { time, checkpoint })
    } else {
      visit.time() is none and every read in reads {
        read.checkpoint != checkpoint or not is_late_enough(course, gun, read)
      }
    }
  }
}

pub spec fn sightings_of(checkpoint_of_log: [Size], keys: [Int]) -> [Sighting] {
  keys.map(read => Sighting {
    checkpoint: checkpoint_of_log.get(key.log_of(read)) else 0,
    time: Time.of(key.time_of(read)) else 0,
  })
}

// All that's published of them is the same, apart from the reads' verdicts.
pub spec fn Run.is_like(self, other: Run) -> Bool { self == Run { ..other, verdicts: @verdicts } }

// It's the other run, with this much taken off any time that it has.
pub spec fn Run.is_less(self, credit: Int, other: Run) -> Bool {
  @visits == other.visits
    and @verdicts == other.verdicts
    and @start == other.start
    and @penalty == other.penalty
    and @status == other.status
    and if other.time is some(before) {
      @time is some(left) and left == before - credit
    } else {
      @time is none
    }
}
