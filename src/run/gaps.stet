// Says of each checkpoint that has no time whether it's missed, doubtful, excused or not reached.
part of run

// The furthest checkpoint that a run got to. If it ended with a time there, any later read wasn't
// part of it.
data End { checkpoint: Size, time: Time? }

fn End.takes_in(self, read: Sighting) -> Bool { @time is not some(last) or read.time <= last }

// Returns none if nothing shows that they ran.
inline fn end_of(visits: [Visit], course: Course, rulings: [Ruling], reads: [Sighting]) -> End? {
  last = last_timed(visits)
  if is_finish_in_doubt(course, last, rulings, reads) {
    return End { checkpoint: course.finish(), time: none }
  }

  if last is some(seen) { return End { checkpoint: seen.checkpoint, time: seen.time } }
  End { checkpoint: try furthest_run_to(course, rulings, reads), time: none }
}

// A mat that failed is forgiven more readily than a read that doesn't fit. Someone who went with an
// earlier wave, or cut the course, would otherwise gain by having the telling read set aside.
fn mark_gaps(edit visits: [Visit], course: Course, rulings: [Ruling], reads: [Sighting]) {
  proved require has_no_gaps_yet(visits) and visits.size == course.checkpoints.size

  claim have_same_times(visits, old visits) and names_its_gaps(visits, course, rulings, reads)

  end = end_of(visits, course, rulings, reads) else return
  for checkpoint in 0..=end.checkpoint {
    invariant every i, visit in old visits {
      visits[i]
        == if i < checkpoint and visit.time() is none {
          gap_at(old visits, i, bound_of(end), rulings, reads)
        } else {
          visit
        }
    }

    if visits[checkpoint].time() is not none { continue }
    is_doubtful = not rulings.has(:void(checkpoint))
      and (reads.any(read => read.checkpoint == checkpoint and end.takes_in(read))
        or may_be_still_ahead(visits, checkpoint, reads))
    visits[checkpoint] = if rulings.has(:excuse(checkpoint)) {
      :excused
    } else if is_doubtful {
      :doubtful
    } else {
      :missed
    }
  }

  proof same_times_end_alike(visits, old visits)
}

// How long the finish mat may go on reading a finisher without raising a doubt.
const linger_ms = 60_000

// Where the course passes near the finish, its mat may read someone who still has this checkpoint
// to come. Says whether their reads after the finish time suggest that.
fn may_be_still_ahead(visits: [Visit], checkpoint: Size, reads: [Sighting]) -> Bool {
  claim result == hints_at_stray_finish(visits, checkpoint, reads)

  some(:chip(time)) = visits.last() else return false
  finish = visits.size - 1
  0 < checkpoint < finish
    and reads.any(
      read => (read.checkpoint == checkpoint and read.time > time)
        or (read.checkpoint == finish and read.time > time + linger_ms)
    )
    and visits[checkpoint..finish].all(visit => visit.time() is none)
}

fn last_timed(visits: [Visit]) -> Sighting? {
  claim result == last_seen(visits)

  checkpoint = try visits.find_last_where(visit => visit.time() is not none)
  Sighting { checkpoint, time: try visits[checkpoint].time() }
}

// Someone who went with a much earlier wave may have no time at all, and still be out on the
// course. Returns the furthest mat that read them at a possible pace from another.
fn furthest_run_to(course: Course, rulings: [Ruling], reads: [Sighting]) -> Size? {
  claim if result is some(furthest) {
    any arrival in reads {
      arrival.checkpoint == furthest and is_run_to(course, rulings, reads, arrival)
    }
  }

  claim every arrival in reads {
    not is_run_to(course, rulings, reads, arrival) or arrival.checkpoint <= (result else -1)
  }

  kept = reads.filter(read => not rulings.has(:void(read.checkpoint)))
  for checkpoint in reverse 0..course.checkpoints.size {
    // If any read at a mat is at a possible pace from another, its latest is, so none is skipped.
    invariant every arrival in reads {
      arrival.checkpoint < checkpoint or not is_run_to(course, rulings, reads, arrival)
    }

    here = kept.filter(read => read.checkpoint == checkpoint)
    latest = here.max_by(read => read.time) else continue
    if kept.any(read => course.is_possible(read, latest)) { return checkpoint }
  }

  none
}

// Someone who went with a much earlier wave, or cut the course, may have no read at the finish that
// fits. But its mat also reads those who only pass it, as they start or on their way round.
fn is_finish_in_doubt(
  course: Course,
  last: Sighting?,
  rulings: [Ruling],
  reads: [Sighting],
) -> Bool {
  claim result == doubts_finish(course, last, rulings, reads)

  finish = course.finish()
  if (last is some(seen) and seen.checkpoint >= finish) or rulings.has(:void(finish)) {
    return false
  }

  at_finish = reads.filter(read => read.checkpoint == finish)
  arrival = at_finish.max_by(read => read.time) else return false
  if last is some(seen) and seen.checkpoint > 0 and seen.time >= arrival.time { return false }
  reads.any(read => leads_to(course, read, arrival) and not rulings.has(:void(read.checkpoint)))
}

// The start may be beside the finish, so a read there has to leave time to run the course.
fn leads_to(course: Course, read: Sighting, arrival: Sighting) -> Bool {
  if read.checkpoint == 0 { return course.is_possible(read, arrival) }
  read.checkpoint < arrival.checkpoint and read.time < arrival.time
}
