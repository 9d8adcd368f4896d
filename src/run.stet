// Judges one runner. It sees only checkpoints and times, and not which log a read came from, so the
// order of the logs can't affect it.
import ./clock { Time }
import ./corrections { Ruling }
import ./course { Course, Sighting }
import ./route
import ./verdict { Verdict }

// What's known of a runner at one checkpoint.
pub type Visit =
  | chip(Time)
  | official(Time)
  | excused
  | missed       // They were timed further on, and hadn't been read here.
  | doubtful     // They were timed further on, and had been read here, but it doesn't fit.
  | not_reached  // They weren't timed any further on.

pub fn Visit.time(self) -> Time? {
  match self {
    :chip(time) | :official(time) => time
    :excused | :missed | :doubtful | :not_reached => none
  }
}

pub table Visit.word(self) -> Str {
  :chip(_)     => "chip"
  :official(_) => "official"
  :excused     => "excused"
  :missed      => "missed"
  :doubtful    => "doubtful"
  :not_reached => "not_reached"
}

pub type Status =
  | finished
  | in_doubt
  | missed_checkpoints
  | did_not_finish
  | did_not_start
  | disqualified

// There's a visit for each checkpoint, and a verdict for each read. `start` is the gun's time if
// the runner has none of their own. `time` is the one that's ranked, with the penalty.
pub data Run {
  visits: List<Visit>,
  verdicts: List<Verdict>,
  start: Time,
  penalty: Size,
  status: Status,
  time: Size?,
}

// The time from the runner's start.
pub fn Run.split(self, checkpoint: Size) -> Size? { try @visits[checkpoint].time() - @start }

// The time from the checkpoint before, if the runner has one at both.
pub fn Run.leg(self, checkpoint: Size) -> Size? {
  require checkpoint > 0

  before = if checkpoint == 1 { 0 } else { try @split(checkpoint - 1) }
  try @split(checkpoint) - before
}

pub fn Run.last_seen_before(self, checkpoint: Size) -> Sighting? {
  @sighting(try @visits[..checkpoint].find_last_where(visit => visit.time() is not none))
}

pub fn Run.next_seen_after(self, checkpoint: Size) -> Sighting? {
  later = @visits[checkpoint + 1..]
  @sighting(checkpoint + 1 + try later.find_where(visit => visit.time() is not none))
}

fn Run.sighting(self, checkpoint: Size) -> Sighting? {
  Sighting { checkpoint, time: try @visits[checkpoint].time() }
}

// `reads` has to be in order of time.
pub fn judge(course: Course, gun: Time, rulings: [Ruling], reads: [Sighting]) -> Run {
  // Every read gets a verdict.
  claim result.verdicts.size == reads.size

  // Only a finisher has a time to rank, and a disqualified runner never does.
  claim (result.time is not none) == (result.status is :finished)
  claim if rulings.has(:disqualify) { result.time is none }

  // Nobody else is denied a finish, and nobody gets one with a gap that should have been
  // questioned.
  claim (result.status is :finished)
    == (not rulings.has(:disqualify)
      and result.visits.last() is some(:chip(_) | :official(_))
      and not result.visits.has(:doubtful)
      and result.visits[1..].count(visit => visit is :missed) <= course.rules.may_miss)

  var visits = List.filled(course.checkpoints.size, Visit.not_reached), penalty: Size = 0
  for ruling in rulings {
    match ruling {
      :time(official) => visits[official.checkpoint] = :official(official.time)
      :penalty(ms) => penalty += ms
      :void(_) | :excuse(_) | :disqualify => {}
    }
  }

  verdicts = use_reads(edit visits, course, gun, rulings, reads)
  mark_gaps(edit visits, rulings, reads)

  start = visits[0].time() else gun
  status = status_of(visits, course.rules.may_miss, rulings.has(:disqualify))
  var time: Size? = none
  if status is :finished {
    finish = visits[visits.size - 1].time() else panic("a finisher has a time at the finish")
    time = finish - start + penalty
  }

  Run { visits, verdicts, start, penalty, status, time }
}

// Adds the runner's route to `visits`, which so far has the official times.
fn use_reads(
  edit visits: [Visit],
  course: Course,
  gun: Time,
  rulings: [Ruling],
  reads: [Sighting],
) -> List<Verdict> {
  claim result.size == reads.size

  earliest_start = visits[0].time() else gun
  var verdicts = reads.map(read => objection(course, earliest_start, rulings, read) else :used)
  var candidates = List<Sighting>(), positions = List<Size>()
  for position, read in reads {
    if verdicts[position] is :used {
      verdicts[position] = :out_of_sequence
      candidates.push(read)
      positions.push(position)
    }
  }

  for index in route.longest(course, candidates) {
    visits[candidates[index].checkpoint] = :chip(candidates[index].time)
    verdicts[positions[index]] = :used
  }

  for position, read in reads {
    is_after_used = visits[read.checkpoint] is :chip(time) and time <= read.time
    if is_after_used and verdicts[position] is :out_of_sequence { verdicts[position] = :repeat }
  }

  verdicts
}

// Says why a read can't be used, whatever the other reads are.
fn objection(course: Course, earliest_start: Time, rulings: [Ruling], read: Sighting) -> Verdict? {
  if rulings.has(:void(read.checkpoint)) { return :voided }
  if rulings.any(ruling => ruling is :time(official) and official.checkpoint == read.checkpoint) {
    return :overruled
  }

  if read.time < earliest_start { return :before_start }

  is_reachable = read.checkpoint == 0
    or course.is_possible(Sighting { checkpoint: 0, time: earliest_start }, read)
  fits_officials = rulings.all(
    ruling => ruling is not :time(official)
      or course.is_possible(official, read)
      or course.is_possible(read, official)
  )
  if is_reachable and fits_officials { none } else { :out_of_sequence }
}

// A mat that failed is forgiven more readily than a read that doesn't fit. Someone who went with an
// earlier wave, or cut the course, would otherwise gain by having the telling read set aside.
fn mark_gaps(edit visits: [Visit], rulings: [Ruling], reads: [Sighting]) {
  furthest = visits.find_last_where(visit => visit.time() is not none) else return
  last_time = visits[furthest].time() else panic("that visit has a time")
  for checkpoint in 0..furthest {
    if visits[checkpoint].time() is not none { continue }
    was_read = not rulings.has(:void(checkpoint))
      and reads.any(read => read.checkpoint == checkpoint and read.time <= last_time)
    visits[checkpoint] = if rulings.has(:excuse(checkpoint)) {
      :excused
    } else if was_read {
      :doubtful
    } else {
      :missed
    }
  }
}

// A missed start isn't counted against `may_miss`, since being timed from the gun is its own cost.
fn status_of(visits: [Visit], may_miss: Size, is_disqualified: Bool) -> Status {
  require visits.size >= 2

  if is_disqualified { return :disqualified }
  if visits[visits.size - 1].time() is none {
    return if visits.any(visit => visit.time() is not none) {
      :did_not_finish
    } else {
      :did_not_start
    }
  }

  if visits.has(:doubtful) { return :in_doubt }
  if visits[1..].count(visit => visit is :missed) > may_miss { return :missed_checkpoints }
  :finished
}
