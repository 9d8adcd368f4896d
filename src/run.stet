// Judges one runner. It sees only checkpoints and times, and not which log a read came from, so the
// order of the logs can't affect it.
part run/gaps, run/outages, run/shortcut, run/rules, proofs/run

import ./clock { Time }
import ./corrections {
  Adjustments, Outage, Ruling, adjustments, credits, gives_time, penalties, times_fit,
  without_credits,
}
import ./course { Course, Sighting, further_takes_longer }
import ./key
import ./route
import ./verdict { Verdict }

// What's known of a runner at one checkpoint.
pub type Visit =
  | chip(Time)
  | official(Time)
  | excused
  | missed       // They got further, and hadn't been read here.
  | doubtful     // A read here doesn't fit, or their finish may be a stray read from before here.
  | not_reached  // Their run ended before here.

pub fn Visit.time(self) -> Time? {
  if self is :chip(time) | :official(time) { time } else { none }
}

pub table Visit.word(self) -> Str {
  :chip(_)     => "chip"
  :official(_) => "official"
  :excused     => "excused"
  :missed      => "missed"
  :doubtful    => "doubtful"
  :not_reached => "not_reached"
}

pub type Status =
  | finished
  | in_doubt
  | missed_checkpoints
  | did_not_finish
  | did_not_start
  | disqualified

// There's a visit for each checkpoint, and a verdict for each read. `start` is the gun's time if
// the runner has none of their own. `time` is the one that's ranked, with the penalty and credit.
pub data Run {
  visits: List<Visit>,
  verdicts: List<Verdict>,
  start: Time,
  penalty: Size,
  credit: Size,
  status: Status,
  time: Size?,
}

pub inline fn Run.is_complete(self) -> Bool {
  @visits.all(visit => visit is :chip(_) | :official(_))
}

// The time from the runner's start.
pub fn Run.split(self, checkpoint: Size) -> Size? { try @visits[checkpoint].time() - @start }

// The time from the checkpoint before, if the runner has one at both.
pub fn Run.leg(self, checkpoint: Size) -> Size? {
  require checkpoint > 0

  before = if checkpoint == 1 { 0 } else { try @split(checkpoint - 1) }
  try @split(checkpoint) - before
}

pub fn Run.last_seen_before(self, checkpoint: Size) -> Sighting? {
  @sighting(try @visits[..checkpoint].find_last_where(visit => visit.time() is not none))
}

pub fn Run.next_seen_after(self, checkpoint: Size) -> Sighting? {
  later = @visits[checkpoint + 1..]
  @sighting(checkpoint + 1 + try later.find_where(visit => visit.time() is not none))
}

fn Run.sighting(self, checkpoint: Size) -> Sighting? {
  Sighting { checkpoint, time: try @visits[checkpoint].time() }
}

pub fn judge(course: Course, gun: Time, rulings: [Ruling], reads: [Sighting]) -> Run {
  // Every read gets a verdict, and it's the true one.
  claim result.verdicts.size == reads.size
  claim result.has_reasons(gun, rulings, reads)

  // A read is used just if it gives the time at its checkpoint, and no other read already has.
  claim every i, read in reads {
    (result.verdicts[i] is :used)
      == (result.visits.get(read.checkpoint) == :chip(read.time) and not reads[..i].has(read))
  }

  claim result.visits.size == course.checkpoints.size
  claim has_evidence(result.visits, gun, rulings, reads)
  claim names_its_gaps(result.visits, course, rulings, reads)
  claim result.adds_up(gun, rulings)

  // Nobody is given a time that couldn't have been run. The corrections' reader proves this `if`.
  claim if times_fit(course, gun, rulings) {
    is_possible_run(result.visits, course, gun)
      and (result.time is not some(time)
        or time
          >= course.least_time(course.finish()) + max(penalties(rulings) - credits(rulings), 0))
  }

  claim result.is_settled(course, gun, rulings, reads)

  // Only where and when they were read matters, and not in what order or how often.
  claim result.visits == visits_of(course, gun, without_credits(rulings), distinct(reads))

  // If the first reads that could be reached from the gun fit each other, those are used.
  claim if rulings.is_empty() and are_usual(course, gun, reads) {
    has_first_reads(result.visits, course, gun, reads)
  }

  // Only a finisher has a time to rank, and a disqualified runner never does.
  claim (result.time is not none) == (result.status is :finished)
  claim if rulings.has(:disqualify) { result.time is none }

  // Nobody else is denied a finish, and nobody gets one with a gap that should have been
  // questioned.
  claim (result.status is :finished)
    == (not rulings.has(:disqualify)
      and result.visits.last() is some(:chip(_) | :official(_))
      and not result.visits.has(:doubtful)
      and result.visits[1..].count(visit => visit is :missed) <= course.rules.may_miss)

  // Nobody is placed by a chip's finish while their reads say that they may still have been
  // running. If they skipped a mat on the way in, it never read them, and they'd left the finish
  // within a minute.
  claim if result.time is not none and result.visits.last() is some(:chip(finish)) {
    every skipped in 1..course.finish() {
      if is_in_last_gap(result.visits, skipped)
          and not rulings.has(:void(skipped))
          and not rulings.has(:excuse(skipped)) {
        every read in reads {
          read.checkpoint != skipped
            and (read.checkpoint != course.finish() or read.time <= finish + 60_000)
        }
      }
    }
  }

  // Nobody whom two mats read at a possible pace is said not to have started, so a crew will look
  // for them. Nor is the second of those mats said not to have been reached, unless they have a
  // time.
  claim every arrival in reads {
    if is_run_to(course, rulings, reads, arrival) {
      result.status is not :did_not_start
        and (result.visits.get(arrival.checkpoint) != :not_reached
          or any visit in result.visits { visit.time() is not none })
    }
  }

  // Whatever their gun, someone who was seen to run to the finish is only said not to have finished
  // if they were timed somewhere afterward.
  claim every arrival in reads {
    if arrival.checkpoint == course.finish() and is_run_to(course, rulings, reads, arrival) {
      result.status is not :did_not_finish
        or any visit in result.visits { visit.time() is some(time) and time >= arrival.time }
    }
  }

  in_order = distinct(reads)
  visits = visits_of(course, gun, without_credits(rulings), in_order)
  proof credits_are_no_evidence(visits, course, gun, rulings, in_order)

  // What's claimed of the distinct reads is true of them all.
  proof repeats_change_no_first(visits, course, gun, in_order, reads)
  proof repeats_change_no_gap(visits, course, rulings, in_order, reads)
  verdicts = verdicts_of(reads, visits, gun, rulings)
  Adjustments { penalty, credit } = adjustments(rulings)
  start = visits[0].time() else gun
  status = status_of(visits, course.rules.may_miss, rulings.has(:disqualify))
  time = time_of(course, visits, status, start, penalty, credit)
  Run { visits, verdicts, start, penalty, credit, status, time }
}

// The order of a runner's reads changes nothing but which of two identical ones is called used.
pub proof fn order_changes_no_time(
  course: Course,
  gun: Time,
  rulings: [Ruling],
  a: [Sighting],
  b: [Sighting],
) {
  require have_same_reads(a, b)

  claim if judge(course, gun, rulings, a) returns first
      and judge(course, gun, rulings, b) returns second {
    first.is_like(second)
  }

  same_members_sorted(distinct(a), distinct(b), (x, y) => x < y)
}

// Credits come off a runner's time, if they have one, and change nothing else about their run.
pub proof fn credits_change_only_the_time(
  course: Course,
  gun: Time,
  rulings: [Ruling],
  reads: [Sighting],
) {
  claim if judge(course, gun, rulings, reads) returns credited
      and judge(course, gun, without_credits(rulings), reads) returns plain {
    credited.is_less(credits(rulings), plain)
  }

  spec others = without_credits(rulings)
  prove without_credits(others) == others
  prove every visits: List<Visit> {
    every i in 0..reads.size {
      reason_for(reads, i, visits, gun, rulings) == reason_for(reads, i, visits, gun, others)
    }
  }
}

inline fn time_of(
  course: Course,
  visits: [Visit],
  status: Status,
  start: Time,
  penalty: Size,
  credit: Size,
) -> Size? {
  if status is not :finished { return none }
  finish = visits[visits.size - 1].time() else panic("a finisher has a time at the finish")
  time = finish - start + penalty - credit
  if credit > 0 and time < course.fastest_time() {
    panic("folder.check_credits refuses an event that has an impossible credit")
  }

  time
}

// Leaves no trace of the order that the reads came in, or of how many logs had the same one.
fn distinct(reads: [Sighting]) -> List<Sighting> {
  claim route.is_by_time(result) and have_same_reads(result, reads)
  claim result.strictly_sorted((a, b) => a < b)

  var all = reads.sorted()
  all.dedup()
  all
}

fn visits_of(course: Course, gun: Time, rulings: [Ruling], reads: [Sighting]) -> List<Visit> {
  proved require route.is_by_time(reads)

  claim result.size == course.checkpoints.size
  claim has_evidence(result, gun, rulings, reads) and names_its_gaps(result, course, rulings, reads)
  claim if times_fit(course, gun, rulings) { is_possible_run(result, course, gun) }
  claim if rulings.is_empty() and are_usual(course, gun, reads) {
    has_first_reads(result, course, gun, reads)
  }

  var visits = official_visits(course, rulings)
  use_reads(edit visits, course, gun, rulings, reads)
  mark_gaps(edit visits, course, rulings, reads)
  visits
}

fn official_visits(course: Course, rulings: [Ruling]) -> List<Visit> {
  claim result.size == course.checkpoints.size and are_official(result, rulings)

  var visits = List.filled(course.checkpoints.size, Visit.not_reached)
  for ruling in rulings {
    if ruling is :time(official) { visits[official.checkpoint] = :official(official.time) }
  }

  visits
}

// Adds the runner's route to `visits`, which so far has the official times.
fn use_reads(
  edit visits: [Visit],
  course: Course,
  gun: Time,
  rulings: [Ruling],
  reads: [Sighting],
) {
  proved require route.is_by_time(reads)
    and visits.size == course.checkpoints.size
    and are_official(visits, rulings)

  claim has_evidence(visits, gun, rulings, reads) and has_no_gaps_yet(visits)
  claim if times_fit(course, gun, rulings) { is_possible_run(visits, course, gun) }
  claim if rulings.is_empty() and are_usual(course, gun, reads) {
    has_first_reads(visits, course, gun, reads)
  }

  start = visits[0].time() else gun
  candidates = reads.filter(
    read => objection(start, rulings, read) is none and fits(course, start, rulings, read)
  )
  chosen = route.longest(course, candidates)
  prove every read in candidates {
    reads.has(read)
      and objection(start, rulings, read) is none
      and is_in_reach(course, start, rulings, read)
  }

  for k, index in chosen {
    invariant every checkpoint, visit in visits {
      visit == (old visits)[checkpoint] or any j in 0..k {
        candidates[chosen[j]].checkpoint == checkpoint
          and visit == :chip(candidates[chosen[j]].time)
      }
    }

    invariant every j in 0..k {
      visits.get(candidates[chosen[j]].checkpoint) == :chip(candidates[chosen[j]].time)
    }

    visits[candidates[index].checkpoint] = :chip(candidates[index].time)
  }

  prove earliest_start(visits, gun) == start

  prove if rulings.is_empty() {
    every read in candidates {
      route.is_earliest(candidates, read) == is_first(course, gun, reads, read)
    }
  }

  prove if rulings.is_empty() and are_usual(course, gun, reads) {
    route.is_usual(course, candidates)
  }
}

// Says why a read can't be used, whatever its pace.
fn objection(start: Time, rulings: [Ruling], read: Sighting) -> Verdict? {
  if rulings.has(:void(read.checkpoint)) { return :voided }
  if rulings.any(ruling => ruling is :time(official) and official.checkpoint == read.checkpoint) {
    return :overruled
  }

  if read.time < start { :before_start } else { none }
}

// Says whether a read is possible from the start, and beside the official times.
fn fits(course: Course, start: Time, rulings: [Ruling], read: Sighting) -> Bool {
  claim result == is_in_reach(course, start, rulings, read)

  is_reachable =
    read.checkpoint == 0 or course.is_possible(Sighting { checkpoint: 0, time: start }, read)
  is_reachable
    and rulings.all(
      ruling => ruling is not :time(official)
        or course.is_possible(official, read)
        or course.is_possible(read, official)
    )
}

fn verdicts_of(reads: [Sighting], visits: [Visit], gun: Time, rulings: [Ruling]) -> List<Verdict> {
  claim result.size == reads.size
  claim every i, verdict in result { verdict == reason_for(reads, i, visits, gun, rulings) }

  start = if visits[0] is :official(time) { time } else { gun }
  var verdicts = List<Verdict>(), is_taken = List.filled(visits.size, false)
  for i, read in reads {
    invariant is_taken.size == visits.size and every checkpoint, taken in is_taken {
      taken == any j in 0..i {
        reads[j].checkpoint == checkpoint
          and visits[checkpoint] == :chip(reads[j].time)
          and objection(start, rulings, reads[j]) is none
      }
    }

    verdicts.push(objection(start, rulings, read) else match visits[read.checkpoint] {
      :chip(used) if used == read.time => if replace(edit is_taken[read.checkpoint], true) {
        :repeat
      } else {
        :used
      }
      :chip(used) if used < read.time => :repeat
      else => :out_of_sequence
    })
  }

  verdicts
}

// A missed start isn't counted against `may_miss`, since being timed from the gun is its own cost.
fn status_of(visits: [Visit], may_miss: Size, is_disqualified: Bool) -> Status {
  require visits.size >= 2

  if is_disqualified { return :disqualified }
  finish = visits[visits.size - 1]
  if finish is :not_reached {
    return if visits.all(visit => visit is :not_reached) { :did_not_start } else { :did_not_finish }
  }

  if finish.time() is none or visits.has(:doubtful) { return :in_doubt }
  if visits[1..].count(visit => visit is :missed) > may_miss { return :missed_checkpoints }
  :finished
}
