// Judges one runner. It sees only checkpoints and times, and not which log a read came from, so the
// order of the logs can't affect it.
part run/shortcut, run/rules, proofs/run

import ./clock { Time }
import ./corrections { Outage, Ruling, gives_time, times_fit, without_credits }
import ./course { Course, Sighting, further_takes_longer }
import ./key
import ./route
import ./verdict { Verdict }

// What's known of a runner at one checkpoint.
pub type Visit =
  | chip(Time)
  | official(Time)
  | excused
  | missed       // They got further, and hadn't been read here.
  | doubtful     // A read here doesn't fit, or their finish may be a stray read from before here.
  | not_reached  // Their run ended before here.

pub fn Visit.time(self) -> Time? {
  if self is :chip(time) | :official(time) { time } else { none }
}

pub table Visit.word(self) -> Str {
  :chip(_)     => "chip"
  :official(_) => "official"
  :excused     => "excused"
  :missed      => "missed"
  :doubtful    => "doubtful"
  :not_reached => "not_reached"
}

pub type Status =
  | finished
  | in_doubt
  | missed_checkpoints
  | did_not_finish
  | did_not_start
  | disqualified

// There's a visit for each checkpoint, and a verdict for each read. `start` is the gun's time if
// the runner has none of their own. `time` is the one that's ranked, with the penalty and credit.
pub data Run {
  visits: List<Visit>,
  verdicts: List<Verdict>,
  start: Time,
  penalty: Size,
  credit: Size,
  status: Status,
  time: Size?,
}

pub inline fn Run.is_complete(self) -> Bool {
  @visits.all(visit => visit is :chip(_) | :official(_))
}

// The time from the runner's start.
pub fn Run.split(self, checkpoint: Size) -> Size? { try @visits[checkpoint].time() - @start }

// The time from the checkpoint before, if the runner has one at both.
pub fn Run.leg(self, checkpoint: Size) -> Size? {
  require checkpoint > 0

  before = if checkpoint == 1 { 0 } else { try @split(checkpoint - 1) }
  try @split(checkpoint) - before
}

pub fn Run.last_seen_before(self, checkpoint: Size) -> Sighting? {
  @sighting(try @visits[..checkpoint].find_last_where(visit => visit.time() is not none))
}

pub fn Run.next_seen_after(self, checkpoint: Size) -> Sighting? {
  later = @visits[checkpoint + 1..]
  @sighting(checkpoint + 1 + try later.find_where(visit => visit.time() is not none))
}

fn Run.sighting(self, checkpoint: Size) -> Sighting? {
  Sighting { checkpoint, time: try @visits[checkpoint].time() }
}

pub fn judge(course: Course, gun: Time, rulings: [Ruling], reads: [Sighting]) -> Run {
  // Every read gets a verdict, and it's the true one.
  claim result.verdicts.size == reads.size
  claim result.has_reasons(gun, rulings, reads)

  // A read is used just if it gives the time at its checkpoint, and no other read already has.
  claim every i, read in reads {
    (result.verdicts[i] is :used)
      == (result.visits.get(read.checkpoint) == :chip(read.time) and not reads[..i].has(read))
  }

  claim result.visits.size == course.checkpoints.size
  claim has_evidence(result.visits, gun, rulings, reads)
  claim names_its_gaps(result.visits, course, rulings, reads)
  claim result.adds_up(gun, rulings)

  // Nobody is given a time that couldn't have been run. The corrections' reader proves this `if`.
  claim if times_fit(course, gun, rulings) {
    is_possible_run(result.visits, course, gun)
      and (result.time is not some(time)
        or time
          >= course.least_time(course.finish()) + max(penalties(rulings) - credits(rulings), 0))
  }

  claim result.is_settled(course, gun, rulings, reads)

  // Only where and when they were read matters, and not in what order or how often.
  claim result.visits == visits_of(course, gun, without_credits(rulings), distinct(reads))

  // If the first reads that could be reached from the gun fit each other, those are used.
  claim if rulings.is_empty() and are_usual(course, gun, reads) {
    has_first_reads(result.visits, course, gun, reads)
  }

  // Only a finisher has a time to rank, and a disqualified runner never does.
  claim (result.time is not none) == (result.status is :finished)
  claim if rulings.has(:disqualify) { result.time is none }

  // Nobody else is denied a finish, and nobody gets one with a gap that should have been
  // questioned.
  claim (result.status is :finished)
    == (not rulings.has(:disqualify)
      and result.visits.last() is some(:chip(_) | :official(_))
      and not result.visits.has(:doubtful)
      and result.visits[1..].count(visit => visit is :missed) <= course.rules.may_miss)

  // Nobody is placed by a chip's finish while their reads say that they may still have been
  // running. If they skipped a mat on the way in, it never read them, and they'd left the finish
  // within a minute.
  claim if result.time is not none and result.visits.last() is some(:chip(finish)) {
    every skipped in 1..course.finish() {
      if is_in_last_gap(result.visits, skipped)
          and not rulings.has(:void(skipped))
          and not rulings.has(:excuse(skipped)) {
        every read in reads {
          read.checkpoint != skipped
            and (read.checkpoint != course.finish() or read.time <= finish + 60_000)
        }
      }
    }
  }

  // Whatever their gun, someone who was seen to run to the finish is never said not to have
  // started. They're only said not to have finished if they were timed somewhere afterward.
  claim every arrival in reads {
    if arrival.checkpoint == course.finish() and is_run_to(course, rulings, reads, arrival) {
      result.status is not :did_not_start
        and (result.status is not :did_not_finish
          or any visit in result.visits { visit.time() is some(time) and time >= arrival.time })
    }
  }

  // Nobody whom two mats read at a possible pace is said not to have started, so a crew will look
  // for them. Nor is the second of those mats said not to have been reached, unless they have a
  // time.
  claim every arrival in reads {
    if is_run_to(course, rulings, reads, arrival) {
      result.status is not :did_not_start
        and (result.visits.get(arrival.checkpoint) != :not_reached
          or any visit in result.visits { visit.time() is not none })
    }
  }

  in_order = distinct(reads)
  visits = visits_of(course, gun, without_credits(rulings), in_order)
  proof credits_are_no_evidence(visits, course, gun, rulings, in_order)

  // What's claimed of the distinct reads is true of them all.
  proof repeats_change_no_first(visits, course, gun, in_order, reads)
  proof repeats_change_no_gap(visits, course, rulings, in_order, reads)
  verdicts = verdicts_of(reads, visits, gun, rulings)
  (penalty, credit) = penalty_and_credit(rulings)
  start = visits[0].time() else gun
  status = status_of(visits, course.rules.may_miss, rulings.has(:disqualify))
  time = time_of(course, visits, status, start, penalty, credit)
  Run { visits, verdicts, start, penalty, credit, status, time }
}

// The order of a runner's reads changes nothing but which of two identical ones is called used.
pub proof fn order_changes_no_time(
  course: Course,
  gun: Time,
  rulings: [Ruling],
  a: [Sighting],
  b: [Sighting],
) {
  require have_same_reads(a, b)

  claim if judge(course, gun, rulings, a) returns first
      and judge(course, gun, rulings, b) returns second {
    first.is_like(second)
  }

  same_members_sorted(distinct(a), distinct(b), (x, y) => x < y)
}

// Credits come off a runner's time, if they have one, and change nothing else about their run.
pub proof fn credits_change_only_the_time(
  course: Course,
  gun: Time,
  rulings: [Ruling],
  reads: [Sighting],
) {
  claim if judge(course, gun, rulings, reads) returns credited
      and judge(course, gun, without_credits(rulings), reads) returns plain {
    credited.is_less(credits(rulings), plain)
  }

  spec others = without_credits(rulings)
  prove without_credits(others) == others
  prove every visits: List<Visit> {
    every i in 0..reads.size {
      reason_for(reads, i, visits, gun, rulings) == reason_for(reads, i, visits, gun, others)
    }
  }
}

// Runs that were alike stay so, in whatever order the outages are given.
pub proof fn order_of_outages_changes_nothing(
  course: Course,
  gun: Time,
  rulings: [Ruling],
  outages: (List<Outage>, List<Outage>),
  judged: (Run, Run),
  excused: (Run, Run),
) {
  require is_permutation(outages.0, outages.1), judged.0.is_like(judged.1)
  require excused.0.allows_for(outages.0, judged.0, course, gun, rulings)
  require excused.1.allows_for(outages.1, judged.1, course, gun, rulings)

  claim excused.0.is_like(excused.1)
}

fn Run.allow_for(edit self, outages: [Outage], course: Course, gun: Time, rulings: [Ruling]) {
  proved require @follows_its_visits(course, gun, rulings)
    and @visits.size == course.checkpoints.size

  claim @allows_for(outages, old self, course, gun, rulings)

  // Nobody loses their time, and only someone who had missed too many checkpoints gains one.
  claim if old @status is :missed_checkpoints {
    @status is :missed_checkpoints | :finished
  } else {
    @status == old @status and @time == old @time
  }

  for checkpoint in 0..@visits.size {
    // An excuse gives no time, so one never leads to another.
    invariant have_same_times(@visits, old @visits)
    invariant every i, visit in old @visits {
      @visits[i]
        == if i < checkpoint
            and visit is :missed
            and not rulings.has(:void(i))
            and is_in_outage(old @visits, course, gun, i, outages) {
              :excused
            } else {
              visit
            }
    }

    proof same_times_pass_alike(@visits, old @visits, course, gun, checkpoint, outages)
    if @visits[checkpoint] is :missed
        and not rulings.has(:void(checkpoint))
        and @could_pass_during(outages, checkpoint, course, gun) {
      @visits[checkpoint] = :excused
    }
  }

  @status = status_of(@visits, course.rules.may_miss, rulings.has(:disqualify))
  @time = time_of(course, @visits, @status, @start, @penalty, @credit)
}

// Says whether the runner could have passed the checkpoint while its mat was down.
pub fn Run.could_pass_during(
  self,
  outages: [Outage],
  checkpoint: Size,
  course: Course,
  gun: Time,
) -> Bool {
  require checkpoint < @visits.size and @visits.size == course.checkpoints.size

  claim result == is_in_outage(@visits, course, gun, checkpoint, outages)

  before = @last_seen_before(checkpoint) else Sighting { checkpoint: 0, time: gun }
  after = @next_seen_after(checkpoint) else return false
  earliest = before.time + course.least_leg(before.checkpoint, checkpoint)
  latest = after.time - course.least_leg(checkpoint, after.checkpoint)

  // If any moment of an outage will do, the first that's late enough does.
  prove every down in outages {
    if down.checkpoint == checkpoint and max(earliest, down.from) <= min(latest, down.to) {
      could_pass(@visits, course, gun, Sighting { checkpoint, time: max(earliest, down.from) })
    }
  }

  outages.any(
    down => down.checkpoint == checkpoint and max(earliest, down.from) <= min(latest, down.to)
  )
}

inline fn time_of(
  course: Course,
  visits: [Visit],
  status: Status,
  start: Time,
  penalty: Size,
  credit: Size,
) -> Size? {
  if status is not :finished { return none }
  finish = visits[visits.size - 1].time() else panic("a finisher has a time at the finish")
  time = finish - start + penalty - credit
  if credit > 0 and time < course.least_leg(0, course.finish()) {
    panic("an event with an impossible credit is refused as it's loaded")
  }

  time
}

// Leaves no trace of the order that the reads came in, or of how many logs had the same one.
fn distinct(reads: [Sighting]) -> List<Sighting> {
  claim route.is_by_time(result) and have_same_reads(result, reads)
  claim result.strictly_sorted((a, b) => a < b)

  var all = reads.sorted()
  all.dedup()
  all
}

fn penalty_and_credit(rulings: [Ruling]) -> (Size, Size) {
  claim result.0 == penalties(rulings) and result.1 == credits(rulings)

  var penalty: Size = 0, credit: Size = 0
  for ruling in rulings {
    if ruling is :penalty(ms) { penalty += ms }
    if ruling is :credit(ms) { credit += ms }
  }

  (penalty, credit)
}

fn visits_of(course: Course, gun: Time, rulings: [Ruling], reads: [Sighting]) -> List<Visit> {
  proved require route.is_by_time(reads)

  claim result.size == course.checkpoints.size
  claim has_evidence(result, gun, rulings, reads) and names_its_gaps(result, course, rulings, reads)
  claim if times_fit(course, gun, rulings) { is_possible_run(result, course, gun) }
  claim if rulings.is_empty() and are_usual(course, gun, reads) {
    has_first_reads(result, course, gun, reads)
  }

  var visits = official_visits(course, rulings)
  use_reads(edit visits, course, gun, rulings, reads)
  mark_gaps(edit visits, course, rulings, reads)
  visits
}

fn official_visits(course: Course, rulings: [Ruling]) -> List<Visit> {
  claim result.size == course.checkpoints.size and are_official(result, rulings)

  var visits = List.filled(course.checkpoints.size, Visit.not_reached)
  for ruling in rulings {
    if ruling is :time(official) { visits[official.checkpoint] = :official(official.time) }
  }

  visits
}

// Adds the runner's route to `visits`, which so far has the official times.
fn use_reads(
  edit visits: [Visit],
  course: Course,
  gun: Time,
  rulings: [Ruling],
  reads: [Sighting],
) {
  proved require route.is_by_time(reads)
    and visits.size == course.checkpoints.size
    and are_official(visits, rulings)

  claim has_evidence(visits, gun, rulings, reads) and has_no_gaps_yet(visits)
  claim if times_fit(course, gun, rulings) { is_possible_run(visits, course, gun) }
  claim if rulings.is_empty() and are_usual(course, gun, reads) {
    has_first_reads(visits, course, gun, reads)
  }

  start = visits[0].time() else gun
  candidates = reads.filter(
    read => objection(start, rulings, read) is none and fits(course, start, rulings, read)
  )
  chosen = route.longest(course, candidates)
  prove every read in candidates {
    reads.has(read)
      and objection(start, rulings, read) is none
      and is_in_reach(course, start, rulings, read)
  }

  for k, index in chosen {
    invariant every checkpoint, visit in visits {
      visit == (old visits)[checkpoint] or any j in 0..k {
        candidates[chosen[j]].checkpoint == checkpoint
          and visit == :chip(candidates[chosen[j]].time)
      }
    }

    invariant every j in 0..k {
      visits.get(candidates[chosen[j]].checkpoint) == :chip(candidates[chosen[j]].time)
    }

    visits[candidates[index].checkpoint] = :chip(candidates[index].time)
  }

  prove earliest_start(visits, gun) == start

  prove if rulings.is_empty() {
    every read in candidates {
      route.is_earliest(candidates, read) == is_first(course, gun, reads, read)
    }
  }

  prove if rulings.is_empty() and are_usual(course, gun, reads) {
    route.is_usual(course, candidates)
  }
}

// Says why a read can't be used, whatever its pace.
fn objection(start: Time, rulings: [Ruling], read: Sighting) -> Verdict? {
  if rulings.has(:void(read.checkpoint)) { return :voided }
  if rulings.any(ruling => ruling is :time(official) and official.checkpoint == read.checkpoint) {
    return :overruled
  }

  if read.time < start { :before_start } else { none }
}

// Says whether a read is possible from the start, and beside the official times.
fn fits(course: Course, start: Time, rulings: [Ruling], read: Sighting) -> Bool {
  claim result == is_in_reach(course, start, rulings, read)

  is_reachable =
    read.checkpoint == 0 or course.is_possible(Sighting { checkpoint: 0, time: start }, read)
  is_reachable
    and rulings.all(
      ruling => ruling is not :time(official)
        or course.is_possible(official, read)
        or course.is_possible(read, official)
    )
}

fn verdicts_of(reads: [Sighting], visits: [Visit], gun: Time, rulings: [Ruling]) -> List<Verdict> {
  claim result.size == reads.size
  claim every i, verdict in result { verdict == reason_for(reads, i, visits, gun, rulings) }

  start = if visits[0] is :official(time) { time } else { gun }
  var verdicts = List<Verdict>(), is_taken = List.filled(visits.size, false)
  for i, read in reads {
    invariant is_taken.size == visits.size and every checkpoint, taken in is_taken {
      taken == any j in 0..i {
        reads[j].checkpoint == checkpoint
          and visits[checkpoint] == :chip(reads[j].time)
          and objection(start, rulings, reads[j]) is none
      }
    }

    verdicts.push(objection(start, rulings, read) else match visits[read.checkpoint] {
      :chip(used) if used == read.time => if replace(edit is_taken[read.checkpoint], true) {
        :repeat
      } else {
        :used
      }
      :chip(used) if used < read.time => :repeat
      else => :out_of_sequence
    })
  }

  verdicts
}

// A mat that failed is forgiven more readily than a read that doesn't fit. Someone who went with an
// earlier wave, or cut the course, would otherwise gain by having the telling read set aside.
fn mark_gaps(edit visits: [Visit], course: Course, rulings: [Ruling], reads: [Sighting]) {
  proved require has_no_gaps_yet(visits) and visits.size == course.checkpoints.size

  claim have_same_times(visits, old visits) and names_its_gaps(visits, course, rulings, reads)

  last = last_timed(visits)
  end = if is_finish_in_doubt(course, last, rulings, reads) {
    just_past(course.finish())
  } else {
    last else just_past(furthest_run_to(course, rulings, reads) else return)
  }

  for checkpoint in 0..end.checkpoint {
    invariant every i, visit in old visits {
      visits[i]
        == if i < checkpoint and visit.time() is none {
          gap_at(old visits, i, end, rulings, reads)
        } else {
          visit
        }
    }

    if visits[checkpoint].time() is not none { continue }
    is_doubtful = not rulings.has(:void(checkpoint))
      and (reads.any(read => read.checkpoint == checkpoint and read.time <= end.time)
        or may_be_still_ahead(visits, checkpoint, reads))
    visits[checkpoint] = if rulings.has(:excuse(checkpoint)) {
      :excused
    } else if is_doubtful {
      :doubtful
    } else {
      :missed
    }
  }

  proof same_times_end_alike(visits, old visits)
}

// How long the finish mat may go on reading a finisher without raising a doubt.
const linger_ms = 60_000

// Where the course passes near the finish, its mat may read someone who still has this checkpoint
// to come. Says whether their reads after the finish time suggest that.
fn may_be_still_ahead(visits: [Visit], checkpoint: Size, reads: [Sighting]) -> Bool {
  claim result == hints_at_stray_finish(visits, checkpoint, reads)

  some(:chip(time)) = visits.last() else return false
  finish = visits.size - 1
  0 < checkpoint < finish
    and reads.any(
      read => (read.checkpoint == checkpoint and read.time > time)
        or (read.checkpoint == finish and read.time > time + linger_ms)
    )
    and visits[checkpoint..finish].all(visit => visit.time() is none)
}

fn last_timed(visits: [Visit]) -> Sighting? {
  claim result == last_seen(visits)

  checkpoint = try visits.find_last_where(visit => visit.time() is not none)
  Sighting { checkpoint, time: try visits[checkpoint].time() }
}

// The checkpoint and every read come before this.
fn just_past(checkpoint: Size) -> Sighting {
  Sighting { checkpoint: checkpoint + 1, time: clock.end_of_clock - 1 }
}

// Someone who went with a much earlier wave may have no time at all, and still be out on the
// course. Returns the furthest mat that read them at a possible pace from another.
fn furthest_run_to(course: Course, rulings: [Ruling], reads: [Sighting]) -> Size? {
  claim if result is some(furthest) {
    any arrival in reads {
      arrival.checkpoint == furthest and is_run_to(course, rulings, reads, arrival)
    }
  }

  claim every arrival in reads {
    not is_run_to(course, rulings, reads, arrival) or arrival.checkpoint <= (result else -1)
  }

  kept = reads.filter(read => not rulings.has(:void(read.checkpoint)))
  for checkpoint in reverse 0..course.checkpoints.size {
    // If any read at a mat is at a possible pace from another, its latest is, so none is skipped.
    invariant every arrival in reads {
      arrival.checkpoint < checkpoint or not is_run_to(course, rulings, reads, arrival)
    }

    here = kept.filter(read => read.checkpoint == checkpoint)
    latest = here.max_by(read => read.time) else continue
    if kept.any(read => course.is_possible(read, latest)) { return checkpoint }
  }

  none
}

// Someone who went with a much earlier wave, or cut the course, may have no read at the finish that
// fits. But its mat also reads those who only pass it, as they start or on their way round.
fn is_finish_in_doubt(
  course: Course,
  last: Sighting?,
  rulings: [Ruling],
  reads: [Sighting],
) -> Bool {
  claim result == doubts_finish(course, last, rulings, reads)

  finish = course.finish()
  if (last is some(seen) and seen.checkpoint >= finish) or rulings.has(:void(finish)) {
    return false
  }

  at_finish = reads.filter(read => read.checkpoint == finish)
  arrival = at_finish.max_by(read => read.time) else return false
  if last is some(seen) and seen.checkpoint > 0 and seen.time >= arrival.time { return false }
  reads.any(read => leads_to(course, read, arrival) and not rulings.has(:void(read.checkpoint)))
}

// The start may be beside the finish, so a read there has to leave time to run the course.
fn leads_to(course: Course, read: Sighting, arrival: Sighting) -> Bool {
  if read.checkpoint == 0 { return course.is_possible(read, arrival) }
  read.checkpoint < arrival.checkpoint and read.time < arrival.time
}

// A missed start isn't counted against `may_miss`, since being timed from the gun is its own cost.
fn status_of(visits: [Visit], may_miss: Size, is_disqualified: Bool) -> Status {
  require visits.size >= 2

  if is_disqualified { return :disqualified }
  finish = visits[visits.size - 1]
  if finish is :not_reached {
    return if visits.all(visit => visit is :not_reached) { :did_not_start } else { :did_not_finish }
  }

  if finish.time() is none or visits.has(:doubtful) { return :in_doubt }
  if visits[1..].count(visit => visit is :missed) > may_miss { return :missed_checkpoints }
  :finished
}
