// Judges the usual runner without a search, and leaves any other to `judge`.
part of run

// Judges one runner after another, in the same memory. `run` is the latest one's.
pub type Judge {
  pub readonly course: Course,
  pub readonly checkpoint_of_log: List<Size>,
  pub readonly run: Run,
  least_times: List<Int>,  // from the start to each checkpoint, at the fastest pace
  firsts: List<Int>,       // each checkpoint's first read that's late enough, or `unseen`
}
  claim are_least_times(@least_times, @course) and @run.visits.size == @course.checkpoints.size
  claim @firsts.size == @least_times.size and every first in @firsts { first == unseen }

const unseen = Int.max_value()

pub fn Judge.new(take course: Course, take checkpoint_of_log: List<Size>) -> Judge {
  claim result.course == course and result.checkpoint_of_log == checkpoint_of_log

  Judge {
    run: judge(course, 0, [], []),
    checkpoint_of_log,
    least_times: course.checkpoints.map(checkpoint => checkpoint.metres * course.rules.fastest),
    firsts: List.filled(course.checkpoints.size, unseen),
    course,
  }
}

// `keys` are the runner's reads.
pub inline fn Judge.decide(edit self, gun: Time, rulings: [Ruling], keys: [Int]) {
  proved require key.are_in_order(keys)

  spec reads = sightings_of(old @checkpoint_of_log, keys)
  claim @course == old @course and @checkpoint_of_log == old @checkpoint_of_log

  // It gives just what `judge` does.
  claim if judge(@course, gun, rulings, reads) returns full { @run == full }

  // So what `judge` claims holds here too.
  claim @run.is_settled(@course, gun, rulings, reads)
    and has_evidence(@run.visits, gun, rulings, reads)
  claim if times_fit(@course, gun, rulings) { is_possible_run(@run.visits, @course, gun) }
  claim @run.verdicts.size == keys.size
  claim (@run.time is not none) == (@run.status is :finished)
  claim if rulings.has(:disqualify) { @run.time is none }
  claim (@run.status is :finished)
    == (not rulings.has(:disqualify)
      and @run.visits.last() is some(:chip(_) | :official(_))
      and not @run.visits.has(:doubtful)
      and @run.visits[1..].count(visit => visit is :missed) <= @course.rules.may_miss)

  if rulings.is_empty() and @take_first_reads(gun, keys) {
    prove every full: Run {
      if full.is_settled(@course, gun, rulings, reads)
          and has_first_reads(full.visits, @course, gun, reads) {
        @run == full
      }
    } by {
      usual_runs_are_alike(@run, full, @course, gun, reads)
    }

    prove are_usual(@course, gun, reads)
  } else {
    @run = judge(@course, gun, rulings, sightings(@checkpoint_of_log, keys))
  }
}

// Follows `decide`, so that an outage can't affect which reads are used or what's in doubt.
pub inline fn Judge.allow_for(edit self, outages: [Outage], gun: Time, rulings: [Ruling]) {
  proved require @run.follows_its_visits(@course, gun, rulings)

  claim @course == old @course and @checkpoint_of_log == old @checkpoint_of_log
  claim @run.allows_for(outages, old @run, @course, gun, rulings)

  if not outages.is_empty() { @run.allow_for(outages, @course, gun, rulings) }
}

// Says where and when each read was.
pub fn sightings(checkpoint_of_log: [Size], keys: [Int]) -> List<Sighting> {
  claim result == sightings_of(checkpoint_of_log, keys)

  keys.map(read => Sighting {
    checkpoint: checkpoint_of_log[key.log_of(read)],
    time: key.time_of(read),
  })
}

// Nearly always, the first read at each checkpoint that could be reached from the gun fits the
// others. No route is longer or earlier than that, so there's no need to search. Returns false if
// they don't fit.
inline fn Judge.take_first_reads(edit self, gun: Time, keys: [Int]) -> Bool {
  proved require key.are_in_order(keys)

  spec reads = sightings_of(old @checkpoint_of_log, keys)
  claim @course == old @course and @checkpoint_of_log == old @checkpoint_of_log
  claim if result {
    has_first_reads(@run.visits, @course, gun, reads)
      and is_possible_run(@run.visits, @course, gun)
      and @run.is_settled(@course, gun, [], reads)
  }

  @run.verdicts.truncate(keys.size)
  @run.verdicts.grow_to(keys.size, :used)
  mark_first_reads(keys, gun, @checkpoint_of_log, @least_times, edit @firsts, edit @run.verdicts)
  spec firsts = @firsts
  (do_fit, is_complete) = visit_firsts(edit @firsts, @least_times, edit @run.visits)
  if not do_fit { return false }
  proof firsts_are_visited(reads, @course, gun, @least_times, firsts, @run.verdicts, @run.visits)

  @run.status = if is_complete {
    :finished
  } else {
    status = settle_gaps(edit @run.visits, @course, sightings(@checkpoint_of_log, keys))
    status
  }

  @run.start = @run.visits[0].time() else gun
  @run.penalty = 0
  @run.credit = 0
  @run.time = time_of(@course, @run.visits, @run.status, @run.start, penalty: 0, credit: 0)
  true
}

inline fn mark_first_reads(
  keys: [Int],
  gun: Time,
  checkpoint_of_log: [Size],
  least_times: [Int],
  edit firsts: [Int],
  edit verdicts: [Verdict],
) {
  require verdicts.size == keys.size, firsts.size == least_times.size
  proved require key.are_in_order(keys) and every first in firsts { first == unseen }

  spec reads = sightings_of(checkpoint_of_log, keys)
  claim are_marked(reads, keys.size, gun, least_times, firsts, verdicts)

  for i, read in keys {
    // The keys are in order of time, so a checkpoint's first is never replaced by a later read.
    invariant are_marked(reads, i, gun, least_times, firsts, verdicts)

    (checkpoint, time) = (checkpoint_of_log[key.log_of(read)], key.time_of(read))
    if time - gun >= least_times[checkpoint] {
      verdicts[i] = if firsts[checkpoint] == unseen { :used } else { :repeat }
      firsts[checkpoint] = min(firsts[checkpoint], time)
    } else {
      verdicts[i] = if time < gun { :before_start } else { :out_of_sequence }
    }
  }
}

// Moves the first reads to `visits`. Says whether they fit each other, and whether all are there.
inline fn visit_firsts(
  edit firsts: [Int],
  least_times: [Int],
  edit visits: [Visit],
) -> (Bool, Bool) {
  proved require firsts.size == visits.size and least_times.size == visits.size

  claim every first in firsts { first == unseen }
  claim are_visits_of(old firsts, visits.size, visits)
  claim if result.0 { keep_their_lead(old firsts, visits.size, least_times) }
  claim result.1 == every visit in visits { visit is :chip(_) }

  // A leg is possible just if it doesn't lose any of the lead over the fastest pace.
  var lead = 0, do_fit = true, is_complete = true
  for checkpoint, edit visit in visits {
    invariant if do_fit {
      keep_their_lead(old firsts, checkpoint, least_times) and every i in 0..checkpoint {
        (old firsts)[i] == unseen or (old firsts)[i] - least_times[i] <= lead
      }
    }

    time = replace(edit firsts[checkpoint], unseen)
    if time == unseen {
      visit = :not_reached
      is_complete = false
    } else {
      visit = :chip(time)
      do_fit = do_fit & (time - least_times[checkpoint] >= lead)
      lead = time - least_times[checkpoint]
    }
  }

  (do_fit, is_complete)
}

fn settle_gaps(edit visits: [Visit], course: Course, reads: [Sighting]) -> Status {
  proved require has_no_gaps_yet(visits) and visits.size == course.checkpoints.size

  claim have_same_times(visits, old visits) and names_its_gaps(visits, course, [], reads)
  claim result == status_of(visits, course.rules.may_miss, false)

  mark_gaps(edit visits, course, [], reads)
  status_of(visits, course.rules.may_miss, false)
}
