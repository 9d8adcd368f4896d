// The terms and lemmas for the judges' proofs.
part of run

spec fn are_official(visits: [Visit], rulings: [Ruling]) -> Bool {
  every checkpoint, visit in visits {
    if gives_time(rulings, checkpoint) {
      visit is :official(time) and rulings.has(:time(Sighting { time, checkpoint }))
    } else {
      visit is :not_reached
    }
  }
}

spec fn is_in_reach(course: Course, start: Time, rulings: [Ruling], read: Sighting) -> Bool {
  (read.checkpoint == 0 or course.allows(Sighting { time: start, checkpoint: 0 }, read))
    and every ruling in rulings {
      ruling is not :time(official)
        or course.allows(official, read)
        or course.allows(read, official)
    }
}

spec fn has_no_gaps_yet(visits: [Visit]) -> Bool {
  every visit in visits { visit is :chip(_) | :official(_) | :not_reached }
}

// The end as `gap_at` takes it, which is a bound on the run's checkpoints and times.
spec fn bound_of(end: End) -> Sighting {
  Sighting {
    checkpoint: Size.of(end.checkpoint + 1) else 0,
    time: end.time else (clock.end_of_clock - 1),
  }
}

spec fn have_same_times(a: [Visit], b: [Visit]) -> Bool {
  a.size == b.size and every i, visit in a {
    visit == b[i] or (visit.time() is none and b[i].time() is none)
  }
}

proof fn same_times_end_alike(a: [Visit], b: [Visit]) {
  require have_same_times(a, b)

  claim last_seen(a) == last_seen(b)
}

spec fn are_least_times(least_times: [Int], course: Course) -> Bool {
  least_times.size == course.checkpoints.size
    and every checkpoint, time in least_times { time == course.least_time(checkpoint) }
}

spec fn is_late(read: Sighting, gun: Time, least_times: [Int]) -> Bool {
  read.checkpoint < least_times.size and read.time - gun >= least_times[read.checkpoint]
}

// What `mark_first_reads` has done, after `count` reads.
spec fn are_marked(
  reads: [Sighting],
  count: Int,
  gun: Time,
  least_times: [Int],
  firsts: [Int],
  verdicts: [Verdict],
) -> Bool {
  count <= reads.size
    and reads.size == verdicts.size
    and firsts.size == least_times.size
    and (every checkpoint, first in firsts {
      first == unseen or any i in 0..count {
        reads[i].checkpoint == checkpoint
          and reads[i].time == first
          and is_late(reads[i], gun, least_times)
      }
    })
    and every i in 0..count {
      if is_late(reads[i], gun, least_times) {
        firsts[reads[i].checkpoint] <= reads[i].time
          and verdicts[i]
            == if firsts[reads[i].checkpoint] == reads[i].time
                and every j in 0..i { reads[j] != reads[i] } {
                  :used
                } else {
                  :repeat
                }
      } else {
        verdicts[i] == if reads[i].time < gun { :before_start } else { :out_of_sequence }
      }
    }
}

spec fn are_visits_of(firsts: [Int], count: Int, visits: [Visit]) -> Bool {
  count <= min(firsts.size, visits.size) and every i in 0..count {
    if firsts[i] == unseen {
      visits[i] is :not_reached
    } else {
      visits[i] is :chip(time) and time == firsts[i]
    }
  }
}

spec fn keep_their_lead(firsts: [Int], count: Int, least_times: [Int]) -> Bool {
  count <= min(firsts.size, least_times.size) and every j in 0..count {
    every i in 0..j {
      firsts[i] == unseen
        or firsts[j] == unseen
        or firsts[i] - least_times[i] <= firsts[j] - least_times[j]
    }
  }
}

proof fn firsts_are_visited(
  reads: [Sighting],
  course: Course,
  gun: Time,
  least_times: [Int],
  firsts: [Int],
  verdicts: [Verdict],
  visits: [Visit],
) {
  require are_least_times(least_times, course), visits.size == least_times.size
  require are_marked(reads, reads.size, gun, least_times, firsts, verdicts)
  require are_visits_of(firsts, visits.size, visits),
    keep_their_lead(firsts, visits.size, least_times)

  claim has_first_reads(visits, course, gun, reads) and is_possible_run(visits, course, gun)
  claim has_no_gaps_yet(visits)
  claim every i, verdict in verdicts { verdict == reason_for(reads, i, visits, gun, []) }
}

proof fn usual_runs_are_alike(quick: Run, full: Run, course: Course, gun: Time, reads: [Sighting]) {
  require quick.is_settled(course, gun, [], reads),
    has_first_reads(quick.visits, course, gun, reads)
  require full.is_settled(course, gun, [], reads), has_first_reads(full.visits, course, gun, reads)

  claim quick == full

  prove have_same_times(quick.visits, full.visits)
}

proof fn repeats_change_no_first(
  visits: [Visit],
  course: Course,
  gun: Time,
  a: [Sighting],
  b: [Sighting],
) {
  require have_same_reads(a, b)

  claim if are_usual(course, gun, b) { are_usual(course, gun, a) }
  claim if has_first_reads(visits, course, gun, a) { has_first_reads(visits, course, gun, b) }

  // This is all that the two lists have to agree on.
  prove every own: Sighting {
    is_first(course, gun, a, own) == is_first(course, gun, b, own)
  }
}

proof fn repeats_change_no_gap(
  visits: [Visit],
  course: Course,
  rulings: [Ruling],
  a: [Sighting],
  b: [Sighting],
) {
  require have_same_reads(a, b), names_its_gaps(visits, course, rulings, a)

  claim names_its_gaps(visits, course, rulings, b)

  prove every checkpoint in 0..visits.size {
    untimed_gap_at(course, checkpoint, rulings, a) == untimed_gap_at(course, checkpoint, rulings, b)
  }

  prove doubts_finish(course, last_seen(visits), rulings, a)
    == doubts_finish(course, last_seen(visits), rulings, b)
}

proof fn same_times_pass_alike(
  a: [Visit],
  b: [Visit],
  course: Course,
  gun: Time,
  checkpoint: Size,
  outages: [Outage],
) {
  require have_same_times(a, b), checkpoint < a.size

  claim is_in_outage(a, course, gun, checkpoint, outages)
    == is_in_outage(b, course, gun, checkpoint, outages)

  same_times_end_alike(a[..checkpoint], b[..checkpoint])
  prove seen_after(a, checkpoint) == seen_after(b, checkpoint)
}

proof fn credits_are_no_evidence(
  visits: [Visit],
  course: Course,
  gun: Time,
  rulings: [Ruling],
  reads: [Sighting],
) {
  spec others = without_credits(rulings)
  claim if has_evidence(visits, gun, others, reads) { has_evidence(visits, gun, rulings, reads) }
  claim if names_its_gaps(visits, course, others, reads) {
    names_its_gaps(visits, course, rulings, reads)
  }

  claim if times_fit(course, gun, rulings) { times_fit(course, gun, others) }
}
