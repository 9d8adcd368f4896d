// The terms and lemmas for the judges' proofs.
part of run

spec fn are_official(visits: [Visit], rulings: [Ruling]) -> Bool {
  every checkpoint, visit in visits {
    if gives_time(rulings, checkpoint) {
      visit is :official(time) and rulings.has(:time(Sighting { time, checkpoint }))
    } else {
      visit is :not_reached
    }
  }
}

spec fn is_in_reach(course: Course, start: Time, rulings: [Ruling], read: Sighting) -> Bool {
  (read.checkpoint == 0 or course.allows(Sighting { time: start, checkpoint: 0 }, read))
    and every ruling in rulings {
      ruling is not :time(official)
        or course.allows(official, read)
        or course.allows(read, official)
    }
}

spec fn has_no_gaps_yet(visits: [Visit]) -> Bool {
  every visit in visits { visit is :chip(_) | :official(_) | :not_reached }
}

spec fn have_same_times(a: [Visit], b: [Visit]) -> Bool {
  a.size == b.size and every i, visit in a {
    visit == b[i] or (visit.time() is none and b[i].time() is none)
  }
}

proof fn same_times_end_alike(a: [Visit], b: [Visit]) {
  require have_same_times(a, b)

  claim last_seen(a) == last_seen(b)
}
