// Excuses the checkpoints that a judged runner could have passed while their mats were down.
part of run

fn Run.allow_for(edit self, outages: [Outage], course: Course, gun: Time, rulings: [Ruling]) {
  proved require @follows_its_visits(course, gun, rulings)
    and @visits.size == course.checkpoints.size

  claim @allows_for(outages, old self, course, gun, rulings)

  // Nobody loses their time, and only someone who had missed too many checkpoints gains one.
  claim if old @status is :missed_checkpoints {
    @status is :missed_checkpoints | :finished
  } else {
    @status == old @status and @time == old @time
  }

  for checkpoint in 0..@visits.size {
    // An excuse gives no time, so one never leads to another.
    invariant have_same_times(@visits, old @visits)
    invariant every i, visit in old @visits {
      @visits[i]
        == if i < checkpoint
            and visit is :missed
            and not rulings.has(:void(i))
            and is_in_outage(old @visits, course, gun, i, outages) {
              :excused
            } else {
              visit
            }
    }

    proof same_times_pass_alike(@visits, old @visits, course, gun, checkpoint, outages)
    if @visits[checkpoint] is :missed
        and not rulings.has(:void(checkpoint))
        and @could_pass_during(outages, checkpoint, course, gun) {
      @visits[checkpoint] = :excused
    }
  }

  @status = status_of(@visits, course.rules.may_miss, rulings.has(:disqualify))
  @time = time_of(course, @visits, @status, @start, @penalty, @credit)
}

// Says whether the runner could have passed the checkpoint while its mat was down.
pub fn Run.could_pass_during(
  self,
  outages: [Outage],
  checkpoint: Size,
  course: Course,
  gun: Time,
) -> Bool {
  require checkpoint < @visits.size and @visits.size == course.checkpoints.size

  claim result == is_in_outage(@visits, course, gun, checkpoint, outages)

  before = @last_seen_before(checkpoint) else Sighting { checkpoint: 0, time: gun }
  after = @next_seen_after(checkpoint) else return false
  earliest = before.time + course.least_leg(before.checkpoint, checkpoint)
  latest = after.time - course.least_leg(checkpoint, after.checkpoint)

  // If any moment of an outage will do, the first that's late enough does.
  prove every down in outages {
    if down.checkpoint == checkpoint and max(earliest, down.from) <= min(latest, down.to) {
      could_pass(@visits, course, gun, Sighting { checkpoint, time: max(earliest, down.from) })
    }
  }

  outages.any(
    down => down.checkpoint == checkpoint and max(earliest, down.from) <= min(latest, down.to)
  )
}

// Runs that were alike stay so, in whatever order the outages are given.
pub proof fn order_of_outages_changes_nothing(
  course: Course,
  gun: Time,
  rulings: [Ruling],
  outages: (List<Outage>, List<Outage>),
  judged: (Run, Run),
  excused: (Run, Run),
) {
  require is_permutation(outages.0, outages.1), judged.0.is_like(judged.1)
  require excused.0.allows_for(outages.0, judged.0, course, gun, rulings)
  require excused.1.allows_for(outages.1, judged.1, course, gun, rulings)

  claim excused.0.is_like(excused.1)
}
