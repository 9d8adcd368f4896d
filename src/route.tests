import ./course

// Each leg takes at least 2 ms.
fn tiny_course() -> Course {
  course.parse(
    "checkpoint a 0\ncheckpoint b 2\ncheckpoint c 4\ncheckpoint d 6\nwave A 0:00:00\nfastest 1"
  )
}

fn route_of(pairs: [(Size, Int)]) -> List<Size> {
  longest(tiny_course(), pairs.map(((checkpoint, time)) => Sighting { checkpoint, time }))
}

test "the first of repeated reads is taken" {
  expect route_of([(0, 0), (0, 1), (1, 10), (1, 11), (3, 30), (3, 31)]) == [0, 2, 4]
}

test "passing near the finish on the way round doesn't end the run" {
  expect route_of([(0, 0), (3, 7), (1, 10), (2, 20), (3, 30)]) == [0, 2, 3, 4]
}

test "crossing a missed mat on the way home doesn't lose the finish" {
  expect route_of([(0, 0), (1, 10), (3, 30), (2, 40)]) == [0, 1, 2]
}

test "a read that would need an impossible pace gives way to a later one" {
  expect route_of([(0, 0), (3, 5), (3, 6)]) == [0, 2]
}

expect route_of([]) == []

type Mat = Int where 0 <= it <= 3
type Tick = Int where 0 <= it <= 15
type Few = List<(Mat, Tick)> where it.size <= 9

test "it's the best of every possible choice of reads" (unsorted: Few) {
  pairs: List<(Size, Int)> =
    unsorted.sorted_by(pair => pair.1).map(pair => (Size(pair.0), Int(pair.1)))
  var best = List<Size>(), best_merit = List<Int>()
  for subset in 1..1 << pairs.size {
    var chosen = List<Size>()
    for i in 0..pairs.size {
      if (subset >> i) & 1 == 1 { chosen.push(i) }
    }

    var is_possible = true, merit: List<Int> = [chosen.size]
    for k in reverse 0..chosen.size {
      (mat, tick) = pairs[chosen[k]]
      merit.extend([mat, -chosen[k]])
      if k > 0 {
        (mat_before, tick_before) = pairs[chosen[k - 1]]
        if mat <= mat_before or tick - tick_before < 2 * (mat - mat_before) { is_possible = false }
      }
    }

    if is_possible and merit > best_merit { (best, best_merit) = (chosen, merit) }
  }

  expect route_of(pairs) == best
}
