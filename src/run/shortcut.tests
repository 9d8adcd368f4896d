test "a Judge gives what `judge` does, for one runner after another" (
  runners: List<(List<(Mat, Tick)>, Bool)>,
) {
  var quick = Judge.new(tiny_course(), [3, 2, 1, 0])
  for (ticks, is_penalized) in runners {
    keys = ticks.map(((mat, tick)) => key.pack(90 + 5 * tick, 7, 3 - mat)).sorted()
    rulings: List<Ruling> = if is_penalized { [:penalty(5)] } else { [] }
    quick.decide(gun, rulings, keys)
    expect quick.run
      == run_of(keys.map(read => at(3 - key.log_of(read), key.time_of(read))), rulings)
  }
}

test "a Judge gives what `judge` does for every choice of early, exact and late reads" {
  set_time_limit(120s)
  course = tiny_course()
  var quick = Judge.new(course, [0, 1, 2, 3])
  for choice in 0..1 << 12 {
    var keys = List<Int>()
    for bit in 0..12 {
      (mat, lateness) = (bit / 3, bit % 3 - 1)
      if (choice >> bit) & 1 == 1 { keys.push(key.pack(gun + 10 * mat + lateness, 7, mat)) }
    }

    quick.decide(gun, [], keys)
    expect quick.run == judge(course, gun, [], sightings([0, 1, 2, 3], keys))
  }
}
