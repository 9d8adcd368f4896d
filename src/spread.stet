// Deals numbered jobs out to the cores, each of which keeps its own scratch space.
import cores

type Counter { taken: Size = 0 }

fn Counter.next(edit self) -> Size {
  @taken += 1
  @taken - 1
}

locked port Tickets = Counter { next }

// Returns the result of each job, in order. The jobs also begin in order.
pub fn map<S: Copy + Owned, R: Copy + Owned, E: Copy>(
  count: Size,
  scratch: S,
  work: concurrent fn(edit S, Size) -> R fails E,
) -> List<R> fails E {
  var results = List<R?>.filled(count, none)
  with Tickets = Counter {} {
    by_core = cores.map(List.filled(min(cores.count(), count), 0), _ => {
      var own = copy scratch, done = List<(Size, R)>()
      loop {
        job = Tickets.next()
        if job >= count { break }
        done.push((job, work(edit own, job)))
      }

      done
    })

    for done in take by_core {
      for (job, result) in take done { results[job] = result }
    }
  }

  var out = List<R>()
  for result in take results { out.push(result else panic("some core took each job")) }
  out
}
