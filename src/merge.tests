import random

// An ordinary merge, one key at a time.
fn plain_merge(a: [Int], b: [Int]) -> List<Int> {
  var out = List<Int>(), i = 0, j = 0
  while i < a.size or j < b.size {
    if j == b.size or (i < a.size and a[i] <= b[j]) {
      out.push(a[i])
      i += 1
    } else {
      out.push(b[j])
      j += 1
    }
  }

  out
}

fn plain_merge_all(streams: [List<Int>]) -> List<Int> {
  var out = List<Int>()
  for stream in streams { out = plain_merge(out, stream) }
  out
}

fn sorted_keys(edit rng: random.Rng, size: Size, low: Int, high: Int) -> List<Int> {
  var keys = List<Int>()
  for _ in 0..size { keys.push(rng.between(low, high)) }
  keys.sort()
  keys
}

fn zeros_then_ones(zeros: Int) -> Block {
  var block = [0; block_size]
  for k in 0..block_size { block[k] = Int(k >= zeros) }
  block
}

// By the zero-one principle, a network of minimums and maximums that merges these merges anything.
test "the network merges every two sorted blocks of zeros and ones" {
  for in_a in 0..=block_size {
    for in_b in 0..=block_size {
      expect merge_blocks(zeros_then_ones(in_a), zeros_then_ones(in_b))
        == (zeros_then_ones(in_a + in_b), zeros_then_ones(in_a + in_b - block_size))
    }
  }
}

test "every two lengths up to three blocks and a bit merge as they ordinarily do" {
  var rng = random.new(1)
  for size_a in 0..=50 {
    for size_b in 0..=50 {
      a = sorted_keys(edit rng, size_a, -40, 40)
      b = sorted_keys(edit rng, size_b, -40, 40)
      expect merge(a, b) == plain_merge(a, b)
    }
  }
}

test "a short stream goes before, inside or after a long one" {
  long = List.filled_by(1000, i => 2 * i)
  first = each(-100, 0, 31, 999, 1990, 5000)
  short = List.filled_by(each(0, 1, 15, 16, 17), i => first + i)
  expect merge(long, short) == plain_merge(long, short)
  expect merge(short, long) == plain_merge(short, long)
}

test "real keys that equal the padding are kept" {
  a = List.filled_by(each(0, 3, 16, 40), i => if i < 2 { Int.min_value() } else { padding })
  b = List.filled_by(each(0, 1, 17, 33), i => if i < 20 { i } else { padding })
  expect merge(a, b) == plain_merge(a, b)
  expect merge(b, a) == plain_merge(b, a)
}

test "any streams merge as they ordinarily do" (unsorted: List<List<Int>>) {
  streams = unsorted.map(stream => stream.sorted())
  expect merge_all(streams) == plain_merge_all(streams)
}

test "long, short and empty streams merge as they ordinarily do" (seed: u32) {
  var rng = random.new(seed), streams = List<List<Int>>()
  for _ in 0..rng.below(10) {
    size = Size(rng.below(1 << rng.below(10)))
    low = rng.below(1000)
    streams.push(sorted_keys(edit rng, size, low, low + (1 << rng.below(40))))
  }

  expect merge_all(streams) == plain_merge_all(streams)
}
