// Merges sorted streams of keys with a bitonic network, a block at a time.
part proofs/merge

// Sixteen keys fill two AVX-512 registers or four AVX2 ones. Each pass through the network waits
// for the one before, so with blocks of eight the processor had too little to do meanwhile.
const block_size = 16
const half = block_size / 2

type Block = [Int; block_size]

// Fills out a stream's last block. It sorts last, and so is never among the keys that are stored,
// unless it stands in for a real key with the same value.
const padding = Int.max_value()

pub spec fn count_in(streams: [List<Int>], key: Int) -> Int {
  streams.sum(stream => stream.count_of(key))
}

// Merges the two shortest streams each time, which passes the fewest keys through the network.
pub fn merge_all(take streams: List<List<Int>>) -> List<Int> {
  proved require every stream in streams { stream.is_sorted() }

  // It's exactly what an ordinary merge produces: every key, once, in order.
  claim result.is_sorted()
  claim every key: Int { result.count_of(key) == count_in(old streams, key) }

  streams.sort_by_int(stream => -stream.size)
  loop {
    invariant every stream in streams { stream.is_sorted() }
    invariant every key: Int { count_in(streams, key) == count_in(old streams, key) }

    shortest = streams.pop() else return []
    second = streams.pop() else return shortest
    merged = merge(shortest, second)
    streams.insert(streams.partition_point(stream => stream.size > merged.size), merged)
  }
}

// The largest block so far is held back. Each pass loads a block from the stream whose next key is
// smaller. The lower half of those two blocks can't be above any key that's still to be loaded, so
// it's final.
simd fn merge(take a: List<Int>, take b: List<Int>) -> List<Int> {
  proved require a.is_sorted() and b.is_sorted()

  claim result == (old a + old b).sorted()
  claim result.is_sorted()
  claim every key: Int {
    result.count_of(key) == (old a).count_of(key) + (old b).count_of(key)
  }

  size = a.size + b.size
  var out = with_room(size)
  a.grow_by(slack, padding)
  b.grow_by(slack, padding)
  prove every limit: Int { is_cut(a, limit, count_below(old a, limit)) } by {
    sorted_is_cut(old a, limit)
  }

  prove every limit: Int { is_cut(b, limit, count_below(old b, limit)) }

  var held = load(a), in_a: Size = block_size, in_b: Size = 0
  for done in 0..size by block_size {
    invariant out.size == done
    invariant every limit: Int {
      is_merging(out, held, in_a, in_b, limit, count_below(old a, limit), count_below(old b, limit))
    }

    // Which stream is next can't be predicted, so this has no branches.
    (rest_of_a, rest_of_b) = (a[in_a..in_a + block_size], b[in_b..in_b + block_size])
    is_a_next = rest_of_a[0] <= rest_of_b[0]
    spec was_in_a = in_a
    spec was_in_b = in_b
    in_a += block_size * Int(is_a_next & (rest_of_a[0] != padding))
    in_b += block_size * Int(not is_a_next)

    next = load(if is_a_next { rest_of_a } else { rest_of_b })
    (low, high) = merge_blocks(held, next)
    prove every limit: Int {
      is_merging(
        out + low,
        high,
        in_a,
        in_b,
        limit,
        count_below(old a, limit),
        count_below(old b, limit),
      )
    } by {
      spec low_a = count_below(old a, limit)
      spec low_b = count_below(old b, limit)
      spec in_held = min(low_a, was_in_a) + min(low_b, was_in_b) - out.size
      spec in_next = if is_a_next { low_a - was_in_a } else { low_b - was_in_b }
      prove (rest_of_a[0] < limit) == (was_in_a < low_a)
      prove (rest_of_b[0] < limit) == (was_in_b < low_b)
      prove is_cut(next, limit, in_next)
      network_adds_cuts(held, next, limit, within_block(in_held), within_block(in_next))
    }

    out.extend(low)
    held = high
  }

  out.truncate(size)
  proof same_cuts_sort(out, old a + old b)
  out
}

const slack = 2 * block_size

// Returns an empty stream that won't have to move when it's padded.
pub fn with_room(size: Size) -> List<Int> {
  var keys = List<Int>()
  keys.reserve_exact(size + slack)
  keys
}

// The network. Takes two sorted blocks, and returns their lower and upper halves, each sorted.
inline fn merge_blocks(a: Block, b: Block) -> (Block, Block) {
  // One block followed by the other backward rises and then falls, which is to be bitonic.
  var backward = [0; block_size], low = [0; block_size], high = [0; block_size]
  for k in 0..block_size { backward[k] = b[block_size - 1 - k] }
  for k in 0..block_size {
    low[k] = min(a[k], backward[k])
    high[k] = max(a[k], backward[k])
  }

  (sort_bitonic(low), sort_bitonic(high))
}

inline fn sort_bitonic(block: Block) -> Block { exchange(exchange(exchange(exchange(block)))) }

// One stage of the network. It puts in order each pair of lanes that are half a block apart, and
// then interleaves the halves, so the next stage compares keys that began half as far apart. The
// keys in a pair are always in different registers, so no comparison is made twice.
inline fn exchange(block: Block) -> Block {
  var pairs = [0; block_size], out = [0; block_size]
  for k in 0..half { pairs[k] = min(block[k], block[k + half]) }
  for k in 0..half { pairs[k + half] = max(block[k], block[k + half]) }
  for k in 0..block_size { out[k] = pairs[k / 2 + k % 2 * half] }
  out
}

inline fn load(stream: [Int]) -> Block {
  require stream.size >= block_size

  claim every k in 0..block_size { result[k] == stream[k] }

  var block = [0; block_size]
  for k in 0..block_size { block[k] = stream[k] }
  block
}
