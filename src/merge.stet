// Merges sorted streams of keys with a bitonic network, a block at a time.

// Sixteen keys fill two AVX-512 registers or four AVX2 ones. Each pass through the network waits
// for the one before, so with blocks of eight the processor had too little to do meanwhile.
const block_size = 16

type Block = [Int; block_size]

// Fills out a stream's last block. It sorts last, and so is never among the keys that are stored,
// unless it stands in for a real key with the same value.
const padding = Int.max_value()

// Merges the two shortest streams each time, which passes the fewest keys through the network.
pub fn merge_all(take streams: List<List<Int>>) -> List<Int> {
  streams.sort_by_int(stream => -stream.size)
  loop {
    shortest = streams.pop() else return []
    second = streams.pop() else return shortest
    merged = merge(shortest, second)
    streams.insert(streams.partition_point(stream => stream.size > merged.size), merged)
  }
}

// The largest block so far is held back. Each pass loads a block from the stream whose next key is
// smaller. The lower half of those two blocks can't be above any key that's still to be loaded, so
// it's final.
simd fn merge(a: [Int], b: [Int]) -> List<Int> {
  tested claim if a.is_sorted() and b.is_sorted() { result == (a + b).sorted() }

  size = a.size + b.size
  var out = List.filled(size.round_up(block_size), 0)
  var held = load(a, 0), in_a: Size = block_size, in_b: Size = 0
  for at in 0..out.size by block_size {
    // Which stream is next can't be predicted, so both are loaded and a mask chooses.
    from_a = load(a, in_a)
    from_b = load(b, in_b)
    is_a_next = next_key(a, in_a) <= next_key(b, in_b)
    in_a += block_size * Int(is_a_next)
    in_b += block_size * Int(not is_a_next)

    (low, high) = merge_blocks(held, choose(is_a_next, from_a, from_b))
    store(edit out, at, low)
    held = high
  }

  out.truncate(size)
  out
}

// The network. Takes two sorted blocks, and returns their lower and upper halves, each sorted.
inline fn merge_blocks(a: Block, b: Block) -> (Block, Block) {
  // One block followed by the other backward rises and then falls, which is to be bitonic.
  var backward = [0; block_size], low = [0; block_size], high = [0; block_size]
  for k in 0..block_size { backward[k] = b[block_size - 1 - k] }
  for k in 0..block_size {
    low[k] = min(a[k], backward[k])
    high[k] = max(a[k], backward[k])
  }

  (sort_bitonic(low), sort_bitonic(high))
}

inline fn sort_bitonic(block: Block) -> Block {
  exchange(exchange(exchange(exchange(block, 8), 4), 2), 1)
}

// One stage of the network, which puts in order each pair of lanes that are `gap` apart.
inline fn exchange(block: Block, gap: Int) -> Block {
  require gap is 1 | 2 | 4 | 8

  var partner = [0; block_size], out = [0; block_size]
  for k in 0..block_size { partner[k] = block[k ^ gap] }
  for k in 0..block_size {
    out[k] = if k & gap == 0 { min(block[k], partner[k]) } else { max(block[k], partner[k]) }
  }

  out
}

inline fn choose(is_first: Bool, first: Block, second: Block) -> Block {
  mask = -Int(is_first)
  var out = [0; block_size]
  for k in 0..block_size { out[k] = (first[k] & mask) | (second[k] & ~mask) }
  out
}

inline fn next_key(stream: [Int], at: Size) -> Int { stream.get(at) else padding }

inline fn load(stream: [Int], at: Size) -> Block {
  var block = [padding; block_size]
  if at + block_size <= stream.size {
    for k in 0..block_size { block[k] = stream[at + k] }
  } else if at < stream.size {
    for k in 0..block_size { block[k] = next_key(stream, at + k) }
  }

  block
}

inline fn store(edit out: [Int], at: Size, block: Block) {
  require at + block_size <= out.size

  for k in 0..block_size { out[at + k] = block[k] }
}
