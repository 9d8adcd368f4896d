// Why the merge is exact.
//
// Minimums and maximums treat all the keys below a limit alike, and all the others alike. So it's
// enough to follow where those two kinds go, for any one limit. This is the zero-one principle.
part of merge

spec fn count_below(keys: [Int], limit: Int) -> Int { keys.count(key => key < limit) }

// The keys that are below the limit are just those before the position `cut`.
spec fn is_cut(keys: [Int], limit: Int, cut: Int) -> Bool {
  every i in 0..keys.size { (keys[i] < limit) == (i < cut) }
}

proof fn sorted_is_cut(keys: [Int], limit: Int) {
  require keys.is_sorted()

  claim is_cut(keys, limit, count_below(keys, limit))
}

spec fn within_block(cut: Int) -> Int { max(0, min(cut, block_size)) }

// The network puts all the keys that are below the limit first.
proof fn network_adds_cuts(a: Block, b: Block, limit: Int, in_a: Int, in_b: Int) {
  require 0 <= in_a <= block_size, 0 <= in_b <= block_size
  require is_cut(a, limit, in_a), is_cut(b, limit, in_b)

  claim is_cut(merge_blocks(a, b).0, limit, in_a + in_b)
  claim is_cut(merge_blocks(a, b).1, limit, in_a + in_b - block_size)
}

// What's true between passes, if the streams have `low_a` and `low_b` keys below the limit, and
// `in_a` and `in_b` of their keys have been loaded. While one stream has low keys left, only the
// last block that was loaded from the other can have a high one.
spec fn is_merging(
  out: [Int],
  held: Block,
  in_a: Int,
  in_b: Int,
  limit: Int,
  low_a: Int,
  low_b: Int,
) -> Bool {
  is_cut(out, limit, low_a + low_b)
    and is_cut(held, limit, min(low_a, in_a) + min(low_b, in_b) - out.size)
    and (low_a <= in_a or low_b >= in_b - block_size)
    and (low_b <= in_b or low_a >= in_a - block_size)
    and in_a + in_b <= out.size + block_size
    and (in_a + in_b == out.size + block_size or (low_a <= in_a and low_b <= in_b))
}

proof fn same_cuts_sort(out: [Int], keys: [Int]) {
  require out.size == keys.size
  require every limit: Int { is_cut(out, limit, count_below(keys, limit)) }

  claim out == keys.sorted()

  spec in_order = keys.sorted()
  prove every i in 0..out.size { out[i] == in_order[i] } by {
    spec limit = max(out[i], in_order[i])
    sorted_is_cut(in_order, limit)

    // Sorting doesn't move the cut.
    prove count_below(in_order, limit) == count_below(keys, limit)

    // `out` is cut at the same place, so neither key can be below the other.
    prove is_cut(out, limit, count_below(keys, limit))
  }
}
