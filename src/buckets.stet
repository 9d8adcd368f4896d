// What a counting sort does, for the proofs of those that use one. There's no code here.
//
// `buckets` has each item's bucket, or -1 for an item that's left out.

// How many of the first `count` items are in the bucket.
pub spec fn seen(buckets: [Int], bucket: Int, count: Int) -> Int {
  claim 0 <= result <= max(count, 0)

  if count <= 0 { return 0 }
  seen(buckets, bucket, count - 1) + Int(buckets.get(count - 1) == bucket)
}

// Where a bucket begins, once the items are sorted.
pub spec fn start(buckets: [Int], bucket: Int) -> Int {
  claim result >= 0

  if bucket <= 0 { return 0 }
  start(buckets, bucket - 1) + seen(buckets, bucket - 1, buckets.size)
}

// Where an item goes.
pub spec fn slot(buckets: [Int], item: Int) -> Int {
  bucket = buckets.get(item) else 0
  start(buckets, bucket) + seen(buckets, bucket, item)
}

proof fn seen_grows(buckets: [Int], bucket: Int, fewer: Int, more: Int) {
  require fewer <= more

  claim seen(buckets, bucket, fewer) <= seen(buckets, bucket, more)
}

pub proof fn starts_rise(buckets: [Int], lower: Int, higher: Int) {
  require lower <= higher

  claim start(buckets, lower) <= start(buckets, higher)
}

pub proof fn start_counts(buckets: [Int], bucket: Int) {
  claim start(buckets, bucket) == buckets.count(each => 0 <= each < bucket)

  if bucket > 0 {
    start_counts(buckets, bucket - 1)
    prove every n in 0..=buckets.size {
      buckets[..n].count(each => 0 <= each < bucket)
        == buckets[..n].count(each => 0 <= each < bucket - 1) + seen(buckets, bucket - 1, n)
    }
  }
}

// An item goes inside its bucket, and no earlier item has its slot.
pub proof fn slot_is_free(buckets: [Int], item: Int, bucket_count: Int) {
  require 0 <= item < buckets.size, 0 <= buckets[item] < bucket_count

  claim start(buckets, buckets[item]) <= slot(buckets, item) < start(buckets, buckets[item] + 1)
  claim slot(buckets, item) < start(buckets, bucket_count)
  claim every other in 0..item {
    buckets[other] < 0 or slot(buckets, other) != slot(buckets, item)
  } by {
    seen_grows(buckets, buckets[other], other + 1, item)
  }
}

// If each item is in its slot, then a bucket has just its own items, in their order.
pub proof fn bucket_is_filtered(
  items: [Int],
  buckets: [Int],
  bucket: Int,
  found: [Int],
  is_in: fn(Int) -> Bool,
) {
  require items.size == buckets.size,
    every i, item in items { is_in(item) == (buckets[i] == bucket) }
  require found.size == seen(buckets, bucket, buckets.size)
  require every i, item in items {
    buckets[i] != bucket or found.get(seen(buckets, bucket, i)) == item
  }

  claim found == items.filter(is_in)

  prove every n in 0..=items.size {
    seen(buckets, bucket, n) <= found.size
      and found[..seen(buckets, bucket, n)] == items[..n].filter(is_in)
  }
}
