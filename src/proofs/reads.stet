// Why each read reaches its bib's bucket, or the unknown bibs, once.
part of reads

spec fn unknown_among(parcels: [Parcel], found: Int) -> Int {
  parcels.sum(each => parcel.keys_of(each.unknown_bibs).count_of(found))
}

spec fn unknown_in(all: [Log], found: Int) -> Int {
  all.sum(log => unknown_among(log.parcels, found))
}

spec fn keys_among(parcels: [Parcel], batch: Int) -> [Int] {
  last = parcels.last() else return []
  keys_among(parcels[..parcels.size - 1], batch) + last.keys_in(batch)
}

spec fn packed_in(all: [Log], batch: Int, found: Int) -> Int {
  all.sum(log => keys_among(log.parcels, batch).count_of(found))
}

proof fn parcels_share_out(parcels: [Parcel], batch: Batch, found: Int) {
  require -(1 << 63) <= found < 1 << 63
  decreases parcels.size

  claim if found >= 0 and batch == batch_of(found) {
    parcels.sum(each => each.parsed.count_of(found))
      == keys_among(parcels, batch).count_of(found) + unknown_among(parcels, found)
  }

  claim if keys_among(parcels, batch).count_of(found) > 0 {
    key.is_key(found) and batch_of(found) == batch
  }

  if parcels.size > 0 { parcels_share_out(parcels[..parcels.size - 1], batch, found) }
}

proof fn reads_are_shared_out(all: [Log], batch: Batch) {
  claim every found: Int {
    if found >= 0 and batch_of(found) == batch {
      all.sum(log => log.parcels.sum(each => each.parsed.count_of(found)))
        == packed_in(all, batch, found) + unknown_in(all, found)
    }
  } by {
    prove every log in all {
      log.parcels.sum(each => each.parsed.count_of(found))
        == keys_among(log.parcels, batch).count_of(found) + unknown_among(log.parcels, found)
    } by {
      parcels_share_out(log.parcels, batch, found)
    }
  }
}

proof fn packed_keys_are_in_batch(all: [Log], batch: Batch, found: Int) {
  require -(1 << 63) <= found < 1 << 63, packed_in(all, batch, found) > 0

  claim key.is_key(found) and batch_of(found) == batch

  prove every log in all {
    keys_among(log.parcels, batch).count_of(found) <= 0
      or (key.is_key(found) and batch_of(found) == batch)
  } by {
    parcels_share_out(log.parcels, batch, found)
  }
}

spec fn bucket_numbers(merged: [Int]) -> [Int] {
  opaque

  claim result.size == merged.size
  claim every i, packed in merged { result[i] == key.bib_of(packed) % batch_size }

  merged.map(packed => key.bib_of(packed) % batch_size)
}

// `bounds` has where each bucket ends, once `count` keys have been dealt.
spec fn are_bounds(merged: [Int], count: Int, bounds: [Int]) -> Bool {
  numbers = bucket_numbers(merged)
  bounds.size == batch_size + 2 and bounds[0] == 0 and every k in 1..=batch_size {
    bounds[k] == buckets.start(numbers, k - 1) + buckets.seen(numbers, k - 1, count)
  }
}

spec fn is_dealt(merged: [Int], count: Int, bounds: [Int], keys: [Int]) -> Bool {
  count <= merged.size and are_bounds(merged, count, bounds) and every i in 0..count {
    keys.get(buckets.slot(bucket_numbers(merged), i)) == merged[i]
  }
}

spec fn bucket_of(keys: [Int], bounds: [Int], number: Int) -> [Int] {
  if 0 <= number < bounds.size - 1 and 0 <= bounds[number] <= bounds[number + 1] <= keys.size {
    keys[bounds[number]..bounds[number + 1]]
  } else {
    []
  }
}

proof fn dealing_filters(merged: [Int], bounds: [Int], keys: [Int], batch: Batch, number: Int) {
  require 0 <= number < batch_size,
    merged.size <= keys.size,
    is_dealt(merged, merged.size, bounds, keys)
  require merged.is_sorted(),
    every found in merged { key.is_key(found) and batch_of(found) == batch }

  spec bib = batch * batch_size + number
  spec bucket = bucket_of(keys, bounds, number)
  claim bucket == merged.filter(found => key.bib_of(found) == bib)
  claim key.are_in_order(bucket)

  spec numbers = bucket_numbers(merged)
  buckets.start_counts(numbers, number + 1)
  prove every i, found in merged {
    numbers[i] != number or bucket.get(buckets.seen(numbers, number, i)) == found
  } by {
    buckets.slot_is_free(numbers, i, batch_size)
  }

  buckets.bucket_is_filtered(merged, numbers, number, bucket, found => key.bib_of(found) == bib)
}
