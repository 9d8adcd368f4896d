// Why the records give back the keys that were packed.
part of parcel

// Each line's batch, or -1 if it gets no record.
spec fn batches_of(keys: [Int], entries: Entries) -> List<Int> {
  opaque

  claim result.size == keys.size
  claim every line, found in keys {
    result[line] == if is_entered(found, entries) { batch_of(found) } else { -1 }
  }

  keys.map(found => if is_entered(found, entries) { batch_of(found) } else { -1 })
}

spec fn are_starts(batches: [Int], starts: [u32]) -> Bool {
  starts.size >= 1
    and (every batch in batches { batch < starts.size - 1 })
    and every batch, start in starts { start == buckets.start(batches, batch) }
}

// The line after the first `count` skips.
spec fn after(skips: [Size], count: Int) -> Int { (skips.get(count - 1) else -1) + 1 }

spec fn are_skips(batches: [Int], skips: [Size]) -> Bool {
  every i, skip in skips {
    after(skips, i) <= skip <= batches.size
      and (skip == batches.size or batches[skip] < 0)
      and every line in after(skips, i)..skip { batches[line] >= 0 }
  }
}

spec fn are_bounds(starts: [u32], records: [u8], width: Int) -> Bool {
  (every start in starts { Int(start) * width + 8 <= records.size })
    and every batch in 1..starts.size { starts[batch - 1] <= starts[batch] }
}

spec fn Format.has_room_for(self, found: Int, line: Int) -> Bool {
  time_bits = 8 * @width - batch_bits - @line_bits
  key.is_key(found)
    and time_bits >= 0
    and 0 <= line < 1 << @line_bits
    and 0 <= key.time_of(found) - @earliest < 1 << time_bits
}

spec fn record_at(records: [u8], width: Int, slot: Int) -> u64 {
  opaque
  if not (4 <= width <= 8 and 0 <= slot and (slot + 1) * width <= records.size) { return 0 }
  u64.wrap(little_endian(records[slot * width..(slot + 1) * width]))
}

spec fn stands_for(record: u64, found: Int, line: Int, format: Format) -> Bool {
  opaque
  record >> format.line_bits
      == (key.time_of(found) - format.earliest) * batch_size + key.bib_of(found) % batch_size
    and record & ((u64(1) << format.line_bits) - 1) == line
}

// The first `count` lines have their records.
spec fn is_scattered(
  keys: [Int],
  batches: [Int],
  count: Int,
  format: Format,
  next: [u32],
  records: [u8],
) -> Bool {
  keys.size == batches.size
    and (every batch, slot in next {
      slot == buckets.start(batches, batch) + buckets.seen(batches, batch, count)
    })
    and every line in 0..min(count, keys.size) {
      batches[line] < 0
        or stands_for(
          record_at(records, format.width, buckets.slot(batches, line)),
          keys[line],
          line,
          format,
        )
    }
}

spec fn stored_keys(
  records: [u8],
  starts: [u32],
  format: Format,
  log: LogNumber,
  batch: Int,
) -> [Int] {
  if not (0 <= batch < starts.size - 1 and batch * batch_size <= key.max_bib) { return [] }
  base = key.pack(format.earliest, batch * batch_size, log)
  range_list(starts[batch], starts[batch + 1])
    .map(slot => key_from(record_at(records, format.width, slot), format.line_bits, base))
}

proof fn line_fits_below(above: u64, line: Size, line_bits: LineBits, width: Width) {
  require line_bits + batch_bits <= 8 * width,
    line < 1 << line_bits,
    above / batch_size < 1 << (8 * width - batch_bits - line_bits)

  spec record = (above <<% line_bits) | u64(line)
  claim record < 1 << (8 * width)
    and record >> line_bits == above
    and record & ((u64(1) << line_bits) - 1) == line
}

proof fn batch_reads_back(
  keys: [Int],
  entries: Entries,
  log: LogNumber,
  format: Format,
  starts: [u32],
  next: [u32],
  records: [u8],
  batch: Int,
) {
  spec batches = batches_of(keys, entries)

  require every line, found in keys {
    logs.is_code(found, log) and (found < 0 or format.has_room_for(found, line))
  }

  require are_starts(batches, starts),
    is_scattered(keys, batches, keys.size + 1, format, next, records)

  claim stored_keys(records, starts, format, log, batch)
    == keys.filter(found => is_entered(found, entries) and batch_of(found) == batch)

  if 0 <= batch < starts.size - 1 and batch * batch_size <= key.max_bib {
    spec stored = stored_keys(records, starts, format, log, batch)
    prove every line, found in keys {
      batches[line] != batch or stored.get(buckets.seen(batches, batch, line)) == found
    } by {
      if batches[line] == batch { buckets.slot_is_free(batches, line, starts.size - 1) }
    }

    buckets.bucket_is_filtered(
      keys,
      batches,
      batch,
      stored,
      found => is_entered(found, entries) and batch_of(found) == batch,
    )
  }
}
