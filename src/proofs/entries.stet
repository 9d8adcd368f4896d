// Why the bits and their counts find exactly the bibs that are entered.
part of entries

spec fn has_bib(words: [u64], bib: Int) -> Bool {
  0 <= bib < 64 * words.size and has_bit(words[bib / 64], bib % 64)
}

spec fn bits_before(words: [u64], bib: Int) -> Int {
  claim 0 <= result <= max(bib, 0)

  if bib <= 0 { 0 } else { bits_before(words, bib - 1) + Int(has_bib(words, bib - 1)) }
}

spec fn is_index_of(all: [Entry], words: [u64], runners_before: [u32]) -> Bool {
  runners_before.size == words.size
    and (every bib: Int { has_bib(words, bib) == is_among(all, bib) })
    and (every k, count in runners_before { count == bits_before(words, 64 * k) })
    and (every entry in all { entry.bib() < 64 * words.size })
    and every bib in 0..=64 * words.size { bits_before(words, bib) == lower_bibs(all, bib) }
}

spec fn low_bits(word: u64, count: Int) -> u64 {
  if 0 <= count < 64 { word & ((u64(1) << count) - 1) } else { word }
}

proof fn one_more_bit(word: u64, k: Int) {
  require 0 <= k < 64

  claim low_bits(word, k + 1).count_ones()
      == low_bits(word, k).count_ones() + Int(has_bit(word, k)) by {
    cases k
  }
}

proof fn bits_in_word(words: [u64], at: Int, count: Int) {
  require 0 <= at < words.size, 0 <= count <= 64
  decreases count

  claim bits_before(words, 64 * at + count)
    == bits_before(words, 64 * at) + low_bits(words[at], count).count_ones()

  if count > 0 {
    bits_in_word(words, at, count - 1)
    one_more_bit(words[at], count - 1)
  }
}

proof fn index_counts(all: [Entry], words: [u64], runners_before: [u32], bib: Size) {
  require is_index_of(all, words, runners_before)

  claim lower_bibs(all, bib)
    == if bib / 64 < words.size {
      runners_before[bib / 64] + low_bits(words[bib / 64], bib % 64).count_ones()
    } else {
      all.size
    }

  if bib / 64 < words.size { bits_in_word(words, bib / 64, bib % 64) }
}

spec fn entries_for(all: [Entry], bib: Int) -> Int { all.count(entry => entry.bib() == bib) }

proof fn one_more_bib(all: [Entry], bib: Int) {
  claim lower_bibs(all, bib + 1) == lower_bibs(all, bib) + entries_for(all, bib)
  claim (entries_for(all, bib) > 0) == is_among(all, bib)
}

// A bib has one bit however often it's entered, so the bits can only fall behind the entries.
proof fn bits_fall_behind(all: [Entry], words: [u64], from: Int, to: Int) {
  require 0 <= from <= to <= 1 << 62, every bib: Int { has_bib(words, bib) == is_among(all, bib) }
  decreases to - from

  claim bits_before(words, to) - bits_before(words, from)
    <= lower_bibs(all, to) - lower_bibs(all, from)

  if from < to { bits_fall_behind(all, words, from, to - 1) }
}

proof fn enough_bits_are_distinct(all: [Entry], words: [u64]) {
  require never_falls(all), every bib: Int { has_bib(words, bib) == is_among(all, bib) }
  require words.size <= 1 << 48, bits_before(words, 64 * words.size) >= all.size

  claim every bib in 0..=64 * words.size { bits_before(words, bib) == lower_bibs(all, bib) } by {
    bits_fall_behind(all, words, bib, 64 * words.size)
  }

  claim bits_before(words, 64 * words.size) == all.size
  claim is_by_bib(all)

  prove every j in 0..all.size {
    every i in 0..j { all[i].bib() < all[j].bib() }
  } by {
    spec bib = all[j].bib()
    prove is_among(all, bib) and has_bib(words, bib)
    bits_fall_behind(all, words, 0, bib)
    bits_fall_behind(all, words, bib + 1, 64 * words.size)
    one_more_bib(all, bib)
    prove entries_for(all[j..], bib) >= 1
    prove entries_for(all[..j], bib) == 0
  }

  bits_fall_behind(all, words, 0, 64 * words.size)
}

proof fn bibs_are_apart(all: [Entry]) {
  require is_by_bib(all)

  claim every j in 0..all.size {
    every i in 0..=j { all[j].bib() - all[i].bib() >= j - i }
  }
}

// The runners whose bibs are lower come first.
pub proof fn runners_below(all: [Entry], bib: Int) {
  require is_by_bib(all)

  claim every runner, entry in all { (runner < lower_bibs(all, bib)) == (entry.bib() < bib) }
}
