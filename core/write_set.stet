// A set of the writes that were judged, by their places, with one bit for each.
//
// The library's BitSet does the same job, but proofs know nothing of its count, so they couldn't
// show that a larger set gives no lower a risk.

pub type WriteSet { words: List<u64> = [] }

pub fn WriteSet.new() -> WriteSet { WriteSet {} }

pub inline fn WriteSet.add(edit self, write: Size) {
  at = write / 64
  if at >= @words.size { @words.grow_to(at + 1, 0) }
  @words[at] |= u64(1) << (write % 64)
}

// Keeps only the writes that are also in `other`.
pub fn WriteSet.retain_all(edit self, other: WriteSet) {
  claim every write: Int { @has(write) == ((old self).has(write) and other.has(write)) }

  @words.truncate(other.words.size)
  for at, edit word in @words { word &= other.words[at] }
}

pub fn WriteSet.count(self) -> Int {
  claim result == @size()

  @words.sum(word => word.count_ones())
}

pub spec fn WriteSet.size(self) -> Int { @words.sum(word => word.count_ones()) }

pub spec fn WriteSet.has(self, write: Int) -> Bool {
  0 <= write < 64 * @words.size and has_bit(@words[write / 64], write % 64)
}

pub proof fn subset_is_no_larger(subset: WriteSet, whole: WriteSet) {
  require every write: Int {
    if subset.has(write) { whole.has(write) }
  }

  claim subset.size() <= whole.size()

  prove every at, word in subset.words {
    word.count_ones() <= (whole.words.get(at) else 0).count_ones()
  } by {
    other = whole.words.get(at) else 0
    prove every bit in 0..64 {
      if has_bit(word, bit) { subset.has(64 * at + bit) and has_bit(other, bit) }
    }

    word_has_no_more_bits(word, other)
  }

  words_have_no_more_bits(subset.words, whole.words)
}

proof fn word_has_no_more_bits(word: u64, other: u64) {
  require every bit in 0..64 {
    if has_bit(word, bit) { has_bit(other, bit) }
  }

  claim word.count_ones() <= other.count_ones()
}

proof fn words_have_no_more_bits(words: [u64], others: [u64]) {
  require every at, word in words { word.count_ones() <= (others.get(at) else 0).count_ones() }

  claim words.sum(word => word.count_ones()) <= others.sum(word => word.count_ones())

  if not words.is_empty() {
    words_have_no_more_bits(words[1..], others[min(1, others.size)..])
  }
}
