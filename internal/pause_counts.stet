// The definitions and the lemma that the claims about counts of pauses use. None is ever compiled.

part of scores

// The most pauses at any one offset inside the packets of the reading that begins the run.
pub spec fn Scores.most_inside(self, format: Listed) -> Int {
  most_above_first(@pauses.words[format.row])
}

// Whether none of the format's counts of pauses is high enough to spill into the next.
pub spec fn Scores.has_exact_counts(self, format: Listed) -> Bool {
  byte_at(@pauses.words[format.row], 0) <= @size and @most_inside(format) <= @size
}

pub spec fn Scores.is_fresh(self) -> Bool { @size == 0 and @pauses.words == [0; 4] }

spec fn most_above_first(word: u64) -> Int {
  opaque

  max(
    max(max(byte_at(word, 1), byte_at(word, 2)), max(byte_at(word, 3), byte_at(word, 4))),
    max(max(byte_at(word, 5), byte_at(word, 6)), byte_at(word, 7)),
  )
}

// Whether the word's counts have grown by no more than one pause at this offset.
spec fn has_counted(before: u64, after: u64, offset: Int) -> Bool {
  if byte_at(before, 0) <= max_run and most_above_first(before) <= max_run {
    byte_at(after, 0) <= byte_at(before, 0) + 1
      and most_above_first(after) <= most_above_first(before) + Int(offset != 0)
  }
}

proof fn counts_one(word: u64, offset: Int) {
  require 0 <= offset < max_packet_size
  claim has_counted(word, word +% (u64(1) << (8 * offset)), offset)

  after = word +% (u64(1) << (8 * offset))
  if byte_at(word, offset) <= max_run {
    prove every i in 0..8 { byte_at(after, i) == byte_at(word, i) + Int(i == offset) } by bits
  }
}

spec fn byte_at(word: u64, index: Int) -> Int {
  require 0 <= index < 8

  u8.wrap(word >> (8 * index))
}
