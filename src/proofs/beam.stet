// Lemmas that tie the beam's packed words to plain lists of signals.
part of beam

proof fn one_more_bit(word: u64, age: Int) {
  require 0 <= age < window
  claim (word & lower_bits(age + 1)).count_ones()
      == (word & lower_bits(age)).count_ones() + bits_at(word, age) % 2 by {
    cases age
  }
}

proof fn letter_end_bit(history: u64, gap_bits: u64, age: Int) {
  require 0 <= age < window
  claim (bits_at((history | (history >> 1)) & gap_bits, age) % 2 == 1)
    == (bits_at(gap_bits, age) % 2 == 1 and bits_at(history, age) != 0)
}

proof fn bits_count_letters(trail: Trail, history: u64, count: Int) {
  require 0 <= count <= window
  decreases count

  spec ends = (history | (history >> 1)) & trail.pending_gaps
  claim (ends & lower_bits(count)).count_ones() == finished_letters(trail.unpack(history, count))

  if count > 0 {
    bits_count_letters(trail, history, count - 1)
    one_more_bit(ends, count - 1)
    letter_end_bit(history, trail.pending_gaps, count - 1)
  }
}
