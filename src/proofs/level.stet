// Lemmas on the lengths that levels stand for.
part of level

proof fn doubles(octaves: Int, step: Int) {
  require octaves >= 0, 0 <= step < octave
  decreases octaves
  claim length(bottom + octaves * octave + step) == powers[step] * (1 << octaves)

  if octaves > 0 { doubles(octaves - 1, step) }
}

// The build checks the logarithms against the powers.
const tables_agree: Bool = every i in 0..1024 {
  10_000 * 1024 * powers[fractions[i]] <= 10_002 * 1_000_000 * (1024 + i)
    and 10_000 * 1_000_000 * (1025 + i) <= 10_012 * 1024 * powers[fractions[i]]
}

proof fn fraction_is_close(i: Int) {
  require 0 <= i < 1024
  claim 10_000 * 1024 * powers[fractions[i]] <= 10_002 * 1_000_000 * (1024 + i)
  claim 10_000 * 1_000_000 * (1025 + i) <= 10_012 * 1024 * powers[fractions[i]]
  prove tables_agree
}

proof fn top_bits(ratio: u64, zeros: Int, index: u64) {
  require ratio > 0, zeros == ratio.leading_zeros(), index == (ratio <<% zeros <<% 1) >> 54
  claim 0 <= zeros < 64 and index < 1024
  claim (1024 + index) * (1 << (63 - zeros)) <= 1024 * ratio < (1025 + index) * (1 << (63 - zeros))
}

proof fn top_bits_give_length(ratio: u64, zeros: Int, index: u64) {
  require ratio > 0, zeros == ratio.leading_zeros(), index == (ratio <<% zeros <<% 1) >> 54

  spec found = length((63 - zeros - ratio_bits) * octave + fractions[index])
  claim 10_000 * found <= 10_002 * 2_000_000 * ratio
  claim 10_000 * 2_000_000 * ratio <= 10_012 * found

  top_bits(ratio, zeros, index)
  fraction_is_close(Int(index))
  doubles(64 - zeros, fractions[index])
}
