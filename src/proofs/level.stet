// Lemmas on the lengths that levels stand for.
part of level

proof fn doubles(octaves: Int, step: Int) {
  require octaves >= 0, 0 <= step < octave
  decreases octaves
  claim length(bottom + octaves * octave + step) == powers[step] * (1 << octaves)

  if octaves > 0 { doubles(octaves - 1, step) }
}

// Sets each of the logarithms against the powers.
proof fn fraction_is_close(i: Int) {
  require 0 <= i < 1024
  claim 10_000 * 1024 * powers[fractions[i]] <= 10_002 * 1_000_000 * (1024 + i)
  claim 10_000 * 1_000_000 * (1025 + i) <= 10_012 * 1024 * powers[fractions[i]]
}

proof fn top_bits(ratio: u64, zeros: Int, index: u64) {
  require ratio > 0, zeros == ratio.leading_zeros(), index == (ratio <<% zeros <<% 1) >> 54
  claim 0 <= zeros < 64 and index < 1024
  claim (1024 + index) * (1 << (63 - zeros)) <= 1024 * ratio < (1025 + index) * (1 << (63 - zeros))
}

proof fn top_bits_give_length(ratio: u64, zeros: Int, index: u64) {
  require ratio > 0, zeros == ratio.leading_zeros(), index == (ratio <<% zeros <<% 1) >> 54

  spec found = length((63 - zeros - ratio_bits) * octave + fractions[index])
  claim 10_000 * found <= 10_002 * 2_000_000 * ratio
  claim 10_000 * 2_000_000 * ratio <= 10_012 * found

  top_bits(ratio, zeros, index)
  fraction_is_close(Int(index))
  doubles(64 - zeros, fractions[index])
}

proof fn rises(lower: Int, upper: Int) {
  require bottom <= lower <= upper
  decreases upper - lower
  claim length(lower) <= length(upper)

  if lower < upper {
    rises_by_step(lower)
    rises(lower + 1, upper)
  }
}

proof fn powers_rise(step: Int) {
  require 0 <= step < octave - 1
  claim powers[step] <= powers[step + 1]
}

proof fn rises_by_step(level: Int) {
  require level >= bottom
  decreases level - bottom
  claim length(level) <= length(level + 1)

  if level >= bottom + octave {
    rises_by_step(level - octave)
  } else if level + 1 < bottom + octave {
    powers_rise(level - bottom)
  }
}

// Levels that are this far apart differ by a factor between these two, which are in thousandths.
// For a constant, the build checks that in the lowest octave.
pub data Span { distance: Int, low: Int, high: Int }
  where 0 <= distance < 2 * octave,
    every step in 0..octave {
      low * powers[step] < 1000 * power_above(step + distance) < high * powers[step]
    }

fn power_above(steps: Int) -> Int { powers[steps % octave] << (steps / octave) }

proof fn spans_everywhere(level: Int, span: Span) {
  require level >= bottom
  decreases level - bottom
  claim span.low * length(level) < 1000 * length(level + span.distance) < span.high * length(level)

  if level >= bottom + octave {
    spans_everywhere(level - octave, span)
  } else {
    steps = level - bottom + span.distance
    doubles(steps / octave, steps % octave)
  }
}

// Turns a distance between two levels into a factor between their lengths.
pub proof fn compare(a: Int, b: Int, span: Span) {
  require a >= bottom, b >= bottom
  claim if a - b >= span.distance { 1000 * length(a) > span.low * length(b) }
  claim if a - b <= span.distance { 1000 * length(a) < span.high * length(b) }

  spans_everywhere(b, span)
  rises(min(a, b + span.distance), max(a, b + span.distance))
}

proof fn fractions_rise_by_step(i: Int) {
  require 0 <= i < 1023
  claim fractions[i] <= fractions[i + 1]
}

proof fn fractions_rise(lower: Int, upper: Int) {
  require 0 <= lower <= upper < 1024
  decreases upper - lower
  claim fractions[lower] <= fractions[upper]

  if lower < upper {
    fractions_rise_by_step(lower)
    fractions_rise(lower + 1, upper)
  }
}

proof fn larger_ratio_is_never_lower(small: u64, large: u64) {
  require 0 < small <= large
  claim of_ratio(small) <= of_ratio(large)

  (small_zeros, large_zeros) = (small.leading_zeros(), large.leading_zeros())
  small_index = (small <<% small_zeros <<% 1) >> 54
  large_index = (large <<% large_zeros <<% 1) >> 54
  if small_zeros == large_zeros { fractions_rise(Int(small_index), Int(large_index)) }
}

pub proof fn longer_is_never_lower(short: Milliseconds, long: Milliseconds, dot: StartingDot) {
  require short <= long
  claim measure(short, dot) <= measure(long, dot)

  larger_ratio_is_never_lower(u64((short << ratio_bits) / dot), u64((long << ratio_bits) / dot))
}
