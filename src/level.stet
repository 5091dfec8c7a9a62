// Durations on a logarithmic scale, in fixed point.
//
// A hand errs in proportion: 10% late is as bad on a dash as on a dot. On this scale that's the
// same distance everywhere, and a change of speed is one addition.

pub const max_milliseconds = 1_000_000_000_000  // 31 years
pub type Milliseconds = Int where 1 <= it <= max_milliseconds
pub type StartingDot = Int where 1 <= it <= 60_000  // in milliseconds

// The distance between a duration and its double.
pub const octave = 4096

// A duration is measured against the starting dot, which has the level 0.
pub const lowest = -20 * octave
pub const highest = 44 * octave
pub type Level = Int where lowest <= it <= highest

// A ratio has this many bits after its point.
const ratio_bits = 20

// The logarithms of the numbers from 1 up to 2.
const fraction_bits = 10
type Fraction = u16 where it < octave
const fractions: List<Fraction> = List.filled_by(1 << fraction_bits, i => fraction(i))

fn fraction(index: Int) -> Fraction {
  logarithm = (1.0 + F64(index) / F64(1 << fraction_bits)).log2()
  u16((logarithm * F64(octave)).round().to_int() else panic("a logarithm of 1 to 2 is finite"))
}

// Dividing first gives a whole number of dots the same level at every starting speed, with no
// rounding. Perfect sending relies on that to cost nothing.
pub fn measure(duration: Milliseconds, dot: StartingDot) -> Level {
  of_ratio(u64((duration << ratio_bits) / dot))
}

pub fn of_dots(dots: u8) -> Level { of_ratio(u64(dots) << ratio_bits) }

fn of_ratio(ratio: u64) -> Level {
  require ratio > 0

  zeros = ratio.leading_zeros()
  below_top_bit = ratio <<% zeros <<% 1
  (63 - zeros - ratio_bits) * octave + fractions[below_top_bit >> (64 - fraction_bits)]
}

// Returns how many times as long a duration is as one that's this far below it.
pub fn to_ratio(distance: F64) -> F64 { F64(2).pow(distance / F64(octave)) }
