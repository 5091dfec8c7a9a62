// Durations on a logarithmic scale, in fixed point.
//
// A hand errs in proportion: 10% late is as bad on a dash as on a dot. On this scale that's the
// same distance everywhere, and a change of speed is one addition.
part proofs/level

pub const max_milliseconds = 1_000_000_000_000  // 31 years
pub type Milliseconds = Int where 1 <= it <= max_milliseconds
pub type StartingDot = Int where 1 <= it <= 60_000  // in milliseconds

// The distance between a duration and its double.
pub const octave = 4096

// A duration is measured against the starting dot, which has the level 0.
pub const lowest = -20 * octave
pub const highest = 44 * octave
pub type Level = Int where lowest <= it <= highest

// A ratio has this many bits after its point.
const ratio_bits = 20

// The logarithms of the numbers from 1 up to 2.
const fraction_bits = 10
type Fraction = u16 where it < octave
const fractions: List<Fraction> = List.filled_by(1 << fraction_bits, i => fraction(i))

fn fraction(index: Int) -> Fraction {
  logarithm = (1.0 + F64(index) / F64(1 << fraction_bits)).log2()
  u16((logarithm * F64(octave)).round().to_int() else panic("a logarithm of 1 to 2 is finite"))
}

// What a level means, for claims: a plain length that doubles with each octave. Its table is worked
// out by powers, and shares nothing with the logarithms above. Only the ratios of lengths matter.
pub spec fn length(level: Int) -> Int {
  decreases level - bottom
  claim result > 0

  if level < bottom + octave { powers[max(level - bottom, 0)] } else { 2 * length(level - octave) }
}

// No level and no estimate is below this.
pub const bottom = lowest - octave

type Power = Int where 1_000_000 <= it < 2_000_000
const powers: List<Power> = List.filled_by(octave, step => power(step))

fn power(step: Int) -> Power {
  (1_000_000.0 * F64(2).pow(F64(step) / F64(octave))).round().to_int() else panic("it's below 2")
}

// Dividing first gives a whole number of dots the same level at every starting speed, with no
// rounding. Perfect sending relies on that to cost nothing.
pub fn measure(duration: Milliseconds, dot: StartingDot) -> Level {
  // A level is at most 0.02% too long, and at most 0.12% and a millionth of a dot too short.
  claim 10_000 * length(result) * dot <= 10_002 * duration * length(0)
  claim (1_000_000 * duration - dot) * length(0) <= 1_001_200 * length(result) * dot
  claim every dots: u8 {
    if duration == dots * dot { result == of_dots(dots) }
  }

  of_ratio(u64((duration << ratio_bits) / dot))
}

pub fn of_dots(dots: u8) -> Level {
  require dots > 0
  claim never panics

  of_ratio(u64(dots) << ratio_bits)
}

fn of_ratio(ratio: u64) -> Level {
  require ratio > 0
  claim 10_000 * length(result) <= 10_002 * 2_000_000 * ratio
  claim 10_000 * 2_000_000 * ratio <= 10_012 * length(result)

  zeros = ratio.leading_zeros()
  below_top_bit = ratio <<% zeros <<% 1
  proof top_bits_give_length(ratio, zeros, below_top_bit >> (64 - fraction_bits))
  (63 - zeros - ratio_bits) * octave + fractions[below_top_bit >> (64 - fraction_bits)]
}

// Returns how many times as long a duration is as one that's this far below it.
pub fn to_ratio(distance: F64) -> F64 { F64(2).pow(distance / F64(octave)) }
