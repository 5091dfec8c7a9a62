// What a reading pays for each thing that it asks us to believe. The cheapest reading wins.
//
// The weights were tuned on simulated senders like those in uneven_hands.tests.
import ./level { octave }
import ./rhythm { gross_error }

// The unit is the square of an error of one octave.
pub const unit = octave * octave

// Small errors cost their square. Past a gross one the cost grows slowly, so that one stuck key
// doesn't outweigh all the signals around it.
pub fn misfit(error: Int) -> Int {
  claim result >= 0 and (result == 0) == (error == 0)

  size = error.abs()
  if size <= gross_error {
    size * size
  } else {
    gross_error * gross_error + (size - gross_error) * (octave / 2)
  }
}

// A running mean of the squared errors. It sets how far the alphabet may overrule doubtful timing:
// not at all for a perfect sender, who means whatever they tap, and a long way for a beginner.
pub type Shakiness { pub readonly mean: Square = 0, samples: Samples = 0 }

const max_square = unit / 2
type Square = Int where 0 <= it <= max_square

// The mean follows about this many of the latest signals.
const memory = 16
type Samples = Int where 0 <= it <= memory

pub fn Shakiness.new() -> Shakiness { Shakiness {} }

pub fn Shakiness.add(edit self, error: Int) {
  claim if old @mean == 0 and error == 0 { @mean == 0 }

  @samples = min(@samples + 1, memory)
  @mean += (min(error * error, max_square) - @mean) / @samples
}

// The cost of a pattern that isn't a letter.
pub fn Shakiness.unknown_pattern(self) -> Int { min(16 * @mean, unit * 3 / 2) }

// Without a cost for each further mark, one unknown pattern could swallow a word for free.
pub fn Shakiness.mark_off_tree(self) -> Int { @unknown_pattern() / 8 }

// Gaps between words are rarer than gaps between letters.
pub fn Shakiness.word_break(self) -> Int { min(4 * @mean, unit * 3 / 5) }

// The largest sudden change that's considered in one step: a factor of 5, with room for rounding.
pub const max_jump = octave * 7 / 3

// The cost of a sudden change of speed or spacing. It's cheap at first, when the estimates are only
// a guess.
pub fn Shakiness.jump(self, distance: Int) -> Int {
  base = if @samples < memory { unit / 4 } else { unit }
  base + distance.abs() * (octave / 2)
}

// The further cost of taking a clear dash inside a letter for a slow dot. People mostly slow down
// between letters, and the slow signals that follow would pay for either reading's jump.
pub fn Shakiness.slowing_in_letter(self) -> Int { @unknown_pattern() }

// The further cost of a much slower mark, just after a lone dash that isn't a letter. That dash was
// more likely a slow dot, so its price is made up to a minimum, even for a perfect sender. Taking
// the mark for a gross error is cheaper than a jump at the dash, while a late jump only ties with
// that.
pub fn Shakiness.slowing_after_stray_dash(self, is_jump: Bool) -> Int {
  least = if is_jump { unit / 64 } else { unit / 2 }
  max(least - @unknown_pattern(), 0)
}
