// Adds up the timing of a whole sending, for each letter as it was read.
import ./alphabet { Alphabet }
import ./tally { Tally }
import ./timing { Timing }

pub type Totals {
  earlier: List<Tally>,            // in the alphabet's order
  latest: (Size, Timing)? = none,  // a letter whose tally waits for what follows it
  pub readonly unknown_patterns: Int = 0,
}

pub fn Totals.new(alphabet: Alphabet) -> Totals {
  Totals { earlier: List.filled(alphabet.letters.size, Tally {}) }
}

// Adds the letter at this position in the alphabet, or a pattern outside it.
pub fn Totals.add(edit self, position: Size?, timing: Timing) {
  if @latest is some((at, waiting)) { @earlier[at].add(waiting.tally(timing)) }
  @latest = position.map(at => (at, timing))
  if position is none { @unknown_patterns += 1 }
}

// Returns the tallies in the alphabet's order, as if the sending ended here.
pub fn Totals.by_letter(self) -> List<Tally> {
  var tallies = @earlier
  if @latest is some((at, waiting)) { tallies[at].add(waiting.tally(none)) }
  tallies
}

pub fn Totals.is_empty(self) -> Bool { @latest is none and @unknown_patterns == 0 }
