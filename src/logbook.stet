// Follows the settled signals, and keeps what the report and practice need of them.
import ./alphabet { Alphabet }
import ./recording { Recording }
import ./rhythm { Rhythm }
import ./settled { Settled }
import ./timing { Timing }
import ./totals { Totals }

pub type Logbook {
  pub readonly estimates: Rhythm = rhythm.perfect,  // the settled ones, which trail the beam's
  timing: Timing = Timing(rhythm.perfect),          // of the letter that's being spelled
  pub readonly totals: Totals,
  pub readonly recording: Recording,
}

pub fn Logbook.new(alphabet: Alphabet, letters_to_record: Size) -> Logbook {
  Logbook { totals: Totals(alphabet), recording: Recording(letters_to_record) }
}

pub fn Logbook.add(edit self, signal: Settled) {
  @timing.add(signal, @estimates)
  @recording.add(signal)
  @estimates = signal.teach(@estimates)
}

// Ends the letter that has this position in the alphabet, or a pattern outside it.
pub fn Logbook.end_letter(edit self, position: Size?) {
  @totals.add(position, @timing)
  @recording.end_letter(position, @timing)
  @timing = Timing(@estimates)
}
