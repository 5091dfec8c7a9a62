// Keeps the first letters that are read, with their signals, so that they can be graded at the end.
import ./level { Level }
import ./rhythm { Kind }
import ./settled { Settled }
import ./tally { Tally }
import ./timing { Timing }

// A letter, by its position in the alphabet, or a pattern outside it. Its signals end with the gap
// after it, unless that was a long pause or the end of the input.
pub data Sent { position: Size?, signals: List<Recorded>, timing: Timing }

// A pattern can be of any length, so only this much is kept of each signal.
pub data Recorded { kind: Kind, heard: Level }

pub type Recording {
  pub readonly limit: Size,
  pub readonly sent: List<Sent> = [],
  current: List<Recorded> = [],
  first_past_limit: Timing? = none,  // It shows whether the last letter's speed is undone.
}

pub fn Recording.new(limit: Size) -> Recording { Recording { limit } }

pub fn Recording.add(edit self, signal: Settled) {
  if @sent.size < @limit {
    @current.push(Recorded { kind: signal.move.kind, heard: signal.heard })
  }
}

pub fn Recording.end_letter(edit self, position: Size?, timing: Timing) {
  if @sent.size < @limit {
    @sent.push(Sent { position, signals: replace(edit @current, []), timing })
  } else if @first_past_limit is none {
    @first_past_limit = timing
  }
}

pub fn Recording.is_cut_short(self) -> Bool { @first_past_limit is not none }

// Returns what one of the letters that were sent answers for, as it was read.
pub fn Recording.tally(self, at: Int) -> Tally {
  @sent[at].timing.tally(@sent.get(at + 1)?.timing else @first_past_limit)
}

pub fn Sent.ends_word(self) -> Bool {
  not (@signals.last() is some(last) and last.kind is :letter_gap)
}

// Returns its dots and dashes.
pub fn Sent.pattern(self) -> Text {
  var marks = ""
  for signal in @signals {
    if signal.kind.is_mark {
      marks.push(if signal.kind is :dash { '-' } else { '.' })
    }
  }

  marks
}
