// Keeps the first letters that are read, with their signals, so that they can be marked at the end.
import ./settled { Settled }

// A letter, by its position in the alphabet, or a pattern outside it. Its signals end with the gap
// after it, unless that was a long pause or the end of the input.
pub data Sent { position: Size?, signals: List<Settled> }

pub type Recording {
  pub readonly limit: Size,
  pub readonly sent: List<Sent> = [],
  current: List<Settled> = [],

  // The first key-down past the limit. It shows whether the last letter's speed is undone.
  pub readonly next_key_down: Settled? = none,
}

pub fn Recording.new(limit: Size) -> Recording { Recording { limit } }

pub fn Recording.add(edit self, signal: Settled) {
  if @sent.size < @limit {
    @current.push(signal)
  } else if @next_key_down is none {
    @next_key_down = signal
  }
}

pub fn Recording.end_letter(edit self, position: Size?) {
  if @sent.size < @limit {
    @sent.push(Sent { position, signals: replace(edit @current, []) })
  }
}

pub fn Sent.ends_word(self) -> Bool {
  not (@signals.last() is some(last) and last.move.kind is :letter_gap)
}

// Returns its dots and dashes.
pub fn Sent.pattern(self) -> Text {
  var marks = ""
  for signal in @signals {
    if signal.move.kind.is_mark {
      marks.push(if signal.move.kind is :dash { '-' } else { '.' })
    }
  }

  marks
}
