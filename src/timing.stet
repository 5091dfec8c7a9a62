// Measures how well one letter or pattern is timed.
//
// A signal is judged against the sender's own rhythm at that moment, so a drifting speed or a
// personal style isn't blamed on any letter. But a new speed that the next letter or pattern undoes
// was a fault of the letter that had it, so all of that letter is judged against the rhythm from
// just before it.
import ./rhythm { Rhythm }
import ./settled { Settled }
import ./tally { Tally }

pub type Timing {
  pub readonly before: Rhythm,  // the estimates from just before its first key-down
  as_read: Tally = Tally { times_sent: 1 },
  new_speed: NewSpeed? = none,
}

// A new speed that began at a letter's first key-down. Only the next letter shows whether it lasts.
type NewSpeed {
  direction: Int,  // 1 for slower, and -1 for faster
  if_undone: Tally = Tally { times_sent: 1 },
}

pub fn Timing.new(before: Rhythm) -> Timing { Timing { before } }

// Takes the estimates from just before the signal.
pub fn Timing.add(edit self, signal: Settled, estimates: Rhythm) {
  kind = signal.move.kind
  error = estimates.error(kind, signal.heard)
  if signal.move.is_jump and error != 0 and @is_empty() {
    @new_speed = NewSpeed { direction: error.sign() }
  }

  @as_read.add_signal(kind, if signal.move.is_jump { 0 } else { error })
  if edit @new_speed is some(speed) {
    speed.if_undone.add_signal(kind, @before.error(kind, signal.heard))
  }
}

fn Timing.is_empty(self) -> Bool { @as_read.by_kind.all(errors => errors.count == 0) }

// Returns what the letter answers for, given the letter or pattern after it.
pub fn Timing.tally(self, next: Timing?) -> Tally {
  speed = @new_speed else return @as_read
  is_undone = next?.new_speed is some(other) and other.direction == -speed.direction
  if is_undone { speed.if_undone } else { @as_read }
}
