// A signal as it was finally read.
//
// The settled estimates come from these alone. They start out perfect, and each signal either
// teaches them or brings the ones that they restart from.
import ./level { Level }
import ./rhythm { Kind, Move, Rhythm }
import ./survey { Survey }

pub data Settled {
  move: Move,
  heard: Level,
  restart: Rhythm? = none,  // what a survey found, if the estimates start again after this signal
}

// Returns the estimates after this signal, given those from before it.
pub fn Settled.teach(self, estimates: Rhythm) -> Rhythm {
  @restart else estimates.after(@move, @heard)
}

// The rest is terms for claims.

// A signal as it was heard, before any reading.
pub spec data Signal { is_mark: Bool, heard: Level }

pub spec fn is_reading_of(read: [Settled], signals: [Signal]) -> Bool {
  read.size == signals.size and every at, signal in signals {
    read[at].move.kind.is_mark == signal.is_mark and read[at].heard == signal.heard
  }
}

pub spec fn kinds_of(read: [Settled]) -> [Kind] { read.map(signal => signal.move.kind) }

pub spec fn signals_of(read: [Settled]) -> [Signal] {
  read.map(signal => Signal { is_mark: signal.move.kind.is_mark, heard: signal.heard })
}

pub spec fn survey_of(signals: [Signal]) -> Survey {
  latest = signals.last() else return Survey.new()
  var so_far = survey_of(signals[..signals.size - 1])
  so_far.add(latest.is_mark, latest.heard)
  so_far
}

pub spec fn estimates_after(read: [Settled]) -> Rhythm {
  latest = read.last() else return rhythm.perfect
  if latest.restart is some(hand) { return hand }
  estimates_after(read[..read.size - 1]).after(latest.move, latest.heard)
}

// Whether each restart is from the hand that a survey finds in the signals up to it.
pub spec fn restarts_are_surveyed(read: [Settled]) -> Bool {
  latest = read.last() else return true
  restarts_are_surveyed(read[..read.size - 1])
    and (latest.restart is none or latest.restart == survey_of(signals_of(read)).finding()?.hand)
}

// Whether README.md's rule allows the way that each signal is read, by the estimates at that point.
pub spec fn respects_clear_signals(read: [Settled]) -> Bool {
  opaque
  every at, signal in read {
    not estimates_after(read[..at]).rules_out(signal.move, signal.heard, 1299, 1701)
  }
}

pub spec fn finished_letters(signals: [Settled]) -> Int {
  signals.count(signal => signal.move.kind is :letter_gap | :word_gap)
}
