// A signal as it was finally read, and what a run of them makes of the estimates.
import ./level { Level }
import ./rhythm { Kind, Move, Rhythm }
import ./survey { Survey }

pub data Settled {
  move: Move,
  heard: Level,
  is_restart: Bool = false,  // After it, the estimates start again from a survey's finding.
}

// A signal as it was heard, before any reading.
pub spec data Signal { is_mark: Bool, heard: Level }

pub spec fn is_reading_of(read: [Settled], signals: [Signal]) -> Bool {
  read.size == signals.size and every at, signal in signals {
    read[at].move.kind.is_mark == signal.is_mark and read[at].heard == signal.heard
  }
}

pub spec fn kinds_of(read: [Settled]) -> [Kind] { read.map(signal => signal.move.kind) }

pub spec fn signals_of(read: [Settled]) -> [Signal] {
  read.map(signal => Signal { is_mark: signal.move.kind.is_mark, heard: signal.heard })
}

pub spec fn survey_of(signals: [Signal]) -> Survey {
  latest = signals.last() else return Survey.new()
  var so_far = survey_of(signals[..signals.size - 1])
  so_far.add(latest.is_mark, latest.heard)
  so_far
}

pub spec fn estimates_after(read: [Settled]) -> Rhythm {
  latest = read.last() else return rhythm.perfect
  if latest.is_restart and survey_of(signals_of(read)).finding() is some(found) {
    return found.hand
  }

  estimates_after(read[..read.size - 1]).after(latest.move, latest.heard)
}

// Whether README.md's rule allows the way that each signal is read, by the estimates at that point.
pub spec fn respects_clear_signals(read: [Settled]) -> Bool {
  opaque
  every at, signal in read {
    not estimates_after(read[..at]).rules_out(signal.move, signal.heard, 1299, 1701)
  }
}

pub proof fn survey_grows(read: [Settled], signal: Settled) {
  claim signals_of(read + [signal])[..read.size] == signals_of(read)
}

pub spec fn finished_letters(signals: [Settled]) -> Int {
  signals.count(signal => signal.move.kind is :letter_gap | :word_gap)
}
