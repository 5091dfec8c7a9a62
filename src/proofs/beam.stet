// Terms and lemmas that tie the beam's packed words to plain lists of signals. They spell the bits
// out for themselves, since they're what the functions on histories are checked against.
part of beam

// The lower of the two bits, for each of this many signals.
spec fn lower_bits(signals: Int) -> u64 {
  if 0 < signals <= window { u64(0x5555_5555_5555_5555) >> (64 - 2 * signals) } else { 0 }
}

// What all the readings share about the signals so far.
spec data Trail {
  settled: List<Settled>,
  levels: [Level; window],
  restarts: [Rhythm?; window],
  next_slot: Int,
  pending: Int,
  pending_gaps: u64,
}

spec fn Beam.trail(self) -> Trail {
  Trail {
    settled: @settled,
    levels: @levels,
    restarts: @restarts,
    next_slot: @next_slot,
    pending: @pending,
    pending_gaps: @pending_gaps,
  }
}

// The two bits of one signal. The newest has the age 0.
spec fn bits_at(word: u64, age: Int) -> Int {
  claim 0 <= result < 4

  if 0 <= age < window { Int((word >> (2 * age)) & 3) } else { 0 }
}

spec fn Trail.signal(self, history: u64, age: Int) -> Settled {
  opaque
  Settled {
    move: moves(bits_at(@pending_gaps, age) % 2 == 0)[bits_at(history, age)],
    heard: @levels[(@next_slot - 1 - age).floor_mod(window)],
    restart: @restarts[(@next_slot - 1 - age).floor_mod(window)],
  }
}

// This many of the latest signals, as a history reads them, with the oldest first.
spec fn Trail.unpack(self, history: u64, count: Int) -> [Settled] {
  decreases count
  claim result.size == max(count, 0)
  claim every at, signal in result { signal == @signal(history, count - 1 - at) }

  if count <= 0 { [] } else { [@signal(history, count - 1)] + @unpack(history, count - 1) }
}

// All the signals so far, as a history reads them.
spec fn Trail.read(self, history: u64) -> [Settled] {
  opaque
  @settled + @unpack(history, @pending)
}

spec fn Trail.explains(self, history: u64, estimates: Rhythm) -> Bool {
  opaque
  estimates == estimates_after(@read(history))
    and respects_clear_signals(@read(history))
    and restarts_are_surveyed(@read(history))
}

// Whether a candidate respects what its signal clearly is, by the estimates of its own reading.
spec fn is_allowed(
  parents: [Reading; width],
  is_mark: Bool,
  heard: Level,
  packed: Candidate,
) -> Bool {
  packed >= 0
    and rhythm.allows(
      parents[parent_of(packed)].rhythm.judge(is_mark, heard),
      moves(is_mark)[choice_of(packed)],
    )
}

proof fn one_more_bit(word: u64, age: Int) {
  require 0 <= age < window
  claim (word & lower_bits(age + 1)).count_ones()
    == (word & lower_bits(age)).count_ones() + bits_at(word, age) % 2
}

proof fn letter_end_bit(history: u64, gap_bits: u64, age: Int) {
  require 0 <= age < window
  claim (bits_at((history | (history >> 1)) & gap_bits, age) % 2 == 1)
    == (bits_at(gap_bits, age) % 2 == 1 and bits_at(history, age) != 0)
}

proof fn bits_count_letters(trail: Trail, history: u64, count: Int) {
  require 0 <= count <= window
  decreases count

  spec ends = (history | (history >> 1)) & trail.pending_gaps
  claim (ends & lower_bits(count)).count_ones() == finished_letters(trail.unpack(history, count))

  if count > 0 {
    bits_count_letters(trail, history, count - 1)
    one_more_bit(ends, count - 1)
    letter_end_bit(history, trail.pending_gaps, count - 1)
  }
}

proof fn histories_read_the_same_signals(trail: Trail, one: u64, other: u64, signals: [Signal]) {
  require is_reading_of(trail.read(one), signals)
  claim is_reading_of(trail.read(other), signals)
}

spec fn Trail.hearing(self, is_mark: Bool, heard: Level) -> Trail {
  require 0 <= @next_slot < window

  var levels = @levels, restarts = @restarts
  levels[@next_slot] = heard
  restarts[@next_slot] = none
  Trail {
    settled: @settled,
    levels,
    restarts,
    next_slot: (@next_slot + 1) % window,
    pending: @pending + 1,
    pending_gaps: (@pending_gaps <<% 2) | u64(not is_mark),
  }
}

proof fn shifting_ages_bits(word: u64, newest: Int) {
  require 0 <= newest < 4
  claim bits_at((word <<% 2) | u64(newest), 0) == newest
  claim every age in 1..32 {
    bits_at((word <<% 2) | u64(newest), age) == bits_at(word, age - 1)
  }
}

proof fn hearing_appends(trail: Trail, history: u64, is_mark: Bool, heard: Level, choice: Int) {
  require 0 <= trail.next_slot < window, 0 <= trail.pending < window, 0 <= choice < 4

  spec next = trail.hearing(is_mark, heard)
  spec extended = (history <<% 2) | u64(choice)
  spec newest = Settled { move: moves(is_mark)[choice], heard }
  claim next.read(extended) == trail.read(history) + [newest]

  shifting_ages_bits(history, choice)
  shifting_ages_bits(trail.pending_gaps, Int(not is_mark))
  prove every age in 1..window { next.signal(extended, age) == trail.signal(history, age - 1) }
}

proof fn one_more_signal(read: [Settled], signal: Settled) {
  spec estimates = estimates_after(read)

  require respects_clear_signals(read) and restarts_are_surveyed(read) and signal.restart is none
  require rhythm.allows(estimates.judge(signal.move.kind.is_mark, signal.heard), signal.move)

  claim respects_clear_signals(read + [signal]) and restarts_are_surveyed(read + [signal])
  claim estimates_after(read + [signal]) == estimates.after(signal.move, signal.heard)

  rhythm.judging_follows_the_rule(estimates, signal.move, signal.heard)
}

proof fn child_is_explained(
  trail: Trail,
  parents: [Reading; width],
  is_mark: Bool,
  heard: Level,
  packed: Candidate,
) {
  require 0 <= trail.next_slot < window, 0 <= trail.pending < window
  require is_allowed(parents, is_mark, heard, packed)

  spec parent = parents[parent_of(packed)]
  spec choice = choice_of(packed)
  spec move = moves(is_mark)[choice]

  require trail.explains(parent.history, parent.rhythm)

  claim trail.hearing(is_mark, heard)
    .explains((parent.history <<% 2) | u64(choice), parent.rhythm.after(move, heard))

  hearing_appends(trail, parent.history, is_mark, heard, choice)
  one_more_signal(trail.read(parent.history), Settled { move, heard })
}

spec fn Trail.settling(self, history: u64) -> Trail {
  require 0 < @pending <= window

  Trail {
    ..self,
    settled: @settled + [@signal(history, @pending - 1)],
    pending: @pending - 1,
    pending_gaps: @pending_gaps & ~(u64(1) <<% (2 * (@pending - 1))),
  }
}

proof fn clearing_keeps_newer_bits(word: u64, oldest: Int) {
  require 0 <= oldest < window
  claim every age in 0..oldest {
    bits_at(word & ~(u64(1) <<% (2 * oldest)), age) == bits_at(word, age)
  }
}

// A reading that agrees with the cheapest one on the oldest signal reads the same afterward.
proof fn settling_changes_nothing(trail: Trail, cheapest: u64, reading: Reading) {
  spec history = reading.history

  require 0 < trail.pending <= window
  require bits_at(history, trail.pending - 1) == bits_at(cheapest, trail.pending - 1)

  spec next = trail.settling(cheapest)
  claim next.read(history) == trail.read(history)
  claim if trail.explains(history, reading.rhythm) { next.explains(history, reading.rhythm) }

  clearing_keeps_newer_bits(trail.pending_gaps, next.pending)
  prove every age in 0..next.pending { next.signal(history, age) == trail.signal(history, age) }
}

spec fn Trail.restarting(self, hand: Rhythm) -> Trail {
  var restarts = @restarts
  restarts[(@next_slot - 1).floor_mod(window)] = hand
  Trail { ..self, restarts }
}

// A restart comes after the newest signal, so each signal is still judged by the same estimates.
proof fn restart_is_explained(trail: Trail, reading: Reading, signals: [Signal], hand: Rhythm) {
  spec before = trail.read(reading.history)
  spec after = trail.restarting(hand).read(reading.history)

  require 0 < trail.pending <= window and trail.explains(reading.history, reading.rhythm)
  require is_reading_of(before, signals) and survey_of(signals).finding()?.hand == hand

  claim is_reading_of(after, signals) and trail.restarting(hand).explains(reading.history, hand)

  spec newest = before.size - 1
  prove every age in 1..window {
    trail.restarting(hand).signal(reading.history, age) == trail.signal(reading.history, age)
  }

  prove after == before[..newest] + [Settled { ..before[newest], restart: hand }]
  prove every at in 0..after.size { after[..at] == before[..at] }
  prove signals_of(after) == signals
}
