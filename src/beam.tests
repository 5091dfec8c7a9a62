import random
import ./decoding { alphabet_of }
import ./sender { Hand, built_in, morse, passage }

const four_letters = ".- A\n-. N\n.. I\n-- M"

// Hears marks and gaps in turn, starting with a mark, where a dot is 100 ms.
fn after(alphabet: Alphabet, durations: [Int]) -> Beam {
  var beam = Beam.new()
  for at, duration in durations {
    beam.hear(alphabet, at % 2 == 0, level.measure(duration, 100))
  }

  beam
}

fn read(durations: [Int]) -> Text {
  alphabet = alphabet.parse(four_letters)
  var beam = after(alphabet, durations), names = List<Text>()
  beam.stop(alphabet)
  while beam.pending > 0 { names.push(beam.settle().move.kind.name) }
  names.join(" ")
}

test "each kind is told by its length" {
  expect read([100, 100, 300, 300, 300, 100, 100, 700, 100])
    == "dot inner_gap dash letter_gap dash inner_gap dot word_gap dot"
}

test "later marks revise a doubtful gap" {
  // The second gap is nearer to an inner gap, but no letter has four marks.
  expect read([120, 85, 250, 160, 360, 115, 85])
    == "dot inner_gap dash letter_gap dash inner_gap dot"
}

test "settling a signal drops the readings that disagree" {
  alphabet = alphabet.parse(four_letters)
  var beam = after(alphabet, [170])
  expect beam.count == 4  // a dot or a dash, at this speed or a new one
  expect beam.settle() == Settled { move: :dot, heard: level.measure(170, 100) }
  expect beam.count == 1
}

test "a restart is settled with the signal that it came after" {
  alphabet = alphabet.parse(four_letters)
  hand = rhythm.perfect.after(:dot_at_new_speed, octave)
  var beam = after(alphabet, [100, 100, 170])
  beam.restart(hand)
  expect beam.count == 1 and beam.rhythm(alphabet) == hand

  beam.hear(alphabet, false, octave)
  for at in 0..4 {
    expect beam.settle().restart == if at == 2 { hand } else { none }
  }
}

test "a fourth finished letter is overdue" {
  alphabet = alphabet.parse(four_letters)
  durations = List.filled_by(16, at => if at % 4 == 3 { 300 } else { 100 })
  expect not after(alphabet, durations[..15]).is_overdue()
  expect after(alphabet, durations).is_overdue()
}

test "a full window is overdue, even inside one pattern" {
  alphabet = alphabet.parse(four_letters)
  expect not after(alphabet, [100; 31]).is_overdue()
  expect after(alphabet, [100; 32]).is_overdue()
}

// README.md's rule on clear signals, in plain ratios. Levels are rounded, so a signal that's just
// on a limit is passed over.
fn expect_clear_signal_kept(estimates: Rhythm, signal: Settled) {
  off_by = Kind.all.map(kind => level.to_ratio(F64(signal.heard - estimates.estimate(kind)).abs()))
  near = Kind.all.filter(kind => off_by[Int(kind)] < 1.299)
  far = Kind.all.filter(kind => off_by[Int(kind)] > 1.701)
  kind = signal.move.kind
  if not kind.is_mark {
    if near.has(:inner_gap) and far.has(:letter_gap) { expect kind is :inner_gap }
    if (near.has(:letter_gap) or signal.heard >= estimates.letter_gap) and far.has(:inner_gap) {
      expect kind is not :inner_gap
    }
  } else if not signal.move.is_jump {
    if near.has(:dot) and far.has(:dash) { expect kind is :dot }
    if near.has(:dash) and far.has(:dot) { expect kind is :dash }
  }
}

test "a clear signal is settled as what it is, however shaky the sender" (seed: u32) {
  var rng = random.new(seed), beam = Beam.new(), estimates = rhythm.perfect
  alphabet = alphabet.parse(four_letters)
  jitter = 0.5 * rng.float()
  for at in 0..120 {
    is_mark = at % 2 == 0
    length = [100.0, 300.0, 100.0, 700.0][rng.below(if is_mark { 2 } else { 4 })]
    duration = (length * (jitter * rng.normal()).exp()).to_int_clamped(1, 9999)
    beam.hear(alphabet, is_mark, level.measure(duration, 100))
    while beam.is_overdue() {
      signal = beam.settle()
      expect_clear_signal_kept(estimates, signal)
      estimates = estimates.after(signal.move, signal.heard)
    }
  }
}

// Hears a mark or a gap, whichever is next, and adds what that settles.
fn Beam.follow(edit self, alphabet: Alphabet, heard: Level, edit settled: List<Settled>) {
  @hear(alphabet, (settled.size + @pending) % 2 == 0, heard)
  while @is_overdue() { settled.push(@settle()) }
}

// Returns a gap that ends a letter, and then a pattern. Runs of dots are the commonest wrong
// patterns, and the likeliest to pass for letters at another speed.
fn draw_pattern(edit rng: random.Rng) -> List<Kind> {
  dashes = if rng.chance(0.5) { 0.0 } else { 0.5 }
  List.filled_by(2 + 2 * rng.below(20), at => if at % 2 == 1 {
    if rng.chance(dashes) { Kind.dash } else { Kind.dot }
  } else if at > 0 {
    Kind.inner_gap
  } else if rng.chance(0.5) {
    Kind.letter_gap
  } else {
    Kind.word_gap
  })
}

test "a clear pattern is read as it was tapped, whatever came before it" (
  seed: u32,
  is_morse: Bool,
) {
  var rng = random.new(seed)
  file = if is_morse { morse } else { built_in }
  (codes, alphabet) = (sender.codes_of(file), alphabet_of(file))
  var checked = 0
  for _ in 0..20 {
    var beam = Beam.new(), settled = List<Settled>()
    hand = Hand { letter_gap: 2.0 + 2.0 * rng.float(), jitter: 0.4 * rng.float() }
    words = sender.encode(passage[..1 + rng.below(20)].trim(), codes)
    before = hand.tap(words, rng.below(1 << 30))
    for duration in before {
      beam.follow(alphabet, level.measure(duration.abs(), 100), edit settled)
    }

    // Each signal is within 20% of its estimate, which is clear unless the estimates are crowded.
    start = beam.rhythm(alphabet)
    pattern = draw_pattern(edit rng)
    var estimates = start, is_clear = true
    for kind in pattern {
      heard = estimates.estimate(kind) + rng.below(octave / 2) - octave / 4
      is_clear = is_clear and estimates.judge(kind.is_mark, heard) is not :doubtful
      beam.follow(alphabet, heard, edit settled)
      estimates = estimates.after(
        Move.all.first_where(move => move.kind == kind) else panic("each kind has a move"),
        heard,
      )
    }

    beam.stop(alphabet)
    while beam.pending > 0 { settled.push(beam.settle()) }

    // If the earlier signals were revised, so were the estimates that the pattern was clear to.
    var revised = rhythm.perfect
    for signal in settled[..before.size] { revised = revised.after(signal.move, signal.heard) }
    if is_clear and revised == start {
      kinds = settled[before.size..].map(signal => signal.move.kind)
      expect kinds[0] is not :inner_gap and kinds[1..] == pattern[1..]
      checked += 1
    }
  }

  expect checked >= 10
}

// The plain version keeps lists of moves and patterns as text, where the real one packs them. The
// two share the costs and the rhythm, so this checks the search and the packing, and not the
// weights.
data PlainReading {
  cost: Int,
  rhythm: Rhythm,
  pattern: Text,
  moves: List<Move>,
  error: Int = 0,
  previous: Text = "",           // the pattern before the latest move
  verdicts: List<Verdict> = [],  // on the gap before the latest pattern, and on its signals
}

data PlainBeam { codes: List<Text>, readings: List<PlainReading>, shakiness: Shakiness }

fn is_clear_pattern(verdicts: [Verdict]) -> Bool {
  (verdicts.has(:dot) or verdicts.has(:inside_letter)) and not verdicts.has(:doubtful)
}

// Patterns that no letter starts with are all written as "?".
fn PlainBeam.extended(self, reading: PlainReading, move: Move, heard: Level) -> PlainReading {
  error = heard - reading.rhythm.estimate(move.kind)
  var cost = if move.is_jump { @shakiness.jump(error) } else { costs.misfit(error) }
  verdict = reading.rhythm.judge(move.kind.is_mark, heard)
  if move is :dot_at_new_speed and verdict is :dash and reading.pattern != "" {
    cost += @shakiness.slowing_in_letter()
  }

  if reading.previous == "-" and not @codes.has("-") and reading.moves.last() == :letter_gap {
    expected = reading.rhythm.estimate(if move is :dot_at_new_speed { :dot } else { :dash })
    if heard - expected > rhythm.gross_error {
      cost += @shakiness.slowing_after_stray_dash(move.is_jump)
    }
  }

  var pattern = copy reading.pattern, spelling = 0
  if move.kind.is_mark and pattern == "?" {
    spelling = @shakiness.mark_off_tree()
  } else if move.kind.is_mark {
    pattern += if move.kind is :dot { "." } else { "-" }
    if not @codes.any(code => code.starts_with(pattern)) {
      pattern = "?"
      spelling = @shakiness.unknown_pattern()
    }
  } else if move.kind is not :inner_gap {
    if pattern != "?" and not @codes.has(pattern) { spelling = @shakiness.unknown_pattern() }
    if move.kind is :word_gap { cost += @shakiness.word_break() }
    pattern = ""
  }

  latest: Verdict = if move.is_jump and move.kind.is_mark { :doubtful } else { verdict }
  verdicts = reading.verdicts + [latest]
  if not is_clear_pattern(verdicts) { cost += spelling }

  PlainReading {
    cost: reading.cost + cost,
    rhythm: reading.rhythm.after(move, heard),
    pattern,
    moves: reading.moves + [move],
    error: if move.is_jump { 0 } else { error },
    previous: reading.pattern,
    verdicts: if pattern == "" { [latest] } else { verdicts },
  }
}

// Returns the moves that this signal settles.
fn PlainBeam.hear(edit self, is_mark: Bool, heard: Level) -> List<Move> {
  var children = List<PlainReading>()
  for rank, reading in @readings {
    for move in Move.all {
      may_jump = rank == 0 and (heard - reading.rhythm.estimate(move.kind)).abs() <= costs.max_jump
      is_possible = rhythm.allows(reading.rhythm.judge(is_mark, heard), move)
      if move.kind.is_mark == is_mark and is_possible and (may_jump or not move.is_jump) {
        children.push(@extended(reading, move, heard))
      }
    }
  }

  children.sort_by(child => child.cost)
  @shakiness.add(children[0].error)
  @readings.clear()
  for child in children {
    is_new = @readings.all(
      kept => kept.pattern != child.pattern
        or (kept.verdicts.has(:doubtful) and is_clear_pattern(child.verdicts))
        or (kept.rhythm.dot - child.rhythm.dot).abs() >= alike
        or (kept.rhythm.letter_gap - child.rhythm.letter_gap).abs() >= alike
    )
    if is_new and @readings.size < 8 and child.cost < children[0].cost + margin {
      @readings.push(child)
    }
  }

  var settled = List<Move>()
  while @readings[0].moves.size >= 32
      or @readings[0].moves.count(move => move.kind is :letter_gap | :word_gap) > 3 {
    oldest = @readings[0].moves[0]
    settled.push(oldest)
    @readings.retain(reading => reading.moves[0] == oldest)
    for edit reading in @readings { _ = reading.moves.remove(0) }
  }

  settled
}

test "the packed beam agrees with a plain one" (seed: u32, is_dash_a_letter: Bool) {
  var rng = random.new(seed)
  lone = if is_dash_a_letter { "-" } else { "." }
  codes: List<Text> = [".-", "-.", "...", "..-.", "--", "--.--", lone]
  alphabet = alphabet.parse(".- A\n-. B\n... C\n..-. D\n-- E\n--.-- F\n{lone} G")
  first = PlainReading { cost: 0, rhythm: rhythm.perfect, pattern: "", moves: [] }
  var plain = PlainBeam { codes, readings: [first], shakiness: Shakiness.new() }, beam = Beam.new()

  // Some runs have few letter gaps, so that the window fills.
  (jitter, long_gaps) = (0.5 * rng.float(), 0.6 * rng.float())
  slows_at = rng.below(160)  // Half of the runs end before this.
  var levels = Deque<Level>()
  for at in 0..80 {
    is_mark = at % 2 == 0
    length = if rng.chance(if is_mark { 0.5 } else { long_gaps }) { 300.0 } else { 100.0 }
    duration = length * (jitter * rng.normal()).exp() * if at < slows_at { 1.0 } else { 3.0 }
    heard = level.measure(duration.to_int_clamped(1, 9999), 100)
    levels.push_back(heard)
    beam.hear(alphabet, is_mark, heard)
    for move in plain.hear(is_mark, heard) {
      expect beam.is_overdue()
      expect beam.settle() == Settled { move, heard: levels.pop_front() else panic("too many") }
    }

    expect not beam.is_overdue()
    expect beam.readings[..beam.count].map(reading => reading.rhythm)
      == plain.readings.map(reading => reading.rhythm)
  }
}
