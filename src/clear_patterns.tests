// Tries README.md's promise that a pattern whose signals are all clear is shown as it was tapped,
// from the durations to the text. Which signals are clear is worked out here, in plain ratios.
import random
import ./alphabet { Alphabet }
import ./beam { Beam }
import ./decoding { alphabet_of, decode, run_decoder }
import ./level
import ./restarter { Restarter }
import ./rhythm { Kind, Move, Rhythm }
import ./sender { Hand, built_in, morse, passage }
import ./settled { Settled }

data Tap { kind: Kind, duration: Int }

fn durations_of(taps: [Tap]) -> List<Int> {
  taps.map(tap => if tap.kind.is_mark { tap.duration } else { -tap.duration })
}

// Returns an estimate in milliseconds, for a starting dot of 100.
fn expected_ms(estimates: Rhythm, kind: Kind) -> F64 {
  100.0 * level.to_ratio(F64(estimates.estimate(kind)))
}

fn Tap.factor_off(self, estimates: Rhythm, kind: Kind) -> F64 {
  ratio = F64(@duration) / expected_ms(estimates, kind)
  max(ratio, 1.0 / ratio)
}

fn Tap.teach(self, estimates: Rhythm) -> Rhythm {
  move = Move.from_name(@kind.name) else panic("each kind has a move of the same name")
  estimates.after(move, level.measure(@duration, 100))
}

table rival(kind: Kind) -> Kind {
  :dot                     => :dash
  :dash                    => :dot
  :inner_gap               => :letter_gap
  :letter_gap or :word_gap => :inner_gap
}

// Durations are measured to about 0.1%, so one that's just on a limit doesn't count.
fn are_clear(taps: [Tap], start: Rhythm) -> Bool {
  var estimates = start
  for tap in taps {
    is_long_gap = tap.kind is :letter_gap | :word_gap
      and F64(tap.duration) >= expected_ms(estimates, :letter_gap)
    if tap.factor_off(estimates, tap.kind) > 1.297 and not is_long_gap { return false }
    if tap.factor_off(estimates, rival(tap.kind)) < 1.703 { return false }
    estimates = tap.teach(estimates)
  }

  true
}

// Runs of dots are the commonest wrong patterns, and the likeliest to pass for letters at another
// speed.
fn draw_marks(edit rng: random.Rng) -> Text {
  dashes = if rng.chance(0.5) { 0.0 } else { 0.5 }
  var marks = ""
  for _ in 0..=rng.below(20) {
    marks.push(if rng.chance(dashes) { '-' } else { '.' })
  }

  marks
}

// Taps a gap that ends a letter, and then the marks. Each is within the factor `spread` of its
// estimate.
fn tap_closely(marks: Str, start: Rhythm, spread: F64, edit rng: random.Rng) -> List<Tap> {
  var estimates = start, taps = List<Tap>()
  for at, mark in marks.bytes {
    gap: Kind = if at > 0 { :inner_gap } else if rng.chance(0.5) { :letter_gap } else { :word_gap }
    for kind in [gap, if mark == '-' { Kind.dash } else { Kind.dot }] {
      length = expected_ms(estimates, kind) * spread.pow(2.0 * rng.float() - 1.0)
      tap = Tap { kind, duration: length.round().to_int_clamped(1, 1 << 32) }
      estimates = tap.teach(estimates)
      taps.push(tap)
    }
  }

  taps
}

// Returns how each duration is read in the end, by driving a beam and its restarts as the decoder
// does. A long pause isn't read at all.
fn settle_all(letters: Alphabet, durations: [Int]) -> List<Settled?> {
  var beam = Beam.new(), restarter = Restarter.new(), settled = List<Settled?>()
  for at, duration in durations + [level.max_milliseconds] {
    heard = level.measure(duration.abs(), 100)
    if at % 2 == 1 and beam.rhythm(letters).is_pause(heard) {
      beam.stop(letters)
      while beam.pending > 0 { settled.push(beam.settle()) }
      settled.push(none)
    } else {
      beam.hear(letters, at % 2 == 0, heard)
      restarter.hear(at % 2 == 0, heard)
      if restarter.survey.is_due() and restarter.check(beam.rhythm(letters)) is some(hand) {
        beam.restart(hand)
      }

      while beam.is_overdue() { settled.push(beam.settle()) }
    }
  }

  settled
}

// Returns the estimates after the first few durations, as those are read once all have been heard.
fn estimates_at(letters: Alphabet, durations: [Int], count: Int) -> Rhythm {
  var estimates = rhythm.perfect
  for reading in settle_all(letters, durations)[..count] {
    if reading is some(signal) { estimates = signal.teach(estimates) }
  }

  estimates
}

test "the estimates that these tests go by are the decoder's, even after a restart" {
  letters = alphabet.built_in()
  durations = Hand { letter_gap: 2.0, word_gap: 3.6 }.send("CQ DE ".repeat(8) + "SAM")
  expect settle_all(letters, durations).any(signal => signal?.restart is not none)
  expect estimates_at(letters, durations, durations.size) == run_decoder(durations).decoder.rhythm()
}

// The seed is fixed, so that the counts can show how many patterns were really checked.
test "a clear pattern is shown as it was tapped, whatever came before it" {
  set_time_limit(120s)
  file = each(built_in, morse)
  (codes, letters) = (sender.codes_of(file), alphabet_of(file))
  var rng = random.new(1), checked = 0, checked_after_revision = 0, lost = 0
  for _ in 0..10_000 {
    hand = Hand { letter_gap: 2.0 + 2.0 * rng.float(), jitter: 0.4 * rng.float() }
    words = sender.encode(passage[..1 + rng.below(20)].trim(), codes)
    before = hand.tap(words, rng.below(1 << 30))
    at_first = estimates_at(letters, before, before.size)
    marks = draw_marks(edit rng)
    taps = tap_closely(marks, at_first, if rng.chance(0.5) { 1.29 } else { 1.05 }, edit rng)
    durations = before + durations_of(taps)
    letter = codes.keys().first_where(name => codes[name] == marks)
    ending = if letter is some(name) { "{name}" } else { "[{marks}]" }
    text = decode(durations, file)

    // The pattern may have revised the letters before it, and the estimates with them.
    in_the_end = estimates_at(letters, durations, before.size)
    if are_clear(taps, in_the_end) {
      expect text.ends_with(ending)
      checked += 1
      if in_the_end != at_first { checked_after_revision += 1 }
    } else if are_clear(taps, at_first) and not text.ends_with(ending) {
      lost += 1
    }
  }

  expect checked >= 9000 and checked_after_revision >= 10

  // A pattern that only seemed clear as it arrived has no promise, but it's seldom misread.
  expect lost <= 15
}

// The letters that follow can revise a pattern too. The seed is fixed, since NOTES.md gives a rare
// exception.
test "a clear pattern is shown between two shaky letters" {
  set_time_limit(120s)
  marks = each(".", "..", ".-", "-.", "--", "......")
  (codes, letters) = (sender.codes_of(), alphabet.built_in())
  var rng = random.new(1), checked = 0
  for _ in 0..1500 {
    hand = Hand { letter_gap: 2.0 + 2.0 * rng.float(), jitter: 0.4 * rng.float() }
    words = sender.encode(passage[..1 + rng.below(10)].trim(), codes)
    before = hand.tap(words, rng.below(1 << 30))

    var estimates = estimates_at(letters, before, before.size)
    var taps = tap_closely(marks, estimates, 1.15, edit rng)
    for tap in taps { estimates = tap.teach(estimates) }
    taps.push(tap_closely(".", estimates, 1.15, edit rng)[0])  // the gap after the pattern

    durations = before + durations_of(taps) + hand.tap(words, rng.below(1 << 30))
    if are_clear(taps, estimates_at(letters, durations, before.size)) {
      expect decode(durations).contains("[{marks}]")
      checked += 1
    }
  }

  expect checked >= 1350
}

test "a clear pattern is shown after a silence of any length from the letter gap up" {
  marks = each(".", ".-", "--")
  letters = alphabet.built_in()
  var rng = random.new(1), checked = 0
  for _ in 0..1000 {
    words = sender.encode(passage[..1 + rng.below(10)].trim())
    before = Hand { jitter: 0.4 * rng.float() }.tap(words, rng.below(1 << 30))
    estimates = estimates_at(letters, before, before.size)
    silence = expected_ms(estimates, :letter_gap) * F64(7).pow(rng.float())
    var taps = tap_closely(marks, estimates, 1.05, edit rng)
    taps[0] = Tap { kind: :word_gap, duration: silence.ceil().to_int_clamped(1, 1 << 32) }
    durations = before + durations_of(taps)
    if are_clear(taps, estimates_at(letters, durations, before.size)) {
      expect decode(durations).ends_with("[{marks}]")
      checked += 1
    }
  }

  expect checked >= 900
}
