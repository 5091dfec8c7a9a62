// Tries README.md's promise that a pattern whose signals are all clear is shown as it was tapped,
// from the durations to the text. Which signals are clear is worked out here, in plain ratios.
import random
import server/scenarios { CommandResult, run_command }
import ./alphabet { Alphabet }
import ./beam { Beam }
import ./decoding { alphabet_of, decode, run_decoder }
import ./level
import ./main { tapped, with_tool }
import ./restarter { Restarter }
import ./rhythm { Kind, Move, Rhythm }
import ./sender { Hand, built_in, morse, passage }
import ./settled { Settled }

data Tap { kind: Kind, duration: Int }

fn durations_of(taps: [Tap]) -> List<Int> {
  taps.map(tap => if tap.kind.is_mark { tap.duration } else { -tap.duration })
}

// Returns an estimate in milliseconds, for a starting dot of 100.
fn expected_ms(estimates: Rhythm, kind: Kind) -> F64 {
  100.0 * level.to_ratio(F64(estimates.estimate(kind)))
}

fn Tap.factor_off(self, estimates: Rhythm, kind: Kind) -> F64 {
  ratio = F64(@duration) / expected_ms(estimates, kind)
  max(ratio, 1.0 / ratio)
}

fn Tap.teach(self, estimates: Rhythm) -> Rhythm {
  move = Move.from_name(@kind.name) else panic("each kind has a move of the same name")
  estimates.after(move, level.measure(@duration, 100))
}

table rival(kind: Kind) -> Kind {
  :dot                     => :dash
  :dash                    => :dot
  :inner_gap               => :letter_gap
  :letter_gap or :word_gap => :inner_gap
}

// Durations are measured to about 0.1%, so one that's just on a limit doesn't count.
fn are_clear(taps: [Tap], start: Rhythm) -> Bool {
  var estimates = start
  for tap in taps {
    is_long_gap = tap.kind is :letter_gap | :word_gap
      and F64(tap.duration) >= expected_ms(estimates, :letter_gap)
    if tap.factor_off(estimates, tap.kind) > 1.297 and not is_long_gap { return false }
    if tap.factor_off(estimates, rival(tap.kind)) < 1.703 { return false }
    estimates = tap.teach(estimates)
  }

  true
}

// Runs of dots are the commonest wrong patterns, and the likeliest to pass for letters at another
// speed.
fn draw_marks(edit rng: random.Rng) -> Text {
  dashes = if rng.chance(0.5) { 0.0 } else { 0.5 }
  var marks = ""
  for _ in 0..=rng.below(20) {
    marks.push(if rng.chance(dashes) { '-' } else { '.' })
  }

  marks
}

// Taps a gap that ends a letter, and then the marks. Each is within the factor `spread` of its
// estimate.
fn tap_closely(marks: Str, start: Rhythm, spread: F64, edit rng: random.Rng) -> List<Tap> {
  var estimates = start, taps = List<Tap>()
  for at, mark in marks.bytes {
    gap: Kind = if at > 0 { :inner_gap } else if rng.chance(0.5) { :letter_gap } else { :word_gap }
    for kind in [gap, if mark == '-' { Kind.dash } else { Kind.dot }] {
      length = expected_ms(estimates, kind) * spread.pow(2.0 * rng.float() - 1.0)
      tap = Tap { kind, duration: length.round().to_int_clamped(1, 1 << 32) }
      estimates = tap.teach(estimates)
      taps.push(tap)
    }
  }

  taps
}

// Returns how each duration is read in the end, by driving a beam and its restarts as the decoder
// does. A long pause isn't read at all.
fn settle_all(alphabet: Alphabet, durations: [Int]) -> List<Settled?> {
  var beam = Beam.new(), restarter = Restarter.new(), settled = List<Settled?>()
  for at, duration in durations + [level.max_milliseconds] {
    heard = level.measure(duration.abs(), 100)
    if at % 2 == 1 and beam.rhythm(alphabet).is_pause(heard) {
      beam.stop(alphabet)
      while beam.pending > 0 { settled.push(beam.settle()) }
      settled.push(none)
    } else {
      beam.hear(alphabet, at % 2 == 0, heard)
      restarter.hear(at % 2 == 0, heard)
      if restarter.survey.is_due() and restarter.check(beam.rhythm(alphabet)) is some(hand) {
        beam.restart(hand)
      }

      while beam.is_overdue() { settled.push(beam.settle()) }
    }
  }

  settled
}

// Returns the estimates after the first few durations, as those are read once all have been heard.
fn estimates_at(alphabet: Alphabet, durations: [Int], count: Int) -> Rhythm {
  var estimates = rhythm.perfect
  for reading in settle_all(alphabet, durations)[..count] {
    if reading is some(signal) { estimates = signal.teach(estimates) }
  }

  estimates
}

test "the estimates that these tests go by are the decoder's, even after a restart" {
  alphabet = alphabet.built_in()
  durations = Hand { letter_gap: 2.0, word_gap: 3.6 }.send("CQ DE ".repeat(8) + "SAM")
  expect settle_all(alphabet, durations).any(signal => signal?.restart is not none)
  expect estimates_at(alphabet, durations, durations.size)
    == run_decoder(durations).decoder.rhythm()
}

// The seed is fixed, so that the counts can show how many patterns were really checked.
test "a clear pattern is shown as it was tapped, whatever came before it" {
  set_time_limit(120s)
  file = each(built_in, morse)
  (codes, alphabet) = (sender.codes_of(file), alphabet_of(file))
  var rng = random.new(1), checked = 0, checked_after_revision = 0, lost = 0
  for _ in 0..10_000 {
    hand = Hand { letter_gap: 2.0 + 2.0 * rng.float(), jitter: 0.4 * rng.float() }
    words = sender.encode(passage[..1 + rng.below(20)].trim(), codes)
    before = hand.tap(words, rng.below(1 << 30))
    at_first = estimates_at(alphabet, before, before.size)
    marks = draw_marks(edit rng)
    taps = tap_closely(marks, at_first, if rng.chance(0.5) { 1.29 } else { 1.05 }, edit rng)
    durations = before + durations_of(taps)
    letter = codes.keys().first_where(name => codes[name] == marks)
    ending = if letter is some(name) { "{name}" } else { "[{marks}]" }
    text = decode(durations, file)

    // The pattern may have revised the letters before it, and the estimates with them.
    in_the_end = estimates_at(alphabet, durations, before.size)
    if are_clear(taps, in_the_end) {
      expect text.ends_with(ending)
      checked += 1
      if in_the_end != at_first { checked_after_revision += 1 }
    } else if are_clear(taps, at_first) and not text.ends_with(ending) {
      lost += 1
    }
  }

  expect checked >= 9000 and checked_after_revision >= 10

  // A pattern that only seemed clear as it arrived has no promise, but it's seldom misread.
  expect lost <= 15
}

// The letters that follow can revise a pattern too. The seed is fixed, since NOTES.md's rule 4 has
// a rare exception.
test "a clear pattern is shown between two shaky letters" {
  set_time_limit(120s)
  marks = each(".", "..", ".-", "-.", "--", "......")
  (codes, alphabet) = (sender.codes_of(), alphabet.built_in())
  var rng = random.new(1), checked = 0
  for _ in 0..1500 {
    hand = Hand { letter_gap: 2.0 + 2.0 * rng.float(), jitter: 0.4 * rng.float() }
    words = sender.encode(passage[..1 + rng.below(10)].trim(), codes)
    before = hand.tap(words, rng.below(1 << 30))

    var estimates = estimates_at(alphabet, before, before.size)
    var taps = tap_closely(marks, estimates, 1.15, edit rng)
    for tap in taps { estimates = tap.teach(estimates) }
    taps.push(tap_closely(".", estimates, 1.15, edit rng)[0])  // the gap after the pattern

    durations = before + durations_of(taps) + hand.tap(words, rng.below(1 << 30))
    if are_clear(taps, estimates_at(alphabet, durations, before.size)) {
      expect decode(durations).contains("[{marks}]")
      checked += 1
    }
  }

  expect checked >= 1350
}

test "a clear pattern is shown after a silence of any length from the letter gap up" {
  marks = each(".", ".-", "--")
  alphabet = alphabet.built_in()
  var rng = random.new(1), checked = 0
  for _ in 0..1000 {
    words = sender.encode(passage[..1 + rng.below(10)].trim())
    before = Hand { jitter: 0.4 * rng.float() }.tap(words, rng.below(1 << 30))
    estimates = estimates_at(alphabet, before, before.size)
    silence = expected_ms(estimates, :letter_gap) * F64(7).pow(rng.float())
    var taps = tap_closely(marks, estimates, 1.05, edit rng)
    taps[0] = Tap { kind: :word_gap, duration: silence.ceil().to_int_clamped(1, 1 << 32) }
    durations = before + durations_of(taps)
    if are_clear(taps, estimates_at(alphabet, durations, before.size)) {
      expect decode(durations).ends_with("[{marks}]")
      checked += 1
    }
  }

  expect checked >= 900
}

test "a steady hand's unknown patterns are shown as they were tapped" {
  text = "WHEN IN DOUBT [........] SEND [.-] OR [-.-.-.]ING"
  expect decode(Hand { jitter: 0.08 }.send(text, each(0..8))) == text
}

// At three times the speed, a dot and an inner gap would be Morse's T and a letter gap.
test "a clear pattern isn't taken for letters at another speed" {
  hi = [130, -70, 75, -125, 140, -80, 70, -290, 125, -135, 75, -700]
  dots = ".".repeat(each(6, 8, 40))
  expect decode(hi + Hand {}.tap(dots), morse) == "HI [{dots}]"
}

// These dots drift, so a reading with a slightly new speed becomes cheaper than the clear one.
test "a clear pattern isn't dropped for a doubtful one that's much like it" {
  th: List<Int> = [216, -312, 113, -107, 144, -86, 98, -90, 130, -334]
  dots = [100, -83, 129, -107, 139, -125, 135, -132, 148, -86, 122, -88, 133]
  expect decode(th + dots, morse) == "TH[.......]"
}

test "a lone clear mark at the end of a line isn't taken for a new speed" {
  expect decode([400, -65, 145, -700, 300], ". E\n-. N") == "N [-]"
}

// If the word gap were a letter gap at a new spacing, the gap after the dot would be doubtful.
test "a lone clear dot isn't joined to the next letter" {
  th: List<Int> = [95, -77, 154, -129, 374, -461, 550, -116, 275, -96, 219]
  expect decode(th + [-568, 85, -255] + [88, -141, 106, -117, 96]) == "TH [.]E"
}

const shaky_hi = "+390 -70 +250 -110 +230 -290 +320 -80 +70 -110 +130"

test "eight exact dots after a wobbly HI are shown" with scenarios {
  with_tool(() => {
    input = tapped("{shaky_hi} [........]")
    stdout = """
      HI [........]

      Speed: 100 ms a dot, from 100 at the start
      Rhythm in dots: dash 2.9, inner gap 1.0, letter gap 3.0, word gap 7.0
      Patterns outside the alphabet: 1
      Worst timed  Code  Sent  Off by  Main fault
      I            -..      1     26%  dots uneven
      H            ---      1     24%  dashes uneven

      """
    expect run_command("", input: input) == CommandResult { stdout }
  })
}

test "an exact --.-- isn't read as 9" with scenarios {
  with_tool(() => {
    shaky_hello = """
      +380 -100 +210 -130 +260 -300 +120 -70 +120 -100 +120 -280 +80 -90 +90 -80 +290 -70 +100 -260
      +120 -70 +80 -80 +390 -100 +70 -340 +120 -60 +380 -120 +310
      """
    shaky_sam = """
      +300 -140 +350 -130 +90 -310 +110 -110 +390 -80 +90 -270 +100 -120 +430 -100 +100 -130 +300
      """
    input = tapped("{shaky_hello} [--.--] {shaky_sam}")
    stdout = """
      HELLO [--.--] SAM

      Speed: 102 ms a dot, from 100 at the start
      Rhythm in dots: dash 3.3, inner gap 1.1, letter gap 3.0, word gap 7.2
      Patterns outside the alphabet: 1
      Worst timed  Code  Sent  Off by  Main fault
      O            .--      1     30%  inner gaps uneven
      L            ..-.     2     20%  dots 11% short
      H            ---      1     19%  dashes uneven
      E            ...      1     18%  dots 18% long
      S            --.      1     17%  inner gaps 37% long

      """
    expect run_command("", input: input) == CommandResult { stdout }
  })
}

test "a long exact pattern isn't split into letters" with scenarios {
  with_tool(() => {
    shaky_see = "+340 -140 +220 -140 +110 -230 +90 -100 +140 -80 +90 -320 +70 -110 +110 -90 +90"
    shaky_you = """
      +350 -90 +110 -110 +90 -90 +290 -300 +90 -130 +330 -130 +250 -300 +80 -120 +290 -130 +100 -90
      +100
      """
    input = tapped("{shaky_see} [-.-.-.-] {shaky_you}")
    stdout = """
      SEE [-.-.-.-] YOU

      Speed: 97 ms a dot, from 100 at the start
      Rhythm in dots: dash 3.1, inner gap 1.1, letter gap 3.1, word gap 7.3
      Patterns outside the alphabet: 1
      Worst timed  Code  Sent  Off by  Main fault
      S            --.      1     28%  inner gaps 36% long
      E            ...      2     20%  dots uneven
      O            .--      1     16%  inner gaps 28% long
      U            .-..     1     13%  inner gaps uneven
      Y            -..-     1     11%  inner gaps uneven

      """
    expect run_command("", input: input) == CommandResult { stdout }
  })
}

test "a short exact pattern isn't joined to the next word" with scenarios {
  with_tool(() => {
    shaky_good = """
      +220 -140 +90 -110 +120 -70 +100 -290 +80 -110 +300 -120 +290 -390 +130 -100 +390 -100 +260
      -410 +80 -150 +130 -80 +100 -100 +370
      """
    shaky_at = "+110 -110 +250 -130 +100 -370 +120 -120 +100 -120 +230"
    input = tapped("{shaky_good} [.-] {shaky_at}")
    stdout = """
      GOOD [.-] AT

      Speed: 104 ms a dot, from 100 at the start
      Rhythm in dots: dash 2.8, inner gap 1.1, letter gap 3.2, word gap 6.8
      Patterns outside the alphabet: 1
      Worst timed  Code  Sent  Off by  Main fault
      D            ...-     1     24%  inner gaps uneven
      G            -...     1     20%  inner gaps uneven
      O            .--      2     18%  gap after it 31% long
      T            ..-      1     15%  dashes 25% short
      A            .-.      1     13%  inner gaps 15% long

      """
    expect run_command("", input: input) == CommandResult { stdout }
  })
}

test "six exact dots are shown in Morse" with scenarios {
  with_tool(() => {
    shaky_hello = """
      +100 -70 +120 -80 +120 -120 +80 -250 +70 -220 +80 -110 +240 -130 +80 -70 +130 -310 +120 -70
      +280 -120 +100 -100 +100 -200 +240 -70 +320 -140 +390
      """
    shaky_sam = "+100 -100 +120 -80 +120 -310 +90 -120 +320 -320 +360 -110 +340"
    input = tapped("{shaky_hello} [......] {shaky_sam}")
    stdout = """
      HELLO [......] SAM

      Speed: 106 ms a dot, from 100 at the start
      Rhythm in dots: dash 3.1, inner gap 1.0, letter gap 2.8, word gap 6.8
      Patterns outside the alphabet: 1
      Worst timed  Code  Sent  Off by  Main fault
      E            .        1     36%  dots 30% short
      O            ---      1     32%  inner gaps uneven
      H            ....     1     22%  inner gaps uneven
      L            .-..     2     21%  inner gaps uneven
      A            .-       1     14%  inner gaps 24% long

      """
    expect run_command("--alphabet morse", input: input) == CommandResult { stdout }
  })
}

test "two seconds of silence aren't inside a letter" with scenarios {
  with_tool(() => {
    input = tapped("{shaky_hi} -2000 [.] A")
    stdout = """
      HI [.] A

      Speed: 100 ms a dot, from 100 at the start
      Rhythm in dots: dash 3.0, inner gap 1.0, letter gap 3.0, word gap 7.4
      Patterns outside the alphabet: 1
      Worst timed  Code  Sent  Off by  Main fault
      I            -..      1     26%  dots uneven
      H            ---      1     24%  dashes uneven
      A            .-.      1      2%  inner gaps 4% long

      """
    expect run_command("", input: input) == CommandResult { stdout }
  })
}

test "a silence of four dots shows a broken letter" with scenarios {
  with_tool(() => {
    input = tapped("{shaky_hi} [.-] -420 [--]")
    stdout = """
      HI [.-][--]

      Speed: 100 ms a dot, from 100 at the start
      Rhythm in dots: dash 3.0, inner gap 1.0, letter gap 3.1, word gap 7.0
      Patterns outside the alphabet: 2
      Worst timed  Code  Sent  Off by  Main fault
      I            -..      1     26%  dots uneven
      H            ---      1     24%  dashes uneven

      """
    expect run_command("", input: input) == CommandResult { stdout }
  })
}
