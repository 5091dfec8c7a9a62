import random
import server/scenarios { CommandResult, becomes_true, run_command, start_command }
import ./decoding { run_decoder }
import ./main { perfect_report, run_practice, tapped, with_tool }
import ./grading
import ./practice
import ./sender { Hand, passage }

// Key-ups are negative.
fn Debouncer.feed(edit self, durations: [Int], edit text: Text) {
  for duration in durations {
    if duration > 0 { @key_down(duration, edit text) } else { @key_up(-duration, edit text) }
  }
}

fn reports(decoder: Decoder) -> Text {
  decoder.report() + decoder.graded_report(practice.parse("THE QUICK FOX", alphabet.built_in()))
}

// Returns the text, the report and the practice grades.
fn answer(durations: [Int], dot: StartingDot = 100) -> Text {
  var debouncer = Debouncer(alphabet.built_in(), dot, grading.max_graded_letters), text = ""
  debouncer.feed(durations, edit text)
  debouncer.finish(edit text)
  text + reports(debouncer.decoder)
}

// The same from the decoder alone, which takes each duration as it is.
fn plain_answer(durations: [Int], dot: StartingDot = 100) -> Text {
  run = run_decoder(durations, dot: dot, letters_to_record: grading.max_graded_letters)
  run.text + reports(run.decoder)
}

// The rule as README.md gives it, in one pass over the whole sending for each step.
fn cleaned(durations: [Int], dot: StartingDot = 100) -> List<Int> {
  perfect = [dot, 3 * dot, -dot, -3 * dot, -7 * dot]
  var joined = List<Int>()
  for ms in with_key_ups_added(durations) {
    if ms > 0 and joined.last_items(2) is [_, up] and up >= -10 and not perfect.has(up) {
      joined[joined.size - 2] += ms - up
      joined.truncate(joined.size - 1)
    } else {
      joined.push(ms)
    }
  }

  with_key_ups_added(joined.map(ms => if 0 < ms <= 10 and not perfect.has(ms) { -ms } else { ms }))
}

fn with_key_ups_added(durations: [Int]) -> List<Int> {
  var added = List<Int>()
  for ms in durations {
    if ms < 0 and added.last() is some(last) and last < 0 {
      added[added.size - 1] += ms
    } else {
      added.push(ms)
    }
  }

  added
}

// Around these durations is a letter, so that a millisecond more or less shows in the report.
fn inside_letter(durations: [Int]) -> List<Int> {
  if durations[0] > 0 {
    [20, -20] + durations + [-20, 20]
  } else {
    [20, -20, 20] + durations + [20]
  }
}

test "short key-ups join key-downs, and then short key-downs are silence" {
  (sent, clean) = each<(List<Int>, List<Int>)>(
    ([3, -2, 290, -4, 1], [300]),
    ([-150, 2, -3, 2, -143], [-300]),
    ([12, -10, 12], [34]),
    ([12, -11, 12], [12, -11, 12]),
    ([12, -4, -6, 12], [34]),
    ([12, -5, -6, 12], [12, -11, 12]),
    ([-11, 10, -11], [-32]),
    ([-11, 11, -11], [-11, 11, -11]),
    ([4, -3, 4], [11]),
    ([-15, 4, -2, 4, -15], [-40]),
  )

  expect cleaned(sent, 20) == clean
  expect answer(inside_letter(sent), 20) == plain_answer(inside_letter(clean), 20)
}

test "a short key-up joins two key-downs" with scenarios {
  with_tool(() => {
    input = """
      +3 -2 +295 -100 +290 -4 +6 -100 +3 -2 +290 -4 +1 -300  # H
      +2 -1 +2 -1 +294 -100 +100 -100 +45 -10 +45            # I
      """
    expect run_command("", input: input) == CommandResult { stdout: "HI\n" + perfect_report() }
  })
}

test "short key-ups add up before they join" with scenarios {
  with_tool(() => {
    input = "+60 -60 +85 -5 -5 +85 -420 +180 -25 +5 -30 +180 -60 +180\n"
    stdout = """
      [.-] H

      Speed: 60 ms a dot, from 60 at the start
      Rhythm in dots: dash 3.0, inner gap 1.0, letter gap 3.0, word gap 7.0
      Patterns outside the alphabet: 1
      No letter was mistimed.

      """
    expect run_command("--dot 60", input: input) == CommandResult { stdout }
  })
}

test "key-ups that add up to 11 ms don't join" with scenarios {
  with_tool(() => {
    input = "+100 -6 -5 +100 -100 +100\n"
    stdout = """
      E

      Speed: 98 ms a dot, from 100 at the start
      Rhythm in dots: dash 3.0, inner gap 0.9, letter gap 3.0, word gap 7.0
      Worst timed  Code  Sent  Off by  Main fault
      E            ...      1     60%  inner gaps 65% short

      """
    expect run_command("", input: input) == CommandResult { stdout }
  })
}

test "a stray click is part of its silence" with scenarios {
  with_tool(() => {
    input = """
      +300 -45 +10 -45 +300 -100 +300 -150 +2 -3 +2 -143  # H
      +300 -100 +100 -100 +100 -200 +4 -200 +6 -290       # I
      +100 -100 +300 -100 +100                            # A
      """
    expect run_command("", input: input) == CommandResult { stdout: "HI A\n" + perfect_report() }
  })
}

test "a click can be part of a long pause" with scenarios {
  with_tool(() => {
    input = tapped("+5 -400 A -1500 +4 -1500 N -3000 +7 -3000 +2")
    expect run_command("", input: input) == CommandResult { stdout: "A\nN\n" + perfect_report() }
  })
}

test "clicks alone print nothing" with scenarios {
  with_tool(() => {
    input = "+4 -500 +3 -4 +3 -3000 +10\n"
    expect run_command("", input: input) == CommandResult {}
  })
}

test "a short key-up at either end joins nothing" {
  expect answer([-5, 100, -5]) == plain_answer([100])
  expect answer([-5, 8, -5]) == ""
}

test "two key-downs need a key-up between them, however short they are" {
  expect answer([each(1, 10, 100), each(1, 10, 100)]) fails MissingKeyUp {}
  expect answer([3, -2, 3, 3]) fails MissingKeyUp {}
}

test "two key-downs in a row are a mistake, even if one is short" with scenarios {
  with_tool(() => {
    input = "+100 -100 +300 -100 +100 -3000 +3 +297\n"
    expect run_command("", input: input) == CommandResult {
      exit_code: 1,
      stdout: "A\n",
      stderr: "handkey: line 1: two key-downs with no key-up between\n",
    }
  })
}

test "a joined key-down has the limit of any duration, and a silence has none" {
  longest = level.max_milliseconds
  expect answer([longest - 3, -2, 1]) == plain_answer([longest])
  expect answer([longest - 3, -2, 2]) fails KeyDownTooLong {}
  expect answer([100, -5, -longest, 5, -longest, 100]) == plain_answer([100, -longest, 100])
}

test "a key-down that's joined past the longest duration is a mistake" with scenarios {
  with_tool(() => {
    expect run_command("", input: tapped("HI -700") + "+999999999999 -1\n+1\n") == CommandResult {
      exit_code: 1,
      stdout: "HI [-]\n",
      stderr: "handkey: line 3: a duration has to be from 1 to 1,000,000,000,000 milliseconds\n",
    }
  })
}

test "perfect sending decodes exactly, even where it's as short as bounce" {
  dot = each(1..=12)
  text = "{passage} [.] [-][......]"
  durations = Hand { dot: F64(dot) }.send(text)
  expect answer(durations, dot).starts_with("{text}\n")
  expect answer(durations, dot) == plain_answer(durations, dot)
}

test "perfect sending isn't taken for bounce at the fastest starting speeds" with scenarios {
  with_tool(() => {
    dot = each(1, 3, 10)
    expect run_command("--dot {dot}", input: tapped("HELLO SAM", Hand { dot: F64(dot) }))
      == CommandResult { stdout: "HELLO SAM\n" + perfect_report(dot) }
  })
}

test "a long unknown pattern is exact, where perfect sending is as short as bounce" with scenarios {
  with_tool(() => {
    input = tapped("HI [.-.-.-.-.-.-.-.-.-.-]E", Hand { dot: 3.0 })
    stdout = """
      HI [.-.-.-.-.-.-.-.-.-.-]E

      Speed: 3 ms a dot, from 3 at the start
      Rhythm in dots: dash 3.0, inner gap 1.0, letter gap 3.0, word gap 7.0
      Patterns outside the alphabet: 1
      No letter was mistimed.

      """
    expect run_command("--dot 3", input: input) == CommandResult { stdout }
  })
}

test "all else is still bounce at such a speed" {
  expect answer([3, -2, 19, -8, 8, -11, 2, -11, 7, -10, 7], 8)
    == plain_answer([24, -8, 8, -24, 24], 8)
  expect answer([1, -5, 1, -3, 7, -3, 3], 1) == plain_answer([3], 1)
}

// Returns durations of which many are close to the limit on bounce, with some key-ups in pieces.
fn chatter(dot: StartingDot, edit rng: random.Rng) -> List<Int> {
  var durations = List<Int>(), is_down = rng.chance(0.5)
  for _ in 0..rng.below(150) {
    ms = 1 + rng.below([4, 13, 13, 4 * dot, 4 * dot, 25 * dot][rng.below(6)])
    durations.push(if is_down { ms } else { -ms })
    is_down = not is_down and rng.chance(0.7)
  }

  durations
}

test "any sending gets the answer of its cleaned durations" (seed: u32) {
  var rng = random.new(seed)
  dot = 1 + rng.below(if rng.chance(0.5) { 12 } else { 100 })
  durations = chatter(dot, edit rng)
  expect answer(durations, dot) == plain_answer(cleaned(durations, dot), dot)
}

// Returns a key-down that may chatter as it closes and as it opens.
fn with_bounce(ms: Int, edit rng: random.Rng) -> List<Int> {
  (down, up) = (1 + rng.below(10), 1 + rng.below(10))
  if ms <= down + up or rng.chance(0.5) { return [ms] }
  rest = with_bounce(ms - down - up, edit rng)
  if rng.chance(0.5) { [down, -up] + rest } else { rest + [-up, down] }
}

// Returns a silence that may have clicks in it, each too far from its ends to be joined.
fn with_clicks(ms: Int, edit rng: random.Rng) -> List<Int> {
  click = 1 + rng.below(10)
  if ms < click + 22 or rng.chance(0.5) { return [-ms] }
  before = 11 + rng.below(ms - click - 21)
  [-before] + with_bounce(click, edit rng) + with_clicks(ms - before - click, edit rng)
}

test "bounce and clicks change nothing, and nor does looking for them" (seed: u32) {
  var rng = random.new(seed)
  hand = Hand { dot: 20.0 + 100.0 * rng.float(), jitter: 0.4 * rng.float() }
  clean = (hand.send("THE QUICK", seed) + [-3000] + hand.send("FOX", seed)).map(
    ms => ms.sign() * max(ms.abs(), 11)
  )
  noisy = clean.flat_map(ms => if ms > 0 {
    with_bounce(ms, edit rng)
  } else {
    with_clicks(-ms, edit rng)
  })

  expect answer(clean) == plain_answer(clean)
  expect answer(noisy) == plain_answer(clean)
}

test "bounce doesn't show in the practice grades" with scenarios {
  with_tool(() => {
    input = "+3 -2 +295 -100 +300 -100 +300 -140 +6 -154 +300 -100 +96 -3 +1 -100 +100\n"
    stdout = """
      HI

      Speed: 100 ms a dot, from 100 at the start
      Rhythm in dots: dash 3.0, inner gap 1.0, letter gap 3.0, word gap 7.0
      No letter was mistimed.

      Practice: 2 of 2 letters right, 3 not reached

      """
    expect run_practice("Hi Sam\n", input) == CommandResult { stdout }
  })
}

test "with the key-down that's waiting, only the last 16 can be revised" {
  var debouncer = Debouncer(alphabet.built_in(), 100), text = ""
  for sent in 1..=24 {
    debouncer.feed([3, -2, 295], edit text)

    // Up to four settled dashes could still be a letter, so they aren't shown yet.
    expect text.count("-") == if sent - 16 > 4 { sent - 16 } else { 0 }
    debouncer.feed([-100], edit text)
  }
}

test "a long pause with clicks in it ends the line as soon as it's long enough" {
  var debouncer = Debouncer(alphabet.built_in(), 100), text = ""
  debouncer.feed(Hand {}.send("HI") + [-4, -996, 10, -1000, 10, -70], edit text)
  expect text == ""
  debouncer.key_up(10, edit text)
  expect text == "HI\n"
}

test "Ctrl-C in the middle of bounce keeps the key-down, and drops a click" with scenarios {
  with_tool(() => {
    process = start_command("")
    process.type_text(
      tapped("HELLO -700") + "+100 -100 +100 -100 +3 -2 +95 " + each("", "-4 ", "-50 +4 ")
    )
    expect becomes_true(1s, () => process.stdout() == "HE")
    process.signal(:int)
    expect process.wait_for_exit(1s) == 130
    expect process.stdout() == "HELLO E\n" + perfect_report() and process.stderr() == ""
  })
}

// A claim only covers the calls that return, so these show that the proved ones do.
test "the function that's proved for any sending runs" {
  strokes: List<Stroke> = [:up(5), :down(100), :up(60), :up(40), :down(300), :up(9000), :down(100)]
  expect decode_any_sending(alphabet.parse(".- A"), 100, strokes).text == "A\n[.]\n"
}

test "the function that's proved for perfect sending runs" {
  message: List<Kind> = [:dot, :inner_gap, :dash, :letter_gap, :dash, :word_gap, :dot, :dot]
  expect decode_perfect_sending(alphabet.parse(".- A\n. E"), 7, message, 147) == "A[-] E\nE\n"
}
