// Tries README.md's promise that a steady hand is read correctly after 32 words of ordinary text,
// whatever was tapped before.
import random
import server/scenarios { CommandResult, run_command }
import ./decoding { decode, run_decoder }
import ./main { perfect_report, run_practice, tapped, with_tool }
import ./sender { Hand, between, built_in, flailing, morse, passage, sentence }

// Returns this many words, by repeating a text.
fn repeated(text: Str, count: Int) -> List<Text> {
  words = text.words().list()
  List.filled_by(count, at => copy words[at % words.size])
}

// Expects all that follows the 32nd word to be right, and returns the report.
fn expect_followed(file: [u8], before: [Int], hand: Hand, words: [Text], seed: Int = 0) -> Text {
  run = run_decoder(before + hand.send(words.join(" "), seed, file), file)
  ending = words[32..].map(word => " {word}").join("") + "\n"
  expect run.text.last_bytes(ending.size) == ending
  run.decoder.report()
}

// How the report begins for a hand whose lengths are whole tenths of a dot.
fn summary(hand: Hand) -> Text {
  "\nSpeed: {hand.dot} ms a dot, from 100 at the start\n"
    + "Rhythm in dots: dash {hand.dash.to_fixed(1)}, inner gap {hand.inner_gap.to_fixed(1)}, "
    + "letter gap {hand.letter_gap.to_fixed(1)}, word gap {hand.word_gap.to_fixed(1)}\n"
}

test "words come back when a sender stops crowding" {
  file = each(built_in, morse)
  before = Hand { letter_gap: 1.5 }.send("SAM", file: file) + [-5000]
  report = expect_followed(file, before, Hand {}, repeated(sentence, each(32, 900)))
  expect report.starts_with(summary(Hand {}))
}

test "an uneven sender who stops crowding seldom gains over ten spaces" {
  text = repeated(sentence, 45).join(" ")
  var over_ten = 0
  for seed in 0..200 {
    before = Hand { letter_gap: 1.5, jitter: 0.1 }.send("SAM", 200 + seed) + [-5000]
    decoded = decode(before + Hand { jitter: 0.1 }.send(text, seed))
    if decoded.count(" ") > text.count(" ") + 10 { over_ten += 1 }
  }

  expect over_ten <= 20
}

test "short words with short gaps get their spaces" {
  hand = each(Hand { letter_gap: 2.0, word_gap: 3.6 }, Hand { letter_gap: 2.3, word_gap: 3.9 })
  words = repeated("CQ CQ DE SAM", each(32, 400))
  expect expect_followed(each(built_in, morse), [], hand, words).starts_with(summary(hand))
}

const short_words = "CQ CQ DE SAM CQ CQ DE SAM CQ CQ DE SAM"
const short_gaps = Hand { letter_gap: 2.0, word_gap: 3.6 }

test "a restart brings the spaces back, and the table keeps the faults before it" with scenarios {
  with_tool(() => {
    input = tapped(short_words, short_gaps)
    stdout = """
      CQCQDESAMCQCQDESAMCQCQ DE SAM

      Speed: 100 ms a dot, from 100 at the start
      Rhythm in dots: dash 3.0, inner gap 1.0, letter gap 2.0, word gap 3.6
      Worst timed  Code  Sent  Off by  Main fault
      S            --.      3      4%  gap after it 20% short
      C            ..--     6      4%  gap after it 25% short
      E            ...      3      3%  gap after it 34% long
      A            .-.      3      3%  gap after it 18% short
      M            .-.-     3      3%  gap after it 39% long

      """
    expect run_command("", input: input) == CommandResult { stdout }
  })
}

test "practice counts the spaces lost before a restart, and blames no letter" with scenarios {
  with_tool(() => {
    input = tapped(short_words, short_gaps)
    stdout = """
      CQCQDESAMCQCQDESAMCQCQ DE SAM

      Speed: 100 ms a dot, from 100 at the start
      Rhythm in dots: dash 3.0, inner gap 1.0, letter gap 2.0, word gap 3.6
      Worst timed  Code  Sent  Off by  Main fault
      S            --.      3      4%  gap after it 20% short
      C            ..--     6      4%  gap after it 25% short
      A            .-.      3      3%  gap after it 18% short
      D            ...-     3      3%  gap after it 20% short

      Practice: 27 of 27 letters right
      Spaces: 9 lost, 0 added

      """
    expect run_practice("{short_words}\n", input) == CommandResult { stdout }
  })
}

test "short dashes with long inner gaps don't stay dots" {
  hand = Hand { dash: 2.0, inner_gap: 1.8, letter_gap: 5.4, word_gap: 12.6 }
  report = expect_followed(each(built_in, morse), [], hand, repeated(sentence, each(32, 900)))
  expect report.starts_with(summary(hand))
}

test "short dashes don't stay dots after a row of long ones" {
  (before, hand) = (Hand { dash: 10.0 }.tap("-".repeat(20)) + [-100, -5000], Hand { dash: 2.2 })
  report = expect_followed(morse, before, hand, repeated(sentence, each(32, 900)))
  expect report.starts_with(summary(hand))
}

// Misreadings last longest at the ends of a range, so those are drawn often.
fn draw_length(low: F64, high: F64, edit rng: random.Rng) -> F64 {
  match rng.below(6) {
    0 => low
    1 => high
    else => between(low, high, edit rng)
  }
}

// This is README.md's range.
fn draw_hand(edit rng: random.Rng) -> Hand {
  (inner_gap, spacing) = (draw_length(0.55, 1.9, edit rng), draw_length(1.5, 6.0, edit rng))
  letter_gap = inner_gap * spacing
  Hand {
    dot: draw_length(40.0, 300.0, edit rng),
    dash: draw_length(2.0, 5.0, edit rng),
    inner_gap,
    letter_gap,
    word_gap: letter_gap * draw_length(1.69, if spacing <= 4.0 { 4.0 } else { 2.7 }, edit rng),
    jitter: if rng.chance(0.5) { 0.0 } else { 0.03 },
  }
}

// Returns up to three stretches of other tapping, each with a gap or a pause after it.
fn draw_before(file: [u8], edit rng: random.Rng) -> List<Int> {
  var durations = List<Int>()
  for _ in 0..rng.below(4) {
    (seed, text) = (rng.below(1 << 30), passage[..1 + rng.below(100)].trim())
    hand = draw_hand(edit rng)
    durations += match rng.below(5) {
      0 => flailing(seed, 1 + rng.below(60))
      1 => Hand { jitter: 0.7 * rng.float() }.send(text, seed, file)
      2 => Hand { letter_gap: draw_length(1.2, 11.0, edit rng) }.send(text, file: file)
      3 => hand.send(text, seed, file)
      else => Hand { ..hand, dot: draw_length(20.0, 2000.0, edit rng) }.tap("-".repeat(text.size))
    }

    durations.push([-700, -5000, -10_000_000][rng.below(3)])
  }

  durations
}

const texts: List<Text> = [
  sentence,
  passage,
  "CQ CQ DE SAM",
  "IT IS TO BE",
  "I AM AT A DESK",
  "INTERNATIONAL RADIO COMMUNICATION REQUIRES CONSIDERABLE ATTENTION",
]

fn draw_words(edit rng: random.Rng) -> List<Text> {
  count = 32 + rng.below(32)
  if rng.chance(0.75) { return repeated(texts[rng.below(texts.size)], count) }
  var words = repeated(passage, count)
  rng.shuffle(edit words)
  words
}

// Returns the number that follows a label in the report.
fn figure(report: Str, label: Str) -> F64 {
  (_, some(rest)) = report.cut_text("{label} ") else panic("the report has each label")
  rest.words().first()?.trim_suffix(",").to_float() else panic("a number follows each label")
}

test "a steady hand's letters, spaces and rhythm are right after 32 words" (seed: u32) {
  set_time_limit(120s)
  var rng = random.new(seed)
  for _ in 0..20 {
    file = if rng.chance(0.5) { morse } else { built_in }
    (before, hand, words) = (draw_before(file, edit rng), draw_hand(edit rng), draw_words(edit rng))
    report = expect_followed(file, before, hand, words, rng.below(1 << 30))
    sent = [
      ("Speed:", hand.dot),
      ("dash", hand.dash),
      ("inner gap", hand.inner_gap),
      ("letter gap", hand.letter_gap),
      ("word gap", hand.word_gap),
    ]

    // These are running estimates, and are rounded to a tenth.
    for (label, length) in sent {
      expect (figure(report, label) - length).abs() <= 0.05 * length + 0.05
    }
  }
}

// That's sooner than is promised, and the perfect hand is one that's never drawn.
test "the passage is right after 25 words, from a perfect hand or a steady one" (
  seed: u32,
  is_morse: Bool,
) {
  var rng = random.new(seed)
  file = if is_morse { morse } else { built_in }
  for _ in 0..3 {
    before = draw_before(file, edit rng)
    for hand in [Hand {}, draw_hand(edit rng)] {
      text = decode(before + hand.send(passage, seed, file), file)
      expect text.ends_with(" THE WEATHER IN THE NORTH OF TOWN")
    }
  }
}

test "words come back for a sender who pauses after each" {
  words = repeated(sentence, 18)
  before = Hand { letter_gap: 1.5 }.send("SAM") + [-5000]
  decoded = decode(before + words.flat_map(word => Hand {}.send(word) + [-5000]))
  expect decoded.ends_with("\n{words[9..].join("\n")}")
}

test "dashes come back even in one very long word" {
  hand = Hand { dash: 2.0, inner_gap: 1.8, letter_gap: 5.4 }
  word = sentence.replace(" ", "")
  expect decode(hand.send(word.repeat(2))).ends_with(word)
}

test "perfect one-letter words, a very long word and letters of dots are exact" with scenarios {
  with_tool(() => {
    text = "A B C D E F G H I J ".repeat(4) + "HELLOFROMTHESHED".repeat(4) + " ERE EQR".repeat(20)
    expect run_command("", input: tapped(text))
      == CommandResult { stdout: "{text}\n" + perfect_report() }
  })
}

test "an uneven hand's odd text isn't taken for another rhythm" (seed: u32) {
  text = each("S A M ", "SAM", "ERE EQR ").repeat(40) + "E"
  file = each(built_in, morse)
  expect decode(Hand { jitter: 0.05 }.send(text, seed, file), file) == text
}

// To a survey, the slow dots are more of the old dashes.
test "a survey doesn't undo a change of speed, wherever in the text that comes" {
  slow = Hand { dot: each(230.0, 300.0) }.send("TO SAM")
  for size in 3..passage.size {
    text = passage[..size].trim()
    expect decode(Hand {}.send("{text} ") + slow) == "{text} TO SAM"
  }
}

// Morse has a letter for each lone mark, and the spacing is too wide for the rule on crowded ones.
test "inner gaps don't stay letter gaps where the word gaps are taken for pauses" {
  earlier = Hand { dash: 2.0, inner_gap: 0.5, letter_gap: 2.2, word_gap: 3.7 }
  before = earlier.send(sentence, file: morse) + [-10_000]
  hand = Hand { dot: 150.0, dash: 4.2, inner_gap: 1.7, letter_gap: 9.4, word_gap: 22.7 }
  _ = expect_followed(morse, before, hand, repeated("IT IS TIME TO EAT", 60))
}

test "a hand is found though every gap of it is taken for a long pause" {
  earlier = Hand { dot: 60.0, dash: 2.0, inner_gap: 0.6, letter_gap: 0.9, word_gap: 1.5 }
  before = earlier.send(sentence, file: morse) + [-10_000]
  hand = Hand { dot: 300.0, dash: 4.0, inner_gap: 1.9, letter_gap: 2.9, word_gap: 4.9 }
  _ = expect_followed(morse, before, hand, repeated("IT IS TO BE", 60))
}

// To a survey, this hand's inner gaps and letter gaps are one group, and its lines are words.
test "a very crowded hand that's been learned isn't restarted" {
  before = Hand { letter_gap: 1.5, word_gap: 6.0 }.send("{sentence} ")
  hand = Hand { letter_gap: 1.3, word_gap: 4.0, jitter: 0.03 }
  for seed in 0..20 {
    var durations = copy before
    for line in 0..8 {
      durations += hand.send("HELLO SAM", 8 * seed + line) + [-5000]
    }

    expect run_decoder(durations).text.ends_with("HELLO SAM\n".repeat(8))
  }
}

test "a text with as many word gaps as letter gaps is followed, wherever it starts" {
  hand = Hand { dash: 5.0, inner_gap: 1.9, letter_gap: 11.4, word_gap: 23.6 }
  for dots in 1..=64 {
    before = Hand {}.tap(".".repeat(dots)) + [-5000]
    words = repeated("I AM AT A DESK", 40)
    expect decode(before + hand.send(words.join(" "))).ends_with(" {words[24..].join(" ")}")
  }
}
