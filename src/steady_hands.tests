// Tries README.md's promise that a steady hand is read correctly after 32 words of ordinary text,
// whatever was tapped before.
import ./alphabet
import ./decoder { Decoder }
import ./sender { Hand }

const built_in: [u8] = embed "../alphabets/built-in.txt"
const morse: [u8] = embed "../alphabets/morse.txt"

const sentence = "THE QUICK BROWN FOX JUMPS OVER THE LAZY DOG"

data Decoded { text: Text, report: Text }

// Key-ups are negative.
fn decode(file: [u8], durations: [Int]) -> Decoded {
  var decoder = Decoder(alphabet.parse(file.utf8_lossy()), 100), text = ""
  for duration in durations {
    if duration > 0 {
      decoder.key_down(duration, edit text)
    } else {
      decoder.key_up(-duration, edit text)
    }
  }

  decoder.end_line(edit text)
  Decoded { text, report: decoder.report() }
}

fn tap(file: [u8], hand: Hand, text: Str, seed: Int = 0) -> List<Int> {
  hand.tap(sender.encode(text, sender.codes_of(file)), seed)
}

// Returns this many words, by repeating a text.
fn repeated(text: Str, count: Int) -> List<Text> {
  words = text.words().list()
  List.filled_by(count, at => copy words[at % words.size])
}

// Expects all that follows the 32nd word to be right, and returns the report.
fn expect_followed(file: [u8], before: [Int], hand: Hand, words: [Text], seed: Int = 0) -> Text {
  decoded = decode(file, before + tap(file, hand, words.join(" "), seed))
  ending = words[32..].map(word => " {word}").join("") + "\n"
  expect decoded.text.last_bytes(ending.size) == ending
  decoded.report
}

// How the report begins for a hand whose lengths are whole tenths of a dot.
fn summary(hand: Hand) -> Text {
  "\nSpeed: {hand.dot} ms a dot, from 100 at the start\n"
    + "Rhythm in dots: dash {hand.dash.to_fixed(1)}, inner gap {hand.inner_gap.to_fixed(1)}, "
    + "letter gap {hand.letter_gap.to_fixed(1)}, word gap {hand.word_gap.to_fixed(1)}\n"
}

test "words come back when a sender stops crowding" {
  file = each(built_in, morse)
  before = tap(file, Hand { letter_gap: 1.5 }, "SAM") + [-5000]
  report = expect_followed(file, before, Hand {}, repeated(sentence, each(32, 900)))
  expect report.starts_with(summary(Hand {}))
}

test "an uneven sender who stops crowding seldom gains over ten spaces" {
  text = repeated(sentence, 45).join(" ")
  var over_ten = 0
  for seed in 0..200 {
    before = Hand { letter_gap: 1.5, jitter: 0.1 }.send("SAM", 200 + seed) + [-5000]
    decoded = decode(built_in, before + Hand { jitter: 0.1 }.send(text, seed))
    if decoded.text.count(" ") > text.count(" ") + 10 { over_ten += 1 }
  }

  expect over_ten <= 20
}

test "short words with short gaps get their spaces" {
  hand = each(Hand { letter_gap: 2.0, word_gap: 3.6 }, Hand { letter_gap: 2.3, word_gap: 3.9 })
  words = repeated("CQ CQ DE SAM", each(32, 400))
  expect expect_followed(each(built_in, morse), [], hand, words).starts_with(summary(hand))
}

test "short dashes with long inner gaps don't stay dots" {
  hand = Hand { dash: 2.0, inner_gap: 1.8, letter_gap: 5.4, word_gap: 12.6 }
  report = expect_followed(each(built_in, morse), [], hand, repeated(sentence, each(32, 900)))
  expect report.starts_with(summary(hand))
}

test "short dashes don't stay dots after a row of long ones" {
  (before, hand) = (Hand { dash: 10.0 }.tap("-".repeat(20)) + [-100, -5000], Hand { dash: 2.2 })
  report = expect_followed(morse, before, hand, repeated(sentence, each(32, 900)))
  expect report.starts_with(summary(hand))
}
