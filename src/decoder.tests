import ./sender { Hand, passage }

const morse: [u8] = embed "../alphabets/morse.txt"

// Key-ups are negative.
fn Decoder.feed(edit self, durations: [Int], edit text: Text) {
  for duration in durations {
    if duration > 0 { @key_down(duration, edit text) } else { @key_up(-duration, edit text) }
  }
}

fn decode(durations: [Int], dot: StartingDot = 100) -> Text {
  var decoder = Decoder(alphabet.built_in(), dot), text = ""
  decoder.feed(durations, edit text)
  decoder.end_line(edit text)
  text.trim_suffix("\n")
}

// Returns the mistakes in four sendings of the passage, which are about 600 characters in all.
fn mistakes_of(hand: Hand) -> Int {
  var total = 0
  for seed in 0..4 {
    total += sender.mistakes(passage, decode(hand.send(passage, seed)))
  }

  total
}

test "perfect sending decodes exactly, at any starting speed" {
  dot = each(1, 7, 100, 60_000)
  text = "{passage} 0123456789 .,?!'-/: [.] [--][......]E[-----][.-.-.-.-.-.-.-.-.-.-.-.-.-.-]"
  expect decode(Hand { dot: F64(dot) }.send(text), dot) == text
}

test "silence alone has no text" { expect decode([]) == "" and decode([-100, -9000]) == "" }

test "two key-downs need a key-up between them" { expect decode([100, 100]) fails MissingKeyUp {} }

test "a key-up may come in pieces" {
  e = Hand {}.send("E")
  expect decode(e + [-100, -100, -100] + e + [-350, -350] + e + [-2000, -100] + e) == "EE E\nE"
}

test "a letter is printed once three more are finished" {
  var decoder = Decoder(alphabet.built_in(), 100), text = ""
  decoder.feed(Hand {}.send("TEASE"), edit text)
  expect text == "T"

  // A long pause prints the rest at once.
  decoder.key_up(2100, edit text)
  expect text == "TEASE\n"
}

test "an uneven hand is read" {
  expect mistakes_of(Hand { jitter: 0.1 }) == 0
  expect mistakes_of(Hand { jitter: 0.2 }) <= 24
}

test "a drifting speed is followed" {
  expect mistakes_of(Hand { last_dot: each(35.0, 300.0), jitter: 0.1 }) <= 1
}

test "a sender who is far from the starting speed is found" {
  expect mistakes_of(Hand { dot: each(35.0, 60.0, 170.0, 280.0), jitter: 0.1 }) <= 2
}

test "a sudden change of speed is followed" {
  var durations = Hand { jitter: 0.1 }.send("THE QUICK ", 1)
  durations += Hand { dot: 220.0, jitter: 0.1 }.send("BROWN FOX JUMPS ", 2)
  durations += Hand { dot: 80.0, jitter: 0.1 }.send("OVER THE LAZY DOG", 3)
  expect decode(durations) == "THE QUICK BROWN FOX JUMPS OVER THE LAZY DOG"
}

test "a bounce or a stuck key doesn't throw off the speed" {
  var durations = Hand { jitter: 0.05 }.send("THE QUICK BROWN FOX")
  durations[6] = 20_000  // the first dash of H
  durations[18] = 3      // the first dot of Q
  expect decode(durations) == "THE QUICK BROWN FOX"
}

test "wide gaps between letters aren't taken for spaces" {
  expect mistakes_of(Hand { letter_gap: 5.5, word_gap: 13.0, jitter: 0.1 }) <= 6
}

test "a personal rhythm is learned" {
  expect mistakes_of(Hand { dash: 4.2, inner_gap: 0.7, letter_gap: 2.5, jitter: 0.1 }) <= 1
  expect mistakes_of(Hand { dash: 2.1, inner_gap: 1.3, word_gap: 6.0, jitter: 0.1 }) <= 6
}

test "letters that are run together are told apart" {
  expect mistakes_of(Hand { letter_gap: 1.8, word_gap: 5.0, jitter: 0.15 }) <= 6
  expect mistakes_of(Hand { dash: 2.6, letter_gap: 1.5, word_gap: 4.0, jitter: 0.1 }) <= 6
}

test "a steady hand's unknown patterns are shown as they were tapped" {
  text = "WHEN IN DOUBT [........] SEND [.-] OR [-.-.-.]ING"
  expect decode(Hand { jitter: 0.08 }.send(text, each(0..8))) == text
}

// Nearly every short pattern is a letter in Morse, so the tree gives little help.
test "Morse is read too" {
  hand = each(Hand { jitter: 0.1 }, Hand { last_dot: 250.0, letter_gap: 2.3, jitter: 0.1 })
  var decoder = Decoder(alphabet.parse(morse.utf8_lossy()), 100), text = ""
  decoder.feed(hand.tap(sender.encode(passage, sender.codes_of(morse))), edit text)
  decoder.end_line(edit text)
  expect text == "{passage}\n"
}
