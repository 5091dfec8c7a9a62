// Tries how well hands are read that are shaky, drift, or have a spacing of their own.
import server/scenarios { CommandResult, run_command }
import ./decoding { decode }
import ./main { tapped, with_tool }
import ./sender { Hand, morse, passage }

// Returns the mistakes in four sendings of the passage, which are about 600 characters in all.
fn mistakes_of(hand: Hand) -> Int {
  var total = 0
  for seed in 0..4 {
    total += sender.mistakes(passage, decode(hand.send(passage, seed)))
  }

  total
}

test "an uneven hand is read" {
  expect mistakes_of(Hand { jitter: 0.1 }) == 0
  expect mistakes_of(Hand { jitter: 0.2 }) <= 24
}

// Nearly every short pattern is a letter in Morse, so the tree gives little help.
test "Morse is read too" {
  hand = each(Hand { jitter: 0.1 }, Hand { last_dot: 250.0, letter_gap: 2.3, jitter: 0.1 })
  expect decode(hand.send(passage, file: morse), morse) == passage
}

test "a drifting speed is followed" {
  expect mistakes_of(Hand { last_dot: each(35.0, 300.0), jitter: 0.1 }) <= 1
}

test "a sender who is far from the starting speed is found" {
  expect mistakes_of(Hand { dot: each(35.0, 60.0, 170.0, 280.0), jitter: 0.1 }) <= 2
}

test "a personal rhythm is learned" {
  expect mistakes_of(Hand { dash: 4.2, inner_gap: 0.7, letter_gap: 2.5, jitter: 0.1 }) <= 1
  expect mistakes_of(Hand { dash: 2.1, inner_gap: 1.3, word_gap: 6.0, jitter: 0.1 }) <= 6
}

test "wide gaps between letters aren't taken for spaces" {
  expect mistakes_of(Hand { letter_gap: 5.5, word_gap: 13.0, jitter: 0.1 }) <= 6
}

test "the spaces come back when a sender stops lingering between words" {
  lingering = Hand { letter_gap: 4.0, word_gap: 16.0 }.send(passage + " ")
  expect decode(lingering + Hand {}.send(passage))
    .ends_with(passage.trim_prefix("THE QUICK BROWN FOX"))
}

test "letters that are run together are told apart" {
  expect mistakes_of(Hand { letter_gap: 1.8, word_gap: 5.0, jitter: 0.15 }) <= 6

  // One sending's first letter gap is 127 ms, which is clearly an inner gap to the estimates then.
  hand = Hand { dash: 2.6, letter_gap: 1.5, word_gap: 4.0, jitter: 0.1 }
  var total = 0
  for seed in 0..4 {
    expected = if seed == 1 { "[..----]" + passage.trim_prefix("TH") } else { copy passage }
    total += sender.mistakes(expected, decode(hand.send(passage, seed)))
  }

  expect total <= 6
}

test "a doubtful gap still splits two letters" with scenarios {
  with_tool(() => {
    shaky_hello = """
      +310 -130 +240 -120 +280 -280 +150 -100 +100 -120 +130 -300 +110 -80 +90 -90 +220 -70 +70 -280
      +100 -90 +100 -80 +300 -100 +120 -250 +90 -60 +270 -60 +220
      """
    input = tapped("{shaky_hello} E -170 T")
    stdout = """
      HELLO ET

      Speed: 101 ms a dot, from 100 at the start
      Rhythm in dots: dash 2.7, inner gap 0.9, letter gap 2.6, word gap 6.8
      Worst timed  Code  Sent  Off by  Main fault
      O            .--      1     24%  inner gaps 32% short
      E            ...      2     18%  dots 12% long
      L            ..-.     2     17%  inner gaps 13% short
      H            ---      1     15%  inner gaps 23% long
      T            ..-      1      9%  inner gaps 15% long

      """
    expect run_command("", input: input) == CommandResult { stdout }
  })
}

test "letters that are always crowded are still told apart" with scenarios {
  with_tool(() => {
    input = """
      +340 -120 +310 -100 +310 -210            # H
      +100 -90 +90 -110 +80 -230               # E
      +110 -120 +110 -100 +310 -80 +100 -220   # L
      +90 -110 +110 -90 +300 -90 +110 -250     # L
      +100 -120 +260 -100 +300 -590            # O
      +90 -100 +280 -100 +300 -100 +340 -200   # F
      +90 -100 +100 -110 +100 -100 +90 -180    # R
      +90 -110 +300 -100 +280 -190             # O
      +100 -100 +320 -110 +100 -110 +300 -650  # M
      +90 -130 +100 -80 +310 -180              # T
      +290 -100 +290 -120 +310 -190            # H
      +120 -90 +90 -100 +110 -510              # E
      +320 -100 +250 -90 +100 -160             # S
      +370 -100 +300 -120 +320 -200            # H
      +100 -100 +110 -90 +120 -170             # E
      +110 -110 +100 -90 +100 -100 +270        # D
      """
    stdout = """
      HELLO FROM THE SHED

      Speed: 102 ms a dot, from 100 at the start
      Rhythm in dots: dash 2.9, inner gap 1.0, letter gap 2.0, word gap 6.4
      Worst timed  Code  Sent  Off by  Main fault
      T            ..-      1     17%  inner gaps uneven
      S            --.      1     13%  gap after it 28% short
      E            ...      3     13%  dots uneven
      L            ..-.     2     11%  inner gaps uneven
      H            ---      3     10%  gap after it 20% short

      """
    expect run_command("", input: input) == CommandResult { stdout }
  })
}

// A lone mark is a letter in Morse, so nothing in the alphabet speaks against a row of Es and Ts.
test "long inner gaps don't go on being taken for letter gaps" {
  hand = Hand { inner_gap: 1.8, letter_gap: 4.0, word_gap: 9.0 }
  text = decode(hand.send(passage, file: morse), morse)
  expect text.ends_with(passage.trim_prefix("THE QUICK"))
}

test "a long drill of lone marks is read as letters, unless it's crowded" {
  drill = "ETTE TEET ".repeat(20) + "TEE"
  hand = Hand { letter_gap: each(2.3, 3.0), jitter: each(0.0, 0.05) }
  expect decode(hand.send(drill, file: morse), morse) == drill
}
