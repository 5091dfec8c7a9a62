import ./rhythm { perfect }
import ./sender { Hand, passage }

// Has heard 128 marks of a hand with short gaps, which is the six words that a survey needs.
fn after_short_gaps() -> Restarter {
  var restarter = Restarter.new()
  for duration in Hand { letter_gap: 2.0, word_gap: 3.6 }.send(passage)[..255] {
    restarter.hear(duration > 0, level.measure(duration.abs(), 100))
  }

  restarter
}

// The gaps are in milliseconds, and all else is perfect.
fn with_gaps(letter_gap: Int, word_gap: Int) -> Rhythm {
  (letter, word) = (level.measure(letter_gap, 100), level.measure(word_gap, 100))
  Rhythm.nearest_to([perfect.dot, perfect.dash, perfect.inner_gap, letter, word])
}

test "every second objection restarts the estimates" {
  var restarter = after_short_gaps()
  for _ in 0..2 {
    expect restarter.check(with_gaps(310, 700)) is none
    expect restarter.check(with_gaps(310, 700)) == with_gaps(200, 360)
  }
}

test "estimates that are borne out clear an objection, and those that only read well don't" {
  (between, is_cleared) = each((with_gaps(200, 360), true), (with_gaps(200, 440), false))
  var restarter = after_short_gaps()
  expect restarter.check(with_gaps(310, 700)) is none
  expect restarter.check(between) is none
  expect (restarter.check(with_gaps(310, 700)) is none) == is_cleared
}

test "the starting estimates are never replaced" {
  var restarter = after_short_gaps()
  for _ in 0..3 { expect restarter.check(perfect) is none }
}
