import ./sender { Hand, flailing, passage }

// Hears up to the last mark at which every span is due. A key-up of a minute is a long pause.
fn survey_of(durations: [Int]) -> Survey {
  var survey = Survey.new()
  for duration in durations[..durations.size / 128 * 128 - 1] {
    if duration != -60_000 { survey.add(duration > 0, level.measure(duration.abs(), 100)) }
  }

  survey
}

// Returns the lengths that are found, in starting dots.
fn found_in(durations: [Int]) -> Text {
  found = survey_of(durations).finding() else return "nothing"
  Kind.all.first_items(if found.has_words { 5 } else { 3 })
    .map(kind => level.to_ratio(F64(found.hand.estimate(kind))).to_fixed(1))
    .join(" ")
}

const crowded = Hand { letter_gap: 2.0, word_gap: 3.6 }

test "a steady hand is found, whatever came before it" (seed: u32, key_downs: u8) {
  before = flailing(seed, Int(key_downs) + 1) + [-700]
  expect found_in(before + crowded.send(passage)) == "1.0 3.0 1.0 2.0 3.6"
}

test "a shaky hand, one kind of mark, and a rhythm outside the limits aren't found" {
  expect found_in(Hand { jitter: 0.3 }.send(passage)) == "nothing"
  expect found_in(Hand {}.send("ERE ".repeat(30))) == "nothing"
  expect found_in(each(Hand { dash: 7.0 }, Hand { word_gap: 15.0 }).send(passage)) == "nothing"
}

test "one long word and a row of one-letter words show no spacing" {
  expect found_in(crowded.send(each("SAM", "S A M ").repeat(30))) == "1.0 3.0 1.0"
}

test "a few odd gaps show no spacing either" {
  (run_on, hesitant) = (crowded.tap("-.- "), Hand { word_gap: 14.0 }.send("N "))
  expect found_in(List.filled(12, run_on + Hand {}.tap("--. .-. ")).flat_map(part => copy part))
    == "1.0 3.0 1.0"

  row = Hand {}.send("S A M ".repeat(6))
  expect found_in(row + hesitant + row + hesitant + row + row) == "1.0 3.0 1.0"
}

test "long pauses stand in for word gaps, unless they end rows of one-letter words" {
  expect found_in(Hand { word_gap: 600.0 }.send(passage)) == "1.0 3.0 1.0 3.0 7.0"
  expect found_in(Hand { letter_gap: 7.0, word_gap: 600.0 }.send(passage)) == "1.0 3.0 1.0"
}

test "estimates are only faulted for a hand that they'd misread" {
  (hand, is_borne_out, is_misread) = each(
    (Hand { jitter: 0.03 }, true, false),
    (Hand { word_gap: 11.0 }, false, false),
    (crowded, false, true),
    (Hand { letter_gap: 1.5, word_gap: 6.0 }, false, true),
    (Hand { dot: 80.0, dash: 2.0 }, false, true),
  )

  survey = survey_of(hand.send(passage))
  expect survey.bears_out(perfect) == is_borne_out
  expect survey.finding()?.is_misread_by(perfect) == is_misread
}
