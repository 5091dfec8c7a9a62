// Returns an estimate in milliseconds, for a starting dot of 100.
fn Rhythm.ms(self, kind: Kind) -> F64 { 100.0 * level.to_ratio(F64(@estimate(kind))) }

test "each estimate settles on the sender's own length" {
  lengths = [140, 330, 180, 300, 900]
  var rhythm = perfect
  for _ in 0..100 {
    for kind in Kind.all {
      rhythm = rhythm.learn(kind, level.measure(lengths[Int(kind)], 100))
    }
  }

  for kind in Kind.all {
    expect (rhythm.ms(kind) / F64(lengths[Int(kind)]) - 1.0).abs() < 0.01
  }
}

test "slower dots slow the other estimates too" {
  rhythm = perfect.learn(:dot, level.measure(150, 100))
  for kind in Kind.all { expect rhythm.estimate(kind) > perfect.estimate(kind) }
}

test "a key that's stuck for an hour moves the speed by under 4%" {
  expect 100.0 < perfect.learn(:dash, level.measure(3_600_000, 100)).ms(:dot) < 104.0
}

test "the kinds stay in order, whatever is heard" (signals: List<(Kind, Level)>) {
  var rhythm = perfect
  for (kind, heard) in signals {
    for _ in 0..20 { rhythm = rhythm.learn(kind, heard) }
    expect rhythm.dot < rhythm.dash and rhythm.inner_gap < rhythm.letter_gap < rhythm.word_gap
  }
}

test "at first, a long pause is 21 dots or more" {
  expect not perfect.is_pause(level.measure(2095, 100))
  expect perfect.is_pause(level.measure(2100, 100))
}

test "a new speed moves every estimate, and a new spacing only two" {
  slower = perfect.after(:dash_at_new_speed, level.measure(600, 100))
  for kind in Kind.all {
    expect slower.estimate(kind) == perfect.estimate(kind) + octave
  }

  expect perfect.after(:letter_gap_at_new_spacing, level.measure(600, 100))
    == Rhythm { ..perfect, letter_gap: slower.letter_gap, word_gap: slower.word_gap }
}

// Key-ups are negative.
fn Rhythm.verdict_on(self, duration: Int) -> Verdict {
  @judge(duration > 0, level.measure(duration.abs(), 100))
}

test "at first, a signal is clear within a factor of 1.3" {
  expect perfect.verdict_on(each(77, 130)) is :dot
  expect perfect.verdict_on(each(231, 390)) is :dash
  expect perfect.verdict_on(each(-77, -130)) is :inside_letter
  expect perfect.verdict_on(each(-231, -390, -539, -910)) is :ends_letter
  for duration in [76, 131, 230, 391, -76, -131, -230] {
    expect perfect.verdict_on(duration) is :doubtful
  }
}

test "a gap beyond the letter gap is clear, if it's far from the inner gap" {
  expect perfect.verdict_on(each(-391, -538, -911, -2099)) is :ends_letter

  crowded = Rhythm { ..perfect, letter_gap: level.measure(150, 100), word_gap: level.of_dots(4) }
  expect crowded.verdict_on(-170) is :doubtful and crowded.verdict_on(-171) is :ends_letter
}

test "a signal is doubtful within a factor of 1.7 of the other kind" {
  two_dots = level.of_dots(2)
  crowded = Rhythm { ..perfect, dash: two_dots, letter_gap: two_dots }
  expect crowded.verdict_on(117) is :dot and crowded.verdict_on(171) is :dash
  expect crowded.verdict_on(-117) is :inside_letter and crowded.verdict_on(-171) is :ends_letter
  expect crowded.verdict_on(each(118, 170, -118, -170)) is :doubtful
}

test "20 crowded letter gaps in a row were inner gaps" {
  gap = level.measure(180, 100)
  var rhythm = perfect.after(:letter_gap_at_new_spacing, gap)
  for _ in 2..=19 {
    rhythm = rhythm.after(:dot, rhythm.dot).after(:letter_gap, gap)
  }

  expect rhythm.verdict_on(-180) is :ends_letter

  renamed = rhythm.after(:letter_gap, gap)
  expect Kind.all.map(kind => renamed.ms(kind).round()) == [100.0, 300.0, 180.0, 420.0, 980.0]

  // One inner gap starts the count again.
  interrupted = rhythm.after(:inner_gap, rhythm.inner_gap).after(:letter_gap, gap)
  expect interrupted.verdict_on(-180) is :ends_letter
}

// These are the limits in NOTES.md.
test "two estimates can be pulled just as far together and apart as their limits" {
  (kind, unit, least, most) = each(
    (Kind.dash, Kind.dot, "1.9", "5.3"),
    (Kind.inner_gap, Kind.dot, "0.5", "2.0"),
    (Kind.letter_gap, Kind.inner_gap, "1.4", "11.3"),
    (Kind.word_gap, Kind.letter_gap, "1.7", "4.0"),
  )

  (pull, limit) = each((-octave, least), (octave, most))
  var rhythm = perfect
  for _ in 0..40 { rhythm = rhythm.learn(kind, rhythm.estimate(kind) + pull) }

  expect (rhythm.ms(kind) / rhythm.ms(unit)).to_fixed(1) == limit
}
