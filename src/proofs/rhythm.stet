// Lemmas that turn the rhythm's limits, which are distances between levels, into factors.
part of rhythm

const pause_span = level.Span { distance: pause_above_word_gap, low: 2999, high: 3001 }
const near_span = level.Span { distance: near, low: 1299, high: 1301 }
const far_span = level.Span { distance: far, low: 1699, high: 1701 }

proof fn pause_is_three_word_gaps(silence: Level, word_gap: Int) {
  require word_gap >= level.bottom
  claim if silence - word_gap >= pause_above_word_gap {
    1000 * length(silence) > 2999 * length(word_gap)
  } else {
    1000 * length(silence) < 3001 * length(word_gap)
  }

  level.compare(silence, word_gap, pause_span)
}

proof fn limits_are_factors(estimate: Int, heard: Level) {
  require estimate >= level.bottom

  spec distance = (heard - estimate).abs()
  claim if distance <= near {
    is_within(1301, estimate, heard)
  } else {
    not is_within(1299, estimate, heard)
  }

  claim if distance <= far {
    is_within(1701, estimate, heard)
  } else {
    not is_within(1699, estimate, heard)
  }

  level.compare(heard, estimate, near_span)
  level.compare(estimate, heard, near_span)
  level.compare(heard, estimate, far_span)
  level.compare(estimate, heard, far_span)
}
