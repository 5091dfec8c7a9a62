// The rules that are about a whole sending, from its durations to its text. Only tests run these
// functions. They call the debouncer as main does, so that one claim can cover all the calls.
part of debouncer

pub type Stroke = down(Milliseconds) | up(Milliseconds)

// `read` is how each signal was settled.
pub data Decoded { text: Text, reported: Rhythm, read: ProofOnly<List<Settled>> }

pub fn decode_any_sending(
  alphabet: Alphabet,
  dot: StartingDot,
  strokes: [Stroke],
  letters_to_record: Size = 0,
) -> Decoded {
  // The text spells the signals as they were read, and none is read against the rule on clear ones.
  claim if succeeds {
    result.text.bytes == utf8(text_of(alphabet, kinds_of(result.read)))
  }

  claim if succeeds { settled.respects_clear_signals(result.read) }

  // However shaky the sender, a silence inside a letter is never both as long as their letter gap
  // and far from their inner gap.
  claim if succeeds {
    every at, signal in result.read {
      if signal.move is :inner_gap {
        not is_long_silence(settled.estimates_after(result.read[..at]), signal.heard)
      }
    }
  }

  // Reading the text back gives one dot or dash for each key-down that remains.
  claim if succeeds {
    read_back(alphabet, text_of(alphabet, kinds_of(result.read))).size
      == joined(strokes, dot).count(down => remains(down, dot))
  }

  // The report's speed and rhythm come from those signals alone, as they were read or as a survey
  // found them.
  claim if succeeds { result.reported == settled.estimates_after(result.read) }
  claim if succeeds { settled.restarts_are_surveyed(result.read) }

  // Two key-downs in a row are refused, and so is one that's joined past the limit, but nothing
  // else.
  claim if succeeds { not has_two_key_downs_in_a_row(strokes) }
  claim if fails {
    has_two_key_downs_in_a_row(strokes) or any at in 0..strokes.size {
      joined(strokes[..at + 1], dot).last() is some(down) and down > level.max_milliseconds
    }
  }

  var debouncer = Debouncer(alphabet, dot, letters_to_record), text = ""
  for at, stroke in strokes {
    invariant identical(debouncer.decoder.pipeline.alphabet, alphabet)
      and debouncer.decoder.dot == dot
    invariant text.bytes == debouncer.decoder.printed()
    invariant debouncer.is_after(joined(strokes[..at], dot), key_up_at_end(strokes[..at]))
    invariant debouncer.is_down() == (at > 0 and strokes[at - 1] is :down(_))
    invariant not has_two_key_downs_in_a_row(strokes[..at])

    prove strokes[..at + 1][..at] == strokes[..at]
    match stroke {
      :down(duration) => debouncer.key_down(duration, edit text)
      :up(duration) => debouncer.key_up(duration, edit text)
    }
  }

  debouncer.finish(edit text)
  decoder = debouncer.decoder
  spec read = decoder.pipeline.beam.settled
  proof {
    prove read == decoder.pipeline.beam.likeliest()
    transcript.text_has_each_mark_once(alphabet, kinds_of(read))
    marks_are_read_as_marks(read, decoder.signals())
  }

  Decoded { text, reported: decoder.pipeline.logbook.estimates, read: proof_only(read) }
}

spec fn has_two_key_downs_in_a_row(strokes: [Stroke]) -> Bool {
  any at in 1..strokes.size { strokes[at - 1] is :down(_) and strokes[at] is :down(_) }
}

// The lengths of the key-downs, once each key-up of 10 ms or less has joined the two around it.
spec fn joined(strokes: [Stroke], dot: Int) -> [Int] {
  stroke = strokes.last() else return []
  earlier = strokes[..strokes.size - 1]
  (so_far, up) = (joined(earlier, dot), key_up_at_end(earlier))
  :down(down) = stroke else return so_far
  if so_far.last() is some(before) and up <= 10 and not [dot, 3 * dot, 7 * dot].has(up) {
    so_far[..so_far.size - 1] + [before + up + down]
  } else {
    so_far + [down]
  }
}

spec fn key_up_at_end(strokes: [Stroke]) -> Int {
  claim result >= 0

  some(:up(up)) = strokes.last() else return 0
  key_up_at_end(strokes[..strokes.size - 1]) + up
}

spec fn remains(down: Int, dot: Int) -> Bool { down > 10 or [dot, 3 * dot].has(down) }

spec fn is_long_silence(estimates: Rhythm, heard: Int) -> Bool {
  length(heard) >= length(estimates.letter_gap)
    and 1000 * length(heard) > 1701 * length(estimates.inner_gap)
}

proof fn marks_are_read_as_marks(read: [Settled], signals: [Signal]) {
  require settled.is_reading_of(read, signals)
  claim transcript.marks_among(kinds_of(read)).size == signals.count(signal => signal.is_mark)

  if not read.is_empty() {
    marks_are_read_as_marks(read[..read.size - 1], signals[..signals.size - 1])
  }
}

// A message starts and ends with a mark, and has no two gaps in a row.
pub spec fn is_message(kinds: [Kind]) -> Bool {
  every at, kind in kinds {
    kind.is_mark or (0 < at < kinds.size - 1 and kinds[at - 1].is_mark)
  }
}

// Sends each signal for its exact length, with this long pause between two marks in a row.
pub fn decode_perfect_sending(
  alphabet: Alphabet,
  dot: StartingDot,
  message: [Kind],
  pause: Milliseconds,
  letters_to_record: Size = 0,
) -> Text {
  proved require is_message(message) and pause >= 21 * dot
  claim succeeds and result.bytes == utf8(text_of(alphabet, message))

  var debouncer = Debouncer(alphabet, dot, letters_to_record), text = ""
  for at, kind in message {
    invariant identical(debouncer.decoder.pipeline.alphabet, alphabet)
      and debouncer.decoder.dot == dot
    invariant text.bytes == debouncer.decoder.printed()
    invariant debouncer.is_exact() and debouncer.sent() == message[..at]
    invariant debouncer.is_down() == (at > 0 and message[at - 1].is_mark)
    invariant if at == 0 {
      debouncer.press is none and debouncer.decoder.latest is :nothing
    }

    if kind.is_mark and at > 0 and message[at - 1].is_mark { debouncer.key_up(pause, edit text) }
    match kind {
      :dot => debouncer.key_down(dot, edit text)
      :dash => debouncer.key_down(3 * dot, edit text)
      :inner_gap => debouncer.key_up(dot, edit text)
      :letter_gap => debouncer.key_up(3 * dot, edit text)
      :word_gap => debouncer.key_up(7 * dot, edit text)
    }
  }

  debouncer.finish(edit text)
  prove debouncer.decoder.pipeline.beam.settled == debouncer.decoder.pipeline.beam.likeliest()
  text
}
