// The rules that are about a whole sending, from its durations to its text. Only tests run these
// functions. They call the decoder as main does, so that one claim can cover all the calls.
part of decoder

pub type Stroke = down(Milliseconds) | up(Milliseconds)

// `read` is how each signal was settled.
pub data Decoded { text: Text, reported: Rhythm, read: ProofOnly<List<Settled>> }

pub fn decode_any_sending(
  letters: Alphabet,
  dot: StartingDot,
  strokes: [Stroke],
  letters_to_record: Size = 0,
) -> Decoded {
  // The text spells the signals as they were read, and none is read against the rule on clear ones.
  claim if succeeds {
    result.text.bytes == utf8(text_of(letters, kinds_of(result.read)))
  }

  claim if succeeds { beam.respects_clear_signals(result.read) }

  // However shaky the sender, a silence inside a letter is never both as long as their letter gap
  // and far from their inner gap.
  claim if succeeds {
    every at, signal in result.read {
      if signal.move is :inner_gap {
        not is_long_silence(beam.estimates_after(result.read[..at]), signal.heard)
      }
    }
  }

  // Reading the text back gives one dot or dash for each key-down.
  claim if succeeds {
    read_back(letters, text_of(letters, kinds_of(result.read))).size
      == strokes.count(stroke => stroke is :down(_))
  }

  // The report's speed and rhythm come from those signals alone.
  claim if succeeds { result.reported == beam.estimates_after(result.read) }

  // Only two key-downs in a row are refused.
  claim if fails {
    any at in 1..strokes.size { strokes[at - 1] is :down(_) and strokes[at] is :down(_) }
  }

  var decoder = Decoder(letters, dot, letters_to_record), text = ""
  for at, stroke in strokes {
    invariant identical(decoder.pipeline.letters, letters) and text.bytes == decoder.printed()
    invariant decoder.signals().count(signal => signal.is_mark)
      == strokes[..at].count(done => done is :down(_))
    invariant if decoder.latest is :mark { at > 0 and strokes[at - 1] is :down(_) }

    match stroke {
      :down(duration) => decoder.key_down(duration, edit text)
      :up(duration) => decoder.key_up(duration, edit text)
    }
  }

  decoder.end_line(edit text)
  spec read = decoder.pipeline.beam.settled
  proof {
    prove read == decoder.pipeline.beam.likeliest()
    transcript.text_has_each_mark_once(letters, kinds_of(read))
    marks_are_read_as_marks(read, decoder.signals())
  }

  Decoded { text, reported: decoder.pipeline.timing.rhythm, read: proof_only(read) }
}

spec fn is_long_silence(estimates: Rhythm, heard: Int) -> Bool {
  length(heard) >= length(estimates.letter_gap)
    and 1000 * length(heard) > 1701 * length(estimates.inner_gap)
}

proof fn marks_are_read_as_marks(read: [Settled], signals: [Signal]) {
  require beam.is_reading_of(read, signals)
  claim transcript.marks_among(kinds_of(read)).size == signals.count(signal => signal.is_mark)

  if not read.is_empty() {
    marks_are_read_as_marks(read[..read.size - 1], signals[..signals.size - 1])
  }
}

// A message starts and ends with a mark, and has no two gaps in a row.
pub spec fn is_message(kinds: [Kind]) -> Bool {
  every at, kind in kinds {
    kind.is_mark or (0 < at < kinds.size - 1 and kinds[at - 1].is_mark)
  }
}

// Sends each signal for its exact length, with this long pause between two marks in a row.
pub fn decode_perfect_sending(
  letters: Alphabet,
  dot: StartingDot,
  message: [Kind],
  pause: Milliseconds,
  letters_to_record: Size = 0,
) -> Text {
  proved require is_message(message) and pause >= 21 * dot
  claim succeeds and result.bytes == utf8(text_of(letters, message))

  var decoder = Decoder(letters, dot, letters_to_record), text = ""
  for at, kind in message {
    invariant identical(decoder.pipeline.letters, letters) and decoder.dot == dot
    invariant text.bytes == decoder.printed() and decoder.is_in_time()
    invariant if at == 0 {
      decoder.latest is :nothing and decoder.likeliest().is_empty()
    } else if message[at - 1].is_mark {
      decoder.latest is :mark and decoder.likeliest() == message[..at]
    } else {
      decoder.latest is :silence(gap)
        and gap == message[at - 1].dots * dot
        and decoder.likeliest() == message[..at - 1]
    }

    proof exact_length_is_perfect(decoder, kind)
    proof if at > 0 { exact_length_is_perfect(decoder, message[at - 1]) }
    if kind.is_mark and at > 0 and message[at - 1].is_mark { decoder.key_up(pause, edit text) }
    match kind {
      :dot => decoder.key_down(dot, edit text)
      :dash => decoder.key_down(3 * dot, edit text)
      :inner_gap => decoder.key_up(dot, edit text)
      :letter_gap => decoder.key_up(3 * dot, edit text)
      :word_gap => decoder.key_up(7 * dot, edit text)
    }
  }

  decoder.end_line(edit text)
  prove decoder.pipeline.beam.settled == decoder.pipeline.beam.likeliest()
  text
}

proof fn exact_length_is_perfect(decoder: Decoder, kind: Kind) {
  claim decoder.perfect_kind(kind.is_mark, kind.dots * decoder.dot) == kind
}
