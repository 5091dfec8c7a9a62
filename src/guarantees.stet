// The rules that are about a whole sending, from its durations to its text. Only tests run these
// functions. They call the decoder as main does, so that a claim can speak of all the calls at
// once.
part of decoder

pub type Stroke = down(Milliseconds) | up(Milliseconds)

// `read` is how each signal was settled.
pub data Decoded { text: Text, reported: Rhythm, read: ProofOnly<List<Settled>> }

pub fn decode_any_sending(letters: Alphabet, dot: StartingDot, strokes: [Stroke]) -> Decoded {
  // The text spells the signals as they were read, and none is read against the rule on clear ones.
  claim if succeeds {
    result.text.bytes == utf8(text_of(letters, kinds_of(result.read)))
  }

  claim if succeeds { beam.respects_clear_signals(result.read) }

  // Reading the text back gives one dot or dash for each key-down.
  claim if succeeds {
    read_back(letters, text_of(letters, kinds_of(result.read))).size
      == strokes.count(stroke => stroke is :down(_))
  }

  // The report's speed and rhythm come from those signals alone.
  claim if succeeds { result.reported == beam.estimates_after(result.read) }

  // Only two key-downs in a row are refused.
  claim if fails {
    any at in 1..strokes.size { strokes[at - 1] is :down(_) and strokes[at] is :down(_) }
  }

  var decoder = Decoder(letters, dot), text = ""
  for at, stroke in strokes {
    invariant identical(decoder.pipeline.letters, letters) and text.bytes == decoder.printed()
    invariant decoder.signals().count(signal => signal.is_mark)
      == strokes[..at].count(done => done is :down(_))
    invariant if decoder.latest is :mark { at > 0 and strokes[at - 1] is :down(_) }

    match stroke {
      :down(duration) => decoder.key_down(duration, edit text)
      :up(duration) => decoder.key_up(duration, edit text)
    }
  }

  decoder.end_line(edit text)
  spec read = decoder.pipeline.beam.settled
  proof {
    prove read == decoder.pipeline.beam.likeliest()
    transcript.text_has_each_mark_once(letters, kinds_of(read))
    marks_are_read_as_marks(read, decoder.signals())
  }

  Decoded { text, reported: decoder.pipeline.timing.rhythm, read: proof_only(read) }
}

proof fn marks_are_read_as_marks(read: [Settled], signals: [Signal]) {
  require beam.is_reading_of(read, signals)
  claim transcript.marks_among(kinds_of(read)).size == signals.count(signal => signal.is_mark)

  if not read.is_empty() {
    marks_are_read_as_marks(read[..read.size - 1], signals[..signals.size - 1])
  }
}
