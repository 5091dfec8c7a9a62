import ./alphabet
import ./decoder { Decoder }
import ./decoding { feed, run_decoder }
import ./sender { flailing }

type Limit = Int where 0 <= it <= 60

test "the first letters are recorded as they're printed, and that changes nothing" (
  seed: u32,
  limit: Limit,
) {
  alphabet = alphabet.built_in()
  var plain = Decoder(alphabet, 100), plain_text = ""
  var decoder = Decoder(alphabet, 100, limit), text = ""
  for duration in flailing(seed, 100) {
    feed(edit plain, [duration], edit plain_text)
    feed(edit decoder, [duration], edit text)
    expect text == plain_text
  }

  plain.end_line(edit plain_text)
  decoder.end_line(edit text)
  expect text == plain_text and decoder.report() == plain.report()

  recording = decoder.pipeline.logbook.recording
  var recorded = ""
  for sent in recording.sent {
    recorded.add(
      if sent.position is some(at) { "{alphabet.letters[at].symbol}" } else { "[{sent.pattern()}]" }
    )

    if sent.ends_word() { recorded.push(' ') }
  }

  if recording.is_cut_short() {
    expect recording.sent.size == limit
    expect text.replace("\n", " ").starts_with(recorded) and recorded.size < text.size
  } else {
    expect recorded == text.replace("\n", " ") and recording.sent.size <= limit
  }

  // The last one answers for just what it would with no limit.
  whole = run_decoder(flailing(seed, 100), letters_to_record: 100).decoder
  for at in 0..recording.sent.size {
    expect recording.tally(at) == whole.pipeline.logbook.recording.tally(at)
  }
}
