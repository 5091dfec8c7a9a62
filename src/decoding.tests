// Runs the decoder for the tests. Key-ups are negative, and an alphabet is given as its file.
import ./alphabet { Alphabet }
import ./decoder { Decoder }
import ./level { StartingDot }
import ./sender { built_in }

pub fn alphabet_of(file: [u8]) -> Alphabet { alphabet.parse(file.utf8_lossy()) }

pub fn feed(edit decoder: Decoder, durations: [Int], edit text: Text) {
  for duration in durations {
    if duration > 0 {
      decoder.key_down(duration, edit text)
    } else {
      decoder.key_up(-duration, edit text)
    }
  }
}

pub data Run { text: Text, decoder: Decoder }

// Feeds a whole sending to a new decoder, and ends it.
pub fn run_decoder(
  durations: [Int],
  file: [u8] = built_in,
  dot: StartingDot = 100,
  letters_to_record: Size = 0,
) -> Run {
  var decoder = Decoder(alphabet_of(file), dot, letters_to_record), text = ""
  feed(edit decoder, durations, edit text)
  decoder.end_line(edit text)
  Run { text, decoder }
}

// Returns the text, without the line feed that has to end it.
pub fn decode(durations: [Int], file: [u8] = built_in, dot: StartingDot = 100) -> Text {
  run_decoder(durations, file, dot).text.strip_suffix("\n") else panic("the last line isn't ended")
}

pub fn report_on(durations: [Int]) -> Text { run_decoder(durations).decoder.report() }

// Returns the rows of a report's table, with single spaces between the columns.
pub fn rows(report: Str) -> List<Text> {
  (above_practice, _) = report.cut_text("\nPractice: ")
  (_, table_text) = above_practice.cut_text("Main fault\n")
  (table_text else "").lines().map(line => line.words().list().join(" "))
}
