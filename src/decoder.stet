// Takes key-downs and key-ups one at a time, and adds to the text as letters are settled.
import ./alphabet { Alphabet }
import ./beam { Beam, finished_letters }
import ./level { Milliseconds, StartingDot }
import ./report { Report }
import ./rhythm { Rhythm }
import ./speller { Speller }

// What was heard last. A key-up may come in pieces, so it's only a gap once a key-down ends it.
type Latest =
  | nothing  // since the start, or since a long pause
  | mark
  | silence(Milliseconds)

pub type Decoder {
  letters: Alphabet,
  dot: StartingDot,
  beam: Beam,
  speller: Speller,
  timing: Report,
  latest: Latest = :nothing,
}
  // Fewer than 32 signals can still be revised, and they finish at most 3 letters.
  claim @beam.held().size < 32 and finished_letters(@beam.held()) <= 3
  claim @speller.fits(@letters)

pub data MissingKeyUp {}

pub fn Decoder.new(take letters: Alphabet, dot: StartingDot) -> Decoder {
  timing = Report(letters)
  Decoder { letters, dot, beam: Beam.new(), speller: Speller.new(), timing }
}

pub fn Decoder.rhythm(self) -> Rhythm { @beam.rhythm(@letters) }

// Covers the letters that have been printed.
pub fn Decoder.report(self) -> Text { @timing.write(@letters, @dot) }

pub fn Decoder.key_down(edit self, duration: Milliseconds, edit text: Text) {
  claim text.starts_with(old text)

  match @latest {
    :nothing => {}
    :mark => fail MissingKeyUp {}
    :silence(gap) => @hear(false, gap, edit text)
  }

  @hear(true, duration, edit text)
  @latest = :mark
}

pub fn Decoder.key_up(edit self, duration: Milliseconds, edit text: Text) {
  claim text.starts_with(old text)

  // No key-up changes an estimate by itself, and a long pause is never heard as a gap later.
  claim @rhythm() == (old self).rhythm()
  claim if @latest is :silence(total) { total >= duration and not @is_pause(total) }
  claim @latest is not :mark

  total = match @latest {
    :nothing => return
    :mark => duration
    :silence(so_far) => so_far + duration
  }

  if Milliseconds.of(total) is some(silence) and not @is_pause(silence) {
    @latest = :silence(silence)
  } else {
    @end_line(edit text)
  }
}

fn Decoder.is_pause(self, silence: Milliseconds) -> Bool {
  @rhythm().is_pause(level.measure(silence, @dot))
}

// Settles all that's held back, for a long pause or the end of the input.
pub fn Decoder.end_line(edit self, edit text: Text) {
  claim text.starts_with(old text)
  claim @rhythm() == (old self).rhythm() and @latest is :nothing

  if @latest is :nothing { return }
  @beam.stop(@letters)
  while @beam.pending > 0 {
    settle(edit @beam, edit @speller, edit @timing, @letters, edit text)
  }

  @timing.end_letter(@speller.letter(@letters))
  @speller.end_line(@letters, edit text)
  @latest = :nothing
}

fn Decoder.hear(edit self, is_mark: Bool, duration: Milliseconds, edit text: Text) {
  claim text.starts_with(old text)

  @beam.hear(@letters, is_mark, level.measure(duration, @dot))
  while @beam.is_overdue() {
    settle(edit @beam, edit @speller, edit @timing, @letters, edit text)
  }
}

// Moves the oldest signal out of the beam, and into the text and the report.
fn settle(
  edit beam: Beam,
  edit speller: Speller,
  edit timing: Report,
  letters: Alphabet,
  edit text: Text,
) {
  proved require speller.fits(letters)
  claim speller.fits(letters) and text.starts_with(old text)

  signal = beam.settle()
  timing.add(signal)
  if signal.move.kind is :letter_gap | :word_gap { timing.end_letter(speller.letter(letters)) }
  speller.add(letters, signal.move.kind, edit text)
}
