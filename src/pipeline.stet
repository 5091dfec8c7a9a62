// Carries measured signals through the beam, and into the text and the report.
import ./alphabet { Alphabet }
import ./beam { Beam }
import ./level { Level }
import ./report { Report }
import ./rhythm { Rhythm }
import ./speller { Speller }

pub type Pipeline {
  pub readonly letters: Alphabet,
  pub readonly beam: Beam,
  speller: Speller,
  pub readonly timing: Report,
}
  claim @speller.fits(@letters)

pub fn Pipeline.new(take letters: Alphabet) -> Pipeline {
  timing = Report(letters)
  Pipeline { letters, beam: Beam.new(), speller: Speller.new(), timing }
}

pub fn Pipeline.rhythm(self) -> Rhythm { @beam.rhythm(@letters) }

pub fn Pipeline.hear(edit self, is_mark: Bool, heard: Level, edit text: Text) {
  claim text.starts_with(old text)
  claim not @beam.is_overdue()

  @beam.hear(@letters, is_mark, heard)
  while @beam.is_overdue() { @settle(edit text) }
}

// Settles all that's held back.
pub fn Pipeline.end_line(edit self, edit text: Text) {
  claim text.starts_with(old text)
  claim @rhythm() == (old self).rhythm() and @beam.pending == 0

  @beam.stop(@letters)
  spec read = @beam.likeliest()
  while @beam.pending > 0 {
    invariant @beam.likeliest() == read

    @settle(edit text)
  }

  @timing.end_letter(@speller.letter(@letters))
  @speller.end_line(@letters, edit text)
}

// Moves the oldest signal out of the beam, and into the text and the report.
fn Pipeline.settle(edit self, edit text: Text) {
  claim text.starts_with(old text)
  claim @beam.likeliest() == (old @beam).likeliest()

  signal = @beam.settle()
  @timing.add(signal)
  if signal.move.kind is :letter_gap | :word_gap { @timing.end_letter(@speller.letter(@letters)) }
  @speller.add(@letters, signal.move.kind, edit text)
}
