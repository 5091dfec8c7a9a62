// Takes key-downs and key-ups one at a time, and adds to the text as letters are settled.
import ./alphabet { Alphabet }
import ./beam { finished_letters }
import ./level { Milliseconds, StartingDot }
import ./pipeline { Pipeline }
import ./rhythm { Rhythm }

// What was heard last. A key-up may come in pieces, so it's only a gap once a key-down ends it.
type Latest =
  | nothing  // since the start, or since a long pause
  | mark
  | silence(Milliseconds)

pub type Decoder { dot: StartingDot, pipeline: Pipeline, latest: Latest = :nothing }
  // Fewer than 32 signals can still be revised, and they finish at most 3 letters.
  claim @pipeline.beam.held().size < 32 and finished_letters(@pipeline.beam.held()) <= 3

pub data MissingKeyUp {}

pub fn Decoder.new(take letters: Alphabet, dot: StartingDot) -> Decoder {
  Decoder { dot, pipeline: Pipeline(letters) }
}

pub fn Decoder.rhythm(self) -> Rhythm { @pipeline.rhythm() }

// Covers the letters that have been printed.
pub fn Decoder.report(self) -> Text { @pipeline.timing.write(@pipeline.letters, @dot) }

pub fn Decoder.key_down(edit self, duration: Milliseconds, edit text: Text) {
  claim text.starts_with(old text)

  match @latest {
    :nothing => {}
    :mark => fail MissingKeyUp {}
    :silence(gap) => @pipeline.hear(false, level.measure(gap, @dot), edit text)
  }

  @pipeline.hear(true, level.measure(duration, @dot), edit text)
  @latest = :mark
}

pub fn Decoder.key_up(edit self, duration: Milliseconds, edit text: Text) {
  claim text.starts_with(old text)

  // No key-up changes an estimate by itself, and a long pause is never heard as a gap later.
  claim @rhythm() == (old self).rhythm()
  claim if @latest is :silence(total) { total >= duration and not @is_pause(total) }
  claim @latest is not :mark

  total = match @latest {
    :nothing => return
    :mark => duration
    :silence(so_far) => so_far + duration
  }

  if Milliseconds.of(total) is some(silence) and not @is_pause(silence) {
    @latest = :silence(silence)
  } else {
    @end_line(edit text)
  }
}

fn Decoder.is_pause(self, silence: Milliseconds) -> Bool {
  @rhythm().is_pause(level.measure(silence, @dot))
}

// Settles all that's held back, for a long pause or the end of the input.
pub fn Decoder.end_line(edit self, edit text: Text) {
  claim text.starts_with(old text)
  claim @rhythm() == (old self).rhythm() and @latest is :nothing

  if @latest is :nothing { return }
  @pipeline.end_line(edit text)
  @latest = :nothing
}
