// Takes key-downs and key-ups one at a time, and adds to the text as letters are settled.
import ./alphabet { Alphabet }
import ./beam
import ./level { Milliseconds, StartingDot, length }
import ./grading { Grading }
import ./pipeline { Pipeline }
import ./practice { Meant }
import ./report { summary, worst_letters }
import ./rhythm { Kind, Rhythm }
import ./settled { Signal, finished_letters, kinds_of }
import ./tally { Tally }

// What was heard last. A key-up may come in pieces, so it's only a gap once a key-down ends it.
pub type Latest =
  | nothing  // since the start, or since a long pause
  | mark
  | silence(Milliseconds)
  | gap  // a silence that's been ended, by a key-down whose length is still to come

pub type Decoder {
  pub readonly dot: StartingDot,
  pub readonly pipeline: Pipeline,
  pub readonly latest: Latest = :nothing,
}
  // Fewer than 32 signals can still be revised, and they finish at most 3 letters.
  claim @pipeline.beam.held().size < 32 and finished_letters(@pipeline.beam.held()) <= 3
  claim @pipeline.is_line_ended == (@latest is :nothing)
  claim @latest is :nothing or @pipeline.is_after_mark() == (@latest is not :gap)

pub spec fn Decoder.printed(self) -> [u8] { @pipeline.printed() }
pub spec fn Decoder.signals(self) -> [Signal] { @pipeline.beam.signals }
pub spec fn Decoder.marks(self) -> Int { @signals().count(signal => signal.is_mark) }
pub spec fn Decoder.likeliest(self) -> [Kind] { kinds_of(@pipeline.beam.likeliest()) }
pub spec fn Decoder.is_in_time(self) -> Bool { @pipeline.beam.is_in_time() }

pub spec fn Decoder.perfect_kind(self, is_mark: Bool, duration: Milliseconds) -> Kind? {
  opaque
  beam.perfect_kind(is_mark, level.measure(duration, @dot))
}

pub proof fn exact_length_is_perfect(decoder: Decoder, kind: Kind) {
  claim decoder.perfect_kind(kind.is_mark, kind.dots * decoder.dot) == kind
}

// The signals that a key-down adds: the key-up before it, if that's still open, and itself.
spec fn Decoder.new_signals(self, duration: Milliseconds) -> [Signal] {
  mark = Signal { is_mark: true, heard: level.measure(duration, @dot) }
  if @latest is :silence(gap) {
    [Signal { is_mark: false, heard: level.measure(gap, @dot) }, mark]
  } else {
    [mark]
  }
}

pub fn Decoder.new(
  take alphabet: Alphabet,
  dot: StartingDot,
  letters_to_record: Size = 0,
) -> Decoder {
  Decoder { dot, pipeline: Pipeline(alphabet, letters_to_record) }
}

pub fn Decoder.rhythm(self) -> Rhythm { @pipeline.rhythm() }

// Covers the letters that have been printed, and is empty if there are none.
pub fn Decoder.report(self) -> Text {
  totals = @pipeline.logbook.totals
  if totals.is_empty() { "" } else { @report_on(totals.by_letter()) }
}

// Grades the letters that were recorded. The decoder only meets the practice text here, when it has
// done its reading.
pub fn Decoder.graded_report(self, text: [Meant]) -> Text {
  if @pipeline.logbook.totals.is_empty() { return "" }
  grades = Grading(@pipeline.alphabet, text, @pipeline.logbook.recording)
  @report_on(grades.by_letter()) + grades.write()
}

fn Decoder.report_on(self, tallies: [Tally]) -> Text {
  summary(@pipeline.logbook.estimates, @dot, @pipeline.logbook.totals.unknown_patterns)
    + worst_letters(@pipeline.alphabet, tallies)
}

// Ends the silence before a key-down, so that the text needn't wait for that key-down's length.
// This is optional, and only `key_down` may follow it.
pub fn Decoder.begin_key_down(edit self, edit text: Text) {
  claim text.starts_with(old text)
  claim @printed() == (old self).printed() + text.bytes[old text.size..]
  claim if old @latest is :silence(silence) {
    @latest is :gap
      and @signals()
        == (old self).signals() + [Signal { is_mark: false, heard: level.measure(silence, @dot) }]
  } else {
    identical(self, old self)
  }

  claim if (old self).is_in_time()
      and old @latest is :silence(silence)
      and @perfect_kind(false, silence) is some(kind) {
    @is_in_time() and @likeliest() == (old self).likeliest() + [kind]
  }

  :silence(gap) = @latest else return
  @pipeline.hear(false, level.measure(gap, @dot), edit text)
  @latest = :gap
}

pub fn Decoder.key_down(edit self, duration: Milliseconds, edit text: Text) {
  proved require @latest is not :mark
  claim text.starts_with(old text)
  claim @printed() == (old self).printed() + text.bytes[old text.size..]
  claim @signals() == (old self).signals() + (old self).new_signals(duration) and @latest is :mark

  // Perfectly timed signals are taken for what they are.
  claim if (old self).is_in_time() and @perfect_kind(true, duration) is some(mark) {
    if old @latest is :nothing | :gap {
      @is_in_time() and @likeliest() == (old self).likeliest() + [mark]
    } else if old @latest is :silence(silence) and @perfect_kind(false, silence) is some(gap) {
      @is_in_time() and @likeliest() == (old self).likeliest() + [gap, mark]
    }
  }

  @begin_key_down(edit text)
  @pipeline.hear(true, level.measure(duration, @dot), edit text)
  @latest = :mark
}

pub fn Decoder.key_up(edit self, duration: Milliseconds, edit text: Text) {
  proved require @latest is not :gap
  claim text.starts_with(old text)
  claim @printed() == (old self).printed() + text.bytes[old text.size..]

  // No key-up changes an estimate by itself, and a long pause is never heard as a gap later.
  claim @rhythm() == (old self).rhythm()
  claim if @latest is :silence(total) { total >= duration and not @is_pause(total) }
  claim @latest is not :mark and @signals() == (old self).signals()
  claim if (old self).is_in_time() { @is_in_time() and @likeliest() == (old self).likeliest() }
  claim if old @latest is :mark {
    @latest == if (old self).is_pause(duration) { Latest.nothing } else { Latest.silence(duration) }
  }

  // Key-ups add up, and the line ends once they reach three word gaps, to 0.2% and a millisecond.
  spec silent_ms = duration + if old @latest is :silence(earlier) { earlier } else { 0 }
  spec word_gap = old @dot * length((old self).rhythm().word_gap)
  claim if @latest is :silence(total) {
    total == silent_ms and 1000 * (silent_ms - 1) * length(0) < 3005 * word_gap
  }

  claim if @latest is :nothing and old @latest is not :nothing {
    1000 * silent_ms * length(0) > 2995 * word_gap or silent_ms > level.max_milliseconds
  }

  if @latest is :nothing { return }
  total = duration + if @latest is :silence(so_far) { so_far } else { 0 }
  if Milliseconds.of(total) is some(silence) and not @is_pause(silence) {
    @latest = :silence(silence)
  } else {
    @end_line(edit text)
  }
}

fn Decoder.is_pause(self, silence: Milliseconds) -> Bool {
  spec word_gap = @dot * length(@rhythm().word_gap)
  claim if result { 1000 * silence * length(0) > 2995 * word_gap }
  claim if not result { 1000 * (silence - 1) * length(0) < 3005 * word_gap }
  claim if @is_in_time() and silence >= 21 * @dot { result }
  claim if @is_in_time() and silence <= 7 * @dot { not result }

  // 21 dots have an exact level, which is at the limit.
  proof if silence >= 21 * @dot { level.longer_is_never_lower(21 * @dot, silence, @dot) }

  // So do 7 dots, well below it.
  proof if silence <= 7 * @dot { level.longer_is_never_lower(silence, 7 * @dot, @dot) }
  @rhythm().is_pause(level.measure(silence, @dot))
}

// Settles all that's held back, for a long pause or the end of the input.
pub fn Decoder.end_line(edit self, edit text: Text) {
  proved require @latest is not :gap
  claim text.starts_with(old text)
  claim @printed() == (old self).printed() + text.bytes[old text.size..]
  claim @rhythm() == (old self).rhythm() and @latest is :nothing
  claim @signals() == (old self).signals()
  claim if (old self).is_in_time() { @is_in_time() and @likeliest() == (old self).likeliest() }

  if @latest is :nothing { return }
  @pipeline.end_line(edit text)
  @latest = :nothing
}
