// Carries measured signals through the beam, and into the text and the logbook.
import ./alphabet { Alphabet, utf8 }
import ./beam { Beam, perfect_kind }
import ./level { Level }
import ./logbook { Logbook }
import ./restarter { Restarter }
import ./rhythm { Kind, Rhythm }
import ./settled { Signal, estimates_after, kinds_of, survey_of }
import ./speller { Speller }
import ./transcript { Draft, draft_of, ends_with_mark, text_of }

pub type Pipeline {
  pub readonly alphabet: Alphabet,
  pub readonly beam: Beam,
  restarter: Restarter = Restarter.new(),
  speller: Speller,
  pub readonly logbook: Logbook,
  pub readonly is_line_ended: ProofOnly<Bool> = proof_only(true),
}
  // The text spells the settled signals, and the logbook has the estimates that they teach.
  claim @speller.fits(@alphabet)
  claim @speller.draft
    == if @is_line_blank() {
      Draft { finished: text_of(@alphabet, @kinds()) }
    } else {
      draft_of(@alphabet, @kinds())
    }
  claim @logbook.estimates == estimates_after(@beam.settled)
  claim @restarter.survey == survey_of(@beam.signals)

  // The end of a line holds nothing back.
  claim if @is_line_ended {
    @beam.pending == 0 and @printed() == utf8(text_of(@alphabet, @kinds()))
  }

  // A line starts and ends with a mark, and has a gap between any two.
  claim if @is_line_ended {
    @beam.signals.is_empty() or @is_after_mark()
  } else {
    not @beam.signals.is_empty()
  }
  claim every at in @beam.settled.size + 1..@beam.signals.size {
    not (@beam.signals[at - 1].is_mark and @beam.signals[at].is_mark)
  }

pub spec fn Pipeline.kinds(self) -> [Kind] { kinds_of(@beam.settled) }

// All that's been added to the text so far.
pub spec fn Pipeline.printed(self) -> [u8] { @speller.printed() }

pub spec fn Pipeline.is_after_mark(self) -> Bool {
  @beam.signals.last() is some(signal) and signal.is_mark
}

// Whether a line has ended, and nothing of the next is settled.
spec fn Pipeline.is_line_blank(self) -> Bool {
  @is_line_ended
    or (ends_with_mark(@kinds())
      and @beam.signals.get(@beam.settled.size) is some(next)
      and next.is_mark)
}

pub fn Pipeline.new(take alphabet: Alphabet, letters_to_record: Size) -> Pipeline {
  claim result.is_line_ended and result.beam.signals.is_empty() and result.printed().is_empty()

  logbook = Logbook(alphabet, letters_to_record)
  Pipeline { alphabet, beam: Beam.new(), speller: Speller.new(), logbook }
}

pub fn Pipeline.rhythm(self) -> Rhythm { @beam.rhythm(@alphabet) }

pub fn Pipeline.hear(edit self, is_mark: Bool, heard: Level, edit text: Text) {
  proved require is_mark == (@is_line_ended or not @is_after_mark())
  claim text.starts_with(old text)
  claim @printed() == (old self).printed() + text.bytes[old text.size..]
  claim @beam.signals == old @beam.signals + [Signal { is_mark, heard }]
  claim not @is_line_ended and not @beam.is_overdue()
  claim if (old @beam).is_in_time() and perfect_kind(is_mark, heard) is some(kind) {
    @beam.is_in_time() and kinds_of(@beam.likeliest()) == kinds_of((old @beam).likeliest()) + [kind]
  }

  @beam.hear(@alphabet, is_mark, heard)
  @restarter.hear(is_mark, heard)
  @is_line_ended = proof_only(false)
  if @restarter.survey.is_due() and @restarter.check(@rhythm()) is some(hand) {
    @beam.restart(hand)
  }

  while @beam.is_overdue() { @settle(edit text) }
}

// Settles all that's held back.
pub fn Pipeline.end_line(edit self, edit text: Text) {
  proved require not @is_line_ended and @is_after_mark()
  claim text.starts_with(old text)
  claim @printed() == (old self).printed() + text.bytes[old text.size..]
  claim @rhythm() == (old self).rhythm() and @beam.signals == old @beam.signals and @is_line_ended
  claim if (old @beam).is_in_time() {
    @beam.is_in_time() and @beam.likeliest() == (old @beam).likeliest()
  }

  @beam.stop(@alphabet)
  spec read = @beam.likeliest()
  while @beam.pending > 0 {
    invariant text.starts_with(old text)
    invariant @printed() == (old self).printed() + text.bytes[old text.size..]
    invariant if (old @beam).is_in_time() { @beam.is_in_time() }
    invariant @beam.likeliest() == read and @beam.signals == old @beam.signals

    @settle(edit text)
  }

  @logbook.end_letter(@speller.letter(@alphabet))
  @speller.end_line(@alphabet, edit text)
  @is_line_ended = proof_only(true)
}

// Moves the oldest signal out of the beam, and into the text and the logbook.
fn Pipeline.settle(edit self, edit text: Text) {
  claim text.starts_with(old text)
  claim @printed() == (old self).printed() + text.bytes[old text.size..]
  claim @beam.likeliest() == (old @beam).likeliest() and @beam.signals == old @beam.signals
  claim @beam.is_in_time() == (old @beam).is_in_time()

  signal = @beam.settle()
  @logbook.add(signal)
  if signal.move.kind is :letter_gap | :word_gap { @logbook.end_letter(@speller.letter(@alphabet)) }
  @speller.add(@alphabet, signal.move.kind, edit text)
}
