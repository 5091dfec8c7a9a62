// Grades the letters that were read against the practice text.
import ./alphabet { Alphabet }
import ./lineup { Stretch }
import ./practice { Meant }
import ./recording { Recording, Sent }
import ./rhythm { Kind }
import ./tally { Tally }

// Only this many of the letters that are read are graded.
pub const max_graded_letters = 4000

const max_slip_lines = 10

pub type Grading {
  alphabet: read Alphabet,
  text: [Meant],
  recording: read Recording,
  stretches: List<Stretch>,
}

// The two sides of a stretch.
type Sides { meant: [Meant], sent: [Sent] }

type Fault = left_out | extra | wrong_gaps | wrong_lengths | wrong_taps

// A slip as it's shown.
type Slip { meant: Text, read: Text, fault: Fault }

pub fn Grading.new(alphabet: Alphabet, text: [Meant], recording: Recording) -> Grading {
  stretches = lineup.line_up(
    text.map(letter => letter.position),
    recording.sent.map(letter => letter.position),
  )

  Grading { alphabet, text, recording, stretches }
}

fn Grading.sides(self, stretch: Stretch) -> Sides {
  Sides {
    meant: @text[stretch.meant.start..stretch.meant.end],
    sent: @recording.sent[stretch.read.start..stretch.read.end],
  }
}

pub fn Grading.write(self) -> Text {
  var text = "\n" + @score() + @spaces() + @commonest_slips()
  if @recording.is_cut_short() { text.add("Only the first {@recording.limit} were marked.\n") }

  text
}

// Returns tallies that blame the letters that were meant, in the alphabet's order.
pub fn Grading.by_letter(self) -> List<Tally> {
  var tallies = List.filled(@alphabet.letters.size, Tally {})
  for stretch in @stretches {
    sides = @sides(stretch)
    if stretch.is_right {
      for at, letter in sides.meant {
        var tally = @recording.tally(stretch.read.start + at)
        if letter.ends_word { tally.leave_out(:letter_gap) }  // That would be a lost space.
        tallies[letter.position].add(tally)
      }
    } else if sides.fault(@alphabet) is :wrong_gaps | :wrong_lengths {
      sides.measure_as_meant(@alphabet, edit tallies)
    }
  }

  tallies
}

// Measures a slip by the estimates from before it. Its sides have to have equally many marks.
fn Sides.measure_as_meant(self, alphabet: Alphabet, edit tallies: List<Tally>) {
  estimates = @sent[0].timing.before
  signals = @sent.flat_map(letter => letter.signals)
  var at = 0
  for letter in @meant {
    edit tally = tallies[letter.position]
    tally.times_sent += 1
    for kind in letter.kinds(alphabet) {
      // A long pause, or the end of the input, leaves no signal where the text has a gap.
      signal = signals.get(at) else continue
      if signal.kind.is_mark != kind.is_mark { continue }
      tally.add_signal(kind, estimates.error(kind, signal.heard))
      at += 1
    }
  }
}

fn Grading.score(self) -> Text {
  reached = lineup.reached(@stretches)
  right = @stretches.filter(stretch => stretch.is_right).sum(stretch => stretch.meant.size())
  rest = if reached < @text.size { ", {@text.size - reached} not reached" } else { "" }
  "Practice: {right} of {reached} letters right{rest}\n"
}

// Only the spaces inside a stretch of right letters are judged.
fn Grading.spaces(self) -> Text {
  var lost = 0, added = 0
  for stretch in @stretches {
    if not stretch.is_right { continue }
    Sides { meant, sent } = @sides(stretch)
    for at in 0..meant.size - 1 {
      if meant[at].ends_word and not sent[at].ends_word() { lost += 1 }
      if sent[at].ends_word() and not meant[at].ends_word { added += 1 }
    }
  }

  if lost == 0 and added == 0 { "" } else { "Spaces: {lost} lost, {added} added\n" }
}

fn Grading.commonest_slips(self) -> Text {
  var counts = Map<Slip, Int>()
  for stretch in @stretches {
    if not stretch.is_right { counts.increment(@sides(stretch).slip(@alphabet)) }
  }

  // The map is in order of first appearance, and the sort is stable.
  commonest = counts.entry_list().sorted_by(entry => -entry.value)
  commonest.first_items(max_slip_lines)
    .map(entry => "{entry.value}x {entry.key.words()}\n")
    .join("")
}

fn Sides.slip(self, alphabet: Alphabet) -> Slip {
  var meant = "", read = ""
  for letter in @meant {
    meant.push_char(alphabet.letters[letter.position].symbol)
    if letter.ends_word { meant.push(' ') }
  }

  for letter in @sent {
    if letter.position is some(at) {
      read.push_char(alphabet.letters[at].symbol)
    } else {
      read.add("[{letter.pattern()}]")
    }

    if letter.ends_word() { read.push(' ') }
  }

  Slip { meant: meant.trim_end(), read: read.trim_end(), fault: @fault(alphabet) }
}

fn Sides.fault(self, alphabet: Alphabet) -> Fault {
  if @sent.is_empty() { return :left_out }
  if @meant.is_empty() { return :extra }

  wanted = @meant.map(letter => letter.pattern(alphabet)).join("")
  tapped = @sent.map(letter => letter.pattern()).join("")
  if wanted == tapped { return :wrong_gaps }
  if wanted.size == tapped.size { :wrong_lengths } else { :wrong_taps }
}

fn Slip.words(self) -> Text {
  match @fault {
    :left_out => "{@meant} left out"
    :extra => "{@read} extra"
    :wrong_gaps => "{@meant} read as {@read} (wrong gaps)"
    :wrong_lengths => "{@meant} read as {@read} (wrong lengths)"
    :wrong_taps => "{@meant} read as {@read} (wrong taps)"
  }
}
