// Tallies how well each letter is timed, and writes the report.
//
// A signal is judged against the sender's own rhythm at that moment, so a drifting speed or a
// personal style isn't blamed on any letter. A letter answers for its marks, the gaps inside it,
// and the gap after it unless that ends a word.
//
// A new speed that the next letter or pattern undoes was a fault of the letter that had it, so all
// of that letter is judged against the rhythm from just before it.
import unicode
import ./alphabet { Alphabet }
import ./level { StartingDot }
import ./rhythm { Kind, Rhythm }
import ./settled { Settled }

const max_rows = 5

// Sums over some signals of one kind. Errors are distances between levels.
type Errors { count: Int = 0, signed: Int = 0, absolute: Int = 0 }

type Tally { times_sent: Int = 0, by_kind: [Errors; 5] = [Errors {}; 5] }

// A new speed that began at a letter's first key-down. Only the next letter shows whether it lasts.
type NewSpeed {
  direction: Int,  // 1 for slower, and -1 for faster
  before: Rhythm,
  if_undone: Tally = Tally {},  // what judging against `before` would add to the letter's tally
  letter: Size? = none,         // its position, once it has ended
}

pub type Report {
  pub readonly rhythm: Rhythm,  // follows the settled signals, and so trails the beam's
  current: Tally,               // for the letter that's being spelled
  by_letter: List<Tally>,       // in the alphabet's order
  new_speed: NewSpeed? = none,  // for the latest letter or pattern
  unknown_patterns: Int = 0,
}

pub fn Report.new(letters: Alphabet) -> Report {
  Report {
    rhythm: rhythm.perfect,
    current: Tally {},
    by_letter: List.filled(letters.letters.size, Tally {}),
  }
}

// It runs for every signal, and with its other caller in marks.stet it would stay a call.
pub inline fn Report.add(edit self, signal: Settled) {
  if @current.is_empty() { @start_letter(signal) }
  kind = signal.move.kind
  if kind is not :word_gap {
    error = if signal.move.is_jump { 0 } else { @rhythm.error(kind, signal.heard) }
    @current.by_kind[Int(kind)].add(Errors.of(error))
    if edit @new_speed is some(speed) {
      speed.if_undone.by_kind[Int(kind)].revise(error, speed.before.error(kind, signal.heard))
    }
  }

  @follow(signal)
}

// Learns from a signal without counting it for any letter.
pub inline fn Report.follow(edit self, signal: Settled) { @rhythm = signal.teach(@rhythm) }

// Blames the letter before, if this first key-down undoes its speed.
fn Report.start_letter(edit self, first: Settled) {
  direction = if first.move.is_jump {
    @rhythm.error(first.move.kind, first.heard).sign()
  } else {
    0
  }

  if @new_speed is some(speed) and speed.direction == -direction and speed.letter is some(at) {
    @by_letter[at].add_errors(speed.if_undone)
  }

  @new_speed = if direction == 0 { none } else { NewSpeed { direction, before: @rhythm } }
}

// Credits the latest signals to the letter at this position, or to no letter.
pub fn Report.end_letter(edit self, position: Size?) {
  finished = replace(edit @current, Tally {})
  if position is some(at) {
    edit tally = @by_letter[at]
    tally.times_sent += 1
    tally.add_errors(finished)
    if edit @new_speed is some(speed) { speed.letter = at }
  } else {
    @unknown_patterns += 1
  }
}

// Credits a letter that was read as something else, with the kinds that its signals should have
// been and their errors as those kinds.
pub fn Report.add_misread(edit self, position: Size, errors: [(Kind, Int)]) {
  edit tally = @by_letter[position]
  tally.times_sent += 1
  for (kind, error) in errors { tally.by_kind[Int(kind)].add(Errors.of(error)) }
}

fn Tally.is_empty(self) -> Bool { @by_kind.all(errors => errors.count == 0) }

fn Tally.add_errors(edit self, other: Tally) {
  for kind, errors in other.by_kind { @by_kind[kind].add(errors) }
}

fn Errors.of(error: Int) -> Errors { Errors { count: 1, signed: error, absolute: error.abs() } }

fn Errors.add(edit self, other: Errors) {
  @count += other.count
  @signed += other.signed
  @absolute += other.absolute
}

// Changes one signal's error.
fn Errors.revise(edit self, from: Int, to: Int) {
  @signed += to - from
  @absolute += to.abs() - from.abs()
}

pub fn Report.is_empty(self) -> Bool {
  @unknown_patterns == 0 and @by_letter.all(tally => tally.times_sent == 0)
}

// Returns nothing if nothing was sent.
pub fn Report.write(self, letters: Alphabet, starting_dot: StartingDot) -> Text {
  if @is_empty() { "" } else { @summary(starting_dot) + @worst_letters(letters) }
}

// The lines above the table.
pub fn Report.summary(self, starting_dot: StartingDot) -> Text {
  dot = F64(starting_dot) * level.to_ratio(F64(@rhythm.dot))
  var text = "\nSpeed: {dot.to_fixed(0)} ms a dot, from {starting_dot} at the start\n"
  text.add("Rhythm in dots: dash {@in_dots(:dash)}, inner gap {@in_dots(:inner_gap)}, ")
  text.add("letter gap {@in_dots(:letter_gap)}, word gap {@in_dots(:word_gap)}\n")
  if @unknown_patterns > 0 {
    text.add("Patterns outside the alphabet: {@unknown_patterns}\n")
  }

  text
}

fn Report.in_dots(self, kind: Kind) -> Text {
  level.to_ratio(F64(@rhythm.estimate(kind) - @rhythm.dot)).to_fixed(1)
}

pub fn Report.worst_letters(self, letters: Alphabet) -> Text {
  var mistimed = List<Int>()
  for at, tally in @by_letter {
    if tally.times_sent > 0 and percent(tally.mean_error()) > 0 { mistimed.push(at) }
  }

  if mistimed.is_empty() { return "No letter was mistimed.\n" }
  mistimed.sort_by(at => -@by_letter[at].mean_error())

  var rows: List<List<Text>> = [["Worst timed", "Code", "Sent", "Off by", "Main fault"]]
  for at in mistimed.first_items(max_rows) {
    letter = letters.letters[at]
    tally = @by_letter[at]
    rows.push([
      "{letter.symbol}",
      alphabet.pattern(letter.node),
      "{tally.times_sent}",
      "{percent(tally.mean_error())}%",
      tally.main_fault(),
    ])
  }

  unicode.format_table(rows, [:left, :left, :right, :right])
}

fn Tally.mean_error(self) -> F64 {
  F64(@by_kind.sum(errors => errors.absolute)) / F64(@by_kind.sum(errors => errors.count))
}

// Names the kind of signal that adds most to the letter's error, and which way it leans if it does.
fn Tally.main_fault(self) -> Text {
  kind = Kind.all.max_by(each_kind => @by_kind[Int(each_kind)].absolute)
    else panic("there are five kinds")
  errors = @by_kind[Int(kind)]
  lean = percent(F64(errors.signed) / F64(errors.count))
  if lean == 0 or 2 * errors.signed.abs() < errors.absolute { return "{signal_name(kind)} uneven" }
  "{signal_name(kind)} {lean.abs()}% {if lean > 0 { "long" } else { "short" }}"
}

table signal_name(kind: Kind) -> Str {
  :dot                     => "dots"
  :dash                    => "dashes"
  :inner_gap               => "inner gaps"
  :letter_gap or :word_gap => "gap after it"
}

// Returns how much longer a duration is than one that's this far below it.
fn percent(distance: F64) -> Int {
  (100.0 * (level.to_ratio(distance) - 1.0)).round().to_int()
    else panic("no two levels are so far apart")
}
