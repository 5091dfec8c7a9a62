// Writes the report on a sender's timing.
import unicode
import ./alphabet { Alphabet, pattern_of }
import ./level { StartingDot }
import ./rhythm { Kind, Rhythm }
import ./tally { Tally }

const max_rows = 5

// The lines above the table.
pub fn summary(estimates: Rhythm, starting_dot: StartingDot, unknown_patterns: Int) -> Text {
  dot = F64(starting_dot) * level.to_ratio(F64(estimates.dot))
  var text = "\nSpeed: {dot.to_fixed(0)} ms a dot, from {starting_dot} at the start\n"
  text.add("Rhythm in dots: dash {in_dots(estimates, :dash)}, ")
  text.add("inner gap {in_dots(estimates, :inner_gap)}, ")
  text.add("letter gap {in_dots(estimates, :letter_gap)}, ")
  text.add("word gap {in_dots(estimates, :word_gap)}\n")
  if unknown_patterns > 0 {
    text.add("Patterns outside the alphabet: {unknown_patterns}\n")
  }

  text
}

fn in_dots(estimates: Rhythm, kind: Kind) -> Text {
  level.to_ratio(F64(estimates.estimate(kind) - estimates.dot)).to_fixed(1)
}

// The table. The tallies are in the alphabet's order.
pub fn worst_letters(alphabet: Alphabet, tallies: [Tally]) -> Text {
  var mistimed = List<Int>()
  for at, tally in tallies {
    if tally.times_sent > 0 and percent(tally.mean_error()) > 0 { mistimed.push(at) }
  }

  if mistimed.is_empty() { return "No letter was mistimed.\n" }
  mistimed.sort_by(at => -tallies[at].mean_error())

  var rows: List<List<Text>> = [["Worst timed", "Code", "Sent", "Off by", "Main fault"]]
  for at in mistimed.first_items(max_rows) {
    letter = alphabet.letters[at]
    tally = tallies[at]
    rows.push([
      "{letter.symbol}",
      pattern_of(letter.node),
      "{tally.times_sent}",
      "{percent(tally.mean_error())}%",
      main_fault(tally),
    ])
  }

  unicode.format_table(rows, [:left, :left, :right, :right])
}

// Names the kind of signal that adds most to the letter's error, and which way it leans if it does.
fn main_fault(tally: Tally) -> Text {
  kind = Kind.all.max_by(each_kind => tally.by_kind[Int(each_kind)].absolute)
    else panic("there are five kinds")
  errors = tally.by_kind[Int(kind)]
  lean = percent(F64(errors.signed) / F64(errors.count))
  if lean == 0 or 2 * errors.signed.abs() < errors.absolute { return "{signal_name(kind)} uneven" }
  "{signal_name(kind)} {lean.abs()}% {if lean > 0 { "long" } else { "short" }}"
}

table signal_name(kind: Kind) -> Str {
  :dot                     => "dots"
  :dash                    => "dashes"
  :inner_gap               => "inner gaps"
  :letter_gap or :word_gap => "gap after it"
}

// Returns how much longer a duration is than one that's this far below it.
fn percent(distance: F64) -> Int {
  (100.0 * (level.to_ratio(distance) - 1.0)).round().to_int()
    else panic("no two levels are so far apart")
}
