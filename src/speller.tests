// Spells dots and dashes, with a space for a letter gap and a slash for a word gap.
fn spell(signals: Str) -> Text {
  alphabet = alphabet.parse(".- A\n.-.. L\n.. é")
  var speller = Speller.new(), text = ""
  for signal in signals.bytes {
    kind: Kind = match signal {
      '.' => :dot
      '-' => :dash
      ' ' => :letter_gap
      '/' => :word_gap
      else => :inner_gap
    }

    speller.add(alphabet, kind, edit text)
  }

  speller.end_line(alphabet, edit text)
  text
}

test spell {
  ".,- .-../.." => "AL é\n"
  ".-. .-"      => "[.-.]A\n"  // This is on the way to a letter, but stops short.
  ".-..- .-"    => "[.-..-]A\n"
  "-/--"        => "[-] [--]\n"
}

test "a very long pattern is shown whole" {
  marks = ".--".repeat(1000)
  expect spell(marks) == "[{marks}]\n"
}
