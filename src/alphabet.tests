import server/scenarios { CommandResult, run_command, write_file }
import ./main { perfect_report, with_tool }

fn Alphabet.walk(self, code: Str) -> Node {
  var node: Node = root
  for mark in code.bytes { node = @child(node, mark == '-') }
  node
}

fn Alphabet.spell(self, code: Str) -> Char? {
  @find(@walk(code)).map(position => @letters[position].symbol)
}

test "a walk ends at a letter, at a branch or off the tree" {
  alphabet = parse("# a comment\n\n.-. A\n  .\té \r\n-- #")
  expect alphabet.spell(".-.") == 'A' and alphabet.spell(".") == 'é' and alphabet.spell("--") == '#'
  expect alphabet.walk(".-") == 0b101 and alphabet.spell(".-") is none
  expect alphabet.walk("..") == off_tree
  expect alphabet.walk("..--") == off_tree  // No walk finds its way back.
}

test "the longest code is a letter, and one more mark is off the tree" {
  alphabet = parse("------------ Z")
  expect alphabet.spell("------------") == 'Z'
  expect alphabet.walk("-------------") == off_tree
}

test "the tree agrees with a plain list of codes" (numbers: List<u8>, asked: u8) {
  var codes = List<Text>(), file = ""
  for number in numbers + [2] {
    code = pattern_of(Int(number) + 2)
    if codes.has(code) { continue }
    codes.push(code)
    file.add("{code} {Char.of(u32(0x100 + codes.size)) else '?'}\n")
  }

  alphabet = parse(file)
  for code in codes + [pattern_of(Int(asked) + 2)] {
    expect alphabet.find(alphabet.walk(code)) == codes.find(code)
    expect (alphabet.walk(code) != off_tree) == codes.any(other => other.starts_with(code))
  }
}

test pattern_of {
  root     => ""
  0b10     => "."
  0b1_0110 => ".--."
}

test "a mistake is reported with its line" {
  expect parse(". A\nB -") fails :line(2, :bad_line)
  expect parse(each(".", ". AB", ". A B", ".x A")) fails :line(1, :bad_line)
  expect parse("............. A") fails :line(1, :code_too_long)
  expect parse(each(". [", ". ]", ". \u{1b}")) fails :line(1, :bad_symbol)
  expect parse(". A\n\n. B") fails :line(3, :repeated_code)
  expect parse(". A\n- A") fails :line(2, :repeated_symbol)
  expect parse("# nothing\n") fails :no_letters
}

test "a repeated code is refused at its line, counting comments" with scenarios {
  with_tool(() => {
    write_file("mine", "# mine\n.- A\n-. N\n.- B\n")
    expect run_command("-a mine", input: "+100\n") == CommandResult {
      exit_code: 2,
      stderr: "handkey: can't use the alphabet: line 4: another letter already has this code\n",
    }
  })
}

// A no-break space, a zero-width space, a soft hyphen and a byte-order mark.
test "a letter that can't be seen is refused" {
  symbol = each("\u{a0}", "\u{200b}", "\u{ad}", "\u{feff}")
  expect parse(". {symbol}") fails :line(1, :bad_symbol)
}

test "the blank Braille cell isn't a letter" with scenarios {
  with_tool(() => {
    write_file("mine", "- T\n. \u{2800}\n")
    problem = "line 2: a letter has to be visible, and can't be a square bracket"
    expect run_command("-a mine", input: "+300 -300 +100\n")
      == CommandResult { exit_code: 2, stderr: "handkey: can't use the alphabet: {problem}\n" }
  })
}

test "another Braille cell and a combining accent are letters" with scenarios {
  with_tool(() => {
    write_file("mine", "- \u{2801}\n.- E\n. \u{301}\n")
    expect run_command("-a mine", input: "+300 -700 +100 -100 +300 -300 +100\n")
      == CommandResult { stdout: "\u{2801} E\u{301}\n" + perfect_report() }
  })
}

// Unicode has no property for the letters, symbols and marks that it draws as nothing, so these
// were found by their names: BLANK, FILLER and NULL.
const drawn_blank = "\u{2800}\u{13441}\u{13442}\u{16fe4}\u{1d159}"

test "of all characters, just those that print as something are visible" {
  // These few format characters are drawn, as the Arabic number sign is.
  signs = unicode.property_ranges("Prepended_Concatenation_Mark") else panic("it's a property")
  blanks = drawn_blank.char_list()
  var wrong = List<Text>()
  for number in 0..=0x10ffff {
    symbol = Char.of(u32(number)) else continue
    prints = match unicode.category(symbol) {
      :control | :space_separator | :line_separator | :paragraph_separator => false
      :format => signs.chunks(2).any(range => range[0] <= number <= range[1])
      :unassigned | :private_use => continue  // That's up to the font.
      else => not unicode.is_default_ignorable(symbol) and not blanks.has(symbol)
    }

    if is_visible(symbol) != prints { wrong.push(number.hex(4)) }
  }

  expect wrong.join(" ") == ""
}

test "no two built-in letters run together into a third" {
  alphabet = built_in()
  expect alphabet.letters.size == 44
  for first in alphabet.letters {
    for second in alphabet.letters {
      expect alphabet.walk(pattern_of(first.node) + pattern_of(second.node)) == off_tree
    }
  }
}

test "--alphabet replaces the built-in one" with scenarios {
  with_tool(() => {
    expect run_command("--alphabet runes", input: "100 300 300 100 100 700 300").stdout
      .starts_with("ᚠᚢ [-]\n")
    expect run_command("-a clash hello") == CommandResult {
      exit_code: 2,
      stderr: "handkey: can't use the alphabet: line 2: another letter already has this code\n",
    }

    expect run_command("-a empty hello") == CommandResult {
      exit_code: 2,
      stderr: "handkey: can't use the alphabet: it has no letters\n",
    }

    expect run_command("-a x hello")
      == CommandResult { exit_code: 2, stderr: "handkey: \"x\": no such file or folder\n" }
  })
}
