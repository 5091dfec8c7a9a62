import server/scenarios { CommandResult, run_command }
import ./main { run_practice, with_tool }

// Writes the text back, with a slash after each word.
fn words_of(text: Str) -> Text {
  alphabet = alphabet.parse(". A\n- B\n.. b\n.- É\n-. S\n-- c")
  var words = ""
  for meant in parse(text, alphabet) {
    words.push_char(alphabet.letters[meant.position].symbol)
    if meant.ends_word { words.push('/') }
  }

  words
}

test words_of {
  "AB A"              => "AB/A/"
  " \tA \r\n\nB\n"    => "A/B/"
  "A\u{a0}B\u{3000}A" => "A/B/A/"
  "aé"                => "AÉ/"
  "bB"                => "bB/"  // The alphabet has both.
}

test "a character is refused if its capital is outside the alphabet too" {
  symbol = each('&', 'x', 'C', 'ß', '[', '\u{301}', '\u{feff}', '\u{0}')
  expect words_of("A {symbol}B") fails Invalid.unknown(refused) and refused == symbol
}

test "the refusal names the character, even if it can't be seen" {
  expect "{Invalid.unknown('&')}" == `"&" (U+0026) isn't in the alphabet`
  expect "{Invalid.unknown('\u{1b}')}" == `"\x1b" (U+001B) isn't in the alphabet`
}

test "a text has 1 to 2,000 letters, not counting white space" {
  expect words_of(each("", " \r\n")) fails Invalid.no_letters
  expect words_of("é ".repeat(2000)) == "É/".repeat(2000)
  expect words_of("A".repeat(2001)) fails Invalid.too_long
}

test "a practice text that can't be used is refused before any duration" with scenarios {
  with_tool(() => {
    (text, problem) = each(
      ("SAM & I\n", `"&" (U+0026) isn't in the alphabet`),
      ("café", `"é" (U+00E9) isn't in the alphabet`),
      ("\u{feff} \r\n", "it has no letters"),
      ("E".repeat(2001), "it has over 2,000 letters"),
    )

    expect run_practice(text, each("+100\n", "oops"))
      == CommandResult { exit_code: 2, stderr: "handkey: can't use the practice text: {problem}\n" }
  })
}

test "a practice text that can't be read" with scenarios {
  with_tool(() => {
    expect run_command("-p x hello")
      == CommandResult { exit_code: 2, stderr: "handkey: \"x\": no such file or folder\n" }
    expect run_practice([0x45, 0xe9], "+100\n")
      == CommandResult { exit_code: 2, stderr: "handkey: \"drill\": it isn't UTF-8 text\n" }
  })
}
