// Writes the text back, with a slash after each word.
fn words_of(text: Str) -> Text {
  letters = alphabet.parse(". A\n- B\n.. b\n.- É\n-. S\n-- c")
  var words = ""
  for meant in parse(text, letters) {
    words.push_char(letters.letters[meant.position].symbol)
    if meant.ends_word { words.push('/') }
  }

  words
}

test words_of {
  "AB A"              => "AB/A/"
  " \tA \r\n\nB\n"    => "A/B/"
  "A\u{a0}B\u{3000}A" => "A/B/A/"
  "aé"                => "AÉ/"
  "bB"                => "bB/"  // The alphabet has both.
}

test "a character is refused if its capital is outside the alphabet too" {
  symbol = each('&', 'x', 'C', 'ß', '[', '\u{301}', '\u{feff}', '\u{0}')
  expect words_of("A {symbol}B") fails Invalid.unknown(refused) and refused == symbol
}

test "the refusal names the character, even if it can't be seen" {
  expect "{Invalid.unknown('&')}" == `"&" (U+0026) isn't in the alphabet`
  expect "{Invalid.unknown('\u{1b}')}" == `"\x1b" (U+001B) isn't in the alphabet`
}

test "a text has 1 to 2,000 letters, not counting white space" {
  expect words_of(each("", " \r\n")) fails Invalid.no_letters
  expect words_of("é ".repeat(2000)) == "É/".repeat(2000)
  expect words_of("A".repeat(2001)) fails Invalid.too_long
}
