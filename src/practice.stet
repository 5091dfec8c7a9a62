// The text that the sender means to send.
import unicode
import ./alphabet { Alphabet, pattern_of }
import ./rhythm { Kind }

const max_text_letters = 2000

// One letter of the text, by its position in the alphabet.
pub data Meant { position: Size, ends_word: Bool }

// Returns its dots and dashes.
pub fn Meant.pattern(self, alphabet: Alphabet) -> Text {
  pattern_of(alphabet.letters[@position].node)
}

// Returns the signals that send it, with the gap after it.
pub fn Meant.kinds(self, alphabet: Alphabet) -> List<Kind> {
  var kinds = List<Kind>()
  for mark in @pattern(alphabet).bytes {
    if not kinds.is_empty() { kinds.push(:inner_gap) }
    kinds.push(if mark == '-' { :dash } else { :dot })
  }

  kinds.push(if @ends_word { :word_gap } else { :letter_gap })
  kinds
}

pub type Invalid = unknown(Char) | no_letters | too_long

pub Invalid is Shown {
  fn text(self) -> LogLine {
    match self {
      // The number tells apart characters that are invisible, or that look like a letter.
      :unknown(symbol) => "{symbol} (U+{Int(symbol).hex(4).upper_ascii()}) isn't in the alphabet"
      :no_letters => "it has no letters"
      :too_long => "it has over 2,000 letters"
    }
  }
}

pub fn parse(text: Str, alphabet: Alphabet) -> List<Meant> {
  var meant = List<Meant>()
  for symbol in text.chars {
    if symbol.is_space() {
      end_word(edit meant)
    } else {
      position = position_for(symbol, alphabet) else fail Invalid.unknown(symbol)
      if meant.size == max_text_letters { fail Invalid.too_long }
      meant.push(Meant { position, ends_word: false })
    }
  }

  if meant.is_empty() { fail Invalid.no_letters }
  end_word(edit meant)
  meant
}

fn end_word(edit meant: List<Meant>) {
  if edit meant.last() is some(letter) { letter.ends_word = true }
}

// A character outside the alphabet stands for its capital.
fn position_for(symbol: Char, alphabet: Alphabet) -> Size? {
  capital = unicode.upper_char(symbol)
  alphabet.letters.find_where(letter => letter.symbol == symbol)
    else alphabet.letters.find_where(letter => letter.symbol == capital)
}
