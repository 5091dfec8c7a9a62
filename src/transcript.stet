// What the text should be for some signals. This is only for claims, and knows nothing of the code
// tree or the speller.
import ./alphabet { Alphabet, mark_of }
import ./rhythm { Kind }

// A pattern is written as its letter, or else as itself in square brackets.
pub spec fn written(letters: Alphabet, pattern: [Char]) -> [Char] {
  if letters.position_of(pattern) is some(at) {
    [letters.letters[at].symbol]
  } else {
    ['['] + pattern + [']']
  }
}

// The text of the patterns that have ended, and the marks of the one that hasn't.
pub spec data Draft { finished: List<Char> = [], pattern: List<Char> = [] }

pub spec fn Draft.ended(self, letters: Alphabet, separator: [Char]) -> Draft {
  Draft { finished: @finished + written(letters, @pattern) + separator }
}

pub spec fn Draft.after(self, letters: Alphabet, kind: Kind) -> Draft {
  match kind {
    :dot | :dash => Draft { finished: @finished, pattern: @pattern + [mark_of(kind is :dash)] }
    :inner_gap => self
    :letter_gap => @ended(letters, [])
    :word_gap => @ended(letters, [' '])
  }
}
