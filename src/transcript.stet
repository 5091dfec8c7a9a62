// What the text should be for some signals. This is only for claims, and knows nothing of the code
// tree or the speller.
part proofs/transcript

import ./alphabet { Alphabet, mark_of, marks_to }
import ./rhythm { Kind }

// A pattern is written as its letter, or else as itself in square brackets.
pub spec fn written(alphabet: Alphabet, pattern: [Char]) -> [Char] {
  if alphabet.position_of(pattern) is some(at) {
    [alphabet.letters[at].symbol]
  } else {
    ['['] + pattern + [']']
  }
}

// The text of the patterns that have ended, and the marks of the one that hasn't.
pub spec data Draft { finished: List<Char> = [], pattern: List<Char> = [] }

pub spec fn Draft.ended(self, alphabet: Alphabet, separator: [Char]) -> Draft {
  Draft { finished: @finished + written(alphabet, @pattern) + separator }
}

pub spec fn Draft.after(self, alphabet: Alphabet, kind: Kind) -> Draft {
  match kind {
    :dot | :dash => Draft { finished: @finished, pattern: @pattern + [mark_of(kind is :dash)] }
    :inner_gap => self
    :letter_gap => @ended(alphabet, [])
    :word_gap => @ended(alphabet, [' '])
  }
}

// A long pause is never a signal, so two marks in a row had the end of a line between them.
pub spec fn draft_of(alphabet: Alphabet, kinds: [Kind]) -> Draft {
  kind = kinds.last() else return Draft {}
  earlier = kinds[..kinds.size - 1]
  so_far = draft_of(alphabet, earlier)
  if kind.is_mark and ends_with_mark(earlier) {
    so_far.ended(alphabet, ['\n']).after(alphabet, kind)
  } else {
    so_far.after(alphabet, kind)
  }
}

pub spec fn ends_with_mark(kinds: [Kind]) -> Bool { kinds.last() is some(kind) and kind.is_mark }

// The whole text, once the last line has ended.
pub spec fn text_of(alphabet: Alphabet, kinds: [Kind]) -> [Char] {
  if kinds.is_empty() { [] } else { draft_of(alphabet, kinds).ended(alphabet, ['\n']).finished }
}

// No dot or dash is lost, made up or changed: reading the text back gives just those marks.
pub proof fn text_has_each_mark_once(alphabet: Alphabet, kinds: [Kind]) {
  claim read_back(alphabet, text_of(alphabet, kinds)) == marks_among(kinds)

  draft_reads_back(alphabet, kinds)
  ending_reads_back(alphabet, draft_of(alphabet, kinds), ['\n'])
}

pub spec fn marks_among(kinds: [Kind]) -> [Char] {
  kinds.filter(kind => kind.is_mark).map(kind => mark_of(kind is :dash))
}

// The dots and dashes that a text stands for, as a person would look them up.
pub spec fn read_back(alphabet: Alphabet, text: [Char]) -> [Char] {
  symbol = text.last() else return []
  earlier = text[..text.size - 1]
  read_back(alphabet, earlier)
    + if is_in_brackets(earlier) and symbol != ']' {
      [symbol]
    } else if alphabet.letters.find_where(letter => letter.symbol == symbol) is some(at) {
      marks_to(alphabet.letters[at].node)
    } else {
      []
    }
}

spec fn is_in_brackets(text: [Char]) -> Bool {
  symbol = text.last() else return false
  symbol == '[' or (symbol != ']' and is_in_brackets(text[..text.size - 1]))
}
