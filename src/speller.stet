// Turns signals whose kinds are settled into text.
import ./alphabet { Alphabet, Node, mark_of, marks_to, off_tree, pattern_of, root, utf8 }
import ./rhythm { Kind }
import ./transcript { Draft }

pub type Speller { node: Node = root, pub readonly draft: ProofOnly<Draft> = proof_only(Draft {}) }

// All that's been added to the text so far.
pub spec fn Speller.printed(self) -> [u8] {
  utf8(if @node == off_tree { @draft.finished + ['['] + @draft.pattern } else { @draft.finished })
}

// Whether the node is where the latest pattern leads in this alphabet.
pub spec fn Speller.fits(self, alphabet: Alphabet) -> Bool {
  if @node == off_tree {
    alphabet.starts_no_letter(@draft.pattern)
  } else {
    marks_to(@node) == @draft.pattern
  }
}

pub fn Speller.new() -> Speller {
  claim result.draft == Draft {} and result.printed().is_empty()

  Speller {}
}

// Returns the position in the alphabet of the letter that's been spelled so far, if it is one.
pub fn Speller.letter(self, alphabet: Alphabet) -> Size? { alphabet.find(@node) }

pub fn Speller.add(edit self, alphabet: Alphabet, kind: Kind, edit text: Text) {
  proved require @fits(alphabet)
  claim text.starts_with(old text)
  claim @printed() == (old self).printed() + text.bytes[old text.size..]
  claim @fits(alphabet) and @draft == (old @draft).after(alphabet, kind)

  match kind {
    :dot => @add_mark(alphabet, false, edit text)
    :dash => @add_mark(alphabet, true, edit text)
    :inner_gap => {}
    :letter_gap => @end_letter(alphabet, edit text)
    :word_gap => {
      @end_letter(alphabet, edit text)
      text.push(' ')
    }
  }

  @draft = proof_only(@draft.after(alphabet, kind))
}

pub fn Speller.end_line(edit self, alphabet: Alphabet, edit text: Text) {
  proved require @fits(alphabet)
  claim text.starts_with(old text)
  claim @printed() == (old self).printed() + text.bytes[old text.size..]
  claim @fits(alphabet) and @draft == (old @draft).ended(alphabet, ['\n'])
  claim @printed() == utf8(@draft.finished)

  @end_letter(alphabet, edit text)
  text.push('\n')
  @draft = proof_only(@draft.ended(alphabet, ['\n']))
}

// A pattern that leaves the tree can't become a letter, so it's shown from then on as it comes.
// That lets it be of any length, without holding up the text.
fn Speller.add_mark(edit self, alphabet: Alphabet, is_dash: Bool, edit text: Text) {
  next = alphabet.child(@node, is_dash)
  if next == off_tree {
    @open_pattern(edit text)
    text.push(if is_dash { '-' } else { '.' })
  }

  @node = next
}

fn Speller.end_letter(edit self, alphabet: Alphabet, edit text: Text) {
  if @letter(alphabet) is some(position) {
    text.push_char(alphabet.letters[position].symbol)
  } else {
    @open_pattern(edit text)
    text.push(']')
  }

  @node = root
}

// Shows the marks so far, unless they've been shown already.
fn Speller.open_pattern(self, edit text: Text) {
  if @node != off_tree { text.add("[{pattern_of(@node)}") }
}
