// An alphabet, as a code tree that's packed into one table.
//
// The tree needs no pointers, because a node's number spells its pattern: a 1 bit, and then a 0 for
// each dot and a 1 for each dash. So the root is 1, ".-" is 0b101, and a step down is a shift.
part proofs/alphabet

import unicode

// A letter has to fit well inside the few marks that the decoder holds back.
const max_code_marks = 12
const node_count = 2 << max_code_marks

pub type Node = Int where 0 <= it < node_count
pub const root = 1
pub const lone_dash = 0b11
pub const off_tree = 0  // Stands for every pattern that no letter starts with.

// What the table says of a node. From first_letter up, it's a position in the list of letters.
const unused = 0
const branch = 1
const first_letter = 2

pub data Letter { symbol: Char, node: Node }

pub type Alphabet { slots: List<u16>, pub readonly letters: List<Letter> }
  where slots.size == node_count
  // The table and the list have the same letters.
  claim every at, letter in @letters {
    letter.node >= root and @slots[letter.node] == first_letter + at
  }
  claim every node in 0..node_count {
    @slots[node] < first_letter
      or (@letters.get(@slots[node] - first_letter) is some(letter) and letter.node == node)
  }

  // The way to a letter is never cut off.
  claim every node in root + 1..node_count { @slots[node] == unused or @slots[node / 2] != unused }

  // No letter looks like another, or like anything else that's in the text.
  claim every at, letter in @letters {
    not is_reserved(letter.symbol)
      and every earlier in 0..at { @letters[earlier].symbol != letter.symbol }
  }

spec fn is_reserved(symbol: Char) -> Bool { symbol is '[' | ']' | ' ' | '\n' }

pub spec fn mark_of(is_dash: Bool) -> Char {
  if is_dash { '-' } else { '.' }
}

// The dots and dashes that lead to a node.
pub spec fn marks_to(node: Int) -> [Char] {
  decreases node
  claim result.is_empty() == (node <= root)

  if node <= root { [] } else { marks_to(node / 2) + [mark_of(node % 2 == 1)] }
}

// The letter that has this code, going by the list alone.
pub spec fn Alphabet.position_of(self, marks: [Char]) -> Int? {
  @letters.find_where(letter => marks_to(letter.node) == marks)
}

pub spec fn Alphabet.starts_no_letter(self, marks: [Char]) -> Bool {
  every letter in @letters { not marks.is_prefix_of(marks_to(letter.node)) }
}

pub spec fn utf8(characters: [Char]) -> [u8] {
  characters.flat_map(character => "{character}".bytes)
}

pub table Problem | message: LogLine {
  bad_line        | "expected a code of dots and dashes, and then one character"
  code_too_long   | "a code can have at most 12 dots and dashes"
  bad_symbol      | "a letter has to be visible, and can't be a square bracket"
  repeated_code   | "another letter already has this code"
  repeated_symbol | "this letter already has a code"
}

pub type Invalid = line(Int, Problem) | no_letters

pub Invalid is Shown {
  fn text(self) -> LogLine {
    match self {
      :line(number, problem) => "line {number}: {problem.message}"
      :no_letters => "it has no letters"
    }
  }
}

const built_in_file: [u8] = embed "../alphabets/built-in.txt"

pub fn built_in() -> Alphabet {
  parse(built_in_file.utf8_lossy()) catch e { panic("the built-in alphabet is invalid: {e}") }
}

// Reads lines such as ".-. A". Blank lines, and those that start with #, are skipped.
pub fn parse(text: Str) -> Alphabet {
  var alphabet = Alphabet { slots: List.filled(node_count, u16(unused)), letters: [] }
  for index, line in text.lines() {
    if line.is_blank() or line.trim_start().starts_with("#") { continue }
    alphabet.add(parse_letter(line)) catch problem { fail Invalid.line(index + 1, problem) }
  }

  if alphabet.letters.is_empty() { fail Invalid.no_letters }
  alphabet
}

fn parse_letter(line: Str) -> Letter {
  [code, name] = line.words().list() else fail Problem.bad_line
  [symbol] = name.char_list() else fail Problem.bad_line
  if not code.bytes.all(mark => mark is '.' | '-') { fail Problem.bad_line }

  // Brackets are kept for the patterns that aren't letters.
  if symbol is '[' | ']' or not is_visible(symbol) { fail Problem.bad_symbol }

  var node: Node = root
  for mark in code.bytes {
    node = Node.of(2 * node + Int(mark == '-')) else fail Problem.code_too_long
  }

  Letter { symbol, node }
}

fn is_visible(symbol: Char) -> Bool {
  not (symbol.is_space() or symbol.is_unsafe_to_print() or unicode.is_default_ignorable(symbol))
    and not is_drawn_blank(symbol)
}

// These print as nothing, though Unicode calls them neither spaces nor ignorable.
table is_drawn_blank(symbol: Char) -> Bool {
  '\u{2800}'                => true  // the blank Braille cell
  '\u{fff9}'..='\u{fffb}'   => true  // controls for annotations
  '\u{13430}'..='\u{1343f}' => true  // controls for hieroglyphs
  '\u{13441}'..='\u{13442}' => true  // blank hieroglyphs
  '\u{16fe4}'               => true  // the Khitan filler
  '\u{1d159}'               => true  // the null notehead
  else                      => false
}

fn Alphabet.add(edit self, letter: Letter) {
  proved require letter.node >= root and not is_reserved(letter.symbol)

  if @is_letter(letter.node) { fail Problem.repeated_code }
  if @letters.any(other => other.symbol == letter.symbol) { fail Problem.repeated_symbol }

  @slots[letter.node] = u16(first_letter + @letters.size)
  @letters.push(letter)
  var above = letter.node / 2
  while above >= root {
    invariant every node in root + 1..node_count {
      @slots[node] == unused or @slots[node / 2] != unused or node / 2 == above
    }

    if @slots[above] == unused { @slots[above] = branch }
    above /= 2
  }
}

// Returns the node that one more mark leads to, or off_tree if no letter starts that way.
pub fn Alphabet.child(self, node: Node, is_dash: Bool) -> Node {
  spec marks = marks_to(node) + [mark_of(is_dash)]
  claim if result != off_tree { node != off_tree and marks_to(result) == marks }
  claim if result == off_tree { node == off_tree or @starts_no_letter(marks) }

  next = 2 * node + Int(is_dash)
  proof if node != off_tree { unused_node_starts_no_letter(self, next) }
  if node == off_tree or next >= node_count or @slots[next] == unused { off_tree } else { next }
}

pub fn Alphabet.is_letter(self, node: Node) -> Bool { @slots[node] >= first_letter }

// Returns the position in `letters` of the letter whose code ends at this node.
pub fn Alphabet.find(self, node: Node) -> Size? {
  claim if node == off_tree { result is none } else { result == @position_of(marks_to(node)) }

  prove every letter in @letters {
    if node != off_tree and marks_to(letter.node) == marks_to(node) { letter.node == node }
  } by {
    marks_name_one_node(letter.node, node)
  }

  if @is_letter(node) { Int(@slots[node]) - first_letter } else { none }
}

// Returns the dots and dashes that lead to a node.
pub fn pattern_of(node: Node) -> Text {
  claim result.bytes == utf8(marks_to(node))

  var marks = ""
  for bit in reverse 0..u64(node).bit_width() - 1 {
    invariant marks.bytes == utf8(marks_to(node >> max(bit, 0)))

    prove node >> bit > root and (node >> bit) / 2 == node >> (bit + 1)
    marks.push(if (node >> bit) & 1 == 1 { '-' } else { '.' })
  }

  marks
}
