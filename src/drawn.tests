// Alphabets and messages for tests to generate.

// What follows a letter.
pub type Break = letter | word | pause

// A code has 1 to 12 marks, which are the low bits of a number. Its length is drawn separately, so
// that short codes are as common as long ones.
pub type CodeSize = Int where 1 <= it <= 12
pub data Code { size: CodeSize, bits: u16 }

pub fn Code.marks(self) -> Text { marks_of((1 << @size) + @bits % (1 << @size)) }

// The bits below a number's top one are its marks.
pub fn marks_of(number: Int) -> Text { number.to_radix(2)[1..].replace("0", ".").replace("1", "-") }

// Returns the distinct codes, as far as there are names for them, and their alphabet's file.
pub fn drawn_alphabet(codes: [Code], names: [Char]) -> (List<Text>, Text) {
  known = copy Set.of(codes.map(code => code.marks())).keys().first_items(names.size)
  var file = ""
  for at, code in known { file.add("{code} {names[at]}\n") }
  (known, file)
}
