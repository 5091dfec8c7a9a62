import ./decoding { alphabet_of, decode, feed, run_decoder }
import ./drawn { Break, Code, CodeSize, drawn_alphabet, marks_of }
import ./sender { Hand, built_in, flailing, morse, passage }

test "perfect sending decodes exactly, at any starting speed" {
  dot = each(1, 7, 100, 60_000)
  text = "{passage} 0123456789 .,?!'-/: [.] [--][......]E[-----][.-.-.-.-.-.-.-.-.-.-.-.-.-.-]"
  expect decode(Hand { dot: F64(dot) }.send(text), dot: dot) == text
}

// A number picks one of the alphabet's letters.
type Pattern = letter(u8) | cut_short(u8, CodeSize) | run_on(u8, Code) | other(Code)

fn Pattern.marks(self, known: [Text]) -> Text {
  match self {
    :letter(number) => known[number % known.size]
    :cut_short(number, size) => known[number % known.size].first_bytes(size)
    :run_on(number, more) => known[number % known.size] + more.marks()
    :other(code) => code.marks()
  }
}

test "perfect sending decodes exactly, in any alphabet" (
  first_code: Code,
  codes: List<Code>,
  message: List<(Pattern, Break)>,
  dot: StartingDot,
) {
  names = "Aé.ᚠ-🔑#HIJKLMNOPQRSTUVWXYZ".char_list()
  (known, file) = drawn_alphabet(codes + [first_code], names)

  var decoder = Decoder(alphabet.parse(file), dot), text = "", expected = ""
  for at, (pattern, after) in message {
    marks = pattern.marks(known)
    feed(edit decoder, Hand { dot: F64(dot) }.tap(marks), edit text)
    expected.add(if known.find(marks) is some(i) { "{names[i]}" } else { "[{marks}]" })

    (dots, separator) = match if at == message.size - 1 { Break.pause } else { after } {
      :letter => (3, "")
      :word => (7, " ")
      :pause => (21, "\n")
    }

    decoder.key_up(dots * dot, edit text)
    expected.add(separator)
  }

  expect text == expected
}

test "perfect sending decodes exactly, where every code of up to 12 marks is a letter" {
  var file = "", expected = "", patterns = List<Text>()
  for number in 2..1 << 13 {
    name = Char.of(u32(0x4e00 + number)) else panic("these are all Chinese characters")
    file.add("{marks_of(number)} {name}\n")
    patterns.push(marks_of(number))
    expected.push_char(name)
  }

  durations = Hand {}.tap(patterns.join(" ") + "/-------------")
  expect decode(durations, file) == "{expected} [-------------]"
}

test "silence alone has no text" {
  expect run_decoder([]).text == "" and run_decoder([-100, -9000]).text == ""
}

test "a key-up may come in pieces" {
  e = Hand {}.send("E")
  expect decode(e + [-100, -100, -100] + e + [-350, -350] + e + [-2000, -100] + e) == "EE E\nE"
}

test "a long pause leaves the estimates alone, and its length changes nothing later" (
  seed: u32,
  key_downs: u8,
  extra: u32,
) {
  var short = Decoder(alphabet.built_in(), 100), short_text = ""
  feed(edit short, flailing(seed, Int(key_downs) % 30 + 1), edit short_text)
  var long = copy short, long_text = copy short_text

  before = short.rhythm()
  word_gap = 100.0 * level.to_ratio(F64(before.word_gap))
  pause = (3.01 * word_gap).to_int_clamped(1, 1 << 32) + 1
  short.key_up(pause, edit short_text)
  long.key_up(pause + Int(extra), edit long_text)
  expect short.rhythm() == before and long.rhythm() == before
  expect short_text.ends_with("\n")

  later = flailing(Int(seed) + 1, 10)
  feed(edit short, later + [-level.max_milliseconds], edit short_text)
  feed(edit long, later + [-level.max_milliseconds], edit long_text)
  expect short_text == long_text and short.report() == long.report()

  // The logbook follows the settled signals, and has to arrive at the same speed.
  dot = 100.0 * level.to_ratio(F64(short.rhythm().dot))
  expect short.report().contains("Speed: {dot.to_fixed(0)} ms")
}

test "a letter is printed once three more are finished" {
  var decoder = Decoder(alphabet.built_in(), 100), text = ""
  feed(edit decoder, Hand {}.send("TEASE"), edit text)
  expect text == "T"

  // A long pause prints the rest at once.
  decoder.key_up(2100, edit text)
  expect text == "TEASE\n"
}

test "a letter is printed as soon as the key-down that finishes three more begins" {
  var decoder = Decoder(alphabet.built_in(), 100), text = ""
  feed(edit decoder, Hand {}.send("TEAS") + [-300], edit text)
  expect text == ""
  decoder.begin_key_down(edit text)
  expect text == "T"
  feed(edit decoder, Hand {}.send("E") + [-2100], edit text)
  expect text == "TEASE\n"
}

// Returns how many dots and dashes a text stands for, even if it stops inside a pattern.
fn marks_in(text: Str, codes: Map<Char, Text>) -> Int {
  sender.encode(text.replace("\n", " "), codes).bytes.count(signal => signal is '.' | '-')
}

test "the text only grows, keeps up, and ends with every key-down in it" (
  seed: u32,
  is_morse: Bool,
) {
  file = if is_morse { morse } else { built_in }
  codes = sender.codes_of(file)
  longest_code = if is_morse { 6 } else { 5 }
  var decoder = Decoder(alphabet_of(file), 100), text = ""
  for at, duration in flailing(seed, 40) {
    before = copy text
    feed(edit decoder, [duration], edit text)
    expect text.starts_with(before)
    expect 0 <= at / 2 + 1 - marks_in(text, codes) <= 16 + longest_code
  }

  decoder.end_line(edit text)
  expect marks_in(text, codes) == 40
}

test "the shortest and longest durations, in any mix" {
  dot = each(1, 60_000)
  (down, up) = (each(1, level.max_milliseconds), each(1, level.max_milliseconds))
  var decoder = Decoder(alphabet.built_in(), dot), text = ""
  for _ in 0..1000 { feed(edit decoder, [down, -up, -up], edit text) }
  for _ in 0..20 {
    feed(edit decoder, [1, -1, level.max_milliseconds, -1], edit text)
  }

  decoder.end_line(edit text)
  expect marks_in(text, sender.codes_of()) == 1040
  expect decoder.report().starts_with("\nSpeed: ")
}
