// A simulated hand, for the tests. It shares no code with the decoder.
import random

pub const built_in: [u8] = embed "../alphabets/built-in.txt"
pub const morse: [u8] = embed "../alphabets/morse.txt"

pub const sentence = "THE QUICK BROWN FOX JUMPS OVER THE LAZY DOG"

pub const passage = "THE QUICK BROWN FOX JUMPS OVER THE LAZY DOG AND THEN I WENT HOME TO SEE A "
  + "FRIEND WHO HAD SENT ME THIS NOTE ABOUT THE WEATHER IN THE NORTH OF TOWN"

// The lengths after `last_dot` are in dots.
pub data Hand {
  dot: F64 = 100.0,       // in milliseconds
  last_dot: F64? = none,  // what the dot drifts to by the end
  dash: F64 = 3.0,
  inner_gap: F64 = 1.0,
  letter_gap: F64 = 3.0,
  word_gap: F64 = 7.0,
  jitter: F64 = 0.0,  // the standard deviation of each duration, as a share of it
}

// Returns each letter of an alphabet's file, with its code.
pub fn codes_of(file: [u8] = built_in) -> Map<Char, Text> {
  var codes = Map<Char, Text>()
  for line in file.utf8_lossy().lines() {
    if line.words().list() is [code, name] and not code.starts_with("#") {
      codes[name.char_list()[0]] = code
    }
  }

  codes
}

// Writes text as codes, with a space between letters and a slash between words. A pattern in square
// brackets stands for itself.
pub fn encode(text: Str, codes: Map<Char, Text> = codes_of()) -> Text {
  var signals = "", is_in_brackets = false
  for symbol in text.chars {
    if symbol == ' ' {
      signals.push('/')
    } else if is_in_brackets {
      if symbol == ']' { is_in_brackets = false } else { signals.push_char(symbol) }
    } else {
      if not signals.is_empty() and not signals.ends_with("/") { signals.push(' ') }
      is_in_brackets = symbol == '['
      if not is_in_brackets { signals.add(codes.get(symbol) else panic("it has no code")) }
    }
  }

  signals
}

// Returns the durations of what `encode` wrote. Key-ups are negative.
pub fn Hand.tap(self, signals: Str, seed: Int = 0) -> List<Int> {
  var rng = random.new(seed), durations = List<Int>()
  for at, signal in signals.bytes {
    dot = @dot * ((@last_dot else @dot) / @dot).pow(F64(at) / F64(signals.size))
    if signal is '.' | '-' and at > 0 and signals[at - 1] is '.' | '-' {
      durations.push(-@wobble(dot * @inner_gap, edit rng))
    }

    durations.push(match signal {
      '.' => @wobble(dot, edit rng)
      '-' => @wobble(dot * @dash, edit rng)
      ' ' => -@wobble(dot * @letter_gap, edit rng)
      else => -@wobble(dot * @word_gap, edit rng)
    })
  }

  durations
}

pub fn Hand.send(self, text: Str, seed: Int = 0, file: [u8] = built_in) -> List<Int> {
  @tap(encode(text, codes_of(file)), seed)
}

fn Hand.wobble(self, length: F64, edit rng: random.Rng) -> Int {
  (length * (@jitter * rng.normal()).exp()).round().to_int_clamped(1, 1 << 40)
}

// Returns key-downs and key-ups in turn, with no rhythm at all. It starts and ends on a key-down.
pub fn flailing(seed: Int, key_downs: Int) -> List<Int> {
  var rng = random.new(seed)
  spread = 0.3 + 2.0 * rng.float()
  List.filled_by(2 * key_downs - 1, at => {
    length = (170.0 * (spread * rng.normal()).exp()).to_int_clamped(1, 1_000_000_000_000)
    if at % 2 == 0 { length } else { -length }
  })
}

pub fn between(low: F64, high: F64, edit rng: random.Rng) -> F64 {
  low * (high / low).pow(rng.float())
}

// Returns how many characters have to be added, removed or changed to turn one text into the other.
pub fn mistakes(sent: Str, read: Str) -> Int {
  var row = List.filled_by(read.size + 1, at => at)
  for i, wanted in sent.bytes {
    var diagonal = replace(edit row[0], i + 1)
    for j, got in read.bytes {
      best = min(diagonal + Int(wanted != got), min(row[j], row[j + 1]) + 1)
      diagonal = replace(edit row[j + 1], best)
    }
  }

  row[read.size]
}
