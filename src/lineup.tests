// A question mark is a pattern outside the alphabet.
fn lined_up(meant: Str, read: Str) -> List<Stretch> {
  line_up(
    meant.bytes.map(letter => Size(letter)),
    read.bytes.map(letter => if letter == '?' { none } else { Size(letter) }),
  )
}

// Writes each slip as (meant/read), and leaves out what's not reached.
fn shown(meant: Str, read: Str) -> Text {
  var text = ""
  for stretch in lined_up(meant, read) {
    wanted = meant[stretch.meant.start..stretch.meant.end]
    got = read[stretch.read.start..stretch.read.end]
    text.add(if stretch.is_right { "{wanted}" } else { "({wanted}/{got})" })
  }

  text
}

test shown {
  "HELLO", "HELLO"   => "HELLO"
  "HELLO", "HE"      => "HE"
  "HELLO", ""        => ""
  "HELLOSAM", "HELO" => "HEL(L/)O"  // HEL and HELL are as near, but shorter.
  "GOOD", "GEED"     => "G(OO/EE)D"
  "THESHED", "T?S?D" => "T(HE/?)S(HE/?)D"
  "HI", "HIII"       => "HI(/II)"
  "AB", "BA"         => "(/B)A"
  "ABCD", "BACD"     => "(AB/BA)CD"     // Pairs come first.
  "ABACD", "BABCD"   => "(A/)BA(/B)CD"  // Then a letter that's left out.
}

// Every way to line up both sides in full, in the order of preference. = is a right
// letter, x one that's replaced, - one that's left out, and + an extra one.
fn every_line_up(meant: Str, read: Str) -> List<Text> {
  if meant.is_empty() { return ["+".repeat(read.size)] }
  if read.is_empty() { return ["-".repeat(meant.size)] }
  pair = if meant[0] == read[0] { "=" } else { "x" }
  every_line_up(meant[1..], read[1..]).map(rest => "{pair}{rest}")
    + every_line_up(meant[1..], read).map(rest => "-{rest}")
    + every_line_up(meant, read[1..]).map(rest => "+{rest}")
}

fn plain_line_up(meant: Str, read: Str) -> List<Stretch> {
  var ways = List<Text>()
  for size in reverse 0..=meant.size { ways += every_line_up(meant[..size], read) }
  fewest = ways.map(way => way.size - way.count("=")).min()
  best = ways.first_where(way => way.size - way.count("=") == fewest) else panic("there's a way")

  var stretches = List<Stretch>(), meant_at = 0, read_at = 0
  for run in best.bytes.chunks_by(step => step == '=') {
    meant_end = meant_at + run.count(step => step != '+')
    read_end = read_at + run.count(step => step != '-')
    stretches.push(Stretch {
      is_right: run[0] == '=',
      meant: Span { start: meant_at, end: meant_end },
      read: Span { start: read_at, end: read_end },
    })

    (meant_at, read_at) = (meant_end, read_end)
  }

  stretches
}

fn every_text(letters: Str, max_size: Int) -> List<Text> {
  var texts: List<Text> = [""]
  if max_size == 0 { return texts }
  for rest in every_text(letters, max_size - 1) {
    for letter in letters.chars { texts.push("{letter}{rest}") }
  }

  texts
}

test "it picks the best of all line-ups, for every short text and reading" {
  for meant in every_text("AB", 4) {
    for read in every_text("AB?", 4) { expect lined_up(meant, read) == plain_line_up(meant, read) }
  }
}

type Symbol = a | b | c
type Symbols = List<Symbol> where it.size <= 6

test "it picks the best of all line-ups, for longer ones" (text: Symbols, reading: Symbols) {
  meant = text.map(symbol => symbol.name).join("")
  read = reading.map(symbol => symbol.name).join("")
  expect lined_up(meant, read) == plain_line_up(meant, read)
}
