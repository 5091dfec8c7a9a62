// Finds a steady hand's rhythm in the latest signals, without regard to how they were read.
//
// The running estimates learn from signals as they were read, so a misreading can teach just the
// estimates that keep it going. A survey can't be misled that way. It sorts the lengths into two
// groups of marks and up to three of gaps, and names the groups by their order.
import ./level { Level, octave }
import ./rhythm { Kind, Rhythm, perfect }

// A survey covers this many marks, and the gap before each. Long words need a long span.
const shortest_span = 32
const longest_span = 256
const spans = [shortest_span, 64, 128, longest_span]

// A usual letter gap is 2.2 to 4.5 inner gaps. Above that it's more like a perfect word gap.
const min_usual = level.measure(220, 100)
const max_usual = level.measure(450, 100)

// A group begins at least 19% above the longest of the one before.
const group_step = octave / 4

// An estimate is borne out by a signal that's within 15% of it.
const close = octave / 5

// What a survey's figures may be off by, 9%.
const leeway = octave / 8

type Ring = [Level?; longest_span]

pub type Survey {
  marks: Ring = [none; longest_span],
  gaps: Ring = [none; longest_span],  // the one before each mark, unless that begins a line
  latest_gap: Level? = none,          // until a mark follows it
  next_slot: Int = 0,
  size: Int = 0,
} where 0 <= next_slot < longest_span, 0 <= size <= longest_span

// If the hand showed no words, its letter gap and word gap are only the standard ones.
pub type Finding { pub readonly hand: Rhythm, has_words: Bool, inner: Group }

pub fn Survey.new() -> Survey { Survey {} }

pub fn Survey.add(edit self, is_mark: Bool, heard: Level) {
  claim never panics

  if is_mark {
    @marks[@next_slot] = heard
    @gaps[@next_slot] = @latest_gap.take()
    @next_slot = (@next_slot + 1) % longest_span
    @size = min(@size + 1, longest_span)
  } else {
    @latest_gap = heard
  }
}

// The newest mark has the age 0.
fn Survey.slot(self, age: Int) -> Int { (@next_slot - 1 - age).floor_mod(longest_span) }

// A span is due at each mark that makes a quarter of it new.
pub fn Survey.is_due(self, span: Int = shortest_span) -> Bool {
  @latest_gap is none and @size >= span and @next_slot % (span / 4) == 0
}

// Whether each estimate is close to a recent signal. A steady hand has only five lengths, so such
// estimates can't be misreading one.
pub fn Survey.bears_out(self, estimates: Rhythm) -> Bool {
  Kind.all.all(kind => {
    for age in 0..shortest_span {
      signal = if kind.is_mark { @marks[@slot(age)] } else { @gaps[@slot(age)] }
      if signal is some(heard) and estimates.error(kind, heard).abs() <= close { return true }
    }

    false
  })
}

// Surveys the spans that are due, until one shows words or isn't steady.
pub fn Survey.finding(self) -> Finding? {
  var best: Finding? = none
  for span in spans {
    if not @is_due(span) { break }
    found = @steady_hand(span) else break
    if found.has_words { return found }
    best = found
  }

  best
}

fn Survey.steady_hand(self, span: Int) -> Finding? {
  [dots, dashes] = try @groups(@marks, span) else return none
  gaps = try @groups(@gaps, span)
  if gaps.size > 3 { return none }

  // Estimates that are much too fast take every gap for a long pause.
  inner = gaps.first() else dots
  inner_gap = inner.mean()
  has_words = shows_words(gaps, span)
  letter_gap = if has_words { gaps[1].mean() } else { inner_gap + perfect.letter_gap }
  word_gap = if has_words and gaps.get(2) is some(word) {
    word.mean()
  } else {
    letter_gap + perfect.word_gap - perfect.letter_gap
  }

  // Groups that are outside the limits on the estimates aren't the kinds that they seem to be.
  lengths = [dots.mean(), dashes.mean(), inner_gap, letter_gap, word_gap]
  hand = Rhythm.nearest_to(lengths)
  is_possible = Kind.all.all(kind => (lengths[Int(kind)] - hand.estimate(kind)).abs() <= leeway)
  if is_possible { Finding { hand, has_words, inner } } else { none }
}

// Whether the second group of gaps is between letters. A few odd gaps in a long word, or in a row
// of one-letter words, look like words with an unusual spacing, so that takes more words and even
// ones.
fn shows_words(gaps: [Group], span: Int) -> Bool {
  [inner, letter, ..] = gaps else return false
  spacing = letter.mean() - inner.mean()

  // With no third group, every word may end in a long pause, or in a gap that's taken for one.
  (words, are_believable) = if gaps.get(2) is some(word) {
    (word.count, word.width() <= inner.width() + leeway)
  } else {
    (span - inner.count - letter.count, spacing <= max_usual)
  }

  // Words have two letters or more on average, though a span can cut the text anywhere.
  words <= letter.count + span / 64
    and if min_usual <= spacing <= max_usual { words >= 2 } else { words >= 6 and are_believable }
}

// Whether these estimates would take one of the hand's kinds for another, or nearly.
pub fn Finding.is_misread_by(self, estimates: Rhythm) -> Bool {
  if @is_taken_for(estimates, :dot, :dash) or @is_taken_for(estimates, :dash, :dot) { return true }

  // A very crowded hand has its letter gaps in the first group too, and the estimates know better.
  if @inner.shortest - leeway <= estimates.inner_gap
      and estimates.letter_gap <= @inner.longest + leeway {
    return false
  }

  // With no words, the shortest gaps may be a drill's letter gaps, if they're over two dots.
  has_inner_gaps = @has_words or @hand.inner_gap - @hand.dot < rhythm.max_inner_gap
  (has_inner_gaps and @is_taken_for(estimates, :inner_gap, :letter_gap))
    or (@has_words and @is_taken_for(estimates, :letter_gap, :inner_gap))
    or (@has_words and @is_taken_for(estimates, :letter_gap, :word_gap))
    or (@has_words and @is_taken_for(estimates, :word_gap, :letter_gap))
}

// Whether the hand's length for a kind isn't clearly nearer to its own estimate than to another.
fn Finding.is_taken_for(self, estimates: Rhythm, sent: Kind, other: Kind) -> Bool {
  length = @hand.estimate(sent)
  (length - estimates.estimate(sent)).abs() + leeway
    >= (length - estimates.estimate(other)).abs() - leeway
}

// Signals of much the same length.
type Group {
  count: Int = 0,
  sum: Int = 0,
  shortest: Level = level.highest,
  longest: Level = level.lowest,
}

fn Group.of(heard: Level) -> Group {
  Group { count: 1, sum: heard, shortest: heard, longest: heard }
}

fn Group.add(edit self, other: Group) {
  @count += other.count
  @sum += other.sum
  @shortest = min(@shortest, other.shortest)
  @longest = max(@longest, other.longest)
}

fn Group.mean(self) -> Int { @sum / @count }
fn Group.width(self) -> Int { @longest - @shortest }

// A few signals don't show how wide their group is, so it takes twice the step to leave them.
fn Group.is_apart_from(self, longer: Group) -> Bool {
  longer.shortest - @longest >= if @count < 8 { 2 * group_step } else { group_step }
}

// Returns the groups in order, or none if the lengths are too scattered for a steady hand.
fn Survey.groups(self, ring: Ring, span: Int) -> List<Group>? {
  var shortest: Level = level.highest
  for age in 0..span { shortest = min(shortest, ring[@slot(age)] else continue) }

  // A bin is too narrow to hold parts of two groups, so this does the work of sorting. The bins
  // cover six octaves, which is more than the limits allow between an inner gap and a word gap.
  var bins = [Group {}; 6 * octave / group_step]
  for age in 0..span {
    heard = ring[@slot(age)] else continue
    edit bin = bins.get((heard - shortest) / group_step) else return none
    bin.add(Group.of(heard))
  }

  var groups = List<Group>()
  for bin in bins {
    if bin.count == 0 { continue }
    if edit groups.last() is some(group) and not group.is_apart_from(bin) {
      group.add(bin)
    } else {
      groups.push(bin)
    }
  }

  if groups.all(group => group.width() <= rhythm.gross_error) { groups } else { none }
}
