// Running estimates of how long a sender makes each kind of signal.
part proofs/rhythm

import ./level { Level, length, octave }

// A signal is one key-down, which is a mark, or one key-up, which is a gap.
pub table Kind | dots: u8 | is_mark: Bool {
  dot          | 1        | true
  dash         | 3        | true
  inner_gap    | 1        | false
  letter_gap   | 3        | false
  word_gap     | 7        | false
}

// A way to read a signal. A jump says that it wasn't mistimed, and that the sender has changed.
pub table Move              | kind: Kind  | is_jump: Bool {
  dot                       | :dot        | false
  dash                      | :dash       | false
  dot_at_new_speed          | :dot        | true
  dash_at_new_speed         | :dash       | true
  inner_gap                 | :inner_gap  | false
  letter_gap                | :letter_gap | false
  word_gap                  | :word_gap   | false
  letter_gap_at_new_spacing | :letter_gap | true
}

// The dot's estimate is the sender's speed. The kinds never meet, so a run of misreadings can't
// leave two of them impossible to tell apart.
pub type Rhythm {
  pub readonly dot: Int,
  pub readonly dash: Int,
  pub readonly inner_gap: Int,
  pub readonly letter_gap: Int,
  pub readonly word_gap: Int,
  lone_marks: LoneMarks = 0,  // the letters since the last inner gap, if they're crowded
}
  where level.lowest <= dot <= level.highest,
    min_dash <= dash - dot <= max_dash,
    -max_inner_gap <= inner_gap - dot <= max_inner_gap,
    min_letter_gap <= letter_gap - inner_gap <= max_letter_gap,
    min_word_gap <= word_gap - letter_gap <= max_word_gap

// A dash is 1.9 to 5.3 dots.
const min_dash = octave * 9 / 10
const max_dash = octave * 12 / 5

// An inner gap is 0.5 to 2 dots.
pub const max_inner_gap = octave

// A letter gap is 1.4 to 11 inner gaps.
const min_letter_gap = octave / 2
const max_letter_gap = octave * 7 / 2

// A word gap is 1.7 to 4 letter gaps.
const min_word_gap = octave * 3 / 4
const max_word_gap = octave * 2

// An error past this, a factor of 1.74, is gross. It teaches no more than one of this size would.
pub const gross_error = octave * 4 / 5

// The share of an error that moves the speed, and the further share that moves its own kind.
const speed_divisor = 16
const kind_divisor = 8

// A letter gap that's 1.5 times too long may really be a word gap, whose own estimate is too long.
const suspect_letter_gap = level.measure(150, 100)

// The longest run of lone marks that's believed. ETIQUETTE TEETERS has nine in Morse.
const max_lone_marks = 19
type LoneMarks = Int where 0 <= it <= max_lone_marks

// A key-up is a long pause from three word gaps on.
const pause_above_word_gap = level.of_dots(3)

pub const perfect = Rhythm {
  dot: level.of_dots(Kind.dot.dots),
  dash: level.of_dots(Kind.dash.dots),
  inner_gap: level.of_dots(Kind.inner_gap.dots),
  letter_gap: level.of_dots(Kind.letter_gap.dots),
  word_gap: level.of_dots(Kind.word_gap.dots),
}

// Returns the estimates for these lengths, which are in the order of the kinds, within the limits.
pub fn Rhythm.nearest_to(lengths: [Int; 5]) -> Rhythm {
  perfect.shifted(kind => lengths[Int(kind)] - perfect.estimate(kind))
}

pub fn Rhythm.estimate(self, kind: Kind) -> Int {
  match kind {
    :dot => @dot
    :dash => @dash
    :inner_gap => @inner_gap
    :letter_gap => @letter_gap
    :word_gap => @word_gap
  }
}

// Returns how much too long a signal is for its kind, or too short if that's negative.
pub fn Rhythm.error(self, kind: Kind, heard: Level) -> Int { heard - @estimate(kind) }

// Whether a mark starts a much slower speed, or is much too long even for a dash at this one.
pub fn Rhythm.is_much_slower(self, move: Move, heard: Level) -> Bool {
  move.kind.is_mark and @error(if move.is_jump { move.kind } else { :dash }, heard) > gross_error
}

pub fn Rhythm.is_pause(self, silence: Level) -> Bool {
  // It's three word gaps or more, to within a thousandth of one.
  claim if 1000 * length(silence) >= 3001 * length(@word_gap) { result }
  claim if 1000 * length(silence) <= 2999 * length(@word_gap) { not result }

  proof pause_is_three_word_gaps(silence, @word_gap)
  silence >= @word_gap + pause_above_word_gap
}

// What a signal's length alone says it is.
pub type Verdict = dot | dash | inside_letter | ends_letter | doubtful

// A signal is near an estimate within a factor of 1.3, and far from it beyond a factor of 1.7.
const near = level.measure(130, 100)
const far = level.measure(170, 100)

fn Rhythm.is_near(self, kind: Kind, heard: Level) -> Bool { @error(kind, heard).abs() <= near }
fn Rhythm.is_far(self, kind: Kind, heard: Level) -> Bool { @error(kind, heard).abs() > far }

pub fn Rhythm.judge(self, is_mark: Bool, heard: Level) -> Verdict {
  if is_mark {
    if @is_near(:dot, heard) and @is_far(:dash, heard) { return :dot }
    if @is_near(:dash, heard) and @is_far(:dot, heard) { return :dash }
  } else {
    if @is_near(:inner_gap, heard) and @is_far(:letter_gap, heard) { return :inside_letter }
    is_long = @is_near(:letter_gap, heard) or heard >= @letter_gap
    if is_long and @is_far(:inner_gap, heard) { return :ends_letter }
  }

  :doubtful
}

// Whether a signal may be read this way. Only a new speed can overrule a verdict, on a mark.
pub table allows(verdict: Verdict, move: Move) -> Bool {
  :dot           | :dash      => false
  :dash          | :dot       => false
  :inside_letter | :inner_gap => true
  :inside_letter | _          => false
  :ends_letter   | :inner_gap => false
  _              | _          => true
}

// README.md's rule on clear signals, in plain lengths and with its factors in thousandths. It
// shares nothing with `judge` or `allows`.
pub spec fn Rhythm.rules_out(self, move: Move, heard: Level, within: Int, beyond: Int) -> Bool {
  match move {
    :dot => is_within(within, @dash, heard) and not is_within(beyond, @dot, heard)
    :dash => is_within(within, @dot, heard) and not is_within(beyond, @dash, heard)
    :dot_at_new_speed | :dash_at_new_speed => false
    :inner_gap => (is_within(within, @letter_gap, heard) or length(heard) >= length(@letter_gap))
      and not is_within(beyond, @inner_gap, heard)
    :letter_gap | :word_gap | :letter_gap_at_new_spacing =>
      is_within(within, @inner_gap, heard) and not is_within(beyond, @letter_gap, heard)
  }
}

spec fn is_within(thousandths: Int, estimate: Int, heard: Int) -> Bool {
  1000 * length(heard) <= thousandths * length(estimate)
    and 1000 * length(estimate) <= thousandths * length(heard)
}

// The code refuses just the moves that the rule does, with the factors 1.3 and 1.7 right to a
// thousandth.
pub proof fn judging_follows_the_rule(estimates: Rhythm, move: Move, heard: Level) {
  spec is_allowed = allows(estimates.judge(move.kind.is_mark, heard), move)
  claim if estimates.rules_out(move, heard, 1299, 1701) { not is_allowed }
  claim if not estimates.rules_out(move, heard, 1301, 1699) { is_allowed }

  limits_are_factors(estimates.dot, heard)
  limits_are_factors(estimates.dash, heard)
  limits_are_factors(estimates.inner_gap, heard)
  limits_are_factors(estimates.letter_gap, heard)

  // A gap that's as long as the letter gap is near it or beyond it.
  level.compare(estimates.letter_gap, heard, near_span)
}

// Returns the estimates after one more signal that's read this way. It runs for each reading of
// each signal, and as a call it would add 4% to all the instructions that are run.
pub inline fn Rhythm.after(self, move: Move, heard: Level) -> Rhythm {
  // People stop to think between letters, so those gaps say nothing about their speed.
  claim if move.kind is :letter_gap | :word_gap { result.dot == @dot }
  claim if heard == @estimate(move.kind) and @lone_marks < max_lone_marks {
    result == Rhythm { ..self, lone_marks: result.lone_marks }
  }

  claim if heard == @estimate(move.kind) and self == perfect { result == perfect }
  claim never panics

  next = if move.is_jump { @jump(move.kind, heard) } else { @learn(move.kind, heard) }
  if move.kind.is_mark { next } else { next.counting_lone_marks(move.kind) }
}

// A long run of lone marks, no further apart than the marks of one letter may be, means that the
// sender's inner gaps are being read as letter gaps. They fit that estimate well, and never teach
// their own, so nothing else would put it right.
fn Rhythm.counting_lone_marks(self, gap: Kind) -> Rhythm {
  if gap is :inner_gap or @letter_gap - @dot > max_inner_gap {
    Rhythm { ..self, lone_marks: 0 }
  } else if @lone_marks < max_lone_marks {
    Rhythm { ..self, lone_marks: @lone_marks + 1 }
  } else {
    Rhythm { ..@with_gaps_renamed(), lone_marks: 0 }
  }
}

// Takes the letter gap for the inner gap, and the word gap for the letter gap.
fn Rhythm.with_gaps_renamed(self) -> Rhythm {
  @shifted(kind => match kind {
    :dot | :dash => 0
    :inner_gap => @letter_gap - @inner_gap
    :letter_gap => @word_gap - @letter_gap
    :word_gap => perfect.word_gap - perfect.letter_gap
  })
}

// A mark takes all the estimates with it, and a gap only the spacing of letters and words.
fn Rhythm.jump(self, kind: Kind, heard: Level) -> Rhythm {
  error = @error(kind, heard)
  @shifted(each_kind => if kind.is_mark or each_kind is :letter_gap | :word_gap {
    error
  } else {
    0
  })
}

fn Rhythm.learn(self, kind: Kind, heard: Level) -> Rhythm {
  error = @error(kind, heard).clamp(-gross_error, gross_error)
  speed = if kind is :letter_gap | :word_gap { 0 } else { error / speed_divisor }
  own = speed + error / kind_divisor
  learned = @shifted(each_kind => if each_kind == kind { own } else { speed })
  if kind is :letter_gap and error > suspect_letter_gap {
    learned.with_word_gap_toward(heard)
  } else {
    learned
  }
}

// If only the gaps that are read as word gaps taught that estimate, it could never come back from
// being so long that none is.
fn Rhythm.with_word_gap_toward(self, heard: Level) -> Rhythm {
  step = @error(:word_gap, heard).clamp(-gross_error, 0) / kind_divisor
  @shifted(kind => if kind is :word_gap { step } else { 0 })
}

// Moves each estimate as far as it may go toward its own distance.
inline fn Rhythm.shifted(self, distance: fn(Kind) -> Int) -> Rhythm {
  dot = (@dot + distance(:dot)).clamp(level.lowest, level.highest)
  dash = dot + (@dash + distance(:dash) - dot).clamp(min_dash, max_dash)
  inner_gap = dot + (@inner_gap + distance(:inner_gap) - dot).clamp(-max_inner_gap, max_inner_gap)
  letter_gap = inner_gap
    + (@letter_gap + distance(:letter_gap) - inner_gap).clamp(min_letter_gap, max_letter_gap)
  word_gap =
    letter_gap + (@word_gap + distance(:word_gap) - letter_gap).clamp(min_word_gap, max_word_gap)
  Rhythm { dot, dash, inner_gap, letter_gap, word_gap, lone_marks: @lone_marks }
}
