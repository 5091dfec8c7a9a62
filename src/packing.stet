// How the beam packs its choices into numbers.
part of beam

// A choice is one of the ways to read a signal, by its position in `moves`.
const choice_bits = 2
const choice_count = 1 << choice_bits

const mark_moves = [Move.dot, :dash, :dot_at_new_speed, :dash_at_new_speed]
const gap_moves = [Move.inner_gap, :letter_gap, :word_gap, :letter_gap_at_new_spacing]

fn moves(is_mark: Bool) -> [Move; choice_count] {
  if is_mark { mark_moves } else { gap_moves }
}

// A choice for each of the latest signals. The newest has the age 0, and the lowest bits.
type History = u64

// A history has room for this many signals.
const window = 64 / choice_bits

fn with_newest(history: History, choice: Int) -> History { (history <<% choice_bits) | u64(choice) }

fn choice_at(history: History, age: Int) -> Int {
  Int((history >> (choice_bits * age)) & (choice_count - 1))
}

// Which of the latest signals are gaps. It's laid out like a history, with a 1 for each gap.
type GapFlags = u64

fn is_gap_at(flags: GapFlags, age: Int) -> Bool { (flags >> (choice_bits * age)) & 1 == 1 }

fn without_flag(flags: GapFlags, age: Int) -> GapFlags { flags & ~(u64(1) << (choice_bits * age)) }

// Counts the flagged gaps that end a letter. Only the inner gap's choice has neither bit set.
fn count_letter_ends(history: History, flags: GapFlags) -> Int {
  ((history | (history >> 1)) & flags).count_ones()
}

// A way to extend a reading. It's packed as cost, parent and choice, so that it sorts as a number.
type Candidate = Int where it >= 0

const max_candidates = width * choice_count

fn candidate(cost: Int, parent: Int, choice: Int) -> Candidate {
  (cost * width + parent) * choice_count + choice
}

fn cost_of(packed: Candidate) -> Int { packed / max_candidates }
fn parent_of(packed: Candidate) -> Int { packed / choice_count % width }
fn choice_of(packed: Candidate) -> Int { packed % choice_count }
