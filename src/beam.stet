// A beam search over the competing readings of the latest signals.
//
// Each reading has its own rhythm and its own place in the code tree. Each signal extends every
// reading in every way that its rhythm allows, and the cheapest few are kept. A signal is settled
// the way the cheapest reading has it, and the readings that disagree are dropped then, so nothing
// that's left can contradict it later.
part packing, proofs/beam

import ./alphabet { Alphabet, Node, lone_dash, off_tree, root }
import ./costs { Shakiness }
import ./level { Level, octave }
import ./rhythm { Kind, Move, Rhythm, Verdict }
import ./settled {
  Settled, Signal, estimates_after, finished_letters, is_reading_of, kinds_of,
  respects_clear_signals, restarts_are_surveyed, signals_of, survey_of,
}

const width = 8

// A reading that costs this much more than the cheapest one is given up.
const margin = 3 * costs.unit

// Two readings at one node whose estimates are closer than this, 19%, have much the same future.
const alike = octave / 4

// The most finished letters that are held back.
const max_held_letters = 3

type Cost = Int where 0 <= it < margin  // above the cheapest reading's

type Reading {
  cost: Cost,
  rhythm: Rhythm,
  node: Node,
  history: History,
  clarity: Clarity = :starting,
  is_after_stray_dash: Bool = false,  // A letter gap has just ended a lone dash that's no letter.
}

// Whether all of the latest pattern has been clear at one speed, along with the gap before it.
// Until a dot or an inner gap it's only starting, since a slow sender's dots look like lone dashes.
type Clarity = starting | clear | doubtful

table next_clarity(clarity: Clarity, verdict: Verdict, move: Move) -> Clarity {
  _         | :doubtful              | _                                       => :doubtful
  _         | _                      | :dot_at_new_speed or :dash_at_new_speed => :doubtful
  _         | :ends_letter           | _                                       => :starting
  :starting | :dot or :inside_letter | _                                       => :clear
  _         | _                      | _                                       => clarity
}

pub type Beam {
  readings: [Reading; width],  // The first `count` are alive, with the cheapest first.
  count: Int = 1,
  shakiness: Shakiness,
  levels: [Level; window] = [0; window],         // a ring of the latest signals
  restarts: [Rhythm?; window] = [none; window],  // in the same slots
  next_slot: Int = 0,
  pub readonly pending: Int = 0,  // how many signals aren't settled yet
  pending_gaps: GapFlags = 0,
  pub readonly signals: ProofOnly<List<Signal>> = proof_only([]),  // all that it has heard
  pub readonly settled: ProofOnly<List<Settled>> = proof_only([]),
} where 1 <= count <= width, 0 <= pending <= window, 0 <= next_slot < window
  claim @pending_gaps & ~lower_bits(@pending) == 0

  // Each signal is settled or held, once and in order.
  claim is_reading_of(@likeliest(), @signals)
  claim @settled.size + @pending == @signals.size and @settled.is_prefix_of(@likeliest())

  // A reading's estimates are those that its own signals teach, and it respects what's clear to
  // them.
  claim every at in 0..@count {
    @trail().explains(@readings[at].history, @readings[at].rhythm)
  }

pub fn Beam.new() -> Beam {
  claim result.is_in_time() and result.signals.is_empty()

  first = Reading { cost: 0, rhythm: rhythm.perfect, node: root, history: 0 }
  Beam { readings: [first; width], shakiness: Shakiness.new() }
}

pub fn Beam.hear(edit self, alphabet: Alphabet, is_mark: Bool, heard: Level) {
  require @pending < window
  claim never allocates
  claim @signals == old @signals + [Signal { is_mark, heard }] and @settled == old @settled

  // While the timing is perfect, the cheapest reading is what was sent, whatever the alphabet.
  claim every choice in 0..choice_count {
    if (old self).stays_in_time(moves(is_mark)[choice], heard) {
      @is_in_time()
        and @readings[0].history == (old @readings[0].history <<% choice_bits) | u64(choice)
    }
  }

  claim if (old self).is_in_time() and perfect_kind(is_mark, heard) is some(kind) {
    @is_in_time() and kinds_of(@likeliest()) == kinds_of((old self).likeliest()) + [kind]
  }

  spec trail = @trail()
  var ranked: [Candidate; max_candidates] = [0; max_candidates]
  count = @rank(alphabet, is_mark, heard, edit ranked)
  parents = @readings
  best = ranked[0]
  @readings[0] = extend(parents, alphabet, is_mark, heard, best, 0)
  prove every choice in 0..choice_count {
    if (old self).stays_in_time(moves(is_mark)[choice], heard) {
      parent_of(best) == 0 and choice_of(best) == choice and @readings[0].rhythm == rhythm.perfect
    }
  }

  prove if (old self).is_in_time() and perfect_kind(is_mark, heard) is some(kind) {
    (old self).stays_in_time(moves(is_mark)[choice_of(best)], heard)
      and moves(is_mark)[choice_of(best)].kind == kind
  }

  spec cheapest = @readings[0]
  spec next = trail.hearing(is_mark, heard)

  // A child reads what its parent did, and then one more signal in a way that's allowed.
  proof child_is_explained(trail, parents, is_mark, heard, best)
  @count = 1
  for packed in ranked[1..count] {
    invariant @readings[0] == cheapest and 1 <= @count < width
    invariant every at in 0..@count { next.explains(@readings[at].history, @readings[at].rhythm) }

    proof child_is_explained(trail, parents, is_mark, heard, packed)
    cost = Cost.of(cost_of(packed) - cost_of(best)) else break
    child = extend(parents, alphabet, is_mark, heard, packed, cost)
    if @readings[..@count].any(kept => kept.stands_in_for(child)) { continue }
    @readings[@count] = child
    @count += 1
    if @count == width { break }
  }

  move = moves(is_mark)[choice_of(best)]
  error = parents[parent_of(best)].rhythm.error(move.kind, heard)
  @shakiness.add(if move.is_jump { 0 } else { error })
  @levels[@next_slot] = heard
  @restarts[@next_slot] = none
  @next_slot = (@next_slot + 1) % window
  @pending += 1
  @pending_gaps = with_newest(@pending_gaps, Int(not is_mark))
  @signals = proof_only(@signals + [Signal { is_mark, heard }])
  proof {
    prove @trail() == next
    hearing_appends(trail, parents[parent_of(best)].history, is_mark, heard, choice_of(best))
    histories_read_the_same_signals(
      trail,
      parents[0].history,
      parents[parent_of(best)].history,
      old @signals,
    )
  }
}

// Lists the ways to extend the readings, cheapest first, and returns how many there are.
fn Beam.rank(
  self,
  alphabet: Alphabet,
  is_mark: Bool,
  heard: Level,
  edit ranked: [Candidate; max_candidates],
) -> Int {
  claim result > 0 and every i in 0..result { is_allowed(@readings, is_mark, heard, ranked[i]) }
  claim every i in 0..result { parent_of(ranked[i]) < @count }
  claim every sent in 0..choice_count {
    if @stays_in_time(moves(is_mark)[sent], heard) { ranked[0] == candidate(0, 0, sent) }
  }

  var count = 0
  for parent in 0..@count {
    invariant 0 <= count <= choice_count * parent and every i in 0..count { ranked[0] <= ranked[i] }

    for choice in 0..choice_count {
      // No verdict rules out both of the first two choices, so there's always a candidate.
      invariant if count == 0 {
        parent == 0 and every earlier in 0..min(choice, 2) {
          not is_allowed(@readings, is_mark, heard, candidate(0, 0, earlier))
        }
      }

      invariant every sent in 0..choice_count {
        if @stays_in_time(moves(is_mark)[sent], heard) {
          if parent > 0 or choice > sent {
            count > 0 and ranked[0] == sent
          } else {
            count == 0 or ranked[0] > sent
          }
        }
      }

      cost = @price(alphabet, parent, moves(is_mark)[choice], heard) else continue
      insert_in_order(edit ranked, count, candidate(cost, parent, choice))
      count += 1
    }
  }

  count
}

// Returns the whole cost of a reading after one more move, or none if it may not make that move.
inline fn Beam.price(self, alphabet: Alphabet, parent: Int, move: Move, heard: Level) -> Int? {
  claim if result is some(cost) { cost >= 0 }
  claim if parent == 0 and @is_in_time() { (result == 0) == @stays_in_time(move, heard) }

  reading = @readings[parent]
  error = reading.rhythm.error(move.kind, heard)
  if move.is_jump and not may_jump(parent, error) { return none }
  verdict = reading.rhythm.judge(move.kind.is_mark, heard)
  if not rhythm.allows(verdict, move) { return none }

  reading.cost
    + timing_cost(@shakiness, move, error)
    + reading.slowing_cost(@shakiness, verdict, move, heard)
    + reading.text_cost(alphabet, @shakiness, verdict, move)
}

// Only the cheapest reading may jump, or jumps would crowd the others out of the beam.
fn may_jump(parent: Int, distance: Int) -> Bool { parent == 0 and distance.abs() <= costs.max_jump }

inline fn extend(
  parents: [Reading; width],
  alphabet: Alphabet,
  is_mark: Bool,
  heard: Level,
  packed: Candidate,
  cost: Cost,
) -> Reading {
  // No reading ever takes a clear signal for something else, whatever it would save.
  proved require is_allowed(parents, is_mark, heard, packed)

  parent = parents[parent_of(packed)]
  move = moves(is_mark)[choice_of(packed)]
  Reading {
    cost,
    rhythm: parent.rhythm.after(move, heard),
    node: parent.next_node(alphabet, move.kind),
    history: with_newest(parent.history, choice_of(packed)),
    clarity: next_clarity(parent.clarity, parent.rhythm.judge(is_mark, heard), move),
    is_after_stray_dash: move is :letter_gap
      and parent.node == lone_dash
      and not alphabet.is_letter(lone_dash),
  }
}

// Adds a candidate to the first `count`, which are in order.
fn insert_in_order(edit slots: [Candidate; max_candidates], count: Size, new: Candidate) {
  require count < slots.size
  proved require every i in 0..count { slots[0] <= slots[i] }
  claim every i in 0..count + 1 { slots[0] <= slots[i] }
  claim slots[0] == if count == 0 { new } else { min(new, old slots[0]) }
  claim every i in 0..count + 1 {
    slots[i] == new
      or (i < count and slots[i] == old slots[i])
      or (i > 0 and slots[i] == old slots[i - 1])
  }

  var at = count
  while at > 0 and slots[at - 1] > new {
    slots[at] = slots[at - 1]
    at -= 1
  }

  slots[at] = new
}

fn Reading.next_node(self, alphabet: Alphabet, kind: Kind) -> Node {
  match kind {
    :dot | :dash => alphabet.child(@node, kind is :dash)
    :inner_gap => @node
    :letter_gap | :word_gap => root
  }
}

// The cost of a signal's distance from its estimate.
fn timing_cost(shakiness: Shakiness, move: Move, error: Int) -> Int {
  if move.is_jump { shakiness.jump(error) } else { costs.misfit(error) }
}

// The further cost of slowing down where people seldom do.
fn Reading.slowing_cost(
  self,
  shakiness: Shakiness,
  verdict: Verdict,
  move: Move,
  heard: Level,
) -> Int {
  var cost = 0
  if move is :dot_at_new_speed and verdict is :dash and @node != root {
    cost += shakiness.slowing_in_letter()
  }

  if @is_after_stray_dash and @rhythm.is_much_slower(move, heard) {
    cost += shakiness.slowing_after_stray_dash(move.is_jump)
  }

  cost
}

// The cost of what a move would put in the text.
fn Reading.text_cost(
  self,
  alphabet: Alphabet,
  shakiness: Shakiness,
  verdict: Verdict,
  move: Move,
) -> Int {
  // A clear pattern is meant. If it had a price, a made-up change of speed could undercut it.
  is_meant = @clarity is :clear and next_clarity(:clear, verdict, move) is not :doubtful
  spelling = if is_meant { 0 } else { @spelling_cost(alphabet, shakiness, move.kind) }
  spelling + if move is :word_gap { shakiness.word_break() } else { 0 }
}

fn Reading.spelling_cost(self, alphabet: Alphabet, shakiness: Shakiness, kind: Kind) -> Int {
  match kind {
    :dot | :dash if @node == off_tree => shakiness.mark_off_tree()
    :dot | :dash if @next_node(alphabet, kind) == off_tree => shakiness.unknown_pattern()
    :dot | :dash | :inner_gap => 0
    :letter_gap | :word_gap => @ending_cost(alphabet, shakiness)
  }
}

// The cost of ending the letter here. A pattern that's off the tree paid when it left.
fn Reading.ending_cost(self, alphabet: Alphabet, shakiness: Shakiness) -> Int {
  if @node == off_tree or alphabet.is_letter(@node) { 0 } else { shakiness.unknown_pattern() }
}

// Whether this reading makes a dearer one needless. A doubtful pattern can't stand in for a clear
// one, since only the doubtful one would pay for leaving the alphabet.
fn Reading.stands_in_for(self, other: Reading) -> Bool {
  @node == other.node
    and (@rhythm.dot - other.rhythm.dot).abs() < alike
    and (@rhythm.letter_gap - other.rhythm.letter_gap).abs() < alike
    and not (@clarity is :doubtful and other.clarity is :clear)
}

// Returns how many finished letters the cheapest reading holds back.
fn Beam.held_letters(self) -> Int {
  claim result == finished_letters(@held())

  history = @readings[0].history
  proof bits_count_letters(@trail(), history, @pending)
  count_letter_ends(history, @pending_gaps)
}

pub fn Beam.is_overdue(self) -> Bool {
  claim result == (@held().size >= 32 or finished_letters(@held()) > 3)

  @pending == window or (@pending > 0 and @held_letters() > max_held_letters)
}

// Settles the oldest signal that's pending.
pub fn Beam.settle(edit self) -> Settled {
  require @pending > 0
  claim never allocates
  claim @readings[0] == old @readings[0] and @shakiness == old @shakiness and @count <= old @count
  claim @settled == old @settled + [result]
  claim @likeliest() == (old self).likeliest() and @signals == old @signals

  spec trail = @trail()
  slot = (@next_slot + window - @pending) % window
  @pending -= 1
  age = @pending
  choice = choice_at(@readings[0].history, age)
  move = moves(not is_gap_at(@pending_gaps, age))[choice]
  @pending_gaps = without_flag(@pending_gaps, age)

  spec cheapest = @readings[0]
  spec next = trail.settling(cheapest.history)
  proof settling_changes_nothing(trail, cheapest.history, cheapest)
  var kept = 1
  for at in 1..@count {
    invariant 1 <= kept <= at and @readings[0] == cheapest
    invariant every later in at..@count { @readings[later] == old @readings[later] }
    invariant every i in 0..kept { next.explains(@readings[i].history, @readings[i].rhythm) }

    if choice_at(@readings[at].history, age) == choice {
      proof settling_changes_nothing(trail, cheapest.history, @readings[at])
      @readings[kept] = @readings[at]
      kept += 1
    }
  }

  @count = kept
  signal = Settled { move, heard: @levels[slot], restart: @restarts[slot] }
  @settled = proof_only(@settled + [signal])
  proof {
    prove signal == trail.signal(@readings[0].history, @pending)
    prove @trail() == next
  }

  signal
}

// Returns the position of the reading that would win if the sending stopped here.
fn Beam.winner(self, alphabet: Alphabet) -> Int {
  claim 0 <= result < @count

  var winner = 0, lowest = Int.max_value()
  for at, reading in @readings[..@count] {
    var cost: Int = reading.cost
    if reading.clarity is :doubtful { cost += reading.ending_cost(alphabet, @shakiness) }
    if cost < lowest { (winner, lowest) = (at, cost) }
  }

  winner
}

// Returns the estimates of the sender's rhythm. They're the winner's and not the cheapest
// reading's, so that a pause, which keeps only the winner, can't change them.
pub fn Beam.rhythm(self, alphabet: Alphabet) -> Rhythm {
  claim if @pending == 0 { result == estimates_after(@likeliest()) }
  claim if @is_in_time() { result == rhythm.perfect }

  @readings[@winner(alphabet)].rhythm
}

// Keeps only the cheapest reading, and gives it the estimates that a survey has just found.
pub fn Beam.restart(edit self, hand: Rhythm) {
  proved require @pending > 0 and survey_of(@signals).finding()?.hand == hand
  claim @signals == old @signals and @settled == old @settled

  proof restart_is_explained(@trail(), @readings[0], @signals, hand)
  @restarts[(@next_slot - 1).floor_mod(window)] = hand
  @readings[0].rhythm = hand
  @count = 1
}

// Ends the letter and keeps only the winner, whose signals are then all ready to settle.
pub fn Beam.stop(edit self, alphabet: Alphabet) {
  claim @rhythm(alphabet) == (old self).rhythm(alphabet)
  claim estimates_after(@likeliest()) == (old self).rhythm(alphabet)
  claim @signals == old @signals and @settled == old @settled
  claim if (old self).is_in_time() {
    @is_in_time()
      and @readings[0].history == old @readings[0].history
      and @likeliest() == (old self).likeliest()
  }

  @readings[0] = Reading { ..@readings[@winner(alphabet)], cost: 0, node: root, clarity: :starting }
  @count = 1
}

// The rest is the terms that the claims above give to callers.

// All the signals so far, as the cheapest reading has them.
pub spec fn Beam.likeliest(self) -> [Settled] { @trail().read(@readings[0].history) }

// The signals that can still be revised, as the cheapest reading has them.
pub spec fn Beam.held(self) -> [Settled] { @trail().unpack(@readings[0].history, @pending) }

// Whether the cheapest reading has found every signal perfectly timed at the starting speed.
pub spec fn Beam.is_in_time(self) -> Bool {
  @shakiness.mean == 0 and @readings[0].cost == 0 and @readings[0].rhythm == rhythm.perfect
}

// Whether this signal is perfectly timed too, if it's read as this move.
spec fn Beam.stays_in_time(self, move: Move, heard: Level) -> Bool {
  @is_in_time() and not move.is_jump and heard == rhythm.perfect.estimate(move.kind)
}

// The kind that a signal is, if it's perfectly timed at the starting speed.
pub spec fn perfect_kind(is_mark: Bool, heard: Int) -> Kind? {
  Kind.all.first_where(kind => kind.is_mark == is_mark and heard == rhythm.perfect.estimate(kind))
}
