// Compares the tallies with plain ones, which are worked out with the whole sending in view.
import random
import ./level
import ./lineup
import ./grading { Grading }
import ./practice { Meant }
import ./rhythm { Kind, Move }
import ./tally { Tally }

// A letter or a pattern as it was read, with the gap after it unless that was a long pause.
data Sent { position: Size?, signals: List<Settled>, estimates: List<Rhythm> }

// Many of the signals start a new speed or spacing, and one in four is exactly timed.
fn draw_sent(edit estimates: Rhythm, edit rng: random.Rng) -> Sent {
  var moves = List<Move>()
  for at in 0..=rng.below(3) {
    if at > 0 { moves.push(:inner_gap) }
    moves.push([Move.dot, :dash, :dot_at_new_speed, :dash_at_new_speed][rng.below(4)])
  }

  endings = [Move.letter_gap, :letter_gap_at_new_spacing, :word_gap]
  if endings.get(rng.below(4)) is some(gap) { moves.push(gap) }

  position: Size? = if rng.chance(0.8) { rng.below(4) } else { none }
  var sent = Sent { position, signals: [], estimates: [] }
  for move in moves {
    error = if rng.chance(0.25) { 0 } else { rng.below(2 * level.octave) - level.octave }
    heard = estimates.estimate(move.kind) + error
    sent.signals.push(Settled { move, heard })
    sent.estimates.push(estimates)
    estimates = estimates.after(move, heard)
  }

  sent
}

fn Sent.change_of_speed(self) -> Int {
  first = @signals[0]
  if first.move.is_jump { first.heard - @estimates[0].estimate(first.move.kind) } else { 0 }
}

// README.md's rule, with the whole sending in view.
fn plain_tally(sending: [Sent], position: Size) -> Tally {
  var tally = Tally {}
  for at, sent in sending {
    if sent.position != position { continue }
    tally.times_sent += 1
    is_undone =
      sending.get(at + 1) is some(next) and sent.change_of_speed() * next.change_of_speed() < 0
    for i, signal in sent.signals {
      if signal.move is :word_gap { continue }
      edit errors = tally.by_kind[Int(signal.move.kind)]
      errors.count += 1
      if signal.move.is_jump and not is_undone { continue }
      estimates = sent.estimates[if is_undone { 0 } else { i }]
      error = signal.heard - estimates.estimate(signal.move.kind)
      errors.signed += error
      errors.absolute += error.abs()
    }
  }

  tally
}

test "the tallies agree with plain ones, wherever the speed changes" (seed: u32) {
  var rng = random.new(seed), estimates = rhythm.perfect
  var logbook = Logbook(alphabet.built_in(), 0), sending = List<Sent>()
  for _ in 0..12 {
    sent = draw_sent(edit estimates, edit rng)
    for signal in sent.signals { logbook.add(signal) }
    logbook.end_letter(sent.position)
    sending.push(sent)
    for position in 0..4 {
      expect logbook.totals.by_letter()[position] == plain_tally(sending, position)
    }
  }
}

const practice_codes: List<Text> = [".", "-.", "..", "-.-"]

// A key-down and the gap after it, unless that was a long pause.
data Tap { mark: Int, gap: Int? }

fn Sent.taps(self) -> List<Tap> {
  @signals.chunks(2).map(pair => Tap { mark: pair[0].heard, gap: pair.get(1)?.heard })
}

// README.md's rule for a slip, a key-down at a time.
fn tally_slip(meant: [Meant], sending: [Sent], edit tallies: List<Tally>) {
  var taps = sending.flat_map(sent => sent.taps())
  if taps.size != meant.sum(letter => practice_codes[letter.position].size) { return }
  for letter in meant {
    code = practice_codes[letter.position]
    edit tally = tallies[letter.position]
    tally.times_sent += 1
    for at, mark in code.bytes {
      tap = taps.remove(0)
      var signals: List<(Kind, Int)> = [(if mark == '.' { :dot } else { :dash }, tap.mark)]
      if tap.gap is some(gap) {
        if at < code.size - 1 { signals.push((:inner_gap, gap)) }
        if at == code.size - 1 and not letter.ends_word { signals.push((:letter_gap, gap)) }
      }

      for (kind, heard) in signals {
        error = heard - sending[0].estimates[0].estimate(kind)
        edit errors = tally.by_kind[Int(kind)]
        errors.count += 1
        errors.signed += error
        errors.absolute += error.abs()
      }
    }
  }
}

test "the tallies in practice agree with plain ones, whatever the slips" (seed: u32) {
  alphabet = alphabet.parse(". A\n-. B\n.. C\n-.- D")
  var rng = random.new(seed), estimates = rhythm.perfect
  var logbook = Logbook(alphabet, 20 + rng.below(20)), sending = List<Sent>(), text = List<Meant>()
  for _ in 0..30 {
    sent = draw_sent(edit estimates, edit rng)
    for signal in sent.signals { logbook.add(signal) }
    logbook.end_letter(sent.position)
    sending.push(sent)
    for _ in 0..[0, 1, 1, 1, 1, 1, 1, 2][rng.below(8)] {
      position = if rng.chance(0.7) and sent.position is some(at) { at } else { rng.below(4) }
      text.push(Meant { position, ends_word: rng.chance(0.3) })
    }
  }

  stretches = lineup.line_up(
    text.map(letter => letter.position),
    sending.first_items(logbook.recording.limit).map(sent => sent.position),
  )

  // The right letters are tallied as if all the others were patterns, and without a gap where the
  // text ends a word.
  for at, edit sent in sending {
    right = stretches.first_where(run => run.is_right and run.read.start <= at < run.read.end)
    if right is some(run) {
      ends_word = text[run.meant.start + at - run.read.start].ends_word
      if ends_word and sent.signals.size % 2 == 0 { _ = sent.signals.pop() }
    } else {
      sent.position = none
    }
  }

  var tallies = List.filled_by(4, position => plain_tally(sending, position))
  for stretch in stretches {
    if stretch.is_right { continue }
    meant = text[stretch.meant.start..stretch.meant.end]
    tally_slip(meant, sending[stretch.read.start..stretch.read.end], edit tallies)
  }

  expect Grading(alphabet, text, logbook.recording).by_letter() == tallies
}
