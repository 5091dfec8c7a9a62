const four_letters = ".- A\n-. N\n.. I\n-- M"

// Hears marks and gaps in turn, starting with a mark, where a dot is 100 ms.
fn after(letters: Alphabet, durations: [Int]) -> Beam {
  var beam = Beam.new()
  for at, duration in durations {
    beam.hear(letters, at % 2 == 0, level.measure(duration, 100))
  }

  beam
}

fn read(durations: [Int]) -> Text {
  letters = alphabet.parse(four_letters)
  var beam = after(letters, durations), names = List<Text>()
  beam.stop(letters)
  while beam.pending > 0 { names.push(beam.settle().move.kind.name) }
  names.join(" ")
}

test "each kind is told by its length" {
  expect read([100, 100, 300, 300, 300, 100, 100, 700, 100])
    == "dot inner_gap dash letter_gap dash inner_gap dot word_gap dot"
}

test "later marks revise a doubtful gap" {
  // The second gap is nearer to an inner gap, but no letter has four marks.
  expect read([120, 85, 250, 160, 360, 115, 85])
    == "dot inner_gap dash letter_gap dash inner_gap dot"
}

test "settling a signal drops the readings that disagree" {
  letters = alphabet.parse(four_letters)
  var beam = after(letters, [170])
  expect beam.count == 4  // a dot or a dash, at this speed or a new one
  expect beam.settle() == Settled { move: :dot, heard: level.measure(170, 100) }
  expect beam.count == 1
}

test "a fourth finished letter is overdue" {
  letters = alphabet.parse(four_letters)
  durations = List.filled_by(16, at => if at % 4 == 3 { 300 } else { 100 })
  expect not after(letters, durations[..15]).is_overdue()
  expect after(letters, durations).is_overdue()
}

test "a full window is overdue, even inside one pattern" {
  letters = alphabet.parse(four_letters)
  expect not after(letters, [100; 31]).is_overdue()
  expect after(letters, [100; 32]).is_overdue()
}
