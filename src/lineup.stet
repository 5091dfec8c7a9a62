// Lines up the letters that were read with the beginning of the text that was meant.
//
// A letter is its position in the alphabet, and a pattern outside the alphabet is none.

pub data Span { start: Size, end: Size }

pub fn Span.size(self) -> Int { @end - @start }

// An unbroken stretch of right letters, or of the others, which is a slip.
pub data Stretch { is_right: Bool, meant: Span, read: Span }

// Among equally good line-ups, an earlier case is preferred.
type Step = pair | left_out | extra

// Returns how many letters of the text were reached.
pub fn reached(stretches: [Stretch]) -> Size { stretches.last()?.meant.end else 0 }

spec fn Span.has(self, at: Int) -> Bool { @start <= at < @end }

// Whether each of this many letters is in exactly one stretch, and no later one is in any.
spec fn covers_meant(stretches: [Stretch], count: Int) -> Bool {
  every at: Int {
    stretches.count(stretch => stretch.meant.has(at)) == Int(0 <= at < count)
  }
}

spec fn covers_read(stretches: [Stretch], count: Int) -> Bool {
  every at: Int {
    stretches.count(stretch => stretch.read.has(at)) == Int(0 <= at < count)
  }
}

spec fn Stretch.pairs_equals(self, meant: [Size], read: [Size?]) -> Bool {
  @meant.end <= meant.size
    and @read.end <= read.size
    and @meant.end - @meant.start == @read.end - @read.start
    and every at in @meant.start..@meant.end { read[at - @meant.start + @read.start] == meant[at] }
}

spec fn is_beginning(read: [Size?], meant: [Size]) -> Bool {
  read.size <= meant.size and every at, letter in read { letter == meant[at] }
}

pub fn line_up(meant: [Size], read: [Size?]) -> List<Stretch> {
  // Each letter of the text is right, in one slip, or not reached.
  claim reached(result) <= meant.size and covers_meant(result, reached(result))

  // Each letter that was read is right or in one slip, and a right one is the letter that was
  // meant.
  claim covers_read(result, read.size)
  claim every stretch in result {
    if stretch.is_right { stretch.pairs_equals(meant, read) }
  }

  // A reading with no mistake has no slip, wherever it stops.
  claim if is_beginning(read, meant) {
    reached(result) == read.size and every stretch in result { stretch.is_right }
  }

  steps = best_steps(meant, read)
  var stretches = List<Stretch>(), meant_at: Size = 0, read_at: Size = 0
  while read_at < read.size {
    invariant meant_at <= meant.size and read_at <= read.size and meant_at == reached(stretches)
    invariant read_at == (stretches.last()?.read.end else 0)

    // The stretches so far cover just the letters that have been passed.
    invariant covers_meant(stretches, meant_at) and covers_read(stretches, read_at)
    invariant every stretch in stretches {
      stretch.meant.start <= stretch.meant.end
        and stretch.read.start <= stretch.read.end
        and if stretch.is_right { stretch.pairs_equals(meant, read) }
    }

    invariant if is_beginning(read, meant) {
      meant_at == read_at and every stretch in stretches { stretch.is_right }
    }

    step = steps[read_at][meant_at]
    next = Stretch {
      is_right: step is :pair and read[read_at] == meant[meant_at],
      meant: Span { start: meant_at, end: meant_at + Int(step is not :extra) },
      read: Span { start: read_at, end: read_at + Int(step is not :left_out) },
    }

    add_stretch(edit stretches, next)
    (meant_at, read_at) = (next.meant.end, next.read.end)
  }

  stretches
}

fn add_stretch(edit stretches: List<Stretch>, next: Stretch) {
  if edit stretches.last() is some(last) and last.is_right == next.is_right {
    last.meant.end = next.meant.end
    last.read.end = next.read.end
  } else {
    stretches.push(next)
  }
}

// Returns the step to take from each place in what was read, and in the text.
//
// It works back from the end. The rest of a line-up costs 1 for each letter that's not reached, and
// more than all of those for each mistake, so that a tie goes to the longest beginning.
fn best_steps(meant: [Size], read: [Size?]) -> List<List<Step>> {
  claim result.size == read.size
  claim every row in result { row.size == meant.size + 1 and row[meant.size] is :extra }
  claim if is_beginning(read, meant) {
    every at in 0..read.size { result[at][at] is :pair }
  }

  mistake = meant.size + 1
  var steps = List.filled(read.size, List.filled(meant.size + 1, Step.extra))
  var later = List.filled_by(meant.size + 1, at => meant.size - at)
  for read_at, letter in reverse read {
    invariant steps.size == read.size and later.size == meant.size + 1
    invariant every row in steps { row.size == meant.size + 1 and row[meant.size] is :extra }
    invariant every cost in later { cost >= 0 }
    invariant if is_beginning(read, meant) {
      later[read_at] == meant.size - read.size
        and every at in read_at..read.size { steps[at][at] is :pair }
    }

    var costs = later.map(cost => cost + mistake)
    for at in reverse 0..meant.size {
      invariant costs.size == later.size and every cost in costs { cost >= 0 }
      invariant every i in 0..at { costs[i] >= mistake }

      // With no mistake, pairing costs only the letters that aren't reached, and so it wins.
      invariant if is_beginning(read, meant) {
        (at > read_at
            or (costs[read_at] == meant.size - read.size and steps[read_at][read_at] is :pair))
          and every i in read_at + 1..read.size { steps[i][i] is :pair }
      }

      paired = later[at + 1] + if letter == meant[at] { 0 } else { mistake }
      left_out = costs[at + 1] + mistake
      costs[at] = min(costs[at], min(paired, left_out))
      if costs[at] == paired {
        steps[read_at][at] = :pair
      } else if costs[at] == left_out {
        steps[read_at][at] = :left_out
      }
    }

    later = costs
  }

  steps
}
