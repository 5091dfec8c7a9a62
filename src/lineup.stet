// Lines up the letters that were read with the beginning of the text that was meant.
//
// A letter is its position in the alphabet, and a pattern outside the alphabet is none.

pub data Span { start: Size, end: Size }

pub fn Span.size(self) -> Int { @end - @start }

// An unbroken stretch of right letters, or of the others, which is a slip.
pub data Stretch { is_right: Bool, meant: Span, read: Span }

// Among equally good line-ups, an earlier case is preferred.
type Step = pair | left_out | extra

// The letters of the text after the last stretch are not reached.
pub fn line_up(meant: [Size], read: [Size?]) -> List<Stretch> {
  steps = best_steps(meant, read)
  var stretches = List<Stretch>(), meant_at: Size = 0, read_at: Size = 0
  while read_at < read.size {
    step = steps[read_at][meant_at]
    next = Stretch {
      is_right: step is :pair and read[read_at] == meant[meant_at],
      meant: Span { start: meant_at, end: meant_at + Int(step is not :extra) },
      read: Span { start: read_at, end: read_at + Int(step is not :left_out) },
    }

    add_stretch(edit stretches, next)
    (meant_at, read_at) = (next.meant.end, next.read.end)
  }

  stretches
}

fn add_stretch(edit stretches: List<Stretch>, next: Stretch) {
  if edit stretches.last() is some(last) and last.is_right == next.is_right {
    last.meant.end = next.meant.end
    last.read.end = next.read.end
  } else {
    stretches.push(next)
  }
}

// Returns the step to take from each place in what was read, and in the text.
//
// It works back from the end. The rest of a line-up costs 1 for each letter that's not reached, and
// more than all of those for each mistake, so that a tie goes to the longest beginning.
fn best_steps(meant: [Size], read: [Size?]) -> List<List<Step>> {
  mistake = meant.size + 1
  var steps = List.filled(read.size, List.filled(meant.size + 1, Step.extra))
  var later = List.filled_by(meant.size + 1, at => meant.size - at)
  for read_at, letter in reverse read {
    var costs = later.map(cost => cost + mistake)
    for at in reverse 0..meant.size {
      paired = later[at + 1] + if letter == meant[at] { 0 } else { mistake }
      left_out = costs[at + 1] + mistake
      costs[at] = min(costs[at], min(paired, left_out))
      if costs[at] == paired {
        steps[read_at][at] = :pair
      } else if costs[at] == left_out {
        steps[read_at][at] = :left_out
      }
    }

    later = costs
  }

  steps
}
