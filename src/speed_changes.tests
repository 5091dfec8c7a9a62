// Tries how a change of speed is read, including README.md's promise on slowing down.
import random
import server/scenarios { CommandResult, run_command }
import ./decoding { decode }
import ./level { StartingDot }
import ./main { tapped, with_tool }
import ./sender { Hand }

test "a sudden change of speed is followed" {
  var durations = Hand { jitter: 0.1 }.send("THE QUICK ", 1)
  durations += Hand { dot: 220.0, jitter: 0.1 }.send("BROWN FOX JUMPS ", 2)
  durations += Hand { dot: 80.0, jitter: 0.1 }.send("OVER THE LAZY DOG", 3)
  expect decode(durations) == "THE QUICK BROWN FOX JUMPS OVER THE LAZY DOG"
}

test "a sudden change of five times is followed at once" {
  durations = Hand {}.send("THE QUICK ") + Hand { dot: each(20.0, 500.0) }.send("BROWN FOX")
  expect decode(durations) == "THE QUICK BROWN FOX"
}

test "a bounce or a stuck key doesn't throw off the speed" {
  var durations = Hand { jitter: 0.05 }.send("THE QUICK BROWN FOX")
  durations[6] = 20_000  // the first dash of H
  durations[18] = 3      // the first dot of Q
  expect decode(durations) == "THE QUICK BROWN FOX"
}

// The last dash and the word gap would also pass for a slow dot and a slow letter gap.
test "slowing down between words doesn't change the letter before" {
  had: List<Int> = [
    356, -104, 337, -85, 268, -372, 136, -97, 309, -96, 89, -319, 85, -138, 78, -98, 105, -115, 333,
  ]
  expect decode(had + [-848] + Hand { dot: 300.0 }.send("AND")) == "HAD AND"
}

// At a third of the speed, E looks just like three clear dashes that are each a pattern.
test "slow dots are still followed as a change of speed" {
  durations = Hand { jitter: 0.15 }.send("THE QUICK ", 1) + Hand { dot: 300.0 }.send("EAT")
  expect decode(durations) == "THE QUICK EAT"
}

test "a word that's three times as slow is read, though it starts with two dots" with scenarios {
  with_tool(() => {
    input = tapped("THE -700") + tapped("COLD", Hand { dot: 300.0 })
    stdout = """
      THE COLD

      Speed: 300 ms a dot, from 100 at the start
      Rhythm in dots: dash 3.0, inner gap 1.0, letter gap 3.0, word gap 7.0
      No letter was mistimed.

      """
    expect run_command("", input: input) == CommandResult { stdout }
  })
}

test "a word that's three times as slow is read, though it starts with a dot" with scenarios {
  with_tool(() => {
    input = tapped("HELLO -560", Hand { dot: 80.0 }) + tapped("FROM SAM", Hand { dot: 240.0 })
    stdout = """
      HELLO FROM SAM

      Speed: 240 ms a dot, from 80 at the start
      Rhythm in dots: dash 3.0, inner gap 1.0, letter gap 3.0, word gap 7.0
      No letter was mistimed.

      """
    expect run_command("--dot 80", input: input) == CommandResult { stdout }
  })
}

test "a real lone dash is kept, if what follows doesn't make it a slow dot" {
  stray = Hand {}.send("THE [-]")
  slow = Hand { dot: each(200.0, 250.0, 400.0, 500.0) }
  expect decode(stray + [-300] + slow.send("HAT")) == "THE [-]HAT"
  expect decode(stray + [-700] + Hand { dot: 300.0 }.send("HAT")) == "THE [-] HAT"
  expect decode(stray + [-300, 180, -100] + Hand {}.tap(".-..")) == "THE [-]2"
}

test "two lone dashes aren't taken for dots that are three times as slow" with scenarios {
  with_tool(() => {
    input = tapped("THE [-][-]O")
    stdout = """
      THE [-][-]O

      Speed: 100 ms a dot, from 100 at the start
      Rhythm in dots: dash 3.0, inner gap 1.0, letter gap 3.0, word gap 7.0
      Patterns outside the alphabet: 2
      No letter was mistimed.

      """
    expect run_command("", input: input) == CommandResult { stdout }
  })
}

test "any letter that doesn't begin with three dots is read at any speed down to a fifth" {
  set_time_limit(120s)
  before = Hand {}.send("THE ")
  for name, code in sender.codes_of() {
    if code.starts_with("...") { continue }
    for dot in 100..=500 {
      expect decode(before + Hand { dot: F64(dot) }.tap(code)) == "THE {name}"
    }
  }
}

// Returns a word of built-in letters.
fn draw_word(size: Int, edit rng: random.Rng) -> Text {
  names = sender.codes_of().keys()
  List.filled_by(size, _ => "{names[rng.below(names.size)]}").join("")
}

test "a perfect sender who slows by up to five times at a word is read exactly" (
  seed: u32,
  dot: StartingDot,
) {
  var rng = random.new(seed)
  earlier =
    draw_word(1, edit rng) + " ".repeat(rng.below(2)) + draw_word(2 + rng.below(4), edit rng)
  later = draw_word(rng.below(3), edit rng) + " " + draw_word(1 + rng.below(3), edit rng)
  (gap, separator) = if rng.chance(0.75) { (7, " ") } else { (21, "\n") }
  before = Hand { dot: F64(dot) }.send(earlier) + [-gap * dot]

  // At three times, the slow dots are exact dashes.
  slow = Hand { dot: F64(if rng.chance(0.25) { 3 * dot } else { dot + rng.below(4 * dot + 1) }) }
  for name, code in sender.codes_of() {
    if code.starts_with("...") { continue }
    expect decode(before + slow.send("{name}{later}"), dot: dot)
      == "{earlier}{separator}{name}{later}"
  }
}
