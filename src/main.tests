// These tests run the real main on a simulated machine. They cover its input, its options and
// Ctrl-C. Every other rule has its cases beside its other tests, which use the helpers here.
import random
import server/scenarios { CommandResult, becomes_true, run_command, start_command, write_file }
import ./sender { Hand, built_in, morse }

// Returns the input for a script such as "TH -120 E SHED". The hand sends its words, with word gaps
// between them. A signed number is one duration, and a key-up takes the place of a word gap.
pub fn tapped(script: Str, hand: Hand = Hand {}, file: [u8] = built_in) -> Text {
  var durations = List<Int>()
  for word in script.words() {
    next: List<Int> = if word[0] is '+' | '-' and word.to_int() is some(ms) {
      [ms]
    } else {
      hand.send(word, durations.size, file)
    }

    if next[0] > 0 and durations.last() is some(last) and last > 0 { durations += hand.send(" ") }
    durations += next
  }

  durations.map(ms => "{ms}").join(" ") + "\n"
}

pub fn with_tool(scene: fn()) {
  files: [(Str, [u8])] = [
    ("hello", tapped("HELLO WORLD")),
    ("runes", "\u{feff}# two runes\r\n. ᚠ\r\n-. ᚢ\r\n"),
    ("morse", morse),
    ("empty", "# no letters yet\n"),
    ("clash", ". A\n. B\n"),
  ]

  scenarios.run(main, autostart: false, files: files, scene)
}

pub fn perfect_report(dot: Int = 100) -> Text {
  """

    Speed: {dot} ms a dot, from {dot} at the start
    Rhythm in dots: dash 3.0, inner gap 1.0, letter gap 3.0, word gap 7.0
    No letter was mistimed.

    """
}

pub fn run_practice(text: [u8], input: Str, args: Str = "--practice drill") -> CommandResult {
  write_file("drill", text)
  run_command(args, input: input)
}

test "it reads a file or standard input" with scenarios {
  with_tool(() => {
    expect run_command("hello") == CommandResult { stdout: "HELLO WORLD\n" + perfect_report() }
    expect run_command(each("", "-"), input: "# an E\n+100 -100 100 100 100")
      == CommandResult { stdout: "E\n" + perfect_report() }
    expect run_command("") == CommandResult {}
  })
}

test "the input may have no signs, key-ups in pieces, comments, tabs and CR LF" with scenarios {
  with_tool(() => {
    input = "# no signs, and key-ups in pieces\n"
      + "300 100 300 100 300 -120 -180# H\r\n"
      + "300\t100 100 100 100 -2000 -100\n"
      + "100 100 300 100 100"
    expect run_command("", input: input) == CommandResult { stdout: "HI\nA\n" + perfect_report() }
  })
}

test "--dot sets the starting speed" with scenarios {
  with_tool(() => {
    expect run_command("--dot 300", input: tapped("E", Hand { dot: 300.0 })).stdout
      == "E\n" + perfect_report(300)
    expect run_command(each("--dot 0", "--dot 60001", "--dot x")).exit_code == 2
  })
}

test "the text follows a live key" with scenarios {
  with_tool(() => {
    process = start_command("")
    process.type_text(tapped("HELLO"))
    expect becomes_true(1s, () => process.stdout() == "H")
    process.type_text("-3000\n")
    expect becomes_true(1s, () => process.stdout() == "HELLO\n")
    process.close_input()
    expect process.wait_for_exit(1s) == 0
  })
}

test "an unknown pattern is printed while it's still being tapped" with scenarios {
  with_tool(() => {
    process = start_command("")

    // The last 16 key-downs can still be revised.
    process.type_text("+300 -100\n".repeat(24))
    expect becomes_true(1s, () => process.stdout() == "[--------")
    process.type_text("-3000\n")
    expect becomes_true(1s, () => process.stdout() == "[{"-".repeat(24)}]\n")
    process.close_input()
    expect process.wait_for_exit(1s) == 0
  })
}

test "Ctrl-C prints the letters that are held back, and the report" with scenarios {
  with_tool(() => {
    process = start_command("")
    process.type_text(tapped("HELLO FROM SAM"))
    expect becomes_true(1s, () => process.stdout() == "HELLO FRO")
    process.signal(:int)
    expect process.wait_for_exit(1s) == 130
    expect process.stdout() == "HELLO FROM SAM\n" + perfect_report() and process.stderr() == ""
  })
}

test "Ctrl-C after any byte is like the end of the durations that are whole" (seed: u32)
    with scenarios {
  var rng = random.new(seed)
  hand = Hand { jitter: 0.3 * rng.float() }
  sending = "+" + tapped("HI [......]", hand) + "-9000 # a new line\n" + tapped("SAM", hand)
  typed = sending[..rng.below(sending.size + 1)]
  whole = typed[..(typed.bytes.find_last_where(byte => byte.is_space()) else 0)]
  with_tool(() => {
    process = start_command("")
    process.type_text(typed)
    expect process.wait_for_exit(1s) is none
    process.signal(:int)
    expect process.wait_for_exit(1s) == 130
    expect process.stdout() == run_command("", input: whole).stdout and process.stderr() == ""
  })
}

test "Ctrl-C ignores a last number or sign with nothing after it" with scenarios {
  with_tool(() => {
    process = start_command("")
    process.type_text(tapped("HELLO") + "-100 " + each("+", "-", "0", "+3", "300"))
    expect becomes_true(1s, () => process.stdout() == "H")
    process.signal(:int)
    expect process.wait_for_exit(1s) == 130
    expect process.stdout() == "HELLO\n" + perfect_report() and process.stderr() == ""
  })
}

test "a mistake in the input is reported after the text before it" with scenarios {
  with_tool(() => {
    expect run_command("", input: tapped("HI") + "+100\n") == CommandResult {
      exit_code: 1,
      stdout: "HI\n",
      stderr: "handkey: line 2: two key-downs with no key-up between\n",
    }

    expect run_command("", input: tapped("HI") + "\n0") == CommandResult {
      exit_code: 1,
      stdout: "HI\n",
      stderr: "handkey: line 3: a duration has to be from 1 to 1,000,000,000,000 milliseconds\n",
    }
  })
}

test "a duration that isn't a whole number is a mistake" with scenarios {
  with_tool(() => {
    input = tapped("HI") + "-700 +1.5 -100 +100\n"
    problem = "expected whole milliseconds, such as +100 for a key-down or -100 for a key-up"
    expect run_command("", input: input)
      == CommandResult { exit_code: 1, stdout: "HI\n", stderr: "handkey: line 2: {problem}\n" }
  })
}

test "a missing file" with scenarios {
  with_tool(() => {
    expect run_command("x")
      == CommandResult { exit_code: 2, stderr: "handkey: \"x\": no such file or folder\n" }
  })
}

test "a reader that goes away ends the tool quietly" with scenarios {
  with_tool(() => {
    process = start_command("hello")
    process.close_output()
    expect process.wait_for_exit(1m) == 141 and process.stderr() == ""
  })
}

const beginner: [u8] = embed "../examples/beginner.txt"
const drill: [u8] = embed "../examples/drill.txt"
const attempt: [u8] = embed "../examples/attempt.txt"
const readme: [u8] = embed "../README.md"

test "README.md shows what the sample prints" with scenarios {
  with_tool(() => {
    result = run_command("", input: beginner)
    expect result.exit_code == 0 and readme.contains("```\n{result.stdout}```")
  })
}

test "README.md shows what the practice sample prints" with scenarios {
  with_tool(() => {
    result = run_practice(drill, attempt.utf8_lossy())
    expect result.exit_code == 0 and readme.contains("```\n{result.stdout}```")
  })
}
