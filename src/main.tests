// These tests run the real main on a simulated machine.
import server/scenarios { CommandResult, becomes_true, run_command, start_command }
import ./sender { Hand }

fn tapped(text: Str, hand: Hand = Hand {}) -> Text {
  hand.send(text).map(ms => "{ms}").join(" ") + "\n"
}

fn with_tool(scene: fn()) {
  files: [(Str, [u8])] = [
    ("hello", tapped("HELLO WORLD")),
    ("runes", "\u{feff}# two runes\r\n. ᚠ\r\n-. ᚢ\r\n"),
    ("clash", ". A\n. B\n"),
  ]

  scenarios.run(main, autostart: false, files: files, scene)
}

fn perfect_report(dot: Int = 100) -> Text {
  """

    Speed: {dot} ms a dot, from {dot} at the start
    Rhythm in dots: dash 3.0, inner gap 1.0, letter gap 3.0, word gap 7.0
    No letter was mistimed.

    """
}

test "it reads a file or standard input" with scenarios {
  with_tool(() => {
    expect run_command("hello") == CommandResult { stdout: "HELLO WORLD\n" + perfect_report() }
    expect run_command(each("", "-"), input: "# an E\n+100 -100 100 100 100")
      == CommandResult { stdout: "E\n" + perfect_report() }
    expect run_command("") == CommandResult {}
  })
}

test "--dot sets the starting speed" with scenarios {
  with_tool(() => {
    expect run_command("--dot 300", input: tapped("E", Hand { dot: 300.0 })).stdout
      == "E\n" + perfect_report(300)
    expect run_command(each("--dot 0", "--dot 60001", "--dot x")).exit_code == 2
  })
}

test "--alphabet replaces the built-in one" with scenarios {
  with_tool(() => {
    expect run_command("--alphabet runes", input: "100 300 300 100 100 700 300").stdout
      .starts_with("ᚠᚢ [-]\n")
    expect run_command("-a clash hello") == CommandResult {
      exit_code: 2,
      stderr: "handkey: can't use the alphabet: line 2: another letter already has this code\n",
    }

    expect run_command("-a x hello")
      == CommandResult { exit_code: 2, stderr: "handkey: \"x\": no such file or folder\n" }
  })
}

test "the text follows a live key" with scenarios {
  with_tool(() => {
    process = start_command("")
    process.type_text(tapped("HELLO"))
    expect becomes_true(1s, () => process.stdout() == "H")
    process.type_text("-3000\n")
    expect becomes_true(1s, () => process.stdout() == "HELLO\n")
    process.close_input()
    expect process.wait_for_exit(1s) == 0
  })
}

test "a mistake in the input is reported after the text before it" with scenarios {
  with_tool(() => {
    expect run_command("", input: tapped("HI") + "+100\n") == CommandResult {
      exit_code: 1,
      stdout: "HI\n",
      stderr: "handkey: line 2: two key-downs with no key-up between\n",
    }

    expect run_command("", input: tapped("HI") + "\n0") == CommandResult {
      exit_code: 1,
      stdout: "HI\n",
      stderr: "handkey: line 3: a duration has to be from 1 to 1,000,000,000,000 milliseconds\n",
    }
  })
}

test "a missing file" with scenarios {
  with_tool(() => {
    expect run_command("x")
      == CommandResult { exit_code: 2, stderr: "handkey: \"x\": no such file or folder\n" }
  })
}

test "a reader that goes away ends the tool quietly" with scenarios {
  with_tool(() => {
    process = start_command("hello")
    process.close_output()
    expect process.wait_for_exit(1m) == 141 and process.stderr() == ""
  })
}

const beginner: [u8] = embed "../examples/beginner.txt"
const readme: [u8] = embed "../README.md"

test "README.md shows what the sample prints" with scenarios {
  with_tool(() => {
    result = run_command("", input: beginner)
    expect result.exit_code == 0 and readme.contains("```\n{result.stdout}```")
  })
}
