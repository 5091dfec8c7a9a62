import server/scenarios { CommandResult, run_command }
import ./decoding { report_on, rows }
import ./main { tapped, with_tool }
import ./sender { Hand }

test "perfect sending has nothing to mend" {
  expect report_on(Hand {}.send("HELLO [.] WORLD")) == """

    Speed: 100 ms a dot, from 100 at the start
    Rhythm in dots: dash 3.0, inner gap 1.0, letter gap 3.0, word gap 7.0
    Patterns outside the alphabet: 1
    No letter was mistimed.

    """
}

test "there's no report on silence" { expect report_on([-5000]) == "" }

test "one long dash, worked by hand" {
  // T is ..-, so one of its five signals is 1.5 times too long, and the fifth root of that is 1.08.
  durations = Hand {}.send("SEA ") + [100, -100, 100, -100, 450]
  expect rows(report_on(durations)) == ["T ..- 1 8% dashes 50% long"]
}

test "errors that cancel out are called uneven" {
  expect rows(report_on([130, -100, 100, -100, 80]))[0].ends_with("dots uneven")
}

test "the letter that's always fumbled comes first, with its fault" {
  (fumble, fault) = each(
    (Hand { dash: 2.0 }, "dashes"),
    (Hand { inner_gap: 1.4 }, "inner gaps"),
    (Hand { letter_gap: 1.7 }, "gap after it"),
  )

  var durations = List<Int>()
  for seed in 0..4 {
    durations += Hand { jitter: 0.03 }.tap(sender.encode("AND THE BEST OF T") + " ", seed)
    durations += fumble.tap(sender.encode("W") + " ") + Hand { jitter: 0.03 }.send("O ", seed)
  }

  worst = rows(report_on(durations))
  expect worst.size == 5
  expect worst[0].starts_with("W .--. 4 ")
  expect worst[0].contains(fault)
}

test "a steady personal rhythm and speed are measured" {
  hand = Hand { dot: 150.0, dash: 2.5, inner_gap: 1.2, letter_gap: 2.2, word_gap: 6.0 }
  report = report_on(hand.send(sender.passage + " " + sender.passage))
  expect report.contains("Speed: 150 ms a dot, from 100 at the start")
  expect report.contains("dash 2.5, inner gap 1.2, letter gap 2.2, word gap 6.0")
}

test "a letter whose error rounds to 0% isn't listed" {
  expect report_on([100, -100, 100, -100, 303]).ends_with("No letter was mistimed.\n")
  expect rows(report_on([100, -100, 100, -100, 312])) == ["T ..- 1 1% dashes 4% long"]
}

test "a letter answers for the gap after it, unless that ends a word" {
  (e, t) = (Hand {}.send("E"), Hand {}.send("T"))
  expect rows(report_on(e + [-360] + t)) == ["E ... 1 3% gap after it 20% long"]
  expect report_on(e + [-840] + t).ends_with("No letter was mistimed.\n")
}

test "the start of a new speed counts as well timed" {
  report = report_on(Hand {}.send("SEA ") + Hand { dot: 200.0 }.send("SIDE"))
  expect report.contains("Speed: 200 ms") and report.ends_with("No letter was mistimed.\n")
}

// In a shorter letter, two changes of speed aren't always believed.
test "a letter of five marks is blamed for a speed of its own, and not for one that lasts" {
  (dot, off_by) = each((50.0, "100%"), (200.0, "100%"), (25.0, "300%"))
  gap = Hand { dot, letter_gap: each(3.0, 7.0, 100.0) }.tap(" ")
  for letter, code in sender.codes_of() {
    if code.size < 5 { continue }
    before = Hand {}.send("THE ") + Hand { dot }.tap(code) + gap
    undone = rows(report_on(before + Hand {}.send("[.-.-.-]")))
    expect undone.size == 1 and undone[0].starts_with("{letter} {code} 1 {off_by} ")
    expect report_on(before + Hand { dot }.send("AND")).ends_with("No letter was mistimed.\n")
  }
}

test "a new speed that lasts isn't reported" with scenarios {
  with_tool(() => {
    input = tapped("THE -700") + tapped("QUICK", Hand { dot: 50.0 })
    stdout = """
      THE QUICK

      Speed: 50 ms a dot, from 100 at the start
      Rhythm in dots: dash 3.0, inner gap 1.0, letter gap 3.0, word gap 7.0
      No letter was mistimed.

      """
    expect run_command("", input: input) == CommandResult { stdout }
  })
}

test "a letter that's rushed is reported" with scenarios {
  with_tool(() => {
    input = tapped("THE -700") + tapped("Q -150", Hand { dot: 50.0 }) + tapped("UICK")
    stdout = """
      THE QUICK

      Speed: 100 ms a dot, from 100 at the start
      Rhythm in dots: dash 3.0, inner gap 1.0, letter gap 3.0, word gap 7.0
      Worst timed  Code   Sent  Off by  Main fault
      Q            .....     1    100%  dots 50% short

      """
    expect run_command("", input: input) == CommandResult { stdout }
  })
}

test "a letter that's rushed once in two is reported by its average" with scenarios {
  with_tool(() => {
    input = tapped("THE -700") + tapped("Q -150", Hand { dot: 50.0 }) + tapped("UICK QUIZ")
    stdout = """
      THE QUICK QUIZ

      Speed: 100 ms a dot, from 100 at the start
      Rhythm in dots: dash 3.0, inner gap 1.0, letter gap 3.0, word gap 7.0
      Worst timed  Code   Sent  Off by  Main fault
      Q            .....     2     41%  dots 29% short

      """
    expect run_command("", input: input) == CommandResult { stdout }
  })
}
