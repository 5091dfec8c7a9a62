import random
import server/scenarios { CommandResult, becomes_true, run_command, start_command, write_file }
import ./decoder { Decoder }
import ./decoding { alphabet_of, feed, rows, run_decoder }
import ./drawn { Break, Code, drawn_alphabet }
import ./level { StartingDot }
import ./main { perfect_report, run_practice, tapped, with_tool }
import ./sender { Hand, flailing, morse, passage }

fn practice_report(text: Str, durations: [Int], limit: Size = max_graded_letters) -> Text {
  decoder = run_decoder(durations, letters_to_record: limit).decoder
  decoder.graded_report(practice.parse(text, alphabet.built_in()))
}

// Sends some lines in perfect time, and returns the lines of the grades with bars between them.
fn grades_for(text: Str, sent: Str, limit: Size = max_graded_letters) -> Text {
  durations = sent.lines().flat_map(line => Hand {}.send(line) + [-3000])
  (_, grades) = practice_report(text, durations, limit).cut_text("\n\nPractice: ")
  (grades else panic("there are no grades")).lines().join(" | ")
}

test "sending a practice text perfectly gets every letter right, in any alphabet" (
  first_code: Code,
  codes: List<Code>,
  message: List<(u8, Break)>,
  dot: StartingDot,
) {
  names = "Aaé.ᚠ-🔑#HIJKLMNOPQRSTUVWXYZ".char_list()
  (known, file) = drawn_alphabet(codes + [first_code], names)

  alphabet = alphabet.parse(file)
  var decoder = Decoder(alphabet, dot, max_graded_letters), printed = "", text = ""
  for (number, after) in message + [(0, :pause)] {
    at = Int(number) % known.size
    (dots, separator) = match after {
      :letter => (3, "")
      :word => (7, " ")
      :pause => (21, " ")
    }

    feed(edit decoder, Hand { dot: F64(dot) }.tap(known[at]) + [-dots * dot], edit printed)
    text.add("{names[at]}{separator}")
  }

  count = message.size + 1
  expect decoder.graded_report(practice.parse(text, alphabet))
    == decoder.report() + "\nPractice: {count} of {count} letters right\n"
}

test "any sending is graded against any text, and the lines above the table stay" (seed: u32) {
  decoder = run_decoder(flailing(seed, 100), morse, 100, max_graded_letters).decoder
  (above_table, _) = decoder.report().cut_text("Worst timed")
  expect decoder.graded_report(practice.parse(passage, alphabet_of(morse))).starts_with(above_table)
}

test "the score counts the letters that were reached" {
  expect grades_for("HI SAM", "HI SAM") == "5 of 5 letters right"
  expect grades_for("HI SAM", "H") == "1 of 1 letters right, 4 not reached"
  expect grades_for("HI SAM", "Q")
    == "0 of 1 letters right, 4 not reached | 1x H read as Q (wrong taps)"
  expect grades_for("THE", "T[---...]")
    == "1 of 2 letters right, 1 not reached | 1x H read as [---...] (wrong taps)"
  expect grades_for("HI", "HI SAM I") == "2 of 2 letters right | 1x SAM I extra"
}

test "stopping early leaves the rest of a practice text not reached" with scenarios {
  with_tool(() => {
    input = tapped("HELLO FROM -3200 THE S", Hand { dot: 80.0 })
    stdout = """
      HELLO FROM
      THE S

      Speed: 80 ms a dot, from 80 at the start
      Rhythm in dots: dash 3.0, inner gap 1.0, letter gap 3.0, word gap 7.0
      No letter was mistimed.

      Practice: 13 of 13 letters right, 3 not reached

      """
    expect run_practice("\u{feff}Hello  from\r\nthe shed\n", input, "-p drill --dot 80")
      == CommandResult { stdout }
  })
}

test "a letter that's left out just before an early stop" with scenarios {
  with_tool(() => {
    input = tapped("HELO")
    stdout = """
      HELO

      Speed: 100 ms a dot, from 100 at the start
      Rhythm in dots: dash 3.0, inner gap 1.0, letter gap 3.0, word gap 7.0
      No letter was mistimed.

      Practice: 4 of 5 letters right, 3 not reached
      1x L left out

      """
    expect run_practice("HELLO SAM\n", input) == CommandResult { stdout }
  })
}

test "skipping ahead near the end looks like stopping early" {
  expect grades_for("HELLO FROM BEN", "HELLO BEN")
    == "5 of 8 letters right, 4 not reached | 1x FRO read as BEN (wrong taps)"
}

test "spaces are judged between right letters, and a line's end is one" {
  expect grades_for("HI\nSAM I", "HI SAM\nI") == "6 of 6 letters right"
  expect grades_for("HI SAM", "H\nI S AM") == "5 of 5 letters right | Spaces: 0 lost, 2 added"
  expect grades_for("HI SAM", "HISAM") == "5 of 5 letters right | Spaces: 1 lost, 0 added"
}

test "spaces aren't judged next to a slip, or across one" {
  expect grades_for("HI SAM", each("HIQSAM", "HI Q SAM")) == "5 of 5 letters right | 1x Q extra"
  expect grades_for("HI Q SAM", each("HISAM", "HI SAM")) == "5 of 6 letters right | 1x Q left out"
}

test "lost and added spaces, and slips that count for no letter" with scenarios {
  with_tool(() => {
    input = tapped("HELO FR OMTHE [........] OLD SHYD")
    stdout = """
      HELO FR OMTHE [........] OLD SHYD

      Speed: 100 ms a dot, from 100 at the start
      Rhythm in dots: dash 3.0, inner gap 1.0, letter gap 3.0, word gap 7.0
      Patterns outside the alphabet: 1
      No letter was mistimed.

      Practice: 17 of 19 letters right
      Spaces: 1 lost, 1 added
      1x L left out
      1x [........] extra
      1x E read as Y (wrong taps)

      """
    expect run_practice("HELLO FROM THE OLD SHED\n", input) == CommandResult { stdout }
  })
}

test "a slip says what was wrong, and each side keeps its spaces" {
  (sent, slip) = each(
    ("T[---...]ND", "H E read as [---...] (wrong gaps)"),
    ("T[--]\n[-...-.]ND", "H E read as [--] [-...-.] (wrong taps)"),
    ("TS IND", "H E read as S I (wrong lengths)"),
  )

  expect grades_for("TH END", sent) == "3 of 5 letters right | 1x {slip}"
}

test "letters that are run together are a slip with wrong gaps" with scenarios {
  with_tool(() => {
    input = tapped("TH -120 E SH -120 ED")
    stdout = """
      T[---...] S[---...]D

      Speed: 100 ms a dot, from 100 at the start
      Rhythm in dots: dash 3.0, inner gap 1.0, letter gap 3.0, word gap 7.0
      Patterns outside the alphabet: 2
      Worst timed  Code  Sent  Off by  Main fault
      H            ---      2     17%  gap after it 60% short
      D            ...-     1      1%  inner gaps 2% short
      S            --.      1      1%  inner gaps 2% short

      Practice: 3 of 7 letters right
      2x HE read as [---...] (wrong gaps)

      """
    expect run_practice("THE SHED\n", input) == CommandResult { stdout }
  })
}

test "a letter that falls apart in Morse has wrong gaps" with scenarios {
  with_tool(() => {
    (long_e, loose_c) = ("+121", "+300 -250 +100 -250 +300 -250 +100")
    script =
      "S -300 {long_e} -300 {long_e} TH -300 {long_e} {loose_c} -300 OLD S -300 {long_e} -300 A"
    input = tapped(script, file: morse)
    stdout = """
      SEE THE TETEOLD SEA

      Speed: 103 ms a dot, from 100 at the start
      Rhythm in dots: dash 2.9, inner gap 1.0, letter gap 2.8, word gap 6.8
      Worst timed  Code  Sent  Off by  Main fault
      C            -.-.     1     43%  inner gaps 147% long
      E            .        4     13%  dots 19% long
      H            ....     1      3%  dots 5% short
      T            -        1      2%  dashes 2% short
      L            .-..     1      2%  dots 3% short

      Practice: 12 of 13 letters right
      1x C read as TETE (wrong gaps)

      """
    expect run_practice("SEE THE COLD SEA\n", input, "--practice drill --alphabet morse")
      == CommandResult { stdout }
  })
}

test "a slow letter that's read as dashes has wrong lengths" with scenarios {
  with_tool(() => {
    input = tapped("THE -700") + tapped("Q -900", Hand { dot: 300.0 }) + tapped("UICK")
    stdout = """
      THE [-][-][-][-][-] UICK

      Speed: 100 ms a dot, from 100 at the start
      Rhythm in dots: dash 3.0, inner gap 1.0, letter gap 3.0, word gap 7.2
      Patterns outside the alphabet: 5
      Worst timed  Code   Sent  Off by  Main fault
      Q            .....     1    200%  dots 200% long

      Practice: 7 of 8 letters right
      1x Q read as [-][-][-][-][-] (wrong lengths)

      """
    expect run_practice("THE QUICK\n", input) == CommandResult { stdout }
  })
}

test "slips that differ in their spaces aren't identical" {
  expect grades_for("ABCD EFGH", "AQQBCD EQ QFGH")
    == "8 of 8 letters right | 1x QQ extra | 1x Q Q extra"
}

test "the ten commonest slips are listed, and on a tie the earliest first" {
  text = "THE " + "SAM ".repeat(15)
  sent = "THE " + "987654321Z0Y0Y0".char_list().map(extra => "{extra}SAM").join(" ")
  once = "98765432".char_list().map(extra => "1x {extra} extra").join(" | ")
  expect grades_for(text, sent) == "48 of 48 letters right | 3x 0 extra | 2x Y extra | {once}"
}

test "only the ten commonest slips are printed" with scenarios {
  with_tool(() => {
    input = tapped("THE 1SAM 2SAM 3SAM 4SAM 5SAM 6SAM 7SAM 8SAM 9SAM 0SAM ZSAM ZSAM")
    stdout = """
      THE 1SAM 2SAM 3SAM 4SAM 5SAM 6SAM 7SAM 8SAM 9SAM 0SAM ZSAM ZSAM

      Speed: 100 ms a dot, from 100 at the start
      Rhythm in dots: dash 3.0, inner gap 1.0, letter gap 3.0, word gap 7.0
      No letter was mistimed.

      Practice: 39 of 39 letters right
      2x Z extra
      1x 1 extra
      1x 2 extra
      1x 3 extra
      1x 4 extra
      1x 5 extra
      1x 6 extra
      1x 7 extra
      1x 8 extra
      1x 9 extra

      """
    expect run_practice("THE{" SAM".repeat(12)}\n", input) == CommandResult { stdout }
  })
}

test "letters past the limit aren't graded" {
  expect grades_for("HI SAM", "HI SAM", 5) == "5 of 5 letters right"
  expect grades_for("HI SAM", each("HI SAM", "HI SA\n[.]"), 4)
    == "4 of 4 letters right, 1 not reached | Only the first 4 were marked."
}

test "there are no grades on silence" { expect practice_report("HI", [-5000]) == "" }

test "there are no grades without a report" with scenarios {
  with_tool(() => {
    expect run_practice("HI", "-100\n") == CommandResult {}
    input = tapped("HI") + "+100\n"
    expect run_practice("HI", input) == run_command("", input: input)
  })
}

test "practice follows a live key, and Ctrl-C prints the grades" with scenarios {
  with_tool(() => {
    write_file("drill", "Hello from Sam again")
    process = start_command("-p drill")
    process.type_text(tapped("HELLO FROM SAM"))
    expect becomes_true(1s, () => process.stdout() == "HELLO FRO")
    process.signal(:int)
    expect process.wait_for_exit(1s) == 130 and process.stderr() == ""
    expect process.stdout()
      == "HELLO FROM SAM\n{perfect_report()}\nPractice: 12 of 12 letters right, 5 not reached\n"
  })
}

fn blamed(text: Str, durations: [Int], limit: Size = max_graded_letters) -> List<Text> {
  rows(practice_report(text, durations, limit))
}

test "a slip's marks count for the letter that was meant" {
  // O is .--, so two of its five signals are a third as long as they should be. 3^(2/5) is 1.55.
  expect blamed("TO", Hand {}.send("TE")) == ["O .-- 1 55% dashes 67% short"]
}

test "short dashes are blamed on the O that was meant" with scenarios {
  with_tool(() => {
    short_o = "+100 -100 +120 -100 +120"
    input = tapped("G -300 {short_o} -300 {short_o} -300 D F -300 {short_o} -300 X")
    stdout = """
      GEED FEX

      Speed: 108 ms a dot, from 100 at the start
      Rhythm in dots: dash 2.8, inner gap 0.9, letter gap 2.8, word gap 6.6
      Worst timed  Code  Sent  Off by  Main fault
      O            .--      3     36%  dashes 60% short
      D            ...-     1      4%  dots 7% short
      X            ----     1      1%  dashes 1% short
      F            .---     1      1%  dots 5% short

      Practice: 4 of 7 letters right
      1x OO read as EE (wrong lengths)
      1x O read as E (wrong lengths)

      """
    expect run_practice("GOOD FOX\n", input) == CommandResult { stdout }
  })
}

test "a slip's letter answers for the gap after it, unless the text ends a word there" {
  expect blamed("THEN", Hand {}.send("T[---...]N")) == ["H --- 1 20% gap after it 67% short"]
  expect blamed("TH EN", Hand {}.send("T[---...]N")) == []

  // That goes for its last letter too, however the gap was read.
  expect blamed("THE", Hand {}.send("T[-][--] E")) == ["H --- 1 38% inner gaps 73% long"]
  expect blamed("TH E", Hand {}.send("T[-][--]E")) == ["H --- 1 25% inner gaps 73% long"]
}

test "practice doesn't call a short word gap long" with scenarios {
  with_tool(() => {
    input = tapped("HI -400 SAM")
    stdout = """
      HISAM

      Speed: 100 ms a dot, from 100 at the start
      Rhythm in dots: dash 3.0, inner gap 1.0, letter gap 3.1, word gap 7.0
      Worst timed  Code  Sent  Off by  Main fault
      S            --.      1      1%  gap after it 4% short
      A            .-.      1      1%  gap after it 3% short

      Practice: 5 of 5 letters right
      Spaces: 1 lost, 0 added

      """
    expect run_practice("HI SAM\n", input) == CommandResult { stdout }
  })
}

test "without practice, a lost space is a long letter gap" with scenarios {
  with_tool(() => {
    input = tapped("HI -400 SAM")
    stdout = """
      HISAM

      Speed: 100 ms a dot, from 100 at the start
      Rhythm in dots: dash 3.0, inner gap 1.0, letter gap 3.1, word gap 7.0
      Worst timed  Code  Sent  Off by  Main fault
      I            -..      1      5%  gap after it 33% long
      S            --.      1      1%  gap after it 4% short
      A            .-.      1      1%  gap after it 3% short

      """
    expect run_command("", input: input) == CommandResult { stdout }
  })
}

test "a lost space is left out of its letter's average" with scenarios {
  with_tool(() => {
    long_i = "+366 -100 +100 -100 +100"
    input = tapped("H -360 {long_i} -400 SAM")
    stdout = """
      HISAM

      Speed: 100 ms a dot, from 100 at the start
      Rhythm in dots: dash 3.0, inner gap 1.0, letter gap 3.1, word gap 7.0
      Worst timed  Code  Sent  Off by  Main fault
      I            -..      1      5%  dashes 22% long
      H            ---      1      3%  gap after it 20% long
      S            --.      1      2%  dashes 3% short
      A            .-.      1      1%  gap after it 5% short
      M            .-.-     1      1%  dashes 2% short

      Practice: 5 of 5 letters right
      Spaces: 1 lost, 0 added

      """
    expect run_practice("HI SAM\n", input) == CommandResult { stdout }
  })
}

test "a lost space isn't blamed on the right letter before a slip" with scenarios {
  with_tool(() => {
    input = tapped("HI -400 XAM")
    stdout = """
      HIXAM

      Speed: 100 ms a dot, from 100 at the start
      Rhythm in dots: dash 3.0, inner gap 1.0, letter gap 3.1, word gap 7.0
      Worst timed  Code  Sent  Off by  Main fault
      A            .-.      1      1%  gap after it 3% short

      Practice: 4 of 5 letters right
      1x S read as X (wrong taps)

      """
    expect run_practice("HI SAM\n", input) == CommandResult { stdout }
  })
}

// Only S and D end its words, and neither is anywhere else.
test "no letter is blamed for a gap where the text ends a word, whatever is sent" (seed: u32) {
  var rng = random.new(seed)
  text = "AS TED EATS D TEAS"
  var durations = List<Int>()
  for symbol in "{text}EAT".replace(" ", "").chars {
    if rng.chance(0.1) { continue }
    hand = Hand {
      dot: if rng.chance(0.2) { 50.0 } else { 100.0 },
      letter_gap: 1.0 + 7.0 * rng.float(),
      jitter: 0.2 * rng.float(),
    }

    code = sender.encode(if rng.chance(0.1) { "O" } else { "{symbol}" })
    durations += hand.tap("{code} ", rng.below(1 << 30))
  }

  expect not blamed(text, durations)
    .any(row => row[0] is 'S' | 'D' and row.contains("gap after it"))
}

test "a long pause in a slip isn't measured" {
  (start, pause) = (Hand {}.send("T[-]"), [-3000])
  expect blamed("THE", start + pause + Hand {}.send("[--]E")) == []

  // The signals after it are still taken for the right ones. One of these four is 3 times too long.
  expect blamed("THE", start + pause + Hand {}.send("[-][-]") + pause + Hand {}.send("E"))
    == ["H --- 1 32% inner gaps 200% long"]
}

test "a slip is measured by the estimates from before it, even if a new speed begins in it" {
  durations = Hand {}.send("THE ") + Hand { dot: 200.0 }.send("[---...] SAM")
  expect blamed("THE H E SAM", durations)
    == ["E ... 2 41% dots 41% long", "H --- 2 37% dashes 41% long"]
}

test "other slips count for no letter, nor in Sent" {
  (e, long_e) = (Hand {}.send("E "), [100, -100, 100, -100, 120])
  expect blamed("Q", long_e) == []
  expect blamed("SAM E", e + Hand {}.send("SAM ") + long_e) == ["E ... 1 4% dots 6% long"]
  expect blamed("S EAM E", Hand {}.send("S AM ") + long_e) == ["E ... 1 4% dots 6% long"]
}

test "a right letter is blamed for a speed that a slip undoes, or a letter past the limit" {
  durations = Hand {}.send("THE ") + Hand { dot: 50.0 }.tap("..... ") + Hand {}.send("UICK")
  (text, limit) = each(("THE QUICK", 8), ("THE Q0ICK", 8), ("THE QUICK", 4))
  expect blamed(text, durations, limit) == ["Q ..... 1 100% dots 50% short"]
  expect blamed(text, durations, 3) == []
}

test "letters are measured by the estimates that a survey found" {
  sent = "CQ DE ".repeat(16) + "SAM ".repeat(8)
  worst = blamed(sent, Hand { letter_gap: 2.0, word_gap: 3.6 }.send(sent))
  expect not worst.is_empty() and worst.all(row => row[0] is 'C' | 'D')
}
