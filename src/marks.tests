import random
import ./decoding { rows, run_decoder }
import ./sender { Hand }

fn practice_report(text: Str, durations: [Int], limit: Size = max_letters) -> Text {
  decoder = run_decoder(durations, letters_to_record: limit).decoder
  decoder.marked_report(practice.parse(text, alphabet.built_in()))
}

// Sends some lines in perfect time, and returns the lines of the marks with bars between them.
fn marks_for(text: Str, sent: Str, limit: Size = max_letters) -> Text {
  durations = sent.lines().flat_map(line => Hand {}.send(line) + [-3000])
  (_, marks) = practice_report(text, durations, limit).cut_text("\n\nPractice: ")
  (marks else panic("there are no marks")).lines().join(" | ")
}

test "the score counts the letters that were reached" {
  expect marks_for("HI SAM", "HI SAM") == "5 of 5 letters right"
  expect marks_for("HI SAM", "H") == "1 of 1 letters right, 4 not reached"
  expect marks_for("HI SAM", "Q")
    == "0 of 1 letters right, 4 not reached | 1x H read as Q (wrong taps)"
  expect marks_for("THE", "T[---...]")
    == "1 of 2 letters right, 1 not reached | 1x H read as [---...] (wrong taps)"
  expect marks_for("HI", "HI SAM I") == "2 of 2 letters right | 1x SAM I extra"
}

test "spaces are judged between right letters, and a line's end is one" {
  expect marks_for("HI\nSAM I", "HI SAM\nI") == "6 of 6 letters right"
  expect marks_for("HI SAM", "H\nI S AM") == "5 of 5 letters right | Spaces: 0 lost, 2 added"
  expect marks_for("HI SAM", "HISAM") == "5 of 5 letters right | Spaces: 1 lost, 0 added"
}

test "spaces aren't judged next to a slip, or across one" {
  expect marks_for("HI SAM", each("HIQSAM", "HI Q SAM")) == "5 of 5 letters right | 1x Q extra"
  expect marks_for("HI Q SAM", each("HISAM", "HI SAM")) == "5 of 6 letters right | 1x Q left out"
}

test "a slip says what was wrong, and each side keeps its spaces" {
  (sent, slip) = each(
    ("T[---...]ND", "H E read as [---...] (wrong gaps)"),
    ("T[--]\n[-...-.]ND", "H E read as [--] [-...-.] (wrong taps)"),
    ("TS IND", "H E read as S I (wrong lengths)"),
  )

  expect marks_for("TH END", sent) == "3 of 5 letters right | 1x {slip}"
}

test "slips that differ in their spaces aren't identical" {
  expect marks_for("ABCD EFGH", "AQQBCD EQ QFGH")
    == "8 of 8 letters right | 1x QQ extra | 1x Q Q extra"
}

test "the ten commonest slips are listed, and on a tie the earliest first" {
  text = "THE " + "SAM ".repeat(15)
  sent = "THE " + "987654321Z0Y0Y0".char_list().map(extra => "{extra}SAM").join(" ")
  once = "98765432".char_list().map(extra => "1x {extra} extra").join(" | ")
  expect marks_for(text, sent) == "48 of 48 letters right | 3x 0 extra | 2x Y extra | {once}"
}

test "letters past the limit aren't marked" {
  expect marks_for("HI SAM", "HI SAM", 5) == "5 of 5 letters right"
  expect marks_for("HI SAM", each("HI SAM", "HI SA\n[.]"), 4)
    == "4 of 4 letters right, 1 not reached | Only the first 4 were marked."
}

test "there are no marks on silence" { expect practice_report("HI", [-5000]) == "" }

fn blamed(text: Str, durations: [Int], limit: Size = max_letters) -> List<Text> {
  rows(practice_report(text, durations, limit))
}

test "a slip's marks count for the letter that was meant" {
  // O is .--, so two of its five signals are a third as long as they should be. 3^(2/5) is 1.55.
  expect blamed("TO", Hand {}.send("TE")) == ["O .-- 1 55% dashes 67% short"]
}

test "a slip's letter answers for the gap after it, unless the text ends a word there" {
  expect blamed("THEN", Hand {}.send("T[---...]N")) == ["H --- 1 20% gap after it 67% short"]
  expect blamed("TH EN", Hand {}.send("T[---...]N")) == []

  // That goes for its last letter too, however the gap was read.
  expect blamed("THE", Hand {}.send("T[-][--] E")) == ["H --- 1 38% inner gaps 73% long"]
  expect blamed("TH E", Hand {}.send("T[-][--]E")) == ["H --- 1 25% inner gaps 73% long"]
}

// Only S and D end its words, and neither is anywhere else.
test "no letter is blamed for a gap where the text ends a word, whatever is sent" (seed: u32) {
  var rng = random.new(seed)
  text = "AS TED EATS D TEAS"
  var durations = List<Int>()
  for symbol in "{text}EAT".replace(" ", "").chars {
    if rng.chance(0.1) { continue }
    hand = Hand {
      dot: if rng.chance(0.2) { 50.0 } else { 100.0 },
      letter_gap: 1.0 + 7.0 * rng.float(),
      jitter: 0.2 * rng.float(),
    }

    code = sender.encode(if rng.chance(0.1) { "O" } else { "{symbol}" })
    durations += hand.tap("{code} ", rng.below(1 << 30))
  }

  expect not blamed(text, durations)
    .any(row => row[0] is 'S' | 'D' and row.contains("gap after it"))
}

test "a long pause in a slip isn't measured" {
  (start, pause) = (Hand {}.send("T[-]"), [-3000])
  expect blamed("THE", start + pause + Hand {}.send("[--]E")) == []

  // The signals after it are still taken for the right ones. One of these four is 3 times too long.
  expect blamed("THE", start + pause + Hand {}.send("[-][-]") + pause + Hand {}.send("E"))
    == ["H --- 1 32% inner gaps 200% long"]
}

test "a slip is measured by the estimates from before it, even if a new speed begins in it" {
  durations = Hand {}.send("THE ") + Hand { dot: 200.0 }.send("[---...] SAM")
  expect blamed("THE H E SAM", durations)
    == ["E ... 2 41% dots 41% long", "H --- 2 37% dashes 41% long"]
}

test "other slips count for no letter, nor in Sent" {
  (e, long_e) = (Hand {}.send("E "), [100, -100, 100, -100, 120])
  expect blamed("Q", long_e) == []
  expect blamed("SAM E", e + Hand {}.send("SAM ") + long_e) == ["E ... 1 4% dots 6% long"]
  expect blamed("S EAM E", Hand {}.send("S AM ") + long_e) == ["E ... 1 4% dots 6% long"]
}

test "a right letter is blamed for a speed that a slip undoes, or a letter past the limit" {
  durations = Hand {}.send("THE ") + Hand { dot: 50.0 }.tap("..... ") + Hand {}.send("UICK")
  (text, limit) = each(("THE QUICK", 8), ("THE Q0ICK", 8), ("THE QUICK", 4))
  expect blamed(text, durations, limit) == ["Q ..... 1 100% dots 50% short"]
  expect blamed(text, durations, 3) == []
}

test "letters are measured by the estimates that a survey found" {
  sent = "CQ DE ".repeat(16) + "SAM ".repeat(8)
  worst = blamed(sent, Hand { letter_gap: 2.0, word_gap: 3.6 }.send(sent))
  expect not worst.is_empty() and worst.all(row => row[0] is 'C' | 'D')
}

test "skipping ahead near the end looks like stopping early" {
  expect marks_for("HELLO FROM BEN", "HELLO BEN")
    == "5 of 8 letters right, 4 not reached | 1x FRO read as BEN (wrong taps)"
}
