# handkey

Decodes hand-tapped dots and dashes. It follows the sender's changing speed and personal rhythm, prints the text about three letters behind the key, and then reports which letters they time worst.

    stet build -o handkey
    ./handkey examples/beginner.txt

```
HELLO FROM THE SHED
HOW DO [......] YOU HEAR ME NOW?

Speed: 112 ms a dot, from 100 at the start
Rhythm in dots: dash 3.0, inner gap 1.0, letter gap 2.2, word gap 6.8
Patterns outside the alphabet: 1
Worst timed  Code  Sent  Off by  Main fault
O            .--      6     18%  dashes 26% short
F            .---     1     16%  dashes 20% long
H            ---      5     15%  gap after it 41% short
T            ..-      1     11%  inner gaps uneven
N            -.-      1     11%  inner gaps 16% short
```

## Using it
`handkey [--dot MS] [--alphabet FILE] [--practice FILE] [FILE]` reads the file, or standard input as it arrives.

- **Input** is whole milliseconds: `+100` for a key-down and `-100` for a key-up. Durations with no sign take turns, starting with a key-down. `#` starts a comment.
- **`--dot`** is the starting speed, 100 ms a dot by default. In perfect timing a dash is 3 dots, and the gaps are 1 inside a letter, 3 between letters and 7 between words.
- **A long pause,** three word gaps or more, prints all that's held back and ends the line. Key-ups in a row add up, so a live key can report a silence while it lasts.
- **Ctrl-C** prints what the end of the input would: all that's held back, and the report. A last number or sign with nothing after it yet is ignored, since it may have been cut short. The program then ends by that signal, so a shell sees 130.
- **The alphabet** is the invented one in [alphabets/built-in.txt](alphabets/built-in.txt). For your own, write a file like it. A pattern outside it is shown in square brackets.
- **The report** compares each letter with the sender's own rhythm at the time. "Off by" is the average error of its signals, where half as long and twice as long both count as 100%. A letter that was sent only once or twice may be there by chance, or through a misreading.
- **A letter that's rushed or dragged** is reported. When a new speed begins at a letter's first key-down, and another begins in the opposite direction at the first key-down of the next letter or pattern, after any gap, all of that letter is compared with the rhythm from just before it. No other new speed counts against a letter. That has two limits:
  - A good letter between two rushed ones is reported as dragged, since it starts a slower speed that the next letter undoes.
  - A gentle change of speed, up to about 1.5 times, can count against the next few letters. It's mostly learned a little at a time, and not read as a new speed.
- **The exit code** is 1 for a mistake in the durations, 2 for a wrong option, a wrong alphabet or practice text, or a file that can't be read, and 3 if output was lost.

This prints `HI`, and a report:

    echo 80 80 80 80 80 80 80 240 80 80 80 | ./handkey --dot 80 --alphabet alphabets/morse.txt

## A key that bounces
A key's contacts can chatter as they close and open. That's ignored, with no option needed:

- **A key-up of 10 ms or less between two key-downs joins them** into one, as long as all three together. This can happen any number of times in a row, so `+3 -2 +290 -4 +1` is one key-down of 300 ms. Key-ups in a row add up first.
- **A key-down that's still 10 ms or less after joining is a stray click.** It counts as silence, and adds up with the key-ups on both sides, so `-150 +2 -3 +2 -143` is one key-up of 300 ms. A click can be part of a long pause, and clicks alone print nothing.

Only a key-down that remains is a dot or a dash. The text, the report and the practice marks are those of the cleaned durations, and don't mention bounce. Two key-downs with no key-up between are still a mistake, however short they are. This prints a perfectly timed `HI`:

    echo +3 -2 +295 -100 +300 -100 +300 -150 +2 -3 +2 -143 +300 -100 +100 -100 +100 | ./handkey

There's one exception, so that perfect sending decodes exactly even with a `--dot` of 10 or less. A key-down of exactly 1 or 3 starting dots is never a click, and a key-up of exactly 1, 3 or 7 never joins. Any other signal of 10 ms or less is lost as bounce, so an uneven hand needs a dot that's well over 10 ms. The promises below, on clear signals and on slowing down, are about the durations that remain.

## Marking against a practice text
`--practice FILE`, or `-p`, names the text that you mean to send. Here that's "Hello from the old shed, Sam":

    ./handkey --practice examples/drill.txt examples/attempt.txt

```
HELO FREMTHE ELD S[---...]D

Speed: 101 ms a dot, from 100 at the start
Rhythm in dots: dash 3.0, inner gap 1.0, letter gap 3.0, word gap 7.0
Patterns outside the alphabet: 1
Worst timed  Code  Sent  Off by  Main fault
O            .--      3     22%  dashes 43% short
H            ---      3      5%  gap after it 26% short
M            .-.-     1      3%  dots 8% short
T            ..-      1      2%  dots 5% short
L            ..-.     2      2%  dots 4% short

Practice: 14 of 19 letters right, 4 not reached
Spaces: 1 lost, 0 added
2x O read as E (wrong lengths)
1x L left out
1x HE read as [---...] (wrong gaps)
```

The practice text never changes what's read, when it's printed, or the report's lines above the table. The marks come whenever the report does, even after Ctrl-C.

- **The file** is UTF-8, with an optional byte-order mark, and has 1 to 2,000 letters. White space separates words. A character outside the alphabet stands for its capital. If that's outside it too, the file is refused before any duration is read.
- **Lining up** ignores spaces, and counts a bracketed pattern as one letter. What was read is compared with the beginning of the text that needs the fewest letters replaced, left out or extra, and on a tie with the longest. The rest is *not reached*. Among equally good line-ups, it works from the start, and prefers pairing two letters, then one left out, then one extra.
- **A letter is right** if it's paired with its equal. Each unbroken stretch of the others is one *slip*. Identical slips share a line, and the ten most frequent are listed, with the earliest first on a tie.
- **A slip has** `wrong gaps` if both sides have the same dots and dashes in order, or else `wrong lengths` if they have equally many, or else `wrong taps`.
- **Spaces** are judged only between two right letters with no slip between. A line's end counts as a space.
- **The table blames the letters that you meant.** A right letter is measured as usual. In a slip with wrong gaps or lengths, each signal is measured as the kind that the text has there, by the estimates from just before the slip, even if a new speed begins in it. There, a letter answers for the gap after it however that was read, but a long pause is never measured. No letter, right or not, answers for a gap where the text ends a word, or ends. Other slips count for no letter, nor in "Sent".
- **Only the first 4,000 letters that are read** are lined up and tabled. If there are more, the last line says so.

There are three limits:

- **A wrong letter with the right number of taps counts as mistimed.** Tapping E for O by mistake looks just like an O with short dashes.
- **Skipping ahead near the end can look like stopping early.** For HELLO FROM BEN, sending HELLO BEN gives `FRO read as BEN`, with four letters not reached.
- **A slip at the very end can get the wrong share of the text,** and then counts for no letter. Lining up counts letters and not taps, so running the last two letters of THE together gives `H read as [---...] (wrong taps)`, with E not reached. For THE QUICK, stopping after a Q that falls apart gives `QUICK read as [-][-][-][-][-]`.

## Wrong patterns, and letters that are run together
Timing can't always tell these apart, so there's one rule. A duration is *near* a kind of signal when it's within a factor of 1.3 of the sender's current estimate for that kind, and *far* when it's off by more than a factor of 1.7. However shaky the sender has been, these signals are *clear*:

- A key-down that's near a dot and far from a dash is a dot, and the other way round. The one exception is a change of speed.
- A gap that's near the inner gap and far from the letter gap never ends a letter.
- A gap that's near the letter gap or longer than it, and far from the inner gap, always ends one.

A pattern whose signals are all clear is shown as it was tapped. But clear dashes that each stand alone are just what a slower sender's dots look like, so they may be followed as a change of speed. And a change of speed or spacing next to a clear pattern, even one that only seems so, can be read as part of it. Between shaky letters, that befalls 1 or 2 in 10,000 simulated clear patterns.

Any other signal is doubtful, and the shakier the sender, the more readily it's read in a way that spells letters. So **a pattern with a doubtful signal, in it or on either side of it, may be read as letters.** The estimates are the sender's own: once their letter gap seems to be under 1.7 inner gaps, even an exact inner gap is doubtful. And if the last few letters are revised, the estimates are revised with them.

The rule cuts both ways. Until a sender's crowding has been learned, two letters with a gap of 1.3 dots or less between them are one pattern.

A long, crowded run of lone marks has the same timing as long inner gaps, and is taken for them. So in Morse, a real drill of Es and Ts that are at most 2 dots apart is joined into other letters after the twentieth.

## A steady hand
Whatever was tapped before, a steady hand has every letter and space right after 32 words of ordinary text. Its first words may be wrong. The report then has its speed and rhythm to within 5%, before rounding. Ordinary text has both dots and dashes, and words of 2 to 10 letters on average. That's tested in both alphabets, with timing that varies by up to 3%, for this range:

| | From | To |
|-|-|-|
| Dot, with the default `--dot` | 40 ms | 300 ms |
| Dash | 2 dots | 5 dots |
| Inner gap | 0.55 dots | 1.9 dots |
| Letter gap | 1.5 inner gaps | 6 inner gaps |
| Word gap | 1.69 letter gaps | 4 letter gaps, or 2.7 if the letter gap is over 4 inner gaps |

These may never be followed:

- **Lengths that are too close together, or too far apart.** That's a dash outside 1.9 to 5.3 dots, an inner gap outside 0.5 to 2 dots, a letter gap under 1.4 inner gaps, or a word gap outside the range above. With gaps of 3 and 4.5 dots, the words run together.
- **Gaps that pass for long pauses.** Gaps of 7 and 21 dots are exactly a perfect sender's lines of one-letter words, and are read that way. After crowded sending, a letter gap of 7 inner gaps or more can itself be a pause.
- **Text that doesn't show the spacing.** One very long word, or a row of one-letter words, is read by the spacing from before it. And if a very long word has half of its letter gaps crowded, or such a row has many even hesitations, it can be taken for ordinary words.

## Slowing down
With otherwise perfect timing in the built-in alphabet, a sender who slows by up to five times at a word's first key-down, after three letters or more, is read exactly. There are two limits, since slow dots look like lone dashes:

- **A word that begins with three or more dots** can be misread. An E that's three times as slow is exactly `[-][-][-]`.
- **Where a lone dash is a letter, as in Morse,** even one slow dot can be read as that letter.

The promise doesn't cover **a word gap that's already slow.** One that's 2.3 to 3 times as slow often turns a dash just before it into a slow dot: SAM, and then a gap and HERE at 2.5 times, gives `SAU HERE`. Early in a sending, it can also lose a space or a dot's place in its letter. And the estimates lag after a gentle change of speed, which can spoil a slowing of nearly five times soon after.

## How it works
Bounce is cleaned out first (src/debouncer.stet), which holds each key-down until over 10 ms of key-up has followed it. The durations that remain become fixed-point logarithms (src/level.stet). Up to eight readings compete (src/beam.stet), each with its own five estimates (src/rhythm.stet), its place in the packed code tree (src/alphabet.stet), and its last 32 choices in one 64-bit word. A reading has to take a signal that's clear to its estimates for what it is. It pays for mistimed signals, for sudden changes of speed, and for patterns that aren't letters (src/costs.stet). That last price grows with the sender's shakiness, so a beginner's run-together letters are split while a perfect sender is taken at their word. A clear pattern doesn't pay it from its first dot or inner gap on. Even a perfect sender pays for a lone dash that isn't a letter, if a much slower mark comes next. It knows no language, so two letters with no gap between them that spell a third, as many do in Morse, are read as the third.

The estimates learn from signals as they were read, so a misreading could keep itself going. Every eighth key-down, if some estimate has no recent signal close to it, a survey sorts the last 32 to 256 key-downs and their gaps by length alone (src/survey.stet). When two surveys find a steady hand that the estimates would misread, the estimates start again from that hand. A shaky hand seldom falls into clean groups, and estimates that are still exactly the starting ones are never replaced.

It decodes about 1.5 million durations a second, in memory that doesn't grow with the input.

For practice, the decoder records the signals of its first 4,000 letters (src/recording.stet), and only meets the text once it has finished. The letters are lined up (src/lineup.stet), and the recording is played into a new table (src/grading.stet). That takes about 10 MB at most, except that a pattern outside the alphabet is kept whole, at about 20 bytes a mark.

## How it's checked
The proofs are about the text that the decoder returns, for any alphabet and starting speed. The main claims are in [src/guarantees.stet](src/guarantees.stet), and [src/transcript.stet](src/transcript.stet) says what text some signals should give.

**Proved, from the durations as you send them**
- Perfectly timed sending at the starting speed decodes exactly, even where it's as short as bounce. That includes its unknown patterns, its spaces, and a new line for a pause of 21 dots or more. Key-ups that come in pieces, and silence at either end, are only tested.
- The decoder only ever adds to the end of its text, so it never changes a letter.
- A pattern, as it was read, is written as its letter if it has one, and otherwise as its dots and dashes in square brackets, however long it is.
- Whatever the timing, the final text stands for as many dots and dashes as there are key-downs left by the rule on bounce.
- Two key-downs in a row are refused, however short they are. The decoder refuses nothing else, except a key-down that's joined past 10^12 ms.
- The text keeps up. The likeliest reading holds back at most 3 finished letters. Fewer than 32 key-downs and gaps can still be revised, besides one key-down that's waiting for bounce, and every letter that ended before them is in the text.

**Proved, once bounce has been cleaned out**

These rules go by the lengths that the decoder is handed. That cleaning hands it the right length for each key-down and silence, with any clicks added in, is only tested.

- A duration is measured to within 0.12% and a millionth of the starting dot.
- Key-ups in a row add up. They're a long pause from three word gaps on, to within 0.2% and a millisecond, or once they pass 10^12 ms.
- A long pause ends the line and holds nothing back.
- A long pause changes no estimate. The estimates come only from the other signals, as they were finally read or as a survey found them. Reading a gap between letters or words never changes the speed either.
- A clear signal is never taken for something else, unless it's a key-down that's read as a new speed. The factors of 1.3 and 1.7 that make it clear are right to 0.001, as it was measured. It's only tested that a change of speed or spacing is believed at the right times, and that a whole clear pattern is shown as it was tapped.
- However shaky the sender, a silence that's at least the letter gap's estimate, and far from the inner gap's, is never inside a letter or a pattern.

**Proved, of the line-up in practice**

That the line-up is handed the letters that were printed is only tested.

- Each letter of the practice text is exactly one of these: right, in one slip, or not reached. Each letter that was read is right or in one slip, and a right letter equals the one that it's paired with.
- If what was read is the practice text, or a beginning of it, all of it is right and there's no slip.

**Only tested**
- All that's around the decoder: reading the durations and the alphabet's file, printing the text as it comes, Ctrl-C, and the exit codes. A million letters go through the built program, as do 200,000 with bounce throughout, and it's interrupted while its input is idle and while its output is blocked.
- The text, the report and the practice marks are exactly those of the cleaned durations. They're compared with a plain version of the rule on drawn chatter, and with a drawn hand's before bounce and clicks were added. So it's also only tested that a sending with no bounce is read as the decoder alone would read it.
- A clear pattern is shown as it was tapped, after shaky sending. Of 20,000 simulated tries, at least 18,000 have to be clear by the test's own ratios, and all of those have to be right in the text. They include some whose estimates were revised. Another 9,000 tries have shaky letters after the pattern too. The seeds are fixed, and more tries do find the exception to NOTES.md's rule 4.
- Which reading wins when the timing is doubtful. The packed beam is compared with a plain one, which shares the costs, the estimates and the judging of signals.
- Accuracy on simulated hands that are shaky, drift, change speed at once, or run letters together. No recording of a real hand has been tried.
- The promise on slowing down, for every first letter that it covers at 401 speeds, and for drawn words and starting speeds. It can fail at a pattern outside the alphabet (see [REVIEWS.md](REVIEWS.md)).
- The promise on steady hands, for drawn hands and texts, after flailing, shaky sending, other hands and rows of dashes. So what a survey finds, and when the estimates start again from it, are only tested.
- The report's figures and wording, and the limits on the estimates. Its tallies are compared with plain ones, on drawn changes of speed.
- Practice: reading its file, the marks' counts and wording, and that perfect sending gets full marks from its durations on, in drawn alphabets. The choice of line-up is compared with a search of all of them, on short texts, and the table's tallies with plain ones, which leave out every gap where the text ends a word. Recording changes neither the text, after any duration, nor the report, on drawn sendings.

Tests also try the proved rules on generated sending, in alphabets with up to 12 marks a letter.

**Checked at run time**
- Indexes and arithmetic that the compiler doesn't prove safe. The proofs are about calls that return, and don't say that the decoder never panics.
