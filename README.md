# handkey

Decodes hand-tapped dots and dashes. It follows the sender's changing speed and personal rhythm, prints the text about three letters behind the key, and then reports which letters they time worst.

    stet build -o handkey
    ./handkey examples/beginner.txt

```
HELLO FROM THE SHED
HOW DO [......] YOU HEAR ME NOW?

Speed: 112 ms a dot, from 100 at the start
Rhythm in dots: dash 3.0, inner gap 1.0, letter gap 2.2, word gap 6.8
Patterns outside the alphabet: 1
Worst timed  Code  Sent  Off by  Main fault
O            .--      6     18%  dashes 26% short
F            .---     1     16%  dashes 20% long
H            ---      5     15%  gap after it 41% short
T            ..-      1     11%  inner gaps uneven
N            -.-      1     11%  inner gaps 16% short
```

## Using it
`handkey [--dot MS] [--alphabet FILE] [FILE]` reads the file, or standard input as it arrives.

- **Input** is whole milliseconds: `+100` for a key-down and `-100` for a key-up. Durations with no sign take turns, starting with a key-down. `#` starts a comment.
- **`--dot`** is the starting speed, 100 ms a dot by default. In perfect timing a dash is 3 dots, and the gaps are 1 inside a letter, 3 between letters and 7 between words.
- **A long pause,** three word gaps or more, prints all that's held back and ends the line. Key-ups in a row add up, so a live key can report a silence while it lasts.
- **The alphabet** is the invented one in [alphabets/built-in.txt](alphabets/built-in.txt). For your own, write a file like it. A pattern outside it is shown in square brackets.
- **The report** compares each letter with the sender's own rhythm at the time. "Off by" is the average error of its signals. A letter that was sent only once or twice may be there by chance, or through a misreading.
- **The exit code** is 1 for a mistake in the durations, 2 for a wrong option, a wrong alphabet or a file that can't be read, and 3 if output was lost.

This prints `HI`, and a report:

    echo 80 80 80 80 80 80 80 240 80 80 80 | ./handkey --dot 80 --alphabet alphabets/morse.txt

## Wrong patterns, and letters that are run together
Timing can't always tell these apart, so there's one rule. A duration is *near* a kind of signal when it's within a factor of 1.3 of the sender's current estimate for that kind, and *far* when it's off by more than a factor of 1.7. However shaky the sender has been, these signals are *clear*:

- A key-down that's near a dot and far from a dash is a dot, and the other way round. The one exception is a change of speed.
- A gap that's near the inner gap and far from the letter gap never ends a letter.
- A gap that's near the letter gap or the word gap, and far from the inner gap, always ends one.

A pattern whose signals are all clear is shown as it was tapped. But clear dashes that each stand alone are just what a slower sender's dots look like, so they may be followed as a change of speed.

Any other signal is doubtful, and the shakier the sender, the more readily it's read in a way that spells letters. So **a pattern with a doubtful signal, in it or on either side of it, may be read as letters.** The estimates are the sender's own: once their letter gap seems to be under 1.7 inner gaps, even an exact inner gap is doubtful. And if the last few letters are revised, the estimates are revised with them.

The rule cuts both ways. Until a sender's crowding has been learned, two letters with a gap of 1.3 dots or less between them are one pattern.

## How it works
Durations become fixed-point logarithms (src/level.stet). Up to eight readings compete (src/beam.stet), each with its own five estimates (src/rhythm.stet), its place in the packed code tree (src/alphabet.stet), and its last 32 choices in one 64-bit word. A reading has to take a signal that's clear to its estimates for what it is. It pays for mistimed signals, for sudden changes of speed, and for patterns that aren't letters (src/costs.stet). That last price grows with the sender's shakiness, so a beginner's run-together letters are split while a perfect sender is taken at their word. A clear pattern of two marks or more doesn't pay it. It knows no language, so two letters with no gap between them that spell a third, as many do in Morse, are read as the third.

It decodes about 1.5 million durations a second, in memory that doesn't grow with the input.

## How it's checked
**Proved**
- The decoder only ever adds to the end of its text, so it never changes a letter.
- No key-up changes the estimates when it arrives, and one that's judged a long pause is discarded. Gaps between letters and words never teach a reading a new speed. Judging what's a long pause is only tested.
- While every signal is perfectly timed at the starting speed, the likeliest reading takes each for what it is, in any alphabet. Measuring the durations before that, and turning the reading into text after it, are only tested.
- No reading takes a signal that's judged clear by its own estimates for something else, except a key-down at a new speed, and every signal leaves at least one reading. Judging which signals are clear and what that rules out, and turning the reading into text, are only tested.
- After each duration, fewer than 32 signals are open to revision, and the likeliest reading holds back at most 3 finished letters. Counting those letters is only tested.

**Tested**
- Perfect sending, from durations to text, in generated alphabets, with unknown patterns, at generated speeds.
- On random tapping, each key-down ends up in the text once, and the length of a long pause changes nothing.
- On shaky tapping, each clear signal is settled as the rule above says, and a clear pattern is read as it was tapped, if the estimates that it was clear to aren't revised.
- The packed beam and tree against plain versions. The plain beam shares the costs, the estimates and the judging of signals.
- Accuracy on simulated hands that are shaky, drift, change speed at once, or run letters together. No recording of a real hand has been tried.
- The report, the input's format, the exit codes, live output, and a million letters through the built program.

Indexes and arithmetic that the compiler doesn't prove safe are checked at run time.
