# handkey

handkey turns hand-tapped dots and dashes into text. It's for hobbyists who tap an invented alphabet, or Morse, and don't keep perfect time. It follows your changing speed and your personal rhythm, prints the text about three letters behind the key, and then reports which letters you time worst.

## Decoding what you tapped
The input says how long the key was down and up, in whole milliseconds. `+100` is a key-down, `-100` is a key-up, and `#` starts a comment.

A key-down, or *mark*, is a dot or a dash. A key-up is an *inner gap* inside a letter, a *letter gap* between letters, or a *word gap* between words. Marks and gaps are both called *signals*. In perfect timing a dash lasts 3 dots, and the three gaps last 1, 3 and 7 dots.

Build the program in this folder, and give it the sample of a beginner's tapping:

    stet build -o handkey
    ./handkey examples/beginner.txt

```
HELLO FROM THE SHED
HOW DO [......] YOU HEAR ME NOW?

Speed: 112 ms a dot, from 100 at the start
Rhythm in dots: dash 3.0, inner gap 1.0, letter gap 2.2, word gap 6.8
Patterns outside the alphabet: 1
Worst timed  Code  Sent  Off by  Main fault
O            .--      6     18%  dashes 26% short
F            .---     1     16%  dashes 20% long
H            ---      5     15%  gap after it 41% short
T            ..-      1     11%  inner gaps uneven
N            -.-      1     11%  inner gaps 16% short
```

The text comes first. A pattern that isn't in the alphabet is shown in square brackets. A *long pause*, of three word gaps or more, prints the letters that are still held back and ends the line.

The report follows. Its first two lines are the program's *estimates* of how long you make each kind of signal. Its table compares each letter with your own rhythm at the time. "Off by" is the average error of a letter's signals, where half as long and twice as long both count as 100%.

With no file, handkey reads standard input as it arrives, so it can follow a live key until you press Ctrl-C. It has three options:

- `--dot MS` sets the starting speed, which is 100 ms a dot by default.
- `--alphabet FILE` replaces the invented alphabet in [alphabets/built-in.txt](alphabets/built-in.txt). Use [alphabets/morse.txt](alphabets/morse.txt), or write a file like it.
- `--practice FILE` names a text that you mean to send, and grades your sending against it.

## Practicing a text
Here the text is "Hello from the old shed, Sam":

    ./handkey --practice examples/drill.txt examples/attempt.txt

```
HELO FREMTHE ELD S[---...]D

Speed: 101 ms a dot, from 100 at the start
Rhythm in dots: dash 3.0, inner gap 1.0, letter gap 3.0, word gap 7.0
Patterns outside the alphabet: 1
Worst timed  Code  Sent  Off by  Main fault
O            .--      3     22%  dashes 43% short
H            ---      3      5%  gap after it 26% short
M            .-.-     1      3%  dots 8% short
T            ..-      1      2%  dots 5% short
L            ..-.     2      2%  dots 4% short

Practice: 14 of 19 letters right, 4 not reached
Spaces: 1 lost, 0 added
2x O read as E (wrong lengths)
1x L left out
1x HE read as [---...] (wrong gaps)
```

handkey lines up what it read with the text. A letter is *right* if it's paired with its equal, and each unbroken stretch of the others is one *slip*. If you stop early, the rest of the text is *not reached*. The table now blames the letters that you meant, so O answers for the dashes that were read as the dots of E.

## How it reads a hand
First it cleans out *bounce*, which is the chatter of a key's contacts. Then up to eight readings of the latest signals compete, each with its own estimates. A signal that's *clear*, because it's near one estimate and far from the rival one, is taken for what it is. With the other signals, the shakier you are, the more it favors a reading that spells letters.

The estimates learn from the signals as they were read, so a misreading could keep itself going. To stop that, a *survey* sorts the last 32 to 256 marks and their gaps by length alone. When two surveys find a steady hand that the estimates would misread, the estimates *restart* from that hand.

## What's proved and what's only tested
The proofs hold for any alphabet and starting speed, and the main ones are in [src/guarantees.stet](src/guarantees.stet). **They assume that a survey returns,** which is only tested. They're also about calls that return, so they don't say that the program never panics. Indexes and arithmetic that aren't proved safe are checked as it runs.

**These rules are proved of the decoder, from the durations as you send them:**
- Perfectly timed sending at the starting speed decodes exactly, even where it's as short as bounce. That includes its unknown patterns, its spaces, and a new line for a pause of 21 dots or more. Key-ups that come in pieces, and silence at either end, are only tested.
- The decoder only ever adds to the end of its text, so it never changes a letter.
- A pattern, as it was read, is written as its letter if it has one, and otherwise in square brackets, however long it is.
- Whatever the timing, the final text stands for as many dots and dashes as there are key-downs left by the rule on bounce.
- Two key-downs in a row are refused. The decoder refuses nothing else, except a key-down that's joined past 10^12 ms.
- The likeliest reading holds back at most 3 finished letters. Fewer than 32 signals can still be revised, besides one key-down that's waiting for bounce, and every letter that ended before them is in the text.

**These are proved once bounce is cleaned out.** It's only tested that cleaning hands on the right lengths.
- A duration is measured to within 0.12% and a millionth of the starting dot.
- Key-ups in a row add up. They're a long pause from three word gaps on, to within 0.2% and a millisecond, or once they pass 10^12 ms.
- A long pause ends the line, holds nothing back and changes no estimate. The estimates come only from the other signals, as they were finally read or as a survey found them. Reading a gap between letters or words never changes the speed either.
- A clear signal is never taken for something else, unless it's a mark that's read as a new speed. The factors that make it clear are right to 0.001, as it was measured.
- However shaky the sender, a silence that's as long as their letter gap, and far from their inner gap, is never inside a letter or a pattern.

**These are proved of the line-up in practice.** It's only tested that it's handed the letters that were printed.
- Each letter of the text is exactly one of these: right, in one slip, or not reached. Each letter that was read is right or in one slip, and a right letter equals the one that it's paired with.
- If what was read is the text, or a beginning of it, all of it is right.

**Everything else is only tested:**
- Accuracy is tested on simulated hands that are shaky, drift, change speed or run letters together. So are surveys, restarts, and the promises below on steady hands and on slowing down. No recording of a real hand has been tried.
- That a whole clear pattern is shown as it was tapped is tested on about 30,000 tries with fixed seeds.
- The search, the cleaning of bounce, the table's figures and the choice of line-up are each compared with a plain version. The plain search shares the real one's costs, estimates and judging of signals.
- Reading the files, printing, Ctrl-C, the exit codes, and the wording and counts of the report and the grades are tested by running the command, on up to a million letters.

To check it all, run `stet prove --thorough` and then `stet test --thorough --scripts`.

## The fine rules
[NOTES.md](NOTES.md) has the rules that must always hold, and a few smaller ones.

### Input and exit codes
Durations with no sign take turns, starting with a key-down. Key-ups in a row add up, so a live key can report a silence while it lasts. Two key-downs in a row are a mistake, however short they are.

Ctrl-C prints what the end of the input would, but ignores a last number or sign with nothing after it, which may have been cut short. A shell then sees the exit code 130. The code is 1 for a mistake in the durations, 2 for a wrong option or a file that can't be read or used, and 3 if output was lost.

### Bounce
- A key-up of 10 ms or less between two key-downs joins them into one, any number of times, so `+3 -2 +290 -4 +1` is one key-down of 300 ms. Key-ups in a row add up first.
- A key-down that's still 10 ms or less after joining is a stray click, and counts as silence. So `-150 +2 -3 +2 -143` is one key-up of 300 ms, and a click can be part of a long pause.
- A key-down of exactly 1 or 3 starting dots is never a click, and a key-up of exactly 1, 3 or 7 never joins. That keeps perfect sending exact with a `--dot` of 10 or less.

The output doesn't mention bounce, and the rules below are about the durations that remain.

### Clear signals
A duration is *near* an estimate within a factor of 1.3, and *far* from it beyond a factor of 1.7. However shaky the sender has been, these signals are clear:

- A mark that's near a dot and far from a dash is a dot, and the other way round, unless it's read as a new speed.
- A gap that's near the inner gap and far from the letter gap never ends a letter.
- A gap that's near the letter gap or longer, and far from the inner gap, always ends one.

A pattern whose signals are all clear is shown as it was tapped. Any other signal is doubtful, and a pattern with a doubtful signal in it, or on either side of it, may be read as letters. If the last few letters are revised, the estimates that this goes by are revised with them.

### A steady hand
Whatever was tapped before, a steady hand has every letter and space right after 32 words of ordinary text. The report then has its speed and rhythm to within 5%, before rounding. Ordinary text has both dots and dashes, and words of 2 to 10 letters on average. That's tested in both alphabets, with timing that varies by up to 3%, for this range:

| | From | To |
|-|-|-|
| Dot, with the default `--dot` | 40 ms | 300 ms |
| Dash | 2 dots | 5 dots |
| Inner gap | 0.55 dots | 1.9 dots |
| Letter gap | 1.5 inner gaps | 6 inner gaps |
| Word gap | 1.69 letter gaps | 4 letter gaps, or 2.7 if the letter gap is over 4 inner gaps |

### Changes of speed
With otherwise perfect timing in the built-in alphabet, a sender who slows by up to five times at a word's first mark, after three letters or more, is read exactly, apart from the limits below. Any other sudden change of up to five times is mostly followed at once.

A letter is reported as rushed or dragged when a new speed begins at its first mark, and another begins in the opposite direction at the first mark of the next letter or pattern, after any gap. All of that letter is then compared with the rhythm from just before it. No other new speed counts against a letter.

### Practice
- The text never changes what's read, when it's printed, or the report's lines above the table. The grades come whenever the report does.
- The file is UTF-8, with an optional byte-order mark, and has 1 to 2,000 letters. White space separates words. A character outside the alphabet stands for its capital. If that's outside it too, the file is refused before any duration is read.
- Lining up ignores spaces, and counts a bracketed pattern as one letter. It takes the beginning of the text that needs the fewest letters replaced, left out or extra, and on a tie the longest. Among equally good line-ups, it works from the start, and prefers pairing two letters, then one left out, then one extra.
- A slip has `wrong gaps` if both sides have the same dots and dashes in order, or else `wrong lengths` if they have equally many, or else `wrong taps`. Identical slips share a line, and the ten commonest are listed, with the earliest first on a tie.
- Spaces are judged only between two right letters with no slip between. A line's end counts as a space.
- In the table, a right letter is measured as usual. In a slip with wrong gaps or lengths, each signal is measured as the kind that the text has there, by the estimates from just before the slip. There, a letter answers for the gap after it however that was read, but a long pause is never measured. Other slips count for no letter, nor in "Sent". No letter answers for a gap where the text ends a word, or ends.
- Only the first 4,000 letters that are read are lined up and tabled. If there are more, the last line says so.

## Limits
Different sendings can have the same timing, and handkey knows no language to choose between them.

**Changes of speed**
- Slow dots look like dashes that stand alone, so either can be read as the other. A slower word that begins with three dots can be misread, since an E at a third of the speed is exactly `[-][-][-]`. Where a lone dash is a letter, as in Morse, even one slow dot can be read as that letter.
- A real lone dash is read as the first dot of the next letter, if that's in the same word and about three times as slow.
- Slowing down at a pattern outside the alphabet can spoil the letter before it. CAT and a slow `.-` give `CAE[.-]`.
- Slowing down during a word gap, by 2.3 to 3 times, often turns a dash before it into a slow dot, so SAM HERE gives `SAU HERE`. Early in a sending, it can also lose a space, or a dot's place in its letter.
- Speeding up during a word gap can lose its space, as in `SAMTHE`.
- A change of over five times can cost some letters. So can one of about three times, one that lasts for a single short letter, or a slowing of nearly five times soon after a gentle change.
- A change of speed or spacing next to a clear pattern, even one that only seems so, can be read as part of it. Between shaky letters, that befalls 1 or 2 in 10,000 simulated clear patterns.

**Crowded letters**
- Two letters with no gap between them that spell a third, as many do in Morse, are read as the third.
- Until a sender's crowding has been learned, two letters that are 1.3 dots apart or less are one pattern. Once their letter gap seems to be under 1.7 inner gaps, even an exact inner gap is doubtful.
- A long, crowded run of lone marks is taken for long inner gaps. So in Morse, a drill of Es and Ts that are at most 2 dots apart is joined into other letters after the twentieth. This rule can also catch a well-spaced drill, if the sender crowded their letters earlier.

**Hands that may never be followed**
- Lengths can be too close together or too far apart. That's a dash outside 1.9 to 5.3 dots, an inner gap outside 0.5 to 2 dots, a letter gap under 1.4 inner gaps, or a word gap outside the range above. With gaps of 3 and 4.5 dots, the words run together.
- Gaps of 7 and 21 dots are exactly a perfect sender's lines of one-letter words, and are read that way. After crowded sending, a letter gap of 7 inner gaps or more can itself be a long pause.
- One very long word, or a row of one-letter words, is read by the spacing from before it. It can be taken for ordinary words if half of the word's letter gaps are crowded, or if the row has many even hesitations. A crowded hand's lines of one-letter words can be joined too.
- An uneven hand needs a dot that's well over 10 ms, or it loses signals as bounce.

**The report**
- A letter that was sent only once or twice may be listed by chance, or through a misreading.
- A good letter between two rushed ones is reported as dragged.
- A gentle change of speed, up to about 1.5 times, is mostly learned a little at a time, and can count against the next few letters.

**Practice**
- A wrong letter with the right number of taps counts as mistimed. An E that's tapped for an O looks just like an O with short dashes.
- A letter left out of a repeated drill can be graded as bad spacing. For AAAA AAAA AAAA, sending AAA AAAA AAAA gives `Spaces: 2 lost, 2 added`.
- Skipping ahead near the end can look like stopping early. For HELLO FROM BEN, sending HELLO BEN gives `FRO read as BEN`, with four letters not reached.
- A slip at the very end can get the wrong share of the text, and then counts for no letter. Running the last two letters of THE together gives `H read as [---...] (wrong taps)`, with E not reached.

## Finding your way in the code
The files are in src/, and a duration passes through them in this order.

| Job | Modules |
|-|-|
| Read the durations, and clean out bounce | main, input, debouncer |
| Find long pauses, and turn the other durations into logarithms | decoder, level |
| Carry each signal through the next four jobs | pipeline |
| Search among the readings, and settle each signal | beam, packing, rhythm, costs, settled |
| Restart the estimates | survey, restarter |
| Spell the text from the packed code tree | speller, alphabet |
| Measure each letter, and keep the sums | logbook, timing, tally, totals, recording |
| Grade the practice | practice, lineup, grading |
| Write the report | report |

A module's tests are beside it. Rules that span several have their own: clear_patterns, speed_changes, steady_hands and uneven_hands. The tests share the helpers in sender, decoding, drawn and main.tests.

The program decodes about 1.5 million durations a second, in memory that doesn't grow with the input. Practice takes about 13 MB at most, except that a pattern outside the alphabet is kept whole, at about 20 bytes a mark.
