# Notes

## Open questions about the spec
None.

## Rules that must always hold
README.md explains the terms. Rules 3 to 7 are about the durations that remain once bounce is cleaned out.

1. A letter that's been printed is never changed.
2. Perfectly timed sending at the starting speed always decodes exactly. If it's the practice text, every letter is right, with no slip.
3. A long pause never alters the speed estimate.
4. A pattern that's read as outside the alphabet is shown as its dots and dashes, however long it is. A pattern that's clear, by the estimates of the reading that wins, is shown as it was tapped, whatever came before it, unless a change of speed or spacing is believed in it or next to it. Being outside the alphabet never counts against a clear pattern, except a lone mark. It can count against a pattern that begins at a new speed, so that change may be believed too early, inside the clear letter before it: CAT and a slow `.-` give `CAE[.-]`.
5. The text is never far behind the key: the likeliest reading holds back at most 3 finished letters, and only the last 16 key-downs can still be revised.
6. No dot or dash is lost or made up: each key-down that remains is in the text exactly once. Stopping by Ctrl-C loses nothing that had been read in full.
7. However shaky the sender has been, a silence that's as long as their letter gap, and far from their inner gap, is never inside a letter.
8. The text, the report and the practice grades are exactly those of the cleaned durations. Cleaning takes out only bounce and stray clicks, which are 10 ms or less.
9. A steady hand in README.md's range has its letters and its spaces right after 32 words of ordinary text, whatever was tapped before.
10. A change of speed that lasts counts against no letter, and one that's undone at the next letter counts against the letter that had it. That's for a change that's read as a new speed. The letters of a slip in practice are the exception: they're measured by the estimates from before the slip, or not at all.
11. The practice text never changes what's read, when it's printed, or the report's lines above the table.
12. Each letter of the practice text is exactly one of these: right, in one slip, or not reached.
13. In practice, no letter is blamed for a gap where the text ends a word.

## Other rules that a user would notice
- A duration is from 1 ms to 10^12 ms, and the starting dot from 1 ms to a minute. Joining a key-down past 10^12 ms is a mistake too, at the piece that takes it there.
- At a mistake in the durations, the text before it is printed, and there's no report.
- A comment ends only at a line feed. The alphabet may start with a byte-order mark, but the durations may not.
- Silence before the first key-down or after the last is ignored. With no key-down that remains, nothing is printed.
- A key-down is only read once it can't be joined to another: after over 10 ms of key-up, or at the end of the input, a mistake or Ctrl-C. The gap before it is read as soon as the key-down is over 10 ms.
- A letter is one visible character other than a square bracket, and has one code. A combining accent counts as visible, and the blank Braille cell doesn't. A code has at most 12 marks, so that a letter fits inside what can be revised.
- An unknown pattern is printed as it's settled, so its opening bracket can appear before it ends.
- The estimates stay apart: a dash is 1.9 to 5.3 dots, an inner gap 0.5 to 2 dots, a letter gap 1.4 to 11 inner gaps, and a word gap 1.7 to 4 letter gaps.
- After 20 letters in a row of one mark each, with a letter gap of at most 2 dots, the letter gap is taken to be the inner gap, and the word gap to be the letter gap.
- A letter gap that's over 1.5 times its estimate also draws the word gap's estimate toward it, so spaces that were lost that way come back in a few words.
- A survey is taken at every eighth key-down, if some estimate has no recent signal close to it. Estimates that are still exactly the starting ones are never replaced.
- A restart counts as a change of speed or spacing that's believed. It happens at a key-down, takes the speed from the dots alone, and doesn't revise the letters that are held back. The table keeps the faults of the letters that were misread before it.
- A survey believes a letter gap of 2.2 to 4.5 inner gaps after two words, and any other after six. If it sees no word gap, it counts long pauses as the ends of words, whatever their length, unless the letter gap would be over 4.5 inner gaps.
- A shaky sender is taken to slow down between letters sooner than inside one.
- The report lists at most five letters, and none whose error rounds to 0%. A letter answers for the gap after it, unless that ends a word. A signal that's read as the start of a new speed or spacing counts as well timed, unless its letter's speed is undone.
- If whatever reads the output goes away, the program ends quietly with 141.
- After Ctrl-C, the program waits as long as it takes for its output to be read. A second Ctrl-C, 200 ms or more later, ends it at once, as other signals do.
- In a practice text, white space is any of Unicode's. A capital is a single character, so ß doesn't stand for SS, and an accent that's written as a separate character is a character of its own.
- A line's end inside a slip is shown as a space. Slips that differ only in their spaces get a line each.
- The last letter that's graded still answers for the gap after it, unless the text ends a word there, and for a new speed that the next letter undoes.
