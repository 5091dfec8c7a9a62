# Reviews

## 2027-01-08, at 44e74f9
Two bugs, both in reading well-timed sending. Neither is new with bounce: no duration in them is near 10 ms.

### 1. Slowing down at an unknown pattern spoils the word before it
This is a perfect CAT and word gap, and then `.-` sent 2.5 times as slowly:

    echo +100 -100 +100 -100 +300 -100 +300 -300 +100 -100 +300 -100 +100 -300 \
      +100 -100 +100 -100 +300 -700 +250 -250 +750 | tmp/main

- **Right:** `CAT [.-]`. README.md says that slowing by up to five times at a word's first key-down, after three letters, is read exactly. None of its limits applies: the word begins with one dot, and the gap isn't slow. Even if that promise is meant only for letters, the T and the space were perfect, at the starting speed. With `.-` added to the alphabet they're read correctly, so the alphabet is the reason for reading a clear dash as a new speed, against NOTES.md's rule 4.
- **It printed:** `CAE[.-]`, and blamed an E that was never sent for "gap after it 22% short".
- **Also seen:** SAM `.-` HOME gives `SAU[.-] HOME` at 2.5 and 3 times, and HELLO becomes `HELLA` from 2.4 to 3.8 times. `--`, `-----` and `-.-.--` do the same to HELLO from 3.5 to 3.7 times. From 3.1 to 4.3 times, `-.` is shown as `[-][-]` and ends the line.

### 2. A steady hand with short dashes and long inner gaps is never read
Send THE QUICK BROWN FOX JUMPS OVER THE LAZY DOG 1,000 times, with no option and no unevenness: dots of 100 ms, dashes of 200, and gaps of 180, 540 and 1,260. Its first word is:

    echo +100 -180 +100 -180 +200 -540 +200 -180 +200 -180 +200 -540 \
      +100 -180 +100 -180 +100 | tmp/main

- **Right:** the sentence, at least after some words. SPEC.md says that a personal rhythm is followed. README.md has a steady sender's letters right by the end of 32 words, and this rhythm is inside all of NOTES.md's limits on the estimates.
- **It printed:** `EEE QRERR RRERE RER RRRRE ERER EEE REQR RER`, from the first sentence to the last, with every dash as a dot. The report says "dash 4.7" and "dots uneven".
- **Also seen:** the same with dots of 50, dashes of 100, and gaps of 75, 225 and 525. Other hands get every dot as a dash, and it happens in Morse too. It's rare: 75 of 16,000 drawn steady hands were still misread after 108 words, and nearly all of those had dashes of 2 dots.

### Known gaps that could hurt, for the owner to decide
README.md or NOTES.md names each of these, so they aren't counted as bugs.

- **Spacing out letters loses the words for good.** After a perfect HELLO FROM SAM, gaps of just 6 and 14 dots still give `L A Z Y D O G` 450 words later. README.md's example is the much wider 10 and 23.
- **The worst crowding is told "No letter was mistimed."** With letter gaps of 1.3 dots, all of 270 words were bracketed patterns, and the crowding was never learned. Practice doesn't help: all of HELLO FROM SAM with gaps of 1.2 gets "0 of 3 letters right, 9 not reached" and `wrong taps`, though every tap was right.
- **One letter at another speed is often another letter.** An O at twice the speed, between good letters, is read as E, and E is blamed. In Morse, slowing three times at THE HERE NOW gives `T TTTT T TTTT T TTT E NOW`.
- **A change of speed that starts in the word gap** spoils the text. Slowing gives README.md's `SAU HERE`. Speeding up from 100 ms to 65 or less lost the space before all 41 words that were tried, as in `SAMTHE`.
- **Well-timed letters can be blamed.** A lasting change from 100 ms to 140 at QUICK puts Q at 24%, and a good Z between two rushed Qs is at 100%.
- **A crowded Morse drill of ET** becomes one bracketed pattern from its 21st letter to its end.
- **With `--dot 10`,** an E with gaps of 9 ms is `[-]`, and a click of exactly 10 ms is a dot. That's NOTES.md's open question.
- **A file whose lines end in carriage returns alone** loses all that follows its first comment, with exit code 0.

### Tried, with no fault found
- 1,500 bouncy sendings in both alphabets, against separate models of the bounce rule and of the practice marks below the table.
- 2,000 inputs of wild durations up to 10^12 ms, with `--dot` from 1 to 60,000. None panicked.
- About 30,000 slowings at real letters, some after an earlier change of speed, and 20,000 recoveries of a standard rhythm after shaky sending at other speeds.
- Ctrl-C inside a number, a comment and a bouncing key-down, on a terminal, and on a pipe with no writer. Input that comes a byte at a time, or after 70 idle seconds.
- Odd letters, bad UTF-8, links, folders, closed streams, a practice text sent twice, and the program piped into itself.
