# Reviews
Each review describes the program at its commit. Since then, these have been fixed: the first review's bug 2 and its gap on spacing out letters, and the second's three bugs and its advice for a lost space.

## 2027-01-08, at 44e74f9
Two bugs, both in reading well-timed sending. Neither is new with bounce: no duration in them is near 10 ms.

### 1. Slowing down at an unknown pattern spoils the word before it
This is a perfect CAT and word gap, and then `.-` sent 2.5 times as slowly:

    echo +100 -100 +100 -100 +300 -100 +300 -300 +100 -100 +300 -100 +100 -300 \
      +100 -100 +100 -100 +300 -700 +250 -250 +750 | tmp/main

- **Right:** `CAT [.-]`. README.md says that slowing by up to five times at a word's first key-down, after three letters, is read exactly. None of its limits applies: the word begins with one dot, and the gap isn't slow. Even if that promise is meant only for letters, the T and the space were perfect, at the starting speed. With `.-` added to the alphabet they're read correctly, so the alphabet is the reason for reading a clear dash as a new speed, against NOTES.md's rule 4.
- **It printed:** `CAE[.-]`, and blamed an E that was never sent for "gap after it 22% short".
- **Also seen:** SAM `.-` HOME gives `SAU[.-] HOME` at 2.5 and 3 times, and HELLO becomes `HELLA` from 2.4 to 3.8 times. `--`, `-----` and `-.-.--` do the same to HELLO from 3.5 to 3.7 times. From 3.1 to 4.3 times, `-.` is shown as `[-][-]` and ends the line.

### 2. A steady hand with short dashes and long inner gaps is never read
Send THE QUICK BROWN FOX JUMPS OVER THE LAZY DOG 1,000 times, with no option and no unevenness: dots of 100 ms, dashes of 200, and gaps of 180, 540 and 1,260. Its first word is:

    echo +100 -180 +100 -180 +200 -540 +200 -180 +200 -180 +200 -540 \
      +100 -180 +100 -180 +100 | tmp/main

- **Right:** the sentence, at least after some words. SPEC.md says that a personal rhythm is followed. README.md has a steady sender's letters right by the end of 32 words, and this rhythm is inside all of NOTES.md's limits on the estimates.
- **It printed:** `EEE QRERR RRERE RER RRRRE ERER EEE REQR RER`, from the first sentence to the last, with every dash as a dot. The report says "dash 4.7" and "dots uneven".
- **Also seen:** the same with dots of 50, dashes of 100, and gaps of 75, 225 and 525. Other hands get every dot as a dash, and it happens in Morse too. It's rare: 75 of 16,000 drawn steady hands were still misread after 108 words, and nearly all of those had dashes of 2 dots.

### Known gaps that could hurt, for the owner to decide
README.md or NOTES.md names each of these, so they aren't counted as bugs.

- **Spacing out letters loses the words for good.** After a perfect HELLO FROM SAM, gaps of just 6 and 14 dots still give `L A Z Y D O G` 450 words later. README.md's example is the much wider 10 and 23.
- **The worst crowding is told "No letter was mistimed."** With letter gaps of 1.3 dots, all of 270 words were bracketed patterns, and the crowding was never learned. Practice doesn't help: all of HELLO FROM SAM with gaps of 1.2 gets "0 of 3 letters right, 9 not reached" and `wrong taps`, though every tap was right.
- **One letter at another speed is often another letter.** An O at twice the speed, between good letters, is read as E, and E is blamed. In Morse, slowing three times at THE HERE NOW gives `T TTTT T TTTT T TTT E NOW`.
- **A change of speed that starts in the word gap** spoils the text. Slowing gives README.md's `SAU HERE`. Speeding up from 100 ms to 65 or less lost the space before all 41 words that were tried, as in `SAMTHE`.
- **Well-timed letters can be blamed.** A lasting change from 100 ms to 140 at QUICK puts Q at 24%, and a good Z between two rushed Qs is at 100%.
- **A crowded Morse drill of ET** becomes one bracketed pattern from its 21st letter to its end.
- **With `--dot 10`,** an E with gaps of 9 ms is `[-]`, and a click of exactly 10 ms is a dot. That's NOTES.md's open question.
- **A file whose lines end in carriage returns alone** loses all that follows its first comment, with exit code 0.

### Tried, with no fault found
- 1,500 bouncy sendings in both alphabets, against separate models of the bounce rule and of the practice marks below the table.
- 2,000 inputs of wild durations up to 10^12 ms, with `--dot` from 1 to 60,000. None panicked.
- About 30,000 slowings at real letters, some after an earlier change of speed, and 20,000 recoveries of a standard rhythm after shaky sending at other speeds.
- Ctrl-C inside a number, a comment and a bouncing key-down, on a terminal, and on a pipe with no writer. Input that comes a byte at a time, or after 70 idle seconds.
- Odd letters, bad UTF-8, links, folders, closed streams, a practice text sent twice, and the program piped into itself.

## 2027-01-08, at f1fbc34
A second review of the same code. It looked at the spaces, at a sender whose habits change, and at single faults in good sending. Three bugs, all of them a misreading that never ends. Each lasts longest for a very even hand. "The sentence" is THE QUICK BROWN FOX JUMPS OVER THE LAZY DOG.

### 1. After one crowded word and a pause, perfect sending has every letter as a word
This is SAM with letter gaps of 1.5 dots, a long pause, and then a perfect CAT at the starting speed:

    echo +300 -100 +300 -100 +100 -150 +100 -100 +300 -100 +100 -150 \
      +100 -100 +300 -100 +100 -100 +300 -5000 +100 -100 +100 -100 +300 -100 +300 -300 \
      +100 -100 +300 -100 +100 -300 +100 -100 +100 -100 +300 | tmp/main

- **Right:** `SAM` and `CAT`, or at least whole words soon after. SPEC.md says that the sender's rhythm is followed, and names beginners who run their letters together. This is one who stops and mends that. README.md's limit on widely spaced letters doesn't fit, since these gaps are the standard 3 and 7. With a word gap in place of the pause, the words that follow are right.
- **It printed:** `SAM` and `C A T`. With the perfect sentence 1,000 times in place of CAT, it still ends `L A Z Y D O G`, and reports "letter gap 1.5, word gap 3.5" and "No letter was mistimed." More pauses don't help. Practice blames the sender for 78 added spaces in three perfect sentences.
- **Also seen:** after 45 words with the milder gaps of 2 and 4 dots, and in Morse. Of 200 drawn first words with gaps of 1.5, it followed 120. With timing that varies by 3%, 51 of 200 were still wrong after 108 words. At 5%, 115 had three words in a row split, but all had recovered by then.

### 2. A steady hand that sends short words never gets a space
Send CQ CQ DE SAM 1,000 times, with no option, letter gaps of 200 ms, word gaps of 360, and all else perfect. It begins:

    echo +100 -100 +100 -100 +300 -100 +300 -200 +100 -100 +100 -100 +100 -100 +100 -100 +100 -360 \
      +100 -100 +100 -100 +300 -100 +300 -200 +100 -100 +100 -100 +100 -100 +100 -100 +100 | tmp/main

- **Right:** the words, at least after a few. The word gap is 1.8 letter gaps, inside NOTES.md's limits, and NOTES.md says that "lost spaces come back in a few words". The same hand sending the sentence gets all its spaces.
- **It printed:** `CQCQDESAMCQCQDESAM…`, with no space in 4,000 words. It reports "letter gap 2.5, word gap 7.0", neither of which was ever sent, and blames E for "gap after it 40% long" and S for "gap after it 25% short".
- **Also seen:** in Morse, and with gaps of 2.3 and 3.9 dots, or 2.6 and 4.4. With timing that varies by 3%, 4 of 8 tries had no space in 100 words, and at 5%, 1 of 8.

### 3. After a row of long dashes, a hand that was readable is never read
With `-a alphabets/morse.txt`, send `+1000 -100` 20 times and then `-5000`. Then send the sentence 1,000 times, with dashes of 220 ms and all else perfect.

- **Right:** the sentence, within 32 words. README.md promises that "whatever was tapped before it", and this hand is in the range that it names. Without the long dashes, it's read exactly from the first letter.
- **It printed:** `EHE HSIHS HSSSI HSH HSIHS SHES EHE HIHH SSS` to the end, with every dash as a dot. That looks like the first review's bug 2, but here the gaps are standard, and only what came before is to blame.
- **Also seen:** with dots of 133 and 150 ms. It's narrow: dashes of 2.3 dots recovered. With timing that varies by 5%, the first right word came after 5 words, or after 38 when the row was 30 dashes of 3,000 ms.

### More known gaps that could hurt, for the owner to decide
README.md or NOTES.md allows each of these, so they aren't counted as bugs.

- **Practice gives the opposite advice for a lost space.** For HI SAM with a word gap of 400 ms, it says "Spaces: 1 lost", and that I has its "gap after it 33% long". The gap was too short, and shortening it makes things worse. The other way round, HELLO FROM SAM with all its gaps at 7 dots gets "No letter was mistimed."
- **A letter left out of a repeated drill is marked as bad spacing.** For AAAA AAAA AAAA, a perfect AAA AAAA AAAA gets "11 of 11 letters right, 1 not reached" and "Spaces: 2 lost, 2 added".
- **One clipped dot in the first word can be taken for a new speed.** THE SAM with the E's middle dot at 33 ms gives `TH[-][.][-]`, a new line, and "No letter was mistimed." In Morse, HI SAM with the I's first dot at 33 ms gives `HET` and `TTEAM`, which spoils a perfect S too. It's rare: 19 of about 20,000 clipped dots.
- **The rule on lone marks also catches a well-spaced drill,** if the sender crowded their letters earlier. In Morse with letter gaps of 1.8 dots, HELLO FROM SAM, 30 Es that are 7 dots apart, and HELLO ends `E E EEEEEEEEEEE[......-..]LO`. NOTES.md's rule covers that, but README.md only warns of drills "at most 2 dots apart".

### Tried, with no fault found
- 32,000 sudden changes of speed in the built-in alphabet: after a long pause or an unknown pattern, before a pause or the end, twice in a row, at the first word, and up to five times faster. In 6,000 more, in both alphabets, a change that lasted and was read correctly counted against no letter.
- Starting with dots of 11 to 5,000 ms and no `--dot`. All were read in the end.
- Hesitating between words, a stuck key, an overlong dash, and a blip or a long key-down before the sending, 2,000 times each in both alphabets.
- Spaces coming back after wide spacing, which took at most five words, and crowding that's mended gradually.
- 5,400 Ctrl-Cs, sent to a whole pipeline or racing with new input, on four cores and on one. Nothing that had been read was lost, and no cut number was used.
- Practice with a false start, a long silence inside a letter, and repeated words. Wide and combining letters, an alphabet with CRLF, odd options, and a full disk.
