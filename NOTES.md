# Notes

## Open questions about the spec
- **Whose is the "invented alphabet"?** The spec gives none. One is built in, and a hobbyist can give their own in a file.
- **What is perfect timing?** Taken to be the usual one: a dash is 3 dots long, and the gaps are 1 dot inside a letter, 3 between letters and 7 between words.
- **How long is a long pause?** Taken to be three of the sender's word gaps or more, which is 21 dots at the start.
- **Is an unknown pattern two letters run together?** The spec asks both to show such patterns and to help those who run letters together. The timing decides: a steady sender is taken at their word, and the shakier the sending, the more readily a pattern is split into letters.

## Rules that must always hold
1. A letter that's been printed is never changed.
2. Perfectly timed sending at the starting speed always decodes exactly.
3. A long pause never alters the speed estimate.
4. A pattern outside the alphabet is shown as its dots and dashes, however long it is.
5. The text is never far behind the key: the likeliest reading holds back at most 3 finished letters, and only the last 16 key-downs can still be revised.
6. No dot or dash is lost or made up: each key-down is in the text exactly once.
