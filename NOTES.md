# Notes

## Open questions about the spec
- **What is a "reading" of an overlap?** A narrow string's last letter and its closing zero also look like the first character of a wide string that follows. I take the two readings to be the two ways to share out that byte, and each scores the total of its two strings. The other choice, in which the higher-scoring run takes all, would turn `cannot open file` and `C:\Users\ann` into `cannot open fil` and `eC:\Users\ann`.
- **Does "either alignment" include big-endian text?** I take it to mean that wide text (a printable byte and then a zero) may start at an even or an odd offset. Big-endian text is then found one byte in, and has its last character only if a zero follows it.

## Rules that must always hold
1. Every string in the report can be read back from the file at its stated offset and length.
2. No byte is claimed by two strings.
3. The better-scoring reading wins an overlap, and the run that loses keeps the rest of its text.
4. The candidates are exactly those that a plain scan finds.
5. Real messages and paths are listed above accidental runs.
6. Comparing with the previous build never hides a string that it didn't have, and never shows one that only moved.
