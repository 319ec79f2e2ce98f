# Notes

## Open questions about the spec
- **What is a "reading" of an overlap?** A narrow string's last letter and its closing zero also look like the first character of a wide string that follows. I take the two readings to be the two ways to share out that byte, and each scores the total of its two strings. The other choice, in which the higher-scoring run takes all, would turn `cannot open file` and `Press any key to continue` into `cannot open fil` and `ePress any key to continue`.
- **Should a wide string be favored over noise that's just before it?** The scores decide, as the spec says, but they're a guess. So a string that scores more without its first character loses it to the noise: `[debug] start` becomes `debug] start`, and `y-MM-dd` becomes `-MM-dd`. The other choice is some extra points for staying whole. Then the worse reading would sometimes win, and more strings would begin with a stray character.
- **May a run that's too short compete in an overlap?** It isn't a candidate, so it doesn't. A wide string after `ok` and a zero therefore begins with a stray `k`, as does one after a longer string when `--min-length` is high, and `--since` takes it for new if it had no such neighbor before. The other choice is to trim the `k`, though no candidate claims it.
- **Should letters outside ASCII count as printable?** They end a run, so `/home/josé/src` is reported as `/home/jos` and `/src`, and `C:\Users\Émile` as `C:\Users\` and `mile`. Reading them as UTF-8 or UTF-16 would keep such names whole, but far more accidental bytes would pass for wide text.
- **Should a score go on growing with a string's length?** It does, and only patterns of up to four characters are discounted. So a long table, such as `0123456789` fifty times over, is listed above a short message. The other choice is to limit a score, but then the longest real messages would tie with such tables.
- **Does "either alignment" include big-endian text?** I take it to mean that wide text (a printable byte and then a zero) may start at an even or an odd offset. Big-endian text is then found one byte in, and has its last character only if a zero follows it.

## Rules that must always hold
1. Every string in the report can be read back from the file at its stated offset and length.
2. No byte is claimed by two strings.
3. The better-scoring reading wins an overlap, and the run that loses keeps the rest of its text.
4. The candidates are exactly those that a plain scan finds.
5. Real messages and paths are listed above accidental runs.
6. Comparing with the previous build never hides a string whose text it didn't have, and never shows one whose text it had, wherever that was.
7. A path that begins with a root is still a path with `-I` or `-L` in front of it, and one that begins with a drive is still a path with `\\?\` in front of it.
8. The rule for those prefixes changes neither the score nor the kind of a text that has none of them.
9. `--kind path` shows exactly the lines that the full report calls paths.

## Other rules
- Any byte but printable ASCII or a tab ends a run, including a newline.
- The minimum length is at least 2, since each wide character is also a narrow run of one.
- A text is printed exactly as it is, so the last column may have tabs of its own. A closing zero isn't part of a string's length.
- In an overlap, a reading scores the total of its words and paths, and noise counts for nothing. If the narrow run isn't noise, the reading in which it keeps the byte earns 8 more points, because that run then ends in a zero. A tie goes to the narrow run, unless that's noise and the wide run scores more.
- A run that loses an overlap is scored again, and is dropped if it's now too short.
- A string is a `path` if it has one anywhere in it. That takes a root and a name, or three names, or two names and an extension, and it has to earn 12 points. A URL counts. Unless it's a drive, a root needs two names if it directly follows anything but a blank, a quote or one of `=:,;([`. So `#/home/ann` is a path, and `</section>` and `#/tmp` aren't.
- The roots are `/`, `./`, `../`, `~/`, `\\`, `.\`, `..\` and a drive, which is a letter, a colon and either slash, as in `C:\` or `d:/`.
- An extension is what follows the last dot in a path's last name, if that dot doesn't begin the name. It has one to five characters, and begins with a letter. So `acme/Main.class` is a path, and `acme/app.config` and `and/or.5` aren't.
- Two kinds of prefix don't hide a path. One is `-I` or `-L` directly before any root, if the flag begins the text or follows a blank, a quote or one of `=:,;([`. The other is `\\?\` directly before a drive, anywhere in the text. The text earns the path points that it would with a space between the prefix and the root, and its own points as words. No other prefix counts, so `-I/--head` is a path and `-v/--verbose` is words.
- `--since` takes the previous build itself, and scans it with the same minimum length. It compares whole texts, with case, and ignores offsets, encodings and how often a text appears. So a string is new if a different printable byte now adjoins it, as often happens in Go and Rust programs, whose strings have no zeros between them.
- If either file changes during the search, both are read whole and searched again, so that a report doesn't mix two versions of a file. A change is known by the file's size and times, so one that comes within a tick of the disk's clock, or through a memory mapping, may be missed. So may one that puts the modification time back while a file is being read whole.
