# Notes

## Rules that must always hold
1. Every string in the report can be read back from the file at its stated offset and length.
2. No byte is claimed by two strings.
3. The better-scoring reading wins an overlap, and the run that loses keeps the rest of its text.
4. The candidates are exactly those that a plain scan finds.
5. Real messages and paths are listed above accidental runs.
6. Comparing with the previous build never hides a string whose text it didn't have, and never shows one whose text it had, wherever that was.
7. A path that begins with a root is still a path with `-I` or `-L` in front of it, and one that begins with a drive is still a path with `\\?\` in front of it.
8. `--kind path` shows exactly the lines that the full report calls paths.
9. Apart from the name and the list's line number, every line is one that its file's own full report has.
10. `--max-length N` only leaves lines out, and never that of a string of N characters or fewer.
11. A check's exit code can be trusted. Without `--kind` or `--since`, a release with an unexcused hit never exits with 0, and one with none never exits with 1. No check passes because `--since` named or held the release, or because a pipe was empty. `--max-length` never changes the code, and standard error says so when it leaves out every line. Without `--rules`, nothing exits with 1.
12. No file's lines mix two versions of it, even if it's rewritten during the check, however it was opened and whether or not it grew.
13. Renaming or moving a file within a build never leaves it out silently.

## Other rules
- Any byte but printable ASCII or a tab ends a run, including a newline.
- Big-endian text is read as little-endian, one byte in, so its string has its last character only if a zero follows it.
- A text is printed exactly as it is, so the last column may have tabs of its own. A closing zero isn't part of a string's length.
- A score discounts a repeating pattern only if that has at most four characters.
- A narrow string's last character and its closing zero may also begin a wide run. A reading of that overlap is one way to share out the byte. It scores the total of its two strings, in which noise counts for nothing. If the narrow run isn't noise, the reading in which it keeps the byte earns 8 more points, because that run then ends in a zero. A tie goes to the narrow run, unless that's noise and the wide run scores more.
- A wide string gets no favor over noise just before it. The scores decide, so one that scores more without its first character loses it to the noise, and `y-MM-dd` becomes `-MM-dd`.
- A run that's too short doesn't compete in an overlap. So a wide string after `ok` and a zero begins with a stray `k`, and `--since` takes it for new if it had no such neighbor before.
- A run that loses an overlap is scored again, and is dropped if it's now too short.
- A string is a `path` if it has one anywhere in it. That takes a root and a name, or three names, or two names and an extension, and it has to earn 12 points. A URL counts. Unless it's a drive, a root needs two names if it directly follows anything but a blank, a quote, one of `=:,;([` or a prefix that's given below. So `#/home/ann` is a path, and `</section>` and `#/tmp` aren't.
- The roots are `/`, `./`, `../`, `~/`, `\\`, `.\`, `..\` and a drive, which is a letter, a colon and either slash, as in `C:\` or `d:/`.
- An extension is what follows the last dot in a path's last name, if that dot doesn't begin the name. It has one to five characters, and begins with a letter. So `acme/Main.class` is a path, and `acme/app.config` and `and/or.5` aren't.
- Two kinds of prefix don't hide a path. One is `-I` or `-L` directly before any root, if the flag begins the text or follows a blank, a quote or one of `=:,;([`. The other is `\\?\` directly before a drive, anywhere in the text. The text earns the path points that it would with a space between the prefix and the root, and its own points as words. No other prefix counts, so `-I/--head` is a path and `-v/--verbose` is words.
- `--since` scans the previous build with the same minimum length. It compares whole texts, with case, and ignores offsets, encodings and how often a text appears. So a string is new if a different printable byte now adjoins it, as often happens in Go and Rust programs, whose strings have no zeros between them.
- A file that changes during its search, in either build, is read whole and searched again. One that never holds still is searched only if it's growing, as a log does. The list is read in the same way. Different files may be read at different moments.
- Standard input's offsets count from where it stood, even if it has to be read again. If it's open for writing too or was partly read, reading it again takes Linux's /proc and the right to open the file. Without those, a change gives 2.
- A link or a pipe that's named as an argument is read, even if it's also under a folder that's named.
- Names are compared as they're spelled, so `app` and `./app` are both searched, and `app app` counts as several arguments. A name's bytes are printed as they are, apart from the three escapes, even if they aren't UTF-8.
- A build is the files that all its arguments had at one moment. Folders that change while they're listed are listed again. After 16 tries, the build is one that keeps changing, even if files were only being added, since that looks the same as a move.
- If several files can't be read, just one is named.
- Without `--rules`, a folder with no files or an empty pipe isn't refused. For `--since`, either one makes every text new. A check refuses a `-` with no bytes even if it comes from an empty file or `/dev/null`.
- The list is read before any other file. A line of only blanks is refused, and so are a byte-order mark and a CR with no LF after it, unless that's in a comment.
- The list is searched like any other file if it's in the release. If `--rules` is given twice, the last one counts, as with `--since`.
- `--max-length` goes by the text that the report would have shown, after any overlap is settled. So a long run still competes in an overlap. If it's given twice, the last one counts, and only that one is compared with the minimum length. Like the minimum, it has to fit in a signed 64-bit number.
