# readable

Pulls the real messages out of a compiled file, in narrow or wide characters, and ranks them above accidental printable runs. Use it to check a build for leftover debug messages and private folder names.

Build it with `stet release -o out/readable`, and put out/ on your PATH.

    readable FILE [--since OLD] [--kind words|path|noise]... [--min-length N]

FILE may be `-`, for standard input. A string has at least 4 characters, unless `--min-length` says otherwise.

## Try it
```console
$ printf '\0AWAVAUATUSH\0cannot open file\0' > v1.bin
$ printf '\0\0\0DEBUG: cache miss\0AWAVAUATUSH\0cannot open file\0C\0:\0\\\0U\0s\0e\0r\0s\0\\\0a\0n\0n\0' > v2.bin
$ readable v2.bin
0x00000021	16	79	words	narrow	cannot open file
0x00000003	17	77	words	narrow	DEBUG: cache miss
0x00000032	24	70	path	wide	C:\Users\ann
0x00000015	11	0	noise	narrow	AWAVAUATUSH
$ readable v2.bin --since v1.bin
0x00000003	17	77	words	narrow	DEBUG: cache miss
0x00000032	24	70	path	wide	C:\Users\ann
$ readable v2.bin --kind path
0x00000032	24	70	path	wide	C:\Users\ann
```
The columns are the offset, the length in bytes, the score, the kind, the encoding and the text, with a tab between them. The best score comes first, and equal scores are in the order of the file. It exits with 0 whatever it finds, with 2 for a wrong option or a file that it can't read, and with 3 if the report couldn't be written.

## How it works
1. **Scan** (src/scanner.stet). SIMD masks find the runs of printable ASCII and tabs, both narrow and wide (UTF-16LE), at even and odd offsets.
2. **Settle** (src/overlaps.stet). Above, the `e` of `file` and its zero also read as the start of the wide path. Both readings are scored, and the run that loses gives up that character.
3. **Score** (src/rating.stet). Pairs of characters earn points for being commoner in real messages than in machine code and random bytes, and a path earns more on top. Anything under 12 is noise. scripts/learn_pairs.py made the table of pairs, from git, bash, gdb, curl, ssh, make, tar, and the libraries of C, Python, Perl, GTK and OpenSSL.

The score is a guess, and knows English and x86-64 best. Short abbreviations such as `libc.so.6`, and bare keys, count as noise, so noise is listed last and not hidden.

On four cores, a 117 MB library with a million strings takes 0.11 s and 180 MB, and 1 GB of random bytes takes 1.2 s. The files are held in memory. The worst case that was tried, 1 GB of nothing but tiny strings, took up to 21 s and 10 GB.

## What's proved, and what's tested
Proved, for calls that don't panic:
- After settling, no byte is in two strings. That relies on the candidates being in order and overlapping only as above, which is checked on every run.
- Settling takes a character only from the run that loses an overlap, and drops no run that's still long enough. If the candidates read back from the file as text, so do the strings.
- Given the scores, the better reading of two real strings wins, and noise never takes a character from a run that scores more. Working out those scores is only tested.
- The comparison for `--since` keeps exactly the strings whose text isn't among the previous build's.
- Ranking loses no string and puts higher scores first, and all noise scores less than all words and paths.

Only tested:
- That the scanner finds exactly what a plain scan does, and so that its candidates read back. It's compared with one on generated files and at every offset in a block, and the built program is compared with regular expressions on 35 MB.
- That the printed report keeps these rules: each line reads back at its offset and length, no byte is in two lines, and the options choose the right ones.
- That the scores tell messages and paths from noise.
