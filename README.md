# readable

Pulls the real messages out of a compiled file, in narrow or wide characters, and ranks them above accidental printable runs. Use it to check a build for leftover debug messages and private folder names.

Build it with `stet release -o out/readable`, and put out/ on your PATH.

    readable FILE... [--rules LIST] [--since OLD] [--kind words|path|noise]... [--min-length N] [--max-length N]

FILE and OLD may be folders, which mean every regular file under them, and no link. A lone FILE may be `-`, for standard input. A string has at least 4 characters, unless `--min-length` says otherwise.

Scores grow with length, so tables and texts that run together may fill the top of a report. `--max-length N` leaves out each string of more than N characters, whole, whether it's narrow or wide. The other lines stay as they are. N is at least the minimum length, and there's no ceiling without it.

## Try it
```console
$ printf '\0AWAVAUATUSH\0cannot open file\0' > v1.bin
$ printf '\0\0\0DEBUG: cache miss\0AWAVAUATUSH\0cannot open file\0C\0:\0\\\0U\0s\0e\0r\0s\0\\\0a\0n\0n\0' > v2.bin
$ readable v2.bin
0x00000021	16	79	words	narrow	cannot open file
0x00000003	17	77	words	narrow	DEBUG: cache miss
0x00000032	24	70	path	wide	C:\Users\ann
0x00000015	11	0	noise	narrow	AWAVAUATUSH
$ readable v2.bin --since v1.bin
0x00000003	17	77	words	narrow	DEBUG: cache miss
0x00000032	24	70	path	wide	C:\Users\ann
$ readable v2.bin --kind path
0x00000032	24	70	path	wide	C:\Users\ann
$ readable v2.bin --max-length 12
0x00000032	24	70	path	wide	C:\Users\ann
0x00000015	11	0	noise	narrow	AWAVAUATUSH
```
The columns are the offset, the length in bytes, the score, the kind, the encoding and the text, with a tab between them. The best score comes first, and equal scores are in the order of the file.

## Check a release
```console
$ mkdir dist && cp v1.bin v2.bin dist
$ printf 'forbid debug:\nforbid C:\\Users\\\nallow C:\\Users\\Public\\\n' > list.txt
$ readable dist --rules list.txt; echo $?
dist/v2.bin	1	0x00000003	17	77	words	narrow	DEBUG: cache miss
dist/v2.bin	2	0x00000032	24	70	path	wide	C:\Users\ann
1
```
The list has lines of `forbid TEXT` and `allow TEXT`, and skips empty lines and those that begin with `#`. A TEXT is taken literally, has only printable ASCII and tabs, and is at least the minimum length. A *hit* is a place where a file has a forbidden TEXT, narrow or wide, ignoring case. It's excused only if it lies wholly inside one place that has an allowed TEXT. The report keeps the strings that hold a byte of an unexcused hit, each with the list's first line that has one there. `--kind` and `--since` then drop lines as usual. So does `--max-length`, but it never makes a check pass: if it leaves out every line, the command says so on standard error, and still exits with 1.

A check is refused if a FILE is OLD or lies under it, since none of its texts could be new. That goes by where the names lead once links, `.` and `..` are followed, so a copy or a hard link is another file, and `-` isn't compared. OLD may lie under a FILE. A check is also refused if `-`, or a FILE that's a pipe, gives no bytes, as when the command before it has failed.

With several arguments, a folder or `--rules`, each line begins with its file's name, in which a tab, newline or backslash is written `\t`, `\n` or `\\`. Equal scores go by name, and then by offset.

## Exit codes
| Code | When |
|-|-|
| 0 | `--rules` left no line, even before `--max-length`, or wasn't given |
| 1 | `--rules` left a line, even if `--max-length` then left it out |
| 2 | an option or the list is wrong, the list forbids nothing or has no file to check, `--since` holds what's to be checked, a pipe to be checked is empty, or a file or folder can't be read, was moved or replaced before its turn, or keeps changing. There's no report |
| 3 | the report couldn't be written |
| 141 | the report's reader has gone, as after `head`. There's no message |

## How it works
The file is read in sections of about 512 KB, cut where no run crosses, and each core takes one section at a time through these steps (src/searcher.stet). Of several files, one under 16 MB is read whole and left to a single core.
1. **Scan** (src/scanner.stet). SIMD masks find the runs of printable ASCII and tabs, both narrow and wide (UTF-16LE), at even and odd offsets.
2. **Settle** (src/overlaps.stet). Above, the `e` of `file` and its zero also read as the start of the wide path. Both readings are scored, and the run that loses gives up that character.
3. **Compare**, for `--since` (src/comparison.stet). Texts are looked up in hash tables of the previous build's. A hash alone never decides, unless no other text can have it.
4. **Check**, for `--rules` (src/hits.stet). One automaton (src/matcher.stet) looks for all the list's texts in the runs of step 1, so settling an overlap can't hide a hit.
5. **Score** (src/rating.stet is the plain version, and src/rater.stet does a whole section at once). Pairs of characters earn points for being commoner in real messages than in machine code and random bytes, and a path earns more on top. Anything under 12 is noise. scripts/learn_pairs.py made the table of pairs, from git, bash, gdb, curl, ssh, make, tar, and the libraries of C, Python, Perl, GTK and OpenSSL.
6. **Pack** (src/ranking.stet and src/records.stet). The section's strings are kept in a group for each score. At the end the groups are ranked, and printed (src/report.stet). Only then does `--max-length` drop lines.

The score is a guess, and knows English and x86-64 best. Short abbreviations such as `libc.so.6`, and bare keys, count as noise, so noise is listed last and not hidden.

## Limits
- A wide string may gain a stray first character from the bytes before it, or lose its own to them.
- A letter outside ASCII splits a name, so `C:\Users\Émile` is listed as `C:\Users\` and `mile`.
- A long table, such as `0123456789` fifty times over, may outrank a short message.
- The flags `-I` and `-L` don't hide a root, and `\\?\` doesn't hide a drive (NOTES.md has the rule). After any other prefix, a path with one name or very short names may be missed, as `#/tmp` and `kD:\a\1\s` are.
- `--rules` sees a file's own bytes, so it misses what's compressed, as in a .zip or a .jar.
- A change to a file is known by its size and times, and a rename by its folder's times and names. A check may pass wrongly if those don't show it: a write through a memory mapping, a single write that had already begun, or changes within one tick of the disk's clock.
- If standard input is a file that's open for writing too, or has been partly read, a change to it is known by `/dev/stdin`. On a system that doesn't show the file there, such as Windows or a Linux without /proc, the change is missed, and a check may pass wrongly. Reading it again takes Linux's /proc and the right to open the file, so otherwise a change gives 2.
- No time shows whether a file that never stops growing was also rewritten, so it's compared with what was read 16 times, in random orders. That misses only bytes that are changed and changed back between every two looks. A log of 1 GB then takes 5 s.
- A tree that's over 2,000 folders deep may be slow to list: 2,400 levels with two folders in each take 30 s.

## Speed
These times are on four cores, for 1.9 GB of real programs with 17.8 million strings, which scripts/make_load.py joined. The files were in the system's cache, and the report went to /dev/null.

| Report | Time | Memory |
|-|-|-|
| in full | 0.5 s, or 0.8 s to a file | 440 MB |
| `--kind path` | 0.25 s | 100 MB |
| `--since` a build of the same size | 0.7 s | 520 MB |

With 2 GB of programs cut into 50,000 files, checking a list of 500 lines takes 1.3 s and 30 MB, and the full report 1 s and 460 MB.

Memory goes to the texts that are reported or that `--max-length` leaves out, to the previous build's texts, and to the list, at about 550 bytes for each of its characters. A large file isn't held in memory unless it changes during its search, but whatever comes from a pipe is, and so is standard input that's open for writing too or partly read. So is each string while it's searched, and twice over with `--rules`. A string of over 4 MB is scored by the plain version on one core, so a file that's one string of 200 MB takes 1 to 3 s.

## What's proved, and what's tested
The proofs are about the code that ships, vectors included. The lemmas are in src/proofs/. Each proof covers one part of the command, and the code that joins the parts is only tested. So are the scores, that the command never panics, and **whether a check with `--rules` passes or fails**.

Proved of finding the strings:
- The scan finds exactly what a plain scan would: every run that's long enough and can't be made longer.
- Each string reads back at its offset and length, and no byte is in two.
- Reading a file in sections gives the same strings as reading it whole, if the file doesn't change meanwhile.
- The better reading wins an overlap, by the rule in NOTES.md, and the loser gives up just one character. So an overlap never leaves only noise where there could be words or a path. This takes the plain score as given.
- An overlap never hides all of a text that has the minimum length. So every hit has a string that it could be reported on.

Proved of choosing among them:
- `--since` drops exactly the strings whose whole text was also a string in what was read of the previous build. Two different texts are never taken for one.
- `--kind` lets through only the kinds that were asked for, and `--rules` never adds a string.
- Without `--kind` or `--rules`, only `--since` and `--max-length` leave a string out.
- `--max-length N` drops just the lines of strings that have more than N characters, and changes no other line.
- A list is accepted only if it forbids something, and each text that was read from it is printable and has the minimum length. Reading its lines is only tested.

Proved of the report:
- Each string that's kept has one line, with its own offset, length, score, kind, encoding and text. Its file's name comes first, if names are shown, and then any line number from the list.
- Higher scores come first, and all noise is below all words and paths. Equal scores go by file and then by offset. That the files are in the order of their names is only tested.
- No tab or newline in a file's name can add a column or a line.

Checked at run time:
- For `--kind path`, that the paths were found in the order of their strings.
- That every core hashed the previous build's texts with the same seed.

Only tested:
- The code that joins the parts: reading the options, searching each section of both builds just once and at its right offset, and writing the lines out in order. The whole report is compared with that of a plain version of the command (src/helpers.tests), which shares only the plain score with it. The built program is compared with regular expressions on 35 MB.
- Finding the hits, excusing them, and the exit code. A check's report and code are compared with those of a plain version that tries each line of the list at each offset. The built program is run on 50,000 files and 2 GB, with a list of 500 lines.
- That a check is refused if `--since` names or holds a FILE, by any spelling, or if a pipe is empty.
- That `--max-length` is refused below the minimum, becomes the report's ceiling, and never changes a check's exit code.
- Which files a folder has, their names, escapes and order, and that one which can't be read stops the report.
- That a file or folder which is renamed, moved or swapped during a run, in either build, is searched or else stops the report.
- That scoring a section at once gives the plain version's scores and kinds, and that `--kind` leaves out no string of a kind that was asked for. `--kind path` is compared with the paths in the full report.
- That a file which changes during the search, in either build, is searched again, so that its lines don't mix two versions, whether it's named or is standard input, and that a log which is only added to is still searched. Limits, above, names the changes that can be missed.
- That the scores tell messages and paths from noise.
- What makes a path: each root, each character that may come before one, and each size of extension.
- That a path behind `-I`, `-L` or `\\?\` earns what it would after a space, and that prefixes which are only like those don't count.
