# readable

`readable` checks a compiled program for text that shouldn't ship, such as leftover debug messages and private folder names. It finds the strings in a file, in narrow or wide (UTF-16) characters, and ranks real messages and paths above the runs of bytes that are only printable by accident.

To build it and put it on your PATH, run this in the project's folder:
```sh
stet release -o out/readable
export PATH="$PWD/out:$PATH"
```

## Check a release
Write a list of what's forbidden, and give it to `--rules`. This example, which runs in an empty folder, makes a release with two leaks and then checks it.
```console
$ mkdir dist
$ printf '\0\0\0DEBUG: cache miss\0AWAVAUATUSH\0cannot open file\0C\0:\0\\\0U\0s\0e\0r\0s\0\\\0a\0n\0n\0' > dist/app
$ printf '%s\n' 'forbid debug:' 'forbid C:\Users\' 'allow C:\Users\Public\' > list.txt
$ readable dist --rules list.txt; echo $?
dist/app	1	0x00000003	17	77	words	narrow	DEBUG: cache miss
dist/app	2	0x00000032	24	70	path	wide	C:\Users\ann
1
```
A check exits with 1 if it finds a leak, and with 0 if it doesn't. The columns are the file, the line of the list that forbids the string, the offset, the length in bytes, the score, the kind, the encoding and the text, with a tab between them. Before you rely on a 0, read [How a check can pass a leak](#how-a-check-can-pass-a-leak).

The list has lines of `forbid TEXT` and `allow TEXT`. Empty lines and those that begin with `#` are skipped. A TEXT is taken literally, with any spaces at either end. It has only printable ASCII and tabs, and is at least the minimum length, which is normally 4.

A *hit* is a place where a file has a forbidden TEXT, narrow or wide, ignoring case. It's excused only if it lies wholly inside one place that has an allowed TEXT. The report shows each string that holds a byte of an unexcused hit, with the list's first line that has one there.

A check is refused, with exit code 2, if it could pass without having looked for what you meant:
- The list has a wrong line, or forbids nothing.
- There's no file to check, because every argument is a folder with no files.
- `-`, or an argument that's a pipe, gives no bytes, as when the command before it has failed.
- An argument is what `--since` names, or lies under it, so that none of its texts could be new. That goes by where the names lead once links, `.` and `..` are followed. The previous build may lie under an argument.

## How a check can pass a leak
**The text is stored in a way that the check doesn't read.**
- It sees only a file's own bytes, so it misses what's compressed, as in a .zip or a .jar.
- Text with four bytes a character, as `L"…"` is on Linux and macOS, isn't found.
- A wide hit includes the zero after its last character. So big-endian text is a hit only if a zero follows it.

**The list doesn't say what you meant.**
- `forbid C:\Users\` misses JSON's `C:\\Users\\`, so forbid each spelling.
- With `forbid /home/`, `allow /home/user/` excuses `/home/user/../ann`.
- A letter outside ASCII can't be listed, so a name such as `josé` can only be forbidden by a part of it.

**An option drops the line.** A check that `--kind` or `--since` leaves with no line exits with 0.
- `--kind path` hides a path that isn't taken for one. Paths of very short names, such as `/b/f/w`, are noise, and `file:///C:/a/1/s` is words. The flags `-I` and `-L` don't hide a root, and `\\?\` doesn't hide a drive. After any other prefix, a path with one name or very short names may be missed, as `#/tmp` and `kD:\a\1\s` are.
- `--since` hides a leak that the previous build had too. It isn't refused if it names a copy of the release or a hard link to it, or if the release comes as `-`.
- `--max-length` never makes a check pass, and standard error says so if it leaves out every line. But there's no warning when it leaves out only some lines, so a failed check may have more leaks than it shows.

**The leak isn't in what was searched.**
- Links and pipes that are found under a folder are skipped.
- An empty file passes. `/dev/null` as an argument counts as an empty file, and so does any other device that gives no bytes. A folder with no files isn't refused if another argument has a file.
- A pipe that gives even one byte is taken to be complete, and standard input is only read from where it stands.
- A build is listed early in the run, and a file that's added after that isn't searched. Nor is what a file gains once it has been read.

**A file changes during the check, and nothing shows it.** Normally the file is read again, or the command exits with 2.
- A change to a file is known by its size and times, and a rename by its folder's times and names. Those may not show a write through a memory mapping, a single write that had already begun, or changes within one tick of the disk's clock.
- If standard input is a file that's open for writing too, or has been partly read, a change to it is known by `/dev/stdin`. It's missed on a system that doesn't show the file there, such as Windows or a Linux without /proc.
- No time shows whether a file that never stops growing was also rewritten, so it's compared with what was read 16 times, in random orders. That misses bytes that are changed and changed back between every two looks.

## List the strings
Without `--rules`, the report has every string, and the best score comes first. This goes on from the example above.
```console
$ readable dist/app
0x00000021	16	79	words	narrow	cannot open file
0x00000003	17	77	words	narrow	DEBUG: cache miss
0x00000032	24	70	path	wide	C:\Users\ann
0x00000015	11	0	noise	narrow	AWAVAUATUSH
$ printf '\0AWAVAUATUSH\0cannot open file\0' > old-app
$ readable dist/app --since old-app
0x00000003	17	77	words	narrow	DEBUG: cache miss
0x00000032	24	70	path	wide	C:\Users\ann
$ readable dist/app --kind path
0x00000032	24	70	path	wide	C:\Users\ann
$ readable dist/app --max-length 12
0x00000032	24	70	path	wide	C:\Users\ann
0x00000015	11	0	noise	narrow	AWAVAUATUSH
```
With several arguments, a folder or `--rules`, each line begins with its file's name, in which a tab, newline or backslash is written `\t`, `\n` or `\\`. Equal scores go by name, and then by offset.

The score is a guess, and knows English and x86-64 best. Short abbreviations such as `libc.so.6`, and bare keys, count as noise, so noise is listed last and not hidden. The report has these other limits:
- Scores grow with length, so a long table, such as `0123456789` fifty times over, may outrank a short message. `--max-length` is for that.
- A wide string may gain a stray first character from the bytes before it, or lose its own to them.
- A letter outside ASCII splits a name, so `C:\Users\Émile` is listed as `C:\Users\` and `mile`.

## Options
    readable FILE... [--rules LIST] [--since OLD] [--kind words|path|noise]... [--min-length N] [--max-length N]

FILE and OLD may be folders, which mean every regular file under them. A lone FILE may be `-`, for standard input.
- `--rules LIST` shows only the strings that the list forbids, and makes the run a check.
- `--since OLD` shows only the strings whose text the previous build, OLD, didn't have.
- `--kind` shows only the strings of that kind, and may be given more than once.
- `--min-length N` is the fewest characters that a string may have. It's at least 2, and 4 if it isn't given.
- `--max-length N` leaves out each string of more than N characters, whole, whether it's narrow or wide. The other lines stay as they are. N is at least the minimum length, and there's no ceiling without it.

## Exit codes
| Code | When |
|-|-|
| 0 | A check left no line, even before `--max-length`, or the run wasn't a check. |
| 1 | A check left a line, even if `--max-length` then left it out. |
| 2 | An option is wrong, a check is refused, or a file or folder can't be read, was moved or replaced before its turn, or keeps changing. There's no report. |
| 3 | The report couldn't be written. |
| 102 | Memory ran out, or the system refused the command a thread. |
| 141 | The report's reader has gone, as after `head`. There's no message. |

## What's proved, and what's tested
It's proved that the scan finds the right strings, and that each one that's kept is given the right line. **Whether a check passes or fails is only tested.** So are the scores, and that the command never panics.

The proofs are about the code that ships, vectors included, and their lemmas are in src/proofs/. Each covers one part of the command, and the code that joins the parts is only tested. `stet prove` checks the proofs, and `stet test --scripts` runs the tests.

This is proved of finding the strings:
- The scan finds exactly what a plain scan would: every run that's long enough and can't be made longer.
- Each string reads back at its offset and length, and no byte is in two.
- Reading a file in sections gives the same strings as reading it whole, if the file doesn't change meanwhile.
- The better reading wins an overlap, by the rule in NOTES.md, and the loser gives up just one character. So an overlap never leaves only noise where there could be words or a path. This takes the plain score as given.
- An overlap never hides all of a text that has the minimum length. So every hit has a string that it could be reported on.

This is proved of choosing among them:
- `--since` drops exactly the strings whose whole text was also a string in what was read of the previous build. Two different texts are never taken for one.
- `--kind` lets through only the kinds that were asked for, and `--rules` never adds a string.
- Without `--kind` or `--rules`, only `--since` and `--max-length` leave a string out.
- `--max-length N` drops just the lines of strings that have more than N characters, and changes no other line.
- A list is accepted only if it forbids something, and each text that was read from it is printable and has the minimum length. Reading its lines is only tested.

This is proved of the report:
- Each string that's kept has one line, with its own offset, length, score, kind, encoding and text. Its file's name comes first, if names are shown, and then any line number from the list.
- Higher scores come first, and all noise is below all words and paths. Equal scores go by file and then by offset. That the files are in the order of their names is only tested.
- No tab or newline in a file's name can add a column or a line.

Two things are checked each time that the command runs:
- For `--kind path`, the paths were found in the order of their strings.
- Every core hashed the previous build's texts with the same seed.

The rest is only tested:
- The parts are joined correctly: the options are read, each section of both builds is searched just once and at its right offset, and the lines are written out in order. The whole report is compared with that of a plain version of the command (src/helpers.tests), which shares only the plain score with it. The built program is compared with regular expressions on 35 MB.
- A check finds the hits, excuses the right ones, and gives the right exit code. Its report and code are compared with those of a plain version that tries each line of the list at each offset. The built program is run on 50,000 files and 2 GB, with a list of 500 lines.
- A check is refused if it has no file, if `--since` names or holds a FILE, by any spelling, or if a pipe is empty.
- `--max-length` is refused below the minimum, becomes the report's ceiling, and never changes a check's exit code.
- A folder's files are all found, with the right names, escapes and order, and one that can't be read stops the report.
- A file or folder that's renamed, moved or swapped during a run, in either build, is searched or else stops the report.
- A file that changes during the search, in either build, is searched again, so that its lines don't mix two versions, whether it's named or is standard input. A log that's only added to is still searched. The changes that can be missed are [listed above](#how-a-check-can-pass-a-leak).
- Scoring a section at once gives the plain version's scores and kinds, and `--kind` leaves out no string of a kind that was asked for. `--kind path` is compared with the paths in the full report.
- The scores tell messages and paths from noise.
- Paths are recognized with each root, each character that may come before one, and each size of extension.
- A path behind `-I`, `-L` or `\\?\` earns what it would after a space, and prefixes that are only like those don't count.

## How it works
The file is read in sections of about 512 KB, cut where no run crosses, and each core takes one section at a time through these steps (src/searcher.stet). Of several files, one under 16 MB is read whole and left to a single core.
1. **Scan** (src/scanner.stet). SIMD masks find the runs of printable ASCII and tabs, both narrow and wide (UTF-16LE), at even and odd offsets.
2. **Settle** (src/overlaps.stet). Above, the `e` of `file` and its zero also read as the start of the wide path. Both readings are scored, and the run that loses gives up that character.
3. **Compare**, for `--since` (src/comparison.stet). Texts are looked up in hash tables of the previous build's. A hash alone never decides, unless no other text can have it.
4. **Check**, for `--rules` (src/hits.stet). One automaton (src/matcher.stet) looks for all the list's texts in the runs of step 1, so settling an overlap can't hide a hit.
5. **Score** (src/rating.stet is the plain version, and src/rater.stet does a whole section at once). Pairs of characters earn points for being commoner in real messages than in machine code and random bytes, and a path earns more on top. Anything under 12 is noise. scripts/learn_pairs.py made the table of pairs, from git, bash, gdb, curl, ssh, make, tar, and the libraries of C, Python, Perl, GTK and OpenSSL.
6. **Pack** (src/ranking.stet and src/records.stet). The section's strings are kept in a group for each score. At the end the groups are ranked, and printed (src/report.stet and src/columns.stet). Only then does `--max-length` drop lines.

src/builds.stet lists the files, and src/checks.stet has the reasons to refuse a check. A file that changes is read again by src/snapshots.stet.

## Speed
These times are on four cores, for 1.9 GB of real programs with 17.8 million strings, which scripts/make_load.py joined. The files were in the system's cache, and the report went to /dev/null.

| Report | Time | Memory |
|-|-|-|
| in full | 0.5 s, or 0.8 s to a file | 440 MB |
| `--kind path` | 0.25 s | 100 MB |
| `--since` a build of the same size | 0.7 s | 520 MB |

With 2 GB of programs cut into 50,000 files, checking a list of 500 lines takes 1.3 s and 30 MB, and the full report 1 s and 460 MB.

Memory goes to the texts that are reported or that `--max-length` leaves out, to the previous build's texts, and to the list, at about 550 bytes for each of its characters. A large file isn't held in memory unless it changes during its search, but whatever comes from a pipe is, and so is standard input that's open for writing too or partly read. So is each string while it's searched, and twice over with `--rules`. A string of over 4 MB is scored by the plain version on one core, so a file that's one string of 200 MB takes 1 to 3 s.

A log that never stops growing is slow to search, and one of 1 GB takes 5 s. A tree that's over 2,000 folders deep may be slow to list: 2,400 levels with two folders in each take 30 s.
