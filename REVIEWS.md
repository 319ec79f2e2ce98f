# Reviews
The three bugs below have since been fixed, and their scripts are in test/rewrite.py and test/rename.py in a shorter form. A check is now refused if `--since` holds the release or a pipe is empty, and a link that's pointed at another release once that's been listed gives 2.

## 2027-01-07, at 03f9728
One bug was found.

### Bug: a check can exit with 0 if a file grows and is then rewritten with its time put back
**Input.** A 12 MB file in a release's folder is changed twice during a check. The first change makes it larger. The second moves a hit from its end to its start. The writer puts the file's time back, as `cp -p` does. Run this in an empty folder, with the built program's whole path as its argument:
```python
import collections, os, random, subprocess, sys, time
os.makedirs("dist", exist_ok=True)
open("list", "w").write("forbid debug:\n")
file = os.open("dist/app", os.O_RDWR | os.O_CREAT)
def put(at, text):
    os.pwrite(file, text, at)
    os.utime(file, (1, 1))
END, codes = 12_000_000, collections.Counter()
for _ in range(1000):
    os.ftruncate(file, 0)
    put(END, b"DEBUG: x")
    check = subprocess.Popen([sys.argv[1], "dist", "--rules", "list"], stdout=subprocess.DEVNULL)
    time.sleep(random.random() / 100)
    put(0, b"version 2")
    put(END + 8, b"\0")  # The file grows.
    time.sleep(random.random() / 100)
    put(0, b"DEBUG: x")
    put(END, b"all fine")
    codes[check.wait()] += 1
print(codes)
```
**Right answer.** Exit 1, or 2 for a file that keeps changing. The file has `DEBUG:` at every moment of the check, so rules 10 and 12 in NOTES.md rule out 0.

**What it did.** It exited with 0 in 63 and 52 of 1,000 runs. All 1,000 gave 1 without the line that grows the file, and again without `os.utime`. So it isn't one of the misses that NOTES.md allows.

A plain report mixes versions too. A busy writer put `start N` and then `end N` in a 400 KB file that was named alone, put the time back after each write, and added a byte every 30 rounds. In 4,448 of 7,852 runs the report had an end newer than its start, such as `start 05530534` and `end 05530542`, which the file never had.

### For the owner to decide
None of these counts as a bug, but each was seen and could hurt a user. README.md or NOTES.md names these gaps:
- A file that's rewritten through a memory mapping gives a report that mixes versions, with no warning. With a write every millisecond or so, it did in 550 of 1,253 runs.
- A check passes a .zip whose compressed contents have a hit, and doesn't say that it couldn't look inside.
- A check for `debug:` passes a big-endian `DEBUG:` that has no zero after it.
- `--kind path` shows only `/home/` of `/home/张伟/src`, and a list can't forbid `josé`.
- `#/tmp` is noise, so a check for `/tmp` with `--kind path` passes it.
- `--since` calls an old wide `Press enter` new, as `kPress enter`, once `ok` and a zero come before it.
- If `--max-length` leaves out only some of a check's lines, nothing says that there were more. It still exits with 1.

They don't name these:
- UTF-32 text, which is what `L"…"` compiles to on Linux and macOS, is never found. A file with `DEBUG: cache miss` in it has an empty report, and passes a check for `debug:`.
- If the `--since` folder contains the release, as in `readable p/new --since p --rules list`, every text is old and the check always passes.
- `forbid C:\Users\` passes `C:\\Users\\ann`, as JSON spells it. With `forbid /home/`, `allow /home/user/` excuses `/home/user/../ann`.
- `cat missing | readable - --rules list` passes, since empty input counts as a file.

### What else was tried, with no fault found
- 9,260 generated folders, against a separate Python version of the rules and the score. They mixed narrow and wide text, overlaps, path prefixes, section ends and all the options. The reports and exit codes were identical, as were the full reports of git, bash, perl and gcc.
- Wrong, repeated and extreme values of `--max-length`, and a check whose lines it all leaves out.
- Names with control characters or that aren't UTF-8, links, pipes, closed and partly read streams, files in /proc and /sys, and the program piped into itself.
- Files that were cut short, replaced, added to or rewritten during the search.
- Hits past 4 GB, 50,000 files and 2 GB, 50,000 arguments, a list of 20,000 lines, and 128 MB each of 14 awkward patterns. None of those that were timed took over 4 s. A tree 2,400 folders deep took 25 s, about as README.md says.

Not tried: a file that the user has no permission to read, apart from one in /proc.

## 2027-01-07, at d1bd5ab
This looked where the review above didn't, and found two more bugs. That review's bug is still open, and neither of these needs a file to grow or its time to be put back. Run each script in an empty folder, with the built program's whole path as its argument. Both bugs are in the release build too.

### Bug 1: a folder that's renamed during a check is left out with no warning, and the check can exit with 0
**Input.** A release has 20,000 clean files, and one with a hit in `dist/bin.new`. Just after the check starts, that folder is renamed once, to `dist/bin`, as a build step does when it finishes. No file's contents change.
```python
import collections, os, random, subprocess, sys, time
for n in range(20_000):
    os.makedirs(f"dist/share/{n // 100}", exist_ok=True)
    open(f"dist/share/{n // 100}/{n}", "w").write("all fine")
os.makedirs("dist/bin.new")
open("dist/bin.new/app", "w").write("DEBUG: x")
open("list", "w").write("forbid debug:\n")
codes = collections.Counter()
for _ in range(200):
    check = subprocess.Popen([sys.argv[1], "dist", "--rules", "list"], stdout=subprocess.DEVNULL)
    time.sleep(random.random() / 10)
    os.rename("dist/bin.new", "dist/bin")
    codes[check.wait()] += 1
    os.rename("dist/bin", "dist/bin.new")
print(codes)
```
**Right answer.** Exit 1, or 2 with the name that couldn't be read. The release has the hit at every moment, so rule 10 in NOTES.md rules out 0. NOTES.md also says that a file which is removed after its folder was listed can't be read, and README.md gives 2 for a file or folder that can't be read.

**What it did.** It exited with 0 and printed nothing in 84 of 200 runs, and in 66 with the release build. All 200 gave 1 without the rename. Renaming the file in a flat folder of 20,000 gave only 1 or 2, in 400 runs.

With the same rename, `readable dist` left out that folder's lines and exited with 0 in 79 of 200 runs. And `readable app --since dist` called the old `DEBUG: x` new in 75 of 200, which breaks rule 6.

### Bug 2: a check of `-` can mix two versions and exit with 0, if its file was opened for writing too
**Input.** Standard input is a 12 MB file that's open for reading and writing, as with the shell's `<> app` or Python's `TemporaryFile`. During the check, two ordinary writes move a hit from its end to its start.
```python
import collections, os, random, subprocess, sys, time
open("list", "w").write("forbid debug:\n")
file, END = os.open("app", os.O_RDWR | os.O_CREAT), 12_000_000
for mode in "rb", "r+b":
    codes = collections.Counter()
    for _ in range(200):
        os.pwrite(file, b"all fine", 0)
        os.pwrite(file, b"DEBUG: x", END)
        time.sleep(0.02)
        check = subprocess.Popen([sys.argv[1], "-", "--rules", "list"], stdin=open("app", mode), stdout=subprocess.DEVNULL)
        time.sleep(random.random() / 100)
        os.pwrite(file, b"DEBUG: x", 0)
        os.pwrite(file, b"all fine", END)
        codes[check.wait()] += 1
    print(mode, codes)
```
**Right answer.** Exit 1, or 2 for a file that keeps changing, however the file was opened. It has `DEBUG:` at every moment, so rules 10 and 12 rule out 0, and this isn't one of the misses that NOTES.md allows.

**What it did.** With `r+b` it exited with 0 in 177 of 200 runs, and in 174 with the release build. With `rb` all 400 gave 1.

### For the owner to decide
These were seen too. They don't count as bugs, but could hurt a user.
- If `current` is a link to a release, and is pointed at another during `readable current --rules list`, the check can pass though both releases have a hit, in different files. With 5,000 files it did in 196 of 200 runs. NOTES.md says that different files may be read at different moments, but not that a check may then pass.
- `/b/f/w` and `\\srv\c$` are noise with a score of 0, and `file:///C:/a/1/s` is words, so `--kind path` hides them. That follows from the 12 points in NOTES.md, but README.md warns of short names only after a prefix.
- `cat list | readable - --rules /dev/stdin` passes, since the list has used up the input.
- If the system refuses it a thread, the command exits with 102 and says that it ran out of memory. README.md doesn't list that code.

### What else was tried, with no fault found
- Files and folders that the user may not read or enter, in either build. Each gave 2 and its name.
- Five kinds of error, injected in turn into each call that opens, lists, reads or writes. Each run gave the full report, or else a message and 2 or 3. A sixth, "no such file" during the listing, led to bug 1.
- Signals at random moments, pipes that stall for 75 s, nonblocking pipes, a socket, 1 to 256 cores, and low limits on open files and on the report's size.
- Links with `..` after them, loops, a link to the release, a deleted working folder, 41 odd names as files, folders and `--since`, and 50,000 arguments that are links or folders (3.4 s at most).
- 832,000 generated strings, rich in roots, flags and blanks. The fast and the plain scores were identical, and `--kind path` matched the full report. Rule 7 held for 267,000 texts that begin with a root.
- The release build, and a run without AVX-512, gave the same reports of real programs as tmp/main.
