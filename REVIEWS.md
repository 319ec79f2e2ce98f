# Reviews

## 2027-01-07, at 03f9728
One bug was found.

### Bug: a check can exit with 0 if a file grows and is then rewritten with its time put back
**Input.** A 12 MB file in a release's folder is changed twice during a check. The first change makes it larger. The second moves a hit from its end to its start. The writer puts the file's time back, as `cp -p` does. Run this in an empty folder, with the built program's whole path as its argument:
```python
import collections, os, random, subprocess, sys, time
os.makedirs("dist", exist_ok=True)
open("list", "w").write("forbid debug:\n")
file = os.open("dist/app", os.O_RDWR | os.O_CREAT)
def put(at, text):
    os.pwrite(file, text, at)
    os.utime(file, (1, 1))
END, codes = 12_000_000, collections.Counter()
for _ in range(1000):
    os.ftruncate(file, 0)
    put(END, b"DEBUG: x")
    check = subprocess.Popen([sys.argv[1], "dist", "--rules", "list"], stdout=subprocess.DEVNULL)
    time.sleep(random.random() / 100)
    put(0, b"version 2")
    put(END + 8, b"\0")  # The file grows.
    time.sleep(random.random() / 100)
    put(0, b"DEBUG: x")
    put(END, b"all fine")
    codes[check.wait()] += 1
print(codes)
```
**Right answer.** Exit 1, or 2 for a file that keeps changing. The file has `DEBUG:` at every moment of the check, so rules 10 and 12 in NOTES.md rule out 0.

**What it did.** It exited with 0 in 63 and 52 of 1,000 runs. All 1,000 gave 1 without the line that grows the file, and again without `os.utime`. So it isn't one of the misses that NOTES.md allows.

A plain report mixes versions too. A busy writer put `start N` and then `end N` in a 400 KB file that was named alone, put the time back after each write, and added a byte every 30 rounds. In 4,448 of 7,852 runs the report had an end newer than its start, such as `start 05530534` and `end 05530542`, which the file never had.

### For the owner to decide
None of these counts as a bug, but each was seen and could hurt a user. README.md or NOTES.md names these gaps:
- A file that's rewritten through a memory mapping gives a report that mixes versions, with no warning. With a write every millisecond or so, it did in 550 of 1,253 runs.
- A check passes a .zip whose compressed contents have a hit, and doesn't say that it couldn't look inside.
- A check for `debug:` passes a big-endian `DEBUG:` that has no zero after it.
- `--kind path` shows only `/home/` of `/home/张伟/src`, and a list can't forbid `josé`.
- `#/tmp` is noise, so a check for `/tmp` with `--kind path` passes it.
- `--since` calls an old wide `Press enter` new, as `kPress enter`, once `ok` and a zero come before it.
- If `--max-length` leaves out only some of a check's lines, nothing says that there were more. It still exits with 1.

They don't name these:
- UTF-32 text, which is what `L"…"` compiles to on Linux and macOS, is never found. A file with `DEBUG: cache miss` in it has an empty report, and passes a check for `debug:`.
- If the `--since` folder contains the release, as in `readable p/new --since p --rules list`, every text is old and the check always passes.
- `forbid C:\Users\` passes `C:\\Users\\ann`, as JSON spells it. With `forbid /home/`, `allow /home/user/` excuses `/home/user/../ann`.
- `cat missing | readable - --rules list` passes, since empty input counts as a file.

### What else was tried, with no fault found
- 9,260 generated folders, against a separate Python version of the rules and the score. They mixed narrow and wide text, overlaps, path prefixes, section ends and all the options. The reports and exit codes were identical, as were the full reports of git, bash, perl and gcc.
- Wrong, repeated and extreme values of `--max-length`, and a check whose lines it all leaves out.
- Names with control characters or that aren't UTF-8, links, pipes, closed and partly read streams, files in /proc and /sys, and the program piped into itself.
- Files that were cut short, replaced, added to or rewritten during the search.
- Hits past 4 GB, 50,000 files and 2 GB, 50,000 arguments, a list of 20,000 lines, and 128 MB each of 14 awkward patterns. None of those that were timed took over 4 s. A tree 2,400 folders deep took 25 s, about as README.md says.

Not tried: a file that the user has no permission to read, apart from one in /proc.
