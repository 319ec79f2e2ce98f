#!/usr/bin/env python3
"""Runs the built program on large files, and checks its report against regular expressions."""
import random
import re

from helpers import output, save

MESSAGE = b"DEBUG: remove this message before the release"
PATH = rb"C:\Users\ann\private\app.pdb"


def wide(text):
    return text.decode().encode("utf-16-le")


def report(file, *options):
    save("app", file)
    rows = (line.split(b"\t", 5) for line in output("app", *options).splitlines())
    return [(int(at, 16), int(size), int(score), *rest) for at, size, score, *rest in rows]


def check(file):
    rows = report(file)
    assert rows == sorted(rows, key=lambda row: (-row[2], row[0])), "not ranked"
    for at, size, _, _, encoding, text in rows:
        assert file[at : at + size] == (wide(text) if encoding == b"wide" else text), at

    spans = sorted((at, at + size) for at, size, *_ in rows)
    assert all(a[1] <= b[0] for a, b in zip(spans, spans[1:])), "a byte is in two strings"

    # Each candidate is reported whole, apart from exactly one of each pair that overlaps.
    narrows = {m.end() - 1: m.span() for m in re.finditer(rb"[\t -~]{4,}", file)}
    wides = {m.start(): m.span() for m in re.finditer(rb"(?:[\t -~]\0){4,}", file)}
    reported, expected = set(spans), {*narrows.values(), *wides.values()}
    for shared in narrows.keys() & wides.keys():
        narrow_won = narrows[shared] in reported
        start, end = loser = wides[shared] if narrow_won else narrows[shared]
        expected.remove(loser)
        if end - start > (8 if narrow_won else 4):
            expected.add((start + 2, end) if narrow_won else (start, end - 1))
    assert reported == expected, sorted(reported ^ expected)[:5]
    return rows


rng = random.Random(1)

# Two planted strings come first among some 400,000 accidental ones, and only they are new.
before, after = rng.randbytes(16_000_001) + b"\1\1", b"\1\1" + rng.randbytes(16_000_000)
planted = before + MESSAGE + b"\0" + wide(PATH) + after
assert {row[5] for row in check(planted)[:2]} == {MESSAGE, PATH}
save("old", after + before)
assert {row[5] for row in report(planted, "--since", "old")} == {MESSAGE, PATH}

# A file is read in sections and a pipe all at once, but the report is the same.
with open("app", "rb") as app:
    ways = [({}, "app"), ({"stdin": app}, "-"), ({"input": planted}, "-")]
    assert len({output(name, **how) for how, name in ways}) == 1

# Letters and zeros at random are dense with wide runs and overlaps.
check(bytes(rng.choices(b"\0\0\0\0eatn/ \1", k=3_000_000)))

# A ceiling only drops lines, even if it empties whole batches of them.
rows = report(planted)
for most in [4, 10, len(PATH)]:
    assert report(planted, "--max-length", str(most)) == [row for row in rows if len(row[5]) <= most]

# All cores collect the same texts at once, and --since shows just the lines whose text isn't one.
names = [b"%x" % rng.getrandbits(16) * rng.randrange(1, 30) for _ in range(100_000)]
previous, current = (b"\n".join(rng.choices(names, k=150_000)) for _ in range(2))
known = set(previous.split())
save("old", previous)
assert report(current, "--since", "old") == [row for row in report(current) if row[5] not in known]

# One string of 8 MB must not take quadratic time, whatever it's made of.
for pattern in [b"a", b"/", b"ab/", b"a/ ", b"C:\\", b"-I/a ", b"\\\\?\\C:\\"]:
    assert len(report(pattern * (8_000_000 // len(pattern)))) == 1
assert len(report(b"a\0" * 4_000_000)) == 1
assert len(report(b"a" * 4_000_000 + b"a\0" * 2_000_000)) == 2

# Strings are scored together in vectors, unless a huge one is beside them. The scores are the same.
strings = b"\1".join([MESSAGE, PATH, wide(PATH), b"x$9^k" * 20_000, b"usr/local " * 20_000, b""])
strings += b"\1".join([b"-I/workspace", b"cc -L../build", rb"-ID:\a\1\s", rb"\\?\D:\a\1\s", b""])
assert report(strings + b"$" * 8_000_000)[:-1] == report(strings)

# An offset past 4 GiB has a ninth digit. The file is nearly all one hole, so it takes no room.
with open("app", "wb") as app:
    for at in [0, (1 << 32) - 10, (1 << 32) + 1000]:
        app.seek(at)
        app.write(MESSAGE)
lines = output("app").splitlines()
assert [line.split()[0] for line in lines] == [b"0x00000000", b"0xfffffff6", b"0x1000003e8"]
