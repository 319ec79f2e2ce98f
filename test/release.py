#!/usr/bin/env python3
"""Checks the largest release and the largest lists with the built program."""
import os
import random
import resource

from helpers import run, save


def check(name, lines):
    save("list", "\n".join(lines).encode())
    result = run(name, "--rules", "list", text=True)
    rows = [line.split("\t") for line in result.stdout.splitlines()]
    assert result.returncode == (1 if rows else 0), result.stderr
    assert rows == sorted(rows, key=lambda row: (-int(row[4]), row[0], int(row[2], 16))), "not ranked"
    return sorted((row[0], int(row[1]), int(row[2], 16), row[7]) for row in rows)


# It can't keep a release's files open.
resource.setrlimit(resource.RLIMIT_NOFILE, (1024, 1024))

rng = random.Random(1)
texts = [f"secret {n:03}" for n in range(250)]
lines = [f"forbid {text}" for text in texts] + [f"allow no {text}" for text in texts]
expected = []


def plant(file, at):
    """Writes a string that has a hit, which may be excused."""
    index, before = rng.randrange(len(texts)), rng.choice(["no ", "our "])
    text = before + texts[index].upper()
    file.seek(at)
    file.write(text.encode(rng.choice(["ascii", "utf-16-le"])))
    if before != "no ":
        expected.append((file.name, index + 1, at, text))


# These are 50,000 files and 2 GB, nearly all in holes. The large ones have a string wherever a
# section would end.
SECTION = 512 * 1024
for number in range(50_000):
    folder = f"dist/{number % 100}/{number % 7}"
    os.makedirs(folder, exist_ok=True)
    with open(f"{folder}/{number}", "wb") as file:
        plant(file, rng.randrange(100))
        size = 200_000_000 if number < 5 else 10_000_000 if number < 105 else 0
        for end in range(SECTION, size, SECTION):
            plant(file, end - rng.randrange(30))
assert check("dist", lines) == sorted(expected)

# Each of 8 million places has 499 hits, which mustn't be visited one by one.
nested = ["forbid " + "a" * size for size in range(4, 503)]
text = "a" * 8_000_000
for encoding in ["ascii", "utf-16-le"]:
    save("app", text.encode(encoding))
    assert check("app", nested + ["allow " + "a" * 502]) == []
    assert check("app", nested + ["allow " + "a" * 501]) == [("app", 499, 0, text)]

    # Leaving that string out doesn't make the check pass.
    result = run("app", "--rules", "list", "--max-length", str(len(text) - 1))
    assert (result.returncode, result.stdout) == (1, b"") and b"--max-length" in result.stderr
