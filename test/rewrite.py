#!/usr/bin/env python3
"""Rewrites a release's file while the built program reads it, which a fake disk can't do in mid-read."""
import os
import subprocess
import time


def write_version(file, size, number):
    """Writes the start and then the end, and puts the file's time back as `cp -p` does."""
    for at, word in [(0, b"start"), (size - 20, b"end")]:
        os.pwrite(file, b"%s %04d" % (word, number), at)
        os.utime(file, (1, 1))


os.mkdir("dist")

# These are one section, a file that one core reads whole, and one that all cores share.
for size in [400_000, 12_000_000, 40_000_000]:
    file = os.open("dist/app", os.O_WRONLY | os.O_CREAT | os.O_TRUNC)
    write_version(file, size, 0)
    for number in range(1, 60):
        check = subprocess.Popen([os.environ["PROGRAM"], "dist"], stdout=subprocess.PIPE)
        time.sleep(number / 5000)
        write_version(file, size, number)
        lines = check.communicate(timeout=60)[0].splitlines()
        assert check.returncode == 0

        # The file never had an end that was newer than its start.
        versions = dict(line.split(b"\t")[-1].split() for line in lines)
        assert versions[b"start"] >= versions[b"end"], (size, versions)

# From here on, the file has a hit at every moment.
END = 12_000_000
with open("list", "w") as rules:
    rules.write("forbid debug:\n")


def put(at, text):
    os.pwrite(file, text, at)
    os.utime(file, (1, 1))


def start_check(name="dist", **how):
    command = [os.environ["PROGRAM"], name, "--rules", "list"]
    return subprocess.Popen(command, stdout=subprocess.DEVNULL, stderr=subprocess.DEVNULL, **how)


# It grows, and then its hit moves.
for number in range(100):
    os.ftruncate(file, 0)
    put(END, b"DEBUG: x")
    check = start_check()
    time.sleep(number // 10 / 1000)
    put(0, b"version 2")
    put(END + 8, b"\0")
    time.sleep(number % 10 / 1000)
    put(0, b"DEBUG: x")
    put(END, b"all fine")
    assert check.wait(60) == 1, number


def check_during(write, count, start=start_check):
    """Returns the exit codes of checks that ran while `write` was being called over and over."""
    codes = set()
    for _ in range(count):
        check = start()
        while check.poll() is None:
            write()
            time.sleep(0.0002)
        codes.add(check.returncode)
    return codes


def add():
    put(os.fstat(file).st_size, b"one more line\n")


def add_and_move():
    for first, second in [(END, 0), (0, END)]:
        add()
        put(first, b"DEBUG: x")
        put(second, b"all fine")


# Two reads can agree on a mix if the hit goes back and forth, and the file never stops growing.
assert check_during(add_and_move, 50) <= {1, 2}
assert check_during(add, 10) == {1}

# Standard input is open for writing too, or has been partly read, and the hit moves.
for mode, position in [("r+b", 0), ("rb", 100)]:
    for number in range(50):
        os.ftruncate(file, 0)
        put(END, b"DEBUG: x")
        with open("dist/app", mode) as stdin:
            stdin.seek(position)
            check = start_check("-", stdin=stdin)
        time.sleep(number / 5000)
        put(position, b"DEBUG: x")
        put(END, b"all fine")
        assert check.wait(60) == 1, (mode, number)


def start_after_hit():
    with open("dist/app", "r+b") as stdin:
        stdin.seek(200)
        return start_check("-", stdin=stdin)


# A log is still read from where standard input stood.
assert check_during(add, 10, start_after_hit) == {0}
