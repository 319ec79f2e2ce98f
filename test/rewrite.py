#!/usr/bin/env python3
"""Rewrites a release's file while the built program reads it.

src/snapshots.tests does that on a fake disk. These have a real disk's times, real cores and a real
standard input. Each experiment begins with a new file.
"""
import os
import subprocess
import time

from helpers import TIMEOUT_SECONDS, save, start

APP = "dist/app"
END = 12_000_000
HIT, CLEAN = b"DEBUG: x", b"all fine"


def put(file, at, text):
    """Writes the text, and puts the file's time back as `cp -p` does."""
    os.pwrite(file, text, at)
    os.utime(file, (1, 1))


def add_line(file):
    put(file, os.fstat(file).st_size, b"one more line\n")


def move_hit(file, old, new):
    """The file has a hit at every moment, so no check may pass it."""
    put(file, new, HIT)
    put(file, old, CLEAN)


def start_check(name="dist", **how):
    return start(name, "--rules", "list", stdout=subprocess.DEVNULL, stderr=subprocess.DEVNULL, **how)


def start_check_of_stdin(mode, position):
    with open(APP, mode) as stdin:
        stdin.seek(position)
        return start_check("-", stdin=stdin)


def codes_during(write, count, start_one=start_check):
    """Returns the exit codes of checks that ran while `write` was being called over and over."""
    codes = set()
    for _ in range(count):
        check = start_one()
        while check.poll() is None:
            write()
            time.sleep(0.0002)
        codes.add(check.returncode)
    return codes


def report_has_one_version(file, size):
    def write_version(number):
        put(file, 0, b"start %04d" % number)
        put(file, size - 20, b"end %04d" % number)

    write_version(0)
    for number in range(1, 60):
        report = start("dist", stdout=subprocess.PIPE)
        time.sleep(number / 5000)
        write_version(number)
        lines = report.communicate(timeout=TIMEOUT_SECONDS)[0].splitlines()
        assert report.returncode == 0

        # The file never had an end that was newer than its start.
        versions = dict(line.split(b"\t")[-1].split() for line in lines)
        assert versions[b"start"] >= versions[b"end"], (size, versions)


def hit_moves_after_file_grows(file):
    for number in range(100):
        os.ftruncate(file, 0)
        put(file, END, HIT)
        check = start_check()
        time.sleep(number // 10 / 1000)
        put(file, 0, b"version 2")
        put(file, END + len(HIT), b"\0")
        time.sleep(number % 10 / 1000)
        move_hit(file, END, 0)
        assert check.wait(TIMEOUT_SECONDS) == 1, number


def hit_goes_back_and_forth_in_log(file):
    """Two reads can agree on a mix of versions here, and the file never stops growing."""

    def add_and_move():
        for old, new in [(0, END), (END, 0)]:
            add_line(file)
            move_hit(file, old, new)

    put(file, 0, HIT)
    put(file, END, CLEAN)
    assert codes_during(add_and_move, 50) <= {1, 2}


def log_is_searched(file):
    put(file, 0, HIT)
    put(file, END, CLEAN)
    assert codes_during(lambda: add_line(file), 10) == {1}


def hit_moves_in_stdin(file, mode, position):
    for number in range(50):
        os.ftruncate(file, 0)
        put(file, END, HIT)
        check = start_check_of_stdin(mode, position)
        time.sleep(number / 5000)
        move_hit(file, END, position)
        assert check.wait(TIMEOUT_SECONDS) == 1, (mode, number)


def log_is_read_from_where_stdin_stood(file):
    put(file, 100, HIT)
    put(file, END, CLEAN)
    assert codes_during(lambda: add_line(file), 10, lambda: start_check_of_stdin("r+b", 200)) == {0}


save("list", b"forbid debug:\n")
os.mkdir("dist")
for experiment, *arguments in [
    (report_has_one_version, 400_000),  # This is one section.
    (report_has_one_version, 12_000_000),  # One core reads this whole.
    (report_has_one_version, 40_000_000),  # All cores share this.
    (hit_moves_after_file_grows,),
    (hit_goes_back_and_forth_in_log,),
    (log_is_searched,),
    (hit_moves_in_stdin, "r+b", 0),  # It's open for writing too.
    (hit_moves_in_stdin, "rb", 100),  # It has been partly read.
    (log_is_read_from_where_stdin_stood,),
]:
    app = os.open(APP, os.O_WRONLY | os.O_CREAT | os.O_EXCL)
    experiment(app, *arguments)
    os.close(app)
    os.remove(APP)
