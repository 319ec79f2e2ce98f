#!/usr/bin/env python3
"""Moves a hit about a release without a pause, while the built program checks it."""
import os
import threading

from helpers import run, save


def check_during(renames, arguments):
    """Repeats the renames, which leave every name as it was, and expects no check to pass."""
    done = threading.Event()

    def rename():
        while not done.is_set():
            for old, new in renames:
                os.rename(old, new)

    mover = threading.Thread(target=rename)
    mover.start()
    try:
        for _ in range(100):
            check = run(*arguments, "--rules", "list")
            is_named = check.returncode == 2 and b'"dist' in check.stderr and not check.stdout
            assert check.returncode == 1 or is_named, (renames, check)
    finally:
        done.set()
        mover.join()


def there_and_back(old, new):
    return [(old, new), (new, old)]


def swap(first, second):
    return [(first, "dist/z/spare"), (second, first), ("dist/z/spare", second)] * 2


save("list", b"forbid debug:\n")
save("dist/z/app", b"DEBUG: x")
save("dist/a/app", b"all fine")

# The system lists this many names in several pieces.
for number in range(2000):
    save(f"dist/many/{number}", b"all fine")

check_during(there_and_back("dist/z", "dist/bin"), ["dist"])
check_during(there_and_back("dist/z/app", "dist/a/moved"), ["dist"])
check_during(there_and_back("dist/z/app", "dist/a/moved"), ["dist/a", "dist/z"])
check_during(swap("dist/z/app", "dist/a/app"), ["dist"])
check_during(swap("dist/z/app", "dist/a/app"), ["dist/a/app", "dist/z/app"])
os.rename("dist/z/app", "dist/many/app")
check_during(there_and_back("dist/many/app", "dist/many/moved"), ["dist"])
