#!/usr/bin/env python3
"""Moves a hit about a release without a pause, while the built program checks it."""
import os
import subprocess
import threading


def save(name, text):
    os.makedirs(os.path.dirname(name), exist_ok=True)
    with open(name, "w") as file:
        file.write(text)


def check_during(renames, arguments):
    """Repeats the renames, which leave every name as it was, and expects no check to pass."""
    done = threading.Event()

    def rename():
        while not done.is_set():
            for old, new in renames:
                os.rename(old, new)

    mover = threading.Thread(target=rename)
    mover.start()
    try:
        for _ in range(100):
            command = [os.environ["PROGRAM"], *arguments, "--rules", "list"]
            check = subprocess.run(command, capture_output=True, timeout=60)
            is_named = check.returncode == 2 and b'"dist' in check.stderr and not check.stdout
            assert check.returncode == 1 or is_named, (renames, check)
    finally:
        done.set()
        mover.join()


def there_and_back(old, new):
    return [(old, new), (new, old)]


def swap(first, second):
    return [(first, "dist/z/spare"), (second, first), ("dist/z/spare", second)] * 2


save("./list", "forbid debug:\n")
save("dist/z/app", "DEBUG: x")
save("dist/a/app", "all fine")

# The system lists this many names in several pieces.
for number in range(2000):
    save(f"dist/many/{number}", "all fine")

check_during(there_and_back("dist/z", "dist/bin"), ["dist"])
check_during(there_and_back("dist/z/app", "dist/a/moved"), ["dist"])
check_during(there_and_back("dist/z/app", "dist/a/moved"), ["dist/a", "dist/z"])
check_during(swap("dist/z/app", "dist/a/app"), ["dist"])
check_during(swap("dist/z/app", "dist/a/app"), ["dist/a/app", "dist/z/app"])
os.rename("dist/z/app", "dist/many/app")
check_during(there_and_back("dist/many/app", "dist/many/moved"), ["dist"])
