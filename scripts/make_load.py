"""Joins compiled programs into the two builds that the command is timed on.

    python3 scripts/make_load.py NEW OLD PROGRAM...

OLD has the same programs in another order, with one byte in 300 changed, so it has most of NEW's
strings at other offsets. The build doesn't run this.
"""
import random
import sys

BYTES_PER_CHANGE = 300

new_name, old_name, *programs = sys.argv[1:]
rng = random.Random(1)

rng.shuffle(programs)
with open(new_name, "wb") as new:
    for program in programs:
        new.write(open(program, "rb").read())

rng.shuffle(programs)
with open(old_name, "wb") as old:
    for program in programs:
        content = bytearray(open(program, "rb").read())
        for at in range(0, len(content) - BYTES_PER_CHANGE, BYTES_PER_CHANGE):
            content[at + rng.randrange(BYTES_PER_CHANGE)] = rng.randrange(256)
        old.write(bytes(rng.randrange(99)))
        old.write(content)
