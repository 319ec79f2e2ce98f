"""Prints src/pairs.txt, given some ordinary x86-64 ELF programs and libraries to learn from.

    python3 scripts/learn_pairs.py PROGRAM... > src/pairs.txt

Their C strings stand for real text. Noise is a mix of random bytes and the printable runs in their
machine code. The build doesn't run this. It needs objcopy.
"""
import math
import re
import subprocess
import sys
import tempfile
from collections import Counter

CHARS = range(ord(" "), ord("~") + 1)
DIGITS = "0123456789abcdefghijklmnopqrstuvwxyz"
NEUTRAL = 24  # The digit of a pair that's as common in text as in noise. See src/words.stet.
MACHINE_CODE_SHARE = 0.3
SMOOTHING = 40  # How many imagined pairs to add to each row, so that no pair is impossible.


def section(program, name):
    with tempfile.NamedTemporaryFile() as out:
        subprocess.run(["objcopy", "-O", "binary", "-j", name, program, out.name], check=True)
        return open(out.name, "rb").read()


def chances(samples):
    """Returns a function that gives the chance that one character follows another."""
    pairs, firsts = Counter(), Counter()
    for sample in samples:
        padded = b" " + b" ".join(sample.split()) + b" "
        pairs.update(zip(padded, padded[1:]))
        firsts.update(padded[:-1])
    total = sum(firsts.values())
    return lambda a, b: (pairs[a, b] + SMOOTHING * (firsts[b] + 1) / total) / (firsts[a] + SMOOTHING)


text, code = set(), []
for program in sys.argv[1:]:
    constants = section(program, ".rodata") + section(program, ".dynstr")
    text.update(re.findall(rb"(?<=[\0\n])[ -~]{5,200}(?=[\0\n])", constants))
    code += re.findall(rb"[ -~]{4,}", section(program, ".text"))

# C programs seldom shout or use CamelCase, but debug messages and Windows programs do.
text = sorted(text)
text += [s.upper() for s in text[::3]] + [re.sub(rb"[ _]", b"", s.title()) for s in text[::3]]

in_text, in_code = chances(text), chances(code)
for a in CHARS:
    row = ""
    for b in CHARS:
        in_noise = (1 - MACHINE_CODE_SHARE) / len(CHARS) + MACHINE_CODE_SHARE * in_code(a, b)
        points = round(2 * math.log2(in_text(a, b) / in_noise))
        row += DIGITS[max(0, min(NEUTRAL + points, len(DIGITS) - 1))]
    print(f"{chr(a)}|{row}")
