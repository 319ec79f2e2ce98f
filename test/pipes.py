#!/usr/bin/env python3
"""Gives the built program each kind of stream, with no bytes and with some."""
import itertools
import os
import socket
import subprocess

from helpers import run, save

# What's sent, and the exit code of a check that has seen it.
CONTENTS = [(b"", 2), (b"\0", 0), (b"DEBUG: x", 1)]


def pipe(data):
    reader, writer = os.pipe()
    os.write(writer, data)
    os.close(writer)
    return reader


def connection(data):
    ours, theirs = socket.socketpair()
    with ours:
        ours.sendall(data)
    return theirs.detach()


def redirected(data, mode=os.O_RDONLY, already_read=b""):
    save("input", already_read + data)
    file = os.open("input", mode)
    os.read(file, len(already_read))
    return file


def run_on(arguments, stdin):
    result = run(*arguments, stdin=stdin, text=True)
    os.close(stdin)
    return result


def run_on_named_pipe(arguments, data):
    writer = subprocess.Popen(["timeout", "60", "sh", "-c", "cat > fifo"], stdin=pipe(data))
    result = run_on(arguments, pipe(b""))
    writer.wait()
    return result


save("list", b"forbid debug:\n")
save("clean", b"all fine")
save("old", b"all fine")
save("blank", b"")
os.mkfifo("fifo")
os.symlink("fifo", "link")

# Each is the stream's name, the arguments beside it, and a way to run the program on it.
stdins = [pipe, connection, redirected, lambda data: redirected(data, os.O_RDWR)]
stdins += [lambda data: redirected(data, already_read=b"header")]
ways = [("-", [], lambda arguments, data, stdin=stdin: run_on(arguments, stdin(data))) for stdin in stdins]
for others in [[], ["clean"]]:
    for name in ["/dev/stdin", "/dev/fd/0"]:
        ways.append((name, others, lambda arguments, data: run_on(arguments, pipe(data))))
    ways += [(name, others, run_on_named_pipe) for name in ["fifo", "link"]]

for (name, others, start), (data, code) in itertools.product(ways, CONTENTS):
    for options in [[], ["--since", "old"]]:
        check = start([*others, name, *options, "--rules", "list"], data)
        assert (check.returncode, bool(check.stdout)) == (code, code == 1), (data, check)
        assert (f"{name} is empty" in check.stderr.replace('"', "")) == (code == 2), (data, check)

    report = start([*others, name], data)
    assert (report.returncode, "DEBUG" in report.stdout) == (0, code == 1), (data, report)

# An empty pipe stops the report of the other files too.
save("leak", b"DEBUG: x")
check = run_on(["leak", "/dev/stdin", "--rules", "list"], pipe(b""))
assert (check.returncode, check.stdout) == (2, ""), check

# An empty regular file or device is still a file, and an empty previous build only makes every text new.
assert run_on(["blank", "--rules", "list"], pipe(b"")).returncode == 0
assert run_on(["/dev/null", "--rules", "list"], pipe(b"")).returncode == 0
assert run_on(["clean", "/dev/null", "--rules", "list"], pipe(b"")).returncode == 0
assert run_on(["leak", "--since", "/dev/stdin", "--rules", "list"], pipe(b"")).returncode == 1
