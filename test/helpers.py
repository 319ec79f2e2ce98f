"""What the scripts in this folder share. Each starts in an empty folder, with the built program in $PROGRAM."""
import os
import subprocess

TIMEOUT_SECONDS = 60


def save(name, data):
    os.makedirs(os.path.dirname(name) or ".", exist_ok=True)
    with open(name, "wb") as file:
        file.write(data)


def command(arguments):
    return [os.environ["PROGRAM"], *arguments]


def start(*arguments, **how):
    """Starts the program, and returns at once."""
    return subprocess.Popen(command(arguments), **how)


def run(*arguments, **how):
    """Runs the program to its end, and returns its exit code and what it printed."""
    return subprocess.run(command(arguments), capture_output=True, timeout=TIMEOUT_SECONDS, **how)


def output(*arguments, **how):
    """Returns the report of a run that has to exit with 0."""
    result = run(*arguments, **how)
    assert result.returncode == 0, (arguments, result.returncode, result.stderr)
    return result.stdout
