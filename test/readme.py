#!/usr/bin/env python3
# Runs both of README.md's examples as they're written there, and expects what it says they print.
import os
import pathlib
import re
import shlex
import subprocess
import tempfile
import textwrap

project = pathlib.Path(__file__).resolve().parent.parent
readme = (project / "README.md").read_text()


def find_one(pattern):
    [found] = re.findall(pattern, readme, re.DOTALL)
    return found


def expect_output(command, folder, expected):
    ran = subprocess.run(command, cwd=folder, capture_output=True, text=True, timeout=300)
    assert (ran.returncode, ran.stdout) == (0, expected), (ran, expected)


arguments, tables = find_one(r"\n    \$ out/tally ([^\n]*)\n(.*?\n)\n(?! )")
expect_output([os.environ["PROGRAM"], *shlex.split(arguments)], project, textwrap.dedent(tables))

# The library's example runs in a project of its own, as a user's program would.
with tempfile.TemporaryDirectory() as scratch:
    user = pathlib.Path(scratch) / "user"
    subprocess.run(["stet", "new", user, "tool", "empty"], check=True, timeout=300)
    subprocess.run(["stet", "add", project, "station/tally"], cwd=user, check=True, timeout=300)

    printed, program = find_one(r"prints `([^`]*)`:\n\n```stet\n(.*?)```")
    (user / "src/main.stet").write_text(program)
    expect_output(["stet", "run", "src/main.stet"], user, printed + "\n")
