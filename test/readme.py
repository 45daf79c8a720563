#!/usr/bin/env python3
# Runs both of README.md's examples as they're written there, and expects what it says they print.
import os
import pathlib
import re
import shlex
import shutil
import subprocess
import textwrap

project = pathlib.Path(__file__).resolve().parent.parent
readme = (project / "README.md").read_text()


def find_one(pattern):
    [found] = re.findall(pattern, readme, re.DOTALL)
    return found


def expect_output(command, expected):
    ran = subprocess.run(command, capture_output=True, text=True, timeout=300)
    assert (ran.returncode, ran.stdout) == (0, expected), (ran, expected)


# The examples run in a copy, which has package.stet so that its limits apply to them.
shutil.copy(project / "package.stet", ".")
for folder in ["src", "example"]:
    shutil.copytree(project / folder, folder)

arguments, tables = find_one(r"\n    \$ out/tally ([^\n]*)\n(.*?\n)\n(?! )")
expect_output([os.environ["PROGRAM"], *shlex.split(arguments)], textwrap.dedent(tables))

printed, program = find_one(r"prints `([^`]*)`:\n\n```stet\n(.*?)```")
pathlib.Path("src/example.stet").write_text(program)
expect_output(["stet", "run", "src/example.stet"], printed + "\n")
