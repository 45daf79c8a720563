#!/usr/bin/env python3
# Runs README.md's examples as they're written there, and expects what it says they print.
import os
import pathlib
import re
import shlex
import shutil
import subprocess
import tempfile
import textwrap

project = pathlib.Path(__file__).resolve().parent.parent
readme = (project / "README.md").read_text()

WHOLE_COMMAND = """\
import time
import station/tally { tally }
import station/tally/booking
import station/tally/input
import station/tally/report
import station/tally/weeks { Week }

const passes_file: Str = embed "passes.csv"
const outages_file: Str = embed "outages.csv"
const clash_file: Str = embed "clash.csv"
const priorities_file: Str = embed "priorities.csv"

fn main() {
  week = Week.starting(time.Date { year: 2027, month: 1, day: 4 }) else panic("it ends in 2027")
  coverages = tally(week, input.read_passes(passes_file), input.read_outages(outages_file))
  Console.print(report.render(week, coverages, 120))

  clash = tally(week, input.read_passes(clash_file), [])
  schedule = booking.book(clash, input.read_priorities(priorities_file), 120, 60)
  Console.print(report.render_schedule(week, schedule))
  Console.print(report.render(week, coverages, 120, :minutes))
}
"""


def find_one(pattern):
    [found] = re.findall(pattern, readme, re.DOTALL)
    return found


def expect_output(command, folder, expected):
    ran = subprocess.run(command, cwd=folder, capture_output=True, text=True, timeout=300)
    assert (ran.returncode, ran.stdout) == (0, expected), (ran, expected)


runs = re.findall(r"\n    \$ out/tally ([^\n]*)\n(.*?\n)\n(?! )", readme, re.DOTALL)
assert len(runs) == 3
for arguments, tables in runs:
    command = [os.environ["PROGRAM"], *shlex.split(arguments)]
    expect_output(command, project, textwrap.dedent(tables))

# The library's example runs in a project of its own, as a user's program would.
with tempfile.TemporaryDirectory() as scratch:
    user = pathlib.Path(scratch) / "user"
    subprocess.run(["stet", "new", user, "tool", "empty"], check=True, timeout=300)
    subprocess.run(["stet", "add", project, "station/tally"], cwd=user, check=True, timeout=300)

    printed, program = find_one(r"prints `([^`]*)`:\n\n```stet\n(.*?)```")
    (user / "src/main.stet").write_text(program)
    expect_output(["stet", "run", "src/main.stet"], user, printed + "\n")

    # With what the library makes public, a user can print all that the command does.
    (user / "src/main.stet").write_text(WHOLE_COMMAND)
    for file in ["passes.csv", "outages.csv", "clash.csv", "priorities.csv"]:
        shutil.copy(project / "example" / file, user / "src")
    all_tables = "".join(textwrap.dedent(tables) + "\n" for _, tables in runs)
    expect_output(["stet", "run", "src/main.stet"], user, all_tables)
