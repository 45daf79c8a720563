# For the large scripts: the week that they use, and how they write its files and run the program.
import atexit
import datetime
import os
import subprocess
import tempfile

DAY = 86_400
WEEK = 7 * DAY
FIRST_DAY = "2027-01-04"
START = 1_799_020_800  # The Unix second at which FIRST_DAY begins.


def enter_scratch_folder():
    """A library's scripts start in the project's own folder, which is no place for their files."""
    scratch = tempfile.TemporaryDirectory()
    atexit.register(scratch.cleanup)
    os.chdir(scratch.name)


def write_csv(path, header, lines):
    with open(path, "w") as file:
        file.write(f"{header}\n")
        file.writelines(f"{line}\n" for line in lines)


def write_passes(passes):
    """Each pass is (name, rise, set), in seconds from the start of the week."""
    lines = (f"{name},{START + a},{START + b}" for name, a, b in passes)
    write_csv("passes.csv", "satellite,rise,set", lines)


def command_for(minimum, *options):
    """Returns the command that has the built program, $PROGRAM, read what `write_passes` wrote."""
    week = ["--week", FIRST_DAY, "--minimum", str(minimum)]
    return [os.environ["PROGRAM"], "passes.csv", *week, *options]


def output_of(command):
    return subprocess.run(command, check=True, stdout=subprocess.PIPE, text=True, timeout=60).stdout


def second_of_week(timestamp):
    moment = datetime.datetime.fromisoformat(timestamp.replace("Z", "+00:00"))
    return int(moment.timestamp()) - START
