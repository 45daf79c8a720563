#!/usr/bin/env python3
# Runs the built program, $PROGRAM, on a week of a large constellation. Every satellite's printed
# numbers have to add up, and some are compared with a model that marks each second of the week.
import collections
import random
import re
import subprocess

import large_week
import minutes
from large_week import DAY, START, WEEK, second_of_week

MINIMUM = 120

rng = random.Random(1)
large_week.enter_scratch_folder()


def random_span(longest):
    start = rng.randrange(-DAY, WEEK + DAY)
    return start, start + rng.randrange(longest)


passes = {f"sat-{n}": [random_span(900) for _ in range(50)] for n in range(10_000)}
passes["busy"] = [random_span(5) for _ in range(200_000)]
passes["geostationary"] = [(-DAY, WEEK + DAY)] * 10_000
outages = [random_span(300) for _ in range(500)]

rows = [(name, a, b) for name, own in passes.items() for a, b in own]
rng.shuffle(rows)
large_week.write_passes(rows)
large_week.write_csv("outages.csv", "start,end", (f"{START + a},{START + b}" for a, b in outages))

command = large_week.command_for(MINIMUM, "--outages", "outages.csv")
output = large_week.output_of(command)
totals_table, passes_table = (
    [line.split() for line in table.splitlines()[2:]] for table in output.split("\n\n")
)


def model(name):
    """Returns a byte for each second of the week, which is 1 if that second counts."""
    seconds = bytearray(WEEK)
    for spans, mark in [(set(passes[name]), b"\1"), (outages, b"\0")]:
        for start, end in spans:
            inside = range(max(start, 0), min(end, WEEK))
            if inside:
                seconds[inside.start : inside.stop] = mark * len(inside)
    return seconds


merged = collections.defaultdict(list)
for name, rise, set_, seconds, *flag in passes_table:
    span = second_of_week(rise), second_of_week(set_)
    assert span[1] - span[0] == int(seconds), (name, rise)
    assert flag == (["SHORT"] if int(seconds) < MINIMUM else []), (name, rise)
    merged[name].append(span)

assert [row[0] for row in totals_table] == sorted(passes)
for position, (name, *numbers) in enumerate(totals_table):
    *daily, total, count, short = map(int, numbers)
    lengths = [end - start for start, end in merged[name]]
    assert sum(daily) == total == sum(lengths), name
    assert (count, short) == (len(lengths), sum(length < MINIMUM for length in lengths)), name

    # The first two rows are the busy satellite and the geostationary one.
    if position < 100:
        seconds = model(name)
        assert daily == [seconds.count(1, day * DAY, (day + 1) * DAY) for day in range(7)], name
        assert merged[name] == [run.span() for run in re.finditer(b"\1+", seconds)], name

minutes.check(command, output)

with open("/dev/full", "w") as full:
    lost = subprocess.run(command, stdout=full, stderr=subprocess.PIPE, text=True, timeout=60)
assert lost.returncode == 3 and "the output is incomplete" in lost.stderr, lost
