#!/usr/bin/env python3
# Has the built program, $PROGRAM, book weeks of a million passes, and checks every row it prints.
import bisect
import collections
import random

import large_week
import minutes
from large_week import DAY, WEEK, second_of_week

large_week.enter_scratch_folder()


def check(passes, priorities, minimum, turnaround, expected):
    """Passes and bookings are (name, start, end), in the week. No passes need merging."""
    assert len(passes) == 1_000_000
    large_week.write_passes(passes)
    lines = (f"{name},{priority}" for name, priority in priorities.items())
    large_week.write_csv("priorities.csv", "satellite,priority", lines)

    options = ["--book", "priorities.csv", "--turnaround", str(turnaround)]
    command = large_week.command_for(minimum, *options)
    output = large_week.output_of(command)
    shares, bookings = (table.splitlines() for table in output.split("\n\n"))

    whole = set(passes)
    daily = collections.defaultdict(lambda: [0] * 7)
    assert bookings[0] == f"Bookings ({sum(b - a for _, a, b in expected)} seconds in all)"
    assert len(bookings) == 2 + len(expected)
    for line, (name, a, b) in zip(bookings[2:], expected):
        shown, start, end, *rest = line.split()
        assert (shown, second_of_week(start), second_of_week(end)) == (name, a, b), line
        assert rest == [str(b - a)] + ([] if (name, a, b) in whole else ["CUT"]), line
        for day in range(a // DAY, (b - 1) // DAY + 1):
            daily[name][day] += min(b, (day + 1) * DAY) - max(a, day * DAY)

    unusable, usable = collections.Counter(), collections.Counter()
    for name, a, b in passes:
        (unusable if b - a < minimum else usable)[name] += b - a
    assert len(shares) == 2 + len(priorities)
    for line, name in zip(shares[2:], sorted(priorities)):
        booked = sum(daily[name])
        totals = [booked, unusable[name], usable[name] - booked, unusable[name] + usable[name]]
        assert line.split() == [name, *map(str, daily[name] + totals)], line

    minutes.check(command, output)


def model(passes, priorities, minimum, turnaround):
    """Walks past every booking that's near each pass."""
    ends, bookings = [], []
    for name, rise, set_ in sorted(passes, key=lambda p: (priorities[p[0]], p[1], p[0])):
        first = bisect.bisect(ends, rise - turnaround)
        stretches, start = [], rise
        for at in range(first, len(bookings)):
            other, a, b = bookings[at]
            if a - turnaround >= set_:
                break
            if other != name:
                stretches.append((start, a - turnaround))
                start = b + turnaround
        for a, b in stretches + [(start, set_)]:
            if b - a >= max(minimum, 1):
                at = bisect.bisect(ends, a)
                ends.insert(at, b)
                bookings.insert(at, (name, a, b))
    return bookings


# A constellation, in which many satellites share each priority.
rng = random.Random(1)
priorities = {f"sat-{n}": rng.randrange(1, 1000) for n in range(10_000)}
rises = ((name, orbit * 6000 + rng.randrange(5800)) for name in priorities for orbit in range(100))
passes = [(name, rise, rise + rng.randrange(1, 200)) for name, rise in rises]
check(passes, priorities, 20, 5, model(passes, priorities, 20, 5))

# One satellite leaves gaps that are just too narrow, and only the week's end is free. Each of the
# others is in view from somewhere among those gaps until then, and can't afford to look at them all.
busy = [("busy", 5 * n, 5 * n + 2) for n in range(120_000)]
waiting = [(f"high-{n}", n % 500_000, WEEK) for n in range(880_000)]
priorities = {"busy": 1} | {name: 2 + n for n, (name, _, _) in enumerate(waiting)}
check(busy + waiting, priorities, 2, 1, busy + [("high-0", 599_998, WEEK)])
