# For the large scripts: compares the tables in minutes with the same tables in seconds.
import collections
import datetime

import large_week

Span = collections.namedtuple("Span", "start end seconds minutes")


def nearest(seconds):
    return (seconds + 30) // 60


def check_parts(seconds, minutes, total):
    """The parts add up, each is within a minute, and no more leave their nearest than have to."""
    assert sum(minutes) == total, (seconds, minutes)
    if not any(seconds) and not any(minutes):
        return  # Most rows of the largest week are zeros.
    assert all(abs(60 * m - s) < 60 for s, m in zip(seconds, minutes)), (seconds, minutes)
    moves = [m - nearest(s) for s, m in zip(seconds, minutes)]
    assert sum(map(abs, moves)) == abs(sum(moves)), (seconds, minutes)


def check_groups(seconds, minutes, spans, midnights):
    """The groups of days are parts of the total. A group's days and its spans are parts of it."""
    if not spans:
        assert not any(seconds[:8] + minutes[:8]), (seconds, minutes)
        return

    cuts = [day for day in range(8) if not any(s.start < midnights[day] < s.end for s in spans)]
    groups = list(zip(cuts, cuts[1:]))
    amounts = [sum(minutes[a:b]) for a, b in groups]
    check_parts([sum(seconds[a:b]) for a, b in groups], amounts, minutes[7])
    for (a, b), amount in zip(groups, amounts):
        own = [s for s in spans if midnights[a] <= s.start < midnights[b]]
        check_parts(seconds[a:b], minutes[a:b], amount)
        check_parts([s.seconds for s in own], [s.minutes for s in own], amount)


def check(command, in_seconds):
    """Runs the command again with --minutes. `in_seconds` is what it printed without."""
    in_minutes = large_week.output_of([*command, "--minutes"])
    totals, spans = (table.splitlines() for table in in_seconds.split("\n\n"))
    new_totals, new_spans = (table.splitlines() for table in in_minutes.split("\n\n"))
    assert (len(totals), len(spans)) == (len(new_totals), len(new_spans))

    first = datetime.date.fromisoformat(large_week.FIRST_DAY)
    midnights = [f"{first + datetime.timedelta(days)}T00:00:00Z" for days in range(8)]
    by_satellite = collections.defaultdict(list)
    for line, new_line in zip(spans[2:], new_spans[2:]):
        row, new_row = line.split(), new_line.split()
        by_satellite[row[0]].append(Span(*row[1:3], int(row.pop(3)), int(new_row.pop(3))))
        assert row == new_row, new_line

    is_booked = "--book" in command
    if is_booked:
        assert new_spans[0] == f"Bookings ({nearest(int(spans[0].split()[1][1:]))} minutes in all)"
    else:
        assert new_spans[0] == spans[0]

    for line, new_line in zip(totals[2:], new_totals[2:]):
        (name, *cells), (new_name, *new_cells) = line.split(), new_line.split()
        seconds, minutes = list(map(int, cells)), list(map(int, new_cells))
        assert (new_name, minutes[7]) == (name, nearest(seconds[7])), new_line
        check_groups(seconds, minutes, by_satellite.get(name), midnights)
        if is_booked:
            assert minutes[10] == nearest(seconds[10]), new_line
            check_parts(seconds[7:10], minutes[7:10], minutes[10])
        else:
            assert minutes[8:] == seconds[8:], new_line
