# For the large scripts: compares the tables in minutes with the same tables in seconds.
import collections
import subprocess


def nearest(seconds):
    return (seconds + 30) // 60


def check_parts(seconds, minutes, total):
    """The parts add up, each is within a minute, and no more leave their nearest than have to."""
    assert sum(minutes) == total, (seconds, minutes)
    if not any(seconds) and not any(minutes):
        return  # Most rows of the largest week are zeros.
    assert all(abs(60 * m - s) < 60 for s, m in zip(seconds, minutes)), (seconds, minutes)
    moves = [m - nearest(s) for s, m in zip(seconds, minutes)]
    assert sum(map(abs, moves)) == abs(sum(moves)), (seconds, minutes)


def check(command, in_seconds):
    """Runs the command again with --minutes. `in_seconds` is what it printed without."""
    ran = subprocess.run(
        [*command, "--minutes"], check=True, stdout=subprocess.PIPE, text=True, timeout=60
    )
    totals, spans = (table.splitlines() for table in in_seconds.split("\n\n"))
    new_totals, new_spans = (table.splitlines() for table in ran.stdout.split("\n\n"))
    assert (len(totals), len(spans)) == (len(new_totals), len(new_spans))

    lengths = collections.defaultdict(lambda: ([], []))
    for line, new_line in zip(spans[2:], new_spans[2:]):
        row, new_row = line.split(), new_line.split()
        lengths[row[0]][0].append(int(row.pop(3)))
        lengths[row[0]][1].append(int(new_row.pop(3)))
        assert row == new_row, new_line

    is_booked = "--book" in command
    if is_booked:
        assert new_spans[0] == f"Bookings ({nearest(int(spans[0].split()[1][1:]))} minutes in all)"
    else:
        assert new_spans[0] == spans[0]

    for line, new_line in zip(totals[2:], new_totals[2:]):
        (name, *cells), (new_name, *new_cells) = line.split(), new_line.split()
        seconds, minutes = list(map(int, cells)), list(map(int, new_cells))
        assert (new_name, minutes[7]) == (name, nearest(seconds[7])), new_line
        check_parts(seconds[:7], minutes[:7], minutes[7])
        check_parts(*lengths.get(name, ([], [])), minutes[7])
        if is_booked:
            assert minutes[10] == nearest(seconds[10]), new_line
            check_parts(seconds[7:10], minutes[7:10], minutes[10])
        else:
            assert minutes[8:] == seconds[8:], new_line
