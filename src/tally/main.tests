// These tests run the real main on a simulated machine. They're in sections by the rule that they
// check, and runs.tests has the helpers that run the command.
import server/scenarios { CommandResult, run_command, write_file }
import ./model { Day, Row, Scale }
import ./runs {
  Files, amounts_in, file_of, lines_of, passes_file, refusal, rows_of, run_booking, run_files,
  run_tally, run_with_outage_file, this_week, usual_limits, usual_pass,
}

const example_passes: [u8] = embed "../../example/passes.csv"
const example_outages: [u8] = embed "../../example/outages.csv"

// Runs a scene on a machine that starts with README.md's example, as `passes` and `outages`.
fn with_tool(scene: fn()) {
  scenarios.run(main, autostart: false, () => {
    write_file("passes", example_passes)
    write_file("outages", example_outages)
    scene()
  })
}

// ## Visible time

test "the example has an early pass, an overlap, a midnight and an outage" with scenarios {
  tables = """
    Visible seconds, 2027-01-04 to 2027-01-10 (UTC)
    satellite  Mon 04  Tue 05  Wed 06  Thu 07  Fri 08  Sat 09  Sun 10  total  passes  short
    ISS           340     240     330       0       0     600       0   1510       3      0
    NOAA 19       900       0       0     245       0       0       0   1145       3      1

    Merged passes (SHORT is under 120 seconds)
    satellite  from                  to                    seconds
    ISS        2027-01-04T00:00:00Z  2027-01-04T00:05:40Z      340
    ISS        2027-01-05T23:56:00Z  2027-01-06T00:05:30Z      570
    ISS        2027-01-09T14:00:00Z  2027-01-09T14:10:00Z      600
    NOAA 19    2027-01-04T10:00:00Z  2027-01-04T10:15:00Z      900
    NOAA 19    2027-01-07T08:59:15Z  2027-01-07T09:00:00Z       45  SHORT
    NOAA 19    2027-01-07T09:10:00Z  2027-01-07T09:13:20Z      200

    """
  with_tool(() => {
    expect run_command("passes {this_week} --outages outages") == CommandResult { stdout: tables }
  })
}

test "a week needn't have outages" with scenarios {
  with_tool(() => {
    expect run_command("passes {this_week}").stdout.lines()[3].words().list()
      == ["NOAA", "19", "900", "0", "0", "845", "0", "0", "0", "1745", "2", "0"]
  })
}

test "a pass over a leap day's midnights is billed to each date" with scenarios {
  tables = """
    Visible seconds, 2028-02-26 to 2028-03-03 (UTC)
    satellite  Sat 26  Sun 27  Mon 28  Tue 29  Wed 01  Thu 02  Fri 03  total  passes  short
    ISS             0       0     100   86400      50       0       0  86550       1      0

    Merged passes (SHORT is under 60 seconds)
    satellite  from                  to                    seconds
    ISS        2028-02-28T23:58:20Z  2028-03-01T00:00:50Z    86550

    """
  with_tool(() => {
    files = Files { passes: passes_file("ISS,1835395100,1835481650") }
    expect run_files(files, "--week 2028-02-26 --minimum 60") == CommandResult { stdout: tables }
  })
}

// ## Booking

const clash: Str =
  "ISS,1799056800,1799057400;NOAA 19,1799057100,1799058000;Aqua,1799058600,1799058700"

const clash_ranks: Str = "NOAA 19,1;ISS,2;Aqua,1"

test "a pass is cut to make way for one of higher priority" with scenarios {
  tables = """
    Booked seconds, 2027-01-04 to 2027-01-10 (UTC)
    satellite  Mon 04  Tue 05  Wed 06  Thu 07  Fri 08  Sat 09  Sun 10  booked  unusable  displaced  visible
    Aqua            0       0       0       0       0       0       0       0       100          0      100
    ISS           240       0       0       0       0       0       0     240         0        360      600
    NOAA 19       900       0       0       0       0       0       0     900         0          0      900

    Bookings (1140 seconds in all)
    satellite  from                  to                    seconds
    ISS        2027-01-04T10:00:00Z  2027-01-04T10:04:00Z      240  CUT
    NOAA 19    2027-01-04T10:05:00Z  2027-01-04T10:20:00Z      900

    """
  limits = "--minimum {each(120, 240)} --turnaround 60"
  with_tool(() => {
    expect run_booking(clash, clash_ranks, limits) == CommandResult { stdout: tables }
  })
}

test "a larger minimum or turnaround leaves the cut pass nothing" with scenarios {
  limits = each("--minimum 241 --turnaround 60", "--minimum 120 --turnaround 9223372036854775807")
  with_tool(() => {
    expect rows_of(run_booking(clash, clash_ranks, limits)) == [
      "Aqua 0 0 0 0 0 0 0 0 100 0 100",
      "ISS 0 0 0 0 0 0 0 0 0 600 600",
      "NOAA 19 900 0 0 0 0 0 0 900 0 0 900",
      "Bookings (900 seconds in all)",
      "NOAA 19 2027-01-04T10:05:00Z 2027-01-04T10:20:00Z 900",
    ]
  })
}

test "with no turnaround, bookings touch" with scenarios {
  with_tool(() => {
    expect rows_of(run_booking(clash, clash_ranks, "--minimum 120 --turnaround 0"))[3..] == [
      "Bookings (1200 seconds in all)",
      "ISS 2027-01-04T10:00:00Z 2027-01-04T10:05:00Z 300 CUT",
      "NOAA 19 2027-01-04T10:05:00Z 2027-01-04T10:20:00Z 900",
    ]
  })
}

test "a tie goes to the merged pass that starts first, and then by name" with scenarios {
  passes = "NOAA 19,1799056800,1799057400;ISS,1799057100,1799058000"
  with_tool(() => {
    expect rows_of(run_booking(passes, "NOAA 19,5;ISS,5")) == [
      "ISS 540 0 0 0 0 0 0 540 0 360 900",
      "NOAA 19 600 0 0 0 0 0 0 600 0 0 600",
      "Bookings (1140 seconds in all)",
      "NOAA 19 2027-01-04T10:00:00Z 2027-01-04T10:10:00Z 600",
      "ISS 2027-01-04T10:11:00Z 2027-01-04T10:20:00Z 540 CUT",
    ]

    expect rows_of(run_booking(passes, "NOAA 19,5;ISS,5", outages: "1799056800,1799057100")) == [
      "ISS 900 0 0 0 0 0 0 900 0 0 900",
      "NOAA 19 0 0 0 0 0 0 0 0 0 300 300",
      "Bookings (900 seconds in all)",
      "ISS 2027-01-04T10:05:00Z 2027-01-04T10:20:00Z 900",
    ]
  })
}

test "a satellite that never sets is booked around another, up to the week's edges" with scenarios {
  with_tool(() => {
    expect rows_of(run_booking("GEO,0,253402300799;ISS,1799107000,1799107500", "GEO,10;ISS,9")) == [
      "GEO 86140 86040 86400 86400 86400 86400 86400 604180 0 620 604800",
      "ISS 200 300 0 0 0 0 0 500 0 0 500",
      "Bookings (604680 seconds in all)",
      "GEO 2027-01-04T00:00:00Z 2027-01-04T23:55:40Z 86140 CUT",
      "ISS 2027-01-04T23:56:40Z 2027-01-05T00:05:00Z 500",
      "GEO 2027-01-05T00:06:00Z 2027-01-11T00:00:00Z 518040 CUT",
    ]
  })
}

test "the turnaround runs during an outage, and isn't needed to stay on a satellite"
    with scenarios {
  passes = "ISS,1799056800,1799057200;ISS,1799057100,1799057400;NOAA 19,1799057400,1799058000"
  outages = "1799057040,1799057050;1799057400,1799057440"
  with_tool(() => {
    expect rows_of(run_booking(passes, "ISS,1;NOAA 19,2", usual_limits, outages)) == [
      "ISS 590 0 0 0 0 0 0 590 0 0 590",
      "NOAA 19 540 0 0 0 0 0 0 540 0 20 560",
      "Bookings (1130 seconds in all)",
      "ISS 2027-01-04T10:00:00Z 2027-01-04T10:04:00Z 240",
      "ISS 2027-01-04T10:04:10Z 2027-01-04T10:10:00Z 350",
      "NOAA 19 2027-01-04T10:11:00Z 2027-01-04T10:20:00Z 540 CUT",
    ]
  })
}

const chain: Str =
  "A,1799056800,1799057400;B,1799057100,1799057520;C,1799057280,1799058000;D,100,200"

test "a stretch that's too short to book blocks nobody" with scenarios {
  with_tool(() => {
    expect rows_of(run_booking(chain, "A,1;B,2;C,3;D,1;E,1")) == [
      "A 600 0 0 0 0 0 0 600 0 0 600",
      "B 0 0 0 0 0 0 0 0 0 420 420",
      "C 540 0 0 0 0 0 0 540 0 180 720",
      "D 0 0 0 0 0 0 0 0 0 0 0",
      "Bookings (1140 seconds in all)",
      "A 2027-01-04T10:00:00Z 2027-01-04T10:10:00Z 600",
      "C 2027-01-04T10:11:00Z 2027-01-04T10:20:00Z 540 CUT",
    ]
  })
}

// ## Priorities

test "the first satellite that has no priority is named" with scenarios {
  with_tool(() => {
    expect run_booking(chain, "A,1;B,2;C,3")
      == refusal("priorities: the satellite D has no priority")
    expect run_booking(chain, "A,1;b,2;C,3")
      == refusal("priorities: the satellite B has no priority")
  })
}

test "a name that only looks the same lists nobody" with scenarios {
  with_tool(() => {
    expect run_booking("NOAA 19,1799056800,1799057400", "NOAA\u{a0}19,1")
      == refusal("priorities: the satellite NOAA 19 has no priority")
  })
}

test "a bad priority or a second listing is refused, with the file and the line" with scenarios {
  (row, message) = each(
    ("ISS,0", "priority: must be 1 or more, on line 3"),
    ("ISS,1.5", "priority: must be a whole number, on line 3"),
    ("ISS,", "priority: is empty, but must be a whole number, on line 3"),
    ("NOAA 19,1", "line 3: the satellite is already listed on line 2"),
  )

  with_tool(() => {
    expect run_booking(clash, "NOAA 19,1;{row};Aqua,1") == refusal("priorities: {message}")
  })
}

// ## Minutes

const uneven: Str =
  "ISS,1799056800,1799057420;NOAA 19,1799057100,1799058040;Aqua,1799058600,1799058700"

test "the tables are in seconds without --minutes" with scenarios {
  with_tool(() => {
    ran = run_tally(uneven)
    expect ran.stdout.starts_with("Visible seconds,")
    expect rows_of(ran)[..3] == [
      "Aqua 100 0 0 0 0 0 0 100 1 1",
      "ISS 620 0 0 0 0 0 0 620 1 0",
      "NOAA 19 940 0 0 0 0 0 0 940 1 0",
    ]
  })
}

test "the visible tables are shown in minutes" with scenarios {
  tables = """
    Visible minutes, 2027-01-04 to 2027-01-10 (UTC)
    satellite  Mon 04  Tue 05  Wed 06  Thu 07  Fri 08  Sat 09  Sun 10  total  passes  short
    Aqua            2       0       0       0       0       0       0      2       1      1
    ISS            10       0       0       0       0       0       0     10       1      0
    NOAA 19        16       0       0       0       0       0       0     16       1      0

    Merged passes (SHORT is under 120 seconds)
    satellite  from                  to                    minutes
    Aqua       2027-01-04T10:30:00Z  2027-01-04T10:31:40Z        2  SHORT
    ISS        2027-01-04T10:00:00Z  2027-01-04T10:10:20Z       10
    NOAA 19    2027-01-04T10:05:00Z  2027-01-04T10:20:40Z       16

    """
  with_tool(() => {
    expect run_tally(uneven, "--minutes") == CommandResult { stdout: tables }
  })
}

test "the booked tables are shown in minutes" with scenarios {
  tables = """
    Booked minutes, 2027-01-04 to 2027-01-10 (UTC)
    satellite  Mon 04  Tue 05  Wed 06  Thu 07  Fri 08  Sat 09  Sun 10  booked  unusable  displaced  visible
    Aqua            0       0       0       0       0       0       0       0         2          0        2
    ISS             4       0       0       0       0       0       0       4         0          6       10
    NOAA 19        16       0       0       0       0       0       0      16         0          0       16

    Bookings (20 minutes in all)
    satellite  from                  to                    minutes
    ISS        2027-01-04T10:00:00Z  2027-01-04T10:04:00Z        4  CUT
    NOAA 19    2027-01-04T10:05:00Z  2027-01-04T10:20:40Z       16

    """
  with_tool(() => {
    expect run_booking(uneven, clash_ranks, "{usual_limits} --minutes")
      == CommandResult { stdout: tables }
  })
}

test "half a minute goes up, and a pass of 0 minutes is still listed" with scenarios {
  passes = "A,1799056800,1799056829;B,1799056800,1799056830;"
    + "C,1799056800,1799056889;D,1799056800,1799056890"
  with_tool(() => {
    expect rows_of(run_tally(passes, "--minutes")) == [
      "A 0 0 0 0 0 0 0 0 1 1",
      "B 1 0 0 0 0 0 0 1 1 1",
      "C 1 0 0 0 0 0 0 1 1 1",
      "D 2 0 0 0 0 0 0 2 1 1",
      "Merged passes (SHORT is under 120 seconds)",
      "A 2027-01-04T10:00:00Z 2027-01-04T10:00:29Z 0 SHORT",
      "B 2027-01-04T10:00:00Z 2027-01-04T10:00:30Z 1 SHORT",
      "C 2027-01-04T10:00:00Z 2027-01-04T10:01:29Z 1 SHORT",
      "D 2027-01-04T10:00:00Z 2027-01-04T10:01:30Z 2 SHORT",
    ]
  })
}

test "a booking of 0 minutes is still listed" with scenarios {
  limits = "--minimum 1 --turnaround 60 --minutes"
  with_tool(() => {
    expect rows_of(run_booking("A,1799056800,1799056829", "A,1", limits))[1..]
      == ["Bookings (0 minutes in all)", "A 2027-01-04T10:00:00Z 2027-01-04T10:00:29Z 0"]
  })
}

test "minutes are split at midnight and by an outage" with scenarios {
  passes = "ISS,1799107000,1799107500;GEO,0,253402300799"
  with_tool(() => {
    expect rows_of(run_tally(passes, "--minutes", "1799107320,1799107380")) == [
      "GEO 1440 1439 1440 1440 1440 1440 1440 10079 2 0",
      "ISS 3 4 0 0 0 0 0 7 2 0",
      "Merged passes (SHORT is under 120 seconds)",
      "GEO 2027-01-04T00:00:00Z 2027-01-05T00:02:00Z 1442",
      "GEO 2027-01-05T00:03:00Z 2027-01-11T00:00:00Z 8637",
      "ISS 2027-01-04T23:56:40Z 2027-01-05T00:02:00Z 5",
      "ISS 2027-01-05T00:03:00Z 2027-01-05T00:05:00Z 2",
    ]
  })
}

test "a booking is CUT though it lost less than half a minute" with scenarios {
  passes = "A,1799056800,1799057400;B,1799057450,1799058050"
  with_tool(() => {
    expect rows_of(run_booking(passes, "A,1;B,2", "{usual_limits} --minutes")) == [
      "A 10 0 0 0 0 0 0 10 0 0 10",
      "B 10 0 0 0 0 0 0 10 0 0 10",
      "Bookings (20 minutes in all)",
      "A 2027-01-04T10:00:00Z 2027-01-04T10:10:00Z 10",
      "B 2027-01-04T10:11:00Z 2027-01-04T10:20:50Z 10 CUT",
    ]
  })
}

test "the title counts one minute, or none above the bare headings" with scenarios {
  pass = "A,1799056800,1799056870"
  with_tool(() => {
    expect rows_of(run_booking(pass, "A,1", "--minimum 60 --turnaround 60 --minutes"))[1]
      == "Bookings (1 minute in all)"

    unbooked = run_booking(pass, "A,1", "--minimum 71 --turnaround 60 --minutes")
    expect rows_of(unbooked) == ["A 0 0 0 0 0 0 0 0 1 0 1", "Bookings (0 minutes in all)"]
    expect unbooked.stdout.ends_with("in all)\nsatellite  from  to  minutes\n")
  })
}

// ## Minutes by groups of days

test "in minutes, a day agrees with its own passes or bookings" with scenarios {
  passes = "A,1799056800,1799056960;A,1799143200,1799143365;A,1799150000,1799150165"
  with_tool(() => {
    expect amounts_in(run_tally(passes, "--minutes")) == ("A 3 5 0 0 0 0 0 8 3 0", ["3", "3", "2"])

    booked = run_booking(passes, "A,1", "{usual_limits} --minutes")
    expect amounts_in(booked) == ("A 3 5 0 0 0 0 0 8 0 0 8", ["3", "3", "2"])
    expect booked.stdout.contains("\nBookings (8 minutes in all)\n")
  })
}

test "in minutes, days that a pass joins are rounded as one group" with scenarios {
  passes = "A,1799107170,1799107230;A,1799316000,1799316089;A,1799488800,1799488889"
  with_tool(() => {
    expect amounts_in(run_tally(passes, "--minutes")) == ("A 1 0 0 2 0 1 0 4 3 3", ["1", "2", "1"])
  })
}

test "in minutes, a pass or a booking that ends at midnight joins no days" with scenarios {
  later = "A,1799143200,1799143340;A,1799316000,1799316145"
  with_tool(() => {
    expect amounts_in(run_tally("A,1799107060,1799107200;{later}", "--minutes"))
      == ("A 2 2 0 3 0 0 0 7 3 0", ["2", "2", "3"])

    passes = "A,1799107060,1799107500;{later};B,1799107260,1799107860"
    expect rows_of(run_booking(passes, "A,2;B,1", "{usual_limits} --minutes")) == [
      "A 2 2 0 3 0 0 0 7 0 5 12",
      "B 0 10 0 0 0 0 0 10 0 0 10",
      "Bookings (17 minutes in all)",
      "A 2027-01-04T23:57:40Z 2027-01-05T00:00:00Z 2 CUT",
      "B 2027-01-05T00:01:00Z 2027-01-05T00:11:00Z 10",
      "A 2027-01-05T10:00:00Z 2027-01-05T10:02:20Z 2",
      "A 2027-01-07T10:00:00Z 2027-01-07T10:02:25Z 3",
    ]
  })
}

test "a booking can show a minute more than its pass" with scenarios {
  passes = "A,1799056800,1799056945;A,1799057000,1799057028;A,1799060000,1799060140"
  with_tool(() => {
    expect rows_of(run_tally(passes, "--minutes")) == [
      "A 5 0 0 0 0 0 0 5 3 1",
      "Merged passes (SHORT is under 120 seconds)",
      "A 2027-01-04T10:00:00Z 2027-01-04T10:02:25Z 2",
      "A 2027-01-04T10:03:20Z 2027-01-04T10:03:48Z 1 SHORT",
      "A 2027-01-04T10:53:20Z 2027-01-04T10:55:40Z 2",
    ]

    expect rows_of(run_booking(passes, "A,1", "{usual_limits} --minutes")) == [
      "A 5 0 0 0 0 0 0 5 0 0 5",
      "Bookings (5 minutes in all)",
      "A 2027-01-04T10:00:00Z 2027-01-04T10:02:25Z 3",
      "A 2027-01-04T10:53:20Z 2027-01-04T10:55:40Z 2",
    ]
  })
}

test "a finished day's minutes can change by one when a later pass is logged" with scenarios {
  (first, later) = ("A,1799056800,1799056945", "A,1799143200,1799143340")
  with_tool(() => {
    expect amounts_in(run_tally(first, "--minutes")) == ("A 2 0 0 0 0 0 0 2 1 0", ["2"])
    expect amounts_in(run_tally("{first};{later}", "--minutes"))
      == ("A 3 2 0 0 0 0 0 5 2 0", ["3", "2"])
  })
}

// ## Options

test "a wrong option is refused" with scenarios {
  with_tool(() => {
    expect run_command("passes --week 2027-01-04 --minimum -1")
      == refusal("--minimum: can't be negative (see --help)")
    expect run_command("passes --week 2027-01-04") == refusal("--minimum is needed (see --help)")
    expect run_command("passes --week 2027-02-29 --minimum 1")
      == refusal("--week must be a date, such as 2026-01-02 (see --help)")
    expect run_command("passes --week 9999-12-25 --minimum 1")
      == refusal("--week has to end within the year 9999")
    expect run_command("passes {this_week} --outages outages --outages outages")
      == refusal("--outages was given twice (see --help)")
  })
}

test "a wrong option for booking is refused" with scenarios {
  alone = refusal("--book and --turnaround only come together (see --help)")
  with_tool(() => {
    expect run_booking(clash, clash_ranks, "--minimum 120") == alone
    expect run_command("passes {this_week} --turnaround 60") == alone
    expect run_booking(clash, clash_ranks, "--minimum 120 --turnaround -1")
      == refusal("--turnaround: can't be negative (see --help)")
    expect run_command("passes {this_week} --book nope --turnaround 60")
      == refusal("nope: no such file or folder")
  })
}

test "--minutes is refused a second time, or with a value" with scenarios {
  with_tool(() => {
    expect run_tally(uneven, "--minutes --minutes")
      == refusal("--minutes was given twice (see --help)")
    expect run_tally(uneven, "--minutes=1")
      == refusal("--minutes doesn't take a value (see --help)")
  })
}

test "--minutes is refused a third time, or when the two stand apart" with scenarios {
  options = each("{this_week} --minutes --minutes --minutes", "--minutes {this_week} --minutes")
  with_tool(() => {
    expect run_files(Files { passes: passes_file(usual_pass) }, options)
      == refusal("--minutes was given twice (see --help)")
  })
}

test "a file called --minutes isn't a second use of the option" with scenarios {
  with_tool(() => {
    write_file("--minutes", passes_file(usual_pass))
    expect rows_of(run_command("{this_week} --minutes -- --minutes"))[0]
      == "A 10 0 0 0 0 0 0 10 1 0"
  })
}

// ## Files that can't be read

test "a file that can't be used is named, and no table is printed" with scenarios {
  with_tool(() => {
    write_file("backward", "satellite,rise,set\na,5,4\n")
    expect run_command("backward {this_week}")
      == refusal("backward: line 2: the pass sets before it rises")
    expect run_command("passes {this_week} --outages passes")
      == refusal("passes: line 1: the header has no column called start")
    expect run_command("passes {this_week} --outages nope")
      == refusal("nope: no such file or folder")
  })
}

test "outages that can't all be read aren't taken for fewer" with scenarios {
  with_tool(() => {
    write_file("empty", "")
    write_file("cut", example_outages + "1799400000,17994".bytes)
    write_file("latin1", concat(["start,end,note\n1,2,caf", [0xe9], "\n"]))
    expect run_command("passes {this_week} --outages empty")
      == refusal("empty: line 1: the header has no column called start")
    expect run_command("passes {this_week} --outages cut")
      == refusal("cut: line 3: the outage ends before it starts")
    expect run_command("passes {this_week} --outages latin1")
      == refusal("latin1: it isn't UTF-8 text")
  })
}

test "a damaged file gives tables or a message, and never both" (position: u16, new_byte: u8?)
    with scenarios {
  var damaged = copy example_passes
  at = Int(position) % damaged.size
  if new_byte is some(byte) { damaged[at] = byte } else { damaged.truncate(at) }
  with_tool(() => {
    write_file("damaged", damaged)
    ran = run_command("damaged {this_week} --outages outages")
    if ran.stderr.is_empty() {
      expect ran.exit_code == 0 and ran.stdout.starts_with("Visible seconds")
    } else {
      expect ran.exit_code == 2 and ran.stdout.is_empty()
    }
  })
}

// ## Names

test "names are compared exactly but for their ends, and listed by their bytes" with scenarios {
  with_tool(() => {
    files = Files { passes: passes_file("iss,0,1; ISS\u{a0},0,20;Z,0,3;ISS,10,40") }
    rows = run_files(files, "--week 1970-01-01 --minimum 0").stdout.lines()[2..6]
    expect rows.map(row => row.words().list().first_items(2).join(" "))
      == ["ISS 40", "Z 3", "iss 1", ""]
  })
}

test "names with and without a space are two satellites" with scenarios {
  passes = "NOAA 19,1799056800,1799057400;NOAA19,1799056800,1799057400"
  with_tool(() => {
    expect rows_of(run_tally(passes))[..2]
      == ["NOAA 19 600 0 0 0 0 0 0 600 1 0", "NOAA19 600 0 0 0 0 0 0 600 1 0"]
  })
}

test "tabs at a name's ends are dropped" with scenarios {
  passes = "NOAA 19,1799056800,1799057400;\tNOAA 19\t,1799057100,1799057700"
  with_tool(() => {
    expect rows_of(run_tally(passes))[..2]
      == ["NOAA 19 900 0 0 0 0 0 0 900 1 0", "Merged passes (SHORT is under 120 seconds)"]
  })
}

test "an invisible mark doesn't get a satellite's seconds counted twice" with scenarios {
  with_tool(() => {
    expect run_tally("{usual_pass};A\u{200e},1799056800,1799057400")
      == refusal("passes: line 3: the name looks like the one on line 2, but its characters differ")
  })
}

test "an annotation mark or a blank Braille cell makes no second satellite" with scenarios {
  (first, second) = each(
    ("A", "A\u{fff9}"),
    ("A", "A\u{fffa}"),
    ("A", "A\u{fffb}"),
    ("A", "A\u{2800}"),
    ("NOAA 19", "NOAA\u{2800}19"),
  )

  with_tool(() => {
    expect run_tally("{first},1799056800,1799057400;{second},1799056800,1799057400")
      == refusal("passes: line 3: the name looks like the one on line 2, but its characters differ")
  })
}

test "a name that's only an invisible mark is blank" with scenarios {
  with_tool(() => {
    expect run_tally("\u{200e},1799056800,1799057400")
      == refusal("passes: line 2: the satellite has no name")
  })
}

test "a name that's only an annotation mark or a blank Braille cell is blank" with scenarios {
  name = each("\u{fff9}", "\u{2800}")
  with_tool(() => {
    expect run_tally("{name},1799056800,1799057400")
      == refusal("passes: line 2: the satellite has no name")
  })
}

fn control_in_name(file: Str, line: Int) -> CommandResult {
  refusal("{file}: line {line}: the name holds a tab or a line or page separator, so use a space")
}

test "a tab in place of a name's space doesn't get its seconds counted twice" with scenarios {
  name = "NOAA{each("\t", "\u{b}", "\u{c}", "\u{85}", "\u{2028}", "\u{2029}")}19"
  (plain, odd) = ("NOAA 19,1799056800,1799057400", "{name},1799056800,1799057400")
  with_tool(() => {
    expect run_tally("{plain};{odd}") == control_in_name("passes", 3)
    expect run_tally(odd) == control_in_name("passes", 2)
    expect run_booking(plain, "NOAA 19,1;{name},2") == control_in_name("priorities", 3)
  })
}

// ## Times

fn late_time(file: Str, column: Str) -> CommandResult {
  hint = "times are seconds, and this one may be milliseconds"
  refusal("{file}: {column}: is after the year 9999 ({hint}), on line 2")
}

test "outages in milliseconds are refused, and not ignored" with scenarios {
  with_tool(() => {
    expect run_with_outage_file("start,end\n1799056900000,1799057200000\n")
      == late_time("outages", "start")
  })
}

test "a pass with one time in milliseconds is refused for that time" with scenarios {
  (row, column) =
    each(("ISS,1799056800,1799057400000", "set"), ("ISS,1799056800000,1799057400", "rise"))
  with_tool(() => { expect run_tally(row) == late_time("passes", column) })
}

test "an outage with no end yet may last until the year 9999 ends, and no longer" with scenarios {
  tables = """
    Visible seconds, 2027-01-04 to 2027-01-10 (UTC)
    satellite  Mon 04  Tue 05  Wed 06  Thu 07  Fri 08  Sat 09  Sun 10  total  passes  short
    A             100       0       0       0       0       0       0    100       1      1

    Merged passes (SHORT is under 120 seconds)
    satellite  from                  to                    seconds
    A          2027-01-04T10:00:00Z  2027-01-04T10:01:40Z      100  SHORT

    """
  with_tool(() => {
    expect run_with_outage_file("start,end\n1799056900,253402300799\n")
      == CommandResult { stdout: tables }
    for end in ["253402300800", "253402300800.0"] {
      expect run_with_outage_file("start,end\n1799056900,{end}\n") == late_time("outages", "end")
    }
  })
}

// ## Quotes and line breaks

fn broken_cell(file: Str, line: Int) -> CommandResult {
  advice = "look for a stray quote or put the cell on one line"
  refusal("{file}: line {line}: a cell holds a line break, so {advice}")
}

test "ditto marks can't swallow an unfinished outage" with scenarios {
  unfinished = each("1799056900", "unknown,unknown")
  with_tool(() => {
    expect run_with_outage_file("start,end,note\n1799020800,1799020860,\"\n{unfinished},\"\n")
      == broken_cell("outages", 2)
  })
}

test "an honest note of two lines is refused too, by the line where its row begins" with scenarios {
  lines = [
    "start,end,note",
    "1799020800,1799020860,ok",
    `1799056900,1799057200,"new bolts`,
    `then test"`,
    "",
  ]

  with_tool(() => {
    for line_end in ["\n", "\r\n"] {
      expect run_with_outage_file(lines.join(line_end)) == broken_cell("outages", 3)
    }
  })
}

test "a quoted note on one line is read, though the file has no last line break" with scenarios {
  tables = """
    Visible seconds, 2027-01-04 to 2027-01-10 (UTC)
    satellite  Mon 04  Tue 05  Wed 06  Thu 07  Fri 08  Sat 09  Sun 10  total  passes  short
    A             300       0       0       0       0       0       0    300       2      1

    Merged passes (SHORT is under 120 seconds)
    satellite  from                  to                    seconds
    A          2027-01-04T10:00:00Z  2027-01-04T10:01:40Z      100  SHORT
    A          2027-01-04T10:06:40Z  2027-01-04T10:10:00Z      200

    """
  row = `1799056900,1799057200,"bolts 1, 2, 3 for the 12"" dish"`
  with_tool(() => {
    expect run_with_outage_file("start,end,note\r\n{row}") == CommandResult { stdout: tables }
  })
}

// ## Headings

const repeated_heading: Str = "two columns have the same name, on line 1"

test "a second end is refused, though another column follows it" with scenarios {
  with_tool(() => {
    expect run_with_outage_file("start,end,end,note\n1799056900,1799057000,1799057200,overran\n")
      == refusal("outages: {repeated_heading}")
  })
}

test "a second end is refused, though a character that doesn't show hides it" with scenarios {
  header = each("start,end,end\u{a0}", "start,end,end\u{200b}", "start,E\u{200b}ND,end")
  with_tool(() => {
    expect run_with_outage_file("{header}\n1799056900,1799057000,1799057200\n")
      == refusal("outages: {repeated_heading}")
  })
}

test "a heading that's only like end doesn't supply it, and a longer one is ignored"
    with scenarios {
  with_tool(() => {
    expect run_with_outage_file("start,end\u{a0}\n1799056900,1799057000\n")
      == refusal("outages: line 1: the header has no column called end")
    expect rows_of(run_with_outage_file("start,end,end 2\n1799056900,1799057000,1799057200\n"))[0]
      == "A 500 0 0 0 0 0 0 500 2 1"
  })
}

fn number_in_header(file: Str, line: Int = 1) -> CommandResult {
  advice = "look for a row that has joined the header"
  refusal("{file}: line {line}: a heading is a whole number, so {advice}")
}

test "a row that's appended to a header with no line break doesn't vanish" with scenarios {
  with_tool(() => {
    expect run_with_outage_file("start,end,note1799056900,1799057200,repair")
      == number_in_header("outages")

    expect run_files(Files { passes: "satellite,rise,set,noteA,1799056800,1799057400,ok" })
      == number_in_header("passes")
  })
}

test "a row that has joined the header goes unnoticed only if it leaves no number" with scenarios {
  with_tool(() => {
    expect rows_of(run_with_outage_file("start,end,note1799056900,,repair"))[0]
      == "A 600 0 0 0 0 0 0 600 1 0"

    files = Files { passes: passes_file(usual_pass), priorities: "satellite,priority,noteA,1,x" }
    expect run_files(files, "{this_week} --turnaround 60") == number_in_header("priorities")
  })
}

test "an honest heading that's a whole number is refused too" with scenarios {
  heading = each("2027", "+50.0")
  with_tool(() => {
    expect run_with_outage_file("start,end,{heading}\n") == number_in_header("outages")
  })
}

test "a heading may hold a number, and a missing column is reported first" with scenarios {
  with_tool(() => {
    for line_end in ["", "\n"] {
      expect rows_of(run_with_outage_file("start,end,note 2{line_end}"))[0]
        == "A 600 0 0 0 0 0 0 600 1 0"
    }

    expect run_with_outage_file("1799056900,1799057200")
      == refusal("outages: line 1: the header has no column called start")
  })
}

test "a header below empty lines is refused by its own line" with scenarios {
  with_tool(() => {
    expect run_files(Files { passes: "\n\nsatellite,rise,set,2027\n" })
      == number_in_header("passes", 3)
  })
}

// ## Which fault is reported first

test "a row with two faults is refused for its number, then its name, then its order"
    with scenarios {
  (passes, message) = each(
    (",noon,5", "rise: must be a whole number, on line 2"),
    (",9,5", "line 2: the satellite has no name"),
    (
      "NOAA19,1,2;NOAA\t19,1,2",
      "line 3: the name looks like the one on line 2, but its characters differ",
    ),
  )

  with_tool(() => { expect run_tally(passes) == refusal("passes: {message}") })
}

test "a bad priority is reported before its satellite's second listing" with scenarios {
  with_tool(() => {
    expect run_booking(usual_pass, "A,1;A,0")
      == refusal("priorities: priority: must be 1 or more, on line 3")
  })
}

test "a header's columns are checked one by one, and its numbers last" with scenarios {
  (header, message) = each(
    ("start,end,end,2027", repeated_heading),
    ("start,start", repeated_heading),
    ("end,end", "line 1: the header has no column called start"),
  )

  with_tool(() => {
    expect run_with_outage_file("{header}\n") == refusal("outages: {message}")
  })
}

test "passes are checked first, then outages, then priorities, and then who has none"
    with scenarios {
  (passes, outages, priorities, message) = each(
    ("A,9,5", "9,5", "B,0", "passes: line 2: the pass sets before it rises"),
    (usual_pass, "9,5", "B,0", "outages: line 2: the outage ends before it starts"),
    (usual_pass, "5,9", "B,0", "priorities: priority: must be 1 or more, on line 2"),
    (usual_pass, "5,9", "B,1", "priorities: the satellite A has no priority"),
  )

  with_tool(() => {
    expect run_booking(passes, priorities, outages: outages) == refusal(message)
  })
}

// ## The same tables as the model

const day = 86_400

const monday = Day { year: 2027, month: 1, day: 4 }

fn option_for(scale: Scale) -> Str {
  if scale is :minute { " --minutes" } else { "" }
}

// Returns a file of rows whose times are seconds from this midnight. An outage's first cell is a
// note.
fn model_file(header: Str, rows: [Row], midnight: Int) -> Text {
  file_of(
    header,
    rows.map(row => "{row.satellite},{midnight + row.start},{midnight + row.end};").join(""),
  )
}

fn model_files(first: Day, passes: [Row], outages: [Row]) -> Files {
  Files {
    passes: model_file("satellite,rise,set", passes, first.midnight()),
    outages: model_file("note,start,end", outages, first.midnight()),
  }
}

// Runs the command, with and without --minutes, on rows whose times are seconds from the start of
// the week.
fn expect_model_tables(first: Day, passes: [Row], outages: [Row], minimum: Int) {
  files = model_files(first, passes, outages)
  for scale in Scale.all {
    ran = run_files(files, "--week {first.text()} --minimum {minimum}{option_for(scale)}")
    if (passes + outages).any(row => row.is_too_late(first)) {
      expect ran.exit_code == 2 and ran.stdout.is_empty() and ran.stderr.contains("milliseconds")
      continue
    }

    expect lines_of(ran) == model.tables(first, passes, outages, minimum, scale)
  }
}

// As `expect_model_tables`, but with --book, and for the week that starts on `monday`.
fn expect_model_bookings(passes: [Row], outages: [Row], minimum: Int, terms: model.Terms) {
  ranks = terms.priorities.map((name, priority) => "{name},{priority}").join(";")
  files = Files {
    ..model_files(monday, passes, outages),
    priorities: file_of("satellite,priority", ranks),
  }

  options = "--week {monday.text()} --minimum {minimum} --turnaround {terms.turnaround}"
  for scale in Scale.all {
    expect lines_of(run_files(files, "{options}{option_for(scale)}"))
      == model.booked_tables(monday, passes, outages, minimum, terms, scale)
  }
}

// A time from the day before the week to the day after it. Generated offsets are often small, so
// that spans touch each other and the midnights.
data Time { midnight: Midnight, offset: Offset }
type Midnight = Int where -1 <= it <= 8
type Offset = Int where -43_200 <= it <= 43_200
type Satellite = terra | aqua | suomi

fn row_between(satellite: Str, a: Time, b: Time) -> Row {
  times = [a, b].map(at => at.midnight * day + at.offset)
  Row { satellite, start: min(times[0], times[1]), end: max(times[0], times[1]) }
}

type Rank = Int where 1 <= it <= 3

fn terms_of(ranks: [Rank; 3], turnaround: Int) -> model.Terms {
  model.Terms {
    priorities: Map.of(Satellite.all, satellite => (satellite.name, ranks[Int(satellite)])),
    turnaround,
  }
}

// 1900 and 2100 have no leap day, though 0 and 2000 do. Times are negative before 1970, and pass
// 32 bits in 2038.
test "the tables match the model wherever a month or a year ends in the week" with scenarios {
  (year, month) = each(
    (0, 2),
    (1900, 2),
    (1969, 12),
    (2000, 2),
    (2026, 12),
    (2027, 2),
    (2027, 4),
    (2028, 2),
    (2038, 1),
    (2100, 2),
    (9998, 12),
  )

  // The pass over each midnight has its own length, so no two days can be swapped unnoticed.
  var passes = List.filled_by(8, n => Row {
    satellite: "ISS",
    start: n * day - 50,
    end: n * day + 10 * (n + 1),
  })

  passes.push(Row { satellite: "GOES", start: -day, end: 8 * day })
  outages = [Row { satellite: "", start: 3 * day - 5, end: 3 * day + 7 }]
  with_tool(() => {
    for days_left in 0..=7 {
      first = Day { year, month, day: model.month_length(year, month) - days_left }
      expect_model_tables(first, passes, outages, 100)
    }
  })
}

test "the last week matches the model, with a pass up to the end of 9999 or past it"
    with scenarios {
  passes = [Row { satellite: "ISS", start: 6 * day, end: each(8 * day - 1, 8 * day) }]
  with_tool(() => expect_model_tables(Day { year: 9999, month: 12, day: 24 }, passes, [], 100))
}

test "the tables match the model in any week" (
  date: time.Date,
  rows: List<(Satellite, Time, Time)>,
  stops: List<(Time, Offset)>,
  minimum: Minimum,
) with scenarios {
  first = Day { year: date.year, month: date.month, day: date.day }
  passes = rows.map(((name, a, b)) => row_between(name.name, a, b))

  // Outages that ran for days would seldom leave a pass to check.
  outages = stops.map(((a, offset)) => row_between("", a, Time { ..a, offset }))
  with_tool(() => {
    if first.text() <= "9999-12-24" {
      expect_model_tables(first, passes, outages, minimum)
    } else {
      expect run_command("passes --week {first.text()} --minimum {minimum}")
        == refusal("--week has to end within the year 9999")
    }
  })
}

test "the bookings match the model" (
  rows: List<(Satellite, Time, Time)>,
  stops: List<(Time, Offset)>,
  ranks: [Rank; 3],
  limits: [Offset; 2],
) with scenarios {
  passes = rows.map(((name, a, b)) => row_between(name.name, a, b))
  outages = stops.map(((a, offset)) => row_between("", a, Time { ..a, offset }))
  terms = terms_of(ranks, limits[1].abs())
  with_tool(() => expect_model_bookings(passes, outages, limits[0].abs(), terms))
}

// Tens of seconds, so that passes often end at midnight or cross it, and often tie as they're
// rounded.
type Tens = Int where -30 <= it <= 30

// The passes that other tests draw tend to last for days, and leave few groups.
test "short passes around the midnights match the model, with and without --book" (
  rows: List<(Satellite, Midnight, Tens, Tens)>,
  ranks: [Rank; 3],
) with scenarios {
  passes = rows.map(
    ((name, midnight, a, b)) => row_between(
      name.name,
      Time { midnight, offset: 10 * a },
      Time { midnight, offset: 10 * b },
    )
  )
  with_tool(() => {
    expect_model_tables(monday, passes, [], 20)
    expect_model_bookings(passes, [], 20, terms_of(ranks, 10))
  })
}
