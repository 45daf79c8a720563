// These tests run the real main on a simulated machine.
import server/scenarios { CommandResult, run_command, write_file }

const example_passes: [u8] = embed "../example/passes.csv"
const example_outages: [u8] = embed "../example/outages.csv"
const this_week: Str = "--week 2027-01-04 --minimum 120"

fn with_tool(scene: fn()) {
  scenarios.run(main, autostart: false, () => {
    write_file("passes", example_passes)
    write_file("outages", example_outages)
    scene()
  })
}

fn refusal(message: Str) -> CommandResult {
  CommandResult { exit_code: 2, stderr: "tally: {message}\n" }
}

test "the example has an early pass, an overlap, a midnight and an outage" with scenarios {
  tables = """
    Visible seconds, 2027-01-04 to 2027-01-10 (UTC)
    satellite  Mon 04  Tue 05  Wed 06  Thu 07  Fri 08  Sat 09  Sun 10  total  passes  short
    ISS           340     240     330       0       0     600       0   1510       3      0
    NOAA 19       900       0       0     245       0       0       0   1145       3      1

    Merged passes (SHORT is under 120 seconds)
    satellite  from                  to                    seconds
    ISS        2027-01-04T00:00:00Z  2027-01-04T00:05:40Z      340
    ISS        2027-01-05T23:56:00Z  2027-01-06T00:05:30Z      570
    ISS        2027-01-09T14:00:00Z  2027-01-09T14:10:00Z      600
    NOAA 19    2027-01-04T10:00:00Z  2027-01-04T10:15:00Z      900
    NOAA 19    2027-01-07T08:59:15Z  2027-01-07T09:00:00Z       45  SHORT
    NOAA 19    2027-01-07T09:10:00Z  2027-01-07T09:13:20Z      200

    """
  with_tool(() => {
    expect run_command("passes {this_week} --outages outages") == CommandResult { stdout: tables }
  })
}

test "a week needn't have outages" with scenarios {
  with_tool(() => {
    expect run_command("passes {this_week}").stdout.lines()[3].words().list()
      == ["NOAA", "19", "900", "0", "0", "845", "0", "0", "0", "1745", "2", "0"]
  })
}

test "a file that can't be used is named, and no table is printed" with scenarios {
  with_tool(() => {
    write_file("backward", "satellite,rise,set\na,5,4\n")
    expect run_command("backward {this_week}")
      == refusal("backward: line 2: the pass sets before it rises")
    expect run_command("passes {this_week} --outages passes")
      == refusal("passes: line 1: the header has no column called start")
    expect run_command("passes {this_week} --outages nope")
      == refusal("nope: no such file or folder")
  })
}

test "outages that can't all be read aren't taken for fewer" with scenarios {
  with_tool(() => {
    write_file("empty", "")
    write_file("cut", example_outages + "1799400000,17994".bytes)
    write_file("latin1", concat(["start,end,note\n1,2,caf", [0xe9], "\n"]))
    expect run_command("passes {this_week} --outages empty")
      == refusal("empty: line 1: the header has no column called start")
    expect run_command("passes {this_week} --outages cut")
      == refusal("cut: line 3: the outage ends before it starts")
    expect run_command("passes {this_week} --outages latin1")
      == refusal("latin1: it isn't UTF-8 text")
  })
}

test "a wrong option is refused" with scenarios {
  with_tool(() => {
    expect run_command("passes --week 2027-01-04 --minimum -1")
      == refusal("--minimum: can't be negative (see --help)")
    expect run_command("passes --week 9999-12-25 --minimum 1")
      == refusal("--week has to end within the year 9999")
    expect run_command("passes {this_week} --outages outages --outages outages")
      == refusal("--outages was given twice (see --help)")
  })
}

test "a damaged file gives tables or a message, and never both" (position: u16, new_byte: u8?)
    with scenarios {
  var damaged = copy example_passes
  at = Int(position) % damaged.size
  if new_byte is some(byte) { damaged[at] = byte } else { damaged.truncate(at) }
  with_tool(() => {
    write_file("damaged", damaged)
    ran = run_command("damaged {this_week} --outages outages")
    if ran.stderr.is_empty() {
      expect ran.exit_code == 0 and ran.stdout.starts_with("Visible seconds")
    } else {
      expect ran.exit_code == 2 and ran.stdout.is_empty()
    }
  })
}
