// Jobs that list the speeds that their fan may run at.
import server/scenarios { CommandResult, run_command, write_file }
import /src/samples { network_text, network_with, new_fan }
import ./command { mixed_sizes, network_of, refused, room, run_job, trunk, with_files }

// A trunk and two rooms, which need 115 L/s in all.
fn run_at_speeds(fan: Str, listed: Str, tolerance: Int = 10) -> CommandResult {
  sections = [
    trunk("trunk", "fan", 10),
    room("a", "trunk", 5, "Office", 70),
    room("b", "trunk", 4, "Store", 45),
  ]
  run_job(network_of(fan, sections, tolerance, fields: "\"fan_speeds\": {listed}"), mixed_sizes())
}

test "a plan names its fan speed, and its figures are for that speed" with scenarios {
  expected = """
    Fan speed: 50%
    Every room gets its air, within 10%.

    Section  Size       Damper  Airflow  Speed  Limit  Depth   Loss
             mm                     L/s    m/s    m/s     mm     Pa
    trunk    250 round  -         117.4   2.39   4.00    300  11.74
    a        250 round  half       76.6   1.56   4.00    300  30.64
    b        160 round  half       40.9   2.03   4.00    300  30.64

    Room    Section  Needs  Gets  Off by  Path loss  Surplus
                       L/s   L/s                 Pa       Pa
    Office  a         70.0  76.6   +9.4%      19.20    23.55
    Store   b         45.0  40.9   -9.2%      29.50    13.25

    Worst path: trunk > b
    With its dampers open, it loses 29.50 Pa of the 42.75 Pa that the fan provides at 115.0 L/s.
    With the dampers set, the fan runs at 117.4 L/s and 42.38 Pa.
    Duct surface: 13.79 m2

    """
  with_files(() => {
    expect run_at_speeds("[[0, 240], [400, 120]]", "[100, 50]")
      == CommandResult { stdout: expected }
  })
}

test "full speed alone only adds a line" with scenarios {
  with_files(() => {
    plain = run_command("network.json catalog.json")
    write_file(
      "network.json",
      network_text.replace(`"sections"`, `"fan_speeds": [100], "sections"`),
    )
    expect run_command("network.json catalog.json")
      == CommandResult { stdout: "Fan speed: 100%\n{plain.stdout}" }
  })
}

test "a speed that's too weak is passed over, wherever it's listed" with scenarios {
  expected = """
    Fan speed: 70%
    Every room gets its air, within 10%.

    Section  Size       Damper  Airflow  Speed  Limit  Depth   Loss
             mm                     L/s    m/s    m/s     mm     Pa
    trunk    250 round  -         114.3   2.33   4.00    300  11.43
    a        250 round  half       65.1   1.33   4.00    300  26.05
    b        200 round  half       49.1   1.56   4.00    300  26.05

    Room    Section  Needs  Gets  Off by  Path loss  Surplus
                       L/s   L/s                 Pa       Pa
    Office  a         70.0  65.1   -7.0%      19.20    18.13
    Store   b         45.0  49.1   +9.2%      20.50    16.83

    Worst path: trunk > b
    With its dampers open, it loses 20.50 Pa of the 37.33 Pa that the fan provides at 115.0 L/s.
    With the dampers set, the fan runs at 114.3 L/s and 37.47 Pa.
    Duct surface: 14.29 m2

    """
  with_files(() => {
    expect run_at_speeds("[[0, 120], [300, 40]]", "[80, 50, 100, 70]")
      == CommandResult { stdout: expected }
  })
}

test "a speed that's strong enough but can't be balanced is passed over" with scenarios {
  expected = """
    Fan speed: 80%
    Every room gets its air, within 3%.

    Section  Size       Damper  Airflow  Speed  Limit  Depth   Loss
             mm                     L/s    m/s    m/s     mm     Pa
    trunk    300x150    -         117.4   2.61   4.00    300  17.61
    a        300x150    half       71.9   1.60   4.00    300  34.14
    b        160 round  half       45.5   2.26   4.00    300  34.14

    Room    Section  Needs  Gets  Off by  Path loss  Surplus
                       L/s   L/s                 Pa       Pa
    Office  a         70.0  71.9   +2.7%      28.10    24.17
    Store   b         45.0  45.5   +1.2%      35.25    17.02

    Worst path: trunk > b
    With its dampers open, it loses 35.25 Pa of the 52.27 Pa that the fan provides at 115.0 L/s.
    With the dampers set, the fan runs at 117.4 L/s and 51.75 Pa.
    Duct surface: 15.51 m2

    """
  with_files(() => {
    expect run_at_speeds("[[0, 120], [300, 40]]", "[70, 80, 60]", tolerance: 3)
      == CommandResult { stdout: expected }
  })
}

test "the stall warning goes by the curve at the plan's speed" with scenarios {
  expected = """
    Fan speed: 60%
    Every room gets its air, within 10%.

    Section  Size       Damper  Airflow  Speed  Limit  Depth   Loss
             mm                     L/s    m/s    m/s     mm     Pa
    trunk    250 round  -         118.7   2.42   4.00    300  11.87
    a        200 round  open       76.6   2.44   4.00    300  16.84
    b        160 round  open       42.1   2.09   4.00    300  16.84

    Room    Section  Needs  Gets  Off by  Path loss  Surplus
                       L/s   L/s                 Pa       Pa
    Office  a         70.0  76.6   +9.4%      26.90     2.67
    Store   b         45.0  42.1   -6.4%      29.50     0.07

    Worst path: trunk > b
    With its dampers open, it loses 29.50 Pa of the 29.57 Pa that the fan provides at 115.0 L/s.
    With the dampers set, the fan runs at 118.7 L/s and 28.71 Pa.
    Duct surface: 13.01 m2
    Warning: the fan may stall. It gives only 25.20 Pa at 36.0 L/s.

    """
  with_files(() => {
    expect run_at_speeds("[[0, 100], [60, 70], [120, 110], [300, 40]]", "[60]")
      == CommandResult { stdout: expected }
  })
}

test "if no speed is strong enough, the refusal is for the fastest" with scenarios {
  expected = """
    Fan speed: 50%
    Nothing fits: the fan provides 14.67 Pa at 115.0 L/s. These paths lose more, even in
    the sizes that lose least and with their dampers open.

    Room    Section  Least path loss  Too much by
    Office  a               19.20 Pa      4.53 Pa
    Store   b               16.00 Pa      1.33 Pa

    Limiting section  Easiest size  Least loss  Held by
    trunk             250 round       11.50 Pa  the stock
    a                 250 round        7.70 Pa  the stock
    b                 250 round        4.50 Pa  the stock

    """
  with_files(() => {
    expect run_at_speeds("[[0, 120], [300, 40]]", "[40, 50, 30]")
      == CommandResult { exit_code: 1, stdout: expected }
  })
}

test "with no plan, the refusal is for the slowest speed that's strong enough" with scenarios {
  expected = """
    Fan speed: 60%
    Nothing fits: no sizes and settings give every room its air within 10%.
    In the closest attempt:

    Limiting section  Room    Size       Damper     Needs      Gets  Off by  Fault
    a                 Office  250 round  open    70.0 L/s  84.2 L/s  +20.3%  too much air

    """
  with_files(() => {
    expect run_at_speeds("[[0, 120], [300, 40]]", "[100, 60, 40]")
      == CommandResult { exit_code: 1, stdout: expected }
  })
}

test "it isn't said that nothing fits while a faster speed may have a plan" with scenarios {
  // At full speed the air would balance at 185 L/s, but doesn't get there from 200.
  text = network_with([
    new_fan(`[[180, 60], [200, 120], [250, 140], [400, 0]], "fan_speeds": [70, 90, 95]`),
  ])
  with_files(() => {
    write_file("network.json", text)
    ruled_out = run_command("network.json catalog.json")
    heading = "Nothing fits: no sizes and settings give every room its air within 10%."
    expect ruled_out.exit_code == 1 and ruled_out.stdout.starts_with("Fan speed: 90%\n{heading}\n")

    write_file(
      "network.json",
      text.replace("[70, 90, 95]", each("[70, 90, 100]", "[70, 90, 95, 100]")),
    )
    expect run_command("network.json catalog.json") == CommandResult {
      exit_code: 3,
      stdout: ruled_out.stdout.replace(
        heading,
        "No plan was found that gives every room its air within 10%, though one may exist.",
      ),
    }
  })
}

test "a speed that's over 100, or repeated, is a mistake in the file" with scenarios {
  with_files(() => {
    expect run_at_speeds("[[0, 120], [300, 40]]", "[80, 101]")
      == refused("network.json: line 1: fan_speeds[1]: must be 1 to 100")
    expect run_at_speeds("[[0, 120], [300, 40]]", "[70, 80, 70]")
      == refused("network.json: fan_speeds: 70 is listed more than once")
  })
}
