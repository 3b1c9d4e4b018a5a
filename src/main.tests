// These tests run the real main on a simulated machine.
import random
import server/scenarios { CommandResult, run_command, write_file }
import ./samples { catalog_text, network_text, network_with, new_fan }

fn with_files(scene: fn()) {
  files: List<(Str, Str)> = [("network.json", network_text), ("catalog.json", catalog_text)]
  scenarios.run(main, autostart: false, files: files.map(x => (x.0, x.1.bytes)), scene)
}

fn refused(message: Str) -> CommandResult {
  CommandResult { exit_code: 2, stderr: "ductsize: {message}\n" }
}

test "a file that's missing or has a mistake is named" with scenarios {
  with_files(() => {
    expect run_command("x catalog.json") == refused("x: no such file or folder")
    expect run_command("network.json network.json")
      == refused("network.json: line 1: fan: the name at column 2 isn't allowed here")
    expect run_command("network.json").exit_code == 2
    expect run_command("--help").stdout.contains("usage")
  })
}

test "a misspelled bend or an unprintable name is a mistake in the file" with scenarios {
  with_files(() => {
    write_file("network.json", network_text.replace("elbow", "elbo"))
    expect run_command("network.json catalog.json")
      == refused(`section "far": no size in the catalog has the bend "elbo"`)
    write_file("network.json", network_text.replace("Lab", `\u001b[2J`))
    expect run_command("network.json catalog.json") == refused(
      "network.json: line 5: sections[2].room: can't be blank, or have a control character"
    )
  })
}

test "when nothing fits, it says why and exits with 1" with scenarios {
  with_files(() => {
    write_file("network.json", network_text.replace(`"depth": 250`, `"depth": 200`))
    outcome = run_command("network.json catalog.json")
    expect outcome.exit_code == 1 and outcome.stderr == ""
    expect outcome.stdout.starts_with("Nothing fits: no stock size suits 1 section.")
  })
}

test "a plan is reported in full" with scenarios {
  with_files(() => {
    write_file("network.json", network_with([new_fan("[[0, 84], [400, 84]]")]))
    expected = """
      Every room gets its air, within 10%.

      Section  Size       Damper  Airflow  Speed  Limit  Depth   Loss
               mm                     L/s    m/s    m/s     mm     Pa
      main     400x250    -         210.0   2.10   4.00    250  21.00
      near     200 round  half      105.0   3.34   4.00    250  63.00
      far      200 round  open      105.0   3.34   4.00    250  63.00

      Room    Section  Needs   Gets  Off by  Path loss  Surplus
                         L/s    L/s                 Pa       Pa
      Office  near     100.0  105.0   +5.0%      40.00    44.00
      Lab     far      100.0  105.0   +5.0%      80.00     4.00

      Worst path: main > far
      With its dampers open, it loses 80.00 Pa of the 84.00 Pa that the fan provides at 200.0 L/s.
      With the dampers set, the fan runs at 210.0 L/s and 84.00 Pa.
      Duct surface: 24.00 m2

      """
    expect run_command("network.json catalog.json") == CommandResult { stdout: expected }
  })
}

test "a room that can't be balanced is named" with scenarios {
  with_files(() => {
    write_file("network.json", network_text.replace(`"length": 5`, `"length": 1`))
    expected = """
      Nothing fits: no sizes and settings give every room its air within 10%.
      In the closest attempt:

      Limiting section  Room    Size       Damper      Needs       Gets  Off by  Fault
      near              Office  200 round  half    100.0 L/s  127.1 L/s  +27.1%  too much air

      """
    expect run_command("network.json catalog.json")
      == CommandResult { exit_code: 1, stdout: expected }
  })
}

// A round size whose tables are straight lines, given by what they lose at 200 L/s.
fn straight_size(diameter: Int, friction: Int, damper: [Int]) -> Text {
  names = ["open", "half", "low"]
  settings = List.filled_by(damper.size, at => "\"{names[at]}\": [[0, 0], [200, {damper[at]}]]")
  "\{\"diameter\": {diameter}, \"friction\": [[0, 0], [200, {friction}]], "
    + "\"damper\": \{{settings.join(", ")}}}"
}

fn run_job(network_file: Str, sizes: [Text]) -> CommandResult {
  write_file("network.json", network_file)
  write_file("catalog.json", "\{\"sizes\": [{sizes.join(", ")}]}")
  run_command("network.json catalog.json")
}

test "two rooms that miss by a hair are shown, and not two that are far out" with scenarios {
  text = """
    \{"fan": [[0, 100], [200, 0]], "tolerance_percent": 5, "max_speed": 6, "depth": 300,
      "sections": [
        \{"name": "main", "from": "fan", "length": 10},
        \{"name": "a", "from": "main", "length": 15, "room": "Office", "airflow": 50},
        \{"name": "b", "from": "main", "length": 5, "room": "Store", "airflow": 30}
    ]}
    """
  sizes = [straight_size(160, 8, [110, 240, 270]), straight_size(200, 4, [30, 240, 320])]
  expected = """
    Nothing fits: no sizes and settings give every room its air within 5%.
    In the closest attempt:

    Limiting section  Room    Size       Damper     Needs      Gets  Off by  Fault
    a                 Office  200 round  open    50.0 L/s  52.9 L/s   +5.8%  too much air
    b                 Store   160 round  open    30.0 L/s  31.7 L/s   +5.8%  too much air

    """
  with_files(() => {
    expect run_job(text, sizes) == CommandResult { exit_code: 1, stdout: expected }
  })
}

test "a room that the closest attempt supplies isn't blamed" with scenarios {
  text = """
    \{"fan": [[0, 160], [200, 0]], "tolerance_percent": 5, "max_speed": 6, "depth": 300,
      "sections": [
        \{"name": "main", "from": "fan", "length": 10},
        \{"name": "a", "from": "main", "length": 2, "room": "Office", "airflow": 40},
        \{"name": "b", "from": "main", "length": 10, "room": "Store", "airflow": 50},
        \{"name": "c", "from": "main", "length": 2, "room": "Lab", "airflow": 40}
    ]}
    """
  sizes = [straight_size(160, 8, [100, 210, 310]), straight_size(200, 4, [60, 190, 380])]
  expected = """
    Nothing fits: no sizes and settings give every room its air within 5%.
    In the closest attempt:

    Limiting section  Room    Size       Damper     Needs      Gets  Off by  Fault
    a                 Office  160 round  open    40.0 L/s  42.8 L/s   +7.0%  too much air
    c                 Lab     160 round  open    40.0 L/s  42.8 L/s   +7.0%  too much air

    """
  with_files(() => {
    expect run_job(text, sizes) == CommandResult { exit_code: 1, stdout: expected }
  })
}

// One room, whose duct loses 0.5 Pa for each L/s.
fn run_one_room(
  fan: Str,
  tolerance: Str = "10",
  speed: Str = "6",
  airflow: Str = "100",
) -> CommandResult {
  text = """
    \{"fan": {fan}, "tolerance_percent": {tolerance}, "max_speed": {speed}, "depth": 300,
      "sections": [\{"name": "a", "from": "fan", "length": 10, "room": "Office", "airflow": {airflow}}]}
    """
  run_job(text, [straight_size(200, 4, [60])])
}

test "a plan ends with a warning if its fan gives less pressure at a lower airflow" with scenarios {
  plan = """
    Every room gets its air, within 10%.

    Section  Size       Damper  Airflow  Speed  Limit  Depth   Loss
             mm                     L/s    m/s    m/s     mm     Pa
    a        200 round  open      100.0   3.18   6.00    300  50.00

    Room    Section  Needs   Gets  Off by  Path loss  Surplus
                       L/s    L/s                 Pa       Pa
    Office  a        100.0  100.0    0.0%      50.00     0.00

    Worst path: a
    With its dampers open, it loses 50.00 Pa of the 50.00 Pa that the fan provides at 100.0 L/s.
    With the dampers set, the fan runs at 100.0 L/s and 50.00 Pa.
    Duct surface: 6.28 m2

    """
  with_files(() => {
    for (fan, row) in [
      ("[[0, 60], [40, 10], [80, 60], [120, 40], [160, 0]]", "10.00 Pa at 40.0 L/s"),
      ("[[0, 10], [80, 20], [120, 80], [200, 0]]", "10.00 Pa at 0.0 L/s"),
      ("[[0, 45], [20, 40], [40, 70], [60, 40], [100, 50]]", "40.00 Pa at 20.0 L/s"),
    ] {
      expect run_one_room(fan)
        == CommandResult { stdout: "{plan}Warning: the fan may stall. It gives only {row}.\n" }
    }

    for fan in [
      "[[0, 55], [40, 70], [100, 50], [160, 0]]",
      "[[0, 50], [40, 70], [100, 50], [160, 0]]",
      "[[0, 50], [200, 50]]",
      "[[100, 50], [120, 10], [200, 60]]",
    ] {
      expect run_one_room(fan) == CommandResult { stdout: plan }
    }
  })
}

test "the warning goes by where the fan settles, and not by the required airflow" with scenarios {
  with_files(() => {
    // These settle at 52 Pa and at 54.
    expect run_one_room("[[0, 53], [100, 56], [156, 0]]").stdout.ends_with("m2\n")
    expect run_one_room("[[0, 53], [100, 52], [104, 54], [200, 54]]").stdout
      .ends_with("It gives only 52.00 Pa at 100.0 L/s.\n")
  })
}

test "a near miss is shown with enough decimals to be one" with scenarios {
  too_much_air = """
    Nothing fits: no sizes and settings give every room its air within 10%.
    In the closest attempt:

    Limiting section  Room    Size       Damper      Needs       Gets   Off by  Fault
    a                 Office  200 round  open    100.0 L/s  110.0 L/s  +10.04%  too much air

    """
  too_fast = """
    Nothing fits: no stock size suits 1 section.

    a carries 69.2 L/s, at up to 2.20 m/s, in a depth of 300 mm.
      The largest size that's shallow enough, 200 round, would run at 2.203 m/s.
      No size is slow enough.

    """
  too_weak = """
    Nothing fits: the fan provides 50.00 Pa at 100.0 L/s. These paths lose more, even in
    the sizes that lose least and with their dampers open.

    Room    Section  Least path loss  Too much by
    Office  a               50.00 Pa     0.003 Pa

    Limiting section  Easiest size  Least loss  Held by
    a                 200 round       50.00 Pa  the stock

    """
  with_files(() => {
    expect run_one_room("[[0, 55.02], [200, 55.02]]")
      == CommandResult { exit_code: 1, stdout: too_much_air }
    expect run_one_room("[[0, 100], [200, 0]]", speed: "2.2", airflow: "69.2")
      == CommandResult { exit_code: 1, stdout: too_fast }
    expect run_one_room("[[0, 49.997], [200, 49.997]]")
      == CommandResult { exit_code: 1, stdout: too_weak }

    expect run_one_room("[[0, 100], [200, 0]]", speed: "3.183").stdout.contains("up to 3.183 m/s")

    // This room is within tolerance, so its figure stays short.
    expect run_one_room("[[0, 52.02], [200, 52.02]]", speed: "3.2").stdout
      .ends_with(" +4.0%  over its speed limit\n")
  })
}

test "a fan that would run past the end of its curve has its duct named" with scenarios {
  with_files(() => {
    write_file("network.json", network_with([new_fan("[[0, 86], [202, 86]]")]))
    expected = """
      Nothing fits: no sizes and settings give every room its air within 10%.
      In the closest attempt:

      Limiting section  Room  Size     Damper      Needs       Gets  Off by  Fault
      main              -     400x250  -       200.0 L/s  215.0 L/s   +7.5%  beyond the fan curve

      """
    expect run_command("network.json catalog.json")
      == CommandResult { exit_code: 1, stdout: expected }
  })
}

test "if the air never settles, the path that's furthest from balance is named" with scenarios {
  // These losses don't rise with the airflow, and the fan never weakens.
  flat = samples.friction_only(250, "[[0, 1], [400, 1]]")
  with_files(() => {
    write_file("catalog.json", flat)
    write_file("network.json", network_with([
      new_fan("[[0, 100], [400, 100]]"),
      (`speed": 4`, `speed": 5`),
    ]))
    expected = """
      Nothing fits: no sizes and settings give every room its air within 10%.
      The airflows don't settle with this fan and these tables.

      Furthest from balance: main > near
      In the closest attempt, it loses 15.00 Pa of the 100.00 Pa that the fan provides at 200.0 L/s.

      """
    expect run_command("network.json catalog.json")
      == CommandResult { exit_code: 1, stdout: expected }
  })
}

test "a network that's too large to settle the question exits with 3" with scenarios {
  // The main duct is cut into 25 pieces, of which all but the last have no length.
  pieces = List.filled_by(24, at => {
    from = if at == 0 { "fan" } else { "m{at - 1}" }
    "\{\"name\": \"m{at}\", \"from\": \"{from}\", \"length\": 0},"
  })

  text =
    network_text.replace(`"from": "fan"`, `"from": "m23"`).replace(`"length": 5`, `"length": 3`)
  with_files(() => {
    write_file("network.json", text.replace(`"sections": [`, `"sections": [` + pieces.join("")))
    expected = """
      No plan was found that gives every room its air within 10%, though one may exist.
      In the closest attempt:

      Limiting section  Room    Size       Damper      Needs       Gets  Off by  Fault
      near              Office  200 round  half    100.0 L/s  111.9 L/s  +11.9%  too much air

      """
    expect run_command("network.json catalog.json")
      == CommandResult { exit_code: 3, stdout: expected }
  })
}

// Any plan that's printed has passed the check, so this looks for crashes and endless loops.
fn expect_an_answer(network_file: Str, catalog_file: Str) {
  job = Job { network: network.read(network_file), stock: catalog.read(catalog_file) } catch _ {
    return
  }

  expect not answer(job).1.is_empty()
}

test "a damaged file is refused or answered" (is_network: Bool, position: u16, new_byte: u8?) {
  var damaged = copy (if is_network { network_text } else { catalog_text }).bytes
  index = Int(position) % damaged.size
  if new_byte is some(byte) { damaged[index] = byte } else { damaged.truncate(index) }
  text = damaged.utf8_lossy()
  if is_network {
    expect_an_answer(text, catalog_text)
  } else {
    expect_an_answer(network_text, text)
  }
}

const punctuation = ascii_set("[]\{},\n")

// Swaps about one in ten of the numbers in `text` for one at the edge of what's allowed.
fn with_extremes(text: Str, edit rng: random.Rng) -> Text {
  words = text.split(' ').map(word => {
    number = word.trim_chars(punctuation)
    if number.to_float() is none or not rng.chance(0.1) { return copy word }
    word.replace(number, ["0", "0.000001", "0.001", "1", "99.999999", "1000000"][rng.below(6)])
  })

  words.join(" ")
}

test "extreme numbers are refused or answered" (seed: u64) {
  var rng = random.new(seed)
  expect_an_answer(with_extremes(network_text, edit rng), with_extremes(catalog_text, edit rng))
}

test "extreme numbers are refused or answered at any speeds" (seed: u64) {
  var rng = random.new(seed)
  listed = "\"fan_speeds\": [100, {rng.between(2, 99)}, 1], \"sections\""
  expect_an_answer(
    with_extremes(network_text, edit rng).replace(`"sections"`, listed),
    with_extremes(catalog_text, edit rng),
  )
}

fn mixed_sizes() -> List<Text> {
  [
    straight_size(160, 10, [40, 110]),
    straight_size(200, 4, [24, 90]),
    straight_size(250, 2, [12, 70, 150]),
    straight_size(300, 3, [16, 80]).replace(`"diameter": 300`, `"width": 300, "height": 150`),
  ]
}

test "a fixed size that isn't in the catalog is a mistake" with scenarios {
  text = """
    \{"fan": [[0, 62], [200, 22]], "tolerance_percent": 10, "max_speed": 4, "depth": 300,
      "sections": [
        \{"name": "trunk", "from": "fan", "length": 10},
        \{"name": "branch7", "from": "trunk", "length": 5, "room": "Office", "airflow": 100, "size": "225 round"}
    ]}
    """
  with_files(() => {
    expect run_job(text, mixed_sizes())
      == refused(`section "branch7": the size "225 round" isn't in the catalog`)
  })
}

test "a plan keeps a size, a setting and a shape" with scenarios {
  text = """
    \{"fan": [[0, 62], [170, 22]], "tolerance_percent": 10, "max_speed": 4, "depth": 300, "shape": "rectangular",
      "sections": [
        \{"name": "trunk", "from": "fan", "length": 10},
        \{"name": "a", "from": "trunk", "length": 5, "room": "Office", "airflow": 40, "size": "250 round", "setting": "low"},
        \{"name": "b", "from": "trunk", "length": 4, "room": "Store", "airflow": 45, "shape": "any"}
    ]}
    """
  expected = """
    Every room gets its air, within 10%.

    Section  Size       Damper  Airflow  Speed  Limit  Depth   Loss
             mm                     L/s    m/s    m/s     mm     Pa
    trunk    300x150    -          80.3   1.78   4.00    300  12.04
    a        250 round  low        38.8   0.79   4.00    300  31.07
    b        160 round  half       41.4   2.06   4.00    300  31.07

    Room    Section  Needs  Gets  Off by  Path loss  Surplus
                       L/s   L/s                 Pa       Pa
    Office  a         40.0  38.8   -2.9%      17.15    24.85
    Store   b         45.0  41.4   -7.9%      30.75    11.25

    Worst path: trunk > b
    With its dampers open, it loses 30.75 Pa of the 42.00 Pa that the fan provides at 85.0 L/s.
    With the dampers set, the fan runs at 80.3 L/s and 43.11 Pa.
    Duct surface: 14.94 m2

    """
  with_files(() => {
    expect run_job(text, mixed_sizes()) == CommandResult { stdout: expected }
  })
}

test "a section with no usable size says what it has to be" with scenarios {
  text = """
    \{"fan": [[0, 62], [300, 22]], "tolerance_percent": 10, "max_speed": 4, "depth": 300,
      "sections": [
        \{"name": "trunk", "from": "fan", "length": 10, "depth": 180, "shape": "round"},
        \{"name": "a", "from": "trunk", "length": 5, "room": "Office", "airflow": 100, "size": "160 round"},
        \{"name": "b", "from": "trunk", "length": 4, "room": "Store", "airflow": 50, "depth": 180, "setting": "low"}
    ]}
    """
  expected = """
    Nothing fits: no stock size suits 3 sections.

    trunk carries 150.0 L/s, at up to 4.00 m/s, in a depth of 180 mm.
      It has to be round.
      The largest size that's shallow enough, 160 round, would run at 7.46 m/s.
      The shallowest size that's slow enough, 250 round, needs 250 mm.

    a carries 100.0 L/s, at up to 4.00 m/s, in a depth of 300 mm.
      It has to be 160 round.
      The largest size that's shallow enough, 160 round, would run at 4.97 m/s.
      No size is slow enough.

    b carries 50.0 L/s, at up to 4.00 m/s, in a depth of 180 mm.
      160 round is within both, but it has no setting "low".
      300x150 is within both, but it has no setting "low".

    """
  with_files(() => {
    expect run_job(text, mixed_sizes()) == CommandResult { exit_code: 1, stdout: expected }
  })
}

test "a setting that the section couldn't have is a mistake" with scenarios {
  with_files(() => {
    for (fields, mistake) in [
      (`"setting": "open", "damper": false`, "it has a setting, but no damper"),
      (`"setting": "shut"`, `no size in the catalog has the setting "shut"`),
      (`"setting": "low", "size": "200 round"`, `the size "200 round" has no setting "low"`),
    ] {
      outcome = run_job(network_text.replace(`"bends": ["elbow"]`, fields), mixed_sizes())
      expect outcome.exit_code == 2 and outcome.stdout == ""
      expect outcome.stderr.ends_with("section \"far\": {mistake}\n")
    }
  })
}

test "fixing all of a plan's sizes and settings gives the same report" {
  set_time_limit(120s)
  var sized = 0
  for seed in 0..150 {
    job = samples.demanding_job(seed)
    :sized(plan) = design.design(job) else continue
    expect answer(samples.fixed_as(job, plan.picks)) == answer(job)
    sized += 1
  }

  expect sized >= 20
}

test "no duct is larger than the one that feeds it, if the joints reduce" with scenarios {
  text = """
    \{"fan": [[0, 60], [230, 20]], "tolerance_percent": 10, "max_speed": 4, "depth": 300, "joint": "reducing",
      "sections": [
        \{"name": "trunk", "from": "fan", "length": 10},
        \{"name": "a", "from": "trunk", "length": 5, "room": "Office", "airflow": 70},
        \{"name": "b", "from": "trunk", "length": 4, "room": "Store", "airflow": 45}
    ]}
    """
  expected = """
    Every room gets its air, within 10%.

    Section  Size       Damper  Airflow  Speed  Limit  Depth   Loss
             mm                     L/s    m/s    m/s     mm     Pa
    trunk    250 round  -         106.2   2.16   4.00    300  10.62
    a        300x150    half       65.0   1.45   4.00    300  30.90
    b        160 round  half       41.2   2.05   4.00    300  30.90

    Room    Section  Needs  Gets  Off by  Path loss  Surplus
                       L/s   L/s                 Pa       Pa
    Office  a         70.0  65.0   -7.1%      22.35    17.65
    Store   b         45.0  41.2   -8.5%      29.50    10.50

    Worst path: trunk > b
    With its dampers open, it loses 29.50 Pa of the 40.00 Pa that the fan provides at 115.0 L/s.
    With the dampers set, the fan runs at 106.2 L/s and 41.52 Pa.
    Duct surface: 14.36 m2

    """
  with_files(() => {
    expect run_job(text, mixed_sizes()) == CommandResult { stdout: expected }
  })
}

test "a corridor keeps one size" with scenarios {
  text = """
    \{"fan": [[0, 64], [264, 24]], "tolerance_percent": 10, "max_speed": 4, "depth": 300, "joint": "same",
      "sections": [
        \{"name": "hall1", "from": "fan", "length": 6, "depth": 200},
        \{"name": "a", "from": "hall1", "length": 5, "room": "Office", "airflow": 80, "joint": "any"},
        \{"name": "hall2", "from": "hall1", "length": 6},
        \{"name": "b", "from": "hall2", "length": 4, "room": "Store", "airflow": 52, "joint": "reducing"}
    ]}
    """
  expected = """
    Every room gets its air, within 10%.

    Section  Size       Damper  Airflow  Speed  Limit  Depth   Loss
             mm                     L/s    m/s    m/s     mm     Pa
    hall1    300x150    -         132.1   2.93   4.00    200  11.88
    a        250 round  half       80.3   1.64   4.00    300  32.11
    hall2    300x150    -          51.8   1.15   4.00    300   4.66
    b        200 round  half       51.8   1.65   4.00    300  27.45

    Room    Section  Needs  Gets  Off by  Path loss  Surplus
                       L/s   L/s                 Pa       Pa
    Office  a         80.0  80.3   +0.3%      20.68    23.32
    Store   b         52.0  51.8   -0.4%      26.96    17.04

    Worst path: hall1 > hall2 > b
    With its dampers open, it loses 26.96 Pa of the 44.00 Pa that the fan provides at 132.0 L/s.
    With the dampers set, the fan runs at 132.1 L/s and 43.99 Pa.
    Duct surface: 17.24 m2

    """
  with_files(() => {
    expect run_job(text, mixed_sizes()) == CommandResult { stdout: expected }
  })
}

test "the closest attempt keeps what's asked for" with scenarios {
  text = """
    \{"fan": [[0, 68], [310, 28]], "tolerance_percent": 5, "max_speed": 4, "depth": 300,
      "sections": [
        \{"name": "trunk", "from": "fan", "length": 10, "size": "250 round"},
        \{"name": "a", "from": "trunk", "length": 5, "room": "Office", "airflow": 100, "setting": "half"},
        \{"name": "b", "from": "trunk", "length": 4, "room": "Store", "airflow": 55, "joint": "same"}
    ]}
    """
  expected = """
    Nothing fits: no sizes and settings give every room its air within 5%.
    In the closest attempt:

    Limiting section  Room    Size       Damper      Needs      Gets  Off by  Fault
    a                 Office  250 round  half    100.0 L/s  91.3 L/s   -8.7%  too little air
    b                 Store   250 round  low      55.0 L/s  46.2 L/s  -16.0%  too little air

    """
  with_files(() => {
    expect run_job(text, mixed_sizes()) == CommandResult { exit_code: 1, stdout: expected }
  })
}

test "joints that can't be kept are named, with the sizes on each side" with scenarios {
  text = """
    \{"fan": [[0, 62], [300, 22]], "tolerance_percent": 10, "max_speed": 4, "depth": 300, "joint": "reducing",
      "sections": [
        \{"name": "hall1", "from": "fan", "length": 6, "depth": 200, "max_speed": 6},
        \{"name": "a", "from": "hall1", "length": 5, "room": "Office", "airflow": 40, "shape": "round", "depth": 200},
        \{"name": "c", "from": "hall1", "length": 5, "room": "Lobby", "airflow": 30, "joint": "any"},
        \{"name": "hall2", "from": "hall1", "length": 6, "joint": "same"},
        \{"name": "b", "from": "hall2", "length": 4, "room": "Store", "airflow": 80, "size": "250 round"}
    ]}
    """
  expected = """
    Nothing fits: no sizes keep the joints after 1 section.

    hall1 could be 200 round, 300x150.
      a has to be no larger, and could be 160 round, 200 round.
      hall2 has to be the same size, and could be 250 round.

    """
  with_files(() => {
    expect run_job(text, mixed_sizes()) == CommandResult { exit_code: 1, stdout: expected }
  })
}

test "the easiest sizes keep the joints" with scenarios {
  text = """
    \{"fan": [[0, 41], [280, 1]], "tolerance_percent": 10, "max_speed": 4, "depth": 300,
      "sections": [
        \{"name": "hall1", "from": "fan", "length": 10, "depth": 200, "max_speed": 6},
        \{"name": "a", "from": "hall1", "length": 2, "room": "Office", "airflow": 60},
        \{"name": "hall2", "from": "hall1", "length": 20, "joint": "same"},
        \{"name": "b", "from": "hall2", "length": 4, "room": "Store", "airflow": 80, "size": "200 round"}
    ]}
    """
  expected = """
    Nothing fits: the fan provides 21.00 Pa at 140.0 L/s. These paths lose more, even in
    the sizes that lose least and with their dampers open.

    Room    Section  Least path loss  Too much by
    Store   b               61.00 Pa     40.00 Pa
    Office  a               25.80 Pa      4.80 Pa

    Limiting section  Easiest size  Least loss  Held by
    hall2             300x150         24.00 Pa  a joint
    hall1             300x150         21.00 Pa  its depth of 200 mm
    b                 200 round       16.00 Pa  what's fixed
    a                 250 round        4.80 Pa  the stock

    """
  with_files(() => {
    expect run_job(text, mixed_sizes()) == CommandResult { exit_code: 1, stdout: expected }
  })
}

// A trunk and two rooms, which need 115 L/s in all.
fn run_at_speeds(fan: Str, listed: Str, tolerance: Int = 10) -> CommandResult {
  text = """
    \{"fan": {fan}, "fan_speeds": {listed}, "tolerance_percent": {tolerance}, "max_speed": 4, "depth": 300,
      "sections": [
        \{"name": "trunk", "from": "fan", "length": 10},
        \{"name": "a", "from": "trunk", "length": 5, "room": "Office", "airflow": 70},
        \{"name": "b", "from": "trunk", "length": 4, "room": "Store", "airflow": 45}
    ]}
    """
  run_job(text, mixed_sizes())
}

test "a plan names its fan speed, and its figures are for that speed" with scenarios {
  expected = """
    Fan speed: 50%
    Every room gets its air, within 10%.

    Section  Size       Damper  Airflow  Speed  Limit  Depth   Loss
             mm                     L/s    m/s    m/s     mm     Pa
    trunk    250 round  -         117.4   2.39   4.00    300  11.74
    a        250 round  half       76.6   1.56   4.00    300  30.64
    b        160 round  half       40.9   2.03   4.00    300  30.64

    Room    Section  Needs  Gets  Off by  Path loss  Surplus
                       L/s   L/s                 Pa       Pa
    Office  a         70.0  76.6   +9.4%      19.20    23.55
    Store   b         45.0  40.9   -9.2%      29.50    13.25

    Worst path: trunk > b
    With its dampers open, it loses 29.50 Pa of the 42.75 Pa that the fan provides at 115.0 L/s.
    With the dampers set, the fan runs at 117.4 L/s and 42.38 Pa.
    Duct surface: 13.79 m2

    """
  with_files(() => {
    expect run_at_speeds("[[0, 240], [400, 120]]", "[100, 50]")
      == CommandResult { stdout: expected }
  })
}

test "a speed that's too weak is passed over, wherever it's listed" with scenarios {
  expected = """
    Fan speed: 70%
    Every room gets its air, within 10%.

    Section  Size       Damper  Airflow  Speed  Limit  Depth   Loss
             mm                     L/s    m/s    m/s     mm     Pa
    trunk    250 round  -         114.3   2.33   4.00    300  11.43
    a        250 round  half       65.1   1.33   4.00    300  26.05
    b        200 round  half       49.1   1.56   4.00    300  26.05

    Room    Section  Needs  Gets  Off by  Path loss  Surplus
                       L/s   L/s                 Pa       Pa
    Office  a         70.0  65.1   -7.0%      19.20    18.13
    Store   b         45.0  49.1   +9.2%      20.50    16.83

    Worst path: trunk > b
    With its dampers open, it loses 20.50 Pa of the 37.33 Pa that the fan provides at 115.0 L/s.
    With the dampers set, the fan runs at 114.3 L/s and 37.47 Pa.
    Duct surface: 14.29 m2

    """
  with_files(() => {
    expect run_at_speeds("[[0, 120], [300, 40]]", "[80, 50, 100, 70]")
      == CommandResult { stdout: expected }
  })
}

test "a speed that's strong enough but can't be balanced is passed over" with scenarios {
  expected = """
    Fan speed: 80%
    Every room gets its air, within 3%.

    Section  Size       Damper  Airflow  Speed  Limit  Depth   Loss
             mm                     L/s    m/s    m/s     mm     Pa
    trunk    300x150    -         117.4   2.61   4.00    300  17.61
    a        300x150    half       71.9   1.60   4.00    300  34.14
    b        160 round  half       45.5   2.26   4.00    300  34.14

    Room    Section  Needs  Gets  Off by  Path loss  Surplus
                       L/s   L/s                 Pa       Pa
    Office  a         70.0  71.9   +2.7%      28.10    24.17
    Store   b         45.0  45.5   +1.2%      35.25    17.02

    Worst path: trunk > b
    With its dampers open, it loses 35.25 Pa of the 52.27 Pa that the fan provides at 115.0 L/s.
    With the dampers set, the fan runs at 117.4 L/s and 51.75 Pa.
    Duct surface: 15.51 m2

    """
  with_files(() => {
    expect run_at_speeds("[[0, 120], [300, 40]]", "[70, 80, 60]", tolerance: 3)
      == CommandResult { stdout: expected }
  })
}

test "the stall warning goes by the curve at the plan's speed" with scenarios {
  expected = """
    Fan speed: 60%
    Every room gets its air, within 10%.

    Section  Size       Damper  Airflow  Speed  Limit  Depth   Loss
             mm                     L/s    m/s    m/s     mm     Pa
    trunk    250 round  -         118.7   2.42   4.00    300  11.87
    a        200 round  open       76.6   2.44   4.00    300  16.84
    b        160 round  open       42.1   2.09   4.00    300  16.84

    Room    Section  Needs  Gets  Off by  Path loss  Surplus
                       L/s   L/s                 Pa       Pa
    Office  a         70.0  76.6   +9.4%      26.90     2.67
    Store   b         45.0  42.1   -6.4%      29.50     0.07

    Worst path: trunk > b
    With its dampers open, it loses 29.50 Pa of the 29.57 Pa that the fan provides at 115.0 L/s.
    With the dampers set, the fan runs at 118.7 L/s and 28.71 Pa.
    Duct surface: 13.01 m2
    Warning: the fan may stall. It gives only 25.20 Pa at 36.0 L/s.

    """
  with_files(() => {
    expect run_at_speeds("[[0, 100], [60, 70], [120, 110], [300, 40]]", "[60]")
      == CommandResult { stdout: expected }
  })
}

test "if no speed is strong enough, the refusal is for the fastest" with scenarios {
  expected = """
    Fan speed: 50%
    Nothing fits: the fan provides 14.67 Pa at 115.0 L/s. These paths lose more, even in
    the sizes that lose least and with their dampers open.

    Room    Section  Least path loss  Too much by
    Office  a               19.20 Pa      4.53 Pa
    Store   b               16.00 Pa      1.33 Pa

    Limiting section  Easiest size  Least loss  Held by
    trunk             250 round       11.50 Pa  the stock
    a                 250 round        7.70 Pa  the stock
    b                 250 round        4.50 Pa  the stock

    """
  with_files(() => {
    expect run_at_speeds("[[0, 120], [300, 40]]", "[40, 50, 30]")
      == CommandResult { exit_code: 1, stdout: expected }
  })
}

test "with no plan, the refusal is for the slowest speed that's strong enough" with scenarios {
  expected = """
    Fan speed: 60%
    Nothing fits: no sizes and settings give every room its air within 10%.
    In the closest attempt:

    Limiting section  Room    Size       Damper     Needs      Gets  Off by  Fault
    a                 Office  250 round  open    70.0 L/s  84.2 L/s  +20.3%  too much air

    """
  with_files(() => {
    expect run_at_speeds("[[0, 120], [300, 40]]", "[100, 60, 40]")
      == CommandResult { exit_code: 1, stdout: expected }
  })
}

test "a speed that's over 100, or repeated, is a mistake in the file" with scenarios {
  with_files(() => {
    expect run_at_speeds("[[0, 120], [300, 40]]", "[80, 101]")
      == refused("network.json: line 1: fan_speeds[1]: must be 1 to 100")
    expect run_at_speeds("[[0, 120], [300, 40]]", "[70, 80, 70]")
      == refused("network.json: fan_speeds: 70 is listed more than once")
  })
}

test "full speed alone only adds a line" with scenarios {
  with_files(() => {
    plain = run_command("network.json catalog.json")
    write_file(
      "network.json",
      network_text.replace(`"sections"`, `"fan_speeds": [100], "sections"`),
    )
    expect run_command("network.json catalog.json")
      == CommandResult { stdout: "Fan speed: 100%\n{plain.stdout}" }
  })
}

test "it isn't said that nothing fits while a faster speed may have a plan" with scenarios {
  // At full speed the air would balance at 185 L/s, but doesn't get there from 200.
  text = network_with([
    new_fan(`[[180, 60], [200, 120], [250, 140], [400, 0]], "fan_speeds": [70, 90, 95]`),
  ])
  with_files(() => {
    write_file("network.json", text)
    ruled_out = run_command("network.json catalog.json")
    heading = "Nothing fits: no sizes and settings give every room its air within 10%."
    expect ruled_out.exit_code == 1 and ruled_out.stdout.starts_with("Fan speed: 90%\n{heading}\n")

    write_file(
      "network.json",
      text.replace("[70, 90, 95]", each("[70, 90, 100]", "[70, 90, 95, 100]")),
    )
    expect run_command("network.json catalog.json") == CommandResult {
      exit_code: 3,
      stdout: ruled_out.stdout.replace(
        heading,
        "No plan was found that gives every room its air within 10%, though one may exist.",
      ),
    }
  })
}

test "fixing all of a plan's sizes and settings gives the same report, at the same speed" {
  set_time_limit(120s)
  var sized = 0
  for seed in 0..100 {
    job = samples.with_speeds(samples.demanding_job(seed), [100, 90, 88, 70, 68])
    (_, :sized(plan)) = speeds.choose(job) else continue
    fixed = samples.with_speeds(samples.fixed_as(job, plan.picks), job.network.fan_speeds)
    expect answer(fixed) == answer(job)
    sized += 1
  }

  expect sized >= 20
}

// A trunk, an office and a lab. `fields` has the fan, and `lengths` has one for each section.
fn run_office_and_lab(
  fields: Str,
  lengths: [Int] = [3, 8, 17],
  office_airflow: Int = 45,
  tolerance: Int = 10,
) -> CommandResult {
  text = """
    \{{fields}, "tolerance_percent": {tolerance}, "max_speed": 4, "depth": 300,
      "sections": [
        \{"name": "trunk", "from": "fan", "length": {lengths[0]}},
        \{"name": "a", "from": "trunk", "length": {lengths[1]}, "room": "Office", "airflow": {office_airflow}},
        \{"name": "b", "from": "trunk", "length": {lengths[2]}, "room": "Lab", "airflow": 80}
    ]}
    """
  sizes = [
    `{"diameter": 160, "friction": [[0, 0], [300, 6]], "damper": {"open": [[0, 0], [300, 9]], `
      + `"half": [[0, 0], [300, 90]], "low": [[0, 0], [300, 225]]}}`,
    `{"diameter": 200, "friction": [[0, 0], [300, 3]], "damper": {"open": [[0, 0], [300, 6]], `
      + `"half": [[0, 0], [300, 60]], "low": [[0, 0], [300, 150]]}}`,
    `{"diameter": 250, "friction": [[0, 0], [300, 1.2]], "damper": {"open": [[0, 0], [300, 3.6]], `
      + `"half": [[0, 0], [300, 36]], "low": [[0, 0], [300, 90]]}}`,
  ]
  run_job(text, sizes)
}

test "a constant-airflow fan gets the least metal, and runs at what its paths lose" with scenarios {
  expected = """
    Every room gets its air, within 10%.

    Section  Size       Damper  Airflow  Speed  Limit  Depth   Loss
             mm                     L/s    m/s    m/s     mm     Pa
    trunk    200 round  -         125.0   3.98   4.00    300   3.75
    a        200 round  low        48.7   1.55   4.00    300  28.24
    b        160 round  open       76.3   3.80   4.00    300  28.24

    Room    Section  Needs  Gets  Off by  Path loss  Surplus
                       L/s   L/s                 Pa       Pa
    Office  a         45.0  48.7   +8.2%       8.25   491.75
    Lab     b         80.0  76.3   -4.6%      33.35   466.65

    Worst path: trunk > b
    With its dampers open, it loses 33.35 Pa of the 500.00 Pa that the fan provides at 125.0 L/s.
    With the dampers set, the fan runs at 125.0 L/s and 31.99 Pa.
    Duct surface: 15.46 m2

    """
  with_files(() => {
    for end in ["125.000001", "125.01"] {
      expect run_office_and_lab("\"fan\": [[0, 500], [125, 500], [{end}, 0]]")
        == CommandResult { stdout: expected }
    }
  })
}

test "a refusal for a constant-airflow fan shows the closest attempt" with scenarios {
  expected = """
    Nothing fits: no sizes and settings give every room its air within 1%.
    In the closest attempt:

    Limiting section  Room    Size       Damper     Needs      Gets  Off by  Fault
    a                 Office  160 round  half    55.0 L/s  55.8 L/s   +1.4%  too much air

    """
  fan = `"fan": [[0, 500], [135, 500], [135.000001, 0]]`
  with_files(() => {
    expect run_office_and_lab(fan, [8, 10, 13], office_airflow: 55, tolerance: 1)
      == CommandResult { exit_code: 1, stdout: expected }
  })
}

test "a constant-airflow fan gets its plan at a slower speed" with scenarios {
  expected = """
    Fan speed: 80%
    Every room gets its air, within 10%.

    Section  Size       Damper  Airflow  Speed  Limit  Depth   Loss
             mm                     L/s    m/s    m/s     mm     Pa
    trunk    200 round  -         125.0   3.98   4.00    300   3.75
    a        200 round  low        48.7   1.55   4.00    300  28.24
    b        160 round  open       76.3   3.80   4.00    300  28.24

    Room    Section  Needs  Gets  Off by  Path loss  Surplus
                       L/s   L/s                 Pa       Pa
    Office  a         45.0  48.7   +8.2%       8.25   503.75
    Lab     b         80.0  76.3   -4.6%      33.35   478.65

    Worst path: trunk > b
    With its dampers open, it loses 33.35 Pa of the 512.00 Pa that the fan provides at 125.0 L/s.
    With the dampers set, the fan runs at 125.0 L/s and 31.99 Pa.
    Duct surface: 15.46 m2

    """
  fan = `"fan": [[0, 800], [156.25, 800], [156.251, 0]], "fan_speeds": [100, 80, 60]`
  with_files(() => {
    expect run_office_and_lab(fan) == CommandResult { stdout: expected }
  })
}

// The fan gives more than the duct loses at every airflow under 105 L/s, but only just.
fn run_rising_fan(tolerance: Int) -> CommandResult {
  text = """
    \{"fan": [[0, 60], [80, 80.25], [120, 119.85], [200, 0]], "tolerance_percent": {tolerance},
      "max_speed": 5, "depth": 300,
      "sections": [\{"name": "a", "from": "fan", "length": 1, "room": "A", "airflow": 100}]}
    """
  run_job(text, [straight_size(200, 200, [0])])
}

test "the air settles on a fan curve that's rising almost as fast as the losses" with scenarios {
  plan = """
    Every room gets its air, within 10%.

    Section  Size       Damper  Airflow  Speed  Limit  Depth    Loss
             mm                     L/s    m/s    m/s     mm      Pa
    a        200 round  open      105.0   3.34   5.00    300  105.00

    Room  Section  Needs   Gets  Off by  Path loss  Surplus
                     L/s    L/s                 Pa       Pa
    A     a        100.0  105.0   +5.0%     100.00     0.05

    Worst path: a
    With its dampers open, it loses 100.00 Pa of the 100.05 Pa that the fan provides at 100.0 L/s.
    With the dampers set, the fan runs at 105.0 L/s and 105.00 Pa.
    Duct surface: 0.63 m2
    Warning: the fan may stall. It gives only 60.00 Pa at 0.0 L/s.

    """
  refusal = """
    Nothing fits: no sizes and settings give every room its air within 3%.
    In the closest attempt:

    Limiting section  Room  Size       Damper      Needs       Gets  Off by  Fault
    a                 A     200 round  open    100.0 L/s  105.0 L/s   +5.0%  too much air

    """
  with_files(() => {
    expect run_rising_fan(10) == CommandResult { stdout: plan }
    expect run_rising_fan(3) == CommandResult { exit_code: 1, stdout: refusal }
  })
}

test "on a drop, the stall warning and the end of the curve go by the pressure" with scenarios {
  // The duct loses 50 Pa.
  with_files(() => {
    for top in ["60", "500"] {
      drop = "[50, {top}], [100, {top}], [100.000001"
      expect run_one_room("[[0, 50.01], {drop}, 0]]").stdout.ends_with("m2\n")
      expect run_one_room("[[0, 49.99], {drop}, 0]]").stdout.ends_with("49.99 Pa at 0.0 L/s.\n")
      expect run_one_room("[[0, 500], {drop}, 50.1]]").stdout.ends_with("beyond the fan curve\n")
    }
  })
}
