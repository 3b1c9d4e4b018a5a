// Fan curves that dip, rise or drop, and the stall warning.
import server/scenarios { CommandResult }
import ./command { network_of, room, run_job, run_one_room, straight_size, trunk, with_files }

test "a plan ends with a warning if its fan gives less pressure at a lower airflow" with scenarios {
  plan = """
    Every room gets its air, within 10%.

    Section  Size       Damper  Airflow  Speed  Limit  Depth   Loss
             mm                     L/s    m/s    m/s     mm     Pa
    a        200 round  open      100.0   3.18   6.00    300  50.00

    Room    Section  Needs   Gets  Off by  Path loss  Surplus
                       L/s    L/s                 Pa       Pa
    Office  a        100.0  100.0    0.0%      50.00     0.00

    Worst path: a
    With its dampers open, it loses 50.00 Pa of the 50.00 Pa that the fan provides at 100.0 L/s.
    With the dampers set, the fan runs at 100.0 L/s and 50.00 Pa.
    Duct surface: 6.28 m2

    """
  with_files(() => {
    for (fan, row) in [
      ("[[0, 60], [40, 10], [80, 60], [120, 40], [160, 0]]", "10.00 Pa at 40.0 L/s"),
      ("[[0, 10], [80, 20], [120, 80], [200, 0]]", "10.00 Pa at 0.0 L/s"),
      ("[[0, 45], [20, 40], [40, 70], [60, 40], [100, 50]]", "40.00 Pa at 20.0 L/s"),
    ] {
      expect run_one_room(fan)
        == CommandResult { stdout: "{plan}Warning: the fan may stall. It gives only {row}.\n" }
    }

    for fan in [
      "[[0, 55], [40, 70], [100, 50], [160, 0]]",
      "[[0, 50], [40, 70], [100, 50], [160, 0]]",
      "[[0, 50], [200, 50]]",
      "[[100, 50], [120, 10], [200, 60]]",
    ] {
      expect run_one_room(fan) == CommandResult { stdout: plan }
    }
  })
}

test "the warning goes by where the fan settles, and not by the required airflow" with scenarios {
  with_files(() => {
    // These settle at 52 Pa and at 54.
    expect run_one_room("[[0, 53], [100, 56], [156, 0]]").stdout.ends_with("m2\n")
    expect run_one_room("[[0, 53], [100, 52], [104, 54], [200, 54]]").stdout
      .ends_with("It gives only 52.00 Pa at 100.0 L/s.\n")
  })
}

test "the air settles on a fan curve that's rising almost as fast as the losses" with scenarios {
  plan = """
    Every room gets its air, within 10%.

    Section  Size       Damper  Airflow  Speed  Limit  Depth    Loss
             mm                     L/s    m/s    m/s     mm      Pa
    a        200 round  open      105.0   3.34   5.00    300  105.00

    Room  Section  Needs   Gets  Off by  Path loss  Surplus
                     L/s    L/s                 Pa       Pa
    A     a        100.0  105.0   +5.0%     100.00     0.05

    Worst path: a
    With its dampers open, it loses 100.00 Pa of the 100.05 Pa that the fan provides at 100.0 L/s.
    With the dampers set, the fan runs at 105.0 L/s and 105.00 Pa.
    Duct surface: 0.63 m2
    Warning: the fan may stall. It gives only 60.00 Pa at 0.0 L/s.

    """
  refusal = """
    Nothing fits: no sizes and settings give every room its air within 3%.
    In the closest attempt:

    Limiting section  Room  Size       Damper      Needs       Gets  Off by  Fault
    a                 A     200 round  open    100.0 L/s  105.0 L/s   +5.0%  too much air

    """

  // The fan gives more than the duct loses at every airflow under 105 L/s, but only just.
  fan = "[[0, 60], [80, 80.25], [120, 119.85], [200, 0]]"
  (sections, sizes) = ([room("a", "fan", 1, "A", 100)], [straight_size(200, 200, [0])])
  with_files(() => {
    expect run_job(network_of(fan, sections, tolerance: 10, max_speed: 5), sizes)
      == CommandResult { stdout: plan }
    expect run_job(network_of(fan, sections, tolerance: 3, max_speed: 5), sizes)
      == CommandResult { exit_code: 1, stdout: refusal }
  })
}

// `lengths` has one for each section.
fn office_and_lab(lengths: [Int] = [3, 8, 17], office_airflow: F64 = 45.0) -> List<Text> {
  [
    trunk("trunk", "fan", lengths[0]),
    room("a", "trunk", lengths[1], "Office", office_airflow),
    room("b", "trunk", lengths[2], "Lab", 80),
  ]
}

fn round_sizes() -> List<Text> {
  [
    straight_size(160, 6, [9, 90, 225], reach: 300),
    straight_size(200, 3, [6, 60, 150], reach: 300),
    straight_size(250, 1.2, [3.6, 36, 90], reach: 300),
  ]
}

test "a constant-airflow fan gets the least metal, and runs at what its paths lose" with scenarios {
  expected = """
    Every room gets its air, within 10%.

    Section  Size       Damper  Airflow  Speed  Limit  Depth   Loss
             mm                     L/s    m/s    m/s     mm     Pa
    trunk    200 round  -         125.0   3.98   4.00    300   3.75
    a        200 round  low        48.7   1.55   4.00    300  28.24
    b        160 round  open       76.3   3.80   4.00    300  28.24

    Room    Section  Needs  Gets  Off by  Path loss  Surplus
                       L/s   L/s                 Pa       Pa
    Office  a         45.0  48.7   +8.2%       8.25   491.75
    Lab     b         80.0  76.3   -4.6%      33.35   466.65

    Worst path: trunk > b
    With its dampers open, it loses 33.35 Pa of the 500.00 Pa that the fan provides at 125.0 L/s.
    With the dampers set, the fan runs at 125.0 L/s and 31.99 Pa.
    Duct surface: 15.46 m2

    """
  with_files(() => {
    for end in ["125.000001", "125.01"] {
      text = network_of("[[0, 500], [125, 500], [{end}, 0]]", office_and_lab())
      expect run_job(text, round_sizes()) == CommandResult { stdout: expected }
    }
  })
}

test "a refusal for a constant-airflow fan shows the closest attempt" with scenarios {
  expected = """
    Nothing fits: no sizes and settings give every room its air within 1%.
    In the closest attempt:

    Limiting section  Room    Size       Damper     Needs      Gets  Off by  Fault
    a                 Office  160 round  half    55.0 L/s  55.8 L/s   +1.4%  too much air

    """
  sections = office_and_lab([8, 10, 13], office_airflow: 55)
  text = network_of("[[0, 500], [135, 500], [135.000001, 0]]", sections, tolerance: 1)
  with_files(() => {
    expect run_job(text, round_sizes()) == CommandResult { exit_code: 1, stdout: expected }
  })
}

test "a constant-airflow fan gets its plan at a slower speed" with scenarios {
  expected = """
    Fan speed: 80%
    Every room gets its air, within 10%.

    Section  Size       Damper  Airflow  Speed  Limit  Depth   Loss
             mm                     L/s    m/s    m/s     mm     Pa
    trunk    200 round  -         125.0   3.98   4.00    300   3.75
    a        200 round  low        48.7   1.55   4.00    300  28.24
    b        160 round  open       76.3   3.80   4.00    300  28.24

    Room    Section  Needs  Gets  Off by  Path loss  Surplus
                       L/s   L/s                 Pa       Pa
    Office  a         45.0  48.7   +8.2%       8.25   503.75
    Lab     b         80.0  76.3   -4.6%      33.35   478.65

    Worst path: trunk > b
    With its dampers open, it loses 33.35 Pa of the 512.00 Pa that the fan provides at 125.0 L/s.
    With the dampers set, the fan runs at 125.0 L/s and 31.99 Pa.
    Duct surface: 15.46 m2

    """
  fan = "[[0, 800], [156.25, 800], [156.251, 0]]"
  text = network_of(fan, office_and_lab(), fields: `"fan_speeds": [100, 80, 60]`)
  with_files(() => {
    expect run_job(text, round_sizes()) == CommandResult { stdout: expected }
  })
}

test "on a drop, the stall warning and the end of the curve go by the pressure" with scenarios {
  // The duct loses 50 Pa.
  with_files(() => {
    for top in ["60", "500"] {
      drop = "[50, {top}], [100, {top}], [100.000001"
      expect run_one_room("[[0, 50.01], {drop}, 0]]").stdout.ends_with("m2\n")
      expect run_one_room("[[0, 49.99], {drop}, 0]]").stdout.ends_with("49.99 Pa at 0.0 L/s.\n")
      expect run_one_room("[[0, 500], {drop}, 50.1]]").stdout.ends_with("beyond the fan curve\n")
    }
  })
}
