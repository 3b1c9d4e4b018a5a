// The report for a plan, and what a plan keeps of what its sections ask for.
import server/scenarios { CommandResult, run_command, write_file }
import /src/samples { network_with, new_fan }
import ./command {
  hall_and_store, mixed_sizes, network_of, room, run_job, sizes_with_elbows, trunk, with_files,
}

test "a plan is reported in full" with scenarios {
  with_files(() => {
    write_file("network.json", network_with([new_fan("[[0, 84], [400, 84]]")]))
    expected = """
      Every room gets its air, within 10%.

      Section  Size       Damper  Airflow  Speed  Limit  Depth   Loss
               mm                     L/s    m/s    m/s     mm     Pa
      main     400x250    -         210.0   2.10   4.00    250  21.00
      near     200 round  half      105.0   3.34   4.00    250  63.00
      far      200 round  open      105.0   3.34   4.00    250  63.00

      Room    Section  Needs   Gets  Off by  Path loss  Surplus
                         L/s    L/s                 Pa       Pa
      Office  near     100.0  105.0   +5.0%      40.00    44.00
      Lab     far      100.0  105.0   +5.0%      80.00     4.00

      Worst path: main > far
      With its dampers open, it loses 80.00 Pa of the 84.00 Pa that the fan provides at 200.0 L/s.
      With the dampers set, the fan runs at 210.0 L/s and 84.00 Pa.
      Duct surface: 24.00 m2

      """
    expect run_command("network.json catalog.json") == CommandResult { stdout: expected }
  })
}

test "sections are reported from the fan outward, with dampers just where they're asked for"
    with scenarios {
  text = network_of("[[0, 66], [310, 26]]", hall_and_store())
  sizes = sizes_with_elbows()
  expected = """
    Every room gets its air, within 10%.

    Section  Size       Damper  Airflow  Speed  Limit  Depth   Loss
             mm                     L/s    m/s    m/s     mm     Pa
    store    160 round  open       74.8   3.72   4.00    300  44.89
    hall     200 round  open       88.8   2.83   4.00    300  19.53
    h2       160 round  -          39.0   1.94   4.00    300  25.37
    h1       200 round  half       49.7   1.58   4.00    300  25.37

    Room   Section  Needs  Gets  Off by  Path loss  Surplus
                      L/s   L/s                 Pa       Pa
    Store  store     70.0  74.8   +6.9%      42.00     3.61
    Hall   h2        40.0  39.0   -2.4%      45.36     0.25
    Hall   h1        48.0  49.7   +3.6%      28.00    17.61

    Worst path: hall > h2
    With its dampers open, it loses 45.36 Pa of the 45.61 Pa that the fan provides at 158.0 L/s.
    With the dampers set, the fan runs at 163.6 L/s and 44.89 Pa.
    Duct surface: 12.57 m2

    """
  with_files(() => {
    expect run_job(text, sizes) == CommandResult { stdout: expected }
  })
}

test "a plan keeps a size, a setting and a shape" with scenarios {
  sections = [
    trunk("trunk", "fan", 10),
    room("a", "trunk", 5, "Office", 40, `"size": "250 round", "setting": "low"`),
    room("b", "trunk", 4, "Store", 45, `"shape": "any"`),
  ]
  text = network_of("[[0, 62], [170, 22]]", sections, fields: `"shape": "rectangular"`)
  expected = """
    Every room gets its air, within 10%.

    Section  Size       Damper  Airflow  Speed  Limit  Depth   Loss
             mm                     L/s    m/s    m/s     mm     Pa
    trunk    300x150    -          80.3   1.78   4.00    300  12.04
    a        250 round  low        38.8   0.79   4.00    300  31.07
    b        160 round  half       41.4   2.06   4.00    300  31.07

    Room    Section  Needs  Gets  Off by  Path loss  Surplus
                       L/s   L/s                 Pa       Pa
    Office  a         40.0  38.8   -2.9%      17.15    24.85
    Store   b         45.0  41.4   -7.9%      30.75    11.25

    Worst path: trunk > b
    With its dampers open, it loses 30.75 Pa of the 42.00 Pa that the fan provides at 85.0 L/s.
    With the dampers set, the fan runs at 80.3 L/s and 43.11 Pa.
    Duct surface: 14.94 m2

    """
  with_files(() => {
    expect run_job(text, mixed_sizes()) == CommandResult { stdout: expected }
  })
}

test "no duct is larger than the one that feeds it, if the joints reduce" with scenarios {
  sections = [
    trunk("trunk", "fan", 10),
    room("a", "trunk", 5, "Office", 70),
    room("b", "trunk", 4, "Store", 45),
  ]
  text = network_of("[[0, 60], [230, 20]]", sections, fields: `"joint": "reducing"`)
  expected = """
    Every room gets its air, within 10%.

    Section  Size       Damper  Airflow  Speed  Limit  Depth   Loss
             mm                     L/s    m/s    m/s     mm     Pa
    trunk    250 round  -         106.2   2.16   4.00    300  10.62
    a        300x150    half       65.0   1.45   4.00    300  30.90
    b        160 round  half       41.2   2.05   4.00    300  30.90

    Room    Section  Needs  Gets  Off by  Path loss  Surplus
                       L/s   L/s                 Pa       Pa
    Office  a         70.0  65.0   -7.1%      22.35    17.65
    Store   b         45.0  41.2   -8.5%      29.50    10.50

    Worst path: trunk > b
    With its dampers open, it loses 29.50 Pa of the 40.00 Pa that the fan provides at 115.0 L/s.
    With the dampers set, the fan runs at 106.2 L/s and 41.52 Pa.
    Duct surface: 14.36 m2

    """
  with_files(() => {
    expect run_job(text, mixed_sizes()) == CommandResult { stdout: expected }
  })
}

test "a corridor keeps one size" with scenarios {
  sections = [
    trunk("hall1", "fan", 6, `"depth": 200`),
    room("a", "hall1", 5, "Office", 80, `"joint": "any"`),
    trunk("hall2", "hall1", 6),
    room("b", "hall2", 4, "Store", 52, `"joint": "reducing"`),
  ]
  text = network_of("[[0, 64], [264, 24]]", sections, fields: `"joint": "same"`)
  expected = """
    Every room gets its air, within 10%.

    Section  Size       Damper  Airflow  Speed  Limit  Depth   Loss
             mm                     L/s    m/s    m/s     mm     Pa
    hall1    300x150    -         132.1   2.93   4.00    200  11.88
    a        250 round  half       80.3   1.64   4.00    300  32.11
    hall2    300x150    -          51.8   1.15   4.00    300   4.66
    b        200 round  half       51.8   1.65   4.00    300  27.45

    Room    Section  Needs  Gets  Off by  Path loss  Surplus
                       L/s   L/s                 Pa       Pa
    Office  a         80.0  80.3   +0.3%      20.68    23.32
    Store   b         52.0  51.8   -0.4%      26.96    17.04

    Worst path: hall1 > hall2 > b
    With its dampers open, it loses 26.96 Pa of the 44.00 Pa that the fan provides at 132.0 L/s.
    With the dampers set, the fan runs at 132.1 L/s and 43.99 Pa.
    Duct surface: 17.24 m2

    """
  with_files(() => {
    expect run_job(text, mixed_sizes()) == CommandResult { stdout: expected }
  })
}

test "a damper with a near-vertical table holds its room's airflow" with scenarios {
  sections = [
    room("a", "fan", 5, "Lab", 58, `"setting": "held"`),
    room("b", "fan", 10, "Office", 77, `"setting": "plain"`),
  ]
  text = network_of("[[0, 80], [400, 80]]", sections)
  sizes = [
    `{"diameter": 200, "friction": [[0, 0], [400, 8]], `
      + `"damper": {"held": [[0, 0], [60, 12], [60.000001, 300], [400, 400]], "plain": [[0, 0], [400, 320]]}}`,
  ]
  expected = """
    Every room gets its air, within 10%.

    Section  Size       Damper  Airflow  Speed  Limit  Depth   Loss
             mm                     L/s    m/s    m/s     mm     Pa
    a        200 round  held       60.0   1.91   4.00    300  80.00
    b        200 round  plain      80.0   2.55   4.00    300  80.00

    Room    Section  Needs  Gets  Off by  Path loss  Surplus
                       L/s   L/s                 Pa       Pa
    Lab     a         58.0  60.0   +3.4%      17.40    62.60
    Office  b         77.0  80.0   +3.9%      77.00     3.00

    Worst path: b
    With its dampers open, it loses 77.00 Pa of the 80.00 Pa that the fan provides at 135.0 L/s.
    With the dampers set, the fan runs at 140.0 L/s and 80.00 Pa.
    Duct surface: 9.42 m2

    """
  with_files(() => {
    expect run_job(text, sizes) == CommandResult { stdout: expected }
  })
}
