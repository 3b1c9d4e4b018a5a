// Refusals that show the closest attempt, as the rooms couldn't be balanced.
import server/scenarios { CommandResult, run_command, write_file }
import /src/samples { network_text, network_with, new_fan }
import ./command {
  mixed_sizes, network_of, room, run_job, run_one_room, straight_size, trunk, with_files,
}

test "a room that can't be balanced is named" with scenarios {
  with_files(() => {
    write_file("network.json", network_text.replace(`"length": 5`, `"length": 1`))
    expected = """
      Nothing fits: no sizes and settings give every room its air within 10%.
      In the closest attempt:

      Limiting section  Room    Size       Damper      Needs       Gets  Off by  Fault
      near              Office  200 round  half    100.0 L/s  127.1 L/s  +27.1%  too much air

      """
    expect run_command("network.json catalog.json")
      == CommandResult { exit_code: 1, stdout: expected }
  })
}

test "two rooms that miss by a hair are shown, and not two that are far out" with scenarios {
  sections = [
    trunk("main", "fan", 10),
    room("a", "main", 15, "Office", 50),
    room("b", "main", 5, "Store", 30),
  ]
  text = network_of("[[0, 100], [200, 0]]", sections, tolerance: 5, max_speed: 6)
  sizes = [straight_size(160, 8, [110, 240, 270]), straight_size(200, 4, [30, 240, 320])]
  expected = """
    Nothing fits: no sizes and settings give every room its air within 5%.
    In the closest attempt:

    Limiting section  Room    Size       Damper     Needs      Gets  Off by  Fault
    a                 Office  200 round  open    50.0 L/s  52.9 L/s   +5.8%  too much air
    b                 Store   160 round  open    30.0 L/s  31.7 L/s   +5.8%  too much air

    """
  with_files(() => {
    expect run_job(text, sizes) == CommandResult { exit_code: 1, stdout: expected }
  })
}

test "a room that the closest attempt supplies isn't blamed" with scenarios {
  sections = [
    trunk("main", "fan", 10),
    room("a", "main", 2, "Office", 40),
    room("b", "main", 10, "Store", 50),
    room("c", "main", 2, "Lab", 40),
  ]
  text = network_of("[[0, 160], [200, 0]]", sections, tolerance: 5, max_speed: 6)
  sizes = [straight_size(160, 8, [100, 210, 310]), straight_size(200, 4, [60, 190, 380])]
  expected = """
    Nothing fits: no sizes and settings give every room its air within 5%.
    In the closest attempt:

    Limiting section  Room    Size       Damper     Needs      Gets  Off by  Fault
    a                 Office  160 round  open    40.0 L/s  42.8 L/s   +7.0%  too much air
    c                 Lab     160 round  open    40.0 L/s  42.8 L/s   +7.0%  too much air

    """
  with_files(() => {
    expect run_job(text, sizes) == CommandResult { exit_code: 1, stdout: expected }
  })
}

test "the closest attempt keeps what's asked for" with scenarios {
  sections = [
    trunk("trunk", "fan", 10, `"size": "250 round"`),
    room("a", "trunk", 5, "Office", 100, `"setting": "half"`),
    room("b", "trunk", 4, "Store", 55, `"joint": "same"`),
  ]
  text = network_of("[[0, 68], [310, 28]]", sections, tolerance: 5)
  expected = """
    Nothing fits: no sizes and settings give every room its air within 5%.
    In the closest attempt:

    Limiting section  Room    Size       Damper      Needs      Gets  Off by  Fault
    a                 Office  250 round  half    100.0 L/s  91.3 L/s   -8.7%  too little air
    b                 Store   250 round  low      55.0 L/s  46.2 L/s  -16.0%  too little air

    """
  with_files(() => {
    expect run_job(text, mixed_sizes()) == CommandResult { exit_code: 1, stdout: expected }
  })
}

test "a near miss is shown with enough decimals to be one" with scenarios {
  too_much_air = """
    Nothing fits: no sizes and settings give every room its air within 10%.
    In the closest attempt:

    Limiting section  Room    Size       Damper      Needs       Gets   Off by  Fault
    a                 Office  200 round  open    100.0 L/s  110.0 L/s  +10.04%  too much air

    """
  too_fast = """
    Nothing fits: no stock size suits 1 section.

    a carries 69.2 L/s, at up to 2.20 m/s, in a depth of 300 mm.
      The largest size that's shallow enough, 200 round, would run at 2.203 m/s.
      No size is slow enough.

    """
  too_weak = """
    Nothing fits: the fan provides 50.00 Pa at 100.0 L/s. These paths lose more, even in
    the sizes that lose least and with their dampers open.

    Room    Section  Least path loss  Too much by
    Office  a               50.00 Pa     0.003 Pa

    Limiting section  Easiest size  Least loss  Held by
    a                 200 round       50.00 Pa  the stock

    """
  with_files(() => {
    expect run_one_room("[[0, 55.02], [200, 55.02]]")
      == CommandResult { exit_code: 1, stdout: too_much_air }
    expect run_one_room("[[0, 100], [200, 0]]", max_speed: 2.2, airflow: 69.2)
      == CommandResult { exit_code: 1, stdout: too_fast }
    expect run_one_room("[[0, 49.997], [200, 49.997]]")
      == CommandResult { exit_code: 1, stdout: too_weak }

    expect run_one_room("[[0, 100], [200, 0]]", max_speed: 3.183).stdout.contains("up to 3.183 m/s")

    // This room is within tolerance, so its figure stays short.
    expect run_one_room("[[0, 52.02], [200, 52.02]]", max_speed: 3.2).stdout
      .ends_with(" +4.0%  over its speed limit\n")
  })
}

test "a trunk that's too fast is named, and so is a room that's beyond its tables" with scenarios {
  sections = [
    trunk("trunk", "fan", 10, `"size": "200 round"`),
    room("a", "trunk", 5, "Office", 70, `"size": "200 round"`),
    room("b", "trunk", 4, "Store", 50, `"size": "160 round"`),
  ]
  text = network_of("[[0, 61], [400, 61]]", sections, tolerance: 15)
  sizes = [
    `{"diameter": 160, "friction": [[0, 0], [52, 2.6]], `
      + `"damper": {"open": [[0, 0], [400, 180]]}}`,
    straight_size(200, 8, [150], reach: 400),
  ]
  expected = """
    Nothing fits: no sizes and settings give every room its air within 15%.
    In the closest attempt:

    Limiting section  Room   Size       Damper      Needs       Gets  Off by  Fault
    trunk             -      200 round  -       120.0 L/s  128.6 L/s   +7.1%  over its speed limit
    b                 Store  160 round  open     50.0 L/s   54.3 L/s   +8.6%  beyond its tables

    """
  with_files(() => {
    expect run_job(text, sizes) == CommandResult { exit_code: 1, stdout: expected }
  })
}

test "a fan that would run past the end of its curve has its duct named" with scenarios {
  with_files(() => {
    write_file("network.json", network_with([new_fan("[[0, 86], [202, 86]]")]))
    expected = """
      Nothing fits: no sizes and settings give every room its air within 10%.
      In the closest attempt:

      Limiting section  Room  Size     Damper      Needs       Gets  Off by  Fault
      main              -     400x250  -       200.0 L/s  215.0 L/s   +7.5%  beyond the fan curve

      """
    expect run_command("network.json catalog.json")
      == CommandResult { exit_code: 1, stdout: expected }
  })
}

test "a trunk is named if its rooms would take the fan past the end of its curve" with scenarios {
  sections = [
    trunk("trunk", "fan", 10),
    room("a", "trunk", 5, "Office", 70),
    room("b", "trunk", 4, "Store", 50),
  ]
  text = network_of("[[0, 60], [123, 52]]", sections, max_speed: 5)
  sizes = [straight_size(200, 8, [100, 160], reach: 400)]
  expected = """
    Nothing fits: no sizes and settings give every room its air within 10%.
    In the closest attempt:

    Limiting section  Room  Size       Damper      Needs       Gets  Off by  Fault
    trunk             -     200 round  -       120.0 L/s  128.4 L/s   +7.0%  beyond the fan curve

    """
  with_files(() => {
    expect run_job(text, sizes) == CommandResult { exit_code: 1, stdout: expected }
  })
}

test "if the air never settles, the path that's furthest from balance is named" with scenarios {
  // These losses don't rise with the airflow, and the fan never weakens.
  flat = samples.friction_only(250, "[[0, 1], [400, 1]]")
  with_files(() => {
    write_file("catalog.json", flat)
    write_file("network.json", network_with([
      new_fan("[[0, 100], [400, 100]]"),
      (`speed": 4`, `speed": 5`),
    ]))
    expected = """
      Nothing fits: no sizes and settings give every room its air within 10%.
      The airflows don't settle with this fan and these tables.

      Furthest from balance: main > near
      In the closest attempt, it loses 15.00 Pa of the 100.00 Pa that the fan provides at 200.0 L/s.

      """
    expect run_command("network.json catalog.json")
      == CommandResult { exit_code: 1, stdout: expected }
  })
}

test "the path that's furthest from balance needn't be the first in the file" with scenarios {
  sections = [
    trunk("trunk", "fan", 10),
    room("b", "trunk", 12, "Store", 50),
    room("a", "trunk", 5, "Office", 70),
  ]
  text = network_of("[[0, 100], [400, 100]]", sections)
  sizes = [
    `{"diameter": 200, "friction": [[0, 1], [400, 1]], `
      + `"damper": {"open": [[0, 0], [400, 0]]}}`,
  ]
  expected = """
    Nothing fits: no sizes and settings give every room its air within 10%.
    The airflows don't settle with this fan and these tables.

    Furthest from balance: trunk > a
    In the closest attempt, it loses 15.00 Pa of the 100.00 Pa that the fan provides at 120.0 L/s.

    """
  with_files(() => {
    expect run_job(text, sizes) == CommandResult { exit_code: 1, stdout: expected }
  })
}

test "a network that's too large to settle the question exits with 3" with scenarios {
  // The main duct is cut into 25 pieces, of which all but the last have no length.
  pieces = List.filled_by(24, at => {
    from = if at == 0 { "fan" } else { "m{at - 1}" }
    trunk("m{at}", from, 0) + ","
  })

  text =
    network_text.replace(`"from": "fan"`, `"from": "m23"`).replace(`"length": 5`, `"length": 3`)
  with_files(() => {
    write_file("network.json", text.replace(`"sections": [`, `"sections": [` + pieces.join("")))
    expected = """
      No plan was found that gives every room its air within 10%, though one may exist.
      In the closest attempt:

      Limiting section  Room    Size       Damper      Needs       Gets  Off by  Fault
      near              Office  200 round  half    100.0 L/s  111.9 L/s  +11.9%  too much air

      """
    expect run_command("network.json catalog.json")
      == CommandResult { exit_code: 3, stdout: expected }
  })
}

test "a balance that the air doesn't reach exits with 3" with scenarios {
  // The air would balance at 95 L/s, but the fan pushes it from 100 to 125.
  sections = [room("a", "fan", 10, "Office", 100)]
  text = network_of("[[90, 40], [100, 55], [125, 62.5], [200, 0]]", sections, max_speed: 6)
  sizes = [straight_size(200, 8, [120], reach: 400)]
  expected = """
    No plan was found that gives every room its air within 10%, though one may exist.
    In the closest attempt:

    Limiting section  Room    Size       Damper      Needs       Gets  Off by  Fault
    a                 Office  200 round  open    100.0 L/s  125.0 L/s  +25.0%  too much air

    """
  with_files(() => {
    expect run_job(text, sizes) == CommandResult { exit_code: 3, stdout: expected }
  })
}
