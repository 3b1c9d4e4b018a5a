// Refusals that name a limit which no damper could get round.
import server/scenarios { CommandResult, run_command, write_file }
import /src/samples { network_text }
import ./command {
  hall_and_store, mixed_sizes, network_of, room, run_job, sizes_with_elbows, straight_size, trunk,
  with_files,
}

test "when nothing fits, it says why and exits with 1" with scenarios {
  with_files(() => {
    write_file("network.json", network_text.replace(`"depth": 250`, `"depth": 200`))
    outcome = run_command("network.json catalog.json")
    expect outcome.exit_code == 1 and outcome.stderr == ""
    expect outcome.stdout.starts_with("Nothing fits: no stock size suits 1 section.")
  })
}

test "a section with no usable size says what it has to be" with scenarios {
  sections = [
    trunk("trunk", "fan", 10, `"depth": 180, "shape": "round"`),
    room("a", "trunk", 5, "Office", 100, `"size": "160 round"`),
    room("b", "trunk", 4, "Store", 50, `"depth": 180, "setting": "low"`),
  ]
  text = network_of("[[0, 62], [300, 22]]", sections)
  expected = """
    Nothing fits: no stock size suits 3 sections.

    trunk carries 150.0 L/s, at up to 4.00 m/s, in a depth of 180 mm.
      It has to be round.
      The largest size that's shallow enough, 160 round, would run at 7.46 m/s.
      The shallowest size that's slow enough, 250 round, needs 250 mm.

    a carries 100.0 L/s, at up to 4.00 m/s, in a depth of 300 mm.
      It has to be 160 round.
      The largest size that's shallow enough, 160 round, would run at 4.97 m/s.
      No size is slow enough.

    b carries 50.0 L/s, at up to 4.00 m/s, in a depth of 180 mm.
      160 round is within both, but it has no setting "low".
      300x150 is within both, but it has no setting "low".

    """
  with_files(() => {
    expect run_job(text, mixed_sizes()) == CommandResult { exit_code: 1, stdout: expected }
  })
}

test "a size that's within both limits is given the table that it lacks" with scenarios {
  sections = [room("a", "fan", 5, "Office", 100, `"bends": ["elbow"]`)]
  text = network_of("[[0, 70], [310, 30]]", sections)
  sizes = [
    `{"diameter": 160, "friction": [[0, 0], [400, 20]], `
      + `"bends": {"elbow": [[0, 0], [400, 40]]}, "damper": {"open": [[0, 0], [400, 80]]}}`,
    `{"diameter": 200, "friction": [[0, 0], [90, 2]], `
      + `"bends": {"elbow": [[0, 0], [400, 24]]}, "damper": {"open": [[0, 0], [400, 48]]}}`,
    straight_size(250, 4, [24], reach: 400),
    `{"width": 300, "height": 150, "friction": [[0, 0], [400, 6]], `
      + `"bends": {"elbow": [[0, 0], [400, 20]]}}`,
  ]
  expected = """
    Nothing fits: no stock size suits 1 section.

    a carries 100.0 L/s, at up to 4.00 m/s, in a depth of 300 mm.
      200 round is within both, but its friction table doesn't cover this airflow.
      250 round is within both, but it has no table for the bend "elbow".
      300x150 is within both, but it has no damper.

    """
  with_files(() => {
    expect run_job(text, sizes) == CommandResult { exit_code: 1, stdout: expected }
  })
}

test "joints that can't be kept are named, with the sizes on each side" with scenarios {
  sections = [
    trunk("hall1", "fan", 6, `"depth": 200, "max_speed": 6`),
    room("a", "hall1", 5, "Office", 40, `"shape": "round", "depth": 200`),
    room("c", "hall1", 5, "Lobby", 30, `"joint": "any"`),
    trunk("hall2", "hall1", 6, `"joint": "same"`),
    room("b", "hall2", 4, "Store", 80, `"size": "250 round"`),
  ]
  text = network_of("[[0, 62], [300, 22]]", sections, fields: `"joint": "reducing"`)
  expected = """
    Nothing fits: no sizes keep the joints after 1 section.

    hall1 could be 200 round, 300x150.
      a has to be no larger, and could be 160 round, 200 round.
      hall2 has to be the same size, and could be 250 round.

    """
  with_files(() => {
    expect run_job(text, mixed_sizes()) == CommandResult { exit_code: 1, stdout: expected }
  })
}

test "a fan curve that misses the required airflow names each section from the fan" with scenarios {
  text = network_of("[[20, 70], [150, 30]]", hall_and_store())
  sizes = sizes_with_elbows()
  expected = """
    Nothing fits: the fan has to supply 158.0 L/s to store, hall, but its curve only covers 20.0 L/s to 150.0 L/s.

    """
  with_files(() => {
    expect run_job(text, sizes) == CommandResult { exit_code: 1, stdout: expected }
  })
}

test "the easiest sizes keep the joints" with scenarios {
  sections = [
    trunk("hall1", "fan", 10, `"depth": 200, "max_speed": 6`),
    room("a", "hall1", 2, "Office", 60),
    trunk("hall2", "hall1", 20, `"joint": "same"`),
    room("b", "hall2", 4, "Store", 80, `"size": "200 round"`),
  ]
  text = network_of("[[0, 41], [280, 1]]", sections)
  expected = """
    Nothing fits: the fan provides 21.00 Pa at 140.0 L/s. These paths lose more, even in
    the sizes that lose least and with their dampers open.

    Room    Section  Least path loss  Too much by
    Store   b               61.00 Pa     40.00 Pa
    Office  a               25.80 Pa      4.80 Pa

    Limiting section  Easiest size  Least loss  Held by
    hall2             300x150         24.00 Pa  a joint
    hall1             300x150         21.00 Pa  its depth of 200 mm
    b                 200 round       16.00 Pa  what's fixed
    a                 250 round        4.80 Pa  the stock

    """
  with_files(() => {
    expect run_job(text, mixed_sizes()) == CommandResult { exit_code: 1, stdout: expected }
  })
}
