// Mistakes in the files or on the command line, which exit with 2.
import server/scenarios { run_command, write_file }
import /src/samples { network_text }
import ./command { mixed_sizes, network_of, refused, room, run_job, trunk, with_files }

test "a file that's missing or has a mistake is named" with scenarios {
  with_files(() => {
    expect run_command("x catalog.json") == refused("x: no such file or folder")
    expect run_command("network.json network.json")
      == refused("network.json: line 1: fan: the name at column 2 isn't allowed here")
    expect run_command("network.json").exit_code == 2
    expect run_command("--help").stdout.contains("usage")
  })
}

test "a misspelled bend or an unprintable name is a mistake in the file" with scenarios {
  with_files(() => {
    write_file("network.json", network_text.replace("elbow", "elbo"))
    expect run_command("network.json catalog.json")
      == refused(`section "far": no size in the catalog has the bend "elbo"`)
    write_file("network.json", network_text.replace("Lab", `\u001b[2J`))
    expect run_command("network.json catalog.json") == refused(
      "network.json: line 5: sections[2].room: can't be blank, or have a control character"
    )
  })
}

test "a fixed size that isn't in the catalog is a mistake" with scenarios {
  sections = [
    trunk("trunk", "fan", 10),
    room("branch7", "trunk", 5, "Office", 100, `"size": "225 round"`),
  ]
  text = network_of("[[0, 62], [200, 22]]", sections)
  with_files(() => {
    expect run_job(text, mixed_sizes())
      == refused(`section "branch7": the size "225 round" isn't in the catalog`)
  })
}

test "a setting that the section couldn't have is a mistake" with scenarios {
  with_files(() => {
    for (fields, mistake) in [
      (`"setting": "open", "damper": false`, "it has a setting, but no damper"),
      (`"setting": "shut"`, `no size in the catalog has the setting "shut"`),
      (`"setting": "low", "size": "200 round"`, `the size "200 round" has no setting "low"`),
    ] {
      outcome = run_job(network_text.replace(`"bends": ["elbow"]`, fields), mixed_sizes())
      expect outcome.exit_code == 2 and outcome.stdout == ""
      expect outcome.stderr.ends_with("section \"far\": {mistake}\n")
    }
  })
}
