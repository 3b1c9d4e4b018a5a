// These tests run the real main on a simulated machine.
import server/scenarios { CommandResult, run_command, write_file }
import ./samples { catalog_text, network_text }

fn with_files(scene: fn()) {
  files: List<(Str, Str)> = [("network.json", network_text), ("catalog.json", catalog_text)]
  scenarios.run(main, autostart: false, files: files.map(x => (x.0, x.1.bytes)), scene)
}

fn refused(message: Str) -> CommandResult {
  CommandResult { exit_code: 2, stderr: "ductsize: {message}\n" }
}

test "a file that's missing or has a mistake is named" with scenarios {
  with_files(() => {
    expect run_command("x catalog.json") == refused("x: no such file or folder")
    expect run_command("network.json network.json")
      == refused("network.json: line 1: fan: the name at column 2 isn't allowed here")
    expect run_command("network.json").exit_code == 2
    expect run_command("--help").stdout.contains("usage")
  })
}

test "a misspelled bend or an unprintable name is a mistake in the file" with scenarios {
  with_files(() => {
    write_file("network.json", network_text.replace("elbow", "elbo"))
    expect run_command("network.json catalog.json")
      == refused(`section "far": no size in the catalog has the bend "elbo"`)
    write_file("network.json", network_text.replace("Lab", `\u001b[2J`))
    expect run_command("network.json catalog.json") == refused(
      "network.json: line 5: sections[2].room: can't be blank, or have a control character"
    )
  })
}

test "when nothing fits, it says why and exits with 1" with scenarios {
  with_files(() => {
    write_file("network.json", network_text.replace(`"depth": 250`, `"depth": 200`))
    outcome = run_command("network.json catalog.json")
    expect outcome.exit_code == 1 and outcome.stderr == ""
    expect outcome.stdout.starts_with("Nothing fits: no stock size suits 1 section.")
  })
}
