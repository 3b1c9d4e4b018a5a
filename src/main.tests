// These tests run the real main on a simulated machine.
import server/scenarios { CommandResult, run_command }
import ./samples { catalog_text, network_text }

fn with_files(scene: fn()) {
  files: List<(Str, Str)> = [("network.json", network_text), ("catalog.json", catalog_text)]
  scenarios.run(main, autostart: false, files: files.map(x => (x.0, x.1.bytes)), scene)
}

fn refused(message: Str) -> CommandResult {
  CommandResult { exit_code: 2, stderr: "ductsize: {message}\n" }
}

test "a file that's missing or has a mistake is named" with scenarios {
  with_files(() => {
    expect run_command("x catalog.json") == refused("x: no such file or folder")
    expect run_command("network.json network.json")
      == refused("network.json: line 1: fan: the name at column 2 isn't allowed here")
    expect run_command("network.json").exit_code == 2
    expect run_command("--help").stdout.contains("usage")
  })
}
