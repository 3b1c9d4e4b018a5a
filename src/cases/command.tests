// Runs the real main on a simulated machine, for the tests in this folder.
import server/scenarios { CommandResult, run_command, write_file }
import /src/main
import /src/samples { catalog_text, network_text }

pub fn with_files(scene: fn()) {
  files: List<(Str, Str)> = [("network.json", network_text), ("catalog.json", catalog_text)]
  scenarios.run(main.main, autostart: false, files: files.map(x => (x.0, x.1.bytes)), scene)
}

pub fn refused(message: Str) -> CommandResult {
  CommandResult { exit_code: 2, stderr: "ductsize: {message}\n" }
}

// A round size whose tables are straight lines, given by what they lose at 200 L/s.
pub fn straight_size(diameter: Int, friction: Int, damper: [Int]) -> Text {
  names = ["open", "half", "low"]
  settings = List.filled_by(damper.size, at => "\"{names[at]}\": [[0, 0], [200, {damper[at]}]]")
  "\{\"diameter\": {diameter}, \"friction\": [[0, 0], [200, {friction}]], "
    + "\"damper\": \{{settings.join(", ")}}}"
}

pub fn mixed_sizes() -> List<Text> {
  [
    straight_size(160, 10, [40, 110]),
    straight_size(200, 4, [24, 90]),
    straight_size(250, 2, [12, 70, 150]),
    straight_size(300, 3, [16, 80]).replace(`"diameter": 300`, `"width": 300, "height": 150`),
  ]
}

pub fn run_job(network_file: Str, sizes: [Text]) -> CommandResult {
  write_file("network.json", network_file)
  write_file("catalog.json", "\{\"sizes\": [{sizes.join(", ")}]}")
  run_command("network.json catalog.json")
}

// One room, whose duct loses 0.5 Pa for each L/s.
pub fn run_one_room(
  fan: Str,
  tolerance: Str = "10",
  speed: Str = "6",
  airflow: Str = "100",
) -> CommandResult {
  text = """
    \{"fan": {fan}, "tolerance_percent": {tolerance}, "max_speed": {speed}, "depth": 300,
      "sections": [\{"name": "a", "from": "fan", "length": 10, "room": "Office", "airflow": {airflow}}]}
    """
  run_job(text, [straight_size(200, 4, [60])])
}
