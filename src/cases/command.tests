// Runs the real main on a simulated machine, for the tests in this folder.
import server/scenarios { CommandResult, run_command, write_file }
import /src/main
import /src/samples { catalog_text, network_text }

pub fn with_files(scene: fn()) {
  files: List<(Str, Str)> = [("network.json", network_text), ("catalog.json", catalog_text)]
  scenarios.run(main.main, autostart: false, files: files.map(x => (x.0, x.1.bytes)), scene)
}

pub fn refused(message: Str) -> CommandResult {
  CommandResult { exit_code: 2, stderr: "ductsize: {message}\n" }
}

fn then_fields(fields: Str) -> Text {
  if fields.is_empty() { "" } else { ", {fields}" }
}

// Here and below, `fields` has any others that are wanted, in JSON.
pub fn trunk(name: Str, from: Str, length: Int, fields: Str = "") -> Text {
  "\{\"name\": \"{name}\", \"from\": \"{from}\", \"length\": {length}{then_fields(fields)}}"
}

// A section that ends in the room called `label`.
pub fn room(name: Str, from: Str, length: Int, label: Str, airflow: F64, fields: Str = "") -> Text {
  trunk(name, from, length, "\"room\": \"{label}\", \"airflow\": {airflow}{then_fields(fields)}")
}

// A network whose ceilings are 300 mm deep.
pub fn network_of(
  fan: Str,
  sections: [Text],
  tolerance: Int = 10,
  max_speed: F64 = 4.0,
  fields: Str = "",
) -> Text {
  """
    \{"fan": {fan}{then_fields(fields)}, "tolerance_percent": {tolerance},
      "max_speed": {max_speed}, "depth": 300, "sections": [{sections.join(", ")}]}
    """
}

// A round size whose tables are straight lines, given by what they lose at `reach` L/s.
pub fn straight_size(diameter: Int, friction: F64, damper: [F64], reach: Int = 200) -> Text {
  names = ["open", "half", "low"]
  settings = List.filled_by(damper.size, at => "\"{names[at]}\": [[0, 0], [{reach}, {damper[at]}]]")
  "\{\"diameter\": {diameter}, \"friction\": [[0, 0], [{reach}, {friction}]], "
    + "\"damper\": \{{settings.join(", ")}}}"
}

pub fn mixed_sizes() -> List<Text> {
  [
    straight_size(160, 10, [40, 110]),
    straight_size(200, 4, [24, 90]),
    straight_size(250, 2, [12, 70, 150]),
    straight_size(300, 3, [16, 80]).replace(`"diameter": 300`, `"width": 300, "height": 150`),
  ]
}

// Their dampers list the open setting last.
pub fn sizes_with_elbows() -> List<Text> {
  [
    `{"diameter": 160, "friction": [[0, 0], [400, 20]], `
      + `"bends": {"elbow": [[0, 0], [400, 40]]}, `
      + `"damper": {"half": [[0, 0], [400, 220]], "open": [[0, 0], [400, 80]]}}`,
    `{"diameter": 200, "friction": [[0, 0], [400, 8]], `
      + `"bends": {"elbow": [[0, 0], [400, 24]]}, `
      + `"damper": {"half": [[0, 0], [400, 180]], "open": [[0, 0], [400, 48]]}}`,
    `{"width": 300, "height": 150, "friction": [[0, 0], [400, 6]], `
      + `"bends": {"elbow": [[0, 0], [400, 20]]}, `
      + `"damper": {"half": [[0, 0], [400, 160]], "open": [[0, 0], [400, 32]]}}`,
  ]
}

// These are out of order. Two come from the fan, and two serve the same room.
pub fn hall_and_store() -> List<Text> {
  [
    room("h2", "hall", 9, "Hall", 40, `"damper": false, "bends": ["elbow", "elbow"]`),
    room("store", "fan", 6, "Store", 70, `"bends": ["elbow"]`),
    room("h1", "hall", 3, "Hall", 48),
    trunk("hall", "fan", 5, `"damper": true`),
  ]
}

pub fn run_job(network_file: Str, sizes: [Text]) -> CommandResult {
  write_file("network.json", network_file)
  write_file("catalog.json", "\{\"sizes\": [{sizes.join(", ")}]}")
  run_command("network.json catalog.json")
}

// One room, whose duct loses 0.5 Pa for each L/s.
pub fn run_one_room(fan: Str, max_speed: F64 = 6.0, airflow: F64 = 100.0) -> CommandResult {
  text = network_of(fan, [room("a", "fan", 10, "Office", airflow)], max_speed: max_speed)
  run_job(text, [straight_size(200, 4, [60])])
}
