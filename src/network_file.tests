fn file_with(sections: [Str]) -> Text {
  head = `{"fan": [[0, 300], [500, 0]], "tolerance_percent": 7.5, "max_speed": 4, "depth": 250, `
  head + `"sections": [` + sections.join(",") + "]}"
}

fn mistake_in(text: Str) -> Text {
  _ = read(text) catch e { return e.message }
  "no mistake"
}

const main_duct = `{"name": "main", "from": "fan", "length": 10, "max_speed": 6, "depth": 400}`
const office = `{"name": "a", "from": "main", "length": 2.5, "room": "Office", "airflow": 60}`

test "sections in any order are listed from the fan outward, with the airflow that each carries" {
  network = read(file_with([
    `{"name": "c", "from": "wing", "length": 1, "room": "Lab", "airflow": 0.5, "damper": false}`,
    `{"name": "wing", "from": "main", "length": 4, "bends": ["elbow", "elbow"], "damper": true}`,
    office,
    main_duct,
    `{"name": "b", "from": "wing", "length": 1, "room": "Hall", "airflow": 30}`,
    `{"name": "d", "from": "fan", "length": 0, "room": "Plant room", "airflow": 10}`,
  ]))
  sections = network.sections
  expect sections.map(each => each.name) == ["main", "wing", "c", "b", "a", "d"]
  expect sections.map(each => each.parent else -1) == [-1, 0, 1, 1, 0, -1]
  expect sections.map(each => each.required / 100_000) == [905, 305, 5, 300, 600, 100]
  expect sections.map(each => each.has_damper) == [false, true, false, true, true, true]
  expect sections[1].bends == ["elbow", "elbow"] and sections[4].length == 2_500_000
  expect network.required == 100_500_000 and network.tolerance == 75_000
  expect network.path_to(3) == [0, 1, 3]
}

test "a section's own limits come before the file's, and it needs one or the other" {
  sections = read(file_with([main_duct, office])).sections
  expect sections[0].max_speed == 6_000_000 and sections[0].depth == 400
  expect sections[1].max_speed == 4_000_000 and sections[1].depth == 250
  expect mistake_in(file_with([main_duct, office]).replace(`"depth": 250,`, ""))
    == `section "a": it has no depth`
  expect mistake_in(file_with([main_duct, office]).replace(`"max_speed": 4,`, ""))
    == `section "a": it has no max_speed`
}

test "the sections have to form a tree that ends in rooms" {
  expect mistake_in(file_with([])) == "there are no sections"
  expect mistake_in(file_with([main_duct])) == `section "main": it leads to no room`
  expect mistake_in(file_with([office]))
    == `section "a": it comes from "main", which isn't a section or the fan`
  expect mistake_in(file_with([main_duct, office, office]))
    == `section "a": there are two with that name`
  expect mistake_in(file_with([`{"name": "fan", "from": "fan", "length": 1}`]))
    == `section "fan": that name is kept for the fan`
  expect mistake_in(file_with([main_duct, office, `{"name": "x", "from": "x", "length": 1}`]))
    == `section "x": following "from" leads round a loop, and never to the fan`
  expect mistake_in(file_with([main_duct, office, `{"name": "x", "from": "a", "length": 1}`]))
    == `section "a": it ends in a room, so no section can come from it`
  expect mistake_in(file_with([`{"name": "x", "from": "fan", "length": 1, "room": "Hall"}`]))
    == `section "x": give both a room and its airflow`
}

test "the total airflow has to be in range" {
  hall = `{"name": "b", "from": "main", "length": 1, "room": "Hall", "airflow": 1000000}`
  expect mistake_in(file_with([main_duct, hall])) == "no mistake"
  expect mistake_in(file_with([main_duct, hall, office]))
    == "the rooms need more than 1,000,000 L/s in all"
  expect mistake_in(file_with([main_duct, hall, office.replace("main", "fan")]))
    == "the rooms need more than 1,000,000 L/s in all"
}

// A main duct and an office, with more fields for the network and for the office.
fn file_asking(for_all: Str, for_office: Str) -> Text {
  file_with([main_duct, office.replace(`"room"`, for_office + `"room"`)])
    .replace(`"sections"`, for_all + `"sections"`)
}

test "a section's size comes before its shape, and that before the file's" {
  for (own, form) in [
    ("", Form.round),
    (`"shape": "any", `, Form.any),
    (`"shape": "rectangular", `, Form.rectangular),
    (`"size": "300x150", `, Form.exactly(:rectangular(300, 150))),
    (`"size": "250 round", "shape": "rectangular", `, Form.exactly(:round(250))),
  ] {
    sections = read(file_asking(`"shape": "round", `, own)).sections
    expect sections[0].form == :round and sections[1].form == form
  }
}

test "a wrong word for a shape is a mistake, even where it would be ignored" {
  message = `the shape must be "round", "rectangular" or "any"`
  expect mistake_in(file_asking(`"shape": "oval", `, "")) == message
  expect mistake_in(file_asking("", `"size": "250 round", "shape": "Round", `))
    == `section "a": ` + message
}

test "a size has to be written as in the report" {
  label = each("", "250", "0 round", "0250 round", "+250 round", "300 x 150", "300x", "3x2x1")
  expect mistake_in(file_asking("", "\"size\": \"{label}\", "))
    == "section \"a\": the size \"{label}\" isn't written like \"250 round\" or \"300x150\""
}

test "a section's joint comes before the file's, and a wrong word is a mistake" {
  sections = read(file_asking(`"joint": "same", `, `"joint": "any", `)).sections
  expect sections[0].joint == :same and sections[1].joint == :any

  message = `the joint must be "same", "reducing" or "any"`
  expect mistake_in(file_asking(`"joint": "", `, "")) == message
  expect mistake_in(file_asking("", `"joint": "welded", `)) == `section "a": ` + message
}

fn file_at(speeds: Str) -> Text { file_asking("\"fan_speeds\": {speeds}, ", "") }

test "the fan's speeds may be in any order, or left out" {
  expect read(file_at("[85, 100, 1, 70]")).fan_speeds == [1, 70, 85, 100]
  expect read(file_asking("", "")).fan_speeds.is_empty()
  expect read(file_at("null")).fan_speeds.is_empty()
}

test "an empty list of speeds, or a repeated speed, is a mistake" {
  expect mistake_in(file_at("[]")) == "fan_speeds: the list is empty"
  expect mistake_in(file_at("[70, 80, 70]")) == "fan_speeds: 70 is listed more than once"
}

test "a speed has to be a whole number from 1 to 100" {
  speed = each(
    "0",
    "101",
    "-70",
    "70.5",
    "70.0",
    "1e400",
    "99999999999999999999",
    `"70"`,
    "true",
    "null",
    "[70]",
    "\{}",
  )
  expect mistake_in(file_at("[80, {speed}]")).starts_with("line 1: fan_speeds[1]: ")
}

test "the speeds have to be in a list" {
  expect mistake_in(file_at(each("70", `"70"`, "\{}"))).starts_with("line 1: fan_speeds: ")
}

test "a speed that rounds two rows to the same airflow is a mistake" {
  text = file_at("[100, 50]").replace("[500, 0]", "[0.000001, 300], [500, 0]")
  expect mistake_in(text) == "no mistake"
  expect mistake_in(text.replace("50]", "50, 49]"))
    == "fan_speeds: at 49%, two rows of the fan curve round to the same airflow"
}
