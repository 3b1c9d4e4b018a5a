import ./catalog

const litres = 1_000_000

// A 200x100 duct. At 50 L/s it loses 1 Pa a metre, and 3 Pa in an elbow.
fn flat_stock() -> Stock {
  catalog.read(
    `{"sizes": [{"width": 200, "height": 100, "friction": [[0, 0], [150, 3]], `
      + `"bends": {"elbow": [[0, 0], [100, 6]]}, "damper": {"half": [[0, 0], [100, 40]], `
      + `"open": [[0, 0], [100, 2]], "shut": [[0, 0], [20, 500]]}}]}`
  )[0]
}

fn branch() -> Section {
  Section {
    name: "branch",
    parent: none,
    length: 2_500_000,
    bends: ["elbow", "elbow"],
    max_speed: 2_500_000,
    depth: 100,
    has_damper: true,
    room: "Office",
    required: 50 * litres,
  }
}

test "a section loses pressure along its length, in each bend and in its damper" {
  expect bare_loss(branch(), flat_stock(), 50 * litres) == 8_500_000
  expect loss(branch(), flat_stock(), 0, 50 * litres) == 28_500_000
  expect open_loss(branch(), flat_stock()) == 9_500_000
  expect open_loss(Section { ..branch(), has_damper: false }, flat_stock()) == 8_500_000
}

test "there's no loss without a table that reaches the airflow, or with the wrong setting" {
  expect bare_loss(branch(), flat_stock(), 101 * litres) is none
  expect loss(branch(), flat_stock(), each<Size?>(2, 3, none), 50 * litres) is none
  expect loss(Section { ..branch(), has_damper: false }, flat_stock(), 0, 50 * litres) is none
}

test "a size may be exactly at its limits, but not past them" {
  expect obstacle(branch(), flat_stock()) is none
  expect obstacle(Section { ..branch(), depth: 99 }, flat_stock()) == :too_deep
  expect obstacle(Section { ..branch(), required: 50 * litres + 1 }, flat_stock()) == :too_fast
  expect obstacle(Section { ..branch(), bends: ["tee"] }, flat_stock()) == :no_table
  expect obstacle(branch(), Stock { ..flat_stock(), settings: [] }) == :no_table
}

test "speeds and areas agree with figures worked by hand" {
  expect capacity(:round(200), 5_000_000) == 157_079_600
  expect air_speed(:round(200), 100 * litres) == 3_183_099
  expect air_speed(:rectangular(200, 100), 50 * litres) == 2_500_000
  expect metal(branch(), :rectangular(200, 100)) == 1_500_000.0
  expect metal(branch(), :round(200)) == 1_570_796.0
}

test "a fixed setting needs its own table, but the open loss is still the least of them all" {
  half = Section { ..branch(), setting: "half" }
  expect obstacle(half, flat_stock()) is none and open_loss(half, flat_stock()) == 9_500_000
  expect obstacle(Section { ..branch(), setting: "shut" }, flat_stock()) == :no_table
  expect obstacle(Section { ..branch(), setting: "low" }, flat_stock()) == :no_table
}

test "areas are put in order however near they are" {
  expect fine_area(:rectangular(300, 150)) == fine_area(:rectangular(100, 450))
  expect fine_area(:rectangular(31_415, 1)) < fine_area(:round(200))
  expect fine_area(:round(200)) < fine_area(:rectangular(187, 168))

  // This rectangle is larger by 0.003 of a square millimetre.
  expect fine_area(:round(226)) < fine_area(:rectangular(355, 113))
}
