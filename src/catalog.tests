const friction = `"friction": [[0, 0], [100, 2]]`

fn mistake_in(sizes: Str) -> Text {
  _ = read(`{"sizes": [` + sizes + "]}") catch e { return e.message }
  "no mistake"
}

test "round and rectangular sizes are read with their tables" {
  stock = read("""
    \{"sizes": [
      \{"diameter": 200, "friction": [[0, 0], [100, 0.29]],
        "bends": \{"elbow": [[10, 1], [50, 9]]},
        "damper": \{"open": [[0, 0], [50, 1]], "half": [[0, 0], [50, 30]]}},
      \{"width": 300, "height": 150, "friction": [[0, 0], [100, 0.123456789]]}
    ]}
    """)
  expect stock.map(size => size.shape.label()) == ["200 round", "300x150"]
  expect stock[0].friction.at(100_000_000) == 290_000
  expect stock[0].bends["elbow"].at(30_000_000) == 5_000_000
  expect stock[0].settings.map(setting => setting.name) == ["open", "half"]
  expect stock[1].friction.at(100_000_000) == 123_457
  expect stock[1].settings.is_empty()
}

test "a size has one shape, and is listed once" {
  no_shape = "sizes[0]: give a diameter, or else a width and a height"
  expect mistake_in("") == "there are no sizes"
  expect mistake_in("\{\"width\": 100, {friction}}") == no_shape
  expect mistake_in("\{\"diameter\": 100, \"height\": 100, {friction}}") == no_shape
  expect mistake_in("\{\"diameter\": 100, {friction}}, \{\"diameter\": 100, {friction}}")
    == "size 100 round is listed twice"
}

test "a mistake in a table is named" {
  expect mistake_in(`{"diameter": 80, "friction": [[10, 1]]}`)
    == "size 80 round: friction needs at least two rows"
  expect mistake_in(`{"diameter": 80, "friction": [[10, 1], [10, 2]]}`)
    == "size 80 round: friction, row 2: the airflow must be above the row before's"
  expect mistake_in("\{\"diameter\": 80, {friction}, \"damper\": \{\"1\": [[10, 2], [20, 1]]}}")
    == `size 80 round: damper "1", row 2: a loss can't fall as the airflow rises`
}

test "a number out of range or a misspelled field is named, with its line" {
  expect mistake_in("\n" + `{"diameter": 80, "friction": [[10, -1], [20, 2]]}`)
    == "line 2: sizes[0].friction[0][1]: must be from 0 to 1,000,000"
  expect mistake_in("\{\"diameter\": 0, {friction}}")
    == "line 1: sizes[0].diameter: must be 1 to 1000000"
  expect mistake_in("\{\"diameter\": 80, {friction}, \"dampers\": \{}}")
    == "line 1: sizes[0].dampers: dampers isn't allowed here. Did you mean damper?"
}

test "a damper's setting needs a name that the report can show" {
  name = each("", " ", `a\nb`, `\u001b[2J`)
  damper = "\"damper\": \{\"{name}\": [[0, 0], [50, 1]]}"
  expect mistake_in("\{\"diameter\": 80, {friction}, {damper}}")
    .ends_with("can't be blank, or have a control character")
}
