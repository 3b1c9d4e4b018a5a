import ./samples { job_with, litres, new_fan }

const pascals = 1_000_000

fn balanced_plan() -> Plan {
  Plan {
    picks: samples.picks_with(near: samples.half),
    flows: [200 * litres, 100 * litres, 100 * litres],
    losses: [20 * pascals, 60 * pascals, 60 * pascals],
    fan_flow: 200 * litres,
    fan_pressure: 80 * pascals,
  }
}

// The same picks settle at these flows if the fan is 5% stronger.
fn stronger_plan() -> Plan {
  Plan {
    ..balanced_plan(),
    flows: [210 * litres, 105 * litres, 105 * litres],
    losses: [21 * pascals, 63 * pascals, 63 * pascals],
    fan_flow: 210 * litres,
    fan_pressure: 84 * pascals,
  }
}

const stronger_fan = "[[0, 84], [400, 84]]"

test "a plan that was worked by hand passes" {
  expect check(job_with([]), balanced_plan())
  expect check(job_with([new_fan(stronger_fan)]), stronger_plan())
}

test "a duct that's too deep, or too fast at either airflow, doesn't pass" {
  expect not check(job_with([(`"depth": 250`, `"depth": 249`)]), balanced_plan())
  expect not check(job_with([(`"max_speed": 4`, `"max_speed": 3.18`)]), balanced_plan())

  slow = (`"max_speed": 4`, `"max_speed": 3.19`)
  expect check(job_with([slow]), balanced_plan())
  expect not check(job_with([slow, new_fan(stronger_fan)]), stronger_plan())
}

test "a path that loses more than the fan provides doesn't pass, though its room is in tolerance" {
  plan = Plan {
    ..balanced_plan(),
    flows: [190 * litres, 95 * litres, 95 * litres],
    losses: [19 * pascals, 57 * pascals, 57 * pascals],
    fan_flow: 190 * litres,
    fan_pressure: 76 * pascals,
  }

  job = job_with([new_fan("[[0, 76], [400, 76]]")])
  expect check_rooms(job.network, plan)
  expect not check(job, plan)
}

test "a room may be at the edge of its tolerance, but not past it" {
  expect check(job_with([new_fan(stronger_fan), (`percent": 10`, `percent": 5`)]), stronger_plan())
  expect not check(
    job_with([new_fan(stronger_fan), (`percent": 10`, `percent": 4.99`)]),
    stronger_plan(),
  )
}

test "flows that the network wouldn't settle at don't pass" {
  expect not check(job_with([]), stronger_plan())

  var plan = balanced_plan()
  plan.picks[1].setting = 0
  plan.losses[1] = each(20, 60) * pascals  // What it would lose, or what would balance.
  expect not check(job_with([]), plan)

  // This would balance the pressures, but only by losing air at the junction.
  leaky = Plan {
    ..balanced_plan(),
    flows: [240 * litres, 100 * litres, 100 * litres],
    losses: [24 * pascals, 60 * pascals, 60 * pascals],
    fan_flow: 240 * litres,
    fan_pressure: 84 * pascals,
  }

  expect not check(job_with([new_fan(stronger_fan)]), leaky)
}

test "a fan may run anywhere on a drop that's within a unit of its airflow, but no further" {
  for (drop, passes) in [
    ("[200, 500], [200.000001, 0]", true),
    ("[199.999999, 500], [200, 80], [200.000001, 0]", true),
    ("[200.000001, 500], [200.000002, 0]", false),
    ("[200, 500], [200.000001, 80.02]", false),
  ] {
    expect check(job_with([new_fan("[[0, 500], {drop}]")]), balanced_plan()) == passes
  }
}

test "a size, a setting or a section that doesn't exist doesn't pass" {
  var plan = balanced_plan()
  match each(0..3) {
    0 => plan.picks[1].size = 2
    1 => plan.picks[1].setting = 2
    else => plan.picks.truncate(2)
  }

  expect not check(job_with([]), plan)
}

// Whether the plan that was worked by hand passes, with one more field for the near room.
fn passes_with(field: Str) -> Bool {
  check(job_with([(`"length": 5`, "\"length\": 5, {field}")]), balanced_plan())
}

test "a plan only passes in the size or shape that's asked for" {
  expect passes_with(each(`"size": "200 round"`, `"shape": "round"`))
  expect not passes_with(each(`"size": "400x250"`, `"shape": "rectangular"`))
}

test "a plan only passes at the setting that's asked for" {
  expect passes_with(`"setting": "half"`) and not passes_with(`"setting": "open"`)
}

test "a plan only passes if it keeps its joints, but a section from the fan has none" {
  expect passes_with(`"joint": "reducing"`) and not passes_with(`"joint": "same"`)
  expect check(job_with([(`"length": 10`, `"length": 10, "joint": "same"`)]), balanced_plan())
}
