import ./catalog
import ./samples { job_with }

fn tried(job: Job, near_setting: Size) -> Attempt {
  try_out(job, [
    Pick { size: 1, setting: none },
    Pick { size: 0, setting: near_setting },
    Pick { size: 0, setting: 0 },
  ])
}

// In percent, with a fan that gives each room 120 L/s.
fn flooded_miss(changes: [(Str, Str)]) -> F64 {
  tried(job_with([("[[0, 100], [400, 60]]", "[[0, 96], [400, 96]]")] + changes), 1).miss / 1e7
}

test "a miss adds up the rooms, the trunks and the fan, but only a room has a tolerance" {
  expect tried(job_with([]), 1).miss == 0.0
  expect flooded_miss([]) == 10.0 + 10.0
  expect flooded_miss([(`"length": 10`, `"length": 10, "max_speed": 2.3`)]) == 20.0 + 5.0
  expect flooded_miss([("[400, 96]", "[236, 96]")]) == 20.0 + 2.0
}

test "a room that's beyond two limits counts once, from the tighter one" {
  // At this speed, its duct carries 103.67 L/s.
  expect flooded_miss([(`"length": 5`, `"length": 5, "max_speed": 3.3`)]).to_fixed(2) == "26.33"
}

test "an attempt that settles is closer than one that doesn't, even with more metal" {
  var job = job_with([("[400, 60]", "[400, 100]")])
  far_out = tried(job, 0)

  lossless = `{"diameter": 100, "friction": [[0, 0], [400, 0]], `
    + `"bends": {"elbow": [[0, 0], [400, 0]]}, "damper": {"open": [[0, 0], [400, 0]]}}`
  job.stock = List.filled(2, catalog.read(`{"sizes": [` + lossless + "]}")[0])
  unsettled = tried(job, 0)
  expect far_out.is_closer_than(unsettled) and not unsettled.is_closer_than(far_out)
}
