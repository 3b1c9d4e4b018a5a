import ./samples { job_with, new_fan }

test "the easiest size is the one that's best for the worst path through it" {
  // The larger size loses more here, but only it can be followed by the size that loses least.
  var job = job_with([
    new_fan("[[0, 1], [400, 1]]"),
    (`"max_speed": 4`, `"max_speed": 8, "joint": "reducing"`),
    (`"length": 10`, `"length": 1, "depth": 200`),
    (`"bends": ["elbow"], `, ""),
  ])
  var rough = Stock { ..job.stock[0], shape: :rectangular(500, 200) }
  rough.friction.rows[1].pressure *= 2

  // Of two that tie, the first is taken.
  job.stock.append([rough, Stock { ..rough, shape: :rectangular(600, 200) }])
  expect find(job) is some(:fan_too_weak(short)) and short.sizes == [2, 1, 1]
}
