import ./choices
import ./lessons { Lessons }
import ./samples { job_with }

// Each section's size and setting, with -1 for no damper.
fn drafted(changes: [(Str, Str)]) -> List<(Int, Int)> {
  job = job_with(changes)
  draft(job, choices.for_job(job), Lessons(job)).map(pick => (Int(pick.size), pick.setting else -1))
}

test "the near room's damper absorbs its surplus" {
  expect drafted([]) == [(1, -1), (0, 1), (0, 0)]
}

test "a duct is only as large as the fan needs it to be" {
  fast = (`"max_speed": 4`, `"max_speed": 8`)
  expect drafted([fast]) == [(1, -1), (0, 1), (0, 0)]
  expect drafted([fast, ("[[0, 100], [400, 60]]", "[[0, 160], [400, 120]]")])
    == [(0, -1), (0, 1), (0, 0)]
}

test "a branch is made larger when that's the only way for its damper to balance it" {
  // The small size loses 160 Pa or more here, and the large one loses 40 or 60.
  expect drafted([(`"length": 5`, `"length": 40`)]) == [(1, -1), (1, 1), (0, 0)]
}

test "no path loses more than the fan provides, even by less than the tolerance" {
  // The small size would lose 61 Pa of the 60 that are left.
  expect drafted([(`"length": 5`, `"length": 15.25`)])[1].0 == 1
}
