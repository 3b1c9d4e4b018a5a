import ./samples { job_with }

fn first_draft(job: Job) -> Attempt {
  attempt.try_out(job, draft.draft(job, choices.for_job(job), Lessons(job)))
}

test "a trunk is made larger if the air that it really carries would be too fast" {
  // The small size is slow enough for 200 L/s, but this fan would push 206 through it.
  job = job_with([
    (`"length": 10`, `"length": 1, "max_speed": 6.5`),
    ("[[0, 100], [400, 60]]", "[[0, 70], [400, 70]]"),
    (`percent": 10`, `percent": 20`),
  ])
  expect first_draft(job).faults == [(0, :too_fast)]
  expect design(job) is :sized(plan) and plan.picks[0].size == 1
}
