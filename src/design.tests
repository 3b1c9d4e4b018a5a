import random
import ./awkward
import ./model
import ./samples { job_with }

fn first_draft(job: Job) -> Attempt {
  attempt.try_out(job, draft.draft(job, choices.for_job(job), Lessons(job)))
}

test "a trunk is made larger if the air that it really carries would be too fast" {
  // The small size is slow enough for 200 L/s, but this fan would push 206 through it.
  job = job_with([
    (`"length": 10`, `"length": 1, "max_speed": 6.5`),
    ("[[0, 100], [400, 60]]", "[[0, 70], [400, 70]]"),
    (`percent": 10`, `percent": 20`),
  ])
  expect first_draft(job).faults == [(0, :too_fast)]
  expect design(job) is :sized(plan) and plan.picks[0].size == 1
}

test "a small network gets the least metal, and is refused only if no plan is sound" {
  set_time_limit(120s)
  stock = samples.round_stock([140, 170, 250], [0.3, 2.5, 8.0])
  var sized = 0, limited = 0, unbalanced = 0
  for seed in 0..150 {
    var rng = random.new(u64(seed))
    (trunks, rooms) = [(0, 1), (0, 2), (1, 2), (1, 3), (2, 2)][seed % 5]
    pascals = if seed % 3 == 0 { rng.between(1, 15) } else { rng.between(10, 90) }
    job = Job { network: samples.random_network(edit rng, trunks, rooms, pascals, 8), stock }
    least = model.least_metal(job, [])
    outcome = design(job)
    expect (outcome is :sized(_)) == (least is not none)
    match outcome {
      :sized(plan) => {
        expect model.is_sound(job, plan.picks)
        expect least is some(metal) and (model.metal(job, plan.picks) - metal).abs() < 1e-4
        sized += 1
      }
      :limited(_) => limited += 1
      :unbalanced(_) => unbalanced += 1
      :not_found(_) => panic("a network this small is searched in full")
    }
  }

  expect sized >= 20 and limited >= 10 and unbalanced >= 20
}

test "a small network with awkward tables gets a plan, with no more metal than the known one" {
  set_time_limit(120s)
  for seed in 0..400 {
    var rng = random.new(u64(seed))
    known = awkward.plant(edit rng, [awkward.Kind.falling, :humped][seed % 2], Size(1 + seed % 5))
    expect design(known.job) is :sized(plan)
      and model.metal(known.job, plan.picks) <= model.metal(known.job, known.plan.picks) + 1e-4
  }
}

test "a search that runs out of effort doesn't say that nothing fits" {
  // The bounds allow this, but the near room would get 112 L/s.
  job = job_with([(`"length": 5`, `"length": 3`)])
  expect design(job, effort: 0) is :not_found(_)
  expect design(job) is :unbalanced(_)
}
