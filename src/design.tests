import random
import ./awkward
import ./catalog { Stock }
import ./curve { Curve, Row }
import ./draft
import ./lessons { Lessons }
import ./model
import ./network { Network }
import ./samples { job_with, new_fan }

fn first_draft(job: Job) -> Attempt {
  attempt.try_out(job, draft.draft(job, choices.for_job(job), Lessons(job)))
}

test "a trunk is made larger if the air that it really carries would be too fast" {
  // The small size is slow enough for 200 L/s, but this fan would push 206 through it.
  job = job_with([
    (`"length": 10`, `"length": 1, "max_speed": 6.5`),
    new_fan("[[0, 70], [400, 70]]"),
    (`percent": 10`, `percent": 20`),
  ])
  expect first_draft(job).faults == [(0, :too_fast)]
  expect design(job) is :sized(plan) and plan.picks[0].size == 1
}

fn expect_closest(job: Job, cause: Blame) {
  :faults(shown) = cause else panic("these losses rise, so the air settles")
  expect model.is_attempt(job, shown.picks)

  (miss, metal) = (model.miss(job, shown.picks), model.metal(job, shown.picks))
  for (other_miss, other_metal) in model.attempts(job, []) {
    expect miss <= other_miss + 1e-6
    if miss == other_miss { expect metal <= other_metal + 1e-4 }
  }
}

// How many jobs have had each outcome.
data Tally { sized: Int = 0, limited: Int = 0, unbalanced: Int = 0 }

// Compares a job's outcome with the model, which tries every plan.
fn expect_as_modeled(job: Job, edit tally: Tally) {
  least = model.least_metal(job, [])
  outcome = design(job)
  expect (outcome is :sized(_)) == (least is not none)
  match outcome {
    :sized(plan) => {
      expect model.is_sound(job, plan.picks)
      expect least is some(metal) and (model.metal(job, plan.picks) - metal).abs() < 1e-4
      tally.sized += 1
    }
    :limited(_) => {
      expect model.attempts(job, []).is_empty()
      tally.limited += 1
    }
    :unbalanced(cause) => {
      expect_closest(job, cause)
      tally.unbalanced += 1
    }
    :not_found(_) => panic("a network this small is searched in full")
  }
}

// The numbers of trunks and rooms in networks that are small enough for the model.
const small_trees: List<(Size, Size)> = [(0, 1), (0, 2), (1, 2), (1, 3), (2, 2)]

fn three_sizes() -> List<Stock> { samples.round_stock([140, 170, 250], [0.3, 2.5, 8.0]) }

test "a small network gets the least metal, and is refused only if no plan is sound" {
  set_time_limit(120s)
  stock = three_sizes()
  var tally = Tally {}
  for seed in 0..150 {
    var rng = random.new(u64(seed))
    (trunks, rooms) = small_trees[seed % 5]
    pascals = if seed % 3 == 0 { rng.between(1, 15) } else { rng.between(10, 90) }
    job = Job { network: samples.random_network(edit rng, trunks, rooms, pascals, 8), stock }
    expect_as_modeled(job, edit tally)
  }

  expect tally.sized >= 20 and tally.limited >= 10 and tally.unbalanced >= 20
}

test "however steep the fan curve, a small job gets the least metal, or else the closest attempt" {
  set_time_limit(120s)
  stock = three_sizes()
  var tally = Tally {}
  for seed in 0..90 {
    var rng = random.new(u64(seed))
    (trunks, rooms) = small_trees[seed % 5]
    ducts = samples.random_network(edit rng, trunks, rooms, 0, [1, 8][seed % 2])
    job = Job { network: samples.with_constant_airflow(edit rng, ducts), stock }
    expect_as_modeled(job, edit tally)
  }

  expect tally.sized >= 20 and tally.limited == 0 and tally.unbalanced >= 10
}

test "least metal, closest and nothing fits are among the plans that keep what's asked for" {
  set_time_limit(120s)
  var tally = Tally {}
  for seed in 0..300 { expect_as_modeled(samples.demanding_job(seed), edit tally) }
  expect tally.sized >= 40 and tally.limited >= 40 and tally.unbalanced >= 40
}

// A job in which the air can easily run past a speed limit, a table or the fan curve.
fn cramped_job(seed: Int) -> Job {
  var rng = random.new(u64(seed))
  var stock = samples.round_stock([140, 170, 250], [0.3, 6.0])
  stock[1].friction = Curve { rows: stock[1].friction.rows[..4] }
  stock[2].settings[1].loss = Curve { rows: stock[2].settings[1].loss.rows[1..] }

  // This loses just what the largest size does, so only the metal tells their attempts apart.
  stock.insert(0, Stock { ..stock[2], shape: :round(260) })

  (trunks, rooms) = [(0, 2), (1, 2), (1, 3), (2, 2)][seed % 4]
  wide = samples.random_network(edit rng, trunks, rooms, rng.between(10, 90), 2)
  rows = [[0, 97][rng.below(2)], [103, 200][rng.below(2)]].map(percent => {
    pressure = wide.fan.rows[1].pressure * (300 - percent) / 200
    Row { flow: wide.required * percent / 100, pressure }
  })

  Job { network: Network(Curve { rows }, wide.tolerance, wide.sections), stock }
}

test "a small job's refusal shows the attempt with the least miss, and then the least metal" {
  set_time_limit(120s)
  var refused = 0
  for seed in 0..100 {
    job = cramped_job(seed)
    :unbalanced(cause) | :not_found(cause) = design(job) else continue
    expect_closest(job, cause)
    refused += 1
  }

  expect refused >= 50
}

test "a small network with awkward tables gets a plan, with no more metal than the known one" {
  set_time_limit(120s)
  for seed in 0..400 {
    var rng = random.new(u64(seed))
    known = awkward.plant(edit rng, [awkward.Kind.falling, :humped][seed % 2], Size(1 + seed % 5))
    expect design(known.job) is :sized(plan)
      and model.metal(known.job, plan.picks) <= model.metal(known.job, known.plan.picks) + 1e-4
  }
}

test "a job that has a plan is never refused, however its air could settle" {
  set_time_limit(600s)  // Many of these jobs' attempts don't settle, and those are slow to try.
  var sized = 0
  for seed in 0..200 {
    var rng = random.new(u64(seed))
    outcome = design(awkward.plant(edit rng, :wild, Size(1 + seed % 5)).job)
    expect outcome is :sized(_) | :not_found(_)
    if outcome is :sized(_) { sized += 1 }
  }

  expect sized >= 50
}

test "a job that's too large to search in full isn't refused if it has a plan" {
  set_time_limit(120s)
  for seed in 0..6 {
    var rng = random.new(u64(seed))
    job = awkward.plant(edit rng, awkward.Kind.all[seed % 3], 25).job
    expect design(job) is :sized(_) | :not_found(_)
  }
}

// The proof that a refusal is right would hold of a search that never refused.
test "a small network with awkward tables and a falling fan curve gets a definite answer" {
  set_time_limit(120s)
  var beyond_the_bounds = 0
  for seed in 0..300 {
    var rng = random.new(u64(seed))
    var job = awkward.plant(edit rng, :falling, Size(1 + seed % 4)).job
    percent = rng.between(90, 110)
    fan = Curve {
      rows: job.network.fan.rows.map(row => Row { ..row, pressure: row.pressure * percent / 100 }),
    }

    job.network = Network(fan, job.network.tolerance, job.network.sections)

    outcome = design(job)
    expect outcome is not :not_found(_)
    if outcome is :unbalanced(_) and Bounds(job, choices.for_job(job)).at_fan() is not none {
      beyond_the_bounds += 1
    }
  }

  expect beyond_the_bounds >= 30
}

test "a second balance that the solver doesn't reach leaves the question open" {
  // The air runs on to 250 L/s, but would also balance at 190, where the fan curve is rising.
  job = job_with([new_fan("[[180, 60], [200, 92], [250, 100], [400, 0]]")])
  expect design(job) is :not_found(_)
}

test "a fan curve that rises more slowly than the losses can still be ruled out" {
  job = job_with([new_fan("[[180, 81], [220, 91], [400, 0]]")])
  expect Bounds(job, choices.for_job(job)).at_fan() is not none
  expect design(job) is :unbalanced(_)
}

test "a table that's too steep to balance in whole units still gets its plan" {
  var job = job_with([new_fan("[[0, 82], [400, 82]]")])
  job.stock[0].bends["elbow"] = Curve {
    rows: [
      Row { flow: 0, pressure: 0 },
      Row { flow: 100_000_000, pressure: 10_000_000 },
      Row { flow: 100_000_001, pressure: 20_000_000 },
      Row { flow: 400_000_000, pressure: 40_000_000 },
    ],
  }

  expect design(job) is :sized(plan) and plan.flows[2] == 100_000_000
}

test "a search that runs out of effort doesn't say that nothing fits" {
  // The bounds allow this, but the near room would get 112 L/s.
  job = job_with([(`"length": 5`, `"length": 3`)])
  expect design(job, samples.hasty) is :not_found(_)
  expect design(job) is :unbalanced(_)
}

test "an attempt that turns out to be a plan is given as one" {
  set_time_limit(120s)
  var missed_by_drafts = 0
  for seed in 0..300 {
    var rng = random.new(u64(seed))
    job = awkward.plant(edit rng, :falling, 2).job
    options = choices.for_job(job)
    drafted = drafting.first(job, options, Bounds(job, options), Budget {})
    if drafting.afresh(job, options, drafted, Budget {}).is_plan(job) { continue }

    expect design(job, samples.hasty) is :sized(_)
    missed_by_drafts += 1
  }

  expect missed_by_drafts >= 5
}
