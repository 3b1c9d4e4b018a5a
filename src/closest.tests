import random
import ./limits
import ./model
import ./network { Joint, Network, Section }
import ./samples

test "10,000 combinations are all tried, each once, and more aren't" {
  var rng = random.new(1)
  job = Job {
    network: samples.random_network(edit rng, 0, 4, 50, 5),
    stock: samples.round_stock([50, 200, 250], [0.3, 1.0, 2.0, 4.0, 8.0]),  // 50 is too fast.
  }

  var by_section = choices.for_job(job).by_section
  expect count_combinations(by_section) == 10_000
  expect Set.of(List.filled_by(10_000, number => combination(by_section, number))).size == 10_000

  by_section[0].push(by_section[0][0])
  expect count_combinations(by_section) is none
}

test "the search for larger jobs mostly finds the closest attempt, and never loses ground" {
  set_time_limit(120s)
  stock = samples.round_stock([170, 250], [0.3, 2.5, 8.0])
  var found = 0
  for seed in 0..40 {
    var rng = random.new(u64(seed))
    job = Job { network: samples.random_network(edit rng, 1, 3, rng.between(60, 120), 2), stock }
    options = choices.for_job(job)
    start = attempt.try_out(job, options.by_section.map(each => each[each.size - 1].pick))
    var tuner = Tuner { job, options, effort_left: 1_000_000 }
    tuned = tuner.improve(start)

    expect model.is_attempt(job, tuned.picks) and not start.is_closer_than(tuned)
    if not attempt.try_out(job, find(job, options, start, 0)).is_closer_than(tuned) { found += 1 }
  }

  expect found >= 38
}

test "the search for larger jobs stops when its effort is used up" {
  var rng = random.new(1)
  job = Job {
    network: samples.random_network(edit rng, 0, 40, 90, 2),
    stock: samples.round_stock([170, 250], [0.3, 2.5, 8.0]),
  }

  options = choices.for_job(job)
  start = attempt.try_out(job, combination(options.by_section, 0))
  var tuner = Tuner { job, options, effort_left: 100_000 }
  expect tuner.improve(start).is_closer_than(start)
  expect -10_000 < tuner.effort_left <= 0
}

test "the search for larger jobs resizes the sections that joints tie together" {
  set_time_limit(120s)
  stock = samples.round_stock([140, 170, 200, 250, 315], [0.3, 4.0])
  var found = 0
  for seed in 0..40 {
    var rng = random.new(u64(seed))
    free = samples.random_network(edit rng, 2, 2, rng.between(15, 40), 2)
    sections = free.sections.map(section => {
      Section { ..section, joint: [Joint.same, :same, :reducing][rng.below(3)] }
    })

    job = Job { network: Network(free.fan, free.tolerance, sections), stock }
    expect limits.find(job) is none
    options = choices.for_job(job)
    start = attempt.try_out(job, options.by_section.map(each => each[each.size - 1].pick))
    var tuner = Tuner { job, options, effort_left: 100_000 }
    tuned = tuner.improve(start)

    expect model.is_attempt(job, tuned.picks) and not start.is_closer_than(tuned)
    if not attempt.try_out(job, find(job, options, start, 0)).is_closer_than(tuned) { found += 1 }
  }

  expect found >= 38
}

test "sizes, shapes and settings narrow the count of combinations, and joints don't" {
  for (field, count) in [
    (`"joint": "same"`, 8),
    (`"shape": "round"`, 4),
    (`"size": "400x250", "setting": "half"`, 2),
  ] {
    job = samples.job_with([(`"length": 5`, "\"length\": 5, {field}")])
    expect count_combinations(choices.for_job(job).by_section) == count
  }
}
