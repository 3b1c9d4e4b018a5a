import random
import ./awkward
import ./budget { Budget }
import ./model
import ./samples

fn set_dampers(job: Job, sized: [Pick]) -> Plan? {
  set(job, choices.for_job(job), sized, Budget {}.dampers)
}

// Sampling can lose one of these plans, whose rooms and tables have next to nothing to spare.
test "the dampers are nearly always set for a known plan's sizes, with awkward tables too" {
  set_time_limit(120s)
  var found = 0
  for seed in 0..100 {
    var rng = random.new(u64(seed))
    known = awkward.plant(edit rng, :falling, Size(1 + seed % 12))
    shut = known.plan.picks.map(pick => Pick { ..pick, setting: pick.setting.map(_ => 2) })
    plan = set_dampers(known.job, shut) else continue
    expect plan.picks.map(pick => pick.size) == shut.map(pick => pick.size)
    found += 1
  }

  expect found >= 98
}

test "a setting that's fixed is kept, and there's no plan if it leaves none" {
  picks = samples.picks_with(near: samples.open)
  free = samples.job_with([])
  expect set_dampers(free, picks) is some(plan) and model.is_sound(free, plan.picks)

  fixed = samples.job_with([(`"length": 5`, `"length": 5, "setting": "open"`)])
  expect set_dampers(fixed, picks) is none
}

test "it gives up when its effort is used up" {
  job = samples.job_with([])
  var setter = Setter { job, tolerance: 0.1, top: level_of(1e8), effort_left: 100 }
  picks = choices.for_job(job).by_section.map(each => each[0].pick)
  expect setter.ways_from_fan(choices.for_job(job), picks, 32) is none
}
