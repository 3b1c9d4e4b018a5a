import random
import ./awkward
import ./model
import ./network { Network }
import ./samples { job_with, new_fan, with_speeds }

fn retyped(job: Job, speed: FanSpeed) -> Job {
  fan = model.slowed(job.network.fan, speed)
  Job { ..job, network: Network(fan, job.network.tolerance, job.network.sections) }
}

test "the speed is the slowest with a plan, or the slowest that's strong enough, or the fastest" {
  set_time_limit(120s)
  var sized = 0, limited = 0, unbalanced = 0, passed_over = 0
  for seed in 0..150 {
    var rng = random.new(u64(seed))
    job = samples.demanding_job(seed)
    listed: List<FanSpeed> = [rng.between(86, 100), rng.between(40, 70), rng.between(71, 85)]
    with_plan = listed.filter(each => model.least_metal(retyped(job, each), []) is not none)
    strong = listed.filter(each => model.is_strong_enough(retyped(job, each)))

    (speed, outcome) = choose(with_speeds(job, listed))
    expect speed == (with_plan.min() else strong.min() else listed[0])
    match outcome {
      :sized(plan) => {
        expect model.is_sound(retyped(job, speed), plan.picks)
        sized += 1
        if speed != strong.min() { passed_over += 1 }
      }
      :limited(_) => {
        expect strong.is_empty()
        limited += 1
      }
      :unbalanced(cause) => {
        expect with_plan.is_empty() and not strong.is_empty()
        expect cause is :faults(shown) and model.attempts(retyped(job, speed), []).all(other => {
          model.miss(retyped(job, speed), shown.picks) <= other.0 + 1e-6
        })

        unbalanced += 1
      }
      :not_found(_) => panic("a network this small is searched in full")
    }
  }

  expect sized >= 20 and limited >= 20 and unbalanced >= 20 and passed_over >= 3
}

test "the slowest speed with a plan is chosen, even if a faster one needs less metal" {
  // At full speed the fan can afford the small size for the main duct.
  job = job_with([new_fan("[[0, 142], [800, 142]]"), (`speed": 4`, `speed": 7`)])
  expect choose(with_speeds(job, [100])) is (100, :sized(fast)) and fast.picks[0].size == 0
  expect choose(with_speeds(job, [100, 76])) is (76, :sized(slow)) and slow.picks[0].size == 1
}

test "a speed whose curve misses the required airflow, at either end, isn't strong enough" {
  job = job_with([new_fan("[[250, 900], [400, 900]]")])
  expect choose(with_speeds(job, [40, 60, 70, 100])) is (60, :unbalanced(_))
  expect choose(with_speeds(job, [40, 90, 100])) is (100, :limited(:off_fan_curve(_)))
}

test "if no size suits a section, the refusal is for the fastest speed" {
  job = job_with([(`"depth": 250`, `"depth": 200`)])
  expect choose(with_speeds(job, [90, 95, 50])) is (95, :limited(:no_size(_)))
}

test "a plan that also works at a slower speed, where the search misses it, is given there" {
  set_time_limit(120s)
  var rng = random.new(885)
  job = with_speeds(awkward.plant(edit rng, :wild, 4).job, [100, 99, 10])
  expect design.design(job_at(job, 99), samples.hasty) is :not_found(_)

  (speed, :sized(plan)) = choose(job, samples.hasty) else panic("a plan is found at full speed")
  expect speed == 99 and rules.check(job_at(job, 99), plan)
}
