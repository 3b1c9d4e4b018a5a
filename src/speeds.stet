// Chooses which of the fan's speeds to answer for.
import ./blame { Blame }
import ./budget { Budget }
import ./choices
import ./closest
import ./design { Outcome }
import ./limits
import ./refute
import ./rules { Job, Plan }
import ./units { FanSpeed }

// The job as it would be if its curve were retyped for one of its speeds.
pub fn job_at(job: Job, speed: FanSpeed) -> Job {
  claim job.network.fan.at_speed(speed) == result.network.fan
  claim result.network.sections == job.network.sections
    and result.network.tolerance == job.network.tolerance
    and identical(result.stock, job.stock)

  Job { ..job, network: job.network.at_speed(speed) }
}

// Whether a plan passes the check, or a refusal names its cause, with this job's fan curve.
spec fn is_true_of(job: Job, outcome: Outcome) -> Bool {
  match outcome {
    :sized(plan) => rules.check(job, plan)
    :limited(limit) => limits.find(job) is not none and limits.names_its_cause(job, limit)
    :unbalanced(cause) => is_to_blame(job, cause)
    :not_found(cause) => is_to_blame(job, cause)
  }
}

spec fn is_to_blame(job: Job, cause: Blame) -> Bool {
  opaque

  limits.find(job) is none
    and blame.names_its_cause(job, cause)
    and if closest.combinations(choices.for_job(job).by_section) <= 10_000 {
      closest.is_closest(job, cause.picks())
    }
}

spec fn has_no_plan(job: Job) -> Bool {
  every plan: Plan {
    not (rules.check(job, plan) and refute.has_settled(job, plan))
  }
}

// The search may have missed a plan's sizes and settings at a slower speed where they work too.
// Fixing them in the file would then change the report, so the slowest such speed is taken.
fn slow_down(job: Job, found_at: FanSpeed, take plan: Plan) -> (FanSpeed, Outcome) {
  proved require job.network.fan_speeds.has(found_at), rules.check(job_at(job, found_at), plan)
  claim job.network.fan_speeds.has(result.0) and result.0 <= found_at
  claim result.1 is :sized(kept) and rules.check(job_at(job, result.0), kept)

  for speed in job.network.fan_speeds {
    if speed >= found_at { break }
    slowed = job_at(job, speed)
    tried = closest.try_if_attempt(slowed, copy plan.picks) else continue
    if tried.plan(slowed) is some(slower) { return (speed, :sized(slower)) }
  }

  (found_at, :sized(plan))
}

// Returns the plan at the slowest speed where one is found. Failing that, it's the refusal at the
// slowest speed that's strong enough, or else at the fastest.
pub fn choose(job: Job, budget: Budget = Budget {}) -> (FanSpeed, Outcome) {
  claim job.network.fan_speeds.has(result.0)
  claim is_true_of(job_at(job, result.0), result.1)

  // No plan that the search would find is passed over, for a faster one or for a refusal.
  claim every speed in job.network.fan_speeds {
    if job_at(job, speed) returns slowed and design.design(slowed, budget) returns found {
      if found is :sized(_) { result.1 is :sized(_) and result.0 <= speed }
    }
  }

  // It only says that nothing fits if nothing does, at any of the speeds.
  claim if result.1 is :limited(_) | :unbalanced(_) {
    every speed in job.network.fan_speeds { has_no_plan(job_at(job, speed)) }
  }

  // A refusal only passes over speeds that aren't strong enough.
  claim if result.1 is not :sized(_) {
    every speed in job.network.fan_speeds {
      if speed < result.0 { limits.find(job_at(job, speed)) is not none }
    }
  }

  // If its own isn't either, it's the fastest.
  claim if result.1 is :limited(_) {
    every speed in job.network.fan_speeds { speed <= result.0 }
  }

  listed = job.network.fan_speeds
  var refusal: (FanSpeed, Outcome)? = none, may_have_plan = false
  for at, speed in listed {
    invariant every done in 0..at {
      if job_at(job, listed[done]) returns slowed and design.design(slowed, budget) returns found {
        found is not :sized(_)
      }
    }

    invariant may_have_plan or every done in 0..at { has_no_plan(job_at(job, listed[done])) }
    invariant if refusal is some((named, outcome)) {
      listed.has(named)
        and outcome is not :sized(_)
        and is_true_of(job_at(job, named), outcome)
        and every each in listed {
          if each < named { limits.find(job_at(job, each)) is not none }
        }
    }

    // Until a speed is strong enough, the refusal is the latest speed's.
    invariant if refusal is none { at == 0 and not may_have_plan }
    invariant if refusal is some((named, :limited(_))) {
      at > 0 and named == listed[at - 1] and not may_have_plan
    }

    slowed = job_at(job, speed)

    // Once there's a refusal to give, all that matters is whether another speed has a plan.
    has_refusal = refusal is some((_, :unbalanced(_) | :not_found(_)))
    if has_refusal and design.is_hopeless(slowed) { continue }

    outcome = design.design(slowed, budget)
    if outcome is :sized(plan) { return slow_down(job, speed, plan) }
    if outcome is :not_found(_) { may_have_plan = true }
    if not has_refusal { refusal = (speed, outcome) }
  }

  (speed, outcome) = refusal else panic("the job lists a speed")

  // It mustn't be said that nothing fits while a faster speed may have a plan.
  if may_have_plan and outcome is :unbalanced(cause) {
    prove is_true_of(job_at(job, speed), outcome)
    prove is_to_blame(job_at(job, speed), cause)
    return (speed, :not_found(cause))
  }

  (speed, outcome)
}
