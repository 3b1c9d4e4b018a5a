// Chooses which of the fan's speeds to answer for.
import ./closest
import ./design { Outcome }
import ./rules { Job, Plan }
import ./units { FanSpeed }

// The job as it would be if its curve were retyped for one of its speeds.
pub fn job_at(job: Job, speed: FanSpeed) -> Job {
  Job { ..job, network: job.network.at_speed(speed) }
}

// The search may have missed a plan's sizes and settings at a slower speed where they work too.
// Fixing them in the file would then change the report, so the slowest such speed is taken.
fn slow_down(job: Job, found_at: FanSpeed, take plan: Plan) -> (FanSpeed, Outcome) {
  for speed in job.network.fan_speeds {
    if speed >= found_at { break }
    slowed = job_at(job, speed)
    tried = closest.try_if_attempt(slowed, copy plan.picks) else continue
    if tried.plan(slowed) is some(slower) { return (speed, :sized(slower)) }
  }

  (found_at, :sized(plan))
}

// Returns the plan at the slowest speed where one is found. Failing that, it's the refusal at the
// slowest speed that's strong enough, or else at the fastest.
pub fn choose(job: Job, effort: Int = design.default_effort) -> (FanSpeed, Outcome) {
  var refusal: (FanSpeed, Outcome)? = none, may_have_plan = false
  for speed in job.network.fan_speeds {
    slowed = job_at(job, speed)

    // Once there's a refusal to give, all that matters is whether another speed has a plan.
    has_refusal = refusal is some((_, :unbalanced(_) | :not_found(_)))
    if has_refusal and design.is_hopeless(slowed) { continue }

    outcome = design.design(slowed, effort)
    if outcome is :sized(plan) { return slow_down(job, speed, plan) }
    if outcome is :not_found(_) { may_have_plan = true }
    if not has_refusal { refusal = (speed, outcome) }
  }

  (speed, outcome) = refusal else panic("the job lists a speed")

  // It mustn't be said that nothing fits while a faster speed may have a plan.
  if may_have_plan and outcome is :unbalanced(cause) { return (speed, :not_found(cause)) }
  (speed, outcome)
}
