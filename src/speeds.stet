// Chooses which of the fan's speeds to answer for.
import ./design { Outcome }
import ./rules { Job }
import ./units { FanSpeed }

// The job as it would be if its curve were retyped for one of its speeds.
pub fn job_at(job: Job, speed: FanSpeed) -> Job {
  Job { ..job, network: job.network.at_speed(speed) }
}

// Returns the plan at the slowest speed where one is found. Failing that, it's the refusal at the
// slowest speed that's strong enough, or else at the fastest.
pub fn choose(job: Job) -> (FanSpeed, Outcome) {
  var refusal: (FanSpeed, Outcome)? = none, may_have_plan = false
  for speed in job.network.fan_speeds {
    outcome = design.design(job_at(job, speed))
    if outcome is :sized(_) { return (speed, outcome) }
    if outcome is :not_found(_) { may_have_plan = true }
    if refusal is none | some((_, :limited(_))) { refusal = (speed, outcome) }
  }

  (speed, outcome) = refusal else panic("the job lists a speed")

  // It mustn't be said that nothing fits while a faster speed may have a plan.
  if may_have_plan and outcome is :unbalanced(cause) { return (speed, :not_found(cause)) }
  (speed, outcome)
}
