// Decides what to tell the user about a job.
import ./attempt { Attempt }
import ./choices
import ./draft
import ./limits { Limit }
import ./rules { Job, Plan }

pub type Outcome = sized(Plan) | limited(Limit) | not_found(closest: Attempt)

pub fn design(job: Job) -> Outcome {
  claim if result is :sized(plan) { rules.check(job, plan) }
  claim if result is :limited(_) {
    every plan: Plan { not rules.check(job, plan) }
  }

  if limits.find(job) is some(limit) { return :limited(limit) }
  closest = attempt.try_out(job, draft.draft(job.network, choices.for_job(job)))
  if closest.plan(job) is some(plan) { :sized(plan) } else { :not_found(closest) }
}
