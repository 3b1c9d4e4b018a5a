// Decides what to tell the user about a job.
import ./attempt { Attempt }
import ./blame { Blame }
import ./bounds { Bounds }
import ./budget { Budget }
import ./choices { Choices }
import ./closest
import ./dampers
import ./drafting
import ./exhaustive
import ./limits { Limit }
import ./refute
import ./rules { Job, Plan }
import ./sound

pub type Outcome = sized(Plan) | limited(Limit) | unbalanced(Blame) | not_found(Blame)

// Whether the limits or the bounds rule out every plan. It's far quicker than finding what to name.
pub fn is_hopeless(job: Job) -> Bool {
  claim if result {
    every plan: Plan { not rules.check(job, plan) }
  }

  if limits.find(job) is not none { return true }
  prove every plan: Plan {
    if rules.check(job, plan) { sound.is_sound(job, plan) }
  } by {
    sound.follows_from_check(job, plan)
  }

  Bounds(job, choices.for_job(job)).at_fan() is none
}

pub fn design(job: Job, budget: Budget = Budget {}) -> Outcome {
  claim if result is :sized(plan) { rules.check(job, plan) }
  claim if result is :limited(_) {
    every plan: Plan { not rules.check(job, plan) }
  }

  claim if result is :unbalanced(_) {
    every plan: Plan {
      not (rules.check(job, plan) and refute.has_settled(job, plan))
    }
  }

  claim (result is :limited(_)) == (limits.find(job) is not none)
  claim if result is :limited(limit) { limits.names_its_cause(job, limit) }
  claim if result is :unbalanced(cause) | :not_found(cause) { blame.names_its_cause(job, cause) }
  claim if result is :unbalanced(cause) | :not_found(cause)
      and closest.combinations(choices.for_job(job).by_section) <= 10_000 {
    closest.is_closest(job, cause.picks())
  }

  if limits.find(job) is some(limit) { return :limited(limit) }
  options = choices.for_job(job)
  bounds = Bounds(job, options)

  var drafted = drafting.first(job, options, bounds, budget)
  to_beat = if drafted.is_plan(job) { some(drafted) } else { none }
  findings = exhaustive.search(job, options, bounds, to_beat, budget.exhaustive)
  if findings.best is some(best) {
    return :sized(best.plan(job) else panic("it has passed the check"))
  }

  if not findings.is_complete {
    drafted = drafting.afresh(job, options, drafted, budget)
    if drafted.plan(job) is some(found) { return :sized(found) }
  }

  shown = attempt.try_out(job, closest.find(job, options, drafted, budget.closest))
  if shown.plan(job) is some(found) { return :sized(found) }
  if not findings.is_complete
      and dampers.set(job, options, shown.picks, budget.dampers) is some(found) {
    return :sized(found)
  }

  prove every plan: Plan {
    if rules.check(job, plan) { sound.is_sound(job, plan) }
  } by {
    sound.follows_from_check(job, plan)
  }

  cause = blame.find(job, shown)
  if findings.is_complete { :unbalanced(cause) } else { :not_found(cause) }
}
