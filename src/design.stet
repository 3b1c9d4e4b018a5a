// Decides what to tell the user about a job.
import ./attempt { Attempt }
import ./blame { Blame }
import ./bounds { Bounds }
import ./budget { Budget }
import ./choices { Choices }
import ./closest
import ./dampers
import ./drafting
import ./exhaustive
import ./limits { Limit }
import ./refute
import ./rules { Job, Plan }
import ./sound

pub type Outcome = sized(Plan) | limited(Limit) | unbalanced(Blame) | not_found(Blame)

// Whether the limits or the bounds rule out every plan. It's far quicker than finding what to name.
pub fn is_hopeless(job: Job) -> Bool {
  claim if result {
    every plan: Plan { not rules.check(job, plan) }
  }

  if limits.find(job) is not none { return true }
  prove every plan: Plan {
    if rules.check(job, plan) { sound.is_sound(job, plan) }
  } by {
    sound.follows_from_check(job, plan)
  }

  Bounds(job, choices.for_job(job)).at_fan() is none
}

// The search for a plan, in a job that `limits.find` has let through.
type Search {
  job: read Job,
  budget: Budget,
  options: Choices,
  bounds: Bounds,
  best: Attempt,
  is_ruled_out: Bool = false,  // whether it has been shown that there's no plan
}

fn Search.new(job: Job, budget: Budget) -> Search {
  options = choices.for_job(job)
  bounds = Bounds(job, options)
  Search { job, budget, best: drafting.first(job, options, bounds, budget), options, bounds }
}

// This runs even if the draft is a plan, since in a small network it may find one with less metal.
fn Search.try_every_plan(edit self) -> Plan? {
  to_beat = if @best.is_plan(@job) { some(@best) } else { none }
  findings = exhaustive.search(@job, @options, @bounds, to_beat, @budget.exhaustive)
  if findings.best is some(smallest) {
    return smallest.plan(@job) else panic("it has passed the check")
  }

  @is_ruled_out = findings.is_complete
  none
}

fn Search.draft_afresh(edit self) -> Plan? {
  if @is_ruled_out { return none }
  @best = drafting.afresh(@job, @options, @best, @budget)
  @best.plan(@job)
}

// This runs even if every plan is ruled out, since a refusal shows the closest attempt.
fn Search.find_closest(edit self) -> Plan? {
  proved require @options.are_the_usable_ones(@job)

  @best = attempt.try_out(@job, closest.find(@job, @options, @best, @budget.closest))
  @best.plan(@job)
}

// It only gives a plan, and never another attempt, so the closest is still the one that's shown.
fn Search.set_dampers(self) -> Plan? {
  if @is_ruled_out { return none }
  dampers.set(@job, @options, @best.picks, @budget.dampers)
}

pub fn design(job: Job, budget: Budget = Budget {}) -> Outcome {
  claim if result is :sized(plan) { rules.check(job, plan) }
  claim if result is :limited(_) {
    every plan: Plan { not rules.check(job, plan) }
  }

  claim if result is :unbalanced(_) {
    every plan: Plan {
      not (rules.check(job, plan) and refute.has_settled(job, plan))
    }
  }

  claim (result is :limited(_)) == (limits.find(job) is not none)
  claim if result is :limited(limit) { limits.names_its_cause(job, limit) }
  claim if result is :unbalanced(cause) | :not_found(cause) { blame.names_its_cause(job, cause) }
  claim if result is :unbalanced(cause) | :not_found(cause)
      and closest.combinations(choices.for_job(job).by_section) <= 10_000 {
    closest.is_closest(job, cause.picks())
  }

  if limits.find(job) is some(limit) { return :limited(limit) }

  // It begins with a draft. Each stage goes on from the best attempt so far, until one has a plan.
  var search = Search(job, budget)
  found = search.try_every_plan()
    else search.draft_afresh()
    else search.find_closest()
    else search.set_dampers()
  if found is some(plan) { return :sized(plan) }

  prove every plan: Plan {
    if rules.check(job, plan) { sound.is_sound(job, plan) }
  } by {
    sound.follows_from_check(job, plan)
  }

  cause = blame.find(job, search.best)
  if search.is_ruled_out { :unbalanced(cause) } else { :not_found(cause) }
}
