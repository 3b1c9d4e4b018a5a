// Decides what to tell the user about a job.
import ./attempt { Attempt }
import ./blame { Blame }
import ./bounds { Bounds }
import ./choices { Choices }
import ./closest
import ./dampers
import ./draft
import ./exhaustive
import ./lessons { Lessons }
import ./limits { Limit }
import ./refute
import ./rules { Job, Plan }
import ./sound

pub type Outcome = sized(Plan) | limited(Limit) | unbalanced(Blame) | not_found(Blame)

// About half a second's work. It isn't a time limit, so that a job always gets the same answer.
pub const default_effort = 20_000_000

// With more sections than this, the fresh starts could take minutes, so they aren't made.
const max_sections_to_restart = 1000

const first_drafts = 60
const drafts_in_a_restart = 8

// How many drafts there's time for. It's about eight seconds' work, or more for a building that's
// so large that an ordinary catalog would need more.
fn affordable_drafts(job: Job, options: Choices) -> Int {
  max(10_000_000, 8000 * job.network.sections.size).ceil_div(draft.effort(job, options))
}

// Drafts again until there's no fault to learn from. Failing that, returns the best of its drafts.
fn best_draft(job: Job, options: Choices, max_drafts: Int, lean: F64 = 0.0) -> Attempt {
  claim attempt.lists_its_faults(job, result)

  var lessons = Lessons(job, lean)
  var last = attempt.try_out(job, draft.draft(job, options, lessons))
  var best = last, made = 1
  while not last.is_faultless() {
    if last.beats(job, best) { best = last }
    if made >= max_drafts { return best }
    lessons.learn(job, last)
    last = attempt.try_out(job, draft.draft(job, options, lessons))
    made += 1
  }

  last
}

// Each draft stays near the airflows of the one before, so they can all miss a plan that runs the
// fan elsewhere on its curve. This starts afresh from airflows across the tolerance, the nearest
// first. It returns the first plan, or else the closest of its attempts and `drafted`.
fn draft_afresh(job: Job, options: Choices, take drafted: Attempt) -> Attempt {
  if job.network.sections.size > max_sections_to_restart { return drafted }
  var best = drafted, drafts_left = affordable_drafts(job, options) - first_drafts
  for tenths in 1..=8 {
    for lean in [F64(tenths) / 10.0, -F64(tenths) / 10.0] {
      if drafts_left < drafts_in_a_restart { return best }
      drafts_left -= drafts_in_a_restart
      tried = best_draft(job, options, drafts_in_a_restart, lean)
      if tried.beats(job, best) { best = tried }
      if best.is_plan(job) { return best }
    }
  }

  best
}

// Whether the limits or the bounds rule out every plan. It's far quicker than finding what to name.
pub fn is_hopeless(job: Job) -> Bool {
  claim if result {
    every plan: Plan { not rules.check(job, plan) }
  }

  if limits.find(job) is not none { return true }
  prove every plan: Plan {
    if rules.check(job, plan) { sound.is_sound(job, plan) }
  } by {
    sound.follows_from_check(job, plan)
  }

  Bounds(job, choices.for_job(job)).at_fan() is none
}

pub fn design(job: Job, effort: Int = default_effort) -> Outcome {
  claim if result is :sized(plan) { rules.check(job, plan) }
  claim if result is :limited(_) {
    every plan: Plan { not rules.check(job, plan) }
  }

  claim if result is :unbalanced(_) {
    every plan: Plan {
      not (rules.check(job, plan) and refute.has_settled(job, plan))
    }
  }

  claim (result is :limited(_)) == (limits.find(job) is not none)
  claim if result is :limited(limit) { limits.names_its_cause(job, limit) }
  claim if result is :unbalanced(cause) | :not_found(cause) { blame.names_its_cause(job, cause) }
  claim if result is :unbalanced(cause) | :not_found(cause)
      and closest.combinations(choices.for_job(job).by_section) <= 10_000 {
    closest.is_closest(job, cause.picks())
  }

  if limits.find(job) is some(limit) { return :limited(limit) }
  options = choices.for_job(job)
  bounds = Bounds(job, options)

  // If the bounds rule out every plan, a few drafts are enough to show where the trouble is.
  wanted = if bounds.at_fan() is none { 15 } else { first_drafts }
  var drafted = best_draft(job, options, min(wanted, affordable_drafts(job, options)))
  to_beat = if drafted.is_plan(job) { some(drafted) } else { none }
  findings = exhaustive.search(job, options, bounds, to_beat, effort)
  if findings.best is some(best) {
    return :sized(best.plan(job) else panic("it has passed the check"))
  }

  if not findings.is_complete {
    drafted = draft_afresh(job, options, drafted)
    if drafted.plan(job) is some(found) { return :sized(found) }
  }

  shown = attempt.try_out(job, closest.find(job, options, drafted, effort))
  if shown.plan(job) is some(found) { return :sized(found) }
  if not findings.is_complete and dampers.set(job, options, shown.picks) is some(found) {
    return :sized(found)
  }

  prove every plan: Plan {
    if rules.check(job, plan) { sound.is_sound(job, plan) }
  } by {
    sound.follows_from_check(job, plan)
  }

  cause = blame.find(job, shown)
  if findings.is_complete { :unbalanced(cause) } else { :not_found(cause) }
}
