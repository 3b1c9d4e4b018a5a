// Makes one draft after another, and tries each out, so that the next can learn from it.
import ./attempt { Attempt }
import ./bounds { Bounds }
import ./budget { Budget }
import ./choices { Choices }
import ./draft
import ./lessons { Lessons }
import ./rules { Job }

const first_drafts = 60
const drafts_in_a_restart = 8

// If the bounds rule out every plan, a few drafts are enough to show where the trouble is.
const drafts_if_hopeless = 15

// With more sections than this, the fresh starts could take minutes, so they aren't made.
const max_sections_to_restart = 1000

fn affordable_drafts(job: Job, options: Choices, budget: Budget) -> Int {
  effort = max(budget.drafts, budget.drafts_per_section * job.network.sections.size)
  effort.ceil_div(draft.effort(job, options))
}

// Drafts again until there's no fault to learn from. Failing that, returns the best of its drafts.
fn best_draft(job: Job, options: Choices, max_drafts: Int, lean: F64 = 0.0) -> Attempt {
  claim attempt.lists_its_faults(job, result)

  var lessons = Lessons(job, lean)
  var last = attempt.try_out(job, draft.draft(job, options, lessons))
  var best = last, made = 1
  while not last.is_faultless() {
    if last.beats(job, best) { best = last }
    if made >= max_drafts { return best }
    lessons.learn(job, last)
    last = attempt.try_out(job, draft.draft(job, options, lessons))
    made += 1
  }

  last
}

// Starts from the required airflows.
pub fn first(job: Job, options: Choices, bounds: Bounds, budget: Budget) -> Attempt {
  wanted = if bounds.at_fan() is none { drafts_if_hopeless } else { first_drafts }
  best_draft(job, options, min(wanted, affordable_drafts(job, options, budget)))
}

// Each draft stays near the airflows of the one before, so they can all miss a plan that runs the
// fan elsewhere on its curve. This starts afresh from airflows across the tolerance, the nearest
// first. It returns the first plan, or else the best of its attempts and `drafted`.
pub fn afresh(job: Job, options: Choices, take drafted: Attempt, budget: Budget) -> Attempt {
  if job.network.sections.size > max_sections_to_restart { return drafted }
  var best = drafted, drafts_left = affordable_drafts(job, options, budget) - first_drafts
  for tenths in 1..=8 {
    for lean in [F64(tenths) / 10.0, -F64(tenths) / 10.0] {
      if drafts_left < drafts_in_a_restart { return best }
      drafts_left -= drafts_in_a_restart
      tried = best_draft(job, options, drafts_in_a_restart, lean)
      if tried.beats(job, best) { best = tried }
      if best.is_plan(job) { return best }
    }
  }

  best
}
