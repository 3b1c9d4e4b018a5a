// Finds the attempt to show when the other searches have found no plan. They pass over whatever
// can't be a plan, so they may never have tried it.
import ./attempt { Attempt }
import ./choices { Choice, Choices }
import ./rules { Job, Pick }

// Up to this many combinations of sizes and settings, every one is tried.
const max_combinations = 10_000

// Returns none if there are too many to try.
fn count_combinations(by_section: [List<Choice>]) -> Int? {
  var count = 1
  for each in by_section {
    count *= each.size
    if count > max_combinations { return none }
  }

  count
}

// Reads `number` as having a digit for each section, which says what its choice is.
fn combination(by_section: [List<Choice>], number: Int) -> List<Pick> {
  var picks = List<Pick>(), rest = number
  for each in by_section {
    picks.push(each[rest % each.size].pick)
    rest /= each.size
  }

  picks
}

fn best_of_all(job: Job, options: Choices, count: Int) -> Attempt {
  var best: Attempt? = none
  for number in 0..count {
    picks = combination(options.by_section, number)
    if not rules.check_fan(job.network, rules.open_losses(job, picks)) { continue }
    tried = attempt.try_out(job, picks)
    if best is some(other) and not tried.beats(job, other) { continue }
    best = tried
  }

  best else panic("the easiest sizes are within the fan's pressure")
}

// `drafted` is the closest so far. The result may turn out to be a plan.
pub fn find(job: Job, options: Choices, take drafted: Attempt) -> Attempt {
  count = count_combinations(options.by_section) else return drafted
  best_of_all(job, options, count)
}
