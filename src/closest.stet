// Finds the attempt to show when the other searches have found no plan. They pass over whatever
// can't be a plan, so they may never have tried it.
part proofs/closest

import random
import ./attempt { Attempt }
import ./choices { Choice, Choices }
import ./duct
import ./rules { Job, Pick }

// Up to this many combinations of sizes and settings, every one is tried.
const max_combinations = 10_000

// How many times the search of a larger job starts again, if it has the effort left.
const max_restarts = 100

// Whether the picks keep every joint, and every limit at the required airflows, the fan's included.
spec fn is_attempt(job: Job, picks: List<Pick>) -> Bool {
  picks.size == job.network.sections.size
    and every at, pick in picks { choices.is_usable(job, at, pick) }
    and rules.every_joint_is_kept(job, picks)
    and rules.is_within_fan(job.network, rules.open_losses(job, picks))
}

pub spec fn is_closest(job: Job, picks: List<Pick>) -> Bool {
  is_attempt(job, picks) and every other: List<Pick> {
    if is_attempt(job, other) {
      not attempt.try_out(job, other).is_closer_than(attempt.try_out(job, picks))
    }
  }
}

pub spec fn combinations(by_section: [List<Choice>]) -> Int {
  claim result >= 0

  each = by_section.first() else return 1
  each.size * combinations(by_section[1..])
}

// Returns none if a joint is broken, or a path would lose more than the fan provides.
pub fn try_if_attempt(job: Job, take picks: List<Pick>) -> Attempt? {
  if not rules.check_joints(job, picks) { return none }
  if not rules.check_fan(job.network, rules.open_losses(job, picks)) { return none }
  attempt.try_out(job, picks)
}

// Returns none if there are too many to try.
fn count_combinations(by_section: [List<Choice>]) -> Int? {
  require every each in by_section { each.size > 0 }
  claim match result {
    some(count) => count == combinations(by_section)
    none => combinations(by_section) > max_combinations
  }

  var count = 1
  for at, each in by_section {
    invariant count >= 1 and count * combinations(by_section[at..]) == combinations(by_section)

    proof has_a_combination(by_section[at + 1..])
    count *= each.size
    if count > max_combinations { return none }
  }

  count
}

// Reads `number` as having a digit for each section, which says what its choice is.
fn combination(by_section: [List<Choice>], number: Int) -> List<Pick> {
  require number >= 0
  claim is_combination(by_section, result) and result == numbered(by_section, number)

  var picks = List<Pick>(), rest = number
  for at, each in by_section {
    invariant is_combination(by_section[..at], picks) and rest >= 0
    invariant picks + numbered(by_section[at..], rest) == numbered(by_section, number)

    picks.push(each[rest % each.size].pick)
    rest /= each.size
  }

  picks
}

fn best_of_all(job: Job, options: Choices, count: Int) -> Attempt {
  proved require options.are_the_usable_ones(job), count == combinations(options.by_section)
  claim is_closest(job, result.picks) or result.is_plan(job)

  var best: Attempt? = none
  for number in 0..count {
    invariant if best is some(found) {
      is_attempt(job, found.picks) and identical(found, attempt.try_out(job, found.picks))
    }

    invariant every picks: List<Pick> {
      if is_attempt(job, picks) and number_of(options.by_section, picks) < number {
        best is some(found)
          and (found.is_plan(job) or not attempt.try_out(job, picks).is_closer_than(found))
      }
    }

    tried = try_if_attempt(job, combination(options.by_section, number)) else continue
    if best is some(other) and not tried.beats(job, other) { continue }
    best = tried
  }

  best else panic("the easiest sizes are within the fan's pressure")
}

// Searches near an attempt, in a job that has too many to try them all.
type Tuner { job: read Job, options: read Choices, effort_left: Int }

// About what a try costs. It reads each section's tables in each of the solver's `passes`, for each
// setting to find the open one, and a few times more.
fn effort_of_try(job: Job, passes: Int) -> Int {
  settings = job.stock.map(size => size.settings.size).max() else panic("a catalog has a size")
  tables = job.network.sections.sum(section => 2 + section.bends.size)
  (passes + settings + 3) * (2 * tables + job.network.fan.rows.size)
}

// The choice for section `at` that's most like `pick`, among the possible sizes that suit.
fn Tuner.nearest(self, at: Size, pick: Pick, suits: fn(Size) -> Bool) -> Pick? {
  area = duct.fine_area(@job.stock[pick.size].shape)
  @options.by_section[at]
    .map(choice => choice.pick)
    .filter(other => @options.is_possible(at, other.size) and suits(other.size))
    .min_by(other => {
      ((duct.fine_area(@job.stock[other.size].shape) - area).abs(), other.setting != pick.setting)
    })
}

// Resizes the sections on the way back to the fan, as far as the joints after them call for.
fn Tuner.fit_feeders(self, edit picks: List<Pick>, changed: Size) {
  var at = changed
  while @job.network.sections[at].parent is some(parent) {
    size = picks[at].size
    if rules.keeps_joint(@job, at, picks[parent].size, size) { return }
    picks[parent] = @nearest(
      parent,
      picks[parent],
      feeder => rules.keeps_joint(@job, at, feeder, size),
    ) else return
    at = parent
  }
}

// Resizes sections from the fan outward, so that every joint is kept.
fn Tuner.fit_branches(self, edit picks: List<Pick>) {
  for at in 0..picks.size {
    (pick, feeder) = (picks[at], rules.feeder_size(@job, picks, at))
    if @options.is_possible(at, pick.size) and rules.keeps_joint(@job, at, feeder, pick.size) {
      continue
    }

    picks[at] = @nearest(at, pick, size => rules.keeps_joint(@job, at, feeder, size))
      else panic("a possible size leaves each of its branches a choice")
  }
}

// Mends any broken joints first. Returns none if the picks still aren't an attempt, or if the
// effort is used up.
fn Tuner.try_picks(edit self, take picks: List<Pick>) -> Attempt? {
  if @effort_left <= 0 { return none }
  @fit_branches(edit picks)
  tried = try_if_attempt(@job, picks)
  @effort_left -= effort_of_try(@job, tried?.airflow.passes else 0)
  tried
}

fn Tuner.try_change(edit self, from: Attempt, at: Size, pick: Pick) -> Attempt? {
  if @effort_left <= 0 or from.picks[at] == pick { return none }
  if not @options.is_possible(at, pick.size) { return none }
  var picks = from.picks
  picks[at] = pick
  @fit_feeders(edit picks, at)
  @try_picks(picks)
}

// The effort may not reach every section, so those with a fault come first.
fn faulty_first(job: Job, tried: Attempt) -> List<Size> {
  Set.of(tried.faults.map(fault => fault.0) + job.network.indexes()).keys()
}

// Changes one section at a time, other than `held`, for as long as that helps. Others change
// with it where the joints call for that, or a corridor of one size could never be resized.
fn Tuner.descend(edit self, take start: Attempt, held: Size?) -> Attempt {
  var best = start
  loop {
    before = copy best.picks
    for at in faulty_first(@job, best) {
      if at == held { continue }
      for choice in @options.by_section[at] {
        tried = @try_change(best, at, choice.pick) else continue
        if tried.beats(@job, best) { best = tried }
      }
    }

    if best.picks == before { return best }
  }
}

fn Tuner.improve(edit self, take start: Attempt) -> Attempt {
  var best = @descend(start, none)

  // A change that's no help alone may help once the other sections are changed to suit it.
  for at in faulty_first(@job, best) {
    for choice in @options.by_section[at] {
      changed = @try_change(best, at, choice.pick) else continue
      tried = @descend(changed, at)
      if tried.beats(@job, best) { best = @descend(tried, none) }
    }
  }

  // A closer attempt may differ in every room. The seed is fixed, so that the report is too.
  var rng = random.new(0)
  for _ in 0..max_restarts {
    picks = @options.by_section.map(each => each[rng.below(each.size)].pick)
    fresh = @try_picks(picks) else continue
    tried = @descend(fresh, none)
    if tried.beats(@job, best) { best = tried }
  }

  best
}

// `drafted` is the closest so far. `effort` only limits a job with too many combinations to try
// them all. The result may turn out to be a plan.
pub fn find(job: Job, options: Choices, take drafted: Attempt, effort: Int) -> List<Pick> {
  proved require options.are_the_usable_ones(job)
  claim if combinations(options.by_section) <= max_combinations {
    is_closest(job, result) or attempt.try_out(job, result).is_plan(job)
  }

  if count_combinations(options.by_section) is some(count) {
    return best_of_all(job, options, count).picks
  }

  var tuner = Tuner { job, options, effort_left: effort }
  tuner.improve(drafted).picks
}
