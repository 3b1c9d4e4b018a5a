// Tries every plan that the bounds don't rule out. In a small network that finds the plan with the
// least metal, or shows that there's none.
import ./attempt { Attempt }
import ./bounds { Bounds }
import ./choices { Choices }
import ./refute
import ./rules { Job, Pick, Plan }
import ./sound { is_sound, pressure_after, spare_after }
import ./spans { Span }
import ./units { Loss }

// With more sections than this it would never finish, so it isn't begun.
const max_sections = 24

pub data Findings {
  best: Attempt?,     // It has passed the check.
  is_complete: Bool,  // If there's no best, this says whether every plan was ruled out.
}

pub spec fn Findings.is_refusal(self) -> Bool { @best is none and @is_complete }

// What's left at the end of a section: the pressures that there could be, and what the fan can
// spare with the dampers open.
data Left { pressure: Span, spare: Loss }

spec fn Left.is_true_of(self, job: Job, plan: Plan, source: Size?) -> Bool {
  @pressure.has(pressure_after(job, plan, source)) and @spare == spare_after(job, plan, source)
}

// A plan that the search mustn't rule out.
pub spec fn is_to_be_found(job: Job, options: Choices, bounds: Bounds, plan: Plan) -> Bool {
  is_sound(job, plan)
    and refute.has_settled(job, plan)
    and options.allow(job, plan)
    and bounds.allow(job, plan)
}

type Search {
  job: read Job,
  options: read Choices,
  bounds: read Bounds,
  least_metal_from: List<F64>,  // for the sections from each index on
  picks: List<Pick> = [],
  left: List<Left>,  // for each section, and then for the fan
  effort_left: Int,
  refuting_effort_left: Int,  // It's kept apart, so that refuting never costs a plan.
  findings: Findings,
}

// Whether the picks so far are the first of `plan`'s.
spec fn Search.is_on_way_to(self, plan: Plan) -> Bool {
  fan = @job.network.sections.size
  is_to_be_found(@job, @options, @bounds, plan)
    and plan.picks.size == fan
    and @picks.size <= fan
    and @left.size == fan + 1
    and @left[fan].is_true_of(@job, plan, none)
    and every at, pick in @picks {
      plan.picks[at] == pick and @left[at].is_true_of(@job, plan, Size(at))
    }
}

// Among plans, less metal is better, and then the worst room being nearer to its airflow.
fn plan_rank(job: Job, tried: Attempt) -> (F64, F64) {
  var worst = 0.0
  for at, section in job.network.sections {
    if section.room is none { continue }
    worst = max(worst, (tried.airflow.flows[at] / F64(section.required) - 1.0).abs())
  }

  (tried.metal, worst)
}

fn Search.try_picks(edit self) {
  claim identical(self, Search {
    ..old self,
    effort_left: @effort_left,
    refuting_effort_left: @refuting_effort_left,
    findings: @findings,
  })

  claim if @findings.is_refusal() { (old @findings).is_refusal() }
  claim every plan: Plan {
    if refute.is_solution(@job, @picks, plan) { not @findings.is_refusal() }
  }

  tried = attempt.try_out(@job, @picks)
  @effort_left -= (7 + tried.airflow.passes) * @picks.size
  if @would_improve(tried) and tried.is_plan(@job) {
    @findings.best = tried
  } else if @findings.best is none and @findings.is_complete {
    // With no fault to show for it, a plan that fails the check may only have been rounded badly.
    @findings.is_complete = not tried.is_faultless()
      and refute.rules_out(@job, @picks, tried.airflow, edit @refuting_effort_left)
  }
}

// Whether `tried` would be the best so far, if it's a plan.
fn Search.would_improve(self, tried: Attempt) -> Bool {
  best = @findings.best else return true
  plan_rank(@job, tried) < plan_rank(@job, best)
}

// Tries each way to go on from `picks`, which use `metal`.
fn Search.extend(edit self, metal: F64) {
  claim identical(@job, old @job)
    and identical(@options, old @options)
    and identical(@bounds, old @bounds)
    and @picks == old @picks
  claim if @findings.is_refusal() { (old @findings).is_refusal() }
  claim every plan: Plan {
    if (old self).is_on_way_to(plan) { @is_on_way_to(plan) and not @findings.is_refusal() }
  }

  claim @left.size == (old @left).size and every at, left in @left {
    if at < @picks.size or at == @job.network.sections.size { left == (old @left)[at] }
  }

  sections = @job.network.sections
  at = @picks.size
  if at == sections.size { return @try_picks() }

  start = @left[sections[at].parent else @job.network.fan_index()]
  feeder = rules.feeder_size(@job, @picks, at)
  for index, choice in @options.by_section[at] {
    invariant identical(@job, old @job)
      and identical(@options, old @options)
      and identical(@bounds, old @bounds)
      and @picks == old @picks
    invariant @left.size == (old @left).size and every other, left in @left {
      if other < at or other == sections.size { left == (old @left)[other] }
    }

    invariant every plan: Plan {
      if (old self).is_on_way_to(plan) and @findings.is_refusal() {
        every done in 0..index { not @options.by_section[at][done].is_made(@job, plan, at) }
      }
    }

    if @findings.best is some(best)
        and metal + choice.metal + @least_metal_from[at + 1] > best.metal {
      return
    }

    if @effort_left <= 0 {
      @findings.is_complete = false
      return
    }

    @effort_left -= 1
    if not rules.keeps_joint(@job, at, feeder, choice.pick.size) { continue }
    if not @options.is_affordable(at, choice, start.spare) { continue }
    pressure = @bounds.after(at, choice, start.pressure) else continue
    @left[at] = Left { pressure, spare: start.spare - choice.open_loss }
    @picks.push(choice.pick)
    @extend(metal + choice.metal)
    @picks.pop()
  }
}

// `best` is a plan to beat, and `effort` is about how many choices to look at before giving up.
pub fn search(
  job: Job,
  options: Choices,
  bounds: Bounds,
  take best: Attempt?,
  effort: Int,
) -> Findings {
  claim every plan: Plan {
    if is_to_be_found(job, options, bounds, plan) { not result.is_refusal() }
  }

  pressure = bounds.at_fan() else return Findings { best, is_complete: true }
  count = job.network.sections.size
  if count > max_sections { return Findings { best, is_complete: false } }

  var state = Search {
    job,
    options,
    bounds,
    least_metal_from: List.filled_by(
      count + 1,
      at => options.by_section[at..].sum(each => each[0].metal),
    ),
    left: List.filled(count + 1, Left { pressure, spare: options.provided }),
    effort_left: effort,
    refuting_effort_left: effort,
    findings: Findings { best, is_complete: true },
  }

  state.extend(0.0)
  state.findings
}
