// Tries every plan that the bounds don't rule out. In a small network that finds the plan with the
// least metal, or shows that there's none.
import ./attempt { Attempt }
import ./bounds { Bounds }
import ./choices { Choices }
import ./rules { Job, Pick }
import ./spans { Span }
import ./units { Loss }

// With more sections than this it would never finish, so it isn't begun.
const max_sections = 24

pub data Findings {
  best: Attempt?,     // It has passed the check.
  is_complete: Bool,  // whether every other plan was ruled out or is no better
}

// What's left at the end of a section: the pressures that there could be, and what the fan can
// spare with the dampers open.
data Left { pressure: Span, spare: Loss }

type Search {
  job: read Job,
  options: read Choices,
  bounds: read Bounds,
  least_metal_from: List<F64>,  // for the sections from each index on
  picks: List<Pick> = [],
  left: List<Left>,  // for each section, and then for the fan
  effort_left: Int,
  findings: Findings,
}

// Less metal is better, and then the worst room being nearer to its airflow.
fn rank(job: Job, tried: Attempt) -> (F64, F64) {
  var worst = 0.0
  for at, section in job.network.sections {
    if section.room is none { continue }
    worst = max(worst, (tried.airflow.flows[at] / F64(section.required) - 1.0).abs())
  }

  (tried.metal, worst)
}

fn Search.try_picks(edit self) {
  tried = attempt.try_out(@job, @picks)
  @effort_left -= (7 + tried.airflow.passes) * @picks.size
  if tried.airflow.is_settled and not tried.faults.is_empty() { return }
  if @findings.best is some(best) and rank(@job, best) <= rank(@job, tried) { return }

  // With no fault to show for it, a plan that fails the check hasn't been ruled out.
  if tried.plan(@job) is none { @findings.is_complete = false } else { @findings.best = tried }
}

// Tries each way to go on from `picks`, which use `metal`.
fn Search.extend(edit self, metal: F64) {
  sections = @job.network.sections
  at = @picks.size
  if at == sections.size { return @try_picks() }

  start = @left[sections[at].parent else sections.size]
  for choice in @options.by_section[at] {
    if @findings.best is some(best)
        and metal + choice.metal + @least_metal_from[at + 1] > best.metal {
      return
    }

    if @effort_left <= 0 {
      @findings.is_complete = false
      return
    }

    @effort_left -= 1
    if not @options.is_affordable(at, choice, start.spare) { continue }
    pressure = @bounds.after(at, choice, start.pressure) else continue
    @left[at] = Left { pressure, spare: start.spare - choice.open_loss }
    @picks.push(choice.pick)
    @extend(metal + choice.metal)
    @picks.pop()
  }
}

// `best` is a plan to beat, and `effort` is about how many choices to look at before giving up.
pub fn search(
  job: Job,
  options: Choices,
  bounds: Bounds,
  take best: Attempt?,
  effort: Int,
) -> Findings {
  pressure = bounds.at_fan() else return Findings { best, is_complete: true }
  count = job.network.sections.size
  if count > max_sections { return Findings { best, is_complete: false } }

  var state = Search {
    job,
    options,
    bounds,
    least_metal_from: List.filled_by(
      count + 1,
      at => options.by_section[at..].sum(each => each[0].metal),
    ),
    left: List.filled(count + 1, Left { pressure, spare: options.provided }),
    effort_left: effort,
    findings: Findings { best, is_complete: true },
  }

  state.extend(0.0)
  state.findings
}
