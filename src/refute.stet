// Shows that no airflows at all could make a set of picks pass the check.
//
// It isn't enough that the solver's airflows have a fault, since with a hump in the fan curve or a
// level loss there may be others. But they make good pivots. If a junction passes more air than its
// pivot then so does one of its branches, which takes more pressure, and the same goes for less.
// Working back from the rooms gives the pressures that the fan would need on each side of its
// pivot, and those are held against its curve. A poor pivot can only leave the question open.
import ./airflow { Airflow }
import ./bounds
import ./choices
import ./curve { Curve, Row }
import ./rules { Job, Pick, Plan, outflow }
import ./sound { is_sound, pressure_after }
import ./spans { Span }
import ./units { Flow, Pressure }

// How many times a region may be halved.
const max_halvings = 24

// The check allows 0.01 Pa for rounding along the longest paths. That much would leave near misses
// open, and a network that's small enough to search in full needs far less: 0.001 Pa.
const max_rounding = 1000

// Whether each room's path uses up the fan's pressure, but for rounding.
pub spec fn has_settled(job: Job, plan: Plan) -> Bool {
  every at, section in job.network.sections {
    if section.room is not none {
      -max_rounding <= pressure_after(job, plan, Size(at)) <= max_rounding
    }
  }
}

pub spec fn is_solution(job: Job, picks: [Pick], plan: Plan) -> Bool {
  is_sound(job, plan) and has_settled(job, plan) and plan.picks == picks
}

// The pressures that there could be with an airflow up to `pivot`, and with one over it.
data Split { pivot: i128, below: Span?, above: Span? }

spec fn Split.has(self, flow: Int, pressure: Int) -> Bool {
  (if flow <= @pivot { @below } else { @above }) is some(span) and span.has(pressure)
}

// Branches at a junction share one pressure, and their airflows add up.
fn join(left: Split, right: Split) -> Split {
  both = spans.common(spans.hull(left.below, left.above), spans.hull(right.below, right.above))
  Split {
    pivot: left.pivot + right.pivot,
    below: spans.common(both, spans.hull(left.below, right.below)),
    above: spans.common(both, spans.hull(left.above, right.above)),
  }
}

// The pressures that could drive one of `flows` through section `at`, and leave one of `at_end`.
fn needed(job: Job, picks: [Pick], at: Size, flows: Span?, at_end: Span?) -> Span? {
  (try at_end).plus(choices.losses_over(job, at, picks[at], try flows))
}

fn split_before(job: Job, picks: [Pick], pivots: Airflow, at: Size) -> Split {
  require at < job.network.sections.size
  claim every plan: Plan {
    if is_solution(job, picks, plan) {
      result.has(plan.flows[at], pressure_after(job, plan, job.network.sections[at].parent))
    }
  }

  used_up = Span { low: -max_rounding, high: max_rounding }
  end = if job.network.sections[at].room is none {
    split_after(job, picks, pivots, at)
  } else {
    Split { pivot: pivots.whole_flows[at], below: used_up, above: used_up }
  }

  (below, above) = choices.flows_within_limits(job, at, picks[at]).cut_at(end.pivot)
  Split {
    pivot: end.pivot,
    below: needed(job, picks, at, below, end.below),
    above: needed(job, picks, at, above, end.above),
  }
}

// `source` is a trunk, or none for the fan.
fn split_after(job: Job, picks: [Pick], pivots: Airflow, source: Size?) -> Split {
  claim every plan: Plan {
    if is_solution(job, picks, plan) {
      result.has(
        outflow(job.network.sections, plan.flows, source),
        pressure_after(job, plan, source),
      )
    }
  }

  sections = job.network.sections
  var joined: Split? = none
  for at, section in sections {
    invariant every plan: Plan {
      if is_solution(job, picks, plan) {
        flow = outflow(sections[..at], plan.flows, source)
        if joined is some(split) {
          split.has(flow, pressure_after(job, plan, source))
        } else {
          flow == 0
        }
      }
    }

    if section.parent != source { continue }
    branch = split_before(job, picks, pivots, at)
    joined = if joined is some(others) { join(others, branch) } else { branch }
  }

  joined else panic("a junction has a branch")
}

// Where the fan might run.
data Region { flows: Span, pressures: Span }

spec fn Region.has(self, job: Job, plan: Plan) -> Bool {
  @flows.has(plan.fan_flow) and @pressures.has(pressure_after(job, plan, none))
}

// Narrows the pressures to those that the fan curve has at those flows.
fn on_curve(job: Job, flows: Span?, pressures: Span?) -> Region? {
  Region {
    flows: try flows,
    pressures: try (try pressures).overlap(bounds.fan_pressures(job, try flows)),
  }
}

// Returns the parts of `region` that can't be ruled out by `pivots`.
fn cut(job: Job, picks: [Pick], pivots: Airflow, region: Region) -> [Region?; 2] {
  claim every plan: Plan {
    if is_solution(job, picks, plan) and region.has(job, plan) {
      any part in result { part is some(left) and left.has(job, plan) }
    }
  }

  split = split_after(job, picks, pivots, none)
  (below, above) = region.flows.cut_at(split.pivot)
  [
    on_curve(job, below, spans.common(split.below, region.pressures)),
    on_curve(job, above, spans.common(split.above, region.pressures)),
  ]
}

// A falling fan curve through the middle of a region. Wherever the air settles on it, each side of
// that pivot keeps about half of the region's airflows at most, or half of its pressures.
fn fan_through(region: Region) -> Curve {
  flow = Flow(max((region.flows.low + region.flows.high) / 2, 1))
  pressure = Pressure((region.pressures.low + region.pressures.high) / 2)
  shut_off = Pressure.of(3 * pressure) else pressure
  Curve { rows: [Row { flow: 0, pressure: shut_off }, Row { flow, pressure }] }
}

fn rules_out_region(
  job: Job,
  picks: [Pick],
  pivots: Airflow,
  region: Region,
  halvings: Int,
  edit effort_left: Int,
) -> Bool {
  claim every plan: Plan {
    if result and is_solution(job, picks, plan) { not region.has(job, plan) }
  }

  parts = cut(job, picks, pivots, region)
  for at, part in parts {
    invariant every plan: Plan {
      if is_solution(job, picks, plan) {
        every done in parts[..at] {
          if done is some(left) { not left.has(job, plan) }
        }
      }
    }

    left = part else continue
    if halvings == max_halvings or effort_left <= 0 { return false }

    middle = airflow.settle_with(job, fan_through(left), picks)
    effort_left -= (7 + middle.passes) * picks.size
    if not rules_out_region(job, picks, middle, left, halvings + 1, edit effort_left) {
      return false
    }
  }

  true
}

// Each pick has to be one of its section's choices. False means that it can't tell.
pub fn rules_out(job: Job, picks: [Pick], settled: Airflow, edit effort_left: Int) -> Bool {
  claim every plan: Plan {
    if result { not is_solution(job, picks, plan) }
  }

  flows = bounds.fan_flows(job)
  everywhere = Region { flows, pressures: bounds.fan_pressures(job, flows) }
  rules_out_region(job, picks, settled, everywhere, 0, edit effort_left)
}
