// Bounds on the pressures in any plan. If every room is within tolerance then so is every trunk,
// and that puts each choice's loss among its `losses`.
import ./choices { Choice, Choices }
import ./rules { Job, Plan, max_imbalance }
import ./sound { is_sound, pressure_after }
import ./spans { Span }
import ./units { Flow }

// The pressures at the end of each section, and then at the fan's outlet, that could suit all the
// rooms beyond.
pub type Bounds { usable: List<List<Span>>, fan_index: Size }
  claim every set in @usable { spans.is_in_order(set) }

// Whether they hold each of the pressures in `plan`.
pub spec fn Bounds.allow(self, job: Job, plan: Plan) -> Bool {
  @fan_index == job.network.sections.size and holds_all(@usable, job, plan)
}

spec fn holds_all(usable: [List<Span>], job: Job, plan: Plan) -> Bool {
  fan = job.network.sections.size
  usable.size == fan + 1
    and spans.holds(usable[fan], pressure_after(job, plan, none))
    and every at in 0..fan { spans.holds(usable[at], pressure_after(job, plan, Size(at))) }
}

// The airflows that the fan may run at. Its curve has to cover the required one.
pub fn fan_flows(job: Job) -> Span {
  claim every plan: Plan {
    if is_sound(job, plan) { result.has(plan.fan_flow) }
  }

  network = job.network
  (least, most) = rules.tolerated_flows(network, network.required)
  Span { low: max(least, network.fan.lowest_flow()), high: min(most, network.fan.highest_flow()) }
}

// What the fan could provide within a unit of any of `flows`, which its curve has to cover.
pub fn fan_pressures(job: Job, flows: Span) -> Span {
  claim every plan: Plan {
    if is_sound(job, plan) and flows.has(plan.fan_flow) {
      result.has(pressure_after(job, plan, none))
    }
  }

  fan = job.network.fan
  (low, high) = fan.extremes(
    Flow(max(flows.low - 1, fan.lowest_flow())),
    Flow(min(flows.high + 1, fan.highest_flow())),
  )
  Span { low, high }
}

pub fn Bounds.new(job: Job, options: Choices) -> Bounds {
  claim every plan: Plan {
    if is_sound(job, plan) and options.allow(job, plan) { result.allow(job, plan) }
  }

  network = job.network
  fan_index = network.fan_index()
  from_fan = fan_pressures(job, fan_flows(job))
  var usable = network.sections.map(section => {
    all: List<Span> = [
      Span {
        low: -max_imbalance,
        high: if section.room is none { from_fan.high } else { max_imbalance },
      },
    ]
    all
  })

  usable.push([from_fan])

  for at, section in reverse network.sections {
    invariant usable.size == fan_index + 1 and every set in usable { spans.is_in_order(set) }

    // Each section narrows the pressures at its start, but never past those of a real plan.
    invariant every plan: Plan {
      if is_sound(job, plan) and options.allow(job, plan) { holds_all(usable, job, plan) }
    }

    source = section.parent else fan_index
    usable[source] =
      spans.intersection(usable[source], at_start(job, at, options.by_section[at], usable[at]))
  }

  Bounds { usable, fan_index }
}

// The pressures at the start of section `at` that could leave one of `at_end`.
fn at_start(job: Job, at: Size, options: [Choice], at_end: [Span]) -> List<Span> {
  require at < job.network.sections.size
  claim spans.is_in_order(result)
  claim every plan: Plan {
    if choices.has_choice(options, job, plan, at)
        and spans.holds(at_end, pressure_after(job, plan, at)) {
      spans.holds(result, pressure_after(job, plan, job.network.sections[at].parent))
    }
  }

  spans.union(options.flat_map(choice => at_end.map(span => span.plus(choice.losses))))
}

// The pressures that the fan could run at. If there are none, there's no plan.
pub fn Bounds.at_fan(self) -> Span? {
  claim every job: Job {
    every plan: Plan {
      if @allow(job, plan) {
        result is some(span) and span.has(pressure_after(job, plan, none))
      }
    }
  }

  spans.narrow(Span { low: i128.min_value(), high: i128.max_value() }, @usable[@fan_index])
}

// The usable pressures at the end of section `at`, given its choice and the pressures at its start.
pub fn Bounds.after(self, at: Size, choice: Choice, start: Span) -> Span? {
  claim every job: Job {
    every plan: Plan {
      if @allow(job, plan)
          and at < job.network.sections.size
          and choice.is_made(job, plan, at)
          and start.has(pressure_after(job, plan, job.network.sections[at].parent)) {
        result is some(span) and span.has(pressure_after(job, plan, at))
      }
    }
  }

  spans.narrow(start.minus(choice.losses), @usable[at])
}
