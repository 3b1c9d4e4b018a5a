// Bounds on the pressures in any plan. If every room is within tolerance then so is every trunk,
// and that puts each choice's loss among its `losses`.
import ./choices { Choice, Choices }
import ./network { Network }
import ./rules { Job, max_imbalance }
import ./spans { Span }
import ./units { Flow }

// The pressures at the end of each section, and then at the fan's outlet, that could suit all the
// rooms beyond.
pub type Bounds { usable: List<List<Span>> }
  claim every set in @usable { spans.is_in_order(set) }

// The airflows that the fan may run at. Its curve has to cover the required one.
pub fn fan_flows(network: Network) -> Span {
  (least, most) = rules.allowed_flows(network, network.required)
  Span { low: max(least, network.fan.lowest_flow()), high: min(most, network.fan.highest_flow()) }
}

// What the fan could provide at any of `flows`, which its curve has to cover.
pub fn fan_pressures(network: Network, flows: Span) -> Span {
  (low, high) = network.fan.extremes(Flow(flows.low), Flow(flows.high))
  Span { low, high }
}

pub fn Bounds.new(job: Job, options: Choices) -> Bounds {
  network = job.network
  fan = network.sections.size
  from_fan = fan_pressures(network, fan_flows(network))
  var usable = network.sections.map(section => {
    all: List<Span> = [
      Span {
        low: -max_imbalance,
        high: if section.room is none { from_fan.high } else { max_imbalance },
      },
    ]
    all
  })

  usable.push([from_fan])

  for at, section in reverse network.sections {
    source = section.parent else fan
    usable[source] =
      spans.intersection(usable[source], at_start(options.by_section[at], usable[at]))
  }

  Bounds { usable }
}

// The pressures at the start of a section that could leave one of `at_end`.
fn at_start(options: [Choice], at_end: [Span]) -> List<Span> {
  claim spans.is_in_order(result)

  var all = List<Span>()
  for choice in options {
    for span in at_end { all.push(span.plus(choice.losses)) }
  }

  spans.union(all)
}

// The pressures that the fan could run at. If there are none, there's no plan.
pub fn Bounds.at_fan(self) -> Span? {
  spans.narrow(Span { low: i128.min_value(), high: i128.max_value() }, @usable[@usable.size - 1])
}

// The usable pressures at the end of section `at`, given its choice and the pressures at its start.
pub fn Bounds.after(self, at: Size, choice: Choice, start: Span) -> Span? {
  spans.narrow(start.minus(choice.losses), @usable[at])
}
