// Bounds on the pressures in any plan. If every room is within tolerance then so is every trunk,
// and that puts each choice's loss between its `low_loss` and its `high_loss`.
import ./choices { Choice, Choices }
import ./network { Network }
import ./rules
import ./spans { Span }

// Widens the bounds by more than any rounding error: 0.01 Pa.
const slack = 10_000.0

// The pressures at the end of each section, and then at the fan's outlet, that could suit all the
// rooms beyond.
pub data Bounds { usable: List<List<Span>> }

fn fan_span(network: Network) -> Span {
  (least, most) = rules.allowed_flows(network, network.required)
  (low, high) = (max(least, network.fan.lowest_flow()), min(most, network.fan.highest_flow()))

  // A fan curve may have a hump.
  pressures = network.fan.rows.filter(row => low < row.flow < high).map(row => F64(row.pressure))
    + [network.fan.tangent(F64(low)).pressure, network.fan.tangent(F64(high)).pressure]
  sorted = pressures.sorted_by(pressure => pressure)
  Span { low: sorted[0], high: sorted[sorted.size - 1] }
}

pub fn Bounds.new(network: Network, options: Choices) -> Bounds {
  fan = network.sections.size
  from_fan = fan_span(network)
  var usable = network.sections.map(section => {
    all: List<Span> = [
      Span { low: -slack, high: if section.room is none { from_fan.high } else { slack } },
    ]
    all
  })

  usable.push([from_fan])

  for at, section in reverse network.sections {
    var at_start = List<Span>()
    for choice in options.by_section[at] {
      for span in usable[at] {
        at_start.push(Span { low: span.low + choice.low_loss, high: span.high + choice.high_loss })
      }
    }

    source = section.parent else fan
    usable[source] = spans.intersection(usable[source], spans.union(at_start))
  }

  Bounds { usable }
}

// The pressures that the fan could run at. If there are none, there's no plan.
pub fn Bounds.at_fan(self) -> Span? {
  spans.narrow(Span { low: -F64.infinity(), high: F64.infinity() }, @usable[@usable.size - 1])
}

// The usable pressures at the end of section `at`, given its choice and the pressures at its start.
pub fn Bounds.after(self, at: Size, choice: Choice, start: Span) -> Span? {
  spans.narrow(
    Span { low: start.low - choice.high_loss, high: start.high - choice.low_loss },
    @usable[at],
  )
}
