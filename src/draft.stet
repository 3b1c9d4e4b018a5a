// Drafts sizes and settings for a whole network, as if every section carried its required airflow.
//
// It works back from the rooms to the fan, and finds for each junction the least cost of all that
// lies beyond it, at each pressure that could arrive there. A cost is the metal, plus a penalty for
// any room that would be near the edge of its tolerance or past it. Then it goes out from the fan,
// and takes the cheapest choice at the pressure that does arrive. As every path is weighed at once,
// it doesn't matter which one ends up losing the most.
import ./choices { Choice, Choices }
import ./network { Network, Section }
import ./rules { Pick }

// The share of its tolerance that a room can use without a penalty. The real airflows differ a
// little from the required ones, so a draft has to leave some margin.
const comfort = 0.9

// A room's penalty, as a multiple of the least metal that an average room needs.
const weight = 3.0

// The pressures from 0 to the fan's are sampled in this many steps.
const steps = 1024

type Drafter { penalty: F64, step: F64 }

// Rises from 0 toward 1, so that one hopeless room isn't helped at the cost of many others.
fn leveled(excess: F64) -> F64 {
  if excess > 0.0 { excess / (1.0 + excess) } else { 0.0 }
}

fn Drafter.room_cost(self, choice: Choice, pressure: F64) -> F64 {
  reach = if pressure < choice.loss {
    choice.loss - choice.low_loss
  } else {
    choice.high_loss - choice.loss
  }

  strain = (pressure - choice.loss).abs() / max(reach, 1.0)  // 1 at the edge of the tolerance
  starved = if pressure < choice.open_loss { 1.0 } else { 0.0 }
  trouble = leveled(strain - comfort) + 4.0 * leveled(strain - 1.0) + 4.0 * starved

  // The last term is too small to outweigh any metal. It picks the best of a size's settings.
  choice.metal + @penalty * trouble + leveled(strain)
}

// Reads between the samples in `costs`.
fn Drafter.cost_at(self, costs: [F64], pressure: F64) -> F64 {
  place = max(pressure / @step, 0.0)
  below = place.to_int_clamped(0, steps - 1)
  costs[below] + (costs[below + 1] - costs[below]) * (place - F64(below))
}

// The least cost of a section and all that it feeds, given the pressure at its start.
inline fn Drafter.cost(
  self,
  section: Section,
  choice: Choice,
  beyond: [F64],
  pressure: F64,
) -> F64 {
  if section.room is not none { return @room_cost(choice, pressure) }
  choice.metal + @cost_at(beyond, pressure - choice.loss)
}

// Returns the least cost of the branches at the end of each section, at each sampled pressure. A
// room's section has no branches, and an empty list.
fn Drafter.costs_beyond(self, network: Network, options: Choices) -> List<List<F64>> {
  var costs = List.filled(network.sections.size, List<F64>())
  for at, section in reverse network.sections {
    parent = section.parent else continue
    var least = List.filled(steps + 1, F64.infinity())
    for choice in options.by_section[at] {
      for sample, edit cost in least {
        cost = min(cost, @cost(section, choice, costs[at], F64(sample) * @step))
      }
    }

    costs[parent].grow_to(steps + 1, 0.0)
    for sample, cost in least { costs[parent][sample] += cost }
  }

  costs
}

// No path in the result loses more than the fan provides, if that's possible at all.
pub fn draft(network: Network, options: Choices) -> List<Pick> {
  least_metal = options.by_section.sum(each => each[0].metal)
  room_count = network.sections.count(section => section.room is not none)
  drafter = Drafter {
    penalty: weight * max(least_metal / F64(room_count), 100.0),
    step: max(options.provided, 1.0) / F64(steps),
  }

  costs = drafter.costs_beyond(network, options)

  // What's left at the end of each section, with the dampers as they're set and with them open.
  var picks = List<Pick>(), left = List<(F64, F64)>()
  for at, section in network.sections {
    (pressure, spare) = if section.parent is some(parent) {
      left[parent]
    } else {
      (options.provided, options.provided)
    }

    choice = options.by_section[at].min_by(each => {
      (not options.is_affordable(at, each, spare), drafter.cost(section, each, costs[at], pressure))
    }) else panic("every section has a choice")

    picks.push(choice.pick)
    left.push((pressure - choice.loss, spare - choice.open_loss))
  }

  picks
}
