// Works out the airflows that a network settles at, once its sizes and settings are chosen. They're
// the ones at which every path loses just what the fan provides. Air that one room takes changes
// the pressure for all the others, so they're found together, by Newton's method.
import ./curve { Curve, Tangent }
import ./duct
import ./network { Network }
import ./rules { Job, Pick, Plan }
import ./units { Flow }

const max_steps = 100
const max_halvings = 60
const close_enough = 0.1  // millionths of a pascal
const least_slope = 1e-6  // stands in for a slope of 0, which Newton's method would divide by

// The lists have an item for each section, and then one for the fan.
pub data Airflow {
  flows: List<F64>,
  losses: List<Tangent>,  // The fan's is negative, as it adds pressure.
  is_settled: Bool,
  passes: Int,  // how many times the losses were worked out
}

// The flow in section `at`, or the fan's, to the nearest unit. It may be negative or beyond any
// table.
pub fn Airflow.whole_flow(self, at: Int) -> Int {
  @flows[at].round().to_int_clamped(Int.min_value(), Int.max_value())
}

pub fn losses_at(job: Job, fan: Curve, picks: [Pick], flows: [F64]) -> List<Tangent> {
  var losses = List.filled_by(picks.size, at => {
    duct.tangent(job.network.sections[at], job.stock[picks[at].size], picks[at].setting, flows[at])
  })

  added = fan.tangent(flows[picks.size])
  losses.push(Tangent { pressure: -added.pressure, slope: -added.slope })
  losses
}

// The pressure that's left at the far end of each section, and then at the fan's outlet.
pub fn pressures_left(network: Network, losses: [Tangent]) -> List<F64> {
  fan = network.sections.size
  var left = List.filled(fan + 1, -losses[fan].pressure)
  for at, section in network.sections {
    left[at] = left[section.parent else fan] - losses[at].pressure
  }

  left
}

fn is_balanced(network: Network, losses: [Tangent]) -> Bool {
  left = pressures_left(network, losses)
  for at, section in network.sections {
    if section.room is not none and not left[at].abs() < close_enough { return false }
  }

  true
}

// Returns the change in each flow that would balance the network if the losses were straight lines.
fn newton_step(network: Network, losses: [Tangent]) -> List<F64> {
  fan = network.sections.size

  // A section and all that it feeds act as one line, and so do the branches at a junction, whose
  // flows change by `conductance * pressure - offset` in all.
  var lines = copy losses
  var conductance = List.filled(fan + 1, 0.0), offset = List.filled(fan + 1, 0.0)
  for at, section in reverse network.sections {
    if section.room is none {
      lines[at].pressure += offset[at] / conductance[at]
      lines[at].slope += 1.0 / conductance[at]
    }

    lines[at].slope = max(lines[at].slope, least_slope)
    conductance[section.parent else fan] += 1.0 / lines[at].slope
    offset[section.parent else fan] += lines[at].pressure / lines[at].slope
  }

  // Where a fan curve rises, it's never taken to be as steep as the network's, which would send
  // the step the wrong way.
  resistance = 1.0 / conductance[fan]
  fan_slope = max(losses[fan].slope, -0.9 * resistance)
  total = -(losses[fan].pressure + offset[fan] * resistance) / (resistance + fan_slope)

  var changes = List.filled(fan + 1, total)
  for at, section in network.sections {
    source = section.parent else fan
    pressure = (changes[source] + offset[source]) / conductance[source]
    changes[at] = (pressure - lines[at].pressure) / lines[at].slope
  }

  changes
}

// Negative while going further along `changes` brings the network nearer to balance. It's added up
// by room, as a sum over the sections would be lost in rounding errors near the end.
fn overshoot(network: Network, losses: [Tangent], changes: [F64]) -> F64 {
  left = pressures_left(network, losses)
  var total = 0.0
  for at, section in network.sections {
    if section.room is not none { total -= left[at] * changes[at] }
  }

  total
}

// How much of a `change` in the fan's airflow to take at once. A step stops just inside any stretch
// where the curve rises, or it could jump over the place where the air would settle, to a later
// one.
fn share_to_take(fan: Curve, flow: F64, change: F64) -> F64 {
  var share = 1.0
  for at in 1..fan.rows.size {
    (left, right) = (fan.rows[at - 1], fan.rows[at])
    if right.pressure <= left.pressure { continue }
    distance = if change > 0.0 { F64(left.flow) - flow } else { flow - F64(right.flow) }
    if distance > 0.0 { share = min(share, (distance + 0.5) / change.abs()) }
  }

  share
}

pub fn settle(job: Job, picks: [Pick]) -> Airflow { settle_with(job, job.network.fan, picks) }

// The airflows that there would be with another fan.
pub fn settle_with(job: Job, fan: Curve, picks: [Pick]) -> Airflow {
  var flows = job.network.sections.map(section => F64(section.required))
  flows.push(F64(job.network.required))
  var losses = losses_at(job, fan, picks, flows), passes = 1
  for _ in 0..max_steps + fan.rows.size {
    if is_balanced(job.network, losses) { break }
    changes = newton_step(job.network, losses)
    allowed = 0.1 * overshoot(job.network, losses, changes).abs()
    start = copy flows

    // A whole step can jump to and fro over a kink in a table for ever.
    var share = share_to_take(fan, flows[picks.size], changes[picks.size])
    for _ in 0..max_halvings {
      for at, change in changes { flows[at] = start[at] + share * change }
      losses = losses_at(job, fan, picks, flows)
      passes += 1
      if overshoot(job.network, losses, changes) <= allowed { break }
      share /= 2.0
    }
  }

  Airflow { is_settled: is_balanced(job.network, losses), flows, losses, passes }
}

// Rounds the rooms' flows to whole units, and adds them up again so that no air is lost. Returns
// none if they're beyond the range of any table.
pub fn Airflow.to_plan(self, network: Network, picks: [Pick]) -> Plan? {
  var flows = List<Flow>.filled(picks.size, 0), fan_flow: Flow = 0
  for at, section in reverse network.sections {
    if section.room is not none { flows[at] = try Flow.of(try @flows[at].round().to_int()) }
    flow = flows[at]
    edit total = if section.parent is some(parent) { flows[parent] } else { fan_flow }
    total = try Flow.of(total + flow)
  }

  Plan { picks: copy picks, flows, fan_flow }
}
