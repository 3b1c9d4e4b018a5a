// Works out the airflows that a network settles at, once its sizes and settings are chosen. They're
// the ones at which every path loses just what the fan provides. Air that one room takes changes
// the pressure for all the others, so they're found together, by Newton's method.
import ./curve { Curve }
import ./estimates { FineFlow, Tangent, losses_at, pressures_left, slope_of }
import ./network { Network }
import ./rules { Job, Pick }
import ./solver/rounding

const usual_steps = 100
const runaway_flow = 1e15  // a thousand times what any table could cover
const max_halvings = 60
const close_enough = 0.1  // millionths of a pascal
const least_slope = 1e-6  // stands in for a slope of 0, which Newton's method would divide by
const hair = 0.01  // how far past a row a step stops, so that the next one goes by the span beyond

// Steps times sections. A large building's tables have too many rows to stop at each that might
// hide a balance.
const careful_effort = 10_000

// The lists have an item for each section, and then one for the fan.
pub data Airflow {
  flows: List<F64>,
  whole_flows: List<Int>,  // Each is out by less than a unit, and may be beyond any table.
  losses: List<Tangent>,   // The fan's is negative, as it adds pressure.
  is_settled: Bool,
  passes: Int,  // how many times the losses were worked out

  // The indexes at which the pressure shows the air to be past the end of a table. On a
  // near-vertical one that may be by less than a unit, so the whole flow needn't show it.
  overruns: Set<Int>,
}

// Whether the path to every room leaves `surplus` of the fan's pressure.
fn all_leave(network: Network, left: [F64], surplus: F64) -> Bool {
  margin = max(close_enough, 1e-13 * left[network.fan_index()].abs())
  for at, section in network.sections {
    if section.room is not none and not (left[at] - surplus).abs() < margin { return false }
  }

  true
}

fn is_balanced(network: Network, losses: [Tangent]) -> Bool {
  all_leave(network, pressures_left(network, losses), 0.0)
}

// The change in the fan's airflow that brings its curve to the line of what the ducts need. It
// stops at either end of a span that rises, or it could jump over the place where the air would
// settle, to a later one.
pub fn change_at_fan(fan: Curve, flow: FineFlow, ducts: Tangent) -> F64 {
  var span = flow.span_in(fan)
  var change = 0.0
  var surplus = estimates.tangent(fan, flow).pressure - ducts.pressure
  way = if surplus > 0.0 { 1 } else { -1 }
  while 0 <= span + way < fan.rows.size - 1 {
    row = fan.rows[max(span, span + way)]
    distance = flow.distance_to(row)
    at_row = F64(row.pressure) - ducts.pressure - ducts.slope * distance
    if at_row * F64(way) < 0.0 { break }
    if max(slope_of(fan, span), slope_of(fan, span + way)) > 0.0 {
      return distance + F64(way) * hair
    }

    (span, change, surplus) = (span + way, distance, at_row)
  }

  // The lines meet in this span, unless it's the last and they never do.
  closing = ducts.slope - slope_of(fan, span)
  change + surplus / if closing > 0.0 { closing } else { least_slope }
}

data Step {
  changes: List<F64>,  // in each flow
  needed: F64,         // the pressure that the ducts would need for the fan's airflow as it is
}

// Returns the step that would balance the network if the ducts' losses were straight lines.
fn newton_step(network: Network, curve: Curve, flows: [FineFlow], losses: [Tangent]) -> Step {
  fan_index = network.fan_index()

  // A section and all that it feeds act as one line, and so do the branches at a junction, whose
  // flows change by `conductance * pressure - offset` in all.
  var lines = copy losses
  var conductance = List.filled(fan_index + 1, 0.0), offset = List.filled(fan_index + 1, 0.0)
  for at, section in reverse network.sections {
    if section.room is none {
      lines[at].pressure += offset[at] / conductance[at]
      lines[at].slope += 1.0 / conductance[at]
    }

    lines[at].slope = max(lines[at].slope, least_slope)
    conductance[section.parent else fan_index] += 1.0 / lines[at].slope
    offset[section.parent else fan_index] += lines[at].pressure / lines[at].slope
  }

  // Where the fan curve rises, a small error could send the air the wrong way for good. So there
  // the fan's airflow is held until the paths all lose the same.
  ducts = Tangent {
    pressure: offset[fan_index] / conductance[fan_index],
    slope: 1.0 / conductance[fan_index],
  }

  is_held = is_fan_rising(network, losses)
    and not all_leave(
      network,
      pressures_left(network, losses),
      -losses[fan_index].pressure - ducts.pressure,
    )
  total = if is_held { 0.0 } else { change_at_fan(curve, flows[fan_index], ducts) }

  var changes = List.filled(fan_index + 1, total)
  for at, section in network.sections {
    source = section.parent else fan_index
    pressure = (changes[source] + offset[source]) / conductance[source]
    changes[at] = (pressure - lines[at].pressure) / lines[at].slope
  }

  Step { changes, needed: ducts.pressure }
}

fn is_fan_rising(network: Network, losses: [Tangent]) -> Bool {
  losses[network.fan_index()].slope < 0.0
}

// Negative while going further along the step brings the network nearer to balance. It's added up
// by room, as a sum over the sections would be lost in rounding errors near the end.
fn Step.overshoot(self, network: Network, losses: [Tangent]) -> F64 {
  fan_index = network.fan_index()
  left = pressures_left(network, losses)
  surplus = left[fan_index] - @needed
  var total = -surplus * @changes[fan_index]
  for at, section in network.sections {
    if section.room is not none { total += (surplus - left[at]) * @changes[at] }
  }

  total
}

fn largest(flows: [FineFlow]) -> F64 {
  var most = 0.0
  for flow in flows { most = max(most, flow.whole.abs()) }
  most
}

// Where the losses are level, a whole step could go so far that the way back would take for ever.
fn Step.longest_share(self, network: Network, flows: [FineFlow]) -> F64 {
  reach = 4.0 * max(largest(flows), F64(network.required))
  var share = 1.0
  for change in @changes {
    if share * change.abs() > reach { share = reach / change.abs() }
  }

  share
}

// How much of a step comes before any row where it could pass over a balance. That's where a room's
// level loss begins to change, or where any loss levels off while the fan curve is rising, as they
// could cross and cross back.
fn Step.careful_share(self, job: Job, picks: [Pick], flows: [FineFlow], losses: [Tangent]) -> F64 {
  var share = 1.0
  for at, section in job.network.sections {
    is_level = section.room is not none and losses[at].slope == 0.0
    if not is_level and not is_fan_rising(job.network, losses) { continue }
    (flow, change) = (flows[at], @changes[at])
    estimates.each_table(job, at, picks[at], (table, _) => {
      (start, end) = (flow.span_in(table), flow.plus(change).span_in(table))
      for span in min(start, end)..max(start, end) {
        bend = slope_of(table, span + 1) - slope_of(table, span)
        if bend == 0.0 or bend > 0.0 and not is_level { continue }
        share = min(share, (flow.distance_to(table.rows[span + 1]).abs() + hair) / change.abs())
      }
    })
  }

  share
}

// A few steps are usually enough, but at worst they stop at every row. So the search goes on for
// that long, unless the air has run away beyond any table.
fn is_worth_a_step(job: Job, fan: Curve, picks: [Pick], flows: [FineFlow], taken: Int) -> Bool {
  if largest(flows) > runaway_flow { return false }
  if taken < usual_steps { return true }
  var rows = fan.rows.size
  for at, pick in picks {
    estimates.each_table(job, at, pick, (table, _) => { rows += table.rows.size })
  }

  taken < usual_steps + 4 * rows
}

pub fn settle(job: Job, picks: [Pick]) -> Airflow { settle_with(job, job.network.fan, picks) }

// The airflows that there would be with another fan.
pub fn settle_with(job: Job, fan: Curve, picks: [Pick]) -> Airflow {
  network = job.network
  var flows = network.sections.map(section => FineFlow(F64(section.required)))
  flows.push(FineFlow(F64(network.required)))
  var losses = losses_at(job, fan, picks, flows), passes = 1, taken = 0
  while not is_balanced(network, losses) and is_worth_a_step(job, fan, picks, flows, taken) {
    step = newton_step(network, fan, flows, losses)
    at_start = step.overshoot(network, losses).abs()
    start = copy flows
    var share = step.longest_share(network, flows)
    if taken * picks.size < careful_effort {
      share = min(share, step.careful_share(job, picks, flows, losses))
    }

    taken += 1

    // A whole step can jump to and fro over a kink in a table for ever. A shorter one mustn't stop
    // where it has done next to nothing, or it would never get onto a near-vertical span.
    var too_short = 0.0, too_long = share
    for halvings in 0..max_halvings {
      for at, change in step.changes { flows[at] = start[at].plus(share * change) }
      losses = losses_at(job, fan, picks, flows)
      passes += 1
      overshoot = step.overshoot(network, losses)
      if overshoot > 0.1 * at_start {
        too_long = share
      } else if halvings > 0 and overshoot < -0.9 * at_start {
        too_short = share
      } else {
        break
      }

      share = (too_short + too_long) / 2.0
    }
  }

  found = flows.map(flow => flow.whole + flow.part)
  whole_flows = rounding.whole_flows(network, found)
  Airflow {
    is_settled: is_balanced(network, losses),
    overruns: rounding.overruns(job, fan, picks, whole_flows, losses),
    flows: found,
    whole_flows,
    losses,
    passes,
  }
}
