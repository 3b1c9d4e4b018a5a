// Newton's method for a tree of ducts. It treats each loss as a straight line, and finds the change
// in every airflow that would then balance the network.
import /src/curve { Curve }
import /src/estimates { FineFlow, Tangent, losses_at, pressures_left, slope_of }
import /src/network { Network }
import /src/rules { Job, Pick }

// A path is balanced once it's this near to the fan's pressure, in millionths of a pascal.
const close_enough = 0.1

// A float has about 16 digits, and adding up a path loses a few. So at a pressure that's beyond any
// table, the margin is this share of it, as `close_enough` could never be met.
const float_precision = 1e-13

// This stands in for a slope of 0, which the method would divide by.
const least_slope = 1e-6

// How far past a row a step stops, so that the next one goes by the span beyond.
pub const hair = 0.01

// The airflows so far, on the way to a balance. The lists have an item for each section, and then
// one for the fan.
pub data Guess {
  job: read Job,
  fan: read Curve,
  picks: [Pick],
  flows: List<FineFlow>,
  losses: List<Tangent>,  // at those airflows
  passes: Int,            // how many times the losses have been worked out
}

// The first guess is the required airflows.
pub fn Guess.new(job: Job, fan: Curve, picks: [Pick]) -> Guess {
  var flows = job.network.sections.map(section => FineFlow(F64(section.required)))
  flows.push(FineFlow(F64(job.network.required)))
  Guess { job, fan, picks, losses: losses_at(job, fan, picks, flows), flows, passes: 1 }
}

pub data Step {
  changes: List<F64>,  // in each flow
  needed: F64,         // the pressure that the ducts would need for the fan's airflow as it is
}

// Moves to `share` of the way along a step from `start`.
pub fn Guess.move_along(edit self, start: [FineFlow], step: Step, share: F64) {
  for at, change in step.changes { @flows[at] = start[at].plus(share * change) }
  @losses = losses_at(@job, @fan, @picks, @flows)
  @passes += 1
}

// Whether the path to every room leaves `surplus` of the fan's pressure.
fn all_leave(network: Network, left: [F64], surplus: F64) -> Bool {
  margin = max(close_enough, float_precision * left[network.fan_index()].abs())
  for at, section in network.sections {
    if section.room is not none and not (left[at] - surplus).abs() < margin { return false }
  }

  true
}

pub fn Guess.is_balanced(self) -> Bool {
  all_leave(@job.network, pressures_left(@job.network, @losses), 0.0)
}

pub fn Guess.is_fan_rising(self) -> Bool { @losses[@job.network.fan_index()].slope < 0.0 }

// The change in the fan's airflow that brings its curve to the line of what the ducts need. It
// stops at either end of a span that rises, or it could jump over the place where the air would
// settle, to a later one.
pub fn change_at_fan(fan: Curve, flow: FineFlow, ducts: Tangent) -> F64 {
  var span = flow.span_in(fan)
  var change = 0.0
  var surplus = estimates.tangent(fan, flow).pressure - ducts.pressure
  way = if surplus > 0.0 { 1 } else { -1 }
  while 0 <= span + way < fan.rows.size - 1 {
    row = fan.rows[max(span, span + way)]
    distance = flow.distance_to(row)
    at_row = F64(row.pressure) - ducts.pressure - ducts.slope * distance
    if at_row * F64(way) < 0.0 { break }
    if max(slope_of(fan, span), slope_of(fan, span + way)) > 0.0 {
      return distance + F64(way) * hair
    }

    (span, change, surplus) = (span + way, distance, at_row)
  }

  // The lines meet in this span, unless it's the last and they never do.
  closing = ducts.slope - slope_of(fan, span)
  change + surplus / if closing > 0.0 { closing } else { least_slope }
}

// Returns the step that would balance the network if the ducts' losses were straight lines.
pub fn Guess.step(self) -> Step {
  network = @job.network
  fan_index = network.fan_index()

  // A section and all that it feeds act as one line, and so do the branches at a junction, whose
  // flows change by `conductance * pressure - offset` in all.
  var lines = copy @losses
  var conductance = List.filled(fan_index + 1, 0.0), offset = List.filled(fan_index + 1, 0.0)
  for at, section in reverse network.sections {
    if section.room is none {
      lines[at].pressure += offset[at] / conductance[at]
      lines[at].slope += 1.0 / conductance[at]
    }

    lines[at].slope = max(lines[at].slope, least_slope)
    conductance[section.parent else fan_index] += 1.0 / lines[at].slope
    offset[section.parent else fan_index] += lines[at].pressure / lines[at].slope
  }

  // Where the fan curve rises, a small error could send the air the wrong way for good. So there
  // the fan's airflow is held until the paths all lose the same.
  ducts = Tangent {
    pressure: offset[fan_index] / conductance[fan_index],
    slope: 1.0 / conductance[fan_index],
  }

  surplus = -@losses[fan_index].pressure - ducts.pressure
  is_held = @is_fan_rising() and not all_leave(network, pressures_left(network, @losses), surplus)
  total = if is_held { 0.0 } else { change_at_fan(@fan, @flows[fan_index], ducts) }

  var changes = List.filled(fan_index + 1, total)
  for at, section in network.sections {
    source = section.parent else fan_index
    pressure = (changes[source] + offset[source]) / conductance[source]
    changes[at] = (pressure - lines[at].pressure) / lines[at].slope
  }

  Step { changes, needed: ducts.pressure }
}
