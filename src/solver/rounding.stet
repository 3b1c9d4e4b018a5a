// Turns the solver's estimates into the whole units that the check goes by.
import /src/curve { Curve }
import /src/duct
import /src/estimates { Tangent }
import /src/network { Network }
import /src/rules { Job, Pick }
import /src/units { Flow, Loss, Pressure }

// How many units a junction's later branches may be left out by. It's under one, so that the last
// branch takes just what remains, and over a half, so that there's always a whole flow to choose.
const max_carried = 0.9

// How far a pressure may be moved to put it on its table: 0.001 Pa, a tenth of what the check
// allows a path.
const max_pressure_shift = 1000.0

// The air can be past the end of a table by less than a unit while its whole flow is still on it.
// Up to this slope, that moves a loss by only half of the shift that's allowed, which leaves the
// other half for the table's own rounding. So only a steeper loss needs an exact reading, which is
// slow.
const max_gentle_slope = max_pressure_shift / 2.0

fn nearest_whole(amount: F64) -> Int {
  amount.round().to_int_clamped(Int.min_value(), Int.max_value())
}

// Shares the air out from the fan. Each branch gets the nearest whole flow, unless that would leave
// the later ones at its junction about a unit out.
pub fn whole_flows(network: Network, flows: [F64]) -> List<Int> {
  fan_index = network.fan_index()
  var for_later = List.filled(network.sections.size, 0.0), totals = List.filled(fan_index + 1, 0.0)
  for at, section in reverse network.sections {
    for_later[at] = totals[section.parent else fan_index]
    totals[section.parent else fan_index] += flows[at]
  }

  var whole = List.filled(fan_index + 1, flows[fan_index].round())
  var shared = List.filled(fan_index + 1, 0.0)
  for at, section in network.sections {
    source = section.parent else fan_index
    spare = whole[source] - shared[source] - for_later[at]
    whole[at] =
      min(max(flows[at].round(), (spare - max_carried).ceil()), (spare + max_carried).floor())
    shared[source] += whole[at]
  }

  whole.map(flow => nearest_whole(flow))
}

// The nearest to `found` that a table has `near` the whole flow, which is the same but for
// rounding. Returns none if the air is really past the end of the table, though by less than a
// unit.
fn on_table(found: F64, near: (Loss, Loss)?) -> Loss? {
  (least, most) = try near
  pressure = min(max(i128(nearest_whole(found)), least), most)
  if (F64(pressure) - found).abs() <= max_pressure_shift { pressure } else { none }
}

// The loss in section `at`. Returns none if its airflow is beyond its tables.
pub fn loss(job: Job, at: Size, pick: Pick, whole_flow: Int, estimate: Tangent) -> Loss? {
  flow = try Flow.of(whole_flow)
  near = duct.loss_near(job.network.sections[at], job.stock[pick.size], pick.setting, flow)
  on_table(estimate.pressure, near)
}

// `estimate` is the fan's loss, so it's negative. Returns none if the airflow is beyond the curve.
pub fn fan_pressure(fan: Curve, whole_flow: Int, estimate: Tangent) -> Pressure? {
  (least, most) = try fan.near(try Flow.of(whole_flow))
  Pressure(try on_table(-estimate.pressure, (i128(least), i128(most))))
}

// The indexes at which the pressure shows the air to be past the end of a table.
pub fn overruns(job: Job, fan: Curve, picks: [Pick], flows: [Int], losses: [Tangent]) -> Set<Int> {
  var found = Set<Int>()
  for at, pick in picks {
    is_steep = losses[at].slope > max_gentle_slope
    if is_steep and loss(job, at, pick, flows[at], losses[at]) is none { found.add(at) }
  }

  fan_index = job.network.fan_index()
  if fan_pressure(fan, flows[fan_index], losses[fan_index]) is none { found.add(fan_index) }
  found
}
