// Reads the tables in floating point, for the solver and the searches. An estimate has a value at
// any airflow, as a table's first and last spans are carried on beyond its ends. Nothing is proved
// of them, and the check goes by the exact readings in curve.stet and duct.stet.
import ./curve { Curve, Row }
import ./network { Network }
import ./rules { Job, Pick }
import ./units { million }

// An airflow that may be between two whole units. A table can rise by any amount in one unit, so
// one float would be too coarse to say where on that rise the airflow is.
pub data FineFlow { whole: F64, part: F64 }

pub fn FineFlow.new(flow: F64) -> FineFlow { FineFlow { whole: 0.0, part: 0.0 }.plus(flow) }

pub fn FineFlow.plus(self, change: F64) -> FineFlow {
  carried = (@part + change).floor()
  FineFlow { whole: @whole + carried, part: @part + change - carried }
}

pub fn FineFlow.distance_to(self, row: Row) -> F64 { F64(row.flow) - @whole - @part }

// Returns the index of the row that begins the span holding this airflow, or the span nearest to
// it.
pub fn FineFlow.span_in(self, table: Curve) -> Size {
  table.span_of(@whole.to_int_clamped(table.lowest_flow(), table.highest_flow()))
}

// How fast the pressure rises with the airflow, from row `span` to the next.
pub fn slope_of(table: Curve, span: Size) -> F64 {
  (left, right) = (table.rows[span], table.rows[span + 1])
  F64(right.pressure - left.pressure) / F64(right.flow - left.flow)
}

// A pressure, and how fast it rises with the airflow.
pub data Tangent { pressure: F64, slope: F64 }

pub fn tangent(table: Curve, flow: FineFlow) -> Tangent {
  span = flow.span_in(table)
  (left, slope) = (table.rows[span], slope_of(table, span))
  Tangent { pressure: F64(left.pressure) - slope * flow.distance_to(left), slope }
}

// Visits each table that's part of the loss in section `at`, and says how many times it counts. The
// size has to have them all.
pub fn each_table(job: Job, at: Size, pick: Pick, visit: fn(Curve, F64)) {
  section = job.network.sections[at]
  stock = job.stock[pick.size]
  visit(stock.friction, F64(section.length) / F64(million))
  for bend in section.bends { visit(stock.bends[bend], 1.0) }
  if pick.setting is some(index) { visit(stock.settings[index].loss, 1.0) }
}

pub fn loss(job: Job, at: Size, pick: Pick, flow: FineFlow) -> Tangent {
  var total = Tangent { pressure: 0.0, slope: 0.0 }
  each_table(job, at, pick, (table, times) => {
    part = tangent(table, flow)
    total.pressure += part.pressure * times
    total.slope += part.slope * times
  })

  total
}

// Each section's loss, and then the fan's, which is negative as it adds pressure.
pub fn losses_at(job: Job, fan: Curve, picks: [Pick], flows: [FineFlow]) -> List<Tangent> {
  var losses = List.filled_by(picks.size, at => loss(job, at, picks[at], flows[at]))
  added = tangent(fan, flows[job.network.fan_index()])
  losses.push(Tangent { pressure: -added.pressure, slope: -added.slope })
  losses
}

// The pressure that's left at the far end of each section, and then at the fan's outlet.
pub fn pressures_left(network: Network, losses: [Tangent]) -> List<F64> {
  fan_index = network.fan_index()
  var left = List.filled(fan_index + 1, -losses[fan_index].pressure)
  for at, section in network.sections {
    left[at] = left[section.parent else fan_index] - losses[at].pressure
  }

  left
}
