// A table that turns airflow into pressure: the loss in a duct, a bend or a damper, or what a fan
// provides.
part proofs/curve

import ./units { FanSpeed, Flow, Length, Pressure, just_over, just_under, million }

pub data Row { flow: Flow, pressure: Pressure }

pub data Curve { rows: List<Row> }
  where rows.size >= 2, every i in 1..rows.size { rows[i - 1].flow < rows[i].flow }

// A table of losses, which never fall as the airflow rises.
pub type LossCurve = Curve
  where every i in 1..it.rows.size { it.rows[i - 1].pressure <= it.rows[i].pressure }

pub fn Curve.lowest_flow(self) -> Flow { @rows[0].flow }
pub fn Curve.highest_flow(self) -> Flow { @rows[@rows.size - 1].flow }

// Whether `pressure` is `times` millionths of the value on the straight line between two rows,
// rounded down to a whole unit.
spec fn is_on_line(left: Row, right: Row, flow: Int, times: Int, pressure: Int) -> Bool {
  scale = (right.flow - left.flow) * million
  weighted = left.pressure * (right.flow - flow) + right.pressure * (flow - left.flow)
  left.flow <= flow <= right.flow and pressure * scale <= weighted * times < (pressure + 1) * scale
}

// Returns the index of the row that begins the span holding `flow`, or the span nearest to it.
pub fn Curve.span_of(self, flow: Flow) -> Size {
  claim result + 1 < @rows.size
  claim result == 0 or @rows[result].flow <= flow
  claim result + 2 == @rows.size or flow < @rows[result + 1].flow

  var low = 0, high = @rows.size - 1
  while high - low > 1 {
    middle = (low + high) / 2
    if @rows[middle].flow <= flow { low = middle } else { high = middle }
  }

  low
}

fn interpolate(left: Row, right: Row, flow: Flow, times: Length) -> Int {
  require left.flow <= flow <= right.flow, left.flow < right.flow
  claim is_on_line(left, right, flow, times, result)
  claim result >= 0

  weighted = i128(left.pressure) * (right.flow - flow) + i128(right.pressure) * (flow - left.flow)
  Int(weighted * times / ((right.flow - left.flow) * million))
}

// Reads a table that's for one metre. It rounds only once, so the error doesn't grow with the
// length. Returns none beyond the ends of the table.
pub fn Curve.along(self, length: Length, flow: Flow) -> Int? {
  claim (result is not none) == (@rows[0].flow <= flow <= @rows[@rows.size - 1].flow)
  claim if result is some(pressure) { pressure >= 0 }
  claim if result is some(pressure) {
    any i in 1..@rows.size { is_on_line(@rows[i - 1], @rows[i], flow, length, pressure) }
  }

  if not @lowest_flow() <= flow <= @highest_flow() { return none }
  span = @span_of(flow)
  interpolate(@rows[span], @rows[span + 1], flow, length)
}

pub fn Curve.at(self, flow: Flow) -> Int? { @along(million, flow) }

// The least and the most pressure at any airflow from `low` to `high`, which have to be in the
// table.
pub fn Curve.extremes(self, low: Flow, high: Flow) -> (Int, Int) {
  claim every flow: Flow {
    if low <= flow <= high and @at(flow) is some(pressure) { result.0 <= pressure <= result.1 }
  }

  first = @at(low) else panic("it's in the table")
  last = @at(high) else panic("it's in the table")
  var least = min(first, last), most = max(first, last)

  // A fan curve may have a hump, or a dip.
  for row in @rows {
    if not low < row.flow < high { continue }
    least = min(least, row.pressure)
    most = max(most, row.pressure)
  }

  prove every flow: Flow {
    if low <= flow <= high and @at(flow) is some(pressure) { least <= pressure <= most }
  } by {
    stays_between(self, low, high, least, most, flow)
  }

  (least, most)
}

// The least and the most pressure within a unit of `flow`. Returns none beyond the ends of the
// table.
pub fn Curve.near(self, flow: Flow) -> (Int, Int)? {
  claim (result is none) == (@at(flow) is none)
  claim if result is some((least, most)) {
    every other: Flow {
      if flow - 1 <= other <= flow + 1 and @at(other) is some(pressure) {
        least <= pressure <= most
      }
    }
      and any other: Flow { flow - 1 <= other <= flow + 1 and @at(other) == least }
      and any other: Flow { flow - 1 <= other <= flow + 1 and @at(other) == most }
  }

  pressure = try @at(flow)
  (under, over) = (@at(just_under(flow)) else pressure, @at(just_over(flow)) else pressure)
  (min(pressure, min(under, over)), max(pressure, max(under, over)))
}

// The lowest airflow within a unit of `flow` at which the table gives at least `pressure`.
fn Curve.first_to_give(self, flow: Flow, pressure: Pressure) -> Flow? {
  claim if result is some(first) {
    flow - 1 <= first <= flow + 1 and @at(first) is some(given) and given >= pressure
  }

  claim every other: Flow {
    if flow - 1 <= other <= flow + 1 and @at(other) is some(given) and given >= pressure {
      result is some(first) and first <= other
    }
  }

  if @at(just_under(flow)) is some(given) and given >= pressure { return just_under(flow) }
  if @at(flow) is some(given) and given >= pressure { return flow }
  if @at(just_over(flow)) is some(given) and given >= pressure { just_over(flow) } else { none }
}

// Whether a fan that runs at `pressure`, within a unit of `flow`, gives less at a lower airflow.
pub spec fn Curve.gives_less_below(self, flow: Flow, pressure: Pressure) -> Bool {
  @first_to_give(flow, pressure) is some(running) and any lower: Flow {
    lower < running and @at(lower) is some(less) and less < pressure
  }
}

// The first row with the least pressure among those below where a fan runs, if that's less than
// the `pressure` that it runs at.
pub fn Curve.dip_below(self, flow: Flow, pressure: Pressure) -> Row? {
  claim (result is not none) == @gives_less_below(flow, pressure)
  claim if result is some(dip) {
    @rows.has(dip)
      and @first_to_give(flow, pressure) is some(running)
      and dip.flow < running
      and every row in @rows {
        if row.flow < running {
          dip.pressure < row.pressure or dip.pressure == row.pressure and dip.flow <= row.flow
        }
      }
  }

  running = @first_to_give(flow, pressure) else panic("the fan runs on its curve")
  proof rows_show_any_dip(self, running, pressure)
  @rows
    .filter(row => row.flow < running and row.pressure < pressure)
    .min_by(row => (row.pressure, row.flow))
}

// Whether `rounded` is the nearest whole number to `top / bottom`, with halves rounded up.
spec fn is_nearest(rounded: Int, top: Int, bottom: Int) -> Bool {
  -bottom <= 2 * (top - rounded * bottom) < bottom
}

// A fan's airflow goes with its speed, and its pressure with the square of its speed.
fn Row.at_speed(self, speed: FanSpeed) -> Row {
  claim is_nearest(result.flow, @flow * speed, 100)
  claim is_nearest(result.pressure, @pressure * speed * speed, 100 * 100)

  Row { flow: (@flow * speed + 50) / 100, pressure: (@pressure * speed * speed + 5000) / 10_000 }
}

// A fan's curve at `speed`. Returns none if that rounds two rows to the same airflow.
pub fn Curve.at_speed(self, speed: FanSpeed) -> Curve? {
  claim (result is none) == any i in 1..@rows.size {
    @rows[i - 1].at_speed(speed).flow == @rows[i].at_speed(speed).flow
  }

  claim if result is some(slowed) {
    slowed.rows.size == @rows.size
      and every i, row in @rows { slowed.rows[i] == row.at_speed(speed) }
  }

  // Full speed changes nothing, and a slower fan is never credited with more than its curve gives.
  claim if speed == 100 { result == self }
  claim if result is some(slowed) {
    every i, row in @rows {
      slowed.rows[i].flow <= row.flow and slowed.rows[i].pressure <= row.pressure
    }
  }

  rows = @rows.map(row => row.at_speed(speed))
  for i in 1..rows.size {
    if rows[i - 1].flow == rows[i].flow { return none }
  }

  Curve { rows }
}
