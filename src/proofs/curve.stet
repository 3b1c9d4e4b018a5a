// How a table's pressure changes with the airflow.
part of curve

pub proof fn loss_never_falls(table: LossCurve, length: Length, less: Flow, more: Flow) {
  require less <= more
  claim if table.along(length, less) is some(low) and table.along(length, more) is some(high) {
    low <= high
  }

  if table.along(length, less) is some(low) and table.along(length, more) is some(high) {
    rows = table.rows
    (i, j) = (table.span_of(less), table.span_of(more))
    prove is_on_line(rows[i], rows[i + 1], less, length, low)
    prove is_on_line(rows[j], rows[j + 1], more, length, high)
    if i == j {
      line_is_straight(rows[i], rows[i + 1], length, less, low, more, high)
    } else {
      pressures_are_in_order(table, i + 1, j)
      line_is_between_rows(rows[i], rows[i + 1], length, less, low)
      line_is_between_rows(rows[j], rows[j + 1], length, more, high)
    }
  }
}

proof fn rows_are_in_order(table: Curve, first: Int, last: Int) {
  require 0 <= first <= last < table.rows.size
  claim table.rows[first].flow + (last - first) <= table.rows[last].flow
}

proof fn pressures_are_in_order(table: LossCurve, first: Int, last: Int) {
  require 0 <= first <= last < table.rows.size
  claim table.rows[first].pressure <= table.rows[last].pressure
}

proof fn line_is_straight(
  left: Row,
  right: Row,
  times: Int,
  less: Int,
  at_less: Int,
  more: Int,
  at_more: Int,
) {
  require left.flow < right.flow, times >= 0, less <= more
  require is_on_line(left, right, less, times, at_less),
    is_on_line(left, right, more, times, at_more)
  claim if left.pressure <= right.pressure { at_less <= at_more }
  claim if left.pressure >= right.pressure { at_less >= at_more }
}

proof fn line_is_between_rows(left: Row, right: Row, times: Int, flow: Int, pressure: Int) {
  require left.flow < right.flow, times >= 0, left.pressure <= right.pressure
  require is_on_line(left, right, flow, times, pressure)
  claim left.pressure * times / million <= pressure <= right.pressure * times / million

  line_is_straight(left, right, times, left.flow, left.pressure * times / million, flow, pressure)
  line_is_straight(left, right, times, flow, pressure, right.flow, right.pressure * times / million)
}

// Between two airflows, a table stays within any bounds that hold at them and at the rows between.
proof fn stays_between(table: Curve, low: Flow, high: Flow, least: Int, most: Int, flow: Flow) {
  require table.at(low) is some(first) and least <= first <= most
  require table.at(high) is some(last) and least <= last <= most
  require every row in table.rows {
    if low < row.flow < high { least <= row.pressure <= most }
  }

  claim if low <= flow <= high and table.at(flow) is some(pressure) { least <= pressure <= most }

  if low < flow < high and table.at(flow) is some(pressure) {
    span = table.span_of(flow)
    (left, right) = (table.rows[span], table.rows[span + 1])
    (start, end) = (max(low, left.flow), min(high, right.flow))
    (at_start, at_end) = (table.at(start) else 0, table.at(end) else 0)
    is_read_on_its_line(table, span, start)
    is_read_on_its_line(table, span, flow)  // All three are on one line.
    is_read_on_its_line(table, span, end)
    prove if start == left.flow { at_start == left.pressure }
    prove if end == right.flow { at_end == right.pressure }

    // The pressure is between those at the two ends of this piece of the line.
    line_is_straight(left, right, million, start, at_start, flow, pressure)
    line_is_straight(left, right, million, flow, pressure, end, at_end)  // for the far end
  }
}

// At a row, the lines on both sides of it agree.
proof fn is_read_on_its_line(table: Curve, span: Size, flow: Flow) {
  require span + 1 < table.rows.size, table.rows[span].flow <= flow <= table.rows[span + 1].flow
  claim table.at(flow) is some(pressure)
    and is_on_line(table.rows[span], table.rows[span + 1], flow, million, pressure)

  found = table.span_of(flow)
  rows_are_in_order(table, 0, span)
  rows_are_in_order(table, span + 1, table.rows.size - 1)  // So `flow` is in the table.
  if found < span { rows_are_in_order(table, found + 1, span) }
  if found > span { rows_are_in_order(table, span + 1, found) }
}

// Only the rows need to be looked at, to see whether a table gives less at any lower airflow.
proof fn rows_show_any_dip(table: Curve, flow: Flow, pressure: Int) {
  require table.at(flow) is some(given) and given >= pressure
  claim (any lower: Flow {
    lower < flow and table.at(lower) is some(less) and less < pressure
  }) == any row in table.rows { row.flow < flow and row.pressure < pressure }

  if table.rows.find_where(row => row.flow < flow and row.pressure < pressure) is some(dip) {
    is_read_at_its_row(table, dip)
  } else if table.lowest_flow() < flow {
    prove every lower: Flow {
      if lower < flow and table.at(lower) is some(other) { pressure <= other }
    } by {
      stays_between(
        table,
        table.lowest_flow(),
        flow,
        pressure,
        max(table.at(flow) else 0, million * million),
        lower,
      )
    }
  }
}

proof fn is_read_at_its_row(table: Curve, at: Size) {
  require at + 1 < table.rows.size
  claim table.at(table.rows[at].flow) == table.rows[at].pressure

  is_read_on_its_line(table, at, table.rows[at].flow)
}
