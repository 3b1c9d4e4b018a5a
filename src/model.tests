// A slow, plain reading of the spec, which tries every size and setting for every section. It reads
// a Job's data, and calls none of the program's code.
import math { pi }
import ./catalog { Stock }
import ./curve { Curve, Row }
import ./network { Section }
import ./rules { Job, Pick }

// Carries the last rows on, since the flows may pass the end of a table on the way to settling.
fn look_up(table: Curve, flow: F64) -> F64 {
  var next = 1
  while next + 1 < table.rows.size and F64(table.rows[next].flow) < flow { next += 1 }
  (a, b) = (table.rows[next - 1], table.rows[next])
  F64(a.pressure) + F64(b.pressure - a.pressure) * (flow - F64(a.flow)) / F64(b.flow - a.flow)
}

fn loss(section: Section, stock: Stock, setting: Size?, flow: F64) -> F64 {
  look_up(stock.friction, flow) * F64(section.length) / 1e6
    + section.bends.sum(bend => look_up(stock.bends[bend], flow))
    + if setting is some(index) { look_up(stock.settings[index].loss, flow) } else { 0.0 }
}

// A size's height, area and perimeter.
fn measure(stock: Stock) -> (Int, F64, F64) {
  match stock.shape {
    :round(diameter) => (diameter, pi * F64(diameter * diameter) / 4.0, pi * F64(diameter))
    :rectangular(width, height) => (height, F64(width * height), F64(2 * (width + height)))
  }
}

fn is_slow_enough(section: Section, stock: Stock, flow: F64) -> Bool {
  flow * 1000.0 / measure(stock).1 <= F64(section.max_speed)
}

fn is_within_fan(job: Job, picks: [Pick]) -> Bool {
  var lost = List<F64>()
  for at, section in job.network.sections {
    open: Size? = if section.has_damper { 0 } else { none }
    before = if section.parent is some(parent) { lost[parent] } else { 0.0 }
    lost.push(before + loss(section, job.stock[picks[at].size], open, F64(section.required)))
  }

  lost.all(total => total <= look_up(job.network.fan, F64(job.network.required)))
}

// The airflow at which a fan first gives no more than a resistor loses.
fn first_crossing(fan: Curve, resistance: F64) -> F64 {
  surplus = fan.rows.map(row => F64(row.pressure) - resistance * F64(row.flow))
  var next = 1
  while next + 1 < fan.rows.size and surplus[next] > 0.0 { next += 1 }
  (a, b) = (F64(fan.rows[next - 1].flow), F64(fan.rows[next].flow))
  a + (b - a) * surplus[next - 1] / (surplus[next - 1] - surplus[next])
}

// Treats the sections as resistors, and corrects their resistances until the flows hold still.
pub fn settle(job: Job, picks: [Pick]) -> List<F64> {
  sections = job.network.sections
  fan = sections.size
  var flows = sections.map(section => F64(section.required)) + [F64(job.network.required)]
  for _ in 0..60 {
    var resistance = List.filled(fan, 0.0), conductance = List.filled(fan + 1, 0.0)
    for at, section in reverse sections {
      own = loss(section, job.stock[picks[at].size], picks[at].setting, flows[at]) / flows[at]
      resistance[at] = own + if section.room is none { 1.0 / conductance[at] } else { 0.0 }
      conductance[section.parent else fan] += 1.0 / resistance[at]
    }

    var better = List.filled(fan + 1, first_crossing(job.network.fan, 1.0 / conductance[fan]))
    for at, section in sections {
      source = section.parent else fan
      better[at] = better[source] / conductance[source] / resistance[at]
    }

    for at, flow in better { flows[at] = (flows[at] + flow) / 2.0 }
  }

  flows
}

fn beyond_ends(table: Curve, flow: F64) -> F64 {
  (flow - flow.clamp(F64(table.rows[0].flow), F64(table.rows[table.rows.size - 1].flow))).abs()
}

fn beyond_tables(section: Section, stock: Stock, setting: Size?, flow: F64) -> F64 {
  var most = beyond_ends(stock.friction, flow)
  for bend in section.bends { most = max(most, beyond_ends(stock.bends[bend], flow)) }
  index = setting else return most
  max(most, beyond_ends(stock.settings[index].loss, flow))
}

fn is_as_asked(job: Job, picks: [Pick], at: Size) -> Bool {
  section = job.network.sections[at]
  stock = job.stock[picks[at].size]
  if section.form is :exactly(shape) and stock.shape != shape { return false }
  if section.form == (if stock.shape is :round(_) { :rectangular } else { :round }) { return false }
  if section.setting is some(name) and picks[at].setting.map(i => stock.settings[i].name) != name {
    return false
  }

  parent = section.parent else return true
  feeder = job.stock[picks[parent].size]
  if section.joint == :same { return stock.shape == feeder.shape }
  section.joint == :any or measure(stock).1 <= measure(feeder).1
}

// Whether the picks keep every limit at the required airflows.
pub fn is_attempt(job: Job, picks: [Pick]) -> Bool {
  for at, section in job.network.sections {
    stock = job.stock[picks[at].size]
    flow = F64(section.required)
    if not is_as_asked(job, picks, at) { return false }
    if measure(stock).0 > section.depth { return false }
    if not is_slow_enough(section, stock, flow) { return false }
    if beyond_tables(section, stock, picks[at].setting, flow) > 0.0 { return false }
  }

  is_within_fan(job, picks)
}

// The first setting has to be the open one, and the tables have to reach past the speed limits.
pub fn is_sound(job: Job, picks: [Pick]) -> Bool {
  if not is_attempt(job, picks) { return false }
  flows = settle(job, picks)
  for at, section in job.network.sections {
    if not is_slow_enough(section, job.stock[picks[at].size], flows[at]) { return false }
    error = (flows[at] / F64(section.required) - 1.0).abs()
    if section.room is not none and error > F64(job.network.tolerance) / 1e6 { return false }
  }

  true
}

// In square metres.
pub fn metal(job: Job, picks: [Pick]) -> F64 {
  var total = 0.0
  for at, section in job.network.sections {
    total += measure(job.stock[picks[at].size]).2 * F64(section.length) / 1e9
  }

  total
}

// The least metal in any sound plan that begins with `picks`.
pub fn least_metal(job: Job, picks: [Pick]) -> F64? {
  section = job.network.sections.get(picks.size)
    else return if is_sound(job, picks) { metal(job, picks) } else { none }

  var found = List<F64>()
  for size, stock in job.stock {
    for index in 0..if section.has_damper { stock.settings.size } else { 1 } {
      pick = Pick { size, setting: if section.has_damper { index } else { none } }
      if least_metal(job, picks + [pick]) is some(least) { found.push(least) }
    }
  }

  found.min_by(least => least)
}

// In percent.
pub fn miss(job: Job, picks: [Pick]) -> F64 {
  flows = settle(job, picks)
  var total = beyond_ends(job.network.fan, flows[picks.size]) / F64(job.network.required)
  for at, section in job.network.sections {
    stock = job.stock[picks[at].size]
    (flow, required) = (flows[at], F64(section.required))
    too_fast = flow - F64(section.max_speed) * measure(stock).1 / 1000.0
    off = (flow - required).abs() - required * F64(job.network.tolerance) / 1e6
    outside = max(too_fast, beyond_tables(section, stock, picks[at].setting, flow))
    total += (if section.room is none { outside } else { max(outside, off) }) / required
  }

  100.0 * total
}

// The miss and the metal of every attempt that begins with `picks`.
pub fn attempts(job: Job, picks: [Pick]) -> List<(F64, F64)> {
  var found = List<(F64, F64)>()
  section = job.network.sections.get(picks.size) else {
    if is_attempt(job, picks) { found.push((miss(job, picks), metal(job, picks))) }
    return found
  }

  for size, stock in job.stock {
    for index in 0..if section.has_damper { stock.settings.size } else { 1 } {
      pick = Pick { size, setting: if section.has_damper { index } else { none } }
      found.append(attempts(job, picks + [pick]))
    }
  }

  found
}

// A fan's curve at a percentage of its full speed.
pub fn slowed(fan: Curve, percent: Int) -> Curve {
  Curve {
    rows: fan.rows.map(row => Row {
      flow: row.flow.mul_div(percent, 100, :half_up) else panic("it's no larger"),
      pressure: row.pressure.mul_div(percent * percent, 10_000, :half_up)
        else panic("it's no larger"),
    }),
  }
}

// Whether the fan's curve covers the required airflow, and some sizes don't lose too much.
pub fn is_strong_enough(job: Job) -> Bool {
  beyond_ends(job.network.fan, F64(job.network.required)) == 0.0
    and not attempts(job, []).is_empty()
}

// The air that rooms take in all, if they come straight from the fan and have one table each.
fn flow_for(rooms: [Curve], pressure: F64) -> F64 {
  rooms.sum(table => {
    var next = 1
    while next + 1 < table.rows.size and F64(table.rows[next].pressure) < pressure { next += 1 }
    (a, b) = (table.rows[next - 1], table.rows[next])
    F64(a.flow) + F64(b.flow - a.flow) * (pressure - F64(a.pressure)) / F64(b.pressure - a.pressure)
  })
}

// The pressure at which such rooms take `flow`.
pub fn pressure_for(rooms: [Curve], flow: F64) -> F64 {
  var low = 0.0, high = 1e9
  for _ in 0..60 {
    middle = (low + high) / 2.0
    if flow_for(rooms, middle) < flow { low = middle } else { high = middle }
  }

  low
}

// Follows such rooms' airflow from `start`, the way that the fan pushes it, to the first balance.
// What the fan has to spare is a straight line from any table's row to the next.
pub fn first_balance(fan: Curve, rooms: [Curve], start: F64) -> F64 {
  var flow = start, surplus = look_up(fan, start) - pressure_for(rooms, start)
  way = if surplus > 0.0 { 1.0 } else { -1.0 }
  corners = fan.rows.map(row => F64(row.flow))
    + rooms.flat_map(table => table.rows.map(row => flow_for(rooms, F64(row.pressure))))
  for next in corners.filter(each => (each - start) * way > 0.0).sorted_by(each => each * way) {
    left = look_up(fan, next) - pressure_for(rooms, next)
    if left * way <= 0.0 { return flow + (next - flow) * surplus / (surplus - left) }
    (flow, surplus) = (next, left)
  }

  panic("the fan curve crosses the losses")
}
