// Makes up awkward jobs around a known plan. They have round and rectangular sizes, tables that
// start and end near the airflows, rooms at the edge of their tolerance, and odd fan curves.
import random { Rng }
import ./catalog { Setting, Shape, Stock }
import ./curve { Curve, Row }
import ./network { Network, Section }
import ./rules { Job, Pick, Plan }
import ./samples { litres }
import ./units { Flow, Loss, Pressure, million }

pub type Kind =
  | falling  // The fan curve falls and the losses rise, so the air settles in only one way.
  | humped   // The fan curve has humps and dips, but not on the way to the plan's airflow.
  | wild     // The fan curve may do anything, and a loss may be level.

pub data Planted { job: Job, plan: Plan }

// The airflows of a table's rows, which start and end at, near or far from those that are needed.
fn row_flows(edit rng: Rng, required: Flow, settled: Flow) -> List<Flow> {
  (least, most) = (min(required, settled), max(required, settled))
  first = least - least * [0, 1, 20, 500, 1000][rng.below(5)] / 1000
  last = most + 1 + most * [0, 1, 20, 500, 1000][rng.below(5)] / 1000
  var flows: List<Flow> = [Flow(first), required, settled, Flow(last)]
  for _ in 0..rng.below(6) {
    flows.push(Flow(rng.between(max(first, least * 85 / 100), min(last, most * 115 / 100))))
  }

  flows.sort()
  flows.dedup()
  flows
}

// A table that loses `pressure` at the settled airflow.
fn loss_table(edit rng: Rng, kind: Kind, required: Flow, settled: Flow, pressure: Int) -> Curve {
  power = [1.0, 2.0, 2.0, if kind == :wild { 0.0 } else { 0.5 }][rng.below(4)]
  Curve {
    rows: row_flows(edit rng, required, settled).map(flow => {
      scaled = F64(pressure) * (F64(flow) / F64(settled)).pow(power)
      Row { flow, pressure: Pressure(scaled.round().to_int_clamped(0, million * million)) }
    }),
  }
}

fn fan_curve(edit rng: Rng, kind: Kind, required: Flow, settled: Flow, pressure: Int) -> Curve {
  var flows = row_flows(edit rng, required, settled)

  // The humps stay 1% clear of the way from the required airflow to the plan's.
  (least, most) = (min(required, settled) * 99 / 100, max(required, settled) * 101 / 100)
  if kind == :humped { flows = (flows + [Flow(least), Flow(most)]).sorted() }
  flows.dedup()

  droop = rng.between(0, 3)
  Curve {
    rows: flows.map(flow => {
      is_plain = flow == settled or kind == :falling or kind == :humped and least <= flow <= most
      plain = max(pressure + pressure * droop * ((settled - flow) * 1000 / settled) / 2000, 0)
      Row {
        flow,
        pressure: Pressure(if is_plain { plain } else { pressure * rng.between(50, 160) / 100 }),
      }
    }),
  }
}

fn random_sections(edit rng: Rng, rooms: Size) -> List<Section> {
  trunks = Size(rng.below(rooms + 1))
  List.filled_by(trunks + rooms, at => {
    parent: Size? = if trunks <= at < 2 * trunks {
      Size(at - trunks)
    } else if at == 0 or trunks == 0 or rng.chance(0.15) {
      none
    } else {
      Size(rng.below(min(at, trunks)))
    }

    Section {
      name: "s{at}",
      parent,
      length: rng.between(1, 9) * million,
      bends: List.filled(Size(rng.below(3)), "elbow"),
      max_speed: 5 * million,
      depth: 100 + 50 * rng.below(4),
      has_damper: at >= trunks or rng.chance(0.2),
      room: if at < trunks { none } else { "Room {at}" },
      required: if at < trunks { 0 } else { rng.between(20, 120) * litres },
    }
  })
}

// A shape that fits the depth, and is only just slow enough for `flow`.
fn tight_shape(edit rng: Rng, section: Section, flow: Flow) -> Shape {
  area = (flow * 1000).ceil_div(section.max_speed)
  diameter = (area * 1274 / 1000).isqrt() + 1
  if diameter <= section.depth and rng.chance(0.5) { return :round(diameter) }
  :rectangular(area.ceil_div(section.depth), section.depth)
}

// Picks the airflows first, and then the tables at which the network would settle there. Each
// section has a size made for it, which others may be able to use.
fn propose(edit rng: Rng, kind: Kind, rooms: Size) -> Planted {
  percent = [2, 5, 10, 25][rng.below(4)]
  given = random_sections(edit rng, rooms)
  no_fan = Curve { rows: [Row { flow: 0, pressure: 0 }, Row { flow: 1, pressure: 0 }] }
  needs = Network(no_fan, percent * 10_000, given)
  sections = needs.sections

  var flows = List<Flow>.filled(sections.size, 0), fan_flow: Flow = 0
  for at, section in reverse sections {
    share = [-99, 99, rng.between(-99, 99), rng.between(-99, 99)][rng.below(4)]
    if section.room is not none {
      flows[at] = section.required + section.required * percent * share / 10_000
    }

    if section.parent is some(parent) { flows[parent] += flows[at] } else { fan_flow += flows[at] }
  }

  pressure = rng.between(40, 300) * million
  var stock = List<Stock>(), picks = List<Pick>(), left = List<Int>(), losses = List<Loss>()
  for at, section in sections {
    (required, flow) = (section.required, flows[at])
    start = if section.parent is some(parent) { left[parent] } else { pressure }
    (per_metre, per_bend) = (start * rng.between(1, 30) / 1000, start * rng.between(1, 80) / 1000)
    bare = per_metre * section.length / million + per_bend * section.bends.size
    throttle = if section.room is not none {
      start - bare
    } else if section.has_damper {
      bare
    } else {
      0
    }

    left.push(start - bare - throttle)
    losses.push(bare + throttle)
    picks.push(Pick { size: at, setting: if section.has_damper { 1 } else { none } })
    stock.push(Stock {
      shape: tight_shape(edit rng, section, max(required, flow)),
      friction: loss_table(edit rng, kind, required, flow, per_metre),
      bends: Map.of_pairs([("elbow", loss_table(edit rng, kind, required, flow, per_bend))]),
      settings: [0, 1, 3].map(times => Setting {
        name: "{times}",
        loss: loss_table(edit rng, kind, required, flow, throttle * times),
      }),
    })
  }

  fan = fan_curve(edit rng, kind, needs.required, fan_flow, pressure)
  Planted {
    job: Job { network: Network(fan, needs.tolerance, given), stock },
    plan: Plan { picks, flows, losses, fan_flow, fan_pressure: pressure },
  }
}

pub fn plant(edit rng: Rng, kind: Kind, rooms: Size) -> Planted {
  // A fan curve with a dip may be too weak at the required airflow.
  for _ in 0..20 {
    planted = propose(edit rng, kind, rooms)
    if rules.check(planted.job, planted.plan) { return planted }
  }

  panic("most of the plans pass the check")
}
