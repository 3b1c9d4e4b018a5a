import random
import ./attempt
import ./catalog { Stock }
import ./curve { Row }
import ./model
import ./network { Network, Section }
import ./rules { Plan }
import ./samples { half, job_with, litres, new_fan, open, picks_with }

fn settled_plan(job: Job, picks: [Pick]) -> Plan {
  airflow = settle(job, picks)
  expect airflow.is_settled
  attempt.to_plan(job, picks, airflow) else panic("the flows are in range")
}

test "a balanced network settles at the required airflows" {
  plan = settled_plan(job_with([]), picks_with(near: half))
  expect plan.flows == [200 * litres, 100 * litres, 100 * litres]
  expect rules.check(job_with([]), plan)
}

test "opening one room's damper takes air from the other" {
  // The branches share 0.15 Pa for each L/s, the main duct loses 0.1 and the fan gives up 0.1.
  plan = settled_plan(job_with([]), picks_with(near: open))
  expect plan.flows == [285_714_286, 214_285_714, 71_428_572]
  expect plan.fan_flow == plan.flows[0]
}

test "it settles where the fan curve is flat or rising" {
  expect settled_plan(job_with([new_fan("[[0, 88], [400, 88]]")]), picks_with(near: half)).fan_flow
    == 220 * litres
  expect settled_plan(job_with([new_fan("[[0, 25], [400, 145]]")]), picks_with(near: half)).fan_flow
    == 250 * litres
}

test "it settles at the first balance that it comes to, and not at one on a later hump" {
  // The network loses 0.4 Pa for each L/s, so it would balance at 237.5 L/s too.
  fan = "[[190, 78], [202, 82.2], [204, 81], [215, 80], [225, 95], [260, 95]]"
  job = job_with([new_fan(fan)])
  expect settled_plan(job, picks_with(near: half)).fan_flow == 203_400_000
}

test "it settles at a kink that whole steps would jump over" {
  job = Job {
    ..job_with([new_fan("[[0, 120], [400, 120]]")]),
    stock: samples.stock_with_friction(200, "[[0, 0], [120, 0.1], [121, 9], [400, 9.1]]"),
  }

  plan = settled_plan(job, picks_with(near: open))
  expect 120 * litres < plan.flows[1] < 121 * litres and 120 * litres < plan.flows[2] < 121 * litres
}

test "a network with no losses and a fan that never weakens doesn't settle" {
  job = Job { ..job_with([new_fan("[[0, 100], [400, 100]]")]), stock: samples.lossless_stock(200) }
  airflow = settle(job, picks_with(near: open))
  expect not airflow.is_settled and attempt.to_plan(job, picks_with(near: open), airflow) is none
  expect 1 < airflow.passes < safeguards.usual_steps
}

test "where the losses are level, the air doesn't run on past the first balance" {
  // The far room loses nothing, so the near one's airflow falls until it loses nothing too.
  var job = job_with([new_fan("[[0, 100], [200, 0], [400, 0]]")])
  job.stock[1].friction = Curve {
    rows: [0, 400].map(flow => Row { flow: flow * litres, pressure: 0 }),
  }

  job.stock[1].bends["elbow"] = job.stock[1].friction
  job.stock[0].friction = Curve {
    rows: [(0, 0), (92, 0), (96, 1), (400, 1)].map(((flow, pressure)) => {
      Row { flow: flow * litres, pressure: pressure * 1_000_000 }
    }),
  }

  picks = picks_with(near: open)[..2] + [Pick { size: 1, setting: 0 }]
  expect settled_plan(job, picks).flows == [200 * litres, 92 * litres, 108 * litres]
}

test "a large network settles, however badly its dampers are set" {
  stock = samples.round_stock([100, 160, 250, 400, 630, 1000, 1600, 2500], [0.2, 1.5, 11.0, 108.0])
  for seed in 0..300 {
    var rng = random.new(u64(seed))
    network = samples.random_network(edit rng, 60, 150, 250, 10)
    picks = network.sections.map(section => Pick {
      size: if section.room is none { 7 } else { Size(rng.below(3)) },
      setting: if section.has_damper { Size(rng.below(4)) } else { none },
    })

    expect settle(Job { network, stock }, picks).is_settled
  }
}

test "a network that starts a hair from balance settles" {
  for hair in 1..100 {
    fan = "[[0, 100], [{400.0 + F64(hair) / 1e6}, 60]]"
    job = job_with([new_fan(fan), ("12.5", "12.50000{hair % 3}")])
    expect settle(job, picks_with(near: half)).is_settled
  }
}

// It loses about 1 Pa for each L/s, and gets steeper or shallower at each row.
fn kinked_table(edit rng: random.Rng) -> Curve {
  var rows: List<Row> = [Row { flow: 0, pressure: 0 }]
  for at in 0..20 {
    width = rng.between(2 * litres, 12 * litres)
    rise = width * rng.between(50, 160) / 100
    rows.push(Row { flow: rows[at].flow + width, pressure: rows[at].pressure + rise })
  }

  Curve { rows }
}

test "however near the fan curve is to the losses, it settles at the first balance that it comes to" {
  set_time_limit(120s)
  plain = samples.round_stock([250], [0.0])[0]
  for seed in 0..600 {
    var rng = random.new(u64(seed))
    ducts = samples.random_network(edit rng, 0, Size(1 + seed % 3), 0, 10)
    tables = ducts.sections.map(_ => kinked_table(edit rng))
    gap = [0.001, 0.05, 2.0][rng.below(3)] * 1e6
    var rows: List<Row> = [Row { flow: 0, pressure: 200_000_000 }], percent = 40
    while percent < 160 {
      flow = ducts.required * percent / 100
      pressure = model.pressure_for(tables, F64(flow)) + gap * (2.0 * rng.float() - 1.0)
      rows.push(Row { flow, pressure: pressure.to_int_clamped(0, 1_000_000_000) })
      percent += rng.between(3, 40)
    }

    rows.push(Row { flow: 2 * ducts.required, pressure: 0 })
    fan = Curve { rows }
    sections = ducts.sections.map(section => Section { ..section, length: 1_000_000, bends: [] })
    job = Job {
      network: Network(fan, ducts.tolerance, sections),
      stock: tables.map(table => Stock { ..plain, friction: table }),
    }

    airflow = settle(job, ducts.indexes().map(at => Pick { size: at, setting: 0 }))
    expected = model.first_balance(fan, tables, F64(ducts.required))
    expect airflow.is_settled and (airflow.flows[tables.size] - expected).abs() < 100.0
  }
}
