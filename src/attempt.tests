import random
import ./curve { Curve, Row }
import ./samples { half, job_with, litres, new_fan, open, picks_with }

// In percent, with a fan that gives each room 120 L/s.
fn flooded_miss(changes: [(Str, Str)]) -> F64 {
  try_out(job_with([new_fan("[[0, 96], [400, 96]]")] + changes), picks_with(near: half)).miss / 1e7
}

test "a miss adds up the rooms, the trunks and the fan, but only a room has a tolerance" {
  expect try_out(job_with([]), picks_with(near: half)).miss == 0.0
  expect flooded_miss([]) == 10.0 + 10.0
  expect flooded_miss([(`"length": 10`, `"length": 10, "max_speed": 2.3`)]) == 20.0 + 5.0
  expect flooded_miss([("[400, 96]", "[236, 96]")]) == 20.0 + 2.0
}

test "a room that's beyond two limits counts once, from the tighter one" {
  // At this speed, its duct carries 103.67 L/s.
  expect flooded_miss([(`"length": 5`, `"length": 5, "max_speed": 3.3`)]).to_fixed(2) == "26.33"
}

test "an attempt that settles is closer than one that doesn't, even with more metal" {
  var job = job_with([new_fan("[[0, 100], [400, 100]]")])
  far_out = try_out(job, picks_with(near: open))

  job.stock = samples.lossless_stock(100)
  unsettled = try_out(job, picks_with(near: open))
  expect far_out.is_closer_than(unsettled) and not unsettled.is_closer_than(far_out)
}

// A table that's near vertical at about `flow`, and may end there.
fn stepped(edit rng: random.Rng, flow: Flow) -> Curve {
  foot = flow + [0, rng.between(-flow / 20, flow / 20)][rng.below(2)]
  top = Row {
    flow: foot + samples.narrow_width(edit rng),
    pressure: rng.between(2, 900) * 1_000_000,
  }

  var rows: List<Row> = [Row { flow: 0, pressure: 0 }, Row { flow: foot, pressure: 1_000_000 }, top]
  if top.flow <= flow or rng.chance(0.9) {
    rows.push(Row { flow: 2 * flow, pressure: top.pressure + 1_000_000 })
  }

  Curve { rows }
}

// Neither the fan curve nor the losses leave any doubt that there's a balance. Anything else would
// have the user told that the airflows don't settle.
test "however steep the tables, the air settles, and there's either a plan or a fault to show" {
  set_time_limit(120s)
  var plans = 0, faulty = 0
  for seed in 0..400 {
    var rng = random.new(u64(seed))
    rooms = Size([1, 2, 3, 5, 20][seed % 5])
    var network = samples.random_network(edit rng, Size(rng.below(rooms / 2 + 1)), rooms, 60, 10)
    if seed % 3 > 0 { network = samples.with_constant_airflow(edit rng, network) }

    // Each section has a size of its own, whose damper may be a constant-flow regulator.
    share = [0.0, 0.3, 1.0, 1.0][seed % 4]
    stock = network.sections.map(section => {
      var size = samples.round_stock([(section.required / litres).isqrt() * 22], [3.0])[0]
      if rng.chance(share) { size.settings[0].loss = stepped(edit rng, section.required) }
      size
    })

    job = Job { network, stock }
    picks = network.indexes().map(at => {
      Pick { size: at, setting: if network.sections[at].has_damper { 0 } else { none } }
    })

    if not rules.check_fan(network, rules.open_losses(job, picks)) { continue }
    outcome = try_out(job, picks)
    expect outcome.airflow.is_settled
    passes = to_plan(job, picks, outcome.airflow) is some(plan) and rules.check(job, plan)
    expect passes == outcome.faults.is_empty() and passes == outcome.is_plan(job)
    if outcome.faults.is_empty() { plans += 1 } else { faulty += 1 }
  }

  expect plans >= 50 and faulty >= 50
}
