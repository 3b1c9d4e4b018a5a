// A job that's small enough to work by hand, as its losses are proportional to the airflow.
import random
import ./budget { Budget }
import ./catalog
import ./curve { Curve, Row }
import ./network
import ./network_file
import ./rules { Job, Pick }
import ./units { FanSpeed }

pub const litres = 1_000_000

// At 100 L/s a metre loses 4 Pa in the small size and 1 Pa in the large one.
pub const catalog_text = """
  \{"sizes": [
    \{"diameter": 200, "friction": [[0, 0], [400, 16]], "bends": \{"elbow": [[0, 0], [400, 40]]},
      "damper": \{"open": [[0, 0], [400, 0]], "half": [[0, 0], [400, 160]]}},
    \{"width": 400, "height": 250, "friction": [[0, 0], [400, 4]],
      "damper": \{"open": [[0, 0], [400, 0]], "half": [[0, 0], [400, 80]]}}
  ]}
  """

// The indexes of the dampers' settings.
pub const open: Size = 0
pub const half: Size = 1

const fan_text = "[[0, 100], [400, 60]]"

// With a large main duct and small branches, each path loses the fan's 80 Pa if the damper for the
// near room is half shut.
pub const network_text = """
  \{"fan": {fan_text}, "tolerance_percent": 10, "max_speed": 4, "depth": 250,
    "sections": [
      \{"name": "main", "from": "fan", "length": 10},
      \{"name": "near", "from": "main", "length": 5, "room": "Office", "airflow": 100},
      \{"name": "far", "from": "main", "length": 12.5, "bends": ["elbow"], "room": "Lab", "airflow": 100}
  ]}
  """

// A large main duct and small branches, with a setting for each room's damper.
pub fn picks_with(near: Size, far: Size = open) -> List<Pick> {
  [Pick { size: 1, setting: none }, Pick { size: 0, setting: near }, Pick { size: 0, setting: far }]
}

// The change that gives the network another fan curve.
pub fn new_fan(rows: Str) -> (Str, Str) { (fan_text, rows) }

// The network's text, with each of `changes` made to it.
pub fn network_with(changes: [(Str, Str)]) -> Text {
  var text = copy network_text
  for (before, after) in changes {
    expect text.contains(before)
    text = text.replace(before, after)
  }

  text
}

pub fn job_with(changes: [(Str, Str)]) -> Job {
  Job { network: network_file.read(network_with(changes)), stock: catalog.read(catalog_text) }
}

// A catalog of one round size, whose elbow and damper lose nothing.
pub fn friction_only(diameter: Int, friction: Str) -> Text {
  """
    \{"sizes": [\{"diameter": {diameter}, "friction": {friction},
      "bends": \{"elbow": [[0, 0], [400, 0]]}, "damper": \{"open": [[0, 0], [400, 0]]}}]}
    """
}

// Such a size, in place of both of the sample's.
pub fn stock_with_friction(diameter: Int, friction: Str) -> List<catalog.Stock> {
  List.filled(2, catalog.read(friction_only(diameter, friction))[0])
}

pub fn lossless_stock(diameter: Int) -> List<catalog.Stock> {
  stock_with_friction(diameter, "[[0, 0], [400, 0]]")
}

// It leaves just the drafts and the dampers' search, and the trying of a small job's combinations.
pub const hasty = Budget { exhaustive: 0, closest: 0 }

pub fn with_speeds(take job: Job, listed: [FanSpeed]) -> Job {
  job.network.set_fan_speeds(listed)
  job
}

// The job, with every size and setting fixed as in `picks`.
pub fn fixed_as(job: Job, picks: [Pick]) -> Job {
  var sections = copy job.network.sections
  for at, pick in picks {
    stock = job.stock[pick.size]
    sections[at].form = :exactly(stock.shape)
    if pick.setting is some(index) { sections[at].setting = stock.settings[index].name }
  }

  var fixed = network.Network(job.network.fan, job.network.tolerance, sections)
  if not job.network.fan_speeds.is_empty() { fixed.set_fan_speeds(job.network.fan_speeds) }
  Job { ..job, network: fixed }
}

// A table for a loss of `factor` times the velocity pressure, in a duct of `area` square metres.
fn square_law(area: F64, factor: F64) -> Text {
  rows = [0.0, 1.0, 2.0, 3.0, 4.0, 6.0, 9.0].map(
    speed => "[{speed * area * 1000.0}, {factor * 0.6 * speed * speed}]"
  )
  "[{rows.join(", ")}]"
}

// A catalog of round sizes, whose dampers have a setting for each of `factors`.
pub fn round_stock(diameters: [Int], factors: [F64]) -> List<catalog.Stock> {
  sizes = diameters.map(diameter => {
    area = 0.7854 * F64(diameter * diameter) / 1e6
    settings = factors.map(factor => "\"{factor}\": {square_law(area, factor)}")
    "\{\"diameter\": {diameter}, \"friction\": {square_law(area, 20.0 / F64(diameter))}, "
      + "\"bends\": \{\"outlet\": {square_law(area, 3.0)}}, \"damper\": \{{settings.join(", ")}}}"
  })

  catalog.read("\{\"sizes\": [{sizes.join(", ")}]}")
}

// A random tree, whose fan provides about `pascals`. The first rooms hang one from each trunk.
pub fn random_network(
  edit rng: random.Rng,
  trunks: Size,
  rooms: Size,
  pascals: Int,
  tolerance: Int,
) -> network.Network {
  var sections = List<Text>(), total = 0
  for trunk in 0..trunks {
    from = if trunk == 0 { "fan" } else { "t{rng.below(trunk)}" }
    sections.push(
      "\{\"name\": \"t{trunk}\", \"from\": \"{from}\", \"length\": {rng.between(1, 12)}, "
        + "\"max_speed\": 6, \"damper\": {rng.chance(0.25)}}"
    )
  }

  for room in 0..rooms {
    from = if trunks == 0 {
      "fan"
    } else if room < trunks {
      "t{room}"
    } else {
      "t{rng.below(trunks)}"
    }

    airflow = rng.between(30, 80)
    total += airflow
    sections.push(
      "\{\"name\": \"r{room}\", \"from\": \"{from}\", \"length\": {rng.between(1, 9)}, "
        + "\"bends\": [\"outlet\"], \"room\": \"Room {room}\", \"airflow\": {airflow}}"
    )
  }

  network_file.read(
    "\{\"fan\": [[0, {pascals * 3 / 2}], [{total}, {pascals}], [{total * 2}, 0]], "
      + "\"tolerance_percent\": {tolerance}, \"max_speed\": 4, \"depth\": 3000, "
      + "\"sections\": [{sections.join(", ")}]}"
  )
}

// A width for a near-vertical stretch of a table, from a millionth of an L/s up to a whole one.
pub fn narrow_width(edit rng: random.Rng) -> Int { (10).pow(rng.between(0, 6)) }

// The same ducts, with a fan that holds the required airflow or a little more.
pub fn with_constant_airflow(edit rng: random.Rng, ducts: network.Network) -> network.Network {
  top = [300, 1000, 1_000_000][rng.below(3)] * 1_000_000
  held = ducts.required + [0, rng.below(ducts.required / 20)][rng.below(2)]
  var rows: List<Row> = [
    Row { flow: 0, pressure: top },
    Row { flow: held, pressure: top },
    Row { flow: held + narrow_width(edit rng), pressure: 0 },
  ]
  if rng.chance(0.5) { rows.push(Row { flow: 2 * held, pressure: 0 }) }
  network.Network(Curve { rows }, ducts.tolerance, ducts.sections)
}

// A small job with sizes of both shapes, in which each section may ask for anything. Two of the
// sizes have the same area, and one lacks a setting.
pub fn demanding_job(seed: Int) -> Job {
  var rng = random.new(u64(seed))
  var stock = round_stock([200, 160, 250, 210], [0.3, 2.5, 8.0])
  stock[0].shape = :rectangular(250, 130)
  stock[3].shape = :rectangular(130, 250)
  stock[2].settings.truncate(2)

  (trunks, rooms) = [(0, 2), (1, 2), (1, 2), (2, 2), (1, 3)][seed % 5]
  pascals = if seed % 3 == 0 { rng.between(1, 15) } else { rng.between(10, 45) }
  plain = random_network(edit rng, trunks, rooms, pascals, 15)
  var sections = copy plain.sections
  for edit section in sections {
    section.joint = network.Joint.all[rng.below(3)]
    size = stock[rng.below(stock.size)]
    if rng.chance(0.3) {
      section.form = [network.Form.round, :rectangular, :exactly(size.shape)][rng.below(3)]
    }

    if section.has_damper and rng.chance(0.25) {
      section.setting = stock[0].settings[rng.below(3)].name
    }
  }

  Job { network: network.Network(plain.fan, plain.tolerance, sections), stock }
}
