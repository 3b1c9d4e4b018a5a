// Sets the dampers for ducts whose sizes are already chosen.
//
// A room with no damper needs a narrow range of pressure, and whether it gets that depends on the
// air that all the other rooms take. A draft only guesses at that. This works back from the rooms
// to the fan, and keeps for each junction a way to set all that lies beyond it, at each pressure
// and each airflow that could arrive there. Then it tries the ways that are nearest to the fan's
// curve.
import ./attempt
import ./bounds
import ./choices { Choice, Choices }
import ./estimates { FineFlow, Tangent }
import ./rules { Job, Pick, Plan }
import ./solver/newton
import ./units { million }

// Pressures are sampled at levels that are about this share apart.
const level_step = 0.004

// Sampling can put an airflow this share past a limit that it really keeps, so that's let through.
const slack = 2.0 * level_step

// The airflows within the tolerance are cut into this many bands, and then into more if need be.
const band_counts = [32, 128]

const max_tries = 200

fn level_of(pressure: F64) -> Int {
  (max(pressure, 1.0).ln() / level_step).round().to_int() else panic("a pressure is finite")
}

fn pressure_at(level: Int) -> F64 { (F64(level) * level_step).exp() }

// An airflow, and the least and the most that the rooms get from it, as shares of what they need.
data Supply { flow: F64, least: F64, most: F64 }

fn Supply.times(self, factor: F64) -> Supply {
  Supply { flow: @flow * factor, least: @least * factor, most: @most * factor }
}

fn Supply.plus(self, other: Supply) -> Supply {
  Supply { flow: @flow + other.flow, least: min(@least, other.least), most: max(@most, other.most) }
}

// How far out the worst room is.
fn Supply.strain(self) -> F64 { max(@most - 1.0, 1.0 - @least) }

// The picks for part of the tree. Ways share those that they have in common.
type Picked =
  | section(at: Size, pick: Pick, beyond: Frozen<Picked>?)
  | both(Frozen<Picked>, Frozen<Picked>)

fn Picked.write_to(self, edit picks: List<Pick>) {
  var waiting: List<Frozen<Picked>> = [Frozen.of(self)]
  while waiting.pop() is some(next) {
    match next.value {
      :section(at, pick, beyond) => {
        picks[at] = pick
        if beyond is some(more) { waiting.push(more) }
      }
      :both(left, right) => waiting.extend([left, right])
    }
  }
}

data Way { supply: Supply, picked: Frozen<Picked> }

// The ways to supply some of the rooms. Each level of pressure has a place for each band of
// airflow.
data Ways { required: F64, tolerance: F64, bands: Int, by_level: Map<Int, List<Way?>> = Map() }

fn Ways.at(self, level: Int) -> List<Way> {
  places = @by_level.get(level) else return []
  places.filter_map(way => way)
}

// Keeps a way if it's within the tolerance, and strains the rooms less than any other in its place.
fn Ways.offer(edit self, level: Int, supply: Supply, picked: fn() -> Picked) {
  if supply.strain() > @tolerance { return }
  lean = (supply.flow / @required - 1.0) / @tolerance
  band = ((lean + 1.0) / 2.0 * F64(@bands)).to_int_clamped(0, @bands - 1)
  edit place = @by_level.get_or_insert_by(level, () => List<Way?>.filled(@bands, none))[band]
  if place is some(kept) and kept.supply.strain() <= supply.strain() { return }
  place = Way { supply, picked: Frozen.of(picked()) }
}

fn flows_with_slack(choice: Choice) -> (F64, F64) {
  (F64(choice.flows.low) * (1.0 - slack), F64(choice.flows.high) * (1.0 + slack))
}

type Setter {
  job: read Job,
  tolerance: F64,
  top: Int,  // the level of the most pressure that the fan could run at
  effort_left: Int,
}

fn Setter.loss(self, at: Size, pick: Pick, flow: F64) -> F64 {
  estimates.loss(@job, at, pick, FineFlow(flow)).pressure
}

fn Setter.add_room(edit self, edit ways: Ways, at: Size, choice: Choice) {
  (least, most) = flows_with_slack(choice)
  (first, last) = (level_of(@loss(at, choice.pick, least)), level_of(@loss(at, choice.pick, most)))
  for level in first..=min(last, @top) {
    pressure = pressure_at(level)
    var low = least, high = most
    for _ in 0..10 {
      middle = (low + high) / 2.0
      if @loss(at, choice.pick, middle) < pressure { low = middle } else { high = middle }
      @effort_left -= 2
    }

    flow = (low + high) / 2.0
    supply = Supply { flow, least: flow / ways.required, most: flow / ways.required }
    ways.offer(level, supply, () => :section(at, choice.pick, none))
  }
}

fn Setter.add_trunk(edit self, edit ways: Ways, at: Size, choice: Choice, beyond: Ways) {
  (least, most) = flows_with_slack(choice)
  for end, _ in beyond.by_level {
    for way in beyond.at(end) {
      @effort_left -= 4
      if not least <= way.supply.flow <= most { continue }
      pressure = pressure_at(end) + @loss(at, choice.pick, way.supply.flow)
      level = level_of(pressure)
      if level > @top { continue }

      // Airflows go about as the square root of the pressure, which makes up for rounding it.
      supply = way.supply.times((pressure_at(level) / pressure).sqrt())
      ways.offer(level, supply, () => :section(at, choice.pick, way.picked))
    }
  }
}

// Branches at a junction share one pressure, and their airflows add up.
fn Setter.join(edit self, left: Ways, right: Ways) -> Ways {
  var ways = Ways {
    required: left.required + right.required,
    tolerance: @tolerance,
    bands: left.bands,
  }

  for level, _ in left.by_level {
    others = right.at(level)
    for way in left.at(level) {
      @effort_left -= others.size
      for other in others {
        ways.offer(level, way.supply.plus(other.supply), () => :both(way.picked, other.picked))
      }
    }
  }

  ways
}

// The ways to supply every room, with the sizes in `sized`. Returns none if the effort is used up.
fn Setter.ways_from_fan(edit self, options: Choices, sized: [Pick], bands: Int) -> Ways? {
  fan_index = @job.network.fan_index()
  var junctions = List<Ways?>.filled(fan_index + 1, none)
  for at, section in reverse @job.network.sections {
    beyond = junctions[at].take()
    var ways = Ways { required: F64(section.required), tolerance: @tolerance, bands }
    for choice in options.by_section[at] {
      if choice.pick.size != sized[at].size { continue }
      if @effort_left <= 0 { return none }
      match beyond {
        some(branches) => @add_trunk(edit ways, at, choice, branches)
        none => @add_room(edit ways, at, choice)
      }
    }

    source = section.parent else fan_index
    junctions[source] = if junctions[source].take() is some(others) {
      @join(others, ways)
    } else {
      ways
    }
  }

  junctions[fan_index].take()
}

// How far out the worst room would be, once the fan had moved onto its curve.
fn strain_on_curve(job: Job, level: Int, supply: Supply) -> F64 {
  pressure = pressure_at(level)
  ducts = Tangent { pressure, slope: 2.0 * pressure / supply.flow }
  change = newton.change_at_fan(job.network.fan, FineFlow(supply.flow), ducts)
  supply.times(1.0 + change / supply.flow).strain()
}

// Looks for a plan with the sizes in `sized`, which have to be an attempt's. `effort` is about how
// many ways to weigh before giving up.
pub fn set(job: Job, options: Choices, sized: [Pick], effort: Int) -> Plan? {
  claim if result is some(plan) { rules.check(job, plan) }

  var setter = Setter {
    job,
    tolerance: F64(job.network.tolerance) / F64(million) + slack,
    top: level_of(F64(bounds.fan_pressures(job, bounds.fan_flows(job)).high)),
    effort_left: effort,
  }

  for bands in band_counts {
    ways = try setter.ways_from_fan(options, sized, bands)
    ranked = ways.by_level.keys()
      .flat_map(level => ways.at(level).map(way => (strain_on_curve(job, level, way.supply), way)))
      .sorted_by(each => each.0)
    for (_, way) in ranked.first_items(max_tries) {
      var picks = copy sized
      way.picked.write_to(edit picks)
      if attempt.try_out(job, picks).plan(job) is some(plan) { return plan }
    }
  }

  none
}
