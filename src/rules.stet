// What a plan has to satisfy, and the check that every plan passes before it's reported. The
// searches only propose plans, so a mistake in one of them can't break a rule.
import ./catalog { Stock }
import ./duct { is_within_depth, is_within_speed }
import ./network { Network, Section, path_total }
import ./units { Flow, Loss, Pressure, million }

pub data Job { network: Network, stock: List<Stock> }

// What's chosen for one section: an index into the stock, and one into that size's settings.
pub data Pick { size: Size, setting: Size? }

// The lists have an item for each section. The flows are those that the network settles at, to
// within a unit. On a near-vertical table that doesn't tell the pressure, so a plan gives those
// too.
pub data Plan {
  picks: List<Pick>,
  flows: List<Flow>,
  losses: List<Loss>,
  fan_flow: Flow,
  fan_pressure: Pressure,
}

// The flows count as settled once every path's loss is this near to the fan's pressure: 0.01 Pa.
pub const max_imbalance = 10_000

spec fn section_fits(
  section: Section,
  stock: Stock,
  setting: Size?,
  flow: Flow,
  loss: Loss,
) -> Bool {
  duct.has_form(stock.shape, section.form)
    and duct.keeps_setting(section, stock, setting)
    and is_within_depth(stock.shape, section.depth)
    and is_within_speed(stock.shape, section.required, section.max_speed)
    and is_within_speed(stock.shape, flow, section.max_speed)
    and duct.loss(section, stock, setting, section.required) is not none
    and duct.loss_near(section, stock, setting, flow) is some((least, most))
    and least <= loss <= most
}

pub spec fn every_section_fits(job: Job, plan: Plan) -> Bool {
  plan.picks.size == job.network.sections.size
    and plan.flows.size == job.network.sections.size
    and plan.losses.size == job.network.sections.size
    and every at, section in job.network.sections {
      plan.picks[at].size < job.stock.size
        and section_fits(
          section,
          job.stock[plan.picks[at].size],
          plan.picks[at].setting,
          plan.flows[at],
          plan.losses[at],
        )
    }
}

fn fits(section: Section, stock: Stock, setting: Size?, flow: Flow, loss: Loss) -> Bool {
  claim result == section_fits(section, stock, setting, flow, loss)

  duct.has_form(stock.shape, section.form)
    and duct.keeps_setting(section, stock, setting)
    and duct.height(stock.shape) <= section.depth
    and max(section.required, flow) <= duct.capacity(stock.shape, section.max_speed)
    and duct.loss(section, stock, setting, section.required) is not none
    and duct.loss_near(section, stock, setting, flow) is some((least, most))
    and least <= loss <= most
}

fn check_sections(job: Job, plan: Plan) -> Bool {
  claim result == every_section_fits(job, plan)

  sections = job.network.sections
  if plan.picks.size != sections.size or plan.flows.size != sections.size { return false }
  if plan.losses.size != sections.size { return false }
  for at, pick in plan.picks {
    stock = job.stock.get(pick.size) else return false
    if not fits(sections[at], stock, pick.setting, plan.flows[at], plan.losses[at]) { return false }
  }

  true
}

// Whether section `at` may have `size`, after a duct of size `feeder`, which is none for the fan.
pub spec fn is_joint_kept(job: Job, at: Int, feeder: Size?, size: Int) -> Bool {
  before = feeder else return true
  section = job.network.sections.get(at) else return false
  match section.joint {
    :any => true
    :same => size == before
    :reducing => job.stock.get(size) is some(own)
      and job.stock.get(before) is some(other)
      and duct.fine_area(own.shape) <= duct.fine_area(other.shape)
  }
}

pub fn keeps_joint(job: Job, at: Size, feeder: Size?, size: Size) -> Bool {
  claim result == is_joint_kept(job, at, feeder, size)

  before = feeder else return true
  match job.network.sections[at].joint {
    :any => true
    :same => size == before
    :reducing => duct.fine_area(job.stock[size].shape) <= duct.fine_area(job.stock[before].shape)
  }
}

// The size that's picked for the section that feeds `at`, or none if the fan does.
pub fn feeder_size(job: Job, picks: [Pick], at: Size) -> Size? {
  picks[try job.network.sections[at].parent].size
}

pub spec fn every_joint_is_kept(job: Job, picks: [Pick]) -> Bool {
  picks.size == job.network.sections.size and every at, section in job.network.sections {
    if section.parent is some(parent) { is_joint_kept(job, at, picks[parent].size, picks[at].size) }
  }
}

pub fn check_joints(job: Job, picks: [Pick]) -> Bool {
  claim result == every_joint_is_kept(job, picks)

  if picks.size != job.network.sections.size { return false }
  for at, pick in picks {
    if not keeps_joint(job, at, feeder_size(job, picks, at), pick.size) { return false }
  }

  true
}

// Each section's loss at its required airflow, with any damper open.
pub fn open_losses(job: Job, picks: [Pick]) -> List<Loss> {
  claim result.size == job.network.sections.size
  claim every at, section in job.network.sections {
    duct.open_loss(section, job.stock[picks[at].size]) == result[at]
  }

  var losses = List<Loss>()
  for at, section in job.network.sections {
    losses.push(duct.open_loss(section, job.stock[picks[at].size]) else panic("the size fits"))
  }

  losses
}

pub spec fn is_within_fan(network: Network, losses: [Loss]) -> Bool {
  network.fan.at(network.required) is some(provided) and every at in 0..network.sections.size {
    path_total(network.sections, losses, at) <= provided
  }
}

pub fn check_fan(network: Network, losses: [Loss]) -> Bool {
  claim result == is_within_fan(network, losses)

  provided = network.fan.at(network.required) else return false
  network.path_totals(losses).all(total => total <= provided)
}

// The airflow in the sections that come from `source`, which is none for the fan.
pub spec fn outflow(sections: [Section], flows: [Flow], source: Size?) -> Int {
  range_list(0, min(sections.size, flows.size))
    .sum(at => if sections[at].parent == source { flows[at] } else { 0 })
}

// The air that leaves the fan or a junction is the air that enters its branches.
pub spec fn loses_no_air(sections: [Section], flows: [Flow], fan_flow: Flow) -> Bool {
  flows.size == sections.size
    and fan_flow == outflow(sections, flows, none)
    and every at, section in sections {
      if section.room is none { flows[at] == outflow(sections, flows, at) }
    }
}

fn check_air(network: Network, flows: [Flow], fan_flow: Flow) -> Bool {
  claim result == loses_no_air(network.sections, flows, fan_flow)

  sections = network.sections
  if flows.size != sections.size { return false }
  var from_fan: i128 = 0, outflows = List.filled(sections.size, i128(0))
  for at, section in sections {
    invariant every source in 0..sections.size {
      outflows[source] == outflow(sections[..at], flows, source)
    }

    if section.parent is some(parent) {
      outflows[parent] += flows[at]
    } else {
      from_fan += flows[at]
    }
  }

  for at, section in sections {
    if section.room is none and flows[at] != outflows[at] { return false }
  }

  fan_flow == from_fan
}

pub spec fn is_within_tolerance(flow: Int, required: Int, tolerance: Int) -> Bool {
  required * (million - tolerance) <= flow * million <= required * (million + tolerance)
}

// The least and the most air that a room may get.
pub fn tolerated_flows(network: Network, required: Flow) -> (Int, Int) {
  claim every flow: Int {
    (result.0 <= flow <= result.1) == is_within_tolerance(flow, required, network.tolerance)
  }

  margin = required * network.tolerance / million
  (required - margin, required + margin)
}

pub fn is_on_fan_curve(network: Network, plan: Plan) -> Bool {
  network.fan.near(plan.fan_flow) is some((least, most)) and least <= plan.fan_pressure <= most
}

// Each room's path uses up just the pressure that the fan provides, which is what makes these the
// flows that the network settles at, and each room's flow is within tolerance.
spec fn supplies_every_room(network: Network, plan: Plan) -> Bool {
  loses_no_air(network.sections, plan.flows, plan.fan_flow)
    and is_on_fan_curve(network, plan)
    and every at, section in network.sections {
      if section.room is not none {
        plan.fan_pressure - max_imbalance
            <= path_total(network.sections, plan.losses, at)
            <= plan.fan_pressure + max_imbalance
          and is_within_tolerance(plan.flows[at], section.required, network.tolerance)
      }
    }
}

fn check_rooms(network: Network, plan: Plan) -> Bool {
  claim result == supplies_every_room(network, plan)

  if not check_air(network, plan.flows, plan.fan_flow) { return false }
  if not is_on_fan_curve(network, plan) { return false }
  totals = network.path_totals(plan.losses)
  for at, section in network.sections {
    if section.room is none { continue }
    (least, most) = tolerated_flows(network, section.required)
    if not least <= plan.flows[at] <= most { return false }
    if not -max_imbalance <= totals[at] - plan.fan_pressure <= max_imbalance { return false }
  }

  true
}

pub fn check(job: Job, plan: Plan) -> Bool {
  claim result
    == (every_section_fits(job, plan)
      and every_joint_is_kept(job, plan.picks)
      and is_within_fan(job.network, open_losses(job, plan.picks))
      and supplies_every_room(job.network, plan))

  check_sections(job, plan)
    and check_joints(job, plan.picks)
    and check_fan(job.network, open_losses(job, plan.picks))
    and check_rooms(job.network, plan)
}
