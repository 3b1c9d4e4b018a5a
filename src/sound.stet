// What's true at each section of any plan that passes the check. Proofs that rule plans out go by
// these facts, and none of this is built.
import ./duct
import ./network { Network, path_total, required_from }
import ./rules { Job, Plan, is_within_tolerance, max_imbalance, outflow }
import ./units { Flow, million }

// The loss in section `at`, at the airflow that it settles at.
pub spec fn loss_in(plan: Plan, at: Int) -> Int { plan.losses.get(at) else 0 }

// The loss in section `at`, at the required airflow and with any damper open.
pub spec fn open_loss_in(job: Job, plan: Plan, at: Int) -> Int {
  section = job.network.sections.get(at) else return 0
  pick = plan.picks.get(at) else return 0
  stock = job.stock.get(pick.size) else return 0
  duct.open_loss(section, stock) else 0
}

// The pressure at the end of `source`, which is none for the fan.
pub spec fn pressure_after(job: Job, plan: Plan, source: Size?) -> Int {
  decreases (source else -1) + 1

  at = source else return plan.fan_pressure
  section = job.network.sections.get(at) else return 0
  pressure_after(job, plan, section.parent) - loss_in(plan, at)
}

// What the fan has to spare there, at the required airflows and with the dampers open.
pub spec fn spare_after(job: Job, plan: Plan, source: Size?) -> Int {
  decreases (source else -1) + 1

  at = source else return job.network.fan.at(job.network.required) else 0
  section = job.network.sections.get(at) else return 0
  spare_after(job, plan, section.parent) - open_loss_in(job, plan, at)
}

pub spec fn is_sound(job: Job, plan: Plan) -> Bool {
  opaque

  network = job.network
  rules.every_section_fits(job, plan)
    and rules.every_joint_is_kept(job, plan.picks)
    and rules.loses_no_air(network.sections, plan.flows, plan.fan_flow)
    and rules.is_on_fan_curve(network, plan)
    and is_within_tolerance(plan.fan_flow, network.required, network.tolerance)
    and every at, section in network.sections {
      is_within_tolerance(plan.flows[at], section.required, network.tolerance)
        and spare_after(job, plan, at) >= 0
        and -max_imbalance <= pressure_after(job, plan, at) <= pressure_after(job, plan, none)
        and if section.room is not none { pressure_after(job, plan, at) <= max_imbalance }
    }
}

pub proof fn follows_from_check(job: Job, plan: Plan) {
  claim if rules.check(job, plan) { is_sound(job, plan) }

  if rules.check(job, plan) {
    sections = job.network.sections
    open = rules.open_losses(job, plan.picks)
    prove every loss in plan.losses { loss >= 0 }
    prove every at in 0..sections.size { open[at] == open_loss_in(job, plan, at) }
    prove every at in 0..sections.size {
      pressure_after(job, plan, Size(at))
          == pressure_after(job, plan, none) - path_total(sections, plan.losses, at)
        and path_total(sections, plan.losses, at) >= 0
    } by {
      pressure_is_what_is_left(job, plan, Size(at))
    }

    prove every at in 0..sections.size {
      spare_after(job, plan, Size(at))
        == spare_after(job, plan, none) - path_total(sections, open, at)
    } by {
      spare_is_what_is_left(job, plan, open, Size(at))
    }

    prove every at in 0..sections.size {
      pressure_after(job, plan, Size(at)) >= -max_imbalance
    } by {
      network.has_room_beyond(job.network, plan.losses, at)
    }

    trunks_are_within_tolerance(job.network, plan.flows, plan.fan_flow, 0)
    branches_are_within_tolerance(job.network, plan.flows, none)
  }
}

proof fn pressure_is_what_is_left(job: Job, plan: Plan, end: Size) {
  require end < job.network.sections.size, plan.losses.size == job.network.sections.size
  require every loss in plan.losses { loss >= 0 }
  decreases end
  claim pressure_after(job, plan, end)
    == pressure_after(job, plan, none) - path_total(job.network.sections, plan.losses, end)
  claim path_total(job.network.sections, plan.losses, end) >= 0

  if job.network.sections[end].parent is some(parent) {
    pressure_is_what_is_left(job, plan, parent)
  }
}

proof fn spare_is_what_is_left(job: Job, plan: Plan, losses: [i128], end: Size) {
  require end < job.network.sections.size, losses.size == job.network.sections.size
  require every at, loss in losses { loss == open_loss_in(job, plan, at) }
  decreases end
  claim spare_after(job, plan, end)
    == spare_after(job, plan, none) - path_total(job.network.sections, losses, end)

  if job.network.sections[end].parent is some(parent) {
    spare_is_what_is_left(job, plan, losses, parent)
  }
}

// If every room is within tolerance, so is every trunk. It's shown from the last section back.
proof fn trunks_are_within_tolerance(network: Network, flows: [Flow], fan_flow: Flow, first: Size) {
  require rules.loses_no_air(network.sections, flows, fan_flow)
  require every at, section in network.sections {
    if section.room is not none {
      is_within_tolerance(flows[at], section.required, network.tolerance)
    }
  }

  decreases network.sections.size - first
  claim every at in first..network.sections.size {
    is_within_tolerance(flows[at], network.sections[at].required, network.tolerance)
  }

  if first < network.sections.size {
    trunks_are_within_tolerance(network, flows, fan_flow, first + 1)
    branches_are_within_tolerance(network, flows, first)
  }
}

proof fn branches_are_within_tolerance(network: Network, flows: [Flow], source: Size?) {
  require flows.size == network.sections.size
  require every at, section in network.sections {
    if section.parent == source {
      is_within_tolerance(flows[at], section.required, network.tolerance)
    }
  }

  claim is_within_tolerance(
    outflow(network.sections, flows, source),
    required_from(network.sections, source),
    network.tolerance,
  )

  prefix_is_within_tolerance(network, flows, source, network.sections.size)
}

proof fn prefix_is_within_tolerance(network: Network, flows: [Flow], source: Size?, count: Size) {
  require flows.size == network.sections.size, count <= flows.size
  require every at, section in network.sections {
    if section.parent == source {
      is_within_tolerance(flows[at], section.required, network.tolerance)
    }
  }

  claim is_within_tolerance(
    outflow(network.sections[..count], flows, source),
    required_from(network.sections[..count], source),
    network.tolerance,
  )

  if count > 0 {
    last = Size(count - 1)
    sections = network.sections
    prefix_is_within_tolerance(network, flows, source, last)
    is_branch = sections[last].parent == source
    prove outflow(sections[..count], flows, source)
      == outflow(sections[..last], flows, source) + if is_branch { flows[last] } else { 0 }

    // What's required grows in step with what flows.
    prove required_from(sections[..count], source)
      == required_from(sections[..last], source)
        + if is_branch { sections[last].required } else { 0 }
  }
}
