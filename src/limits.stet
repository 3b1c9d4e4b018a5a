// Finds what rules out every plan, whatever the dampers do: a section that no size fits, joints
// that can't be kept, or a path that loses too much even in its easiest sizes.
part proofs/limits

import ./catalog { Stock }
import ./duct
import ./joints { Possible }
import ./network { Network, Section, leads_to, path_total }
import ./rules { Job, Plan }
import ./sound
import ./units { Loss }

pub type Limit =
  | no_size(sections: List<Size>)
  | broken_joints(sections: List<Size>, possible: List<Possible>)
  | off_fan_curve(sections: List<Size>)
  | fan_too_weak(Shortfall)

pub data Shortfall {
  sizes: List<Size>,  // each section's easiest
  losses: List<Loss>,
  rooms: List<Size>,     // the sections that end the paths which lose too much
  sections: List<Size>,  // all the sections on those paths
}

spec fn has_size(section: Section, stock: [Stock]) -> Bool {
  any size in 0..stock.size { duct.obstacle(section, stock[size]) is none }
}

// Whether `named` has just the sections with no possible size, though all that they feed have one.
spec fn names_broken_joints(job: Job, possible: [Possible], named: [Size]) -> Bool {
  sections = job.network.sections
  possible.size == sections.size and every at: Size {
    named.has(at)
      == (at < sections.size and is_stuck(possible[at]) and every branch, section in sections {
        if section.parent == at { not is_stuck(possible[branch]) }
      })
  }
}

// Whether each of the first sections has its easiest size, given that of the one that feeds it.
spec fn are_easiest(job: Job, possible: [Possible], sizes: [Size], losses: [Loss]) -> Bool {
  sections = job.network.sections
  losses.size == sizes.size
    and sizes.size <= sections.size
    and possible.size == sections.size
    and every at, size in sizes {
      feeder: Size? = if sections[at].parent is some(parent) { sizes[parent] } else { none }
      joints.is_easiest(job, at, possible[at], feeder, size)
        and possible[at][size]?.own == losses[at]
    }
}

// Whether `named` has all the rooms whose paths lose more than the fan provides, and no others.
spec fn names_starved_rooms(network: Network, losses: [Loss], named: [Size]) -> Bool {
  network.fan.at(network.required) is some(provided) and every at: Size {
    named.has(at)
      == (at < network.sections.size
        and network.sections[at].room is not none
        and path_total(network.sections, losses, at) > provided)
  }
}

// Whether a limit names at least one section, all those that are at fault, and no others.
pub spec fn names_its_cause(job: Job, limit: Limit) -> Bool {
  sections = job.network.sections
  match limit {
    :no_size(named) => named.size > 0 and every at: Size {
      named.has(at) == (at < sections.size and not has_size(sections[at], job.stock))
    }
    :broken_joints(named, possible) => named.size > 0
      and joints.are_possible(job, possible, 0)
      and names_broken_joints(job, possible, named)
    :off_fan_curve(named) => job.network.fan.at(job.network.required) is none
      and named.size > 0
      and every at: Size {
        named.has(at) == (at < sections.size and sections[at].parent is none)
      }
    :fan_too_weak(short) => short.sizes.size == sections.size
      and are_easiest(job, joints.possible_sizes(job), short.sizes, short.losses)
      and short.rooms.size > 0
      and names_starved_rooms(job.network, short.losses, short.rooms)
      and short.sections.size > 0
      and every at: Size {
        short.sections.has(at) == any room in short.rooms { leads_to(sections, at, room) }
      }
  }
}

fn is_stuck(sizes: Possible) -> Bool { sizes.all(each => each is none) }

fn broken_joints(job: Job, possible: [Possible]) -> List<Size> {
  require possible.size == job.network.sections.size
  claim names_broken_joints(job, possible, result)

  var feeds_stuck = List.filled(possible.size, false)
  for at, section in job.network.sections {
    invariant every source in 0..possible.size {
      feeds_stuck[source] == any branch in 0..at {
        job.network.sections[branch].parent == source and is_stuck(possible[branch])
      }
    }

    if section.parent is some(parent) and is_stuck(possible[at]) { feeds_stuck[parent] = true }
  }

  job.network.indexes().filter(at => is_stuck(possible[at]) and not feeds_stuck[at])
}

// Returns each section's easiest size, and its loss.
fn easiest_sizes(job: Job, possible: [Possible]) -> (List<Size>, List<Loss>) {
  require possible.size == job.network.sections.size
  claim result.0.size == possible.size and are_easiest(job, possible, result.0, result.1)

  var sizes = List<Size>(), losses = List<Loss>()
  for at, section in job.network.sections {
    feeder = section.parent.map(parent => sizes[parent])
    (size, least) = joints.easiest(job, at, possible[at], feeder)
      else panic("a possible size leaves each of its branches one")
    sizes.push(size)
    losses.push(least.own)
  }

  (sizes, losses)
}

fn starved_rooms(network: Network, losses: [Loss]) -> List<Size> {
  claim names_starved_rooms(network, losses, result)

  provided = network.provided_pressure()
  totals = network.path_totals(losses)
  network.indexes().filter(at => network.sections[at].room is not none and totals[at] > provided)
}

pub fn find(job: Job) -> Limit? {
  claim if result is not none {
    every plan: Plan { not rules.check(job, plan) }
  }

  claim if result is some(limit) { names_its_cause(job, limit) }

  sections = job.network.sections
  sizeless = job.network.indexes().filter(at => {
    job.stock.all(size => duct.obstacle(sections[at], size) is not none)
  })

  if not sizeless.is_empty() { return :no_size(sizeless) }

  possible = joints.possible_sizes(job)
  prove every plan: Plan {
    if rules.check(job, plan) { joints.leave_room_for(job, possible, plan) }
  } by {
    sound.follows_from_check(job, plan)
    joints.rule_out_no_plan(job, possible, plan)
  }

  broken = broken_joints(job, possible)
  if not broken.is_empty() {
    prove broken.has(broken[0]) and is_stuck(possible[broken[0]])
    return :broken_joints(broken, possible)
  }

  if job.network.fan.at(job.network.required) is none {
    return :off_fan_curve(job.network.indexes().filter(at => sections[at].parent is none))
  }

  (sizes, losses) = easiest_sizes(job, possible)
  if rules.check_fan(job.network, losses) { return none }

  prove every plan: Plan { not joints.leave_room_for(job, possible, plan) } by {
    if joints.leave_room_for(job, possible, plan) {
      easiest_are_within_fan(job, possible, sizes, losses, plan)
    }
  }

  rooms = starved_rooms(job.network, losses)

  // A trunk that loses too much has a room beyond it that does.
  prove every at in 0..sections.size { losses[at] >= 0 }

  prove every at in 0..sections.size {
    if path_total(sections, losses, at) > (job.network.fan.at(job.network.required) else 0) {
      rooms.size > 0
    }
  } by {
    network.has_room_beyond(job.network, losses, at)
  }

  prove leads_to(sections, rooms[0], rooms[0])
  :fan_too_weak(Shortfall { sizes, sections: job.network.on_paths_to(rooms), losses, rooms })
}
