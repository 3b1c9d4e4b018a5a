// Finds what rules out every plan, whatever the dampers do: a section that no size fits, or a path
// that loses too much even in its easiest sizes.
import ./catalog { Stock }
import ./duct
import ./network { Network, Section, leads_to, path_total }
import ./rules { Job, Plan }
import ./units { Loss }

pub type Limit =
  | no_size(sections: List<Size>)
  | off_fan_curve(sections: List<Size>)
  | fan_too_weak(Shortfall)

pub data Shortfall {
  sizes: List<Size>,  // each section's easiest
  losses: List<Loss>,
  rooms: List<Size>,     // the sections that end the paths which lose too much
  sections: List<Size>,  // all the sections on those paths
}

spec fn has_size(section: Section, stock: [Stock]) -> Bool {
  any size in 0..stock.size { duct.obstacle(section, stock[size]) is none }
}

spec fn is_easiest(section: Section, stock: [Stock], size: Size, least: Loss) -> Bool {
  size < stock.size
    and duct.obstacle(section, stock[size]) is none
    and duct.open_loss(section, stock[size]) == least
    and every other in 0..stock.size {
      if duct.obstacle(section, stock[other]) is none
          and duct.open_loss(section, stock[other]) is some(loss) {
        least <= loss
      }
    }
}

// Whether `named` has all the rooms whose paths lose more than the fan provides, and no others.
spec fn names_starved_rooms(network: Network, losses: [Loss], named: [Size]) -> Bool {
  network.fan.at(network.required) is some(provided) and every at: Size {
    named.has(at)
      == (at < network.sections.size
        and network.sections[at].room is not none
        and path_total(network.sections, losses, at) > provided)
  }
}

// Whether a limit names at least one section, all those that are at fault, and no others.
pub spec fn names_its_cause(job: Job, limit: Limit) -> Bool {
  sections = job.network.sections
  match limit {
    :no_size(named) => named.size > 0 and every at: Size {
      named.has(at) == (at < sections.size and not has_size(sections[at], job.stock))
    }
    :off_fan_curve(named) => job.network.fan.at(job.network.required) is none
      and named.size > 0
      and every at: Size {
        named.has(at) == (at < sections.size and sections[at].parent is none)
      }
    :fan_too_weak(short) => short.sizes.size == sections.size
      and short.losses.size == sections.size
      and every at, section in sections {
        is_easiest(section, job.stock, short.sizes[at], short.losses[at])
      }
      and short.rooms.size > 0
      and names_starved_rooms(job.network, short.losses, short.rooms)
      and short.sections.size > 0
      and every at: Size {
        short.sections.has(at) == any room in short.rooms { leads_to(sections, at, room) }
      }
  }
}

// Returns the size that loses least among those that fit, which needn't be the largest, and its
// loss.
fn easiest_size(section: Section, stock: [Stock]) -> (Size, Loss)? {
  claim (result is not none) == has_size(section, stock)
  claim if result is some((size, least)) { is_easiest(section, stock, size, least) }

  var easiest: (Size, Loss)? = none
  for size in 0..stock.size {
    invariant (easiest is not none) == has_size(section, stock[..size])
    invariant if easiest is some((best, least)) { is_easiest(section, stock[..size], best, least) }

    if duct.obstacle(section, stock[size]) is not none { continue }
    loss = duct.open_loss(section, stock[size]) else panic("a size that fits has its tables")
    if easiest is some((_, least)) and least <= loss { continue }
    easiest = (size, loss)
  }

  easiest
}

fn starved_rooms(network: Network, losses: [Loss]) -> List<Size> {
  claim names_starved_rooms(network, losses, result)

  provided = network.fan.at(network.required) else panic("that's another limit")
  totals = network.path_totals(losses)
  network.indexes().filter(at => network.sections[at].room is not none and totals[at] > provided)
}

pub fn find(job: Job) -> Limit? {
  claim if result is not none {
    every plan: Plan { not rules.check(job, plan) }
  }

  claim if result is some(limit) { names_its_cause(job, limit) }

  sections = job.network.sections
  easiest = sections.map(section => easiest_size(section, job.stock))
  if easiest.any(each => each is none) {
    return :no_size(job.network.indexes().filter(at => easiest[at] is none))
  }

  if job.network.fan.at(job.network.required) is none {
    return :off_fan_curve(job.network.indexes().filter(at => sections[at].parent is none))
  }

  losses = easiest.map(each => (each else panic("every section has a size")).1)
  if rules.check_fan(job.network, losses) { return none }

  // No section of a plan loses less than its easiest size does, and so no path does either.
  prove every plan: Plan { not rules.check(job, plan) } by {
    if rules.check(job, plan) {
      spec planned = rules.open_losses(job, plan.picks)
      prove every at in 0..sections.size { losses[at] <= planned[at] }
      prove every at in 0..sections.size {
        path_total(sections, losses, at) <= path_total(sections, planned, at)
      }
    }
  }

  sizes = easiest.map(each => (each else panic("every section has a size")).0)
  rooms = starved_rooms(job.network, losses)

  // A trunk that loses too much has a room beyond it that does.
  prove every at in 0..sections.size { losses[at] >= 0 }
  prove every at in 0..sections.size {
    if path_total(sections, losses, at) > (job.network.fan.at(job.network.required) else 0) {
      rooms.size > 0
    }
  } by {
    network.has_room_beyond(job.network, losses, at)
  }

  prove leads_to(sections, rooms[0], rooms[0])
  :fan_too_weak(Shortfall { sizes, sections: job.network.on_paths_to(rooms), losses, rooms })
}
