// Works out which sizes the joints leave each section, and how little its paths could lose in each.
part proofs/joints

import ./duct
import ./rules { Job, Plan }
import ./sound { is_sound, spare_after }
import ./units { Loss }

// A section's loss in one size, and the least that its worst path can lose after it. Both are at
// the required airflows, with the dampers open.
pub data Least { own: Loss, beyond: Loss }

// An item for each size in the catalog, which is none unless that size is possible. A possible size
// is a usable one, for which each section that it feeds has a possible size that keeps its joint.
pub type Possible = List<Least?>

// Whether `size` is the possible one that keeps the joint of section `at`, and lets the worst path
// through it lose least. It's the first on a tie, and needn't be the largest.
pub spec fn is_easiest(job: Job, at: Int, sizes: [Least?], feeder: Size?, size: Size) -> Bool {
  size < sizes.size
    and sizes[size] is some(least)
    and rules.is_joint_kept(job, at, feeder, size)
    and every rival, each in sizes {
      if each is some(other) and rules.is_joint_kept(job, at, feeder, rival) {
        more = other.own + other.beyond - (least.own + least.beyond)
        more > 0 or more == 0 and size <= rival
      }
    }
}

// Whether section `at` has a size that keeps its joint, and lets its paths lose at most `budget`.
spec fn can_follow(job: Job, at: Int, sizes: Possible, feeder: Size?, budget: Int) -> Bool {
  any size, each in sizes {
    each is some(least)
      and rules.is_joint_kept(job, at, feeder, size)
      and least.own + least.beyond <= budget
  }
}

spec fn needs_at_most(each: Least?, budget: Int) -> Bool {
  each is some(least) and least.beyond <= budget
}

pub fn easiest(job: Job, at: Size, sizes: Possible, feeder: Size?) -> (Size, Least)? {
  claim if result is some((size, least)) {
    is_easiest(job, at, sizes, feeder, size) and sizes[size] == least
  }

  claim if result is none {
    every size, each in sizes {
      each is none or not rules.is_joint_kept(job, at, feeder, size)
    }
  }

  var best: (Size, Least)? = none
  for size, each in sizes {
    invariant match best {
      some((found, kept)) =>
        is_easiest(job, at, sizes[..size], feeder, found) and sizes[found] == kept
      none => every done in 0..size {
        sizes[done] is none or not rules.is_joint_kept(job, at, feeder, done)
      }
    }

    least = each else continue
    if best is some((_, other)) and other.own + other.beyond <= least.own + least.beyond {
      continue
    }

    if rules.keeps_joint(job, at, feeder, size) { best = (size, least) }
  }

  best
}

// What a size would lose if the section fed no others. Returns none if it isn't usable.
fn alone(job: Job, at: Size, size: Size) -> Least? {
  section = job.network.sections[at]
  if duct.obstacle(section, job.stock[size]) is not none { return none }
  own = duct.open_loss(section, job.stock[size]) else panic("a size that fits has its tables")
  Least { own, beyond: 0 }
}

// What's left of a section's `sizes`, once it has to feed `branch` too.
fn with_branch(job: Job, sizes: Possible, branch: Size, branch_sizes: Possible) -> Possible {
  claim result.size == sizes.size
  claim every size, each in result {
    if each is some(least) { sizes[size] is some(before) and least.own == before.own }
  }

  claim every size, each in result {
    every budget: Int {
      needs_at_most(each, budget)
        == (needs_at_most(sizes[size], budget)
          and can_follow(job, branch, branch_sizes, Size(size), budget))
    }
  }

  Possible.filled_by(sizes.size, size => {
    least = try sizes[size]
    (_, next) = try easiest(job, branch, branch_sizes, size)
    Least { own: least.own, beyond: max(least.beyond, next.own + next.beyond) }
  })
}

// Whether each of the sizes in `plan` is possible, and needs no more than the plan has to spare.
pub spec fn leave_room_for(job: Job, possible: [Possible], plan: Plan) -> Bool {
  possible.size == plan.picks.size and every at, pick in plan.picks {
    pick.size < possible[at].size
      and possible[at][pick.size] is some(least)
      and least.beyond <= spare_after(job, plan, Size(at))
  }
}

// Whether a size is usable, and each branch from index `first` on can follow it within `budget`.
spec fn can_feed(
  job: Job,
  possible: [Possible],
  first: Size,
  at: Size,
  size: Size,
  budget: Int,
) -> Bool {
  opaque

  sections = job.network.sections
  possible.size == sections.size
    and at < sections.size
    and size < job.stock.size
    and budget >= 0
    and duct.obstacle(sections[at], job.stock[size]) is none
    and every branch in first..sections.size {
      if sections[branch].parent == at { can_follow(job, branch, possible[branch], size, budget) }
    }
}

// Whether just the possible sizes are listed, each with its true losses. Only the branches from
// index `first` on are counted.
pub spec fn are_possible(job: Job, possible: [Possible], first: Size) -> Bool {
  sections = job.network.sections
  possible.size == sections.size and every at, sizes in possible {
    sizes.size == job.stock.size and every size, each in sizes {
      (if each is some(least) {
        duct.open_loss(sections[at], job.stock[size]) == least.own
          and can_feed(job, possible, first, Size(at), Size(size), least.beyond)
      })
        and every budget: Int {
          if can_feed(job, possible, first, Size(at), Size(size), budget) {
            needs_at_most(each, budget)
          }
        }
    }
  }
}

// Returns each section's possible sizes.
pub fn possible_sizes(job: Job) -> List<Possible> {
  claim are_possible(job, result, 0)

  sections = job.network.sections
  var possible = List.filled_by(sections.size, at => {
    List.filled_by(job.stock.size, size => alone(job, at, size))
  })

  for at, section in reverse sections {
    invariant are_possible(job, possible, at)

    parent = section.parent else continue
    possible[parent] = with_branch(job, possible[parent], at, possible[at])
  }

  possible
}
