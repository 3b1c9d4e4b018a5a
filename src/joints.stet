// Works out which sizes the joints leave each section, and how little its paths could lose in each.
import ./duct
import ./rules { Job }
import ./units { Loss }

// A section's loss in one size, and the least that its worst path can lose after it. Both are at
// the required airflows, with the dampers open.
pub data Least { own: Loss, beyond: Loss }

// An item for each size in the catalog, which is none unless that size is possible. A possible size
// is a usable one, for which each section that it feeds has a possible size that keeps its joint.
pub type Possible = List<Least?>

// Returns the possible size that keeps the joint of section `at`, and lets the worst path through
// it lose least. It's the first on a tie, and needn't be the largest.
pub fn easiest(job: Job, at: Size, sizes: Possible, feeder: Size?) -> (Size, Least)? {
  var best: (Size, Least)? = none
  for size, each in sizes {
    least = each else continue
    if best is some((_, other)) and other.own + other.beyond <= least.own + least.beyond {
      continue
    }

    if rules.keeps_joint(job, at, feeder, size) { best = (size, least) }
  }

  best
}

// What a size would lose if the section fed no others. Returns none if it isn't usable.
fn alone(job: Job, at: Size, size: Size) -> Least? {
  section = job.network.sections[at]
  if duct.obstacle(section, job.stock[size]) is not none { return none }
  own = duct.open_loss(section, job.stock[size]) else panic("a size that fits has its tables")
  Least { own, beyond: 0 }
}

// What's left of a section's `sizes`, once it has to feed `branch` too.
fn with_branch(job: Job, sizes: Possible, branch: Size, branch_sizes: Possible) -> Possible {
  Possible.filled_by(sizes.size, size => {
    least = try sizes[size]
    (_, next) = try easiest(job, branch, branch_sizes, size)
    Least { own: least.own, beyond: max(least.beyond, next.own + next.beyond) }
  })
}

// Returns each section's possible sizes.
pub fn possible_sizes(job: Job) -> List<Possible> {
  sections = job.network.sections
  var possible = List.filled_by(sections.size, at => {
    List.filled_by(job.stock.size, size => alone(job, at, size))
  })

  for at, section in reverse sections {
    parent = section.parent else continue
    possible[parent] = with_branch(job, possible[parent], at, possible[at])
  }

  possible
}
