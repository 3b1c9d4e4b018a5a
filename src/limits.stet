// Finds what rules out every plan, whatever the dampers do: a section that no size fits, or a path
// that loses too much even in its easiest sizes.
import ./catalog { Stock }
import ./duct
import ./network { Section, path_total }
import ./rules { Job, Plan }
import ./units { Loss }

pub type Limit =
  | no_size(sections: List<Size>)
  | off_fan_curve
  | fan_too_weak(sizes: List<Size>, losses: List<Loss>)  // each section's easiest

// Returns the size that loses least among those that fit, which needn't be the largest, and its
// loss.
fn easiest_size(section: Section, stock: [Stock]) -> (Size, Loss)? {
  claim every size in 0..stock.size {
    if duct.obstacle(section, stock[size]) is none
        and duct.open_loss(section, stock[size]) is some(loss) {
      result is some((_, least)) and least <= loss
    }
  }

  var easiest: (Size, Loss)? = none
  for size in 0..stock.size {
    if duct.obstacle(section, stock[size]) is not none { continue }
    loss = duct.open_loss(section, stock[size]) else panic("a size that fits has its tables")
    if easiest is some((_, least)) and least <= loss { continue }
    easiest = (size, loss)
  }

  easiest
}

pub fn find(job: Job) -> Limit? {
  claim if result is not none {
    every plan: Plan { not rules.check(job, plan) }
  }

  sections = job.network.sections
  easiest = sections.map(section => easiest_size(section, job.stock))
  if easiest.any(each => each is none) {
    return :no_size(List<Size>.filled_by(sections.size, at => at).filter(at => easiest[at] is none))
  }

  if job.network.fan.at(job.network.required) is none { return :off_fan_curve }

  losses = easiest.map(each => (each else panic("every section has a size")).1)
  if rules.check_fan(job.network, losses) { return none }

  // No section of a plan loses less than its easiest size does, and so no path does either.
  prove every plan: Plan { not rules.check(job, plan) } by {
    if rules.check(job, plan) {
      spec planned = rules.open_losses(job, plan.picks)
      prove every at in 0..sections.size { losses[at] <= planned[at] }
      prove every at in 0..sections.size {
        path_total(sections, losses, at) <= path_total(sections, planned, at)
      }
    }
  }

  :fan_too_weak(easiest.map(each => (each else panic("every section has a size")).0), losses)
}
