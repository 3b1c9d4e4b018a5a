// The sizes and settings that a section could have, with the figures that the searches go by.
import ./duct
import ./rules { Job, Pick }
import ./spans { Span }
import ./units { Flow, Loss }

pub data Choice {
  pick: Pick,
  metal: F64,
  open_loss: Loss,  // at the required airflow, with any damper open
  loss: Loss,       // at the required airflow, with any damper as it's set
  flows: Span,      // those that are within the tolerance, the speed limit and the tables
  losses: Span,     // at those airflows
}

// The airflows that section `at` may have. The size has to fit, and have all its tables.
pub fn allowed_flows(job: Job, at: Size, pick: Pick) -> Span {
  section = job.network.sections[at]
  stock = job.stock[pick.size]
  (least, most) = rules.allowed_flows(job.network, section.required)
  (lowest, highest) = duct.covered_flows(section, stock, pick.setting)
  Span {
    low: max(least, lowest),
    high: min(i128(min(most, highest)), duct.capacity(stock.shape, section.max_speed)),
  }
}

// What section `at` could lose at any of `flows`, which its tables have to cover.
pub fn losses_over(job: Job, at: Size, pick: Pick, flows: Span) -> Span {
  section = job.network.sections[at]
  stock = job.stock[pick.size]
  Span {
    low: duct.loss(section, stock, pick.setting, Flow(flows.low)) else panic("it's in the tables"),
    high: duct.loss(section, stock, pick.setting, Flow(flows.high))
      else panic("it's in the tables"),
  }
}

// Returns none if the tables don't cover the required airflow.
fn choice_of(job: Job, at: Size, pick: Pick, open_loss: Loss) -> Choice? {
  section = job.network.sections[at]
  stock = job.stock[pick.size]
  loss = try duct.loss(section, stock, pick.setting, section.required)
  flows = allowed_flows(job, at, pick)
  losses = losses_over(job, at, pick, flows)
  Choice { pick, metal: duct.metal(section, stock.shape), open_loss, loss, flows, losses }
}

// Lists them from the least metal to the most.
pub fn for_section(job: Job, at: Size) -> List<Choice> {
  section = job.network.sections[at]
  var choices = List<Choice>()
  for size, stock in job.stock {
    if duct.obstacle(section, stock) is not none { continue }
    open_loss = duct.open_loss(section, stock) else panic("a size that fits has its tables")
    settings: List<Size?> = if section.has_damper {
      List<Size?>.filled_by(stock.settings.size, index => index)
    } else {
      [none]
    }

    choices.append(
      settings.filter_map(setting => choice_of(job, at, Pick { size, setting }, open_loss))
    )
  }

  choices.sorted_by(choice => choice.metal)
}

// The choices for a whole network in which every section has at least one.
pub data Choices {
  by_section: List<List<Choice>>,
  provided: Loss,             // the fan's pressure at the required airflow
  needed_beyond: List<Loss>,  // the least that a section's worst path can lose after it
}

pub fn for_job(job: Job) -> Choices {
  sections = job.network.sections
  by_section = List.filled_by(sections.size, at => for_section(job, at))
  provided = job.network.fan.at(job.network.required) else panic("the fan curve was checked")

  var needed_beyond = List.filled(sections.size, Loss(0))
  for at, section in reverse sections {
    parent = section.parent else continue
    easiest = by_section[at].min_by(choice => choice.open_loss) else panic("the sizes were checked")
    needed_beyond[parent] = max(needed_beyond[parent], easiest.open_loss + needed_beyond[at])
  }

  Choices { by_section, provided, needed_beyond }
}

// Whether every path through section `at` can still be kept within the fan's pressure, if `spare`
// is what the sections before it have left with their dampers open.
pub fn Choices.is_affordable(self, at: Size, choice: Choice, spare: Loss) -> Bool {
  choice.open_loss + @needed_beyond[at] <= spare
}
