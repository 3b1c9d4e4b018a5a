// The sizes and settings that a section could have, with the figures that the searches go by.
import ./duct
import ./rules { Job, Pick }

pub data Choice {
  pick: Pick,
  metal: F64,
  open_loss: F64,  // at the required airflow, with any damper open
  loss: F64,       // at the required airflow, with any damper as it's set

  // The airflows that are within the tolerance, the speed limit and the tables, and their losses.
  low_flow: F64,
  high_flow: F64,
  low_loss: F64,
  high_loss: F64,
}

// Returns none if the tables don't cover the required airflow.
fn choice_of(job: Job, at: Size, pick: Pick, open_loss: F64) -> Choice? {
  section = job.network.sections[at]
  stock = job.stock[pick.size]
  loss = try duct.loss(section, stock, pick.setting, section.required)

  (least, most) = rules.allowed_flows(job.network, section.required)
  var low_flow = F64(least)
  var high_flow = min(F64(most), F64(duct.capacity(stock.shape, section.max_speed)))
  duct.each_table(section, stock, pick.setting, (table, _) => {
    low_flow = max(low_flow, F64(table.lowest_flow()))
    high_flow = min(high_flow, F64(table.highest_flow()))
  })

  Choice {
    pick,
    metal: duct.metal(section, stock.shape),
    open_loss,
    loss: F64(loss),
    low_flow,
    high_flow,
    low_loss: duct.tangent(section, stock, pick.setting, low_flow).pressure,
    high_loss: duct.tangent(section, stock, pick.setting, high_flow).pressure,
  }
}

// Lists them from the least metal to the most.
pub fn for_section(job: Job, at: Size) -> List<Choice> {
  section = job.network.sections[at]
  var choices = List<Choice>()
  for size, stock in job.stock {
    if duct.obstacle(section, stock) is not none { continue }
    open_loss = duct.open_loss(section, stock) else panic("a size that fits has its tables")
    settings: List<Size?> = if section.has_damper {
      List<Size?>.filled_by(stock.settings.size, index => index)
    } else {
      [none]
    }

    choices.append(
      settings.filter_map(setting => choice_of(job, at, Pick { size, setting }, F64(open_loss)))
    )
  }

  choices.sorted_by(choice => choice.metal)
}

// The choices for a whole network in which every section has at least one.
pub data Choices {
  by_section: List<List<Choice>>,
  provided: F64,             // the fan's pressure at the required airflow
  needed_beyond: List<F64>,  // the least that a section's worst path can lose after it
}

pub fn for_job(job: Job) -> Choices {
  sections = job.network.sections
  by_section = List.filled_by(sections.size, at => for_section(job, at))
  provided = job.network.fan.at(job.network.required) else panic("the fan curve was checked")

  var needed_beyond = List.filled(sections.size, 0.0)
  for at, section in reverse sections {
    parent = section.parent else continue
    easiest = by_section[at].min_by(choice => choice.open_loss) else panic("the sizes were checked")
    needed_beyond[parent] = max(needed_beyond[parent], easiest.open_loss + needed_beyond[at])
  }

  Choices { by_section, provided: F64(provided), needed_beyond }
}

// Whether every path through section `at` can still be kept within the fan's pressure, if `spare`
// is what the sections before it have left with their dampers open.
pub fn Choices.is_affordable(self, at: Size, choice: Choice, spare: F64) -> Bool {
  choice.open_loss + @needed_beyond[at] <= spare
}
