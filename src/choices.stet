// The sizes and settings that a section could have, with the figures that the searches go by.
import ./duct
import ./joints { Possible }
import ./rules { Job, Pick, Plan }
import ./sound { is_sound, loss_in, open_loss_in, spare_after }
import ./spans { Span }
import ./units { Flow, Loss }

pub data Choice {
  pick: Pick,
  metal: F64,
  open_loss: Loss,  // at the required airflow, with any damper open
  loss: Loss,       // at the required airflow, with any damper as it's set
  flows: Span,      // those that are within the tolerance, the speed limit and the tables
  losses: Span,     // at those airflows
}

// Whether `plan` makes this choice for section `at`, and its figures are true of the plan.
pub spec fn Choice.is_made(self, job: Job, plan: Plan, at: Int) -> Bool {
  plan.picks.get(at) == @pick
    and @open_loss == open_loss_in(job, plan, at)
    and @losses.has(loss_in(plan, at))
}

// The airflows that section `at` may have. The size has to fit, and have all its tables.
pub fn flows_within_limits(job: Job, at: Size, pick: Pick) -> Span {
  claim every plan: Plan {
    if is_sound(job, plan) and plan.picks[at] == pick { result.has(plan.flows[at]) }
  }

  section = job.network.sections[at]
  stock = job.stock[pick.size]
  (least, most) = rules.tolerated_flows(job.network, section.required)
  (lowest, highest) = duct.covered_flows(section, stock, pick.setting)
  Span {
    low: max(least, lowest),
    high: min(i128(min(most, highest)), duct.capacity(stock.shape, section.max_speed)),
  }
}

// What section `at` could lose within a unit of any of `flows`, which its tables have to cover.
pub fn losses_over(job: Job, at: Size, pick: Pick, flows: Span) -> Span {
  claim every plan: Plan {
    if is_sound(job, plan) and plan.picks[at] == pick and flows.has(plan.flows[at]) {
      result.has(loss_in(plan, at))
    }
  } by {
    if is_sound(job, plan) and plan.picks[at] == pick and flows.has(plan.flows[at]) {
      duct.near_loss_never_falls(
        job.network.sections[at],
        job.stock[pick.size],
        pick.setting,
        Flow(flows.low),
        plan.flows[at],
      )
      duct.near_loss_never_falls(
        job.network.sections[at],
        job.stock[pick.size],
        pick.setting,
        plan.flows[at],
        Flow(flows.high),
      )
    }
  }

  section = job.network.sections[at]
  stock = job.stock[pick.size]
  (low, _) =
    duct.loss_near(section, stock, pick.setting, Flow(flows.low)) else panic("it's in the tables")
  (_, high) =
    duct.loss_near(section, stock, pick.setting, Flow(flows.high)) else panic("it's in the tables")
  Span { low, high }
}

// Returns none if the tables don't cover the required airflow.
fn choice_of(job: Job, at: Size, pick: Pick, open_loss: Loss) -> Choice? {
  claim every plan: Plan {
    if is_sound(job, plan) and plan.picks[at] == pick and open_loss == open_loss_in(job, plan, at) {
      result is some(choice) and choice.is_made(job, plan, at)
    }
  }

  section = job.network.sections[at]
  stock = job.stock[pick.size]
  loss = try duct.loss(section, stock, pick.setting, section.required)
  flows = flows_within_limits(job, at, pick)
  losses = losses_over(job, at, pick, flows)
  Choice { pick, metal: duct.metal(section, stock.shape), open_loss, loss, flows, losses }
}

// Whether the choice that `plan` makes for section `at` is among `choices`.
pub spec fn has_choice(choices: [Choice], job: Job, plan: Plan, at: Int) -> Bool {
  any choice in choices { choice.is_made(job, plan, at) }
}

// Whether a size and setting keep section `at` within its own limits, at its required airflow.
pub spec fn is_usable(job: Job, at: Int, pick: Pick) -> Bool {
  section = job.network.sections.get(at) else return false
  stock = job.stock.get(pick.size) else return false
  duct.has_form(stock.shape, section.form)
    and duct.keeps_setting(section, stock, pick.setting)
    and duct.is_within_depth(stock.shape, section.depth)
    and duct.is_within_speed(stock.shape, section.required, section.max_speed)
    and duct.loss(section, stock, pick.setting, section.required) is not none
}

pub spec fn has_pick(choices: [Choice], pick: Pick) -> Bool {
  any choice in choices { choice.pick == pick }
}

fn for_size(job: Job, at: Size, size: Size) -> List<Choice> {
  require at < job.network.sections.size
  claim every plan: Plan {
    if is_sound(job, plan) and plan.picks[at].size == size { has_choice(result, job, plan, at) }
  }

  claim every pick: Pick {
    has_pick(result, pick) == (is_usable(job, at, pick) and pick.size == size)
  }

  section = job.network.sections[at]
  stock = job.stock[size]
  var choices = List<Choice>()
  if duct.obstacle(section, stock) is not none { return choices }
  open_loss = duct.open_loss(section, stock) else panic("a size that fits has its tables")
  for index in 0..if section.has_damper { stock.settings.size } else { 1 } {
    invariant every plan: Plan {
      if is_sound(job, plan)
          and plan.picks[at].size == size
          and (plan.picks[at].setting else 0) < index {
        has_choice(choices, job, plan, at)
      }
    }

    invariant every done: Pick {
      has_pick(choices, done)
        == (is_usable(job, at, done) and done.size == size and (done.setting else 0) < index)
    }

    pick = Pick { size, setting: if section.has_damper { index } else { none } }
    if not duct.keeps_setting(section, stock, pick.setting) { continue }
    if choice_of(job, at, pick, open_loss) is some(choice) { choices.push(choice) }
  }

  choices
}

// Lists them from the least metal to the most.
pub fn for_section(job: Job, at: Size) -> List<Choice> {
  require at < job.network.sections.size
  claim every plan: Plan {
    if is_sound(job, plan) { has_choice(result, job, plan, at) }
  }

  claim every pick: Pick { has_pick(result, pick) == is_usable(job, at, pick) }

  var choices = List<Choice>()
  for size in 0..job.stock.size {
    invariant every plan: Plan {
      if is_sound(job, plan) and plan.picks[at].size < size { has_choice(choices, job, plan, at) }
    }

    invariant every pick: Pick {
      has_pick(choices, pick) == (is_usable(job, at, pick) and pick.size < size)
    }

    choices.append(for_size(job, at, size))
  }

  choices.sorted_by(choice => choice.metal)
}

// The choices for a whole network in which every section has at least one.
pub data Choices {
  by_section: List<List<Choice>>,
  provided: Loss,            // the fan's pressure at the required airflow
  possible: List<Possible>,  // the sizes that the joints leave each section
}

// Whether they leave room for `plan`.
pub spec fn Choices.allow(self, job: Job, plan: Plan) -> Bool {
  count = job.network.sections.size
  @by_section.size == count
    and joints.leave_room_for(job, @possible, plan)
    and @provided == spare_after(job, plan, none)
    and every at in 0..count { has_choice(@by_section[at], job, plan, at) }
}

pub spec fn Choices.are_the_usable_ones(self, job: Job) -> Bool {
  @by_section.size == job.network.sections.size and every at, each in @by_section {
    every pick: Pick { has_pick(each, pick) == is_usable(job, at, pick) }
  }
}

pub fn for_job(job: Job) -> Choices {
  claim result.are_the_usable_ones(job)
  claim every plan: Plan {
    if is_sound(job, plan) { result.allow(job, plan) }
  }

  sections = job.network.sections
  by_section = List.filled_by(sections.size, at => for_section(job, at))
  provided = job.network.provided_pressure()
  possible = joints.possible_sizes(job)
  prove every plan: Plan {
    if is_sound(job, plan) { joints.leave_room_for(job, possible, plan) }
  } by {
    joints.rule_out_no_plan(job, possible, plan)
  }

  Choices { by_section, provided, possible }
}

pub fn Choices.is_possible(self, at: Size, size: Size) -> Bool { @possible[at][size] is not none }

// Whether every path through section `at` can still keep its joints and stay within the fan's
// pressure, if `spare` is what the sections before it have left with their dampers open.
pub fn Choices.is_affordable(self, at: Size, choice: Choice, spare: Loss) -> Bool {
  @possible[at][choice.pick.size] is some(least) and choice.open_loss + least.beyond <= spare
}
