// Says why there's no plan, and names the sections that are the limit.
import unicode
import ./attempt { Attempt, Fault }
import ./blame { Blame, Imbalance }
import ./catalog { Stock }
import ./duct
import ./figures
import ./joints { Possible }
import ./limits { Limit, Shortfall }
import ./network { Form, Network, Section }
import ./rules { Job }
import ./units { Loss }

fn missing_table(section: Section, stock: Stock) -> Text {
  if stock.friction.at(section.required) is none {
    return "its friction table doesn't cover this airflow"
  }

  for bend in section.bends {
    table = stock.bends.get(bend) else return "it has no table for the bend \"{bend}\""
    if table.at(section.required) is none {
      return "its table for the bend \"{bend}\" doesn't cover this airflow"
    }
  }

  if section.setting is some(name) and not stock.has_setting(name) {
    "it has no setting \"{name}\""
  } else if stock.settings.is_empty() {
    "it has no damper"
  } else {
    "its damper's tables don't cover this airflow"
  }
}

fn form_line(form: Form) -> Text {
  match form {
    :any => ""
    :round => "  It has to be round.\n"
    :rectangular => "  It has to be rectangular.\n"
    :exactly(shape) => "  It has to be {shape.label()}.\n"
  }
}

fn no_size(section: Section, all_stock: [Stock]) -> Text {
  var text = "{section.name} carries {figures.flow(section.required)}, at up to "
    + "{figures.speed_in_full(section.max_speed)}, in a depth of {section.depth} mm.\n"
    + form_line(section.form)

  stock = all_stock.filter(size => duct.has_form(size.shape, section.form))
  shallow = stock.filter(size => duct.height(size.shape) <= section.depth)
  slow = stock.filter(size => section.required <= duct.capacity(size.shape, section.max_speed))
  lacking = stock.filter(size => duct.obstacle(section, size) == :no_table)
  for size in lacking {
    text.add("  {size.shape.label()} is within both, but {missing_table(section, size)}.\n")
  }

  if not lacking.is_empty() { return text }

  text.add(match shallow.min_by(size => duct.air_speed(size.shape, section.required)) {
    some(size) => "  The largest size that's shallow enough, {size.shape.label()}, would run at "
      + "{figures.speed_over(duct.exact_air_speed(size.shape, section.required), section.max_speed)}.\n"
    none => "  No size is shallow enough.\n"
  })

  text.add(match slow.min_by(size => duct.height(size.shape)) {
    some(size) => "  The shallowest size that's slow enough, {size.shape.label()}, needs "
      + "{duct.height(size.shape)} mm.\n"
    none => "  No size is slow enough.\n"
  })

  text
}

fn possible_labels(stock: [Stock], sizes: Possible) -> Text {
  var labels = List<Text>()
  for size, each in sizes {
    if each is not none { labels.push(stock[size].shape.label()) }
  }

  labels.join(", ")
}

fn broken_joints(job: Job, at: Size, possible: [Possible]) -> Text {
  section = job.network.sections[at]
  usable = job.stock.filter(size => duct.obstacle(section, size) is none)
  var text = "{section.name} could be {usable.map(size => size.shape.label()).join(", ")}.\n"
  for index, branch in job.network.sections {
    if branch.parent != at { continue }
    rule = match branch.joint {
      :any => continue
      :reducing => "no larger"
      :same => "the same size"
    }

    labels = possible_labels(job.stock, possible[index])
    text.add("  {branch.name} has to be {rule}, and could be {labels}.\n")
  }

  text
}

fn off_fan_curve(network: Network, sections: [Size]) -> Text {
  first = sections.map(at => network.sections[at].name)
  "Nothing fits: the fan has to supply {figures.flow(network.required)} to {first.join(", ")}, but its curve only "
    + "covers {figures.flow(network.fan.lowest_flow())} to {figures.flow(network.fan.highest_flow())}.\n"
}

fn could_lose_less(section: Section, stock: [Stock], least: Loss) -> Bool {
  stock.any(size => {
    duct.obstacle(section, size) is none
      and duct.open_loss(section, size) is some(loss)
      and loss < least
  })
}

// What keeps a section from losing less than `least`, the loss in its easiest size.
fn held_by(section: Section, stock: [Stock], least: Loss) -> Text {
  if could_lose_less(section, stock, least) { return "a joint" }
  if could_lose_less(Section { ..section, form: :any, setting: none }, stock, least) {
    return "what's fixed"
  }

  // A size that's slow enough and loses less can only have been too deep.
  is_depth = stock.any(size => {
    section.required <= duct.capacity(size.shape, section.max_speed)
      and duct.open_loss(section, size) is some(loss)
      and loss < least
  })

  if is_depth { "its depth of {section.depth} mm" } else { "the stock" }
}

fn fan_too_weak(job: Job, short: Shortfall) -> Text {
  (sizes, losses) = (short.sizes, short.losses)
  sections = job.network.sections
  provided = job.network.provided_pressure()
  totals = job.network.path_totals(losses)

  var room_rows: List<List<Text>> = [["Room", "Section", "Least path loss", "Too much by"]]
  for at in short.rooms.sorted_by(at => (-totals[at], at)) {
    room_rows.push([
      sections[at].room else panic("it ends in a room"),
      sections[at].name,
      figures.pressure(totals[at]),
      figures.excess_pressure(totals[at] - provided),
    ])
  }

  var section_rows: List<List<Text>> = [
    ["Limiting section", "Easiest size", "Least loss", "Held by"],
  ]
  for at in short.sections.sorted_by(at => (-losses[at], at)) {
    section_rows.push([
      sections[at].name,
      job.stock[sizes[at]].shape.label(),
      figures.pressure(losses[at]),
      held_by(sections[at], job.stock, losses[at]),
    ])
  }

  "Nothing fits: the fan provides {figures.pressure(provided)} at {figures.flow(job.network.required)}. "
    + "These paths lose more, even in\nthe sizes that lose least and with their dampers open.\n\n"
    + unicode.format_table(room_rows, [:left, :left, :right, :right])
    + "\n"
    + unicode.format_table(section_rows, [:left, :left, :right])
}

pub fn limit(job: Job, found: Limit) -> Text {
  proved require limits.names_its_cause(job, found)

  match found {
    :no_size(sections) =>
      "Nothing fits: no stock size suits {sections.size.with_noun("section", "sections")}.\n\n"
        + sections.map(at => no_size(job.network.sections[at], job.stock)).join("\n")
    :broken_joints(sections, possible) => "Nothing fits: no sizes keep the joints after {sections.size.with_noun("section", "sections")}.\n\n"
      + sections.map(at => broken_joints(job, at, possible)).join("\n")
    :off_fan_curve(sections) => off_fan_curve(job.network, sections)
    :fan_too_weak(short) => fan_too_weak(job, short)
  }
}

table describe(fault: Fault) -> Str {
  :too_much_air   => "too much air"
  :too_little_air => "too little air"
  :too_fast       => "over its speed limit"
  :off_table      => "beyond its tables"
  :off_fan_curve  => "beyond the fan curve"
}

// Lists what's wrong with the attempt that came closest.
fn faults(job: Job, closest: Attempt) -> Text {
  var rows: List<List<Text>> = [
    ["Limiting section", "Room", "Size", "Damper", "Needs", "Gets", "Off by", "Fault"],
  ]
  for (at, fault) in closest.faults {
    section = job.network.sections[at]
    stock = job.stock[closest.picks[at].size]
    flow = closest.airflow.whole_flows[at]
    off_by = if fault is :too_much_air | :too_little_air {
      figures.deviation_over(F64(flow), section.required, job.network.tolerance)
    } else {
      figures.deviation(F64(flow), section.required)
    }

    rows.push([
      section.name,
      section.room else "-",
      stock.shape.label(),
      stock.setting_label(closest.picks[at].setting),
      figures.flow(section.required),
      figures.flow(flow),
      off_by,
      describe(fault),
    ])
  }

  "In the closest attempt:\n\n"
    + unicode.format_table(rows, [:left, :left, :left, :left, :right, :right, :right])
}

fn unsettled(network: Network, worst: Imbalance) -> Text {
  provided = network.provided_pressure()
  """
    The airflows don't settle with this fan and these tables.

    Furthest from balance: {network.path_label(worst.room)}
    In the closest attempt, it loses {figures.pressure(worst.loss)} of the {figures.pressure(provided)} that the fan provides at {figures.flow(network.required)}.

    """
}

fn culprits(job: Job, cause: Blame) -> Text {
  match cause {
    :faults(closest) => faults(job, closest)
    :unsettled(worst) => unsettled(job.network, worst)
  }
}

pub fn unbalanced(job: Job, cause: Blame) -> Text {
  proved require blame.names_its_cause(job, cause)

  "Nothing fits: no sizes and settings give every room its air within {figures.tolerance(job.network.tolerance)}.\n"
    + culprits(job, cause)
}

pub fn not_found(job: Job, cause: Blame) -> Text {
  proved require blame.names_its_cause(job, cause)

  "No plan was found that gives every room its air within {figures.tolerance(job.network.tolerance)}, though one may exist.\n"
    + culprits(job, cause)
}
