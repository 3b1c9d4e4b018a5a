// Writes out a plan.
import unicode
import ./duct
import ./figures { fixed }
import ./rules { Job, Plan }
import ./units { Loss }

fn section_table(job: Job, plan: Plan) -> Text {
  var rows: List<List<Text>> = [
    ["Section", "Size", "Damper", "Airflow", "Speed", "Limit", "Depth", "Loss"],
    ["", "mm", "", "L/s", "m/s", "m/s", "mm", "Pa"],
  ]
  for at, section in job.network.sections {
    stock = job.stock[plan.picks[at].size]
    rows.push([
      section.name,
      stock.shape.label(),
      stock.setting_label(plan.picks[at].setting),
      fixed(plan.flows[at], 1),
      fixed(duct.air_speed(stock.shape, plan.flows[at]), 2),
      fixed(section.max_speed, 2),
      "{section.depth}",
      fixed(plan.losses[at], 2),
    ])
  }

  unicode.format_table(rows, [:left, :left, :left, :right, :right, :right, :right, :right])
}

fn room_table(job: Job, plan: Plan, path_losses: [Loss], provided: Int) -> Text {
  var rows: List<List<Text>> = [
    ["Room", "Section", "Needs", "Gets", "Off by", "Path loss", "Surplus"],
    ["", "", "L/s", "L/s", "", "Pa", "Pa"],
  ]
  for at, section in job.network.sections {
    room = section.room else continue
    rows.push([
      room,
      section.name,
      fixed(section.required, 1),
      fixed(plan.flows[at], 1),
      figures.deviation(F64(plan.flows[at]), section.required),
      fixed(path_losses[at], 2),
      fixed(provided - path_losses[at], 2),
    ])
  }

  unicode.format_table(rows, [:left, :left, :right, :right, :right, :right, :right])
}

// A fan could stick at a dip in its curve, or not stay where its curve rises. This is cautious, and
// doesn't ask whether it would with these losses.
fn stall_warning(job: Job, plan: Plan) -> Text {
  claim result.is_empty() != job.network.fan.gives_less_below(plan.fan_flow, plan.fan_pressure)

  dip = job.network.fan.dip_below(plan.fan_flow, plan.fan_pressure) else return ""
  "Warning: the fan may stall. It gives only {figures.pressure(dip.pressure)} at {figures.flow(dip.flow)}.\n"
}

pub fn sized(job: Job, plan: Plan) -> Text {
  proved require rules.check(job, plan)

  network = job.network
  provided = network.provided_pressure()
  path_losses = network.path_totals(rules.open_losses(job, plan.picks))

  var worst: Size? = none, metal = 0.0
  for at, section in network.sections {
    metal += duct.metal(section, job.stock[plan.picks[at].size].shape)
    if section.room is none { continue }
    if worst is some(end) and path_losses[end] >= path_losses[at] { continue }
    worst = at
  }

  end = worst else panic("a network has a room")
  """
    Every room gets its air, within {figures.tolerance(network.tolerance)}.

    {section_table(job, plan)}
    {room_table(job, plan, path_losses, provided)}
    Worst path: {network.path_label(end)}
    With its dampers open, it loses {figures.pressure(path_losses[end])} of the {figures.pressure(provided)} that the fan provides at {figures.flow(network.required)}.
    With the dampers set, the fan runs at {figures.flow(plan.fan_flow)} and {figures.pressure(plan.fan_pressure)}.
    Duct surface: {(metal / 1e6).to_fixed(2)} m2
    {stall_warning(job, plan)}
    """
}
