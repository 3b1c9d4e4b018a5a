// What the attempts so far have shown, for the next draft to go by.
import ./attempt { Attempt }
import ./estimates { FineFlow }
import ./network { Network }
import ./rules { Job, Pick }
import ./units { million }

// The lists have an item for each section.
pub data Lessons {
  flows: List<F64>,     // the airflow to expect, with one more item for the fan
  strikes: List<Size>,  // how many attempts have had a fault here

  // How much more pressure reached the section's start at the required airflows and with the
  // dampers open, which is what the fan's limit is held against, than at the settled ones.
  credits: List<F64>,

  picks: List<Pick> = [],  // the last attempt's, if there was one

  // Where in its tolerance a room should aim, from -1 to 1.
  leans: List<F64>,
}

// At first, every room aims at `lean`, and is expected to get there.
pub fn Lessons.new(job: Job, lean: F64 = 0.0) -> Lessons {
  sections = job.network.sections
  required = sections.map(section => section.required) + [job.network.required]
  share = 1.0 + lean * F64(job.network.tolerance) / F64(million)
  Lessons {
    flows: required.map(flow => F64(flow) * share),
    strikes: List<Size>.filled(sections.size, 0),
    credits: List.filled(sections.size, 0.0),
    leans: List.filled(sections.size, lean),
  }
}

// A fault that keeps coming back can't be mended where it is, so other rooms have to help.
fn Lessons.lean_against_faults(edit self, network: Network, last: Attempt) {
  // Above 0 where the rooms beyond a section, or the fan, should take more air.
  fan_index = network.fan_index()
  var votes = List.filled(fan_index + 1, 0)
  for (at, fault) in last.faults {
    if @strikes[at] < 3 { continue }
    section = network.sections[at]
    excess = if last.airflow.whole_flows[at] > section.required { 1 } else { -1 }
    if fault == :off_fan_curve {
      votes[at] = if last.airflow.whole_flows[fan_index] > network.required { -1 } else { 1 }
    } else if section.room is none {
      votes[at] = -excess
    } else {
      // If a room gets too much air, the others can lower the pressure by taking more.
      votes[fan_index] += excess
    }
  }

  // A room goes by the nearest vote on its way back to the fan.
  for at, section in network.sections {
    if votes[at] == 0 { votes[at] = votes[section.parent else fan_index] }
    @leans[at] = (@leans[at] + 0.1 * F64(votes[at].sign())).clamp(-0.8, 0.8)
  }
}

pub fn Lessons.learn(edit self, job: Job, last: Attempt) {
  network = job.network
  fan_index = network.fan_index()
  for (at, _) in last.faults { @strikes[at] += 1 }
  @picks = last.picks
  if not last.airflow.is_settled { return }

  @lean_against_faults(network, last)

  // A room that was out of tolerance is expected at the edge of it.
  var flows = List.filled(fan_index + 1, 0.0)
  for at, section in reverse network.sections {
    if section.room is not none {
      (least, most) = rules.tolerated_flows(network, section.required)
      flows[at] = last.airflow.flows[at].clamp(F64(least), F64(most))
    }

    flows[section.parent else fan_index] += flows[at]
  }

  @flows = flows
  expected = estimates.losses_at(job, network.fan, last.picks, @flows.map(flow => FineFlow(flow)))
  left = estimates.pressures_left(network, expected)
  lost = network.path_totals(rules.open_losses(job, last.picks))
  provided = network.provided_pressure()
  for at, section in network.sections {
    spare = provided - if section.parent is some(parent) { lost[parent] } else { 0 }
    @credits[at] = F64(spare) - left[section.parent else fan_index]
  }
}
