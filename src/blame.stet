// Chooses the sections to name when the rooms couldn't be balanced.
import ./attempt { Attempt }
import ./duct
import ./network { Network, path_total }
import ./rules { Job, Pick }
import ./units { Loss }

pub type Blame = faults(closest: Attempt) | unsettled(Imbalance)

// The path that's furthest from using up the fan's pressure, at the required airflows.
pub data Imbalance { picks: List<Pick>, room: Size, loss: Loss }

pub spec fn Blame.picks(self) -> List<Pick> {
  match self {
    :faults(closest) => closest.picks
    :unsettled(path) => path.picks
  }
}

spec fn is_furthest(network: Network, losses: [Loss], room: Size, loss: Loss) -> Bool {
  room < network.sections.size
    and network.sections[room].room is not none
    and loss == path_total(network.sections, losses, room)
    and network.fan.at(network.required) is some(provided)
    and every at, section in network.sections {
      other = path_total(network.sections, losses, at)
      if section.room is not none {
        max(other - provided, provided - other) <= max(loss - provided, provided - loss)
      }
    }
}

// Whether it names at least one section, and just those that are at fault in the attempt.
pub spec fn names_its_cause(job: Job, blame: Blame) -> Bool {
  match blame {
    :faults(closest) => closest.airflow.is_settled
      and closest.faults.size > 0
      and attempt.lists_its_faults(job, closest)
    :unsettled(path) =>
      is_furthest(job.network, required_losses(job, path.picks), path.room, path.loss)
  }
}

fn required_losses(job: Job, picks: [Pick]) -> List<Loss> {
  List.filled_by(picks.size, at => {
    section = job.network.sections[at]
    duct.loss(section, job.stock[picks[at].size], picks[at].setting, section.required)
      else panic("the size fits")
  })
}

fn furthest_room(network: Network, losses: [Loss]) -> (Size, Loss) {
  claim is_furthest(network, losses, result.0, result.1)

  provided = network.provided_pressure()
  totals = network.path_totals(losses)
  rooms = network.indexes().filter(at => network.sections[at].room is not none)
  room = rooms.max_by(at => (totals[at] - provided).abs()) else panic("a network has a room")
  (room, totals[room])
}

// `closest` is an attempt that didn't pass the check.
pub fn find(job: Job, take closest: Attempt) -> Blame {
  proved require attempt.lists_its_faults(job, closest)
  claim names_its_cause(job, result)
  claim result.picks() == closest.picks
  claim (result is :faults(_)) == (closest.airflow.is_settled and closest.faults.size > 0)

  if closest.airflow.is_settled and not closest.faults.is_empty() { return :faults(closest) }
  (room, loss) = furthest_room(job.network, required_losses(job, closest.picks))
  :unsettled(Imbalance { picks: closest.picks, room, loss })
}
