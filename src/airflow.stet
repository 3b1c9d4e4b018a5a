// Works out the airflows that a network settles at, once its sizes and settings are chosen. They're
// the ones at which every path loses just what the fan provides. Air that one room takes changes
// the pressure for all the others, so they're found together, by the modules in solver/.
import ./curve { Curve }
import ./estimates { Tangent }
import ./rules { Job, Pick }
import ./solver/newton { Guess }
import ./solver/rounding
import ./solver/safeguards

// The lists have an item for each section, and then one for the fan.
pub data Airflow {
  flows: List<F64>,
  whole_flows: List<Int>,  // Each is out by less than a unit, and may be beyond any table.
  losses: List<Tangent>,   // The fan's is negative, as it adds pressure.
  is_settled: Bool,
  passes: Int,  // how many times the losses were worked out

  // The indexes at which the pressure shows the air to be past the end of a table. On a
  // near-vertical one that may be by less than a unit, so the whole flow needn't show it.
  overruns: Set<Int>,
}

// Steps from the required airflows until they balance, or it isn't worth going on.
fn last_guess(job: Job, fan: Curve, picks: [Pick]) -> Guess {
  var guess = Guess(job, fan, picks), taken = 0
  while not guess.is_balanced() and safeguards.is_worth_a_step(guess, taken) {
    step = guess.step()
    share = safeguards.safe_share(guess, step, taken)
    safeguards.take_step(edit guess, step, share)
    taken += 1
  }

  guess
}

pub fn settle(job: Job, picks: [Pick]) -> Airflow { settle_with(job, job.network.fan, picks) }

// The airflows that there would be with another fan.
pub fn settle_with(job: Job, fan: Curve, picks: [Pick]) -> Airflow {
  guess = last_guess(job, fan, picks)
  flows = guess.flows.map(flow => flow.whole + flow.part)
  whole_flows = rounding.whole_flows(job.network, flows)
  Airflow {
    is_settled: guess.is_balanced(),
    passes: guess.passes,
    overruns: rounding.overruns(job, fan, picks, whole_flows, guess.losses),
    flows,
    whole_flows,
    losses: guess.losses,
  }
}
