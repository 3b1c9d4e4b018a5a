// Newton's method can go astray on tables that have kinks, level stretches or near-vertical ones.
// These decide how much of each step to take, and when to give up.
import /src/estimates { FineFlow, pressures_left, slope_of }
import ./newton { Guess, Step, hair }

// A few steps are usually enough, but at worst they stop at every row, and take a few to pass it.
pub const usual_steps = 100
const steps_per_row = 4

const runaway_flow = 1e15  // a thousand times what any table could cover

// A step may change an airflow by this many times the largest. That leaves an ordinary step whole,
// and air that has no balance still gets to `runaway_flow` well within the usual steps.
const max_reach = 4.0

// Steps times sections. A large building's tables have too many rows to stop at each that might
// hide a balance.
const careful_effort = 10_000

// `overshoot` rises along a step, and is 0 at the best place to stop. These two are shares of its
// size at the start. Finding the very best place would take many passes, so a step may go a little
// past it. If it could go further, it might jump to and fro over a kink in a table for ever.
const max_overshoot = 0.1

// A step that has been shortened may leave this much undone. If it could stop where it has done
// next to nothing, it would never get onto a near-vertical span.
const max_undershoot = 0.9

// A float's digits are used up by then.
const max_halvings = 60

fn largest(flows: [FineFlow]) -> F64 {
  var most = 0.0
  for flow in flows { most = max(most, flow.whole.abs()) }
  most
}

// `taken` is how many steps there have been.
pub fn is_worth_a_step(guess: Guess, taken: Int) -> Bool {
  if largest(guess.flows) > runaway_flow { return false }
  if taken < usual_steps { return true }
  var rows = guess.fan.rows.size
  for at, pick in guess.picks {
    estimates.each_table(guess.job, at, pick, (table, _) => { rows += table.rows.size })
  }

  taken < usual_steps + steps_per_row * rows
}

// Where the losses are level, a whole step could go so far that the way back would take for ever.
fn longest_share(guess: Guess, step: Step) -> F64 {
  reach = max_reach * max(largest(guess.flows), F64(guess.job.network.required))
  var share = 1.0
  for change in step.changes {
    if share * change.abs() > reach { share = reach / change.abs() }
  }

  share
}

// How much of a step comes before any row where it could pass over a balance. That's where a room's
// level loss begins to change, or where any loss levels off while the fan curve is rising, as they
// could cross and cross back.
fn careful_share(guess: Guess, step: Step) -> F64 {
  var share = 1.0
  for at, section in guess.job.network.sections {
    is_level = section.room is not none and guess.losses[at].slope == 0.0
    if not is_level and not guess.is_fan_rising() { continue }
    (flow, change) = (guess.flows[at], step.changes[at])
    estimates.each_table(guess.job, at, guess.picks[at], (table, _) => {
      (start, end) = (flow.span_in(table), flow.plus(change).span_in(table))
      for span in min(start, end)..max(start, end) {
        bend = slope_of(table, span + 1) - slope_of(table, span)
        if bend == 0.0 or bend > 0.0 and not is_level { continue }
        share = min(share, (flow.distance_to(table.rows[span + 1]).abs() + hair) / change.abs())
      }
    })
  }

  share
}

// The most of a step that may be taken.
pub fn safe_share(guess: Guess, step: Step, taken: Int) -> F64 {
  longest = longest_share(guess, step)
  if taken * guess.picks.size >= careful_effort { return longest }
  min(longest, careful_share(guess, step))
}

// Negative while going further along the step brings the network nearer to balance. It's added up
// by room, as a sum over the sections would be lost in rounding errors near the end.
fn overshoot(guess: Guess, step: Step) -> F64 {
  network = guess.job.network
  fan_index = network.fan_index()
  left = pressures_left(network, guess.losses)
  surplus = left[fan_index] - step.needed
  var total = -surplus * step.changes[fan_index]
  for at, section in network.sections {
    if section.room is not none { total += (surplus - left[at]) * step.changes[at] }
  }

  total
}

// Takes the share `longest` of a step. If that goes too far, it looks for a shorter one by halving.
pub fn take_step(edit guess: Guess, step: Step, longest: F64) {
  at_start = overshoot(guess, step).abs()
  start = copy guess.flows
  var share = longest, too_short = 0.0, too_long = longest
  for halvings in 0..max_halvings {
    guess.move_along(start, step, share)
    at_end = overshoot(guess, step)
    if at_end > max_overshoot * at_start {
      too_long = share
    } else if halvings > 0 and at_end < -max_undershoot * at_start {
      too_short = share
    } else {
      return
    }

    share = (too_short + too_long) / 2.0
  }
}
