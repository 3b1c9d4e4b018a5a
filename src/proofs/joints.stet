// What follows from the way that the possible sizes are defined.
part of joints

// No plan has a size that isn't possible, or loses less beyond it than the least.
pub proof fn rule_out_no_plan(job: Job, possible: [Possible], plan: Plan) {
  require are_possible(job, possible, 0)
  claim if is_sound(job, plan) { leave_room_for(job, possible, plan) }

  if is_sound(job, plan) { leave_room_from(job, possible, plan, 0) }
}

// It's shown from the last section back.
proof fn leave_room_from(job: Job, possible: [Possible], plan: Plan, first: Size) {
  require are_possible(job, possible, 0), is_sound(job, plan)
  decreases job.network.sections.size - first
  claim every at in first..job.network.sections.size {
    needs_at_most(possible[at][plan.picks[at].size], spare_after(job, plan, Size(at)))
  }

  if first < job.network.sections.size {
    leave_room_from(job, possible, plan, first + 1)
    spare_is_within_fan(job, plan, first)  // So it fits in an Int, as a budget has to.
  }
}

proof fn spare_is_within_fan(job: Job, plan: Plan, at: Size) {
  require is_sound(job, plan), at < job.network.sections.size
  decreases at
  claim 0 <= spare_after(job, plan, at) <= spare_after(job, plan, none)

  if job.network.sections[at].parent is some(parent) { spare_is_within_fan(job, plan, parent) }
}

// A branch's easiest size loses no more than was allowed for beyond its feeder.
pub proof fn easiest_is_allowed_for(
  job: Job,
  possible: [Possible],
  parent: Size,
  feeder: Size,
  at: Size,
  size: Size,
) {
  require are_possible(job, possible, 0)
  require at < possible.size, job.network.sections[at].parent == parent, feeder < job.stock.size
  require is_easiest(job, at, possible[at], feeder, size)
  claim if possible[parent][feeder] is some(before) and possible[at][size] is some(least) {
    least.own + least.beyond <= before.beyond
  }
}

pub proof fn losses_are_not_negative(job: Job, possible: [Possible], at: Size, size: Size) {
  require are_possible(job, possible, 0), at < possible.size, size < job.stock.size
  claim if possible[at][size] is some(least) { least.own >= 0 and least.beyond >= 0 }
}
