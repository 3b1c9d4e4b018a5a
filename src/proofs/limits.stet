// If any plan is within the fan's pressure, so are the easiest sizes.
part of limits

// A section may lose more than it does in the plan, but it leaves enough for the paths beyond it.
proof fn easiest_leave_enough(
  job: Job,
  possible: [Possible],
  sizes: [Size],
  losses: [Loss],
  plan: Plan,
  at: Size,
) {
  require joints.are_possible(job, possible, 0), joints.leave_room_for(job, possible, plan)
  require at < sizes.size, sizes.size == possible.size, are_easiest(job, possible, sizes, losses)
  decreases at
  claim possible[at][sizes[at]] is some(least)
    and path_total(job.network.sections, losses, at) + least.beyond
      <= sound.spare_after(job, plan, none)

  if job.network.sections[at].parent is some(parent) {
    easiest_leave_enough(job, possible, sizes, losses, plan, parent)
    joints.easiest_is_allowed_for(job, possible, parent, sizes[parent], at, sizes[at])
  }
}

proof fn easiest_are_within_fan(
  job: Job,
  possible: [Possible],
  sizes: [Size],
  losses: [Loss],
  plan: Plan,
) {
  require joints.are_possible(job, possible, 0), joints.leave_room_for(job, possible, plan)
  require sizes.size == possible.size, are_easiest(job, possible, sizes, losses)
  require job.network.fan.at(job.network.required) is not none
  claim rules.is_within_fan(job.network, losses)

  prove every at, size in sizes {
    path_total(job.network.sections, losses, at) <= sound.spare_after(job, plan, none)
  } by {
    easiest_leave_enough(job, possible, sizes, losses, plan, Size(at))
    joints.losses_are_not_negative(job, possible, Size(at), size)
  }
}
