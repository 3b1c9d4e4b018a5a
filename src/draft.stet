// Drafts sizes and settings for a whole network, as if the airflow in each trunk were known.
//
// It works back from the rooms to the fan, and finds for each junction the least cost of all that
// lies beyond it, at each pressure that could arrive there. A cost is the metal, plus a penalty for
// any room that would be near the edge of its tolerance or past it. Then it goes out from the fan,
// and takes the cheapest choice at the pressure that does arrive. As every path is weighed at once,
// it doesn't matter which one ends up losing the most. Where a branch has a joint to keep, the
// junction has costs for each size that could arrive there too.
import ./choices { Choice, Choices }
import ./duct
import ./estimates { FineFlow }
import ./lessons { Lessons }
import ./rules { Job, Pick }
import ./units { Loss }

// The pressures from 0 to the fan's are sampled in this many steps.
const steps = 1024

// How many of a room's samples are weighed together, to see whether a choice could lower any.
const block_size = 32

// Costs are in square millimetres of metal, and the penalties are multiples of what an average room
// needs. That's taken to be at least this, so that ducts with no length still have penalties.
const least_room_metal = 100.0

// Being out of tolerance, or short of pressure even with the damper open, would spoil the plan. So
// each weighs this many times as much as being near the edge of the tolerance.
const fault_weight = 4.0

// A room may always use the first of these shares of its tolerance without a penalty, and at first
// the second too. That leaves a margin for the airflows not being quite as the draft expects.
const least_comfort = 0.5
const extra_comfort = 0.4

// Each strike, which is an attempt with a fault in the section, multiplies these into its extra
// comfort and its penalty.
const comfort_per_strike = 0.8
const penalty_per_strike = 2.0

// With each strike, a trunk has to have room for this share of the tolerance more air than
// expected.
const headroom_per_strike = 0.05

// With no lean, the pull is too small to outweigh any metal. It picks among a size's settings.
const least_pull = 1.0

// Keeping a pick is worth this share of a room's metal, as every change moves the airflows that are
// expected.
const keeping_discount = 0.1

// The terms on which one section's choices are weighed.
data Terms {
  is_room: Bool,
  comfort: F64,  // the share of its tolerance that a room can use without a penalty
  penalty: F64,
  credit: F64,
  lean: F64,
  pull: F64,  // the cost of being a whole tolerance away from `lean`
  step: F64,
}

// A choice, with the figures that don't depend on the pressure that arrives.
data Offer {
  choice: Choice,
  price: F64,
  loss: F64,
  open_loss: F64,

  // How far the loss can fall and rise, and the airflow still be allowed.
  reach_down: F64,
  reach_up: F64,
}

fn Offer.new(choice: Choice, price: F64, loss: F64) -> Offer {
  Offer {
    choice,
    price,
    loss,
    open_loss: F64(choice.open_loss),
    reach_down: F64(choice.loss - choice.losses.low),
    reach_up: F64(choice.losses.high - choice.loss),
  }
}

// Rises from 0 toward 1, so that one hopeless room isn't helped at the cost of many others.
inline fn leveled(excess: F64) -> F64 {
  over = if excess > 0.0 { excess } else { 0.0 }
  over / (1.0 + over)
}

// Where a room is in its tolerance, with -1 and 1 at the edges.
inline fn Offer.offset(self, pressure: F64) -> F64 {
  reach = if pressure < @loss { @reach_down } else { @reach_up }
  (pressure - @loss) / max(reach, 1.0)
}

// A room costs at least this at any pressure from `low` to `high`, and just this if they're equal.
inline fn Terms.room_cost(self, offer: Offer, low: F64, high: F64) -> F64 {
  (least, most) = (offer.offset(low), offer.offset(high))
  strain = max(max(least, -most), 0.0)
  astray = max(max(least - @lean, @lean - most), 0.0)
  starved = if high + @credit < offer.open_loss { 1.0 } else { 0.0 }
  trouble =
    leveled(strain - @comfort) + fault_weight * leveled(strain - 1.0) + fault_weight * starved
  offer.price + (@penalty * trouble + @pull * leveled(astray))
}

// The least cost of a section and all that it feeds, given the pressure at its start.
inline fn Terms.cost(self, offer: Offer, beyond: [F64], pressure: F64) -> F64 {
  if @is_room { return @room_cost(offer, pressure, pressure) }

  place = max((pressure - offer.loss) / @step, 0.0)
  below = place.to_int_clamped(0, steps - 1)
  offer.price + beyond[below] + (beyond[below + 1] - beyond[below]) * (place - F64(below))
}

// The least cost of the branches at the end of a section, at each sampled pressure. If any of them
// has a joint to keep, there's a row for each size that the section could have. Otherwise one row
// serves for all. A row is empty if there are no branches, or if its size isn't possible.
data Costs { rows: List<List<F64>> = [[]] }

fn Costs.after(self, size: Size) -> [F64] {
  @rows[if @rows.size == 1 { 0 } else { size }]
}

simd fn add_to(edit row: List<F64>, costs: [F64]) {
  row.grow_to(costs.size, 0.0)
  for sample in 0..costs.size { row[sample] += costs[sample] }
}

// The least cost of any of the offers so far, at each sampled pressure.
data Cheapest {
  costs: List<F64> = List.filled(steps + 1, F64.infinity()),
  ceilings: List<F64> = List.filled(steps / block_size + 1, F64.infinity()),  // for a room's blocks
}

// Most of a large catalog is no use to a room at most pressures, so those blocks are passed over.
simd fn Cheapest.add_room(edit self, terms: Terms, offer: Offer) {
  for block, edit ceiling in @ceilings {
    first = block * block_size
    last = min(first + block_size - 1, steps)
    floor = terms.room_cost(offer, F64(first) * terms.step, F64(last) * terms.step)
    if floor >= ceiling { continue }

    edit costs = @costs[first..last + 1]
    for at in 0..costs.size {
      pressure = F64(i32(first + at)) * terms.step
      costs[at] = min(costs[at], terms.room_cost(offer, pressure, pressure))
    }

    ceiling = -F64.infinity()
    for cost in costs { ceiling = max(ceiling, cost) }
  }
}

// A trunk moves the costs beyond it up by its loss, which is the same at every sample.
simd fn Cheapest.add_trunk(edit self, terms: Terms, offer: Offer, beyond: [F64]) {
  loss = max(offer.loss / terms.step, 0.0)
  shift = loss.floor().to_int_clamped(0, steps) + 1
  part = F64(shift) - loss
  for edit cost in @costs[..shift] { cost = min(cost, offer.price + beyond[0]) }

  edit costs = @costs[shift..]
  (below, above) = (beyond[..costs.size], beyond[1..costs.size + 1])
  for at in 0..costs.size {
    costs[at] = min(costs[at], offer.price + below[at] + (above[at] - below[at]) * part)
  }
}

fn Cheapest.add(edit self, terms: Terms, offer: Offer, beyond: Costs) {
  if terms.is_room { return @add_room(terms, offer) }
  @add_trunk(terms, offer, beyond.after(offer.choice.pick.size))
}

type Drafter {
  job: read Job,
  options: read Choices,
  lessons: read Lessons,
  room_metal: F64,  // the least metal that an average room needs, which sets the scale of penalties
  step: F64,
  by_area: List<Size>,  // the catalog's sizes, from the smallest
}

fn Drafter.new(job: Job, options: Choices, lessons: Lessons, fan_pressure: F64) -> Drafter {
  least_metal = options.by_section.sum(each => each[0].metal)
  rooms = job.network.sections.count(section => section.room is not none)
  sizes = List<Size>.filled_by(job.stock.size, size => size)
  Drafter {
    job,
    options,
    lessons,
    room_metal: max(least_metal / F64(rooms), least_room_metal),
    step: max(fan_pressure, 1.0) / F64(steps),
    by_area: sizes.sorted_by(size => duct.fine_area(job.stock[size].shape)),
  }
}

// A section gets more margin, at a higher price, each time that an attempt has a fault there.
fn Drafter.terms(self, at: Size) -> Terms {
  strikes = F64(@lessons.strikes[at])
  Terms {
    is_room: @job.network.sections[at].room is not none,
    comfort: least_comfort + extra_comfort * comfort_per_strike.pow(strikes),
    penalty: penalty_per_strike.pow(strikes) * @room_metal,
    lean: @lessons.leans[at],
    pull: least_pull + @lessons.leans[at].abs() * @room_metal,
    credit: @lessons.credits[at],
    step: @step,
  }
}

fn Drafter.offers(self, at: Size, terms: Terms) -> List<Offer> {
  section = @job.network.sections[at]
  flow = @lessons.flows[at]
  (_, most) = rules.tolerated_flows(@job.network, section.required)
  headroom = F64(most - section.required) * headroom_per_strike * F64(@lessons.strikes[at])
  peak = min(flow + headroom, F64(most))
  possible = @options.by_section[at].filter(choice => @options.is_possible(at, choice.pick.size))
  possible.map(choice => {
    base = choice.metal
      - if @lessons.picks.get(at) == choice.pick { keeping_discount * @room_metal } else { 0.0 }
    if terms.is_room { return Offer(choice, base, F64(choice.loss)) }

    is_tight = flow < F64(choice.flows.low) or peak > F64(choice.flows.high)
    price = base + if is_tight { terms.penalty } else { 0.0 }
    Offer(choice, price, estimates.loss(@job, at, choice.pick, FineFlow(flow)).pressure)
  })
}

// Adds the cost of section `at`, and `beyond` it, to the costs at the end of `parent`. With no
// joint to keep, that's the same whatever size the parent has.
fn Drafter.add_free_branch(self, edit junction: Costs, parent: Size, at: Size, beyond: Costs) {
  terms = @terms(at)
  var cheapest = Cheapest {}
  for offer in @offers(at, terms) { cheapest.add(terms, offer, beyond) }
  is_shared = junction.rows.size == 1
  for feeder, edit row in junction.rows {
    if is_shared or @options.is_possible(parent, feeder) { add_to(edit row, cheapest.costs) }
  }
}

// The same, for a section with a joint to keep, which has a row of costs for each size of feeder.
fn Drafter.add_jointed_branch(self, edit junction: Costs, parent: Size, at: Size, beyond: Costs) {
  terms = @terms(at)
  joint = @job.network.sections[at].joint
  by_size = @offers(at, terms).group_by(offer => offer.choice.pick.size)
  var rows = List.filled(@job.stock.size, List<F64>())

  // A reducing joint lets a feeder have all that a smaller one can, so those costs are carried on.
  var cheapest = Cheapest {}, next = 0
  for feeder in @by_area {
    if not @options.is_possible(parent, feeder) { continue }
    if joint == :same { (cheapest, next) = (Cheapest {}, 0) }
    for place in next..@by_area.size {
      size = @by_area[place]
      if not rules.keeps_joint(@job, at, feeder, size) { continue }
      next = place + 1
      alike = by_size.get(size) else continue
      for offer in alike { cheapest.add(terms, offer, beyond) }
    }

    rows[feeder] = cheapest.costs
    add_to(edit rows[feeder], junction.after(feeder))
  }

  junction.rows = rows
}

// Returns the costs at the end of each section.
fn Drafter.costs_beyond(self) -> List<Costs> {
  var costs = List.filled(@job.network.sections.size, Costs {})
  for at, section in reverse @job.network.sections {
    parent = section.parent else continue
    costs.edit_two(parent, at, (junction, beyond) => match section.joint {
      :any => @add_free_branch(edit junction, parent, at, beyond)
      :reducing | :same => @add_jointed_branch(edit junction, parent, at, beyond)
    })
  }

  costs
}

// About what one draft costs, counted in choices. Each row of costs for a joint is worth three.
pub fn effort(job: Job, options: Choices) -> Int {
  var total = options.by_section.sum(each => each.size)
  for section in job.network.sections {
    parent = section.parent else continue
    if section.joint != :any {
      total += 3 * options.possible[parent].count(each => each is not none)
    }
  }

  total
}

// The result keeps every joint. No path in it loses more than the fan provides, if that's possible
// at all.
pub fn draft(job: Job, options: Choices, lessons: Lessons) -> List<Pick> {
  sections = job.network.sections
  fan_flow = FineFlow(lessons.flows[job.network.fan_index()])
  fan_pressure = estimates.tangent(job.network.fan, fan_flow).pressure
  drafter = Drafter(job, options, lessons, fan_pressure)
  costs = drafter.costs_beyond()

  // What's left at the end of each section, with the dampers as they're set and with them open.
  var picks = List<Pick>(), left = List<(F64, Loss)>()
  for at, section in sections {
    (pressure, spare) = if section.parent is some(parent) {
      left[parent]
    } else {
      (fan_pressure, options.provided)
    }

    terms = drafter.terms(at)
    feeder = rules.feeder_size(job, picks, at)
    var offers = drafter.offers(at, terms)
    offers.retain(offer => rules.keeps_joint(job, at, feeder, offer.choice.pick.size))
    best = offers.min_by(offer => {
      beyond = costs[at].after(offer.choice.pick.size)
      (not options.is_affordable(at, offer.choice, spare), terms.cost(offer, beyond, pressure))
    }) else panic("a possible size leaves each of its branches a choice")

    picks.push(best.choice.pick)
    left.push((pressure - best.loss, spare - best.choice.open_loss))
  }

  picks
}
