// The tree of ducts and its fan.
part proofs/network

import ./catalog { Shape }
import ./curve { Curve }
import ./input { Invalid, Name }
import ./units { FanSpeed, Flow, Length, Loss, Millimetres, Speed, million }

pub type Tolerance = Int where 0 <= it <= million  // millionths of a room's required airflow

// The sizes that a section's `size` or `shape` allows.
pub type Form = any | round | rectangular | exactly(Shape)

// How a section's size has to compare with that of the section that feeds it.
pub type Joint = any | reducing | same

pub data Section {
  name: Name,
  parent: Size?,  // none if it starts at the fan
  length: Length,
  bends: List<Name>,
  max_speed: Speed,
  depth: Millimetres,
  has_damper: Bool,
  room: Name?,     // the room that it ends in, if it doesn't end in other sections
  required: Flow,  // the total for all the rooms that it leads to
  form: Form = :any,
  setting: Text? = none,  // the name of its damper's setting, if that's fixed
  joint: Joint = :any,
}

// A section comes after the one that feeds it. So a loop forward goes from the fan to the rooms,
// and a loop backward goes from the rooms to the fan.
pub type Network {
  pub readonly fan: Curve,
  pub readonly fan_speeds: List<FanSpeed> = [],  // If there are none, `fan` is used as it stands.
  pub readonly tolerance: Tolerance,
  pub readonly sections: List<Section>,
  pub readonly required: Flow,  // the total for all the rooms
} where every at, section in sections { (section.parent else -1) < at }
  claim ends_in_rooms(@sections)

  // A trunk has to carry just what its branches do, and so has the fan.
  claim every at, section in @sections {
    if section.room is none { section.required == required_from(@sections, at) }
  }
  claim @required == required_from(@sections, none)

  // The slowest speed is first.
  claim every at, speed in @fan_speeds {
    every earlier in 0..at { @fan_speeds[earlier] < speed }
  }

// There's a section, and each one either ends in a room or feeds others, but not both.
pub spec fn ends_in_rooms(sections: [Section]) -> Bool {
  sections.size > 0 and every at, section in sections {
    (section.room is none) == any branch in sections { branch.parent == at }
  }
}

// What's required of the sections that come from `source`, which is none for the fan.
pub spec fn required_from(sections: [Section], source: Size?) -> Int {
  sections.sum(section => if section.parent == source { section.required } else { 0 })
}

fn is_tree(sections: [Section]) -> Bool {
  claim if result { ends_in_rooms(sections) }

  var has_branches = List.filled(sections.size, false)
  for at, section in sections {
    invariant every source in 0..sections.size {
      has_branches[source] == any branch in 0..at { sections[branch].parent == source }
    }

    if section.parent is some(parent) { has_branches[parent] = true }
  }

  for at, section in sections {
    if (section.room is none) != has_branches[at] { return false }
  }

  not sections.is_empty()
}

// Works out each trunk's required airflow, and the fan's, from the rooms'.
pub fn Network.new(take fan: Curve, tolerance: Tolerance, given: [Section]) -> Network {
  require every at, section in given { (section.parent else -1) < at }
  require is_tree(given)

  // Nothing else is changed.
  claim if succeeds {
    result.fan == fan
      and result.tolerance == tolerance
      and result.sections.size == given.size
      and every at, section in result.sections {
        section == Section { ..given[at], required: section.required }
          and if section.room is not none { section.required == given[at].required }
      }
  }

  var sections = copy given, beyond = List.filled(given.size, i128(0)), from_fan: i128 = 0
  for at in reverse 0..given.size {
    invariant from_fan == required_from(sections[at..], none)
    invariant every source in 0..given.size {
      beyond[source] == required_from(sections[at..], source)
    }

    invariant every trunk in at..given.size {
      if sections[trunk].room is none { sections[trunk].required == beyond[trunk] }
    }

    spec done = sections[at + 1..]
    if sections[at].room is none { sections[at].required = to_flow(beyond[at]) }
    prove sections[at..] == [sections[at]] + done

    if sections[at].parent is some(parent) {
      beyond[parent] += sections[at].required
    } else {
      from_fan += sections[at].required
    }
  }

  Network { fan, tolerance, required: to_flow(from_fan), sections }
}

fn to_flow(total: i128) -> Flow {
  Flow.of(total) else fail Invalid { message: "the rooms need more than 1,000,000 L/s in all" }
}

// `listed` may be in any order.
pub fn Network.set_fan_speeds(edit self, listed: [FanSpeed]) {
  claim identical(self, Network { ..old self, fan_speeds: @fan_speeds })
  claim if succeeds {
    @fan_speeds.size > 0 and every speed: FanSpeed { @fan_speeds.has(speed) == listed.has(speed) }
  }

  claim if succeeds {
    every speed in @fan_speeds { @fan.at_speed(speed) is not none }
  }

  if listed.is_empty() { fail Invalid { message: "fan_speeds: the list is empty" } }
  speeds = listed.sorted()
  for i, speed in speeds {
    if i > 0 and speeds[i - 1] == speed {
      fail Invalid { message: "fan_speeds: {speed} is listed more than once" }
    }

    if @fan.at_speed(speed) is none {
      fail Invalid {
        message: "fan_speeds: at {speed}%, two rows of the fan curve round to the same airflow",
      }
    }
  }

  @fan_speeds = speeds
}

// The same ducts, with the fan held at one of its speeds.
pub fn Network.at_speed(self, speed: FanSpeed) -> Network {
  claim @fan.at_speed(speed) == result.fan
  claim result.tolerance == @tolerance
    and result.sections == @sections
    and result.required == @required

  fan = @fan.at_speed(speed) else panic("the speed was checked when it was listed")
  Network { ..self, fan, fan_speeds: [] }
}

// Many lists have an item for each section, and then one for the fan. This is where that one is.
pub fn Network.fan_index(self) -> Size { @sections.size }

// What the fan provides at the required airflow.
pub fn Network.provided_pressure(self) -> Int {
  claim @fan.at(@required) == result

  @fan.at(@required) else panic("a job whose fan curve misses that airflow is refused first")
}

// Returns the sections from the fan to `end`.
pub fn Network.path_to(self, end: Size) -> List<Size> {
  var path: List<Size> = [end]
  while @sections[path[path.size - 1]].parent is some(parent) { path.push(parent) }
  path.reverse()
  path
}

// That path as a report writes it, as in "riser > east > e1".
pub fn Network.path_label(self, end: Size) -> Text {
  @path_to(end).map(at => @sections[at].name).join(" > ")
}

// Whether `source` is on the path to `end`, or is `end`. It's none for the fan.
pub spec fn leads_to(sections: [Section], source: Size?, end: Int) -> Bool {
  decreases max(end, 0)
  claim if result { (source else -1) <= end }

  section = sections.get(end) else return false
  first = source else return true
  first == end
    or section.parent is some(parent) and parent < end and leads_to(sections, source, parent)
}

pub fn Network.indexes(self) -> List<Size> {
  claim result.size == @sections.size and every at, index in result { index == at }
  claim every at: Size { result.has(at) == (at < @sections.size) }

  List<Size>.filled_by(@sections.size, at => at)
}

// Returns the sections that are on a path from the fan to any of `ends`.
pub fn Network.on_paths_to(self, ends: [Size]) -> List<Size> {
  require every end in ends { end < @sections.size }
  claim every at: Size {
    result.has(at) == any end in ends { leads_to(@sections, at, end) }
  }

  var is_on_path = List.filled(@sections.size, false)
  for done, end in ends {
    invariant every at in 0..@sections.size { is_on_path[at] == ends[..done].has(at) }

    is_on_path[end] = true
  }

  for at, section in reverse @sections {
    invariant every other in 0..@sections.size {
      if is_on_path[other] {
        any end in ends { leads_to(@sections, other, end) }
      }
    }

    invariant every end in ends { is_on_path[end] }
    invariant every done in at..@sections.size {
      if is_on_path[done] and @sections[done].parent is some(parent) { is_on_path[parent] }
    }

    if is_on_path[at] and section.parent is some(parent) {
      prove every end in ends {
        if leads_to(@sections, at, end) { leads_to(@sections, parent, end) }
      } by {
        parent_leads_there_too(@sections, at, parent, end)
      }

      is_on_path[parent] = true
    }
  }

  prove every at: Size {
    every end in 0..@sections.size {
      if is_on_path[end] and leads_to(@sections, at, end) { is_on_path[at] }
    }
  }

  @indexes().filter(at => is_on_path[at])
}

// The sum of `losses`, which has one for each section, over the path from the fan to `end`.
pub spec fn path_total(sections: [Section], losses: [Loss], end: Int) -> Int {
  decreases max(end, 0)

  if not (0 <= end < sections.size and end < losses.size) { return 0 }
  match sections[end].parent {
    some(parent) if parent < end => path_total(sections, losses, parent) + losses[end]
    else => losses[end]
  }
}

pub fn Network.path_totals(self, losses: [Loss]) -> List<Loss> {
  require losses.size == @sections.size
  claim result.size == @sections.size
  claim every at in 0..result.size { result[at] == path_total(@sections, losses, at) }

  var totals = List<Loss>()
  for at, section in @sections {
    totals.push(losses[at] + if section.parent is some(parent) { totals[parent] } else { 0 })
  }

  totals
}
