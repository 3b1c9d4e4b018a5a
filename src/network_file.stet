// Reads the file that describes the tree of ducts and its fan, and finds the mistakes in it.
import json { Json }
import ./catalog { Shape, Stock }
import ./input { Amount, Invalid, Name, PositiveAmount, Table, millionths }
import ./network { Form, Joint, Network, Section }
import ./units { FanSpeed, Millimetres }

const fan_name = "fan"

type Percent = F64 where 0.0 < it < 100.0, "must be above 0 and below 100"

data NetworkFile is Json {
  fan: Table,
  fan_speeds: List<FanSpeed>?,
  tolerance_percent: Percent,
  max_speed: PositiveAmount?,
  depth: Millimetres?,
  shape: Text?,
  joint: Text?,
  sections: List<SectionEntry>,
}

data SectionEntry is Json {
  name: Name,
  from: Name,
  length: Amount,
  bends: List<Name> = [],
  max_speed: PositiveAmount?,
  depth: Millimetres?,
  damper: Bool?,
  room: Name?,
  airflow: PositiveAmount?,
  size: Text?,
  setting: Text?,
  shape: Text?,
  joint: Text?,
}

fn to_form(shape: Str) -> Form {
  match shape {
    "any" => :any
    "round" => :round
    "rectangular" => :rectangular
    else => fail Invalid { message: `the shape must be "round", "rectangular" or "any"` }
  }
}

fn to_joint(word: Str) -> Joint {
  Joint.from_name(word)
    else fail Invalid { message: `the joint must be "same", "reducing" or "any"` }
}

fn mistake_in_section(name: Str, message: Str) -> Invalid {
  Invalid { message: "section \"{name}\": {message}" }
}

fn SectionEntry.mistake(self, message: Str) -> Invalid { mistake_in_section(@name, message) }

fn SectionEntry.form(self, file: NetworkFile) -> Form {
  by_shape = to_form(@shape else file.shape else "any") catch e { fail @mistake(e.message) }
  label = @size else return by_shape
  shape = Shape.from_label(label)
    else fail @mistake("the size \"{label}\" isn't written like \"250 round\" or \"300x150\"")
  :exactly(shape)
}

// Its `required` is only its own room's, until the totals are added up.
fn SectionEntry.to_section(self, file: NetworkFile, parent: Size?, has_branches: Bool) -> Section {
  if (@room is none) != (@airflow is none) { fail @mistake("give both a room and its airflow") }
  if @room is none and not has_branches { fail @mistake("it leads to no room") }
  if @room is not none and has_branches {
    fail @mistake("it ends in a room, so no section can come from it")
  }

  max_speed = @max_speed else file.max_speed else fail @mistake("it has no max_speed")
  depth = @depth else file.depth else fail @mistake("it has no depth")
  has_damper = @damper else (@room is not none)
  if @setting is not none and not has_damper { fail @mistake("it has a setting, but no damper") }

  Section {
    name: @name,
    parent,
    length: millionths(@length),
    bends: @bends,
    max_speed: millionths(max_speed),
    depth,
    has_damper,
    room: @room,
    required: if @airflow is some(airflow) { millionths(airflow) } else { 0 },
    form: @form(file),
    setting: @setting,
    joint: to_joint(@joint else file.joint else "any") catch e { fail @mistake(e.message) },
  }
}

// Returns the entries that come from each section, and from the fan, by name.
fn find_branches(entries: [SectionEntry]) -> Map<Text, List<Size>> {
  var branches = Map<Text, List<Size>>()
  branches[fan_name] = []
  for entry in entries {
    if entry.name == fan_name { fail entry.mistake("that name is kept for the fan") }
    if branches.has(entry.name) { fail entry.mistake("there are two with that name") }
    branches[entry.name] = []
  }

  for index, entry in entries {
    edit siblings = branches.get(entry.from)
      else fail entry.mistake("it comes from \"{entry.from}\", which isn't a section or the fan")
    siblings.push(index)
  }

  branches
}

// Lists the sections depth first, with the branches of each in the file's order.
fn walk_from_fan(file: NetworkFile) -> List<Section> {
  branches = find_branches(file.sections)
  var sections = List<Section>(), is_reached = List.filled(file.sections.size, false)
  var waiting = List<(Size, Size?)>()
  for index in reverse branches[fan_name] { waiting.push((index, none)) }
  while waiting.pop() is some((index, parent)) {
    entry = file.sections[index]
    is_reached[index] = true
    for branch in reverse branches[entry.name] { waiting.push((branch, sections.size)) }
    sections.push(entry.to_section(file, parent, not branches[entry.name].is_empty()))
  }

  if is_reached.find(false) is some(index) {
    fail file.sections[index].mistake("following \"from\" leads round a loop, and never to the fan")
  }

  sections
}

pub fn read(text: Str) -> Network {
  file = input.decode<NetworkFile>(text)
  fan = input.to_curve(file.fan, "the fan curve")
  if file.sections.is_empty() { fail Invalid { message: "there are no sections" } }

  // A wrong word here is no section's mistake, and is one even if no section goes by it.
  if file.shape is some(shape) { _ = to_form(shape) }
  if file.joint is some(joint) { _ = to_joint(joint) }

  var network = Network(fan, millionths(file.tolerance_percent) / 100, walk_from_fan(file))
  if file.fan_speeds is some(listed) { network.set_fan_speeds(listed) }
  network
}

// Says what a section names that the catalog lacks, if anything.
fn not_in_catalog(section: Section, stock: [Stock]) -> Text? {
  for bend in section.bends {
    if stock.any(size => size.bends.has(bend)) { continue }
    return "no size in the catalog has the bend \"{bend}\""
  }

  if section.form is :exactly(shape) {
    fixed = stock.first_where(size => size.shape == shape)
      else return "the size \"{shape.label()}\" isn't in the catalog"
    if section.setting is some(name) and not fixed.has_setting(name) {
      return "the size \"{shape.label()}\" has no setting \"{name}\""
    }
  }

  if section.setting is some(name) and not stock.any(size => size.has_setting(name)) {
    return "no size in the catalog has the setting \"{name}\""
  }

  none
}

// Fails if a section names a bend, a size or a setting that the catalog lacks.
pub fn check_against_catalog(network: Network, stock: [Stock]) {
  for section in network.sections {
    message = not_in_catalog(section, stock) else continue
    fail mistake_in_section(section.name, message)
  }
}
