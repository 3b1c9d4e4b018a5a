// One section in one stock size: whether it fits, and how much pressure it loses.
part proofs/duct

import math { pi }
import ./catalog { Shape, Stock }
import ./curve
import ./network { Form, Section }
import ./units { Flow, Loss, Millimetres, Speed, just_over, just_under, million }

// A rectangular size is never turned on its side, since its bends would lose a different amount.
pub spec fn is_within_depth(shape: Shape, depth: Int) -> Bool {
  match shape {
    :round(diameter) => diameter <= depth
    :rectangular(_, height) => height <= depth
  }
}

// Airflow is speed times area, and 1 m/s through 1,000 square millimetres is 1 L/s. Pi is rounded
// down, so that the error is on the safe side.
pub spec fn is_within_speed(shape: Shape, flow: Int, speed: Int) -> Bool {
  match shape {
    :round(diameter) => flow * 1000 * 4 * 1_000_000 <= speed * diameter * diameter * 3_141_592
    :rectangular(width, height) => flow * 1000 <= speed * width * height
  }
}

pub fn has_form(shape: Shape, form: Form) -> Bool {
  match form {
    :any => true
    :round => shape is :round(_)
    :rectangular => shape is :rectangular(_, _)
    :exactly(fixed) => shape == fixed
  }
}

// Whether `setting` is the one that's fixed for the section, if any is.
pub fn keeps_setting(section: Section, stock: Stock, setting: Size?) -> Bool {
  name = section.setting else return true
  setting is some(index) and index < stock.settings.size and stock.settings[index].name == name
}

pub fn height(shape: Shape) -> Millimetres {
  claim every depth: Int { (result <= depth) == is_within_depth(shape, depth) }

  match shape {
    :round(diameter) => diameter
    :rectangular(_, height) => height
  }
}

// The most that a duct can carry within a speed limit.
pub fn capacity(shape: Shape, speed: Speed) -> i128 {
  claim every flow: Int { (flow <= result) == is_within_speed(shape, flow, speed) }

  match shape {
    :round(diameter) => i128(speed) * diameter * diameter * 3_141_592 / 4_000_000_000
    :rectangular(width, height) => i128(speed) * width * height / 1000
  }
}

// The cross-section's area, in square millimetres to 26 decimal places. That's enough to put any
// round size and any rectangular one in their true order.
pub fn fine_area(shape: Shape) -> i128 {
  match shape {
    :round(diameter) => i128(diameter * diameter) * 78_539_816_339_744_830_961_566_085
    :rectangular(width, height) => i128(width * height) * 100_000_000_000_000_000_000_000_000
  }
}

// In millionths of a metre a second, for reports.
pub fn exact_air_speed(shape: Shape, flow: Flow) -> F64 {
  area = match shape {
    :round(diameter) => pi * F64(diameter * diameter) / 4.0
    :rectangular(width, height) => F64(width * height)
  }

  F64(flow) * 1000.0 / area
}

pub fn air_speed(shape: Shape, flow: Flow) -> Int {
  exact_air_speed(shape, flow).round().to_int() else panic("an area is at least 0.7")
}

// The area of the duct's walls, in square millimetres. The search keeps the total small.
pub fn metal(section: Section, shape: Shape) -> F64 {
  perimeter = match shape {
    :round(diameter) => pi * F64(diameter)
    :rectangular(width, height) => F64(2 * (width + height))
  }

  (perimeter * F64(section.length) / 1000.0).round()
}

// The loss in the straight duct and the bends, or none if the tables don't give it.
pub fn bare_loss(section: Section, stock: Stock, flow: Flow) -> Loss? {
  claim (result is not none)
    == (stock.friction.along(section.length, flow) is not none
      and every bend in section.bends { bend_loss(stock, bend, flow) is not none })
  claim if result is some(total) and stock.friction.along(section.length, flow) is some(straight) {
    total == straight + section.bends.sum(bend => bend_loss(stock, bend, flow) else 0)
  }

  claim if result is some(total) { total >= 0 }

  var total = i128(try stock.friction.along(section.length, flow))
  for bend in section.bends { total += try bend_loss(stock, bend, flow) }
  total
}

fn bend_loss(stock: Stock, bend: Text, flow: Flow) -> Int? { (try stock.bends.get(bend)).at(flow) }

// The whole loss, with the damper at `setting`. Returns none if the tables don't give it, or if
// `setting` isn't one of this size's when there's a damper, and none when there isn't.
pub fn loss(section: Section, stock: Stock, setting: Size?, flow: Flow) -> Loss? {
  claim (result is not none)
    == (bare_loss(section, stock, flow) is not none and match setting {
      some(index) => section.has_damper
        and index < stock.settings.size
        and stock.settings[index].loss.at(flow) is not none
      none => not section.has_damper
    })

  claim if result is some(total) { total >= 0 }
  claim if result is some(total) {
    bare_loss(section, stock, flow) is some(bare) and match setting {
      some(index) =>
        index < stock.settings.size and stock.settings[index].loss.at(flow) == total - bare
      none => total == bare
    }
  }

  if section.has_damper != (setting is not none) { return none }
  bare = try bare_loss(section, stock, flow)
  index = setting else return bare
  bare + try (try stock.settings.get(index)).loss.at(flow)
}

// The least and the most loss within a unit of `flow`. Returns none if the tables don't give it.
pub fn loss_near(section: Section, stock: Stock, setting: Size?, flow: Flow) -> (Loss, Loss)? {
  claim (result is none) == (loss(section, stock, setting, flow) is none)
  claim if result is some((least, most)) {
    any under: Flow {
      flow - 1 <= under <= flow and loss(section, stock, setting, under) == least
    }
      and any over: Flow {
        flow <= over <= flow + 1 and loss(section, stock, setting, over) == most
      }
  }

  middle = try loss(section, stock, setting, flow)
  (
    loss(section, stock, setting, just_under(flow)) else middle,
    loss(section, stock, setting, just_over(flow)) else middle,
  )
}

// The loss at the required airflow with any damper open, which is at the setting that loses least.
pub fn open_loss(section: Section, stock: Stock) -> Loss? {
  claim every setting: Size? {
    if loss(section, stock, setting, section.required) is some(throttled) {
      result is some(open) and open <= throttled
    }
  }

  claim if result is not none {
    any setting: Size? { loss(section, stock, setting, section.required) == result }
  }

  var best: Size? = none, least = loss(section, stock, none, section.required)
  for index in 0..stock.settings.size {
    invariant least == loss(section, stock, best, section.required)
    invariant if not section.has_damper { best is none }
    invariant every earlier: Size {
      if earlier < index and loss(section, stock, earlier, section.required) is some(other) {
        least is some(open) and open <= other
      }
    }

    throttled = loss(section, stock, index, section.required) else continue
    if least is some(open) and open <= throttled { continue }
    best = index
    least = throttled
  }

  least
}

// The least and the most air that all the tables cover. The size has to have them all.
pub fn covered_flows(section: Section, stock: Stock, setting: Size?) -> (Flow, Flow) {
  require section.has_damper == (setting is not none)
  claim every flow: Flow {
    (result.0 <= flow <= result.1) == (loss(section, stock, setting, flow) is not none)
  }

  var lowest = stock.friction.lowest_flow(), highest = stock.friction.highest_flow()
  for at, bend in section.bends {
    invariant every flow: Flow {
      (lowest <= flow <= highest)
        == (stock.friction.along(section.length, flow) is not none
          and every done in section.bends[..at] { bend_loss(stock, done, flow) is not none })
    }

    table = stock.bends[bend]
    lowest = max(lowest, table.lowest_flow())
    highest = min(highest, table.highest_flow())
  }

  index = setting else return (lowest, highest)
  damper = stock.settings[index].loss
  (max(lowest, damper.lowest_flow()), min(highest, damper.highest_flow()))
}

// Whether the tables cover the required airflow, at a setting that the section may have.
fn has_tables(section: Section, stock: Stock) -> Bool {
  claim result == any setting: Size? {
    keeps_setting(section, stock, setting)
      and loss(section, stock, setting, section.required) is not none
  }

  if section.setting is none { return open_loss(section, stock) is not none }
  for index in 0..stock.settings.size {
    if keeps_setting(section, stock, index)
        and loss(section, stock, index, section.required) is not none {
      return true
    }
  }

  false
}

// Why a size can't be used for a section, whatever is chosen for the others.
pub type Obstacle = wrong_form | too_deep | too_fast | no_table

pub fn obstacle(section: Section, stock: Stock) -> Obstacle? {
  claim (result is none)
    == (has_form(stock.shape, section.form)
      and is_within_depth(stock.shape, section.depth)
      and is_within_speed(stock.shape, section.required, section.max_speed)
      and has_tables(section, stock))
  claim if result is none { open_loss(section, stock) is not none }

  if not has_form(stock.shape, section.form) { return :wrong_form }
  if height(stock.shape) > section.depth { return :too_deep }
  if section.required > capacity(stock.shape, section.max_speed) { return :too_fast }
  if not has_tables(section, stock) { return :no_table }
  none
}
