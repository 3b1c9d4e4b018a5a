// How quantities are written in reports.
import ./units { Speed, million }

const max_places = 6

pub fn fixed(millionths: i128, places: Int) -> Text {
  (F64(millionths) / F64(million)).to_fixed(places)
}

pub fn flow(amount: i128) -> Text { "{fixed(amount, 1)} L/s" }
pub fn pressure(amount: i128) -> Text { "{fixed(amount, 2)} Pa" }
pub fn tolerance(amount: Int) -> Text { "{F64(amount) / 10_000.0}%" }

// The fewest decimals, from `usual` up to the most, at which the figure that's printed for `value`
// is enough.
fn fewest_places(value: F64, usual: Int, is_enough: fn(F64) -> Bool) -> Int {
  for places in usual..max_places {
    if is_enough(value.to_fixed(places).to_float() else panic("it's a number")) { return places }
  }

  max_places
}

// Writes `value` so that it can be seen to be over `limit`.
fn beyond(value: F64, limit: F64, usual_places: Int) -> Text {
  value.to_fixed(fewest_places(value, usual_places, printed => printed > limit))
}

pub fn excess_pressure(amount: i128) -> Text { "{beyond(F64(amount) / F64(million), 0.0, 2)} Pa" }

pub fn speed_over(amount: F64, limit: Speed) -> Text {
  "{beyond(amount / F64(million), F64(limit) / F64(million), 2)} m/s"
}

pub fn speed_in_full(amount: Speed) -> Text {
  speed = F64(amount) / F64(million)
  "{speed.to_fixed(fewest_places(speed, 2, printed => printed == speed))} m/s"
}

fn percent_off(actual: F64, wanted: Int) -> F64 { (actual / F64(wanted) - 1.0) * 100.0 }

fn signed(percent: F64, digits: Str) -> Text {
  if digits == "0.0" { "0.0%" } else if percent < 0.0 { "-{digits}%" } else { "+{digits}%" }
}

// How far `actual` is from `wanted`, as in +2.5%.
pub fn deviation(actual: F64, wanted: Int) -> Text {
  percent = percent_off(actual, wanted)
  signed(percent, percent.abs().to_fixed(1))
}

// The same, for a room that's out of tolerance.
pub fn deviation_over(actual: F64, wanted: Int, allowed: Int) -> Text {
  percent = percent_off(actual, wanted)
  signed(percent, beyond(percent.abs(), F64(allowed) / 10_000.0, 1))
}
