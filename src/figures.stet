// How quantities are written in reports.
import ./units { million }

pub fn fixed(millionths: i128, places: Int) -> Text {
  (F64(millionths) / F64(million)).to_fixed(places)
}

pub fn flow(amount: i128) -> Text { "{fixed(amount, 1)} L/s" }
pub fn pressure(amount: i128) -> Text { "{fixed(amount, 2)} Pa" }
pub fn speed(amount: i128) -> Text { "{fixed(amount, 2)} m/s" }
pub fn tolerance(amount: Int) -> Text { "{F64(amount) / 10_000.0}%" }

// How far `actual` is from `wanted`, as in +2.5%.
pub fn deviation(actual: F64, wanted: Int) -> Text {
  percent = (actual / F64(wanted) - 1.0) * 100.0
  digits = percent.abs().to_fixed(1)
  if digits == "0.0" { "0.0%" } else if percent < 0.0 { "-{digits}%" } else { "+{digits}%" }
}
