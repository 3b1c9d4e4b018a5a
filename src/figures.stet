// How quantities are written in reports.
import ./units { million }

fn fixed(millionths: i128, places: Int) -> Text {
  (F64(millionths) / F64(million)).to_fixed(places)
}

pub fn flow(amount: i128) -> Text { "{fixed(amount, 1)} L/s" }
pub fn pressure(amount: i128) -> Text { "{fixed(amount, 2)} Pa" }
pub fn speed(amount: i128) -> Text { "{fixed(amount, 2)} m/s" }
