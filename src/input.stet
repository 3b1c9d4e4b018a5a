// What the readers of the two files share.
import json { Json }
import scan
import ./curve { Curve, Row }
import ./units { million }

// A mistake in a file.
pub data Invalid { message: Text }

pub type Amount = F64 where 0.0 <= it <= 1_000_000.0, "must be from 0 to 1,000,000"
pub type PositiveAmount = F64 where 0.001 <= it <= 1_000_000.0, "must be from 0.001 to 1,000,000"
pub type Name = Text where is_name(it), "can't be blank, or have a control character"

fn is_name(text: Str) -> Bool {
  not text.is_blank() and not text.char_list().any(c => c.is_unsafe_to_print())
}

// Each row is an airflow and a pressure.
pub type Table = List<(Amount, Amount)>

pub fn decode<T: Json + Owned>(text: Str) -> T {
  json.decode_strict<T>(text) catch e {
    line = if e.offset is some(at) { "line {scan.position(text, at).line}: " } else { "" }
    path = if e.path.is_empty() { "" } else { "{e.path}: " }
    reason = "{e.reason}"  // The one for an unknown name begins with its line already.
    fail Invalid { message: "{line}{path}{reason.trim_prefix(line)}" }
  }
}

pub fn millionths(amount: Amount) -> Int {
  (amount * F64(million)).round().to_int(0, 1_000_000 * million) else panic("an Amount is in range")
}

// `label` names the table in a message.
pub fn to_curve(table: Table, label: Str) -> Curve {
  rows =
    table.map(((flow, pressure)) => Row { flow: millionths(flow), pressure: millionths(pressure) })
  if rows.size < 2 { fail Invalid { message: "{label} needs at least two rows" } }
  for i in 1..rows.size {
    if rows[i].flow <= rows[i - 1].flow {
      fail Invalid { message: "{label}, row {i + 1}: the airflow must be above the row before's" }
    }
  }

  Curve { rows }
}
