// Quantities are whole numbers of millionths, so that a rule is decided without rounding errors.
// The upper limits are far beyond any building, and only keep the arithmetic in range.

pub const million = 1_000_000

pub type Flow = Int where 0 <= it <= 1_000_000 * million      // millionths of a litre a second
pub type Pressure = Int where 0 <= it <= 1_000_000 * million  // millionths of a pascal
pub type Length = Int where 0 <= it <= 1_000_000 * million    // millionths of a metre
pub type Speed = Int where 0 <= it <= 1_000_000 * million     // millionths of a metre a second
pub type Millimetres = Int where 1 <= it <= 1_000_000
pub type FanSpeed = Int where 1 <= it <= 100  // percent of the fan's full speed

// Millionths of a pascal, like a Pressure, but wide enough for any sum of losses.
pub type Loss = i128

// An airflow that the network settles at is only known to within a unit, from one of these to the
// other. A near-vertical table can rise or fall a long way between them.
pub fn just_under(flow: Flow) -> Flow { Flow.of(flow - 1) else flow }
pub fn just_over(flow: Flow) -> Flow { Flow.of(flow + 1) else flow }
