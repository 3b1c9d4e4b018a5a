// The stock sizes and their loss tables, and the reader of the file that lists them.
import json { Json }
import ./curve { LossCurve }
import ./input { Invalid, Name, Table }
import ./units { Millimetres }

pub type Shape = round(diameter: Millimetres) | rectangular(width: Millimetres, height: Millimetres)

pub data Setting { name: Name, loss: LossCurve }

pub data Stock {
  shape: Shape,
  friction: LossCurve,  // the loss in one metre of straight duct
  bends: Map<Text, LossCurve>,
  settings: List<Setting>,  // empty if no damper comes in this size
}

pub fn Stock.has_setting(self, name: Str) -> Bool { @settings.any(each => each.name == name) }

// `setting` is none for a section that has no damper.
pub fn Stock.setting_label(self, setting: Size?) -> Text {
  if setting is some(index) { @settings[index].name } else { "-" }
}

pub fn Shape.label(self) -> Text {
  match self {
    :round(diameter) => "{diameter} round"
    :rectangular(width, height) => "{width}x{height}"
  }
}

// Reads a size that's written just as `label` writes it.
pub fn Shape.from_label(label: Str) -> Shape? {
  shape: Shape = if label.strip_suffix(" round") is some(diameter) {
    :round(try to_millimetres(diameter))
  } else {
    (width, height) = label.cut('x')
    :rectangular(try to_millimetres(width), try to_millimetres(try height))
  }

  if shape.label() == label { shape } else { none }
}

fn to_millimetres(digits: Str) -> Millimetres? { Millimetres.of(try digits.to_int()) }

data CatalogFile is Json { sizes: List<SizeEntry> }

data SizeEntry is Json {
  diameter: Millimetres?,
  width: Millimetres?,
  height: Millimetres?,
  friction: Table,
  bends: Map<Text, Table> = Map(),
  damper: Map<Name, Table> = Map(),
}

fn to_loss_curve(table: Table, label: Str) -> LossCurve {
  curve = input.to_curve(table, label)
  for i in 1..curve.rows.size {
    if curve.rows[i].pressure < curve.rows[i - 1].pressure {
      fail Invalid { message: "{label}, row {i + 1}: a loss can't fall as the airflow rises" }
    }
  }

  curve
}

fn SizeEntry.shape(self) -> Shape? {
  match (@diameter, @width, @height) {
    (some(diameter), none, none) => :round(diameter)
    (none, some(width), some(height)) => :rectangular(width, height)
    else => none
  }
}

fn SizeEntry.to_stock(self, shape: Shape) -> Stock {
  label = "size {shape.label()}"
  friction = to_loss_curve(@friction, "{label}: friction")
  var bends = Map<Text, LossCurve>(), settings = List<Setting>()
  for name, table in @bends {
    bends[name] = to_loss_curve(table, "{label}: bend \"{name}\"")
  }

  for name, table in @damper {
    settings.push(Setting { name, loss: to_loss_curve(table, "{label}: damper \"{name}\"") })
  }

  Stock { shape, friction, bends, settings }
}

pub fn read(text: Str) -> List<Stock> {
  file = input.decode<CatalogFile>(text)
  if file.sizes.is_empty() { fail Invalid { message: "there are no sizes" } }

  var stock = List<Stock>(), seen = Set<Text>()
  for index, entry in file.sizes {
    shape = entry.shape()
      else fail Invalid { message: "sizes[{index}]: give a diameter, or else a width and a height" }
    if not seen.add(shape.label()) {
      fail Invalid { message: "size {shape.label()} is listed twice" }
    }

    stock.push(entry.to_stock(shape))
  }

  stock
}
