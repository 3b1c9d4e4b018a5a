// How a section's loss changes with the airflow.
part of duct

// More air never loses less pressure.
pub proof fn loss_never_falls(
  section: Section,
  stock: Stock,
  setting: Size?,
  less: Flow,
  more: Flow,
) {
  require less <= more
  claim if loss(section, stock, setting, less) is some(low)
      and loss(section, stock, setting, more) is some(high) {
    low <= high
  }

  if loss(section, stock, setting, less) is not none
      and loss(section, stock, setting, more) is not none {
    curve.loss_never_falls(stock.friction, section.length, less, more)
    prove every bend in section.bends {
      (bend_loss(stock, bend, less) else 0) <= (bend_loss(stock, bend, more) else 0)
    } by {
      curve.loss_never_falls(stock.bends[bend], million, less, more)
    }

    sum_le(
      section.bends,
      bend => bend_loss(stock, bend, less) else 0,
      bend => bend_loss(stock, bend, more) else 0,
    )
    if setting is some(index) {
      curve.loss_never_falls(stock.settings[index].loss, million, less, more)
    }
  }
}

// Nor do the least and the most that it could lose within a unit.
pub proof fn near_loss_never_falls(
  section: Section,
  stock: Stock,
  setting: Size?,
  less: Flow,
  more: Flow,
) {
  require less <= more
  claim if loss_near(section, stock, setting, less) is some(low)
      and loss_near(section, stock, setting, more) is some(high) {
    low.0 <= high.0 and low.1 <= high.1
  }

  if less < more {
    loss_never_falls(section, stock, setting, less, more)
    loss_never_falls(section, stock, setting, just_under(less), less)
    loss_never_falls(section, stock, setting, less, just_under(more))
    loss_never_falls(section, stock, setting, just_over(less), more)
    loss_never_falls(section, stock, setting, more, just_over(more))
  }
}
