// How a machine is doing, and how many of a group are doing each way.

// A silent machine is one that didn't report.
pub type Health = sick | silent | healthy

// The screen has two orders, and neither follows from that of the cases above.

// This is for wherever all three counts are shown: the title, the path, the details and the panel.
pub const count_order: List<Health> = [:sick, :healthy, :silent]

// This is for the help's legend, and for a tile's heading, whose last counts may not fit.
pub const worst_first: List<Health> = [:sick, :silent, :healthy]

pub data Tally { healthy: Size = 0, sick: Size = 0, silent: Size = 0 }

pub fn Tally.add(edit self, health: Health) {
  match health {
    :healthy => @healthy += 1
    :sick => @sick += 1
    :silent => @silent += 1
  }
}

pub fn Tally.count(self, health: Health) -> Size {
  match health {
    :healthy => @healthy
    :sick => @sick
    :silent => @silent
  }
}

pub fn Tally.reported(self) -> Size { @healthy + @sick }

pub fn Tally.total(self) -> Size { @healthy + @sick + @silent }

pub fn Tally.plus(self, more: Tally) -> Tally {
  Tally { healthy: @healthy + more.healthy, sick: @sick + more.sick, silent: @silent + more.silent }
}

pub fn Tally.without(self, part: Tally) -> Tally {
  Tally { healthy: @healthy - part.healthy, sick: @sick - part.sick, silent: @silent - part.silent }
}

// Returns the share of the machines that reported that are sick, or none if none reported.
pub fn Tally.sick_share(self) -> F64? {
  if @reported() == 0 { none } else { F64(@sick) / F64(@reported()) }
}

// Returns the share of all the machines that are silent.
pub fn Tally.silent_share(self) -> F64 {
  require @total() > 0

  F64(@silent) / F64(@total())
}

// Rounding never makes it look as if none are sick, or all are.
pub fn Tally.sick_percent(self) -> Text {
  percent = 100.0 * (@sick_share() else return "-")
  if @sick == 0 { return "0%" }
  if @healthy == 0 { return "100%" }
  if percent < 0.1 { return "<0.1%" }
  if percent > 99.0 { return ">99%" }
  "{percent.to_fixed(if percent < 9.95 { 1 } else { 0 })}%"
}

test "the percentage is of the machines that reported" {
  expect Tally { sick: 1, healthy: 3, silent: 96 }.sick_percent() == "25%"
  expect Tally { sick: 1, healthy: 39 }.sick_percent() == "2.5%"
  expect Tally { sick: 1, healthy: 99_999 }.sick_percent() == "<0.1%"
  expect Tally { sick: 99_999, healthy: 1 }.sick_percent() == ">99%"
  expect Tally { sick: 2, silent: 1 }.sick_percent() == "100%"
  expect Tally { healthy: 2 }.sick_percent() == "0%" and Tally { silent: 2 }.sick_percent() == "-"
}
