// How a machine is doing, and how many of a group are doing each way.

// A silent machine is one that didn't report.
pub type Health = sick | silent | healthy

pub data Tally { healthy: Size = 0, sick: Size = 0, silent: Size = 0 }

pub fn Tally.add(edit self, health: Health) {
  match health {
    :healthy => @healthy += 1
    :sick => @sick += 1
    :silent => @silent += 1
  }
}

pub fn Tally.count(self, health: Health) -> Size {
  match health {
    :healthy => @healthy
    :sick => @sick
    :silent => @silent
  }
}

pub fn Tally.reported(self) -> Size { @healthy + @sick }

pub fn Tally.total(self) -> Size { @healthy + @sick + @silent }

pub fn Tally.without(self, part: Tally) -> Tally {
  Tally { healthy: @healthy - part.healthy, sick: @sick - part.sick, silent: @silent - part.silent }
}

// Returns the share of the machines that reported that are sick, or none if none reported.
pub fn Tally.sick_share(self) -> F64? {
  if @reported() == 0 { none } else { F64(@sick) / F64(@reported()) }
}
