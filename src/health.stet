// How a machine is doing, and how many of a group are doing each way.

// A silent machine is one that didn't report.
pub type Health = healthy | sick | silent

pub data Tally { healthy: Size = 0, sick: Size = 0, silent: Size = 0 }

pub fn Tally.add(edit self, health: Health) {
  match health {
    :healthy => @healthy += 1
    :sick => @sick += 1
    :silent => @silent += 1
  }
}

pub fn Tally.reported(self) -> Size { @healthy + @sick }

pub fn Tally.total(self) -> Size { @healthy + @sick + @silent }
