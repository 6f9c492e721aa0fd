// What the engineer is looking at, and what they can do to it.
import ./fleet { Fleet, Machine, MachineId }
import ./mosaic { Positive }
import ./page { Page }
import ./partition { Span }
import ./wall { Level, Wall }

// The fleet and the wall are Frozen because the whole App is copied for every key.
pub type App {
  pub readonly snapshot: Frozen<Fleet>,
  pub readonly wall: Frozen<Wall>,
  pub readonly selected: MachineId = 0,
  pub readonly level: Level = :section,
}

pub fn App.new(take snapshot: Fleet) -> App {
  wall = Wall.arrange(snapshot, fleet.building)
  var app = App { snapshot: Frozen.of(snapshot), wall: Frozen.of(wall) }
  app.select_in(app.wall.whole())
  app
}

pub fn App.machine(self) -> read Machine { @snapshot.machines[@selected] }

// Returns the selected machine's position on the wall.
pub fn App.position(self) -> Size { @wall.positions[@selected] }

pub fn App.page(self, width: Positive, height: Positive) -> Page {
  Page.around(@snapshot.value, @wall.value, @level, @position(), width, height)
}

// Prefers a sick machine, so that zooming in leads to one.
fn App.select_in(edit self, span: Span) {
  ids = @wall.order[span.start..span.end]
  @selected = ids[ids.find_where(id => @snapshot.machines[id].health == :sick) else 0]
}
