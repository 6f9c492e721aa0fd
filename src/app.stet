// What the engineer is looking at, and what they can do to it.
import ./block { owner_of }
import ./fleet { AttributeId, Fleet, Machine, MachineId }
import ./flight { Flight }
import ./health { Tally }
import ./inquiry { Inquiry }
import ./mosaic { Positive }
import ./outline { Outline }
import ./page { Move, Page }
import ./partition { Span }
import ./wall { Level, Wall }

// The large parts are Frozen, because the whole App is copied for every key.
pub type App {
  pub readonly snapshot: Frozen<Fleet>,
  pub readonly feature_tallies: Frozen<List<Tally>>,
  pub readonly inquiry: Inquiry,
  // The outline that each step was taken from, with the latest last.
  pub readonly history: List<Frozen<Outline>> = [],
  pub readonly wall: Frozen<Wall>,
  pub readonly selected: MachineId = 0,
  pub readonly level: Level = :section,
  pub readonly grouping: AttributeId = fleet.building,
  pub flight: Flight? = none,
  pub dialog: Dialog? = none,
  // What the bottom line says until the next key, in place of the keys.
  pub message: Text? = none,
}
  // The wall has the whole fleet, and the selected machine is on it.
  claim @wall.order.size == @snapshot.machines.size and @wall.machines == @snapshot.machines
  claim @selected < @wall.order.size
  // The wall and the panel have the same blocks, and the panel is up to date.
  claim @wall.blocks == @inquiry.outline.blocks
  claim @inquiry.is_about(@snapshot.value)
  // The leftovers are divided by the attribute that the title names.
  claim @wall.is_grouped_by(@grouping)
  // Moving, zooming and regrouping change neither the ranking nor what there is to undo.
  claim every method except [
    look_inside,
    look_outward,
    turn_ranking,
    explain,
    release,
    undo,
    step_to,
    rearrange,
  ] { @inquiry == old @inquiry and @history == old @history }

pub type Dialog = help | grouping(highlighted: AttributeId)

pub fn App.new(take snapshot: Fleet) -> App {
  wall = Wall.arrange(snapshot, fleet.building)
  feature_tallies = Frozen.of(snapshot.tally_by_feature(snapshot.machines))
  inquiry = Inquiry.new(snapshot)
  var app = App { snapshot: Frozen.of(snapshot), feature_tallies, inquiry, wall: Frozen.of(wall) }
  app.select_in(app.wall.whole())
  app
}

pub fn App.machine(self) -> read Machine { @snapshot.machines[@selected] }

// Returns the selected machine's position on the wall.
pub fn App.position(self) -> Size {
  claim @wall.order.get(result) == @selected

  @wall.positions[@selected]
}

// Returns the positions of the selected tile's machines.
pub fn App.tile(self) -> Span { @wall.span_at(@level, @position()) }

// Returns the selected tile's sick machines, in the wall's order. Silent ones aren't among them.
pub fn App.sick_in_tile(self) -> List<MachineId> {
  claim every id in result { id < @wall.order.size }
  claim every id, machine in @snapshot.machines {
    result.has(id) == (machine.health == :sick and @tile().has(@wall.positions[id]))
  }

  claim result.all_distinct(id => id)
  claim every later in 0..result.size {
    every earlier in 0..later {
      @wall.positions[result[earlier]] < @wall.positions[result[later]]
    }
  }

  // There are as many as the line below the wall counts.
  claim result.size == @wall.tally(@tile()).sick

  tile = @tile()
  ids = @wall.order[tile.start..tile.end]
  sick = ids.filter(id => @snapshot.machines[id].health == :sick)
  prove sick.size == ids.count(id => wall.has_health(@wall.machines, id, :sick))
  sick
}

pub fn App.page(self, width: Positive, height: Positive) -> Page {
  // The selected machine is in a tile that's wholly on the screen.
  claim result.tiles.any(tile => {
    tile.span.has(@position())
      and tile.rect.x + tile.rect.width <= width
      and tile.rect.y + tile.rect.height <= height
  })

  // That's the tile that's counted and saved.
  claim every tile in result.tiles { tile.span.has(@position()) == (tile.span == @tile()) }

  Page.around(@snapshot.value, @wall.value, @level, @position(), width, height)
}

pub fn App.move(edit self, move: Move, shown: Page) {
  groups = @wall.groups(@level)
  target = groups.span(shown.group_after(move, groups.group_count()))
  if not target.has(@position()) { @select_in(target) }
}

pub type Direction = forward | backward

// Goes round the wall to the nearest other sick machine, if there is one.
pub fn App.select_next_sick(edit self, direction: Direction) {
  count = @wall.order.size
  step = if direction == :forward { 1 } else { -1 }
  for distance in 1..count {
    id = @wall.order[(@position() + step * distance).floor_mod(count)]
    if @snapshot.machines[id].health == :sick {
      @selected = id
      return
    }
  }
}

// Says that this level divides the group that the selected machine is in, one level further out.
pub spec fn App.is_divided_at(self, level: Level) -> Bool {
  parent = @wall.parent_at(level, @position())
  @wall.groups(level).cuts.any(cut => parent.start < cut < parent.end)
}

// Says that zooming from one of these levels to the other passes over none that has several tiles.
pub spec fn App.is_undivided_between(self, outer: Level, inner: Level) -> Bool {
  every level: Level {
    if Int(outer) < Int(level) < Int(inner) { not @is_divided_at(level) }
  }
}

// Zooming passes over any level that would show a single tile.
pub fn App.zoom_in(edit self) {
  claim @selected == old @selected and @wall == old @wall

  // It stops at the next level in that has several tiles, or else at the machine's details.
  claim @level == :details or (Int(@level) > Int(old @level) and @is_divided_at(@level))
  claim @is_undivided_between(old @level, @level)

  while @level.inner() is some(inner) {
    @level = inner
    if @has_several_tiles() { return }
  }
}

pub fn App.zoom_out(edit self) {
  claim @selected == old @selected and @wall == old @wall

  // It stops at the next level out that has several tiles, or else at the outermost.
  claim @level == :section or (Int(@level) < Int(old @level) and @is_divided_at(@level))
  claim @is_undivided_between(@level, old @level)

  while @level.outer() is some(outer) {
    @level = outer
    if @has_several_tiles() { return }
  }
}

pub fn App.group_by(edit self, attribute: AttributeId) {
  claim @selected == old @selected
  claim @inquiry == old @inquiry and @history == old @history and @grouping == attribute

  @rearrange(@inquiry, attribute)
}

// Ranks the own machines of the selected machine's block, or the leftovers if it's one of those.
pub fn App.look_inside(edit self) {
  claim @inquiry.outline.ranked == owner_of(@machine(), @wall.blocks)
  claim identical(self, App { ..old self, inquiry: @inquiry })

  @turn_ranking(@inquiry.outline.turned_to(@machine()))
}

pub fn App.look_outward(edit self) {
  claim @inquiry.outline == (old @inquiry).outline.turned_outward()
  claim identical(self, App { ..old self, inquiry: @inquiry })

  @turn_ranking(@inquiry.outline.turned_outward())
}

fn App.turn_ranking(edit self, take outline: Outline) {
  proved require outline.blocks == @inquiry.outline.blocks
  claim @inquiry.outline == old outline
  claim identical(self, App { ..old self, inquiry: @inquiry })

  if outline.ranked != @inquiry.outline.ranked { @inquiry = Inquiry.new(@snapshot.value, outline) }
}

// Accepts the suspect at this place in the ranking, if there is one.
pub fn App.explain(edit self, place: Size) {
  claim @selected == old @selected
  claim if (old @inquiry).suspects.get(place) is some(suspect) {
    @inquiry.outline == (old @inquiry).outline.after_choice(suspect.condition)
      and @is_one_step_after(old self)
  } else {
    @inquiry == old @inquiry and @history == old @history
  }

  chosen = @inquiry.suspects.get(place) else return
  @step_to(@inquiry.outline.after_choice(chosen.condition))
}

// Lets the ranked block's own machines go, if it has an inner block.
pub fn App.release(edit self) {
  claim @selected == old @selected
  claim if (old @inquiry).outline.after_release() is some(released) {
    @inquiry.outline == released and @is_one_step_after(old self)
  } else {
    identical(self, old self)
  }

  if @inquiry.outline.after_release() is some(released) { @step_to(released) }
}

pub fn App.undo(edit self) {
  claim @selected == old @selected
  claim if (old @history).is_empty() {
    @inquiry == old @inquiry and @history.is_empty()
  } else {
    (old self).is_one_step_after(self)
  }

  before = @history.pop() else return
  @rearrange(Inquiry.new(@snapshot.value, before.value), @grouping)
}

// Says that the history is that of `before`, and then its outline.
pub spec fn App.is_one_step_after(self, before: App) -> Bool {
  @history.size == before.history.size + 1
    and @history[..before.history.size] == before.history
    and @history[before.history.size].value == before.inquiry.outline
}

// Takes a step that can be undone. The wall goes back to buildings, because with a tile for each
// rack the blocks could be many pages away.
fn App.step_to(edit self, take outline: Outline) {
  claim @selected == old @selected and @inquiry.outline == old outline
  claim @is_one_step_after(old self)

  @history.push(Frozen.of(@inquiry.outline))
  @rearrange(Inquiry.new(@snapshot.value, outline), fleet.building)
}

// Changes the inquiry and the wall together, so that they always agree.
fn App.rearrange(edit self, take inquiry: Inquiry, grouping: AttributeId) {
  proved require inquiry.is_about(@snapshot.value)
  claim @selected == old @selected and @history == old @history
  claim @inquiry == old inquiry and @grouping == grouping

  @flight = Flight.new(@wall, @level)
  @grouping = grouping
  @wall = Frozen.of(Wall.arrange(@snapshot.value, grouping, inquiry.outline.blocks))
  @inquiry = inquiry
  @level = :section
}

fn App.has_several_tiles(self) -> Bool {
  claim result == @is_divided_at(@level)

  @wall.siblings_at(@level, @position()).size() > 1
}

// Prefers a sick machine, so that zooming in leads to one.
fn App.select_in(edit self, span: Span) {
  ids = @wall.order[span.start..span.end]
  @selected = ids[ids.find_where(id => @snapshot.machines[id].health == :sick) else 0]
}
