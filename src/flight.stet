// After the wall is rearranged, the red specks fly from where they were to where they now belong.
import ./mosaic { Rect }
import ./wall { Level, Wall }

pub const frame_time = 30ms
const frame_count = 20

pub type Flight {
  pub readonly wall_before: Frozen<Wall>,
  pub readonly level_before: Level,
  frame: Size = 0,
}

pub fn Flight.new(take wall_before: Frozen<Wall>, level_before: Level) -> Flight {
  Flight { wall_before, level_before }
}

// Returns none when the specks have landed.
pub fn Flight.next(self) -> Flight? {
  if @frame + 1 < frame_count { Flight { ..self, frame: @frame + 1 } } else { none }
}

// Returns where a speck is now. Its size changes on the way too, so it's always inside any area
// that holds both ends.
pub fn Flight.place(self, from: Rect, to: Rect) -> Rect {
  x = @between(from.x, to.x)
  y = @between(from.y, to.y)
  right = @between(from.x + from.width, to.x + to.width)
  bottom = @between(from.y + from.height, to.y + to.height)
  Rect { x, y, width: right - x, height: bottom - y }
}

// Starts and stops gently, by the curve 3t² - 2t³.
fn Flight.between(self, from: Size, to: Size) -> Size {
  whole = frame_count * frame_count * frame_count
  done = @frame * @frame * (3 * frame_count - 2 * @frame)
  (from * (whole - done) + to * done) / whole
}
