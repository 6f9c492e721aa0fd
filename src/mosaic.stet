// Shares a tile's machines out among its dots. A dot stands for one machine if there's room, and
// otherwise for a run of neighbors. Sizes here are in pixels, which are half a cell tall.
import ./partition { Span }

pub type Positive = Size where it >= 1

pub data Rect { x: Size, y: Size, width: Positive, height: Positive }

pub type Mosaic {
  pub readonly machines: Positive,
  pub readonly dots: Positive,
  area: Rect,
  // The distance from one dot to the next.
  pitch: Positive,
}
  // No dot is empty, and they all fit in the area.
  claim @dots <= @machines
  claim @dots <= (@area.width / @pitch) * (@area.height / @pitch)

// Dots that are at least this far apart have a gap between them.
const gapped_pitch = 3

// Makes the dots as large as they can be.
pub fn Mosaic.fit(machines: Positive, area: Rect) -> Mosaic {
  claim result.machines == machines and result.area == area

  var pitch: Positive = 1
  while (area.width / (pitch + 1)) * (area.height / (pitch + 1)) >= machines { pitch += 1 }
  room = (area.width / pitch) * (area.height / pitch)
  Mosaic { machines, dots: min(machines, room), area, pitch }
}

// Returns the dot's machines, counting from the tile's first.
pub fn Mosaic.span(self, dot: Size) -> Span {
  require dot < @dots

  Span { start: dot * @machines / @dots, end: (dot + 1) * @machines / @dots }
}

pub fn Mosaic.dot_of(self, machine: Size) -> Size {
  require machine < @machines

  // The machine is in this dot, and in no other.
  claim result < @dots
  claim every dot in 0..@dots { @span(dot).has(machine) == (dot == result) }

  ((machine + 1) * @dots - 1) / @machines
}

pub fn Mosaic.rect(self, dot: Size) -> Rect {
  require dot < @dots

  claim result.x >= @area.x and result.x + result.width <= @area.x + @area.width
  claim result.y >= @area.y and result.y + result.height <= @area.y + @area.height

  if @machines == 1 { return @area }
  columns = @area.width / @pitch
  side = if @pitch >= gapped_pitch { @pitch - 1 } else { @pitch }
  Rect {
    x: @area.x + dot % columns * @pitch,
    y: @area.y + dot / columns * @pitch,
    width: side,
    height: side,
  }
}
