import ./fleet
import ./samples { Server, fleet_of }

type Small = Int where 0 <= it <= 50

fn rect(x: Small, y: Small, extra: Small) -> Rect {
  Rect { x, y, width: 1 + extra, height: 1 + extra }
}

test "a speck starts where it was, and stays between its two ends" (
  server: Server,
  a: (Small, Small, Small),
  b: (Small, Small, Small),
) {
  (from, to) = (rect(a.0, a.1, a.2), rect(b.0, b.1, b.2))
  first = Flight.new(Frozen.of(Wall.arrange(fleet_of([server]), fleet.building)), :section)
  expect first.place(from, to) == from

  var flight: Flight? = first
  while flight is some(current) {
    at = current.place(from, to)
    expect at.x >= min(from.x, to.x)
      and at.x + at.width <= max(from.x + from.width, to.x + to.width)
    expect at.y >= min(from.y, to.y)
      and at.y + at.height <= max(from.y + from.height, to.y + to.height)
    flight = current.next()
  }
}
