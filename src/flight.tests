import ./fleet
import ./samples { Server, fleet_of }
import ./viewer { small_demo }

type Small = Int where 0 <= it <= 50

fn rect(x: Small, y: Small, extra: Small) -> Rect {
  Rect { x, y, width: 1 + extra, height: 1 + extra }
}

test "a speck starts where it was, and stays between its two ends" (
  server: Server,
  a: (Small, Small, Small),
  b: (Small, Small, Small),
) {
  (from, to) = (rect(a.0, a.1, a.2), rect(b.0, b.1, b.2))
  first = Flight.new(Frozen.of(Wall.arrange(fleet_of([server]), fleet.building)), :section)
  expect first.place(from, to) == from

  var flight: Flight? = first
  while flight is some(current) {
    at = current.place(from, to)
    expect at.x >= min(from.x, to.x)
      and at.x + at.width <= max(from.x + from.width, to.x + to.width)
    expect at.y >= min(from.y, to.y)
      and at.y + at.height <= max(from.y + from.height, to.y + to.height)
    flight = current.next()
  }
}

test "the specks fly into their block in less than a second, or at once if a key is pressed" {
  var viewer = small_demo()
  shown = viewer.play("1")
  expect frame_time * shown.size < 1s and Set.of(shown).size > 10

  // The block is at the top left.
  red_in_block = shown.map(screen => screen.lines[4].char_list()[..20].count(c => c == '#'))
  expect red_in_block[0] <= 2 and red_in_block[shown.size - 1] >= 12

  expect viewer.play("1l").size == 1
}
