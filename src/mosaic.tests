type Side = Int where 1 <= it <= 30
type Count = Int where 1 <= it <= 2000

test "a rack's machines get a large dot each, and a building's share them" {
  area = Rect { x: 5, y: 2, width: 30, height: 12 }
  expect Mosaic.fit(40, area).rect(11) == Rect { x: 8, y: 5, width: 2, height: 2 }
  expect Mosaic.fit(25_000, area).span(1) == Span { start: 69, end: 138 }
  expect Mosaic.fit(1, area).rect(0) == area
}

test "the dots take each machine in turn, and don't overlap" (
  machines: Count,
  width: Side,
  height: Side,
) {
  mosaic = Mosaic.fit(machines, Rect { x: 3, y: 4, width, height })
  expect mosaic.dots == min(machines, width * height)

  var next = 0, used = Set<(Int, Int)>()
  for dot in 0..mosaic.dots {
    span = mosaic.span(dot)
    expect span.start == next and span.size() > 0
    expect mosaic.dot_of(span.start) == dot and mosaic.dot_of(span.end - 1) == dot
    next = span.end

    rect = mosaic.rect(dot)
    for x in rect.x..rect.x + rect.width {
      for y in rect.y..rect.y + rect.height {
        expect not used.has((x, y))
        used.add((x, y))
      }
    }
  }

  expect next == machines
}
