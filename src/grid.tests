type Side = Int where 1 <= it <= 40
type Count = Int where 1 <= it <= 300

test "a few tiles fill the screen, and many take several pages" {
  four = Grid.fit(4, 8, 60, 20)
  expect four.per_page() == 4 and four.rect(3) == Rect { x: 30, y: 10, width: 30, height: 10 }

  many = Grid.fit(2500, 15, 60, 20)
  expect (many.columns, many.rows) == (4, 10) and many.rect(40) == many.rect(0)
}

test "no two tiles on a page overlap" (tiles: Count, min_width: Side, width: Side, height: Side) {
  grid = Grid.fit(tiles, min_width, width, height)
  var used = Set<(Int, Int)>()
  for tile in 0..min(tiles, grid.per_page()) {
    rect = grid.rect(tile)
    expect rect.width >= min(min_width, width)
    for x in rect.x..rect.x + rect.width {
      for y in rect.y..rect.y + rect.height {
        expect not used.has((x, y))
        used.add((x, y))
      }
    }
  }
}
