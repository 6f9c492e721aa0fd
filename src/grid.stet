// Places equal tiles on the screen, on several pages if they need them. Sizes here are in cells.
import ./mosaic { Positive, Rect }

// A tile has room for its name, and at least one row of dots.
const min_tile_height = 2

pub type Grid {
  pub readonly width: Positive,
  pub readonly height: Positive,
  pub readonly columns: Positive,
  pub readonly rows: Positive,
}
  claim @columns <= @width and @rows <= @height

// Makes the tiles as large and as nearly square as they can be.
pub fn Grid.fit(
  tiles: Positive,
  min_tile_width: Positive,
  width: Positive,
  height: Positive,
) -> Grid {
  claim result.width == width and result.height == height

  most_columns = max(width / min_tile_width, 1)
  most_rows = max(height / min_tile_height, 1)
  var best: Grid? = none
  for columns in 1..=min(most_columns, tiles) {
    rows = tiles.ceil_div(columns)
    if rows > most_rows { continue }
    grid = Grid { width, height, columns, rows }
    if best is not some(so_far) or grid.shorter_side() > so_far.shorter_side() { best = grid }
  }

  best else Grid { width, height, columns: most_columns, rows: most_rows }
}

// A cell is twice as tall as it's wide, and a tile looks best when it's a little wider than tall.
fn Grid.shorter_side(self) -> Size { min(@width / @columns, 3 * (@height / @rows)) }

pub fn Grid.per_page(self) -> Positive { @columns * @rows }

// Returns where a tile is on its page.
pub fn Grid.rect(self, tile: Size) -> Rect {
  claim result.x + result.width <= @width and result.y + result.height <= @height

  width = @width / @columns
  height = @height / @rows
  Rect { x: tile % @columns * width, y: tile / @columns % @rows * height, width, height }
}
