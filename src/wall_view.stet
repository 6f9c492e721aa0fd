// Draws a page of the wall. Each tile is a name above a mosaic of its machines.
import extra/tui { Frame, Style }
import ./fleet { Fleet }
import ./health { Health }
import ./mosaic { Mosaic, Rect }
import ./page { Page, Tile }
import ./partition { Span }
import ./picture { Picture }
import ./shade { Ink, Shade }
import ./wall { Wall }

// A tile that's at least this tall has room for its counts, and for a gap below it.
const roomy_height = 6

pub fn draw(edit frame: Frame, snapshot: Fleet, wall: Wall, page: Page, selected: Size, ink: Ink) {
  var picture = Picture.new(frame.columns, frame.rows)
  for tile in page.tiles { paint(edit picture, wall, tile.span, mosaic_of(tile)) }
  picture.draw(edit frame, ink)

  for tile in page.tiles {
    draw_heading(edit frame, snapshot, wall, page, tile, is_selected: tile.span.has(selected))
  }

  marked = dot_at(page, selected) else panic("the page is the one around the selected machine")
  picture.draw_marker(edit frame, marked, ink)
}

fn heading_rows(tile: Tile) -> Size {
  if tile.rect.height >= roomy_height { 2 } else { min(tile.rect.height - 1, 1) }
}

// Leaves a column between this tile and the next.
fn inner_width(tile: Tile) -> Size { max(tile.rect.width - 1, 1) }

fn mosaic_of(tile: Tile) -> Mosaic {
  gap = if tile.rect.height >= roomy_height { 1 } else { 0 }
  area = Rect {
    x: tile.rect.x,
    y: 2 * (tile.rect.y + heading_rows(tile)),
    width: inner_width(tile),
    height: 2 * (tile.rect.height - heading_rows(tile) - gap),
  }

  Mosaic.fit(tile.span.size(), area)
}

// Returns the pixels of the dot that has the machine at `position`, if that's on this page.
fn dot_at(page: Page, position: Size) -> Rect? {
  tile = try page.tiles.first_where(each => each.span.has(position))
  dots = mosaic_of(tile)
  dots.rect(dots.dot_of(position - tile.span.start))
}

fn paint(edit picture: Picture, wall: Wall, machines: Span, dots: Mosaic) {
  for dot in 0..dots.dots {
    part = dots.span(dot)
    counted =
      wall.tally(Span { start: machines.start + part.start, end: machines.start + part.end })
    picture.fill(dots.rect(dot), Shade.of(counted))
  }
}

fn draw_heading(
  edit frame: Frame,
  snapshot: Fleet,
  wall: Wall,
  page: Page,
  tile: Tile,
  is_selected: Bool,
) {
  if heading_rows(tile) == 0 { return }
  width = inner_width(tile)
  name = tui.truncate(wall.name_at(snapshot, page.level, tile.span.start), width)
  padding = " ".repeat(width - tui.display_width(name))
  frame.put(tile.rect.x, tile.rect.y, name + padding, Style { reverse: is_selected })
  if heading_rows(tile) == 1 { return }

  // A count is left out if it doesn't fit, since part of a number would mislead.
  counted = wall.tally(tile.span)
  var used = 0
  for kind in Health.all {
    count = counted.count(kind)
    text = "{count.with_commas()} {kind.name}"
    if count == 0 { continue }
    if used + text.size > width { return }
    style = Style { ..shade.text_style(kind), dim: kind == :healthy }
    frame.put(tile.rect.x + used, tile.rect.y + 1, text, style)
    used += text.size + 2
  }
}
