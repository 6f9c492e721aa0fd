// Draws a page of the wall. Each tile is a name above a mosaic of its machines.
import extra/tui { Frame, Style }
import ./fleet { Fleet }
import ./flight { Flight }
import ./heading
import ./health { Tally }
import ./mosaic { Mosaic, Rect }
import ./page { Page, Tile }
import ./partition { Span }
import ./picture { Picture }
import ./shade { Ink, Shade }
import ./tile_names
import ./wall { Wall, is_tally_of }

// A tile that's at least this tall has room for its counts, and for a gap below it.
const roomy_height = 6

// `selected` is a position on the wall, and `page` has to be the one around it. A frame that's
// smaller than the page cuts it off.
pub fn draw(
  edit frame: Frame,
  snapshot: Fleet,
  wall: Wall,
  page: Page,
  selected: Size,
  ink: Ink,
  flight: Flight? = none,
) {
  var picture = Picture.new(page.grid.width, page.grid.height)
  if flight is some(current) {
    paint_in_flight(edit picture, snapshot, wall, page, selected, current)
  } else {
    for dot in dots_on(wall, page) { picture.fill(dot.rect, Shade.of(dot.tally)) }
  }

  picture.draw(edit frame, ink)

  // A page's tiles are all the same size.
  names = page.tiles.map(tile => tile_names.name_at(snapshot, wall, page.level, tile.span.start))
  headings = heading.fit(names, inner_width(page.tiles[0]))
  for at, tile in page.tiles {
    draw_heading(edit frame, wall, tile, headings[at], is_selected: tile.span.has(selected))
  }

  marked = dot_at(page, selected) else panic("the page is the one around the selected machine")
  picture.draw_marker(edit frame, marked, ink)
}

fn heading_rows(tile: Tile) -> Size {
  if tile.rect.height >= roomy_height { 2 } else { min(tile.rect.height - 1, 1) }
}

// Leaves a column between this tile and the next.
fn inner_width(tile: Tile) -> Size { max(tile.rect.width - 1, 1) }

fn mosaic_of(tile: Tile) -> Mosaic {
  gap = if tile.rect.height >= roomy_height { 1 } else { 0 }
  area = Rect {
    x: tile.rect.x,
    y: 2 * (tile.rect.y + heading_rows(tile)),
    width: inner_width(tile),
    height: 2 * (tile.rect.height - heading_rows(tile) - gap),
  }

  Mosaic.fit(tile.span.size(), area)
}

// Returns the pixels of the dot that has the machine at `position`, if that's on this page.
fn dot_at(page: Page, position: Size) -> Rect? {
  tile = try page.tiles.first_where(each => each.span.has(position))
  dots = mosaic_of(tile)
  dots.rect(dots.dot_of(position - tile.span.start))
}

type Dot { span: Span, tally: Tally, rect: Rect }

spec fn is_counted(dot: Dot, wall: Wall) -> Bool {
  dot.span.end <= wall.order.size
    and is_tally_of(dot.tally, wall.machines, wall.order[dot.span.start..dot.span.end])
}

// However many machines share a dot, a sick one makes it red, and a silent one keeps it from gray.
pub proof fn no_machine_hides_in_a_dot(wall: Wall, span: Span, position: Size) {
  require span.has(position), span.end <= wall.order.size
  claim if wall.machines[wall.order[position]].health == :sick {
    Shade.of(wall.tally(span)).health == :sick
  }

  claim if wall.machines[wall.order[position]].health == :silent {
    Shade.of(wall.tally(span)).health != :healthy
  }
}

fn dots_on(wall: Wall, page: Page) -> List<Dot> {
  // Each machine on the page is in a dot, and each dot has the true counts of its machines.
  claim every tile in page.tiles {
    every position in tile.span.start..tile.span.end { result.any(dot => dot.span.has(position)) }
  }

  claim every dot in result { is_counted(dot, wall) }

  var found = List<Dot>()
  for tile in page.tiles {
    dots = mosaic_of(tile)
    for dot in 0..dots.dots {
      part = dots.span(dot)
      span = Span { start: tile.span.start + part.start, end: tile.span.start + part.end }
      found.push(Dot { span, tally: wall.tally(span), rect: dots.rect(dot) })
    }
  }

  found
}

// Each red dot comes from where its first sick machine was, and its place is empty until it lands.
// It's there from the start if that machine wasn't on the screen, or if it's under the diamond.
fn paint_in_flight(
  edit picture: Picture,
  snapshot: Fleet,
  wall: Wall,
  page: Page,
  selected: Size,
  flight: Flight,
) {
  dots = dots_on(wall, page)
  for dot in dots {
    if dot.tally.sick == 0 or dot.span.has(selected) { picture.fill(dot.rect, Shade.of(dot.tally)) }
  }

  before = flight.wall_before.value
  was_selected = before.positions[wall.order[selected]]
  page_before = Page.around(
    snapshot, before, flight.level_before, was_selected, page.grid.width, page.grid.height,
  )
  for dot in dots {
    if dot.span.has(selected) { continue }
    ids = wall.order[dot.span.start..dot.span.end]
    sick = ids.first_where(id => snapshot.machines[id].health == :sick) else continue
    from = dot_at(page_before, before.positions[sick]) else dot.rect
    picture.fill(flight.place(from, dot.rect), Shade.of(dot.tally))
  }
}

fn draw_heading(edit frame: Frame, wall: Wall, tile: Tile, name: Str, is_selected: Bool) {
  if heading_rows(tile) == 0 { return }
  width = inner_width(tile)
  padding = " ".repeat(width - tui.display_width(name))
  frame.put(tile.rect.x, tile.rect.y, name + padding, Style { reverse: is_selected })
  if heading_rows(tile) == 1 { return }

  // A count is left out if it doesn't fit, since part of a number would mislead.
  counted = wall.tally(tile.span)
  var used = 0
  for kind in health.worst_first {
    count = counted.count(kind)
    text = "{count.with_commas()} {kind.name}"
    if count == 0 { continue }
    if used + text.size > width { return }
    style = Style { ..shade.text_style(kind), dim: kind == :healthy }
    frame.put(tile.rect.x + used, tile.rect.y + 1, text, style)
    used += text.size + 2
  }
}
