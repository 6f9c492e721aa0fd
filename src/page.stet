// The part of the wall that's on the screen. There's no scroll position to keep up to date: the
// page is worked out from the selected machine each time, so it can't leave that machine behind.
import extra/tui
import ./fleet { Fleet }
import ./grid { Grid }
import ./mosaic { Positive, Rect }
import ./partition { Partition, Span }
import ./tile_names
import ./wall { Level, Wall }

// A group of machines, and the cells that show it.
pub data Tile { span: Span, rect: Rect }

pub data Page {
  level: Level,
  grid: Grid,
  // The groups on this page and the ones beside it, by their numbers at this level.
  siblings: Span,
  // The selected group's place among the siblings.
  current: Size,
  tiles: List<Tile>,
}

// Says that the page starts where the full pages before it end, and is full or has the last
// sibling.
pub spec fn Page.is_whole(self, groups: Partition) -> Bool {
  first = @siblings.start + @current / @grid.per_page() * @grid.per_page()
  @tiles.size == min(@grid.per_page(), @siblings.end - first) and every at, tile in @tiles {
    groups.cuts.get(first + at) == tile.span.start
      and groups.cuts.get(first + at + 1) == tile.span.end
  }
}

const narrowest_tile = 8
const widest_name = 20

// The tiles are as wide as the names of this many, so that the rest needn't be read for each frame.
const names_to_measure = 100

// Returns the page of this level's tiles that has the machine at `position`.
pub fn Page.around(
  snapshot: Fleet,
  wall: Wall,
  level: Level,
  position: Size,
  width: Positive,
  height: Positive,
) -> Page {
  // The machine's tile is on the page, and every tile is on the screen.
  claim result.tiles.any(tile => tile.span.has(position))
  claim every tile in result.tiles {
    tile.rect.x + tile.rect.width <= width and tile.rect.y + tile.rect.height <= height
  }

  // It has a tile for each of the siblings that belong on a page with its number, in order.
  claim result.siblings == wall.siblings_at(level, position)
  claim result.siblings.start + result.current == wall.groups(level).group_at(position)
  claim result.is_whole(wall.groups(level))

  groups = wall.groups(level)
  siblings = wall.siblings_at(level, position)
  grid = Grid.fit(siblings.size(), tile_width(snapshot, wall, level, siblings), width, height)
  current = groups.group_at(position) - siblings.start
  first = current - current % grid.per_page()
  tiles = List.filled_by(min(grid.per_page(), siblings.size() - first), at => {
    Tile { span: groups.span(siblings.start + first + at), rect: grid.rect(at) }
  })

  Page { level, grid, siblings, current, tiles }
}

// Selecting any other machine on a page gives the same tiles. Every machine is on the page around
// it, so the pages of one group's tiles together show each of its machines once.
pub proof fn pages_show_each_machine_once(
  snapshot: Fleet,
  wall: Wall,
  level: Level,
  position: Size,
  other: Size,
  width: Positive,
  height: Positive,
) {
  require position < wall.order.size, wall.parent_at(level, position).has(other)

  claim if Page.around(snapshot, wall, level, position, width, height) returns one {
    if Page.around(snapshot, wall, level, other, width, height) returns two {
      if one.tiles.any(tile => tile.span.has(other)) { one.tiles == two.tiles }
    }
  }

  prove if Page.around(snapshot, wall, level, position, width, height) returns one {
    if Page.around(snapshot, wall, level, other, width, height) returns two {
      one.siblings == two.siblings and one.grid == two.grid
    }
  }

  prove if Page.around(snapshot, wall, level, position, width, height) returns one {
    if Page.around(snapshot, wall, level, other, width, height) returns two {
      if one.tiles.any(tile => tile.span.has(other)) {
        one.current / one.grid.per_page() == two.current / one.grid.per_page()
      }
    }
  }
}

// Includes a column for the gap between tiles.
fn tile_width(snapshot: Fleet, wall: Wall, level: Level, siblings: Span) -> Positive {
  var widest = 0
  for group in siblings.start..min(siblings.end, siblings.start + names_to_measure) {
    name = tile_names.name_at(snapshot, wall, level, wall.groups(level).span(group).start)
    widest = max(widest, tui.display_width(name))
  }

  max(min(widest, widest_name) + 1, narrowest_tile)
}

// Counts from 1.
pub fn Page.number(self) -> Size { @current / @grid.per_page() + 1 }

pub fn Page.page_count(self) -> Size { @siblings.size().ceil_div(@grid.per_page()) }

pub type Move = left | right | up | down | previous_page | next_page | first | last

// Returns the number of the group that this move leads to, among the level's `group_count`. Left
// and right carry on into the neighboring parent, and the other moves stay among the siblings.
pub fn Page.group_after(self, move: Move, group_count: Size) -> Size {
  group = @siblings.start + @current
  last = @siblings.end - 1
  columns = @grid.columns
  is_on_last_row = @current / columns == (@siblings.size() - 1) / columns
  match move {
    :left => max(group - 1, 0)
    :right => min(group + 1, group_count - 1)
    :up => if @current < columns { group } else { group - columns }
    :down => if is_on_last_row { group } else { min(group + columns, last) }
    :previous_page => max(group - @grid.per_page(), @siblings.start)
    :next_page => min(group + @grid.per_page(), last)
    :first => @siblings.start
    :last => last
  }
}
