import ./samples { Grouping, Server, fleet_of }

type Side = Int where 1 <= it <= 30

test "the pages of a level show each machine once, and the selected one is on its page" (
  first: Server,
  others: List<Server>,
  grouping: Grouping,
  level: Level,
  width: Side,
  height: Side,
) {
  snapshot = fleet_of([first] + others)
  wall = Wall.arrange(snapshot, grouping)
  var pages = List<List<Tile>>()
  for position in 0..snapshot.machines.size {
    page = Page.around(snapshot, wall, level, position, width, height)
    expect page.tiles.count(tile => tile.span.has(position)) == 1
    expect 1 <= page.number() <= page.page_count()
    pages.push_unique(page.tiles)
  }

  for position in 0..snapshot.machines.size {
    expect pages.sum(tiles => tiles.count(tile => tile.span.has(position))) == 1
  }
}
