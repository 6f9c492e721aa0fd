import ./keyboard { end, home, page_down }
import ./samples { Grouping, Server, fleet_of }
import ./screens { Screen }
import ./viewer { full_demo, small_demo }

type Side = Int where 1 <= it <= 30

test "the pages of a level show each machine once, and the selected one is on its page" (
  first: Server,
  others: List<Server>,
  grouping: Grouping,
  level: Level,
  width: Side,
  height: Side,
) {
  snapshot = fleet_of([first] + others)
  wall = Wall.arrange(snapshot, grouping)
  var pages = List<List<Tile>>()
  for position in 0..snapshot.machines.size {
    page = Page.around(snapshot, wall, level, position, width, height)
    expect page.tiles.count(tile => tile.span.has(position)) == 1
    expect 1 <= page.number() <= page.page_count()
    pages.push_unique(page.tiles)
  }

  for position in 0..snapshot.machines.size {
    expect pages.sum(tiles => tiles.count(tile => tile.span.has(position))) == 1
  }
}

test "tiles that don't fit are on further pages" {
  viewer = small_demo((80, 10))
  expect viewer.after("+++").contains("page 3 of 3")
  expect viewer.after("+++{home}").contains("page 1 of 3")
  expect viewer.after("+++{home}{page_down}").path().ends_with("m003019")
}

test "on 80 columns, the title has the whole page number" {
  set_time_limit(120s)
  expect full_demo((80, 24)).after("1gjj\r{end}").title().contains("page 126 of 126")
}

test "the demo's pages show every rack once, whichever tile of each is selected" {
  set_time_limit(120s)
  (size, per_page) = each(((120, 40), 108), ((200, 60), 336))
  var viewer = full_demo(size)
  _ = viewer.press("gjj\r{home}")

  var seen = List<Text>(), on_page = List<Text>(), tiles = List<Tile>()
  for rack in 0..2500 {
    shown = viewer.page(size)
    if rack % per_page == 0 { tiles = shown.tiles }
    expect shown.tiles == tiles

    // Drawing is slow, so the screen is only read with the first, a middle or the last tile
    // selected.
    if [0, per_page / 2, tiles.size - 1].has(rack % per_page) {
      screen = Screen.of(viewer.frame())
      if rack % per_page == 0 {
        on_page = screen.headings()
        seen += on_page
      }

      expect screen.headings() == on_page
      expect screen.title().contains("page {rack / per_page + 1} of {2500.ceil_div(per_page)},")
    }

    viewer.state.move(:right, shown)
  }

  whole = viewer.state.snapshot.value
  racks = whole.machines.map(machine => machine.features[fleet.rack])
  expect seen.sorted() == Set.of(racks).map(rack => whole.full_name(rack)).sorted()
}
