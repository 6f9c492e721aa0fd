import ./samples { Grouping, Server, fleet_of }
import ./snapshot as reader
import ./wall { Level }

type Side = Int where 1 <= it <= 40

fn drawn(snapshot: Fleet, wall: Wall, level: Level, selected: Size, size: (Int, Int)) -> Text {
  var frame = Frame.new(size)
  shown = Page.around(snapshot, wall, level, selected, size.0, size.1)
  draw(edit frame, snapshot, wall, shown, selected, :marks)
  frame.text()
}

fn server(health: Health, building: samples.Few) -> Server {
  Server { health, building, row: 0, rack: 0, feed: 0, version: 0 }
}

test "a tile is its name above its machines" {
  snapshot = fleet_of([server(:healthy, 0), server(:sick, 0), server(:silent, 0), server(:sick, 1)])
  wall = Wall.arrange(snapshot, fleet.building)
  expect drawn(snapshot, wall, :section, 0, (16, 2)).lines() == ["b0      b1", "◆·##??  #######"]
}

test "on a screen of any size, the selected machine is marked and no sick one is hidden" (
  first: Server,
  others: List<Server>,
  grouping: Grouping,
  level: Level,
  choice: u16,
  width: Side,
  height: Side,
) {
  snapshot = fleet_of([first] + others)
  wall = Wall.arrange(snapshot, grouping)
  selected = Int(choice) % snapshot.machines.size
  expect drawn(snapshot, wall, level, selected, (width, height)).count("◆") == 1

  shown = Page.around(snapshot, wall, level, selected, width, height)
  var picture = Picture.new(width, height), frame = Frame.new((width, height))
  for dot in dots_on(wall, shown) { picture.fill(dot.rect, Shade.of(dot.tally)) }
  picture.draw(edit frame, :marks)
  lines = frame.text().lines()
  for position, id in wall.order {
    if snapshot.machines[id].health == :sick and dot_at(shown, position) is some(dot) {
      expect lines[dot.y / 2].char_list()[dot.x] is ':' | '+' | 'x' | 'X' | '#'
    }
  }
}

test "a name with control or wide characters stays inside its tile" {
  name = each("a\tb\tc", "a\nb", "\x1b[2Jx", "東京".repeat(20), "e\u{301}\u{200b}")
  snapshot = reader.parse("machine,health,building,row,rack\nm,sick,\"{name}\",r,k\nn,ok,😀z,r,k")
  wall = Wall.arrange(snapshot, fleet.building)
  for width in 1..50 {
    expect not drawn(snapshot, wall, :section, 0, (width, 4)).contains("\x1b")
  }

  heading = drawn(snapshot, wall, :section, 1, (42, 2)).lines()[0]
  expect tui.display_width(heading.cut_text("😀z").0) == 21
}

test "tabs in a name don't carry it past its tile" {
  snapshot = reader.parse("machine,health,building,row,rack\nm,sick,a\t\t\tb,r,k")
  wall = Wall.arrange(snapshot, fleet.building)
  for width in 2..30 {
    expect tui.display_width(drawn(snapshot, wall, :section, 0, (width, 4)).lines()[0].trim_end())
      < width
  }
}
