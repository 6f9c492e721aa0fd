import ./looks
import ./samples { Grouping, Server, fleet_of }
import ./screens
import ./snapshot as reader
import ./wall { Level }

type Side = Int where 1 <= it <= 40

fn drawn(snapshot: Fleet, wall: Wall, level: Level, selected: Size, size: (Int, Int)) -> Text {
  var frame = Frame.new(size)
  shown = Page.around(snapshot, wall, level, selected, size.0, size.1)
  draw(edit frame, snapshot, wall, shown, selected, :marks)
  frame.text()
}

fn server(health: Health, building: samples.Few) -> Server {
  Server { health, building, row: 0, rack: 0, feed: 0, version: 0 }
}

test "a tile is its name above its machines" {
  snapshot = fleet_of([server(:healthy, 0), server(:sick, 0), server(:silent, 0), server(:sick, 1)])
  wall = Wall.arrange(snapshot, fleet.building)
  expect drawn(snapshot, wall, :section, 0, (16, 2)).lines() == ["b0      b1", "◇·##??  #######"]
}

test "with no colors, selecting a rack's only sick or silent machine doesn't hide it" {
  others = List.filled(6, server(:healthy, 0))
  racks = Health.all.map(kind => {
    snapshot = fleet_of([server(kind, 0)] + others)
    drawn(snapshot, Wall.arrange(snapshot, fleet.building), :section, 0, (8, 2))
  })

  expect Set.of(racks).size == 3
}

test "on a screen of any size, the selected machine is marked and no sick one is hidden" (
  first: Server,
  others: List<Server>,
  grouping: Grouping,
  level: Level,
  choice: u16,
  width: Side,
  height: Side,
) {
  snapshot = fleet_of([first] + others)
  wall = Wall.arrange(snapshot, grouping)
  selected = Int(choice) % snapshot.machines.size
  expect screens.count_diamonds(drawn(snapshot, wall, level, selected, (width, height))) == 1

  shown = Page.around(snapshot, wall, level, selected, width, height)
  var picture = Picture.new(width, height), frame = Frame.new((width, height))
  for dot in dots_on(wall, shown) { picture.fill(dot.rect, Shade.of(dot.tally)) }
  picture.draw(edit frame, :marks)
  lines = frame.text().lines()
  for position, id in wall.order {
    if snapshot.machines[id].health == :sick and dot_at(shown, position) is some(dot) {
      expect lines[dot.y / 2].char_list()[dot.x] is ':' | '+' | 'x' | 'X' | '#'
    }
  }
}

// Returns the most alarming health among the machines at each pixel, or with marks at each cell.
fn worst_health(snapshot: Fleet, wall: Wall, shown: Page, ink: Ink) -> Map<(Int, Int), Health> {
  var worst = Map<(Int, Int), Health>()
  for kind in [Health.healthy, :silent, :sick] {
    for position, id in wall.order {
      if snapshot.machines[id].health != kind { continue }
      dot = dot_at(shown, position) else continue
      for x in dot.x..dot.x + dot.width {
        for y in dot.y..dot.y + dot.height {
          worst[(x, if ink == :marks { y / 2 } else { y })] = kind
        }
      }
    }
  }

  worst
}

// Returns the health that the two halves of a cell look as if they have.
fn seen_in(cell: tui.Run, ink: Ink) -> [Health?; 2] {
  if ink == :marks { return [looks.of_mark(cell.text), looks.of_mark(cell.text)] }
  [looks.of_upper_half(cell.text, cell.style), looks.of_lower_half(cell.text, cell.style)]
}

fn expect_true_picture(
  snapshot: Fleet,
  wall: Wall,
  level: Level,
  selected: Size,
  size: (Int, Int),
  ink: Ink,
) {
  var frame = Frame.new(size)
  shown = Page.around(snapshot, wall, level, selected, size.0, size.1)
  draw(edit frame, snapshot, wall, shown, selected, ink)
  worst = worst_health(snapshot, wall, shown, ink)
  for row, cells in screens.cells(frame) {
    for x, cell in cells {
      is_marker = looks.is_diamond(cell.text)
      if ink == :marks {
        expected = worst.get((x, row))
        expect looks.of_mark(cell.text) == expected
        if is_marker {
          expect cell.style.reverse and (cell.style.color == :red) == (expected == :sick)
        }
      } else {
        halves = [worst.get((x, 2 * row)), worst.get((x, 2 * row + 1))]
        seen = seen_in(cell, ink)
        if is_marker {
          expect seen[0] == [Health.sick, :silent, :healthy].first_where(kind => halves.has(kind))
        } else {
          expect seen == halves
        }
      }
    }
  }
}

type Neighbors = Int where 0 <= it <= 60

// Gives each of the others some healthy neighbors, so that dots are shared.
fn crowded_fleet(first: Server, others: [(Server, Neighbors)]) -> Fleet {
  crowd = others.first_items(8).flat_map(((one, neighbors)) => {
    [one] + List.filled(neighbors, Server { ..one, health: :healthy })
  })

  fleet_of([first] + crowd)
}

test "every pixel looks like the worst of its machines, in color and in marks" (
  first: Server,
  others: List<(Server, Neighbors)>,
  grouping: Grouping,
  level: Level,
  choice: u16,
  width: Side,
  height: Side,
) {
  set_time_limit(120s)
  snapshot = crowded_fleet(first, others)
  wall = Wall.arrange(snapshot, grouping)
  selected = Int(choice) % snapshot.machines.size
  for ink in Ink.all {
    expect_true_picture(snapshot, wall, level, selected, (width, height), ink)
  }
}

test "one sick or silent machine among hundreds shows, in either half of any cell" {
  set_time_limit(120s)
  var servers = List.filled(400, server(:healthy, 0))
  servers[each(0..8) * 50 + 7] = server(each(Health.sick, :silent), 0)
  snapshot = fleet_of(servers)
  wall = Wall.arrange(snapshot, fleet.building)

  // The smaller screens have 200 and 50 machines to a dot, and the largest has one.
  for size in [(1, 1), (3, 3), (40, 40)] {
    for ink in Ink.all { expect_true_picture(snapshot, wall, :section, 0, size, ink) }
  }
}

test "a fleet that's all sick doesn't look healthy while its specks are flying" {
  snapshot = fleet_of([server(:sick, 0), server(:sick, 1), server(:sick, 2)])
  (before, after) = (Wall.arrange(snapshot, fleet.building), Wall.arrange(snapshot, 3))
  var frame = Frame.new((16, 8))
  shown = Page.around(snapshot, after, :section, 0, 16, 8)
  draw(edit frame, snapshot, after, shown, 0, :marks, Flight.new(Frozen.of(before), :section))
  expect not frame.text().contains("·")
}

// A red speck may be passing over any pixel, and a sick dot's place may still be empty.
fn expect_true_in_flight(frame: Frame, worst: Map<(Int, Int), Health>, ink: Ink) {
  for row, cells in screens.cells(frame) {
    for x, cell in cells {
      halves = [worst.get((x, 2 * row)), worst.get((x, 2 * row + 1))]
      is_one_shade = ink == :marks or looks.is_diamond(cell.text)
      for half, seen in seen_in(cell, ink) {
        if seen == :sick { continue }
        if is_one_shade {
          expect if seen is none {
            halves.all(each => each is none | some(:sick))
          } else {
            halves.has(seen)
          }
        } else {
          expect seen == if halves[half] == :sick { none } else { halves[half] }
        }
      }
    }
  }
}

test "in flight, only the healthy look healthy, and the selected machine never looks better" (
  first: Server,
  others: List<(Server, Neighbors)>,
  groupings: (Grouping, Grouping),
  level_before: Level,
  choice: u16,
  width: Side,
  height: Side,
) {
  set_time_limit(120s)
  snapshot = crowded_fleet(first, others)
  (before, wall) = (Wall.arrange(snapshot, groupings.0), Wall.arrange(snapshot, groupings.1))
  selected = Int(choice) % snapshot.machines.size
  shown = Page.around(snapshot, wall, :section, selected, width, height)
  worst = worst_health(snapshot, wall, shown, :colors)
  health = snapshot.machines[wall.order[selected]].health
  var flight: Flight? = Flight.new(Frozen.of(before), level_before)
  while flight is some(current) {
    for ink in Ink.all {
      var frame = Frame.new((width, height))
      draw(edit frame, snapshot, wall, shown, selected, ink, current)
      expect_true_in_flight(frame, worst, ink)

      [marker] = screens.cells(frame)
          .flat_map(row => row.filter(cell => looks.is_diamond(cell.text)))
        else panic("there's one diamond")
      expect seen_in(marker, ink)[0] is some(seen) and Int(seen) <= Int(health)
    }

    flight = current.next()?.next()?.next()
  }
}

test "a name with control or wide characters stays inside its tile" {
  name = each("a\tb\tc", "a\nb", "\x1b[2Jx", "東京".repeat(20), "e\u{301}\u{200b}")
  snapshot = reader.parse("machine,health,building,row,rack\nm,sick,\"{name}\",r,k\nn,ok,😀z,r,k")
  wall = Wall.arrange(snapshot, fleet.building)
  for width in 1..50 {
    expect not drawn(snapshot, wall, :section, 0, (width, 4)).contains("\x1b")
  }

  heading = drawn(snapshot, wall, :section, 1, (42, 2)).lines()[0]
  expect tui.display_width(heading.cut_text("😀z").0) == 21
}

test "tabs in a name don't carry it past its tile" {
  snapshot = reader.parse("machine,health,building,row,rack\nm,sick,a\t\t\tb,r,k")
  wall = Wall.arrange(snapshot, fleet.building)
  for width in 2..30 {
    expect tui.display_width(drawn(snapshot, wall, :section, 0, (width, 4)).lines()[0].trim_end())
      < width
  }
}
