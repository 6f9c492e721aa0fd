import csv
import ./health { Health }
import ./looks
import ./samples { Grouping, Server, fleet_of }
import ./screens
import ./snapshot as reader
import ./tile_names
import ./wall { Level }

type Side = Int where 1 <= it <= 40

fn drawn(snapshot: Fleet, wall: Wall, level: Level, selected: Size, size: (Int, Int)) -> Text {
  var frame = Frame.new(size)
  shown = Page.around(snapshot, wall, level, selected, size.0, size.1)
  draw(edit frame, snapshot, wall, shown, selected, :marks)
  frame.text()
}

fn server(health: Health, building: samples.Few) -> Server {
  Server { health, building, row: 0, rack: 0, feed: 0, version: 0 }
}

test "a tile is its name above its machines" {
  snapshot = fleet_of([server(:healthy, 0), server(:sick, 0), server(:silent, 0), server(:sick, 1)])
  wall = Wall.arrange(snapshot, fleet.building)
  expect drawn(snapshot, wall, :section, 0, (16, 2)).lines() == ["b0      b1", "◇·##??  #######"]
}

test "with no colors, selecting a rack's only sick or silent machine doesn't hide it" {
  others = List.filled(6, server(:healthy, 0))
  racks = Health.all.map(kind => {
    snapshot = fleet_of([server(kind, 0)] + others)
    drawn(snapshot, Wall.arrange(snapshot, fleet.building), :section, 0, (8, 2))
  })

  expect Set.of(racks).size == 3
}

test "on a screen of any size, the selected machine is marked and no sick one is hidden" (
  first: Server,
  others: List<Server>,
  grouping: Grouping,
  level: Level,
  choice: u16,
  width: Side,
  height: Side,
) {
  snapshot = fleet_of([first] + others)
  wall = Wall.arrange(snapshot, grouping)
  selected = Int(choice) % snapshot.machines.size
  expect screens.count_diamonds(drawn(snapshot, wall, level, selected, (width, height))) == 1

  shown = Page.around(snapshot, wall, level, selected, width, height)
  var picture = Picture.new(width, height), frame = Frame.new((width, height))
  for dot in dots_on(wall, shown) { picture.fill(dot.rect, Shade.of(dot.tally)) }
  picture.draw(edit frame, :marks)
  lines = frame.text().lines()
  for position, id in wall.order {
    if snapshot.machines[id].health == :sick and dot_at(shown, position) is some(dot) {
      expect lines[dot.y / 2].char_list()[dot.x] is ':' | '+' | 'x' | 'X' | '#'
    }
  }
}

// Returns the most alarming health among the machines at each pixel, or with marks at each cell.
fn worst_health(snapshot: Fleet, wall: Wall, shown: Page, ink: Ink) -> Map<(Int, Int), Health> {
  var worst = Map<(Int, Int), Health>()
  for kind in [Health.healthy, :silent, :sick] {
    for position, id in wall.order {
      if snapshot.machines[id].health != kind { continue }
      dot = dot_at(shown, position) else continue
      for x in dot.x..dot.x + dot.width {
        for y in dot.y..dot.y + dot.height {
          worst[(x, if ink == :marks { y / 2 } else { y })] = kind
        }
      }
    }
  }

  worst
}

// Returns the health that the two halves of a cell look as if they have.
fn seen_in(cell: tui.Run, ink: Ink) -> [Health?; 2] {
  if ink == :marks { return [looks.of_mark(cell.text), looks.of_mark(cell.text)] }
  [looks.of_upper_half(cell.text, cell.style), looks.of_lower_half(cell.text, cell.style)]
}

fn expect_true_picture(
  snapshot: Fleet,
  wall: Wall,
  level: Level,
  selected: Size,
  size: (Int, Int),
  ink: Ink,
) {
  var frame = Frame.new(size)
  shown = Page.around(snapshot, wall, level, selected, size.0, size.1)
  draw(edit frame, snapshot, wall, shown, selected, ink)
  worst = worst_health(snapshot, wall, shown, ink)
  for row, cells in screens.cells(frame) {
    for x, cell in cells {
      is_marker = looks.is_diamond(cell.text)
      if ink == :marks {
        expected = worst.get((x, row))
        expect looks.of_mark(cell.text) == expected
        if is_marker {
          expect cell.style.reverse and (cell.style.color == :red) == (expected == :sick)
        }
      } else {
        halves = [worst.get((x, 2 * row)), worst.get((x, 2 * row + 1))]
        seen = seen_in(cell, ink)
        if is_marker {
          expect seen[0] == [Health.sick, :silent, :healthy].first_where(kind => halves.has(kind))
        } else {
          expect seen == halves
        }
      }
    }
  }
}

type Neighbors = Int where 0 <= it <= 60

// Gives each of the others some healthy neighbors, so that dots are shared.
fn crowded_fleet(first: Server, others: [(Server, Neighbors)]) -> Fleet {
  crowd = others.first_items(8).flat_map(((one, neighbors)) => {
    [one] + List.filled(neighbors, Server { ..one, health: :healthy })
  })

  fleet_of([first] + crowd)
}

test "every pixel looks like the worst of its machines, in color and in marks" (
  first: Server,
  others: List<(Server, Neighbors)>,
  grouping: Grouping,
  level: Level,
  choice: u16,
  width: Side,
  height: Side,
) {
  set_time_limit(120s)
  snapshot = crowded_fleet(first, others)
  wall = Wall.arrange(snapshot, grouping)
  selected = Int(choice) % snapshot.machines.size
  for ink in Ink.all {
    expect_true_picture(snapshot, wall, level, selected, (width, height), ink)
  }
}

test "one sick or silent machine among hundreds shows, in either half of any cell" {
  set_time_limit(120s)
  var servers = List.filled(400, server(:healthy, 0))
  servers[each(0..8) * 50 + 7] = server(each(Health.sick, :silent), 0)
  snapshot = fleet_of(servers)
  wall = Wall.arrange(snapshot, fleet.building)

  // The smaller screens have 200 and 50 machines to a dot, and the largest has one.
  for size in [(1, 1), (3, 3), (40, 40)] {
    for ink in Ink.all { expect_true_picture(snapshot, wall, :section, 0, size, ink) }
  }
}

test "a fleet that's all sick doesn't look healthy while its specks are flying" {
  snapshot = fleet_of([server(:sick, 0), server(:sick, 1), server(:sick, 2)])
  (before, after) = (Wall.arrange(snapshot, fleet.building), Wall.arrange(snapshot, 3))
  var frame = Frame.new((16, 8))
  shown = Page.around(snapshot, after, :section, 0, 16, 8)
  draw(edit frame, snapshot, after, shown, 0, :marks, Flight.new(Frozen.of(before), :section))
  expect not frame.text().contains("·")
}

// A red speck may be passing over any pixel, and a sick dot's place may still be empty.
fn expect_true_in_flight(frame: Frame, worst: Map<(Int, Int), Health>, ink: Ink) {
  for row, cells in screens.cells(frame) {
    for x, cell in cells {
      halves = [worst.get((x, 2 * row)), worst.get((x, 2 * row + 1))]
      is_one_shade = ink == :marks or looks.is_diamond(cell.text)
      for half, seen in seen_in(cell, ink) {
        if seen == :sick { continue }
        if is_one_shade {
          expect if seen is none {
            halves.all(each => each is none | some(:sick))
          } else {
            halves.has(seen)
          }
        } else {
          expect seen == if halves[half] == :sick { none } else { halves[half] }
        }
      }
    }
  }
}

test "in flight, only the healthy look healthy, and the selected machine never looks better" (
  first: Server,
  others: List<(Server, Neighbors)>,
  groupings: (Grouping, Grouping),
  level_before: Level,
  choice: u16,
  width: Side,
  height: Side,
) {
  set_time_limit(120s)
  snapshot = crowded_fleet(first, others)
  (before, wall) = (Wall.arrange(snapshot, groupings.0), Wall.arrange(snapshot, groupings.1))
  selected = Int(choice) % snapshot.machines.size
  shown = Page.around(snapshot, wall, :section, selected, width, height)
  worst = worst_health(snapshot, wall, shown, :colors)
  no_better: List<Health> = match snapshot.machines[wall.order[selected]].health {
    :sick => [:sick]
    :silent => [:sick, :silent]
    :healthy => [:sick, :silent, :healthy]
  }

  var flight: Flight? = Flight.new(Frozen.of(before), level_before)
  while flight is some(current) {
    for ink in Ink.all {
      var frame = Frame.new((width, height))
      draw(edit frame, snapshot, wall, shown, selected, ink, current)
      expect_true_in_flight(frame, worst, ink)

      [marker] = screens.cells(frame)
          .flat_map(row => row.filter(cell => looks.is_diamond(cell.text)))
        else panic("there's one diamond")
      expect seen_in(marker, ink)[0] is some(seen) and no_better.has(seen)
    }

    flight = current.next()?.next()?.next()
  }
}

test "a name with control or wide characters stays inside its tile" {
  name = each("a\tb\tc", "a\nb", "\x1b[2Jx", "東京".repeat(20), "e\u{301}\u{200b}")
  snapshot = reader.parse("machine,health,building,row,rack\nm,sick,\"{name}\",r,k\nn,ok,😀z,r,k")
  wall = Wall.arrange(snapshot, fleet.building)
  for width in 1..50 {
    expect not drawn(snapshot, wall, :section, 0, (width, 4)).contains("\x1b")
  }

  heading = drawn(snapshot, wall, :section, 1, (42, 2)).lines()[0]
  expect tui.display_width(heading.cut_text("😀z").0) == 21
}

test "tabs in a name don't carry it past its tile" {
  snapshot = reader.parse("machine,health,building,row,rack\nm,sick,a\t\t\tb,r,k")
  wall = Wall.arrange(snapshot, fleet.building)
  for width in 2..30 {
    expect tui.display_width(drawn(snapshot, wall, :section, 0, (width, 4)).lines()[0].trim_end())
      < width
  }
}

fn is_word_edge(name: Str, at: Size) -> Bool {
  at == 0 or at == name.size or not (is_in_word(name[at - 1]) and is_in_word(name[at]))
}

fn is_in_word(byte: u8) -> Bool { byte.is_letter() or byte.is_digit() }

// Tries each length, to find the longest run of whole words that all of these ASCII names start
// with.
fn plain_shared_start(names: [Text], most: Size) -> Size {
  for size in reverse 1..most + 1 {
    start = names[0][..size]
    if start.bytes.any(is_in_word)
        and names.all(name => name.starts_with(start) and is_word_edge(name, size)) {
      return size
    }
  }

  0
}

fn backwards(name: Str) -> Text { name.char_list().reversed().map(char => "{char}").join("") }

// Returns what's left of a name without the start and the end that its page shares.
fn plain_own_part(name: Str, names: [Text]) -> Text {
  shortest = names.map(each => each.size).min() else panic("a page has a tile")
  start = plain_shared_start(names, shortest)
  end = plain_shared_start(names.map(each => backwards(each)), shortest - start)
  if start + end == name.size { return name }
  "…".repeat(min(start, 1)) + name[start..name.size - end] + "…".repeat(min(end, 1))
}

fn expect_true_heading(shown: Str, name: Str, names: [Text], width: Size) {
  whole = if name.size <= width { name } else { plain_own_part(name, names) }
  if whole.char_count() <= width {
    expect shown == whole
    return
  }

  // It fills the tile, with as much of one end as of the other, give or take a column.
  chars = whole.char_list()
  expect shown.char_list() == chars[..width / 2] + ['…'] + chars[chars.size - (width - 1) / 2..]
}

// Some of these begin or end alike, so that names often differ in the middle of a word.
table Piece | text: Str {
  one       | "1"
  twelve    | "12"
  web       | "web"
  frontend  | "frontend"
  dash      | "-"
  dot       | "."
  domain    | ".example.net"
}

fn spell(pieces: [Piece]) -> Text { pieces.first_items(6).map(piece => piece.text).join("") }

type Wide = Int where 1 <= it <= 100

test "every heading is its name, less what the page shares and then its middle, as it needs" (
  start: List<Piece>,
  middles: (List<Piece>, List<List<Piece>>),
  end: List<Piece>,
  level: Level,
  size: (Wide, Side),
) {
  set_time_limit(120s)
  names = ([middles.0] + middles.1).map(middle => "m{spell(start)}{spell(middle)}{spell(end)}")
  rows = Set.of(names).keys().map(name => {
    place = [Level.section, :row, :rack].map(each => if each == level { name } else { "one" })
    "{name},ok,{place.join(",")}\n"
  })

  snapshot = reader.parse("machine,health,building,row,rack\n{rows.join("")}")
  wall = Wall.arrange(snapshot, fleet.building)
  for selected in [0, rows.size / 2, rows.size - 1] {
    lines = drawn(snapshot, wall, level, selected, size).lines().map(line => line.pad_end(size.0))
    tiles = Page.around(snapshot, wall, level, selected, size.0, size.1).tiles
    on_page = tiles.map(tile => tile_names.name_at(snapshot, wall, level, tile.span.start))
    for at, tile in tiles {
      if tile.rect.height == 1 { continue }
      cells = lines[tile.rect.y].char_list()[tile.rect.x..tile.rect.x + tile.rect.width]
      shown = cells.map(char => "{char}").join("").trim()
      expect_true_heading(shown, on_page[at], on_page, max(tile.rect.width - 1, 1))
    }
  }
}

type Serial = Int where 0 <= it <= 999_999

test "machines that differ only in a number never look alike, whatever is around it" (
  start: Text,
  end: Text,
  serials: List<Serial>,
) {
  var writer = csv.Writer.for_programs(',')
  writer.write_row(["machine", "health", "building", "row", "rack"])
  numbers = Set.of(serials.first_items(10) + [1000, 1001]).keys().sorted()
  for number in numbers {
    writer.write_row(["prod-search{start}-{number}.{end}example.net", "ok", "b", "r", "k"])
  }

  snapshot = reader.parse(writer.take_text())
  lines = drawn(snapshot, Wall.arrange(snapshot, fleet.building), :machine, 0, (21, 24)).lines()
  for at, number in numbers {
    expect lines[at * (24 / numbers.size)].trim() == "…{number}…"
  }
}

type Hundreds = Int where 1 <= it <= 15
type RealWidth = Int where 48 <= it <= 400
type RealHeight = Int where 20 <= it <= 120

// Each tile has one machine, which fills it below its heading.
fn expect_every_tile_painted(screen: Str, shown: Page) {
  rows = screen.lines().map(line => line.char_list())
  for tile in shown.tiles {
    mark = rows[tile.rect.y + heading_rows(tile)][tile.rect.x]
    expect looks.of_mark("{mark}") is not none
  }
}

// Goes through the pages as PgDn does, on a wall with this many tiles at one level.
fn expect_each_tile_once(count: Size, level: Level, size: (Int, Int)) {
  names = List.filled_by(count, at => "t{at}")
  rows = List.filled_by(count, at => {
    values = [Level.building, :row, :rack, :section].map(each => if each == level {
      names[at]
    } else {
      "one"
    })

    "{names[at]},{Health.all[at % 3].name},{values.join(",")}\n"
  })

  snapshot = reader.parse("machine,health,building,row,rack,feed\n{rows.join("")}")
  wall = Wall.arrange(snapshot, 3)
  var seen = List<Text>(), selected = 0
  loop {
    screen = drawn(snapshot, wall, level, selected, size)
    for word in screen.words() {
      if word.starts_with("t") { seen.push(word) }
    }

    shown = Page.around(snapshot, wall, level, selected, size.0, size.1)
    expect_every_tile_painted(screen, shown)
    if shown.number() == shown.page_count() { break }
    selected = shown.group_after(:next_page, count)
  }

  expect seen.sorted() == names.sorted()
}

test "on a real terminal, the pages of every level draw each tile once" (
  hundreds: Hundreds,
  size: (RealWidth, RealHeight),
) {
  set_time_limit(120s)
  for level in Level.all {
    if level != :details { expect_each_tile_once(100 * hundreds + 1, level, size) }
  }
}

test "the largest terminal draws each of thousands of tiles once" {
  set_time_limit(120s)
  expect_each_tile_once(7000, :machine, (400, 120))
}
