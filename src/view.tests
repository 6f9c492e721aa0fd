import csv
import io
import system { FakeDisk }
import ./fleet { Fleet, Machine }
import ./keyboard { Step, down, end, escape, home, page_down, right, up }
import ./page { Tile }
import ./partition { Span }
import ./plain_outline { Node, Number, PlainOutline, label_of, meets }
import ./plain_wall { address }
import ./ranking
import ./samples { Cluster, Server, crowd_of, fleet_of, fleet_of_clusters, parsed, plain_tally }
import ./screens { Screen, cut_out }
import ./viewer { Viewer, full_demo, small_demo }

with Fs, Disk, FileInfo, FileControl = FakeDisk.new()

test "the wall opens on the buildings, with the three counts and a sick machine selected" {
  screen = small_demo().after("")
  expect screen.title().starts_with("12,000 machines  163 sick  11,508 healthy  329 silent")
  expect screen.contains("◆ m003040 sick in east/r01/k01")
  for name in ["east", "north", "south", "west"] { expect screen.contains(name) }
}

test "the arrows move between tiles, and stop at the edges" {
  viewer = small_demo()
  expect viewer.after(right).path() == "north" and viewer.after(down).path() == "south"
  expect viewer.after("ljjl").path() == "west" and viewer.after("l{up}").path() == "north"
  expect viewer.after("lj{down}h").path() == "south" and viewer.after("jlk{home}h").path() == "east"
}

test "going right from a row's last rack leads into the next row" {
  viewer = small_demo()
  expect viewer.after("++{end}").path() == "east › r01 › k25"
  expect viewer.after("++{end}l").path() == "east › r02 › k01"
}

test "tiles that don't fit are on further pages" {
  viewer = small_demo((80, 10))
  expect viewer.after("+++").contains("page 3 of 3")
  expect viewer.after("+++{home}").contains("page 1 of 3")
  expect viewer.after("+++{home}{page_down}").path().ends_with("m003019")
}

test "n visits each sick machine in turn, and N goes back" {
  viewer = small_demo()
  var state = copy viewer.state, visited = Set<Size>()
  first = state.selected
  for _ in 0..163 {
    expect state.machine().health == :sick
    visited.add(state.selected)
    state.select_next_sick(:forward)
  }

  expect visited.size == 163 and state.selected == first
  expect viewer.after("N").path() == "west" and viewer.after("Nn") == viewer.after("")
}

test "a dialog takes the keys until it's closed" {
  viewer = small_demo()
  expect viewer.after("?").contains("zoom in")
  expect viewer.after("?l+{escape}") == viewer.after("")
  expect viewer.after("gjj{escape}") == viewer.after("")
}

test "the suspects scroll on a short screen" {
  viewer = small_demo((80, 12))
  expect not viewer.after("1").contains("Leftovers")
  expect viewer.after("1]]]]]").contains("Leftovers")
}

test "the next ranking is shown from its top, though the last one was scrolled" {
  expect small_demo((80, 12)).after("1]]]]]1").contains(" 1 rack=east/r02/k04")
}

test "on 80 columns, a long path keeps its counts" {
  screen = small_demo((80, 24)).after("1{home}++++")
  expect screen.path_line().ends_with("  1 sick  0 healthy  0 silent")
}

test "a path that's too long loses its outer names first" {
  names: List<Text> = ["north", "r01", "k02", "web17"]
  expect [25, 24, 20, 14, 8].map(room => short_path(names, room)) == [
    "north › r01 › k02 › web17",
    "… › r01 › k02 › web17",
    "… › k02 › web17",
    "… › web17",
    "… › web…",
  ]
}

test "on 80 columns, the title has the whole page number" {
  set_time_limit(120s)
  expect full_demo((80, 24)).after("1gjj\r{end}").title().contains("page 126 of 126")
}

// Returns the screen at 120x30, zoomed to one rack's machines.
fn rack_of(names: [Text]) -> Screen {
  rows = names.map(name => "{name},healthy,b,r,k\n").join("")
  Viewer(parsed("machine,health,building,row,rack\n{rows}"), (120, 30)).after("+")
}

// Returns the words on the wall that have a digit. Those are the headings, if the tiles are too
// short for counts.
fn headings_in(screen: Screen) -> List<Text> {
  words = screen.wall().flat_map(line => line.words().map(word => copy word))
  words.filter(word => word.bytes.any(byte => byte.is_digit()))
}

test "the demo's pages show every rack once, whichever tile of each is selected" {
  set_time_limit(120s)
  (size, per_page) = each(((120, 40), 108), ((200, 60), 336))
  var viewer = full_demo(size)
  _ = viewer.press("gjj\r{home}")

  var seen = List<Text>(), on_page = List<Text>(), tiles = List<Tile>()
  for rack in 0..2500 {
    shown = viewer.page(size)
    if rack % per_page == 0 { tiles = shown.tiles }
    expect shown.tiles == tiles

    // Drawing is slow, so the screen is only read with the first, a middle or the last tile
    // selected.
    if [0, per_page / 2, tiles.size - 1].has(rack % per_page) {
      screen = Screen.of(viewer.frame())
      if rack % per_page == 0 {
        on_page = headings_in(screen)
        seen += on_page
      }

      expect headings_in(screen) == on_page
      expect screen.title().contains("page {rack / per_page + 1} of {2500.ceil_div(per_page)},")
    }

    viewer.state.move(:right, shown)
  }

  whole = viewer.state.snapshot.value
  racks = whole.machines.map(machine => machine.features[fleet.rack])
  expect seen.sorted() == Set.of(racks).map(rack => whole.full_name(rack)).sorted()
}

test "machines with long names are told apart on their tiles" {
  numbers = List.filled_by(40, at => at.zero_pad(4))
  screen = rack_of(numbers.map(number => "prod-search-frontend-euw1-{number}.example.net"))
  expect headings_in(screen) == numbers.map(number => "…{number}…")
  expect screen.machine_line().starts_with("◇ prod-search-frontend-euw1-0000.example.net healthy")
}

test "names that fit their tiles stay whole" {
  names = List.filled_by(40, at => "web{at + 1}")
  expect headings_in(rack_of(names)) == names
}

test "a line break in a suspect is shown as ?, before and after it's chosen" {
  var text = "machine,health,building,row,rack,note\n"
  for at in 0..400 {
    text.add(if at < 58 { "m{at},sick,b,r,k,\"disk\nfail\"\n" } else { "m{at},ok,b,r,k,ok\n" })
  }

  var viewer = Viewer(parsed(text))
  for (pressed, number) in [("", "1"), ("1", "#1")] {
    expect viewer.send(pressed).panel().has("{number} note=disk?fail")
  }
}

test "the panel says why it has no suspects" (health: Health) {
  server = Server { health, building: 0, row: 0, rack: 0, feed: 0, version: 0 }
  reason = if health == :sick { "There's no healthy machine" } else { "There's no sick machine" }
  expect Viewer(fleet_of([server])).after("").contains(reason)
}

test "q works on a terminal that's too small to show anything" {
  var viewer = small_demo((each(1, 2, 9), each(1, 2, 4, 5)))
  _ = viewer.send("+l1q")
  expect viewer.session.has_quit()
}

fn diamond_for(machine: Machine) -> Str {
  match machine.health {
    :sick => "◆"
    :silent => "◈"
    :healthy => "◇"
  }
}

type Columns = Int where 20 <= it <= 90
type Rows = Int where 5 <= it <= 30

test "whatever is pressed or resized, the selection is in view and the counts add up" (
  first: Server,
  others: List<Server>,
  steps: List<(Step, Columns, Rows)>,
) {
  set_time_limit(120s)
  var viewer = Viewer(fleet_of(crowd_of([first] + others.first_items(20))))
  for (step, columns, rows) in steps.first_items(30) {
    (before, asked) = (viewer.state.selected, viewer.state.inquiry)
    viewer.session.advance(flight.frame_time)
    viewer.session.resize((columns, rows))
    screen = viewer.send(step.keys)
    state = viewer.state
    if step.keeps_selection { expect state.selected == before }

    // One diamond is beside the machine's name, and the other is on the wall.
    expect screen.contains("{diamond_for(state.machine())} {state.machine().name} ")
    expect screens.count_diamonds(screen.text()) == if state.level == :details { 1 } else { 2 }

    // A new block has the machines that its suspect was ranked on.
    if step.keys.to_int() is some(digit) and asked.suspects.get(digit - 1) is some(chosen) {
      expect state.inquiry.owned[asked.outline.ranked else asked.outline.blocks.size]
        == chosen.matching
    }

    // Each block has the machines that the panel counts for it, and the rest are the leftovers.
    var rest = fleet.tally(state.snapshot.machines)
    for number, own in state.inquiry.owned.filter(counted => counted.total() > 0) {
      expect state.wall.tally(state.wall.groups(:section).span(number)) == own
      rest = rest.without(own)
    }

    expect rest == state.inquiry.leftovers
    expect state.inquiry.suspects.all(each => each.among == state.inquiry.ranked_tally())
  }
}

// This screen is large enough that only a tile's heading may have to leave out a count.
const wall_columns = 120
const large_screen = (wall_columns + inquiry_view.width, 70)

fn three_counts(machines: [Machine]) -> Text {
  counted = plain_tally(machines)
  "{counted.sick} sick  {counted.healthy} healthy  {counted.silent} silent"
}

fn machines_in(state: App, span: Span) -> List<Machine> {
  state.wall.order[span.start..span.end].map(id => state.snapshot.machines[id])
}

fn expect_true_headings(viewer: Viewer, lines: [Text]) {
  for tile in viewer.page(large_screen).tiles {
    if tile.rect.height < 6 { continue }
    counted = plain_tally(machines_in(viewer.state, tile.span))
    var parts = [(counted.sick, "sick"), (counted.silent, "silent"), (counted.healthy, "healthy")]
      .filter(((count, _)) => count > 0)
      .map(((count, word)) => "{count} {word}")

    while parts.join("  ").size >= tile.rect.width { _ = parts.pop() }
    expect cut_out(lines[tile.rect.y + 2], tile.rect.x, tile.rect.x + tile.rect.width)
      == parts.join("  ")
  }
}

fn expect_true_details(state: App, lines: [Text]) {
  for at, feature in state.machine().features {
    sharing = state.snapshot.machines.filter(machine => machine.features[at] == feature)
    expect cut_out(lines[2 + 2 * at], 0, wall_columns) == state.snapshot.describe(feature)
    expect cut_out(lines[3 + 2 * at], 0, wall_columns)
      == "{plain_tally(sharing).sick_percent()}  {three_counts(sharing)}"
  }
}

fn panel_row(machines: [Machine]) -> Text {
  counted = plain_tally(machines)
  "{counted.sick_percent()} {counted.sick} {counted.healthy} {counted.silent}"
}

// Each block that isn't released has one tile, with just its own machines, before the leftovers.
fn expect_true_blocks(state: App, plain: PlainOutline) {
  whole = state.snapshot.value
  tiles = plain.tiles(whole)
  expect state.wall.sections.count(section => section is :block(_)) == tiles.size
  for group, (number, name) in tiles {
    span = state.wall.groups(:section).span(group)
    expect state.wall.name_at(whole, :section, span.start) == name
    expect machines_in(state, span) == plain.own_machines(number, whole)
  }
}

fn explained_rows(nodes: [Node], outer: Number, whole: Fleet, plain: PlainOutline) -> List<Text> {
  var rows = List<Text>()
  for at, node in nodes {
    number: Number = outer + [at + 1]
    rows.push("{label_of(number)} {node.condition.describe(whole)}")
    rows.push(panel_row(whole.machines.filter(each => plain.home_of(each).starts_with(number))))
    if node.inner.is_empty() { continue }
    rows += explained_rows(node.inner, number, whole, plain)
    rows.push("Rest of {label_of(number)}")
    rows.push(
      if node.is_released { "released" } else { panel_row(plain.own_machines(number, whole)) }
    )
  }

  rows
}

fn expect_true_panel(whole: Fleet, plain: PlainOutline, screen: Screen) {
  ranked = plain.own_machines(plain.ranked, whole)
  suspects = ranking.rank(whole, ranked)
  titles = "rate sick healthy silent"
  var expected: List<Text> = ["Suspects"]
  if not plain.ranked.is_empty() { expected.push("in {label_of(plain.ranked)}") }
  expected.push(if suspects.is_empty() { why_none(ranked) } else { titles })
  for place, each in suspects {
    expected.push("{place + 1} {each.condition.describe(whole)}")
    expected.push(panel_row(ranked.filter(machine => meets(machine, each.condition))))
  }

  if not plain.outermost.is_empty() {
    expected += ["Explained", titles] + explained_rows(plain.outermost, [], whole, plain)
    expected += ["Leftovers", panel_row(plain.own_machines([], whole))]
  }

  // Long lines wrap, so this compares just the words.
  expect screen.panel().join(" ").words().list().join(" ") == expected.join(" ")
}

fn why_none(left: [Machine]) -> Text {
  if not left.any(machine => machine.health == :sick) {
    return "There's no sick machine to explain."
  }

  if not left.any(machine => machine.health == :healthy) {
    return "There's no healthy machine to compare with."
  }

  "Nothing separates the sick from the healthy better than luck would."
}

// Does to the plain version what this key should do.
fn follow(edit plain: PlainOutline, pressed: Str, whole: Fleet, selected: Machine) {
  match pressed {
    "i" => plain.look_at(selected)
    "o" => plain.look_outward()
    "x" => plain.release()
    "u" => plain.undo()
    else => {
      digit = pressed.to_int() else return
      suspects = ranking.rank(whole, plain.own_machines(plain.ranked, whole))
      if suspects.get(digit - 1) is some(chosen) { plain.choose(chosen.condition) }
    }
  }
}

// Presses each of the keys in turn, and recounts all that the screen shows after each.
fn expect_true_counts(whole: Fleet, presses: [Str]) {
  var viewer = Viewer(whole, large_screen), plain = PlainOutline {}
  all = whole.machines
  for pressed in presses {
    follow(edit plain, pressed, whole, viewer.state.machine())

    // Specks would fly between a heading's words.
    screen = viewer.press(pressed)
    state = viewer.state
    expect screen.title()
      .starts_with("{all.size.with_noun("machine", "machines")}  {three_counts(all)}  by")

    tile = machines_in(state, state.wall.span_at(state.level, state.position()))
    expect screen.path_line().ends_with("  {three_counts(tile)}")

    health = match state.machine().health {
      :sick => "sick"
      :healthy => "healthy"
      :silent => "silent (didn't report)"
    }

    machine = state.machine()
    expect screen.machine_line().starts_with("{diamond_for(machine)} {machine.name} {health} in ")
    if state.level == :details {
      expect_true_details(state, screen.lines)
    } else {
      expect_true_headings(viewer, screen.lines)
    }

    expect_true_blocks(state, plain)
    expect_true_panel(whole, plain, screen)
  }
}

test "every count on the screen is right, whatever is pressed" (
  first: Cluster,
  others: List<Cluster>,
  steps: List<Step>,
) {
  set_time_limit(120s)

  // Whatever the steps are, it ends with an explanation and then a machine's details.
  presses = steps.first_items(8).map(step => step.keys) + ["", "1", "+++++", "l"]
  expect_true_counts(fleet_of_clusters([first] + others.first_items(7)), presses)
}

// Each of five attributes makes sickness likelier, so there's more to find inside most blocks.
fn layered_faults() -> Fleet {
  var text = "machine,health,building,row,rack,a,b,c,d,e\n"
  for mix in 0..32 {
    bits = mix.to_radix(2, 5).char_list().map(bit => "{bit}")
    sick = [0, 0, 1, 6, 18, 28][bits.count(bit => bit == "1")]
    for at in 0..30 {
      word = if at < sick { "sick" } else if at < 29 { "healthy" } else { "silent" }
      text.add("m{mix}-{at},{word},b{at % 2},r,k,{bits.join(",")}\n")
    }
  }

  parsed(text)
}

// Single keys seldom get far inside, so these are a few each.
table Inquire  | presses: List<Text> {
  go_deeper    | ["1", home, "i"]
  narrow       | ["1", "x"]
  choose_next  | ["2"]
  look_beside  | ["l", "i"]
  look_outward | ["o"]
  release      | ["x"]
  undo         | ["u"]
  regroup      | ["gjjj\r"]
}

// Takes the steps, and then undoes them all.
fn expect_true_inquiry(steps: [Inquire]) {
  presses = steps.flat_map(step => step.presses) + List.filled(2 * steps.size, "u")
  expect_true_counts(layered_faults(), presses.map(pressed => pressed[..]))
}

test "the tiles and the panel are those of a plain tree, and undoing retraces every step" (
  steps: List<Inquire>,
) {
  set_time_limit(120s)
  expect_true_inquiry([Inquire.go_deeper] + steps.first_items(7))
}

test "machines that are released from deep inside go on to later blocks, at any depth" {
  set_time_limit(120s)
  going_in: List<Inquire> = [:choose_next, :choose_next, :go_deeper, :choose_next, :go_deeper]
  expect_true_inquiry(going_in + [:narrow, :release, :choose_next])
}

// Returns the sick machines that share the selected one's address, down to the level that's shown.
fn plain_sick_in_tile(state: App) -> List<Machine> {
  tile = copy address(state, state.machine()).first_items(Int(state.level) + 1)
  state.snapshot.machines.filter(machine => {
    machine.health == :sick and address(state, machine).starts_with(tile)
  })
}

// Presses w after each of these keys, and then at each zoom further in.
fn expect_true_saves(whole: Fleet, presses: [Str]) {
  var viewer = Viewer(whole)
  for pressed in presses + ["", "+", "+", "+", "+"] {
    screen = viewer.press("{pressed}z")  // The z has no job, and ends the last message.
    (history, sick) = (viewer.state.history, plain_sick_in_tile(viewer.state))
    after = viewer.send("w")
    expect after.lines[..23] == screen.lines[..23] and viewer.state.history == history
    expect after.path_line().contains("  {sick.size} sick  ")
    if sick.is_empty() {
      expect after.bottom_line() == "No sick machine in this tile"
    } else {
      expect after.bottom_line().starts_with("Wrote {sick.size} sick machine")
      expect io.read_text("sick-1.txt") == sick.map(machine => "{machine.name}\n").join("")
      io.remove("sick-1.txt")
    }

    expect io.list_names(".").is_empty()
  }
}

test "w saves the sick machines that are counted below the wall, whatever is pressed" (
  first: Cluster,
  others: List<Cluster>,
  steps: List<Step>,
) {
  set_time_limit(120s)
  whole = fleet_of_clusters([first] + others.first_items(7))
  expect_true_saves(whole, steps.first_items(8).map(step => step.keys))
}

test "w saves just a block's own machines, through inner choices and releases" {
  expect_true_saves(layered_faults(), ["1", home, "i", "1", home, "l", "x", home, "l", "u"])
}

fn cluster(place: samples.Few, feed: samples.Few, counts: (Int, Int, Int)) -> Cluster {
  server = Server { health: :silent, building: place, row: 0, rack: 0, feed, version: place }
  Cluster { server, sick: counts.0, healthy: counts.1, silent: counts.2 }
}

test "silent machines are counted apart in tiles, suspects, blocks, leftovers and details" {
  clusters = [
    cluster(0, 0, (20, 2, 6)),
    cluster(0, 1, (0, 25, 3)),
    cluster(1, 0, (18, 1, 4)),
    cluster(1, 1, (1, 24, 9)),
    cluster(2, 2, (9, 3, 12)),
  ]

  expect App.new(fleet_of_clusters(clusters)).inquiry.suspects[0].matching
    == Tally { sick: 38, healthy: 3, silent: 12 }
  expect_true_counts(fleet_of_clusters(clusters), ["", "1", "1", "+++++", "l", "u", "gjjj\r", "u"])
}

test "silent machines are no healthy ones to compare with" {
  viewer = Viewer(fleet_of_clusters([cluster(0, 0, (5, 0, 5))]))
  expect viewer.after("").contains("There's no healthy machine")
}

test "when the ranking changes, the screen is as if nothing had been scrolled" (
  steps: List<Step>,
  rows: Rows,
) {
  set_time_limit(120s)
  whole = fleet_of_clusters([
    cluster(0, 0, (25, 0, 1)),
    cluster(0, 1, (0, 25, 1)),
    cluster(0, 1, (0, 25, 1)),
    cluster(1, 1, (15, 5, 1)),
    cluster(2, 2, (8, 12, 1)),
  ])

  var viewer = Viewer(whole, (80, rows))

  // Whatever the steps are, it ends by choosing a suspect, looking in and out, and undoing.
  for step in steps.first_items(20) + [:explain, :look_inside, :look_outward, :undo] {
    before = viewer.state.inquiry
    screen = viewer.send("]]" + step.keys)
    if viewer.state.inquiry != before {
      var fresh = Viewer.undrawn(viewer.state, (80, rows))
      expect screen == Screen.of(fresh.frame())
    }
  }
}

type Wide = Int where 80 <= it <= 100
type NameLength = Int where 0 <= it <= 90

// Every name in it, including the last column's, has `filler` in front. Each machine has its own
// value in that column, so that there are several pages.
fn fleet_with_names(filler: Str, servers: [Server]) -> Fleet {
  var writer = csv.Writer.for_programs(',')
  writer.write_row(["machine", "health", "building", "row", "rack", "{filler}serial"])
  for at, server in servers {
    names = [at, server.building, server.row, server.rack].map(number => "{filler}{number}")
    writer.write_row([names[0], server.health.name, names[1], names[2], names[3], names[0]])
  }

  parsed(writer.take_text())
}

test "whatever the names are, 80 columns have room for the counts, the page and the health" (
  first: Server,
  others: List<Server>,
  filler: (Text, NameLength),
  steps: List<Step>,
  size: (Wide, Rows),
) {
  set_time_limit(120s)
  servers = crowd_of([first] + others.first_items(10))
  var viewer = Viewer(fleet_with_names(filler.0 + "x".repeat(filler.1), servers), size)
  for pressed in steps.first_items(8).map(step => step.keys) + ["", "g{end}\r", "+++++"] {
    screen = viewer.send(pressed)
    state = viewer.state
    expect screen.title().contains(three_counts(state.snapshot.machines))
    page = viewer.page(size)
    if page.page_count() > 1 {
      expect screen.title().contains("page {page.number()} of {page.page_count()}")
    }

    tile = machines_in(state, state.wall.span_at(state.level, state.position()))
    expect screen.path_line().ends_with("  {three_counts(tile)}")
    expect screen.machine_line().contains(" {state.machine().health.name}")
  }
}

type Tiny = Int where 1 <= it <= 12

test "no names, keys or tiny screens make it panic, in color or in marks" (
  first: Server,
  others: List<Server>,
  filler: Text,
  ink: Ink,
  steps: List<(u8, Tiny, Tiny)>,
) {
  set_time_limit(120s)
  presses =
    Step.all.map(step => step.keys) + ["g", "?", escape, "\r", "\t", "[", "]", "N", "w", home, end]
  servers = crowd_of([first] + others.first_items(10))
  var viewer = Viewer.undrawn(App.new(fleet_with_names(filler, servers)), (80, 24))
  for (choice, columns, rows) in steps.first_items(30) {
    viewer.session.advance(flight.frame_time)
    viewer.session.resize((columns * columns, rows))
    viewer.session.send_keys(presses[Int(choice) % presses.size])
    frame = viewer.frame(ink)
    expect (frame.columns, frame.rows) == (columns * columns, rows)
  }
}
