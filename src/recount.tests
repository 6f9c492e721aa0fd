// Recounts all that the screen shows after each key, from the machines and a plain tree of blocks.
import ./app { App }
import ./fleet { Fleet, Machine }
import ./health { Tally }
import ./inquiry_view
import ./keyboard { Step, home }
import ./plain_outline { Node, Number, PlainOutline, label_of, meets }
import ./ranking
import ./samples { Cluster, cluster, fleet_of_clusters, layered_faults, plain_tally }
import ./screens { Screen, cut_out, diamond_for, three_counts }
import ./tile_names
import ./viewer { Viewer }

// This screen is large enough that only a tile's heading may have to leave out a count.
const wall_columns = 120
const large_screen = (wall_columns + inquiry_view.width, 70)

fn expect_true_headings(viewer: Viewer, lines: [Text]) {
  for tile in viewer.page(large_screen).tiles {
    if tile.rect.height < 6 { continue }
    counted = plain_tally(viewer.machines_in(tile.span))
    var parts = [(counted.sick, "sick"), (counted.silent, "silent"), (counted.healthy, "healthy")]
      .filter(((count, _)) => count > 0)
      .map(((count, word)) => "{count} {word}")

    while parts.join("  ").size >= tile.rect.width { _ = parts.pop() }
    expect cut_out(lines[tile.rect.y + 2], tile.rect.x, tile.rect.x + tile.rect.width)
      == parts.join("  ")
  }
}

fn expect_true_details(state: App, lines: [Text]) {
  for at, feature in state.machine().features {
    sharing = state.snapshot.machines.filter(machine => machine.features[at] == feature)
    expect cut_out(lines[2 + 2 * at], 0, wall_columns) == state.snapshot.describe(feature)
    expect cut_out(lines[3 + 2 * at], 0, wall_columns)
      == "{plain_tally(sharing).sick_percent()}  {three_counts(sharing)}"
  }
}

// Each block that isn't released has one tile, with just its own machines, before the leftovers.
fn expect_true_blocks(viewer: Viewer, plain: PlainOutline) {
  state = viewer.state
  whole = state.snapshot.value
  tiles = plain.tiles(whole)
  expect state.wall.sections.count(section => section is :block(_)) == tiles.size
  for group, (number, name) in tiles {
    span = state.wall.groups(:section).span(group)
    expect tile_names.name_at(whole, state.wall.value, :section, span.start) == name
    expect viewer.machines_in(span) == plain.own_machines(number, whole)
  }
}

fn panel_row(machines: [Machine]) -> Text {
  counted = plain_tally(machines)
  "{counted.sick_percent()} {counted.sick} {counted.healthy} {counted.silent}"
}

fn explained_rows(nodes: [Node], outer: Number, whole: Fleet, plain: PlainOutline) -> List<Text> {
  var rows = List<Text>()
  for at, node in nodes {
    number: Number = outer + [at + 1]
    rows.push("{label_of(number)} {node.condition.describe(whole)}")
    rows.push(panel_row(whole.machines.filter(each => plain.home_of(each).starts_with(number))))
    if node.inner.is_empty() { continue }
    rows += explained_rows(node.inner, number, whole, plain)
    rows.push("Rest of {label_of(number)}")
    rows.push(
      if node.is_released { "released" } else { panel_row(plain.own_machines(number, whole)) }
    )
  }

  rows
}

fn why_none(left: [Machine]) -> Text {
  if not left.any(machine => machine.health == :sick) {
    return "There's no sick machine to explain."
  }

  if not left.any(machine => machine.health == :healthy) {
    return "There's no healthy machine to compare with."
  }

  "Nothing separates the sick from the healthy better than luck would."
}

fn expect_true_panel(whole: Fleet, plain: PlainOutline, screen: Screen) {
  ranked = plain.own_machines(plain.ranked, whole)
  suspects = ranking.rank(whole, ranked)
  titles = "rate sick healthy silent"
  var expected: List<Text> = ["Suspects"]
  if not plain.ranked.is_empty() { expected.push("in {label_of(plain.ranked)}") }
  expected.push(if suspects.is_empty() { why_none(ranked) } else { titles })
  for place, each in suspects {
    expected.push("{place + 1} {each.condition.describe(whole)}")
    expected.push(panel_row(ranked.filter(machine => meets(machine, each.condition))))
  }

  if not plain.outermost.is_empty() {
    expected += ["Explained", titles] + explained_rows(plain.outermost, [], whole, plain)
    expected += ["Leftovers", panel_row(plain.own_machines([], whole))]
  }

  // Long lines wrap, so this compares just the words.
  expect screen.panel().join(" ").words().list().join(" ") == expected.join(" ")
}

// Does to the plain version what this key should do.
fn follow(edit plain: PlainOutline, pressed: Str, whole: Fleet, selected: Machine) {
  match pressed {
    "i" => plain.look_at(selected)
    "o" => plain.look_outward()
    "x" => plain.release()
    "u" => plain.undo()
    else => {
      digit = pressed.to_int() else return
      suspects = ranking.rank(whole, plain.own_machines(plain.ranked, whole))
      if suspects.get(digit - 1) is some(chosen) { plain.choose(chosen.condition) }
    }
  }
}

// Presses each of the keys in turn, and recounts all that the screen shows after each.
fn expect_true_counts(whole: Fleet, presses: [Str]) {
  var viewer = Viewer(whole, large_screen), plain = PlainOutline {}
  all = whole.machines
  for pressed in presses {
    follow(edit plain, pressed, whole, viewer.state.machine())

    // Specks would fly between a heading's words.
    screen = viewer.press(pressed)
    state = viewer.state
    expect screen.title()
      .starts_with("{all.size.with_noun("machine", "machines")}  {three_counts(all)}  by")

    tile = viewer.tile_machines()
    expect screen.path_line().ends_with("  {three_counts(tile)}")

    health = match state.machine().health {
      :sick => "sick"
      :healthy => "healthy"
      :silent => "silent (didn't report)"
    }

    machine = state.machine()
    expect screen.machine_line().starts_with("{diamond_for(machine)} {machine.name} {health} in ")
    if state.level == :details {
      expect_true_details(state, screen.lines)
    } else {
      expect_true_headings(viewer, screen.lines)
    }

    expect_true_blocks(viewer, plain)
    expect_true_panel(whole, plain, screen)
  }
}

test "every count on the screen is right, whatever is pressed" (
  first: Cluster,
  others: List<Cluster>,
  steps: List<Step>,
) {
  set_time_limit(120s)

  // Whatever the steps are, it ends with an explanation and then a machine's details.
  presses = steps.first_items(8).map(step => step.keys) + ["", "1", "+++++", "l"]
  expect_true_counts(fleet_of_clusters([first] + others.first_items(7)), presses)
}

test "silent machines are counted apart in tiles, suspects, blocks, leftovers and details" {
  clusters = [
    cluster(0, 0, (20, 2, 6)),
    cluster(0, 1, (0, 25, 3)),
    cluster(1, 0, (18, 1, 4)),
    cluster(1, 1, (1, 24, 9)),
    cluster(2, 2, (9, 3, 12)),
  ]

  expect App.new(fleet_of_clusters(clusters)).inquiry.suspects[0].matching
    == Tally { sick: 38, healthy: 3, silent: 12 }
  expect_true_counts(fleet_of_clusters(clusters), ["", "1", "1", "+++++", "l", "u", "gjjj\r", "u"])
}

// Single keys seldom get far inside, so these are a few each.
table Inquire  | presses: List<Text> {
  go_deeper    | ["1", home, "i"]
  narrow       | ["1", "x"]
  choose_next  | ["2"]
  look_beside  | ["l", "i"]
  look_outward | ["o"]
  release      | ["x"]
  undo         | ["u"]
  regroup      | ["gjjj\r"]
}

// Takes the steps, and then undoes them all.
fn expect_true_inquiry(steps: [Inquire]) {
  presses = steps.flat_map(step => step.presses) + List.filled(2 * steps.size, "u")
  expect_true_counts(layered_faults(), presses.map(pressed => pressed[..]))
}

test "the tiles and the panel are those of a plain tree, and undoing retraces every step" (
  steps: List<Inquire>,
) {
  set_time_limit(120s)
  expect_true_inquiry([Inquire.go_deeper] + steps.first_items(7))
}

test "machines that are released from deep inside go on to later blocks, at any depth" {
  set_time_limit(120s)
  going_in: List<Inquire> = [:choose_next, :choose_next, :go_deeper, :choose_next, :go_deeper]
  expect_true_inquiry(going_in + [:narrow, :release, :choose_next])
}
