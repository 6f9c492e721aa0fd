// A Session runs the view with no terminal.
import ./demo
import ./samples { Server, fleet_of }
import ./snapshot

// The demo, with 12,000 machines.
fn small_demo() -> App { App.new(snapshot.parse(demo.snapshot(3))) }

fn render(edit session: ui.Session, edit state: App) -> Text {
  frame =
    session.render((edit provider) => with ui.View = edit provider { show(edit state, :marks) })

  frame.text()
}

// Returns each frame until nothing is moving.
fn frames(edit session: ui.Session, edit state: App) -> List<Text> {
  var shown: List<Text> = [render(edit session, edit state)]
  while session.next_timeout() is some(wait) {
    session.advance(wait)
    shown.push(render(edit session, edit state))
  }

  shown
}

// Returns the text on the screen after these keys are typed.
fn screen_after(keys: Str, size: (Int, Int) = (100, 30)) -> Text {
  var state = small_demo(), session = ui.Session.new(size)
  _ = render(edit session, edit state)
  session.send_keys(keys)
  frames(edit session, edit state).last() else panic("there's always a frame")
}

test "the wall opens on the buildings, with the three counts and a sick machine selected" {
  screen = screen_after("")
  expect screen.starts_with("12,000 machines  163 sick  11,508 healthy  329 silent")
  expect screen.contains("◆ m003040 sick in east/r01/k01")
  for name in ["east", "north", "south", "west"] { expect screen.contains(name) }
}

const up = "\x1b[A"
const down = "\x1b[B"
const right = "\x1b[C"
const home = "\x1b[H"
const end = "\x1b[F"
const page_down = "\x1b[6~"

// Returns the path to the selected tile.
fn path_after(keys: Str, size: (Int, Int) = (100, 30)) -> Text {
  screen_after(keys, size).lines()[size.1 - 3].cut_text("  ").0
}

test "zooming goes from buildings through rows and racks to one machine, and back" {
  expect path_after("") == "east"
  expect path_after("+") == "east › r01"
  expect path_after("++") == "east › r01 › k01"
  expect path_after("\r\r\r") == "east › r01 › k01 › m003040"
  expect screen_after("++++++------") == screen_after("")
}

test "the arrows move between tiles, and stop at the edges" {
  expect path_after(right) == "north" and path_after(down) == "south"
  expect path_after("ljjl") == "west" and path_after("l{up}") == "north"
  expect path_after("lj{down}h") == "south" and path_after("jlk{home}h") == "east"
}

test "going right from a row's last rack leads into the next row" {
  expect path_after("++{end}") == "east › r01 › k25"
  expect path_after("++{end}l") == "east › r02 › k01"
}

test "tiles that don't fit are on further pages" {
  expect screen_after("+++", (80, 10)).contains("page 3 of 3")
  expect screen_after("+++{home}", (80, 10)).contains("page 1 of 3")
  expect path_after("+++{home}{page_down}", (80, 10)).ends_with("m003019")
}

test "n visits each sick machine in turn, and N goes back" {
  var state = small_demo(), visited = Set<Size>()
  first = state.selected
  for _ in 0..163 {
    expect state.machine().health == :sick
    visited.add(state.selected)
    state.select_next_sick(:forward)
  }

  expect visited.size == 163 and state.selected == first
  expect path_after("N") == "west" and screen_after("Nn") == screen_after("")
}

test "the last zoom lists the machine's attributes, which scroll if they don't fit" {
  screen = screen_after("++++")
  expect screen.lines()[6].starts_with("rack=east/r01/k01 ")
  expect screen.lines()[7].starts_with("   2.5%  1 sick  39 healthy  0 silent ")
  expect screen.contains("os=linux")
  expect not screen_after("++++", (80, 14)).contains("os=linux")
  expect screen_after("++++" + "j".repeat(20), (80, 14)).contains("os=linux")
  expect path_after("++++h") == "east › r01 › k01 › m003039"
}

const escape = "\x1b"

test "g regroups the wall, and the selected machine stays in view" {
  by_version = screen_after("++gjjjj{down}\r")
  expect by_version.lines()[0].ends_with("by version")
  expect by_version.lines()[1].starts_with("25.0-rc1")
  expect by_version.count("◆") == 2 and by_version.contains("◆ m003040")

  expect path_after("gjj\r") == "east/r01/k01"
  expect path_after("gjj\r{home}") == "west/r02/k14"

  // In a fleet this small, the one rack on feed west-17 is the failing one.
  expect path_after("gjjjj\r{home}") == "west-17" and path_after("gjjjj\r{home}l") == "east-7"
}

test "zooming passes over levels that don't divide the group" {
  expect path_after("gjj\r+") == "east/r01/k01 › m003040"
  expect path_after("gjj\r+-") == "east/r01/k01"
  expect path_after("gjjjj\r+") == "east-27 › east › r01"
}

test "a dialog takes the keys until it's closed" {
  expect screen_after("?").contains("zoom in")
  expect screen_after("?l+{escape}") == screen_after("")
  expect screen_after("gjj{escape}") == screen_after("")
}

test "choosing a suspect gathers its machines, and the leftovers are ranked in turn" {
  expect screen_after("").contains("1 firmware=4.2.1 + nic=cx6")
  expect path_after("++1{home}") == "#1 firmware=4.2.1 + nic=cx6"
  expect screen_after("1{home}").contains("nic=cx6  72 sick  8 healthy  3 silent")
  expect screen_after("1").contains("1 rack=west/r02/k14")
  expect screen_after("2").contains("#1 rack=west/r02/k14")
  expect screen_after("1111").contains("Nothing separates the sick")
}

test "the specks fly into their block in less than a second, or at once if a key is pressed" {
  var state = small_demo(), session = ui.Session.new((100, 30))
  _ = render(edit session, edit state)
  session.send_keys("1")
  shown = frames(edit session, edit state)
  expect flight.frame_time * shown.size < 1s and Set.of(shown).size > 10

  // The block is at the top left.
  red_in_block = shown.map(screen => screen.lines()[4].char_list()[..20].count(c => c == '#'))
  expect red_in_block[0] <= 2 and red_in_block[shown.size - 1] >= 12

  session.send_keys("1l")
  expect frames(edit session, edit state).size == 1
}

test "u undoes an explanation, and a number with no suspect does nothing" {
  expect screen_after("11u") == screen_after("1")
  expect screen_after("1uu") == screen_after("")
  expect screen_after("++9") == screen_after("++")
}

test "grouping by an attribute keeps the blocks, and divides the leftovers" {
  screen = screen_after("1gjjjjj\r")
  expect screen.lines()[1].starts_with("#1 firmware") and screen.contains("rest of 25.0-rc1")
}

test "the suspects scroll on a short screen" {
  expect not screen_after("1", (80, 12)).contains("Leftovers")
  expect screen_after("1]]]]]", (80, 12)).contains("Leftovers")
}

test "the panel says why it has no suspects" (health: Health) {
  server = Server { health, building: 0, row: 0, rack: 0, feed: 0, version: 0 }
  var state = App.new(fleet_of([server])), session = ui.Session.new((80, 24))
  reason = if health == :sick { "There's no healthy machine" } else { "There's no sick machine" }
  expect render(edit session, edit state).contains(reason)
}

test "q works on a terminal that's too small to show anything" {
  var state = small_demo(), session = ui.Session.new((each(1, 2, 9), each(1, 2, 4, 5)))
  _ = render(edit session, edit state)
  session.send_keys("+l1q")
  _ = render(edit session, edit state)
  expect session.has_quit()
}

table Step     | keys: Str | keeps_selection: Bool {
  zoom_in      | "+"       | true
  zoom_out     | "-"       | true
  explain      | "1"       | true
  explain_next | "2"       | true
  undo         | "u"       | true
  group_next   | "gjj\r"   | true
  group_back   | "gk\r"    | true
  left         | "h"       | false
  right        | "l"       | false
  up           | "k"       | false
  down         | "j"       | false
  page_down    | "\x1b[6~" | false
  page_up      | "\x1b[5~" | false
  next_sick    | "n"       | false
}

type Columns = Int where 20 <= it <= 90
type Rows = Int where 5 <= it <= 30

test "whatever is pressed or resized, the selection is in view and the counts add up" (
  first: Server,
  others: List<Server>,
  steps: List<(Step, Columns, Rows)>,
) {
  set_time_limit(120s)
  servers = ([first] + others.first_items(20)).flat_map(server => List.filled(8, server))
  var state = App.new(fleet_of(servers)), session = ui.Session.new((80, 24))
  _ = render(edit session, edit state)
  for (step, columns, rows) in steps.first_items(30) {
    before = state.selected
    session.advance(flight.frame_time)
    session.resize((columns, rows))
    session.send_keys(step.keys)
    screen = render(edit session, edit state)
    if step.keeps_selection { expect state.selected == before }

    // One diamond is beside the machine's name, and the other is on the wall.
    expect screen.contains("◆ {state.machine().name} ")
    expect screen.count("◆") == if state.level == :details { 1 } else { 2 }

    // Each block has the machines that its suspect was ranked on, and the rest are the leftovers.
    var rest = fleet.tally(state.snapshot.machines)
    for number, chosen in state.inquiry.chosen {
      expect state.wall.tally(state.wall.groups(:section).span(number)) == chosen.matching
      rest = rest.without(chosen.matching)
    }

    expect rest == state.inquiry.leftovers
    expect state.inquiry.suspects.all(each => each.among == rest)
  }
}
