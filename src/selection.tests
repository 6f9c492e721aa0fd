// Moving the selection, and keeping it in view.
import ./fleet
import ./flight
import ./keyboard { Step, down, end, home, right, up }
import ./samples { Server, crowd_of, fleet_of }
import ./screens { diamond_for }
import ./viewer { Rows, Viewer, small_demo }

test "the arrows move between tiles, and stop at the edges" {
  viewer = small_demo()
  expect viewer.after(right).path() == "north" and viewer.after(down).path() == "south"
  expect viewer.after("ljjl").path() == "west" and viewer.after("l{up}").path() == "north"
  expect viewer.after("lj{down}h").path() == "south" and viewer.after("jlk{home}h").path() == "east"
}

test "going right from a row's last rack leads into the next row" {
  viewer = small_demo()
  expect viewer.after("++{end}").path() == "east › r01 › k25"
  expect viewer.after("++{end}l").path() == "east › r02 › k01"
}

test "n visits each sick machine in turn, and N goes back" {
  viewer = small_demo()
  var state = copy viewer.state, visited = Set<Size>()
  first = state.selected
  for _ in 0..163 {
    expect state.machine().health == :sick
    visited.add(state.selected)
    state.select_next_sick(:forward)
  }

  expect visited.size == 163 and state.selected == first
  expect viewer.after("N").path() == "west" and viewer.after("Nn") == viewer.after("")
}

type Columns = Int where 20 <= it <= 90

test "whatever is pressed or resized, the selection is in view and the counts add up" (
  first: Server,
  others: List<Server>,
  steps: List<(Step, Columns, Rows)>,
) {
  set_time_limit(120s)
  var viewer = Viewer(fleet_of(crowd_of([first] + others.first_items(20))))
  for (step, columns, rows) in steps.first_items(30) {
    (before, asked) = (viewer.state.selected, viewer.state.inquiry)
    viewer.session.advance(flight.frame_time)
    viewer.session.resize((columns, rows))
    screen = viewer.send(step.keys)
    state = viewer.state
    if step.keeps_selection { expect state.selected == before }

    // One diamond is beside the machine's name, and the other is on the wall.
    expect screen.contains("{diamond_for(state.machine())} {state.machine().name} ")
    expect screens.count_diamonds(screen.text()) == if state.level == :details { 1 } else { 2 }

    // A new block has the machines that its suspect was ranked on.
    if step.keys.to_int() is some(digit) and asked.suspects.get(digit - 1) is some(chosen) {
      expect state.inquiry.owned[asked.outline.ranked else asked.outline.blocks.size]
        == chosen.matching
    }

    // Each block has the machines that the panel counts for it, and the rest are the leftovers.
    var rest = fleet.tally(state.snapshot.machines)
    for number, own in state.inquiry.owned.filter(counted => counted.total() > 0) {
      expect state.wall.tally(state.wall.groups(:section).span(number)) == own
      rest = rest.without(own)
    }

    expect rest == state.inquiry.leftovers
    expect state.inquiry.suspects.all(each => each.among == state.inquiry.ranked_tally())
  }
}
