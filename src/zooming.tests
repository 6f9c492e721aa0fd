// Where zooming in and out stops, and what the last zoom shows.
import ./app { App }
import ./keyboard { Step, home }
import ./plain_wall { address }
import ./samples { Cluster, Server, fleet_of_clusters }
import ./viewer { Viewer, full_demo, small_demo }
import ./wall { Level }

test "zooming goes from buildings through rows and racks to one machine, and back" {
  viewer = small_demo()
  expect viewer.after("").path() == "east"
  expect viewer.after("+").path() == "east › r01"
  expect viewer.after("++").path() == "east › r01 › k01"
  expect viewer.after("\r\r\r").path() == "east › r01 › k01 › m003040"
  expect viewer.after("++++++------") == viewer.after("")
}

test "zooming out of the demo stops at the racks, the rows and the buildings" {
  set_time_limit(120s)
  var viewer = full_demo((100, 30))
  _ = viewer.press("+++")
  for path in ["east › r01 › k02", "east › r01", "east"] { expect viewer.press("-").path() == path }
}

test "zooming passes over levels that don't divide the group" {
  viewer = small_demo()
  expect viewer.after("gjj\r+").path() == "east/r01/k01 › m003040"
  expect viewer.after("gjj\r+-").path() == "east/r01/k01"
  expect viewer.after("gjjjj\r+").path() == "east-27 › east › r01"
}

test "the last zoom lists the machine's attributes, which scroll if they don't fit" {
  viewer = small_demo()
  screen = viewer.after("++++")
  expect screen.lines[6].starts_with("rack=east/r01/k01 ")
  expect screen.lines[7].starts_with("   2.5%  1 sick  39 healthy  0 silent ")
  expect screen.contains("os=linux")
  expect viewer.after("++++h").path() == "east › r01 › k01 › m003039"

  short = small_demo((80, 14))
  expect not short.after("++++").contains("os=linux")
  expect short.after("++++" + "j".repeat(20)).contains("os=linux")
}

// Returns the outermost and innermost levels, and any at which the selected machine's address first
// differs from another's.
fn plain_stops(state: App) -> List<Level> {
  selected = address(state, state.machine())
  depths =
    state.snapshot.machines.map(machine => address(state, machine).common_prefix(selected).size)
  Level.all.filter(level => level is :section | :details or depths.has(Int(level)))
}

// Takes the steps, and then zooms all the way in and out, under each grouping and in a block.
fn expect_true_zooms(clusters: [Cluster], steps: [Step]) {
  var viewer = Viewer(fleet_of_clusters(clusters))
  round_trip = List.filled(6, Step.zoom_in.keys) + List.filled(6, Step.zoom_out.keys)
  rearrangements =
    ["", "gj\r", "gj\r", "gj\r", "gj\r", "1{home}"].map(pressed => [pressed] + round_trip)
  for pressed in steps.map(step => step.keys) + rearrangements.flat_map(presses => presses) {
    (before, stops) = (Int(viewer.state.level), plain_stops(viewer.state))
    _ = viewer.send(pressed)
    if pressed == Step.zoom_in.keys {
      expect viewer.state.level == (stops.first_where(level => Int(level) > before) else :details)
    } else if pressed == Step.zoom_out.keys {
      expect viewer.state.level == (stops.last_where(level => Int(level) < before) else :section)
    }
  }
}

test "each zoom stops at the next level that has several tiles, under any arrangement" (
  first: Cluster,
  others: List<Cluster>,
  loners: List<Server>,
  steps: List<Step>,
) {
  set_time_limit(120s)
  alone = loners.first_items(8).map(server => Cluster { server, sick: 0, healthy: 0, silent: 0 })
  expect_true_zooms([first] + others.first_items(7) + alone, steps.first_items(12))
}

test "zooming stops at just the levels that divide a group, whichever of them do" {
  // Both feeds have machines in the first rack, and may have some in another building, row or rack.
  places = [(0, 0, 0), (each(0, 1), 0, 0), (0, each(0, 1), 0), (0, 0, each(0, 1))]
  clusters = places.flat_map(((building, row, rack)) => {
    server = Server { health: :healthy, building, row, rack, feed: 0, version: 0 }
    [
      Cluster { server, sick: 0, healthy: 9, silent: 0 },
      Cluster { server: Server { ..server, feed: 1 }, sick: 9, healthy: 0, silent: 0 },
    ]
  })

  expect_true_zooms(clusters, [])
}
