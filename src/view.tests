import system { FakeDisk }
import ./keyboard { Step, end, escape, home }
import ./samples { Server, crowd_of, fleet_with_names }
import ./viewer { Viewer, small_demo }

with Fs, Disk, FileInfo, FileControl = FakeDisk.new()

test "the wall opens on the buildings, with the three counts and a sick machine selected" {
  screen = small_demo().after("")
  expect screen.title().starts_with("12,000 machines  163 sick  11,508 healthy  329 silent")
  expect screen.contains("◆ m003040 sick in east/r01/k01")
  for name in ["east", "north", "south", "west"] { expect screen.contains(name) }
}

test "a path that's too long loses its outer names first" {
  names: List<Text> = ["north", "r01", "k02", "web17"]
  expect [25, 24, 20, 14, 8].map(room => short_path(names, room)) == [
    "north › r01 › k02 › web17",
    "… › r01 › k02 › web17",
    "… › k02 › web17",
    "… › web17",
    "… › web…",
  ]
}

type Tiny = Int where 1 <= it <= 12

test "no names, keys or tiny screens make it panic, in color or in marks" (
  first: Server,
  others: List<Server>,
  filler: Text,
  ink: Ink,
  steps: List<(u8, Tiny, Tiny)>,
) {
  set_time_limit(120s)
  presses =
    Step.all.map(step => step.keys) + ["g", "?", escape, "\r", "\t", "[", "]", "N", "w", home, end]
  servers = crowd_of([first] + others.first_items(10))
  var viewer = Viewer.undrawn(App.new(fleet_with_names(filler, servers)), (80, 24))
  for (choice, columns, rows) in steps.first_items(30) {
    viewer.session.advance(flight.frame_time)
    viewer.session.resize((columns * columns, rows))
    viewer.session.send_keys(presses[Int(choice) % presses.size])
    frame = viewer.frame(ink)
    expect (frame.columns, frame.rows) == (columns * columns, rows)
  }
}
