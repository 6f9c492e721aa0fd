// What w does, as read from the screen and the disk.
import file_details
import io
import system { FakeDisk }
import ./fleet { Fleet, Machine }
import ./keyboard { Step, end, escape, home, right }
import ./keys
import ./plain_wall { address }
import ./samples { Cluster, fleet_of_clusters, layered_faults, parsed }
import ./viewer { Viewer }

with Fs, Disk, FileInfo, FileControl = FakeDisk.new()

const eight_machines = """
  machine,health,building,row,rack,version
  web10,sick,north,r1,k1,v2
  web9,sick,north,r1,k1,v1
  web2,healthy,north,r1,k1,v1
  db1,sick,north,r1,k2,v2
  db2,healthy,north,r1,k2,v2
  db3,healthy,north,r2,k1,v2
  app1,sick,south,r1,k1,v1
  app2,healthy,south,r1,k1,v2
  """

const sick_in_north = "web9\nweb10\ndb1\n"

// Returns the name and the contents of each file in the folder.
fn folder() -> List<(Text, Text)> {
  io.list_names(".").map(name => (name, io.read_text("./{name}")))
}

test "w saves the tile's sick machines, and says so until the next key" {
  var viewer = Viewer(parsed(eight_machines))
  before = viewer.press("")
  expect viewer.press("w").lines == before.lines[..23] + ["Wrote 3 sick machines to sick-1.txt"]

  moved = viewer.press(right)
  expect moved.machine_line().starts_with("◆ app1 ") and moved.bottom_line() == keys.reminder
  expect viewer.press("w").bottom_line() == "Wrote 1 sick machine to sick-2.txt"
  expect folder() == [("sick-1.txt", sick_in_north), ("sick-2.txt", "app1\n")]
}

test "a key with no job ends the message too, but time, a resize or losing the focus doesn't" {
  var viewer = Viewer(parsed(eight_machines))
  before = viewer.press("")
  after = viewer.press("w")
  viewer.session.advance(1h)
  viewer.session.send_event(:focus_lost)
  viewer.session.resize((100, 24))
  expect viewer.press("").bottom_line() == after.bottom_line()
  viewer.session.resize((80, 24))
  expect viewer.press(each("z", "W", "\t", "\x17", "{escape}w")) == before and folder().size == 1
}

test "w saves a rack, and in a machine's details just that one" {
  var viewer = Viewer(parsed(eight_machines))
  expect viewer.press("++w++w").lines[1].starts_with("Machines that share each of its attributes")
  expect folder() == [("sick-1.txt", "web9\nweb10\n"), ("sick-2.txt", "web9\n")]
}

test "a tile with no sick machine makes no file" {
  var viewer = Viewer(parsed(eight_machines))
  shown = viewer.press("+{end}w")
  expect shown.path_line().starts_with("north › r2  ")
  expect shown.bottom_line() == "No sick machine in this tile" and folder().is_empty()
}

test "a machine that didn't report isn't saved or counted as sick" {
  var viewer = Viewer(parsed(eight_machines + "\nweb3,,north,r1,k1,v1\ndb4,silent,north,r2,k1,v1"))
  expect viewer.press("w").bottom_line() == "Wrote 3 sick machines to sick-1.txt"
  expect viewer.press("+{end}w").bottom_line() == "No sick machine in this tile"

  shown = viewer.press("+{end}+w")
  expect shown.machine_line().starts_with("◈ db4 ")
    and shown.bottom_line() == "No sick machine in this tile"
  expect folder() == [("sick-1.txt", sick_in_north)]
}

test "w follows the grouping" {
  var viewer = Viewer(parsed(eight_machines))
  expect viewer.press("gjjj\rw").title().ends_with("by version")
  expect folder() == [("sick-1.txt", "web9\napp1\n")]
}

test "files that are already there are left as they were" {
  io.save("sick-1.txt", "one")
  io.save("sick-3.txt", "three")
  var viewer = Viewer(parsed(eight_machines))
  expect viewer.press("ww").bottom_line() == "Wrote 3 sick machines to sick-4.txt"
  expect folder() == [
    ("sick-1.txt", "one"),
    ("sick-2.txt", sick_in_north),
    ("sick-3.txt", "three"),
    ("sick-4.txt", sick_in_north),
  ]
}

test "w does nothing in the help or the grouping menu" {
  var viewer = Viewer(parsed(eight_machines))
  opened = viewer.press(each("?", "g"))
  expect viewer.press("w") == opened and folder().is_empty()
}

test "the help gives w, and fits on 80 columns by 24 rows" {
  var viewer = Viewer(parsed(eight_machines))
  shown = viewer.press("?")
  for part in [
    " Help ",
    "w                   write the tile's sick machines to sick-N.txt",
    "close",
  ] {
    expect shown.contains(part)
  }
}

test "in a folder that can't be written to, w says why and the program goes on" {
  file_details.chmod(".", 0o555)
  var viewer = Viewer(parsed(eight_machines))
  expect viewer.press("w").bottom_line() == "Can't write sick-1.txt: access is denied"
  expect folder().is_empty() and not viewer.session.has_quit()

  file_details.chmod(".", 0o755)
  expect viewer.press("w").bottom_line() == "Wrote 3 sick machines to sick-1.txt"
}

fn numbered_lines(first: Int, last: Int) -> Text {
  List.filled_by(last - first + 1, at => "m{first + at}\n").join("")
}

test "w saves the selected tile whichever is ranked, and isn't a step to undo" {
  var text = "machine,health,building,row,rack,version\n"
  for at in 0..=4304 {
    word = if at < 1200 or 1300 <= at <= 1304 { "sick" } else { "healthy" }
    text.add("m{at},{word},b,r,k,{if at < 1300 { "new" } else { "old" }}\n")
  }

  var viewer = Viewer(parsed(text))
  expect viewer.press("1w").bottom_line() == "Wrote 1,200 sick machines to sick-1.txt"
  shown = viewer.press("i{end}w")
  expect shown.lines[1].contains("Suspects in #1")
  expect shown.bottom_line() == "Wrote 5 sick machines to sick-2.txt"

  expect not viewer.press("u").contains("#1")
  expect folder()
    == [("sick-1.txt", numbered_lines(0, 1199)), ("sick-2.txt", numbered_lines(1300, 1304))]
}

test "a name is saved whole, with ? for a line break" {
  long = "a".repeat(300)
  var viewer =
    Viewer(parsed("machine,health,building,row,rack\n{long},sick,b,r,k\n\"b\nc\",sick,b,r,k"))
  expect viewer.press("w").bottom_line() == "Wrote 2 sick machines to sick-1.txt"
  expect folder() == [("sick-1.txt", "{long}\nb?c\n")]
}

test "two names that the ? makes alike both have their line" {
  var viewer =
    Viewer(parsed("machine,health,building,row,rack\nb?c,sick,b,r,k\n\"b\nc\",sick,b,r,k"))
  expect viewer.press("w").bottom_line() == "Wrote 2 sick machines to sick-1.txt"
  expect folder() == [("sick-1.txt", "b?c\nb?c\n")]
}

// Returns the sick machines that share the selected one's address, down to the level that's shown.
fn plain_sick_in_tile(state: App) -> List<Machine> {
  tile = copy address(state, state.machine()).first_items(Int(state.level) + 1)
  state.snapshot.machines.filter(machine => {
    machine.health == :sick and address(state, machine).starts_with(tile)
  })
}

// Presses w after each of these keys, and then at each zoom further in.
fn expect_true_saves(whole: Fleet, presses: [Str]) {
  var viewer = Viewer(whole)
  for pressed in presses + ["", "+", "+", "+", "+"] {
    screen = viewer.press("{pressed}z")  // The z has no job, and ends the last message.
    (history, sick) = (viewer.state.history, plain_sick_in_tile(viewer.state))
    after = viewer.send("w")
    expect after.lines[..23] == screen.lines[..23] and viewer.state.history == history
    expect after.path_line().contains("  {sick.size} sick  ")
    if sick.is_empty() {
      expect after.bottom_line() == "No sick machine in this tile"
    } else {
      expect after.bottom_line().starts_with("Wrote {sick.size} sick machine")
      expect io.read_text("sick-1.txt") == sick.map(machine => "{machine.name}\n").join("")
      io.remove("sick-1.txt")
    }

    expect io.list_names(".").is_empty()
  }
}

test "w saves the sick machines that are counted below the wall, whatever is pressed" (
  first: Cluster,
  others: List<Cluster>,
  steps: List<Step>,
) {
  set_time_limit(120s)
  whole = fleet_of_clusters([first] + others.first_items(7))
  expect_true_saves(whole, steps.first_items(8).map(step => step.keys))
}

test "w saves just a block's own machines, through inner choices and releases" {
  expect_true_saves(layered_faults(), ["1", home, "i", "1", home, "l", "x", home, "l", "u"])
}
