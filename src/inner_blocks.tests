// What the keys for inner blocks do, as read from the screen.
import ./fleet { Fleet }
import ./keyboard { end, home }
import ./samples { Batch, fleet_of_batches }
import ./screens { Screen }
import ./viewer { Viewer }

// A kernel with a card is the best suspect, and it takes a third attribute to narrow that down.
fn three_way_fault() -> Fleet {
  batches = [
    Batch { values: "new,x,v2,ok", sick: 200, healthy: 100, silent: 3 },
    Batch { values: "new,x,v2,bad", sick: 30 },
    Batch { values: "new,x,v1,ok", healthy: 400, silent: 5 },
    Batch { values: "new,x,v1,bad", sick: 10 },
    Batch { values: "old,y,v1,bad", sick: 20, healthy: 5, silent: 1 },
    Batch { values: "new,y,v2,ok", healthy: 2000 },
    Batch { values: "old,x,v2,ok", healthy: 2000 },
    Batch { values: "old,y,v1,ok", healthy: 2000 },
  ]

  fleet_of_batches(batches, "kernel,nic,version,disk")
}

// There's room for each tile's whole name, and for the whole panel.
const roomy = (200, 50)

fn screen_after(keys: Str, size: (Int, Int) = roomy) -> Screen {
  Viewer(three_way_fault(), size).after(keys)
}

fn panel_after(keys: Str) -> List<Text> { screen_after(keys).entries() }

fn wall_after(keys: Str) -> List<Text> { screen_after(keys).without_panel() }

// Returns the selected tile's name and counts, from the line below the wall.
fn tile_in(screen: Screen) -> Text {
  (name, some(counts)) = screen.path_line().cut_text("  ") else panic("it has no counts")
  words = counts.words().list()
  "{name} {words[0]}/{words[2]}/{words[4]}"
}

// Returns the selected machine's name, and its tile.
fn selection_after(keys: Str) -> (Text, Text) {
  screen = screen_after(keys)
  (screen.machine_line().words().list()[1], tile_in(screen))
}

// Visits each tile in turn, and checks that the wall has a heading with its name.
fn tiles_after(keys: Str) -> List<Text> {
  var tiles = List<Text>()
  loop {
    screen = screen_after(keys + home + "l".repeat(tiles.size))
    tile = tile_in(screen)
    if tiles.has(tile) { return tiles }
    expect screen.wall().any(line => line.contains(tile.cut_last(' ').0))
    tiles.push(tile)
  }
}

const no_sick: List<Text> = ["Suspects", "There's no sick machine to", "explain."]

test "i ranks a block's machines and o the leftovers, and neither changes the wall" {
  expect tiles_after("11")
    == ["#1 kernel=new + nic=x 240/500/8", "#2 disk=bad 20/5/1", "rest of b 0/6,000/0"]
  explained: List<Text> = [
    "Explained",
    "#1 kernel=new + nic=x 240/500/8",
    "#2 disk=bad 20/5/1",
    "Leftovers 0/6,000/0",
  ]
  inside: List<Text> = ["Suspects in #1", "1 version=v2 230/100/3", "2 disk=bad 40/0/0"]
  expect panel_after("11i") == inside + explained
  expect panel_after("11io") == no_sick + explained
  expect wall_after("11i") == wall_after("11") and screen_after("11io") == screen_after("11")
  expect wall_after("11+ni") == wall_after("11+n")
    and screen_after("11+nio") == screen_after("11+n")
}

test "choosing inside a block makes an inner block, and the rest of the block is ranked" {
  expect tiles_after("11i1") == [
    "#1.1 version=v2 230/100/3",
    "rest of #1 kernel=new + nic=x 10/400/5",
    "#2 disk=bad 20/5/1",
    "rest of b 0/6,000/0",
  ]

  expect panel_after("11i1") == [
    "Suspects in #1",
    "1 disk=bad 10/0/0",
    "Explained",
    "#1 kernel=new + nic=x 240/500/8",
    "#1.1 version=v2 230/100/3",
    "Rest of #1 10/400/5",
    "#2 disk=bad 20/5/1",
    "Leftovers 0/6,000/0",
  ]

  expect selection_after("11i1") == ("m0", "#1.1 version=v2 230/100/3")
}

test "the reason for having no suspects is about the ranked block, and not the leftovers" {
  panel = panel_after("11i1i1")
  expect panel[0] == "Suspects in #1.1"
  expect panel[1..4].join(" ")
    == "Nothing separates the sick from the healthy better than luck would."
  expect panel.has("Rest of #1.1 200/100/3") and panel.has("Leftovers 0/6,000/0")
}

test "an inner choice or a release zooms out and goes back to buildings" {
  expect screen_after("11i1" + "gjjjjj\r+" + "x") == screen_after("11i1x")
  expect screen_after("11i" + "gjjjjj\r+" + "1") == screen_after("11i1")
}

test "moving, zooming and regrouping don't change what's ranked" {
  for moves in [end, "{end}+", "{end}+gjjjjj\r"] {
    expect panel_after("11i{moves}") == panel_after("11i")
  }

  expect screen_after("11i{end}+gjjjjj\r").title().ends_with("by version")
  expect panel_after("11i{end}+gjjjjj\ri") == panel_after("11")
}

test "releasing a block lets its own machines go to a later block, or the leftovers" {
  expect tiles_after("11i1x")
    == ["#1.1 version=v2 230/100/3", "#2 disk=bad 30/5/1", "rest of b 0/6,400/5"]
  expect panel_after("11i1x")
    == no_sick + [
      "Explained",
      "#1 kernel=new + nic=x 230/100/3",
      "#1.1 version=v2 230/100/3",
      "Rest of #1 released",
      "#2 disk=bad 30/5/1",
      "Leftovers 0/6,400/5",
    ]

  expect screen_after("11i1x")
    .title()
    .starts_with("6,774 machines  260 sick  6,505 healthy  9 silent")
}

test "u takes back each choice or release, and shows the ranking that it was made from" {
  expect screen_after("11i1xu") == screen_after("11i1")
  expect screen_after("11i1xuu") == screen_after("11i")
  expect panel_after("11i1xuuu") == [
    "Suspects",
    "1 disk=bad 20/5/1",
    "Explained",
    "#1 kernel=new + nic=x 240/500/8",
    "Leftovers 20/6,005/1",
  ]

  expect tiles_after("11i1xuuu") == ["#1 kernel=new + nic=x 240/500/8", "rest of b 20/6,005/1"]
}

test "releasing an inner block gives its own machines back to the block around it" {
  expect panel_after("11i1i")[..3] == ["Suspects in #1.1", "1 disk=bad 30/0/0", "Explained"]
  rest = "rest of #1 kernel=new + nic=x 210/500/8"
  expect tiles_after("11i1i1x")
    == ["#1.1.1 disk=bad 30/0/0", rest, "#2 disk=bad 20/5/1", "rest of b 0/6,000/0"]
  expect panel_after("11i1i1x")[..4]
    == ["Suspects in #1", "1 version=v2 200/100/3", "2 disk=bad 10/0/0", "Explained"]
  expect selection_after("11i1i1x") == ("m0", rest)
}

test "turning outward passes over a released block, whose suspect can be chosen again" {
  expect panel_after("11i1xi1")[0] == "Suspects in #1.1"
    and panel_after("11i1xi1o")[0] == "Suspects"
  expect tiles_after("11i1xi1x")
    == ["#1.1.1 disk=bad 30/0/0", "#2 disk=bad 30/5/1", "rest of b 200/6,500/8"]
  expect selection_after("11i1xi1x") == ("m0", "rest of b 200/6,500/8")
  expect panel_after("11i1xi1x")[..2] == ["Suspects", "1 kernel=new + nic=x 200/500/8"]
  expect selection_after("11i1xi1x1") == ("m0", "#3 kernel=new + nic=x 200/500/8")
}

test "with no block, i, o and x do nothing, and i and o aren't steps to undo" {
  expect screen_after(each("i", "o", "x", "1iu", "1ioiu", "1ixu")) == screen_after("")
}

test "x does nothing in the leftovers, or in a block with no inner block" {
  before = each("1i", "1i+", "11i1o", "11i1o+")
  expect screen_after("{before}x") == screen_after(before)
}

test "each new ranking is shown from its top, and one that stays isn't scrolled" {
  short = (80, 10)
  for (before, key) in [("11", "i"), ("11i", "o"), ("11i", "1"), ("11i1", "x"), ("11i1x", "u")] {
    expect screen_after("{before}]]", short) != screen_after(before, short)
    expect screen_after("{before}]]{key}", short) == screen_after(before + key, short)
  }

  for (before, key) in [("11i]]", "i"), ("11i]]", "x"), ("11]]", "o")] {
    expect screen_after(before + key, short) == screen_after(before, short)
  }
}
