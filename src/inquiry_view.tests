import csv
import ./health { Health }
import ./keyboard { Step }
import ./outline { Outline }
import ./samples { Server, cluster, fleet_of, fleet_of_clusters, parsed }
import ./screens { Screen }
import ./viewer { Rows, Viewer, small_demo }

// Returns a fleet whose only suspect has `odd` in both its attribute and its value.
fn fleet_with(odd: Str) -> Fleet {
  var writer = csv.Writer.for_programs(',')
  writer.write_row(["machine", "health", "building", "row", "rack", "a{odd}b"])
  for at in 0..20 {
    (word, value) = if at < 10 { ("sick", "c{odd}d") } else { ("ok", "fine") }
    writer.write_row(["m{at}", word, "b", "r", "k", value])
  }

  parsed(writer.take_text())
}

// The wall and the status lines put their text straight on a frame.
fn expect_entries_as_elsewhere(odd: Str) {
  snapshot = fleet_with(odd)
  ranked = Inquiry.new(snapshot)
  chosen = Inquiry.new(snapshot, ranked.outline.after_choice(ranked.suspects[0].condition))
  for (inquiry, number) in [(ranked, "1"), (chosen, "#1")] {
    var session = ui.Session.new((200, 12)), elsewhere = Frame.new((200, 1))
    panel =
      session.render((edit provider) => with ui.View = edit provider { show(snapshot, inquiry) })
    elsewhere.put(0, 0, "{number} {ranked.suspects[0].condition.describe(snapshot)}", Style {})
    expect panel.text().lines().has(elsewhere.text())
  }
}

test "a suspect reads as it does elsewhere, with any control character in it" {
  set_time_limit(120s)
  for code in 0..0x3000 {
    if Char.of(u32(code)) is some(char) and char.is_unsafe_to_print() {
      expect_entries_as_elsewhere("{char}")
    }
  }
}

test "a suspect reads as it does elsewhere, with any mix of text and line endings" (
  parts: List<(Char, Bool, Bool)>,
) {
  odd = parts.first_items(3).map(((char, has_return, has_feed)) => {
    (if has_return { "\r" } else { "" }) + (if has_feed { "\n" } else { "{char}" })
  })

  expect_entries_as_elsewhere(odd.join(""))
}

test "a line break in a suspect is shown as ?, before and after it's chosen" {
  var text = "machine,health,building,row,rack,note\n"
  for at in 0..400 {
    text.add(if at < 58 { "m{at},sick,b,r,k,\"disk\nfail\"\n" } else { "m{at},ok,b,r,k,ok\n" })
  }

  var viewer = Viewer(parsed(text))
  for (pressed, number) in [("", "1"), ("1", "#1")] {
    expect viewer.send(pressed).panel().has("{number} note=disk?fail")
  }
}

test "however deep a block is, the panel has its whole number" {
  snapshot = fleet_with("")
  first = snapshot.machines[0]
  condition = Condition { first: first.features[3] }
  var deep = Outline.new()
  for _ in 0..20 { deep = deep.after_choice(condition).turned_to(first) }
  inquiry = Inquiry.new(snapshot, deep.turned_outward())

  var session = ui.Session.new((width, 200))
  panel =
    session.render((edit provider) => with ui.View = edit provider { show(snapshot, inquiry) })
  letters = panel.text().words().list().join("")
  number = "#1" + ".1".repeat(18)
  expect letters.starts_with("Suspectsin{number}There's") and letters.contains("Restof{number}-")
}

test "the panel says why it has no suspects" (health: Health) {
  server = Server { health, building: 0, row: 0, rack: 0, feed: 0, version: 0 }
  reason = if health == :sick { "There's no healthy machine" } else { "There's no sick machine" }
  expect Viewer(fleet_of([server])).after("").contains(reason)
}

test "silent machines are no healthy ones to compare with" {
  viewer = Viewer(fleet_of_clusters([cluster(0, 0, (5, 0, 5))]))
  expect viewer.after("").contains("There's no healthy machine")
}

test "the suspects scroll on a short screen" {
  viewer = small_demo((80, 12))
  expect not viewer.after("1").contains("Leftovers")
  expect viewer.after("1]]]]]").contains("Leftovers")
}

test "the next ranking is shown from its top, though the last one was scrolled" {
  expect small_demo((80, 12)).after("1]]]]]1").contains(" 1 rack=east/r02/k04")
}

test "when the ranking changes, the screen is as if nothing had been scrolled" (
  steps: List<Step>,
  rows: Rows,
) {
  set_time_limit(120s)
  whole = fleet_of_clusters([
    cluster(0, 0, (25, 0, 1)),
    cluster(0, 1, (0, 25, 1)),
    cluster(0, 1, (0, 25, 1)),
    cluster(1, 1, (15, 5, 1)),
    cluster(2, 2, (8, 12, 1)),
  ])

  var viewer = Viewer(whole, (80, rows))

  // Whatever the steps are, it ends by choosing a suspect, looking in and out, and undoing.
  for step in steps.first_items(20) + [:explain, :look_inside, :look_outward, :undo] {
    before = viewer.state.inquiry
    screen = viewer.send("]]" + step.keys)
    if viewer.state.inquiry != before {
      var fresh = Viewer.undrawn(viewer.state, (80, rows))
      expect screen == Screen.of(fresh.frame())
    }
  }
}
