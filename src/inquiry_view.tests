import csv
import ./outline { Outline }
import ./samples

// Returns a fleet whose only suspect has `odd` in both its attribute and its value.
fn fleet_with(odd: Str) -> Fleet {
  var writer = csv.Writer.for_programs(',')
  writer.write_row(["machine", "health", "building", "row", "rack", "a{odd}b"])
  for at in 0..20 {
    (word, value) = if at < 10 { ("sick", "c{odd}d") } else { ("ok", "fine") }
    writer.write_row(["m{at}", word, "b", "r", "k", value])
  }

  samples.parsed(writer.take_text())
}

// The wall and the status lines put their text straight on a frame.
fn expect_entries_as_elsewhere(odd: Str) {
  snapshot = fleet_with(odd)
  ranked = Inquiry.new(snapshot)
  chosen = Inquiry.new(snapshot, ranked.outline.after_choice(ranked.suspects[0].condition))
  for (inquiry, number) in [(ranked, "1"), (chosen, "#1")] {
    var session = ui.Session.new((200, 12)), elsewhere = Frame.new((200, 1))
    panel =
      session.render((edit provider) => with ui.View = edit provider { show(snapshot, inquiry) })
    elsewhere.put(0, 0, "{number} {ranked.suspects[0].condition.describe(snapshot)}", Style {})
    expect panel.text().lines().has(elsewhere.text())
  }
}

test "a suspect reads as it does elsewhere, with any control character in it" {
  set_time_limit(120s)
  for code in 0..0x3000 {
    if Char.of(u32(code)) is some(char) and char.is_unsafe_to_print() {
      expect_entries_as_elsewhere("{char}")
    }
  }
}

test "a suspect reads as it does elsewhere, with any mix of text and line endings" (
  parts: List<(Char, Bool, Bool)>,
) {
  odd = parts.first_items(3).map(((char, has_return, has_feed)) => {
    (if has_return { "\r" } else { "" }) + (if has_feed { "\n" } else { "{char}" })
  })

  expect_entries_as_elsewhere(odd.join(""))
}

test "however deep a block is, the panel has its whole number" {
  snapshot = fleet_with("")
  first = snapshot.machines[0]
  condition = Condition { first: first.features[3] }
  var deep = Outline.new()
  for _ in 0..20 { deep = deep.after_choice(condition).turned_to(first) }
  inquiry = Inquiry.new(snapshot, deep.turned_outward())

  var session = ui.Session.new((width, 200))
  panel =
    session.render((edit provider) => with ui.View = edit provider { show(snapshot, inquiry) })
  letters = panel.text().words().list().join("")
  number = "#1" + ".1".repeat(18)
  expect letters.starts_with("Suspectsin{number}There's") and letters.contains("Restof{number}-")
}
