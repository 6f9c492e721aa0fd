// A Session runs the view with no terminal.
import ./demo
import ./snapshot

// The demo, with 12,000 machines.
fn small_demo() -> App { App.new(snapshot.parse(demo.snapshot(3))) }

fn render(edit session: ui.Session, edit state: App) -> Text {
  frame =
    session.render((edit provider) => with ui.View = edit provider { show(edit state, :marks) })

  frame.text()
}

// Returns the text on the screen after these keys are typed.
fn screen_after(keys: Str, size: (Int, Int) = (100, 30)) -> Text {
  var state = small_demo(), session = ui.Session.new(size)
  _ = render(edit session, edit state)
  session.send_keys(keys)
  render(edit session, edit state)
}

test "the wall opens on the buildings, with the three counts and a sick machine selected" {
  screen = screen_after("")
  expect screen.starts_with("12,000 machines  163 sick  11,508 healthy  329 silent")
  expect screen.contains("◆ m003040 sick in east/r01/k01")
  for name in ["east", "north", "south", "west"] { expect screen.contains(name) }
}
