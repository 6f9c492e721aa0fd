// Reads the screen, for the other modules' tests.
import extra/term_ui as ui
import extra/tui { Frame, Run }
import ./app { App }
import ./looks
import ./view

pub fn render(edit session: ui.Session, edit state: App) -> Text {
  frame = session.render((edit provider) => with ui.View = edit provider {
    view.show(edit state, :marks)
  })

  frame.text()
}

// Handles the keys that were sent, and returns the screen as it is when the specks have landed.
pub fn at_rest(edit session: ui.Session, edit state: App) -> Text {
  _ = render(edit session, edit state)
  state.flight = none
  render(edit session, edit state)
}

pub fn cut_out(line: Str, from: Size, to: Size) -> Text {
  line.pad_end(to).char_list()[from..to].map(char => "{char}").join("").trim()
}

// Returns each row's cells. The frame can't have wide characters.
pub fn cells(frame: Frame) -> List<List<Run>> {
  frame.runs().map(runs => {
    var row = runs.flat_map(run => run.text.char_list().map(char => Run { ..run, text: "{char}" }))
    row.grow_to(frame.columns, Run { text: " " })
    row
  })
}

pub fn count_diamonds(screen: Str) -> Size {
  screen.char_list().count(char => looks.is_diamond("{char}"))
}
