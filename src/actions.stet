// Obeys the keys, unless a dialog is open to take them.
import extra/term_ui as ui
import ./app { App }
import ./inquiry_view
import ./keys { Command }
import ./page { Page }
import ./saving

// The view lists a machine's details under this name, so that up and down can scroll them.
pub const details_scroll_name = "details"

// `page` has to be the one on the screen, since the arrows go by its rows and columns.
pub fn handle_keys(edit app: App, page: Page) {
  ui.intercept_keys(event => {
    if event is :key(_, _) { app.message = none }
    if app.dialog is not none { return false }
    command = keys.command_for(event) else return false
    obey(edit app, command, page)
    true
  })
}

fn obey(edit app: App, command: Command, page: Page) {
  // Nobody has to wait for the specks to land.
  app.flight = none
  match command {
    :move(:up) if app.level == :details => ui.scroll_by(details_scroll_name, -1)
    :move(:down) if app.level == :details => ui.scroll_by(details_scroll_name, 1)
    :move(move) => app.move(move, page)
    :next_sick(direction) => app.select_next_sick(direction)
    :zoom_in => app.zoom_in()
    :zoom_out => app.zoom_out()
    :regroup => app.dialog = :grouping(app.grouping)
    :explain(place) => app.explain(place)
    :look_inside => app.look_inside()
    :look_outward => app.look_outward()
    :release => app.release()
    :undo => app.undo()
    :save => app.message = saving.save_tile(app)
    :scroll_suspects(rows) => ui.scroll_by(inquiry_view.scroll_name, rows)
    :help => app.dialog = :help
    :quit => ui.quit()
  }
}
