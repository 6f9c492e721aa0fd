// Lays out the screen, and draws the lines around the wall and a machine's details.
import extra/term_ui as ui
import extra/tui { Run, Style }
import ./actions
import ./app { App }
import ./dialogs
import ./fleet
import ./flight
import ./health { Tally }
import ./inquiry_view
import ./keys
import ./page { Page }
import ./shade { Ink }
import ./tile_names
import ./wall_view

// The title is above the wall, and the path, the machine and the keys are below it.
const text_rows = 4

// On a very narrow screen, a name keeps this many columns before what follows it gets any.
const shortest_name = 20

const bold = Style { bold: true }
const dim = Style { dim: true }

// This runs again after every key, so the state only changes inside a handler.
pub fn show(edit app: App, ink: Ink) {
  ui.with_size((columns, rows) => {
    panel_width = min(inquiry_view.width, columns / 2)

    // The title, the wall and the keys all go by this one page. It has at least one cell, so that
    // the keys still work on a terminal that's too small to show any of the wall.
    page = app.page(max(columns - panel_width, 1), max(rows - text_rows, 1))
    title_line(app, page)
    ui.row(height: :fill, () => {
      ui.column(width: :fill, () => {
        if app.level == :details { details(app) } else { wall_area(app, page, ink) }
      })

      ui.column(width: :fixed(panel_width), padding: (1, 0), () => {
        inquiry_view.show(app.snapshot.value, app.inquiry)
      })
    })

    path_line(app, columns)
    machine_line(app, ink, columns)
    bottom_line(app)
    actions.handle_keys(edit app, page)
  })

  dialogs.show(edit app, ink)
  if app.flight is some(current) and ui.every("flight", flight.frame_time) {
    app.flight = current.next()
  }
}

fn line(take runs: List<Run>) { ui.styled_text(runs, wraps: false) }

fn title_line(app: App, page: Page) {
  counted = app.wall.tally(app.wall.whole())
  title = Run { text: counted.total().with_noun("machine", "machines"), style: bold }

  // The attribute comes last, since its name may be too long for the line.
  var remark = "  "
  if page.page_count() > 1 { remark.add("page {page.number()} of {page.page_count()}, ") }
  remark.add("by {app.snapshot.attributes[app.grouping]}")
  line([title] + count_runs(counted) + [Run { text: remark, style: dim }])
}

fn count_runs(counted: Tally) -> List<Run> {
  health.count_order.map(kind => {
    Run { text: "  {counted.count(kind).with_commas()} {kind.name}", style: shade.text_style(kind) }
  })
}

// Returns how wide a name can be without pushing what follows it off the screen.
fn room_before(following: [Run], columns: Size) -> Size {
  max(columns - tui.row_width(following), shortest_name)
}

// Names the groups that the selected tile is in, and counts its machines.
fn path_line(app: App, columns: Size) {
  names = tile_names.path_to(app.snapshot.value, app.wall.value, app.level, app.position())
  counts = count_runs(app.wall.tally(app.tile()))
  line([Run { text: short_path(names, room_before(counts, columns)), style: bold }] + counts)
}

// Leaves out the outer groups first, so that the tile's own name is the last to be cut.
fn short_path(names: [Text], room: Size) -> Text {
  var path = names.join(" › ")
  for first in 1..names.size {
    if tui.display_width(path) > room { path = "… › " + names[first..].join(" › ") }
  }

  tui.truncate(path, room)
}

fn wall_area(app: App, page: Page, ink: Ink) {
  ui.canvas(width: :fixed(page.grid.width), height: :fixed(page.grid.height), (edit frame) => {
    wall_view.draw(
      edit frame,
      app.snapshot.value,
      app.wall.value,
      page,
      app.position(),
      ink,
      app.flight,
    )
  })
}

// Lists the selected machine's attributes, and how the machines that share each one are doing.
fn details(app: App) {
  ui.label("Machines that share each of its attributes", style: Style { ..bold, underline: true })
  ui.scroll(actions.details_scroll_name, () => {
    for feature in app.machine().features {
      counted = app.feature_tallies.value[feature]
      line([Run { text: app.snapshot.describe(feature), style: bold }])
      line([Run { text: "  {counted.sick_percent().pad_start(5)}" }] + count_runs(counted))
    }
  })
}

fn machine_line(app: App, ink: Ink, columns: Size) {
  machine = app.machine()
  name = "{shade.diamond(machine.health, ink)} {machine.name}"
  state = Run { text: " {machine.health.name} ", style: shade.text_style(machine.health) }
  line([
    Run { text: tui.truncate(name, room_before([state], columns)), style: bold },
    state,
    Run { text: if machine.health == :silent { "(didn't report) " } else { "" } },
    Run { text: "in {app.snapshot.full_name(machine.features[fleet.rack])}" },
  ])
}

fn bottom_line(app: App) {
  if app.message is some(message) { ui.label(message) } else { ui.label(keys.reminder, style: dim) }
}
