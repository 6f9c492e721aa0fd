// What the screen shows, and what each key does.
import extra/term_ui as ui
import extra/tui { Run, Style }
import ./app { App }
import ./health { Health, Tally }
import ./mosaic { Positive }
import ./shade { Ink }
import ./wall_view
import ./fleet

const bold = Style { bold: true }
const dim = Style { dim: true }

// This runs again after every key, so the state only changes inside a handler.
pub fn show(edit app: App, ink: Ink) {
  title_line(app)
  ui.with_size((columns, rows) => {
    if Positive.of(columns) is some(width) and Positive.of(rows) is some(height) {
      wall_area(app, ink, width, height)
    }
  })

  machine_line(app)
  if ui.is_pressed(:char('q'), help: "quit") { ui.quit() }
  ui.key_help()
}

fn line(take runs: List<Run>) { ui.styled_text(runs, wraps: false) }

fn title_line(app: App) {
  counted = app.wall.tally(app.wall.whole())
  title = Run { text: counted.total().with_noun("machine", "machines"), style: bold }
  line([title] + count_runs(counted) + [Run { text: " (didn't report)", style: dim }])
}

fn count_runs(counted: Tally) -> List<Run> {
  kinds: List<Health> = [:sick, :healthy, :silent]
  kinds.map(kind => {
    Run { text: "  {counted.count(kind).with_commas()} {kind.name}", style: shade.text_style(kind) }
  })
}

fn wall_area(app: App, ink: Ink, width: Positive, height: Positive) {
  page = app.page(width, height)
  ui.canvas((edit frame) => {
    wall_view.draw(edit frame, app.snapshot.value, app.wall.value, page, app.position(), ink)
  })
}

fn machine_line(app: App) {
  machine = app.machine()
  line([
    Run { text: "◆ {machine.name} ", style: bold },
    Run { text: machine.health.name, style: shade.text_style(machine.health) },
    Run { text: " in {app.snapshot.full_name(machine.features[fleet.rack])}" },
  ])
}
