// The boxes that open over the wall.
import extra/term_ui as ui
import extra/tui { Run }
import ./app { App }
import ./fleet { AttributeId }
import ./health { Health }
import ./keys
import ./picture
import ./shade { Ink, Shade }

pub fn show(edit app: App, ink: Ink) {
  match app.dialog {
    some(:grouping(highlighted)) => grouping_menu(edit app, highlighted)
    some(:help) => help(edit app, ink)
    none => {}
  }
}

fn grouping_menu(edit app: App, highlighted: AttributeId) {
  count = app.snapshot.attributes.size
  ui.dialog("grouping", "Group by", width: :fixed(36), () => {
    var choice = ui.list("attributes", count, highlighted, height: :at_most(16), attribute => {
      ui.label(app.snapshot.attributes[attribute])
    })

    if ui.is_pressed(:char('j')) and choice + 1 < count { choice += 1 }
    if ui.is_pressed(:char('k')) and choice > 0 { choice -= 1 }
    app.dialog = :grouping(choice)
    if ui.is_pressed(:enter, help: "regroup") {
      app.group_by(choice)
      app.dialog = none
    }

    closing_keys(edit app)
  })
}

fn help(edit app: App, ink: Ink) {
  ui.dialog("help", "Help", width: :fixed(72), () => {
    for (key, meaning) in keys.help { ui.label("{key.pad_end(20)}{meaning}") }
    ui.separator()
    for kind in health.worst_first {
      shades = Shade.all.filter(each => each.health == kind)
      swatches = shades.map(each => picture.swatch(each, ink))
      ui.styled_text(swatches + [Run { text: " ".repeat(7 - shades.size) + legend(kind) }])
    }

    ui.label(selection_legend(ink))
    closing_keys(edit app)
  })
}

table legend(health: Health) -> Str {
  :sick    => "some of the dot's machines are sick, from a few to most"
  :silent  => "none is known to be sick, but some or most didn't report"
  :healthy => "all of them are healthy"
}

table selection_legend(ink: Ink) -> Str {
  :colors => "◆      the selected machine"
  :marks  => "◆◈◇    the selected machine, on a sick, silent or healthy cell"
}

fn closing_keys(edit app: App) {
  if ui.is_pressed(:escape, help: "close") or ui.is_pressed(:char('q')) { app.dialog = none }
  ui.key_help()
}
