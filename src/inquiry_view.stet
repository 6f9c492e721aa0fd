// The panel beside the wall, with the ranked suspects and what has been explained.
import extra/term_ui as ui
import extra/tui { Frame, Run, Style }
import ./fleet { Fleet }
import ./health { Tally }
import ./inquiry { Inquiry }
import ./shade
import ./suspect { Condition }

pub const width = 32
pub const scroll_name = "inquiry"

const percent_width = 5
const column_width = 8

const heading = Style { bold: true, underline: true }
const dim = Style { dim: true }

pub fn show(snapshot: Fleet, inquiry: Inquiry) {
  if inquiry.outline.ranked_block() is some(ranked) {
    // This wraps, since the start of a block's number is the number of another.
    ui.text("Suspects in {ranked.label()}", style: heading)
  } else {
    ui.label("Suspects", style: heading)
  }

  if inquiry.suspects.is_empty() {
    ui.text(why_no_suspects(inquiry.ranked_tally()))
  } else {
    column_titles()
  }

  // Each ranking is shown from its top, since that's where its best suspect is.
  if ui.has_changed("ranking", ranking_key(inquiry)) { ui.scroll_to(scroll_name, 0) }
  ui.scroll(scroll_name, () => {
    for at, each in inquiry.suspects { entry(snapshot, "{at + 1}", each.condition, each.matching) }
    if not inquiry.outline.blocks.is_empty() { explained(snapshot, inquiry) }
  })
}

// This changes with each choice, and whenever the ranking turns elsewhere, as after a release.
fn ranking_key(inquiry: Inquiry) -> Text {
  "{inquiry.outline.blocks.size} {inquiry.outline.ranked_block()?.label() else ""}"
}

fn why_no_suspects(ranked: Tally) -> Str {
  if ranked.sick == 0 { return "There's no sick machine to explain." }
  if ranked.healthy == 0 { return "There's no healthy machine to compare with." }
  "Nothing separates the sick from the healthy better than luck would."
}

fn explained(snapshot: Fleet, inquiry: Inquiry) {
  ui.label("")
  ui.label("Explained", style: heading)
  column_titles()
  blocks_inside([], snapshot, inquiry)
  ui.label("Leftovers")
  counts(inquiry.leftovers)
}

// Lists the blocks that are directly inside this number, each followed by its own inner blocks.
fn blocks_inside(outer: [Size], snapshot: Fleet, inquiry: Inquiry) {
  blocks = inquiry.outline.blocks
  for id, each in blocks {
    if not each.is_directly_inside(outer) { continue }
    entry(snapshot, each.label(), each.condition, inquiry.included[id])
    if not each.has_inner(blocks) { continue }
    blocks_inside(each.number, snapshot, inquiry)
    if each.is_released {
      ui.text("Rest of {each.label()} released")
    } else {
      ui.text("Rest of {each.label()}")
      counts(inquiry.owned[id])
    }
  }
}

fn column_titles() {
  titles = health.count_order.map(kind => kind.name.pad_start(column_width)).join("")
  ui.label("rate".pad_start(percent_width) + titles, style: dim)
}

fn entry(snapshot: Fleet, number: Str, condition: Condition, counted: Tally) {
  label = "{number} "
  line = on_one_line(label + condition.describe(snapshot))
  ui.styled_text([
    Run { text: label, style: Style { color: :yellow, bold: true } },
    Run { text: line.trim_prefix(label) },
  ])

  counts(counted)
}

// Returns text as the rest of the screen shows it, with ? for a line break. An entry wraps when
// it's long, and so it would otherwise start a new row there.
fn on_one_line(text: Str) -> Text {
  var frame = Frame.new((tui.display_width(text), 1))
  frame.put(0, 0, text, Style {})
  frame.text()
}

fn counts(counted: Tally) {
  percent = Run { text: counted.sick_percent().pad_start(percent_width), style: dim }
  cells = health.count_order.map(kind => {
    text = counted.count(kind).with_commas().pad_start(column_width - 1)
    Run { text: " {text}", style: shade.text_style(kind) }
  })

  ui.styled_text([percent] + cells, wraps: false)
}
