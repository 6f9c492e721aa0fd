// Fits the names on a page into their tiles, and keeps what tells them apart.
import unicode
import extra/tui

// Returns a heading of at most `width` columns for each of a page's names.
pub fn fit(names: [Text], width: Size) -> List<Text> {
  split_names = names.map(name => pieces_of(name))
  start = shared_start(split_names)
  end = shared_start(split_names.map(pieces => pieces[start..].reversed()))
  List.filled_by(names.size, at => {
    if tui.display_width(names[at]) <= width { return copy names[at] }
    cut_middle(without_ends(split_names[at], start, end), width)
  })
}

// Splits a name into its words, and the single characters between them.
fn pieces_of(name: Str) -> List<Text> {
  var pieces = List<Text>()
  for grapheme in unicode.graphemes(name) {
    if is_word(grapheme) and pieces.last() is some(last) and is_word(last) {
      pieces[pieces.size - 1].add(grapheme)
    } else {
      pieces.push(grapheme)
    }
  }

  pieces
}

fn is_word(piece: Str) -> Bool {
  piece.chars.first() is some(first) and (unicode.is_letter(first) or unicode.is_digit(first))
}

// Returns how many pieces all of the names start with. Without a word among them, as with the # of
// the blocks, there's nothing to leave out.
fn shared_start(split_names: [List<Text>]) -> Size {
  first = split_names.first() else return 0
  var count = first.size
  for pieces in split_names { count = first[..count].common_prefix(pieces).size }
  if first[..count].any(piece => is_word(piece)) { count } else { 0 }
}

// A name stays whole if none of it would be left, as when it's alone on its page.
fn without_ends(pieces: [Text], start: Size, end: Size) -> Text {
  own = pieces[start..pieces.size - end]
  if own.is_empty() { return pieces.join("") }
  ellipsis_for(start) + own.join("") + ellipsis_for(end)
}

fn ellipsis_for(left_out: Size) -> Str {
  if left_out > 0 { "…" } else { "" }
}

// The end is measured in its place, since a tab's width depends on what's before it.
fn cut_middle(text: Str, width: Size) -> Text {
  if tui.display_width(text) <= width { return text }
  head = tui.truncate(text, min(width / 2 + 1, width))
  graphemes = unicode.graphemes(text).list()
  cuts = List.filled_by(graphemes.size, at => at)
  cut = cuts.partition_point(at => tui.display_width(head + graphemes[at..].join("")) > width)
  head + graphemes[cut..].join("")
}
