// Cuts a command line to fit its row in the list, so that the user can see why it matched.
import unicode
import extra/tui { Run, Style, display_width }
import ./outline { max_visible_bytes, visible_part }

// Returns at most `width` columns that have the last of the characters at `offsets`, which are in
// order and are highlighted.
pub fn excerpt(command: Str, offsets: [Size], width: Size) -> List<Run> {
  last = offsets.last() else return [Run { text: beginning(command) }]
  (_, end) = grapheme_at(command, last)
  rest = beginning(command[end..])
  if start_within(command[..end], width - min(rest.size, 1)) == 0 {
    return highlighted(command[..end], 0, offsets) + [Run { text: rest }]
  }

  // What follows the match gets half of the room that the match leaves.
  match_start = max(offsets[0], start_within(command[..end], width))
  spare = width - 1 - display_width(without_tabs(command[match_start..end]))
  after = tui.truncate(rest, max(spare / 2, 1))
  start = start_within(command[..end], width - 1 - display_width(after))
  [Run { text: "…" }] + highlighted(command[..end], start, offsets) + [Run { text: after }]
}

// The row cuts this further, unless it's mostly characters that have no width.
fn beginning(text: Str) -> Text {
  without_tabs(visible_part(text)) + if text.size > max_visible_bytes { "…" } else { "" }
}

// Returns the offset of the longest end of `text` that fits in `columns`.
fn start_within(text: Str, columns: Int) -> Size {
  tail = text.last_bytes(max_visible_bytes)
  var start = tail.size, left = columns
  while start > 0 {
    previous = unicode.grapheme_start(tail, start - 1)
    left -= display_width(without_tabs(tail[previous..start]))
    if left < 0 { break }
    start = previous
  }

  text.size - tail.size + start
}

// Returns `text` from `start` on, and picks out the characters at `offsets`.
fn highlighted(text: Str, start: Size, offsets: [Size]) -> List<Run> {
  var runs = List<Run>(), done = start
  for offset in offsets {
    // A character that's drawn from several parts would be wider if they were in different runs.
    (first, end) = grapheme_at(text, offset)
    if first < done { continue }
    style = Style { color: :cyan, bold: true }
    runs.push(Run { text: without_tabs(text[done..first]) })
    runs.push(Run { text: without_tabs(text[first..end]), style })
    done = end
  }

  runs + [Run { text: without_tabs(text[done..]) }]
}

// Returns where the grapheme that has this byte starts and ends.
fn grapheme_at(text: Str, offset: Size) -> (Size, Size) {
  start = unicode.grapheme_start(text, offset)
  grapheme = unicode.graphemes(text[start..]).first() else panic("a match is at a character")
  (start, start + grapheme.size)
}

// A tab's width depends on where it's drawn.
fn without_tabs(text: Str) -> Text { text.replace("\t", " ") }
