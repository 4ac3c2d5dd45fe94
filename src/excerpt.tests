import extra/fuzzy
import extra/term_ui as ui

// Draws the excerpt as the list does, and returns its runs.
fn drawn(command: Str, offsets: [Size], width: Size) -> List<Run> {
  var session = ui.Session.new((width, 1))
  frame = session.render((edit provider) => with ui.View = edit provider {
    ui.styled_text(excerpt(command, offsets, width), wraps: false)
  })

  frame.runs()[0]
}

// Returns 16 columns, with what's highlighted in brackets.
fn shown(command: Str, query: Str) -> Text {
  drawn(command, fuzzy.query(query).match_offsets(command), 16)
    .map(run => if run.style.bold { "[{run.text}]" } else { run.text })
    .join("")
    .trim_end()
}

test shown {
  "0123456789abcdef", "f"                      => "0123456789abcde[f]"
  "0123456789abcdefg", ""                      => "0123456789abcde…"
  "0123456789abcdefg", "e"                     => "0123456789abcd[e]…"
  "0123456789abcdefg", "f"                     => "…23456789abcde[f]g"
  "0123456789abcdefg", "g"                     => "…23456789abcdef[g]"
  "0123456789abcdefghijklmnopqrstuvwxyz", "jk" => "…cdefghi[jk]lmnop…"
  "0123456789abcdefghijklmnopqrstuvwxyz", "0k" => "…789abcdefghij[k]…"
  "一二三四五六七八九十百千万", "九"           => "…五六七八[九]十百…"
  "\t\t\t\t\t\t\t\t\t\t\t\t\t\t\ta\tb", "b"    => "…            a [b]"
}

test "a match in part of a character doesn't push the last match out" {
  expect shown("0123456789a👩‍🚀👩‍🚀Z", "🚀🚀Z").ends_with("Z]")
}

test "a cut is marked, even among characters that have no width" {
  expect shown("ab" + "\u{200b}".repeat(1000) + "c", each("", "a")).ends_with("…")
}

// Narrow and wide characters, ones with no width, and control characters.
const pieces: List<Text> = [
  "a",
  "bcd",
  " ",
  "\t",
  "\r\n",
  "\x1b",
  "é",
  "e\u{301}",
  "界",
  "👩‍🚀",
  "🇳🇴",
  "\u{200b}",
]

type Width = Size where 4 <= it <= 60

test "the last match always shows, and each cut is marked" (
  before: List<u8>,
  after: List<u8>,
  marks: List<u16>,
  width: Width,
) {
  head = "^" + before.map(pick => pieces[pick % pieces.size]).join("")
  command = head + "Z" + after.map(pick => pieces[pick % pieces.size]).join("") + "$"
  earlier = marks.map(mark => head.first_bytes(mark % head.size).size)
  runs = drawn(command, Set.of(earlier + [head.size]).map(at => Size(at)).sorted(), width)
  expect runs.any(run => run.style.bold and run.text.contains("Z"))

  text = runs.map(run => run.text).join("").trim_end()
  expect text.starts_with("^") or text.starts_with("…")
  expect text.ends_with("$") or text.ends_with("…")
  if command.size <= max_visible_bytes {
    expect text.contains("…") == (display_width(without_tabs(command)) > width)
  }
}

test "highlighting keeps any command line whole" (command: Text, query: Text, skipped: u8) {
  for typed in [query, command.last_bytes(skipped % 4)] {
    runs = highlighted(command, 0, fuzzy.query(typed).match_offsets(command))
    expect runs.map(run => run.text).join("") == command.replace("\t", " ")
  }
}
