import extra/tui

with TypeAhead = LastBytes {}

// Returns the keys that the widget library finds in these bytes, if they're read one at a time.
fn keys_in(bytes: [u8]) -> List<tui.Event> {
  var parser = tui.InputParser.new(1000), events = List<tui.Event>()
  for byte in bytes { parser.push(TypeAhead.separate([byte])) }
  parser.flush()
  while parser.next() is some(event) { events.push(event) }
  events.filter(event => event is :key(_, _))
}

test "Esc and any two characters arrive as typed, unless they start as an arrow does" {
  first = Char(u8(each(32..127)))
  for second in List.filled_by(95, at => Char(u8(32 + at))) {
    if first is '[' | 'O' and second is not 'e'..='z' { continue }
    expect keys_in("\x1b{first}{second}") == [:key(:char(first), :alt), :key(:char(second), :plain)]
  }
}

test "a terminal's own sequences are left as they are" {
  bytes = each("\x1b[A", "\x1bOD", "\x1b[1;5C", "\x1bOP", "\x1b[6~", "\x1b[<0;5;5m", "[x_P]é")
  expect TypeAhead.separate(bytes) == bytes.bytes
}
