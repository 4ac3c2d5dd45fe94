// These tests run the view with no terminal, on a simulated kernel.
import unix { FakeProcess, Process, ProcessControl }
import ./kernel { FakeKernel }
import ./process_table { ProcessTable, take_snapshot }
import ./samples { row }

with Process = FakeProcess.new(), ProcessTable, ProcessControl = FakeKernel.new()

type Screen { app: App, session: ui.Session }

// Starts the interface on a machine that's running a build.
fn Screen.new() -> Screen {
  ProcessTable.start(row(10, 1, "make all"))
  ProcessTable.start(row(11, 10, "sh -c cc"))
  ProcessTable.start(row(12, 11, "cc main.c"))
  ProcessTable.start(row(13, 10, "ld main.o"), :stubborn)
  ProcessTable.start(row(20, 1, "sshd"))
  ProcessTable.start(row(4242, 20, "reaper"))
  var screen = Screen { app: App.new(take_snapshot()), session: ui.Session.new((80, 14)) }
  _ = screen.frame()
  screen
}

fn Screen.frame(edit self) -> tui.Frame {
  @session.render((edit provider) => with ui.View = edit provider { show(edit @app) })
}

// Returns the text on the screen after these keys are typed.
fn Screen.press(edit self, keys: Str) -> Text {
  @session.send_keys(keys)
  @frame().text()
}

const escape = "\x1b"
const down = "\x1b[B"
const ctrl_r = "\x12"

test "typing narrows the list, and selects the best match" {
  var screen = Screen.new()
  expect screen.press("").contains("7 of 7 processes")
  text = screen.press(down + "main")
  expect text.contains("2 of 7 processes") and not text.contains("sshd")
  expect ui.highlighted_text(screen.frame()).contains("cc main.c")
  _ = screen.press(down)
  expect ui.highlighted_text(screen.frame()).contains("ld main.o")
}

test "the list changes only at a rescan, which keeps the query" {
  var screen = Screen.new()
  ProcessTable.start(row(14, 10, "cc extra.c"))
  expect not screen.press("cc").contains("extra")
  expect screen.press(ctrl_r).contains("3 of 8 processes")
}

test "a failed rescan is reported, and the list is kept" {
  var screen = Screen.new()
  ProcessTable.scan.answer_next(:failed("no /proc"))
  text = screen.press(ctrl_r)
  expect text.contains("Can't read the process table: no /proc") and text.contains("make all")
  expect not screen.press(ctrl_r).contains("Can't read")
}

test "a command line can't send escape codes to the terminal" {
  ProcessTable.start(row(30, 1, "evil\x1b[2J\nname"))
  var screen = Screen.new()
  expect screen.press("evil").contains("evil?[2J?name")
}

test "Esc quits from the list" {
  var screen = Screen.new()
  _ = screen.press(escape)
  expect screen.session.has_quit()
}

test "highlighting keeps any command line whole" (command: Text, query: Text, skipped: u8) {
  var picker = Screen.new().app.picker
  for typed in [query, command.last_bytes(skipped % 4)] {
    picker.search(typed)
    runs = highlighted(command, picker.matched_offsets(command))
    expect runs.map(run => run.text).join("") == command
  }
}
