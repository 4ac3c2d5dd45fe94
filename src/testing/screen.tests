// Runs the view with no terminal, on the simulated kernel.
import tasks
import unix { FakeProcess, Process, ProcessControl }
import extra/term_ui as ui
import extra/tui
import ../app { App }
import ../process_table { ProcessTable, take_snapshot, tick }
import ../snapshot { Pid }
import ../users { Users }
import ../view { show }
import ./kernel { FakeKernel, Temper }
import ./samples { in_group, row }

with Process = FakeProcess.new(), ProcessTable, ProcessControl = FakeKernel.new()

pub const escape = "\x1b"
pub const up = "\x1b[A"
pub const down = "\x1b[B"
pub const left = "\x1b[D"
pub const right = "\x1b[C"
pub const ctrl_r = "\x12"

pub type Screen { pub app: App, pub session: ui.Session }

// Starts the interface on a machine that's running a build.
pub fn Screen.new(grace: Duration = 5s) -> Screen {
  ProcessTable.start(row(10, 1, "make all"))
  ProcessTable.start(row(11, 10, "sh -c cc"))
  ProcessTable.start(row(12, 11, "cc main.c"))
  ProcessTable.start(row(13, 10, "ld main.o"), :stubborn)
  ProcessTable.start(row(20, 1, "sshd"))
  ProcessTable.start(row(4242, 20, "reaper"))
  var app = App.new(take_snapshot(), grace, Users.parse("root:x:0:\nnobody:x:65534:"))
  app.take_first_readings()
  var screen = Screen { app, session: ui.Session.new((80, 14)) }
  _ = screen.frame()
  screen
}

// Starts the interface beside a script, process 50, that leads a session and has a `sleep` for each
// of these times. Their IDs count from 51.
pub fn Screen.with_script(times: [Int], temper: Temper = :polite, grace: Duration = 5s) -> Screen {
  ProcessTable.start(in_group(50, row(50, 1, "bash job.sh"), session: 50), temper)
  for at, time in times {
    ProcessTable.start(in_group(50, row(51 + at, 50, "sleep {time}"), session: 50), temper)
  }

  var screen = Screen.new(grace)
  screen.session.resize((100, 24))
  screen
}

pub fn Screen.frame(edit self) -> tui.Frame {
  @session.render((edit provider) => with ui.View = edit provider { show(edit @app) })
}

// Returns the text on the screen after these keys are typed.
pub fn Screen.press(edit self, keys: Str) -> Text {
  @session.send_keys(keys)
  @frame().text()
}

// Returns the text on the screen after this much time has passed.
pub fn Screen.wait(edit self, time: Duration) -> Text {
  end = Clock.monotonic() + time
  while Clock.monotonic() < end and tasks.sleep(100ms) is :woke {
    @session.advance(100ms)
    _ = @frame()
  }

  @frame().text()
}

// Returns the words of the row that starts with this process ID.
pub fn Screen.row(edit self, pid: Int) -> Text {
  rows = @frame().text().lines().map(line => line.words().list().join(" "))
  rows.first_where(line => line.starts_with("{pid} ")) else ""
}

// Returns the process ID of each row, from the top.
pub fn Screen.pids(edit self) -> List<Int> {
  rows = @frame().text().lines().filter(line => line.starts_with(" "))
  rows.filter_map(line => (try line.words().first()).to_int())
}

pub fn Screen.selected_pid(edit self) -> Int? {
  (try ui.highlighted_text(@frame()).words().first()).to_int()
}

// Whether a row of the tree has this state and this command, whatever figures are between them.
pub fn has_row(text: Str, state: Str, command: Str) -> Bool {
  text.lines()
    .any(line => line.cut_text("{state} ").1 is some(rest) and rest.contains(" {command}"))
}

// Starts a script and its child, in the script's process group.
pub fn start_nightly(parent: Int, session: Int) {
  ProcessTable.start(in_group(50, row(50, parent, "bash nightly.sh", start_time: 7), session))
  ProcessTable.start(in_group(50, row(60, 50, "sleep 60", start_time: 8), session))
}

// Starts a process that was born this long ago.
pub fn start_aged(pid: Pid, command: Str, age: Duration = 90m, parent: Int = 1) {
  now = 1us * (Process.read_clock(:since_boot) / 1000)
  ProcessTable.start(row(pid, parent, command, start_time: (now - age) / tick))
}
