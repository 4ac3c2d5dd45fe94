// These tests run the real main on a fake terminal. Time is simulated, so waiting takes no time.
import sockets { FakeSignals }
import system { FakeDisk, FakeEnv, FakeLog, FakeStdin, FakeStdout }
import unix { FakeProcess, FakeStderr, FakeTerminal, ProcessControl, Stderr }
import extra/tui
import ./testing/kernel { FakeKernel }
import ./testing/samples { in_group, row }

// Returns a /proc that has a shell, the reaper under it, and a job with one child. They're all
// stuck on a disk, since no signal changes these files.
fn proc_folder() -> FakeDisk {
  var disk = FakeDisk.new()
  for (pid, parent, name) in [
    (5, 1, "shell"),
    (4242, 5, "reaper"),
    (10, 1, "make"),
    (11, 10, "cc"),
  ] {
    stat = "{pid} ({name}) D {parent} 0 0 0 -1 0 0 0 0 0 0 0 0 0 20 0 1 0 77{" 0".repeat(30)}\n"
    disk.files["/proc/{pid}/stat"] = copy stat.bytes
    disk.files["/proc/{pid}/cmdline"] = copy name.bytes
    if pid == 4242 { disk.files["/proc/self/stat"] = copy stat.bytes }
  }

  disk
}

with Env = FakeEnv.new(),
  Fs, Disk = proc_folder(),
  Process, ProcessControl = FakeProcess.new(),
  Log = FakeLog.new(),
  Signals = FakeSignals.new(),
  Stderr = FakeStderr.new(),
  Stdin = FakeStdin { input: [], stays_open: true },
  Stdout, Console = FakeStdout.new(),
  Terminal = FakeTerminal.new()

// Returns the text that the terminal showed just before the program left the alternate screen.
fn last_screen() -> Text {
  var pane = tui.Pane.new(80, 24, 0)
  _ = pane.push(Stdout.out.cut_bytes("\x1b[?1049l").0)
  pane.frame(0).text()
}

test "Esc quits, and the terminal is put back" {
  // If the Esc were lost, the program would rightly keep running.
  run_as_written()
  Stdin.after(2s, "\x1b")
  expect main() == 0 and Terminal.mode is :normal
  expect last_screen().contains("4 of 4 processes")
}

test "the mouse is turned off at a quit, and while the reaper is suspended by Ctrl-Z" {
  run_as_written()
  Stdin.after(1s, "\x1a")
  Stdin.after(2s, "\x03")
  _ = main()

  // The last part comes after the screen is left for good.
  parts =
    Stdout.out.utf8_lossy().split_text("\x1b[?1049l").map(part => part.cut_text("\x1b[?1000h").1)
  expect parts.size == 3
  for part in parts[..2] { expect part is some(shown) and shown.contains("\x1b[?1000l") }
}

test "Ctrl-C isn't a success" {
  run_as_written()
  Stdin.after(1s, "\x03")
  expect main() == 130
}

test "the terminal is put back after SIGTERM" {
  run_as_written()  // If the signal were lost, the program would rightly keep running.
  Signals.after(1s, :term)
  _ = main()
  expect Terminal.mode is :normal and Signals.exit_signal == :term
}

test "it says so if there's no terminal" {
  Terminal.attached = false
  expect main() == 1 and Log.lines.any(line => line.contains("can't use the terminal"))
}

test "it says so if there's no process table" {
  Fs.files.clear()
  expect main() == 1 and Log.lines.any(line => line.contains("can't read the process table"))
}

test "--grace sets how long a process has before it's forced" {
  run_as_written()
  Env.arguments = ["--grace", "20s"]
  Process.live_pids = [10, 11]
  Stdin.after(1s, "make\rx")
  Stdin.after(each(20s, 22s), "\x03")
  started = Clock.monotonic()
  expect main() == 130

  sent = Process.sent_signals
    .filter(signal => signal.what is :term | :kill)
    .map(signal => "{signal.what.name} {signal.pid}")
    .join(", ")
  forced = if Clock.monotonic() - started > 21s { ", kill 11, kill 10" } else { "" }
  expect sent == "term 11, term 10{forced}"
}

test "the tree shows the grace period that -g sets" {
  run_as_written()
  Env.arguments = ["-g", "2s"]
  Stdin.after(1s, "cc\r")
  Stdin.after(2s, "q")
  expect main() == 0 and last_screen().contains("1 process is running. The grace period is 2s.")
}

test "a grace period that isn't one is refused" {
  Env.arguments = [each("--grace=-1s", "--grace=soon")]
  expect main() == 2
}

test "it says what's left if a walk is interrupted" {
  run_as_written()
  Process.live_pids = [10, 11]
  Stdin.after(1s, "make\rx")
  Stdin.after(2s, "\x03")
  expect main() == 130
  expect Stderr.bytes == "reaper: the walk was interrupted with 2 processes still running\n"
}

test "Esc spares a process that isn't yet overdue, though scans are slow" {
  run_as_written()
  with ProcessTable, ProcessControl = FakeKernel.new() {
    ProcessTable.start(row(10, 1, "make"), :stubborn)
    ProcessTable.scan_time = 200ms
    Stdin.after(1s, "make\rx")
    Stdin.after(3s, "\x1b")
    Signals.after(10s, :term)
    _ = run(grace: 2s)
    expect ProcessTable.log() == "term 10"
  }
}

type Milliseconds = Int where 0 <= it <= 3000

// How long each scan takes, and how long the user waits before pressing x and then stopping.
data Timing { scan: Milliseconds, start: Milliseconds, stop: Milliseconds }

test "however long scans take, x starts a walk, and at most one pass follows its stop" (
  timing: Timing,
) {
  run_as_written()
  with ProcessTable, ProcessControl = FakeKernel.new() {
    // Its child hands over to an orphan at once, so every pass asks exactly one of those to stop.
    ProcessTable.start(in_group(10, row(10, 1, "make"), session: 10), :stubborn)
    ProcessTable.start(in_group(10, row(11, 10, "cc"), session: 10), :relaying)
    scan_time = Duration.from_ms(timing.scan)
    ProcessTable.scan_time = scan_time

    // The first scan is for the list, and the second for the tree.
    start = 2 * scan_time + 1s + Duration.from_ms(timing.start)

    // A scan may be under way at x, and a pass makes one before and one after it suspends the job.
    stop = start + 3 * scan_time + 100ms + Duration.from_ms(timing.stop)
    stopped_at = Clock.monotonic() + stop
    Stdin.after(0s, "make\r")
    Stdin.after(start, "x")
    Stdin.after(stop, each("\x1b", "\x03"))
    Signals.after(stop + 6 * scan_time + 1s, :term)
    _ = run(grace: 1h)

    passes = ProcessTable.sent
      .filter(sent => sent.id.pid != 10 and sent.what is :term)
      .map(sent => sent.at)
    expect passes.any(at => at <= stopped_at)
    expect passes.count(at => at > stopped_at) <= 1
  }
}

// These have the tree's own keys, and what a terminal's other keys and replies begin with.
const characters: List<Text> = [
  "x", "q", "n", "é", " ", "0", ";", "[", "O", "]", "P", "_", "G", "X",
]

// A character, and whether the user pauses before it.
data Typed { pick: u8, is_paused: Bool }
type Search = List<Typed> where 1 <= it.size <= 6

test "whatever is typed after leaving a tree is searched for, at any speed" (
  search: Search,
  pause: u8,
  scan: Milliseconds,
) {
  run_as_written()
  typed = search.map(each => characters[each.pick % characters.size])

  // The bytes of Esc and these can be those of another key, as README.md says.
  if typed.get(1) is some(second) and typed[0] is "[" | "O" and second is not "x" | "q" | "n" {
    return
  }

  with ProcessTable, ProcessControl = FakeKernel.new() {
    ProcessTable.start(row(10, 1, "make"))
    ProcessTable.scan_time = Duration.from_ms(scan)
    Stdin.after(0s, "make\r")
    var time = 10s
    Stdin.after(time, "\x1b")
    for at, character in typed {
      if search[at].is_paused { time += Duration.from_ms(pause) }
      Stdin.after(time, character)
    }

    Signals.after(time + 15s, :term)
    _ = run(grace: 5s)
    expect ProcessTable.sent.is_empty() and Signals.exit_signal == :term
    expect last_screen().lines()[1].trim_suffix("│").trim_end()
      == "│make{typed.join("")}".trim_end()
  }
}

type Exit = escape | ctrl_c | terminated | hung_up

// Reaps a job that has late processes from about 1.6 s, and returns what's suspended in the end.
fn leave_walk(exit: Exit, stop: Duration, scan_time: Duration) -> List<Int> {
  with ProcessTable, ProcessControl = FakeKernel.new() {
    ProcessTable.start(in_group(10, row(10, 1, "make"), session: 10), :respawning)
    ProcessTable.start(in_group(10, row(11, 10, "cc"), session: 10), :relaying)
    ProcessTable.scan_time = scan_time
    Stdin.after(0s, "make\rx")
    match exit {
      :escape => Stdin.after(stop, "\x1b")
      :ctrl_c => Stdin.after(stop, "\x03")
      :terminated => Signals.after(stop, :term)
      :hung_up => Signals.after(stop, :hup)
    }

    if exit is :escape { Stdin.after(stop + 2s, "\x03") }
    _ = run(grace: 1500ms)
    ProcessTable.suspended()
  }
}

test "however the walk is left, late processes are woken" {
  run_as_written()
  expect leave_walk(each(Exit.all), stop: 2500ms, scan_time: 0s) == []
}

test "a signal that comes between two scans of a pass leaves nothing suspended" {
  run_as_written()
  stop = Duration.from_ms(50 * each(0..60))
  expect leave_walk(:terminated, stop, scan_time: 100ms) == []
}

test "whenever the walk is left, nothing stays suspended" (timing: Timing, exit: Exit) {
  run_as_written()
  stop = 1s + Duration.from_ms(timing.stop)
  expect leave_walk(exit, stop, scan_time: Duration.from_ms(timing.scan / 10)) == []
}

test "users are named from /etc/passwd, and can be reaped even if that can't be read" {
  run_as_written()
  Fs.files["/proc/10/status"] = copy "Uid:\t0\t65534\t0\t0\n".bytes
  Fs.files["/proc/11/status"] = copy "Uid:\t1234\t1234\t1234\t1234\n".bytes
  Fs.files["/etc/passwd"] = copy "root:x:0:0::/:/bin/sh\nnobody:x:65534:65534::/:/bin/false\n".bytes
  user = each("nobody", "65534")
  if user == "65534" { Fs.denied = ["/etc/passwd"] }
  Process.live_pids = [10, 11]
  Stdin.after(1s, "make\rx")
  Stdin.after(2500ms, "\x03")
  _ = main()

  shown = last_screen().words().list().join(" ")
  expect shown.contains("10 asked, 4s left {user} 0 - 1s make")
  expect shown.contains("11 asked, 4s left 1234 0 - 1s └ cc")
}

test "Esc is heard in the list and in a walk, however slow the figures are" {
  run_as_written()
  with ProcessTable, ProcessControl = FakeKernel.new() {
    ProcessTable.start(row(10, 1, "make"), :stubborn)
    ProcessTable.measure_time = 700ms
    Stdin.after(0s, "make\rx")
    offset = Duration.from_ms(300 * each(0..8))
    for time in [10s, 20s, 60s] { Stdin.after(time + offset, "\x1b") }
    Signals.after(70s, :term)
    expect run(grace: 15s) == 0 and Signals.exit_signal is none and ProcessTable.log() == "term 10"
  }
}
