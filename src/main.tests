// These tests run the real main on a fake terminal. Time is simulated, so waiting takes no time.
import sockets { FakeSignals }
import system { FakeDisk, FakeEnv, FakeLog, FakeStdin, FakeStdout }
import unix { FakeProcess, FakeTerminal, ProcessControl }

// Returns a /proc that has a shell, the reaper under it, and a job with one child.
fn proc_folder() -> FakeDisk {
  var disk = FakeDisk.new()
  for (pid, parent, name) in [
    (5, 1, "shell"),
    (4242, 5, "reaper"),
    (10, 1, "make"),
    (11, 10, "cc"),
  ] {
    stat = "{pid} ({name}) S {parent} 0 0 0 -1 0 0 0 0 0 0 0 0 0 20 0 1 0 77 0 0\n"
    disk.files["/proc/{pid}/stat"] = copy stat.bytes
    disk.files["/proc/{pid}/cmdline"] = copy name.bytes
    if pid == 4242 { disk.files["/proc/self/stat"] = copy stat.bytes }
  }

  disk
}

with Env = FakeEnv.new(),
  Fs, Disk = proc_folder(),
  Process, ProcessControl = FakeProcess.new(),
  Log = FakeLog.new(),
  Signals = FakeSignals.new(),
  Stdin = FakeStdin { input: [], stays_open: true },
  Stdout, Console = FakeStdout.new(),
  Terminal = FakeTerminal.new()

test "Esc quits, and the terminal is put back" {
  // If the Esc were lost, the program would rightly keep running.
  run_as_written()
  Stdin.after(2s, "\x1b")
  expect main() == 0 and Terminal.mode is :normal
  expect Stdout.out.contains("4 of 4 processes")
}

test "Ctrl-C isn't a success" {
  run_as_written()
  Stdin.after(1s, "\x03")
  expect main() == 130
}

test "the terminal is put back after SIGTERM" {
  run_as_written()  // If the signal were lost, the program would rightly keep running.
  Signals.after(1s, :term)
  _ = main()
  expect Terminal.mode is :normal and Signals.exit_signal == :term
}

test "it says so if there's no terminal" {
  Terminal.attached = false
  expect main() == 1 and Log.lines.any(line => line.contains("can't use the terminal"))
}

test "it says so if there's no process table" {
  Fs.files.clear()
  expect main() == 1 and Log.lines.any(line => line.contains("can't read the process table"))
}
