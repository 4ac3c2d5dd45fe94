// Each process's figures on the screen, in the list and in the tree.
import tasks
import unix { FakeProcess, Process, ProcessControl }
import ./process_table { ProcessTable }
import ./snapshot { Entry }
import ./testing/kernel { FakeKernel }
import ./testing/samples { in_group, row }
import ./testing/screen { Screen, ctrl_r, down, escape, start_aged, start_nightly }

with Process = FakeProcess.new(), ProcessTable, ProcessControl = FakeKernel.new()

test "the list opens with what each process is using now" {
  for pid in [31, 32] { start_aged(pid, "worker") }
  ProcessTable.set_cpu(32, 150)
  (ProcessTable.users[31], ProcessTable.users[32]) = (65534, 1234)
  ProcessTable.memory_kib[32] = 10_240
  var screen = Screen.new()
  expect screen.press("worker").contains("PID  Parent User         CPU Memory   Age Command")
  expect screen.row(31) == "31 1 nobody 0 1000K 1h worker"
  expect screen.row(32) == "32 1 1234 150 10M 1h worker"
}

test "figures refresh about every second, without a scan" {
  start_aged(31, "worker")
  var screen = Screen.new()
  _ = screen.press("worker")
  for percent in [100, 0, 40] {
    ProcessTable.set_cpu(31, percent)
    _ = screen.wait(2300ms)
    expect screen.row(31) == "31 1 root {percent} 1000K 1h worker"
  }

  expect ProcessTable.scan.calls.size == 1
}

test "a process that a rescan finds has figures at once" {
  var screen = Screen.new()
  start_aged(31, "worker", age: 400ms)
  _ = screen.press("worker" + ctrl_r)
  expect screen.row(31) == "31 1 root 0 1000K 0s worker"
}

test "a process that exits keeps its row, and never shows the figures of one that takes its ID" {
  for pid in 31..=33 { start_aged(pid, "sleep 60") }
  var screen = Screen.new()
  _ = screen.press("sleep" + down)
  exited = ProcessTable.find(32) else panic("it was just started")
  ProcessTable.exit(32)
  if each(false, true) {
    ProcessTable.start(Entry { ..exited, is_alive: false })
  } else {
    start_aged(32, "yes", age: 0s)
    ProcessTable.set_cpu(32, 100)
  }

  for _ in 0..30 {
    _ = screen.wait(100ms)
    expect screen.row(32) is "32 1 root 0 1000K 1h sleep 60" | "32 1 gone sleep 60"
  }

  _ = screen.press("\r")
  expect screen.wait(3s).contains("Process 32 has exited.") and screen.app.target is none
  expect screen.row(32) == "32 1 gone sleep 60"
  expect screen.pids() == [31, 32, 33] and screen.selected_pid() == 32
  _ = screen.press(ctrl_r)
  expect screen.pids() == [31, 33]
}

test "figures that can't be read neither hide a process nor stop a walk" {
  for _ in 0..200 { ProcessTable.measure.answer_next(:unreadable) }
  var screen = Screen.new()
  expect screen.row(10) == "10 1 - - - - make all"
  _ = screen.press("make\rx")
  _ = screen.wait(30s)
  expect ProcessTable.log() == "term 13, term 12, term 11, term 10, kill 13"
}

test "the tree has figures and totals for the job's living processes" {
  start_nightly(parent: 1, session: 40)
  ProcessTable.start(in_group(50, row(52, 1, "sleep 61", start_time: 7), session: 40))
  _ = tasks.sleep(1s)  // The simulated machine has only just started.
  start_aged(61, "yes", age: 0s, parent: 50)
  ProcessTable.start(Entry { ..row(62, 50, "[done]", start_time: 8), is_alive: false })
  for (pid, percent) in [(50, 20), (52, 100), (61, 100)] { ProcessTable.set_cpu(pid, percent) }
  ProcessTable.memory_kib[61] = 20_000
  var screen = Screen.new()
  text = screen.press("nightly\r")
  expect text.contains("Process 50 ─ Total CPU 120, memory 21M") and text.contains("52 (sleep 61)")
  expect screen.row(61) == "61 running root 100 19M 0s ├ yes"
  expect screen.row(62) == "62 zombie └ [done]"

  ProcessTable.set_cpu(61, 50)
  expect screen.wait(1300ms).contains("Total CPU 70,")
  _ = screen.press("x")
  expect screen.wait(1s).contains("Total CPU 0, memory 0K") and screen.row(61) == "61 exited yes"
}

test "on coming back, the list shows what's used now, and not since it was left" {
  start_aged(31, "maker")
  var screen = Screen.new()
  _ = screen.press("make all\r")
  _ = screen.wait(10s)
  ProcessTable.set_cpu(31, 100)
  _ = screen.wait(1300ms)
  _ = screen.press(escape)
  _ = screen.press("\x15")
  expect screen.row(31) == "31 1 root 100 1000K 1h maker"
}
