// The list on the screen: searching, ordering, and picking a process from it.
import unix { FakeProcess, Process, ProcessControl }
import extra/term_ui as ui
import ./process_table { ProcessTable }
import ./testing/kernel { FakeKernel }
import ./testing/samples { row }
import ./testing/screen { Screen, ctrl_r, down, escape, start_aged, up }

with Process = FakeProcess.new(), ProcessTable, ProcessControl = FakeKernel.new()

test "typing narrows the list, and selects the best match" {
  var screen = Screen.new()
  expect screen.press("").contains("7 of 7 processes")
  text = screen.press(down + "main")
  expect text.contains("2 of 7 processes") and not text.contains("sshd")
  expect ui.highlighted_text(screen.frame()).contains("cc main.c")
  _ = screen.press(down)
  expect ui.highlighted_text(screen.frame()).contains("ld main.o")
}

test "Up and Down choose which of the matches is reaped" {
  var screen = Screen.with_script([7001, 7002, 7003])
  _ = screen.press("sleep 700")
  expect screen.pids() == [51, 52, 53]
  _ = screen.press(down + down + up + "\rx")
  expect screen.wait(1s).contains("The whole tree has exited: 1 asked to stop, 0 forced.")
  expect ProcessTable.full_log() == "term 52"
}

test "a process's ID puts it first in every order" {
  for (pid, command) in [(4312, "sleep 60"), (4400, "sleep 4312"), (43120, "sleep 61")] {
    start_aged(pid, command)
  }

  ProcessTable.set_cpu(4400, 100)
  ProcessTable.memory_kib[4400] = 5000
  var screen = Screen.new()
  _ = screen.press("4312" + "\t".repeat(each(0..3)))
  expect screen.pids() == [4312, 4400]
  expect screen.press("\r").contains("Process 4312 ")
}

test "the end of a very long command line can still be searched" {
  ProcessTable.start(row(30, 1, "java " + "lib.jar:".repeat(10_000) + " QueueWorker"))
  var screen = Screen.new()
  expect screen.press("QueueW\r").contains("Process 30")
}

test "a long command is cut so that its match shows, at any width" {
  for (pid, main) in [(31, "QueueWorker"), (32, "WebServer")] {
    start_aged(pid, "java -cp {"lib/a.jar:".repeat(500)} com.shop.{main}")
  }

  var screen = Screen.new()
  screen.session.resize((each(42..=80), 14))
  expect screen.press("java").contains("java -cp lib/a.jar:")
  _ = screen.press("\x15QueueWorker")
  expect screen.pids() == [31]
  expect screen.row(31).contains(" …") and screen.row(31).ends_with("com.shop.QueueWorker")
  expect screen.frame().runs()[4].any(run => run.text == "QueueWorker" and run.style.color is :cyan)
}

test "a command line can't send escape codes to the terminal" {
  ProcessTable.start(row(30, 1, "evil\x1b[2J\nname"))
  var screen = Screen.new()
  expect screen.press("evil").contains("evil?[2J?name")
}

test "the list changes only at a rescan, which keeps the query" {
  var screen = Screen.new()
  ProcessTable.start(row(14, 10, "cc extra.c"))
  expect not screen.press("cc").contains("extra")
  expect screen.press(ctrl_r).contains("3 of 8 processes")
}

test "a failed rescan is reported, and the list is kept" {
  var screen = Screen.new()
  ProcessTable.scan.answer_next(:failed("no /proc"))
  text = screen.press(ctrl_r)
  expect text.contains("Can't read the process table: no /proc") and text.contains("make all")
  expect not screen.press(ctrl_r).contains("Can't read")
}

test "Tab finds the worker that spins, and then the one that's largest" {
  for pid in 31..=34 { start_aged(pid, "worker") }
  ProcessTable.set_cpu(33, 100)
  var screen = Screen.new()
  text = screen.press("worker" + down)
  expect text.contains("by best match.") and text.contains("tab order")
  expect screen.press("\t").contains("4 of 11 processes, by CPU.")
  expect screen.pids() == [33, 31, 32, 34] and screen.selected_pid() == 33
  expect screen.row(33).contains("root 100 ") and screen.row(31).contains("root 0 ")

  ProcessTable.set_cpu(33, 0)
  ProcessTable.memory_kib[32] = 1000 + 200 * 1024
  _ = screen.wait(3s)
  expect screen.row(33).contains("root 0 ") and screen.row(32).contains(" 200M ")
  expect screen.pids() == [33, 31, 32, 34] and screen.selected_pid() == 33

  expect screen.press("\t").contains("by memory.") and screen.pids() == [32, 31, 33, 34]
  expect screen.press("\t").contains("by best match.") and screen.pids() == [31, 32, 33, 34]
}

test "the order lasts, and is applied afresh at a search, a rescan and coming back" {
  for pid in 31..=33 { start_aged(pid, "worker") }
  var screen = Screen.new()
  _ = screen.press("work\t")
  ProcessTable.set_cpu(32, 100)
  _ = screen.wait(3s)
  expect screen.pids() == [31, 32, 33]
  expect screen.press(each("e", ctrl_r, "\r" + escape)).contains("by CPU.")
  expect screen.pids() == [32, 31, 33]
}

test "Tab shows the top row, however far the list was scrolled" {
  for pid in 101..=150 { start_aged(pid, "worker") }
  ProcessTable.set_cpu(120, 100)
  var screen = Screen.new()
  _ = screen.press(each(down, "\x1b[<65;5;6M").repeat(40))
  expect not screen.pids().has(1)
  _ = screen.wait(2s)
  expect not screen.pids().has(1)
  _ = screen.press("\t")
  expect screen.pids()[0] == 120 and screen.selected_pid() == 120
}

test "Enter does nothing if nothing matches" {
  var screen = Screen.new()
  expect screen.press("zzz\r").contains("0 of 7 processes")
}

test "a process that took the picked one's ID isn't opened" {
  var screen = Screen.new()
  ProcessTable.exit(10)
  ProcessTable.start(row(10, 1, "postgres", start_time: 9))
  expect screen.press("make\r").contains("Process 10 has exited.") and screen.app.target is none
}

test "no tree is opened from the list's old snapshot when a scan fails" {
  var screen = Screen.new()
  ProcessTable.scan.answer_next(:failed("no /proc"))
  expect screen.press("make\r").contains("Can't read") and screen.app.target is none
}
