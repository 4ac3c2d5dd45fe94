// Moving to the parent with Left, and back with Right.
import unix { FakeProcess, Process, ProcessControl }
import ./process_table { ProcessTable }
import ./snapshot { Entry }
import ./testing/kernel { FakeKernel }
import ./testing/samples { id, in_group, row }
import ./testing/screen { Screen, escape, left, right }

with Process = FakeProcess.new(), ProcessTable, ProcessControl = FakeKernel.new()

test "Left and Right move between a worker and what started it, and x reaps only what's shown" {
  ProcessTable.start(in_group(50, row(50, 1, "make -j2"), session: 50))
  for pid in [51, 53] {
    ProcessTable.start(in_group(50, row(pid, 50, "sh -c yes > /dev/null; true"), session: 50))
    ProcessTable.start(in_group(50, row(pid + 1, pid, "yes"), session: 50))
    ProcessTable.set_cpu(pid + 1, 100)
  }

  var screen = Screen.new()
  var text = screen.press("yes\r")
  expect screen.pids() == [52] and text.contains("left parent  right undo")
  expect screen.press(right) == text
  expect screen.press(left).contains("Parent 50: make -j2") and screen.pids() == [51, 52]
  text = screen.press(left)
  expect text.contains("Process 50 ─ Total CPU 200,") and text.contains("5 processes are running")

  _ = screen.press(left)
  text = screen.wait(3s)
  expect text.contains("Can't move to process 1") and text.contains("Process 50 ")
  expect not screen.press(right).contains("Can't") and screen.pids() == [51, 52]
  _ = screen.press("x")
  expect screen.wait(10s).contains("2 asked to stop, 0 forced")

  text = screen.press(left)
  expect text.contains("3 processes are running") and screen.pids() == [50, 53, 54]
  _ = screen.wait(10s)
  expect ProcessTable.full_log() == "stop 52, stop 51, term 52, term 51, cont 52, cont 51"
}

test "neither key moves during a walk, and a move forgets the grace periods" {
  ProcessTable.start(row(50, 1, "bash nightly.sh"), :stubborn)
  ProcessTable.start(row(51, 50, "sleep 60"), :stubborn)
  var screen = Screen.new(grace: 2s)
  _ = screen.press("sleep\rx" + left)
  expect screen.wait(1s).contains("Process 51 ")
  _ = screen.press(escape)
  expect screen.press(left).contains("Process 50 ") and screen.row(51).starts_with("51 running")
  _ = screen.wait(2s)
  expect ProcessTable.full_log() == "term 51"

  expect screen.press("x" + right).contains("Process 50 ")
  _ = screen.wait(1700ms)
  expect ProcessTable.log() == "term 51, term 51, term 50"
  _ = screen.wait(600ms)
  expect ProcessTable.log() == "term 51, term 51, term 50, kill 51, kill 50"
}

test "a move forgets the orphans that were followed" {
  var screen = Screen.new()
  _ = screen.press("cc main\r" + left + left)
  ProcessTable.start(row(14, 13, "collect2"))
  _ = screen.wait(1s)
  ProcessTable.exit(13)
  _ = screen.wait(1s)
  expect screen.pids() == [10, 11, 12, 14]
  _ = screen.press(right + left + "x")
  expect ProcessTable.log() == "term 12, term 11, term 10"
}

test "there's no moving to a process that has exited, whatever now has its ID" {
  var screen = Screen.new()
  _ = screen.press("cc main\r" + left)
  (key, pid, parent) = each((left, 10, 1), (right, 12, 11))
  ProcessTable.exit(pid)
  match each(0..3) {
    0 => ProcessTable.start(row(pid, parent, "newcomer", start_time: 9))
    1 => ProcessTable.start(Entry { ..row(pid, parent), is_alive: false })
    else => {}
  }

  _ = screen.press(key)
  text = screen.wait(2s)
  expect text.contains("Can't move to process {pid}, which has exited.")
  expect text.contains("Process 11 ") and screen.app.target?.top.id == id(11)
  expect not screen.press(escape).contains("Can't")
}

test "there's no moving to a parent that can't be seen, or when a scan fails" {
  ProcessTable.start(row(30, 29, "hidden's child"))
  ProcessTable.start(row(31, 30, "worker"))
  var screen = Screen.new()
  _ = screen.press("worker\r")
  ProcessTable.scan.answer_next(:failed("no /proc"))
  expect screen.press(left).contains("Can't read the process table") and screen.pids() == [31]
  expect screen.press(left + left).contains("a parent that can't be seen")
  expect screen.pids() == [30, 31]
  expect screen.press(right + right).contains("Process 31 ")
}

test "going back to the list forgets the moves" {
  var screen = Screen.new()
  expect screen.press("cc main\r" + left).contains("Process 11 ")
  _ = screen.press(escape)
  expect screen.press("\x15make\r" + right).contains("Process 10 ")
}
