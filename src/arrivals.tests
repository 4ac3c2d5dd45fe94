// Which processes are late, and how that stops a job that keeps handing over.
import sim
import tasks
import unix { FakeProcess, Process, ProcessControl }
import ./process_table { ProcessTable }
import ./testing/kernel { FakeKernel, Temper }
import ./testing/samples { in_group, row }
import ./testing/screen { Screen, escape, has_row }
import ./testing/walks { check_grace, grace, started }

with Process = FakeProcess.new(), ProcessTable, ProcessControl = FakeKernel.new()

fn start_relay(temper: Temper = :relaying) {
  ProcessTable.start(in_group(50, row(50, 1, "bash relay.sh"), session: 50), temper)
  ProcessTable.start(in_group(50, row(60, 50, "sleep 300"), session: 50))
}

// Reaps a relay until it has handed over to a late copy.
fn screen_with_late_relay() -> Screen {
  start_relay()
  var screen = Screen.new(grace: 2s)
  _ = screen.press("relay\rx")
  expect not screen.wait(1900ms).contains("suspended")
  expect has_row(screen.wait(600ms), "suspended", "bash relay.sh")
  expect ProcessTable.suspended().size == 1
  screen
}

test "a process is late if it's first found over a grace period after the first round" {
  sim.set_max_delay(0ms)  // This test depends on exact times.
  var picked = started([row(201, 200)], :stubborn)
  picked.update()
  _ = tasks.sleep(grace)
  ProcessTable.start(row(202, 201), :stubborn)
  picked.update()
  ProcessTable.start(row(203, 202))
  picked.update()
  expect ProcessTable.pids() == [1, 202, 203] and ProcessTable.suspended() == [203]

  // It has its own grace period, and is never woken.
  for _ in 0..2 {
    _ = tasks.sleep(grace / 2)
    picked.update()
  }

  check_grace(grace)
  expect ProcessTable.sent.filter(sent => sent.id.pid == 203).map(sent => sent.what)
    == [:stop, :term, :kill]
}

test "a late process is woken if it comes to be held up" {
  var picked = started([], :relaying)
  picked.update()
  _ = tasks.sleep(2 * grace)
  picked.update()
  expect ProcessTable.suspended() == [5001]
  ProcessTable.start(row(300, 5001, start_time: 9), :foreign)
  picked.update()
  expect ProcessTable.full_log() == "term 200, stop 5001, term 5001, cont 5001"
}

test "a process that was found in time isn't late, however long it's held up" {
  var picked = started([row(201, 200), row(202, 200)])
  ProcessTable.tempers[201] = :foreign
  picked.update()
  _ = tasks.sleep(2 * grace)
  ProcessTable.exit(201)
  picked.update()
  expect ProcessTable.full_log() == "stop 202, term 202, cont 202, term 200"
}

test "a job that keeps handing over is stopped" {
  start_relay(each(Temper.relaying, :restless))
  var screen = Screen.new(grace: each(1s, 0s))
  _ = screen.press("relay\rx")
  expect screen.wait(6s).contains("The whole tree has exited")
  expect ProcessTable.pids() == [1, 10, 11, 12, 13, 20, 4242]
}

test "Esc wakes a late process, which is no longer late at the next x" {
  var screen = screen_with_late_relay()
  (late, sent) = (ProcessTable.suspended()[0], ProcessTable.sent.size)
  _ = screen.press(escape + each("", "q"))
  expect ProcessTable.full_log(sent) == "cont {late}"

  // It acted on its SIGTERM, so a new copy runs on.
  expect screen.wait(10s).contains("{late + 1} running") and ProcessTable.sent.size == sent + 1
  _ = screen.press("x")
  expect not screen.wait(1900ms).contains("suspended") and ProcessTable.suspended() == []
  expect screen.wait(3s).contains("The whole tree has exited")
}

test "a failed scan wakes a late process, and the walk goes on when scans work again" {
  var screen = screen_with_late_relay()
  (late, sent) = (ProcessTable.suspended()[0], ProcessTable.sent.size)
  for _ in 0..5 { ProcessTable.scan.answer_next(:failed("no /proc")) }
  expect screen.wait(400ms).contains("Can't read") and ProcessTable.full_log(sent) == "cont {late}"
  expect screen.wait(4s).contains("The whole tree has exited")
}

test "a late process is woken if the reaper turns out to be in the tree" {
  var screen = screen_with_late_relay()
  late = ProcessTable.suspended()[0]
  ProcessTable.exit(4242)
  ProcessTable.start(row(4242, late, "reaper", start_time: 1000))
  _ = screen.wait(300ms)
  expect ProcessTable.full_log().ends_with("cont {late}") and ProcessTable.suspended() == []
}
