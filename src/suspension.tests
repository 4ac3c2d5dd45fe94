// Suspending a job while it's signaled, and waking it afterward.
import tasks
import unix { FakeProcess }
import ./process_table { ProcessTable, ScanFailure }
import ./testing/kernel { FakeKernel }
import ./testing/launches { Members, start_job }
import ./testing/samples { in_group, row }
import ./testing/screen { Screen }
import ./testing/walks { grace, reap, started, trapped }

with Process = FakeProcess.new(), ProcessTable, ProcessControl = FakeKernel.new()

test "a job is suspended, asked and woken, each leaves first, and then left to run" {
  var picked = started([row(201, 200), row(202, 201)], :stubborn)
  for _ in 0..3 { picked.update() }
  expect ProcessTable.full_log()
    == "stop 202, stop 201, stop 200, term 202, term 201, term 200, cont 202, cont 201, cont 200"

  _ = tasks.sleep(grace)
  picked.update()
  expect ProcessTable.full_log(9) == "stop 202, stop 201, stop 200, kill 202, kill 201, kill 200"
}

test "what's forked as the job is suspended is suspended too, before anything is asked" {
  var picked = started([row(201, 200)])
  ProcessTable.tempers[201] = :prolific
  picked.update()
  expect ProcessTable.full_log().starts_with("stop 201, stop 200, stop 5001, term 5001, term 201")
}

test "a process that's slow to act on SIGSTOP is waited for" {
  var picked = started([row(201, 200)])
  ProcessTable.tempers[201] = :prolific
  for _ in 0..20 { ProcessControl.signal_exact.answer_next(:done) }
  picked.update()
  expect ProcessTable.pids() == [1] and ProcessTable.forewarned == []
}

test "a process that's stuck isn't waited for" {
  var picked = started([Entry { ..row(201, 200), activity: :stuck }])
  ProcessControl.signal_exact.answer_next(:done)
  scans = ProcessTable.scan.calls.size
  picked.update()
  expect ProcessTable.pids() == [1] and ProcessTable.scan.calls.size == scans + 2
}

test "a job that never keeps still is signaled anyway" {
  var picked = started([row(201, 200), row(202, 200), row(203, 202)])
  ProcessTable.tempers[200] = :prolific
  ProcessTable.tempers[203] = :foreign
  ProcessTable.scan_time = each(100ms, 10s)
  scans = ProcessTable.scan.calls.size
  picked.update()
  expect ProcessTable.scan.calls.size - scans <= 10 and ProcessTable.log().contains("term 201")
  expect ProcessTable.suspended() == []
}

test "a process that was already suspended is woken once it has been asked" {
  var picked = started(if each(true, false) { [row(201, 200)] } else { List<Entry>() })
  for pid in [200, 201] { ProcessTable.set_activity(pid, :suspended) }
  picked.update()
  expect ProcessTable.pids() == [1] and not ProcessTable.log().contains("kill")
}

test "what's above a process that can't be signaled is neither suspended nor woken" {
  var picked = started([row(201, 200), row(202, 201), row(203, 200)])
  ProcessTable.tempers[202] = :foreign
  ProcessTable.set_activity(201, :suspended)
  for _ in 0..2 { picked.update() }
  expect ProcessTable.full_log() == "stop 203, term 203, cont 203"
}

test "if a scan fails halfway through a pass, what the reaper suspended is woken, unasked" {
  var picked = started([row(201, 200), row(202, 200)])
  ProcessTable.set_activity(201, :suspended)
  ProcessTable.scan.answer_next(:listed(ProcessTable.rows))
  ProcessTable.scan.answer_next(:failed("no /proc"))
  expect picked.update() fails ScanFailure { reason: "no /proc" }
  expect ProcessTable.full_log() == "stop 202, stop 201, stop 200, cont 202, cont 200"
}

test "a process that /proc hides once it's suspended is still woken" {
  var picked = started([row(201, 200)], :stubborn)
  ProcessTable.scan.answer_next(:listed(ProcessTable.rows))
  ProcessTable.scan.answer_next(:listed(ProcessTable.rows[..2]))
  picked.update()
  expect ProcessTable.suspended() == []
}

test "a SIGCONT that's refused doesn't hold up the parent's, and is tried again" {
  var picked = started([row(201, 200)], :stubborn)
  for pid in [200, 201] { ProcessTable.set_activity(pid, :suspended) }
  for _ in 0..4 { ProcessControl.signal_exact.answer_next(:done) }
  ProcessControl.signal_exact.answer_next(:failed(:busy))
  picked.update()
  expect ProcessTable.suspended() == [201]
  if each(true, false) { picked.stop() }
  picked.update()
  expect ProcessTable.suspended() == []
}

test "what comes due in the middle of a pass is left for the next, which suspends it first" {
  var picked = trapped([in_group(200, row(201, 1, start_time: 9))], :stubborn)
  _ = tasks.sleep(grace - 15ms)
  ProcessTable.signal_time = 10ms
  for _ in 0..2 { picked.update() }
  expect ProcessTable.full_log(1)
    == "stop 201, term 201, cont 201, stop 201, stop 200, kill 200, cont 201"
}

test "no process is forewarned by a child's exit, and nothing escapes" (members: Members) {
  start_job(members)
  expect not reap([]).is_reaping
  expect ProcessTable.forewarned == [] and ProcessTable.pids() == [1]
}

test "a supervisor's workers are all stopped, though it gives each replacement its own session" {
  ProcessTable.start(in_group(50, row(50, 1, "supervisor"), session: 50), :supervising)
  for pid in 101..=300 {
    ProcessTable.start(in_group(pid, row(pid, 50, "sleep 300"), session: pid))
  }

  var screen = Screen.new()
  _ = screen.press("supervisor\rx")
  expect screen.wait(1s).contains("The whole tree has exited: 201 asked to stop, 0 forced.")
  expect ProcessTable.pids() == [1, 10, 11, 12, 13, 20, 4242]
}
