// Forcing a supervisor or a script along with its children, so that it gets no chance to go on.
import sim
import tasks
import unix { FakeProcess, Process, ProcessControl }
import ./process_table { ProcessTable, take_scan }
import ./snapshot { Entry }
import ./target { Target }
import ./testing/kernel { FakeKernel }
import ./testing/launches { Launch, Member, Members, terminal_leader }
import ./testing/samples { in_group, row }
import ./testing/walks { check_grace, check_pass, grace, reap, started, top, update_after }

with Process = FakeProcess.new(), ProcessTable, ProcessControl = FakeKernel.new()

test "a supervisor that's left running is forced before its workers" {
  ProcessTable.start(terminal_leader, :respawning)
  for pid in [201, 202] {
    ProcessTable.start(in_group(pid, row(pid, 200), pid), :stubborn)
  }

  expect not reap([]).is_reaping and ProcessTable.pids() == [1]
  expect ProcessTable.log() == "term 202, term 201, term 200, kill 200, kill 201, kill 202"
}

test "one that's left running goes first even if the scan showed it waiting for a disk" {
  ProcessTable.start(Entry { ..terminal_leader, activity: :stuck }, :respawning)
  ProcessTable.start(in_group(201, row(201, 200), session: 201), :stubborn)
  expect not reap([]).is_reaping and ProcessTable.pids() == [1]
}

test "a script is forced in the same pass as its command, though it was asked a moment later" {
  sim.set_max_delay(0ms)  // This test depends on exact times.
  ProcessTable.signal_time = 10ms
  var picked = started([row(201, 200)], :stubborn)
  picked.update()
  ProcessTable.signal_time = 0s
  _ = tasks.sleep(grace - 40ms)
  for _ in 0..50 { update_after(edit picked, 1ms) }
  expect ProcessTable.pids() == [1] and ProcessTable.bereaved == []
}

test "a script with job control that's left running is forced without seeing its command stop" {
  ProcessTable.start(Entry { ..terminal_leader, foreground: 201 }, :stubborn)
  ProcessTable.watchers[200] = :shell
  command = in_group(201, row(201, 200), session: 200)
  ProcessTable.start(Entry { ..command, foreground: 201, handles_term: true }, :stubborn)
  expect not reap([]).is_reaping and ProcessTable.abandoned == []
  expect ProcessTable.full_log() == "term 201, term 200, kill 200, kill 201"
}

test "nor does such a script see a cleanup stop that has run out of time" {
  ProcessTable.start(Entry { ..terminal_leader, foreground: 201 }, :stubborn)
  var picked = Target.new(take_scan(), top, grace)
  picked.start()
  picked.update()
  ProcessTable.start(Entry { ..in_group(201, row(201, 200), session: 200), foreground: 201 })
  update_after(edit picked, grace / 2)
  update_after(edit picked, grace / 2)
  expect ProcessTable.full_log() == "term 200, term 201, kill 200"
}

test "nothing sees its children exit as it's forced with them, however it was started" (
  members: Members,
  launch: Launch,
  hangups_wake: Bool,
  signal_ms: u8,
  pick: u8,
) {
  launch.start_stubborn(members)
  ProcessTable.hangups_wake = hangups_wake
  (ProcessTable.scan_time, ProcessTable.signal_time) = (0s, Duration.from_ms(signal_ms))
  var picked = Target.new(take_scan(), top, 1m)
  picked.start()
  check_pass(edit picked)

  // The next pass is quicker, and comes just as one of them has had its grace period.
  ProcessTable.signal_time = 0s
  requests = ProcessTable.sent.filter(sent => sent.what is :term)
  for pause in [requests[pick % requests.size].at + 1m - Clock.monotonic(), 1m, 100ms] {
    _ = tasks.sleep(pause)
    check_pass(edit picked)
  }

  expect not picked.is_reaping
  expect ProcessTable.bereaved.all(process => process.pid == 100)
  expect ProcessTable.pids().all(pid => pid is 1 | 100) and ProcessTable.suspended() == []
  expect ProcessControl.signal_exact(pid: 100) never called
  check_grace(1m)
}

test "a shell that's left running goes on waiting for its jobs until it's forced with them" (
  members: Members,
  launch: Launch,
) {
  launch.start_stubborn(members.map(member => Member { ..member, place: :own_group }))
  var picked = Target.new(take_scan(), top, grace)
  picked.start()
  picked.update()

  shells = picked.job.tree.entries()
  for shell in shells { ProcessTable.watchers[shell.id.pid] = :shell }
  first_sent = ProcessTable.sent.size
  update_after(edit picked, grace)
  expect ProcessTable.pids().all(pid => pid is 1 | 100)

  // One that's suspended too has the moment in between, as README.md says.
  for job in shells.filter(entry => ProcessTable.abandoned.has(entry.id) and entry.id != top.id) {
    expect ProcessTable.sent[first_sent..].any(
      sent => sent.id.pid == job.parent and sent.what is :stop
    )
  }
}
