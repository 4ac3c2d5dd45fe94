// Who's left running while the rest of a job is suspended. forcing.tests has how those are forced.
import tasks
import unix { FakeProcess, Process, ProcessControl }
import ./process_table { ProcessTable, take_scan }
import ./target { Target }
import ./testing/kernel { FakeKernel }
import ./testing/launches { Members, Wrapper, has_shell_job, start_from_shell, start_under }
import ./testing/samples { in_group, row }
import ./testing/walks { grace, reap, started, top }

with Process = FakeProcess.new(), ProcessTable, ProcessControl = FakeKernel.new()

test "a lone process isn't suspended" {
  var picked = started([Entry { ..row(201, 200), is_alive: false }], :stubborn)
  picked.update()
  _ = tasks.sleep(grace)
  picked.update()
  expect ProcessTable.full_log() == "term 200, kill 200"
}

test "whatever ran the job isn't left suspended" (members: Members, wrapper: Wrapper) {
  start_under(wrapper, members)
  job = ProcessTable.pids()[2..]
  (may_exit, may_fork) = (has_shell_job(:restless), has_shell_job(:prolific))

  expect not reap([]).is_reaping and ProcessTable.suspended() == []
  expect ProcessControl.signal_exact(pid: 100) never called
  expect may_exit or not ProcessTable.forewarned.any(process => process.pid != 100)
  expect not ProcessTable.pids().any(pid => job.has(pid))

  // README.md gives the limits: a process that forks as it's left running, and a group that's
  // shared.
  if wrapper.group == 200 and members[0].temper is not :prolific and not may_fork {
    expect ProcessTable.pids() == [1, 100]
  }
}

test "a job that can clean up keeps its terminal until it's forced" (
  members: Members,
  picks_shell: Bool,
) {
  shell = start_from_shell(members, is_in_foreground: true)
  may_exit = has_shell_job(:restless)
  var picked = Target.new(take_scan(), if picks_shell { shell } else { top }, grace)
  picked.start()
  while picked.is_reaping and not ProcessTable.log().contains("kill") {
    expect ProcessTable.find(200) is none or ProcessTable.find(100)?.foreground == 200
    picked.update()
    _ = tasks.sleep(grace / 5)
  }

  expect may_exit or ProcessTable.forewarned.all(process => process == shell.id)
}

test "nothing of a shell's job escapes" (members: Members, is_in_foreground: Bool) {
  _ = start_from_shell(members, is_in_foreground)
  may_fork =
    is_in_foreground and ProcessTable.find(200)?.handles_term == true and has_shell_job(:prolific)
  expect not reap([]).is_reaping
  expect not ProcessTable.rows.any(entry => entry.group.id == 200)
  expect may_fork or not ProcessTable.rows.any(entry => entry.group.session > 100)
}

test "the job of a shell that's left running is suspended last, with no scan before it's asked" {
  script = Entry { ..in_group(200, top, session: 200), foreground: 200 }
  ProcessTable.start(script)
  ProcessTable.start(in_group(201, row(201, 200), session: 200))
  ProcessTable.start(in_group(200, row(202, 200), session: 200))
  var picked = Target.new(take_scan(), script, grace)
  picked.start()
  picked.update()
  expect ProcessTable.full_log()
    == "stop 202, stop 201, term 202, term 201, term 200, cont 202, cont 201"
  expect ProcessTable.sent[1].scanned == ProcessTable.sent[4].scanned
}

test "a shell's job isn't hung up, unless it's left running for its terminal" (
  members: Members,
  is_in_foreground: Bool,
) {
  _ = start_from_shell(members, is_in_foreground)
  may_clean_up = is_in_foreground and ProcessTable.find(200)?.handles_term == true
  var picked = Target.new(take_scan(), top, grace)
  picked.start()
  picked.update()
  expect may_clean_up or ProcessTable.hung_up == []
}
