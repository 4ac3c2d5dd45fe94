// Whole walks, on a simulated kernel whose processes change as they're reaped.
import sim
import unix { FakeProcess }
import ./testing/events { Event }
import ./testing/kernel { FakeKernel, Temper }
import ./testing/launches { Members, start_job }
import ./testing/samples { forest, in_group, row }
import ./testing/walks { check_grace, grace, job_rows, reap, top }

with Process = FakeProcess.new(), ProcessTable, ProcessControl = FakeKernel.new()

type Milliseconds = Int where 0 <= it <= 2000
type Shape = List<u8> where it.size <= 12
type JobEvent = Event where it is :nothing | :forks(_, _) | :exits(_) | :is_replaced(_)
type Events = List<JobEvent> where it.size <= 12

test "a parent that replaces its children is still reached, and its last child is too" {
  ProcessTable.start(top, :respawning)
  ProcessTable.start(in_group(200, row(201, 200)))
  expect not reap([]).is_reaping and ProcessTable.pids() == [1]
  expect ProcessTable.log() == "term 201, term 200, term 5001, kill 200"
}

test "a changing job is reaped by the rules" (shape: Shape, tempers: List<Temper>, events: Events) {
  // If scans took no time, a job that never keeps still would be scanned 1,000 times in each pass.
  ProcessTable.scan_time = 250ms
  ProcessTable.start(row(300, 1, "bystander"))
  ProcessTable.start(top, tempers.last() else :polite)
  for at, entry in forest(shape) {
    parent = if entry.parent == 0 { 200 } else { entry.parent }
    ProcessTable.start(in_group(200, Entry { ..entry, parent }), tempers.get(at) else :polite)
  }

  picked = reap(events)

  // No bystander was touched.
  expect before ProcessControl.signal_exact(pid, start_time, _) {
    pid != 1 and pid != 300 and start_time != 1_000_000
  }

  expect before ProcessControl.signal_exact(pid, start_time, what) {
    what is :term | :stop | :cont
      or ProcessControl.signal_exact(pid, start_time, :term) returned :done
  }

  check_grace(grace)

  // Unless another user's process is in the way, nothing of the job is left.
  if not job_rows().any(entry => ProcessTable.tempers.get(entry.id.pid) == :foreign) {
    expect job_rows() == [] and not picked.is_reaping
  }
}

test "any job is gone soon after two grace periods, and none is cut short" (
  members: Members,
  grace_ms: Milliseconds,
) {
  sim.set_max_delay(0ms)  // This test depends on exact times.
  start_job(members)
  period = Duration.from_ms(grace_ms)
  var picked = Target.new(take_scan(), top, period)
  picked.start()
  deadline = Clock.monotonic() + 2 * period + 500ms
  while Clock.monotonic() <= deadline {
    picked.update()
    _ = tasks.sleep(100ms)
  }

  expect ProcessTable.pids() == [1]
  check_grace(period)

  // It takes one more scan to see that the last ones have gone.
  picked.update()
  expect not picked.is_reaping
}
