// Whole walks, on a simulated kernel whose processes change as they're reaped.
import tasks
import unix { FakeProcess }
import ./kernel { FakeKernel, Temper }
import ./process_table { ProcessTable, take_snapshot }
import ./samples { forest, in_group, row }

with Process = FakeProcess.new(), ProcessTable, ProcessControl = FakeKernel.new()

const grace = 2s
const top = in_group(200, row(200, 1))

// What happens to one of the job's processes between two scans.
type Event = nothing | forks(u8, Temper) | exits(u8) | is_replaced(u8)

fn job_rows() -> List<Entry> { ProcessTable.rows.filter(entry => entry.group == top.group) }

fn happen(event: Event) {
  rows = job_rows()
  if rows.is_empty() { return }
  match event {
    :nothing => {}
    :forks(pick, temper) => ProcessTable.fork(rows[pick % rows.size], temper)
    :exits(pick) => ProcessTable.exit(rows[pick % rows.size].id.pid)
    :is_replaced(pick) => {
      pid = rows[pick % rows.size].id.pid
      ProcessTable.exit(pid)

      // Linux doesn't give out an ID that a process group still has.
      if not ProcessTable.rows.any(entry => entry.group.id == pid) {
        ProcessTable.start(row(pid, 1, "bystander", start_time: 1_000_000))
      }
    }
  }
}

// Checks the signals of one pass against the table as it was just before, by climbing from each
// process that hadn't been signaled.
fn check_order(rows: [Entry], first_sent: Size) {
  for turn in first_sent..ProcessTable.sent.size {
    earlier = Set.of(ProcessTable.sent[..turn].map(sent => sent.pid))
    for entry in rows.filter(each => not earlier.has(each.id.pid)) {
      var above = entry.parent
      while rows.first_where(each => each.id.pid == above) is some(ancestor) {
        expect above != ProcessTable.sent[turn].pid
        above = ancestor.parent
      }
    }
  }
}

fn reap(events: [Event]) -> Target {
  var picked = Target.new(Frozen.of(take_snapshot()), top, grace)
  picked.start()
  for pass in 0..events.size + 30 {
    if events.get(pass) is some(event) { happen(event) }
    (rows, first_sent) = (copy ProcessTable.rows, ProcessTable.sent.size)
    picked.update(Frozen.of(take_snapshot()))
    check_order(rows, first_sent)
    _ = tasks.sleep(grace / 3)
  }

  picked
}

test "a parent that replaces its children is still reached, and its last child is too" {
  ProcessTable.start(top, :respawning)
  ProcessTable.start(in_group(200, row(201, 200)))
  expect not reap([]).is_reaping and ProcessTable.pids() == [1]
  expect ProcessTable.log().ends_with("term 5003, kill 200, term 5004")
}

type Shape = List<u8> where it.size <= 12
type Events = List<Event> where it.size <= 12

test "a changing job is reaped by the rules" (shape: Shape, tempers: List<Temper>, events: Events) {
  ProcessTable.start(row(300, 1, "bystander"))
  ProcessTable.start(top, tempers.last() else :polite)
  for at, entry in forest(shape) {
    parent = if entry.parent == 0 { 200 } else { entry.parent }
    ProcessTable.start(in_group(200, Entry { ..entry, parent }), tempers.get(at) else :polite)
  }

  picked = reap(events)

  // No bystander was touched.
  expect before ProcessControl.signal_exact(pid, start_time, _) {
    pid != 1 and pid != 300 and start_time != 1_000_000
  }

  expect before ProcessControl.signal_exact(pid, start_time, what) {
    what is :term or ProcessControl.signal_exact(pid, start_time, :term) returned :done
  }

  for forced in ProcessTable.sent.filter(sent => sent.what is :kill) {
    asked = ProcessTable.sent.first_where(sent => sent.pid == forced.pid) else panic("it's listed")
    expect forced.at - asked.at >= grace
  }

  // Unless another user's process is in the way, nothing of the job is left.
  if not job_rows().any(entry => ProcessTable.tempers.get(entry.id.pid) == :foreign) {
    expect job_rows() == [] and not picked.is_reaping
  }
}
