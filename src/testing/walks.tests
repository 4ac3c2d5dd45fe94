// Starts walks on the simulated kernel, and checks the signals that they send.
import sim
import tasks
import unix { FakeProcess, Process, ProcessControl }
import ../process_table { ProcessTable, take_scan }
import ../snapshot { Entry, Id }
import ../target { Target }
import ./events { Event, happen }
import ./kernel { FakeKernel, Temper }
import ./samples { in_group, row }

with Process = FakeProcess.new(), ProcessTable, ProcessControl = FakeKernel.new()

pub const grace = 2s
pub const top = in_group(200, row(200, 1))

pub fn job_rows() -> List<Entry> { ProcessTable.rows.filter(entry => entry.group == top.group) }

// Starts a walk of a job that has `top` and these rows, and leaves the first pass to the caller.
pub fn started(rows: [Entry], temper: Temper = :polite) -> Target {
  for entry in [top] + rows { ProcessTable.start(entry, temper) }
  var picked = Target.new(take_scan(), top, grace)
  picked.start()
  picked
}

// Asks a script that survives that, and then has it start these processes.
pub fn trapped(rows: [Entry], temper: Temper = :polite) -> Target {
  sim.set_max_delay(0ms)  // These tests depend on exact times.
  var picked = started([], :stubborn)
  picked.update()
  for entry in rows { ProcessTable.start(entry, temper) }
  picked
}

// Makes a whole walk of the job under `top`, with one of the events before each of the first
// passes.
pub fn reap(events: [Event]) -> Target {
  var picked = Target.new(take_scan(), top, grace)
  picked.start()
  for pass in 0..events.size + 30 {
    if events.get(pass) is some(event) { happen(event, job_rows()) }
    check_pass(edit picked)
    _ = tasks.sleep(grace / 3)
  }

  picked
}

pub fn update_after(edit picked: Target, time: Duration) {
  _ = tasks.sleep(time)
  picked.update()
}

// Makes a pass, and checks the order of its signals.
pub fn check_pass(edit picked: Target) {
  first_sent = ProcessTable.sent.size
  picked.update()
  check_order(first_sent)
}

// Checks the signals of one pass, each against the rows of the scan before it.
fn check_order(first_sent: Size) {
  signals = ProcessTable.sent
  var asked = Set<Id>(), signaled = Set<Id>()
  for turn, sent in signals {
    if turn >= first_sent {
      too_soon = above(sent.scanned, id => match sent.what {
        :cont => signals[turn..].any(later => later.id == id)
        :stop => not signaled.has(id)
        else => not asked.has(id)
      })

      expect not too_soon.has(sent.id.pid)
    }

    signaled.add(sent.id)
    if sent.what is :term { asked.add(sent.id) }
  }
}

// Returns the IDs of the processes that have a descendant that's unready, by climbing from each.
fn above(rows: [Entry], is_unready: fn(Id) -> Bool) -> Set<Int> {
  parents = Map.of(rows, entry => (Int(entry.id.pid), entry.parent))
  var found = Set<Int>()
  for entry in rows.filter(each => is_unready(each.id)) {
    var pid = entry.parent
    while not found.has(pid) and parents.get(pid) is some(next) {
      found.add(pid)
      pid = next
    }
  }

  found
}

// Checks that each SIGKILL came a whole grace period after that process's SIGTERM.
pub fn check_grace(period: Duration) {
  for forced in ProcessTable.sent.filter(sent => sent.what is :kill) {
    asked = ProcessTable.sent.first_where(sent => sent.id == forced.id and sent.what is :term)
    expect asked is some(request) and forced.at - request.at >= period
  }
}
