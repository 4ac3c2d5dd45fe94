import sim
import tasks
import unix { FakeProcess }
import ./process_table { ProcessTable }
import ./testing/kernel { FakeKernel }
import ./testing/samples { row }

with Process = FakeProcess.new(), ProcessTable = FakeKernel.new()

// Starts process 10 at the beginning of a tick.
fn start_now() -> Entry {
  sim.set_max_delay(0ms)  // These tests depend on exact times.
  _ = tasks.sleep(time_since_boot().round_up(tick) - time_since_boot())
  entry = row(10, 1, start_time: time_since_boot() / tick)
  ProcessTable.start(entry)
  entry
}

// Returns the process's CPU once it has run at `percent` for this long.
fn Meter.cpu_after(edit self, entry: Entry, percent: Size, time: Duration) -> Size? {
  ProcessTable.set_cpu(entry.id.pid, percent)
  _ = tasks.sleep(time)
  @read([entry])
  (try @figures(entry.id)).cpu_percent()
}

test "CPU is the average since the start at first, and then what's used between readings" {
  entry = start_now()
  var meter = Meter.new()
  expect meter.cpu_after(entry, 50, 400ms) == 50 and meter.figures(entry.id)?.age == 400ms
  expect meter.cpu_after(entry, 150, 1s) == 150
  expect meter.cpu_after(entry, 0, 200ms) == 0
}

test "readings are at least 0.2 s apart" {
  entry = start_now()
  var meter = Meter.new()
  expect meter.cpu_after(entry, 0, 1s) == 0
  expect meter.cpu_after(entry, 100, 199ms) == 0
  expect meter.cpu_after(entry, 0, 201ms) == 49
}

test "a process that takes another's ID inherits no reading, and gives it none" {
  first = start_now()
  var meter = Meter.new()
  expect meter.cpu_after(first, 30, 1s) == 30
  ProcessTable.exit(10)
  second = start_now()
  ProcessTable.set_cpu(10, 100)
  _ = tasks.sleep(1s)
  meter.read([first, second])
  expect meter.figures(first.id) is none and meter.figures(second.id)?.cpu == whole_core
}

test "a process that can't be read has no figures, and is gone only if it was before" {
  entry = start_now()
  var meter = Meter.new()
  expect meter.cpu_after(entry, 30, 1s) == 30
  has_exited = each(false, true)
  if has_exited { ProcessTable.exit(10) }
  _ = meter.cpu_after(entry, 30, 1s)

  ProcessTable.measure.answer_next(each(:unreadable, :timed_out, :canceled, :malformed))
  expect meter.cpu_after(entry, 30, 1s) is none
  expect meter.figures(entry.id) == if has_exited { none } else { Figures {} }
}

test "a total is rounded after it's added up, and leaves out what has gone or can't be read" {
  sim.set_max_delay(0ms)
  entries = List.filled_by(12, at => row(10 + at, 1))
  ids = entries.map(entry => entry.id)
  for entry in entries { ProcessTable.start(entry) }
  var meter = Meter.new()
  meter.read(entries)
  for id in ids { ProcessTable.set_cpu(id.pid, 1) }
  _ = tasks.sleep(500ms)
  for id in ids { ProcessTable.set_cpu(id.pid, 0) }
  _ = tasks.sleep(500ms)
  ProcessTable.measure.answer_next(:unreadable)
  ProcessTable.exit(11)
  meter.read(entries)

  expect meter.figures(ids[2])?.cpu_percent() == 0
  expect meter.total(ids).cpu_percent() == 5 and meter.total(ids).memory_kib == 10_000
  expect meter.total(ids[..2]) == Figures {}
  expect meter.total(ids[1..2]) == Figures { cpu: 0, memory_kib: 0 }
}

test "a zombie isn't read, since a walk can leave thousands" {
  zombie = Entry { ..row(10, 1), is_alive: false }
  var meter = Meter.new()
  meter.read([zombie])
  expect meter.figures(zombie.id) is none and ProcessTable.measure never called
}
