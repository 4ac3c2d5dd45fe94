import sim
import tasks
import unix { FakeProcess }
import ./process_table { ProcessTable, take_snapshot }
import ./testing/kernel { FakeKernel, Temper }
import ./testing/samples { forest, id, row }

with Process = FakeProcess.new(), ProcessTable, ProcessControl = FakeKernel.new()

fn tree_of(top: Id) -> Tree { Tree.under(Frozen.of(take_snapshot()), Set.of([top])) }
fn Walk.pass_under(edit self, top: Id) { @advance(tree_of(top), Clock.monotonic()) }

test "leaves are asked first, and nothing else is signaled" {
  for entry in [row(10, 1), row(11, 10), row(12, 11), row(13, 10), row(20, 1)] {
    ProcessTable.start(entry)
  }

  var walk = Walk.new(5s)
  walk.pass_under(id(10))
  expect ProcessTable.log() == "term 13, term 12, term 11, term 10"
  expect ProcessTable.pids() == [1, 20]
}

test "a process is asked once, and forced when its grace period is over" {
  sim.set_max_delay(0ms)  // This test depends on exact times.
  ProcessTable.start(row(10, 1), :stubborn)
  var walk = Walk.new(5s)
  walk.pass_under(id(10))
  _ = tasks.sleep(4999ms)
  walk.pass_under(id(10))
  expect ProcessTable.log() == "term 10"
  _ = tasks.sleep(1ms)
  walk.pass_under(id(10))
  expect ProcessTable.log() == "term 10, kill 10"
}

test "a SIGKILL that's refused is reported and tried again, and doesn't hold up the parent" {
  for entry in [row(10, 1), row(11, 10)] { ProcessTable.start(entry, :stubborn) }
  var walk = Walk.new(5s)
  walk.pass_under(id(10))
  _ = tasks.sleep(6s)
  ProcessControl.signal_exact.answer_next(:failed(:denied))
  walk.pass_under(id(10))
  expect ProcessTable.log() == "term 11, term 10, kill 10"
  expect walk.obstacles.get(id(11)) == :refused(:denied)

  walk.pass_under(id(11))
  expect ProcessTable.pids() == [1] and walk.obstacles.is_empty()
}

test "a late child is asked before its parent is forced, and gets its own grace period" {
  ProcessTable.start(row(10, 1), :stubborn)
  var walk = Walk.new(5s)
  walk.pass_under(id(10))
  _ = tasks.sleep(6s)
  ProcessTable.start(row(11, 10), :stubborn)
  walk.pass_under(id(10))
  walk.pass_under(id(11))
  expect ProcessTable.log() == "term 10, term 11, kill 10"
}

test "a process that can't be signaled holds up its ancestors, but not its siblings" {
  for entry in [row(10, 1), row(11, 10), row(13, 10)] { ProcessTable.start(entry) }
  ProcessTable.start(row(12, 11), :foreign)
  var walk = Walk.new(5s)
  walk.pass_under(id(10))
  expect ProcessTable.log() == "term 13"
  expect walk.obstacles.get(id(12)) == :refused(:denied)
    and walk.obstacles.get(id(10)) == :descendant

  ProcessTable.exit(12)
  walk.pass_under(id(10))
  expect ProcessTable.log() == "term 13, term 11, term 10" and walk.obstacles.is_empty()
}

test "process 1, the reaper and the reaper's ancestors are spared" {
  for entry in [row(10, 1), row(4242, 10), row(20, 1)] { ProcessTable.start(entry) }
  var walk = Walk.new(0s)
  for _ in 0..3 { walk.pass_under(id(1)) }
  expect ProcessTable.log() == "term 20"

  for pid in [4242, 10] { ProcessTable.exit(pid) }
  walk.pass_under(id(1))
  expect ProcessTable.log() == "term 20" and walk.obstacles.get(id(1)) == :protected
}

test "an ID that's reused after the scan isn't signaled, and doesn't hold up the parent" {
  for entry in [row(10, 1), row(11, 10)] { ProcessTable.start(entry) }
  stale = tree_of(id(10))
  ProcessTable.exit(11)
  ProcessTable.start(row(11, 1, start_time: 9))
  var walk = Walk.new(5s)
  walk.advance(stale, Clock.monotonic())
  expect ProcessTable.log() == "term 10"
}

test "a zombie isn't signaled, and doesn't hold up its parent" {
  ProcessTable.start(row(10, 1))
  ProcessTable.start(Entry { ..row(11, 10), is_alive: false }, :foreign)
  var walk = Walk.new(5s)
  walk.pass_under(id(10))
  expect ProcessTable.log() == "term 10"
}

test "every child's signal comes before its parent's" (choices: List<u8>, tempers: List<Temper>) {
  rows = forest(choices)
  for at, entry in rows { ProcessTable.start(entry, tempers.get(at) else :polite) }
  var walk = Walk.new(5s)
  walk.advance(
    Tree.under(Frozen.of(take_snapshot()), Set.of(rows.map(entry => entry.id))),
    Clock.monotonic(),
  )

  expect before ProcessControl.signal_exact(pid, _, _) {
    rows.all(
      child => child.parent != pid or ProcessControl.signal_exact(pid: child.id.pid) returned :done
    )
  }

  if not tempers.has(:foreign) { expect ProcessTable.sent.size == rows.size }
}
