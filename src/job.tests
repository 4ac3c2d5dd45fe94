import ./samples { id, row }
import ./snapshot { Entry }

// Picks process 10 in the first table, and returns the job's processes in the last.
fn followed(tables: [List<Entry>]) -> List<Int> {
  var job = Job.new(Frozen.of(Snapshot.of(tables[0])), id(10))
  for rows in tables[1..] { job.follow(Frozen.of(Snapshot.of(rows))) }
  job.tree.entries().map(entry => Int(entry.id.pid))
}

const start: List<Entry> = [row(1, 0), row(10, 1), row(11, 10), row(20, 1)]

test "a new child joins the job" {
  expect followed([start, start + [row(12, 11), row(21, 20)]]) == [12, 11, 10]
}

test "a re-parented child stays in the job, and its own children join" {
  orphaned: List<Entry> = [row(1, 0), row(11, 1), row(20, 1)]
  expect followed([start, orphaned]) == [11]
  expect followed([start, orphaned, orphaned + [row(12, 11)]]) == [12, 11]
}

test "a process that reuses a member's ID isn't in the job, nor are its children" {
  reused: List<Entry> = [
    row(1, 0),
    row(10, 1),
    row(11, 1, start_time: 5),
    row(12, 11, start_time: 6),
  ]
  expect followed([start, reused]) == [10]
}

test "a zombie doesn't count as living" {
  table = Snapshot.of(start + [Entry { ..row(12, 11), is_alive: false }])
  expect Job.new(Frozen.of(table), id(10)).living_count() == 2
}
