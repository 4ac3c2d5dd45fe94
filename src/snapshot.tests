import ./testing/samples { forest, id, row }

fn pids(rows: [Entry]) -> List<Int> { Snapshot.of(rows).entries.map(entry => Int(entry.id.pid)) }

test "each process is followed by its descendants" {
  expect pids([]) == []
  expect pids([row(1, 0), row(2, 9), row(5, 1), row(7, 5), row(9, 1)]) == [1, 5, 7, 9, 2]
}

test "a process that took over the parent's ID isn't the parent" {
  table = Snapshot.of([row(5, 0, start_time: 20), row(6, 5, start_time: 19)])
  expect table.parent_of(1) is none
}

test "a process is known by its ID and its start time" {
  table = Snapshot.of([row(5, 0, start_time: 20)])
  expect table.has(id(5, 20)) and not table.has(id(5, 21)) and not table.has(id(6, 20))
}

test "a table that can't be real is refused" {
  expect Snapshot.of([row(5, 0), row(5, 0)]) fails :repeated_pid
  expect Snapshot.of([row(5, 5)]) fails :cycle
  expect Snapshot.of([row(1, 0), row(5, 6), row(6, 5)]) fails :cycle
}

test "any forest is accepted" (choices: List<u8>) {
  rows = forest(choices)
  expect Snapshot.of(rows).entries.sorted_by(entry => entry.id.pid) == rows
}
