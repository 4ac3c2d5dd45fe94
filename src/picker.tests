import ./samples { row }

fn ranked_pids(query: Str) -> List<Int?> {
  picker = Picker.new(
    Snapshot.of([
      row(1, 0, "init"),
      row(3, 20, "python backup.py"),
      row(10, 1, "big archive check up"),
      row(20, 1, "python backup.py"),
      Entry { ..row(30, 1, "[backup]"), is_alive: false },
    ]),
    query,
  )
  List.filled_by(picker.match_count(), rank => picker.ranked(rank).map(entry => Int(entry.id.pid)))
}

test "with nothing typed, every living process is offered" {
  expect ranked_pids("") == [1, 10, 20, 3]
}

test "the best match is first, and a parent is above its forks" {
  expect ranked_pids("backup") == [20, 3, 10]
  expect ranked_pids("bkp py") == [20, 3]
  expect ranked_pids("zzz") == []
}

test "a long command line that has the letters scattered through it matches, below a close match" {
  script = "bash -c {"the quick brown fox jumps over a lazy dog # ".repeat(1000)}"
  snapshot = Snapshot.of([row(10, 1, script), row(20, 1, "python backup.py")])
  stray = Picker.new(snapshot, "no such command ###")
  expect stray.match_count() == 1
  expect stray.ranked(0)?.id.pid == 10

  close = Picker.new(snapshot, "backup")
  expect close.match_count() == 2
  expect close.ranked(0)?.id.pid == 20
}
