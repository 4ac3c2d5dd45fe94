import ./samples { row }

fn ranked_pids(query: Str) -> List<Int?> {
  picker = Picker.new(
    Snapshot.of([
      row(1, 0, "init"),
      row(3, 20, "python backup.py"),
      row(10, 1, "big archive check up"),
      row(20, 1, "python backup.py"),
      Entry { ..row(30, 1, "[backup]"), is_alive: false },
    ]),
    query,
  )
  List.filled_by(picker.match_count(), rank => picker.ranked(rank).map(entry => Int(entry.id.pid)))
}

test "with nothing typed, every living process is offered" {
  expect ranked_pids("") == [1, 10, 20, 3]
}

test "the best match is first, and a parent is above its forks" {
  expect ranked_pids("backup") == [20, 3, 10]
  expect ranked_pids("bkp py") == [20, 3]
  expect ranked_pids("zzz") == []
}
