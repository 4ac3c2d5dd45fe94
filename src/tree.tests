import ./testing/samples { forest, id, row }

fn order_of(rows: [Entry], tops: [Id]) -> List<Int> {
  Tree.under(Frozen.of(Snapshot.of(rows)), Set.of(tops)).entries().map(entry => Int(entry.id.pid))
}

const family = [row(1, 0), row(3, 12), row(10, 1), row(11, 10), row(12, 10), row(20, 1)]

test "a tree is ordered leaves first, without its relatives" {
  expect order_of(family, [id(10)]) == [3, 12, 11, 10]
  expect order_of(family, [id(11)]) == [11]
}

test "a top that's under another top comes once" {
  expect order_of(family, [id(12), id(10), id(20)]) == [20, 3, 12, 11, 10]
}

test "a top whose ID has been reused has no tree" {
  expect order_of(family, [id(10, start_time: 7)]) == []
}

test "a very deep tree is ordered" {
  chain = List.filled_by(20_000, at => row(at + 1, at))
  expect order_of(chain, [id(1)]) == List.filled_by(20_000, at => 20_000 - at)
}

// A plain version, which climbs from the process to see if it reaches the top.
fn reaches(rows: [Entry], pid: Int, top: Int) -> Bool {
  entry = rows.first_where(each => each.id.pid == pid) else return false
  pid == top or reaches(rows, entry.parent, top)
}

test "each descendant comes once, before its parent" (choices: List<u8>, pick: u8) {
  rows = forest(choices)
  if rows.is_empty() { return }
  top = rows[pick % rows.size].id
  order = order_of(rows, [top])
  for entry in rows {
    expected = if reaches(rows, entry.id.pid, top.pid) { 1 } else { 0 }
    expect order.count(pid => pid == entry.id.pid) == expected
    if order.find(entry.parent) is some(parent_turn) {
      expect order[..parent_turn].has(entry.id.pid)
    }
  }
}
