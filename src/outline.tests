import ./snapshot { Entry, Id, Snapshot }
import ./testing/samples { id, row }

fn drawn(rows: [Entry], tops: [Id]) -> List<Text> {
  whole = Tree.under(Frozen.of(Snapshot.of(rows)), Set.of(tops))
  lines(whole).map(line => "{line.guide}{whole.snapshot.entries[line.at].id.pid}")
}

test "branches join each child to its parent, and an orphan starts a tree of its own" {
  rows = [row(1, 0), row(2, 1), row(3, 2), row(4, 3), row(5, 2), row(6, 5), row(7, 1)]
  expect drawn(rows, [id(2), id(7)]) == ["2", "├ 3", "│ └ 4", "└ 5", "  └ 6", "7"]
}

test "a very deep tree stops indenting" {
  chain = List.filled_by(1000, at => row(at + 1, at))
  expect drawn(chain, [id(1)]).last() == "  ".repeat(12) + "… 1000"
}
