// Part of a snapshot: some top processes and all of their descendants.
import ./snapshot { Entry, Id, Snapshot }

// `order` has the positions in the snapshot of the tree's processes, in the order to signal them.
pub type Tree { pub readonly snapshot: Frozen<Snapshot>, pub readonly order: List<Size> }
  claim every at in @order { at < @snapshot.entries.size }

  // It runs backward through the snapshot.
  claim every i in 0..@order.size {
    every j in 0..i { @order[j] > @order[i] }
  }

  // No process comes twice, and every child comes before its parent.
  claim every i, first in @order {
    every j, second in @order {
      (i == j or @snapshot.entries[first].id.pid != @snapshot.entries[second].id.pid)
        and (j < i or not @snapshot.entries[first].is_parent_of(@snapshot.entries[second]))
    }
  }

  // No child is left out.
  claim every at in 0..@snapshot.entries.size {
    if @snapshot.parent_of(at) is some(parent) and @order.has(parent) { @order.has(at) }
  }

// Whether the process at `at` is one of `tops`, or descends from one.
pub spec fn is_under(snapshot: Snapshot, at: Int, tops: Set<Id>) -> Bool {
  decreases at

  0 <= at < snapshot.entries.size
    and (tops.has(snapshot.entries[at].id)
      or (snapshot.parent_of(at) is some(parent) and is_under(snapshot, parent, tops)))
}

// Orders the trees under `tops` for signaling. A top that isn't in the snapshot is ignored.
pub fn Tree.under(take snapshot: Frozen<Snapshot>, tops: Set<Id>) -> Tree {
  claim identical(result.snapshot, old snapshot)

  // It has the tops and their descendants, and nothing else.
  claim every at in 0..result.snapshot.entries.size {
    result.order.has(at) == is_under(result.snapshot, at, tops)
  }

  var is_inside = List<Bool>()
  for at, entry in snapshot.entries {
    invariant is_inside.size == at
    invariant every done in 0..at { is_inside[done] == is_under(snapshot, done, tops) }

    is_child = snapshot.parent_of(at) is some(parent) and is_inside[parent]
    is_inside.push(is_child or tops.has(entry.id))
  }

  var order = List<Size>()
  for at in reverse 0..is_inside.size {
    invariant every done in order { at <= done < is_inside.size }
    invariant every done in at..is_inside.size { order.has(done) == is_inside[done] }

    if is_inside[at] { order.push(at) }
  }

  Tree { snapshot, order }
}

// Returns the processes in the order to signal them.
pub fn Tree.entries(self) -> List<Entry> { @order.map(at => @snapshot.entries[at]) }

pub fn Tree.ids(self) -> Set<Id> {
  claim every id: Id { result.has(id) == is_member(id, self) }

  Set.of(@order.map(at => @snapshot.entries[at].id))
}

// Returns the IDs of just the processes that are wanted, in the order to signal them.
pub fn Tree.ids_where(self, is_wanted: pure fn(Entry) -> Bool) -> List<Id> {
  claim every id: Id {
    result.has(id) == any at in @order {
      @snapshot.entries[at].id == id and is_wanted(@snapshot.entries[at])
    }
  }

  @order.filter_map(at => {
    entry = @snapshot.entries[at]
    if is_wanted(entry) { entry.id } else { none }
  })
}

pub spec fn is_member(id: Id, tree: Tree) -> Bool {
  any at in tree.order { tree.snapshot.entries[at].id == id }
}

pub spec fn is_dead(id: Id, tree: Tree) -> Bool {
  any entry in tree.snapshot.entries { entry.id == id and not entry.is_alive }
}
