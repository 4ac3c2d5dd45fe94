// Who is above whom in a snapshot, and the general facts about that which other proofs use.
import ./snapshot { Id, Snapshot }
import ./tree { Tree, is_under }

// Whether the process at `below` is a child of the one at `above`, or a descendant of such a child.
pub spec fn descends(snapshot: Snapshot, below: Int, above: Int) -> Bool {
  claim not result or above < below
  decreases below

  0 <= below < snapshot.entries.size
    and snapshot.parent_of(below) is some(parent)
    and (parent == above or descends(snapshot, parent, above))
}

pub spec fn is_at_or_below(snapshot: Snapshot, below: Int, above: Int) -> Bool {
  below == above or descends(snapshot, below, above)
}

// Whether one of `tops` is at `at`, or above it.
pub spec fn has_top(snapshot: Snapshot, at: Int, tops: Set<Id>) -> Bool {
  any above, entry in snapshot.entries {
    tops.has(entry.id) and is_at_or_below(snapshot, at, above)
  }
}

// Whether `positions` has the parent of each of the tree's processes that it has.
pub spec fn includes_parents(tree: Tree, positions: Set<Size>) -> Bool {
  every at in tree.order {
    if positions.has(at) and tree.snapshot.parent_of(at) is some(parent) { positions.has(parent) }
  }
}

// Adds all that are above those positions.
pub fn with_ancestors(tree: Tree, positions: Set<Size>) -> Set<Size> {
  claim includes_parents(tree, result)
  claim every at in tree.order {
    result.has(at) == any below in tree.order {
      positions.has(below) and is_at_or_below(tree.snapshot, below, at)
    }
  }

  var found = copy positions
  for turn, at in tree.order {
    invariant found.has_all(positions)

    // Children come first, so one pass is enough.
    invariant every done in tree.order[..turn] {
      if found.has(done) and tree.snapshot.parent_of(done) is some(parent) { found.has(parent) }
    }

    invariant every member in tree.order {
      if found.has(member) {
        any below in tree.order {
          positions.has(below) and is_at_or_below(tree.snapshot, below, member)
        }
      }
    }

    if found.has(at) and tree.snapshot.parent_of(at) is some(parent) {
      proof all_descend_from_parent(tree.snapshot, at)
      found.add(parent)
    }
  }

  prove every at in tree.order {
    every below in tree.order {
      if found.has(below) and descends(tree.snapshot, below, at) { found.has(at) }
    }
  } by {
    includes_ancestors(tree, found, below, at)
  }

  found
}

pub proof fn all_descend_from_parent(snapshot: Snapshot, at: Size) {
  require at < snapshot.entries.size
  claim every below in 0..snapshot.entries.size {
    if snapshot.parent_of(at) is some(parent) and is_at_or_below(snapshot, below, at) {
      descends(snapshot, below, parent)
    }
  }
}

pub proof fn descends_through(snapshot: Snapshot, below: Int, middle: Int, above: Int) {
  claim if descends(snapshot, below, middle) and descends(snapshot, middle, above) {
    descends(snapshot, below, above)
  }

  decreases below

  if 0 <= below < snapshot.entries.size and snapshot.parent_of(below) is some(parent) {
    descends_through(snapshot, parent, middle, above)
  }
}

pub proof fn includes_ancestors(tree: Tree, positions: Set<Size>, below: Int, above: Size) {
  require includes_parents(tree, positions) and tree.order.has(above)
  claim if descends(tree.snapshot, below, above) {
    tree.order.has(below) and (positions.has(above) or not positions.has(below))
  }

  decreases below

  if 0 <= below < tree.snapshot.entries.size and tree.snapshot.parent_of(below) is some(parent) {
    includes_ancestors(tree, positions, parent, above)
  }
}

pub proof fn under_means_top(snapshot: Snapshot, at: Size, tops: Set<Id>) {
  require at < snapshot.entries.size
  claim is_under(snapshot, at, tops) == has_top(snapshot, at, tops)
  decreases at

  if snapshot.parent_of(at) is some(parent) { under_means_top(snapshot, parent, tops) }
}

pub proof fn stays_under(snapshot: Snapshot, at: Int, tops: Set<Id>, more: Set<Id>) {
  require more.has_all(tops)
  claim if is_under(snapshot, at, tops) { is_under(snapshot, at, more) }
  decreases at

  if 0 <= at < snapshot.entries.size and snapshot.parent_of(at) is some(parent) {
    stays_under(snapshot, parent, tops, more)
  }
}

pub proof fn has_older_top(snapshot: Snapshot, at: Int, tops: Set<Id>) {
  claim if is_under(snapshot, at, tops) {
    any top in tops { top.start_time <= snapshot.entries[at].id.start_time }
  }

  decreases at

  if 0 <= at < snapshot.entries.size and snapshot.parent_of(at) is some(parent) {
    has_older_top(snapshot, parent, tops)
  }
}

// This is for a loop that goes leaves first, in which a process that's held up holds up its parent.
// If a process isn't held at its turn, each descendant has had its own, and didn't hold its parent.
pub proof fn not_held(tree: Tree, turn: Size, held: Set<Size>, below: Int) {
  require turn < tree.order.size
  require every done in tree.order[..turn] {
    if tree.snapshot.parent_of(done) is some(parent) and held.has(done) { held.has(parent) }
  }

  claim if not held.has(tree.order[turn]) and descends(tree.snapshot, below, tree.order[turn]) {
    tree.order[..turn].has(below)
      and tree.snapshot.parent_of(below) is some(parent)
      and not held.has(parent)
  }

  decreases below

  if 0 <= below < tree.snapshot.entries.size and tree.snapshot.parent_of(below) is some(parent) {
    not_held(tree, turn, held, parent)
  }
}
