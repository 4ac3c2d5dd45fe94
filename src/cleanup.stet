// Which of a job's processes are cleaning up for one that was asked, and so are left to finish.
import ./ancestry {
  descends, descends_through, has_top, includes_parents, is_at_or_below, under_means_top,
  with_ancestors,
}
import ./arrivals { Arrivals }
import ./snapshot { Id }
import ./tree { Tree, is_under }
import ./walk { Walk }

// Returns the positions of the processes that are cleaning up.
pub fn cleaning_up(tree: Tree, walk: Walk, arrivals: Arrivals) -> Set<Size> {
  claim every at in tree.order { result.has(at) == is_cleaning_up(tree, at, walk, arrivals) }

  scripts = stopping(tree, walk)
  prove every at in tree.order {
    is_under(tree.snapshot, at, scripts) == has_top(tree.snapshot, at, scripts)
  } by {
    under_means_top(tree.snapshot, at, scripts)
  }

  Set.of(Tree.under(tree.snapshot, scripts).order.filter(at => {
    entry = tree.snapshot.entries[at]
    entry.is_alive and not walk.signaled.has(entry.id) and not arrivals.is_late(entry.id)
  }))
}

// Returns the living processes that have been asked, but not forced.
fn stopping(tree: Tree, walk: Walk) -> Set<Id> {
  claim every id: Id {
    result.has(id) == any at in tree.order {
      tree.snapshot.entries[at].id == id and walk.is_stopping(tree.snapshot.entries[at])
    }
  }

  Set.of(
    tree.ids_where(entry => entry.is_alive and walk.signaled.get(entry.id)?.is_forced == false)
  )
}

// Returns the positions of the processes that a pass has to leave for later. Nothing is signaled
// above a process that hasn't been asked, so a cleanup's ancestors wait with it. For the same
// reason, it can't be spared once one of those is due to be forced.
pub fn left_waiting(tree: Tree, walk: Walk, arrivals: Arrivals, now: MonotonicTime) -> Set<Size> {
  claim includes_parents(tree, result)

  // A cleanup waits until the grace period of a process above it ends, and so does all above it.
  claim every at in tree.order {
    result.has(at) == any below in tree.order {
      is_spared(tree, below, walk, arrivals, now) and is_at_or_below(tree.snapshot, below, at)
    }
  }

  // No deadline is put off, whether for that process itself or for one that would hold it up.
  claim every above in tree.order {
    every at in tree.order {
      if walk.is_due(tree.snapshot.entries[above], now)
          and is_at_or_below(tree.snapshot, at, above) {
        not result.has(at)
      }
    }
  }

  due = walk.due_to_force(tree, now)
  prove every at in tree.order {
    is_under(tree.snapshot, at, due) == has_top(tree.snapshot, at, due)
  } by {
    under_means_top(tree.snapshot, at, due)
  }

  spared =
    cleaning_up(tree, walk, arrivals).difference(Set.of(Tree.under(tree.snapshot, due).order))
  prove every at in tree.order { spared.has(at) == is_spared(tree, at, walk, arrivals, now) }
  prove every above in tree.order {
    every at in tree.order {
      every below in tree.order {
        if descends(tree.snapshot, below, at) and descends(tree.snapshot, at, above) {
          descends(tree.snapshot, below, above)
        }
      }
    }
  } by {
    descends_through(tree.snapshot, below, at, above)
  }

  with_ancestors(tree, spared)
}

spec fn is_cleaning_up(tree: Tree, at: Size, walk: Walk, arrivals: Arrivals) -> Bool {
  entry = tree.snapshot.entries[at]
  entry.is_alive
    and not walk.signaled.has(entry.id)
    and not arrivals.is_late(entry.id)
    and any above in tree.order {
      descends(tree.snapshot, at, above) and walk.is_stopping(tree.snapshot.entries[above])
    }
}

spec fn is_spared(
  tree: Tree,
  at: Size,
  walk: Walk,
  arrivals: Arrivals,
  now: MonotonicTime,
) -> Bool {
  is_cleaning_up(tree, at, walk, arrivals) and every above in tree.order {
    not (descends(tree.snapshot, at, above) and walk.is_due(tree.snapshot.entries[above], now))
  }
}
