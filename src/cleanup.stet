// Which of a job's processes are cleaning up for one that was asked, and so are left to finish.
import ./arrivals { Arrivals }
import ./snapshot { Id }
import ./tree { Tree }
import ./walk { Walk }

// Returns the positions of the processes that are cleaning up.
pub fn cleaning_up(tree: Tree, walk: Walk, arrivals: Arrivals) -> Set<Size> {
  Set.of(Tree.under(tree.snapshot, stopping(tree, walk)).order.filter(at => {
    entry = tree.snapshot.entries[at]
    entry.is_alive and not walk.signaled.has(entry.id) and not arrivals.is_late(entry.id)
  }))
}

// Returns the living processes that have been asked, but not forced.
fn stopping(tree: Tree, walk: Walk) -> Set<Id> {
  Set.of(
    tree.order
      .filter(at => {
        entry = tree.snapshot.entries[at]
        entry.is_alive and walk.signaled.get(entry.id)?.is_forced == false
      })
      .map(at => tree.snapshot.entries[at].id)
  )
}

// Returns the positions of the processes that a pass has to leave for later. Nothing is signaled
// above a process that hasn't been asked, so a cleanup's ancestors wait with it. For the same
// reason, it can't be spared once one of those is due to be forced.
pub fn left_waiting(tree: Tree, walk: Walk, arrivals: Arrivals, now: MonotonicTime) -> Set<Size> {
  out_of_time = Tree.under(tree.snapshot, walk.due_to_force(tree, now))
  var waiting = cleaning_up(tree, walk, arrivals).difference(Set.of(out_of_time.order))
  for at in tree.order {
    if waiting.has(at) and tree.snapshot.parent_of(at) is some(parent) { waiting.add(parent) }
  }

  waiting
}
