// Suspends a tree while it's signaled, so that it can't react halfway, and wakes it afterward.
import unix { Process, ProcessControl, SignalKind }
import ./snapshot { Entry, Id }
import ./tree { Tree }
import ./walk { Walk, is_protected }

pub type Suspension {
  // The processes that are owed a SIGCONT: those that the reaper suspended, and those that were
  // already suspended and have since been asked to stop.
  pub readonly owed: Set<Id> = Set(),
}

pub fn Suspension.new() -> Suspension { Suspension {} }

// What came of suspending one process.
type Outcome =
  | was_still    // It couldn't have forked since the scan.
  | was_running  // It has now been signaled, or has gone, but it may have forked first.
  | refused

// Makes one pass up the tree, and suspends all that it may. Returns true if any of that was still
// running, since the snapshot may then lack a child.
pub fn Suspension.suspend(edit self, tree: Tree, walk: Walk) -> Bool {
  // The positions of the processes that have a living descendant that hasn't been signaled.
  var held = Set<Size>(), was_running = false
  for at in tree.order {
    entry = tree.snapshot.entries[at]
    if not held.has(at) {
      outcome = @suspend_one(entry, walk)
      if outcome is :was_running { was_running = true }
      if outcome is not :refused or walk.signaled.has(entry.id) { continue }
    }

    if tree.snapshot.parent_of(at) is some(parent) { held.add(parent) }
  }

  was_running
}

fn Suspension.suspend_one(edit self, entry: Entry, walk: Walk) -> Outcome {
  if not entry.is_alive or walk.has_forced(entry.id) { return :was_still }

  // One that's still active hasn't yet acted on its SIGSTOP, or has been woken by somebody else.
  if @owed.has(entry.id) and entry.activity is not :active { return :was_still }

  // One that's already suspended is signaled too, which shows whether its parent may be.
  match send(entry.id, :stop) {
    :done if entry.activity is :suspended => :was_still
    :done => {
      @owed.add(entry.id)
      :was_running
    }
    :gone => :was_running
    :refused => :refused
  }
}

// Catches up with a pass of the walk. A process can only act on SIGTERM once it's woken, whoever
// suspended it, and doesn't need waking for SIGKILL.
pub fn Suspension.note_signals(edit self, tree: Tree, walk: Walk) {
  for at in tree.order {
    entry = tree.snapshot.entries[at]
    if walk.has_forced(entry.id) {
      _ = @owed.swap_remove(entry.id)
    } else if entry.activity is :suspended and walk.signaled.has(entry.id) {
      @owed.add(entry.id)
    }
  }
}

// Wakes the processes that are owed it, leaves first, apart from those that are `kept` suspended.
pub fn Suspension.wake(edit self, tree: Tree, kept: Set<Id>) {
  // A process that has left the table may only be hidden, so it's tried as well.
  members = Set.of(tree.order.map(at => tree.snapshot.entries[at].id))
  for id in @owed.difference(members) { @wake_one(id) }

  for at in tree.order {
    entry = tree.snapshot.entries[at]
    if not entry.is_alive {
      _ = @owed.swap_remove(entry.id)
    } else if @owed.has(entry.id) and not kept.has(entry.id) {
      @wake_one(entry.id)
    }
  }
}

// If the signal is refused, it's still owed.
fn Suspension.wake_one(edit self, id: Id) {
  if send(id, :cont) is not :refused { _ = @owed.swap_remove(id) }
}

type Delivery = done | gone | refused

fn send(id: Id, what: SignalKind) -> Delivery {
  if is_protected(id.pid, Process.pid()) { return :refused }
  match ProcessControl.signal_exact(id.pid, id.start_time, what) {
    :done => :done
    :failed(:missing) => :gone
    :failed(_) => :refused
  }
}
