// Suspends a tree while it's signaled, so that it can't react halfway, and wakes it afterward.
import unix { Process, ProcessControl, SignalKind }
import ./ancestry { descends, includes_ancestors, includes_parents, not_held }
import ./exemption { Exempt }
import ./snapshot { Entry, Id, is_named }
import ./tree { Tree, is_dead, is_member }
import ./walk { Walk, is_protected }

pub type Suspension {
  // The processes that are owed a SIGCONT: those that the reaper suspended, and those that were
  // already suspended and have since been asked to stop.
  pub readonly owed: Set<Id> = Set(),
}

pub fn Suspension.new() -> Suspension { Suspension {} }

// Suspends all but what's `exempt`. Returns false if the job has to be scanned again first, to find
// what it forked meanwhile. Otherwise this was the last scan, so it suspends what waited for that.
pub fn Suspension.suspend_in_turn(
  edit self,
  tree: Tree,
  walk: Walk,
  exempt: Exempt,
  may_rescan: Bool,
) -> Bool {
  proved require exempt.is_valid_for(tree)
  claim result or may_rescan

  // No debt is dropped along the way.
  claim @owed.has_all(old @owed)
  claim before Suspension.suspend(earlier, _, _, _) { earlier.owed.has_all(old @owed) }
  claim after Suspension.suspend(later, _, _, _) returned _ { @owed.has_all(later.owed) }

  was_running = @suspend(tree, walk, exempt.until_last_scan)
  if was_running and may_rescan { return false }
  if exempt.until_last_scan != exempt.throughout { _ = @suspend(tree, walk, exempt.throughout) }
  true
}

// What came of suspending one process.
type Outcome =
  | was_still    // It couldn't have forked since the scan.
  | was_running  // It has now been signaled, or has gone, but it may have forked first.
  | refused

// Goes up the tree, and suspends all that it may, apart from the positions that are `exempt`.
// Returns true if any of that was still running, since the snapshot may then lack a child.
fn Suspension.suspend(edit self, tree: Tree, walk: Walk, exempt: Set<Size>) -> Bool {
  proved require includes_parents(tree, exempt)
  claim never uses programs except [ProcessControl.signal_exact]

  // It keeps the rules for any signal.
  claim before ProcessControl.signal_exact(pid, start_time, what) {
    what is :stop and any at in tree.order {
      is_named(tree.snapshot.entries[at].id, pid, start_time) and not exempt.has(at)
    }
  }

  claim before ProcessControl.signal_exact(pid, _, _) { is_unprotected(pid) }
  claim before ProcessControl.signal_exact(pid, _, _) {
    every above, ancestor in tree.snapshot.entries {
      every below, entry in tree.snapshot.entries {
        if ancestor.id.pid == pid and descends(tree.snapshot, below, above) {
          is_signaled(entry, old self, walk)
        }
      }
    }
  }

  // What it suspends is owed a SIGCONT, unless it was already suspended.
  claim @owed.has_all(old @owed)
  claim every at in tree.order { is_on_record(tree.snapshot.entries[at], self) }
  claim every id in @owed { (old @owed).has(id) or is_unsuspended_member(id, tree) }

  // Unless a signal is refused, it returns false only if the snapshot shows nothing else running.
  claim result
    or send returned :refused
    or every at in tree.order { exempt.has(at) or is_still(tree.snapshot.entries[at], walk) }

  // The positions of the processes that have a living descendant that hasn't been signaled.
  var held = Set<Size>(), was_running = false
  for turn, at in tree.order {
    invariant @owed.has_all(old @owed)
    invariant every member in tree.order { is_on_record(tree.snapshot.entries[member], self) }
    invariant every id in @owed { (old @owed).has(id) or is_unsuspended_member(id, tree) }
    invariant every id in @owed { (old @owed).has(id) or was_stopped(id) }
    invariant was_running
      or send returned :refused
      or (held.is_empty() and every done in tree.order[..turn] {
        exempt.has(done) or is_still(tree.snapshot.entries[done], walk)
      })

    invariant every done in tree.order[..turn] {
      if tree.snapshot.parent_of(done) is some(parent) and not held.has(parent) {
        not held.has(done)
          and (exempt.has(done) or is_signaled(tree.snapshot.entries[done], old self, walk))
      }
    }

    prove every below, entry in tree.snapshot.entries {
      if not held.has(at) and not exempt.has(at) and descends(tree.snapshot, below, at) {
        is_signaled(entry, old self, walk)
      }
    } by {
      not_held(tree, turn, held, below)
      includes_ancestors(tree, exempt, below, at)
    }

    entry = tree.snapshot.entries[at]
    if not held.has(at) {
      if exempt.has(at) { continue }
      outcome = @suspend_one(entry, walk)
      if outcome is :was_running { was_running = true }
      if outcome is not :refused or walk.signaled.has(entry.id) { continue }
    }

    if tree.snapshot.parent_of(at) is some(parent) { held.add(parent) }
  }

  was_running
}

fn Suspension.suspend_one(edit self, entry: Entry, walk: Walk) -> Outcome {
  if not entry.is_alive or walk.has_forced(entry.id) { return :was_still }

  // One that's still active hasn't yet acted on its SIGSTOP, or has been woken by somebody else.
  if @owed.has(entry.id) and entry.activity is not :active { return :was_still }

  // One that's already suspended is signaled too, which shows whether its parent may be.
  match send(entry.id, :stop) {
    :done if entry.activity is :suspended => :was_still
    :done => {
      @owed.add(entry.id)
      :was_running
    }
    :gone => :was_running
    :refused => :refused
  }
}

// Returns the positions of the processes that aren't known to be held still. One that's stuck may
// come free at any moment, unless it has been sent SIGSTOP.
pub fn Suspension.free_to_run(self, tree: Tree) -> Set<Size> {
  Set.of(tree.order.filter(at => {
    entry = tree.snapshot.entries[at]
    entry.activity is :active or (entry.activity is :stuck and not @owed.has(entry.id))
  }))
}

// Catches up with a pass of the walk. A process can only act on SIGTERM once it's woken, whoever
// suspended it, and doesn't need waking for SIGKILL.
pub fn Suspension.note_signals(edit self, tree: Tree, walk: Walk) {
  claim every id in old @owed { @owed.has(id) or walk.has_forced(id) }
  claim every id in @owed {
    (old @owed).has(id) or (walk.signaled.has(id) and is_member(id, tree))
  }

  claim every at in tree.order {
    entry = tree.snapshot.entries[at]
    if entry.activity is :suspended and walk.signaled.has(entry.id) {
      @owed.has(entry.id) or walk.has_forced(entry.id)
    }
  }

  for at in tree.order {
    entry = tree.snapshot.entries[at]
    if walk.has_forced(entry.id) {
      _ = @owed.swap_remove(entry.id)
    } else if entry.activity is :suspended and walk.signaled.has(entry.id) {
      @owed.add(entry.id)
    }
  }
}

// Wakes the processes that are owed it, leaves first, apart from those that are `kept` suspended.
pub fn Suspension.wake(edit self, tree: Tree, kept: Set<Id>) {
  claim never uses programs except [ProcessControl.signal_exact]
  claim before ProcessControl.signal_exact(pid, start_time, what) {
    what is :cont and any id in old @owed {
      is_named(id, pid, start_time) and not (kept.has(id) and is_member(id, tree))
    }
  }

  claim before ProcessControl.signal_exact(pid, _, _) { is_unprotected(pid) }

  // Nothing holds it up, and no debt is dropped unless it's paid.
  claim (old @owed).has_all(@owed)
  claim every id in old @owed { @owed.has(id) or was_woken(id) or is_dead(id, tree) }
  claim every id in @owed { kept.has(id) or could_not_wake(id) }

  // A process that has left the table may only be hidden, so it's tried as well.
  members = tree.ids()
  lost = @owed.difference(members).keys()
  for turn, id in lost {
    invariant (old @owed).has_all(@owed)
    invariant every each in old @owed { @owed.has(each) or was_woken(each) }
    invariant every done in lost[..turn] { not @owed.has(done) or could_not_wake(done) }

    @wake_one(id)
  }

  for turn, at in tree.order {
    invariant (old @owed).has_all(@owed)
    invariant every id in old @owed { @owed.has(id) or was_woken(id) or is_dead(id, tree) }
    invariant every id in @owed { members.has(id) or could_not_wake(id) }
    invariant every done in tree.order[..turn] {
      id = tree.snapshot.entries[done].id
      not @owed.has(id) or kept.has(id) or could_not_wake(id)
    }

    entry = tree.snapshot.entries[at]
    if not entry.is_alive {
      _ = @owed.swap_remove(entry.id)
    } else if @owed.has(entry.id) and not kept.has(entry.id) {
      @wake_one(entry.id)
    }
  }
}

// If the signal is refused, it's still owed.
fn Suspension.wake_one(edit self, id: Id) {
  if send(id, :cont) is not :refused { _ = @owed.swap_remove(id) }
}

type Delivery = done | gone | refused

fn send(id: Id, what: SignalKind) -> Delivery {
  if is_protected(id.pid, Process.pid()) { return :refused }
  match ProcessControl.signal_exact(id.pid, id.start_time, what) {
    :done => :done
    :failed(:missing) => :gone
    :failed(_) => :refused
  }
}

spec fn is_unprotected(pid: Int) -> Bool {
  pid != 1 and last Process.pid returned own_pid and pid != own_pid
}

// Whether the process is dead, has been asked or suspended, or was found to be gone.
spec fn is_signaled(entry: Entry, earlier: Suspension, walk: Walk) -> Bool {
  not entry.is_alive
    or walk.signaled.has(entry.id)
    or earlier.owed.has(entry.id)
    or ProcessControl.signal_exact(entry.id.pid, entry.id.start_time, :stop) returned :done
      | :failed(:missing)
}

spec fn is_still(entry: Entry, walk: Walk) -> Bool {
  not entry.is_alive or entry.activity is not :active or walk.has_forced(entry.id)
}

spec fn was_stopped(id: Id) -> Bool {
  ProcessControl.signal_exact(id.pid, id.start_time, :stop) returned :done
}

spec fn is_on_record(entry: Entry, later: Suspension) -> Bool {
  not was_stopped(entry.id) or entry.activity is :suspended or later.owed.has(entry.id)
}

spec fn is_unsuspended_member(id: Id, tree: Tree) -> Bool {
  any at in tree.order {
    tree.snapshot.entries[at].id == id and tree.snapshot.entries[at].activity is not :suspended
  }
}

// Whether it was sent SIGCONT, or turned out to be gone when that was tried.
pub spec fn was_woken(id: Id) -> Bool {
  ProcessControl.signal_exact(id.pid, id.start_time, :cont) returned :done | :failed(:missing)
}

// Whether the system refused its SIGCONT, or it's process 1 or the reaper.
pub spec fn could_not_wake(id: Id) -> Bool {
  id.pid == 1
    or Process.pid returned id.pid
    or any ProcessControl.signal_exact(pid, start_time, what) returned :failed(_) {
      is_named(id, pid, start_time) and what is :cont
    }
}
