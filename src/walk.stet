// Asks and forces a tree. This is the only module that sends SIGTERM or SIGKILL.
import system { FsError }
import unix { Process, ProcessControl }
import ./ancestry {
  all_descend_from_parent, descends, includes_ancestors, includes_parents, not_held,
}
import ./snapshot { Entry, Id, Snapshot, is_named }
import ./tree { Tree }

// What a process has been sent. Its command is kept to show after it has gone. `asked_at` is when
// its pass had finished asking.
pub data Record { command: Text, asked_at: MonotonicTime, is_forced: Bool = false }

// Why a process couldn't be signaled.
pub type Obstacle = protected | descendant | refused(FsError)

pub type Walk {
  pub readonly grace: Duration,
  pub readonly signaled: Map<Id, Record> = Map(),
  pub readonly obstacles: Map<Id, Obstacle> = Map(),  // Those met in the latest pass.
}

pub fn Walk.new(grace: Duration) -> Walk { Walk { grace } }

pub fn is_protected(pid: Int, own_pid: Int) -> Bool { pid == 1 or pid == own_pid }

pub fn Walk.has_forced(self, id: Id) -> Bool { @signaled.get(id)?.is_forced == true }

// Whether a living process of the tree has yet to be asked, apart from those that are `waiting`.
pub fn Walk.has_any_to_ask(self, tree: Tree, waiting: Set<Size>) -> Bool {
  tree.order.any(at => {
    entry = tree.snapshot.entries[at]
    entry.is_alive and not @signaled.has(entry.id) and not waiting.has(at)
  })
}

pub fn Walk.due_to_force(self, tree: Tree, now: MonotonicTime) -> Set<Id> {
  claim result.is_empty() == every at in tree.order { not @is_due(tree.snapshot.entries[at], now) }
  claim every id: Id {
    result.has(id) == any at in tree.order {
      tree.snapshot.entries[at].id == id and @is_due(tree.snapshot.entries[at], now)
    }
  }

  Set.of(tree.ids_where(entry => {
    entry.is_alive
      and @signaled.get(entry.id) is some(record)
      and not record.is_forced
      and now - record.asked_at >= @grace
  }))
}

// Whether it's alive, and has been asked but not forced.
pub spec fn Walk.is_stopping(self, entry: Entry) -> Bool {
  entry.is_alive and @signaled.get(entry.id) is some(record) and not record.is_forced
}

pub spec fn Walk.is_due(self, entry: Entry, now: MonotonicTime) -> Bool {
  @is_stopping(entry)
    and @signaled.get(entry.id) is some(record)
    and now - record.asked_at >= @grace
}

// Stands in for a pass when there's no work, and so nothing that could be held up.
pub fn Walk.skip_pass(edit self) { @obstacles.clear() }

// Asks each process that hasn't been asked to stop, leaves first, and then forces each that had
// outlasted its grace period by `now`. It passes over the positions that are `waiting`. Those that
// are `free_to_run` can react to what happens below them.
pub fn Walk.advance(
  edit self,
  tree: Tree,
  now: MonotonicTime,
  waiting: Set<Size> = Set(),
  free_to_run: Set<Size> = Set(),
) {
  proved require includes_parents(tree, waiting)
  claim never uses programs except [ProcessControl.signal_exact]
  claim before ProcessControl.signal_exact(_, _, what) { what is :term | :kill }

  // A signal only goes to a process of the tree, with the start time that's in the snapshot.
  claim before ProcessControl.signal_exact(pid, start_time, _) {
    any at in tree.order { is_named(tree.snapshot.entries[at].id, pid, start_time) }
  }

  claim before ProcessControl.signal_exact(pid, _, _) {
    every at in tree.order {
      tree.snapshot.entries[at].id.pid != pid or not waiting.has(at)
    }
  }

  claim before ProcessControl.signal_exact(pid, _, _) {
    pid != 1 and last Process.pid returned own_pid and pid != own_pid
  }

  // Its descendants have all been dealt with by then.
  claim before ProcessControl.signal_exact(pid, _, _) {
    every above, ancestor in tree.snapshot.entries {
      every below, entry in tree.snapshot.entries {
        if ancestor.id.pid == pid and descends(tree.snapshot, below, above) {
          is_settled(entry, old self)
        }
      }
    }
  }

  // It's a request to stop, unless the grace period has passed since the request on record.
  claim before ProcessControl.signal_exact(pid, start_time, what) {
    what is :term or any id, record in (old self).signaled {
      is_named(id, pid, start_time) and now - record.asked_at >= (old self).grace
    }
  }

  // A request on record was really made, and its time never changes.
  claim every id, record in @signaled {
    (old self).signaled.has(id) or (was_asked(id) and Clock.monotonic returned record.asked_at)
  }

  claim every id, record in (old self).signaled { @signaled.get(id)?.asked_at == record.asked_at }
  claim @grace == old @grace

  // The time on record is read after the signal, so that a delay can't shorten the grace period.
  claim after ProcessControl.signal_exact(pid, start_time, what) returned :done {
    what is :kill or any id, record in @signaled {
      is_named(id, pid, start_time) and Clock.monotonic returned record.asked_at
    }
  }

  // All that are asked together come due together.
  claim any Clock.monotonic returned time {
    every id, record in @signaled { (old self).signaled.has(id) or record.asked_at == time }
  }

  // A running process that's forced hasn't had the chance to see anything below it forced.
  claim before ProcessControl.signal_exact(pid, _, _) {
    every above, ancestor in tree.snapshot.entries {
      every below, entry in tree.snapshot.entries {
        if ancestor.id.pid == pid
            and free_to_run.has(above)
            and descends(tree.snapshot, below, above) {
          not was_sent_kill(entry.id)
        }
      }
    }
  }

  // Every living process that isn't waiting gets its request, unless a signal is refused or one of
  // them is protected.
  claim is_obstructed(tree) or every at in tree.order {
    waiting.has(at) or is_settled(tree.snapshot.entries[at], old self)
  }

  // An obstacle holds up only what's above it. All else gets the signal that's due, or waits.
  claim every at in tree.order {
    got_its_due(tree.snapshot.entries[at], old self, now)
      or waiting.has(at)
      or is_obstacle(tree.snapshot.entries[at])
      or is_above_obstacle(tree.snapshot, at)
  }

  // A process that's on record as forced really was, so a SIGKILL that fails is tried again.
  claim every id, record in @signaled { not record.is_forced or was_forced(id, old self) }

  round = @ask_leaves_first(tree, now, waiting)
  @start_grace_periods(round.asked)
  @force_all(tree, forcing_order(round.due, free_to_run))
}

// What a round of asking has found on its way up a tree.
type Round {
  asked: List<Entry> = [],
  due: List<Size> = [],     // The positions of those that are to be forced, leaves first.
  held: Set<Size> = Set(),  // Of those that have a living descendant that couldn't be asked.
}

// Asks those that haven't been asked, and notes the obstacles and who's due. It forces nothing.
fn Walk.ask_leaves_first(edit self, tree: Tree, now: MonotonicTime, waiting: Set<Size>) -> Round {
  proved require includes_parents(tree, waiting)
  claim before ProcessControl.signal_exact(_, _, what) { what is :term }

  @obstacles.clear()
  own_pid = Process.pid()
  var round = Round {}
  for turn, at in tree.order {
    invariant @grace == old @grace and identical(@signaled, old @signaled)
    invariant round.lists_all_sent(tree, old self)
    invariant round.lists_only_due(tree, turn, waiting, old self, now, own_pid)
    invariant round.holds_up_rightly(tree, turn, waiting, old self)
    invariant round.leaves_none_out(tree, turn, waiting, old self, now)

    prove every below, entry in tree.snapshot.entries {
      if not round.held.has(at) and not waiting.has(at) and descends(tree.snapshot, below, at) {
        is_settled(entry, old self)
      }
    } by {
      not_held(tree, turn, round.held, below)
      includes_ancestors(tree, waiting, below, at)
    }

    entry = tree.snapshot.entries[at]
    if round.held.has(at) {
      @obstacles[entry.id] = :descendant
    } else if not entry.is_alive or waiting.has(at) {
      continue
    } else if is_protected(entry.id.pid, own_pid) {
      @obstacles[entry.id] = :protected
    } else if @signaled.get(entry.id) is some(record) {
      if not record.is_forced and now - record.asked_at >= @grace { round.due.push(at) }
      continue
    } else if @ask(entry, edit round.asked) {
      continue
    }

    proof all_descend_from_parent(tree.snapshot, at)
    if tree.snapshot.parent_of(at) is some(parent) { round.held.add(parent) }
  }

  round
}

// Returns true if the process has gone, or has now been signaled and added to `asked`.
fn Walk.ask(edit self, entry: Entry, edit asked: List<Entry>) -> Bool {
  match ProcessControl.signal_exact(entry.id.pid, entry.id.start_time, :term) {
    :done => asked.push(entry)
    :failed(:missing) => {}
    :failed(reason) => {
      @obstacles[entry.id] = :refused(reason)
      return false
    }
  }

  true
}

// One time serves for all, or a child could come due a pass before its parent.
fn Walk.start_grace_periods(edit self, asked: [Entry]) {
  asked_at = Clock.monotonic()
  for turn, entry in asked {
    invariant every id, record in old @signaled {
      @signaled.get(id) == record or any each in asked { each.id == id }
    }

    invariant every done in asked[..turn] { @signaled.get(done.id)?.asked_at == asked_at }
    invariant every id, record in @signaled {
      (old @signaled).has(id)
        or (record.asked_at == asked_at
          and not record.is_forced
          and any each in asked { each.id == id })
    }

    @signaled[entry.id] = Record { command: entry.command, asked_at }
  }
}

// A running supervisor would replace its workers, so it has to go before them. Its exit can make
// the kernel hang up and wake the rest, so all of those go before their children too.
fn forcing_order(take due: List<Size>, free_to_run: Set<Size>) -> List<Size> {
  if due.any(at => free_to_run.has(at)) { due.reverse() }
  due
}

fn Walk.force_all(edit self, tree: Tree, due: [Size]) {
  for turn, at in due {
    invariant every id: Id {
      @signaled.get(id)?.asked_at == (old @signaled).get(id)?.asked_at
    }

    invariant every id, record in @signaled { not record.is_forced or was_forced(id, old self) }
    invariant every each, entry in tree.snapshot.entries {
      was_sent_kill(entry.id) == due[..turn].has(each)
    }

    @force(tree.snapshot.entries[at].id)
  }
}

fn Walk.force(edit self, id: Id) {
  edit record = @signaled.get(id) else panic("only a process that was asked is forced")
  match ProcessControl.signal_exact(id.pid, id.start_time, :kill) {
    :done => record.is_forced = true
    :failed(:missing) => {}
    :failed(reason) => @obstacles[id] = :refused(reason)
  }
}

// Whether the process is dead, was signaled in an earlier pass or this one, or was found to be
// gone.
spec fn is_settled(entry: Entry, earlier: Walk) -> Bool {
  not entry.is_alive
    or earlier.signaled.has(entry.id)
    or ProcessControl.signal_exact(entry.id.pid, entry.id.start_time, :term) returned :done
      | :failed(:missing)
}

spec fn is_settled_below(snapshot: Snapshot, at: Int, earlier: Walk) -> Bool {
  every below, entry in snapshot.entries {
    if descends(snapshot, below, at) { is_settled(entry, earlier) }
  }
}

spec fn is_obstructed(tree: Tree) -> Bool {
  (any ProcessControl.signal_exact(_, _, _) returned :failed(reason) { reason != :missing })
    or any Process.pid returned own_pid {
      any at in tree.order {
        tree.snapshot.entries[at].id.pid == 1 or tree.snapshot.entries[at].id.pid == own_pid
      }
    }
}

// Whether a living process was sent SIGTERM if it hadn't been asked, and SIGKILL if it was overdue
// at `now` and hadn't been forced.
spec fn got_its_due(entry: Entry, earlier: Walk, now: MonotonicTime) -> Bool {
  not entry.is_alive
    or if earlier.signaled.get(entry.id) is some(record) {
      was_forced(entry.id, earlier)
        or was_sent_kill(entry.id)
        or now - record.asked_at < earlier.grace
    } else {
      ProcessControl.signal_exact(entry.id.pid, entry.id.start_time, :term) called
    }
}

// Whether it's process 1 or the reaper, or the system refused to ask it to stop.
spec fn is_obstacle(entry: Entry) -> Bool {
  entry.id.pid == 1
    or Process.pid returned entry.id.pid
    or any ProcessControl.signal_exact(pid, start_time, what) returned :failed(reason) {
      is_named(entry.id, pid, start_time) and what is :term and reason != :missing
    }
}

spec fn is_above_obstacle(snapshot: Snapshot, at: Int) -> Bool {
  any below, entry in snapshot.entries { descends(snapshot, below, at) and is_obstacle(entry) }
}

spec fn was_forced(id: Id, earlier: Walk) -> Bool {
  earlier.signaled.get(id)?.is_forced == true
    or ProcessControl.signal_exact(id.pid, id.start_time, :kill) returned :done
}

spec fn was_sent_kill(id: Id) -> Bool {
  ProcessControl.signal_exact(id.pid, id.start_time, :kill) called
}

spec fn was_asked(id: Id) -> Bool {
  ProcessControl.signal_exact(id.pid, id.start_time, :term) returned :done
}

// The rest say what's true of a round once the first `turn` processes of the tree have had theirs.
// `earlier` is the walk as it was before the round.

// Whether `asked` has just those that were newly asked, and nothing has been forced.
spec fn Round.lists_all_sent(self, tree: Tree, earlier: Walk) -> Bool {
  (every entry in @asked { not earlier.signaled.has(entry.id) and was_asked(entry.id) })
    and (every entry in tree.snapshot.entries { not was_sent_kill(entry.id) })
    and every ProcessControl.signal_exact(pid, start_time, _) returned outcome {
      outcome is not :done or any entry in @asked { is_named(entry.id, pid, start_time) }
    }
}

// Whether each process in `due` may be forced, and they're in the tree's order.
spec fn Round.lists_only_due(
  self,
  tree: Tree,
  turn: Size,
  waiting: Set<Size>,
  earlier: Walk,
  now: MonotonicTime,
  own_pid: Int,
) -> Bool {
  (every at in @due {
    tree.order[..turn].has(at)
      and not waiting.has(at)
      and not is_protected(tree.snapshot.entries[at].id.pid, own_pid)
      and earlier.is_due(tree.snapshot.entries[at], now)
      and is_settled_below(tree.snapshot, at, earlier)
  })
    and every i in 0..@due.size {
      every j in 0..i { @due[j] > @due[i] }
    }
}

// Whether each process that's unsettled or held up holds up its parent, unless it's waiting, and
// only what's above an obstacle is held up.
spec fn Round.holds_up_rightly(
  self,
  tree: Tree,
  turn: Size,
  waiting: Set<Size>,
  earlier: Walk,
) -> Bool {
  (every at in @held { is_above_obstacle(tree.snapshot, at) }) and every at in tree.order[..turn] {
    if tree.snapshot.parent_of(at) is some(parent) and not @held.has(parent) {
      not @held.has(at) and (waiting.has(at) or is_settled(tree.snapshot.entries[at], earlier))
    }
  }
}

// Whether each process has got its signal or is listed for it, unless it waits or is obstructed.
spec fn Round.leaves_none_out(
  self,
  tree: Tree,
  turn: Size,
  waiting: Set<Size>,
  earlier: Walk,
  now: MonotonicTime,
) -> Bool {
  all_are_asked = @held.is_empty() and every at in tree.order[..turn] {
    waiting.has(at) or is_settled(tree.snapshot.entries[at], earlier)
  }

  (is_obstructed(tree) or all_are_asked) and every at in tree.order[..turn] {
    got_its_due(tree.snapshot.entries[at], earlier, now)
      or @due.has(at)
      or waiting.has(at)
      or is_obstacle(tree.snapshot.entries[at])
      or is_above_obstacle(tree.snapshot, at)
  }
}
