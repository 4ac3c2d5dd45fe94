// Which of a job's processes are left running while the rest is suspended. A parent can see that
// its child is suspended, and some then do harm that waking the child doesn't undo.
import ./arrivals { Arrivals }
import ./cleanup { with_ancestors }
import ./job { Job }
import ./snapshot { Entry, Snapshot }
import ./tree { Tree }
import ./walk { Walk, includes_parents }

// Returns their positions, which include those that are `waiting` for a later pass. Nothing is
// signaled above a process that hasn't been, so their ancestors are left running too.
pub fn left_running(
  job: Job,
  walk: Walk,
  arrivals: Arrivals,
  waiting: Set<Size>,
  is_forcing: Bool,
) -> Set<Size> {
  claim includes_parents(job.tree, result)
  claim every at in job.tree.order { result.has(at) or not waiting.has(at) }

  snapshot = job.tree.snapshot
  exempt = job.tree.order.filter(at => {
    entry = snapshot.entries[at]

    // A supervisor that ran on while its workers were forced would replace them.
    may_finish = entry.is_alive and not is_forcing and not arrivals.is_late(entry.id)
    waiting.has(at)
      or (entry.id == job.origin.top and may_suspend_parent(entry, snapshot))
      or (may_finish and (walk.signaled.has(entry.id) or has_terminal_to_lose(entry, snapshot)))
  })

  with_ancestors(job.tree, Set.of(exempt))
}

// Adds the processes that are suspended only at the last moment. A shell that's left running goes
// on to its next line once it sees its job suspended, so there's no time to scan before it's asked.
pub fn with_shell_jobs(tree: Tree, walk: Walk, running: Set<Size>) -> Set<Size> {
  claim result.has_all(running)
  claim if includes_parents(tree, running) { includes_parents(tree, result) }

  jobs = tree.order.filter(at => {
    tree.snapshot.parent_of(at) is some(parent)
      and running.has(parent)
      and not walk.signaled.has(tree.snapshot.entries[parent].id)
      and is_shell_job(tree.snapshot.entries[at], tree.snapshot)
  })

  running.union(Set.of(jobs))
}

// Programs such as script and su suspend themselves when their child is, and the reaper may not
// wake them. The table doesn't show which do, so this goes by signs that a parent passes on Ctrl-Z.
fn may_suspend_parent(entry: Entry, snapshot: Snapshot) -> Bool {
  (entry.parent != 1 and snapshot.with_pid(entry.parent)?.handles_ctrl_z == true)
    or (entry.foreground is not none and entry.id.pid == entry.group.session)
    or (entry.foreground == entry.group.id and not is_shell_job(entry, snapshot))
}

// A shell takes its terminal back from a job that's suspended. One that just dies of SIGTERM would
// lose it anyway, and if it died before its children were woken, the kernel would hang them up.
fn has_terminal_to_lose(entry: Entry, snapshot: Snapshot) -> Bool {
  group = entry.foreground else return false
  has_terminal = group == entry.group.id or snapshot.with_pid(group)?.parent == entry.id.pid
  has_terminal and entry.handles_term and is_shell_job(entry, snapshot)
}

// A shell with job control keeps its commands in its session, but out of its group.
fn is_shell_job(entry: Entry, snapshot: Snapshot) -> Bool {
  parent = snapshot.with_pid(entry.parent) else return false
  parent.group.session == entry.group.session and parent.group.id != entry.group.id
}
