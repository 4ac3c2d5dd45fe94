// Which of a job's processes are left running while the rest is suspended. A parent can see that
// its child is suspended, and some then do harm that waking the child doesn't undo.
import ./arrivals { Arrivals }
import ./cleanup { with_ancestors }
import ./job { Job }
import ./snapshot { Entry, Snapshot }
import ./walk { includes_parents }

// Returns their positions. Nothing is signaled above a process that hasn't been, so their ancestors
// are left running too.
pub fn left_running(job: Job, arrivals: Arrivals, is_forcing: Bool) -> Set<Size> {
  claim includes_parents(job.tree, result)

  snapshot = job.tree.snapshot
  exempt = job.tree.order.filter(at => {
    entry = snapshot.entries[at]

    // A supervisor that ran on while its workers were forced would replace them.
    may_finish = not is_forcing and not arrivals.is_late(entry.id)
    (entry.id == job.origin.top and may_suspend_parent(entry, snapshot))
      or (may_finish and has_terminal_to_lose(entry, snapshot))
  })

  with_ancestors(job.tree, Set.of(exempt))
}

// Programs such as script and su suspend themselves when their child is, and the reaper may not
// wake them. The table doesn't show which do, so this goes by signs that a parent passes on Ctrl-Z.
fn may_suspend_parent(entry: Entry, snapshot: Snapshot) -> Bool {
  (entry.parent != 1 and snapshot.with_pid(entry.parent)?.handles_ctrl_z == true)
    or (entry.foreground is not none and entry.id.pid == entry.group.session)
    or (entry.foreground == entry.group.id and not is_shell_job(entry, snapshot))
}

// A shell takes its terminal back from a job that's suspended. One that just dies of SIGTERM would
// lose it anyway, and if it died before its children were woken, the kernel would hang them up.
fn has_terminal_to_lose(entry: Entry, snapshot: Snapshot) -> Bool {
  group = entry.foreground else return false
  has_terminal = group == entry.group.id or snapshot.with_pid(group)?.parent == entry.id.pid
  has_terminal and entry.is_alive and entry.handles_term and is_shell_job(entry, snapshot)
}

// A shell with job control keeps its commands in its session, but out of its group.
fn is_shell_job(entry: Entry, snapshot: Snapshot) -> Bool {
  parent = snapshot.with_pid(entry.parent) else return false
  parent.group.session == entry.group.session and parent.group.id != entry.group.id
}
