// Decides which of a job's processes a pass suspends, and which are exempt, and so left running. A
// parent can see that its child is suspended, and some then do harm that waking it doesn't undo.
import ./ancestry { includes_parents, with_ancestors }
import ./arrivals { Arrivals }
import ./job { Job }
import ./snapshot { Entry, Id, Snapshot }
import ./tree { Tree }
import ./walk { Walk }

// The positions of the processes that a pass doesn't suspend.
pub data Exempt {
  throughout: Set<Size>,
  until_last_scan: Set<Size>,  // This adds those that are suspended only at the last moment.
}

// Returns none if the pass suspends nothing at all.
pub fn decide(
  job: Job,
  walk: Walk,
  arrivals: Arrivals,
  waiting: Set<Size>,  // Those that are left for a later pass.
  due: Set<Id>,        // Those that this pass will force.
) -> Exempt? {
  claim if result is none { job.living_count() <= 1 }
  claim if result is some(exempt) {
    exempt.is_valid_for(job.tree)
      and every at in job.tree.order { exempt.throughout.has(at) or not waiting.has(at) }
  }

  if is_lone_and_on_time(job, arrivals) { return none }
  throughout = left_running(job, walk, arrivals, waiting, due)
  Exempt { until_last_scan: with_shell_jobs(job.tree, walk, throughout), throughout }
}

// Whether nothing is suspended above a process that's exempt at the time.
pub spec fn Exempt.is_valid_for(self, tree: Tree) -> Bool {
  includes_parents(tree, @throughout)
    and includes_parents(tree, @until_last_scan)
    and @until_last_scan.has_all(@throughout)
}

// A lone process is spared unless it's late, so that an editor keeps its terminal.
fn is_lone_and_on_time(job: Job, arrivals: Arrivals) -> Bool {
  job.living_count() <= 1 and not job.living_ids().any(id => arrivals.is_late(id))
}

// Nothing is signaled above a process that hasn't been, so the ancestors of one that's left running
// are left running too.
fn left_running(
  job: Job,
  walk: Walk,
  arrivals: Arrivals,
  waiting: Set<Size>,
  due: Set<Id>,
) -> Set<Size> {
  claim includes_parents(job.tree, result)
  claim every at in job.tree.order { result.has(at) or not waiting.has(at) }

  snapshot = job.tree.snapshot
  exempt = job.tree.order.filter(at => {
    entry = snapshot.entries[at]

    // A supervisor that ran on while its workers were forced would replace them.
    may_finish = entry.is_alive and due.is_empty() and not arrivals.is_late(entry.id)
    waiting.has(at)
      or (entry.id == job.origin.top and may_suspend_parent(entry, snapshot))
      or (may_finish and (walk.signaled.has(entry.id) or has_terminal_to_lose(entry, snapshot)))
  })

  with_awaited_jobs(job.tree, due, with_ancestors(job.tree, Set.of(exempt)))
}

// A running shell that's about to be forced would go on to its next line if its job were suspended.
// So this adds its jobs that are forced along with it, and the one in the foreground.
fn with_awaited_jobs(tree: Tree, due: Set<Id>, exempt: Set<Size>) -> Set<Size> {
  claim result.has_all(exempt)
  claim if includes_parents(tree, exempt) { includes_parents(tree, result) }

  // Parents come first, since a job may be a shell too.
  var found = copy exempt
  for at in reverse tree.order {
    entry = tree.snapshot.entries[at]
    if tree.snapshot.parent_of(at) is some(parent)
        and found.has(parent)
        and due.has(tree.snapshot.entries[parent].id)
        and is_shell_job(entry, tree.snapshot)
        and (due.has(entry.id) or has_terminal(entry, tree.snapshot)) {
      found.add(at)
    }
  }

  found
}

// Adds the processes that are suspended only at the last moment. A shell that's left running goes
// on to its next line once it sees its job suspended, so there's no time to scan before it's asked.
fn with_shell_jobs(tree: Tree, walk: Walk, exempt: Set<Size>) -> Set<Size> {
  claim result.has_all(exempt)
  claim if includes_parents(tree, exempt) { includes_parents(tree, result) }

  jobs = tree.order.filter(at => {
    tree.snapshot.parent_of(at) is some(parent)
      and exempt.has(parent)
      and not walk.signaled.has(tree.snapshot.entries[parent].id)
      and is_shell_job(tree.snapshot.entries[at], tree.snapshot)
  })

  exempt.union(Set.of(jobs))
}

// Programs such as script and su suspend themselves when their child is, and the reaper may not
// wake them. The table doesn't show which do, so this goes by signs that a parent passes on Ctrl-Z.
fn may_suspend_parent(entry: Entry, snapshot: Snapshot) -> Bool {
  (entry.parent != 1 and snapshot.with_pid(entry.parent)?.handles_ctrl_z == true)
    or (entry.foreground is not none and entry.id.pid == entry.group.session)
    or (entry.foreground == entry.group.id and not is_shell_job(entry, snapshot))
}

// A shell takes its terminal back from a job that's suspended. One that just dies of SIGTERM would
// lose it anyway, and if it died before its children were woken, the kernel would hang them up.
fn has_terminal_to_lose(entry: Entry, snapshot: Snapshot) -> Bool {
  has_terminal(entry, snapshot) and entry.handles_term and is_shell_job(entry, snapshot)
}

// Whether it's in the foreground, or is a shell whose job is.
fn has_terminal(entry: Entry, snapshot: Snapshot) -> Bool {
  group = entry.foreground else return false
  group == entry.group.id or snapshot.with_pid(group)?.parent == entry.id.pid
}

// A shell with job control keeps its commands in its session, but out of its group.
fn is_shell_job(entry: Entry, snapshot: Snapshot) -> Bool {
  parent = snapshot.with_pid(entry.parent) else return false
  parent.group.session == entry.group.session and parent.group.id != entry.group.id
}
