// The job that the user has picked, as it's watched and reaped.
import unix { Process, ProcessControl }
import ./job { Job }
import ./snapshot { Entry, Scan }
import ./tree { Tree }
import ./walk { Walk, is_protected }

pub type Target {
  pub readonly top: Entry,
  pub readonly job: Job,
  pub readonly walk: Walk,
  pub readonly is_reaping: Bool = false,
}
  // The job is the picked process's, and only an update changes it or the walk.
  claim @job.origin.top == @top.id
  claim every method { @top == old @top and @walk.grace == old @walk.grace }
  claim every method except [update] { identical(@job, old @job) and identical(@walk, old @walk) }

pub fn Target.new(scan: Scan, take top: Entry, grace: Duration) -> Target {
  claim not result.is_reaping and result.walk.signaled.is_empty() and result.walk.grace == grace
  claim result.top == old top and identical(result.job, Job.new(scan, result.top.id))

  Target { job: Job.new(scan, top.id), top, walk: Walk.new(grace) }
}

// Catches up with a new scan, and sends the signals that are due if the job is being reaped.
pub fn Target.update(edit self, scan: Scan) {
  claim before ProcessControl.signal_exact(_, _, _) { old @is_reaping }
  claim before Walk.advance(_, tree) { identical(tree.snapshot, scan.snapshot) }

  // The job moves on by this scan alone, and the tree that's signaled is that job's.
  claim before Job.follow(job, newer) { identical(job, old @job) and identical(newer, scan) }
  claim any Job.follow(job, _) returned _ { identical(job, @job) }
  claim before Walk.advance(_, tree) {
    any Job.follow(job, _) returned _ { identical(tree, job.tree) }
  }

  // A walk goes on for as long as there's a living process to reap, and no protected one.
  claim @is_reaping == (old @is_reaping and may_be_reaped(@job.tree))
  claim if @is_reaping {
    any Walk.advance(walk, _) returned _ { identical(walk, @walk) }
  } else {
    Walk.advance never called and identical(@walk, old @walk)
  }

  claim before Walk.advance(walk, _) { identical(walk, old @walk) }

  @job.follow(scan)
  if not @is_reapable() { @is_reaping = false }
  if @is_reaping { @walk.advance(@job.tree) }
}

spec fn may_be_reaped(tree: Tree) -> Bool {
  (any at in tree.order { tree.snapshot.entries[at].is_alive })
    and any Process.pid returned own_pid {
      every at in tree.order {
        tree.snapshot.entries[at].id.pid != 1 and tree.snapshot.entries[at].id.pid != own_pid
      }
    }
}

// The top of such a job can never be signaled, and the rest is likely to be the user's own session.
pub fn Target.has_protected_member(self) -> Bool {
  own_pid = Process.pid()
  @job.tree.order.any(at => is_protected(@job.tree.snapshot.entries[at].id.pid, own_pid))
}

fn Target.is_reapable(self) -> Bool { @job.living_count() > 0 and not @has_protected_member() }

pub fn Target.can_start(self) -> Bool { not @is_reaping and @is_reapable() }

// The signals go out at the next update.
pub fn Target.start(edit self) {
  if @can_start() { @is_reaping = true }
}

// Grace periods keep running, so a process may be forced as soon as the walk is started again.
pub fn Target.stop(edit self) { @is_reaping = false }
