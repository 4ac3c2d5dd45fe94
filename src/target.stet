// The job that the user has picked, as it's watched and reaped.
part pass

import tasks
import unix { Process, ProcessControl }
import ./ancestry { includes_parents }
import ./arrivals { Arrivals }
import ./cleanup
import ./exemption
import ./job { Job }
import ./process_table { ProcessTable, is_latest, take_scan }
import ./snapshot { Entry, Id, Scan }
import ./suspension { Suspension, could_not_wake, was_woken }
import ./tree { Tree, is_dead }
import ./walk { Walk, is_protected }

pub type Target {
  pub readonly top: Entry,
  pub readonly job: Job,
  pub readonly walk: Walk,
  pub readonly suspension: Suspension = Suspension.new(),
  pub readonly is_reaping: Bool = false,
  pub readonly arrivals: Arrivals = Arrivals.new(),
}
  // The job is the picked process's, and only an update changes it or the walk.
  claim @job.origin.top == @top.id
  claim every method { @top == old @top and @walk.grace == old @walk.grace }
  claim every method except [update, act_on, follow_job] { identical(@job, old @job) }
  claim every method except [update, act_on, ask_and_force] { identical(@walk, old @walk) }

pub fn Target.new(scan: Scan, take top: Entry, grace: Duration) -> Target {
  claim not result.is_reaping and result.walk.signaled.is_empty() and result.walk.grace == grace
  claim result.top == old top and identical(result.job, Job.new(scan, result.top.id))

  Target { job: Job.new(scan, top.id), top, walk: Walk.new(grace) }
}

// The top of such a job can never be signaled, and the rest is likely to be the user's own session.
pub fn Target.has_protected_member(self) -> Bool {
  own_pid = Process.pid()
  @job.tree.order.any(at => is_protected(@job.tree.snapshot.entries[at].id.pid, own_pid))
}

fn Target.is_reapable(self) -> Bool { @job.living_count() > 0 and not @has_protected_member() }

pub fn Target.can_start(self) -> Bool { not @is_reaping and @is_reapable() }

// The signals go out at the next update.
pub fn Target.start(edit self) {
  if @can_start() { (@is_reaping, @arrivals) = (true, Arrivals.new()) }
}

// Grace periods keep running, so a process may be forced as soon as the walk is started again.
pub fn Target.stop(edit self) {
  claim not @is_reaping and @holds_nothing()

  @is_reaping = false
  @wake_all()
}

// Returns positions in the job's snapshot.
pub fn Target.cleaning_up(self) -> Set<Size> { cleanup.cleaning_up(@job.tree, @walk, @arrivals) }

// Wakes all that the reaper has suspended, late or not.
pub fn Target.wake_all(edit self) {
  claim @holds_nothing() and every id in old @suspension.owed { @is_accounted_for(id) }

  @suspension.wake(@job.tree, kept: Set())
}

pub spec fn Target.holds_nothing(self) -> Bool {
  every id in @suspension.owed { could_not_wake(id) }
}

spec fn Target.is_accounted_for(self, id: Id) -> Bool {
  @suspension.owed.has(id) or @walk.has_forced(id) or was_woken(id) or is_dead(id, @job.tree)
}
