// The job that the user has picked, as it's watched and reaped.
import tasks
import unix { Process, ProcessControl }
import ./arrivals { Arrivals }
import ./job { Job }
import ./process_table { take_scan }
import ./snapshot { Entry, Id, Scan }
import ./suspension { Suspension }
import ./tree { Tree }
import ./walk { Walk, is_protected }

// Some jobs never keep still, as when a process that can't be signaled goes on forking. The rest is
// signaled anyway, once the reaper has tried for both this long and this many scans.
const patience = 1s
const min_scans = 5

pub type Target {
  pub readonly top: Entry,
  pub readonly job: Job,
  pub readonly walk: Walk,
  pub readonly suspension: Suspension = Suspension.new(),
  pub readonly is_reaping: Bool = false,
  arrivals: Arrivals = Arrivals.new(),
}
  // The job is the picked process's, and only an update changes it or the walk.
  claim @job.origin.top == @top.id
  claim every method { @top == old @top and @walk.grace == old @walk.grace }
  claim every method except [update, act_on] {
    identical(@job, old @job) and identical(@walk, old @walk)
  }

pub fn Target.new(scan: Scan, take top: Entry, grace: Duration) -> Target {
  claim not result.is_reaping and result.walk.signaled.is_empty() and result.walk.grace == grace
  claim result.top == old top and identical(result.job, Job.new(scan, result.top.id))

  Target { job: Job.new(scan, top.id), top, walk: Walk.new(grace) }
}

// Scans the table, and sends the signals that are due if the job is being reaped. That takes more
// scans, to find what the job forks as it's suspended.
pub fn Target.update(edit self) {
  started_at = Clock.monotonic()
  var scan_count = 0
  loop {
    scan = take_scan() catch e {
      @wake_all()
      fail e
    }

    scan_count += 1
    may_rescan = scan_count < min_scans or scan.ended_at - started_at < patience
    if @act_on(scan, may_rescan) is :finished { return }

    // This gives the processes time to act on SIGSTOP. After a cancel, the next scan fails.
    _ = tasks.sleep(1ms)
  }
}

type Progress = finished | needs_rescan

fn Target.act_on(edit self, scan: Scan, may_rescan: Bool) -> Progress {
  claim before ProcessControl.signal_exact(_, _, _) { old @is_reaping }
  claim before Walk.advance(_, tree) { identical(tree.snapshot, scan.snapshot) }

  // The job moves on by this scan alone, and the tree that's signaled is that job's.
  claim before Job.follow(job, newer) { identical(job, old @job) and identical(newer, scan) }
  claim any Job.follow(job, _) returned _ { identical(job, @job) }
  claim before Walk.advance(_, tree) {
    any Job.follow(job, _) returned _ { identical(tree, job.tree) }
  }

  // A walk goes on for as long as there's a living process to reap, and no protected one.
  claim @is_reaping == (old @is_reaping and may_be_reaped(@job.tree))
  claim if @is_reaping {
    any Walk.advance(walk, _) returned _ { identical(walk, @walk) }
  } else {
    Walk.advance never called and identical(@walk, old @walk)
  }

  claim before Walk.advance(walk, _) { identical(walk, old @walk) }

  @job.follow(scan)
  if not @is_reapable() { @is_reaping = false }
  if not @is_reaping {
    @wake_all()
    return :finished
  }

  @arrivals.note_found(@job.tree, scan.ended_at, @walk.grace)
  is_asking = @walk.has_any_to_ask(@job.tree)
  if is_asking or @walk.has_any_to_force(@job.tree, Clock.monotonic()) {
    was_running = @needs_suspending() and @suspension.suspend(@job.tree, @walk)
    if was_running and may_rescan { return :needs_rescan }
    @walk.advance(@job.tree)
    @suspension.note_signals(@job.tree, @walk)
    if is_asking { @arrivals.note_round(Clock.monotonic()) }
  } else {
    @walk.skip_pass()
  }

  @suspension.wake(@job.tree, kept: @to_keep_suspended())
  :finished
}

// A lone process is spared unless it's late, so that an editor keeps its terminal.
fn Target.needs_suspending(self) -> Bool {
  @job.living_count() > 1 or @job.tree.order.any(at => {
    entry = @job.tree.snapshot.entries[at]
    entry.is_alive and @arrivals.is_late(entry.id)
  })
}

// Returns the late processes that will be forced in time, since nothing holds them up.
fn Target.to_keep_suspended(self) -> Set<Id> {
  members = @job.tree.order.map(at => @job.tree.snapshot.entries[at].id)
  Set.of(
    members.filter(
      id => @arrivals.is_late(id) and @walk.signaled.has(id) and not @walk.obstacles.has(id)
    )
  )
}

// Wakes all that the reaper has suspended, late or not.
pub fn Target.wake_all(edit self) { @suspension.wake(@job.tree, kept: Set()) }

spec fn may_be_reaped(tree: Tree) -> Bool {
  (any at in tree.order { tree.snapshot.entries[at].is_alive })
    and any Process.pid returned own_pid {
      every at in tree.order {
        tree.snapshot.entries[at].id.pid != 1 and tree.snapshot.entries[at].id.pid != own_pid
      }
    }
}

// The top of such a job can never be signaled, and the rest is likely to be the user's own session.
pub fn Target.has_protected_member(self) -> Bool {
  own_pid = Process.pid()
  @job.tree.order.any(at => is_protected(@job.tree.snapshot.entries[at].id.pid, own_pid))
}

fn Target.is_reapable(self) -> Bool { @job.living_count() > 0 and not @has_protected_member() }

pub fn Target.can_start(self) -> Bool { not @is_reaping and @is_reapable() }

// The signals go out at the next update.
pub fn Target.start(edit self) {
  if @can_start() { (@is_reaping, @arrivals) = (true, Arrivals.new()) }
}

// Grace periods keep running, so a process may be forced as soon as the walk is started again.
pub fn Target.stop(edit self) {
  @is_reaping = false
  @wake_all()
}
