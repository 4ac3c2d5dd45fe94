// One pass over a job: scan, suspend, ask and force, and wake.
part of target

// Some jobs never keep still, as when a process that can't be signaled goes on forking. The rest is
// signaled anyway, once the reaper has tried for both this long and this many scans.
const patience = 1s
const min_scans = 5

// Scans the table, and sends the signals that are due if the job is being reaped. That takes more
// scans, to find what the job forks as it's suspended.
pub fn Target.update(edit self) {
  claim before ProcessControl.signal_exact(_, _, what) { old @is_reaping or what is :cont }
  claim old @is_reaping or not @is_reaping

  // It acts on each scan as it's made, and asks and forces at most once.
  claim take_scan called
  claim before Target.act_on(_, scan, _) { is_latest(scan) }
  claim after take_scan returned _ { Target.act_on called }
  claim before Walk.advance(_, tree, _) {
    Walk.advance never called
      and last take_scan returned scan
      and identical(tree.snapshot, scan.snapshot)
  }

  // Figures never decide what's signaled.
  claim never uses ProcessTable.measure

  // Nothing else changes the job or the walk.
  claim before Target.act_on(current, _, _) { is_as_left(current, old self) }
  claim is_as_left(self, old self)

  // A failed scan ends the pass before anything is asked or forced, and all is woken.
  claim fails == (take_scan failed _)
  claim if fails { Walk.advance never called and @holds_nothing() } else { @holds_only_late() }

  started_at = Clock.monotonic()
  var scan_count = 0
  loop {
    invariant old @is_reaping or not @is_reaping
    invariant is_as_left(self, old self)

    scan = take_scan() catch e {
      @wake_all()
      fail e
    }

    scan_count += 1
    may_rescan = scan_count < min_scans or scan.ended_at - started_at < patience
    if @act_on(scan, may_rescan) is :finished { return }

    // This gives the processes time to act on SIGSTOP. After a cancel, the next scan fails.
    _ = tasks.sleep(1ms)
  }
}

type Progress = finished | needs_rescan

// Does what one scan calls for: it follows the job, suspends it, asks and forces, and wakes it.
fn Target.act_on(edit self, scan: Scan, may_rescan: Bool) -> Progress {
  claim before ProcessControl.signal_exact(_, _, what) { old @is_reaping or what is :cont }
  claim before Walk.advance(_, tree, _) { identical(tree.snapshot, scan.snapshot) }

  // The job moves on by this scan alone, and the tree that's signaled is that job's.
  claim before Job.follow(job, newer) { identical(job, old @job) and identical(newer, scan) }
  claim any Job.follow(job, _) returned _ { identical(job, @job) }
  claim before Walk.advance(walk, tree, _) { identical(walk, old @walk) and is_followed(tree) }
  claim before Suspension.suspend(_, tree, walk, _) {
    identical(walk, old @walk) and is_followed(tree)
  }

  // A walk goes on for as long as there's a living process to reap, and no protected one.
  claim if @is_reaping { old @is_reaping and may_be_reaped(@job.tree) }
  claim if old @is_reaping and not @is_reaping { may_not_be_reaped(@job.tree) }
  claim if not @is_reaping { Walk.advance never called and identical(@walk, old @walk) }
  claim every Walk.advance(walk, _, _) returned _ { identical(walk, @walk) }
  claim Walk.advance called or identical(@walk.signaled, old @walk.signaled)

  // The job is suspended only if there's something to ask or force, and then that's done, unless it
  // has to be scanned again first.
  claim before Suspension.suspend(_, tree, walk, _) { has_work(walk, tree) }
  claim if @is_reaping and result is :finished { Walk.advance called or is_idle(@walk, @job.tree) }
  claim if result is :needs_rescan { may_rescan and Walk.advance never called }

  // What a pass leaves for later is worked out once, from this scan, the walk and the time.
  claim cleanup.left_waiting.calls.size <= 1
  claim before cleanup.left_waiting(tree, walk, arrivals, now) {
    is_followed(tree)
      and identical(walk, old @walk)
      and last Clock.monotonic returned now
      and any Arrivals.note_found(noted, _, _, _) returned _ { identical(noted, arrivals) }
  }

  claim before Walk.advance(_, _, now, waiting) {
    any cleanup.left_waiting(_, _, _, time) returned left {
      time == now and identical(left, waiting)
    }
  }

  // Neither a cleanup nor the script that waits for it is suspended.
  claim before Suspension.suspend(_, tree, _, exempt) {
    every at in tree.order { exempt.has(at) or not is_left_waiting(at) }
  }

  // It's suspended before anything is asked or forced, and isn't woken until afterward.
  claim before Walk.advance(_, _, _) {
    (any Job.follow(job, _) returned _ { job.living_count() <= 1 })
      or Suspension.suspend returned false
      or (Suspension.suspend returned true and not may_rescan)
  }

  claim before Walk.advance(_, _, _) { Suspension.wake never called }
  claim if result is :needs_rescan { Suspension.wake never called }

  // Whatever the scan doesn't show as suspended counts as running, unless it's stuck in the kernel.
  claim before Walk.advance(_, tree, _, _, free_to_run) {
    every at in tree.order {
      free_to_run.has(at) or tree.snapshot.entries[at].activity is not :active
    }
  }

  // Whatever it suspends is forced or woken, or else is still owed a SIGCONT. After a pass, only a
  // late process is left so, and only if it has been asked and nothing holds it up.
  claim every id in old @suspension.owed { @is_accounted_for(id) }
  claim before Suspension.suspend_in_turn(earlier, _, _, _, _) {
    identical(earlier, old @suspension)
  }

  claim after Suspension.suspend_in_turn(later, _, _, _, _) returned _ {
    every id in later.owed { @is_accounted_for(id) }
  }

  claim if result is :finished { @holds_only_late() }

  @follow_job(scan)
  if not @is_reaping {
    @wake_all()
    return :finished
  }

  plan = @plan(Clock.monotonic())
  if plan.is_asking or not plan.due.is_empty() {
    if not @suspend(plan, may_rescan) { return :needs_rescan }
    @ask_and_force(plan)
  } else {
    @walk.skip_pass()
  }

  spec owed = @suspension.owed
  prove every id in old @suspension.owed { owed.has(id) or @walk.has_forced(id) }
  prove every Suspension.suspend_in_turn(later, _, _, _, _) returned _ {
    every id in later.owed { owed.has(id) or @walk.has_forced(id) }
  }

  @suspension.wake(@job.tree, kept: @to_keep_suspended())
  prove every id in owed { @is_accounted_for(id) }
  :finished
}

// Moves the job on to this scan, and ends the walk if there's nothing more that it may reap.
fn Target.follow_job(edit self, scan: Scan) {
  @job.follow(scan)
  if not @is_reapable() { @is_reaping = false }

  // A cleanup runs on after the walk is stopped, and what it starts then may still be in time.
  if @is_reaping or @arrivals.first_round_at is not none {
    @arrivals.note_found(@job.tree, scan.ended_at, @walk.grace)
  }
}

// What a pass has to do, going by one scan and one reading of the clock.
type Plan {
  now: MonotonicTime,
  // The positions of the cleanups and all above them, which are left for later.
  waiting: Set<Size>,
  is_asking: Bool,  // Whether any of the rest has yet to be asked.
  due: Set<Id>,     // Those that are to be forced.
}

fn Target.plan(self, now: MonotonicTime) -> Plan {
  waiting = cleanup.left_waiting(@job.tree, @walk, @arrivals, now)
  is_asking = @walk.has_any_to_ask(@job.tree, waiting)
  Plan { now, waiting, is_asking, due: @walk.due_to_force(@job.tree, now) }
}

// Returns false if the job has to be scanned again before it's asked or forced.
fn Target.suspend(edit self, plan: Plan, may_rescan: Bool) -> Bool {
  exempt = exemption.decide(@job, @walk, @arrivals, plan.waiting, plan.due) else return true
  @suspension.suspend_in_turn(@job.tree, @walk, exempt, may_rescan)
}

fn Target.ask_and_force(edit self, plan: Plan) {
  proved require includes_parents(@job.tree, plan.waiting)
  claim every id in old @suspension.owed { @suspension.owed.has(id) or @walk.has_forced(id) }

  @walk.advance(@job.tree, plan.now, plan.waiting, @suspension.free_to_run(@job.tree))
  @suspension.note_signals(@job.tree, @walk)
  if plan.is_asking { @arrivals.note_round(Clock.monotonic()) }
}

// Returns the late processes that will be forced in time, since nothing holds them up.
fn Target.to_keep_suspended(self) -> Set<Id> {
  Set.of(@job.tree.ids_where(entry => {
    @arrivals.is_late(entry.id)
      and @walk.signaled.has(entry.id)
      and not @walk.obstacles.has(entry.id)
  }))
}

spec fn Target.holds_only_late(self) -> Bool {
  every id in @suspension.owed {
    could_not_wake(id)
      or (@is_reaping
        and @arrivals.is_late(id)
        and @walk.signaled.has(id)
        and not @walk.obstacles.has(id))
  }
}

spec fn is_as_left(current: Target, first: Target) -> Bool {
  if Target.act_on called {
    last Target.act_on(left, _, _) returned _
      and identical(left.job, current.job)
      and identical(left.walk, current.walk)
  } else {
    identical(first.job, current.job) and identical(first.walk, current.walk)
  }
}

spec fn is_followed(tree: Tree) -> Bool {
  any Job.follow(job, _) returned _ { identical(tree, job.tree) }
}

spec fn is_left_waiting(at: Size) -> Bool {
  any cleanup.left_waiting returned waiting { waiting.has(at) }
}

// Whether a living process is to be asked now, or was overdue when the clock was read.
spec fn has_work(walk: Walk, tree: Tree) -> Bool {
  any at in tree.order {
    entry = tree.snapshot.entries[at]
    entry.is_alive
      and if walk.signaled.get(entry.id) is some(record) {
        not record.is_forced
          and any Clock.monotonic returned now { now - record.asked_at >= walk.grace }
      } else {
        not is_left_waiting(at)
      }
  }
}

// Whether each living process has been forced, was within its grace period then, or waits to be
// asked.
spec fn is_idle(walk: Walk, tree: Tree) -> Bool {
  every at in tree.order {
    entry = tree.snapshot.entries[at]
    not entry.is_alive
      or (not walk.signaled.has(entry.id) and is_left_waiting(at))
      or (walk.signaled.get(entry.id) is some(record)
        and (record.is_forced
          or any Clock.monotonic returned now { now - record.asked_at < walk.grace }))
  }
}

spec fn may_not_be_reaped(tree: Tree) -> Bool {
  (every at in tree.order { not tree.snapshot.entries[at].is_alive }) or any at in tree.order {
    entry = tree.snapshot.entries[at]
    entry.id.pid == 1 or Process.pid returned entry.id.pid
  }
}

spec fn may_be_reaped(tree: Tree) -> Bool {
  (any at in tree.order { tree.snapshot.entries[at].is_alive })
    and any Process.pid returned own_pid {
      every at in tree.order {
        tree.snapshot.entries[at].id.pid != 1 and tree.snapshot.entries[at].id.pid != own_pid
      }
    }
}
