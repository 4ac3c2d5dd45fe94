// Whole walks, on a simulated kernel whose processes change as they're reaped.
import sim
import tasks
import unix { FakeProcess }
import ./process_table { ProcessTable, ScanFailure, take_scan }
import ./testing/events { Event, RegroupingRounds, Regroupings, happen, newest_first, pick_from }
import ./testing/kernel { FakeKernel, Place, Temper }
import ./testing/launches {
  Launch, Member, Members, Wrapper, has_shell_job, start_from_shell, start_job, start_under,
  terminal_leader,
}
import ./testing/samples { forest, in_group, row }
import ./testing/walks {
  check_grace, check_pass, grace, job_rows, reap, started, top, trapped, update_after,
}

with Process = FakeProcess.new(), ProcessTable, ProcessControl = FakeKernel.new()

test "a parent that replaces its children is still reached, and its last child is too" {
  ProcessTable.start(top, :respawning)
  ProcessTable.start(in_group(200, row(201, 200)))
  expect not reap([]).is_reaping and ProcessTable.pids() == [1]
  expect ProcessTable.log() == "term 201, term 200, term 5001, kill 200"
}

type Shape = List<u8> where it.size <= 12
type JobEvent = Event where it is :nothing | :forks(_, _) | :exits(_) | :is_replaced(_)
type Events = List<JobEvent> where it.size <= 12

test "a changing job is reaped by the rules" (shape: Shape, tempers: List<Temper>, events: Events) {
  // If scans took no time, a job that never keeps still would be scanned 1,000 times in each pass.
  ProcessTable.scan_time = 250ms
  ProcessTable.start(row(300, 1, "bystander"))
  ProcessTable.start(top, tempers.last() else :polite)
  for at, entry in forest(shape) {
    parent = if entry.parent == 0 { 200 } else { entry.parent }
    ProcessTable.start(in_group(200, Entry { ..entry, parent }), tempers.get(at) else :polite)
  }

  picked = reap(events)

  // No bystander was touched.
  expect before ProcessControl.signal_exact(pid, start_time, _) {
    pid != 1 and pid != 300 and start_time != 1_000_000
  }

  expect before ProcessControl.signal_exact(pid, start_time, what) {
    what is :term | :stop | :cont
      or ProcessControl.signal_exact(pid, start_time, :term) returned :done
  }

  check_grace(grace)

  // Unless another user's process is in the way, nothing of the job is left.
  if not job_rows().any(entry => ProcessTable.tempers.get(entry.id.pid) == :foreign) {
    expect job_rows() == [] and not picked.is_reaping
  }
}

type Milliseconds = Int where 0 <= it <= 2000

test "any job is gone soon after two grace periods, and none is cut short" (
  members: Members,
  grace_ms: Milliseconds,
) {
  sim.set_max_delay(0ms)  // This test depends on exact times.
  start_job(members)
  period = Duration.from_ms(grace_ms)
  var picked = Target.new(take_scan(), top, period)
  picked.start()
  deadline = Clock.monotonic() + 2 * period + 500ms
  while Clock.monotonic() <= deadline {
    picked.update()
    _ = tasks.sleep(100ms)
  }

  expect ProcessTable.pids() == [1]
  check_grace(period)

  // It takes one more scan to see that the last ones have gone.
  picked.update()
  expect not picked.is_reaping
}

// A shell starts a script, the `past` happens, and a process is picked. It's reaped from the scan
// after `watched` rounds.
data History { script: Place, past: Regroupings, pick: u8, rounds: RegroupingRounds, watched: u8 }

// Plays it as far as the pick. Returns none if there's no process left to pick.
fn History.begin(self) -> Target? {
  shell = in_group(5, row(5, 1))
  ProcessTable.start(shell)
  ProcessTable.move(ProcessTable.fork(shell, :polite).id.pid, @script)
  for event in @past { happen(event, newest_first()) }
  Target.new(take_scan(), try pick_from(newest_first(), @pick), grace)
}

// `check` is given the job as it's first shown, and after each scan.
fn History.play(self, check: fn(Target)) {
  var picked = @begin() else return
  check(picked)
  for pass in 0..@rounds.size + 4 {
    if pass == @watched % (@rounds.size + 1) { picked.start() }
    for event in @rounds.get(pass) else [] { happen(event, newest_first()) }
    picked.update()
    check(picked)
    _ = tasks.sleep(grace)
  }
}

test "the job's sessions are emptied, and only what it started is touched" (history: History) {
  var sessions = Set<Int>()
  history.play(picked => {
    members = picked.job.tree.entries()
    for member in members {
      expect ProcessTable.stems_from(member.id, picked.top.id)
      if member.id.pid == member.group.session { sessions.add(member.id.pid) }
    }

    for entry in picked.job.tree.snapshot.entries {
      expect members.has(entry) or not sessions.has(entry.group.session)
    }
  })

  expect not ProcessTable.rows.any(entry => sessions.has(entry.group.session))
}

test "an orphan that may be the job's is named while it lives, and spared" (history: History) {
  var ancestors = Set<Int>(), named = Set<Int>(), earlier: List<Entry>? = none
  history.play(picked => {
    rows = picked.job.tree.snapshot.entries
    var above = picked.top.parent
    while earlier is none and rows.first_where(entry => entry.id.pid == above) is some(ancestor) {
      ancestors.add(above)
      above = ancestor.parent
    }

    members = picked.job.tree.entries()
    for entry in rows {
      parent = rows.first_where(each => each.id.pid == entry.parent)
      is_owed = named.has(entry.id.pid)
        or (not members.has(entry)
          and members.any(member => member.group == entry.group)
          and entry.id.start_time >= picked.top.id.start_time
          and not ancestors.has(entry.id.pid)
          and (entry.parent == 1 or parent?.group.session != entry.group.session))

      // One that's new since the last scan may also be named for the company that it had then.
      is_new = earlier is some(seen) and not seen.any(each => each.id == entry.id)
      expect picked.job.strays.has(entry) == is_owed or (is_new and not is_owed)
      if picked.job.strays.has(entry) { named.add(entry.id.pid) }
    }

    earlier = rows
  })

  expect not ProcessTable.sent.any(sent => named.has(sent.id.pid))
}

// Whether the event ends a leader of a group or a session that the last scan didn't see.
fn ends_unseen_leader(event: Event, picked: Target) -> Bool {
  match event {
    :daemonizes(_, place) => place != :same_group
    :exits(pick) | :is_replaced(pick) => pick_from(newest_first(), pick) is some(actor)
      and actor.id.pid == actor.group.id
      and not picked.job.tree.snapshot.has(actor.id)
    :nothing | :forks(_, _) | :forks_into(_, _) | :leaves_helper(_, _) | :moves(_, _) => false
  }
}

test "no stranger joins the job, though IDs are reused at once" (
  history: History,
  survivors: [u8; 4],
) {
  ProcessTable.reuses_ids = true
  var picked = history.begin() else return
  for pass, round in history.rounds {
    // IDs only come free as the job dies, which random events would seldom bring about.
    for at, member in picked.job.tree.entries() {
      if (survivors[pass] >> (at % 8)) % 2 == 0 { ProcessTable.exit(member.id.pid) }
    }

    var is_traceless = false
    for event in round {
      if ends_unseen_leader(event, picked) { is_traceless = true }
      happen(event, newest_first())
    }

    // Only the length of the gap then shows that an ID may have been reused. After a short one,
    // such a leader's orphans can't be told from the job's, as README.md says.
    _ = tasks.sleep(if is_traceless { 10001ms } else { 500ms })
    picked.update()
    for member in picked.job.tree.entries() {
      expect ProcessTable.stems_from(member.id, picked.top.id)
    }
  }
}
