// Whole walks, on a simulated kernel whose processes change as they're reaped.
import sim
import tasks
import unix { FakeProcess }
import ./process_table { ProcessTable, ScanFailure, take_scan }
import ./testing/events { Event, RegroupingRounds, Regroupings, happen, newest_first, pick_from }
import ./testing/kernel { FakeKernel, Place, Temper }
import ./testing/launches {
  Launch, Member, Members, Wrapper, has_shell_job, start_from_shell, start_job, start_under,
  terminal_leader,
}
import ./testing/samples { forest, in_group, row }
import ./testing/walks {
  check_grace, check_pass, grace, job_rows, reap, started, top, trapped, update_after,
}

with Process = FakeProcess.new(), ProcessTable, ProcessControl = FakeKernel.new()

test "a parent that replaces its children is still reached, and its last child is too" {
  ProcessTable.start(top, :respawning)
  ProcessTable.start(in_group(200, row(201, 200)))
  expect not reap([]).is_reaping and ProcessTable.pids() == [1]
  expect ProcessTable.log() == "term 201, term 200, term 5001, kill 200"
}

test "a job is suspended, asked and woken, each leaves first, and then left to run" {
  var picked = started([row(201, 200), row(202, 201)], :stubborn)
  for _ in 0..3 { picked.update() }
  expect ProcessTable.full_log()
    == "stop 202, stop 201, stop 200, term 202, term 201, term 200, cont 202, cont 201, cont 200"

  _ = tasks.sleep(grace)
  picked.update()
  expect ProcessTable.full_log(9) == "stop 202, stop 201, stop 200, kill 202, kill 201, kill 200"
}

test "what's forked as the job is suspended is suspended too, before anything is asked" {
  var picked = started([row(201, 200)])
  ProcessTable.tempers[201] = :prolific
  picked.update()
  expect ProcessTable.full_log().starts_with("stop 201, stop 200, stop 5001, term 5001, term 201")
}

test "a process that's slow to act on SIGSTOP is waited for" {
  var picked = started([row(201, 200)])
  ProcessTable.tempers[201] = :prolific
  for _ in 0..20 { ProcessControl.signal_exact.answer_next(:done) }
  picked.update()
  expect ProcessTable.pids() == [1] and ProcessTable.forewarned == []
}

test "a process that's stuck isn't waited for" {
  var picked = started([Entry { ..row(201, 200), activity: :stuck }])
  ProcessControl.signal_exact.answer_next(:done)
  scans = ProcessTable.scan.calls.size
  picked.update()
  expect ProcessTable.pids() == [1] and ProcessTable.scan.calls.size == scans + 2
}

test "a job that never keeps still is signaled anyway" {
  var picked = started([row(201, 200), row(202, 200), row(203, 202)])
  ProcessTable.tempers[200] = :prolific
  ProcessTable.tempers[203] = :foreign
  ProcessTable.scan_time = each(100ms, 10s)
  scans = ProcessTable.scan.calls.size
  picked.update()
  expect ProcessTable.scan.calls.size - scans <= 10 and ProcessTable.log().contains("term 201")
  expect ProcessTable.suspended() == []
}

test "a lone process isn't suspended" {
  var picked = started([Entry { ..row(201, 200), is_alive: false }], :stubborn)
  picked.update()
  _ = tasks.sleep(grace)
  picked.update()
  expect ProcessTable.full_log() == "term 200, kill 200"
}

test "a process that was already suspended is woken once it has been asked" {
  var picked = started(if each(true, false) { [row(201, 200)] } else { List<Entry>() })
  for pid in [200, 201] { ProcessTable.set_activity(pid, :suspended) }
  picked.update()
  expect ProcessTable.pids() == [1] and not ProcessTable.log().contains("kill")
}

test "what's above a process that can't be signaled is neither suspended nor woken" {
  var picked = started([row(201, 200), row(202, 201), row(203, 200)])
  ProcessTable.tempers[202] = :foreign
  ProcessTable.set_activity(201, :suspended)
  for _ in 0..2 { picked.update() }
  expect ProcessTable.full_log() == "stop 203, term 203, cont 203"
}

test "if a scan fails halfway through a pass, what the reaper suspended is woken, unasked" {
  var picked = started([row(201, 200), row(202, 200)])
  ProcessTable.set_activity(201, :suspended)
  ProcessTable.scan.answer_next(:listed(ProcessTable.rows))
  ProcessTable.scan.answer_next(:failed("no /proc"))
  expect picked.update() fails ScanFailure { reason: "no /proc" }
  expect ProcessTable.full_log() == "stop 202, stop 201, stop 200, cont 202, cont 200"
}

test "a process that /proc hides once it's suspended is still woken" {
  var picked = started([row(201, 200)], :stubborn)
  ProcessTable.scan.answer_next(:listed(ProcessTable.rows))
  ProcessTable.scan.answer_next(:listed(ProcessTable.rows[..2]))
  picked.update()
  expect ProcessTable.suspended() == []
}

test "a SIGCONT that's refused doesn't hold up the parent's, and is tried again" {
  var picked = started([row(201, 200)], :stubborn)
  for pid in [200, 201] { ProcessTable.set_activity(pid, :suspended) }
  for _ in 0..4 { ProcessControl.signal_exact.answer_next(:done) }
  ProcessControl.signal_exact.answer_next(:failed(:busy))
  picked.update()
  expect ProcessTable.suspended() == [201]
  if each(true, false) { picked.stop() }
  picked.update()
  expect ProcessTable.suspended() == []
}

test "a process is late if it's first found over a grace period after the first round" {
  sim.set_max_delay(0ms)  // This test depends on exact times.
  var picked = started([row(201, 200)], :stubborn)
  picked.update()
  _ = tasks.sleep(grace)
  ProcessTable.start(row(202, 201), :stubborn)
  picked.update()
  ProcessTable.start(row(203, 202))
  picked.update()
  expect ProcessTable.pids() == [1, 202, 203] and ProcessTable.suspended() == [203]

  // It has its own grace period, and is never woken.
  for _ in 0..2 {
    _ = tasks.sleep(grace / 2)
    picked.update()
  }

  check_grace(grace)
  expect ProcessTable.sent.filter(sent => sent.id.pid == 203).map(sent => sent.what)
    == [:stop, :term, :kill]
}

test "a late process is woken if it comes to be held up" {
  var picked = started([], :relaying)
  picked.update()
  _ = tasks.sleep(2 * grace)
  picked.update()
  expect ProcessTable.suspended() == [5001]
  ProcessTable.start(row(300, 5001, start_time: 9), :foreign)
  picked.update()
  expect ProcessTable.full_log() == "term 200, stop 5001, term 5001, cont 5001"
}

test "a process that was found in time isn't late, however long it's held up" {
  var picked = started([row(201, 200), row(202, 200)])
  ProcessTable.tempers[201] = :foreign
  picked.update()
  _ = tasks.sleep(2 * grace)
  ProcessTable.exit(201)
  picked.update()
  expect ProcessTable.full_log() == "stop 202, term 202, cont 202, term 200"
}

test "what comes due in the middle of a pass is left for the next, which suspends it first" {
  var picked = trapped([in_group(200, row(201, 1, start_time: 9))], :stubborn)
  _ = tasks.sleep(grace - 15ms)
  ProcessTable.signal_time = 10ms
  for _ in 0..2 { picked.update() }
  expect ProcessTable.full_log(1)
    == "stop 201, term 201, cont 201, stop 201, stop 200, kill 200, cont 201"
}

type Shape = List<u8> where it.size <= 12
type JobEvent = Event where it is :nothing | :forks(_, _) | :exits(_) | :is_replaced(_)
type Events = List<JobEvent> where it.size <= 12

test "a changing job is reaped by the rules" (shape: Shape, tempers: List<Temper>, events: Events) {
  // If scans took no time, a job that never keeps still would be scanned 1,000 times in each pass.
  ProcessTable.scan_time = 250ms
  ProcessTable.start(row(300, 1, "bystander"))
  ProcessTable.start(top, tempers.last() else :polite)
  for at, entry in forest(shape) {
    parent = if entry.parent == 0 { 200 } else { entry.parent }
    ProcessTable.start(in_group(200, Entry { ..entry, parent }), tempers.get(at) else :polite)
  }

  picked = reap(events)

  // No bystander was touched.
  expect before ProcessControl.signal_exact(pid, start_time, _) {
    pid != 1 and pid != 300 and start_time != 1_000_000
  }

  expect before ProcessControl.signal_exact(pid, start_time, what) {
    what is :term | :stop | :cont
      or ProcessControl.signal_exact(pid, start_time, :term) returned :done
  }

  check_grace(grace)

  // Unless another user's process is in the way, nothing of the job is left.
  if not job_rows().any(entry => ProcessTable.tempers.get(entry.id.pid) == :foreign) {
    expect job_rows() == [] and not picked.is_reaping
  }
}

test "no process is forewarned by a child's exit, and nothing escapes" (members: Members) {
  start_job(members)
  expect not reap([]).is_reaping
  expect ProcessTable.forewarned == [] and ProcessTable.pids() == [1]
}

test "whatever ran the job isn't left suspended" (members: Members, wrapper: Wrapper) {
  start_under(wrapper, members)
  job = ProcessTable.pids()[2..]
  (may_exit, may_fork) = (has_shell_job(:restless), has_shell_job(:prolific))

  expect not reap([]).is_reaping and ProcessTable.suspended() == []
  expect ProcessControl.signal_exact(pid: 100) never called
  expect may_exit or not ProcessTable.forewarned.any(process => process.pid != 100)
  expect not ProcessTable.pids().any(pid => job.has(pid))

  // README.md gives the limits: a process that forks as it's left running, and a group that's
  // shared.
  if wrapper.group == 200 and members[0].temper is not :prolific and not may_fork {
    expect ProcessTable.pids() == [1, 100]
  }
}

test "a job that can clean up keeps its terminal until it's forced" (
  members: Members,
  picks_shell: Bool,
) {
  shell = start_from_shell(members, is_in_foreground: true)
  may_exit = has_shell_job(:restless)
  var picked = Target.new(take_scan(), if picks_shell { shell } else { top }, grace)
  picked.start()
  while picked.is_reaping and not ProcessTable.log().contains("kill") {
    expect ProcessTable.find(200) is none or ProcessTable.find(100)?.foreground == 200
    picked.update()
    _ = tasks.sleep(grace / 5)
  }

  expect may_exit or ProcessTable.forewarned.all(process => process == shell.id)
}

test "nothing of a shell's job escapes" (members: Members, is_in_foreground: Bool) {
  _ = start_from_shell(members, is_in_foreground)
  may_fork =
    is_in_foreground and ProcessTable.find(200)?.handles_term == true and has_shell_job(:prolific)
  expect not reap([]).is_reaping
  expect not ProcessTable.rows.any(entry => entry.group.id == 200)
  expect may_fork or not ProcessTable.rows.any(entry => entry.group.session > 100)
}

test "the job of a shell that's left running is suspended last, with no scan before it's asked" {
  script = Entry { ..in_group(200, top, session: 200), foreground: 200 }
  ProcessTable.start(script)
  ProcessTable.start(in_group(201, row(201, 200), session: 200))
  ProcessTable.start(in_group(200, row(202, 200), session: 200))
  var picked = Target.new(take_scan(), script, grace)
  picked.start()
  picked.update()
  expect ProcessTable.full_log()
    == "stop 202, stop 201, term 202, term 201, term 200, cont 202, cont 201"
  expect ProcessTable.sent[1].scanned == ProcessTable.sent[4].scanned
}

test "a shell's job isn't hung up, unless it's left running for its terminal" (
  members: Members,
  is_in_foreground: Bool,
) {
  _ = start_from_shell(members, is_in_foreground)
  may_clean_up = is_in_foreground and ProcessTable.find(200)?.handles_term == true
  var picked = Target.new(take_scan(), top, grace)
  picked.start()
  picked.update()
  expect may_clean_up or ProcessTable.hung_up == []
}

test "a supervisor that's left running is forced before its workers" {
  ProcessTable.start(terminal_leader, :respawning)
  for pid in [201, 202] {
    ProcessTable.start(in_group(pid, row(pid, 200), pid), :stubborn)
  }

  expect not reap([]).is_reaping and ProcessTable.pids() == [1]
  expect ProcessTable.log() == "term 202, term 201, term 200, kill 200, kill 201, kill 202"
}

test "one that's left running goes first even if the scan showed it waiting for a disk" {
  ProcessTable.start(Entry { ..terminal_leader, activity: :stuck }, :respawning)
  ProcessTable.start(in_group(201, row(201, 200), session: 201), :stubborn)
  expect not reap([]).is_reaping and ProcessTable.pids() == [1]
}

test "a script is forced in the same pass as its command, though it was asked a moment later" {
  sim.set_max_delay(0ms)  // This test depends on exact times.
  ProcessTable.signal_time = 10ms
  var picked = started([row(201, 200)], :stubborn)
  picked.update()
  ProcessTable.signal_time = 0s
  _ = tasks.sleep(grace - 40ms)
  for _ in 0..50 { update_after(edit picked, 1ms) }
  expect ProcessTable.pids() == [1] and ProcessTable.bereaved == []
}

test "a script with job control that's left running is forced without seeing its command stop" {
  ProcessTable.start(Entry { ..terminal_leader, foreground: 201 }, :stubborn)
  ProcessTable.watchers[200] = :shell
  command = in_group(201, row(201, 200), session: 200)
  ProcessTable.start(Entry { ..command, foreground: 201, handles_term: true }, :stubborn)
  expect not reap([]).is_reaping and ProcessTable.abandoned == []
  expect ProcessTable.full_log() == "term 201, term 200, kill 200, kill 201"
}

test "nor does such a script see a cleanup stop that has run out of time" {
  ProcessTable.start(Entry { ..terminal_leader, foreground: 201 }, :stubborn)
  var picked = Target.new(take_scan(), top, grace)
  picked.start()
  picked.update()
  ProcessTable.start(Entry { ..in_group(201, row(201, 200), session: 200), foreground: 201 })
  update_after(edit picked, grace / 2)
  update_after(edit picked, grace / 2)
  expect ProcessTable.full_log() == "term 200, term 201, kill 200"
}

test "nothing sees its children exit as it's forced with them, however it was started" (
  members: Members,
  launch: Launch,
  hangups_wake: Bool,
  signal_ms: u8,
  pick: u8,
) {
  launch.start_stubborn(members)
  ProcessTable.hangups_wake = hangups_wake
  (ProcessTable.scan_time, ProcessTable.signal_time) = (0s, Duration.from_ms(signal_ms))
  var picked = Target.new(take_scan(), top, 1m)
  picked.start()
  check_pass(edit picked)

  // The next pass is quicker, and comes just as one of them has had its grace period.
  ProcessTable.signal_time = 0s
  requests = ProcessTable.sent.filter(sent => sent.what is :term)
  for pause in [requests[pick % requests.size].at + 1m - Clock.monotonic(), 1m, 100ms] {
    _ = tasks.sleep(pause)
    check_pass(edit picked)
  }

  expect not picked.is_reaping
  expect ProcessTable.bereaved.all(process => process.pid == 100)
  expect ProcessTable.pids().all(pid => pid is 1 | 100) and ProcessTable.suspended() == []
  expect ProcessControl.signal_exact(pid: 100) never called
  check_grace(1m)
}

test "a shell that's left running goes on waiting for its jobs until it's forced with them" (
  members: Members,
  launch: Launch,
) {
  launch.start_stubborn(members.map(member => Member { ..member, place: :own_group }))
  var picked = Target.new(take_scan(), top, grace)
  picked.start()
  picked.update()

  shells = picked.job.tree.entries()
  for shell in shells { ProcessTable.watchers[shell.id.pid] = :shell }
  first_sent = ProcessTable.sent.size
  update_after(edit picked, grace)
  expect ProcessTable.pids().all(pid => pid is 1 | 100)

  // One that's suspended too has the moment in between, as README.md says.
  for job in shells.filter(entry => ProcessTable.abandoned.has(entry.id) and entry.id != top.id) {
    expect ProcessTable.sent[first_sent..].any(
      sent => sent.id.pid == job.parent and sent.what is :stop
    )
  }
}

type Milliseconds = Int where 0 <= it <= 2000

test "any job is gone soon after two grace periods, and none is cut short" (
  members: Members,
  grace_ms: Milliseconds,
) {
  sim.set_max_delay(0ms)  // This test depends on exact times.
  start_job(members)
  period = Duration.from_ms(grace_ms)
  var picked = Target.new(take_scan(), top, period)
  picked.start()
  deadline = Clock.monotonic() + 2 * period + 500ms
  while Clock.monotonic() <= deadline {
    picked.update()
    _ = tasks.sleep(100ms)
  }

  expect ProcessTable.pids() == [1]
  check_grace(period)

  // It takes one more scan to see that the last ones have gone.
  picked.update()
  expect not picked.is_reaping
}

// A shell starts a script, the `past` happens, and a process is picked. It's reaped from the scan
// after `watched` rounds.
data History { script: Place, past: Regroupings, pick: u8, rounds: RegroupingRounds, watched: u8 }

// Plays it as far as the pick. Returns none if there's no process left to pick.
fn History.begin(self) -> Target? {
  shell = in_group(5, row(5, 1))
  ProcessTable.start(shell)
  ProcessTable.move(ProcessTable.fork(shell, :polite).id.pid, @script)
  for event in @past { happen(event, newest_first()) }
  Target.new(take_scan(), try pick_from(newest_first(), @pick), grace)
}

// `check` is given the job as it's first shown, and after each scan.
fn History.play(self, check: fn(Target)) {
  var picked = @begin() else return
  check(picked)
  for pass in 0..@rounds.size + 4 {
    if pass == @watched % (@rounds.size + 1) { picked.start() }
    for event in @rounds.get(pass) else [] { happen(event, newest_first()) }
    picked.update()
    check(picked)
    _ = tasks.sleep(grace)
  }
}

test "the job's sessions are emptied, and only what it started is touched" (history: History) {
  var sessions = Set<Int>()
  history.play(picked => {
    members = picked.job.tree.entries()
    for member in members {
      expect ProcessTable.stems_from(member.id, picked.top.id)
      if member.id.pid == member.group.session { sessions.add(member.id.pid) }
    }

    for entry in picked.job.tree.snapshot.entries {
      expect members.has(entry) or not sessions.has(entry.group.session)
    }
  })

  expect not ProcessTable.rows.any(entry => sessions.has(entry.group.session))
}

test "an orphan that may be the job's is named while it lives, and spared" (history: History) {
  var ancestors = Set<Int>(), named = Set<Int>(), earlier: List<Entry>? = none
  history.play(picked => {
    rows = picked.job.tree.snapshot.entries
    var above = picked.top.parent
    while earlier is none and rows.first_where(entry => entry.id.pid == above) is some(ancestor) {
      ancestors.add(above)
      above = ancestor.parent
    }

    members = picked.job.tree.entries()
    for entry in rows {
      parent = rows.first_where(each => each.id.pid == entry.parent)
      is_owed = named.has(entry.id.pid)
        or (not members.has(entry)
          and members.any(member => member.group == entry.group)
          and entry.id.start_time >= picked.top.id.start_time
          and not ancestors.has(entry.id.pid)
          and (entry.parent == 1 or parent?.group.session != entry.group.session))

      // One that's new since the last scan may also be named for the company that it had then.
      is_new = earlier is some(seen) and not seen.any(each => each.id == entry.id)
      expect picked.job.strays.has(entry) == is_owed or (is_new and not is_owed)
      if picked.job.strays.has(entry) { named.add(entry.id.pid) }
    }

    earlier = rows
  })

  expect not ProcessTable.sent.any(sent => named.has(sent.id.pid))
}

// Whether the event ends a leader of a group or a session that the last scan didn't see.
fn ends_unseen_leader(event: Event, picked: Target) -> Bool {
  match event {
    :daemonizes(_, place) => place != :same_group
    :exits(pick) | :is_replaced(pick) => pick_from(newest_first(), pick) is some(actor)
      and actor.id.pid == actor.group.id
      and not picked.job.tree.snapshot.has(actor.id)
    :nothing | :forks(_, _) | :forks_into(_, _) | :leaves_helper(_, _) | :moves(_, _) => false
  }
}

test "no stranger joins the job, though IDs are reused at once" (
  history: History,
  survivors: [u8; 4],
) {
  ProcessTable.reuses_ids = true
  var picked = history.begin() else return
  for pass, round in history.rounds {
    // IDs only come free as the job dies, which random events would seldom bring about.
    for at, member in picked.job.tree.entries() {
      if (survivors[pass] >> (at % 8)) % 2 == 0 { ProcessTable.exit(member.id.pid) }
    }

    var is_traceless = false
    for event in round {
      if ends_unseen_leader(event, picked) { is_traceless = true }
      happen(event, newest_first())
    }

    // Only the length of the gap then shows that an ID may have been reused. After a short one,
    // such a leader's orphans can't be told from the job's, as README.md says.
    _ = tasks.sleep(if is_traceless { 10001ms } else { 500ms })
    picked.update()
    for member in picked.job.tree.entries() {
      expect ProcessTable.stems_from(member.id, picked.top.id)
    }
  }
}
