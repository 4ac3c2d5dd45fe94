// Which orphans are reaped with a job, and which are only named, over whole walks and on the
// screen. job.tests has the cases that take only a few snapshots.
import tasks
import unix { FakeProcess, Process, ProcessControl }
import ./process_table { ProcessTable, take_scan }
import ./snapshot { Entry }
import ./target { Target }
import ./testing/events { Event, RegroupingRounds, Regroupings, happen, newest_first, pick_from }
import ./testing/kernel { FakeKernel, Place, Temper }
import ./testing/samples { in_group, row }
import ./testing/screen { Screen, has_row, start_nightly }
import ./testing/walks { grace }

with Process = FakeProcess.new(), ProcessTable, ProcessControl = FakeKernel.new()

// A shell starts a script, the `past` happens, and a process is picked. It's reaped from the scan
// after `watched` rounds.
data History { script: Place, past: Regroupings, pick: u8, rounds: RegroupingRounds, watched: u8 }

// Plays it as far as the pick. Returns none if there's no process left to pick.
fn History.begin(self) -> Target? {
  shell = in_group(5, row(5, 1))
  ProcessTable.start(shell)
  ProcessTable.move(ProcessTable.fork(shell, :polite).id.pid, @script)
  for event in @past { happen(event, newest_first()) }
  Target.new(take_scan(), try pick_from(newest_first(), @pick), grace)
}

// `check` is given the job as it's first shown, and after each scan.
fn History.play(self, check: fn(Target)) {
  var picked = @begin() else return
  check(picked)
  for pass in 0..@rounds.size + 4 {
    if pass == @watched % (@rounds.size + 1) { picked.start() }
    for event in @rounds.get(pass) else [] { happen(event, newest_first()) }
    picked.update()
    check(picked)
    _ = tasks.sleep(grace)
  }
}

// Whether the event ends a leader of a group or a session that the last scan didn't see.
fn ends_unseen_leader(event: Event, picked: Target) -> Bool {
  match event {
    :daemonizes(_, place) => place != :same_group
    :exits(pick) | :is_replaced(pick) => pick_from(newest_first(), pick) is some(actor)
      and actor.id.pid == actor.group.id
      and not picked.job.tree.snapshot.has(actor.id)
    :nothing | :forks(_, _) | :forks_into(_, _) | :leaves_helper(_, _) | :moves(_, _) => false
  }
}

test "a helper that was left in the job's session is shown, counted and reaped" {
  start_nightly(parent: 1, session: 50)
  ProcessTable.start(in_group(each(50, 51), row(52, 1, "sleep 61", start_time: 7), session: 50))
  var screen = Screen.new()
  text = screen.press("nightly\r")
  expect text.contains("3 processes are running") and has_row(text, "52 running", "sleep 61")
  _ = screen.press("x")
  expect screen.wait(1s).contains("The whole tree has exited: 3 asked to stop, 0 forced.")
  expect ProcessTable.pids() == [1, 10, 11, 12, 13, 20, 4242]
}

test "a helper's child is reaped before it, even from a session of its own" {
  start_nightly(parent: 1, session: 50)
  ProcessTable.start(in_group(50, row(52, 1, "bash -c", start_time: 7), session: 50))
  ProcessTable.start(in_group(53, row(53, 52, "sleep 62", start_time: 8), session: 53))
  var screen = Screen.new()
  expect screen.press("nightly\r").contains("└ sleep 62")
  _ = screen.press("x")
  expect ProcessTable.log() == "term 53, term 52, term 60, term 50"
}

test "a helper that was orphaned in a session of its own can't be traced" {
  start_nightly(parent: 1, session: 50)
  ProcessTable.start(in_group(52, row(52, 1, "sleep 61", start_time: 7), session: 52))
  var screen = Screen.new()
  expect not screen.press("nightly\r").contains("sleep 61")
  _ = screen.press("x")
  expect not screen.wait(1s).contains("sleep 61") and ProcessTable.log() == "term 60, term 50"
}

test "the job's sessions are emptied, and only what it started is touched" (history: History) {
  var sessions = Set<Int>()
  history.play(picked => {
    members = picked.job.tree.entries()
    for member in members {
      expect ProcessTable.stems_from(member.id, picked.top.id)
      if member.id.pid == member.group.session { sessions.add(member.id.pid) }
    }

    for entry in picked.job.tree.snapshot.entries {
      expect members.has(entry) or not sessions.has(entry.group.session)
    }
  })

  expect not ProcessTable.rows.any(entry => sessions.has(entry.group.session))
}

test "the time that a scan hung counts toward the gap in which an ID may be reused" {
  start_nightly(parent: 1, session: each(40, 50))
  group = ProcessTable.find(50)?.group else panic("it was just started")
  var screen = Screen.new()
  if each(true, false) {
    ProcessTable.stall = 1h
    _ = screen.press("nightly\r")
  } else {
    _ = screen.press("nightly\r")
    ProcessTable.stall = 1h
    _ = screen.wait(1s)
  }

  // In that hour the job ended, and a stranger took its ID, forked a daemon and exited.
  for pid in [60, 50] { ProcessTable.exit(pid) }
  ProcessTable.start(Entry { ..row(70, 1, "daemon", start_time: 9000), group })
  _ = screen.press("x")
  expect screen.wait(10s).contains("The whole tree has exited") and ProcessTable.sent.is_empty()
}

test "no stranger joins the job, though IDs are reused at once" (
  history: History,
  survivors: [u8; 4],
) {
  ProcessTable.reuses_ids = true
  var picked = history.begin() else return
  for pass, round in history.rounds {
    // IDs only come free as the job dies, which random events would seldom bring about.
    for at, member in picked.job.tree.entries() {
      if (survivors[pass] >> (at % 8)) % 2 == 0 { ProcessTable.exit(member.id.pid) }
    }

    var is_traceless = false
    for event in round {
      if ends_unseen_leader(event, picked) { is_traceless = true }
      happen(event, newest_first())
    }

    // Only the length of the gap then shows that an ID may have been reused. After a short one,
    // such a leader's orphans can't be told from the job's, as README.md says.
    _ = tasks.sleep(if is_traceless { 10001ms } else { 500ms })
    picked.update()
    for member in picked.job.tree.entries() {
      expect ProcessTable.stems_from(member.id, picked.top.id)
    }
  }
}

test "an orphan that may not be the job's is named, and left alone" {
  ProcessTable.start(in_group(30, row(30, 1, "crawl")))
  ProcessTable.start(in_group(30, row(31, 1, "tee")))
  var screen = Screen.new()
  _ = screen.press("crawl\rx")
  ProcessTable.start(in_group(30, row(32, 1, "wget")))
  expect screen.wait(10s).contains("Left alone, but may be the job's: 31 (tee), 32 (wget)")
  expect ProcessTable.log() == "term 30"
}

test "an orphan that was in the job's group before it was picked is named while it lives" {
  ProcessTable.start(in_group(40, row(40, 20, "bash -i"), session: 40))
  ProcessTable.start(in_group(41, row(42, 1, "sleep 63", start_time: 7), session: 40))
  start_nightly(parent: 40, session: 40)
  ProcessTable.start(in_group(50, row(52, 1, "sleep 61", start_time: 7), session: 40))
  var screen = Screen.new()
  named = "Left alone, but may be the job's: 52 (sleep 61)  "
  text = screen.press("nightly\r")
  expect text.contains("2 processes are running") and text.contains(named)
  _ = screen.press("x")
  expect screen.wait(1m).contains(named) and ProcessTable.log() == "term 60, term 50"
  ProcessTable.exit(52)
  expect not screen.wait(1s).contains("Left alone")
}

test "the rest of an orphaned pipeline is named, and left alone" {
  start_nightly(parent: 1, session: 40)
  ProcessTable.start(in_group(50, row(51, 1, "sleep 63", start_time: 7), session: 40))
  var screen = Screen.new()
  expect screen.press("nightly\r").contains("may be the job's: 51 (sleep 63)  ")
  _ = screen.press("x")
  expect screen.wait(10s).contains("51 (sleep 63)") and ProcessTable.log() == "term 60, term 50"
}

test "an orphan that's older than the picked process isn't named" {
  ProcessTable.start(in_group(50, row(40, 20, "sh"), session: 40))
  ProcessTable.start(in_group(50, row(42, 1, "sleep 63", start_time: 6), session: 40))
  start_nightly(parent: 40, session: 40)
  var screen = Screen.new()
  expect not screen.press("nightly\r").contains("Left alone")
  _ = screen.press("x")
  expect not screen.wait(10s).contains("Left alone") and ProcessTable.log() == "term 60, term 50"
}

test "an ancestor isn't named, even once the picked process has gone" {
  ProcessTable.start(in_group(50, row(49, 1, "bash -c", start_time: 7), session: 49))
  start_nightly(parent: 49, session: 49)
  ProcessTable.tempers[60] = each(Temper.polite, :stubborn)
  var screen = Screen.new()
  expect not screen.press("nightly\r").contains("Left alone")
  _ = screen.press("x")
  expect not screen.wait(10s).contains("Left alone")
  expect ProcessTable.pids() == [1, 49, 10, 11, 12, 13, 20, 4242]
}

test "an orphan that may be the job's is named while it lives, and spared" (history: History) {
  var ancestors = Set<Int>(), named = Set<Int>(), earlier: List<Entry>? = none
  history.play(picked => {
    rows = picked.job.tree.snapshot.entries
    var above = picked.top.parent
    while earlier is none and rows.first_where(entry => entry.id.pid == above) is some(ancestor) {
      ancestors.add(above)
      above = ancestor.parent
    }

    members = picked.job.tree.entries()
    for entry in rows {
      parent = rows.first_where(each => each.id.pid == entry.parent)
      is_owed = named.has(entry.id.pid)
        or (not members.has(entry)
          and members.any(member => member.group == entry.group)
          and entry.id.start_time >= picked.top.id.start_time
          and not ancestors.has(entry.id.pid)
          and (entry.parent == 1 or parent?.group.session != entry.group.session))

      // One that's new since the last scan may also be named for the company that it had then.
      is_new = earlier is some(seen) and not seen.any(each => each.id == entry.id)
      expect picked.job.strays.has(entry) == is_owed or (is_new and not is_owed)
      if picked.job.strays.has(entry) { named.add(entry.id.pid) }
    }

    earlier = rows
  })

  expect not ProcessTable.sent.any(sent => named.has(sent.id.pid))
}
