// What's left to finish for a script that was asked: in a pass, on the screen, and against a model.
import sim
import tasks
import unix { FakeProcess, Process, ProcessControl, SignalKind }
import ./process_table { ProcessTable, take_scan }
import ./snapshot { Entry }
import ./target { Target }
import ./testing/events { Event, RegroupingRounds, happen, newest_first }
import ./testing/kernel { FakeKernel, Temper }
import ./testing/samples { in_group, row }
import ./testing/screen { Screen, escape, has_row }
import ./testing/walks { grace, started, top, trapped, update_after }

with Process = FakeProcess.new(), ProcessTable, ProcessControl = FakeKernel.new()

// Asks a script that survives that, and then has it start `sh`, and that start `sleep`.
fn screen_with_cleanup() -> Screen {
  ProcessTable.start(row(50, 1, "bash backup.sh"), :stubborn)
  ProcessTable.start(row(60, 50, "sleep 60"))
  var screen = Screen.new()
  _ = screen.press("backup\rx")
  for entry in [row(61, 50, "sh -c tidy"), row(62, 61, "sleep 1")] { ProcessTable.start(entry) }
  screen
}

// No whole number of pauses comes near the grace period, so the model needn't time each scan.
const pause = 450ms

// A slow model of who is asked and forced in each pass. It knows only the job's rows, the clock and
// what the kernel was sent.
data Model {
  rows: List<Entry> = [],
  seen: Set<Id> = Set(),
  found_at: Map<Id, MonotonicTime> = Map(),  // Since the latest x.
  first_round_at: MonotonicTime? = none,
  asked_at: Map<Id, MonotonicTime> = Map(),
}

fn Model.above(self, entry: Entry) -> List<Entry> {
  parent = @rows.first_where(each => each.id.pid == entry.parent) else return []
  [parent] + @above(parent)
}

// The simulated kernel removes a process as it's forced, so no row is dead or forced.
fn Model.is_cleaning_up(self, entry: Entry) -> Bool {
  is_late = @first_round_at is some(round)
    and @found_at.get(entry.id) is some(found)
    and found - round > grace
  not @asked_at.has(entry.id) and not is_late and @above(entry).any(each => @asked_at.has(each.id))
}

fn Model.is_overdue(self, entry: Entry) -> Bool {
  @asked_at.get(entry.id) is some(time) and Clock.monotonic() - time >= grace
}

fn Model.is_spared(self, entry: Entry) -> Bool {
  @is_cleaning_up(entry) and not @above(entry).any(each => @is_overdue(each))
}

fn Model.is_to_ask(self, entry: Entry) -> Bool {
  not @asked_at.has(entry.id)
    and not @rows.any(each => @is_spared(each) and (each == entry or @above(each).has(entry)))
}

fn Model.ids(self, is_wanted: fn(Entry) -> Bool) -> Set<Id> {
  Set.of(@rows.filter(is_wanted).map(entry => entry.id))
}

fn sent_since(first: Size, what: SignalKind) -> Set<Id> {
  Set.of(ProcessTable.sent[first..].filter(sent => sent.what == what).map(sent => sent.id))
}

fn Model.check_pass(edit self, edit picked: Target) {
  first = ProcessTable.sent.size
  picked.update()
  @rows = picked.job.tree.entries()
  @seen.extend(@rows.map(entry => entry.id))
  for entry in @rows { _ = @found_at.get_or_insert(entry.id, Clock.monotonic()) }

  asked = sent_since(first, :term)
  expect asked == @ids(entry => picked.is_reaping and @is_to_ask(entry))
  expect sent_since(first, :kill) == @ids(entry => picked.is_reaping and @is_overdue(entry))

  shown = picked.cleaning_up().keys().map(at => picked.job.tree.snapshot.entries[at].id)
  expect Set.of(shown) == @ids(entry => @is_cleaning_up(entry) and not asked.has(entry.id))

  for process in asked { @asked_at[process] = Clock.monotonic() }
  if not asked.is_empty() and @first_round_at is none { @first_round_at = Clock.monotonic() }
}

// The model leaves out refused signals, which "a changing job is reaped by the rules" draws.
type ModeledEvent = Event where it is :forks(_, _) | :exits(_) and it is not :forks(_, :foreign)

// What comes between two passes. A command that lasts has a case of its own, so it's drawn often.
type Step = starts_command(u8) | happens(ModeledEvent) | presses(Key)
type Key = escape | x
type Steps = List<Step> where it.size <= 3
type Rounds = List<Steps> where it.size <= 14

fn Model.act(edit self, step: Step, edit picked: Target) {
  living = newest_first()
  if living.is_empty() { return }
  match step {
    :starts_command(pick) => happen(:forks(pick, :stubborn), living)
    :happens(event) => happen(event, living)
    :presses(:escape) => picked.stop()
    :presses(:x) => if picked.can_start() {
      picked.start()
      (@found_at, @first_round_at) = (Map(), none)
    }
  }
}

test "a cleanup and all that it starts are left alone, even by a second x" {
  var picked = trapped([row(201, 200), row(202, 201)])
  picked.update()
  picked.stop()
  picked.start()
  update_after(edit picked, grace - 1ms)
  expect ProcessTable.full_log() == "term 200" and picked.is_reaping
}

test "what a cleanup leaves is asked once its script exits, and has its own grace period" {
  var picked = trapped([row(201, 200)], :stubborn)
  update_after(edit picked, grace / 2)
  ProcessTable.exit(200)
  picked.update()
  update_after(edit picked, grace - 1ms)
  expect ProcessTable.log() == "term 200, term 201"
  update_after(edit picked, 1ms)
  expect ProcessTable.log() == "term 200, term 201, kill 201"
}

test "a cleanup that runs out of time is asked just before its script is forced" {
  var picked = trapped([row(201, 200), row(202, 201)], :stubborn)
  picked.update()
  update_after(edit picked, grace)
  expect ProcessTable.full_log(1)
    == "stop 202, stop 201, stop 200, term 202, term 201, kill 200, cont 202, cont 201"

  update_after(edit picked, grace - 1ms)
  expect ProcessTable.pids() == [1, 201, 202]
  update_after(edit picked, 1ms)
  expect ProcessTable.pids() == [1]
}

test "a cleanup and its script are left running while the rest of the job is dealt with" {
  var picked = started([row(201, 200), row(202, 200)], :stubborn)
  picked.update()
  sent = ProcessTable.sent.size
  for entry in [row(203, 201), row(204, 202)] { ProcessTable.start(entry) }
  picked.update()
  ProcessTable.exit(202)
  picked.update()
  expect ProcessTable.full_log(sent) == "stop 204, term 204, cont 204"
}

test "a parent that was held up waits for a cleanup below it" {
  var picked = started([row(201, 200), row(202, 200)], :stubborn)
  ProcessTable.tempers[202] = :foreign
  picked.update()
  ProcessTable.start(row(203, 201))
  ProcessTable.exit(202)
  picked.update()
  expect ProcessTable.full_log() == "stop 201, term 201, cont 201"
    and picked.walk.obstacles.is_empty()

  ProcessTable.exit(203)
  picked.update()
  expect ProcessTable.log() == "term 201, term 200"
}

test "a cleanup that can't be signaled holds nothing up until its time is over" {
  var picked = trapped([row(201, 200)], :foreign)
  picked.update()
  expect picked.walk.obstacles.is_empty()
  update_after(edit picked, grace)
  expect picked.walk.obstacles.has(top.id) and ProcessTable.log() == "term 200"
}

test "a late process isn't cleaning up, though its script has time left" {
  var picked = trapped([row(201, 200)], :stubborn)
  update_after(edit picked, grace / 2)
  ProcessTable.exit(200)
  picked.update()
  ProcessTable.start(row(202, 201))
  update_after(edit picked, grace / 2)
  ProcessTable.start(row(203, 202))
  update_after(edit picked, 1ms)
  expect ProcessTable.log() == "term 200, term 201, term 203" and ProcessTable.suspended() == [203]

  // The cleanup that was found in time lasts as long as it can, so the job takes the longest.
  ProcessTable.tempers[202] = :stubborn
  update_after(edit picked, grace / 2)
  update_after(edit picked, grace)
  expect ProcessTable.log().ends_with("term 202, kill 201, kill 203, kill 202")
}

test "a script that comes due in the middle of a pass isn't forced above its cleanup" {
  var picked = trapped([row(201, 200)])
  picked.update()
  waiting = left_waiting(picked.job.tree, picked.walk, picked.arrivals, Clock.monotonic())
  _ = tasks.sleep(grace)
  var walk = picked.walk
  walk.advance(picked.job.tree, Clock.monotonic(), waiting)
  expect ProcessTable.log() == "term 200"
}

test "a script with job control goes on waiting for its commands until its time is over" (
  tempers: List<Temper>,
  rounds: RegroupingRounds,
  has_terminal: Bool,
) {
  ProcessTable.scan_time = 10ms
  foreground: Int? = if has_terminal { 200 } else { none }
  script = Entry { ..in_group(200, top, session: 200), foreground, handles_term: true }
  ProcessTable.start(script, :stubborn)
  ProcessTable.watchers[200] = :shell
  for temper in tempers.filter(each => each != :foreign).first_items(3) {
    ProcessTable.move(ProcessTable.fork(script, temper).id.pid, :own_group)
  }

  var picked = Target.new(take_scan(), script, 1h)
  picked.start()
  picked.update()
  for round in rounds {
    for event in round { happen(event, newest_first()) }
    update_after(edit picked, 100ms)
  }

  expect ProcessTable.abandoned == []
}

test "a cleanup is shown, counts as running, and isn't in the tally" {
  var screen = screen_with_cleanup()
  text = screen.wait(500ms)
  expect text.contains("Reaping. 3 processes are running.") and text.contains("50 asked, 5s left")
  expect has_row(text, "61 cleaning up", "sh -c tidy")
    and has_row(text, "62 cleaning up", "sleep 1")
  for pid in [62, 61, 50] { ProcessTable.exit(pid) }
  expect screen.wait(500ms).contains("The whole tree has exited: 2 asked to stop, 0 forced.")
}

test "a cleanup is shown while the walk is stopped, and so is its next command" {
  var screen = screen_with_cleanup()
  _ = screen.wait(500ms)
  expect screen.press(escape).contains("62 cleaning up")
  ProcessTable.exit(62)
  ProcessTable.start(row(63, 61, "rm lock"))
  expect screen.wait(1s).contains("63 cleaning up")

  if each(true, false) { ProcessTable.scan.answer_next(:failed("no /proc")) }
  expect screen.press("x").contains("63 cleaning up")
  expect screen.wait(1s).contains("63 cleaning up") and ProcessTable.log() == "term 60, term 50"
}

test "while the walk is stopped, a cleanup lasts until its script exits, but takes in nothing late" {
  var screen = screen_with_cleanup()
  _ = screen.press(escape)
  _ = screen.wait(6s)
  ProcessTable.start(row(63, 61, "rm lock"))
  text = screen.wait(1s)
  expect text.contains("50 asked, overdue") and text.contains("62 cleaning up")
  expect text.contains("63 running")
  ProcessTable.exit(50)
  expect screen.wait(1s).contains("62 running")
}

test "a cleanup that can't be signaled is shown as such once its time is over" {
  var screen = screen_with_cleanup()
  ProcessTable.tempers[62] = :foreign
  expect screen.wait(4s).contains("62 cleaning up")
  text = screen.wait(2s)
  expect text.contains("62 not permitted") and text.contains("50 held up")
}

test "each pass spares, asks and forces just what the model does" (rounds: Rounds, size: u8) {
  sim.set_max_delay(0ms)  // This test depends on exact times.
  script = in_group(200, row(200, 1), session: 200)
  ProcessTable.start(script, :stubborn)
  var picked = Target.new(take_scan(), script, grace), model = Model {}
  for pick in 0..size % 4 { model.act(:starts_command(u8(pick / 2)), edit picked) }
  picked.start()
  for round in rounds {
    model.check_pass(edit picked)
    for step in round { model.act(step, edit picked) }
    _ = tasks.sleep(pause)
  }

  // What's left may take a grace period before there's anything to ask, and three after that.
  model.act(:presses(:x), edit picked)
  for _ in 0..4 * (grace / pause + 2) {
    model.check_pass(edit picked)
    _ = tasks.sleep(pause)
  }

  // One that was orphaned in a session of its own before it was seen can't be traced.
  expect not picked.is_reaping
  for entry in ProcessTable.rows {
    expect entry.group.session != 200 and not model.seen.has(entry.id)
  }
}
