// Compares whole walks with a slow model of who is asked and forced in each pass.
import sim
import tasks
import unix { FakeProcess, Process, ProcessControl, SignalKind }
import ./process_table { ProcessTable, take_scan }
import ./snapshot { Entry }
import ./target { Target }
import ./testing/events { Event, happen, newest_first }
import ./testing/kernel { FakeKernel }
import ./testing/samples { in_group, row }

with Process = FakeProcess.new(), ProcessTable, ProcessControl = FakeKernel.new()

// No whole number of pauses comes near the grace period, so the model needn't time each scan.
const grace = 2s
const pause = 450ms

// The model knows only the job's rows, the clock and what the kernel was sent.
data Model {
  rows: List<Entry> = [],
  seen: Set<Id> = Set(),
  found_at: Map<Id, MonotonicTime> = Map(),  // Since the latest x.
  first_round_at: MonotonicTime? = none,
  asked_at: Map<Id, MonotonicTime> = Map(),
}

fn Model.above(self, entry: Entry) -> List<Entry> {
  parent = @rows.first_where(each => each.id.pid == entry.parent) else return []
  [parent] + @above(parent)
}

// The simulated kernel removes a process as it's forced, so no row is dead or forced.
fn Model.is_cleaning_up(self, entry: Entry) -> Bool {
  is_late = @first_round_at is some(round)
    and @found_at.get(entry.id) is some(found)
    and found - round > grace
  not @asked_at.has(entry.id) and not is_late and @above(entry).any(each => @asked_at.has(each.id))
}

fn Model.is_overdue(self, entry: Entry) -> Bool {
  @asked_at.get(entry.id) is some(time) and Clock.monotonic() - time >= grace
}

fn Model.is_spared(self, entry: Entry) -> Bool {
  @is_cleaning_up(entry) and not @above(entry).any(each => @is_overdue(each))
}

fn Model.is_to_ask(self, entry: Entry) -> Bool {
  not @asked_at.has(entry.id)
    and not @rows.any(each => @is_spared(each) and (each == entry or @above(each).has(entry)))
}

fn Model.ids(self, is_wanted: fn(Entry) -> Bool) -> Set<Id> {
  Set.of(@rows.filter(is_wanted).map(entry => entry.id))
}

fn sent_since(first: Size, what: SignalKind) -> Set<Id> {
  Set.of(ProcessTable.sent[first..].filter(sent => sent.what == what).map(sent => sent.id))
}

fn Model.check_pass(edit self, edit picked: Target) {
  first = ProcessTable.sent.size
  picked.update()
  @rows = picked.job.tree.entries()
  @seen.extend(@rows.map(entry => entry.id))
  for entry in @rows { _ = @found_at.get_or_insert(entry.id, Clock.monotonic()) }

  asked = sent_since(first, :term)
  expect asked == @ids(entry => picked.is_reaping and @is_to_ask(entry))
  expect sent_since(first, :kill) == @ids(entry => picked.is_reaping and @is_overdue(entry))

  shown = picked.cleaning_up().keys().map(at => picked.job.tree.snapshot.entries[at].id)
  expect Set.of(shown) == @ids(entry => @is_cleaning_up(entry) and not asked.has(entry.id))

  for process in asked { @asked_at[process] = Clock.monotonic() }
  if not asked.is_empty() and @first_round_at is none { @first_round_at = Clock.monotonic() }
}

// The model leaves out refused signals, which "a changing job is reaped by the rules" draws.
type ModeledEvent = Event where it is :forks(_, _) | :exits(_) and it is not :forks(_, :foreign)

// What comes between two passes. A command that lasts has a case of its own, so it's drawn often.
type Step = starts_command(u8) | happens(ModeledEvent) | presses(Key)
type Key = escape | x
type Steps = List<Step> where it.size <= 3
type Rounds = List<Steps> where it.size <= 14

fn Model.act(edit self, step: Step, edit picked: Target) {
  living = newest_first()
  if living.is_empty() { return }
  match step {
    :starts_command(pick) => happen(:forks(pick, :stubborn), living)
    :happens(event) => happen(event, living)
    :presses(:escape) => picked.stop()
    :presses(:x) => if picked.can_start() {
      picked.start()
      (@found_at, @first_round_at) = (Map(), none)
    }
  }
}

test "each pass spares, asks and forces just what the model does" (rounds: Rounds, size: u8) {
  sim.set_max_delay(0ms)  // This test depends on exact times.
  top = in_group(200, row(200, 1), session: 200)
  ProcessTable.start(top, :stubborn)
  var picked = Target.new(take_scan(), top, grace), model = Model {}
  for pick in 0..size % 4 { model.act(:starts_command(u8(pick / 2)), edit picked) }
  picked.start()
  for round in rounds {
    model.check_pass(edit picked)
    for step in round { model.act(step, edit picked) }
    _ = tasks.sleep(pause)
  }

  // What's left may take a grace period before there's anything to ask, and three after that.
  model.act(:presses(:x), edit picked)
  for _ in 0..4 * (grace / pause + 2) {
    model.check_pass(edit picked)
    _ = tasks.sleep(pause)
  }

  // One that was orphaned in a session of its own before it was seen can't be traced.
  expect not picked.is_reaping
  for entry in ProcessTable.rows {
    expect entry.group.session != 200 and not model.seen.has(entry.id)
  }
}
