// The state of the interface, and what the user can do to it.
import tasks
import unix { ProcessControl }
import ./meter { Meter, min_gap }
import ./picker { Picker }
import ./process_table { ScanFailure, is_latest, take_scan }
import ./snapshot { Id, Scan, Snapshot }
import ./target { Target }
import ./users { Users }

// A walk scans far more often than this, and figures mustn't slow it down.
const tree_gap = 500ms

pub type App {
  grace: Duration,
  pub readonly users: Users,
  pub readonly meter: Meter = Meter.new(),
  pub picker: Picker,
  pub readonly target: Target? = none,  // None while the user is picking.
  pub selected_row: Size = 0,  // In the target's tree.
  trail: List<Id> = [],  // What each Left moved away from, unless it has been undone.
  pub readonly warning: Text? = none,
  // Why a move wasn't made. Unlike a warning, it outlasts scans.
  pub readonly refusal: Text? = none,
  pub readonly needs_pause: Bool = false,  // From an update until the pause after it starts.
}
  claim every method { @grace == old @grace }

  // Only opening or closing a tree, or moving to another, changes which process is picked.
  claim every method except [open_selected, close_target, move_up, move_back, move_to] {
    @target?.top == (old @target)?.top
  }

pub spec fn App.is_reaping(self) -> Bool { @target is some(picked) and picked.is_reaping }

// Whether all that the reaper suspended has been woken, as far as the system allows.
pub spec fn App.holds_nothing(self) -> Bool {
  @target is none or (@target is some(picked) and picked.holds_nothing())
}

pub fn App.new(snapshot: Snapshot, grace: Duration, take users: Users) -> App {
  claim result.target is none and result.grace == grace

  App { grace, users, picker: Picker.new(snapshot, Meter.new()) }
}

// It takes two readings to show what each process is using now.
pub fn App.take_first_readings(edit self) {
  @read_figures()
  _ = tasks.sleep(min_gap + 50ms)
  @read_figures()
}

// Every process is read even in the tree, so that it has a recent reading when it's next shown.
fn App.read_figures(edit self) {
  if @target is some(picked) {
    @meter.read(picked.job.tree.snapshot.entries, tree_gap)
  } else {
    @meter.read(@picker.entries())
  }
}

pub fn App.refresh_list(edit self) {
  scan = @rescan() else return
  @meter.read(scan.snapshot.entries)
  @picker = Picker.new(scan.snapshot, @meter, @picker.query, @picker.order)
}

// The list may be old, so the tree comes from a new snapshot.
pub fn App.open_selected(edit self) {
  spec chosen = (old @picker).ranked(old @picker.selected)

  // It opens the selected process if that's still alive, and never another.
  claim if chosen is some(top)
      and any take_scan returned scan { scan.snapshot.living(top.id) is not none } {
    @target is some(picked)
      and picked.top == top
      and not picked.is_reaping
      and picked.walk.grace == @grace
  } else {
    identical(@target, old @target)
  }

  claim chosen is none or take_scan called
  claim before Target.new(first, _, _) { is_latest(first) }

  top = copy @picker.ranked(@picker.selected) else return
  scan = @rescan() else return
  if scan.snapshot.living(top.id) is not none {
    @target = Target.new(scan, top, @grace)
    @selected_row = 0
  } else {
    @warning = "Process {top.id.pid} has exited."
  }

  @read_figures()
}

pub fn App.move_up(edit self) {
  claim before ProcessControl.signal_exact(_, _, what) { what is :cont }

  // It moves to the parent that's on record, or else changes neither the job nor the trail.
  claim if (old @target) is some(earlier)
      and earlier.job.parent is :seen(parent)
      and could_move_to(parent.id) {
    @is_newly_picked(parent.id) and @trail == old @trail + [earlier.top.id]
  } else {
    identical(@target, old @target) and @trail == old @trail
  }

  picked = @target else return
  child = picked.top.id
  match copy picked.job.parent {
    :seen(parent) => if @move_to(parent.id) { @trail.push(child) }
    :unseen(1) => @refusal = stops_at_init
    :unseen(_) => @refusal = "Can't move to a parent that can't be seen."
  }
}

// Undoes the latest move up that hasn't been undone.
pub fn App.move_back(edit self) {
  claim before ProcessControl.signal_exact(_, _, what) { what is :cont }
  claim if (old @trail).last() is some(child) and could_move_to(child) {
    @is_newly_picked(child) and @trail + [child] == old @trail
  } else {
    identical(@target, old @target) and @trail == old @trail
  }

  child = @trail.last() else return
  if @move_to(child) { _ = @trail.pop() }
}

const stops_at_init = "Can't move to process 1, which is never reaped."

// Picks afresh, so nothing of the earlier job is kept. Returns false if that job stays instead.
fn App.move_to(edit self, id: Id) -> Bool {
  claim result == could_move_to(id) and (id.pid == 1 or take_scan called)
  claim if result { @is_newly_picked(id) } else { identical(@target, old @target) }
  claim @trail == old @trail

  // The earlier job is woken first, and the new one comes from this scan alone.
  claim before Target.new(first, _, _) { is_latest(first) and App.wake_target called }
  claim after Target.new returned made { identical(some(made), @target) }
  claim before ProcessControl.signal_exact(_, _, what) { what is :cont }

  @refusal = none
  if id.pid == 1 {
    @refusal = stops_at_init
    return false
  }

  scan = @rescan() else return false
  top = scan.snapshot.living(id) else {
    @refusal = "Can't move to process {id.pid}, which has exited."
    return false
  }

  @wake_target()
  @target = Target.new(scan, top, @grace)
  @selected_row = 0
  @read_figures()
  true
}

spec fn could_move_to(id: Id) -> Bool {
  id.pid != 1 and any take_scan returned scan { scan.snapshot.living(id) is not none }
}

// Whether the target is that process's, and has no walk or grace period under way.
spec fn App.is_newly_picked(self, id: Id) -> Bool {
  @target is some(picked)
    and picked.top.id == id
    and picked.walk.grace == @grace
    and picked.walk.signaled.is_empty()
    and not picked.is_reaping
}

// Refreshes the figures, and first the target if there is one.
pub fn App.update(edit self) {
  // The target is updated once, and nothing else changes it.
  claim old @target is none or Target.update called
  claim Target.update.calls.size <= 1
  claim before Target.update(picked) { identical(some(picked), old @target) }
  claim every Target.update(picked) returned _ { identical(some(picked), @target) }
  claim every Target.update(picked) failed _ { identical(some(picked), @target) }
  claim Target.update called or identical(@target, old @target)
  claim @needs_pause and ((old self).is_reaping() or not @is_reaping())

  // No row of the list moves, and the selection stays.
  claim identical(@picker, old @picker)

  @needs_pause = true
  if edit @target is some(picked) {
    @warning = none
    picked.update() catch e { @warning = warning_of(e) }
  }

  @read_figures()
}

pub fn App.start_pause(edit self) { @needs_pause = false }

pub fn App.start_reaping(edit self) {
  @refusal = none
  if edit @target is some(picked) { picked.start() }
  @update()
}

pub fn App.stop_reaping(edit self) {
  claim not @is_reaping() and @holds_nothing()

  if edit @target is some(picked) { picked.stop() }
}

// The job has to be woken before it's forgotten, or the program ends.
pub fn App.wake_target(edit self) {
  claim @holds_nothing()

  if edit @target is some(picked) { picked.wake_all() }
}

pub fn App.close_target(edit self) {
  claim @target is none and @trail.is_empty() and App.wake_target called

  @wake_target()
  (@target, @trail, @refusal) = (none, [], none)
  @refresh_list()
}

// Returns none, and leaves a warning, if the table can't be read.
fn App.rescan(edit self) -> Scan? {
  @warning = none
  take_scan() catch e {
    @warning = warning_of(e)
    none
  }
}

fn warning_of(failure: ScanFailure) -> Text { "Can't read the process table: {failure.reason}" }
