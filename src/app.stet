// The state of the interface, and what the user can do to it.
import ./picker { Picker }
import ./process_table { ScanFailure, take_scan }
import ./snapshot { Scan, Snapshot }
import ./target { Target }
import ./walk { Walk }

pub type App {
  grace: Duration,
  pub picker: Picker,
  pub readonly target: Target? = none,  // None while the user is picking.
  pub selected_row: Size = 0,           // In the target's tree.
  pub readonly warning: Text? = none,
  pub readonly needs_pause: Bool = false,  // From an update until the pause after it starts.
}
  claim every method { @grace == old @grace }

  // Only opening or closing a tree changes which process is picked.
  claim every method except [open_selected, close_target] { @target?.top == (old @target)?.top }

pub spec fn App.is_reaping(self) -> Bool { @target is some(picked) and picked.is_reaping }

pub fn App.new(snapshot: Snapshot, grace: Duration) -> App {
  claim result.target is none and result.grace == grace

  App { grace, picker: Picker.new(snapshot) }
}

pub fn App.refresh_list(edit self) {
  scan = @rescan() else return
  @picker = Picker.new(scan.snapshot, @picker.query)
}

// The list may be old, so the tree comes from a new snapshot.
pub fn App.open_selected(edit self) {
  spec chosen = (old @picker).ranked(old @picker.selected)

  // It opens the selected process if that's still in the table, and never another.
  claim if chosen is some(top) and any take_scan returned scan { scan.snapshot.has(top.id) } {
    @target is some(picked)
      and picked.top == top
      and not picked.is_reaping
      and picked.walk.grace == @grace
  } else {
    identical(@target, old @target)
  }

  claim chosen is none or take_scan called
  claim before Target.new(first, _, _) { is_latest(first) }

  top = copy @picker.ranked(@picker.selected) else return
  scan = @rescan() else return
  if scan.snapshot.has(top.id) {
    @target = Target.new(scan, top, @grace)
    @selected_row = 0
  } else {
    @warning = "Process {top.id.pid} has exited."
    @picker = Picker.new(scan.snapshot, @picker.query)
  }
}

pub fn App.update_target(edit self) {
  // Each pass has a scan of its own, which was made for it.
  claim before Walk.advance(_, tree) {
    Walk.advance never called
      and last take_scan returned scan
      and identical(tree.snapshot, scan.snapshot)
  }

  // The target is updated, and nothing else changes it.
  claim old @target is none or Target.update called
  claim before Target.update(picked) { identical(some(picked), old @target) }
  claim every Target.update(picked) returned _ { identical(some(picked), @target) }
  claim @needs_pause

  @needs_pause = true
  @warning = none
  if edit @target is some(picked) {
    picked.update() catch e { @warning = warning_of(e) }
  }
}

pub fn App.start_pause(edit self) { @needs_pause = false }

pub fn App.start_reaping(edit self) {
  if edit @target is some(picked) { picked.start() }
  @update_target()
}

pub fn App.stop_reaping(edit self) {
  claim not @is_reaping()

  if edit @target is some(picked) { picked.stop() }
}

// The job has to be woken before it's forgotten, or the program ends.
pub fn App.wake_target(edit self) {
  if edit @target is some(picked) { picked.wake_all() }
}

pub fn App.close_target(edit self) {
  claim @target is none

  @wake_target()
  @target = none
  @refresh_list()
}

// Whether it's the scan that was just made, with its times as they were read.
spec fn is_latest(scan: Scan) -> Bool { last take_scan returned taken and identical(taken, scan) }

// Returns none, and leaves a warning, if the table can't be read.
fn App.rescan(edit self) -> Scan? {
  @warning = none
  take_scan() catch e {
    @warning = warning_of(e)
    none
  }
}

fn warning_of(failure: ScanFailure) -> Text { "Can't read the process table: {failure.reason}" }
