// The state of the interface, and what the user can do to it.
import ./picker { Picker }
import ./process_table { take_scan }
import ./snapshot { Scan, Snapshot }
import ./target { Target }

pub type App {
  grace: Duration,
  pub picker: Picker,
  pub readonly target: Target? = none,  // None while the user is picking.
  pub selected_row: Size = 0,           // In the target's tree.
  pub readonly warning: Text? = none,
}

pub fn App.new(snapshot: Snapshot, grace: Duration) -> App {
  App { grace, picker: Picker.new(snapshot) }
}

pub fn App.refresh_list(edit self) {
  scan = @rescan() else return
  @picker = Picker.new(scan.snapshot, @picker.query)
}

// The list may be old, so the tree comes from a new snapshot.
pub fn App.open_selected(edit self) {
  top = copy @picker.ranked(@picker.selected) else return
  scan = @rescan() else return
  if scan.snapshot.has(top.id) {
    @target = Target.new(scan, top, @grace)
    @selected_row = 0
  } else {
    @warning = "Process {top.id.pid} has exited."
    @picker = Picker.new(scan.snapshot, @picker.query)
  }
}

pub fn App.update_target(edit self) {
  scan = @rescan() else return
  if edit @target is some(picked) { picked.update(scan) }
}

pub fn App.start_reaping(edit self) {
  if edit @target is some(picked) { picked.start() }
  @update_target()
}

pub fn App.stop_reaping(edit self) {
  if edit @target is some(picked) { picked.stop() }
}

pub fn App.close_target(edit self) {
  @target = none
  @refresh_list()
}

// Returns none, and leaves a warning, if the table can't be read.
fn App.rescan(edit self) -> Scan? {
  @warning = none
  take_scan() catch e {
    @warning = "Can't read the process table: {e.reason}"
    none
  }
}
