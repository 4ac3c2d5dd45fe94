// The state of the interface, and what the user can do to it.
import ./picker { Picker }
import ./process_table { take_snapshot }
import ./snapshot { Snapshot }

pub type App { pub picker: Picker, pub readonly warning: Text? = none }

pub fn App.new(snapshot: Snapshot) -> App { App { picker: Picker.new(snapshot) } }

pub fn App.refresh_list(edit self) {
  snapshot = @rescan() else return
  @picker = Picker.new(snapshot, @picker.query)
}

// Returns none, and leaves a warning, if the table can't be read.
fn App.rescan(edit self) -> Snapshot? {
  @warning = none
  take_snapshot() catch e {
    @warning = "Can't read the process table: {e.reason}"
    none
  }
}
