// A simulated kernel, whose processes exit, fork and are re-parented as they're signaled.
import unix { ProcessControl, SignalKind }
import ./process_table { ProcessTable }
import ./samples { row }
import ./snapshot { Entry, Id, Pid }

// How a process takes being signaled.
pub type Temper =
  | polite    // It exits when it's asked to.
  | stubborn  // It has to be forced.
  | foreign   // It's another user's, so signals are denied.

pub data Sent { pid: Int, what: SignalKind, at: MonotonicTime }

pub shared type FakeKernel {
  pub rows: List<Entry> = [],
  pub tempers: Map<Int, Temper> = Map(),
  pub sent: List<Sent> = [],
}

pub fn FakeKernel.new() -> FakeKernel { FakeKernel { rows: [row(1, 0, "init")] } }

pub fn FakeKernel.start(edit self, take entry: Entry, temper: Temper = :polite) {
  @tempers[entry.id.pid] = temper
  @rows.push(entry)
}

// Process 1 inherits the children.
pub fn FakeKernel.exit(edit self, pid: Int) {
  @rows.retain(entry => entry.id.pid != pid)
  for edit entry in @rows {
    if entry.parent == pid { entry.parent = 1 }
  }
}

pub fn FakeKernel.pids(self) -> List<Int> { @rows.map(entry => Int(entry.id.pid)) }

pub fn FakeKernel.log(self) -> Text { @sent.map(sent => "{sent.what.name} {sent.pid}").join(", ") }

pub FakeKernel is ProcessTable {
  fn scan(self, _root: Path) -> ProcessTable.scan { :listed(@rows) }
}

pub FakeKernel is ProcessControl {
  forward signal, signal_group, set_resource_limit, nice, set_affinity, lock_memory, umask

  fn wait_for_exit(self, _pid: Int, _start_time: Int) -> ProcessControl.wait_for_exit {
    :failed(:unsupported)
  }

  fn signal_exact(
    edit self,
    pid: Int,
    start_time: Int,
    what: SignalKind,
  ) -> ProcessControl.signal_exact {
    if not @rows.any(entry => entry.id.pid == pid and entry.id.start_time == start_time) {
      return :failed(:missing)
    }

    temper = @tempers.get(pid) else :polite
    if temper is :foreign { return :failed(:denied) }
    @sent.push(Sent { pid, what, at: Clock.monotonic() })
    if what is :kill or temper is not :stubborn { @exit(pid) }
    :done
  }
}
