// Signals a tree, leaves first. This is the only module that sends signals.
import system { FsError }
import unix { Process, ProcessControl }
import ./snapshot { Entry, Id, Snapshot }
import ./tree { Tree }

// What a process has been sent. Its command is kept to show after it has gone.
pub data Record { command: Text, asked_at: MonotonicTime, is_forced: Bool = false }

// Why a process couldn't be signaled.
pub type Obstacle = protected | descendant | refused(FsError)

pub type Walk {
  pub readonly grace: Duration,
  pub readonly signaled: Map<Id, Record> = Map(),
  pub readonly obstacles: Map<Id, Obstacle> = Map(),  // Those met in the latest pass.
}

pub fn Walk.new(grace: Duration) -> Walk { Walk { grace } }

pub fn is_protected(pid: Int, own_pid: Int) -> Bool { pid == 1 or pid == own_pid }

// Makes one pass up the tree. It asks each process that hasn't been asked to stop, and forces each
// that has outlasted its grace period.
pub fn Walk.advance(edit self, tree: Tree) {
  @obstacles.clear()
  own_pid = Process.pid()

  // The positions of the processes that have a living descendant that hasn't been signaled.
  var held = Set<Size>()
  for at in tree.order {
    entry = tree.snapshot.entries[at]
    if held.has(at) {
      @obstacles[entry.id] = :descendant
    } else if not entry.is_alive or @attend_to(entry, own_pid) {
      continue
    }

    if tree.snapshot.parent_of(at) is some(parent) { held.add(parent) }
  }
}

// Sends whichever signal is due. Returns true if the process has now been signaled, or has gone.
fn Walk.attend_to(edit self, entry: Entry, own_pid: Int) -> Bool {
  if is_protected(entry.id.pid, own_pid) {
    @obstacles[entry.id] = :protected
    return false
  }

  record = @signaled.get(entry.id) else return @ask(entry)
  if not record.is_forced and Clock.monotonic() - record.asked_at >= @grace { @force(entry.id) }
  true
}

fn Walk.ask(edit self, entry: Entry) -> Bool {
  match ProcessControl.signal_exact(entry.id.pid, entry.id.start_time, :term) {
    // The clock is read after the signal, so that a delay can't shorten the grace period.
    :done => @signaled[entry.id] = Record { command: entry.command, asked_at: Clock.monotonic() }
    :failed(:missing) => {}
    :failed(reason) => {
      @obstacles[entry.id] = :refused(reason)
      return false
    }
  }

  true
}

fn Walk.force(edit self, id: Id) {
  edit record = @signaled.get(id) else panic("only a process that was asked is forced")
  match ProcessControl.signal_exact(id.pid, id.start_time, :kill) {
    :done => record.is_forced = true
    :failed(:missing) => {}
    :failed(reason) => @obstacles[id] = :refused(reason)
  }
}
