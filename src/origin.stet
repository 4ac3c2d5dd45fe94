// Where a job comes from: the picked process, and what's above it.
import ./snapshot { Entry, Id, Snapshot }

// The picked process, and what was above it then. Nothing that's older or was above it can be the
// job's, and the table no longer shows either once that process has gone.
pub data Origin { top: Id, ancestors: Set<Id> }

// Even a process that's new to the table may be too old, if /proc was hiding it.
pub fn Origin.could_have_started(self, entry: Entry) -> Bool {
  entry.id.start_time >= @top.start_time
}

// A parent that the table didn't list is known only by its process ID, which is 0 if there's none.
pub type Parent = seen(Entry) | unseen(Int)

pub spec fn Parent.is_of(self, child: Entry, snapshot: Snapshot) -> Bool {
  match self {
    :seen(parent) => snapshot.entries.has(parent) and parent.is_parent_of(child)
    :unseen(pid) => pid == child.parent
      and every entry in snapshot.entries { not entry.is_parent_of(child) }
  }
}

// Returns none unless the snapshot has `child` alive.
pub fn parent_in(snapshot: Snapshot, child: Id) -> Parent? {
  claim if snapshot.living(child) is some(entry) {
    result is some(parent) and parent.is_of(entry, snapshot)
  } else {
    result is none
  }

  entry = try snapshot.living(child)
  if snapshot.with_pid(entry.parent) is some(parent) and parent.is_parent_of(entry) {
    Parent.seen(parent)
  } else {
    Parent.unseen(entry.parent)
  }
}
