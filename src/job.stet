// The picked process and all that it started, followed from one snapshot to the next.
import ./snapshot { Entry, Group, Id, Snapshot }
import ./tree { Tree }

// After a longer gap between snapshots, as when the reaper is suspended, a process group's ID may
// have been reused and its new leader have gone, with nothing left to show for it.
const max_gap = 10s

pub type Job {
  pub readonly tree: Tree,
  seen_at: MonotonicTime,

  // Living processes that a member may have started, but so may another. They're never signaled.
  pub readonly strays: List<Entry> = [],
}
  // Nothing is left out of a session that a member leads.
  claim every leader in @tree.order {
    every at, entry in @tree.snapshot.entries {
      if leads(@tree.snapshot.entries[leader], entry) { @tree.order.has(at) }
    }
  }

// A session has its leader's process ID. The table isn't read in an instant, so that ID may have
// passed to a newer process.
spec fn leads(leader: Entry, entry: Entry) -> Bool {
  leader.id.pid == leader.group.session == entry.group.session
    and leader.id.start_time <= entry.id.start_time
}

pub fn Job.new(take snapshot: Frozen<Snapshot>, top: Id, now: MonotonicTime) -> Job {
  Job { tree: Tree.under(snapshot, Set.of([top])), seen_at: now }
}

// Moves on to a newer snapshot. Each member counts as a top, so it stays in the job whoever its
// parent is now.
pub fn Job.follow(edit self, take snapshot: Frozen<Snapshot>, now: MonotonicTime) {
  claim identical(@tree.snapshot, old snapshot)

  // No member is lost while it's in the table.
  claim every at, entry in @tree.snapshot.entries {
    if (old self).members().has(entry.id) { @tree.order.has(at) }
  }

  // What joins is a member's child, or else a new process in a group that only members were in.
  claim every at in @tree.order {
    (old self).members().has(@tree.snapshot.entries[at].id)
      or (@tree.snapshot.parent_of(at) is some(parent) and @tree.order.has(parent))
      or (old self).could_only_be_ours(@tree.snapshot.entries[at])
  }

  var tops = @members()
  if now - @seen_at <= max_gap { tops.extend(@unseen_orphans(snapshot)) }
  newer = Tree.under(snapshot, tops)
  self = Job { strays: @strays_beside(newer), tree: newer, seen_at: now }
}

// A process is a stray if it turned up in a member's group, with no parent there to account for it.
fn Job.strays_beside(self, newer: Tree) -> List<Entry> {
  groups = @groups()
  known = Set.of(@strays.map(entry => entry.id))
  inside = Set.of(newer.order)
  var strays = List<Entry>()
  for at, entry in newer.snapshot.entries {
    if not entry.is_alive or inside.has(at) { continue }
    has_turned_up = groups.has(entry.group)
      and not @tree.snapshot.has(entry.id)
      and newer.snapshot.with_pid(entry.parent)?.group != entry.group
    if has_turned_up or known.has(entry.id) { strays.push(entry) }
  }

  strays
}

spec fn Job.could_only_be_ours(self, entry: Entry) -> Bool {
  not @tree.snapshot.has(entry.id) and @had_to_itself(entry.group)
}

spec fn Job.had_to_itself(self, group: Group) -> Bool {
  (any at in @tree.order { @tree.snapshot.entries[at].group == group })
    and every entry in @tree.snapshot.entries {
      if entry.is_alive and entry.group == group { @members().has(entry.id) }
    }
}

// A member may fork and exit between two snapshots, so that its child is never seen under it. The
// child still has its process group, which identifies it if nobody else was in that group.
fn Job.unseen_orphans(self, newer: Snapshot) -> List<Id> {
  claim every id in result {
    any entry in newer.entries { entry.id == id and @could_only_be_ours(entry) }
  }

  own_groups = @own_groups()
  newer.entries
    .filter(entry => {
      own_groups.has(entry.group)
        and not @tree.snapshot.has(entry.id)
        and is_orphan(entry, newer)
        and not @has_new_leader(entry.group, newer)
    })
    .map(entry => entry.id)
}

// A parent in the same session may have put its own child in the group.
fn is_orphan(entry: Entry, snapshot: Snapshot) -> Bool {
  entry.parent == 1 or snapshot.with_pid(entry.parent)?.group.session != entry.group.session
}

// If so, it's another group, which has reused the ID.
fn Job.has_new_leader(self, group: Group, newer: Snapshot) -> Bool {
  newer.with_pid(group.id) is some(leader) and not @tree.snapshot.has(leader.id)
}

fn Job.own_groups(self) -> Set<Group> {
  claim every group in result { @had_to_itself(group) }

  members = @members()
  outsiders = @tree.snapshot.entries.filter(entry => entry.is_alive and not members.has(entry.id))
  @groups().difference(Set.of(outsiders.map(entry => entry.group)))
}

// Returns the process groups that the members are in.
fn Job.groups(self) -> Set<Group> {
  Set.of(@tree.order.map(at => @tree.snapshot.entries[at].group).filter(group => group.id != 0))
}

fn Job.members(self) -> Set<Id> {
  claim every id: Id {
    result.has(id) == any at in @tree.order { @tree.snapshot.entries[at].id == id }
  }

  Set.of(@tree.order.map(at => @tree.snapshot.entries[at].id))
}

pub fn Job.living_count(self) -> Size {
  @tree.order.count(at => @tree.snapshot.entries[at].is_alive)
}
