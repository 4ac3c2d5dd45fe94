// Traces a job's helpers by their process groups. A member may fork and exit between two snapshots,
// so that its child is never seen under it. The child still has its group, which may identify it.
//
// `earlier` is the job's tree in the snapshot before `newer`.
import ./origin { Origin }
import ./snapshot { Entry, Group, Id, Snapshot, is_reused }
import ./tree { Tree, is_member }

// What the scans since the pick have shown of each group.
pub type GroupHistory {
  pub readonly led: Set<Group>,     // Those that a member leads, or led until it exited.
  pub readonly shared: Set<Group>,  // Those that have had an outsider.
}

pub fn GroupHistory.new(tree: Tree) -> GroupHistory {
  GroupHistory { led: led_groups(tree), shared: shared_groups(tree) }
}

// Returns the history as it is once the job has moved on to `tree`.
pub fn GroupHistory.followed(self, earlier: Tree, tree: Tree) -> GroupHistory {
  GroupHistory {
    led: lasting_groups(@led, earlier, tree.snapshot).union(led_groups(tree)),
    shared: lasting_groups(@shared, earlier, tree.snapshot).union(shared_groups(tree)),
  }
}

// Returns the new orphans that are taken for the job's because of their group.
pub fn GroupHistory.unseen_orphans(
  self,
  origin: Origin,
  earlier: Tree,
  newer: Snapshot,
) -> List<Id> {
  claim every entry in newer.entries {
    result.has(entry.id) == @is_unseen_orphan(entry, origin, earlier, newer)
  }

  groups = @vouched_groups(origin, earlier, newer)
  newer.entries
    .filter(entry => {
      groups.has(entry.group)
        and not earlier.snapshot.has(entry.id)
        and origin.could_have_started(entry)
        and newer.is_orphan(entry)
        and not newer.has_new_leader(entry.group.id, earlier.snapshot)
    })
    .map(entry => entry.id)
}

fn GroupHistory.vouched_groups(self, origin: Origin, earlier: Tree, newer: Snapshot) -> Set<Group> {
  claim every group: Group {
    result.has(group) == @vouches_for(group, origin, earlier, newer)
  }

  members = earlier.ids()
  own = groups_of(earlier).difference(@shared)
  outsiders = newer.entries.filter(entry => {
    own.has(entry.group) and is_surely_outsider(entry, origin, members, earlier, newer)
  })

  own.intersection(@led.union(groups_with_exit(earlier, newer)))
    .difference(Set.of(outsiders.map(entry => entry.group)))
}

// Whether the process is an outsider, even if the new orphans in its group are the job's.
fn is_surely_outsider(
  entry: Entry,
  origin: Origin,
  members: Set<Id>,
  earlier: Tree,
  newer: Snapshot,
) -> Bool {
  if not entry.is_alive or members.has(entry.id) { return false }
  if earlier.snapshot.has(entry.id) or not origin.could_have_started(entry) { return true }
  not newer.is_orphan(entry)
    and newer.with_pid(entry.parent) is some(parent)
    and parent.group != entry.group
    and not members.has(parent.id)
}

fn groups_with_exit(earlier: Tree, newer: Snapshot) -> Set<Group> {
  claim every group: Group { result.has(group) == has_exit_in(group, earlier, newer) }

  exited = earlier.order.filter(at => {
    member = earlier.snapshot.entries[at]
    member.is_alive and newer.living(member.id) is none
  })

  Set.of(exited.map(at => earlier.snapshot.entries[at].group))
}

// A group that seems empty may not be, since a scan can miss a process. So it's remembered until
// its whole session has gone, or its ID is reused.
fn lasting_groups(groups: Set<Group>, earlier: Tree, newer: Snapshot) -> Set<Group> {
  claim every group: Group {
    result.has(group) == (groups.has(group) and may_last(group, earlier, newer))
  }

  sessions = Set.of(newer.entries.map(entry => entry.group.session))
  groups.filter(group => {
    sessions.has(group.session) and not newer.has_new_leader(group.id, earlier.snapshot)
  })
}

// Returns the process groups that the members are in.
pub fn groups_of(tree: Tree) -> Set<Group> {
  claim every group: Group { result.has(group) == is_group_of(tree, group) }

  Set.of(tree.order.map(at => tree.snapshot.entries[at].group).filter(group => group.id != 0))
}

fn led_groups(tree: Tree) -> Set<Group> {
  claim every group: Group { result.has(group) == is_led_group(tree, group) }

  members = tree.ids()
  groups_of(tree).filter(group => {
    tree.snapshot.with_pid(group.id) is some(leader) and members.has(leader.id)
  })
}

fn shared_groups(tree: Tree) -> Set<Group> {
  claim every group: Group { result.has(group) == has_outsider(tree, group) }

  inside = Set.of(tree.order)
  var groups = Set<Group>()
  for at, entry in tree.snapshot.entries {
    if entry.is_alive and not inside.has(at) { groups.add(entry.group) }
  }

  groups
}

// Whether the process is a new orphan, in a group that the job vouches for.
pub spec fn GroupHistory.is_unseen_orphan(
  self,
  entry: Entry,
  origin: Origin,
  earlier: Tree,
  newer: Snapshot,
) -> Bool {
  not earlier.snapshot.has(entry.id)
    and entry.id.start_time >= origin.top.start_time
    and @vouches_for(entry.group, origin, earlier, newer)
    and not is_reused(entry.group.id, earlier.snapshot, newer)
    and (entry.parent == 1 or every parent in newer.entries {
      parent.id.pid != entry.parent or parent.group.session != entry.group.session
    })
}

// Whether a new orphan in the group is taken for the job's. A scan can miss an outsider, so it
// isn't enough that the last one showed none.
spec fn GroupHistory.vouches_for(
  self,
  group: Group,
  origin: Origin,
  earlier: Tree,
  newer: Snapshot,
) -> Bool {
  is_group_of(earlier, group)
    and (@led.has(group) or has_exit_in(group, earlier, newer))
    and not @shared.has(group)
    and every entry in newer.entries {
      entry.group != group or not is_surely_outsider(entry, origin, earlier.ids(), earlier, newer)
    }
}

spec fn has_exit_in(group: Group, earlier: Tree, newer: Snapshot) -> Bool {
  any at in earlier.order {
    member = earlier.snapshot.entries[at]
    member.group == group
      and member.is_alive
      and every entry in newer.entries { entry.id != member.id or not entry.is_alive }
  }
}

pub spec fn may_last(group: Group, earlier: Tree, newer: Snapshot) -> Bool {
  not is_reused(group.id, earlier.snapshot, newer)
    and any entry in newer.entries { entry.group.session == group.session }
}

spec fn is_group_of(tree: Tree, group: Group) -> Bool {
  group.id != 0 and any at in tree.order { tree.snapshot.entries[at].group == group }
}

pub spec fn is_led_group(tree: Tree, group: Group) -> Bool {
  is_group_of(tree, group) and any at in tree.order { tree.snapshot.entries[at].id.pid == group.id }
}

pub spec fn has_outsider(tree: Tree, group: Group) -> Bool {
  any at, entry in tree.snapshot.entries {
    entry.is_alive and entry.group == group and not tree.order.has(at)
  }
}
