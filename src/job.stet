// The picked process and all that it started, followed from one snapshot to the next.
import ./origin { Origin, Parent, parent_in }
import ./sessions {
  ids_in_sessions, is_led_session, lasting_sessions, led_sessions, session_lasts, stems_from_member,
  whole_tree,
}
import ./snapshot { Entry, Group, Id, Scan, Snapshot, is_reused }
import ./tree { Tree }

// After a longer gap between snapshots, as when the reaper is suspended, a group's or a session's
// ID may have been reused and its new leader have gone, with nothing left to show for it.
const max_gap = 10s

pub type Job {
  pub readonly origin: Origin,
  pub readonly parent: Parent,  // The picked process's, when that was last seen alive.
  pub readonly tree: Tree,
  seen_at: MonotonicTime,     // When the tree's scan started, so no row of it is older.
  sessions: Set<Int>,         // Those that a member leads, or led until it exited.
  led_groups: Set<Group>,     // The same, of process groups.
  shared_groups: Set<Group>,  // Those where a scan since the pick has shown a living outsider.

  // Living processes that a member may have started, but so may another. They're never signaled.
  pub readonly strays: List<Entry>,
}
  claim every at in @tree.order { not @strays.has(@tree.snapshot.entries[at]) }

  // Nothing is left out of a session that a member leads.
  claim every at in 0..@tree.snapshot.entries.size {
    if @tree.snapshot.leader_of(at) is some(leader) and @tree.order.has(leader) {
      @tree.order.has(at)
    }
  }

  // However a process was traced, it isn't older than the picked one.
  claim every at in @tree.order {
    @tree.snapshot.entries[at].id.start_time >= @origin.top.start_time
  }

  // A group that has an outsider is on record as shared.
  claim every at, entry in @tree.snapshot.entries {
    if entry.is_alive and not @tree.order.has(at) { @shared_groups.has(entry.group) }
  }

  // The job never holds a session that's empty, or whose ID a stranger has.
  claim every session in @sessions {
    any entry in @tree.snapshot.entries { entry.group.session == session }
  }

  claim every at, entry in @tree.snapshot.entries {
    if @sessions.has(entry.id.pid) { @tree.order.has(at) }
  }

pub fn Job.new(scan: Scan, top: Id) -> Job {
  claim identical(result.tree.snapshot, scan.snapshot) and result.seen_at == scan.started_at
  claim result.origin.top == top
  claim every entry in scan.snapshot.entries {
    if entry.id == top and entry.is_alive { result.parent.is_of(entry, scan.snapshot) }
  }

  claim every at, entry in result.tree.snapshot.entries {
    result.tree.order.has(at) == (entry.id == top or stems_from_member(result.tree, at))
  }

  claim every session: Int {
    result.sessions.has(session) == is_led_session(result.tree, session)
  }

  claim every group: Group {
    result.led_groups.has(group) == is_led_group(result.tree, group)
      and result.shared_groups.has(group) == has_outsider(result.tree, group)
  }

  origin = Origin { top, ancestors: scan.snapshot.ancestors_of(top) }
  tree = whole_tree(scan.snapshot, Set.of([top]))
  strays = strays_beside(tree, origin, suspects: Set())
  parent = parent_in(scan.snapshot, top) else Parent.unseen(0)
  Job {
    origin,
    parent,
    sessions: led_sessions(tree),
    led_groups: groups_led_from(tree),
    shared_groups: groups_beside(tree),
    tree,
    seen_at: scan.started_at,
    strays,
  }
}

// Moves on to a newer snapshot. Each member counts as a top, so it stays in the job whoever its
// parent is now.
pub fn Job.follow(edit self, scan: Scan) {
  spec earlier = old self
  spec is_soon = scan.ended_at - old @seen_at <= 10s
  claim identical(@tree.snapshot, scan.snapshot) and @seen_at == scan.started_at
  claim identical(@origin, old @origin)

  // The parent is the one in the latest snapshot that has the picked process alive.
  claim if scan.snapshot.living(@origin.top) is some(top) {
    @parent.is_of(top, scan.snapshot)
  } else {
    @parent == old @parent
  }

  // No member is lost while it's in the table.
  claim every at, entry in @tree.snapshot.entries {
    if earlier.members().has(entry.id) { @tree.order.has(at) }
  }

  // These are all the ways to be in the job, and each is enough.
  claim every at, entry in @tree.snapshot.entries {
    @tree.order.has(at)
      == (earlier.members().has(entry.id)
        or stems_from_member(@tree, at)
        or (earlier.keeps(entry.group.session, scan.snapshot, is_soon)
          and entry.id.start_time >= @origin.top.start_time)
        or (is_soon and earlier.is_unseen_orphan(entry, scan.snapshot)))
  }

  claim every session: Int {
    @sessions.has(session)
      == (earlier.keeps(session, scan.snapshot, is_soon) or is_led_session(@tree, session))
  }

  // Who led a group, and who shared it, is remembered for as long as that group may last.
  claim every group: Group {
    @led_groups.has(group)
      == (is_led_group(@tree, group)
        or (earlier.led_groups.has(group) and earlier.may_last(group, scan.snapshot)))
  }

  claim every group: Group {
    @shared_groups.has(group)
      == (has_outsider(@tree, group)
        or (earlier.shared_groups.has(group) and earlier.may_last(group, scan.snapshot)))
  }

  // After a long gap any ID may be a stranger's, so nothing joins by an ID that's just remembered.
  claim if not is_soon {
    every at in @tree.order {
      stems_from_member(@tree, at) or any known in scan.snapshot.entries {
        earlier.members().has(known.id)
          and known.group.session == scan.snapshot.entries[at].group.session
      }
    }
  }

  // A stray is named for as long as it lives, unless it turns out to be a member.
  claim every at, entry in @tree.snapshot.entries {
    if entry.is_alive and any stray in old @strays { stray.id == entry.id } {
      @strays.has(entry) or @tree.order.has(at)
    }
  }

  snapshot = scan.snapshot
  is_recent = scan.ended_at - @seen_at <= max_gap
  lasting = lasting_sessions(@sessions, @tree, snapshot, is_recent)
  newer = whole_tree(snapshot, @tops_in(snapshot, lasting, is_recent))
  sessions = lasting.union(led_sessions(newer))
  led_groups = @lasting_groups(@led_groups, snapshot).union(groups_led_from(newer))
  shared_groups = @lasting_groups(@shared_groups, snapshot).union(groups_beside(newer))
  strays = strays_beside(newer, @origin, @suspects_in(snapshot))
  parent = parent_in(snapshot, @origin.top) else @parent
  self = Job {
    origin: @origin,
    parent,
    tree: newer,
    seen_at: scan.started_at,
    sessions,
    led_groups,
    shared_groups,
    strays,
  }
}

// Returns the processes that belong to the job whoever their parents are.
fn Job.tops_in(self, newer: Snapshot, sessions: Set<Int>, is_recent: Bool) -> Set<Id> {
  claim result.has_all(@members())
  claim every id in result { id.start_time >= @origin.top.start_time }
  claim every entry in newer.entries {
    result.has(entry.id)
      == (@members().has(entry.id)
        or (sessions.has(entry.group.session) and entry.id.start_time >= @origin.top.start_time)
        or (is_recent and @is_unseen_orphan(entry, newer)))
  }

  var tops = @members()
  tops.extend(ids_in_sessions(sessions, newer, @origin))
  if is_recent { tops.extend(@unseen_orphans(newer)) }
  tops
}

// Returns the living processes outside the tree that are among `suspects`, or are orphans in a
// member's group that the job could have started.
fn strays_beside(tree: Tree, origin: Origin, suspects: Set<Id>) -> List<Entry> {
  claim every at in tree.order { not result.has(tree.snapshot.entries[at]) }
  claim every at, entry in tree.snapshot.entries {
    if entry.is_alive and suspects.has(entry.id) { result.has(entry) or tree.order.has(at) }
  }

  groups = groups_of(tree)
  inside = Set.of(tree.order)
  var strays = List<Entry>()
  for at, entry in tree.snapshot.entries {
    if not entry.is_alive or inside.has(at) { continue }
    may_be_ours = groups.has(entry.group)
      and origin.could_have_started(entry)
      and not origin.ancestors.has(entry.id)
      and tree.snapshot.is_orphan(entry)
    if may_be_ours or suspects.has(entry.id) { strays.push(entry) }
  }

  strays
}

// Returns the strays so far, and each process that has turned up in a member's group with no parent
// there to account for it. That member may since have gone.
fn Job.suspects_in(self, newer: Snapshot) -> Set<Id> {
  claim every stray in @strays { result.has(stray.id) }

  groups = groups_of(@tree)
  turned_up = newer.entries.filter(entry => {
    groups.has(entry.group)
      and not @tree.snapshot.has(entry.id)
      and (entry.parent == 1 or newer.with_pid(entry.parent)?.group != entry.group)
  })

  Set.of(@strays.map(entry => entry.id) + turned_up.map(entry => entry.id))
}

// Whether a session that was the job's still is, whether or not its leader is there.
spec fn Job.keeps(self, session: Int, newer: Snapshot, is_soon: Bool) -> Bool {
  @sessions.has(session) and session_lasts(session, @tree, newer, is_soon)
}

// Whether the process is a new orphan, in a group that the job vouches for.
spec fn Job.is_unseen_orphan(self, entry: Entry, newer: Snapshot) -> Bool {
  not @tree.snapshot.has(entry.id)
    and entry.id.start_time >= @origin.top.start_time
    and @vouches_for(entry.group, newer)
    and not is_reused(entry.group.id, @tree.snapshot, newer)
    and (entry.parent == 1 or every parent in newer.entries {
      parent.id.pid != entry.parent or parent.group.session != entry.group.session
    })
}

// Whether a new orphan in the group is taken for the job's. A scan can miss an outsider, so it
// isn't enough that the last one showed none.
spec fn Job.vouches_for(self, group: Group, newer: Snapshot) -> Bool {
  is_group_of(@tree, group)
    and (@led_groups.has(group) or @has_exit_in(group, newer))
    and not @shared_groups.has(group)
    and every entry in newer.entries {
      entry.group != group or not @is_intruder(entry, newer, @members())
    }
}

spec fn Job.has_exit_in(self, group: Group, newer: Snapshot) -> Bool {
  any at in @tree.order {
    member = @tree.snapshot.entries[at]
    member.group == group
      and member.is_alive
      and every entry in newer.entries { entry.id != member.id or not entry.is_alive }
  }
}

spec fn is_group_of(tree: Tree, group: Group) -> Bool {
  group.id != 0 and any at in tree.order { tree.snapshot.entries[at].group == group }
}

spec fn is_led_group(tree: Tree, group: Group) -> Bool {
  is_group_of(tree, group) and any at in tree.order { tree.snapshot.entries[at].id.pid == group.id }
}

spec fn has_outsider(tree: Tree, group: Group) -> Bool {
  any at, entry in tree.snapshot.entries {
    entry.is_alive and entry.group == group and not tree.order.has(at)
  }
}

// A member may fork and exit between two snapshots, so that its child is never seen under it. The
// child still has its process group, which may identify it.
fn Job.unseen_orphans(self, newer: Snapshot) -> List<Id> {
  claim every entry in newer.entries { result.has(entry.id) == @is_unseen_orphan(entry, newer) }

  groups = @vouched_groups(newer)
  newer.entries
    .filter(entry => {
      groups.has(entry.group)
        and not @tree.snapshot.has(entry.id)
        and @origin.could_have_started(entry)
        and newer.is_orphan(entry)
        and not newer.has_new_leader(entry.group.id, @tree.snapshot)
    })
    .map(entry => entry.id)
}

fn Job.vouched_groups(self, newer: Snapshot) -> Set<Group> {
  claim every group: Group { result.has(group) == @vouches_for(group, newer) }

  members = @members()
  own = groups_of(@tree).difference(@shared_groups)
  intruders =
    newer.entries.filter(entry => own.has(entry.group) and @is_intruder(entry, newer, members))
  own.intersection(@led_groups.union(@groups_with_exit(newer)))
    .difference(Set.of(intruders.map(entry => entry.group)))
}

fn Job.groups_with_exit(self, newer: Snapshot) -> Set<Group> {
  claim every group: Group { result.has(group) == @has_exit_in(group, newer) }

  exited = @tree.order.filter(at => {
    member = @tree.snapshot.entries[at]
    member.is_alive and newer.living(member.id) is none
  })

  Set.of(exited.map(at => @tree.snapshot.entries[at].group))
}

// Whether a living process is an outsider, even if the new orphans in its group are the job's.
fn Job.is_intruder(self, entry: Entry, newer: Snapshot, members: Set<Id>) -> Bool {
  if not entry.is_alive or members.has(entry.id) { return false }
  if @tree.snapshot.has(entry.id) or not @origin.could_have_started(entry) { return true }
  not newer.is_orphan(entry)
    and newer.with_pid(entry.parent) is some(parent)
    and parent.group != entry.group
    and not members.has(parent.id)
}

fn groups_led_from(tree: Tree) -> Set<Group> {
  claim every group: Group { result.has(group) == is_led_group(tree, group) }

  pids = Set.of(tree.ids().map(id => Int(id.pid)))
  groups_of(tree).filter(group => pids.has(group.id))
}

fn groups_beside(tree: Tree) -> Set<Group> {
  claim every group: Group { result.has(group) == has_outsider(tree, group) }

  inside = Set.of(tree.order)
  var groups = Set<Group>()
  for at, entry in tree.snapshot.entries {
    if entry.is_alive and not inside.has(at) { groups.add(entry.group) }
  }

  groups
}

// A group that seems empty may not be, since a scan can miss a process. So it's remembered until
// its whole session has gone, or its ID is reused.
fn Job.lasting_groups(self, groups: Set<Group>, newer: Snapshot) -> Set<Group> {
  claim every group: Group {
    result.has(group) == (groups.has(group) and @may_last(group, newer))
  }

  sessions = Set.of(newer.entries.map(entry => entry.group.session))
  groups.filter(
    group => sessions.has(group.session) and not newer.has_new_leader(group.id, @tree.snapshot)
  )
}

spec fn Job.may_last(self, group: Group, newer: Snapshot) -> Bool {
  not is_reused(group.id, @tree.snapshot, newer)
    and any entry in newer.entries { entry.group.session == group.session }
}

// Returns the process groups that the members are in.
fn groups_of(tree: Tree) -> Set<Group> {
  claim every group: Group { result.has(group) == is_group_of(tree, group) }

  Set.of(tree.order.map(at => tree.snapshot.entries[at].group).filter(group => group.id != 0))
}

fn Job.members(self) -> Set<Id> {
  claim every id: Id {
    result.has(id) == any at in @tree.order { @tree.snapshot.entries[at].id == id }
  }

  Set.of(@tree.ids())
}

pub fn Job.living_count(self) -> Size {
  @tree.order.count(at => @tree.snapshot.entries[at].is_alive)
}

pub fn Job.living_ids(self) -> List<Id> { @tree.ids_where(entry => entry.is_alive) }
