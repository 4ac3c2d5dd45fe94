// The picked process and all that it started, followed from one snapshot to the next.
//
// A member is a process of the job, and an outsider is any other living process. A stray is an
// outsider that a member may have started. A process joins by its parent, by its session
// (sessions.stet) or by its process group (groups.stet).
import ./groups { GroupHistory, has_outsider, is_led_group, may_last }
import ./origin { Origin, Parent, parent_in }
import ./sessions {
  ids_in_sessions, is_led_session, lasting_sessions, led_sessions, session_lasts, stems_from_member,
  whole_tree,
}
import ./snapshot { Entry, Group, Id, Scan, Snapshot }
import ./strays { carried_over, strays_beside }
import ./tree { Tree }

// After a longer gap between snapshots, as when the reaper is suspended, a group's or a session's
// ID may have been reused and its new leader have gone, with nothing left to show for it.
const max_gap = 10s

pub type Job {
  pub readonly origin: Origin,
  pub readonly parent: Parent,  // The picked process's, when that was last seen alive.
  pub readonly tree: Tree,
  seen_at: MonotonicTime,  // When the tree's scan started, so no row of it is older.
  sessions: Set<Int>,      // Those that a member leads, or led until it exited.
  groups: GroupHistory,
  pub readonly strays: List<Entry>,
}
  claim every at in @tree.order { not @strays.has(@tree.snapshot.entries[at]) }

  // Nothing is left out of a session that a member leads.
  claim every at in 0..@tree.snapshot.entries.size {
    if @tree.snapshot.leader_of(at) is some(leader) and @tree.order.has(leader) {
      @tree.order.has(at)
    }
  }

  // However a process was traced, it isn't older than the picked one.
  claim every at in @tree.order {
    @tree.snapshot.entries[at].id.start_time >= @origin.top.start_time
  }

  // A group that has an outsider is on record as shared.
  claim every at, entry in @tree.snapshot.entries {
    if entry.is_alive and not @tree.order.has(at) { @groups.shared.has(entry.group) }
  }

  // The job never holds a session that's empty, or whose ID a stranger has.
  claim every session in @sessions {
    any entry in @tree.snapshot.entries { entry.group.session == session }
  }

  claim every at, entry in @tree.snapshot.entries {
    if @sessions.has(entry.id.pid) { @tree.order.has(at) }
  }

pub fn Job.new(scan: Scan, top: Id) -> Job {
  claim identical(result.tree.snapshot, scan.snapshot) and result.seen_at == scan.started_at
  claim result.origin.top == top
  claim every entry in scan.snapshot.entries {
    if entry.id == top and entry.is_alive { result.parent.is_of(entry, scan.snapshot) }
  }

  claim every at, entry in result.tree.snapshot.entries {
    result.tree.order.has(at) == (entry.id == top or stems_from_member(result.tree, at))
  }

  claim every session: Int {
    result.sessions.has(session) == is_led_session(result.tree, session)
  }

  claim every group: Group {
    result.groups.led.has(group) == is_led_group(result.tree, group)
      and result.groups.shared.has(group) == has_outsider(result.tree, group)
  }

  origin = Origin { top, ancestors: scan.snapshot.ancestors_of(top) }
  tree = whole_tree(scan.snapshot, Set.of([top]))
  strays = strays_beside(tree, origin, carried: Set())
  parent = parent_in(scan.snapshot, top) else Parent.unseen(0)
  Job {
    origin,
    parent,
    sessions: led_sessions(tree),
    groups: GroupHistory.new(tree),
    tree,
    seen_at: scan.started_at,
    strays,
  }
}

// Moves on to a newer snapshot. Each member counts as a top, so it stays in the job whoever its
// parent is now.
pub fn Job.follow(edit self, scan: Scan) {
  spec earlier = old self
  spec is_soon = scan.ended_at - old @seen_at <= 10s
  claim identical(@tree.snapshot, scan.snapshot) and @seen_at == scan.started_at
  claim identical(@origin, old @origin)

  // The parent is the one in the latest snapshot that has the picked process alive.
  claim if scan.snapshot.living(@origin.top) is some(top) {
    @parent.is_of(top, scan.snapshot)
  } else {
    @parent == old @parent
  }

  // No member is lost while it's in the table.
  claim every at, entry in @tree.snapshot.entries {
    if earlier.tree.ids().has(entry.id) { @tree.order.has(at) }
  }

  // These are all the ways to be in the job, and each is enough.
  claim every at, entry in @tree.snapshot.entries {
    @tree.order.has(at)
      == (earlier.tree.ids().has(entry.id)
        or stems_from_member(@tree, at)
        or (earlier.keeps(entry.group.session, scan.snapshot, is_soon)
          and entry.id.start_time >= @origin.top.start_time)
        or (is_soon
          and earlier.groups.is_unseen_orphan(entry, earlier.origin, earlier.tree, scan.snapshot)))
  }

  claim every session: Int {
    @sessions.has(session)
      == (earlier.keeps(session, scan.snapshot, is_soon) or is_led_session(@tree, session))
  }

  // Who led a group, and who shared it, is remembered for as long as that group may last.
  claim every group: Group {
    @groups.led.has(group)
      == (is_led_group(@tree, group)
        or (earlier.groups.led.has(group) and may_last(group, earlier.tree, scan.snapshot)))
  }

  claim every group: Group {
    @groups.shared.has(group)
      == (has_outsider(@tree, group)
        or (earlier.groups.shared.has(group) and may_last(group, earlier.tree, scan.snapshot)))
  }

  // After a long gap any ID may be a stranger's, so nothing joins by an ID that's just remembered.
  claim if not is_soon {
    every at in @tree.order {
      stems_from_member(@tree, at) or any known in scan.snapshot.entries {
        earlier.tree.ids().has(known.id)
          and known.group.session == scan.snapshot.entries[at].group.session
      }
    }
  }

  // A stray is named for as long as it lives, unless it turns out to be a member.
  claim every at, entry in @tree.snapshot.entries {
    if entry.is_alive and any stray in old @strays { stray.id == entry.id } {
      @strays.has(entry) or @tree.order.has(at)
    }
  }

  snapshot = scan.snapshot
  is_recent = scan.ended_at - @seen_at <= max_gap
  lasting = lasting_sessions(@sessions, @tree, snapshot, is_recent)
  newer = whole_tree(snapshot, @tops_in(snapshot, lasting, is_recent))
  sessions = lasting.union(led_sessions(newer))
  groups = @groups.followed(@tree, newer)
  strays = strays_beside(newer, @origin, carried_over(@strays, @tree, snapshot))
  parent = parent_in(snapshot, @origin.top) else @parent
  self = Job {
    origin: @origin,
    parent,
    tree: newer,
    seen_at: scan.started_at,
    sessions,
    groups,
    strays,
  }
}

// Returns the processes that belong to the job whoever their parents are.
fn Job.tops_in(self, newer: Snapshot, sessions: Set<Int>, is_recent: Bool) -> Set<Id> {
  claim result.has_all(@tree.ids())
  claim every id in result { id.start_time >= @origin.top.start_time }
  claim every entry in newer.entries {
    result.has(entry.id)
      == (@tree.ids().has(entry.id)
        or (sessions.has(entry.group.session) and entry.id.start_time >= @origin.top.start_time)
        or (is_recent and @groups.is_unseen_orphan(entry, @origin, @tree, newer)))
  }

  var tops = @tree.ids()
  tops.extend(ids_in_sessions(sessions, newer, @origin))
  if is_recent { tops.extend(@groups.unseen_orphans(@origin, @tree, newer)) }
  tops
}

// Whether a session that was the job's still is, whether or not its leader is there.
spec fn Job.keeps(self, session: Int, newer: Snapshot, is_soon: Bool) -> Bool {
  @sessions.has(session) and session_lasts(session, @tree, newer, is_soon)
}

pub fn Job.living_count(self) -> Size {
  @tree.order.count(at => @tree.snapshot.entries[at].is_alive)
}

pub fn Job.living_ids(self) -> List<Id> { @tree.ids_where(entry => entry.is_alive) }
