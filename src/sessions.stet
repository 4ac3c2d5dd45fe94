// Traces a job's helpers by their sessions. The only way into a session is to be forked there, so
// its leader started all that's in it.
import ./ancestry { has_older_top, stays_under }
import ./origin { Origin }
import ./snapshot { Id, Snapshot, is_reused }
import ./tree { Tree, is_member, is_under }

// Returns the tree under `tops`, with all that's in a session that one of its processes leads. Any
// of those may have a descendant that leads another.
pub fn whole_tree(snapshot: Frozen<Snapshot>, tops: Set<Id>) -> Tree {
  claim identical(result.snapshot, snapshot)
  claim every at, entry in result.snapshot.entries {
    result.order.has(at) == (tops.has(entry.id) or stems_from_member(result, at))
  }

  claim every at in result.order {
    any top in tops { top.start_time <= result.snapshot.entries[at].id.start_time }
  }

  var found = copy tops
  loop {
    invariant found.has_all(tops)
    invariant every id in found {
      any top in tops { top.start_time <= id.start_time }
    }

    invariant every at, entry in snapshot.entries {
      if found.has(entry.id) and not tops.has(entry.id) {
        snapshot.leader_of(at) is some(leader)
          and leader != at
          and is_under(snapshot, leader, found)
      }
    }

    tree = Tree.under(snapshot, found)
    prove every at in tree.order {
      any id in found { id.start_time <= snapshot.entries[at].id.start_time }
    } by {
      has_older_top(snapshot, at, found)
    }

    helpers = left_behind(tree)
    if helpers.is_empty() { return tree }
    spec earlier = found
    found.extend(helpers)
    prove every at in 0..snapshot.entries.size {
      if is_under(snapshot, at, earlier) { is_under(snapshot, at, found) }
    } by {
      stays_under(snapshot, at, earlier, found)
    }
  }
}

// Returns the processes that the tree lacks, though it has the leader of their session.
fn left_behind(tree: Tree) -> List<Id> {
  claim every id in result { tree.snapshot.has(id) }
  claim every at, entry in tree.snapshot.entries {
    result.has(entry.id) == is_left_behind(tree, at)
  }

  inside = Set.of(tree.order)
  var helpers = List<Id>()
  for at, entry in tree.snapshot.entries {
    invariant every other, each in tree.snapshot.entries {
      helpers.has(each.id) == (other < at and is_left_behind(tree, other))
    }

    if not inside.has(at) and tree.snapshot.leader_of(at) is some(leader) and inside.has(leader) {
      helpers.push(entry.id)
    }
  }

  helpers
}

pub fn led_sessions(tree: Tree) -> Set<Int> {
  claim every session: Int { result.has(session) == is_led_session(tree, session) }

  leaders = tree.order.filter(at => tree.snapshot.leader_of(at) == at)
  Set.of(leaders.map(at => tree.snapshot.entries[at].group.session))
}

// Returns those of the job's `sessions` that are still its own. A session outlives its leader, but
// once it's empty, its ID can be reused. A member that's still in it shows that it wasn't during
// the gap, but it may have been later in the scan.
pub fn lasting_sessions(
  sessions: Set<Int>,
  earlier: Tree,
  newer: Snapshot,
  is_recent: Bool,
) -> Set<Int> {
  claim every session: Int {
    result.has(session)
      == (sessions.has(session) and session_lasts(session, earlier, newer, is_recent))
  }

  members = earlier.ids()
  witnesses = newer.entries.filter(entry => {
    sessions.has(entry.group.session)
      and (is_recent or members.has(entry.id))
      and not newer.has_new_leader(entry.group.session, earlier.snapshot)
  })

  Set.of(witnesses.map(entry => entry.group.session))
}

// Leaves out those that are too old to be the job's.
pub fn ids_in_sessions(sessions: Set<Int>, snapshot: Snapshot, origin: Origin) -> List<Id> {
  claim every id in result { id.start_time >= origin.top.start_time }
  claim every entry in snapshot.entries {
    result.has(entry.id) == (sessions.has(entry.group.session) and origin.could_have_started(entry))
  }

  snapshot.entries
    .filter(entry => sessions.has(entry.group.session) and origin.could_have_started(entry))
    .map(entry => entry.id)
}

// Whether the process at `at` has its parent in the tree, or another process there leads its
// session.
pub spec fn stems_from_member(tree: Tree, at: Size) -> Bool {
  (tree.snapshot.parent_of(at) is some(parent) and tree.order.has(parent))
    or (tree.snapshot.leader_of(at) is some(leader) and leader != at and tree.order.has(leader))
}

pub spec fn is_led_session(tree: Tree, session: Int) -> Bool {
  any at in tree.order {
    tree.snapshot.entries[at].id.pid == session == tree.snapshot.entries[at].group.session
  }
}

pub spec fn session_lasts(session: Int, earlier: Tree, newer: Snapshot, is_soon: Bool) -> Bool {
  not is_reused(session, earlier.snapshot, newer) and any entry in newer.entries {
    entry.group.session == session and (is_soon or is_member(entry.id, earlier))
  }
}

spec fn is_left_behind(tree: Tree, at: Size) -> Bool {
  not tree.order.has(at) and tree.snapshot.leader_of(at) is some(leader) and tree.order.has(leader)
}
