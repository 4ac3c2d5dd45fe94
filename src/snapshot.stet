// The process table at one moment, arranged so that parents come before their children.

pub type Pid = Int where it > 0

// Names one process for good, since a process ID can be reused but its start time then differs.
pub data Id { pid: Pid, start_time: Int }

pub spec fn is_named(id: Id, pid: Int, start_time: Int) -> Bool {
  id.pid == pid and id.start_time == start_time
}

// A process group. An ID of 0 stands for one that's outside our PID namespace.
pub data Group { id: Int, session: Int }

// Whether a living process can go on running its own code.
pub type Activity =
  | active     // It's running, or in a sleep that a signal would end.
  | suspended  // It waits for SIGCONT.
  | stuck      // It may not show as suspended after SIGSTOP, as in a debugger or a wait for a disk.

// One row of the process table.
pub data Entry {
  id: Id,
  parent: Int,  // The parent's process ID, or 0 if there's none.
  group: Group,
  command: Text,
  is_alive: Bool = true,  // False for a zombie.
  activity: Activity = :active,
  foreground: Int? = none,       // The ID of the group that has its terminal, if it has one.
  handles_ctrl_z: Bool = false,  // It catches or blocks SIGTSTP, as su and sudo do.
  handles_term: Bool = false,    // It catches, blocks or ignores SIGTERM, so it may run on.
}

// The table isn't read in an instant, so a parent's ID may have passed to a newer process.
pub fn Entry.is_parent_of(self, child: Entry) -> Bool {
  @id.pid == child.parent and @id.start_time <= child.id.start_time
}

// No real table has these, but one that changed as it was read could seem to.
pub table Inconsistency | message: Str {
  repeated_pid          | "a process ID is listed twice"
  cycle                 | "a process is listed as its own ancestor"
}

// A process's position is its index in `entries`. They're in depth-first order.
pub type Snapshot { pub readonly entries: List<Entry> = [], positions: Map<Int, Size> = Map() }
  claim every at, entry in @entries { @positions.get(entry.id.pid) == at }
  claim every pid, at in @positions { at < @entries.size and @entries[at].id.pid == pid }

  // Every parent comes before its children.
  claim every above in 0..@entries.size {
    every below in 0..@entries.size {
      if @entries[above].is_parent_of(@entries[below]) { above < below }
    }
  }

// A snapshot, and when it was taken. That can be slow, since reading a stuck process may hang.
pub data Scan { snapshot: Frozen<Snapshot>, started_at: MonotonicTime, ended_at: MonotonicTime }

// Arranges the rows of a table. Siblings keep their order.
pub fn Snapshot.of(rows: [Entry]) -> Snapshot {
  claim if succeeds {
    every row in rows { result.entries.has(row) }
  }

  claim if succeeds {
    every entry in result.entries { rows.has(entry) }
  }

  links = Links.of(rows)
  var entries = List<Entry>(), positions = Map<Int, Size>(), pending = copy links.roots
  while pending.pop() is some(next) {
    invariant every entry in entries { rows.has(entry) }
    invariant every at, entry in entries { positions.get(entry.id.pid) == at }
    invariant every pid, at in positions { at < entries.size and entries[at].id.pid == pid }
    invariant every at, entry in entries { follows_parent(entry, at, rows, positions) }
    invariant is_distinct(pending)
    invariant every at in pending {
      at < rows.size
        and not positions.has(rows[at].id.pid)
        and follows_parent(rows[at], entries.size, rows, positions)
    }

    positions[rows[next].id.pid] = entries.size
    entries.push(rows[next])
    pending.extend(links.children[next])
  }

  if not rows.all(row => positions.has(row.id.pid)) { fail Inconsistency.cycle }
  Snapshot { entries, positions }
}

// Whether any parent of `entry` has been given a position before `at`.
spec fn follows_parent(entry: Entry, at: Int, rows: [Entry], positions: Map<Int, Size>) -> Bool {
  every row in rows {
    if row.is_parent_of(entry) { positions.get(row.id.pid) is some(above) and above < at }
  }
}

spec fn is_distinct(indexes: [Size]) -> Bool {
  every i in 0..indexes.size {
    every j in 0..i { indexes[i] != indexes[j] }
  }
}

// The indexes of the rows that have no parent, and of each row's children. Each list is backward,
// ready to go on a stack.
type Links { roots: List<Size>, children: List<List<Size>> }

fn Links.of(rows: [Entry]) -> Links {
  claim if succeeds { has_distinct_pids(rows) and result.describes(rows, 0) }

  row_of = index_by_pid(rows)
  var links = Links { roots: [], children: List.filled(rows.size, List<Size>()) }
  for at, row in reverse rows {
    invariant links.describes(rows, at)

    if row_of.get(row.parent) is some(parent) and rows[parent].is_parent_of(row) {
      links.children[parent].push(at)
    } else {
      links.roots.push(at)
    }
  }

  links
}

// Whether the links are all true, and are all for rows from `first` on.
spec fn Links.describes(self, rows: [Entry], first: Int) -> Bool {
  @children.size == rows.size
    and is_distinct(@roots)
    and every root in @roots {
      first <= root < rows.size and every row in rows { not row.is_parent_of(rows[root]) }
    }
    and every parent, children in @children {
      is_distinct(children) and every child in children {
        first <= child < rows.size and rows[parent].is_parent_of(rows[child])
      }
    }
}

spec fn has_distinct_pids(rows: [Entry]) -> Bool {
  every i in 0..rows.size {
    every j in 0..i { rows[i].id.pid != rows[j].id.pid }
  }
}

fn index_by_pid(rows: [Entry]) -> Map<Int, Size> {
  claim if succeeds {
    every at, row in rows { result.get(row.id.pid) == at }
  }

  var row_of = Map<Int, Size>()
  for at, row in rows {
    if row_of.has(row.id.pid) { fail Inconsistency.repeated_pid }
    row_of[row.id.pid] = at
  }

  row_of
}

// Returns the process that has this process ID now.
pub fn Snapshot.with_pid(self, pid: Int) -> read Entry? { @entries[try @positions.get(pid)] }

pub fn Snapshot.has(self, id: Id) -> Bool {
  claim result == any entry in @entries { entry.id == id }

  @with_pid(id.pid)?.id == id
}

// Returns none if the process has exited, even if it's still a zombie or another has its ID.
pub fn Snapshot.living(self, id: Id) -> read Entry? {
  claim (result is not none) == any entry in @entries { entry.id == id and entry.is_alive }
  claim if result is some(entry) { entry.id == id and @entries.has(entry) }

  entry = try @with_pid(id.pid)
  if entry.id == id and entry.is_alive { entry } else { none }
}

// Returns the position of the parent of the process at `at`.
pub fn Snapshot.parent_of(self, at: Size) -> Size? {
  require at < @entries.size
  claim if result is some(parent) { parent < at }
  claim every other, entry in @entries { (result == other) == entry.is_parent_of(@entries[at]) }

  parent = try @positions.get(@entries[at].parent)
  if @entries[parent].is_parent_of(@entries[at]) { parent } else { none }
}

// Whether the process seems to have been re-parented, since its parent is process 1 or outside its
// session. A parent in the same session may have put its own child in any group there.
pub fn Snapshot.is_orphan(self, entry: Entry) -> Bool {
  entry.parent == 1 or @with_pid(entry.parent)?.group.session != entry.group.session
}

// If so, a group or a session that had this ID has gone, and any that has it now is another.
pub fn Snapshot.has_new_leader(self, id: Int, earlier: Snapshot) -> Bool {
  claim result == is_reused(id, earlier, self)

  @with_pid(id) is some(leader) and not earlier.has(leader.id)
}

// Whether a process that wasn't in the earlier snapshot has this ID now.
pub spec fn is_reused(id: Int, earlier: Snapshot, newer: Snapshot) -> Bool {
  any entry in newer.entries { entry.id.pid == id and not earlier.has(entry.id) }
}

// Returns an empty set if the process isn't in the table.
pub fn Snapshot.ancestors_of(self, id: Id) -> Set<Id> {
  var ancestors = Set<Id>()
  var at = @entries.find_where(entry => entry.id == id) else return ancestors
  while @parent_of(at) is some(parent) {
    ancestors.add(@entries[parent].id)
    at = parent
  }

  ancestors
}

// Returns the position of the process that leads the session of the one at `at`, which may be `at`.
pub fn Snapshot.leader_of(self, at: Size) -> Size? {
  require at < @entries.size
  claim if result is some(leader) { leader < @entries.size }
  claim every other, entry in @entries { (result == other) == leads(entry, @entries[at]) }

  entry = @entries[at]
  position = try @positions.get(entry.group.session)
  leader = @entries[position]
  is_leader = leader.group.session == entry.group.session
  if is_leader and leader.id.start_time <= entry.id.start_time { position } else { none }
}

// A session has its leader's process ID. As with a parent, that may have passed to a newer process.
spec fn leads(leader: Entry, entry: Entry) -> Bool {
  leader.id.pid == leader.group.session == entry.group.session
    and leader.id.start_time <= entry.id.start_time
}
