// A simulated kernel, whose processes exit, fork and are re-parented as they're signaled.
import sim
import unix { ProcessControl, SignalKind }
import ../process_table { ProcessTable, Usage }
import ../snapshot { Activity, Entry, Group, Id, Pid }
import ./samples { id, row }

// How a process takes being signaled.
pub type Temper =
  | polite       // It exits when it's asked to.
  | stubborn     // It has to be forced.
  | respawning   // It has to be forced, and replaces each child that exits.
  | supervising  // It exits when it's asked to, and replaces each child until then.
  | prolific     // It exits when it's asked to, and forks into a new session after each scan.
  | escaping     // When it's asked to stop, it forks a stubborn child and exits.
  | relaying     // When it's asked to stop, it forks a copy of itself and exits.
  | restless     // It ignores being asked, but does the same whenever it has lived for 300 ms.
  | foreign      // It's another user's, so signals are denied.

// What a parent does when it sees a child suspended. Most parents don't look.
pub type Watcher =
  | mirroring  // It suspends itself, as script and su do.
  | shell      // It stops waiting for the child, and takes back its terminal if the child has that.

// Where a process puts itself.
pub type Place = same_group | own_group | own_session

// `scanned` has the rows that the latest scan had returned.
pub data Sent { id: Id, what: SignalKind, at: MonotonicTime, scanned: Frozen<List<Entry>> }

// What a suspended process will act on when it's woken.
data News { is_asked: Bool = false, exited: List<Entry> = [] }

// A process had used `cpu_time` at `since`, and has run at `percent` from then on.
data Load { cpu_time: Duration, since: MonotonicTime, percent: Size }

pub shared type FakeKernel {
  pub rows: List<Entry> = [],
  pub tempers: Map<Int, Temper> = Map(),
  pub watchers: Map<Int, Watcher> = Map(),
  pub sent: List<Sent> = [],
  pub scan_time: Duration = 0s,     // How long every scan takes.
  pub stall: Duration = 0s,         // How long the next scan hangs, after it has read the rows.
  pub measure_time: Duration = 0s,  // How long it takes to read each process's figures.
  pub signal_time: Duration = 0s,   // How long it takes to send each signal.
  pub reuses_ids: Bool = false,     // If so, a fork takes the lowest ID that's free.
  pub hangups_wake: Bool = false,   // If so, each exit wakes all that a hangup could.
  pub bereaved: List<Id> = [],      // Those that saw a child exit, and so could act on that.
  pub forewarned: List<Id> = [],    // Those that saw a child exit before they were asked to stop.
  pub hung_up: List<Group> = [],    // Those that lost their tie to a shell while suspended.
  pub abandoned: List<Id> = [],     // Those that a shell stopped waiting for, and ran on without.
  pub users: Map<Int, Int> = Map(),
  pub memory_kib: Map<Int, Size> = Map(),
  loads: Map<Id, Load> = Map(),
  scanned: Frozen<List<Entry>> = Frozen.of(List<Entry>()),
  unread: Map<Int, News> = Map(),
  started_at: Map<Id, MonotonicTime> = Map(),
  fork_count: Size = 0,
  forked_by: Map<Id, Id> = Map(),  // Unlike the table, this isn't changed by re-parenting.
}

pub fn FakeKernel.new() -> FakeKernel { FakeKernel { rows: [row(1, 0, "init")] } }

pub fn FakeKernel.start(edit self, take entry: Entry, temper: Temper = :polite) {
  @tempers[entry.id.pid] = temper
  @started_at[entry.id] = Clock.monotonic()
  if @find(entry.parent) is some(parent) { @forked_by[entry.id] = parent.id }
  @rows.push(entry)
}

pub fn FakeKernel.find(self, pid: Int) -> Entry? { @rows.first_where(entry => entry.id.pid == pid) }

pub fn FakeKernel.fork(edit self, parent: Entry, temper: Temper) -> ignorable Entry {
  @fork_count += 1
  child_id = if @reuses_ids {
    id(@lowest_free_pid(), @fork_count)
  } else {
    // Several processes may start in one tick.
    id(5000 + @fork_count, max(1 + @fork_count / 3, parent.id.start_time))
  }

  child = Entry { ..parent, id: child_id, parent: parent.id.pid, activity: :active }
  @start(child, temper)
  child
}

// Linux doesn't give out an ID that a process, a group or a session still has.
fn FakeKernel.lowest_free_pid(self) -> Pid {
  var pid = 5000
  while @rows.any(entry => [entry.id.pid, entry.group.id, entry.group.session].has(pid)) {
    pid += 1
  }

  pid
}

// Whether `process` is `top`, or was forked by it or by anything that it started.
pub fn FakeKernel.stems_from(self, process: Id, top: Id) -> Bool {
  process == top or (@forked_by.get(process) is some(parent) and @stems_from(parent, top))
}

// As on Linux, a process whose ID a group already has can't start a session.
pub fn FakeKernel.move(edit self, pid: Int, place: Place) {
  leads_group = @rows.any(entry => entry.group.id == pid)
  edit moved = @rows.first_where(entry => entry.id.pid == pid) else return
  match place {
    :same_group => {}
    :own_group => moved.group.id = pid
    :own_session => if not leads_group {
      (moved.group, moved.foreground) = (Group { id: pid, session: pid }, none)
    }
  }
}

// Process 1 inherits the children.
pub fn FakeKernel.exit(edit self, pid: Int) {
  gone = @find(pid) else return
  @rows.retain(entry => entry.id.pid != pid)
  _ = @unread.swap_remove(pid)
  children = @rows.filter(entry => entry.parent == pid)
  for edit entry in @rows {
    if entry.parent == pid { entry.parent = 1 }
  }

  if @watchers.get(gone.parent) == :shell
      and @rows.any(entry => entry.group == gone.group and entry.activity is :suspended) {
    @hung_up.push(gone.group)
  }

  if gone.parent != 1 and @find(gone.parent) is some(parent) { @notice_exit(parent, gone) }
  if @hangups_wake { @hang_up(gone, children) }
}

// A process may have tied its own group to its session, or held a child's tie or terminal. Linux
// sends SIGCONT after its SIGHUP, so whatever ignores that runs again.
fn FakeKernel.hang_up(edit self, gone: Entry, children: [Entry]) {
  var groups = children.map(child => child.group).filter(group => group != gone.group)
  if gone.id.pid == gone.group.id and gone.id.pid != gone.group.session { groups.push(gone.group) }
  for entry in @rows.filter(each => groups.has(each.group)) { @resume(entry.id.pid) }
}

// A replacement gets a session of its own if the child had one.
fn FakeKernel.notice_exit(edit self, parent: Entry, child: Entry) {
  if parent.activity is :suspended {
    @unread.get_or_insert(parent.id.pid, News {}).exited.push(child)
    return
  }

  @bereaved.push(parent.id)
  if not @was_asked(parent.id) { @forewarned.push(parent.id) }

  if @tempers.get(parent.id.pid) is some(:respawning | :supervising) {
    place: Place = if child.group.session == child.id.pid { :own_session } else { :same_group }
    @move(@fork(parent, :polite).id.pid, place)
  }
}

fn FakeKernel.was_asked(self, process: Id) -> Bool {
  @sent.any(sent => sent.id == process and sent.what is :term)
}

fn FakeKernel.run_before_scan(edit self, entry: Entry) {
  // A shell that hasn't been asked runs on too, if it's given the time.
  if entry.activity is :suspended
      and @watchers.get(entry.parent) == :shell
      and @find(entry.parent)?.activity == :active {
    @abandoned.push(entry.id)
  }

  if entry.activity is :active
      and @tempers.get(entry.id.pid) == :restless
      and @started_at.get(entry.id) is some(time)
      and Clock.monotonic() - time >= 300ms {
    @hand_over(entry, :restless)
  }
}

// This is the worst moment to fork, since the reaper is about to act on a table that lacks the
// child.
fn FakeKernel.run_after_scan(edit self, entry: Entry) {
  if entry.activity is :active and @tempers.get(entry.id.pid) == :prolific {
    @move(@fork(entry, :polite).id.pid, :own_session)
  }
}

pub fn FakeKernel.set_cpu(edit self, pid: Int, percent: Size) {
  entry = @find(pid) else return
  @loads[entry.id] = Load { cpu_time: @cpu_time(entry.id), since: Clock.monotonic(), percent }
}

fn FakeKernel.cpu_time(self, process: Id) -> Duration {
  load = @loads.get(process) else return 0s
  load.cpu_time + (Clock.monotonic() - load.since) * load.percent / 100
}

pub fn FakeKernel.pids(self) -> List<Int> { @rows.map(entry => Int(entry.id.pid)) }

// Lists the asking and the forcing.
pub fn FakeKernel.log(self) -> Text { log_of(@sent.filter(sent => sent.what is :term | :kill)) }

// Lists every signal, from the one at `first`.
pub fn FakeKernel.full_log(self, first: Size = 0) -> Text { log_of(@sent[first..]) }

fn log_of(signals: [Sent]) -> Text {
  signals.map(sent => "{sent.what.name} {sent.id.pid}").join(", ")
}

pub FakeKernel is ProcessTable {
  fn scan(edit self, _root: Path) -> ProcessTable.scan {
    for entry in copy @rows { @run_before_scan(entry) }
    time = @scan_time + replace(edit @stall, 0s)
    if time > 0s { Sim.delay(time.ms()) }
    listed = copy @rows
    @scanned = Frozen.of(listed)
    for entry in listed { @run_after_scan(entry) }
    :listed(listed)
  }

  fn measure(self, _root: Path, process: Id) -> ProcessTable.measure {
    if @measure_time > 0s { Sim.delay(@measure_time.ms()) }
    if not @rows.any(entry => entry.id == process and entry.is_alive) { return :gone }
    :measured(Usage {
      user: @users.get(process.pid) else 0,
      cpu_time: @cpu_time(process),
      memory_kib: @memory_kib.get(process.pid) else 1000,
    })
  }
}

pub FakeKernel is ProcessControl {
  forward signal, signal_group, set_resource_limit, nice, set_affinity, lock_memory, umask

  fn wait_for_exit(self, _pid: Int, _start_time: Int) -> ProcessControl.wait_for_exit {
    :failed(:unsupported)
  }

  fn signal_exact(
    edit self,
    pid: Int,
    start_time: Int,
    what: SignalKind,
  ) -> ProcessControl.signal_exact {
    if @signal_time > 0s { Sim.delay(@signal_time.ms()) }
    entry = @find(pid) else return :failed(:missing)
    if entry.id.start_time != start_time { return :failed(:missing) }
    if @tempers.get(pid) == :foreign { return :failed(:denied) }
    @sent.push(Sent { id: entry.id, what, at: Clock.monotonic(), scanned: @scanned })
    match what {
      :stop => @suspend(entry)
      :cont => @resume(pid)
      :term if entry.activity is :suspended => @unread.get_or_insert(pid, News {}).is_asked = true
      :term => @take_request(entry)
      :kill => @exit(pid)
      else => panic("the reaper has no use for {what.name}")
    }

    :done
  }
}

pub fn FakeKernel.set_activity(edit self, pid: Int, activity: Activity) {
  if edit @rows.first_where(entry => entry.id.pid == pid) is some(entry) {
    entry.activity = activity
  }
}

pub fn FakeKernel.suspended(self) -> List<Int> {
  @rows.filter(entry => entry.activity is :suspended).map(entry => Int(entry.id.pid))
}

fn FakeKernel.suspend(edit self, entry: Entry) {
  @set_activity(entry.id.pid, :suspended)
  parent = @find(entry.parent) else return
  match @watchers.get(entry.parent) else return {
    :mirroring => @set_activity(entry.parent, :suspended)
    :shell => {
      if @was_asked(parent.id) { @abandoned.push(entry.id) }
      for edit each in @rows {
        if each.foreground == entry.group.id { each.foreground = parent.group.id }
      }
    }
  }
}

// A signal is acted on before anything else.
fn FakeKernel.resume(edit self, pid: Int) {
  @set_activity(pid, :active)
  news = @unread.swap_remove(pid) else return
  if news.is_asked and @find(pid) is some(entry) { @take_request(entry) }
  for child in news.exited {
    if @find(pid) is some(parent) { @notice_exit(parent, child) }
  }
}

fn FakeKernel.take_request(edit self, entry: Entry) {
  match @tempers.get(entry.id.pid) else :polite {
    :polite | :supervising | :prolific => @exit(entry.id.pid)
    :escaping => @hand_over(entry, :stubborn)
    :relaying => @hand_over(entry, :relaying)
    :stubborn | :respawning | :restless | :foreign => {}
  }
}

fn FakeKernel.hand_over(edit self, entry: Entry, heir: Temper) {
  @fork(entry, heir)
  @exit(entry.id.pid)
}
