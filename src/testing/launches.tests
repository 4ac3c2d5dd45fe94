// Starts drawn jobs on the simulated kernel, in each of the ways that a user might.
import unix { FakeProcess, Process, ProcessControl }
import ../process_table { ProcessTable }
import ../snapshot { Entry }
import ./kernel { FakeKernel, Place, Temper }
import ./samples { in_group, row }
import ./walks { top }

with Process = FakeProcess.new(), ProcessTable, ProcessControl = FakeKernel.new()

// It's left running, since it leads a terminal's session.
pub const terminal_leader = Entry {
  ..in_group(200, top, session: 200),
  foreground: 200,
  handles_term: true,
}

// A process that the reaper may signal. `parent` picks one of the earlier members.
pub data Member { parent: u8, temper: Temper, place: Place } where temper != :foreign
pub type Members = List<Member> where 1 <= it.size <= 8

// The first member is the job's top, which leads its own session unless its row is given.
pub fn start_job(members: Members, first: Entry = in_group(200, top, session: 200)) {
  outsider_count = ProcessTable.rows.size
  ProcessTable.start(first, members[0].temper)
  for member in members[1..] {
    parents = ProcessTable.rows[outsider_count..]
    child = ProcessTable.fork(copy parents[member.parent % parents.size], member.temper)
    ProcessTable.move(child.id.pid, member.place)
  }
}

// Whether the top has such a child in a group of its own. If the top is left running, that child is
// only suspended after the last scan, so it may still fork or exit by itself until then.
pub fn has_shell_job(temper: Temper) -> Bool {
  ProcessTable.rows.any(entry => {
    entry.parent == 200
      and entry.id.pid == entry.group.id
      and entry.id.pid != entry.group.session
      and ProcessTable.tempers.get(entry.id.pid) == temper
  })
}

// How process 100 runs a job: whether it's in the foreground of a terminal, and so on.
pub table Wrapper | has_terminal: Bool | handles_ctrl_z: Bool | group: Int | session: Int {
  script          | true               | false                | 200        | 200
  nsenter         | true               | false                | 100        | 5
  su_command      | false              | true                 | 200        | 200
  su_from_cron    | false              | true                 | 100        | 5
  sudo            | true               | true                 | 200        | 5
}

pub fn start_under(wrapper: Wrapper, members: Members) {
  ProcessTable.scan_time = 100ms  // Or a top that keeps forking would be scanned 1,000 times.
  ProcessTable.start(Entry { ..in_group(100, row(100, 1)), handles_ctrl_z: wrapper.handles_ctrl_z })
  ProcessTable.watchers[100] = :mirroring
  foreground: Int? = if wrapper.has_terminal { wrapper.group } else { none }
  start_job(members, Entry {
    ..in_group(wrapper.group, row(200, 100), wrapper.session),
    foreground,
  })
}

// Has an interactive shell, process 100, start a job. Its top handles SIGTERM unless it just exits.
pub fn start_from_shell(members: Members, is_in_foreground: Bool) -> Entry {
  ProcessTable.scan_time = 100ms  // Or a top that keeps forking would be scanned 1,000 times.
  foreground = if is_in_foreground { 200 } else { 100 }
  shell = Entry { ..in_group(100, row(100, 1), session: 100), foreground, handles_term: true }
  ProcessTable.start(shell, :stubborn)
  ProcessTable.watchers[100] = :shell
  handles_term = members[0].temper is not :polite | :supervising | :prolific
  start_job(members, Entry {
    ..in_group(200, row(200, 100), session: 100),
    foreground,
    handles_term,
  })

  shell
}

pub type Launch = detached | as_leader | under(Wrapper) | from_shell(is_in_foreground: Bool)

// Starts a job in which every process has to be forced. Those that were drawn as stubborn stand for
// scripts, and the rest are supervisors.
pub fn Launch.start_stubborn(self, drawn: Members) {
  members = drawn.map(member => Member {
    ..member,
    temper: if member.temper is :stubborn { :stubborn } else { :respawning },
  })

  match self {
    :detached => start_job(members)
    :as_leader => start_job(members, terminal_leader)
    :under(wrapper) => start_under(wrapper, members)
    :from_shell(is_in_foreground) => _ = start_from_shell(members, is_in_foreground)
  }
}
