// What the simulated kernel's processes do by themselves, for tests to draw.
import unix { FakeProcess, Process, ProcessControl }
import ../process_table { ProcessTable }
import ../snapshot { Entry }
import ./kernel { FakeKernel, Place, Temper }
import ./samples { row }

with Process = FakeProcess.new(), ProcessTable, ProcessControl = FakeKernel.new()

// The number picks the process that acts. Each test has a `where` for the kinds that it allows.
pub type Event =
  | nothing
  | forks(u8, Temper)  // The child stays in its group.
  | forks_into(u8, Place)
  | leaves_helper(u8, Place)  // A grandchild moves to the place, and is orphaned.
  | daemonizes(u8, Place)     // A child moves to the place, forks and exits.
  | moves(u8, Place)
  | exits(u8)
  | is_replaced(u8)  // It exits, and a bystander takes its ID.

// The events that decide which group, session and parent each process has.
pub type Regrouping = Event where it is not :nothing | :forks(_, _) | :is_replaced(_)
pub type Regroupings = List<Regrouping> where it.size <= 8
pub type RegroupingRounds = List<Regroupings> where it.size <= 4

// Lists all but process 1.
pub fn newest_first() -> List<Entry> { ProcessTable.rows[1..].reversed() }

pub fn pick_from(candidates: [Entry], pick: u8) -> Entry? {
  if candidates.is_empty() { none } else { candidates[pick % candidates.size] }
}

// Has one of the candidates act, if there are any.
pub fn happen(event: Event, candidates: [Entry]) {
  (:forks(pick, _)
    | :forks_into(pick, _)
    | :leaves_helper(pick, _)
    | :daemonizes(pick, _)
    | :moves(pick, _)
    | :exits(pick)
    | :is_replaced(pick)) = event else return
  actor = pick_from(candidates, pick) else return
  temper: Temper = if pick % 3 == 0 { :stubborn } else { :polite }
  match event {
    :nothing => {}
    :forks(_, drawn) => ProcessTable.fork(actor, drawn)
    :forks_into(_, place) => ProcessTable.move(ProcessTable.fork(actor, temper).id.pid, place)
    :leaves_helper(_, place) => {
      subshell = ProcessTable.fork(actor, :polite)
      ProcessTable.move(ProcessTable.fork(subshell, temper).id.pid, place)
      ProcessTable.exit(subshell.id.pid)
    }
    :daemonizes(_, place) => {
      leader = ProcessTable.fork(actor, :polite).id.pid
      ProcessTable.move(leader, place)
      ProcessTable.fork(ProcessTable.find(leader) else panic("it was just forked"), temper)
      ProcessTable.exit(leader)
    }
    :moves(_, place) => ProcessTable.move(actor.id.pid, place)
    :exits(_) => ProcessTable.exit(actor.id.pid)
    :is_replaced(_) => {
      ProcessTable.exit(actor.id.pid)

      // Linux doesn't give out an ID that a process group still has.
      if not ProcessTable.rows.any(entry => entry.group.id == actor.id.pid) {
        ProcessTable.start(row(actor.id.pid, 1, "bystander", start_time: 1_000_000))
      }
    }
  }
}
