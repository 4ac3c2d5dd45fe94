// Process tables for tests.
import ../snapshot { Entry, Group, Id, Pid }

pub fn id(pid: Pid, start_time: Int = 0) -> Id { Id { pid, start_time } }

pub fn row(pid: Pid, parent: Int, command: Str = "job", start_time: Int = 0) -> Entry {
  Entry { id: id(pid, start_time), parent, group: Group { id: 0, session: 0 }, command }
}

pub fn in_group(group: Int, take entry: Entry, session: Int = 5) -> Entry {
  Entry { ..entry, group: Group { id: group, session } }
}

// Returns a forest with a process for each choice, which picks its parent from the earlier ones or
// none. The process IDs wrap around, and the rows are sorted by them, so a child may come first.
pub fn forest(choices: [u8]) -> List<Entry> {
  pids = List.filled_by(min(choices.size, 101), at => 2 + at * 37 % 101)
  var rows = List<Entry>()
  for at, pid in pids {
    rows.push(row(pid, pids[..at].get(choices[at] % (at + 1)) else 0))
  }

  rows.sorted_by(entry => entry.id.pid)
}
