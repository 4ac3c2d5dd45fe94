// Reads the process table from Linux's /proc.
import io
import ./snapshot { Activity, Entry, Group, Id, Pid, Scan, Snapshot }

pub port ProcessTable {
  // Lists the processes under `root`, apart from kernel threads, which can't be signaled.
  scan(root: Path) reads root within forever -> listed(List<Entry>) | failed(Text)

  // Reads what a process uses, once a scan has listed it. That's kept out of the scans, which
  // decide what's signaled.
  measure(root: Path, id: Id) reads root within forever -> measured(Usage) | gone | unreadable
}

// Each part is none if it can't be read.
pub data Usage {
  user: Int? = none,           // The effective one.
  cpu_time: Duration? = none,  // Since it started, for all its threads and none of its children.
  memory_kib: Size? = none,    // The resident size.
}

// Linux gives start times and CPU times in hundredths of a second.
pub const tick = 10ms

pub type ScanFailure { pub reason: Text }

pub fn take_scan() -> Scan {
  claim if succeeds {
    last take_snapshot returned taken and identical(Frozen.of(taken), result.snapshot)
  }

  // One time is read before the table, and the other after it.
  claim before take_snapshot { Clock.monotonic.calls.size == 1 }
  claim if succeeds { Clock.monotonic.calls.first()?.result == result.started_at }
  claim after take_snapshot returned _ { succeeds and Clock.monotonic returned result.ended_at }

  started_at = Clock.monotonic()
  snapshot = Frozen.of(take_snapshot())
  Scan { snapshot, started_at, ended_at: Clock.monotonic() }
}

// Whether it's the scan that was just made, with its times as they were read.
pub spec fn is_latest(scan: Scan) -> Bool {
  last take_scan returned taken and identical(taken, scan)
}

pub fn take_snapshot() -> Snapshot {
  // It has just the rows that were read during this call.
  claim if succeeds {
    last ProcessTable.scan returned :listed(listed)
      and (every row in listed { result.entries.has(row) })
      and every entry in result.entries { listed.has(entry) }
  }

  rows = match ProcessTable.scan("/proc") {
    :listed(listed) => listed
    :failed(reason) => fail ScanFailure { reason }
    :timed_out | :canceled | :malformed => fail ScanFailure { reason: "the scan didn't finish" }
  }

  Snapshot.of(rows) catch e { fail ScanFailure { reason: e.message } }
}

pub fn take_measurement(id: Id) -> ProcessTable.measure { ProcessTable.measure("/proc", id) }

pub data ProcFs { own_pid: Int }

pub ProcFs is ProcessTable {
  fn scan(self, root: Path) -> ProcessTable.scan {
    :listed(read_table(root, @own_pid) catch e {
      return :failed(match e {
        io.Error(problem) => problem.unquoted()
        ScanFailure(problem) => problem.reason
      })
    })
  }

  fn measure(self, root: Path, id: Id) -> ProcessTable.measure {
    claim never panics
    claim if result is :measured(_) { last parse_stat returned some(stat) and stat.id == id }

    // The status has no start time, so it's read first. If the process still has its ID after that,
    // the status was its own.
    folder: Path = "{root}/{id.pid}"
    status = io.read("{folder}/status") catch _ { List<u8>() }
    line = io.read("{folder}/stat") catch e {
      return if e.reason is :missing { :gone } else { :unreadable }
    }

    stat = parse_stat(line) else return :unreadable
    if stat.id != id or not stat.is_alive { return :gone }
    :measured(Usage {
      user: status_number(status, "Uid:", 1),
      cpu_time: stat.cpu_time,
      memory_kib: status_number(status, "VmRSS:", 0),
    })
  }
}

// Returns one of the numbers on the line that starts with `label`.
fn status_number(status: [u8], label: Str, index: Size) -> Size? {
  line = try status.split('\n').first_where(each => each.starts_with(label))
  size_in(line[label.size..], index)
}

fn size_in(words: [u8], index: Size) -> Size? {
  Size.of(try (try words.words().get(index)).to_int())
}

fn read_table(root: Path, own_pid: Int) -> List<Entry> {
  // If the table were another namespace's, its IDs would name other processes when signaled.
  if parse_stat(io.read("{root}/self/stat"))?.id.pid != own_pid {
    fail ScanFailure { reason: "/proc belongs to another PID namespace" }
  }

  // A parent may fork and exit after the first listing. Its child is then in the second.
  var rows = List<Entry>(), seen = Set<Text>()
  for _ in 0..2 {
    for name in io.list_names(root) {
      if name.to_u64() is none or seen.has(name) { continue }
      seen.add(name)
      if read_process("{root}/{name}") is some(row) { rows.push(row) }
    }
  }

  rows.sorted_by(row => row.id.pid)
}

// Returns none for a kernel thread, or a process that has gone or is hidden from this user.
fn read_process(folder: Path) -> Entry? {
  line = try read_if_visible(folder, "stat")
  stat = parse_stat(line)
    else fail ScanFailure { reason: "{folder.display()}/stat isn't in the expected form" }

  if stat.is_kernel_thread { return none }
  arguments = try read_if_visible(folder, "cmdline")
  Entry {
    id: stat.id,
    parent: stat.parent,
    group: stat.group,
    command: command_line(arguments, stat.name),
    is_alive: stat.is_alive,
    activity: stat.activity,
    foreground: stat.foreground,
    handles_ctrl_z: stat.handles_ctrl_z,
    handles_term: stat.handles_term,
  }
}

fn read_if_visible(folder: Path, name: Str) -> List<u8>? {
  io.read("{folder}/{name}") catch e {
    // If the process exits during the read, the error is ESRCH, which has no reason of its own.
    if e.reason is :missing | :denied or not io.exists(folder) { return none }
    fail e
  }
}

// Like ps, this shows the name in brackets if there are no arguments, as for a zombie.
fn command_line(arguments: [u8], name: Str) -> Text {
  line = arguments.replace("\x00", " ").utf8_lossy()
  if line.is_blank() { "[{name}]" } else { line.trim_end() }
}

data Stat {
  id: Id,
  name: Text,
  parent: Int,
  group: Group,
  is_alive: Bool,
  activity: Activity,
  foreground: Int?,
  handles_ctrl_z: Bool,
  handles_term: Bool,
  is_kernel_thread: Bool,
  cpu_time: Duration?,
}

const kernel_thread_flag: u64 = 0x20_0000  // PF_KTHREAD
const sigterm_bit: u64 = 1 << 14
const sigtstp_bit: u64 = 1 << 19

// Reads "pid (name) state parent group session …", as proc(5) describes it.
fn parse_stat(line: [u8]) -> Stat? {
  // A process chooses its own name, which may have spaces and brackets in it.
  (pid, some(rest)) = line.cut_bytes(" (") else return none
  (name, some(tail)) = rest.cut_last(')') else return none
  words = tail.words().list()
  [state, parent, group, session, _, foreground, flags, ..] = words else return none
  threads = try (try words.get(17)).to_int()
  start_time = try (try words.get(19)).to_int()
  blocked = try (try words.get(29)).to_u64()
  ignored = try (try words.get(30)).to_u64()
  caught = try (try words.get(31)).to_u64()
  Stat {
    id: Id { pid: try Pid.of(try pid.to_int()), start_time },
    name: name.utf8_lossy(),
    parent: try parent.to_int(),
    group: Group { id: try group.to_int(), session: try session.to_int() },

    // A process whose first thread has exited shows as a zombie while the others run on.
    is_alive: (state != "Z" and state != "X") or threads > 1,
    activity: match state {
      "R" | "S" => :active
      "T" => :suspended
      else => :stuck
    },
    foreground: if foreground == "-1" { none } else { try foreground.to_int() },
    handles_ctrl_z: ((blocked | caught) & sigtstp_bit) != 0,
    handles_term: ((blocked | ignored | caught) & sigterm_bit) != 0,
    is_kernel_thread: ((try flags.to_u64()) & kernel_thread_flag) != 0,
    cpu_time: cpu_time_in(tail),
  }
}

// Adds the time in user mode to the time in the kernel.
fn cpu_time_in(tail: [u8]) -> Duration? { tick * (try size_in(tail, 11) + try size_in(tail, 12)) }
