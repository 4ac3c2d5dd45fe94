import system { FakeDisk }
import ./testing/kernel { FakeKernel }
import ./testing/samples { id, row }

with Fs, Disk = FakeDisk.new()

// `signals` has the masks of those that are pending, blocked, ignored and caught.
fn stat_line(
  pid: Int,
  name: Str,
  state: Str = "S",
  flags: Int = 0,
  threads: Int = 1,
  signals: Str = "0 0 0 0",
) -> Text {
  "{pid} ({name}) {state} 1 30 40 0 -1 {flags} 102 0 0 0 0 0 0 0 20 0 {threads} 0 9944 3133440 389 "
    + "0 0 0 0 0 0 {signals} 0\n"
}

fn add_process(folder: Str, stat: Str, arguments: [u8] = []) {
  Fs.files["/proc/{folder}/stat"] = copy stat.bytes
  Fs.files["/proc/{folder}/cmdline"] = copy arguments
}

fn scan_as(own_pid: Int) -> List<Entry> {
  add_process("self", stat_line(99, "reaper"))
  with ProcessTable = ProcFs { own_pid } { take_snapshot().entries }
}

test "a process is read from its folder" {
  add_process("7", stat_line(7, "sleep"), "sleep\x00100\x00")
  Fs.files["/proc/meminfo"] = []
  group = Group { id: 30, session: 40 }
  expect scan_as(99) == [Entry { id: id(7, 9944), parent: 1, group, command: "sleep 100" }]
}

test "processes are in the order of their IDs" {
  for pid in [100, 20, 3] { add_process("{pid}", stat_line(pid, "job")) }
  expect scan_as(99).map(entry => Int(entry.id.pid)) == [3, 20, 100]
}

test "a command line that's empty or isn't UTF-8 is still shown" {
  add_process("7", stat_line(7, "quiet"))
  add_process("8", stat_line(8, "odd"), ['a', 0xff, 0])
  expect scan_as(99).map(entry => entry.command) == ["[quiet]", "a�"]
}

test "kernel threads and processes that vanish are left out" {
  add_process("2", stat_line(2, "kthreadd", flags: 2_129_984))
  Fs.folders["/proc/7"] = true
  Fs.files["/proc/8/stat"] = copy stat_line(8, "brief").bytes
  expect scan_as(99) == []
}

test "a table that's damaged or is another namespace's is refused" {
  expect scan_as(5) fails ScanFailure { reason: "/proc belongs to another PID namespace" }
  add_process("7", "7 (short) S 1")
  expect scan_as(99) fails ScanFailure { reason: "/proc/7/stat isn't in the expected form" }
}

test "a zombie is dead, unless it still has threads" {
  expect parse_stat(stat_line(7, "job", state: "T"))?.is_alive == true
  expect parse_stat(stat_line(7, "job", state: "Z"))?.is_alive == false
  expect parse_stat(stat_line(7, "job", state: "Z", threads: 2))?.is_alive == true
}

test "a process's state says whether it's suspended" {
  (state, activity) = each(
    ("R", Activity.active),
    ("S", :active),
    ("T", :suspended),
    ("t", :stuck),
    ("D", :stuck),
    ("Z", :stuck),
  )

  add_process("7", stat_line(7, "job", state, threads: 2))
  expect scan_as(99).map(entry => entry.activity) == [activity]
}

test "the group that has a process's terminal is read" {
  add_process("7", stat_line(7, "job").replace(" 0 -1 ", " 34816 31 "))
  expect scan_as(99).map(entry => entry.foreground) == [31]
}

test "a process handles Ctrl-Z if it blocks or catches that, and not if it ignores it" {
  (signals, is_handled) =
    each(("0 524288 0 0", true), ("0 0 0 524288", true), ("524288 524287 524288 1048576", false))

  add_process("7", stat_line(7, "job", signals: signals))
  expect scan_as(99).map(entry => entry.handles_ctrl_z) == [is_handled]
}

test "a process handles SIGTERM if it blocks, ignores or catches that" {
  signals = each("0 16384 0 0", "0 0 16384 0", "0 0 0 16384", "16384 16383 32768 524288")
  add_process("7", stat_line(7, "job", signals: signals))
  expect scan_as(99).map(entry => entry.handles_term) == [signals.starts_with("0")]
}

test "a name can't forge the other fields" (name: Text) {
  forged = "{name}) Z 666 (\n{name}"
  stat = parse_stat(stat_line(7, forged)) else panic("it wasn't read")
  expect stat.name == forged and stat.id == id(7, 9944) and stat.parent == 1 and stat.is_alive
}

test "a process that's forked after the first listing is found, and none is read twice" {
  for pid in [7, 8] { add_process("{pid}", stat_line(pid, "job")) }
  Fs.list.answer_next(:ok(["7", "self"]))
  expect scan_as(99).map(entry => Int(entry.id.pid)) == [7, 8]
}

test "a hidden process is left out" {
  for pid in [7, 8] { add_process("{pid}", stat_line(pid, "job")) }
  Fs.denied = ["/proc/7/stat"]
  expect scan_as(99).map(entry => Int(entry.id.pid)) == [8]
}

// If it were left out, it would be lost to the job, and its parent would be signaled before it.
test "a process that's there but can't be read fails the scan" {
  add_process("7", stat_line(7, "job"))
  Fs.read.answer_next(:ok(copy stat_line(99, "reaper").bytes))
  Fs.read.answer_next(each(:failed(:busy), :timed_out))
  expect scan_as(99) fails ScanFailure { .. }
}

test "a scan that doesn't finish, or that can't be real, gives no snapshot" {
  with ProcessTable = FakeKernel.new() {
    ProcessTable.scan.answer_next(each(:timed_out, :canceled, :malformed, :listed([row(5, 5)])))
    expect take_scan() fails ScanFailure { .. }
  }
}

// It has used 1.5 s itself, and its children 9 s.
const busy_stat = "7 (job) R 1 30 40 0 -1 0 102 0 0 0 120 30 500 400 20 0 1 0 9944 3133440 389 "
  + "0 0 0 0 0 0 0 0 0 0 0\n"

// A name may hold anything but a line feed.
const busy_status =
  "Name:\tUid: 5 5\rUid: 5\nUid:\t0\t65534\t1\t2\nVmHWM:\t 9 kB\nVmRSS:\t 1748 kB\n"

fn add_busy_process(stat: Str = busy_stat) {
  add_process("7", stat)
  Fs.files["/proc/7/status"] = copy busy_status.bytes
}

fn measure(process: Id) -> ProcessTable.measure {
  with ProcessTable = ProcFs { own_pid: 99 } { ProcessTable.measure("/proc", process) }
}

test "a process's effective user, own CPU time and resident size are read" {
  add_busy_process()
  expect measure(id(7, 9944)) == :measured(Usage { user: 65534, cpu_time: 1.5s, memory_kib: 1748 })
}

test "a process is gone once it's a zombie, has left the table or has lost its ID" {
  add_busy_process()
  expect measure(id(8, 9944)) is :gone and measure(id(7, 9000)) is :gone
  add_busy_process(stat_line(7, "job", state: "Z"))
  expect measure(id(7, 9944)) is :gone
}

test "the start time is checked after the status is read" {
  // The ID changes hands after the first read.
  add_busy_process(busy_stat.replace("9944", "9999"))
  Fs.read.answer_next(:ok(copy each(busy_stat, busy_status).bytes))
  expect measure(id(7, 9944)) is :gone
}

test "a figure that can't be read leaves the others, and the process is still listed" {
  add_busy_process(busy_stat.replace(" 120 ", each(" lots ", " -1 ", " 9223372036854775807 ")))
  expect measure(id(7, 9944)) == :measured(Usage { user: 65534, memory_kib: 1748 })
  expect scan_as(99).size == 1

  add_busy_process()
  Fs.denied = ["/proc/7/status"]
  expect measure(id(7, 9944)) == :measured(Usage { cpu_time: 1.5s }) and scan_as(99).size == 1
}

test "a process that can't be read isn't taken to be gone" {
  add_busy_process("7 (short) S 1")
  expect measure(id(7, 9944)) is :unreadable
  Fs.denied = ["/proc/7/stat"]
  expect measure(id(7, 9944)) is :unreadable
}
