// These tests run the view with no terminal, on a simulated kernel.
import sim
import tasks
import unix { FakeProcess, Process, ProcessControl }
import ./process_table { ProcessTable, take_snapshot, tick }
import ./snapshot { Entry, Id }
import ./testing/kernel { FakeKernel, Temper }
import ./testing/samples { id, in_group, row }
import ./testing/screen {
  Screen, ctrl_r, down, escape, has_row, left, right, start_aged, start_nightly, up,
}

with Process = FakeProcess.new(), ProcessTable, ProcessControl = FakeKernel.new()

test "typing narrows the list, and selects the best match" {
  var screen = Screen.new()
  expect screen.press("").contains("7 of 7 processes")
  text = screen.press(down + "main")
  expect text.contains("2 of 7 processes") and not text.contains("sshd")
  expect ui.highlighted_text(screen.frame()).contains("cc main.c")
  _ = screen.press(down)
  expect ui.highlighted_text(screen.frame()).contains("ld main.o")
}

test "the list changes only at a rescan, which keeps the query" {
  var screen = Screen.new()
  ProcessTable.start(row(14, 10, "cc extra.c"))
  expect not screen.press("cc").contains("extra")
  expect screen.press(ctrl_r).contains("3 of 8 processes")
}

test "a failed rescan is reported, and the list is kept" {
  var screen = Screen.new()
  ProcessTable.scan.answer_next(:failed("no /proc"))
  text = screen.press(ctrl_r)
  expect text.contains("Can't read the process table: no /proc") and text.contains("make all")
  expect not screen.press(ctrl_r).contains("Can't read")
}

test "a command line can't send escape codes to the terminal" {
  ProcessTable.start(row(30, 1, "evil\x1b[2J\nname"))
  var screen = Screen.new()
  expect screen.press("evil").contains("evil?[2J?name")
}

test "Esc quits from the list" {
  var screen = Screen.new()
  _ = screen.press(escape)
  expect screen.session.has_quit()
}

test "Enter shows the tree, and Esc goes back" {
  var screen = Screen.new()
  expect screen.press("").contains("show its tree")
  text = screen.press("make\r")
  expect text.contains("4 processes are running") and not text.contains("sshd")
  expect text.contains("├ sh -c cc")
    and text.contains("│ └ cc main.c")
    and text.contains("└ ld main.o")
  expect screen.press(escape).contains("1 of 7 processes")
}

test "Esc goes back though a search follows it at once, and its x reaps nothing" {
  ProcessTable.start(row(30, 1, "sleep 60"))
  var screen = Screen.new()
  expect screen.press("sleep 60\r").contains("x reap")
  word = each("nginx", "xterm")
  text = screen.press(escape + word)
  expect text.contains("Pick the top process") and text.contains("sleep 60{word}")
  expect ProcessControl.signal_exact never called
}

test "no tree is opened from the list's old snapshot when a scan fails" {
  var screen = Screen.new()
  ProcessTable.scan.answer_next(:failed("no /proc"))
  expect screen.press("make\r").contains("Can't read") and screen.app.target is none
}

test "q quits from the tree, but not during a walk" {
  var screen = Screen.new()
  _ = screen.press("make\rxq")
  expect not screen.session.has_quit()
  _ = screen.press(escape)
  _ = screen.press("q")
  expect screen.session.has_quit()
}

test "Enter does nothing if nothing matches" {
  var screen = Screen.new()
  expect screen.press("zzz\r").contains("0 of 7 processes")
}

test "the tree is kept up to date" {
  var screen = Screen.new()
  _ = screen.press("make\r")
  ProcessTable.exit(11)
  ProcessTable.start(row(14, 12, "as main.s"))
  text = screen.wait(1s)
  expect text.contains("└ as main.s") and not text.contains("sh -c cc")
}

test "a process that took the picked one's ID isn't opened" {
  var screen = Screen.new()
  ProcessTable.exit(10)
  ProcessTable.start(row(10, 1, "postgres", start_time: 9))
  expect screen.press("make\r").contains("Process 10 has exited.") and screen.app.target is none
}

test "x reaps the tree, and forces what outlasts the grace period" {
  var screen = Screen.new()
  _ = screen.press("make\r")
  _ = screen.wait(10s)
  expect ProcessControl.signal_exact never called

  _ = screen.press("x")
  expect ProcessTable.log() == "term 13, term 12, term 11, term 10"
  var text = screen.wait(2500ms)
  expect has_row(text, "13 asked, 3s left", "ld main.o") and text.contains("12 exited")

  text = screen.wait(3s)
  expect ProcessTable.log() == "term 13, term 12, term 11, term 10, kill 13"
  expect text.contains("The whole tree has exited: 4 asked to stop, 1 forced.")
  expect text.contains("13 killed") and ProcessTable.pids() == [1, 20, 4242]
}

test "a countdown of over 100 seconds is shown whole" {
  var screen = Screen.new(grace: 120s)
  _ = screen.press("make\rx")
  expect has_row(screen.wait(1500ms), "13 asked, 119s left", "ld main.o")
}

// Up to about the longest Duration.
type Seconds = Int where 1 <= it <= 1 << 40

test "the countdown can be read for any grace period" (seconds: Seconds) {
  sim.set_max_delay(0ms)  // This test depends on exact times.
  var screen = Screen.new(grace: Duration.from_seconds(seconds))
  text = screen.press("make\rx")
  expect text.contains("13 asked, {seconds}s left ") and text.contains(" ld main.o")
}

test "Esc stops the walk, and x takes it up again" {
  var screen = Screen.new()
  _ = screen.press("make\rx")
  sent = ProcessTable.sent.size
  _ = screen.press(escape + each("", "q", "\r"))
  expect screen.wait(10s).contains("asked, overdue") and ProcessTable.sent.size == sent
  _ = screen.press("x")
  expect ProcessTable.pids() == [1, 20, 4242]
}

test "a tree with the reaper or process 1 in it can't be reaped" {
  var screen = Screen.new()
  _ = screen.press(each("init", "sshd", "reaper") + "\rx")
  expect screen.wait(10s).contains("This tree can't be reaped")
  expect ProcessControl.signal_exact never called
}

test "a process that can't be signaled is shown" {
  var screen = Screen.new()
  ProcessTable.tempers[12] = :foreign
  text = screen.press("make\rx")
  expect text.contains("Held up by a process that can't be signaled")
  expect text.contains("12 not permitted") and text.contains("10 held up")
}

test "a walk is no longer held up once the process that can't be signaled has gone" {
  var screen = Screen.new()
  ProcessTable.tempers[10] = :foreign
  expect screen.press("make\rx").contains("Held up")
  ProcessTable.exit(10)
  expect screen.wait(1s).contains("Reaping. 1 process is running.")
}

test "nothing is signaled from an old snapshot when a scan fails" {
  var screen = Screen.new()
  _ = screen.press("make\r")
  ProcessTable.scan.answer_next(:failed("no /proc"))
  expect screen.press("x").contains("Can't read") and ProcessControl.signal_exact never called
  _ = screen.wait(6s)
  expect ProcessTable.pids() == [1, 20, 4242]
}

test "a signaled process that's now a zombie is shown as it was" {
  var screen = Screen.new()
  _ = screen.press("make\rx")
  ProcessTable.exit(13)
  ProcessTable.start(Entry { ..row(13, 1, "[ld]"), is_alive: false })
  text = screen.wait(1s)
  expect has_row(text, "13 exited", "ld main.o") and text.contains("The whole tree has exited")
}

test "the end of a very long command line can still be searched" {
  ProcessTable.start(row(30, 1, "java " + "lib.jar:".repeat(10_000) + " QueueWorker"))
  var screen = Screen.new()
  expect screen.press("QueueW\r").contains("Process 30")
}

test "several orphans are all named" {
  start_nightly(parent: 1, session: 40)
  for pid in 71..=75 {
    ProcessTable.start(in_group(50, row(pid, 1, "rsync -a /srv /mnt", start_time: 7), session: 40))
  }

  var screen = Screen.new()
  text = screen.press("nightly\r")
  for pid in 71..=75 { expect text.contains("{pid} (rsync -a /srv /mnt)") }
}

type Commands = List<Text> where it.size <= 40

test "every orphan's ID can be read, and so can the tree" (commands: Commands, extra: (u8, u8)) {
  start_nightly(parent: 1, session: 40)
  for at, command in commands {
    ProcessTable.start(in_group(50, row(70_000 + at, 1, command, start_time: 7), session: 40))
  }

  var screen = Screen.new()
  _ = screen.press("bash nightly.sh\r")
  screen.session.resize((50 + extra.0 % 64, 12 + extra.1 % 16))
  var seen = screen.press("")
  expect has_row(seen, "50 running", "bash nightly.sh") and seen.contains("x reap")
  for _ in 0..=commands.size { seen += screen.press(down) }
  for at in 0..commands.size { expect seen.contains("{70_000 + at} ") }
}

test "the tree keeps a row on a small screen, though the key help takes two" {
  start_nightly(parent: 1, session: 40)
  for pid in 71..=99 {
    ProcessTable.start(in_group(50, row(pid, 1, "sleep 61", start_time: 7), session: 40))
  }

  var screen = Screen.new()
  screen.session.resize((50, 12))
  expect has_row(screen.press("nightly\r"), "50 running", "bash nightly.sh")
  expect has_row(screen.press(left), "50 running", "bash nightly.sh")
}

test "the orphans that don't fit above the tree are listed after it" {
  start_nightly(parent: 1, session: 40)
  for pid in 1001..=3000 {
    ProcessTable.start(in_group(50, row(pid, 1, "sleep 61", start_time: 7), session: 40))
  }

  var screen = Screen.new()
  screen.session.resize((80, 15))
  text = screen.press("nightly\r")
  expect text.contains("1014 (sleep 61),") and text.contains("1986 more, listed below")
  expect text.contains("2 processes are running") and has_row(text, "1015 left alone", "sleep 61")
  expect screen.press("\x1b[F").contains("3000 left alone")
}

test "a walk doesn't go on if the reaper turns out to be in the tree" {
  var screen = Screen.new()

  // The reaper's parent exits during a scan, and then a subreaper in the job takes it in.
  ProcessTable.exit(4242)
  ProcessTable.start(row(4242, 21, "reaper"))
  expect screen.press("make\r").contains("x reap")
  if each(false, true) { _ = screen.press("x") }
  sent = ProcessTable.log()
  ProcessTable.exit(4242)
  ProcessTable.start(row(4242, 13, "reaper"))
  ProcessTable.start(row(14, 13, "bash"))

  _ = screen.press("x")
  expect screen.wait(10s).contains("This tree can't be reaped") and ProcessTable.log() == sent
}

// Every ASCII key, and what else a terminal sends: other keys, the mouse, focus and a paste.
const inputs: List<Text> = List.filled_by(128, code => "{Char(u8(code))}") + [
  down,
  left,
  right,
  "\x1bOP",
  "\x1b[6~",
  "é",
  "\x1b[<0;5;5M",
  "\x1b[<64;5;5M",
  "\x1b[O",
  "\x1b[200~x\x1b[201~",
]

test "nothing but x starts a walk" {
  keys = each("", escape) + inputs[each(0..inputs.size)]
  var screen = Screen.new()
  expect screen.press("make\r").contains("x reap")
  _ = screen.press(keys)
  _ = screen.wait(600ms)
  expect ProcessTable.sent.is_empty() == (keys != "x")
}

test "Esc stops the walk, whatever follows it at once" {
  var screen = Screen.new()
  ProcessTable.tempers[12] = :foreign
  expect screen.press("make\rx").contains("Held up")
  _ = screen.press(escape + inputs[each(0..inputs.size)])
  ProcessTable.exit(12)
  _ = screen.wait(600ms)
  expect ProcessTable.log() == "term 13"
}

test "Esc goes back, whatever follows it at once" {
  var screen = Screen.new()
  _ = screen.press("make\r")
  _ = screen.press(escape + inputs[each(0..inputs.size)])
  expect screen.app.target is none
}

test "Alt still edits the search in the list, and doesn't quit" {
  var screen = Screen.new()
  expect screen.press("cc main\x1bb\x1bdld\x1bn").contains("│cc ld ")
  expect not screen.session.has_quit()
}

// What the user or the machine does next.
type Step =
  | types(u8)
  | goes_down
  | reorders
  | enters
  | moves_up
  | moves_back
  | reaps
  | escapes
  | refreshes
  | waits(u8)
  | forks(u8, Temper)
  | is_replaced(u8)

type Steps = List<Step> where it.size <= 30

// What the user has asked for, going by the keys and the screen alone.
data Wish { top: Id? = none, is_to_reap: Bool = false, trail: List<Id> = [] }

fn Screen.enter(edit self, edit wish: Wish) {
  highlighted_row = ui.highlighted_text(@frame())
  if @press("\r").contains("Pick the top") or wish.top is not none { return }
  pid = highlighted_row.words().filter_map(word => word.to_int()).first() else panic("it has no ID")
  top = ProcessTable.find(pid) else panic("a process that has gone was opened")
  expect highlighted_row.contains(top.command)
  wish.top = top.id
}

// Returns the process ID that follows `label` in the heading.
fn pid_after(label: Str, text: Str) -> Int? {
  (try (try text.cut_text(label).1).words().first()).trim_suffix(":").to_int()
}

fn Screen.move(edit self, edit wish: Wish, key: Str) {
  top = wish.top else return
  earlier = @frame().text()
  pid = pid_after("Process ", @press(key)) else panic("a tree is still shown")
  if pid == top.pid { return }

  moved = ProcessTable.find(pid)?.id else panic("it moved to a process that has gone")
  expect pid != 1 and not earlier.contains("stop the walk")
  if key == left {
    expect pid == pid_after("Parent ", earlier) and ProcessTable.stems_from(top, moved)
    wish.trail.push(top)
  } else {
    expect wish.trail.pop() == moved
  }

  (wish.top, wish.is_to_reap) = (moved, false)
}

fn Screen.act(edit self, step: Step, edit wish: Wish, turn: Size) {
  others = ProcessTable.rows.filter(entry => entry.id.pid != 1 and entry.id.pid != 4242)
  match step {
    :types(pick) => _ = @press(["m", "c", "s", "\x7f"][pick % 4])
    :goes_down => _ = @press(down)
    :reorders => _ = @press("\t")
    :enters => @enter(edit wish)
    :moves_up => @move(edit wish, left)
    :moves_back => @move(edit wish, right)
    :reaps => {
      wish.is_to_reap = wish.top is not none
      _ = @press("x")
    }
    :escapes => if wish.top is not none {
      wish.is_to_reap = false
      if @press(escape).contains("Pick the top") { wish = Wish {} }
    }
    :refreshes => _ = @press(ctrl_r)
    :waits(time) => _ = @wait([100ms, 600ms, 5s][time % 3])
    :forks(_, _) | :is_replaced(_) if others.is_empty() => {}
    :forks(pick, temper) => ProcessTable.fork(others[pick % others.size], temper)
    :is_replaced(pick) => {
      pid = others[pick % others.size].id.pid
      ProcessTable.exit(pid)
      ProcessTable.start(row(pid, 1, "newcomer {turn}", start_time: 100 + turn))
    }
  }
}

test "whatever is typed, only the job on the screen is signaled, from x until Esc" (
  steps: Steps,
  starts_at_leaf: Bool,
) {
  var screen = Screen.new(), wish = Wish {}
  if starts_at_leaf {
    _ = screen.press("cc main")
    screen.enter(edit wish)
  }

  for turn, step in steps {
    earlier = ProcessControl.signal_exact.calls.size
    screen.act(step, edit wish, turn)
    for call in ProcessControl.signal_exact.calls[earlier..] {
      expect (wish.is_to_reap or (step is :escapes and call.args.what is :cont))
        and wish.top is some(top)
        and ProcessTable.stems_from(id(call.args.pid, call.args.start_time), top)
    }

    expect wish.is_to_reap or ProcessTable.suspended() == []
  }
}

test "the list opens with what each process is using now" {
  for pid in [31, 32] { start_aged(pid, "worker") }
  ProcessTable.set_cpu(32, 150)
  (ProcessTable.users[31], ProcessTable.users[32]) = (65534, 1234)
  ProcessTable.memory_kib[32] = 10_240
  var screen = Screen.new()
  expect screen.press("worker").contains("PID  Parent User         CPU Memory   Age Command")
  expect screen.row(31) == "31 1 nobody 0 1000K 1h worker"
  expect screen.row(32) == "32 1 1234 150 10M 1h worker"
}

test "figures refresh about every second, without a scan" {
  start_aged(31, "worker")
  var screen = Screen.new()
  _ = screen.press("worker")
  for percent in [100, 0, 40] {
    ProcessTable.set_cpu(31, percent)
    _ = screen.wait(2300ms)
    expect screen.row(31) == "31 1 root {percent} 1000K 1h worker"
  }

  expect ProcessTable.scan.calls.size == 1
}

test "a process that a rescan finds has figures at once" {
  var screen = Screen.new()
  start_aged(31, "worker", age: 400ms)
  _ = screen.press("worker" + ctrl_r)
  expect screen.row(31) == "31 1 root 0 1000K 0s worker"
}

test "a process that exits keeps its row, and never shows the figures of one that takes its ID" {
  for pid in 31..=33 { start_aged(pid, "sleep 60") }
  var screen = Screen.new()
  _ = screen.press("sleep" + down)
  exited = ProcessTable.find(32) else panic("it was just started")
  ProcessTable.exit(32)
  if each(false, true) {
    ProcessTable.start(Entry { ..exited, is_alive: false })
  } else {
    start_aged(32, "yes", age: 0s)
    ProcessTable.set_cpu(32, 100)
  }

  for _ in 0..30 {
    _ = screen.wait(100ms)
    expect screen.row(32) is "32 1 root 0 1000K 1h sleep 60" | "32 1 gone sleep 60"
  }

  _ = screen.press("\r")
  expect screen.wait(3s).contains("Process 32 has exited.") and screen.app.target is none
  expect screen.row(32) == "32 1 gone sleep 60"
  expect screen.pids() == [31, 32, 33] and screen.selected_pid() == 32
  _ = screen.press(ctrl_r)
  expect screen.pids() == [31, 33]
}

test "figures that can't be read neither hide a process nor stop a walk" {
  for _ in 0..200 { ProcessTable.measure.answer_next(:unreadable) }
  var screen = Screen.new()
  expect screen.row(10) == "10 1 - - - - make all"
  _ = screen.press("make\rx")
  _ = screen.wait(30s)
  expect ProcessTable.log() == "term 13, term 12, term 11, term 10, kill 13"
}

test "the tree has figures and totals for the job's living processes" {
  start_nightly(parent: 1, session: 40)
  ProcessTable.start(in_group(50, row(52, 1, "sleep 61", start_time: 7), session: 40))
  _ = tasks.sleep(1s)  // The simulated machine has only just started.
  start_aged(61, "yes", age: 0s, parent: 50)
  ProcessTable.start(Entry { ..row(62, 50, "[done]", start_time: 8), is_alive: false })
  for (pid, percent) in [(50, 20), (52, 100), (61, 100)] { ProcessTable.set_cpu(pid, percent) }
  ProcessTable.memory_kib[61] = 20_000
  var screen = Screen.new()
  text = screen.press("nightly\r")
  expect text.contains("Process 50 ─ Total CPU 120, memory 21M") and text.contains("52 (sleep 61)")
  expect screen.row(61) == "61 running root 100 19M 0s ├ yes"
  expect screen.row(62) == "62 zombie └ [done]"

  ProcessTable.set_cpu(61, 50)
  expect screen.wait(1300ms).contains("Total CPU 70,")
  _ = screen.press("x")
  expect screen.wait(1s).contains("Total CPU 0, memory 0K") and screen.row(61) == "61 exited yes"
}

test "on coming back, the list shows what's used now, and not since it was left" {
  start_aged(31, "maker")
  var screen = Screen.new()
  _ = screen.press("make all\r")
  _ = screen.wait(10s)
  ProcessTable.set_cpu(31, 100)
  _ = screen.wait(1300ms)
  _ = screen.press(escape)
  _ = screen.press("\x15")
  expect screen.row(31) == "31 1 root 100 1000K 1h maker"
}

test "Tab finds the worker that spins, and then the one that's largest" {
  for pid in 31..=34 { start_aged(pid, "worker") }
  ProcessTable.set_cpu(33, 100)
  var screen = Screen.new()
  text = screen.press("worker" + down)
  expect text.contains("by best match.") and text.contains("tab order")
  expect screen.press("\t").contains("4 of 11 processes, by CPU.")
  expect screen.pids() == [33, 31, 32, 34] and screen.selected_pid() == 33
  expect screen.row(33).contains("root 100 ") and screen.row(31).contains("root 0 ")

  ProcessTable.set_cpu(33, 0)
  ProcessTable.memory_kib[32] = 1000 + 200 * 1024
  _ = screen.wait(3s)
  expect screen.row(33).contains("root 0 ") and screen.row(32).contains(" 200M ")
  expect screen.pids() == [33, 31, 32, 34] and screen.selected_pid() == 33

  expect screen.press("\t").contains("by memory.") and screen.pids() == [32, 31, 33, 34]
  expect screen.press("\t").contains("by best match.") and screen.pids() == [31, 32, 33, 34]
}

test "the order lasts, and is applied afresh at a search, a rescan and coming back" {
  for pid in 31..=33 { start_aged(pid, "worker") }
  var screen = Screen.new()
  _ = screen.press("work\t")
  ProcessTable.set_cpu(32, 100)
  _ = screen.wait(3s)
  expect screen.pids() == [31, 32, 33]
  expect screen.press(each("e", ctrl_r, "\r" + escape)).contains("by CPU.")
  expect screen.pids() == [32, 31, 33]
}

test "a process's ID puts it first in every order" {
  for (pid, command) in [(4312, "sleep 60"), (4400, "sleep 4312"), (43120, "sleep 61")] {
    start_aged(pid, command)
  }

  ProcessTable.set_cpu(4400, 100)
  ProcessTable.memory_kib[4400] = 5000
  var screen = Screen.new()
  _ = screen.press("4312" + "\t".repeat(each(0..3)))
  expect screen.pids() == [4312, 4400]
  expect screen.press("\r").contains("Process 4312 ")
}

test "a long command is cut so that its match shows, at any width" {
  for (pid, main) in [(31, "QueueWorker"), (32, "WebServer")] {
    start_aged(pid, "java -cp {"lib/a.jar:".repeat(500)} com.shop.{main}")
  }

  var screen = Screen.new()
  screen.session.resize((each(42..=80), 14))
  expect screen.press("java").contains("java -cp lib/a.jar:")
  _ = screen.press("\x15QueueWorker")
  expect screen.pids() == [31]
  expect screen.row(31).contains(" …") and screen.row(31).ends_with("com.shop.QueueWorker")
  expect screen.frame().runs()[4].any(run => run.text == "QueueWorker" and run.style.color is :cyan)
}

test "the heading has the parent that the picked process had when it was last seen" {
  var screen = Screen.new()
  expect screen.press("cc main\r").contains("Parent 11: sh -c cc")
  ProcessTable.exit(11)
  expect screen.wait(1s).contains("Parent 1: init")
}

test "the heading keeps the parent once the picked process has exited" {
  var screen = Screen.new()
  _ = screen.press("cc main\r")
  ProcessTable.exit(12)
  zombie = Entry { ..row(12, 20), is_alive: false }
  ProcessTable.start(each(zombie, row(12, 20, start_time: 9)))
  expect screen.wait(1s).contains("Parent 11: sh -c cc")
}

test "the heading says if the parent can't be seen" {
  ProcessTable.start(row(30, 29, "hidden's child"))
  if each(false, true) { ProcessTable.start(row(29, 1, "newcomer", start_time: 9)) }
  var screen = Screen.new()
  expect screen.press("hidden\r").contains("Parent 29 can't be seen.")
  _ = screen.press(escape)
  expect screen.press("\x15init\r").contains("No parent can be seen.")
}

test "Left and Right move between a worker and what started it, and x reaps only what's shown" {
  ProcessTable.start(in_group(50, row(50, 1, "make -j2"), session: 50))
  for pid in [51, 53] {
    ProcessTable.start(in_group(50, row(pid, 50, "sh -c yes > /dev/null; true"), session: 50))
    ProcessTable.start(in_group(50, row(pid + 1, pid, "yes"), session: 50))
    ProcessTable.set_cpu(pid + 1, 100)
  }

  var screen = Screen.new()
  var text = screen.press("yes\r")
  expect screen.pids() == [52] and text.contains("left parent  right undo")
  expect screen.press(right) == text
  expect screen.press(left).contains("Parent 50: make -j2") and screen.pids() == [51, 52]
  text = screen.press(left)
  expect text.contains("Process 50 ─ Total CPU 200,") and text.contains("5 processes are running")

  _ = screen.press(left)
  text = screen.wait(3s)
  expect text.contains("Can't move to process 1") and text.contains("Process 50 ")
  expect not screen.press(right).contains("Can't") and screen.pids() == [51, 52]
  _ = screen.press("x")
  expect screen.wait(10s).contains("2 asked to stop, 0 forced")

  text = screen.press(left)
  expect text.contains("3 processes are running") and screen.pids() == [50, 53, 54]
  _ = screen.wait(10s)
  expect ProcessTable.full_log() == "stop 52, stop 51, term 52, term 51, cont 52, cont 51"
}

test "neither key moves during a walk, and a move forgets the grace periods" {
  ProcessTable.start(row(50, 1, "bash nightly.sh"), :stubborn)
  ProcessTable.start(row(51, 50, "sleep 60"), :stubborn)
  var screen = Screen.new(grace: 2s)
  _ = screen.press("sleep\rx" + left)
  expect screen.wait(1s).contains("Process 51 ")
  _ = screen.press(escape)
  expect screen.press(left).contains("Process 50 ") and screen.row(51).starts_with("51 running")
  _ = screen.wait(2s)
  expect ProcessTable.full_log() == "term 51"

  expect screen.press("x" + right).contains("Process 50 ")
  _ = screen.wait(1700ms)
  expect ProcessTable.log() == "term 51, term 51, term 50"
  _ = screen.wait(600ms)
  expect ProcessTable.log() == "term 51, term 51, term 50, kill 51, kill 50"
}

test "a move forgets the orphans that were followed" {
  var screen = Screen.new()
  _ = screen.press("cc main\r" + left + left)
  ProcessTable.start(row(14, 13, "collect2"))
  _ = screen.wait(1s)
  ProcessTable.exit(13)
  _ = screen.wait(1s)
  expect screen.pids() == [10, 11, 12, 14]
  _ = screen.press(right + left + "x")
  expect ProcessTable.log() == "term 12, term 11, term 10"
}

test "there's no moving to a process that has exited, whatever now has its ID" {
  var screen = Screen.new()
  _ = screen.press("cc main\r" + left)
  (key, pid, parent) = each((left, 10, 1), (right, 12, 11))
  ProcessTable.exit(pid)
  match each(0..3) {
    0 => ProcessTable.start(row(pid, parent, "newcomer", start_time: 9))
    1 => ProcessTable.start(Entry { ..row(pid, parent), is_alive: false })
    else => {}
  }

  _ = screen.press(key)
  text = screen.wait(2s)
  expect text.contains("Can't move to process {pid}, which has exited.")
  expect text.contains("Process 11 ") and screen.app.target?.top.id == id(11)
  expect not screen.press(escape).contains("Can't")
}

test "there's no moving to a parent that can't be seen, or when a scan fails" {
  ProcessTable.start(row(30, 29, "hidden's child"))
  ProcessTable.start(row(31, 30, "worker"))
  var screen = Screen.new()
  _ = screen.press("worker\r")
  ProcessTable.scan.answer_next(:failed("no /proc"))
  expect screen.press(left).contains("Can't read the process table") and screen.pids() == [31]
  expect screen.press(left + left).contains("a parent that can't be seen")
  expect screen.pids() == [30, 31]
  expect screen.press(right + right).contains("Process 31 ")
}

test "going back to the list forgets the moves" {
  var screen = Screen.new()
  expect screen.press("cc main\r" + left).contains("Process 11 ")
  _ = screen.press(escape)
  expect screen.press("\x15make\r" + right).contains("Process 10 ")
}

test "Tab shows the top row, however far the list was scrolled" {
  for pid in 101..=150 { start_aged(pid, "worker") }
  ProcessTable.set_cpu(120, 100)
  var screen = Screen.new()
  _ = screen.press(each(down, "\x1b[<65;5;6M").repeat(40))
  expect not screen.pids().has(1)
  _ = screen.wait(2s)
  expect not screen.pids().has(1)
  _ = screen.press("\t")
  expect screen.pids()[0] == 120 and screen.selected_pid() == 120
}

test "Up and Down choose which of the matches is reaped" {
  var screen = Screen.with_script([7001, 7002, 7003])
  _ = screen.press("sleep 700")
  expect screen.pids() == [51, 52, 53]
  _ = screen.press(down + down + up + "\rx")
  expect screen.wait(1s).contains("The whole tree has exited: 1 asked to stop, 0 forced.")
  expect ProcessTable.full_log() == "term 52"
}

test "a long tree scrolls under its heading, and x still reaps all of it" {
  var screen = Screen.with_script(List.filled_by(40, at => 7001 + at))
  var text = screen.press("job.sh\r")
  expect text.contains("sleep 7001") and not text.contains("sleep 7040")
  text = screen.press(down.repeat(40))
  expect text.contains("sleep 7040") and not text.contains("sleep 7001")
  expect text.contains("Process 50 ")
  _ = screen.press("x")
  expect screen.wait(1s).contains("The whole tree has exited: 41 asked to stop, 0 forced.")
}

test "with no grace period, each process is still asked before any is forced" {
  var screen = Screen.with_script([60], :stubborn, grace: 0s)
  _ = screen.press("job.sh\rx")
  text = screen.wait(1s)
  expect ProcessTable.log() == "term 51, term 50, kill 51, kill 50"
  expect text.contains("The whole tree has exited: 2 asked to stop, 2 forced.")
  expect has_row(text, "50 killed", "bash job.sh") and has_row(text, "51 killed", "sleep 60")
}

test "a job that ends by itself can no longer be reaped" {
  var screen = Screen.with_script([60])
  expect screen.press("job.sh\r").contains("x reap")
  for pid in [51, 50] { ProcessTable.exit(pid) }
  text = screen.wait(1s)
  expect text.contains("The whole tree has exited: 0 asked to stop, 0 forced.")
  expect not text.contains("x reap")
  _ = screen.press("x")
  _ = screen.wait(1s)
  expect ProcessControl.signal_exact never called
}
