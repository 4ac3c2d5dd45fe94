// The keys that start and stop a walk, go back and quit.
import unix { FakeProcess, Process }
import ./process_table { ProcessTable }
import ./snapshot { Id }
import ./testing/kernel { FakeKernel, Temper }
import ./testing/samples { id, row }
import ./testing/screen { Screen, ctrl_r, down, escape, has_row, left, right }

with Process = FakeProcess.new(), ProcessTable, ProcessControl = FakeKernel.new()

// Every ASCII key, and what else a terminal sends: other keys, the mouse, focus and a paste.
const inputs: List<Text> = List.filled_by(128, code => "{Char(u8(code))}") + [
  down,
  left,
  right,
  "\x1bOP",
  "\x1b[6~",
  "é",
  "\x1b[<0;5;5M",
  "\x1b[<64;5;5M",
  "\x1b[O",
  "\x1b[200~x\x1b[201~",
]

// What the user or the machine does next.
type Step =
  | types(u8)
  | goes_down
  | reorders
  | enters
  | moves_up
  | moves_back
  | reaps
  | escapes
  | refreshes
  | waits(u8)
  | forks(u8, Temper)
  | is_replaced(u8)

type Steps = List<Step> where it.size <= 30

// What the user has asked for, going by the keys and the screen alone.
data Wish { top: Id? = none, is_to_reap: Bool = false, trail: List<Id> = [] }

fn Screen.enter(edit self, edit wish: Wish) {
  highlighted_row = ui.highlighted_text(@frame())
  if @press("\r").contains("Pick the top") or wish.top is not none { return }
  pid = highlighted_row.words().filter_map(word => word.to_int()).first() else panic("it has no ID")
  top = ProcessTable.find(pid) else panic("a process that has gone was opened")
  expect highlighted_row.contains(top.command)
  wish.top = top.id
}

// Returns the process ID that follows `label` in the heading.
fn pid_after(label: Str, text: Str) -> Int? {
  (try (try text.cut_text(label).1).words().first()).trim_suffix(":").to_int()
}

fn Screen.move(edit self, edit wish: Wish, key: Str) {
  top = wish.top else return
  earlier = @frame().text()
  pid = pid_after("Process ", @press(key)) else panic("a tree is still shown")
  if pid == top.pid { return }

  moved = ProcessTable.find(pid)?.id else panic("it moved to a process that has gone")
  expect pid != 1 and not earlier.contains("stop the walk")
  if key == left {
    expect pid == pid_after("Parent ", earlier) and ProcessTable.stems_from(top, moved)
    wish.trail.push(top)
  } else {
    expect wish.trail.pop() == moved
  }

  (wish.top, wish.is_to_reap) = (moved, false)
}

fn Screen.act(edit self, step: Step, edit wish: Wish, turn: Size) {
  others = ProcessTable.rows.filter(entry => entry.id.pid != 1 and entry.id.pid != 4242)
  match step {
    :types(pick) => _ = @press(["m", "c", "s", "\x7f"][pick % 4])
    :goes_down => _ = @press(down)
    :reorders => _ = @press("\t")
    :enters => @enter(edit wish)
    :moves_up => @move(edit wish, left)
    :moves_back => @move(edit wish, right)
    :reaps => {
      wish.is_to_reap = wish.top is not none
      _ = @press("x")
    }
    :escapes => if wish.top is not none {
      wish.is_to_reap = false
      if @press(escape).contains("Pick the top") { wish = Wish {} }
    }
    :refreshes => _ = @press(ctrl_r)
    :waits(time) => _ = @wait([100ms, 600ms, 5s][time % 3])
    :forks(_, _) | :is_replaced(_) if others.is_empty() => {}
    :forks(pick, temper) => ProcessTable.fork(others[pick % others.size], temper)
    :is_replaced(pick) => {
      pid = others[pick % others.size].id.pid
      ProcessTable.exit(pid)
      ProcessTable.start(row(pid, 1, "newcomer {turn}", start_time: 100 + turn))
    }
  }
}

test "Enter shows the tree, and Esc goes back" {
  var screen = Screen.new()
  expect screen.press("").contains("show its tree")
  text = screen.press("make\r")
  expect text.contains("4 processes are running") and not text.contains("sshd")
  expect text.contains("├ sh -c cc")
    and text.contains("│ └ cc main.c")
    and text.contains("└ ld main.o")
  expect screen.press(escape).contains("1 of 7 processes")
}

test "x reaps the tree, and forces what outlasts the grace period" {
  var screen = Screen.new()
  _ = screen.press("make\r")
  _ = screen.wait(10s)
  expect ProcessControl.signal_exact never called

  _ = screen.press("x")
  expect ProcessTable.log() == "term 13, term 12, term 11, term 10"
  var text = screen.wait(2500ms)
  expect has_row(text, "13 asked, 3s left", "ld main.o") and text.contains("12 exited")

  text = screen.wait(3s)
  expect ProcessTable.log() == "term 13, term 12, term 11, term 10, kill 13"
  expect text.contains("The whole tree has exited: 4 asked to stop, 1 forced.")
  expect text.contains("13 killed") and ProcessTable.pids() == [1, 20, 4242]
}

test "with no grace period, each process is still asked before any is forced" {
  var screen = Screen.with_script([60], :stubborn, grace: 0s)
  _ = screen.press("job.sh\rx")
  text = screen.wait(1s)
  expect ProcessTable.log() == "term 51, term 50, kill 51, kill 50"
  expect text.contains("The whole tree has exited: 2 asked to stop, 2 forced.")
  expect has_row(text, "50 killed", "bash job.sh") and has_row(text, "51 killed", "sleep 60")
}

test "nothing but x starts a walk" {
  keys = each("", escape) + inputs[each(0..inputs.size)]
  var screen = Screen.new()
  expect screen.press("make\r").contains("x reap")
  _ = screen.press(keys)
  _ = screen.wait(600ms)
  expect ProcessTable.sent.is_empty() == (keys != "x")
}

test "a job that ends by itself can no longer be reaped" {
  var screen = Screen.with_script([60])
  expect screen.press("job.sh\r").contains("x reap")
  for pid in [51, 50] { ProcessTable.exit(pid) }
  text = screen.wait(1s)
  expect text.contains("The whole tree has exited: 0 asked to stop, 0 forced.")
  expect not text.contains("x reap")
  _ = screen.press("x")
  _ = screen.wait(1s)
  expect ProcessControl.signal_exact never called
}

test "a tree with the reaper or process 1 in it can't be reaped" {
  var screen = Screen.new()
  _ = screen.press(each("init", "sshd", "reaper") + "\rx")
  expect screen.wait(10s).contains("This tree can't be reaped")
  expect ProcessControl.signal_exact never called
}

test "a walk doesn't go on if the reaper turns out to be in the tree" {
  var screen = Screen.new()

  // The reaper's parent exits during a scan, and then a subreaper in the job takes it in.
  ProcessTable.exit(4242)
  ProcessTable.start(row(4242, 21, "reaper"))
  expect screen.press("make\r").contains("x reap")
  if each(false, true) { _ = screen.press("x") }
  sent = ProcessTable.log()
  ProcessTable.exit(4242)
  ProcessTable.start(row(4242, 13, "reaper"))
  ProcessTable.start(row(14, 13, "bash"))

  _ = screen.press("x")
  expect screen.wait(10s).contains("This tree can't be reaped") and ProcessTable.log() == sent
}

test "nothing is signaled from an old snapshot when a scan fails" {
  var screen = Screen.new()
  _ = screen.press("make\r")
  ProcessTable.scan.answer_next(:failed("no /proc"))
  expect screen.press("x").contains("Can't read") and ProcessControl.signal_exact never called
  _ = screen.wait(6s)
  expect ProcessTable.pids() == [1, 20, 4242]
}

test "Esc stops the walk, and x takes it up again" {
  var screen = Screen.new()
  _ = screen.press("make\rx")
  sent = ProcessTable.sent.size
  _ = screen.press(escape + each("", "q", "\r"))
  expect screen.wait(10s).contains("asked, overdue") and ProcessTable.sent.size == sent
  _ = screen.press("x")
  expect ProcessTable.pids() == [1, 20, 4242]
}

test "Esc stops the walk, whatever follows it at once" {
  var screen = Screen.new()
  ProcessTable.tempers[12] = :foreign
  expect screen.press("make\rx").contains("Held up")
  _ = screen.press(escape + inputs[each(0..inputs.size)])
  ProcessTable.exit(12)
  _ = screen.wait(600ms)
  expect ProcessTable.log() == "term 13"
}

test "Esc goes back though a search follows it at once, and its x reaps nothing" {
  ProcessTable.start(row(30, 1, "sleep 60"))
  var screen = Screen.new()
  expect screen.press("sleep 60\r").contains("x reap")
  word = each("nginx", "xterm")
  text = screen.press(escape + word)
  expect text.contains("Pick the top process") and text.contains("sleep 60{word}")
  expect ProcessControl.signal_exact never called
}

test "Esc goes back, whatever follows it at once" {
  var screen = Screen.new()
  _ = screen.press("make\r")
  _ = screen.press(escape + inputs[each(0..inputs.size)])
  expect screen.app.target is none
}

test "Alt still edits the search in the list, and doesn't quit" {
  var screen = Screen.new()
  expect screen.press("cc main\x1bb\x1bdld\x1bn").contains("│cc ld ")
  expect not screen.session.has_quit()
}

test "Esc quits from the list" {
  var screen = Screen.new()
  _ = screen.press(escape)
  expect screen.session.has_quit()
}

test "q quits from the tree, but not during a walk" {
  var screen = Screen.new()
  _ = screen.press("make\rxq")
  expect not screen.session.has_quit()
  _ = screen.press(escape)
  _ = screen.press("q")
  expect screen.session.has_quit()
}

test "whatever is typed, only the job on the screen is signaled, from x until Esc" (
  steps: Steps,
  starts_at_leaf: Bool,
) {
  var screen = Screen.new(), wish = Wish {}
  if starts_at_leaf {
    _ = screen.press("cc main")
    screen.enter(edit wish)
  }

  for turn, step in steps {
    earlier = ProcessControl.signal_exact.calls.size
    screen.act(step, edit wish, turn)
    for call in ProcessControl.signal_exact.calls[earlier..] {
      expect (wish.is_to_reap or (step is :escapes and call.args.what is :cont))
        and wish.top is some(top)
        and ProcessTable.stems_from(id(call.args.pid, call.args.start_time), top)
    }

    expect wish.is_to_reap or ProcessTable.suspended() == []
  }
}
