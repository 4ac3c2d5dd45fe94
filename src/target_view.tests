// What the tree's screen shows: its heading, each row's state, and the names of strays.
import sim
import unix { FakeProcess, Process, ProcessControl }
import ./process_table { ProcessTable }
import ./testing/kernel { FakeKernel }
import ./testing/samples { in_group, row }
import ./testing/screen { Screen, down, escape, has_row, left, start_nightly }

with Process = FakeProcess.new(), ProcessTable, ProcessControl = FakeKernel.new()

// Up to about the longest Duration.
type Seconds = Int where 1 <= it <= 1 << 40
type Commands = List<Text> where it.size <= 40

test "the tree is kept up to date" {
  var screen = Screen.new()
  _ = screen.press("make\r")
  ProcessTable.exit(11)
  ProcessTable.start(row(14, 12, "as main.s"))
  text = screen.wait(1s)
  expect text.contains("└ as main.s") and not text.contains("sh -c cc")
}

test "a long tree scrolls under its heading, and x still reaps all of it" {
  var screen = Screen.with_script(List.filled_by(40, at => 7001 + at))
  var text = screen.press("job.sh\r")
  expect text.contains("sleep 7001") and not text.contains("sleep 7040")
  text = screen.press(down.repeat(40))
  expect text.contains("sleep 7040") and not text.contains("sleep 7001")
  expect text.contains("Process 50 ")
  _ = screen.press("x")
  expect screen.wait(1s).contains("The whole tree has exited: 41 asked to stop, 0 forced.")
}

test "the heading has the parent that the picked process had when it was last seen" {
  var screen = Screen.new()
  expect screen.press("cc main\r").contains("Parent 11: sh -c cc")
  ProcessTable.exit(11)
  expect screen.wait(1s).contains("Parent 1: init")
}

test "the heading keeps the parent once the picked process has exited" {
  var screen = Screen.new()
  _ = screen.press("cc main\r")
  ProcessTable.exit(12)
  zombie = Entry { ..row(12, 20), is_alive: false }
  ProcessTable.start(each(zombie, row(12, 20, start_time: 9)))
  expect screen.wait(1s).contains("Parent 11: sh -c cc")
}

test "the heading says if the parent can't be seen" {
  ProcessTable.start(row(30, 29, "hidden's child"))
  if each(false, true) { ProcessTable.start(row(29, 1, "newcomer", start_time: 9)) }
  var screen = Screen.new()
  expect screen.press("hidden\r").contains("Parent 29 can't be seen.")
  _ = screen.press(escape)
  expect screen.press("\x15init\r").contains("No parent can be seen.")
}

test "a countdown of over 100 seconds is shown whole" {
  var screen = Screen.new(grace: 120s)
  _ = screen.press("make\rx")
  expect has_row(screen.wait(1500ms), "13 asked, 119s left", "ld main.o")
}

test "the countdown can be read for any grace period" (seconds: Seconds) {
  sim.set_max_delay(0ms)  // This test depends on exact times.
  var screen = Screen.new(grace: Duration.from_seconds(seconds))
  text = screen.press("make\rx")
  expect text.contains("13 asked, {seconds}s left ") and text.contains(" ld main.o")
}

test "a process that can't be signaled is shown" {
  var screen = Screen.new()
  ProcessTable.tempers[12] = :foreign
  text = screen.press("make\rx")
  expect text.contains("Held up by a process that can't be signaled")
  expect text.contains("12 not permitted") and text.contains("10 held up")
}

test "a walk is no longer held up once the process that can't be signaled has gone" {
  var screen = Screen.new()
  ProcessTable.tempers[10] = :foreign
  expect screen.press("make\rx").contains("Held up")
  ProcessTable.exit(10)
  expect screen.wait(1s).contains("Reaping. 1 process is running.")
}

test "a signaled process that's now a zombie is shown as it was" {
  var screen = Screen.new()
  _ = screen.press("make\rx")
  ProcessTable.exit(13)
  ProcessTable.start(Entry { ..row(13, 1, "[ld]"), is_alive: false })
  text = screen.wait(1s)
  expect has_row(text, "13 exited", "ld main.o") and text.contains("The whole tree has exited")
}

test "several orphans are all named" {
  start_nightly(parent: 1, session: 40)
  for pid in 71..=75 {
    ProcessTable.start(in_group(50, row(pid, 1, "rsync -a /srv /mnt", start_time: 7), session: 40))
  }

  var screen = Screen.new()
  text = screen.press("nightly\r")
  for pid in 71..=75 { expect text.contains("{pid} (rsync -a /srv /mnt)") }
}

test "every orphan's ID can be read, and so can the tree" (commands: Commands, extra: (u8, u8)) {
  start_nightly(parent: 1, session: 40)
  for at, command in commands {
    ProcessTable.start(in_group(50, row(70_000 + at, 1, command, start_time: 7), session: 40))
  }

  var screen = Screen.new()
  _ = screen.press("bash nightly.sh\r")
  screen.session.resize((50 + extra.0 % 64, 12 + extra.1 % 16))
  var seen = screen.press("")
  expect has_row(seen, "50 running", "bash nightly.sh") and seen.contains("x reap")
  for _ in 0..=commands.size { seen += screen.press(down) }
  for at in 0..commands.size { expect seen.contains("{70_000 + at} ") }
}

test "the tree keeps a row on a small screen, though the key help takes two" {
  start_nightly(parent: 1, session: 40)
  for pid in 71..=99 {
    ProcessTable.start(in_group(50, row(pid, 1, "sleep 61", start_time: 7), session: 40))
  }

  var screen = Screen.new()
  screen.session.resize((50, 12))
  expect has_row(screen.press("nightly\r"), "50 running", "bash nightly.sh")
  expect has_row(screen.press(left), "50 running", "bash nightly.sh")
}

test "the orphans that don't fit above the tree are listed after it" {
  start_nightly(parent: 1, session: 40)
  for pid in 1001..=3000 {
    ProcessTable.start(in_group(50, row(pid, 1, "sleep 61", start_time: 7), session: 40))
  }

  var screen = Screen.new()
  screen.session.resize((80, 15))
  text = screen.press("nightly\r")
  expect text.contains("1014 (sleep 61),") and text.contains("1986 more, listed below")
  expect text.contains("2 processes are running") and has_row(text, "1015 left alone", "sleep 61")
  expect screen.press("\x1b[F").contains("3000 left alone")
}
