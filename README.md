# Process Tree Reaper

The reaper stops a runaway job on Linux, along with everything that the job started, and leaves unrelated processes alone. You pick the job's top process in a terminal, look over its tree, and press `x`. The reaper *asks* each process to stop with SIGTERM, children before their parents. It then *forces*, with SIGKILL, any that's still there after a *grace period*. It keeps looking as it goes, so it also catches children that fork or are re-parented meanwhile.

## Try it
Run these commands in the project's folder. They build the reaper, start a harmless job of three processes, and open the list of processes.

    stet build
    bash -c 'sleep 600 & sleep 600 & wait' harmless-job &
    tmp/main

1. Type `harmless-job`. The job's `bash` comes to the top of the list.
2. Press Enter. The tree shows that `bash` with its two `sleep` commands, and the heading says "3 processes are running. The grace period is 5s." Nothing has been signaled yet.
3. Press `x` to reap the job. The heading then gives the *tally*: "The whole tree has exited: 3 asked to stop, 0 forced." So all three were sent SIGTERM, and none needed SIGKILL.
4. Press `q` to quit.

To give each process longer, run `tmp/main --grace 30s`. To reap another user's processes, run the reaper as root.

| Screen | Keys |
|-|-|
| The list | Type to search, Up and Down to select, Tab to change the order, Enter to show the tree, Ctrl-R to rescan, Esc to quit |
| The tree | `x` to reap, Left to move to the parent, Right to undo that, Up and Down to scroll, Esc to go back, `q` to quit |
| While reaping | Esc to stop reaping, which `x` takes up again |

Ctrl-C quits from anywhere.

## What you can rely on
The Stet compiler proves these rules for every table of processes that the reaper could read:
- Only `x` starts reaping, and only the job that you picked is asked or forced. Once the reaper has read your Esc, it asks and forces nothing more until the next `x`.
- No process is asked or forced until each of its living descendants in that table has been asked, or has turned out to be gone.
- No process is forced until its grace period has passed since it was asked.
- No signal goes to process 1 or to the reaper. Each is addressed by both process ID and start time, which tells a process from a later one that has its ID.

Other things are only tested. Those include reading the table from /proc, that each process which is taken for the job's really was started by it, that reaping comes to an end, that a script gets to finish cleaning up, and what the screens show. [The last section](#what-is-proved-and-tested-in-full) has the full lists.

The rest of this page is the fine print.

## Words
- A *scan* is one reading of the process table from /proc.
- The *job* is the process that you picked, which is its *top*, and all that can be traced to it. A *member* is a process of the job, and an *outsider* is any other living process.
- An *orphan* is a process whose parent has exited. One that may or may not be the job's is *named* on the screen, and never signaled.
- A *walk* is the reaping of a job, from `x` until nothing in it is alive or you stop it.
- A *pass* is one step of a walk. It scans, and sends the signals that are due. It *suspends* the job with SIGSTOP while it does that, and then *wakes* it with SIGCONT. A few processes are *left running* instead, because suspending them would do harm.
- A process is *late* if it's first found more than one grace period after the *first round* of asking, which is the first pass since `x` that asked anything.
- A *cleanup* is what a process runs after it has been asked, such as the commands in a script's trap.
- A process is *held up* if one below it can't be signaled.
- A process *hands over* when it forks a successor and exits.
- A *hangup* is the SIGHUP that the kernel sends when a terminal's session ends, or when a process group with a suspended process is cut off from its session.

## Limits
These are roughly in the order in which you're likely to meet them.

### A cleanup may not finish
- **A script's EXIT trap often doesn't finish under `make` or `timeout`,** or if it logs through `tee`. Killing its process group does no better.
- **A wrapper that leads a terminal, as in a tmux pane, hangs that up by exiting.** That can cost its script's cleanup.
- **A cleanup is asked as soon as it's orphaned.** That goes for a command that the script doesn't wait for, and even for one that it waits for through a pipe.
- Going back to the list forgets who was asked, so reaping the job again asks its cleanup too.
- A script that's asked after the first round has less time, since what it starts may be late.
- **The reaper can't tell cleanup from other work,** since it knows a cleanup only by where it is in the tree. A script that survives SIGTERM and runs its next command has that spared too, as does a supervisor that replaces its workers.

### Suspending has side effects
- **A shell may report the job as stopped,** take its terminal back, and go on to the next command on its line, if the job's top doesn't handle SIGTERM or is being forced. A cleanup below such a top has no terminal, as after a plain `kill`, and if it sets the terminal before the top has died, it's hung up.
- **The kernel may hang up a process group.** If the last process that ties a group to its session exits while another is suspended, as the top of a shell's job can, the group gets SIGHUP and SIGCONT. That can end a process before its grace period does, or reach an orphan there that's only named.
- **That hangup can cost workers their cleanup without warning, even if they're few.** A top that's left running causes it by exiting in the moment before its children are woken. Under a foreground script with `trap exit TERM` and four workers, a cleanup was lost in 4 walks of 12 on a busy machine. With 100 workers, it was 12 of 12 on a quiet one.
- **A shell with job control that's in the job can go on too,** in the moment between its command being suspended and its own first signal. A script with `set -m` can then run its next line, or end without its cleanup. That was 1 walk in 300 on a quiet machine, and about 1 in 8 with every core busy.
- **A reaper that's killed can leave processes suspended.** SIGKILL can do that, and any other fatal signal that the reaper doesn't catch, such as SIGUSR1, can leave a late process so. `kill -CONT` wakes them. After Ctrl-Z, late ones stay suspended until the reaper is resumed.
- **A program that ran the job can still be left suspended,** if it follows its child's stops and shows none of the signs above, as `nsenter` does in the background or with no terminal. The reaper never signals it, but `kill -CONT` wakes it.
- **A shell with job control that's left running can go on as its cleanup runs out of time,** since that has to be asked before the shell is forced, and it sees the cleanup exit or be suspended.
- **A script or a supervisor that survives SIGHUP can go on for a moment,** if it's below a top that's left running and is forced first. The hangup can wake it and end its children just before its own SIGKILL. Under a picked shell, a script with `trap : HUP` ran its next line in 5 walks of 10 with every core busy.
- **A process that's left running, or suspended last, can fork after the last scan.** What it starts then is an orphan, which may not be traced. That takes one that forks by the clock, or for some other reason than that pass's signals.

### `x` reaps whichever job is on the screen
- **That holds straight after a refused Right too.** If you pressed Left to look at a parent, and the child has exited since, Right is refused, and `x` then reaps the parent's wider job.
- **Esc and then `[` or `O` is how an arrow or a function key starts.** If a search starts with one of those two, is typed straight after Esc, and goes on with anything but a small letter from `e` to `z`, it can be taken for such a key, as `OAuth` and `[bash]` are. The tree then stays open, and a later `x` reaps it. So wait for the list before you type either.
- A pass that's under way finishes after Esc, so it may still ask and force. That usually takes a fraction of a second, but longer if a scan hangs or the job won't keep still.

### The screen is a guide
- **CPU misses processes that start and end between readings,** so a job of many short commands can look idle.
- **The total counts shared memory more than once,** for each process that has it resident.
- **The heading keeps the command that was listed,** even if the process has gone on to run another. Its row shows the current one.
- Linux counts CPU time in hundredths of a second, so the first figure, from readings a quarter of a second apart, can be off by several percent. The first after Ctrl-Z is the average over the whole break.
- A very wide job's total CPU swings. On 4 busy cores, it showed from 194 to 519 for 1,000 spinning processes.
- Readings are further apart on a crowded machine. With 12,000 processes, each took a quarter of a second.
- A process whose first thread has exited shows "-" for memory. A user that's only in a directory service, such as LDAP, shows as a number.
- Searching is slow if command lines add up to hundreds of megabytes. With 200 of 1.8 MB each, it took over 30 seconds.

### Some processes can outlive the walk
"The whole tree has exited" is only about the processes that were traced. These can outlive it with no warning:
- **A helper that's started in a session of its own by a process that exits before the next scan,** as from its handler for SIGTERM.
- **An earlier orphan under a subreaper in the job's session.** A subreaper is a process that takes in orphans in place of process 1. The orphan then looks like its own child, so it can be neither reaped nor named.
- **A process that /proc hides from you,** as under `hidepid`. Its parent is signaled without it.
- **A process that forks and exits over and over,** faster than /proc can be read.
- **A process that keeps restarting itself from a second thread.** It can be taken for dead, which ends the walk early.

A job that won't keep still, because part of it can't be signaled, keeps being woken or forks while it's left running, is signaled anyway after 1 second and 5 scans of trying. What it's forking then may escape.

### An orphan can be misjudged
The table doesn't say who started an orphan. So some of the job's own helpers are only named, unless the job leads their session:
- One that's left in a group that the job never led is only named if nothing of the job's there exits between the same two scans. An example is `(sleep 61 &)` in a script that another script started.
- So is the successor of a process that hands over in such a group in the middle of a scan, which then shows both alive.
- So is any helper in a group where a scan has shown an outsider, even one that has since gone. A helper that's only named counts as an outsider.

For the same reason, a stranger can be taken for the job's, and be signaled, in two cases:
- Between two scans at most 10 seconds apart, one of the job's groups or sessions empties, its ID is reused, and the new leader forks and exits.
- The stranger is a new orphan in a group where no scan since the pick has shown an outsider, and either the job leads or led that group, or one of the job's there has just exited. That's a sibling which hands over so fast that every scan missed it, or one that moved itself into the group.

## How it works

### Finding the runaway
The list and the tree show each process's figures, rounded down. One that can't be read shows "-".

| Column | What it shows |
|-|-|
| User | The effective user's name in /etc/passwd, or else its number |
| CPU | The percent of one core that the process itself used between the last two readings, which can pass 100. With no earlier reading, it's the average since it started |
| Memory | The resident size: in K below 10M, in M below 10G, and else in G, by 1,024s |
| Age | The largest whole unit of s, m, h and d |

The tree's heading totals CPU and memory over the job's living processes, without named orphans. While Command would have under 24 columns, Age, User, Memory and CPU are dropped, in that order.

- **The list stays still.** Figures refresh about every second, but rows move only at a search, Tab, Ctrl-R or coming back to the list. Only the last two bring in new processes. Until then, one that has exited says "gone".
- **Tab** cycles through best match, CPU and memory. Equal values keep their match order, and rows without a value come last.
- **A search of only digits** puts the process with that PID first, in any order.
- **A long command** is cut so that the last character that matched still shows.
- **Left** in the tree picks the parent that's in the heading, even if the picked process has exited, and **Right** undoes that. Each picks afresh, and forgets the earlier job's orphans, grace periods and cleanups. Neither works during a walk, or moves to process 1 or to one that has exited or can't be seen.

In the tree, Esc counts however soon you type on, and so does Alt with a key. The characters go into the list's search, apart from the two that are under "Limits". During a walk, Esc only stops that, so an `x` that comes later takes it up again.

### Helpers that the job left behind
A helper that was orphaned before it was seen, as by `(sleep 61 &)`, is no longer under the process that started it.
- **It's shown in the tree and reaped,** with its descendants, if a process of the job leads its session, however long ago it was orphaned.
- **It also joins by its process group,** if it appears in one of the job's while the tree is shown, and its new parent is process 1 or outside its session. A process of the job has to lead or have led that group, or else one of the job's in it has to have exited since the previous scan. And no scan since the pick may have shown a living outsider there.
- **It's named, and never signaled,** if it can't be told who started it. That's a living process outside the job that shares a process group with one of the job's, started no earlier than the picked process, isn't its ancestor, and has a parent that's process 1 or outside its session. It's listed after "Left alone, but may be the job's" while it lives, also after the walk ends.
- **It can't be traced** if it moved to a session of its own and was orphaned before it was seen, as by `(setsid sleep 61 &)`. It's neither named nor signaled. The same goes for one that moved to a group of its own, in a session that the job doesn't lead.

### Scripts that clean up
A script can trap SIGTERM, and run a command that removes a lock or saves its work. A process is *cleaning up* while it hasn't been asked to stop, isn't late, and is under a living process of the job that has been asked but not forced. That covers the trap's command, and all that it starts.
- **It isn't asked to stop or suspended,** even after Esc and a second `x`. Its row says "cleaning up". The walk goes on while it lives, and it's only in the tally if it comes to be asked.
- **It has until the script's grace period ends.** Then it's asked, and the script is forced right after, on time. If the script exits first, whatever it leaves running is asked then. Either way, each gets a grace period of its own.

### Jobs that fight back
Whenever there's something to ask or force, the job is first suspended (SIGSTOP), along with what it forks meanwhile, and it's woken (SIGCONT) once that's done. So a supervisor can't replace its workers, or a script run its next line, before its own SIGTERM has arrived. Watching suspends nothing.
- A late process is asked but not woken, its row says "suspended", and it's forced when its own grace period ends. So a job that keeps handing over is gone after about two grace periods, or three if it passes for cleaning up.
- A job with just one living process isn't suspended unless that's late, so an editor keeps its terminal.
- A process that was already suspended is woken once it has been asked, so that it can save its work.
- Esc, a failed scan and quitting, also by Ctrl-C, SIGTERM or a hangup, wake all that the reaper suspended.

A parent can see that its child is suspended, so a few processes are *left running*, along with all that's above them. Their other children are still suspended, so a supervisor or a script that's left running doesn't see one exit before it's asked. A child that's in another group of the same session, as a shell's job is, is suspended last, just before the asking.
- **The picked process, if what ran it might suspend itself too,** as `script`, `su` and `sudo` do. The signs are that its parent catches or blocks Ctrl-Z's signal, or that it has a terminal and either leads the session or is in the foreground in its parent's group.
- **A shell's job in the foreground, if it catches, blocks or ignores SIGTERM,** so that it has its terminal while it cleans up. Apart from the last case below, it's suspended after all if it's late, or once anything is due to be forced.
- **A cleanup,** since a script with `set -m` would stop waiting for it. So is any process that has been asked, unless it's late or something is due to be forced.
- **A job of a shell that's left running and is about to be forced,** if it's forced along with that or is in the foreground, even if it's late. The shell would otherwise go on to its next line.

All that are asked in one pass are forced in one pass, since their grace periods count from its last SIGTERM. Forcing goes leaves first, unless one of those to be forced is still running. Then it goes parents first, so that none sees a child exit, even if the kernel wakes it when the top has gone.

## What is proved and tested, in full

### What's proved
These rules say which processes are in the job:
- The job is that of the process in the list's selected row, by ID and start time, until you go back or press Left or Right. The tree that's signaled is that job's.
- Left picks the parent that the picked process had when it was last seen alive, and Right undoes the latest Left. Each moves just if a new scan has that process alive, by ID and start time, and it isn't process 1. The new job starts afresh from that scan. Neither key moves during a walk, or starts one.
- At first the job has the picked process, each member's children, and each process in a session that a member leads, unless it's older than that leader. It has nothing else.
- A member stays one while it's in the table, whoever its parent becomes. Nothing that's older than the picked process ever joins.
- Others join in the ways above, and just two more: by being in a session that the job still holds, or as a new orphan in a member's group. That takes a group that a member leads or led, or where one has exited since the previous scan, and where no earlier scan since the pick found a living outsider. What's known of a group is forgotten only when its session is empty or a new process has its ID. That an outsider in the same scan counts too is only tested.
- The job holds a session after its leader exits. That ends when the session is empty, when a new process has its ID, or when scans are over 10 seconds apart and no member is left in it. An orphan doesn't join by its group after such a gap, or if a new process has the group's ID. A gap includes the time that both scans took.
- An orphan that's set aside to be named isn't in the tree. It stays set aside while it lives, unless it joins the job.

These say what's sent:
- The order for signaling has the top processes and all of their descendants in the scan, each exactly once, and nothing else. Every child comes before its parent.
- A process is asked or forced only when each living descendant in that scan has been asked, and suspended only when each has been suspended or asked. One that turned out to be gone counts too.
- No signal goes to process 1 or the reaper. Nothing is asked or forced in a tree that has either. Nothing is suspended there either, but that part isn't proved.
- Each signal is addressed by ID and start time. SIGSTOP, SIGTERM and SIGKILL go only to a process of the tree. SIGCONT goes only to one that was in the tree when it was suspended or asked.
- SIGKILL is sent only when the grace period has passed since that process's SIGTERM. All that one pass asks have the same deadline.
- If a pass forces a process that its scan shows as running or asleep, it does so before it forces anything below it. That this goes for one that's waiting for a disk, and for what a hangup may wake, is only tested.
- A pass asks each living process that hasn't been asked, and forces each that was overdue when the pass began and hasn't been forced. It skips only what's above a process whose SIGTERM is refused, and a cleanup and what's above it. A refused signal is tried again in the next pass.

These are about cleaning up:
- If a pass's scan shows that a process is cleaning up, and nothing above it is due to be forced, neither it nor anything above it is suspended, asked or forced by that scan. Nothing else is made to wait. Which processes are late, and so aren't cleaning up, is only tested.
- A process that's due to be forced never waits for a cleanup to end. But it isn't forced while the cleanup's SIGTERM is refused.
- None of this proves that a cleanup finishes. It can still lose its terminal or be hung up, within the limits above.

These are about suspending and waking:
- The job is suspended only when something is due to be asked or forced.
- In a job with more than one living process, nothing is asked or forced until a scan shows that each is suspended, stuck in the kernel or already forced. That leaves out those that are left running or suspended last, and which those are is only tested, apart from a cleanup. The other exceptions are when a SIGSTOP is refused, or the reaper has given up waiting. Nothing is woken in between.
- What the reaper suspends is woken by the end of the pass, unless it has been forced, has gone, or is late. A late one stays suspended only if it has been asked and isn't held up, and is woken when the walk is stopped, a scan fails or the screen closes.
- That leaves out a process whose SIGCONT the system refuses, and one that the scan showed as already suspended. The second is sent SIGSTOP too, so if somebody woke it just then, it can stay suspended until it's asked.

These are about the figures:
- A pass reads no figures. Taking a reading can't panic, and refreshing them changes neither the list's rows nor its selection.
- A reading is kept under the ID and start time that it was taken for, and its CPU is compared only with that process's earlier reading. None is taken from a /proc stat file that has another start time.

These say when signals are sent:
- Only `x` starts a walk, on a tree that's already open. A walk always listens for Esc. Once that has been read, no signal but SIGCONT is sent until the next `x`.
- A tree always listens for a key with Alt. That stops the walk if there is one, and otherwise closes the tree. That Esc and a quick second key arrive so, and that the characters reach the search, is only tested.
- Each pass asks and forces by a scan of its own, made just before. If one of its scans fails, nothing is asked or forced.
- As long as its timer fires, a walk keeps making passes, with a pause after each. That goes on until you stop it, nothing in the job is alive, or the tree has process 1 or the reaper.

The proofs begin at the rows that a scan returns, and at the keys, timer beats and selected row that the widget library reports. They end at the call that sends a signal, and are about code that doesn't panic.

They show that the rules for tracing are followed, and not that the job really started each member. A scan can miss a process that hands over quickly to a child. If that's a stranger in the job's group, its successor can still be taken for the job's, within the limits above.

### What's checked at run time
Each start time is compared with the live process's as the signal is sent. Before Linux 5.3, those are two steps. A scan is refused if it has a cycle or a repeated ID, or if /proc is another PID namespace's. The program can read nothing but /proc and /etc/passwd. A panic is shown on the screen, and undoes the key or the timer beat that it came in, apart from signals that were sent. So it can lose the record of what that beat suspended.

### What's only tested
Tests, and no proofs, check that:
- The table is read correctly from /proc, and a real one is never refused.
- What's traced really was started by the picked process, the right orphans are named, and the walk ends, within the limits above.
- A script's cleanup really does finish, over a whole walk and across Esc and `x`.
- A supervisor or a script that's forced with its children really doesn't replace them or run its next line.
- What ran the job isn't left suspended, and a job in the foreground keeps its terminal.
- The right processes are late and stay suspended, a lone process is suspended only if it's late, the reaper gives up waiting when it should, and waking goes leaves first.
- A process that was already suspended is woken once it's asked, and each way of quitting closes the screen, even on a stuck terminal.
- The figures' values and totals are right, and user and memory are read before the start time is checked.
- The ranking, the orders and the screens are right. That includes where a command is cut, and that each row and heading shows the process that it stands for.
- The options and the terminal's bytes are read correctly, `x` does start a walk, Left and Right do move, and the timer fires.
- At most one pass is made after you press Esc or Ctrl-C, however slow scans are. Keys aren't read during a pass, and a lone Esc takes 50 ms to tell from other keys.

`stet prove` checks the proofs, and `stet test --scripts` runs the tests. Most tests use a simulated kernel whose processes fork, respawn, hand over, are suspended, leave helpers, start groups and sessions, reuse their IDs and notice a suspended child, with drawn histories, keys and scan times. A slow model says who should be spared, asked and forced in each pass.

The scripts in test/ run the built program on real jobs of up to 2,000 processes. Those include supervisors, scripts that clean up, jobs that an interactive bash started and jobs that share a group. test/denied.py has the real kernel deny a signal, and needs Landlock from Linux 6.12. slow/alone.sh has the cases that need a quiet machine or every core busy, and has to be run by hand. No test uses a second user, a real `su` or `sudo`, or a real /proc that hides processes.
