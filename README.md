# Process Tree Reaper

Stops a runaway job and everything it started, on Linux. Pick the top process by typing part of its command line, look over its tree, and press `x`. The reaper sends SIGTERM from the leaves upward, and SIGKILL to whatever outlasts the grace period. It keeps rescanning /proc, so it also catches children that fork or are re-parented meanwhile.

    stet build
    tmp/main                # The grace period is 5 seconds.
    tmp/main --grace 30s

| Screen | Keys |
|-|-|
| The list | Type to search, Up and Down to select, Enter to show the tree, Ctrl-R to rescan, Esc to quit |
| The tree | `x` to reap, Up and Down to scroll, Esc to go back, `q` to quit |
| While reaping | Esc to stop the walk, which `x` takes up again |

Ctrl-C quits from anywhere. To reap another user's processes, run it as root.

## Helpers that the job left behind
A helper that was orphaned before it was seen, as by `(sleep 61 &)`, is no longer under the process that started it.
- **It's shown in the tree and reaped,** with its descendants, if a process of the job leads its session, however long ago it was orphaned. So is one that appears while the tree is shown, in a process group that the job had to itself, if its new parent is process 1 or outside its session.
- **It's named, and never signaled,** if it can't be told who started it. That's a living process outside the job that shares a process group with one of the job's, started no earlier than the picked process, isn't its ancestor, and has a parent that's process 1 or outside its session. It's listed after "Left alone, but may be the job's" while it lives, also after the walk ends.
- **It can't be traced** if it moved to a session of its own and was orphaned before it was seen, as by `(setsid sleep 61 &)`. It's neither named nor signaled. The same goes for one that moved to a group of its own, in a session that the job doesn't lead.

## Limits
"The whole tree has exited" is only about the processes that were traced. These can outlive it with no warning:
- **A supervisor's replacement workers.** Workers are signaled first, so a supervisor may replace some just before its own signal. If it gives each a session of its own, or a group in a session that the job doesn't lead, those can't be traced. With dozens of workers that's likely, so search for them afterward.
- **A process that /proc hides from you,** as under `hidepid`. Its parent is signaled without it.
- **A process that forks and exits over and over,** faster than /proc can be read.

A walk doesn't end if a process keeps handing over to a new child, either when it's asked to stop or before its grace period is over. Each child has a grace period of its own, so none is ever forced.

The table doesn't say who started an orphan, so a stranger can be taken for the job's, and be signaled:
- if, between two scans at most 10 seconds apart, one of the job's groups or sessions empties, its ID is reused, and the new leader forks and exits
- if it's a new orphan that moved itself into a group that the job had to itself

## What's proved
Which processes are in the job:
- The job is that of the process in the list's selected row, by ID and start time, and stays so until you go back. The tree that's signaled is that job's.
- At first it has the picked process, each member's children, and each process in a session that a member leads, unless the table gives that an earlier start than the leader. It has nothing else.
- A process stays in the job while it's in the table, whoever its parent becomes. Others join in just those ways and two more: by being in a session that the job still holds, or as a new orphan in a group whose living processes were all members. Nothing that's older than the picked process ever joins.
- The job holds a session after its leader exits, until it's empty, a new process has its ID, or scans are over 10 seconds apart and no member is left in it. An orphan doesn't join by its group after such a gap, or if a new process has the group's ID. A gap includes the time that both scans took.
- An orphan that's set aside to be named isn't in the tree. It stays set aside while it lives, unless it joins the job.

What's sent:
- The order for signaling has the top processes and all of their descendants in the snapshot, each exactly once, and nothing else. Every child comes before its parent.
- A process is signaled only when each living descendant in that snapshot has been signaled, or turned out to be gone when that was tried.
- No signal goes to process 1 or the reaper, and no pass is made over a tree that has either. Each signal is addressed to a process of the tree, by its ID and the start time in the snapshot.
- Anything other than SIGTERM is sent only when the grace period has passed since that process's SIGTERM.
- One pass sends SIGTERM to each living process that hasn't been asked, and SIGKILL to each that was overdue when the pass began and hasn't been forced. It skips only what's above a process whose SIGTERM is refused. A refused signal is tried again in the next pass.

When it's sent:
- Only `x` starts a walk, on a tree that's already open. A walk always listens for Esc. Once that has been read, no signal is sent until the next `x`.
- Each pass has a scan of its own, made just before it. If that fails, nothing is sent.
- A walk's timer takes turns to make a pass, if the table can be read, and to start a pause. That goes on until the walk is stopped, nothing in the job is alive, or the tree has process 1 or the reaper.

The proofs begin at the rows that a scan returns, and at the keys, timer beats and selected row that the widget library reports. They end at the call that sends a signal, and are about code that doesn't panic. They show that the rules for tracing are followed, and not that those rules find the real parent.

## What's checked at run time
Each start time is compared with the live process's as the signal is sent. Before Linux 5.3, those are two steps. A scan is refused if it has a cycle or a repeated ID, or if /proc is another PID namespace's. The program can read nothing outside /proc. A panic is shown on the screen, and undoes the key or the timer beat that it came in, apart from signals that were sent.

## What's only tested
- Reading /proc, and that a real table is never refused.
- That what's traced really was started by the picked process, which orphans are named, and that the walk ends, within the limits above.
- The ranking and the screens, including that the selected row shows the process that it stands for.
- Reading `--grace` and the terminal's bytes, that `x` does start a walk, and that the timer fires.
- That at most one pass is made after you press Esc or Ctrl-C, however slow scans are. Keys aren't read during a pass, and a lone Esc takes 50 ms to tell from other keys.

The tests use a simulated kernel whose processes fork, respawn, leave helpers, start groups and sessions and reuse their IDs, with drawn histories, keys and scan times. test/reap.py reaps real jobs of up to 2,000 processes. test/denied.py has the real kernel deny a signal, and needs Landlock from Linux 6.12. No test uses a second user, or a real /proc that hides processes.
