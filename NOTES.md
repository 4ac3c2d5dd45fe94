# Notes

## Open questions
- **May the reaper suspend a job while it signals it?** It doesn't, since the spec only speaks of asking and forcing. So a supervisor can replace workers between their signals and its own, and those that get a session of their own escape unnamed, against rule 2. With 50 such workers, some escaped in 7 walks of 10, and with 200 in all 10. Rescanning sooner can't close that, because the new workers have to be signaled first too. SIGSTOP before a pass and SIGCONT after it should, but shells would see their jobs stop, and a reaper that's killed would leave the job suspended.
- **May a child that's forked during the walk inherit its parent's deadline?** No, since the spec gives each process its own grace period. So a job that forks and exits whenever it's asked to stop is never stopped, even with `--grace 0s`, against rule 2. The screen goes on saying "Reaping". One deadline for the job would end it, but would force a late cleanup command without asking.
- **Is a session still the job's after its leader has exited?** Yes, if the leader was seen in the job, since it started all that's there. Otherwise a helper that it leaves as it dies would escape.
- **Is a 10-second gap short enough to trust a group's or a session's ID?** It's kept as it was. A job that forks fast can use up all IDs sooner, and a stranger's daemon that reused one unseen would then be signaled, against rule 1. That has been seen on a real kernel, but only by steering the next ID on purpose. The table can't show it. Never trusting such an ID would close the hole, but let orphans escape, against rule 2. A middle way is to distrust it only when the last ID given out, which /proc/loadavg has, passed it between the scans.
- **May a pass that's under way still send its signals after Esc?** It does, since keys aren't read during one. That's usually within a fraction of a second, but as long as a scan hangs if one does. Waiting for keys between the scan and the signals would keep to rule 7 more closely, but an older snapshot lets more children escape.
- **Should the screen warn when /proc hides processes?** It doesn't. A hidden child is left running while the screen says that the whole tree has exited.

## What must always hold
1. Nothing is signaled but the process that I picked and what it started.
2. All that it started is stopped, even what forks or is re-parented during the walk.
3. The order for signaling has each process of the tree exactly once, and every child before its parent.
4. A process is never signaled while a descendant in the latest snapshot is alive and hasn't been signaled.
5. No signal goes to process 1, to the reaper, or to a process ID whose start time differs from the snapshot's.
6. A process is forced only when its grace period has passed since it was first asked to stop.
7. No signal is sent until I press the key to reap, or after I stop the walk.
8. A helper that's still in a session that my job leads is reaped with it, however long ago it was orphaned.

Rules 2 and 8 give way to the others: an orphan that can't be traced to the job is left running (README.md says when), and so is whatever is above a process that can't be signaled. A job that keeps handing over to new processes may never be stopped.

## Other rules
- A parent waits only until its children are signaled, and not for them to exit.
- A descendant that can't be signaled leaves its ancestors running, and the screen says so.
- A tree that holds process 1 or the reaper can be viewed, but not reaped, even if the reaper is only there by its session. A walk stops if a rescan shows either in its tree.
- Each process is asked once, and has a grace period of its own. So one that's forked during the walk is asked too, even if it's a parent's cleanup command.
- A stopped (suspended) process isn't woken, so it's forced when its grace period ends.
- A zombie counts as dead, and isn't signaled. A process whose first thread has exited counts as alive while it has others.
- The list leaves out zombies, kernel threads and processes that /proc hides. It changes only at Ctrl-R or on coming back to it, so the selection never moves by itself. Of equal matches, a parent is above its children.
- The job is followed from the moment its tree is shown. Going back to the list forgets it, along with its orphans and grace periods.
- The next scan starts 100 ms after a pass ends, or 500 ms if the tree is only being watched, so that keys are read however slow scans are.
- Grace periods keep running while the walk is stopped.
- A walk that's held up keeps trying until the user stops it.
- If a scan fails, the screen says so, and nothing is signaled until one works.
- A process that's older than the picked one never joins the job, even if it's new to the table.
- An unseen orphan is traced by its group only if the scans were at most 10 seconds apart, and its new parent is process 1 or outside its session.
- How far apart two scans are is measured from the start of the first to the end of the second.
- A session whose leader has gone stops being the job's when it's empty, when a new process has its ID, or when scans were over 10 seconds apart and no known member is left in it.
- A process that appears between two scans in a member's group is also named if its parent is process 1 or outside that group, even if the member has gone by then.
- A named orphan's children aren't named with it. Nor is an orphan whose group shows as 0, as one from outside the PID namespace does.
- Names take up to a third of the screen. The rest are counted there, and listed after the tree as "left alone".
- The exit code is 0 after a quit, 130 after Ctrl-C, 1 if there's no terminal or process table, and 2 for a bad option. An interrupted walk says how many processes were still running.
