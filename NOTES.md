# Notes

## Open questions
- **Which is forced first, a shell that's left running, or its job that survives SIGHUP?** Neither order keeps rule 19 for both. If the job goes first, the shell can run its next line. If the shell does, the kernel's hangup wakes the job and ends its command, so the job can. The reaper forces the shell first, since a job is only at risk if it outlives a SIGHUP that its children don't. Suspending the shell would break rule 17.

## What must always hold
1. Nothing is signaled but the process that I picked and what it started.
2. All that it started is stopped, even what forks or is re-parented during the walk.
3. The order for signaling has each process of the tree exactly once, and every child before its parent.
4. A process is never signaled while a descendant in the latest snapshot is alive and hasn't been signaled. Suspending doesn't count as asking, and nothing holds up waking.
5. No signal goes to process 1, to the reaper, or to a process ID whose start time differs from the snapshot's.
6. A process is forced only when its grace period has passed since it was first asked to stop.
7. No signal is sent until I press the key to reap, and none but SIGCONT after I stop the walk or while scans fail.
8. A helper that's still in a session that my job leads is reaped with it, however long ago it was orphaned.
9. Whatever the reaper suspends is forced or woken. Stopping the walk or quitting never leaves it suspended.
10. A job can't keep the walk going by handing over to new processes that the reaper can see and signal.
11. A row's figures are its own process's, by ID and start time. Refreshing them never changes which process is selected.
12. `x` reaps just the job that's on the screen. Nothing is signaled because it was in a wider job that I only looked at.
13. Figures never decide what's signaled. One that can't be read shows "-", and neither hides a process nor stops a walk.
14. A cleanup that its script waits for, and that ends within the script's grace period, is never suspended, asked to stop or forced.
15. Cleaning up never puts off a deadline. A process that was asked is still forced when its own grace period ends.
16. A letter that I type after leaving a tree never reaps it, however fast I type or slow the machine is.
17. Reaping a job doesn't leave the program that ran it suspended, or cost a timely cleanup its terminal.
18. A sibling that I didn't pick isn't signaled just because a scan missed it.
19. A supervisor or a script that's forced along with its children gets no chance to replace them or to run its next line, however it was started.

Rules 2 and 8 give way to the others: an orphan that can't be traced to the job is left running (README.md says when), and so is whatever is above a process that can't be signaled. Rules 1 and 6 are about the reaper's own signals, and allow the kernel's hangup of a group that has a suspended process. Rule 14 doesn't cover a late process, and gives way to rules 4 and 15 if a process above the script has an earlier deadline. Rules 1 and 18 allow what joins by its group under the rule in README.md. Rule 16 doesn't cover characters that can't be told from the start of an arrow key (README.md says which), nor rule 17 a program that the table gives no sign of, or a cleanup below a top that doesn't handle SIGTERM. Rule 19 allows the hangup in the open question, and the moment in which a script with `set -m` can see its command suspended before it's signaled itself.

## Other rules
- A parent waits only until its children are signaled, and not for them to exit.
- A descendant that can't be signaled leaves its ancestors running, and the screen says so.
- A tree that holds process 1 or the reaper can be viewed, but not reaped, even if the reaper is only there by its session. A walk stops if a rescan shows either in its tree.
- Each process is asked once, and has a grace period of its own. So one that's forked during the walk is asked too, unless it's cleaning up.
- A process that has yet to be asked, as when it was held up, waits for any cleanup below it. Its row says "running".
- A cleanup that can't be signaled holds nothing up until its script's grace period ends. From then on its row says "not permitted".
- A script that's asked after the first round doesn't get its whole grace period to clean up, since what it starts over a grace period after that round is late.
- While the walk is stopped, a cleanup's row says "cleaning up" even if its script is overdue. One that's first found too late says "running", until the next `x` starts afresh.
- A pass does all of its asking, leaves first, before it forces anything.
- Suspending and waking go leaves first, and don't count in the tally.
- A grace period starts when the pass that asked the process has sent its last SIGTERM, so all that were asked together are forced together. Nobody inherits an earlier deadline.
- The first round of asking is the first pass after the latest `x` that tries to ask anything. A process that was found in time is never late, however long it's held up.
- A process that's held up by one that can't be signaled isn't suspended, and is woken if the reaper had suspended it. If it was already suspended, it stays so until it's asked.
- A refused signal is tried again in each pass, so any of that job that has yet to be asked may be suspended briefly each time.
- A process that somebody else suspends after it was asked is woken by the next pass that asks or forces, if it isn't late. A late one that was woken is suspended again by that pass, unless it's a shell's job that's left running.
- A SIGCONT that's refused is tried again at each scan, and on leaving the tree or moving to another.
- A process that's waiting for a disk or held by a debugger counts as suspended once it has been sent SIGSTOP.
- A zombie counts as dead, and isn't signaled. A process whose first thread has exited counts as alive while it has others.
- The list leaves out zombies, kernel threads and processes that /proc hides. It gains and loses rows only at Ctrl-R or on coming back to it, so a "gone" row outlasts a search or Tab. Of equal matches, a parent is above its children.
- A listed process that has become a zombie is "gone", and can't be picked. That word is in the CPU column, which is dropped last.
- Enter on a process that has exited says so, and doesn't rescan the list.
- The order by CPU goes by the whole percent that's shown, and the order by memory by KiB.
- A key that arrives together with Esc is dropped if it isn't a character, or if the Esc stops a walk.
- A search for a PID finds only a listed process, and ignores leading zeros.
- Users' names are read once, at the start. The first name for a number wins, and one of over 10 columns is cut.
- A total is rounded after it's added up. It leaves out figures that can't be read, and is "-" if none can.
- In the tree, figures refresh about twice a second. Those of a named orphan are shown in its row, if it has one.
- A tab in a command is one space in the list.
- Left goes by the last scan that showed the picked process alive, which is the parent in the heading.
- A move that's refused isn't counted, so a refused Right stays the next to undo. The reason is shown until the next move, `x` or going back.
- The job is followed from the moment its tree is shown. Going back to the list or moving to another job forgets it, along with its orphans, grace periods and cleanups.
- The next scan starts 100 ms after a pass ends, or 500 ms if the tree is only being watched, so that keys are read however slow scans are.
- Grace periods keep running while the walk is stopped.
- A walk that's held up keeps trying until the user stops it.
- If a scan fails, the screen says so, and nothing is signaled until one works.
- A process that's older than the picked one never joins the job, even if it's new to the table.
- An unseen orphan is traced by its group only if the scans were at most 10 seconds apart, and its new parent is process 1 or outside its session.
- A member that has become a zombie counts as having exited, once. An outsider that's in the same scan as a new orphan keeps that from joining by its group.
- That a group was led by the job, or had an outsider, is forgotten when its session is empty or a new process has its ID.
- How far apart two scans are is measured from the start of the first to the end of the second.
- A session is still the job's after its leader has gone, if that was seen in the job. It stops being the job's when it's empty, when a new process has its ID, or when scans were over 10 seconds apart and no known member is left in it.
- A process that appears between two scans in a member's group is also named if its parent is process 1 or outside that group, even if the member has gone by then.
- A named orphan's children aren't named with it. Nor is an orphan whose group shows as 0, as one from outside the PID namespace does.
- Names take up to a third of the screen, or less if the tree would have no row. The rest are counted there, and listed after the tree as "left alone".
- The exit code is 0 after a quit, 130 after Ctrl-C, 1 if there's no terminal or process table, and 2 for a bad option. An interrupted walk says how many processes were still running.
