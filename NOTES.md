# Notes
README.md explains the words that these rules use, and has the details of each exception.

## What must always hold
1. Nothing is signaled but the process that I picked and what it started. `x` reaps just the job that's on the screen, and not a wider one that I only looked at, or a sibling that a scan missed.
   - This allows a stranger that joins by its group under the rule in README.md, and the kernel's own hangup of a group that has a suspended process.
2. All that it started is stopped, even what forks or is re-parented during the walk, and a helper that was orphaned long ago in a session that the job leads. A job can't keep the walk going by handing over to new processes that the reaper can see and signal.
   - This gives way to the other rules. An orphan that can't be traced to the job is left running, and so is whatever is above a process that can't be signaled.
   - A process that keeps restarting itself from a second thread can be taken for dead.
3. The order for signaling has each process of the tree exactly once, and every child before its parent. A process is never signaled while a descendant in the latest snapshot is alive and hasn't been signaled, and suspending doesn't count as asking.
   - Nothing holds up waking.
4. No signal goes to process 1, to the reaper, or to a process ID whose start time differs from the snapshot's.
5. A process is forced only when its grace period has passed since it was first asked to stop, and cleaning up never puts that off.
   - The kernel's hangup can end a process sooner.
6. No signal is sent until I press the key to reap, and none but SIGCONT after I stop the walk or while scans fail. A letter that I type after leaving a tree never reaps it, however fast I type or slow the machine is.
   - This doesn't cover characters after Esc that can't be told from the start of an arrow key.
7. Whatever the reaper suspends is forced or woken, even if I stop the walk or quit. Nor is the program that ran the job left suspended.
   - This doesn't cover a program that follows its child's stops, if the table gives no sign of that. Nor does it cover a reaper that dies of a signal that it doesn't catch.
8. A cleanup that its script waits for, and that ends within the script's grace period, is never suspended, asked to stop or forced, and keeps its terminal.
   - A late process isn't spared, or an orphan that the script waits for through a pipe. Nor is a cleanup once a process above its script reaches an earlier deadline, since rules 3 and 5 come first.
   - A cleanup can lose its terminal below a top that doesn't handle SIGTERM, or a wrapper that leads the terminal and exits.
9. A supervisor or a script that's forced along with its children gets no chance to replace them or to run its next line, however it was started.
   - A shell that's left running is forced first, so the kernel's hangup can wake a job below it that survives SIGHUP.
   - A script with `set -m` has a moment in which it can see its command suspended before it's signaled itself.
10. A row's figures are its own process's, by ID and start time. They never decide what's signaled, and refreshing them never changes which process is selected. One that can't be read shows "-", and neither hides a process nor stops a walk.

## Other rules
These are the ones that neither SPEC.md nor README.md gives.

### The walk
- A pass does all of its asking before it forces anything. A parent waits only until its children are signaled, and not for them to exit.
- Each process is asked once, and never inherits an earlier deadline. Its grace period keeps running while the walk is stopped.
- A tree that holds process 1 or the reaper can still be viewed. The reaper counts even if it's only there by its session.
- The screen says so if a scan fails, or if the walk is held up.
- The next scan starts 100 ms after a pass ends, or 500 ms if the tree is only being watched, so that keys are read however slow scans are.
- A zombie counts as dead, and isn't signaled. A process whose first thread has exited counts as alive while it has others.
- The exit code is 0 after a quit, 130 after Ctrl-C, 1 if there's no terminal or process table, and 2 for a bad option. An interrupted walk says how many processes were still running.

### Suspending
- Suspending and waking go leaves first, and don't count in the tally.
- A pass counts as the first round of asking even if it only tries to ask. A process that was found in time is never late, however long it's held up.
- A process that's held up isn't suspended, and is woken if the reaper had suspended it. If it was already suspended, it stays so until it's asked. Any other of that job that has yet to be asked may be suspended briefly each time that the refused signal is tried again.
- A process that somebody else suspends after it was asked is woken by the next pass that asks or forces, if it isn't late. A late one that was woken is suspended again by that pass, unless it's a shell's job that's left running.
- A SIGCONT that's refused is tried again at each scan, and on leaving the tree or moving to another.
- A process that's waiting for a disk or held by a debugger counts as suspended once it has been sent SIGSTOP.

### Cleanups
- A process that has yet to be asked, and waits for a cleanup below it, says "running".
- A cleanup that can't be signaled holds nothing up until its script's grace period ends. From then on its row says "not permitted".
- While the walk is stopped, a cleanup's row says "cleaning up" even if its script is overdue. One that's first found too late says "running", until the next `x` starts afresh.

### Tracing orphans
- The job is followed from the moment its tree is shown. Going back to the list forgets its orphans.
- A member that has become a zombie counts as having exited from its group, once.
- A process that appears between two scans in a member's group is also named if its parent is process 1 or outside that group, even if the member has gone by then.
- A named orphan's children aren't named with it. Nor is an orphan whose group shows as 0, as one from outside the PID namespace does.

### The list
- It leaves out zombies, kernel threads and processes that /proc hides. Of equal matches, a parent is above its children.
- A listed process that has exited or become a zombie keeps its "gone" row through a search or Tab. That word is in the CPU column. Enter on it says that it has exited, and doesn't rescan the list.
- The order by CPU goes by the whole percent that's shown, and the order by memory by KiB.
- A search for a PID finds only a listed process, and ignores leading zeros.
- Users' names are read once, at the start. The first name for a number wins, and one of over 10 columns is cut.
- A tab in a command is one space.

### The tree
- Figures refresh about twice a second. Those of a named orphan are shown in its row, if it has one.
- A total is rounded after it's added up. It leaves out figures that can't be read, and is "-" if none can.
- Orphans' names take up to a third of the screen, or less if the tree would have no row. The rest are counted there, and listed after the tree as "left alone".
- A move that's refused isn't counted, so a refused Right stays the next to undo. The reason is shown until the next move, `x` or going back.
- A key that arrives together with Esc is dropped if it isn't a character, or if the Esc stops a walk.
