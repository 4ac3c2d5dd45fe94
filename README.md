# Process Tree Reaper

Stops a runaway job and everything it started, on Linux. Pick the top process by typing part of its command line, look over its tree, and press `x`. The reaper sends SIGTERM from the leaves upward, and SIGKILL to whatever outlasts the grace period. It keeps rescanning /proc, so it also catches children that fork or are re-parented meanwhile.

    stet build
    tmp/main                # The grace period is 5 seconds.
    tmp/main --grace 30s

| Screen | Keys |
|-|-|
| The list | Type to search, Up and Down to select, Enter to show the tree, Ctrl-R to rescan, Esc to quit |
| The tree | `x` to reap, Up and Down to scroll, Esc to go back, `q` to quit |
| While reaping | Esc to stop the walk, which `x` takes up again |

Ctrl-C quits from anywhere. To reap another user's processes, run it as root.

## Helpers that the job left behind
A helper that was orphaned before it was seen, as by `(sleep 61 &)`, is no longer under the process that started it.
- **It's shown in the tree and reaped,** with its descendants, if a process of the job leads its session, however long ago it was orphaned. So is one that appears while the tree is shown, in a process group that the job had to itself.
- **It's named, and never signaled,** if it can't be told who started it. That's a living process outside the job that shares a process group with one of the job's, started no earlier than the picked process, isn't its ancestor, and has a parent that's process 1 or outside its session. It's listed after "Left alone, but may be the job's" while it lives, also after the walk ends.
- **It can't be traced** if it moved to a session of its own and was orphaned before it was seen, as by `(setsid sleep 61 &)`. It's neither named nor signaled. The same goes for one that moved to a group of its own, in a session that the job doesn't lead.

## What's proved
- The order for signaling has the top processes and all of their descendants in the snapshot, each exactly once, and nothing else. Every child comes before its parent.
- A process is signaled only when each living descendant in that snapshot has been signaled, or turned out to be gone when that was tried.
- No signal goes to process 1 or the reaper. Each is addressed to a process of the tree, by its ID and the start time in the snapshot.
- Anything other than SIGTERM is sent only when the grace period has passed since that process's SIGTERM.
- One pass asks every living process in the tree that hasn't been asked, unless the system refuses a signal or the tree has process 1 or the reaper.
- From the moment that the tree is shown, it has every process of a session whose leader is in it, unless the table gives that process an earlier start than the leader.
- A process stays in the job while it's in the table, whoever its parent becomes. Besides the picked one, a process joins only as a member's child, by being in a session that a member leads or led, or as a new process in a group whose living processes were all members.
- An orphan that's set aside to be named isn't in the tree. It stays set aside while it lives, unless it joins the job in one of those ways.
- Signals are sent only while a job is being reaped, and only from the newest snapshot that it has been given.

## What's checked at run time
Each start time is compared with the live process's as the signal is sent. Before Linux 5.3, those are two steps. A scan is refused if it has a cycle or a repeated ID, or if /proc is another PID namespace's. The program can read nothing outside /proc.

## What's only tested
Reading /proc, that a real table is never refused, rescanning before each pass, the ranking, the screens and which keys start and stop a walk. So are finding unseen orphans by their group, keeping a session after its leader exits and dropping it when its ID is reused, which orphans are named, that overdue processes do get forced, and that the walk ends. The tests use a simulated kernel whose processes fork, respawn, leave helpers, change group or session and reuse IDs, and test/reap.py reaps real jobs of up to 2,000 processes.
