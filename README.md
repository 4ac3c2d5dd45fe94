# Process Tree Reaper

Stops a runaway job and everything it started, on Linux. Pick the top process by typing part of its command line, look over its tree, and press `x`. The reaper sends SIGTERM from the leaves upward, and SIGKILL to whatever outlasts the grace period. It keeps rescanning /proc, so it also catches children that fork or are re-parented meanwhile.

    stet build
    tmp/main                # The grace period is 5 seconds.
    tmp/main --grace 30s

| Screen | Keys |
|-|-|
| The list | Type to search, Up and Down to select, Enter to show the tree, Ctrl-R to rescan, Esc to quit |
| The tree | `x` to reap, Up and Down to scroll, Esc to go back, `q` to quit |
| While reaping | Esc to stop the walk, which `x` takes up again |

Ctrl-C quits from anywhere. To reap another user's processes, run it as root.

A child that's forked and orphaned between two scans is never seen under its parent. It's still reaped if the job had its process group to itself, as a shell's job or a daemon usually does. If the group was shared, the screen names the orphan and leaves it alone. One that also moves to a new group or session in that time can't be traced.

## What's proved
- The order for signaling has the top processes and all of their descendants in the snapshot, each exactly once, and nothing else. Every child comes before its parent.
- A process is signaled only when each living descendant in that snapshot has been signaled, or turned out to be gone when that was tried.
- No signal goes to process 1 or the reaper. Each is addressed to a process of the tree, by its ID and the start time in the snapshot.
- Anything other than SIGTERM is sent only when the grace period has passed since that process's SIGTERM.
- One pass asks every living process in the tree that hasn't been asked, unless the system refuses a signal or the tree has process 1 or the reaper.
- A process stays in the job while it's in the table, whoever its parent becomes. Another joins only as a member's child, or as a new process in a group whose living processes were all members.
- Signals are sent only while a job is being reaped, and only from the newest snapshot that it has been given.

## What's checked at run time
Each start time is compared with the live process's as the signal is sent. Before Linux 5.3, those are two steps. A scan is refused if it has a cycle or a repeated ID, or if /proc is another PID namespace's. The program can read nothing outside /proc.

## What's only tested
Reading /proc, that a real table is never refused, rescanning before each pass, the ranking, the screens and which keys start and stop a walk. So are finding unseen orphans by their group, that overdue processes do get forced, and that the walk ends. The tests use a simulated kernel whose processes fork, respawn and reuse IDs, and test/reap.py reaps real jobs of up to 2,000 processes.
