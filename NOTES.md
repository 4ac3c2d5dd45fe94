# Notes

## Open questions
- **Should a parent wait for its children to exit, or only for them to be signaled?** Only for them to be signaled, which is all that SPEC.md requires. Waiting for their exits would never reach a parent that replaces each child as it dies.
- **What if a descendant can't be signaled,** as when it's another user's? SPEC.md forbids signaling anything above it, so its ancestors are left running, and the screen says so.
- **What if the picked tree holds the reaper or process 1?** It can be looked at, but not reaped. Its top could never be signaled, and the rest is likely to be the administrator's own session.

## What must always hold
1. Nothing is signaled but the process that I picked and what it started.
2. All that it started is stopped, even what forks or is re-parented during the walk.
3. The order for signaling has each process of the tree exactly once, and every child before its parent.
4. A process is never signaled while a descendant in the latest snapshot is alive and hasn't been signaled.
5. No signal goes to process 1, to the reaper, or to a process ID whose start time differs from the snapshot's.
6. A process is forced only when its grace period has passed since it was first asked to stop.
7. No signal is sent until I press the key to reap, or after I stop the walk.
