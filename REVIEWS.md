# Reviews
Bugs 1 to 5 have since been fixed, within the limits in README.md. Bug 6 hasn't.

## 2027-01-07, at f8d9051
I ran the built program in a real terminal, on real jobs. I found three bugs.

### Bugs
**1. A cleanup that resets the terminal never runs, if its script was in the foreground.** Run this as `./t.sh` from an interactive bash. In another terminal, pick it and press `x`.

    #!/bin/bash
    trap 'stty echo; rm lock; exit' TERM
    touch lock; stty -echo
    sleep 60 & wait

- Right: `lock` is removed, and the tally is "2 asked to stop, 0 forced". The script waits for its cleanup, which takes milliseconds, so rule 14 in NOTES.md covers it. A plain `kill -TERM` of the job's group does remove `lock`.
- Seen, 4 times of 4: the script and `stty` are both stopped (state T) for the whole grace period, while the row of `stty` says "cleaning up". Then `stty` is asked and the script is forced. The tally is "3 asked to stop, 1 forced", and `lock` is left. The same happens with `trap 'stty sane; rm lock' EXIT` and a plain `sleep 60`. README.md says that a shell may take its terminal back, but not that this costs the cleanup.

**2. Processes that the job didn't start are suspended, asked and forced.** Run `setsid bash job.sh`, which exits at once and leaves two siblings in one group. Pick `sleep 60`, which never forks, wait 2 seconds and press `x`.

    # job.sh
    (trap '' TERM; exec sleep 60) &
    ./hop.sh $((EPOCHSECONDS+15))

    # hop.sh, after a first line of #!/bin/bash. It hands over to a copy of itself for 15 seconds.
    ((EPOCHSECONDS<$1)) && ./hop.sh $1 &

- Right: "1 asked to stop, 1 forced", with `hop.sh` at most named as left alone (rule 1). It's neither of the two cases in which README.md says that a stranger can be signaled: no ID is reused, and nothing changes its group.
- Seen: `hop.sh` joins the tree and is ended, with tallies from "3 asked to stop" to "24 asked to stop". That was 1 run of 6 on an idle machine, and 5 of 6 with 1,000 other sleeping processes. Some runs also forced several. A C program that hands over every 1 ms got SIGTERM in 5 runs of 5, and one that does so every 10 ms in 2 of 5 on the crowded machine. None did at 50 ms.

**3. In a script with `set -m`, a cleanup that's in time is cut short.** The script leads its own session, as in the ticket's cases.

    set -m
    trap '(sleep 61 &); sleep 0.5 && touch done; exit' TERM
    sleep 60 & wait

- Right: `done` is made, and the tally is "3 asked to stop, 0 forced". The script waits for `sleep 0.5`, so rule 14 covers it. `done` is made after a plain `kill -TERM`, and by the reaper in 10 runs of 10 without `set -m`.
- Seen, 15 times of 20: `done` isn't made, and the tally is "4 asked to stop, 0 forced". README.md warns that a shell with job control can go on to its next command, but rule 14 and the ticket make no such exception.

### Known gaps, for the owner to decide
README.md or NOTES.md names each of these. I tried them, and each can hurt.
- **A script that's asked after the first round loses its cleanup.** A helper was asked 4 s into a walk, with the trap `sleep 1.5 && sleep 0.5 && touch done; exit`. It had 5 s and needed 2, but the second `sleep` was late. `done` wasn't made, and both were forced.
- **The job's next step can run.** Typed into an interactive bash, `./in.sh; touch published` made `published` as soon as the script was suspended, and so before its cleanup ended. Inside a script, `trap 'echo term' TERM`, `sleep 60`, `sleep 1 && touch published` made it too, since that passes for cleanup.
- **"The whole tree has exited" can be wrong, with no warning.** `trap 'setsid sleep 61 & exit' TERM` leaves `sleep 61` running. So does a job that forks and exits with no pause, which went on forking in 3 runs of 3.
- **An orphaned cleanup is asked, even if the script is waiting for it through a pipe.** With the trap `sh -c "(sleep 1; touch done) &" | cat; exit`, `done` wasn't made. README.md only gives this limit for a command that the script doesn't wait for.
- **Looking elsewhere forgets a cleanup.** After Esc, going back to the list or just pressing Left and Right, the next `x` asks the cleanup and sends its script a second SIGTERM.
- **The kernel's hangup can end a cleanup's own grace period.** When a shell's job was forced with 50 commands still cleaning up, some of them got SIGHUP, in 3 runs of 3.
- **A reaper that's killed by SIGKILL leaves a late process suspended.**

### What held
- Cleanups in bash and dash, from TERM and EXIT traps, in pipelines, in nested scripts, in a shared group, and under `timeout`, `flock`, `make` and `strace`. One of 1,500 short commands, 500 at once, and one with two reapers on it.
- Foreground and background jobs of an interactive bash, where the cleanup leaves the terminal alone.
- A job 10,000 wide (1.6 s), one 1,500 deep, and 600 nested sessions.
- Command lines with escape codes, bad UTF-8, emoji and combining marks, searched at sizes from 1x1 up. Resizing during a walk, odd values of `--grace`, and a pipe for input or output.

I didn't try a second user, a signal that's refused, `hidepid` or a reused process ID.

## 2027-01-07, second review, at 29eb5a5
I ran the built program in real terminals, and looked where the first review didn't: fast typing, loaded machines, parents outside the job, threads, reused IDs and refused signals. I found three more bugs. The code hasn't changed since the first review.

### Bugs
**4. Pressing Esc and typing the next search can reap the job that you were leaving.** Start `sleep 60`, and open its tree. Press Esc to go back, and type `nginx` straight away. To see it every time, send the bytes `\x1bnginx` at once, as a slow link may deliver them.

- Right: the list comes back, `nginx` goes into its search, and nothing is signaled. README.md says that Esc goes back, and rule 7 that no signal is sent until I press the key to reap. This `x` was a letter of a search.
- Seen: the tree stays open, and the `x` reaps it. `sleep 60` dies of SIGTERM, and the tally is "1 asked to stop, 0 forced".
- With 40 ms between keys, that was 5 runs of 5 on an idle machine. At an ordinary 150 ms, it was 0 of 12 when idle, 3 of 12 with 3,000 sleeping processes, and 9 of 12 with 12,000. It was also 9 of 12 beside a runaway of 200 spinning processes in sessions of their own, on 4 cores.

**5. Reaping a job that runs under `script` leaves `script` suspended for good, and can cost the cleanup.** Run `./outer.sh` from an interactive bash. In another terminal, pick `/bin/bash ./job.sh`, press `x`, and quit when it's done. This was util-linux 2.38.1, and each file starts with `#!/bin/bash`.

    # outer.sh
    script -qec ./job.sh log; touch after

    # job.sh
    trap 'seq 100000; rm lock; exit' TERM
    touch lock
    sleep 60 & wait

- Right: `lock` is removed, the tally is "2 asked to stop, 0 forced", and `script` exits, so that `after` is made. A plain `kill -TERM` of the two processes does remove `lock` and make `after`. Rule 14 covers the cleanup, and SPEC.md says that unrelated processes aren't hit.
- Seen, 2 times of 2: `lock` is left, and the tally is "3 asked to stop, 1 forced". `script`, which is outside the job, is stopped (state T) and stays so after the reaper has quit. So `outer.sh` hangs, and `after` isn't made. The reaper doesn't report that, and README.md's side effects of suspending don't include it.
- With `sleep 0.5` in place of `seq 100000`, the cleanup finishes, but `script` is still left stopped (3 times of 3). Picking `script` itself works.

**6. A process that restarts itself from a second thread can be taken for dead, which ends the walk.** This one is rare. Build this with `gcc -static -pthread`, run it, and reap it with `--grace 30s`. It keeps its ID and start time, and never forks.

    #include <pthread.h>
    #include <signal.h>
    #include <unistd.h>
    char **args;
    void *restart(void *_) { usleep(100); execv(args[0], args); }
    int main(int n, char **v) {
      pthread_t t; args = v; signal(SIGTERM, SIG_IGN);
      pthread_create(&t, 0, restart, 0); pause();
    }

- Right: it's forced after 30 s, and the tally is "1 asked to stop, 1 forced" (rules 2 and 15). NOTES.md says that a process whose first thread has exited counts as alive while it has others.
- Seen, 3 times of 24, between 2 and 9 s into the walk: "The whole tree has exited: 1 asked to stop, 0 forced", while it's still running. The heading then goes back to "1 process is running", but the walk has stopped, and the process isn't forced. With a restart every 10 ms and `--grace 20s`, it was 0 of 8.

### Gaps, for the owner to decide
Each of these could be deliberate. I tried them, and each can hurt.
- **A refused Right, and then `x`, reaps the wider job.** I picked a child, pressed Left to look at its parent, and the child exited meanwhile. Right was refused, and an `x` 150 ms later ended the parent and its other child. That job was on the screen, as rule 12 asks, but I had only looked at it.
- **A script in a tmux pane loses its cleanup if a wrapper leads the pane.** The pane ran `./job.sh; echo done` from a script, and the trap was `sleep 0.5; rm lock; exit`. The wrapper exits as soon as it's asked, which hangs up the terminal, and `lock` was left in 3 runs of 3. A plain `kill -TERM` of the group loses it too, but README.md only warns of a hangup where a process is suspended.
- **Under a subreaper in the job's session, a helper outlives the walk unnamed.** The job was `(sleep 61 &); sleep 60 & wait`, started by a parent with `PR_SET_CHILD_SUBREAPER`. `sleep 61` was left with no warning, even when the job had a group of its own. That follows the rule for naming, but README.md's lists of what can't be traced don't have this case.
- **The heading can show a command that the process no longer runs.** I listed a script that then ran `exec sleep 77`, and pressed Enter. The new tree's heading said `/bin/bash ./w.sh` in bold, and only its row said `sleep 77`.
- **SIGUSR1 or SIGALRM ends the reaper and leaves a late process suspended.** README.md says that only of SIGKILL. Suspending the reaper leaves it so too, as README.md says.
- **The total CPU of a very wide job swings.** On 4 busy cores, it showed 194 to 519 for 1,000 spinning processes, and 22 to 814 for 2,000. For 200 it was within a tenth.

### What held
- A real reused ID, in the list and during a walk. The new process was never picked or signaled.
- A signal that the kernel refused, beside a cleanup and a process that had to be forced.
- Esc during a walk, followed at once by 16 other inputs, among them arrows, the mouse and a paste. A held key, and a terminal that had stopped taking output, didn't keep a process from being forced.
- A pasted `x` reaps nothing. Commands with newlines show their match.
- Jobs of up to 2,000 spinning processes. The slowest had 500 in sessions of their own: the list took 10 s to show, and the walk 8 s.
- A walk of 55 s beside constant forking and exiting showed no failed scan, and its memory stayed near 4 MB.
- A script that leads a tmux pane didn't run its next line. SIGINT and SIGQUIT woke a late process.

I didn't try a second user or `hidepid`, which this machine's rules don't allow.
