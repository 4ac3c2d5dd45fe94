# Reviews

## 2027-01-07, at f8d9051
I ran the built program in a real terminal, on real jobs. I found three bugs.

### Bugs
**1. A cleanup that resets the terminal never runs, if its script was in the foreground.** Run this as `./t.sh` from an interactive bash. In another terminal, pick it and press `x`.

    #!/bin/bash
    trap 'stty echo; rm lock; exit' TERM
    touch lock; stty -echo
    sleep 60 & wait

- Right: `lock` is removed, and the tally is "2 asked to stop, 0 forced". The script waits for its cleanup, which takes milliseconds, so rule 14 in NOTES.md covers it. A plain `kill -TERM` of the job's group does remove `lock`.
- Seen, 4 times of 4: the script and `stty` are both stopped (state T) for the whole grace period, while the row of `stty` says "cleaning up". Then `stty` is asked and the script is forced. The tally is "3 asked to stop, 1 forced", and `lock` is left. The same happens with `trap 'stty sane; rm lock' EXIT` and a plain `sleep 60`. README.md says that a shell may take its terminal back, but not that this costs the cleanup.

**2. Processes that the job didn't start are suspended, asked and forced.** Run `setsid bash job.sh`, which exits at once and leaves two siblings in one group. Pick `sleep 60`, which never forks, wait 2 seconds and press `x`.

    # job.sh
    (trap '' TERM; exec sleep 60) &
    ./hop.sh $((EPOCHSECONDS+15))

    # hop.sh, after a first line of #!/bin/bash. It hands over to a copy of itself for 15 seconds.
    ((EPOCHSECONDS<$1)) && ./hop.sh $1 &

- Right: "1 asked to stop, 1 forced", with `hop.sh` at most named as left alone (rule 1). It's neither of the two cases in which README.md says that a stranger can be signaled: no ID is reused, and nothing changes its group.
- Seen: `hop.sh` joins the tree and is ended, with tallies from "3 asked to stop" to "24 asked to stop". That was 1 run of 6 on an idle machine, and 5 of 6 with 1,000 other sleeping processes. Some runs also forced several. A C program that hands over every 1 ms got SIGTERM in 5 runs of 5, and one that does so every 10 ms in 2 of 5 on the crowded machine. None did at 50 ms.

**3. In a script with `set -m`, a cleanup that's in time is cut short.** The script leads its own session, as in the ticket's cases.

    set -m
    trap '(sleep 61 &); sleep 0.5 && touch done; exit' TERM
    sleep 60 & wait

- Right: `done` is made, and the tally is "3 asked to stop, 0 forced". The script waits for `sleep 0.5`, so rule 14 covers it. `done` is made after a plain `kill -TERM`, and by the reaper in 10 runs of 10 without `set -m`.
- Seen, 15 times of 20: `done` isn't made, and the tally is "4 asked to stop, 0 forced". README.md warns that a shell with job control can go on to its next command, but rule 14 and the ticket make no such exception.

### Known gaps, for the owner to decide
README.md or NOTES.md names each of these. I tried them, and each can hurt.
- **A script that's asked after the first round loses its cleanup.** A helper was asked 4 s into a walk, with the trap `sleep 1.5 && sleep 0.5 && touch done; exit`. It had 5 s and needed 2, but the second `sleep` was late. `done` wasn't made, and both were forced.
- **The job's next step can run.** Typed into an interactive bash, `./in.sh; touch published` made `published` as soon as the script was suspended, and so before its cleanup ended. Inside a script, `trap 'echo term' TERM`, `sleep 60`, `sleep 1 && touch published` made it too, since that passes for cleanup.
- **"The whole tree has exited" can be wrong, with no warning.** `trap 'setsid sleep 61 & exit' TERM` leaves `sleep 61` running. So does a job that forks and exits with no pause, which went on forking in 3 runs of 3.
- **An orphaned cleanup is asked, even if the script is waiting for it through a pipe.** With the trap `sh -c "(sleep 1; touch done) &" | cat; exit`, `done` wasn't made. README.md only gives this limit for a command that the script doesn't wait for.
- **Looking elsewhere forgets a cleanup.** After Esc, going back to the list or just pressing Left and Right, the next `x` asks the cleanup and sends its script a second SIGTERM.
- **The kernel's hangup can end a cleanup's own grace period.** When a shell's job was forced with 50 commands still cleaning up, some of them got SIGHUP, in 3 runs of 3.
- **A reaper that's killed by SIGKILL leaves a late process suspended.**

### What held
- Cleanups in bash and dash, from TERM and EXIT traps, in pipelines, in nested scripts, in a shared group, and under `timeout`, `flock`, `make` and `strace`. One of 1,500 short commands, 500 at once, and one with two reapers on it.
- Foreground and background jobs of an interactive bash, where the cleanup leaves the terminal alone.
- A job 10,000 wide (1.6 s), one 1,500 deep, and 600 nested sessions.
- Command lines with escape codes, bad UTF-8, emoji and combining marks, searched at sizes from 1x1 up. Resizing during a walk, odd values of `--grace`, and a pipe for input or output.

I didn't try a second user, a signal that's refused, `hidepid` or a reused process ID.
