# Reviews

## 2027-01-09, at 54aaa57

### Bugs, worst first

**1. If a folder's name comes to mean another grid during a run, both grids are spoiled, with no warning.**

    for n in 1 2; do
      mkdir day$n
      gridstep generate --width 4000 --height 3000 --seed $n > day$n/cells
      gridstep init day$n --width 4000 --height 3000
    done
    ln -s day1 current
    gridstep run current --to 3000 --memory 1G --scratch 1G &
    sleep 1; ln -sfn day2 current; wait      # while the run is still going
    gridstep status day1; gridstep status day2
    gridstep run day1 --to 3000 --memory 1G --scratch 1G

- Right answer: `day2` stays at step 0. The run either finishes `day1`, or fails and leaves it so that it can be resumed, as it does if the folder is just renamed. Rules 1, 2 and 6 in NOTES.md ask for that.
- What it did: the run exited with 0. `status` put `day2` at step 3000, though its cells hadn't changed, and `day1` at step 0, though its cells were at 3000. The last command exited with 0 and said "at step 3000", and `day1` then held the cells of step 6000.
- It needs no link. `mv current old; mv new current` does the same.
- With `--to 500 --memory 16M --scratch 8M` (tiles) or `--to 500 --memory 64M --scratch 16M` (bands), change the link or move the folders once `status` says "between steps". The run again exited with 0, and `show` gave the second grid's step 0 as step 500. The first grid was stuck for good: `show` refused it, and `run` said that its scratch file was damaged.
- With probes, the run exited with 1 and blamed the probe log, but both grids were spoiled in the same way.

**2. A probe that's read often makes the other probes' readings take four times the room that README.md says.**

    mkdir g; gridstep generate --width 64 --height 64 > g/cells
    gridstep init g --width 64 --height 64
    (echo 'plant 0 0 1'; for i in $(seq 999); do echo "p$i $((i%64)) $((i/64)) 32"; done) > list
    gridstep watch g list
    gridstep run g --to 100000 --memory 1M --scratch 1M

- Right answer: a log of at most 13 MB. "A reading takes up to 4 bytes if its probe has many in a pass", and here each probe has at least 3,125 in the one pass, for 3,222,875 readings in all. No limit covers the log, so that figure is all that a user has to plan disk space by.
- What it did: `probe-log-1` had 53,189,354 bytes, or 16.5 a reading. With EVERY 24 it was 13.3 a reading, and 1.0 for that list without `plant`.

**3. A run of several passes can go a little over its memory allowance.** On four cores, with no probes:

    mkdir g; head -c 43322880 /dev/urandom > g/cells
    gridstep init g --width 5641 --height 1920
    gridstep run g --to 1363 --memory 28400K --scratch 1G --max-steps-per-pass 553

- Right answer: a peak of at most 37.7 MiB, which is `--memory` and 10 MiB (README.md, and rule 4).
- What it did: the peak resident size was 38.3 to 38.9 MiB in five runs of six. The worst that I saw was 12.3 MiB over `--memory`, with 1,000 probes and `--memory 29046232`. The last pass's plan had nearly all of `--memory` in each such case.

### For the owner to decide
README.md or NOTES.md names or allows most of these. I tried each.

- **Should `watch` read a probe again if its cell has changed?** This bears on the open question in NOTES.md. I watched `plant` at step 0, wrote 4,000,000,000 into its cell, and gave the same list again. `readings` kept `0,plant,702`, and went on with `1,plant,3000000082`. So the chart lacks the release, which was the ticket's complaint. `--clear` avoids that, but drops every earlier reading.
- **Should the journal be able to tell that `cells` isn't the file that it describes?** After a run to step 3, I put back a copy of `cells` from step 0, and `run` called it step 3. After `cp -al a b` and a run to step 3 in each, both said step 3 and held step 6.
- **Should `run` fill in holes, or refuse them?** A copy made by `cp --sparse=always` grew by 64 MiB in a run with `--scratch 1M`.
- **Should damage to part of the log cost all the readings after it?** With one byte changed early in a long log, `run` went on adding readings and exited with 0, but `readings` stopped at step 0 of 400,100. And when the log was replaced by a true copy in the middle of a pass, `readings` called it damaged from then on.
- **Should a pass take the most steps even where that's far slower?** SPEC.md asks for it, and README.md warns of "several times". A 16,384 x 16,384 grid with `--to 640 --memory 16M --scratch 256M` took 169 s, and 18 s with `--max-steps-per-pass 40`. For 56 steps of a 16,384 x 8,192 grid of 32-bit values, `--scratch 1M` took 138 s, and `--scratch 64M` 1.5 s.
- **Should a grid that fits in one tile save its progress?** Its whole run is one pass, so a kill loses all of the work. A 1,000 x 1,000 grid that was killed on its way to step 1,000,000 was still at step 0.
- **Is 1,000 cells "a few hundred"?** 100 probes made a 500 x 2 grid take 2.0 to 2.2 times as long. The other shapes of 1,000 cells or more were within twice, but for 514 x 2 at 2.05.

### What I tried, with nothing else found
- About 2,500 random histories, against a separate two-copy calculation in C. They had tiles and bands, values of 0 to 32 bits, 1 to 64 cores, up to 1,000 probes, new and repeated lists, `--clear`, and new limits after each signal. About 2,800 stops left a pass unfinished. Every cell and reading was right.
- About 550 runs and watches with an I/O error, a full disk or a kill put into a write, sync, rename or removal. Each came out right when it was repeated.
- Cutting, replacing or removing `cells`, `scratch`, the log or the journal during a pass, and renaming the folder.
- Grids of 268,435,456 x 1 and 1 x 268,435,456, the largest steps and limits, odd sizes, lists and folder names, links, and closed or full output.
- Peak memory for about 750 drawn shapes and limits, and over thousands of passes.

I didn't try power cuts, older builds, network disks or a user without permission to write.

## 2027-01-09, at 2cfee1e

The code is the same as at 54aaa57, so the three bugs above are still open. This review looked where that one didn't. It found two small bugs, and no new way to get a wrong cell or reading.

### Bugs, worst first

**4. On a small grid, probes that are seldom read turn seconds into minutes.**

    mkdir g; gridstep generate --width 32 --height 32 > g/cells
    gridstep init g --width 32 --height 32
    for i in $(seq 0 999); do echo "p$i $((i%32)) $((i/32)) 1000000"; done > list
    gridstep watch g list
    time gridstep run g --to 50000000 --memory 1M --scratch 1M

- Right answer: about the 25 s that the run takes with no probes. README.md says that "a reading costs 2 to 5 ns", and gives no other cost for a probe. This run takes 50,000 readings, which comes to under a millisecond.
- What it did: it took 138 s, or over 2 ms for each reading.
- So a larger EVERY saves much less than README.md leads a user to expect. With 1,000 probes, 5,000,000 steps of a 64 x 64 grid took 30 s at EVERY 1, and 17 s at EVERY 1,000,000, against 6 s with none. A 4,000 x 3,000 grid wasn't slowed.

**5. `watch` can take as much memory as a wrong file is large, before it refuses it.** Here the cells of an empty field are named in place of the list:

    mkdir g; truncate -s 4G g/cells
    gridstep init g --width 32768 --height 32768
    gridstep watch g g/cells

- Right answer: exit 1 with "line 1", in little memory. The ticket for probes asks that of any bad list, and the program is for grids that don't fit in memory.
- What it did: it gave that answer only after its peak resident size had reached 4.0 GiB. Under `ulimit -v 2000000`, as a batch system might set, it ended with "stopped: Memory", a stack trace and exit 102. A good list was accepted under that same limit.

### For the owner to decide
README.md or NOTES.md allows each of these. I tried each.

- **Should `watch` lock the grid before it has read its list?** A list that's made from the same grid's `show` can end the watching, with exit 0. In `gridstep watch g <(gridstep show g | awk 'NR==5{print "peak 3 4 1"}')`, `show` said that the grid was busy, so `watch` stored an empty list, and the next run took no readings. On a 600 x 600 grid, `watch` exited with 0 in 163 tries of 200 and with 1 in the rest, and never stored the probe. The pipe `show g | awk … | watch g /dev/stdin` on a 10 x 10 grid worked in 191 tries of 200, and ended the watching in 9.
- **Should one run by the previous build cost all the readings?** I killed a run of a watched grid in the middle of a pass, and resumed it with the build at fc21ca4, as a machine that hadn't been updated would. That build finished the pass and called the log damaged. This build then did too, and printed none of the earlier readings, though no byte of the log had changed. NOTES.md says that such a build "reports" the list as damaged, but not that the loss is for good.

### What I tried, with nothing else found
Cells and readings were checked against a separate two-copy calculation in C, except in the trials of permissions, memory and speed.

- **Power cuts:** about 31,000, at random points of 1,300 traced histories of the built `watch` and `run`, many with kills before the cut. I rebuilt the folder from what had been synced and a random part of the other sectors and names. About 18,000 left a pass unfinished, half of them in bands. Every one resumed to the right cells and readings.
- **Older builds:** about 2,000 runs, about 1,000 of them stopped in a pass, handed either way between this build and those at c288a28, 4264bd0, 86990b4, 50dc095 and fc21ca4. Each came out right, or was refused as NOTES.md says. A pass in bands from 4264bd0 may ask for more `--memory` than it began with.
- **Failed calls that the last review left out:** about 25,000 commands with an error put into a read, open, stat, lock, close, new thread or request for memory, among others. They included errors that network disks give, such as ESTALE, ENOLCK and EDQUOT. None gave a wrong answer or hung, and a later run always finished the grid.
- **Damage in the middle of a pass:** about 15,000 flipped bits, and zeroed, misplaced, cut or added stretches, in `scratch`, the journal and the log. No wrong cell or line came of any.
- **Permissions:** `status`, `plan`, `show`, `readings`, `watch` and `run`, with files or the folder unwritable, or the log or folder unreadable, between passes and in one.
- **Memory:** about 640 runs on grids of up to 1.2 GB, with gradients and single releases, some resumed after a kill. None passed its allowance. I also tried up to 256 cores by `STET_CORES`.
- Low limits on open files, file size and stack, four runs at once, busy cores, SIGSTOP and SIGCONT, 100 probes along one row, and 1,500 `watch` commands at one step.

I didn't try a real power cut, a real network disk, a second user, or a processor without AVX-512.
