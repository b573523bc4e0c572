# Reviews

## 2027-01-09, at 54aaa57

### Bugs, worst first

**1. If a folder's name comes to mean another grid during a run, both grids are spoiled, with no warning.**

    for n in 1 2; do
      mkdir day$n
      gridstep generate --width 4000 --height 3000 --seed $n > day$n/cells
      gridstep init day$n --width 4000 --height 3000
    done
    ln -s day1 current
    gridstep run current --to 3000 --memory 1G --scratch 1G &
    sleep 1; ln -sfn day2 current; wait      # while the run is still going
    gridstep status day1; gridstep status day2
    gridstep run day1 --to 3000 --memory 1G --scratch 1G

- Right answer: `day2` stays at step 0. The run either finishes `day1`, or fails and leaves it so that it can be resumed, as it does if the folder is just renamed. Rules 1, 2 and 6 in NOTES.md ask for that.
- What it did: the run exited with 0. `status` put `day2` at step 3000, though its cells hadn't changed, and `day1` at step 0, though its cells were at 3000. The last command exited with 0 and said "at step 3000", and `day1` then held the cells of step 6000.
- It needs no link. `mv current old; mv new current` does the same.
- With `--to 500 --memory 16M --scratch 8M` (tiles) or `--to 500 --memory 64M --scratch 16M` (bands), change the link or move the folders once `status` says "between steps". The run again exited with 0, and `show` gave the second grid's step 0 as step 500. The first grid was stuck for good: `show` refused it, and `run` said that its scratch file was damaged.
- With probes, the run exited with 1 and blamed the probe log, but both grids were spoiled in the same way.

**2. A probe that's read often makes the other probes' readings take four times the room that README.md says.**

    mkdir g; gridstep generate --width 64 --height 64 > g/cells
    gridstep init g --width 64 --height 64
    (echo 'plant 0 0 1'; for i in $(seq 999); do echo "p$i $((i%64)) $((i/64)) 32"; done) > list
    gridstep watch g list
    gridstep run g --to 100000 --memory 1M --scratch 1M

- Right answer: a log of at most 13 MB. "A reading takes up to 4 bytes if its probe has many in a pass", and here each probe has at least 3,125 in the one pass, for 3,222,875 readings in all. No limit covers the log, so that figure is all that a user has to plan disk space by.
- What it did: `probe-log-1` had 53,189,354 bytes, or 16.5 a reading. With EVERY 24 it was 13.3 a reading, and 1.0 for that list without `plant`.

**3. A run of several passes can go a little over its memory allowance.** On four cores, with no probes:

    mkdir g; head -c 43322880 /dev/urandom > g/cells
    gridstep init g --width 5641 --height 1920
    gridstep run g --to 1363 --memory 28400K --scratch 1G --max-steps-per-pass 553

- Right answer: a peak of at most 37.7 MiB, which is `--memory` and 10 MiB (README.md, and rule 4).
- What it did: the peak resident size was 38.3 to 38.9 MiB in five runs of six. The worst that I saw was 12.3 MiB over `--memory`, with 1,000 probes and `--memory 29046232`. The last pass's plan had nearly all of `--memory` in each such case.

### For the owner to decide
README.md or NOTES.md names or allows most of these. I tried each.

- **Should `watch` read a probe again if its cell has changed?** This bears on the open question in NOTES.md. I watched `plant` at step 0, wrote 4,000,000,000 into its cell, and gave the same list again. `readings` kept `0,plant,702`, and went on with `1,plant,3000000082`. So the chart lacks the release, which was the ticket's complaint. `--clear` avoids that, but drops every earlier reading.
- **Should the journal be able to tell that `cells` isn't the file that it describes?** After a run to step 3, I put back a copy of `cells` from step 0, and `run` called it step 3. After `cp -al a b` and a run to step 3 in each, both said step 3 and held step 6.
- **Should `run` fill in holes, or refuse them?** A copy made by `cp --sparse=always` grew by 64 MiB in a run with `--scratch 1M`.
- **Should damage to part of the log cost all the readings after it?** With one byte changed early in a long log, `run` went on adding readings and exited with 0, but `readings` stopped at step 0 of 400,100. And when the log was replaced by a true copy in the middle of a pass, `readings` called it damaged from then on.
- **Should a pass take the most steps even where that's far slower?** SPEC.md asks for it, and README.md warns of "several times". A 16,384 x 16,384 grid with `--to 640 --memory 16M --scratch 256M` took 169 s, and 18 s with `--max-steps-per-pass 40`. For 56 steps of a 16,384 x 8,192 grid of 32-bit values, `--scratch 1M` took 138 s, and `--scratch 64M` 1.5 s.
- **Should a grid that fits in one tile save its progress?** Its whole run is one pass, so a kill loses all of the work. A 1,000 x 1,000 grid that was killed on its way to step 1,000,000 was still at step 0.
- **Is 1,000 cells "a few hundred"?** 100 probes made a 500 x 2 grid take 2.0 to 2.2 times as long. The other shapes of 1,000 cells or more were within twice, but for 514 x 2 at 2.05.

### What I tried, with nothing else found
- About 2,500 random histories, against a separate two-copy calculation in C. They had tiles and bands, values of 0 to 32 bits, 1 to 64 cores, up to 1,000 probes, new and repeated lists, `--clear`, and new limits after each signal. About 2,800 stops left a pass unfinished. Every cell and reading was right.
- About 550 runs and watches with an I/O error, a full disk or a kill put into a write, sync, rename or removal. Each came out right when it was repeated.
- Cutting, replacing or removing `cells`, `scratch`, the log or the journal during a pass, and renaming the folder.
- Grids of 268,435,456 x 1 and 1 x 268,435,456, the largest steps and limits, odd sizes, lists and folder names, links, and closed or full output.
- Peak memory for about 750 drawn shapes and limits, and over thousands of passes.

I didn't try power cuts, older builds, network disks or a user without permission to write.
