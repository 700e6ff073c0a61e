# Reviews

## 2027-01-08, at commit 95512c5

Two bugs. In each, a file that no run has copied is passed as safe, with exit code 0.

Tried with the built program, with nothing else found: 1,000 random histories on a real disk beside
a backup that really copies (moves, trips, hard links, lists and odd names); extreme dates; odd log
lines; some 25 kinds of `--report` path; a history that's cut short or reached by a link; six
surveys at once; and a tree 3,000 deep. A million files, all at risk, took 8 seconds, or 35 with a
year of nightly lists. Mount points and unreadable folders weren't tried.

Both bugs start from this:

    survey() { backup-misses results --runs runs.log --history surveys; }
    mkdir -p results/lot; echo a > results/lot/a; sleep 1
    echo "$(date -Iseconds) full" > runs.log; sleep 1

### Bug 1: with whole seconds in the log, a folder that's away during a run passes as safe

The job surveys just before the run, as README.md advises, and logs whole seconds, as its sample log
does. So the survey and the run start within one second.

    survey; started=$(date -Iseconds)
    sleep 1; mv results/lot away; tar -cf full.tar -C results .; mv away results/lot
    echo "$started full" >> runs.log; survey

- **Right answer:** `./lot/a` is in doubt, with exit code 1, by rules 1 and 9 in NOTES.md. The run
  started after the survey, and full.tar lacks the file. With `date -Ins`, that's the answer.
- **What it did:** "After tonight's run, 0 of 1 file will be at risk.", with exit code 0, in 10
  tries of 10. It still passes after a later incremental run, which doesn't copy it either.

### Bug 2: a folder that gains a file just before it's moved back passes as safe

A script takes a lot away to work on it, and then writes a note in it and moves it back.

    survey; sleep 1; mv results/lot away; sleep 1
    started=$(date -Ins); tar -cf full.tar -C results .; echo "$started full" >> runs.log; sleep 1
    python3 -c "import os; open('away/note', 'w').close(); os.rename('away', 'results/lot')"
    survey

- **Right answer:** `./lot/a` is at risk, with exit code 1, by rules 1, 2 and 9. full.tar lacks it,
  and tonight's run won't copy it. The accepted limit is a folder that "returns and then gains" an
  entry. This one gains first, and the last thing to stamp it is the rename.
- **What it did:** "After tonight's run, 0 of 2 files will be at risk.", with exit code 0. On ext4
  that happened in 30 tries of 30, and in 1 of 30 with `cp note away/ && mv away results/lot`.

### For the owner to decide

Each of these was seen.

1. **Should the accepted limit on trips take in `touch`?** A folder that's away for a full run, comes
   back and is then `touch`ed passes as safe, though it gained and lost nothing. Its stamps look
   like those of the accepted case, but NOTES.md and README.md name only that one.
2. **Should a full run that's logged twice go by its list?** With `T full list l` alone, two files
   off the list are reported as left out. Add `T full`, with the same T, and both pass as safe.
   NOTES.md has a rule for this only for incremental runs.
3. **Should a survey that overlaps a run be allowed for?** README.md takes it on trust that none
   does. If one does, and a folder is then away for the rest of that run, its files pass as safe,
   with no warning. A long full run and a survey on a timer would be enough.
4. **Should `--report` refuse the run log and the lists?** NOTES.md asks this too. `--report
   runs.log` replaces the only record of the runs and exits 0, and every later survey is refused.
   Saved over a list, the report is read as that list from then on, with no warning.
5. **Should README.md's commands with `--files-only` stop on any exit code but 0, 1 and 3?** If the
   survey is killed, they copy nothing, log an empty extra run and succeed, with no new
   `tonight.txt`. The next survey still lists the files.
