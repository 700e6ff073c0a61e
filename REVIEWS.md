# Reviews

## 2027-01-08, at commit 95512c5

Two bugs. In each, a file that no run has copied is passed as safe, with exit code 0.

Tried with the built program, with nothing else found: 1,000 random histories on a real disk beside
a backup that really copies (moves, trips, hard links, lists and odd names); extreme dates; odd log
lines; some 25 kinds of `--report` path; a history that's cut short or reached by a link; six
surveys at once; and a tree 3,000 deep. A million files, all at risk, took 8 seconds, or 35 with a
year of nightly lists. Mount points and unreadable folders weren't tried.

Both bugs start from this:

    survey() { backup-misses results --runs runs.log --history surveys; }
    mkdir -p results/lot; echo a > results/lot/a; sleep 1
    echo "$(date -Iseconds) full" > runs.log; sleep 1

### Bug 1: with whole seconds in the log, a folder that's away during a run passes as safe

The job surveys just before the run, as README.md advises, and logs whole seconds, as its sample log
does. So the survey and the run start within one second.

    survey; started=$(date -Iseconds)
    sleep 1; mv results/lot away; tar -cf full.tar -C results .; mv away results/lot
    echo "$started full" >> runs.log; survey

- **Right answer:** `./lot/a` is in doubt, with exit code 1, by rules 1 and 9 in NOTES.md. The run
  started after the survey, and full.tar lacks the file. With `date -Ins`, that's the answer.
- **What it did:** "After tonight's run, 0 of 1 file will be at risk.", with exit code 0, in 10
  tries of 10. It still passes after a later incremental run, which doesn't copy it either.

### Bug 2: a folder that gains a file just before it's moved back passes as safe

A script takes a lot away to work on it, and then writes a note in it and moves it back.

    survey; sleep 1; mv results/lot away; sleep 1
    started=$(date -Ins); tar -cf full.tar -C results .; echo "$started full" >> runs.log; sleep 1
    python3 -c "import os; open('away/note', 'w').close(); os.rename('away', 'results/lot')"
    survey

- **Right answer:** `./lot/a` is at risk, with exit code 1, by rules 1, 2 and 9. full.tar lacks it,
  and tonight's run won't copy it. The accepted limit is a folder that "returns and then gains" an
  entry. This one gains first, and the last thing to stamp it is the rename.
- **What it did:** "After tonight's run, 0 of 2 files will be at risk.", with exit code 0. On ext4
  that happened in 30 tries of 30, and in 1 of 30 with `cp note away/ && mv away results/lot`.

### For the owner to decide

Each of these was seen.

1. **Should the accepted limit on trips take in `touch`?** A folder that's away for a full run, comes
   back and is then `touch`ed passes as safe, though it gained and lost nothing. Its stamps look
   like those of the accepted case, but NOTES.md and README.md name only that one.
2. **Should a full run that's logged twice go by its list?** With `T full list l` alone, two files
   off the list are reported as left out. Add `T full`, with the same T, and both pass as safe.
   NOTES.md has a rule for this only for incremental runs.
3. **Should a survey that overlaps a run be allowed for?** README.md takes it on trust that none
   does. If one does, and a folder is then away for the rest of that run, its files pass as safe,
   with no warning. A long full run and a survey on a timer would be enough.
4. **Should `--report` refuse the run log and the lists?** NOTES.md asks this too. `--report
   runs.log` replaces the only record of the runs and exits 0, and every later survey is refused.
   Saved over a list, the report is read as that list from then on, with no warning.
5. **Should README.md's commands with `--files-only` stop on any exit code but 0, 1 and 3?** If the
   survey is killed, they copy nothing, log an empty extra run and succeed, with no new
   `tonight.txt`. The next survey still lists the files.

## 2027-01-08, at commit 33a99d5

Five more bugs. The first two are in README.md's commands, and each leaves a file with no good copy
that's then passed as safe. The other three give a wrong cause or word for a file that is listed.
The two bugs above haven't been mended yet.

This review looked at README.md's commands, the causes and words, and failing disks. Tried with the
built program, with nothing else found: an I/O error at each of the first 14 calls of six kinds,
and the survey after it; 680 surveys of a tree that's being renamed, and has files turning into
folders; a kill while the history is saved; a full or closed standard output; links, `..` and
non-UTF-8 names in the options; a piped log; odd spellings in lists; a report's owner and ACL;
`--max-folders` up to 5,000; and a million files below folders with a year of nightly trips and
lists (9 seconds). Mount points still haven't been tried.

Each bug starts in an empty folder, from this:

    survey() { sleep 1; backup-misses results --runs runs.log --history surveys "$@"; sleep 1; }
    log() { sleep 1; echo "$(date -Ins) $1" >> runs.log; sleep 1; }
    mkdir -p results/bench/lot; echo one > results/bench/lot/a

### Bug 3: README.md's loop that copies folders again can overwrite a result in the tree

A link has been copied to `recopied` once, and is later replaced by a file with an old date. Here
`recopy` is the loop under "Every night", as it's written.

    mkdir results/draft; ln -s "$PWD/results/bench/lot/a" results/draft/ref; log full; survey
    mv results/draft results/shipped; recopy
    rm results/shipped/ref; echo two > results/shipped/ref; touch -d 2026-01-01 results/shipped/ref
    recopy; survey; cat results/bench/lot/a

- **Right answer:** `./bench/lot/a` still holds "one", and `recopied/shipped/ref` is a file that
  holds "two". Copying mustn't change the results, and rule 1 needs the copy that was logged.
- **What it did:** the live `./bench/lot/a` now holds "two", and `recopied/shipped/ref` is still the
  link. The loop logs the copy with no warning, and `./shipped/ref` passes as safe. The survey calls
  `./bench/lot/a` outdated, and proposes copying its spoiled contents. With a relative link, such as
  `latest.sor` to `1.sor`, it's the copy of `1.sor` that's overwritten, and the survey exits 0.

### Bug 4: with README.md's `tar` commands, a file that the disk couldn't read passes as safe

The file opens, but reading it fails, as on a bad sector. `strace` supplies that error, and
`full.sh` holds the commands for a full run of GNU `tar`, as they're written.

    sleep 1
    strace -fo /dev/null -P "$PWD/results/bench/lot/a" -e inject=read:error=EIO sh full.sh
    survey --lists lists; tar -xOf archives/*.tar ./bench/lot/a | od -c

- **Right answer:** `./bench/lot/a` is at risk, or the run isn't logged. README.md gives these
  commands "to catch the files that it failed on", and needs a list to name only good copies.
- **What it did:** `tar` warns, and archives zeros in place of the contents. The commands list the
  file, log the run and exit 0. The survey says "0 of 1 file will be at risk", with exit code 0.

### Bug 5: a file is called missing because of a rename from before it existed

    log full; survey; mv results/bench/lot results/bench/shipped; survey; log full; survey
    echo two > results/bench/shipped/b; log incremental
    chmod g+w results/bench; mkdir results/bench-2; survey

- **Right answer:** `./bench/shipped/b` is in doubt, under "Can't be confirmed", since `./bench/`
  may have made a trip. That's the answer if the folder was `shipped` all along. The rename came
  before the file was made, and before the latest full run, so it can't be why a run missed it.
- **What it did:** under "Moved or renamed", it says "missing ./bench/shipped/b (folder ./bench/lot/
  became ./bench/shipped/)". The older file beside it is rightly in doubt.

### Bug 6: three deliveries with the same lag aren't always blamed on a clock

A bench that's an hour slow, and rounds its dates to two seconds, delivers every three seconds.

    log full; survey
    for n in 1 2 3; do
      touch -d "@$(( ($(date +%s) - 3600) / 2 * 2 ))" results/bench/$n.sor; sleep 3
    done
    survey

- **Right answer:** "Dated by a bad clock". NOTES.md asks only for three separate deliveries with
  the same lag, to within two seconds.
- **What it did:** all three are under "Arrived with an old date". So is a file that a slow bench
  rewrites four times with an exact lag, with a survey after each.

### Bug 7: a file that's delivered twice is called outdated

    touch -d 2026-05-01 results/bench/lot/a; log full; survey
    cp -p results/bench/lot/a again; mv again results/bench/lot/a; survey

- **Right answer:** in doubt, by README.md, since "there may well be a good copy". The copy has the
  file's size and date. That's the answer if `cp -p` writes over the file in place.
- **What it did:** "outdated ./bench/lot/a (dated 2026-05-01 00:00:00, arrived …; the copy is dated
  2026-05-01 00:00:00)", which README.md says means that only an earlier version was copied.

### For the owner to decide

Each of these was seen.

6. **Should a future date still make a file safe when the lists show that runs fail on it?** A file
   dated 2099 that `tar` may not open was off the lists of three full runs in a row. It's reported
   as "copied over and over", with exit code 0, though no run has ever copied it. NOTES.md says that
   such a file isn't at risk, so nothing will warn of it until 2099.
7. **Should README.md warn of files that are written through `mmap`?** It says that the kernel
   stamps a file "whenever it's written". A mapped file that was written just before a full run, and
   again a second after it, got no second stamp on ext4. It passed as safe, with a stale copy.
8. **Should the history stay small under a nightly `chmod -R`?** Until the next full run, each night
   adds 6 MB of history and 32 MB of memory for 100,000 files. After 60 nights a survey took 2 GB,
   where README.md gives about 1 GB for ten times as many files.
