# Notes

## Open questions
- **Does a file that a run left out stay so, once a later run has copied it and it's then touched?**
  README.md's "left out" ends with that copy, but the ticket says that only a good copy makes such a
  file safe from then on, and after a `chmod` nothing shows that the copy is good. So if it's dated
  after the last backup, it's in doubt under "Left out by a run" until a logged run copies it again.

## Rules that must always hold
1. A file is never passed as safe unless a run copied it, as it is now and where it is now, or
   tonight's run will.
2. A file under a renamed folder is unprotected at its new path until a run would have copied it.
3. The proposed folders cover every file found at risk.
4. Files dated in the future are listed separately, as being copied over and over.
5. What couldn't be read is never passed over in silence.
6. A survey changes nothing in the tree that it looks at.
7. Earlier surveys aren't lost to a crash, or to another survey at the same time.
8. A change to a folder's mode or date raises no alarm, unless a run that can reach its files
   started within the span of the trip that its stamps allow. Here and in rule 9, a logged time with
   no fraction stands for any moment of its last written unit.
9. If a folder's stamps allow that it was away when such a run started, none of its files within
   reach passes as safe until a run after the span, or tonight's, copies it.
10. A run with a list protects no path that's off the list, and no file that arrived or was touched
    after the run started.
11. `--files-only` prints exactly the files at risk.
12. Once that output is logged as a later extra run, with nothing else changed, no surveyed file is
    at risk.
13. The saved report and what's printed come from one and the same survey.
14. The report's file never holds part of a report. If the survey is refused, it's as it was.
15. README.md's commands never change the tree, and never log a copy that wasn't made whole.
16. Saving a report never changes the run log, or a list that the survey reads.
17. A file that a run left out is never passed as safe on the strength of tonight's run.

The owner has accepted these limits to rules 1, 2 and 9:
- The top of the tree isn't suspected of a trip. Nor is a folder that leaves, returns and then is
  `touch`ed or gains or loses an entry, all between two surveys. The same goes if it gains or loses
  one within a tick before it returns.
- A survey that overlaps a run can hide that a folder was away for the rest of that run.
- A full run that's logged twice, once with no list, is taken to have copied everything.
- A write through `mmap` that leaves no stamp isn't noticed.

## Other rules
- A file is at risk when the evidence can't settle it, as after a `chmod`, or when a busy folder may
  hide a rename. Such files are listed apart, as unconfirmed, and the proposed folders cover them.
- The backup doesn't copy a file that's dated exactly at the previous run's start.
- A restore uses the latest full run and every run since, with later copies replacing earlier ones
  and nothing deleted.
- A move is one inside the tree. A file or folder that comes from outside counts as an old date, as
  does a new hard link.
- A clock is called slow when three or more separate deliveries arrive with the same lag, to within
  two seconds of the next. Until then its files count as old dates. They may also do so if the
  deliveries are seconds apart with rounded dates, or rewrite one file.
- Files that arrive less than a second apart are an import, and count as old dates, if they have two
  different lags in one folder or five in the tree. Old files that trickle in more slowly may match
  by chance, and be blamed on a clock.
- A date in 1980 or earlier is blamed on a clock that was never set.
- A file that's dated in the future isn't at risk, and doesn't change the exit code, unless a run
  has left it out.
- A symbolic link counts as a file, and isn't followed. Pipes, sockets, devices and empty folders
  are ignored. Disks and folders that are mounted in the tree are surveyed.
- Listing a folder may update its access time, as the disk's mount options say. Nothing else
  changes.
- A folder whose birth time can't be read, on a disk that has them, counts as unread.
- Something that's moved during a survey may be absent from it. The next survey finds it.
- A file at risk directly in the top folder makes the top the only proposal.
- A folder with a control character in its name is covered by proposing one above it. The report
  shows such bytes, and backslashes, as `\xNN`.
- These are refused: a run in the future or without a UTC offset, a log whose last line has no
  newline, a history that's damaged or of another tree, a history file that's a symbolic link, and a
  clock that has gone back since the previous survey.
- What left the tree before the latest full run is dropped from the history.
- A folder's trips are kept for as long as it stays at its path, even past a full run, since that
  run's line may yet be corrected. Each takes some 20 bytes, however many files are below it.
- If the last survey couldn't read a folder, and an older history doesn't say which survey last
  found it, its trip's span takes in every earlier run.
- Spaces around a list's name in the log are dropped, as they are around a folder's. A list that's a
  link out of the `--lists` folder counts as unreadable.
- A file that a run's list lacks, but that isn't known to have been there, has its usual cause. If
  its folder may have come after the run, and no move was seen, that's an old date. The list shows
  that the run made no copy, so that run doesn't put the file in doubt.
- A run with a list that started within the span of a folder's trip still left out a file that both
  surveys found untouched. It didn't if another run in that span can reach the file, or if the file
  is new or touched since the earlier survey.
- A file stops counting as left out once a later run has probably copied it, even if it's in doubt,
  unless it's dated after the last backup.
- Of two incremental runs that are logged at the same time, one with a list counts as the earlier.
- A saved report keeps the mode of the file that it replaces, and a new one goes by the umask. If
  FILE is a symbolic link, what it leads to is replaced, and the link stays. A link that's in
  the history folder can't lead out of it. A read-only FILE can't be saved to.
- A hard link to a surveyed file, to the run log or to a list in use is refused as FILE too.
- If surveys at the same time save to one FILE, it ends with the whole report of the last to save.
