# Notes

## Rules that must always hold
README.md explains the words that these use. Its "Limits" are the exceptions that the owner accepts.

1. A file is never passed as safe unless a run copied it, as it is now and where it is now, or
   tonight's run will and no run has left it out. A run doesn't count as having copied it if:
   - it started before the file, or a folder above it, came to its path, or before the file was
     last touched;
   - it has a list that lacks the file's path; or
   - it didn't start after the span of every trip, by a folder above the file, within which a run
     started that can reach the file.
2. A change to a folder's mode or date raises no alarm, unless a run that can reach its files
   started within the span of the trip that its stamps allow. Here and in rule 1, a run started
   within a span if any moment that its logged time stands for is in the span.
3. The proposed folders cover every file found at risk.
4. `--files-only` prints exactly the files at risk. Once that output is logged as a later extra run,
   with nothing else changed, no surveyed file is at risk.
5. Files dated in the future are listed separately, as being copied over and over.
6. What couldn't be read is never passed over in silence.
7. Surveying and copying do no harm to the tree or to the record of the runs. Neither a survey nor
   README.md's copying commands change the tree. Saving a report never changes the run log, or a
   list that the survey reads. Those commands never log a copy that wasn't made whole.
8. Earlier surveys aren't lost to a crash, or to another survey at the same time.
9. The saved report and what's printed come from one and the same survey. The report's file never
   holds part of a report, and if the survey is refused, it's as it was.

## Other rules
### Runs and lists
- A restore uses the latest full run and every run since, with later copies replacing earlier ones
  and nothing deleted.
- The backup doesn't copy a file that's dated exactly at the previous run's start. Tonight's run
  goes by dates, even if earlier runs have lists.
- What's logged as `copied` is always a whole folder, so `./a` never takes in `./ab/x`.
- Except against a span, a run whose logged time has no fraction started just as that unit began.
- Of two incremental runs that are logged at the same time, one with a list counts as the earlier.
- A list's name is the rest of its line in the log. Spaces around it are dropped, as they are around
  a folder's. A list that's a link out of the `--lists` folder counts as unreadable.
- A list's entries are taken byte for byte. A folder's entry stands for nothing below it, and an
  empty list means that nothing was copied. Each report goes by the lists as they then stand.

### Surveys and the history
- A symbolic link counts as a file, and isn't followed. Pipes, sockets, devices and empty folders
  are ignored. Disks and folders that are mounted in the tree are surveyed.
- Listing a folder may update its access time, as the disk's mount options say.
- A folder whose birth time can't be read, on a disk that has them, counts as unread.
- Something that's moved during a survey may be absent from it. The next survey finds it.
- Something that's new at its path isn't taken to have arrived before the previous survey, if that
  looked there. A folder that has stayed never has its arrival moved back to an earlier time.
- What left the tree before the latest full run is dropped from the history.
- A folder's trips are kept for as long as it stays at its path, even past a full run, since that
  run's line may yet be corrected. Each takes some 20 bytes, however many files are below it.
- Histories that earlier releases saved still open. If one doesn't say which survey last found a
  folder, and the last survey couldn't read that folder, its trip's span takes in every earlier run.

### Words and causes
- A file is at risk when the evidence can't settle it, as after a `chmod`, or when a busy folder may
  hide a rename. Such files are listed apart, as unconfirmed.
- A file whose path is on a list is in doubt where it would be missing, since a list doesn't show
  which file was there.
- A move is one inside the tree. A file or folder that comes from outside counts as an old date, as
  does a new hard link.
- A clock is called slow when three or more separate deliveries arrive with the same lag, to within
  two seconds of the next. Until then its files count as old dates.
- Files that arrive less than a second apart are an import, and count as old dates, if they have two
  different lags in one folder or five in the tree. Old files that trickle in more slowly may match
  by chance, and be blamed on a clock.
- A date in 1980 or earlier is blamed on a clock that was never set.
- A file that a run's list lacks, but that isn't known to have been there, has its usual cause. If
  its folder may have come after the run, and no move was seen, that's an old date. The list shows
  that the run made no copy, so that run doesn't put the file in doubt.
- A run with a list that started within the span of a folder's trip still left out a file that both
  surveys found untouched. It didn't if another run in that span can reach the file, or if the file
  is new or touched since the earlier survey.
- A file stops counting as left out once a later run has probably copied it, even if it's in doubt,
  unless it's dated after the last backup. If such a file is copied and then touched, it's in doubt
  under "Left out by a run" until a logged run copies it again.

### What's printed and saved
- A file at risk directly in the top folder makes the top the only proposal.
- A folder with a control character in its name is covered by proposing one above it. The report
  shows such bytes, and backslashes, as `\xNN`.
- Each path that `--files-only` prints begins with `./`.
- A saved report keeps the mode of the file that it replaces, and a new one goes by the umask. If
  `--report`'s FILE is a symbolic link, what it leads to is replaced, and the link stays. A link
  that's in the history folder can't lead out of it.
- If surveys at the same time save to one FILE, it ends with the whole report of the last to save.

### Refusals
- These are refused: a run in the future or without a UTC offset, a log whose last line has no
  newline, a history that's damaged or of another tree, a history file that's a symbolic link, a
  clock that has gone back since the previous survey, and `--files-only` with `--folders-only`.
- A list in use is refused if there's no `--lists`, if its name has a slash, if it can't be read, or
  if it has an unended last entry, an absolute path or a `..` step.
- FILE can't be read-only, a pipe or a stream such as `/dev/stdout`. Nor can it be a hard link to a
  surveyed file, to the run log or to a list in use. If the report can't be saved, standard error
  names FILE and the reason, and the history keeps that survey.
