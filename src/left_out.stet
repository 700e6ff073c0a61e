// Finds the run that failed to copy a file, though it was there to be copied.
import ./absences { may_have_missed }
import ./backup { Backup, Run }
import ./history { History, Stay }
import ./survey { Version }
import ./tree_paths { FilePath, covers }

// Whether no trip that matters to the path has the run's start in its span.
pub spec fn was_in_place(backup: Backup, history: History, path: Str, run: Run) -> Bool {
  every folder, stay in history.folders {
    every trip in stay.trips {
      not (covers(folder, path)
        and run.starts_within(trip.from, trip.back_by)
        and any other in backup.runs { may_have_missed(other, trip, path) })
    }
  }
}

// Whether a run that should have copied the stay's file lacks it, though it's known to have been
// there.
spec fn is_left_out_in(backup: Backup, history: History, path: Str, stay: Stay) -> Bool {
  any run in backup.runs {
    stay.arrived_or_carried_in_by() < run.started <= stay.last_seen
      and run.leaves_out(path, stay.version.modified)
      and was_in_place(backup, history, path, run)
  }
}

// Whether that happened at this path to a file with the size and date that it has `now`.
pub spec fn was_left_out(backup: Backup, history: History, path: Str, now: Version) -> Bool {
  history.files.get(path) is some(stays) and any stay in stays {
    stay.version.size == now.size
      and stay.version.modified == now.modified
      and is_left_out_in(backup, history, path, stay)
  }
}

// Whether a trip that matters to the file may have had it away for this run. One that doesn't
// matter changes no file's cause.
fn may_have_been_away(backup: Backup, history: History, path: FilePath, run: Run) -> Bool {
  claim result == not was_in_place(backup, history, path, run)

  tree_paths.folders_above(path).any(folder => history.folders[folder].trips.any(trip => {
    run.starts_within(trip.from, trip.back_by)
      and backup.runs_during_trip(trip).any(other => other.reaches(path))
  }))
}

// Returns the start of the latest run that left out a stay's file.
fn latest_in_stay(backup: Backup, history: History, path: FilePath, stay: Stay) -> Moment? {
  claim (result is not none) == is_left_out_in(backup, history, path, stay)

  backup.runs_between(stay.arrived_or_carried_in_by(), stay.last_seen)
    .last_where(run => {
      run.leaves_out(path, stay.version.modified)
        and not may_have_been_away(backup, history, path, run)
    })?.started
}

fn looks_like(stay: Stay, now: Version) -> Bool {
  stay.version.size == now.size and stay.version.modified == now.modified
}

// Returns the start of the latest run that left out the file at this path, which is `now`, whether
// or not it has been copied since.
pub fn latest_run(backup: Backup, history: History, path: FilePath, now: Version) -> Moment? {
  claim (result is not none) == was_left_out(backup, history, path, now)

  history.files[path]
    .filter_map(stay => {
      if looks_like(stay, now) { latest_in_stay(backup, history, path, stay) } else { none }
    })
    .max()
}

// Returns the start of that run, if it's why the file is at risk. A copy since then clears it of
// the blame, unless the blame is all that keeps tonight's run from making the file safe.
pub fn run_to_blame(backup: Backup, history: History, path: FilePath, now: Version) -> Moment? {
  claim if backup.copies_tonight(now.modified) {
    (result is not none) == was_left_out(backup, history, path, now)
  }

  started = try latest_run(backup, history, path, now)
  is_copied_since = history.files[path].any(stay => {
    looks_like(stay, now)
      and backup.probably_copied(path, stay, after: max(started, stay.arrived_by))
  })

  if is_copied_since and not backup.copies_tonight(now.modified) { none } else { started }
}
