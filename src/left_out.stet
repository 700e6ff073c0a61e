// Finds the run that failed to copy a file, though it was there to be copied.
import ./absences { may_have_missed }
import ./backup { Backup, Run }
import ./history { History, Stay }
import ./survey { Version }
import ./tree_paths { covers }

// Whether no trip that matters to the path has the run's start in its span.
spec fn was_in_place(backup: Backup, history: History, path: Str, run: Run) -> Bool {
  every folder, stay in history.folders {
    every trip in stay.trips {
      not (covers(folder, path)
        and run.starts_within(trip.from, trip.back_by)
        and any other in backup.runs { may_have_missed(other, trip, path) })
    }
  }
}

// Whether a file is known to have been at this path, with the size and date that it has `now`, when
// a run started that should have copied it, and that run's list lacks it.
pub spec fn was_left_out(backup: Backup, history: History, path: Str, now: Version) -> Bool {
  history.files.get(path) is some(stays) and any stay in stays {
    stay.version.size == now.size
      and stay.version.modified == now.modified
      and any run in backup.runs {
        stay.latest_start() < run.started <= stay.last_seen
          and run.leaves_out(path, now.modified)
          and was_in_place(backup, history, path, run)
      }
  }
}

// Whether a trip that matters to the file may have had it away for this run. One that doesn't
// matter changes no file's cause.
fn may_have_been_away(backup: Backup, history: History, path: Str, run: Run) -> Bool {
  tree_paths.folders_above(path).any(folder => history.folders[folder].trips.any(trip => {
    run.starts_within(trip.from, trip.back_by)
      and backup.runs_within(trip.from, trip.back_by).any(other => other.reaches(path))
  }))
}

// Gives the stay the benefit of the doubt, as if it had lasted until it was found to be over.
fn was_copied_since(backup: Backup, path: Str, stay: Stay, time: Moment) -> Bool {
  until = stay.gone_by else stay.last_seen
  backup.copied_between(path, stay.version.modified, max(time, stay.there_by), until)
}

// Returns the start of the latest run that left out the file at this path, which is `now`, unless a
// run has copied it since. `stays` are the path's.
pub fn latest_run(
  backup: Backup,
  history: History,
  path: Str,
  now: Version,
  stays: [Stay],
) -> Moment? {
  alike =
    stays.filter(stay => stay.version.size == now.size and stay.version.modified == now.modified)
  latest = try backup.runs.last_where(run => {
    alike.any(stay => stay.latest_start() < run.started <= stay.last_seen)
      and run.leaves_out(path, now.modified)
      and not may_have_been_away(backup, history, path, run)
  })

  if alike.any(stay => was_copied_since(backup, path, stay, latest.started)) { return none }
  latest.started
}
