// What a restore would hold at one path, once tonight's run is done.
import ./absences { Absence, arrived_and_back_by }
import ./backup { Backup, Run }
import ./history { History, Stay }
import ./left_out { was_left_out }
import ./tree_paths { FilePath }

pub type Holding =
  | current  // the file as it is now
  | lookalike  // a copy with its size and date, from before it was last touched or moved
  | earlier(modified: Moment)  // at best, another version
  | unknown  // a list has the path, but nothing shows which file was there
  | nothing

// The run copied the file, unless a trip had taken it away.
pub spec fn is_copy(run: Run, path: Str, stay: Stay) -> Bool {
  if not (stay.arrived_by < run.started <= stay.last_seen) { return false }
  if run.list is some(listed) { return listed.has(path) }
  match run.scope {
    :everything => true
    :modified_after(cutoff) => cutoff < stay.version.modified
    :folder(folder) => path.starts_with(folder)
    :nothing => false
  }
}

// Tonight's run should copy the file, and no run has left it out, as tonight's might then do too.
pub spec fn is_copied_tonight(backup: Backup, history: History, path: Str, stay: Stay) -> Bool {
  stay.version.modified > backup.cutoff and not was_left_out(backup, history, path, stay.version)
}

// Tonight's run will copy the file, or one did while it's known to have been at this path.
spec fn has_copy(
  backup: Backup,
  history: History,
  path: Str,
  stay: Stay,
  absences: [Absence],
) -> Bool {
  is_copied_tonight(backup, history, path, stay) or any run in backup.runs {
    is_copy(run, path, stay) and absences.all(absence => absence.back_by < run.started)
  }
}

// Only a copy from this stay counts, and from after any absence. While the file was away, another
// that no survey saw may have been copied over it.
fn is_protected(
  backup: Backup,
  history: History,
  path: FilePath,
  stay: Stay,
  absences: [Absence],
) -> Bool {
  modified = stay.version.modified
  in_place_by = arrived_and_back_by(stay.arrived_by, absences)
  backup.copied_between(path, modified, in_place_by, stay.last_seen)
    or (backup.copies_tonight(modified)
      and left_out.latest_run(backup, history, path, stay.version) is none)
}

// The path's last stay is the file that's there now.
pub fn holding(backup: Backup, history: History, path: FilePath, absences: [Absence]) -> Holding {
  claim history.last_stay(path) is some(stay)
    and (result is :current) == has_copy(backup, history, path, stay, absences)

  // A path that's on a list is never missing.
  claim if result is :nothing {
    every run in backup.runs { run.list is not some(listed) or not listed.has(path) }
  }

  stays = history.files[path]
  now = stays[stays.size - 1]
  if is_protected(backup, history, path, now, absences) { return :current }
  last_copied = stays.last_where(
    stay => backup.probably_copied(path, stay, after: stay.arrived_or_carried_in_by())
  )
  copied = last_copied else return if backup.is_listed(path) { :unknown } else { :nothing }
  if copied.version == now.version { :lookalike } else { :earlier(copied.version.modified) }
}
