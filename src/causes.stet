// Traces a file that's at risk to its cause.
import ./absences { Absence, arrived_and_back_by }
import ./backup { Backup }
import ./clocks
import ./history { History, Origin, Stay }
import ./left_out
import ./restore { Holding }
import ./survey { File }
import ./tree_paths

pub table Cause | title: Str {
  left_out      | "Left out by a run"
  move          | "Moved or renamed"
  old_date      | "Arrived with an old date"
  bad_clock     | "Dated by a bad clock"
  unconfirmed   | "Can't be confirmed"
}

pub type Evidence =
  | left_out(run_started: Moment, may_have_copy: Bool)  // another run may have made a good one
  | folder_moved(from: Text, to: Text)
  | file_moved(from: Text)
  | folder_brought_in(folder: Text)
  | arrived_old(at: Moment)
  | slow_clock(lag: Duration)
  | unset_clock
  | slow_disk_clock  // the disk stamped it before a survey that didn't find it
  | touched(at: Moment)
  // it may have come after the run that mattered
  | folder_unseen(folder: Text, in_place_by: Moment)

pub table Evidence.cause(self) -> Cause {
  :left_out(..)                                       => :left_out
  :folder_moved(..) or :file_moved(..)                => :move
  :folder_brought_in(..) or :arrived_old(..)          => :old_date
  :slow_clock(..) or :unset_clock or :slow_disk_clock => :bad_clock
  :touched(..) or :folder_unseen(..)                  => :unconfirmed
}

// Whether there may well be a good copy of the file, though nothing shows it.
pub fn Evidence.may_have_copy(self) -> Bool {
  if self is :left_out(_, may_have_copy) { may_have_copy } else { @cause() is :unconfirmed }
}

fn latest_stay(history: History, path: Str) -> read Stay {
  stays = history.files.get(path) else panic("the survey is in the history")
  stays.last() else panic("a surveyed file has a stay")
}

// How and when a folder last came to its path, counting the absences that matter to one file.
data Placement { path: Text, origin: Origin, in_place_by: Moment }

// Returns the folders above a file that may have come to their paths after it was last touched,
// outermost first.
fn later_folders(history: History, file: File, absences: [Absence]) -> List<Placement> {
  var back_by = Map<Text, Moment>()
  for absence in absences {
    edit latest = back_by.get_or_insert(absence.folder, absence.back_by)
    latest = max(latest, absence.back_by)
  }

  var folders = List<Placement>(), in_place_by = file.changed
  for path in tree_paths.folders_above(file.path) {
    stay = history.folders[path]
    in_place_by = max(max(in_place_by, stay.arrived_by), back_by.get(path) else in_place_by)
    origin: Origin = if back_by.has(path) { :unknown } else { stay.origin }
    if in_place_by > file.changed { folders.push(Placement { path, origin, in_place_by }) }
  }

  folders
}

// Finds the folder whose move brought a file here. Where the file's old path is known, a move only
// counts if it accounts for that.
fn moved_folder(folders: [Placement], file: File, old_path: Str?) -> Evidence? {
  for folder in folders {
    :moved(from) = folder.origin else continue
    if old_path is none or old_path == "{from}{file.path[folder.path.size..]}" {
      return :folder_moved(from, folder.path)
    }
  }

  none
}

// Explains a file that a run should have copied, if only its folder was known to be in place.
// Unless such a run `may_have_copied` it, there's no copy to be unsure of.
fn trace_folder(
  history: History,
  file: File,
  absences: [Absence],
  stay: Stay,
  may_have_copied: Bool,
) -> Evidence {
  folders = later_folders(history, file, absences)
  if moved_folder(folders, file, none) is some(evidence) { return evidence }
  in_place_by = arrived_and_back_by(stay.arrived_by, absences)
  folder = folders.first_where(later => later.in_place_by >= in_place_by)?.path
    else return :slow_disk_clock
  was_elsewhere = stay.origin is :appeared(after) and file.changed < after
  if was_elsewhere { return :folder_brought_in(folder) }
  if may_have_copied { :folder_unseen(folder, in_place_by) } else { :arrived_old(in_place_by) }
}

// Whether a run's list may lack the file only because its folder came after that run.
fn is_off_a_list_before_its_folder(
  backup: Backup,
  file: File,
  absences: [Absence],
  stay: Stay,
) -> Bool {
  backup.runs_between(file.changed, arrived_and_back_by(stay.arrived_by, absences))
    .any(run => run.leaves_out(file.path, file.version.modified))
}

// Explains a file by how it came to its path.
fn trace_arrival(
  backup: Backup,
  history: History,
  file: File,
  absences: [Absence],
  holding: Holding,
  lag: Duration?,
) -> Evidence {
  stay = latest_stay(history, file.path)
  if holding is :lookalike {
    return :touched(arrived_and_back_by(stay.arrived_or_carried_in_by(), absences))
  }

  if stay.origin is :moved(from) {
    return moved_folder(later_folders(history, file, absences), file, from) else :file_moved(from)
  }

  modified = file.version.modified
  may_have_copied = backup.copied_between(file.path, modified, file.changed, stay.last_seen)
  if may_have_copied or is_off_a_list_before_its_folder(backup, file, absences, stay) {
    return trace_folder(history, file, absences, stay, may_have_copied)
  }

  if clocks.was_never_set(modified) { return :unset_clock }
  if lag is some(behind) { :slow_clock(behind) } else { :arrived_old(stay.first_changed) }
}

// A run that left the file out comes before any other cause. That says nothing of other runs, so
// it's still the file's arrival that shows whether it may have a copy. `lag` is set if a slow clock
// seems to have dated the file.
pub fn explain(
  backup: Backup,
  history: History,
  file: File,
  absences: [Absence],
  holding: Holding,
  lag: Duration?,
) -> Evidence {
  by_arrival = trace_arrival(backup, history, file, absences, holding, lag)
  started = left_out.run_to_blame(backup, history, file.path, file.version) else return by_arrival
  :left_out(started, by_arrival.may_have_copy())
}

fn arrival_of(history: History, file: File) -> clocks.Arrival {
  at = latest_stay(history, file.path).first_changed
  clocks.Arrival { path: file.path, at, lag: at - file.version.modified }
}

// Returns the lag of each file that a slow clock seems to have dated, by its path.
pub fn slow_clock_lags(history: History, files: [File]) -> Map<Text, Duration> {
  clocks.find_slow(files.map(file => arrival_of(history, file)))
}
