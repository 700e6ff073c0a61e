// Picks out the trips that matter, by the log as it now stands: those during which a run started
// that can reach the file in question.
import ./backup { Backup, Run }
import ./history { History, Trip }
import ./run_lists { Listed }
import ./tree_paths { FilePath, covers, is_within }

// The folder may have been away when a run started. Only a copy from after `back_by` is sure.
pub data Absence { folder: Text, back_by: Moment }

// A folder's absence from a run that can reach only these paths.
data ListedAbsence { paths: Listed, back_by: Moment }

pub type Absences {
  // For each part of the tree that a run with no list may have missed, the latest return of each
  // folder that may have taken it away. So those runs cost a file a lookup for each folder above
  // it.
  by_part: Map<Text, Map<Text, Moment>> = Map(),
  listed: Map<Text, List<ListedAbsence>> = Map(),  // by the folder that may have been away
}

spec fn can_reach(run: Run, path: Str) -> Bool {
  if run.list is some(listed) { return listed.has(path) }
  run.scope is not :folder(folder) or covers(folder, path)
}

pub spec fn may_have_missed(run: Run, trip: Trip, path: Str) -> Bool {
  run.starts_within(trip.from, trip.back_by) and can_reach(run, path)
}

// Whether this trip of the folder matters to the path, and hadn't ended before a copy was made.
spec fn casts_doubt(backup: Backup, folder: Str, trip: Trip, path: Str, copied: Moment) -> Bool {
  covers(folder, path)
    and copied <= trip.back_by
    and any run in backup.runs { may_have_missed(run, trip, path) }
}

pub spec fn is_doubted(backup: Backup, history: History, path: Str, copied: Moment) -> Bool {
  any folder, stay in history.folders {
    any trip in stay.trips { casts_doubt(backup, folder, trip, path, copied) }
  }
}

// A run that starts after every trip has ended makes none of them matter.
pub proof fn a_later_run_adds_no_doubt(
  backup: Backup,
  longer: Backup,
  run: Run,
  history: History,
  path: Str,
) {
  require identical(longer.runs, backup.runs + [run])
  require every _, stay in history.folders {
    every trip in stay.trips { trip.back_by < run.started }
  }

  claim every copied: Moment {
    if is_doubted(longer, history, path, copied) { is_doubted(backup, history, path, copied) }
  }
}

pub spec fn Absences.doubts(self, path: Str, copied: Moment) -> Bool {
  @doubts_by_part(path, copied) or @doubts_by_list(path, copied)
}

spec fn Absences.doubts_by_part(self, path: Str, copied: Moment) -> Bool {
  any part, folders in @by_part {
    covers(part, path) and any _, back_by in folders { copied <= back_by }
  }
}

spec fn Absences.doubts_by_list(self, path: Str, copied: Moment) -> Bool {
  any folder, absences in @listed {
    covers(folder, path)
      and any absence in absences { absence.paths.has(path) and copied <= absence.back_by }
  }
}

// Returns as much of the folder as the run can reach.
fn part_in_reach(folder: Str, run: Run) -> Str? {
  require run.list is none
  claim every path: Text {
    (result is some(part) and covers(part, path)) == (covers(folder, path) and can_reach(run, path))
  }

  :folder(copied) = run.scope else return folder
  if is_within(folder, copied) { return folder }
  if is_within(copied, folder) { copied } else { none }
}

fn Absences.add(edit self, part: Str, folder: Str, back_by: Moment) {
  claim every path: Text, copied: Moment {
    @doubts(path, copied)
      == ((old self).doubts(path, copied) or (covers(part, path) and copied <= back_by))
  }

  edit folders = @by_part.get_or_insert(part, Map())
  folders[folder] = max(back_by, folders.get(folder) else back_by)
}

fn Absences.add_listed(edit self, folder: Str, absence: ListedAbsence) {
  claim every path: Text, copied: Moment {
    @doubts(path, copied)
      == ((old self).doubts(path, copied)
        or (covers(folder, path) and absence.paths.has(path) and copied <= absence.back_by))
  }

  @listed.get_or_insert(folder, []).push(absence)
}

fn Absences.add_trip(edit self, folder: Str, trip: Trip, backup: Backup) {
  claim every path: Text, copied: Moment {
    @doubts(path, copied)
      == ((old self).doubts(path, copied) or casts_doubt(backup, folder, trip, path, copied))
  }

  runs = backup.runs_during_trip(trip)
  for index, run in runs {
    invariant every path: Text, copied: Moment {
      @doubts(path, copied)
        == ((old self).doubts(path, copied)
          or (covers(folder, path)
            and copied <= trip.back_by
            and any done in runs[..index] { can_reach(done, path) }))
    }

    if run.list is some(paths) {
      @add_listed(folder, ListedAbsence { paths, back_by: trip.back_by })
    } else if part_in_reach(folder, run) is some(part) {
      @add(part, folder, trip.back_by)
    }
  }
}

pub fn Absences.new(backup: Backup, history: History) -> Absences {
  claim every path: Text, copied: Moment {
    result.doubts(path, copied) == is_doubted(backup, history, path, copied)
  }

  var absences = Absences {}
  for folder, stay in history.folders {
    invariant every path: Text, copied: Moment {
      absences.doubts(path, copied) == any done, its in history.folders {
        not _rest.has(done)
          and any trip in its.trips { casts_doubt(backup, done, trip, path, copied) }
      }
    }

    spec before = absences
    for index, trip in stay.trips {
      invariant every path: Text, copied: Moment {
        absences.doubts(path, copied)
          == (before.doubts(path, copied)
            or any done in stay.trips[..index] { casts_doubt(backup, folder, done, path, copied) })
      }

      absences.add_trip(folder, trip, backup)
    }
  }

  absences
}

fn Absences.of_part(self, part: Str) -> List<Absence> {
  folders = @by_part.get(part) else return []
  folders.map((folder, back_by) => Absence { folder, back_by })
}

fn Absences.listing(self, path: Str, folder: Str) -> List<Absence> {
  claim every copied: Moment {
    result.any(absence => copied <= absence.back_by)
      == (@listed.get(folder) is some(all)
        and any absence in all { absence.paths.has(path) and copied <= absence.back_by })
  }

  absences = @listed.get(folder) else return []
  absences
    .filter(absence => absence.paths.has(path))
    .map(absence => Absence { folder, back_by: absence.back_by })
}

fn Absences.above_by_part(self, path: FilePath) -> List<Absence> {
  claim every copied: Moment {
    result.any(absence => copied <= absence.back_by) == @doubts_by_part(path, copied)
  }

  if @by_part.is_empty() { return [] }
  tree_paths.folders_above(path).flat_map(part => @of_part(part))
}

fn Absences.above_by_list(self, path: FilePath) -> List<Absence> {
  claim every copied: Moment {
    result.any(absence => copied <= absence.back_by) == @doubts_by_list(path, copied)
  }

  if @listed.is_empty() { return [] }
  tree_paths.folders_above(path).flat_map(folder => @listing(path, folder))
}

// Returns those that matter to a file.
pub fn Absences.above(self, path: FilePath) -> List<Absence> {
  claim every copied: Moment {
    result.any(absence => copied <= absence.back_by) == @doubts(path, copied)
  }

  @above_by_part(path) + @above_by_list(path)
}

// Returns when something that had arrived by this time was also back from all these absences.
pub fn arrived_and_back_by(arrived_by: Moment, absences: [Absence]) -> Moment {
  claim result >= arrived_by and absences.all(absence => result >= absence.back_by)
  claim result == arrived_by or absences.any(absence => result == absence.back_by)

  var latest = arrived_by
  for absence in absences { latest = max(latest, absence.back_by) }
  latest
}
