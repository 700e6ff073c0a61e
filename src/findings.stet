// Decides which of a survey's files are at risk, and traces each to its cause.
import ./absences { Absence, Absences, is_doubted, may_have_missed, settled_by }
import ./backup { Backup, Run }
import ./clocks
import ./history { History, Origin, Stay, Trip, file_follows, file_stays }
import ./left_out { was_left_out }
import ./restore { Holding }
import ./survey { File, Folder, Survey, lists_all_above }
import ./tree_paths

pub table Cause | title: Str {
  left_out      | "Left out by a run"
  move          | "Moved or renamed"
  old_date      | "Arrived with an old date"
  bad_clock     | "Dated by a bad clock"
  unconfirmed   | "Can't be confirmed"
}

pub type Evidence =
  | folder_moved(from: Text, to: Text)
  | file_moved(from: Text)
  | folder_brought_in(folder: Text)
  | arrived_old(at: Moment)
  | slow_clock(lag: Duration)
  | unset_clock
  | slow_disk_clock  // the disk stamped it before a survey that didn't find it
  | touched(at: Moment)
  | folder_unseen(folder: Text, there_by: Moment)  // it may have come after the run that mattered

pub table Evidence.cause(self) -> Cause {
  :folder_moved(..) or :file_moved(..)                => :move
  :folder_brought_in(..) or :arrived_old(..)          => :old_date
  :slow_clock(..) or :unset_clock or :slow_disk_clock => :bad_clock
  :touched(..) or :folder_unseen(..)                  => :unconfirmed
}

pub data Risk {
  file: File,
  holding: Holding,
  evidence: Evidence,
  left_out_at: Moment?,  // when the run that left it out started
}

pub fn Risk.cause(self) -> Cause {
  if @left_out_at is none { @evidence.cause() } else { :left_out }
}

pub data Findings { at_risk: List<Risk>, future: List<File> }

fn latest_stay(history: History, path: Str) -> read Stay {
  stays = history.files.get(path) else panic("the survey is in the history")
  stays.last() else panic("a surveyed file has a stay")
}

// How and when a folder last came to its path, counting the absences that matter to one file.
data Placement { path: Text, origin: Origin, there_by: Moment }

// Returns the folders above a file that may have come to their paths after it was last touched,
// outermost first.
fn later_folders(history: History, file: File, absences: [Absence]) -> List<Placement> {
  var back_by = Map<Text, Moment>()
  for absence in absences {
    edit latest = back_by.get_or_insert(absence.folder, absence.back_by)
    latest = max(latest, absence.back_by)
  }

  var folders = List<Placement>(), there_by = file.changed
  for path in tree_paths.folders_above(file.path) {
    stay = history.folders[path]
    there_by = max(max(there_by, stay.there_by), back_by.get(path) else there_by)
    origin: Origin = if back_by.has(path) { :unknown } else { stay.origin }
    if there_by > file.changed { folders.push(Placement { path, origin, there_by }) }
  }

  folders
}

// Finds the folder whose move brought a file here. Where the file's old path is known, a move only
// counts if it accounts for that.
fn moved_folder(folders: [Placement], file: File, old_path: Str?) -> Evidence? {
  for folder in folders {
    :moved(from) = folder.origin else continue
    if old_path is none or old_path == "{from}{file.path[folder.path.size..]}" {
      return :folder_moved(from, folder.path)
    }
  }

  none
}

// Explains a file that a run would have copied, if only its folder was known to be in place.
fn trace_folder(history: History, file: File, absences: [Absence], stay: Stay) -> Evidence {
  folders = later_folders(history, file, absences)
  if moved_folder(folders, file, none) is some(evidence) { return evidence }
  there_by = settled_by(stay.there_by, absences)
  folder =
    folders.first_where(later => later.there_by >= there_by)?.path else return :slow_disk_clock
  was_elsewhere = stay.origin is :appeared(after) and file.changed < after
  if was_elsewhere { :folder_brought_in(folder) } else { :folder_unseen(folder, there_by) }
}

// `lag` is set if a slow clock seems to have dated the file.
fn explain(
  backup: Backup,
  history: History,
  file: File,
  absences: [Absence],
  holding: Holding,
  lag: Duration?,
) -> Evidence {
  stay = latest_stay(history, file.path)
  if holding is :lookalike { return :touched(settled_by(stay.latest_start(), absences)) }
  if stay.origin is :moved(from) {
    return moved_folder(later_folders(history, file, absences), file, from) else :file_moved(from)
  }

  modified = file.version.modified
  if backup.copied_between(file.path, modified, file.changed, stay.last_seen) {
    return trace_folder(history, file, absences, stay)
  }

  // A list may lack the file because its folder came later. There's then no copy to be unsure of.
  before_folder = backup.runs_between(file.changed, settled_by(stay.there_by, absences))
  if before_folder.any(run => run.started > file.changed and run.leaves_out(file.path, modified)) {
    evidence = trace_folder(history, file, absences, stay)
    return if evidence is :folder_unseen(_, there_by) { :arrived_old(there_by) } else { evidence }
  }

  if clocks.was_never_set(modified) { return :unset_clock }
  if lag is some(behind) { :slow_clock(behind) } else { :arrived_old(stay.first_changed) }
}

fn arrival_of(history: History, file: File) -> clocks.Arrival {
  at = latest_stay(history, file.path).first_changed
  clocks.Arrival { path: file.path, at, lag: at - file.version.modified }
}

// A logged run copied the file after it arrived, and after every trip that matters.
spec fn has_good_copy(backup: Backup, history: History, path: Str, stay: Stay) -> Bool {
  any run in backup.runs {
    restore.is_copy(run, path, stay) and not is_doubted(backup, history, path, run.started)
  }
}

pub spec fn is_safe(backup: Backup, history: History, file: File) -> Bool {
  history.files.get(file.path) is some(stays)
    and stays.last() is some(stay)
    and (restore.is_copied_tonight(backup, history, file.path, stay)
      or has_good_copy(backup, history, file.path, stay))
}

// A file under a renamed folder is only safe if tonight's run will copy it, or a run did so at its
// new path after the rename. What this requires of the history is what `History.add` claims.
pub proof fn a_renamed_folder_needs_a_later_run(
  backup: Backup,
  earlier: History,
  history: History,
  survey: Survey,
  folder: Folder,
  file: File,
) {
  require survey.is_tree() and history.has_survey(survey, earlier)
  require survey.folders.has(folder)
    and folder.path != tree_paths.top
    and earlier.is_newcomer(folder)
  require survey.files.has(file) and tree_paths.covers(folder.path, file.path)
  require is_safe(backup, history, file)
  claim backup.copies_tonight(file.version.modified) or any run in backup.runs {
    folder.named_by is some(renamed)
      and run.started > renamed
      and run.selects(file.path, file.version.modified)
  }

  file_follows(history, survey, earlier, folder, file)
}

// The same goes for a folder that may have been away when a run started that can reach the file,
// whether this survey's stamps allow that trip or an earlier survey's did.
pub proof fn a_trip_during_a_run_needs_a_later_run(
  backup: Backup,
  earlier: History,
  history: History,
  survey: Survey,
  folder: Folder,
  file: File,
  trip: Trip,
) {
  require history.has_survey(survey, earlier)
  require survey.folders.has(folder)
    and folder.path != tree_paths.top
    and not earlier.is_newcomer(folder)
  require earlier.folders.get(folder.path) is some(was)
    and (was.trips.has(trip)
      or ((was.last_seen else earlier.surveyed) is some(from)
        and was.allowed_trip(folder, from, survey.finished) == trip))
  require survey.files.has(file) and tree_paths.covers(folder.path, file.path)
  require any run in backup.runs { may_have_missed(run, trip, file.path) }
  require is_safe(backup, history, file)
  claim backup.copies_tonight(file.version.modified) or any run in backup.runs {
    run.started > trip.back_by and run.selects(file.path, file.version.modified)
  }
}

// Whether a run since the file was last seen should have copied it, but has a list that lacks it.
spec fn is_off_a_later_list(backup: Backup, path: Str, stay: Stay) -> Bool {
  any run in backup.runs {
    run.started > stay.last_seen and run.leaves_out(path, stay.version.modified)
  }
}

// Only such a run can make a survey find that an untouched file was left out.
proof fn only_a_later_run_leaves_it_out(
  backup: Backup,
  earlier: History,
  history: History,
  survey: Survey,
  file: File,
  stay: Stay,
) {
  require survey.is_tree() and history.has_survey(survey, earlier)
  require survey.files.has(file) and earlier.untouched_stay(file) == stay
  require earlier.had_folders_by(survey, file.path, stay.there_by)
  claim if was_left_out(backup, history, file.path, stay.version) {
    was_left_out(backup, earlier, file.path, stay.version)
      or is_off_a_later_list(backup, file.path, stay)
  }

  file_stays(history, survey, earlier, file, stay)
  tree_paths.parent_skips_no_folder(file.path)
  if survey.folders.find_where(own => own.path == tree_paths.parent(file.path)) is some(at) {
    lists_all_above(survey, at)
  }

  prove every run in backup.runs {
    if left_out.was_in_place(backup, history, file.path, run) {
      left_out.was_in_place(backup, earlier, file.path, run)
    }
  }
}

// A safe file that's untouched stays safe, however its folders have been stamped, unless a run that
// can reach it started within one of the new spans, or it had no copy and a run has left it out.
pub proof fn stamps_alone_raise_no_alarm(
  backup: Backup,
  earlier: History,
  history: History,
  survey: Survey,
  file: File,
  stay: Stay,
) {
  require survey.is_tree() and history.has_survey(survey, earlier)
  require survey.files.has(file) and earlier.untouched_stay(file) == stay
  require stay.last_seen <= survey.started
  require earlier.had_folders_by(survey, file.path, stay.there_by)
  require every folder in survey.folders {
    if tree_paths.covers(folder.path, file.path) {
      earlier.folders.get(folder.path) is some(was)
        and was.last_seen is some(from)
        and (was.allowed_trip(folder, from, survey.finished) is not some(trip)
          or every run in backup.runs { not may_have_missed(run, trip, file.path) })
    }
  }

  require is_safe(backup, earlier, file)
  require has_good_copy(backup, earlier, file.path, stay)
    or not is_off_a_later_list(backup, file.path, stay)
  claim is_safe(backup, history, file)

  file_stays(history, survey, earlier, file, stay)
  if not has_good_copy(backup, earlier, file.path, stay) {
    only_a_later_run_leaves_it_out(backup, earlier, history, survey, file, stay)
    return
  }

  tree_paths.parent_skips_no_folder(file.path)
  if survey.folders.find_where(own => own.path == tree_paths.parent(file.path)) is some(at) {
    lists_all_above(survey, at)
  }

  prove every copied: Moment {
    if is_doubted(backup, history, file.path, copied) {
      is_doubted(backup, earlier, file.path, copied)
    }
  }
}

// A run with a list protects no path that's off it, and no file that came or was touched after the
// run started. The two rules above cover a file that came with its folder.
pub proof fn a_list_protects_only_what_was_there(
  backup: Backup,
  earlier: History,
  history: History,
  survey: Survey,
  file: File,
) {
  require history.has_survey(survey, earlier) and survey.files.has(file)
  require is_safe(backup, history, file)
  claim backup.copies_tonight(file.version.modified) or any run in backup.runs {
    (run.list is not some(listed) or listed.has(file.path))
      and (run.started > file.changed
        or (earlier.untouched_stay(file) is some(stay) and run.started > stay.there_by))
  }
}

// An extra run of the files at risk leaves every file safe at the next survey, if nothing else has
// changed, no other run has left the file out meanwhile, and it started after all that the
// `earlier` history knows of.
pub proof fn an_extra_run_of_the_risks_clears_them(
  backup: Backup,
  mended: Backup,
  extra: Run,
  earlier: History,
  history: History,
  survey: Survey,
  file: File,
  stay: Stay,
) {
  require identical(mended.runs, backup.runs + [extra]) and mended.cutoff == backup.cutoff
  require extra.scope is :nothing and not is_off_a_later_list(backup, file.path, stay)
  require extra.list is some(listed) and (listed.has(file.path) or is_safe(backup, earlier, file))
  require stay.there_by < extra.started <= survey.started and stay.last_seen <= survey.started
  require every _, was in earlier.folders {
    every trip in was.trips { trip.back_by < extra.started }
  }

  require survey.is_tree() and history.has_survey(survey, earlier)
  require survey.files.has(file) and earlier.untouched_stay(file) == stay
  require earlier.had_folders_by(survey, file.path, stay.there_by)
  require every folder in survey.folders {
    earlier.folders.get(folder.path) is some(was)
      and was.last_seen is not none
      and was.stamps == folder.stamps
  }

  claim is_safe(mended, history, file)

  // A file that was safe stays so.
  absences.a_later_run_adds_no_doubt(backup, mended, extra, earlier, file.path)
  prove every i in 0..backup.runs.size { identical(mended.runs[i], backup.runs[i]) }
  if is_safe(backup, earlier, file) {
    stamps_alone_raise_no_alarm(mended, earlier, history, survey, file, stay)
    return
  }

  // Any other keeps its stay, which the extra run falls in, and its folders gain no trips.
  file_stays(history, survey, earlier, file, stay)
  tree_paths.parent_skips_no_folder(file.path)
  if survey.folders.find_where(own => own.path == tree_paths.parent(file.path)) is some(at) {
    lists_all_above(survey, at)
  }

  prove identical(mended.runs[backup.runs.size], extra)
  prove not is_doubted(mended, history, file.path, extra.started)
}

// A file that's dated in the future is never listed as at risk too, unless a run left it out, or
// the clock went back between reading the log and the survey's end.
pub proof fn a_future_file_is_listed_apart(
  backup: Backup,
  earlier: History,
  history: History,
  survey: Survey,
  file: File,
) {
  require history.has_survey(survey, earlier) and backup.cutoff <= survey.finished
  require survey.files.has(file) and file.version.modified > survey.finished
  claim is_safe(backup, history, file) or was_left_out(backup, history, file.path, file.version)
}

// Whether these are just the files that aren't safe, and just those that are dated after `now`.
pub spec fn Findings.are_exact(
  self,
  backup: Backup,
  history: History,
  files: [File],
  now: Moment,
) -> Bool {
  (every file in files {
    is_safe(backup, history, file) or @at_risk.any(risk => risk.file == file)
  })
    and (every risk in @at_risk {
      files.has(risk.file) and not is_safe(backup, history, risk.file)
    })
    and (every file in files { @future.has(file) == (file.version.modified > now) })
    and every file in @future { files.has(file) }
}

// `files` are those of the latest survey in the history, which finished at `now`.
pub fn assess(backup: Backup, history: History, files: [File], now: Moment) -> Findings {
  claim result.are_exact(backup, history, files, now)

  // Whatever its date, a file that a run left out only passes if a logged run has copied it.
  claim every file in files {
    if history.last_stay(file.path) is some(stay)
        and was_left_out(backup, history, file.path, stay.version) {
      result.at_risk.any(risk => risk.file == file)
        or any run in backup.runs { restore.is_copy(run, file.path, stay) }
    }
  }

  lags = clocks.find_slow(files.map(file => arrival_of(history, file)))
  all_absences = Absences(backup, history)
  var at_risk = List<Risk>()
  for file in files {
    absences = all_absences.above(file.path)
    holding = restore.holding(backup, history, file.path, absences)
    if holding is :current { continue }
    evidence = explain(backup, history, file, absences, holding, lags.get(file.path))
    left_out_at = left_out.latest_run(backup, history, file.path, file.version)
    at_risk.push(Risk { file, holding, evidence, left_out_at })
  }

  Findings { at_risk, future: files.filter(file => file.version.modified > now) }
}
