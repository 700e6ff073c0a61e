// What `is_safe` comes to for a user: the rules on renamed folders, trips, harmless stamps, lists,
// extra runs and future dates that README.md calls proved. In each, `history` is the `earlier`
// history with `survey` added.
part of findings

import ./absences { may_have_missed }
import ./backup { Run }
import ./history { Trip, file_follows, file_stays }
import ./survey { Folder, Survey, lists_all_above_file }
import ./tree_paths

// A file under a renamed folder is only safe if tonight's run will copy it, or a run did so at its
// new path after the rename. What this requires of the history is what `History.add` claims.
pub proof fn a_renamed_folder_needs_a_later_run(
  backup: Backup,
  earlier: History,
  history: History,
  survey: Survey,
  folder: Folder,
  file: File,
) {
  require survey.is_tree() and history.has_survey(survey, earlier)
  require survey.folders.has(folder)
    and folder.path != tree_paths.top
    and earlier.is_newcomer(folder)
  require survey.files.has(file) and tree_paths.covers(folder.path, file.path)
  require is_safe(backup, history, file)
  claim backup.copies_tonight(file.version.modified) or any run in backup.runs {
    folder.named_by is some(renamed)
      and run.started > renamed
      and run.selects(file.path, file.version.modified)
  }

  file_follows(history, survey, earlier, folder, file)
}

// The same goes for a folder that may have been away when a run started that can reach the file,
// whether this survey's stamps allow that trip or an earlier survey's did.
pub proof fn a_trip_during_a_run_needs_a_later_run(
  backup: Backup,
  earlier: History,
  history: History,
  survey: Survey,
  folder: Folder,
  file: File,
  trip: Trip,
) {
  require history.has_survey(survey, earlier)
  require survey.folders.has(folder)
    and folder.path != tree_paths.top
    and not earlier.is_newcomer(folder)
  require earlier.folders.get(folder.path) is some(was)
    and (was.trips.has(trip)
      or ((was.last_seen else earlier.surveyed) is some(from)
        and was.allowed_trip(folder, from, survey.finished) == trip))
  require survey.files.has(file) and tree_paths.covers(folder.path, file.path)
  require any run in backup.runs { may_have_missed(run, trip, file.path) }
  require is_safe(backup, history, file)
  claim backup.copies_tonight(file.version.modified) or any run in backup.runs {
    run.started > trip.back_by and run.selects(file.path, file.version.modified)
  }
}

// A run with a list protects no path that's off it, and no file that came or was touched after the
// run started. For a file that came with its folder, see `a_renamed_folder_needs_a_later_run` and
// `a_trip_during_a_run_needs_a_later_run`.
pub proof fn a_list_protects_only_what_was_there(
  backup: Backup,
  earlier: History,
  history: History,
  survey: Survey,
  file: File,
) {
  require history.has_survey(survey, earlier) and survey.files.has(file)
  require is_safe(backup, history, file)
  claim backup.copies_tonight(file.version.modified) or any run in backup.runs {
    (run.list is not some(listed) or listed.has(file.path))
      and (run.started > file.changed
        or (earlier.untouched_stay(file) is some(stay) and run.started > stay.arrived_by))
  }
}

// Whether the survey found the file just as it was in `stay`, its last in the `earlier` history,
// below folders that are still there and arrived no later than it did.
pub spec fn is_found_untouched(
  earlier: History,
  history: History,
  survey: Survey,
  file: File,
  stay: Stay,
) -> Bool {
  survey.is_tree()
    and history.has_survey(survey, earlier)
    and survey.files.has(file)
    and earlier.untouched_stay(file) == stay
    and earlier.had_folders_by(survey, file.path, stay.arrived_by)
}

// Whether a run since the file was last seen should have copied it, but has a list that lacks it.
spec fn is_off_a_later_list(backup: Backup, path: Str, stay: Stay) -> Bool {
  any run in backup.runs {
    run.started > stay.last_seen and run.leaves_out(path, stay.version.modified)
  }
}

// Only such a run can make a survey find that an untouched file was left out.
proof fn only_a_later_run_leaves_it_out(
  backup: Backup,
  earlier: History,
  history: History,
  survey: Survey,
  file: File,
  stay: Stay,
) {
  require is_found_untouched(earlier, history, survey, file, stay)
  claim if was_left_out(backup, history, file.path, stay.version) {
    was_left_out(backup, earlier, file.path, stay.version)
      or is_off_a_later_list(backup, file.path, stay)
  }

  file_stays(history, survey, earlier, file, stay)
  lists_all_above_file(survey, file)
  prove every run in backup.runs {
    if left_out.was_in_place(backup, history, file.path, run) {
      left_out.was_in_place(backup, earlier, file.path, run)
    }
  }
}

// A safe file that's untouched stays safe, however its folders have been stamped, unless a run that
// can reach it started within one of the new spans, or it had no copy and a run has left it out.
pub proof fn stamps_alone_raise_no_alarm(
  backup: Backup,
  earlier: History,
  history: History,
  survey: Survey,
  file: File,
  stay: Stay,
) {
  require is_found_untouched(earlier, history, survey, file, stay)
  require stay.last_seen <= survey.started
  require every folder in survey.folders {
    if tree_paths.covers(folder.path, file.path) {
      earlier.folders.get(folder.path) is some(was)
        and was.last_seen is some(from)
        and (was.allowed_trip(folder, from, survey.finished) is not some(trip)
          or every run in backup.runs { not may_have_missed(run, trip, file.path) })
    }
  }

  require is_safe(backup, earlier, file)
  require has_good_copy(backup, earlier, file.path, stay)
    or not is_off_a_later_list(backup, file.path, stay)
  claim is_safe(backup, history, file)

  file_stays(history, survey, earlier, file, stay)
  if not has_good_copy(backup, earlier, file.path, stay) {
    only_a_later_run_leaves_it_out(backup, earlier, history, survey, file, stay)
    return
  }

  lists_all_above_file(survey, file)
  prove every copied: Moment {
    if is_doubted(backup, history, file.path, copied) {
      is_doubted(backup, earlier, file.path, copied)
    }
  }
}

// An extra run of the files at risk leaves every file safe at the next survey, if nothing else has
// changed, no other run has left the file out meanwhile, and it started after all that the
// `earlier` history knows of.
pub proof fn an_extra_run_of_the_risks_clears_them(
  backup: Backup,
  mended: Backup,
  extra: Run,
  earlier: History,
  history: History,
  survey: Survey,
  file: File,
  stay: Stay,
) {
  require identical(mended.runs, backup.runs + [extra]) and mended.cutoff == backup.cutoff
  require extra.scope is :nothing and not is_off_a_later_list(backup, file.path, stay)
  require extra.list is some(listed) and (listed.has(file.path) or is_safe(backup, earlier, file))
  require stay.arrived_by < extra.started <= survey.started and stay.last_seen <= survey.started
  require every _, was in earlier.folders {
    every trip in was.trips { trip.back_by < extra.started }
  }

  require is_found_untouched(earlier, history, survey, file, stay)
  require every folder in survey.folders {
    earlier.folders.get(folder.path) is some(was)
      and was.last_seen is not none
      and was.stamps == folder.stamps
  }

  claim is_safe(mended, history, file)

  // A file that was safe stays so.
  absences.a_later_run_adds_no_doubt(backup, mended, extra, earlier, file.path)
  prove every i in 0..backup.runs.size { identical(mended.runs[i], backup.runs[i]) }
  if is_safe(backup, earlier, file) {
    stamps_alone_raise_no_alarm(mended, earlier, history, survey, file, stay)
    return
  }

  // Any other keeps its stay, which the extra run falls in, and its folders gain no trips.
  file_stays(history, survey, earlier, file, stay)
  lists_all_above_file(survey, file)
  prove identical(mended.runs[backup.runs.size], extra)
  prove not is_doubted(mended, history, file.path, extra.started)
}

// A file that's dated in the future is never listed as at risk too, unless a run left it out, or
// the clock went back between reading the log and the survey's end.
pub proof fn a_future_file_is_listed_apart(
  backup: Backup,
  earlier: History,
  history: History,
  survey: Survey,
  file: File,
) {
  require history.has_survey(survey, earlier) and backup.cutoff <= survey.finished
  require survey.files.has(file) and file.version.modified > survey.finished
  claim is_safe(backup, history, file) or was_left_out(backup, history, file.path, file.version)
}
