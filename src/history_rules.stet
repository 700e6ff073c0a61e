// The terms in which the history's claims say when a file or a folder came to its path. An arrival
// that's too early is the harmful kind, since runs from before it would then count as copies.
//
// `found_by` is when the survey finished. No run after that counts, so times are capped there.
part of history

import ./tree_paths { covers, parent, top }

spec fn is_unread(path: Str, unread: Set<Text>) -> Bool {
  any entry in unread {
    path.starts_with(entry) and (path.size == entry.size or path[entry.size] == '/')
  }
}

// The stay of the file that was seen at this path most recently.
pub spec fn History.last_stay(self, path: Str) -> Stay? {
  stays = try @files.get(path)
  try stays.last()
}

pub spec fn History.has_stay(self, path: Str, stay: Stay) -> Bool {
  @files.get(path) is some(stays) and stays.has(stay)
}

// Whether the path's last stay is the `earlier` history's, as seen by this survey, and it has no
// other stay that's new.
pub spec fn History.extends(self, path: Str, was: Stay, survey: Survey, earlier: History) -> Bool {
  @last_stay(path) is some(last)
    and last == Stay { ..was, last_seen: survey.started }
    and every stay: Stay {
      if @has_stay(path, stay) { stay == last or earlier.has_stay(path, stay) }
    }
}

// When the folder at this path is taken to have arrived.
spec fn History.arrival(self, folder: Str, found_by: Moment) -> Moment {
  min(@folders.get(folder)?.arrived_by else found_by, found_by)
}

// Whether the folder has come to its path since the history last saw that path, as by a rename.
pub spec fn History.is_newcomer(self, folder: Folder) -> Bool {
  stay = @folders.get(folder.path) else return true
  stay.id != folder.id or stay.gone_by is not none
}

// The trip that a folder's stamps allow since a survey found it at `from`. There's one if the last
// thing to stamp it may have been a rename.
pub spec fn FolderStay.allowed_trip(self, folder: Folder, from: Moment, found_by: Moment) -> Trip? {
  named = try folder.named_by
  may_have_come_back = folder.stamps.changed != @stamps.changed
    and (folder.stamps.modified == @stamps.modified
      or folder.stamps.modified != folder.stamps.changed)
    and named >= from
  if may_have_come_back { Trip { from, back_by: min(named, found_by) } } else { none }
}

// Whether the stay has every trip that it had before, and just this one besides.
spec fn FolderStay.adds(self, trip: Trip?, was: FolderStay) -> Bool {
  if trip is some(new) { @trips == was.trips + [new] } else { @trips == was.trips }
}

// Whether `stay` has the right trips, for a folder that this history already has at its path. In an
// older history, the span begins at the last survey, or long ago if that couldn't look.
spec fn History.has_trips_in(self, stay: FolderStay, folder: Folder, found_by: Moment) -> Bool {
  was = @folders.get(folder.path) else return false
  stay.adds(was.allowed_trip(folder, was.last_seen else @surveyed else long_ago, found_by), was)
    or (was.last_seen is none
      and is_unread(folder.path, @unread)
      and stay.adds(was.allowed_trip(folder, long_ago, found_by), was))
}

// Something that's new at its path can't be placed there before its stamp, or before a survey that
// looked there and didn't find it.
spec fn History.new_arrival(self, path: Str, stamp: Moment, found_by: Moment) -> Moment {
  if @surveyed is some(absent) and not is_unread(path, @unread) {
    return min(max(stamp, absent), found_by)
  }

  min(stamp, found_by)
}

// The earliest arrival that the next survey may record for a folder.
spec fn History.safe_arrival(self, folder: Folder, found_by: Moment) -> Moment {
  if folder.path == top and @surveyed is none { return long_ago }
  if not @is_newcomer(folder) { return @arrival(folder.path, found_by) }
  @new_arrival(folder.path, folder.named_by else found_by, found_by)
}

// The file's stay, if the file is just as this history last saw it.
pub spec fn History.untouched_stay(self, file: File) -> Stay? {
  stay = try @last_stay(file.path)
  is_untouched =
    stay.gone_by is none and stay.version == file.version and stay.changed == file.changed
  if is_untouched { stay } else { none }
}

// The earliest arrival for a file. Only one that has stayed untouched may keep the one that it had.
spec fn History.safe_file_arrival(self, file: File, found_by: Moment) -> Moment {
  arrival = @new_arrival(file.path, file.changed, found_by)
  if @untouched_stay(file) is some(stay) { min(stay.arrived_by, arrival) } else { arrival }
}

// Whether `stay` carries on the one that this history has for the folder, whatever its stamps are.
// Only its parent's arrival, `above`, can make its own later.
spec fn History.is_carried_on(
  self,
  stay: FolderStay,
  folder: Folder,
  above: Moment,
  found_by: Moment,
) -> Bool {
  was = @folders.get(folder.path) else return false
  stay.origin == was.origin
    and stay.arrived_by <= max(was.arrived_by, above)
    and @has_trips_in(stay, folder, found_by)
}

spec fn History.parent_arrival(self, path: Str) -> Moment {
  if path == top { long_ago } else { @folders.get(parent(path))?.arrived_by else long_ago }
}

// Whether the history has the folder just as the survey found it, from no earlier than its parent,
// and from no earlier than the `earlier` history allows. Only a newcomer begins a new stay.
spec fn History.has_folder(self, folder: Folder, survey: Survey, earlier: History) -> Bool {
  stay = @folders.get(folder.path) else return false
  stay.id == folder.id
    and stay.stamps == folder.stamps
    and stay.gone_by is none
    and (folder.path == top or stay.arrived_by >= @arrival(parent(folder.path), survey.finished))
    and stay.arrived_by >= earlier.safe_arrival(folder, survey.finished)
    and stay.last_seen == survey.started
    and ((folder.path == top and earlier.surveyed is none)
      or earlier.is_newcomer(folder)
      or earlier.is_carried_on(stay, folder, @parent_arrival(folder.path), survey.finished))
}

// The same for a file.
spec fn History.has_file(self, file: File, survey: Survey, earlier: History) -> Bool {
  stay = @last_stay(file.path) else return false
  stay.version == file.version
    and stay.changed == file.changed
    and stay.last_seen == survey.started
    and stay.gone_by is none
    and stay.arrived_by >= @arrival(parent(file.path), survey.finished)
    and stay.arrived_by >= earlier.safe_file_arrival(file, survey.finished)
    and (earlier.untouched_stay(file) is not some(was)
      or @parent_arrival(file.path) > was.arrived_by
      or @extends(file.path, was, survey, earlier))
}

// Whether every other folder is marked as gone, unless the survey couldn't look there.
spec fn History.has_only_folders_of(self, survey: Survey, unread: Set<Text>) -> Bool {
  every path, stay in @folders {
    stay.gone_by is not none
      or is_unread(path, unread)
      or survey.folders.any(folder => folder.path == path)
  }
}

// Whether all that the survey found has been added to the `earlier` history by those rules.
pub spec fn History.has_survey(self, survey: Survey, earlier: History) -> Bool {
  survey.started <= survey.finished
    and (every folder in survey.folders { @has_folder(folder, survey, earlier) })
    and every file in survey.files { @has_file(file, survey, earlier) }
}

// A folder arrives no earlier than any folder above it, however far.
proof fn folder_follows(
  history: History,
  survey: Survey,
  earlier: History,
  above: Str,
  index: Int,
) {
  require survey.is_tree() and history.has_survey(survey, earlier)
  require 0 <= index < survey.folders.size and covers(above, survey.folders[index].path)
  claim history.arrival(survey.folders[index].path, survey.finished)
    >= history.arrival(above, survey.finished)
  decreases index

  path = survey.folders[index].path
  if path != above {
    tree_paths.parent_skips_no_folder(path)
    if survey.folders[..index].find_where(folder => folder.path == parent(path)) is some(at) {
      folder_follows(history, survey, earlier, above, at)
    }
  }
}

// Nor does a file arrive before any folder above it.
pub proof fn file_follows(
  history: History,
  survey: Survey,
  earlier: History,
  folder: Folder,
  file: File,
) {
  require survey.is_tree() and history.has_survey(survey, earlier)
  require survey.folders.has(folder) and survey.files.has(file) and covers(folder.path, file.path)
  claim history.last_stay(file.path) is some(stay)
    and stay.arrived_by >= history.arrival(folder.path, survey.finished)

  tree_paths.parent_skips_no_folder(file.path)
  if survey.folders.find_where(own => own.path == parent(file.path)) is some(at) {
    folder_follows(history, survey, earlier, folder.path, at)
  }
}

// Whether no folder at or above `path` is a newcomer, and each had arrived by this time.
pub spec fn History.had_folders_by(self, survey: Survey, path: Str, time: Moment) -> Bool {
  @surveyed is not none and every folder in survey.folders {
    if covers(folder.path, path) {
      not @is_newcomer(folder) and @folders.get(folder.path) is some(was) and was.arrived_by <= time
    }
  }
}

// Then the survey makes the folder's arrival no later than that, however any of them was stamped.
proof fn folder_stays(
  history: History,
  survey: Survey,
  earlier: History,
  path: Str,
  time: Moment,
  index: Int,
) {
  require survey.is_tree() and history.has_survey(survey, earlier)
  require 0 <= index < survey.folders.size and covers(survey.folders[index].path, path)
  require earlier.had_folders_by(survey, path, time)
  claim history.folders.get(survey.folders[index].path) is some(stay) and stay.arrived_by <= time
  decreases index

  above = parent(survey.folders[index].path)
  if survey.folders[..index].find_where(folder => folder.path == above) is some(at) {
    folder_stays(history, survey, earlier, path, time, at)
  }
}

// And an untouched file below them keeps its stay.
pub proof fn file_stays(history: History, survey: Survey, earlier: History, file: File, was: Stay) {
  require survey.is_tree() and history.has_survey(survey, earlier)
  require survey.files.has(file) and earlier.untouched_stay(file) == was
  require earlier.had_folders_by(survey, file.path, was.arrived_by)
  claim history.extends(file.path, was, survey, earlier)

  if survey.folders.find_where(own => own.path == parent(file.path)) is some(at) {
    folder_stays(history, survey, earlier, file.path, was.arrived_by, at)
  }
}
