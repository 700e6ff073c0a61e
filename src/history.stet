// All the surveys so far, folded into what each path has held and when. It records only what was
// seen, and not what was copied, so a run can be logged late or corrected.
//
// Three times say when a file was at its path. Each allows for different trips of its folders:
// - `Stay.arrived_by` allows for none. Use it to compare arrivals, and to work out the other two.
// - `Stay.arrived_or_carried_in_by` allows for those from before the stay was first found, whatever
//   the log says. Use it to ask which runs met the file, for its word or to blame one of them.
// - `absences.arrived_and_back_by` allows for those that the log shows to matter. Use it to ask
//   whether a run's copy makes the file safe.
part history_rules

import bytes { Bytes }
import ./survey { File, Folder, FolderId, FolderStamps, Survey, Version }
import ./tree_paths

// How a file or a folder came to its path.
pub type Origin =
  | unknown                  // no earlier survey had looked there
  | appeared(after: Moment)  // the survey that started at this time didn't find it
  | moved(from: Text)

// A time for which one file stayed at one path, untouched. Its folders' trips don't end it.
pub data Stay {
  version: Version,
  changed: Moment,
  first_changed: Moment,  // `changed` when this version was first seen, before any move or chmod
  origin: Origin,
  arrived_by: Moment,  // the latest that the stay can have begun, leaving trips aside
  last_seen: Moment,
  gone_by: Moment? = none,
  // Its folder's `trips_over_by` when the stay was first found, if that's after `arrived_by`.
  carried_in_by: Moment? = none,
}

// A file that was first found after a trip may only have come when its folder did.
pub fn Stay.arrived_or_carried_in_by(self) -> Moment { @carried_in_by else @arrived_by }

// The span in which a folder's stamps allow that it was renamed away and back, with both ends
// included. It begins when the survey that last found the folder started.
pub data Trip { from: Moment, back_by: Moment }

pub data FolderStay {
  id: FolderId,
  stamps: FolderStamps,
  origin: Origin,
  arrived_by: Moment,
  gone_by: Moment? = none,
  last_seen: Moment? = none,  // none in a history from before trips were recorded
  // Oldest first. A full run doesn't clear them, since its line in the log may yet be corrected.
  trips: List<Trip> = [],
  trips_over_by: Moment = long_ago,  // the end of the latest trip of this folder or one above it
}

pub data History {
  root: Text,
  surveyed: Moment? = none,   // when the latest survey started
  unread: Set<Text> = Set(),  // what that survey couldn't examine
  folders: Map<Text, FolderStay> = Map(),
  files: Map<Text, List<Stay>> = Map(),  // oldest first
}

pub History is Bytes { is_saved = true }

// Saved histories have these fields under their first names.
pub Stay is Bytes {
  arrived_by as "there_by"
  carried_in_by as "back_by"
}

pub FolderStay is Bytes {
  arrived_by as "there_by"
  trips_over_by as "back_by"
}

pub data ClockWentBack { from: Moment }

// The top of the tree is taken to have been in place since before any run.
const long_ago = Moment.from_seconds(-576_460_752_304)

// Returns the latest time at which something that's new at its path can have got there. `stamp` is
// its own, and `folder_arrived_by` is its folder's, since renaming a folder stamps nothing inside
// it.
fn latest_arrival(
  stamp: Moment,
  folder_arrived_by: Moment,
  absent_at: Moment?,
  found_by: Moment,
) -> Moment {
  // Nothing is placed at a path before its stamp or its folder, unless it had been found by then.
  claim result == found_by or (result >= stamp and result >= folder_arrived_by)

  // Nor is it placed there before a survey that didn't find it.
  claim if absent_at is some(absent) and absent <= found_by { result >= absent }

  stamped = max(stamp, folder_arrived_by)

  // Stamps from before a survey that didn't find it show nothing, as after a disk is mounted.
  if absent_at is some(absent) and stamped < absent { return found_by }
  min(stamped, found_by)
}

// Whether `path` or a folder above it is among `unread`, whose folders have no slash at the end.
fn is_hidden(path: Str, unread: Set<Text>) -> Bool {
  claim if result { is_unread(path, unread) }

  if unread.is_empty() { return false }
  var at = path
  while not at.is_empty() {
    invariant path.starts_with(at) and (at == path or at == "" or at.ends_with("/"))

    if unread.has(at.trim_suffix("/")) { return true }
    at = tree_paths.parent(at)
  }

  false
}

fn History.last_looked(self, path: Str) -> Moment? {
  if is_hidden(path, @unread) { none } else { @surveyed }
}

fn origin_of(absent_at: Moment?) -> Origin {
  if absent_at is some(after) { :appeared(after) } else { :unknown }
}

pub fn History.folder_of(self, path: Str) -> read FolderStay {
  @folders.get(tree_paths.parent(path)) else panic("a folder is surveyed before its contents")
}

// When the latest survey that's known to have found this folder started.
fn History.last_found(self, path: Str, stay: FolderStay) -> Moment {
  stay.last_seen else @last_looked(path) else long_ago
}

// Returns the trip that the folder may have made since a survey found it at `from`. One that was
// renamed away and back is stamped, as its parent is, later than it's modified. If its entries have
// changed since then, that can't be told from ordinary work, and it's taken to have stayed.
fn FolderStay.new_trip(self, folder: Folder, from: Moment, found_by: Moment) -> Trip? {
  FolderStamps { modified, changed } = folder.stamps
  is_ordinary = changed == @stamps.changed or (changed == modified and modified != @stamps.modified)
  named_by = try folder.named_by
  if is_ordinary or named_by < from { return none }
  Trip { from, back_by: min(named_by, found_by) }
}

fn History.folder_stay(
  self,
  folder: Folder,
  old_paths: Map<FolderId, Text>,
  survey: Survey,
) -> FolderStay {
  claim result.id == folder.id and result.stamps == folder.stamps and result.gone_by is none
  claim result.arrived_by >= @safe_arrival(folder, survey.finished)
  claim folder.path == tree_paths.top
    or (@folders.get(tree_paths.parent(folder.path)) is some(above)
      and result.arrived_by >= min(above.arrived_by, survey.finished))
  claim result.last_seen == survey.started
  claim (folder.path == tree_paths.top and @surveyed is none)
    or @is_newcomer(folder)
    or @is_carried_on(result, folder, @parent_arrival(folder.path), survey.finished)

  Folder { path, id, stamps, named_by } = folder
  (last_seen, found_by) = (survey.started, survey.finished)
  is_top = path == tree_paths.top
  if is_top and @surveyed is none {
    return FolderStay { id, stamps, origin: :unknown, arrived_by: long_ago, last_seen }
  }

  parent_arrived_by = if is_top { long_ago } else { @folder_of(path).arrived_by }
  var trips_over_by = if is_top { long_ago } else { @folder_of(path).trips_over_by }
  if @folders.get(path) is some(stay) and stay.gone_by is none and stay.id == id {
    var trips = stay.trips
    if stay.new_trip(folder, @last_found(path, stay), found_by) is some(trip) { trips.push(trip) }
    if trips.last() is some(trip) { trips_over_by = max(trips_over_by, trip.back_by) }
    arrived_by = max(stay.arrived_by, parent_arrived_by)
    return FolderStay { ..stay, stamps, arrived_by, last_seen, trips, trips_over_by }
  }

  last_looked = @last_looked(path)
  origin: Origin = match old_paths.get(id) {
    some(from) if from != path => :moved(from)
    else => origin_of(last_looked)
  }

  // If the last survey couldn't look here, only the old stay shows that the stamps were too early.
  arrival = latest_arrival(named_by else found_by, parent_arrived_by, last_looked, found_by)
  arrived_by = max(arrival, @folders.get(path)?.arrived_by else long_ago)
  FolderStay { id, stamps, origin, arrived_by, last_seen, trips_over_by }
}

fn History.add_folders(edit self, survey: Survey) {
  claim if survey.is_tree() {
    every folder in survey.folders { @has_folder(folder, survey, old self) }
  }

  old_paths = Map.of_pairs(@folders.map((path, stay) => (stay.id, path)))
  for index, folder in survey.folders {
    invariant if survey.is_tree() {
      every later in survey.folders[index..] {
        @folders.get(later.path) == (old @folders).get(later.path)
      }
    }

    invariant if survey.is_tree() {
      every done in survey.folders[..index] { @has_folder(done, survey, old self) }
    }

    @folders[folder.path] = @folder_stay(folder, old_paths, survey)
  }
}

// A folder that has vanished is remembered until it turns up somewhere else.
fn History.end_folder_stays(edit self, survey: Survey, unread: Set<Text>) {
  claim every folder in survey.folders {
    @folders.get(folder.path) == (old @folders).get(folder.path)
  }

  claim @has_only_folders_of(survey, unread)

  paths = Set.of(survey.folders.map(folder => folder.path))
  ids = Set.of(survey.folders.map(folder => folder.id))
  @folders.retain((path, stay) => paths.has(path) or not ids.has(stay.id))
  for path, edit stay in @folders {
    if stay.gone_by is none and not paths.has(path) and not is_hidden(path, unread) {
      stay.gone_by = survey.finished
    }
  }
}

// Ends the stays of the files that are no longer at their paths.
fn History.end_stays(edit self, survey: Survey, unread: Set<Text>) {
  // A stay that hasn't ended is as it was, and so are those before it.
  claim every path: Text {
    if @last_stay(path) is some(stay) and stay.gone_by is none {
      (old @files).get(path) == @files.get(path)
    }
  }

  // A file that's still there doesn't have its stay ended.
  claim if survey.is_tree() {
    every file in survey.files { @untouched_stay(file) == (old self).untouched_stay(file) }
  }

  found = Map.of(survey.files, file => (file.path, file.version))
  for path, edit stays in @files {
    edit stay = stays.last() else continue
    is_gone = if found.get(path) is some(version) {
      version != stay.version
    } else {
      not is_hidden(path, unread)
    }

    if is_gone and stay.gone_by is none { stay.gone_by = survey.finished }
  }
}

// Where a file was last seen, before it left that path.
data Departure { path: Text, last_seen: Moment, first_changed: Moment }

fn History.departures(self) -> Map<Version, Departure> {
  var departures = Map<Version, Departure>()
  for path, stays in @files {
    Stay { version, last_seen, first_changed, gone_by, .. } = stays.last() else continue
    if gone_by is none { continue }
    if departures.get(version) is some(other) and other.last_seen > last_seen { continue }
    departures[version] = Departure { path, last_seen, first_changed }
  }

  departures
}

// Returns the stay that a file begins, if it turns out to be new at its path or to have been
// touched.
fn History.new_stay(self, file: File, departures: Map<Version, Departure>, survey: Survey) -> Stay {
  absent_at = @last_looked(file.path)
  departure = departures.get(file.version)
  folder = @folder_of(file.path)
  arrived_by = latest_arrival(file.changed, folder.arrived_by, absent_at, survey.finished)
  Stay {
    version: file.version,
    changed: file.changed,
    first_changed: departure?.first_changed else file.changed,
    origin: if departure is some(left) and left.path != file.path {
      :moved(left.path)
    } else {
      origin_of(absent_at)
    },
    arrived_by,
    last_seen: survey.started,
    carried_in_by: if folder.trips_over_by > arrived_by { folder.trips_over_by } else { none },
  }
}

// Extends a path's last stay if nothing has disturbed it, and otherwise begins the new one.
fn extend_or_begin(edit stays: List<Stay>, take new: Stay, folder_arrived_by: Moment) {
  // Whatever the path held before, the file can't inherit a time from before its folder came.
  claim stays.last() is some(last) and last.arrived_by >= min(folder_arrived_by, old new.arrived_by)
  claim stays.last() is some(last)
    and last.version == old new.version
    and last.changed == old new.changed
    and last.last_seen == old new.last_seen
    and (last.gone_by is none or last.gone_by == old new.gone_by)

  // Nor can it inherit one from a stay that has ended, or from before it was touched.
  claim stays.last() is some(last)
    and (last.arrived_by == old new.arrived_by
      or ((old stays).last() is some(was)
        and was.gone_by is none
        and Stay { ..was, last_seen: last.last_seen } == last))

  if edit stays.last() is some(stay) and stay.gone_by is none and stay.version == new.version {
    if stay.changed == new.changed and folder_arrived_by <= stay.arrived_by {
      stay.last_seen = new.last_seen
      return
    }

    stay.gone_by = new.arrived_or_carried_in_by()
    new.origin = stay.origin
    new.first_changed = stay.first_changed
  }

  stays.push(new)
}

fn History.add_files(edit self, survey: Survey) {
  claim if survey.is_tree() {
    every file in survey.files { @has_file(file, survey, old self) }
  }

  departures = @departures()
  for index, file in survey.files {
    invariant if survey.is_tree() {
      every later in survey.files[index..] {
        @files.get(later.path) == (old @files).get(later.path)
      }
    }

    invariant if survey.is_tree() {
      every done in survey.files[..index] { @has_file(done, survey, old self) }
    }

    new = @new_stay(file, departures, survey)
    folder_arrived_by = @folder_of(file.path).arrived_by
    extend_or_begin(edit @files.get_or_insert(file.path, []), new, folder_arrived_by)
  }
}

// Folds in a fresh survey. What it couldn't read is remembered as it was last seen.
pub fn History.add(edit self, survey: Survey) {
  claim fails
    == (survey.finished < survey.started or survey.started < (old @surveyed else long_ago))
  claim if succeeds { @surveyed == survey.started }
  claim if succeeds {
    every path in @unread { survey.unread.any(entry => entry.path == path) }
  }

  // A folder or a file at a new path gets a new arrival, and nothing arrives before its folder.
  claim if succeeds and survey.is_tree() { @has_survey(survey, old self) }

  // A folder that has left is marked as gone, so that it's a newcomer if it comes back.
  claim if succeeds { @has_only_folders_of(survey, @unread) }

  if @surveyed is some(previous) and survey.started < previous {
    fail ClockWentBack { from: previous }
  }

  if survey.finished < survey.started { fail ClockWentBack { from: survey.started } }

  unread = Set.of(survey.unread.map(entry => entry.path))
  @add_folders(survey)
  @end_folder_stays(survey, unread)
  @end_stays(survey, unread)
  @add_files(survey)
  @surveyed = survey.started
  @unread = unread
}

// Drops the stays that ended before a full run, since no restore goes back further than that.
pub fn History.forget_before(edit self, full_run: Moment) {
  // Nothing that's still in the tree is forgotten.
  claim every path: Text {
    if (old self).last_stay(path) is some(stay) and stay.gone_by is none {
      @last_stay(path) == stay
    }
  }

  claim every path: Text, stay: Stay {
    if @has_stay(path, stay) { (old self).has_stay(path, stay) }
  }

  claim every path, stay in old @folders {
    if stay.gone_by is none { @folders.get(path) == stay }
  }

  for _, edit stays in @files {
    stays.retain(stay => (stay.gone_by else full_run) >= full_run)
  }

  @files.retain((_, stays) => not stays.is_empty())
  @folders.retain((_, stay) => (stay.gone_by else full_run) >= full_run)
}
