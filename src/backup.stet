// The runs that a restore would use, and what each of them copies.
import ./history { Stay, Trip }
import ./run_log { Entry, Precision }
import ./run_lists { Listed }
import ./tree_paths { is_within }

// What a run should copy. An extra run has no such duty.
pub type Scope = everything | modified_after(Moment) | folder(Text) | nothing

// A run with a list copied just what's on that, whatever its scope.
pub data Run { started: Moment, precision: Precision, scope: Scope, list: Listed? }

// Whether any moment that the run's logged time stands for is in a span, with both ends included.
pub fn Run.starts_within(self, from: Moment, until: Moment) -> Bool {
  claim if from <= until {
    result == any time: Moment {
      from <= time <= until and (time == @started or @started < time < @started + @precision.unit)
    }
  }

  @started <= until and (from <= @started or from < @started + @precision.unit)
}

fn Scope.includes(self, path: Str, modified: Moment) -> Bool {
  match self {
    :everything => true
    :modified_after(cutoff) => modified > cutoff
    :folder(folder) => path.starts_with(folder)
    :nothing => false
  }
}

// Whether the run copies a file that's at this path, with this date, when it starts.
pub fn Run.selects(self, path: Str, modified: Moment) -> Bool {
  if @list is some(listed) { listed.has(path) } else { @scope.includes(path, modified) }
}

// Whether the run can copy anything at this path.
pub fn Run.reaches(self, path: Str) -> Bool {
  if @list is some(listed) { return listed.has(path) }
  @scope is not :folder(folder) or is_within(path, folder)
}

// Whether the run should have copied such a file, but its list lacks the path.
pub fn Run.leaves_out(self, path: Str, modified: Moment) -> Bool {
  @scope.includes(path, modified) and not @selects(path, modified)
}

pub type Backup {
  pub readonly full_run: Moment,  // when the latest full run started
  pub readonly runs: List<Run>,   // that run and those since, in order
  pub readonly cutoff: Moment,    // tonight's run copies what's dated after this
}
  claim every j in 0..@runs.size {
    every i in 0..j { @runs[i].started <= @runs[j].started }
  }

pub data NoFullRun {}

// Whether a full or an incremental run started at this time.
spec fn has_backup_at(log: [Entry], time: Moment) -> Bool {
  any entry in log { entry.kind is :full | :incremental and entry.started == time }
}

// Whether the run copies just what this entry of the log says that it did. An incremental run
// reaches back to the backup before it, and no further.
spec fn is_as_logged(run: Run, entry: Entry, log: [Entry], lists: Map<Text, Listed>) -> Bool {
  has_its_list = match entry.list {
    some(name) =>
      lists.get(name) is some(listed) and run.list is some(own) and identical(own, listed)
    none => run.list is none
  }

  run.started == entry.started
    and run.precision == entry.precision
    and has_its_list
    and match entry.kind {
      :full => run.scope is :everything
      :extra => run.scope is :nothing
      :recopy(logged) => run.scope is :folder(folder) and folder == logged
      :incremental => run.scope is :modified_after(cutoff)
        and cutoff <= run.started
        and has_backup_at(log, cutoff)
        and every other in log {
          other.kind is :recopy(_) | :extra or not (cutoff < other.started < run.started)
        }
    }
}

fn latest_full_run(log: [Entry]) -> Moment {
  log.filter(entry => entry.kind is :full).map(entry => entry.started).max() else fail NoFullRun {}
}

// Returns the names of the lists from the latest full run on. Earlier ones may have been deleted.
pub fn lists_in_use(log: [Entry]) -> List<Text> {
  claim if succeeds {
    every name: Text {
      result.has(name) == any entry in log {
        entry.list == name
          and not log.any(full => full.kind is :full and full.started > entry.started)
      }
    }
  }

  full_run = latest_full_run(log)
  log.filter(entry => entry.started >= full_run).filter_map(entry => entry.list)
}

// The log may be in any order. `lists` has those that are in use, by name.
pub fn Backup.new(log: [Entry], lists: Map<Text, Listed> = Map()) -> Backup {
  claim fails == not log.any(entry => entry.kind is :full)

  // No run is made up, or taken to copy more or less than it did.
  claim if succeeds {
    every run in result.runs {
      any entry in log { is_as_logged(run, entry, log, lists) }
    }
  }

  // Every run counts, from a logged full one on.
  claim if succeeds {
    any entry in log { entry.kind is :full and entry.started == result.full_run }
  }

  claim if succeeds {
    every entry in log {
      entry.started < result.full_run
        or any run in result.runs { is_as_logged(run, entry, log, lists) }
    }
  }

  // Tonight's run reaches back to a backup, and not just to something that was copied again.
  claim if succeeds { has_backup_at(log, result.cutoff) }

  // No run is overlooked, which would make tonight's seem to reach further back than it does.
  claim if succeeds {
    every entry in log {
      if entry.kind is :full | :incremental { entry.started <= result.cutoff }
    }
  }

  // Nothing counts that a later full run has replaced.
  claim if succeeds {
    every entry in log {
      if entry.kind is :full {
        entry.started <= result.full_run and result.runs.all(run => run.started >= entry.started)
      }
    }
  }

  full_run = latest_full_run(log)

  // A run that's logged twice, once with its list, mustn't be taken to have copied by date too.
  ordered = log
    .filter(entry => entry.started >= full_run)
    .sorted_by(entry => (entry.started, entry.list is none))

  var runs = List<Run>(), cutoff = full_run
  for index, entry in ordered {
    invariant runs.size == index and every i in 0..index { runs[i].started == ordered[i].started }
    invariant full_run <= cutoff and every i in index..ordered.size { cutoff <= ordered[i].started }
    invariant every i in 0..index {
      ordered[i].kind is :recopy(_) | :extra or ordered[i].started <= cutoff
    }

    invariant has_backup_at(log, cutoff)
    invariant every i in 0..index { is_as_logged(runs[i], ordered[i], log, lists) }

    scope: Scope = match entry.kind {
      :full => :everything
      :incremental => :modified_after(cutoff)
      :recopy(folder) => :folder(folder)
      :extra => :nothing
    }

    list = entry.list.map(name => lists[name])
    runs.push(Run { started: entry.started, precision: entry.precision, scope, list })
    if entry.kind is :incremental { cutoff = entry.started }
  }

  Backup { full_run, runs, cutoff }
}

pub fn Backup.copies_tonight(self, modified: Moment) -> Bool { modified > @cutoff }

pub fn Backup.is_listed(self, path: Str) -> Bool {
  @runs.any(run => run.list is some(listed) and listed.has(path))
}

// Returns the runs that may have started in a trip's span. These are the ones that raise a doubt,
// so a tie at either end counts, as does any moment that a logged time stands for.
pub fn Backup.runs_during_trip(self, trip: Trip) -> List<Run> {
  claim every run in result {
    @runs.has(run) and run.starts_within(trip.from, trip.back_by)
  }

  claim every run in @runs {
    if run.starts_within(trip.from, trip.back_by) { result.has(run) }
  }

  // A run that's logged just as "T22" may have started at 22:59, and no logged time is coarser.
  earliest = trip.from - Precision.hour.unit
  later = @runs[@runs.partition_point(run => run.started < earliest)..]
  later[..later.partition_point(run => run.started <= trip.back_by)].filter(
    run => run.starts_within(trip.from, trip.back_by)
  )
}

// Returns the runs whose logged times are after one time, and up to another. A run that starts just
// as a file arrives isn't known to have met it.
pub fn Backup.runs_between(self, after: Moment, until: Moment) -> [Run] {
  claim every run in result { @runs.has(run) and after < run.started <= until }
  claim every run in @runs {
    if after < run.started <= until { result.has(run) }
  }

  later = @runs[@runs.partition_point(run => run.started <= after)..]
  later[..later.partition_point(run => run.started <= until)]
}

// Whether one of `runs_between` copied a file with this path and date.
pub fn Backup.copied_between(
  self,
  path: Str,
  modified: Moment,
  after: Moment,
  until: Moment,
) -> Bool {
  claim result == @runs.any(run => after < run.started <= until and run.selects(path, modified))

  // This runs for every file, and the first run usually settles it, so don't search for the last.
  first = @runs.partition_point(run => run.started <= after)
  for index in first..@runs.size {
    run = @runs[index]
    if run.started > until { return false }
    if run.selects(path, modified) { return true }
  }

  false
}

// Whether a run copied a stay's file after this time, if the stay lasted until it was found to be
// over. That gives it the benefit of the doubt, so this mustn't decide that a file is safe.
pub fn Backup.probably_copied(self, path: Str, stay: Stay, after: Moment) -> Bool {
  @copied_between(path, stay.version.modified, after, stay.gone_by else stay.last_seen)
}
