// The runs that a restore would use, and what each of them copies.
import ./run_log { Entry }

pub type Scope = everything | modified_after(Moment) | folder(Text)

pub data Run { started: Moment, scope: Scope }

// Whether the run copies a file that's at this path, with this date, when it starts.
pub fn Run.selects(self, path: Str, modified: Moment) -> Bool {
  match @scope {
    :everything => true
    :modified_after(cutoff) => modified > cutoff
    :folder(folder) => path.starts_with(folder)
  }
}

pub type Backup {
  pub readonly full_run: Moment,  // when the latest full run started
  pub readonly runs: List<Run>,   // that run and those since, in order
  pub readonly cutoff: Moment,    // tonight's run copies what's dated after this
}
  claim every j in 0..@runs.size {
    every i in 0..j { @runs[i].started <= @runs[j].started }
  }

pub data NoFullRun {}

// The log may be in any order.
pub fn Backup.new(log: [Entry]) -> Backup {
  claim fails == not log.any(entry => entry.kind is :full)

  // No run is overlooked, which would make tonight's seem to reach further back than it does.
  claim if succeeds {
    every entry in log {
      if entry.kind is not :recopy(_) { entry.started <= result.cutoff }
    }
  }

  // Nothing counts that a later full run has replaced.
  claim if succeeds {
    every entry in log {
      if entry.kind is :full { result.runs.all(run => run.started >= entry.started) }
    }
  }

  full_run = log.filter(entry => entry.kind is :full).map(entry => entry.started).max()
    else fail NoFullRun {}

  ordered = log.filter(entry => entry.started >= full_run).sorted_by(entry => entry.started)

  var runs = List<Run>(), cutoff = full_run
  for index, entry in ordered {
    invariant runs.size == index and every i in 0..index { runs[i].started == ordered[i].started }
    invariant full_run <= cutoff and every i in index..ordered.size { cutoff <= ordered[i].started }
    invariant every i in 0..index {
      ordered[i].kind is :recopy(_) or ordered[i].started <= cutoff
    }

    scope: Scope = match entry.kind {
      :full => :everything
      :incremental => :modified_after(cutoff)
      :recopy(folder) => :folder(folder)
    }

    runs.push(Run { started: entry.started, scope })
    if entry.kind is :incremental { cutoff = entry.started }
  }

  Backup { full_run, runs, cutoff }
}

pub fn Backup.copies_tonight(self, modified: Moment) -> Bool { modified > @cutoff }

// Whether a run copied a file with this date that was at this path after `from` and up to `until`.
pub fn Backup.copied_between(
  self,
  path: Str,
  modified: Moment,
  from: Moment,
  until: Moment,
) -> Bool {
  claim result == @runs.any(run => from < run.started <= until and run.selects(path, modified))

  first = @runs.partition_point(run => run.started <= from)
  for index in first..@runs.size {
    run = @runs[index]
    if run.started > until { return false }
    if run.selects(path, modified) { return true }
  }

  false
}
