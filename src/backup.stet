// The runs that a restore would use, and what each of them copies.
import ./run_log { Entry }

pub type Scope = everything | modified_after(Moment) | folder(Text)

pub data Run { started: Moment, scope: Scope }

// Whether the run copies a file that's at this path, with this date, when it starts.
pub fn Run.selects(self, path: Str, modified: Moment) -> Bool {
  match @scope {
    :everything => true
    :modified_after(cutoff) => modified > cutoff
    :folder(folder) => path.starts_with(folder)
  }
}

pub type Backup {
  pub readonly full_run: Moment,  // when the latest full run started
  pub readonly runs: List<Run>,   // that run and those since, in order
  pub readonly cutoff: Moment,    // tonight's run copies what's dated after this
}

pub data NoFullRun {}

// The log may be in any order.
pub fn Backup.new(log: [Entry]) -> Backup {
  full_run = log.filter(entry => entry.kind is :full).map(entry => entry.started).max()
    else fail NoFullRun {}

  var runs = List<Run>(), cutoff = full_run
  for entry in log.filter(entry => entry.started >= full_run).sorted_by(entry => entry.started) {
    scope: Scope = match entry.kind {
      :full => :everything
      :incremental => :modified_after(cutoff)
      :recopy(folder) => :folder(folder)
    }

    runs.push(Run { started: entry.started, scope })
    if entry.kind is :incremental { cutoff = entry.started }
  }

  Backup { full_run, runs, cutoff }
}

pub fn Backup.copies_tonight(self, modified: Moment) -> Bool { modified > @cutoff }

// Whether a run copied a file with this date that was at this path after `from` and up to `until`.
pub fn Backup.copied_between(
  self,
  path: Str,
  modified: Moment,
  from: Moment,
  until: Moment,
) -> Bool {
  first = @runs.partition_point(run => run.started <= from)
  for index in first..@runs.size {
    run = @runs[index]
    if run.started > until { return false }
    if run.selects(path, modified) { return true }
  }

  false
}
