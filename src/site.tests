// A tree with a backup that really copies, so that tests can compare the model with the truth.
import ./backup { Backup }
import ./findings { Findings }
import ./history { History }
import ./run_lists { Listed }
import ./run_log { Entry, Kind }
import ./survey { Survey }
import ./world { Node, World }

pub data Site {
  tree: World,
  history: History = History { root: "/tree" },
  log: List<Entry> = [],
  lists: Map<Text, Listed> = Map(),
  copies: Map<Text, Moment> = Map(),  // the contents that a restore would put at each path
  previous_run: Moment = Moment.epoch(),
  // By a file's path and date, the latest run that failed on it, from the last full run on.
  all_failures: Map<(Text, Moment), Moment> = Map(),
  unmended_failures: Map<(Text, Moment), Moment> = Map(),  // those that no run has copied since
  keeps_lists: Bool = false,  // whether generated histories have runs with lists
}

// Returns a site whose files have been surveyed, and then backed up in full.
pub fn Site.new(paths: [Str]) -> Site {
  var site = Site { tree: World() }
  for path in paths { site.tree.write(path) }
  _ = site.survey()
  site.run_full()
  site
}

pub fn Site.files(self) -> List<Text> {
  @tree.nodes.keys().filter(path => path.starts_with("./") and not path.ends_with("/"))
}

// Whether a backup of this kind, starting now, should copy the file.
pub fn Site.is_due(self, kind: Kind, path: Str) -> Bool {
  kind is :full or (kind is :incremental and @tree.nodes[path].modified > @previous_run)
}

fn Site.run(edit self, kind: Kind, selects: fn(Str, Node) -> Bool) {
  if kind is :full {
    (@copies, @unmended_failures, @all_failures) = (Map(), Map(), Map())
  }

  @log.push(Entry { started: @tree.tick(), kind })
  for path, node in @tree.nodes {
    if selects(path, node) {
      @copies[path] = node.written
      _ = @unmended_failures.swap_remove((path, node.modified))
    } else if @is_due(kind, path) {
      @unmended_failures[(path, node.modified)] = @tree.now
      @all_failures[(path, node.modified)] = @tree.now
    }
  }
}

pub fn Site.run_full(edit self) {
  @run(:full, (_, _) => true)
  @previous_run = @tree.now
}

pub fn Site.run_incremental(edit self) {
  since = @previous_run
  @run(:incremental, (_, node) => node.modified > since)
  @previous_run = @tree.now
}

pub fn Site.recopy(edit self, folder: Str) {
  @run(:recopy(folder), (path, _) => path.starts_with(folder))
}

// Copies just these paths, and logs the run with them as its list.
pub fn Site.run_listed(edit self, kind: Kind, paths: [Text]) {
  @run(kind, (path, _) => paths.has(path))
  if kind is not :extra { @previous_run = @tree.now }

  name = "{@log.size}"
  @log[@log.size - 1].list = name
  @lists[name] = Frozen.of(Set.of(paths))
}

pub fn Site.survey(edit self, locked: Str? = none) -> Survey {
  found = @tree.survey(locked)
  @history.add(found)
  if not @log.is_empty() { @history.forget_before(@backup().full_run) }
  found
}

pub fn Site.backup(self) -> Backup { Backup(@log, @lists) }

pub fn Site.survey_and_assess(edit self, locked: Str? = none) -> (Survey, Findings) {
  fresh = @survey(locked)
  found = findings.assess(@backup(), @history, fresh.files, fresh.finished)
  (fresh, found)
}

// Whether a run has failed on the file, so that tonight's may too, and it has no true copy.
pub fn Site.is_failing(self, path: Str) -> Bool {
  node = @tree.nodes[path]
  @all_failures.has((path, node.modified)) and @copies.get(path) != node.written
}

// Returns the files that a restore would get wrong after one more incremental run, in order.
pub fn Site.truly_missed(self) -> List<Text> {
  var tomorrow = copy self
  tomorrow.run_incremental()
  @files().filter(path => tomorrow.copies.get(path) != @tree.nodes[path].written).sorted()
}
