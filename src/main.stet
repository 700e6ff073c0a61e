// backup-misses TREE --runs FILE --history FOLDER [--lists FOLDER] [--report FILE]
import cli
import io
import system
import ./assessment { Assessment }
import ./backup { Backup, NoFullRun }
import ./findings { is_safe }
import ./history { ClockWentBack, History }
import ./history_file { Unusable }
import ./inputs { Inputs }
import ./proposal
import ./report
import ./report_file { NotSaved }
import ./run_lists { BadList }
import ./run_log { BadLine }
import ./survey { Survey }
import ./tree_paths { FilePath, covers }

// Finds the files that a date-based incremental backup will skip.
data Options {
  tree: cli.File,  // the folder that's backed up
  // the backup's log, with a line for each run: TIME, TIME full, TIME copied FOLDER or
  // TIME full|incremental|extra list NAME
  runs: cli.File,
  history: cli.File,                 // where earlier surveys are kept, outside the tree
  lists: cli.File?,                  // the folder with the lists that the log names
  max_folders: proposal.Limit = 10,  // propose at most this many folders
  folders_only: Bool,                // print just the proposed folders, one on each line
  files_only: Bool,                  // print just the files at risk, each ending in a NUL
  report: cli.File?,                 // save the report here, and print one line in its place
} where not (folders_only and files_only), "give --folders-only or --files-only, but not both"

Options is cli.Cli {
  tree as "TREE",
  runs as "--runs FILE",
  history as "--history FOLDER",
  lists as "--lists FOLDER",
  report as "--report FILE"
}

// What's printed in place of the report.
type Summary = files | folders | verdict

// Returns none if the report itself is printed.
fn Options.summary(self) -> Summary? {
  if @files_only { return :files }
  if @folders_only { return :folders }
  if @report is not none { :verdict } else { none }
}

table Outcome | exit_code: u8 {
  all_safe    | 0
  at_risk     | 1
  failed      | 2
  incomplete  | 3
}

data HistoryInTree {}
data ReportNotSaved { file: Text, reason: NotSaved }

// Each step of `run` has claims about the calls that it makes, and nothing else makes those calls.
claim never uses files except [files.read, record_survey, report_file.save]
claim never uses run_log.parse except [inputs.load]
claim never uses run_lists.load except [inputs.load]
claim never uses Backup.new except [inputs.load]
claim never uses report.write except [deliver_report]
claim never uses report_file.save except [deliver_report]
claim never uses report.file_list except [print_summary]
claim never uses report.folder_list except [print_summary]
claim never uses report.verdict except [print_summary, report.write]

// Surveys the tree, and adds that to the saved history. Other surveys wait meanwhile, so that they
// go into the history in order.
fn record_survey(tree: Path, folder: Path, full_run: Moment) -> (Survey, History) {
  // Nothing is written but the history, and only once that's been found to be outside the tree.
  claim never uses files except [files.read, io.make_folders, io.lock, history_file.save]
  claim before io.make_folders(made, _) { io.is_within(made, tree) returned false }
  claim before history_file.save(into, _) { io.is_within(into, tree) returned false }

  // The history is read after the lock is taken, and one that can't be read is never saved over.
  claim before history_file.load(_, _) { io.lock returned _ }
  claim before history_file.save(_, _) { history_file.load returned _ }

  // The history that's returned is the one that was saved.
  claim if succeeds {
    any history_file.save(_, saved) returned _ { identical(saved, result.1) }
  }

  // The whole survey is returned, with a history that has it by the rules on arrivals.
  claim if succeeds {
    any survey.walk(walked) returned fresh {
      any history_file.load(_, _) returned earlier {
        walked == tree
          and result.0 == fresh
          and fresh.is_tree()
          and result.1.has_survey(fresh, earlier)
      }
    }
  }

  root = io.real_path(tree)
  if io.is_within(folder, tree) { fail HistoryInTree {} }
  io.make_folders(folder)
  _lock = io.lock("{folder}/")

  var history = history_file.load(folder, root)
  spec loaded = history
  fresh = survey.walk(tree)
  history.add(fresh)
  history.forget_before(full_run)

  // Forgetting drops nothing that the survey found.
  prove history.has_survey(fresh, loaded)
  history_file.save(folder, history)
  (fresh, history)
}

spec fn right_outcome(backup: Backup, fresh: Survey, history: History) -> Outcome {
  if fresh.unread.size > 0 { return :incomplete }
  if every file in fresh.files { is_safe(backup, history, file) } { :all_safe } else { :at_risk }
}

fn outcome_of(assessed: Assessment) -> Outcome {
  claim result == right_outcome(assessed.backup, assessed.survey, assessed.history)

  if not assessed.survey.unread.is_empty() { return :incomplete }
  if assessed.paths_at_risk.is_empty() { :all_safe } else { :at_risk }
}

// Saves the report if the user named a file for it, and otherwise prints it.
fn deliver_report(assessed: Assessment, options: Options, files_read: [Path]) {
  claim before report.write(_, shown, _, found, folders) {
    shown == assessed.survey and found == assessed.found and folders == assessed.proposed
  }

  // What's saved is that whole report. It goes where the user said, and is kept from the tree and
  // the history that the user named.
  claim before report_file.save(file, text, tree, shown, folder, _) {
    (any report.write(_, _, _, _, _) returned written { text == written })
      and shown == assessed.survey
      and options.report?.path() == some(file)
      and tree == options.tree.path()
      and folder == options.history.path()
  }

  Assessment { backup, survey: fresh, history, found, proposed, .. } = assessed
  text = report.write(history.root, fresh, backup, found, proposed)
  file = options.report else return io.with_stdout(print => print(text))
  (tree, history_folder) = (options.tree.path(), options.history.path())
  report_file.save(file.path(), text, tree, fresh, history_folder, files_read) catch reason {
    fail ReportNotSaved { file: file.text(), reason }
  }
}

fn print_summary(assessed: Assessment, summary: Summary) {
  claim before report.file_list(paths) { paths == assessed.paths_at_risk }
  claim before report.folder_list(folders) { folders == assessed.proposed }
  claim before report.verdict(shown, risks) {
    shown == assessed.survey and risks == assessed.found.at_risk
  }

  // A list has no place to say that the survey is incomplete.
  if summary is :files | :folders {
    for unread in assessed.survey.unread {
      Log.line("backup-misses: couldn't read {unread.path}: {unread.reason}")
    }
  }

  io.with_stdout(print => match summary {
    :files => print(report.file_list(assessed.paths_at_risk))
    :folders => print(report.folder_list(assessed.proposed))
    :verdict => print("{report.verdict(assessed.survey, assessed.found.at_risk)}\n")
  })
}

// Whether it's of the backup that was loaded and the survey that was recorded.
spec fn is_of_this_run(assessed: Assessment) -> Bool {
  (any Backup.new(_, _) returned backup { identical(assessed.backup, backup) })
    and any record_survey(_, _, _) returned (fresh, history) {
      assessed.survey == fresh and identical(assessed.history, history)
    }
}

// A list or the report is printed, whole, or else the verdict in place of a report that's saved.
spec fn has_printed_as_asked(options: Options) -> Bool {
  if options.folders_only {
    any report.folder_list(_) returned list { io.printed() == list }
  } else if options.files_only {
    any report.file_list(_) returned list { io.printed() == list }
  } else if options.report is not none {
    any report.verdict(_, _) returned line { io.printed() == "{line}\n".bytes }
  } else {
    any report.write(_, _, _, _, _) returned text { io.printed() == text.bytes }
  }
}

fn run(options: Options) -> Outcome {
  // There's one backup and one survey, of the log, lists, tree and history that the user named.
  claim Backup.new.calls.size <= 1 and record_survey.calls.size <= 1
  claim before inputs.load(log, lists) {
    log == options.runs.path() and lists == options.lists?.path()
  }

  claim before record_survey(tree, folder, _) {
    tree == options.tree.path() and folder == options.history.path()
  }

  // A list that's refused leaves the history as it was.
  claim before record_survey(_, _, _) { run_lists.load returned _ }

  // Every answer comes from that backup and that survey, so a survey that's refused saves nothing.
  claim before deliver_report(assessed, given, _) {
    is_of_this_run(assessed) and identical(given, options)
  }

  claim before print_summary(assessed, _) { is_of_this_run(assessed) }
  claim if succeeds {
    any outcome_of(assessed) returned outcome { is_of_this_run(assessed) and result == outcome }
  }

  // The report is kept from every file that was read, which the log and each list in use are.
  claim before report_file.save(_, _, _, _, _, spared) {
    every io.read(input, _) returned _ { spared.any(kept => kept == input) }
  }

  // If it's asked for and can't be saved, the run fails with nothing printed.
  claim if options.report is not none and not report_file.save returned _ {
    fails and io.printed() is some(out) and out.is_empty()
  }

  claim if succeeds { has_printed_as_asked(options) }

  Inputs { backup, files } = take inputs.load(options.runs.path(), options.lists?.path())
  (fresh, history) = record_survey(options.tree.path(), options.history.path(), backup.full_run)
  assessed = Assessment(backup, fresh, history, options.max_folders)

  // The report comes first, so that nothing is printed if it can't be saved.
  summary = options.summary()
  if summary is none or options.report is not none { deliver_report(assessed, options, files) }
  if summary is some(kind) { print_summary(assessed, kind) }
  outcome_of(assessed)
}

fn main() -> u8 {
  claim after cli.read(_, _, _, _, _) returned _ { run called }
  claim if run returned :all_safe { result == 0 }
  claim if run returned :at_risk { result == 1 }
  claim if run failed _ { result == 2 }
  claim if run returned :incomplete { result == 3 }

  options = cli.read<Options>("backup-misses") catch e { return cli.report(e) }
  outcome = run(options) catch failure {
    (runs, history) = (options.runs.text(), options.history.text())
    message = match failure {
      io.Error(e) => "{e}"
      BadLine(bad) => "{runs}, line {bad.number}: {bad.problem.message}"
      BadList { name, reason: :refused(problem) } => "list {name}: {problem.message}"
      BadList { name, reason: :unreadable(e) } => "list {name} can't be read: {e}"
      NoFullRun(_) => "{runs} has no full run for a restore to start from. Add a line `TIME full`"
      HistoryInTree(_) => "the history has to be kept outside the tree"
      Unusable(:damaged) => "the history in {history} is damaged. Move it away to start afresh"
      Unusable(:other_tree(root)) => "the history in {history} is of another tree, {root}"
      ClockWentBack(back) => "the clock has gone back since the survey that started at {back.from}"
      ReportNotSaved { file, reason } => "the report can't be saved to {file}: {reason.message()}"
    }

    return io.report(Outcome.failed.exit_code, "backup-misses: {system.unquoted_line(message)}")
  }

  outcome.exit_code
}
