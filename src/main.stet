// backup-misses TREE --runs FILE --history FOLDER [--lists FOLDER] [--report FILE]
import cli
import io
import system
import ./backup { Backup, NoFullRun }
import ./findings { is_safe }
import ./history { ClockWentBack, History }
import ./history_file { Unusable }
import ./inputs { Inputs }
import ./proposal
import ./report
import ./report_file { NotSaved }
import ./run_lists { BadList }
import ./run_log { BadLine }
import ./survey { Survey }
import ./tree_paths { FilePath, covers }

// Finds the files that a date-based incremental backup will skip.
data Options {
  tree: cli.File,  // the folder that's backed up
  // the backup's log, with a line for each run: TIME, TIME full, TIME copied FOLDER or
  // TIME full|incremental|extra list NAME
  runs: cli.File,
  history: cli.File,                 // where earlier surveys are kept, outside the tree
  lists: cli.File?,                  // the folder with the lists that the log names
  max_folders: proposal.Limit = 10,  // propose at most this many folders
  folders_only: Bool,                // print just the proposed folders, one on each line
  files_only: Bool,                  // print just the files at risk, each ending in a NUL
  report: cli.File?,                 // save the report here, and print one line in its place
} where not (folders_only and files_only), "give --folders-only or --files-only, but not both"

Options is cli.Cli {
  tree as "TREE",
  runs as "--runs FILE",
  history as "--history FOLDER",
  lists as "--lists FOLDER",
  report as "--report FILE"
}

table Outcome | exit_code: u8 {
  all_safe    | 0
  at_risk     | 1
  failed      | 2
  incomplete  | 3
}

data HistoryInTree {}
data ReportNotSaved { file: Text, reason: NotSaved }

claim never uses files except [files.read, record_survey, report_file.save]

// Surveys the tree, and adds that to the saved history. Other surveys wait meanwhile, so that they
// go into the history in order.
fn record_survey(tree: Path, folder: Path, full_run: Moment) -> (Survey, History) {
  // Nothing is written but the history, and only once that's been found to be outside the tree.
  claim never uses files except [files.read, io.make_folders, io.lock, history_file.save]
  claim before io.make_folders(made, _) { io.is_within(made, tree) returned false }
  claim before history_file.save(into, _) { io.is_within(into, tree) returned false }

  // The history is read after the lock is taken, and one that can't be read is never saved over.
  claim before history_file.load(_, _) { io.lock returned _ }
  claim before history_file.save(_, _) { history_file.load returned _ }

  // The history that's returned is the one that was saved.
  claim if succeeds {
    any history_file.save(_, saved) returned _ { identical(saved, result.1) }
  }

  // The whole survey is returned, with a history that has it by the rules on arrivals.
  claim if succeeds {
    any survey.walk(walked) returned fresh {
      any history_file.load(_, _) returned earlier {
        walked == tree
          and result.0 == fresh
          and fresh.is_tree()
          and result.1.has_survey(fresh, earlier)
      }
    }
  }

  root = io.real_path(tree)
  if io.is_within(folder, tree) { fail HistoryInTree {} }
  io.make_folders(folder)
  _lock = io.lock("{folder}/")

  var history = history_file.load(folder, root)
  spec loaded = history
  fresh = survey.walk(tree)
  history.add(fresh)
  history.forget_before(full_run)

  // Forgetting drops nothing that the survey found.
  prove history.has_survey(fresh, loaded)
  history_file.save(folder, history)
  (fresh, history)
}

// Whether the folders cover every file that isn't safe, and each has such a file below it.
spec fn cover_the_risks(
  folders: [proposal.Folder],
  backup: Backup,
  fresh: Survey,
  history: History,
) -> Bool {
  (every file in fresh.files {
    is_safe(backup, history, file) or folders.any(folder => covers(folder.path, file.path))
  })
    and every folder in folders {
      fresh.files.any(file => covers(folder.path, file.path) and not is_safe(backup, history, file))
    }
}

// Whether these are the paths of just the files that aren't safe.
spec fn are_the_risks(paths: [FilePath], backup: Backup, fresh: Survey, history: History) -> Bool {
  (every file in fresh.files { is_safe(backup, history, file) or paths.has(file.path) })
    and every path in paths {
      fresh.files.any(file => file.path == path and not is_safe(backup, history, file))
    }
}

spec fn right_outcome(backup: Backup, fresh: Survey, history: History) -> Outcome {
  if fresh.unread.size > 0 { return :incomplete }
  if every file in fresh.files { is_safe(backup, history, file) } { :all_safe } else { :at_risk }
}

fn run(options: Options) -> Outcome {
  // There's one backup and one survey, which the other claims are about.
  claim Backup.new.calls.size <= 1 and record_survey.calls.size <= 1

  // They're of the log, the lists, the tree and the history that the user named.
  claim before inputs.load(log, lists) {
    log == options.runs.path() and lists == options.lists?.path()
  }

  claim before record_survey(tree, folder, _) {
    tree == options.tree.path() and folder == options.history.path()
  }

  // A list that's refused leaves the history as it was.
  claim before record_survey(_, _, _) { run_lists.load returned _ }

  // Every surveyed file counts toward the outcome, the lists and the report.
  claim if succeeds {
    any Backup.new(_, _) returned backup {
      any record_survey(_, _, _) returned (fresh, history) {
        result == right_outcome(backup, fresh, history)
      }
    }
  }

  claim before report.folder_list(folders) {
    any Backup.new(_, _) returned backup {
      any record_survey(_, _, _) returned (fresh, history) {
        cover_the_risks(folders, backup, fresh, history)
      }
    }
  }

  claim before report.file_list(paths) {
    any Backup.new(_, _) returned backup {
      any record_survey(_, _, _) returned (fresh, history) {
        are_the_risks(paths, backup, fresh, history)
      }
    }
  }

  claim before report.write(_, shown, _, found, folders) {
    any Backup.new(_, _) returned backup {
      any record_survey(_, _, _) returned (fresh, history) {
        shown == fresh
          and found.are_exact(backup, history, fresh.files, fresh.finished)
          and cover_the_risks(folders, backup, fresh, history)
      }
    }
  }

  claim before report.verdict(shown, risks) {
    any Backup.new(_, _) returned backup {
      any record_survey(_, _, _) returned (fresh, history) {
        any findings.assess(_, _, _, _) returned found {
          shown == fresh
            and risks == found.at_risk
            and found.are_exact(backup, history, fresh.files, fresh.finished)
        }
      }
    }
  }

  // What's saved is a whole report of that survey, so a survey that's refused saves nothing. It
  // goes where the user said, and is kept from the tree and the history that the user named.
  claim before report_file.save(file, text, tree, shown, folder, _) {
    (any report.write(_, _, _, _, _) returned written { text == written })
      and (any record_survey(_, _, _) returned (fresh, _) { shown == fresh })
      and options.report?.path() == some(file)
      and tree == options.tree.path()
      and folder == options.history.path()
  }

  // It's also kept from every file that was read, which the log and each list in use are.
  claim before report_file.save(_, _, _, _, _, spared) {
    every io.read(input, _) returned _ { spared.any(kept => kept == input) }
  }

  // If it's asked for and can't be saved, the run fails with nothing printed.
  claim if options.report is not none and not report_file.save returned _ {
    fails and io.printed() is some(out) and out.is_empty()
  }

  // A list or the report is printed, whole, or else the verdict in place of a report that's saved.
  claim if succeeds {
    if options.folders_only {
      any report.folder_list(_) returned list { io.printed() == list }
    } else if options.files_only {
      any report.file_list(_) returned list { io.printed() == list }
    } else if options.report is not none {
      any report.verdict(_, _) returned line { io.printed() == "{line}\n".bytes }
    } else {
      any report.write(_, _, _, _, _) returned text { io.printed() == text.bytes }
    }
  }

  Inputs { backup, files: files_read } = inputs.load(options.runs.path(), options.lists?.path())
  (fresh, history) = record_survey(options.tree.path(), options.history.path(), backup.full_run)
  found = findings.assess(backup, history, fresh.files, fresh.finished)
  at_risk = found.at_risk.map(risk => risk.file.path)
  folders = proposal.propose(fresh.files, at_risk, options.max_folders)
  prove found.are_exact(backup, history, fresh.files, fresh.finished)
  prove are_the_risks(at_risk, backup, fresh, history)
  prove cover_the_risks(folders, backup, fresh, history)
  prove at_risk.is_empty() == every file in fresh.files { is_safe(backup, history, file) }

  // This comes first, so that nothing is printed if it fails.
  if options.report is some(file) {
    text = report.write(history.root, fresh, backup, found, folders)
    report_file.save(
      file.path(),
      text,
      options.tree.path(),
      fresh,
      options.history.path(),
      files_read,
    ) catch reason {
      fail ReportNotSaved { file: file.text(), reason }
    }
  }

  if options.folders_only or options.files_only {
    for unread in fresh.unread {
      Log.line("backup-misses: couldn't read {unread.path}: {unread.reason}")
    }
  }

  if options.files_only {
    io.with_stdout(print => print(report.file_list(at_risk)))
  } else if options.folders_only {
    io.with_stdout(print => print(report.folder_list(folders)))
  } else if options.report is not none {
    io.with_stdout(print => print("{report.verdict(fresh, found.at_risk)}\n"))
  } else {
    io.with_stdout(print => print(report.write(history.root, fresh, backup, found, folders)))
  }

  if not fresh.unread.is_empty() { return :incomplete }
  if at_risk.is_empty() { :all_safe } else { :at_risk }
}

fn main() -> u8 {
  claim after cli.read(_, _, _, _, _) returned _ { run called }
  claim if run returned :all_safe { result == 0 }
  claim if run returned :at_risk { result == 1 }
  claim if run failed _ { result == 2 }
  claim if run returned :incomplete { result == 3 }

  options = cli.read<Options>("backup-misses") catch e { return cli.report(e) }
  outcome = run(options) catch failure {
    (runs, history) = (options.runs.text(), options.history.text())
    message = match failure {
      io.Error(e) => "{e}"
      BadLine(bad) => "{runs}, line {bad.number}: {bad.problem.message}"
      BadList { name, reason: :refused(problem) } => "list {name}: {problem.message}"
      BadList { name, reason: :unreadable(e) } => "list {name} can't be read: {e}"
      NoFullRun(_) => "{runs} has no full run for a restore to start from. Add a line `TIME full`"
      HistoryInTree(_) => "the history has to be kept outside the tree"
      Unusable(:damaged) => "the history in {history} is damaged. Move it away to start afresh"
      Unusable(:other_tree(root)) => "the history in {history} is of another tree, {root}"
      ClockWentBack(back) => "the clock has gone back since the survey that started at {back.from}"
      ReportNotSaved { file, reason } => "the report can't be saved to {file}: {reason.message()}"
    }

    return io.report(Outcome.failed.exit_code, "backup-misses: {system.unquoted_line(message)}")
  }

  outcome.exit_code
}
