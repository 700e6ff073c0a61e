// All that one survey comes to. The report, the lists and the exit code are made from this alone.
import ./backup { Backup }
import ./findings { Findings, is_safe }
import ./history { History }
import ./proposal
import ./survey { Survey }
import ./tree_paths { FilePath, covers }

pub type Assessment {
  pub readonly backup: Backup,
  pub readonly survey: Survey,
  pub readonly history: History,  // with that survey added
  pub readonly found: Findings,
  pub readonly paths_at_risk: List<FilePath>,
  pub readonly proposed: List<proposal.Folder>,
}
  // Every surveyed file counts toward the findings and both lists.
  claim @found.are_exact(@backup, @history, @survey.files, @survey.finished)
  claim are_the_risks(@paths_at_risk, @backup, @survey, @history)
  claim cover_the_risks(@proposed, @backup, @survey, @history)

// Whether the folders cover every file that isn't safe, and each has such a file below it.
spec fn cover_the_risks(
  folders: [proposal.Folder],
  backup: Backup,
  fresh: Survey,
  history: History,
) -> Bool {
  (every file in fresh.files {
    is_safe(backup, history, file) or folders.any(folder => covers(folder.path, file.path))
  })
    and every folder in folders {
      fresh.files.any(file => covers(folder.path, file.path) and not is_safe(backup, history, file))
    }
}

// Whether these are the paths of just the files that aren't safe.
spec fn are_the_risks(paths: [FilePath], backup: Backup, fresh: Survey, history: History) -> Bool {
  (every file in fresh.files { is_safe(backup, history, file) or paths.has(file.path) })
    and every path in paths {
      fresh.files.any(file => file.path == path and not is_safe(backup, history, file))
    }
}

pub fn Assessment.new(
  take backup: Backup,
  take survey: Survey,
  take history: History,
  max_folders: proposal.Limit,
) -> Assessment {
  claim identical(result.backup, old backup)
    and result.survey == old survey
    and identical(result.history, old history)

  found = findings.assess(backup, history, survey.files, survey.finished)
  paths_at_risk = found.at_risk.map(risk => risk.file.path)
  proposed = proposal.propose(survey.files, paths_at_risk, max_folders)
  Assessment { backup, survey, history, found, paths_at_risk, proposed }
}
