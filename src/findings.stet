// Decides which of a survey's files are at risk.
part findings_lemmas

import ./absences { Absences, is_doubted }
import ./backup { Backup }
import ./causes { Evidence }
import ./history { History, Stay }
import ./left_out { was_left_out }
import ./restore { Holding }
import ./survey { File }

pub data Risk { file: File, holding: Holding, evidence: Evidence }
pub data Findings { at_risk: List<Risk>, future: List<File> }

// A logged run copied the file after it arrived, and after every trip that matters.
spec fn has_good_copy(backup: Backup, history: History, path: Str, stay: Stay) -> Bool {
  any run in backup.runs {
    restore.is_copy(run, path, stay) and not is_doubted(backup, history, path, run.started)
  }
}

pub spec fn is_safe(backup: Backup, history: History, file: File) -> Bool {
  history.files.get(file.path) is some(stays)
    and stays.last() is some(stay)
    and (restore.is_copied_tonight(backup, history, file.path, stay)
      or has_good_copy(backup, history, file.path, stay))
}

// Whether these are just the files that aren't safe, and just those that are dated after `now`.
pub spec fn Findings.are_exact(
  self,
  backup: Backup,
  history: History,
  files: [File],
  now: Moment,
) -> Bool {
  (every file in files {
    is_safe(backup, history, file) or @at_risk.any(risk => risk.file == file)
  })
    and (every risk in @at_risk {
      files.has(risk.file) and not is_safe(backup, history, risk.file)
    })
    and (every file in files { @future.has(file) == (file.version.modified > now) })
    and every file in @future { files.has(file) }
}

// `files` are those of the latest survey in the history, which finished at `now`.
pub fn assess(backup: Backup, history: History, files: [File], now: Moment) -> Findings {
  claim result.are_exact(backup, history, files, now)

  // Whatever its date, a file that a run left out only passes if a logged run has copied it.
  claim every file in files {
    if history.last_stay(file.path) is some(stay)
        and was_left_out(backup, history, file.path, stay.version) {
      result.at_risk.any(risk => risk.file == file)
        or any run in backup.runs { restore.is_copy(run, file.path, stay) }
    }
  }

  lags = causes.slow_clock_lags(history, files)
  all_absences = Absences(backup, history)
  var at_risk = List<Risk>()
  for file in files {
    absences = all_absences.above(file.path)
    holding = restore.holding(backup, history, file.path, absences)
    if holding is :current { continue }
    evidence = causes.explain(backup, history, file, absences, holding, lags.get(file.path))
    at_risk.push(Risk { file, holding, evidence })
  }

  Findings { at_risk, future: files.filter(file => file.version.modified > now) }
}
