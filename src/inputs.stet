// Reads the run log and the lists in use, and makes the backup that they describe.
import io
import ./backup { Backup, lists_in_use }
import ./run_lists
import ./run_log

// `files` are those that were read, which a report mustn't replace.
pub data Inputs { backup: Backup, files: List<Path> }

pub fn load(log_file: Path, lists_folder: Path?) -> Inputs {
  // There's one backup, made from the whole of that log, and it's the one that's returned.
  claim Backup.new.calls.size <= 1
  claim before run_log.parse(contents, _) {
    any io.read(log, _) returned whole { log == log_file and contents == whole }
  }

  claim before Backup.new(log, _) {
    any run_log.parse(_, _) returned parsed { log == parsed }
  }

  claim if succeeds {
    any Backup.new(_, _) returned made { identical(result.backup, made) }
  }

  // Its lists are those in use, loaded from that folder.
  claim before Backup.new(_, lists) {
    any run_lists.load(_, _) returned loaded { identical(lists, loaded.by_name) }
  }

  claim before run_lists.load(folder, _) { folder == lists_folder }
  claim before run_lists.load(_, names) {
    any run_log.parse(_, _) returned parsed {
      any lists_in_use(log) returned in_use { log == parsed and names == in_use }
    }
  }

  entries = run_log.parse(io.read(log_file), Clock.now())
  lists = run_lists.load(lists_folder, lists_in_use(entries))
  Inputs { backup: Backup(entries, lists.by_name), files: [log_file] + lists.files }
}
