// What a restore would hold at one path, once tonight's run is done.
import ./backup { Backup }
import ./history { Stay }

pub type Holding =
  | current  // the file as it is now
  | lookalike  // a copy with its size and date, from before it was last touched or moved
  | earlier(modified: Moment)  // at best, another version
  | nothing

// A copy from an earlier stay is still good if the file has only been away and come back, as when
// a folder's rename is undone.
fn is_protected(backup: Backup, path: Str, stays: [Stay]) -> Bool {
  require stays.size > 0

  now = stays[stays.size - 1]
  if backup.copies_tonight(now.version.modified) { return true }
  for index in reverse 0..stays.size {
    stay = stays[index]
    if stay.version != now.version or stay.changed != now.changed { return false }
    if backup.copied_between(path, stay.version.modified, stay.there_by, stay.last_seen) {
      return true
    }
  }

  false
}

// `stays` are the path's, oldest first, and the last is the file that's there now.
pub fn holding(backup: Backup, path: Str, stays: [Stay]) -> Holding {
  require stays.size > 0

  if is_protected(backup, path, stays) { return :current }

  // The file is at risk either way, so here a stay may have lasted until it was found to be gone.
  copied = stays.last_where(
    stay => backup.copied_between(
      path,
      stay.version.modified,
      stay.there_by,
      stay.gone_by else stay.last_seen,
    )
  ) else return :nothing
  if copied.version == stays[stays.size - 1].version {
    :lookalike
  } else {
    :earlier(copied.version.modified)
  }
}
