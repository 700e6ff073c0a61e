// Keeps the history in one file, which begins with a checksum. A damaged time could otherwise make
// a file look safe.
import bytes
import crc
import io
import ./history { History }

pub type Unusable = damaged | other_tree(root: Text)

pub fn path_in(folder: Path) -> Path { "{folder}/surveys" }

fn encode(history: History) -> List<u8> {
  body = bytes.encode(history)
  concat([crc.crc32c(0, body).be_bytes(), body])
}

fn decode(contents: [u8]) -> History? {
  checksum = try contents.be32(0)
  body = contents[4..]
  if crc.crc32c(0, body) != checksum { return none }
  bytes.try_decode<History>(body)
}

// Returns an empty history if there's no file yet. `root` is the tree's absolute path.
pub fn load(folder: Path, root: Str) -> History {
  // Reading through a Folder refuses a link, which `save` would follow, perhaps into the tree.
  opened = io.Folder.open_to_read(folder)
  contents = opened.read("surveys") catch io.Error { reason: :missing, .. } {
    return History { root }
  }

  history = decode(contents) else fail Unusable.damaged
  if history.root != root { fail Unusable.other_tree(history.root) }
  history
}

// The file is private, since it names files that other users may not be allowed to list.
pub fn save(folder: Path, history: History) { io.save_private(path_in(folder), encode(history)) }
