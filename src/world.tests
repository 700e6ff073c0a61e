// A small imitation of a Linux file system for the tests. It stamps files and folders as the kernel
// does, and reuses inode numbers. Each action takes a minute, and one that can't be done does
// nothing.
import ./survey { File, Folder, FolderId, FolderStamps, Survey, Unread, Version }
import ./tree_paths { parent, top }

pub data Node {
  inode: Int,
  born: Moment,
  modified: Moment,
  changed: Moment,
  written: Moment,  // stands for the contents, which a survey can't see
  named: Moment,    // when it was made or last moved, which a survey can't see either
}

pub data World { now: Moment, nodes: Map<Text, Node> = Map() }

pub fn World.new() -> World {
  var world = World { now: Moment.from_seconds(1_800_000_000) }
  world.make(top)
  world
}

pub fn World.tick(edit self) -> Moment {
  @now += 1m
  @now
}

fn World.stamp(edit self, path: Str) {
  if edit @nodes.get(path) is some(node) { node.changed = @now }
}

fn World.modify_parent(edit self, path: Str) {
  if edit @nodes.get(parent(path)) is some(node) { (node.modified, node.changed) = (@now, @now) }
}

// Creates a file or a folder, and the folders above it, unless it's there.
fn World.make(edit self, path: Str) {
  if path.is_empty() or @nodes.has(path) { return }
  @make(parent(path))
  @modify_parent(path)
  var inode = 1
  while @nodes.any((_, node) => node.inode == inode) { inode += 1 }
  @nodes[path] = Node {
    inode,
    born: @now,
    modified: @now,
    changed: @now,
    written: @now,
    named: @now,
  }
}

// Writes new contents of the same size, and gives the file this date.
pub fn World.write_dated(edit self, path: Str, modified: Moment) {
  now = @tick()
  @make(path)
  edit node = @nodes.get(path) else panic("it was just made")
  node = Node { ..node, modified, changed: now, written: now }
}

pub fn World.write(edit self, path: Str, age: Duration = 0s) { @write_dated(path, @now + 1m - age) }

pub fn World.chmod(edit self, path: Str) {
  _ = @tick()
  @stamp(path)
}

pub fn World.set_date(edit self, path: Str, age: Duration) {
  now = @tick()
  if edit @nodes.get(path) is some(node) { (node.modified, node.changed) = (now - age, now) }
}

fn is_at_or_below(path: Str, place: Str) -> Bool {
  path == place or (place.ends_with("/") and path.starts_with(place))
}

pub fn World.remove(edit self, place: Str) {
  _ = @tick()
  @nodes.retain((path, _) => not is_at_or_below(path, place))
  @modify_parent(place)
}

// Moves a file or a folder, in place of whatever is at `to`.
pub fn World.move(edit self, from: Str, to: Str) {
  if not @nodes.has(from) or is_at_or_below(to, from) or is_at_or_below(from, to) { return }
  moved = @nodes.entry_list().filter(entry => is_at_or_below(entry.key, from))
  @remove(to)
  @remove(from)
  @make(parent(to))
  for entry in moved { @nodes["{to}{entry.key[from.size..]}"] = entry.value }
  @nodes[to].named = @now
  @stamp(to)
  @modify_parent(to)
}

// `locked` is a folder that the survey can't read. Paths that don't begin with ./ are outside the
// tree.
pub fn World.survey(edit self, locked: Str? = none) -> Survey {
  now = @tick()
  var found = Survey { started: now, finished: now + 1s }
  if locked is some(folder) {
    found.unread = [Unread { path: folder.trim_suffix("/"), reason: "locked" }]
  }

  for entry in @nodes.entry_list().sorted_by(entry => entry.key) {
    (path, node) = (entry.key, entry.value)
    if not path.starts_with(top) { continue }
    if locked is some(folder) and path.starts_with(folder) { continue }
    if path.ends_with("/") {
      named_by = @nodes.get(parent(path)).map(above => min(above.changed, node.changed))
      id = FolderId { inode: node.inode, born_nanos: node.born.micros() * 1000 }
      stamps = FolderStamps { modified: node.modified, changed: node.changed }
      found.folders.push(Folder { path, id, stamps, named_by })
    } else {
      version = Version { inode: node.inode, size: 1000, modified: node.modified }
      found.files.push(File { path, version, changed: node.changed })
    }
  }

  found
}
