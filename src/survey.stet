// What one walk of the tree found. Only metadata is read, and no file is opened.
import file_details
import file_trees { WalkEntry }
import io
import system
import unix { FileIdentity, FileInfo, Metadata }
import ./tree_paths { FilePath }

// What stays the same when a file is moved. The device is left out, since its number can change at
// a reboot.
pub data Version { inode: Int, size: Int, modified: Moment }

// A regular file or a symbolic link.
pub data File {
  path: FilePath,
  version: Version,
  // The kernel's ctime. Any write, move or change of date sets it, and no program can set it back.
  changed: Moment,
}

// Inode numbers are reused, so a folder is known by its birth time too, where the disk has one.
pub data FolderId { inode: Int, born_nanos: Int? }

// A new or removed entry moves both of these on, and a rename or a chmod only `changed`.
pub data FolderStamps { modified: Moment, changed: Moment }

pub data Folder {
  path: Text,
  id: FolderId,
  stamps: FolderStamps,
  // It has had its name in its parent since this time or earlier. A mount point has none, since
  // mounting leaves no stamp.
  named_by: Moment?,
}

// Something that couldn't be examined. For a folder, that goes for all that's below it.
pub data Unread { path: Text, reason: Text }

pub data Survey {
  started: Moment,
  finished: Moment,
  folders: List<Folder> = [],
  files: List<File> = [],
  unread: List<Unread> = [],
}

// Everything is listed once, and so is the folder that it's in. A folder comes after its parent.
pub spec fn Survey.is_tree(self) -> Bool {
  is_top_down(@folders) and are_in_folders(@files, @folders)
}

spec fn is_top_down(folders: [Folder]) -> Bool {
  every j, folder in folders {
    tree_paths.is_folder(folder.path)
      and (every i in 0..j { folders[i].path != folder.path })
      and (folder.path == tree_paths.top
        or any i in 0..j { folders[i].path == tree_paths.parent(folder.path) })
  }
}

spec fn are_in_folders(files: [File], folders: [Folder]) -> Bool {
  every j, file in files {
    (every i in 0..j { files[i].path != file.path })
      and any folder in folders { folder.path == tree_paths.parent(file.path) }
  }
}

// Every folder above a listed one is listed too.
proof fn lists_all_above(survey: Survey, index: Int) {
  require survey.is_tree() and 0 <= index < survey.folders.size
  claim every above: Text {
    if tree_paths.covers(above, survey.folders[index].path) {
      survey.folders.any(folder => folder.path == above)
    }
  }

  decreases index

  path = survey.folders[index].path
  tree_paths.parent_skips_no_folder(path)
  if survey.folders[..index].find_where(folder => folder.path == tree_paths.parent(path))
      is some(at) {
    lists_all_above(survey, at)
  }
}

// So is every folder above a listed file. What's known of the survey's folders therefore covers
// every trip that could have taken the file away.
pub proof fn lists_all_above_file(survey: Survey, file: File) {
  require survey.is_tree() and survey.files.has(file)
  claim every above: Text {
    if tree_paths.covers(above, file.path) { survey.folders.any(folder => folder.path == above) }
  }

  // Each is at or above the file's own folder, which is listed.
  tree_paths.parent_skips_no_folder(file.path)
  if survey.folders.find_where(own => own.path == tree_paths.parent(file.path)) is some(at) {
    lists_all_above(survey, at)
  }
}

fn path_of(entry: WalkEntry) -> Text {
  "{tree_paths.top}{system.decode_file_name(entry.relative_path)}"
}

fn error_at(entry: WalkEntry, reason: system.FsError) -> io.Error {
  io.Error { path: path_of(entry), reason }
}

// Returns none if the kernel is too old to say.
fn identity_of(path: Str, opened: system.OpenFile) -> FileIdentity? {
  match FileInfo.id_of(opened) {
    :ok(identity) => identity
    :unsupported | :failed(:unsupported) => none
    :failed(reason) => fail io.Error { path, reason }
  }
}

fn folder_id(metadata: Metadata, identity: FileIdentity?) -> FolderId {
  FolderId { inode: metadata.inode, born_nanos: identity?.created }
}

fn folder_stamps(metadata: Metadata) -> FolderStamps {
  FolderStamps { modified: metadata.modified.moment(), changed: metadata.changed.moment() }
}

fn examine_top(top: io.Folder) -> Folder {
  own = file_details.metadata_of(top)
  Folder {
    path: tree_paths.top,
    id: folder_id(own, identity_of(top.name, top.handle)),
    stamps: folder_stamps(own),
    named_by: none,
  }
}

fn examine_folder(entry: WalkEntry) -> Folder {
  opened = file_trees.open_entry(entry) else fail error_at(entry, :changed)
  own = file_details.metadata_of(opened)
  identity = identity_of(opened.name, opened.handle)

  // A rename stamps both the folder and its new parent, so the earlier of the two stamps is the
  // latest that it can have happened. The parent is read now, in case of a rename during the walk.
  parent = match FileInfo.stat(:below(entry.folder, []), false) {
    :ok(metadata) => metadata
    :failed(reason) => fail error_at(entry, reason)
  }

  // A bind mount may have its parent's device.
  is_mounted =
    own.device != parent.device or identity?.mount != identity_of(opened.name, entry.folder)?.mount
  stamp = min(own.changed.moment(), parent.changed.moment())
  Folder {
    path: "{path_of(entry)}/",
    id: folder_id(own, identity),
    stamps: folder_stamps(own),
    named_by: if is_mounted { none } else { stamp },
  }
}

pub fn version_of(metadata: Metadata) -> Version {
  Version { inode: metadata.inode, size: metadata.size, modified: metadata.modified.moment() }
}

// Returns none if the file is gone, or is a pipe, a socket or a device.
fn examine_file(entry: WalkEntry) -> File? {
  metadata = try file_trees.metadata_of(entry)
  if metadata.kind is :folder { fail error_at(entry, :changed) }
  if metadata.kind is not :file | :link { return none }
  File { path: path_of(entry), version: version_of(metadata), changed: metadata.changed.moment() }
}

// What a walk has found so far.
type Listing {
  folders: List<Folder>,
  folder_paths: Set<Text>,
  files: List<File> = [],
  file_paths: Set<Text> = Set(),
}
  claim is_top_down(@folders) and are_in_folders(@files, @folders)
  claim every path: Text {
    @folder_paths.has(path) == @folders.any(folder => folder.path == path)
  }
  claim every path: Text {
    @file_paths.has(path) == @files.any(file => file.path == path)
  }

// The kernel may give a name twice if it's replaced while its folder is read. The first one counts.
fn Listing.add(edit self, entry: WalkEntry) {
  match entry.event {
    :found(:folder) => @add_folder(examine_folder(entry))
    :found(_) => if examine_file(entry) is some(file) { @add_file(file) }
    :failed(reason) => fail error_at(entry, reason)
    :leaving(_) => {}
  }
}

fn Listing.add_folder(edit self, take folder: Folder) {
  require @folder_paths.has(tree_paths.parent(folder.path))
  proved require tree_paths.is_folder(folder.path)

  if @folder_paths.add(folder.path) { @folders.push(folder) }
}

fn Listing.add_file(edit self, take file: File) {
  require @folder_paths.has(tree_paths.parent(file.path))

  if @file_paths.add(file.path) { @files.push(file) }
}

// Fails if the top can't be read. What can't be read below it goes in `unread`.
pub fn walk(root: Path) -> Survey uses files.read, Clock {
  claim if succeeds { result.is_tree() }

  started = Clock.now()
  top = io.Folder.open_to_read(root)
  var listing = Listing { folders: [examine_top(top)], folder_paths: Set.of([tree_paths.top]) }
  var unread = List<Unread>()
  file_trees.walk_in(top, entry => {
    listing.add(entry) catch e {
      unread.push(Unread { path: path_of(entry), reason: "{e.reason}" })
      return :skip
    }

    :enter
  })

  Listing { folders, files, .. } = take listing
  Survey { started, finished: Clock.now(), folders, files, unread }
}
