// Proposes a short list of folders that covers every file at risk, with the least to copy.
//
// Copying the top would always do. A plan *splits* some folders: in place of such a folder, it
// takes those of its subfolders that have a file at risk. Whatever is split, the list still covers
// them all.
import ./survey { File }
import ./tree_paths { FilePath, covers, parent, top }

pub type Limit = Int where it >= 1, "has to be at least 1"

// The counts are of all that's below the folder.
pub data Folder { path: Text, files: Int = 0, bytes: i128 = 0, at_risk: Int = 0 }

// What a file costs to copy beyond its size, as a header in a tar archive does.
const bytes_per_file = 512

fn Folder.cost(self) -> i128 { @bytes + i128(@files) * bytes_per_file }

// Returns every folder that has a file at risk somewhere below it, by its path.
fn measure(files: [File], at_risk: [FilePath]) -> Map<Text, Folder> {
  var folders = Map<Text, Folder>()
  for path in at_risk {
    for above in tree_paths.folders_above(path) {
      folders.get_or_insert_by(above, () => Folder { path: above }).at_risk += 1
    }
  }

  for file in files {
    for above in tree_paths.folders_above(file.path) {
      edit folder = folders.get(above) else break
      folder.files += 1
      folder.bytes += file.version.size
    }
  }

  folders
}

// One way to cover some of the files, with this many folders.
data Plan { count: Int, cost: i128, splits: List<Str> = [] }

// Returns the plans worth having that join one of `lefts` with one of `rights`. In all three lists,
// each plan has more folders than the one before, and costs less.
fn combine(lefts: [Plan], rights: [Plan], limit: Limit) -> List<Plan> {
  var pairs = List<(Int, i128, Int, Int)>()
  for i, left in lefts {
    for j, right in rights {
      if left.count + right.count > limit { break }
      pairs.push((left.count + right.count, left.cost + right.cost, i, j))
    }
  }

  var plans = List<Plan>()
  for (count, cost, i, j) in pairs.sorted() {
    if plans.last() is some(shorter) and shorter.cost <= cost { continue }
    plans.push(Plan { count, cost, splits: lefts[i].splits + rights[j].splits })
  }

  plans
}

// Returns a folder's plans, given those for its subfolders together. At the same cost a single
// subfolder is better than the folder, being more exact, and several are worse.
fn plans_for(folder: Folder, take below: List<Plan>) -> List<Plan> {
  below.retain(plan => plan.count == 1 or plan.cost < folder.cost())
  for edit plan in below { plan.splits.push(folder.path) }
  if below.first()?.count != 1 { below.insert(0, Plan { count: 1, cost: folder.cost() }) }
  below
}

fn best_splits(folders: [Folder], at_risk: [FilePath], limit: Limit) -> Set<Text> {
  // The plans for each folder's subfolders so far. A folder that can't be split has none.
  var below = Map<Text, List<Plan>>()
  for path in at_risk { below[parent(path)] = [] }

  // A folder sorts before what's in it, so this visits it after its subfolders.
  ordered = folders.sorted_by(folder => folder.path[..])
  for folder in reverse ordered {
    own = plans_for(folder, below.swap_remove(folder.path) else panic("it has a file at risk"))
    edit siblings = below.get_or_insert(parent(folder.path), [Plan { count: 0, cost: 0 }])

    // The list and the run log have a line for each folder, so its name has to fit on one.
    can_be_listed = not folder.path.chars.any(c => c.is_unsafe_to_print())
    siblings = if can_be_listed { combine(siblings, own, limit) } else { [] }
  }

  best = below.get(parent(top))?.last() else return Set()
  Set.of(best.splits.map(path => Text(path)))
}

// Returns the outermost folder above the file that isn't split, or else the file's own.
fn covering_folder(path: FilePath, splits: Set<Text>) -> Text {
  claim covers(result, path)

  tree_paths.folders_above(path).first_where(folder => not splits.has(folder)) else parent(path)
}

fn cover(at_risk: [FilePath], splits: Set<Text>) -> Set<Text> {
  claim every path in at_risk { result.any(folder => covers(folder, path)) }
  claim every folder in result { at_risk.any(path => covers(folder, path)) }

  var chosen = Set<Text>()
  for path in at_risk { chosen.add(covering_folder(path, splits)) }
  chosen
}

// `at_risk` are paths of some of `files`.
pub fn propose(files: [File], at_risk: [FilePath], limit: Limit) -> List<Folder> {
  claim every path in at_risk { result.any(folder => covers(folder.path, path)) }

  // All that's proposed is a folder, and has a file at risk below it.
  claim every folder in result { at_risk.any(path => covers(folder.path, path)) }

  folders = measure(files, at_risk)
  chosen = cover(at_risk, best_splits(folders.values(), at_risk, limit))
  chosen.map(path => Folder { ..folders[path], path })
}
