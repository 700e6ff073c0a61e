import random
import ./survey { Version }

fn file_at(path: Str, size: Int = 1000) -> File {
  File {
    path,
    version: Version { inode: 1, size, modified: Moment.epoch() },
    changed: Moment.epoch(),
  }
}

fn proposed(at_risk: List<FilePath>, safe: List<FilePath>, limit: Limit = 10) -> List<Text> {
  propose((at_risk + safe).map(path => file_at(path)), at_risk, limit).map(folder => folder.path)
}

test "nothing is proposed if nothing is at risk" { expect proposed([], ["./a/x"]).is_empty() }

test "folders are merged only as far as the limit demands" {
  at_risk: List<FilePath> = ["./a/1/x", "./a/2/x", "./ab/1/x"]
  safe: List<FilePath> = ["./a/3/x", "./c/x"]
  expect proposed(at_risk, safe, 3) == ["./a/1/", "./a/2/", "./ab/1/"]
  expect proposed(at_risk, safe, 2) == ["./a/", "./ab/1/"]
  expect proposed(at_risk, safe, 1) == ["./"]
}

test "a folder that's all at risk is proposed whole" {
  expect proposed(["./a/b/1/x", "./a/b/2/x"], ["./c/x"]) == ["./a/b/"]
}

test "a file at the top needs the top" { expect proposed(["./a/x", "./y"], ["./b/x"]) == ["./"] }

test "a folder whose name can't go on a line is covered by the one above" {
  expect proposed(["./a/b\nc/d/x"], ["./a/e/x", "./f"]) == ["./a/"]
}

const places: List<Text> = [
  "./a/c/e/", "./a/c/f/", "./a/d/", "./ab/c/", "./ab/d/", "./g/", "./a/c/", "./a/", "./ab/", "./",
]

// Tries every subset of the places, and returns the least cost and the fewest folders that have it.
fn cheapest_by_search(files: [File], at_risk: [Text], limit: Int) -> (Int, Int) {
  var best = (Int.max_value(), 0)
  for subset in 0..(1 << places.size) {
    var folders = List<Text>()
    for bit, place in places {
      if ((subset >> bit) & 1) == 1 { folders.push(place) }
    }

    copied = files.filter(file => folders.any(folder => file.path.starts_with(folder)))
    if folders.size <= limit and at_risk.all(path => copied.any(file => file.path == path)) {
      found = (copied.sum(file => file.version.size + 512), Int(folders.size))
      if found < best { best = found }
    }
  }

  best
}

test "no list within the limit copies less, or as little with fewer folders" (seed: u32) {
  var rng = random.new(seed)
  files =
    List.filled_by(12, n => file_at("{places[rng.below(places.size)]}{n}", rng.below(3) * 512))
  at_risk = files.filter(_ => rng.below(3) == 0).map(file => file.path)
  limit = 1 + rng.below(5)

  folders = propose(files, at_risk, limit)
  for path in at_risk {
    expect folders.count(folder => path.starts_with(folder.path)) == 1
  }

  expect folders.sum(folder => folder.at_risk) == at_risk.size
  expect (folders.sum(folder => Int(folder.cost())), Int(folders.size))
    == cheapest_by_search(files, at_risk, limit)
}
