import system { FakeDisk }
import ./site { Site }

with Fs, Disk, FileInfo, FileControl = FakeDisk.new()

fn sample() -> History {
  var site = Site(["./a/x"])
  site.tree.move("./a/", "./b/")
  _ = site.survey(locked: "./c/")
  site.history
}

test "a history reads back, and only for its own tree" {
  expect load(".", "/tree") == History { root: "/tree" }
  save(".", sample())
  expect load(".", "/tree") == sample()
  expect load(".", "/other") fails Unusable.other_tree("/tree")
}

test "a changed bit or a missing end is noticed" {
  whole = encode(sample())
  for index in 0..whole.size {
    var damaged = copy whole
    damaged[index] ^= 1
    expect decode(damaged) is none
    expect decode(whole[..index]) is none
  }
}
