import codec
import system { FakeDisk }
import ./site { Site }

with Fs, Disk, FileInfo, FileControl = FakeDisk.new()

fn sample() -> History {
  var site = Site(["./a/x"])
  site.tree.move("./a/", "./b/")
  _ = site.survey(locked: "./c/")
  site.history
}

test "a history reads back, and only for its own tree" {
  expect load(".", "/tree") == History { root: "/tree" }
  save(".", sample())
  expect load(".", "/tree") == sample()
  expect load(".", "/other") fails Unusable.other_tree("/tree")
}

test "a changed bit or a missing end is noticed" {
  whole = encode(sample())
  for index in 0..whole.size {
    var damaged = copy whole
    damaged[index] ^= 1
    expect decode(damaged) is none
    expect decode(whole[..index]) is none
  }
}

// Has a move, a trip, a file that was first found after that trip, and an unread folder.
fn sample_with_every_field() -> History {
  var site = Site(["./a/x"])
  site.tree.move("./a/", "./b/")
  _ = site.survey()
  site.tree.write("./b/y")
  for folder in ["./b/", "./"] { site.tree.chmod(folder) }
  _ = site.survey(locked: "./c/")
  site.history
}

// That history's file, as an earlier release wrote it. Users have such files, so never update this.
const saved_earlier = """
  9770806785b82efa5b777e90e5a2f7452f747265651e00c65b4c17650666452e2f612f78a1083107b13e30435ca8b2ae
  0cb8e6e857f11e00072c2c176506e0c0cc041e40ec1c3e1765061e00072c2c1765061e008ebf2f17650683050777defc
  fa031e00072c2c17650619e8031e00072c2c176506452e2f622f78a1083107b13e30435ca8b2ae0cb8e6e857f11e0023
  7a3a176506e0c1411e452e2f612f78e01e00072c2c1765061e00c65b4c17650683050777defcfa031e00072c2c176506
  19e8031e00072c2c176506452e2f622f79a1083107b13e30435ca8b2ae0cb8e6e857f11e0031a1411765061e00b83445
  176506c15e8f1e00aa0d3e176506e01e0031a1411765061e00c65b4c17650683050777defcfa041e0031a14117650619
  e8031e0031a14117650661432e2f6364422e2f8831077226b13e3043d85d5ca80cb896eb3fffffffffffffff0782b2ae
  77de1e003fc8481765061e00237a3a1765063fffffffffffffff07c0cc04820507d9a0011f0000b49376e2fa18e01e00
  c65b4c17650660442e2f622f8831077226b13e3043d85d5ca80cb896eb1e00237a3a17650682b2ae77de1e00b8344517
  65061e0031a1411765061e00b83445176506c1411e442e2f612f820507d9a0021f0058fb8b84e2fa18e01e00c65b4c17
  6506a102b815b13e1e00aa0d3e1765061e00b83445176506
  """

test "a history that an earlier release saved still reads back" {
  contents = codec.from_hex(saved_earlier.replace("\n", "")) else panic("it's hex")
  expect decode(contents) == sample_with_every_field()
}
