import system { FakeDisk }

with Fs, Disk, FileInfo, FileControl = FakeDisk.new()

const folder: Path = "characters"

// The starter's library, with this meaning for its first drawing.
fn version(meaning: Int) -> Library {
  var library = starter.library()
  library.put(1, Drawing { ..library.drawings[1], meaning: "{meaning}" })
  library
}

test "after a failed save, the next one writes what she has, even if she has undone her change" {
  var storage = open(folder).0
  storage.save(version(0))
  Fs.failing_changes = [each(0..12)]
  storage.save(version(1)) catch _ {}
  Fs.failing_changes = []

  latest = version(each(0, 1, 2))
  storage.save(latest)
  expect open(folder).1.drawings == latest.drawings
}

type Version = Int where 0 <= it < 3
type FailingChange = Int where 0 <= it < 10
type Saves = List<(Version, FailingChange?)> where it.size <= 8

test "a save that succeeds is on the disk, and only a disk that fails stops one" (saves: Saves) {
  var storage = open(folder).0
  for (meaning, failing) in saves {
    library = version(meaning)
    Fs.failing_changes = if failing is some(change) { [change] } else { [] }
    storage.save(library) catch problem {
      expect problem is :disk(_) and failing is not none
      continue
    }

    expect open(folder).1.drawings == library.drawings
  }
}

test "another program's change isn't overwritten after a failed save" {
  var storage = open(folder).0
  storage.save(version(0))
  Fs.failing_changes = [each(0..12)]
  storage.save(version(1)) catch _ {}
  Fs.failing_changes = []

  var other = open(folder).0
  other.save(version(2))
  expect storage.save(version(3)) fails :changed_elsewhere
  expect open(folder).1.drawings == version(2).drawings
}

test "a library that can't be read isn't taken for a new one" {
  var storage = open(folder).0
  storage.save(version(0))
  Fs.denied = ["characters/library.json"]
  expect open(folder) fails :disk(_)
}

test "another program's change to the order of the drawings isn't overwritten" {
  var storage = open(folder).0
  storage.save(version(0))
  drawings = version(0).drawings
  reordered = Map.of(drawings.keys().reversed(), id => (id, drawings[id]))
  io.save(library_file(folder), encode(Library.of(reordered)))
  expect storage.save(version(1)) fails :changed_elsewhere
  expect open(folder).1.drawings.keys() == reordered.keys()
}
