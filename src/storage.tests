import system { FakeDisk }

with Fs, Disk, FileInfo, FileControl = FakeDisk.new()

const folder: Path = "characters"

// The starter's library, with this meaning for its first drawing.
fn version(meaning: Int) -> Library {
  var library = starter.library()
  library.put(1, Drawing { ..library.drawings[1], meaning: "{meaning}" })
  library
}

test "after a failed save, the next one writes what she has, even if she has undone her change" {
  var storage = open(folder).0
  storage.save(version(0))
  Fs.failing_changes = [each(0..12)]
  storage.save(version(1)) catch _ {}
  Fs.failing_changes = []

  latest = version(each(0, 1, 2))
  storage.save(latest)
  expect open(folder).1.drawings == latest.drawings
}

type Version = Int where 0 <= it < 3
type FailingChange = Int where 0 <= it < 10
type Saves = List<(Version, FailingChange?)> where it.size <= 8

test "a save that succeeds is on the disk, and only a disk that fails stops one" (saves: Saves) {
  var storage = open(folder).0
  for (meaning, failing) in saves {
    library = version(meaning)
    Fs.failing_changes = if failing is some(change) { [change] } else { [] }
    storage.save(library) catch problem {
      expect problem is :disk(_) and failing is not none
      continue
    }

    expect open(folder).1.drawings == library.drawings
  }
}

test "another program's change isn't overwritten after a failed save" {
  var storage = open(folder).0
  storage.save(version(0))
  Fs.failing_changes = [each(0..12)]
  storage.save(version(1)) catch _ {}
  Fs.failing_changes = []

  var other = open(folder).0
  other.save(version(2))
  expect storage.save(version(3)) fails :changed_elsewhere
  expect open(folder).1.drawings == version(2).drawings
}

test "a library that can't be read isn't taken for a new one" {
  var storage = open(folder).0
  storage.save(version(0))
  Fs.denied = ["characters/library.json"]
  expect open(folder) fails :disk(_)
}

test "another program's change to the order of the drawings isn't overwritten" {
  var storage = open(folder).0
  storage.save(version(0))
  reordered = reversed(version(0))
  io.save(library_file(folder), encode(reordered))
  expect storage.save(version(1)) fails :changed_elsewhere
  expect open(folder).1.drawings.keys() == reordered.drawings.keys()
}

// The same drawings in the opposite order.
fn reversed(library: Library) -> Library {
  Library.of(Map.of(library.drawings.keys().reversed(), id => (id, library.drawings[id])))
}

test "she can leave just when the file holds her drawings in her order, or she changed nothing" {
  libraries = [version(0), version(1), reversed(version(0)), reversed(version(1))]
  (started, hers, put_there) = (each(0..4), each(0..4), each(0..4))
  io.make_folders(folder)
  io.save(library_file(folder), encode(libraries[started]))
  var storage = open(folder).0
  storage.save(libraries[hers])
  io.save(library_file(folder), encode(libraries[put_there]))

  if hers == put_there or hers == started {
    storage.save_on_leaving(libraries[hers])
  } else {
    expect storage.save_on_leaving(libraries[hers]) fails :changed_elsewhere
  }

  expect io.read_text(library_file(folder)) == encode(libraries[put_there])
}

test "a folder that can't be listed isn't taken for one with no rescues" {
  expect news_of_rescues(folder) is none
  io.make_folders(folder)
  Fs.denied = ["characters"]
  expect news_of_rescues(folder)?.starts_with("Couldn't look for rescued drawings") == true
}
