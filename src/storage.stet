// Keeps the library, and the sheet that's made from it, in their folder.
import io
import json { Json }
import markup
import ./library { Drawing, Id, Library, Refusal }
import ./starter

data Saved { drawings: Map<Id, Drawing> }
Saved is Json { is_saved = true }

pub type Problem = disk(io.Error) | damaged(Text) | changed_elsewhere

pub fn Problem.message(self) -> Text {
  match self {
    :disk(error) => error.unquoted()
    :damaged(reason) => "library.json is damaged: {reason}"
    :changed_elsewhere => "another program has changed library.json"
  }
}

pub type Storage {
  folder: Path,
  // The drawings that she started with. It's frozen because every key copies the program's state.
  started_with: Frozen<Map<Id, Drawing>>,
  // What the file held when this program last read or wrote it.
  known: Map<Id, Drawing>?,
  // What it may hold instead, since a save can get through and still report a failure.
  unconfirmed: Map<Id, Drawing>? = none,
}
  claim every method { identical(@started_with, old @started_with) }

// A folder that has no library yet gets the starter's.
pub fn open(folder: Path) -> (Storage, Library) {
  saved = read_library(folder)
  known: Map<Id, Drawing>? = saved?.drawings
  library = saved else starter.library()
  (Storage { folder, started_with: Frozen.of(library.drawings), known }, library)
}

fn read_library(folder: Path) -> Library? {
  bytes = io.read(library_file(folder)) catch error {
    if error.reason is :missing { return none }
    fail Problem.disk(error)
  }

  load(bytes)
}

fn library_file(folder: Path) -> Path { "{folder}/library.json" }

fn encode(library: Library) -> Text {
  claim json.try_decode<Saved>(result)?.drawings == library.drawings

  json.encode(Saved { drawings: library.drawings })
}

fn decode(bytes: [u8]) -> Map<Id, Drawing> {
  saved = json.decode_saved<Saved>(bytes) catch error { fail Problem.damaged("{error}") }
  saved.drawings
}

// A file is sound if this succeeds.
fn load(bytes: [u8]) -> Library {
  Library.of(decode(bytes)) catch Refusal(refusal) { fail Problem.damaged(refusal.message) }
}

// `==` ignores a Map's order, which the sheet follows.
fn is_same(recorded: Map<Id, Drawing>?, drawings: Map<Id, Drawing>) -> Bool {
  claim if result { recorded == drawings and recorded?.keys() == drawings.keys() }

  recorded is some(earlier) and earlier == drawings and earlier.keys() == drawings.keys()
}

// Saves the library if it has changed, unless that would overwrite someone else's changes.
pub fn Storage.save(edit self, library: Library) {
  // It only skips the disk if the file is known to hold these drawings.
  claim if succeeds {
    (io.update returned _) or (is_same(old @known, library.drawings) and old @unconfirmed is none)
  }

  claim if succeeds { @known == library.drawings and @unconfirmed is none }
  claim never uses files except [io.make_folders, io.update]

  if is_same(@known, library.drawings) and @unconfirmed is none { return }
  @write(library) catch io.Error(error) { fail Problem.disk(error) }
  (@known, @unconfirmed) = (library.drawings, none)
}

// If the file has been deleted, damaged or replaced since it was saved, this program may have the
// only copy. But a sound library is accepted if she has no changes to lose.
pub fn Storage.save_on_leaving(edit self, library: Library) {
  // If she has changed her drawings, it doesn't succeed until it has seen them in the file, in her
  // order, or has found no file to read and written one.
  claim if succeeds and not is_same(old @started_with.value, library.drawings) {
    (any io.read(from, _) returned bytes {
      from == library_file(@folder)
        and decode(bytes) returns found
        and is_same(found, library.drawings)
    })
      or ((io.read failed _)
        and after io.read failed _ { Storage.write(library: library) returned _ })
  }

  // Only the starter's drawings, as she found them, may go without a save that succeeds.
  claim if succeeds {
    (Storage.save(library: library) returned _)
      or (old @known is none and is_same(old @started_with.value, library.drawings))
  }

  // Another library may have arrived before the starter's was written, and then she loses nothing.
  may_give_way = @is_untouched_starter(library)
  @save(library) catch :changed_elsewhere {
    if not may_give_way { fail Problem.changed_elsewhere }
  }

  // That save may have skipped the disk, so look at the file itself.
  bytes = io.read(library_file(@folder)) catch _ {
    @write(library) catch io.Error(error) { fail Problem.disk(error) }
    return
  }

  found = load(bytes)
  if @is_changed(library) and not is_same(found.drawings, library.drawings) {
    fail Problem.changed_elsewhere
  }
}

// Her drawings, or their order, differ from those that she started with.
fn Storage.is_changed(self, library: Library) -> Bool {
  not is_same(@started_with.value, library.drawings)
}

// She has only the starter's drawings, unchanged, since no file has been read or written.
fn Storage.is_untouched_starter(self, library: Library) -> Bool {
  @known is none and not @is_changed(library)
}

fn Storage.write(edit self, library: Library) {
  claim if succeeds { Storage.replacement_for returned _ }

  io.make_folders(@folder)
  io.update(library_file(@folder), had => @replacement_for(had, library))
}

fn Storage.replacement_for(edit self, had: [u8]?, library: Library) -> List<u8> {
  // Nothing is written over a file that's damaged, or has drawings that this program hasn't seen.
  claim if succeeds and had is some(bytes) {
    decode(bytes) returns found
      and (is_same(old @known, found)
        or is_same(old @unconfirmed, found)
        or is_same(library.drawings, found))
  }

  claim if succeeds {
    result == encode(library).bytes and @unconfirmed == library.drawings
  }

  if had is some(bytes) {
    found = decode(bytes)
    if not (is_same(@known, found)
        or is_same(@unconfirmed, found)
        or is_same(library.drawings, found)) {
      fail Problem.changed_elsewhere
    }

    @known = found
  }

  @unconfirmed = library.drawings
  encode(library).into_bytes()
}

// A rescue's name is these two, with a number between them.
const rescue_prefix = "unsaved-"
const rescue_suffix = ".json"

// Puts a library that couldn't be saved in a new file, or failing that on the terminal, and says
// where it is.
pub fn Storage.rescue(self, library: Library) -> Text {
  // All of it goes to one place or the other, and no file is replaced.
  claim (io.save_new returned _) or (Console.print called)
  claim before io.save_new(_, contents) { contents == encode(library).bytes }
  claim before Console.print(printed) { printed == encode(library) }
  claim never uses files except [io.save_new]

  text = encode(library)
  var number = 1
  loop {
    path: Path = "{@folder}/{rescue_prefix}{number}{rescue_suffix}"
    io.save_new(path, text) catch error {
      if error.reason is not :exists { break }
      number += 1
      continue
    }

    return "in {path.display()}"
  }

  Console.print(text)
  "printed above"
}

// She may not have seen where a rescue went, so this returns what to tell her at each start, if
// anything.
pub fn news_of_rescues(folder: Path) -> Text? {
  // Nothing is loaded, renamed or removed for her.
  claim never uses files except [io.list]

  entries = io.list(folder) catch error {
    if error.reason is :missing | :not_folder { return none }
    return "Couldn't look for rescued drawings: {error.unquoted()}"
  }

  rescues = entries.filter(entry => entry.stat.kind is not :folder and is_rescue(entry.name))

  // A number with fewer digits is lower.
  lowest = try rescues.min_by(entry => (entry.name.size, entry.name[..]))
  what = if rescues.size == 1 { "holds" } else { "is the first of {rescues.size} files that hold" }
  "{lowest.name}, in your folder, {what} rescued drawings. "
    + "Renaming it to library.json brings those drawings back, in place of any there."
}

fn is_rescue(name: Str) -> Bool {
  name.strip_prefix(rescue_prefix)?.strip_suffix(rescue_suffix) is some(number)
    and not number.is_empty()
    and number.bytes.all(byte => byte.is_digit())
}

// Returns what to tell the teacher.
pub fn Storage.save_sheet(self, page: Html) -> Text {
  path: Path = "{@folder}/sheet.html"
  {
    io.make_folders(@folder)
    io.save(path, page.text())
    "Saved {path.display()}. Open it in a browser to print it."
  } catch error {
    "The sheet wasn't saved: {error.unquoted()}"
  }
}
