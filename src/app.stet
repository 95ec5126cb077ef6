// The state of the interface. It knows nothing about keys or the terminal.
import unicode
import ./editor { Editor }
import ./library { Drawing, Id, Library, Refusal }
import ./practice { Practice }

pub type Screen = editing(Editor) | practicing(Practice) | preview

pub type Dialog = naming(Naming) | deleting(Id)
pub data Naming { subject: Subject, name: Text = "", meaning: Text = "" }
pub type Subject = new_character | existing(Id) | group

pub data App {
  library: Library,
  // A position on the shelf, which is the list of all drawings.
  selected: Size = 0,
  // The screens that are open on top of the shelf. The last is the one that shows.
  screens: List<Screen> = [],
  dialog: Dialog? = none,
  // What came of the last key, or before the first, any news of rescued drawings.
  notice: Text = "",
}

pub fn App.selected_id(self) -> Id? { @library.drawings.keys().get(@selected) }

pub fn App.refuse(edit self, refusal: Refusal) { @notice = "Not done: {refusal.message}." }

pub fn App.toggle_lesson(edit self, id: Id) {
  drawing = @library.drawings[id]
  @library.put(id, Drawing { ..drawing, is_in_lesson: not drawing.is_in_lesson }) catch refusal {
    @refuse(refusal)
  }
}

pub fn App.open_editor(edit self, id: Id) { @screens.push(:editing(Editor.new(id))) }

pub fn App.open_practice(edit self, id: Id) { @screens.push(:practicing(Practice.new(id))) }

pub fn App.open_preview(edit self) {
  if @library.lesson().is_empty() {
    @notice = "The lesson is empty. Put a character in it with Space."
  } else {
    @screens.push(:preview)
  }
}

pub fn App.go_back(edit self) { _ = @screens.pop() }

pub fn App.start_renaming(edit self, id: Id) {
  drawing = @library.drawings[id]
  @dialog = :naming(Naming { subject: :existing(id), name: drawing.name, meaning: drawing.meaning })
}

pub fn App.finish_naming(edit self, naming: Naming) {
  (name, meaning) = (unicode.trim(naming.name), unicode.trim(naming.meaning))
  if name.is_empty() {
    @notice = "It needs a name."
    return
  }

  @dialog = none
  match naming.subject {
    :existing(id) => @library.put(id, Drawing { ..@library.drawings[id], name, meaning })
    :group => {
      :editing(editor) = edit @screens[@screens.size - 1] else panic("only an editor has groups")
      editor.save_group(edit @library, name, meaning)
    }
    :new_character => {
      id = @library.add(Drawing { name, meaning, is_in_lesson: true })
      @selected = @library.drawings.size - 1
      @open_editor(id)
    }
  }
}

pub fn App.delete(edit self, id: Id) {
  @dialog = none
  @library.remove(id) catch refusal { @refuse(refusal) }
}
