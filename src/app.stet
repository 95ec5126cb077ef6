// The state of the interface. It knows nothing about keys or the terminal.
import ./editor { Editor }
import ./library { Drawing, Id, Library, Refusal }

pub type Screen = editing(Editor)

pub data App {
  library: Library,
  // A position on the shelf, which is the list of all drawings.
  selected: Size = 0,
  // The screens that are open on top of the shelf. The last is the one that shows.
  screens: List<Screen> = [],
  // What came of the last key.
  notice: Text = "",
}

pub fn App.selected_id(self) -> Id? { @library.drawings.keys().get(@selected) }

pub fn App.refuse(edit self, refusal: Refusal) { @notice = "Not done: {refusal.message}." }

pub fn App.toggle_lesson(edit self, id: Id) {
  drawing = @library.drawings[id]
  @library.put(id, Drawing { ..drawing, is_in_lesson: not drawing.is_in_lesson }) catch refusal {
    @refuse(refusal)
  }
}

pub fn App.open_editor(edit self, id: Id) { @screens.push(:editing(Editor.new(id))) }

pub fn App.go_back(edit self) { _ = @screens.pop() }
