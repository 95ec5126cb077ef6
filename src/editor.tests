import ./geometry { whole_square }
import ./starter

type Edit = draw(Bool) | select | flip | reorder(Bool) | delete | group(Bool) | add(u8) | undo
type Edits = List<Edit> where it.size <= 20

// 休, which is made of two components.
const rest = 8

fn perform(edit editor: Editor, edit library: Library, action: Edit) {
  match action {
    :draw(is_redrawing) => {
      if is_redrawing { editor.rework_selected(library) }
      if editor.mode is :squeezing(_) {
        editor.squeeze_into(whole_square)
        return editor.finish_squeezing(edit library)
      }

      editor.pen.pin(:corner)
      editor.pen.move(if editor.pen.tip.x > 0 { -1 } else { 1 }, 1)
      editor.lift_pen(edit library)
    }
    :select => editor.select_by(library, 1)
    :flip => editor.reverse_selected(edit library)
    :reorder(is_later) => editor.reorder_selected(edit library, if is_later { 1 } else { -1 })
    :delete => editor.delete_selected(edit library)
    :group(takes_more) => {
      editor.start_group(library)
      if takes_more { editor.select_by(library, 1) }
      if editor.mode is :grouping(_) { editor.save_group(edit library, "part", "") }
    }
    :add(choice) => {
      usable = library.usable_in(editor.id)
      editor.choose_component(library, usable[choice % usable.size])
      editor.finish_squeezing(edit library)
    }
    :undo => editor.undo(edit library)
  }
}

test "an edit changes only its own drawing, and can be undone" (edits: Edits) {
  var library = starter.library(), editor = Editor.new(rest)
  for action in edits {
    (earlier, selected) = (copy library, editor.selected)
    perform(edit editor, edit library, action)
    for id, drawing in earlier.drawings {
      parts = if id == rest { library.drawings[id].parts } else { drawing.parts }
      expect library.drawings[id] == Drawing { ..drawing, parts }
    }

    if action is :group(_) { expect library.strokes(rest) == earlier.strokes(rest) }
    if action is :undo or library.drawings == earlier.drawings { continue }

    var undoing = copy editor, undone = copy library
    undoing.undo(edit undone)
    expect undone.drawings[rest] == earlier.drawings[rest]
    if action is not :group(true) { expect undoing.selected == selected }
  }

  for _ in edits { editor.undo(edit library) }
  expect library.drawings[rest] == starter.library().drawings[rest]
}
