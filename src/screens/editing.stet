// The screen on which the teacher draws a character or a component.
import extra/term_ui as ui
import extra/tui { Style }
import /src/app { App }
import /src/directions
import /src/editor { Editor, strokes_of }
import /src/library { Library, Part }
import ./drawing
import ./plot { Ink, Plot }
import ./widgets { board, draw_numbered, key_help, pressed }

const selected_ink = Ink { style: Style { color: :cyan, bold: true }, thickness: 2 }

const command_help = [
  ("Tab", "select"),
  ("[ ]", "earlier/later"),
  ("r", "redo it"),
  ("f", "flip"),
  ("x", "delete"),
  ("u", "undo"),
  ("Esc", "back"),
]

pub fn show(edit app: App, edit editor: Editor) {
  ui.label(heading(app.library, editor), style: widgets.bold)
  board(
    (edit square) => draw(edit square, app.library, editor),
    () => part_list(app.library, editor),
  )
  handle_keys(edit app, edit editor) catch refusal { app.refuse(refusal) }
}

fn heading(library: Library, editor: Editor) -> Text {
  title = library.drawings[editor.id].title()
  match editor.mode {
    :drawing => "Drawing {title}"
    :redrawing => "Draw the selected stroke again"
  }
}

fn draw(edit square: Plot, library: Library, editor: Editor) {
  draw_numbered(edit square, library.strokes(editor.id))
  if editor.selected_part(library) is some(part) {
    for stroke in strokes_of(library, part) { square.stroke(stroke, selected_ink) }
  }

  drawing.draw_pen(edit square, editor.pen)
}

// This isn't a `ui.list`, which would take the arrows from the pen.
fn part_list(library: Library, editor: Editor) {
  ui.canvas((edit frame) => {
    hidden = max(editor.selected + 1 - frame.rows, 0)
    var written = 0
    for i, part in editor.parts(library) {
      count = strokes_of(library, part).size
      line = "{stroke_numbers(written, count).pad_start(5)}  {describe(library, part)}"
      frame.put(0, i - hidden, line, Style { reverse: i == editor.selected })
      written += count
    }
  })
}

fn stroke_numbers(written: Int, count: Size) -> Text {
  match count {
    0 => "none"
    1 => "{written + 1}"
    else => "{written + 1}-{written + count}"
  }
}

fn describe(library: Library, part: Part) -> Text {
  match part {
    :stroke(stroke) => directions.route(stroke)
    :component(placed) => library.drawings[placed.component].title()
  }
}

fn handle_keys(edit app: App, edit editor: Editor) {
  if ui.is_pressed(:escape) {
    if editor.is_busy() { editor.cancel() } else { app.go_back() }
  }

  pen_keys(edit app, edit editor)
}

fn pen_keys(edit app: App, edit editor: Editor) {
  drawing.steer(edit editor.pen)
  if ui.is_pressed(:enter) { editor.lift_pen(edit app.library) }
  if editor.pen.is_down() { return key_help(drawing.pen_down_help) }
  if editor.is_busy() { return key_help(drawing.pen_up_help + [("Esc", "cancel")]) }

  key_help(drawing.pen_up_help[..] + command_help)
  if ui.is_pressed(:tab) { editor.select_by(app.library, 1) }
  if ui.is_pressed(:tab, :shift) { editor.select_by(app.library, -1) }
  if pressed('[') { editor.reorder_selected(edit app.library, -1) }
  if pressed(']') { editor.reorder_selected(edit app.library, 1) }
  if pressed('r') { editor.rework_selected(app.library) }
  if pressed('f') { editor.reverse_selected(edit app.library) }
  if pressed('x') { editor.delete_selected(edit app.library) }
  if pressed('u') { editor.undo(edit app.library) }
}
