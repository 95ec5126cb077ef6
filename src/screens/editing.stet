// The screen on which the teacher draws a character or a component.
import extra/term_ui as ui
import extra/tui { Style }
import /src/app { App, Naming }
import /src/checking/directions
import /src/editor { Editor, Squeezing, strokes_of }
import /src/geometry { Area, Span, side, step }
import /src/checking/joins { Join }
import /src/library { Library, Part }
import ./drawing
import ./plot { Ink, Plot }
import ./shelf
import ./widgets { board, draw_numbered, key_help, pressed }

const selected_ink = Ink { style: Style { color: :cyan, bold: true }, thickness: 2 }

const command_help = [
  ("Tab", "select"),
  ("[ ]", "earlier/later"),
  ("r", "redraw"),
  ("f", "flip direction"),
  ("x", "delete"),
  ("g", "group"),
  ("a", "add component"),
  ("e", "edit component"),
  ("j", "joins"),
  ("u", "undo"),
  ("Esc", "back"),
]

pub fn show(edit app: App, edit editor: Editor) {
  ui.label(heading(app.library, editor), style: widgets.bold)
  if editor.mode is :choosing(position) {
    editor.browse_components(shelf.browser(app.library, app.library.usable_in(editor.id), position))
  } else {
    board(
      (edit square) => draw(edit square, app.library, editor),
      () => match editor.mode {
        :listing_joins(joins) => join_list(joins.value)
        else => part_list(app.library, editor)
      },
    )
  }

  handle_keys(edit app, edit editor) catch refusal { app.refuse(refusal) }
}

fn heading(library: Library, editor: Editor) -> Text {
  title = library.drawings[editor.id].title()
  match editor.mode {
    :drawing => "Drawing {title}"
    :redrawing => "Draw the selected stroke again"
    :choosing(_) => "Choose a component for {title}"
    :squeezing(_) => "Squeeze the component into {title}"
    :grouping(_) => "Select the strokes to save as a component"
    :listing_joins(_) => "The joins of {title}"
  }
}

fn draw(edit square: Plot, library: Library, editor: Editor) {
  if editor.mode is :squeezing(squeezing) {
    return draw_squeezing(edit square, library, editor, squeezing)
  }

  draw_numbered(edit square, library.strokes(editor.id))
  (first, end) = editor.highlighted()
  for i, part in editor.parts(library) {
    if not first <= i < end { continue }
    for stroke in strokes_of(library, part) { square.stroke(stroke, selected_ink) }
  }

  if editor.mode is :drawing | :redrawing { drawing.draw_pen(edit square, editor.pen) }
}

fn draw_squeezing(edit square: Plot, library: Library, editor: Editor, squeezing: Squeezing) {
  square.stroke(squeezing.placed.area.outline(), Ink {
    style: Style { color: :yellow },
    is_guide: true,
  })

  for i, part in editor.parts(library) {
    if i == editor.selected and not squeezing.is_new { continue }
    for stroke in strokes_of(library, part) { square.stroke(stroke, widgets.plain_ink) }
  }

  for stroke in strokes_of(library, :component(squeezing.placed)) {
    square.stroke(stroke, selected_ink)
  }
}

// This isn't a `ui.list`, which would take the arrows from the pen.
fn part_list(library: Library, editor: Editor) {
  ui.canvas((edit frame) => {
    hidden = max(editor.selected + 1 - frame.rows, 0)
    (first, end) = editor.highlighted()
    var written = 0
    for i, part in editor.parts(library) {
      count = strokes_of(library, part).size
      line = "{stroke_numbers(written, count).pad_start(5)}  {describe(library, part)}"
      frame.put(0, i - hidden, line, Style { reverse: first <= i < end })
      written += count
    }
  })
}

fn join_list(joins: [Join]) {
  if joins.is_empty() { return ui.text("No strokes cross, and none have to touch.") }
  ui.scroll_list("joins", joins.size, i => ui.text(joins[i].text()))
}

fn stroke_numbers(written: Int, count: Size) -> Text {
  match count {
    0 => "none"
    1 => "{written + 1}"
    else => "{written + 1}-{written + count}"
  }
}

fn describe(library: Library, part: Part) -> Text {
  match part {
    :stroke(stroke) => directions.describe(stroke)
    :component(placed) => library.drawings[placed.component].title()
  }
}

fn handle_keys(edit app: App, edit editor: Editor) {
  match editor.mode {
    :drawing | :redrawing => pen_keys(edit app, edit editor)
    :choosing(position) => choosing_keys(app.library, edit editor, position)
    :squeezing(squeezing) => squeezing_keys(edit app.library, edit editor, squeezing.placed.area)
    :grouping(_) => grouping_keys(edit app, edit editor)
    :listing_joins(_) => listing_keys(edit editor)
  }

  if ui.is_pressed(:escape) {
    if editor.is_busy() { editor.cancel() } else { app.go_back() }
  }
}

fn pen_keys(edit app: App, edit editor: Editor) {
  drawing.steer(edit editor.pen)
  if ui.is_pressed(:enter) { editor.lift_pen(edit app.library) }
  if editor.pen.is_down() { return key_help(drawing.pen_down_help) }
  if editor.is_busy() { return key_help(drawing.pen_up_help + [("Esc", "cancel")]) }

  key_help(drawing.pen_up_help[..] + command_help)
  if ui.is_pressed(:tab) { editor.select_by(app.library, 1) }
  if ui.is_pressed(:tab, :shift) { editor.select_by(app.library, -1) }
  if pressed('[') { editor.reorder_selected(edit app.library, -1) }
  if pressed(']') { editor.reorder_selected(edit app.library, 1) }
  if pressed('r') { editor.rework_selected(app.library) }
  if pressed('f') { editor.reverse_selected(edit app.library) }
  if pressed('x') { editor.delete_selected(edit app.library) }
  if pressed('u') { editor.undo(edit app.library) }
  if pressed('g') { editor.start_group(app.library) }
  if pressed('j') { editor.list_joins(app.library) }
  if pressed('a') { editor.browse_components(0) }
  if pressed('e') {
    match editor.selected_part(app.library) {
      some(:component(placed)) => app.open_editor(placed.component)
      else => app.notice = "Select a component with Tab first."
    }
  }
}

fn grouping_keys(edit app: App, edit editor: Editor) {
  key_help([("↑↓", "more or fewer strokes"), ("Enter", "name them"), ("Esc", "cancel")])
  if ui.is_pressed(:down) or ui.is_pressed(:tab) { editor.select_by(app.library, 1) }
  if ui.is_pressed(:up) or ui.is_pressed(:tab, :shift) { editor.select_by(app.library, -1) }
  if ui.is_pressed(:enter) { app.dialog = :naming(Naming { subject: :group }) }
}

fn listing_keys(edit editor: Editor) {
  key_help([("↑↓ PgUp PgDn", "scroll"), ("j Esc", "back to drawing")])
  if pressed('j') { editor.cancel() }
}

fn choosing_keys(library: Library, edit editor: Editor, position: Size) {
  key_help([("↑↓", "choose"), ("Enter", "use it"), ("Esc", "cancel")])
  if ui.is_pressed(:enter) and library.usable_in(editor.id).get(position) is some(component) {
    editor.choose_component(library, component)
  }
}

fn squeezing_keys(edit library: Library, edit editor: Editor, area: Area) {
  key_help([
    ("4 6", "left/right half"),
    ("8 2", "top/bottom half"),
    ("7 9 1 3", "quarters"),
    ("5", "whole"),
    ("←↑↓→", "move"),
    ("w W", "narrower/wider"),
    ("h H", "shorter/taller"),
    ("Enter", "done"),
    ("Esc", "cancel"),
  ])
  if drawing.number_pad() is some((right, down)) {
    editor.squeeze_into(Area { across: half(right), down: half(down) })
  }

  if drawing.arrow(:plain) is some((right, down)) {
    editor.squeeze_into(area.moved(right * step, down * step))
  }

  if pressed('w') { editor.squeeze_into(area.grown(-step, 0)) }
  if pressed('W') { editor.squeeze_into(area.grown(step, 0)) }
  if pressed('h') { editor.squeeze_into(area.grown(0, -step)) }
  if pressed('H') { editor.squeeze_into(area.grown(0, step)) }
  if ui.is_pressed(:enter) { editor.finish_squeezing(edit library) }
}

// Returns the first half of an axis for -1, the second for 1 and both for 0, inside a margin.
fn half(direction: Int) -> Span {
  Span {
    low: if direction > 0 { side / 2 } else { step },
    high: if direction < 0 { side / 2 } else { side - step },
  }
}
