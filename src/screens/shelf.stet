// The first screen, which lists every drawing.
import extra/term_ui as ui
import /src/app { App, Naming }
import /src/geometry { Stroke }
import /src/library { Id, Library }
import ./widgets { board, draw_numbered, key_help, pressed }

const columns = [
  ui.TableColumn { title: "Lesson", width: :fixed(6) },
  ui.TableColumn { title: "Character" },
]

pub fn show(edit app: App) {
  ui.label("Stroke Order Sheets", style: widgets.bold)
  app.selected = browser(app.library, app.library.drawings.keys(), app.selected)
  key_help([
    ("↑↓", "choose"),
    ("Enter", "draw"),
    ("n", "new"),
    ("Space", "in/out of lesson"),
    ("s", "sheet"),
    ("p", "practice"),
    ("r", "rename"),
    ("x", "delete"),
    ("q", "quit"),
  ])

  if pressed('n') { app.dialog = :naming(Naming { subject: :new_character }) }
  if pressed('s') { app.open_preview() }
  if pressed('q') { ui.quit() }

  id = app.selected_id() else return
  if ui.is_pressed(:enter) { app.open_editor(id) }
  if pressed('p') { app.open_practice(id) }
  if pressed('r') { app.start_renaming(id) }
  if pressed('x') { app.dialog = :deleting(id) }
  if pressed(' ') { app.toggle_lesson(id) }
}

// Lists drawings beside a picture of the selected one, and returns the new selection.
pub fn browser(library: Library, ids: [Id], selected: Size) -> Size {
  var chosen = selected
  strokes: List<Stroke> = if ids.get(selected) is some(id) { library.strokes(id) } else { [] }
  board(
    (edit square) => draw_numbered(edit square, strokes),
    () => {
      chosen = ui.table_list("drawings", columns, ids.size, selected, (row, column) => {
        drawing = library.drawings[ids[row]]
        if column == 1 { return ui.label(drawing.title()) }
        ui.label(if drawing.is_in_lesson { "✓" } else { "" }, align: :center)
      })

      if ids.get(selected) is some(id) { ui.label(summary(library, id, strokes.size)) }
    },
  )
  chosen
}

fn summary(library: Library, id: Id, stroke_count: Size) -> Text {
  count = stroke_count.with_noun("stroke", "strokes")
  users = library.users(id).map(user => library.drawings[user].name)
  if users.is_empty() { count } else { "{count}, used in {users.join(" ")}" }
}
