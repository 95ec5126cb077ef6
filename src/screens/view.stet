// The whole screen. This runs again after every key, so the state changes only in key handlers.
import markup
import extra/term_ui as ui
import extra/tui { Style }
import /src/app { App }
import ./dialogs
import ./editing
import ./practicing
import ./preview
import ./shelf

pub fn show(edit app: App, print: fn(Html) -> Text) {
  // A notice lasts until the next key.
  ui.intercept_keys(_ => {
    app.notice.clear()
    false
  })

  show_top_screen(edit app, print)
  dialogs.show(edit app)

  // The space keeps the notice's row while there's nothing to say.
  ui.text(if app.notice.is_empty() { " " } else { app.notice }, style: Style {
    color: :yellow,
    bold: true,
  })
}

// A screen may open another or close itself, so it works on a copy that's put back afterward.
fn show_top_screen(edit app: App, print: fn(Html) -> Text) {
  if app.screens.is_empty() { return shelf.show(edit app) }
  top = app.screens.size - 1
  var screen = copy app.screens[top]
  match edit screen {
    :editing(editor) => editing.show(edit app, edit editor)
    :practicing(practice) => practicing.show(edit app, edit practice)
    :preview => preview.show(edit app, print)
  }

  if top < app.screens.size { app.screens[top] = screen }
}
