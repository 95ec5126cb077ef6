// The whole screen. This runs again after every key, so the state changes only in key handlers.
import extra/term_ui as ui
import extra/tui { Style }
import /src/app { App }
import ./shelf

pub fn show(edit app: App) {
  // A notice lasts until the next key.
  ui.intercept_keys(_ => {
    app.notice.clear()
    false
  })

  shelf.show(edit app)
  ui.text(app.notice, style: Style { color: :yellow, bold: true })
}
