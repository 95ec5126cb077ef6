// The questions that are asked on top of a screen.
import extra/term_ui as ui
import /src/app { App, Naming }
import /src/library { Id }
import ./widgets { key_help, pressed }

pub fn show(edit app: App) {
  dialog = app.dialog else return
  match dialog {
    :naming(naming) => ask_name(edit app, naming)
    :deleting(id) => confirm_deletion(edit app, id)
  }
}

fn ask_name(edit app: App, take naming: Naming) {
  title = match naming.subject {
    :new_character => "New character"
    :existing(_) => "Rename"
    :group => "Save as a component"
  }

  ui.dialog("naming", title, () => {
    ui.label("Name")
    is_name_entered = ui.text_input("name", edit naming.name, placeholder: "十 or shi")
    ui.label("Pinyin and meaning")
    is_meaning_entered = ui.text_input("meaning", edit naming.meaning, placeholder: "shí, ten")
    key_help([("Tab", "other field"), ("Enter", "done"), ("Esc", "cancel")], rows: 1)

    app.dialog = :naming(naming)
    if ui.is_pressed(:escape) { app.dialog = none }
    if is_name_entered or is_meaning_entered {
      app.finish_naming(naming) catch refusal { app.refuse(refusal) }
    }
  })
}

fn confirm_deletion(edit app: App, id: Id) {
  ui.dialog("deleting", "Delete {app.library.drawings[id].name} for good?", () => {
    key_help([("y", "delete"), ("Esc", "keep")], rows: 1)
    if pressed('y') { app.delete(id) }
    if ui.is_pressed(:escape) or pressed('n') { app.dialog = none }
  })
}
