// The screen on which a pupil draws a character and learns what differs from the teacher's.
import extra/term_ui as ui
import extra/tui { Style }
import /src/app { App }
import /src/geometry { Stroke }
import /src/practice { Practice }
import ./drawing
import ./plot { Ink, Plot }
import ./widgets { board, key_help, number_strokes, pressed }

const model_ink = Ink { style: Style { color: :blue } }
const right_ink = Ink { style: Style { color: :green }, thickness: 2 }
const wrong_ink = Ink { style: Style { color: :red, bold: true }, thickness: 2 }

const command_help = [
  ("Enter", "check"),
  ("u", "undo"),
  ("t", "trace"),
  ("r", "start again"),
  ("n", "next character"),
  ("Esc", "back"),
]

pub fn show(edit app: App, edit practice: Practice) {
  ui.label("Practicing {app.library.drawings[practice.id].title()}", style: widgets.bold)
  model = app.library.strokes(practice.id)
  board((edit square) => draw(edit square, model, practice), () => comments(model, practice))
  handle_keys(edit app, edit practice)
}

fn draw(edit square: Plot, model: [Stroke], practice: Practice) {
  shows_model = practice.is_tracing or practice.remarks is not none
  if shows_model {
    for stroke in model { square.stroke(stroke, model_ink) }
  }

  for drawn, stroke in practice.attempt { square.stroke(stroke, ink_for(practice, drawn)) }
  if shows_model { number_strokes(edit square, model) }
  drawing.draw_pen(edit square, practice.pen)
}

fn ink_for(practice: Practice, drawn: Size) -> Ink {
  remarks = practice.remarks else return widgets.plain_ink
  if remarks.any(remark => remark.drawn.has(drawn)) { wrong_ink } else { right_ink }
}

fn comments(model: [Stroke], practice: Practice) {
  if model.is_empty() { return ui.text("Your teacher hasn't drawn this one yet.") }
  match practice.remarks {
    none => ui.text(
      "Draw the character, and then press Enter to check it.\n\nStrokes so far: {practice.attempt.size}"
    )
    some([]) => ui.text("很好! Every stroke is right.", style: right_ink.style)
    some(remarks) => {
      ui.label("{remarks.size.with_noun("difference", "differences")}", style: wrong_ink.style)
      ui.scroll_list("remarks", remarks.size, takes_focus: false, i => ui.row(() => {
        ui.label("• ")
        ui.text(remarks[i].text(), width: :fill)
      }))
    }
  }
}

fn handle_keys(edit app: App, edit practice: Practice) {
  drawing.steer(edit practice.pen)
  if practice.pen.is_down() {
    key_help(drawing.pen_down_help)
    if ui.is_pressed(:enter) { practice.lift_pen() }
    if ui.is_pressed(:escape) { practice.pen.discard() }
    return
  }

  var help = drawing.pen_up_help[..] + command_help
  if practice.remarks is some([_, ..]) { help.push(("PgUp PgDn", "scroll")) }
  key_help(help)
  if ui.is_pressed(:enter) { practice.check(app.library) }
  if ui.is_pressed(:escape) { app.go_back() }
  if pressed('u') { practice.undo() }
  if pressed('t') { practice.is_tracing = not practice.is_tracing }
  if pressed('r') { practice.restart() }
  if pressed('n') {
    lesson = app.library.lesson()
    if lesson.is_empty() { app.notice = "The lesson is empty." } else { practice.go_on(lesson) }
  }
}
