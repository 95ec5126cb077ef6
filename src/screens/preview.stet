// The lesson's practice sheet, on the screen.
import markup
import extra/term_ui as ui
import extra/tui { Frame, Style }
import /src/app { App }
import /src/page
import /src/sheet { PracticeBox, Row }
import ./plot { Ink, Plot }
import ./widgets { key_help, pressed }

const box_size = 35  // in dots, so that four boxes fit across 80 columns
const added_ink = Ink { style: Style { color: :red, bold: true }, thickness: 2 }

// `print` is given the page, and returns what to tell the teacher.
pub fn show(edit app: App, print: fn(Html) -> Text) {
  // The page is made from the lesson as it is now.
  claim before page.html(printed) { printed == sheet.rows(old app.library) }

  rows = sheet.rows(app.library)
  ui.label("Practice sheet", style: widgets.bold)
  ui.with_size((columns, _) => ui.scroll_list("sheet", rows.size, i => show_row(rows[i], columns)))
  key_help([("↑↓ PgUp PgDn", "scroll"), ("p", "print"), ("Esc", "back")])
  if pressed('p') { app.notice = print(page.html(rows)) }
  if ui.is_pressed(:escape) { app.go_back() }
}

fn show_row(row: Row, columns: Size) {
  (box_columns, box_rows) = plot.extent(box_size)
  pitch = box_columns + 1
  ui.label(row.title)
  boxes = sheet.boxes(row.strokes)
  for line in boxes.chunks(max(columns / pitch, 1)) {
    ui.canvas(height: :fixed(box_rows), (edit frame) => {
      for i, box in line { paint_box(edit frame, box, i * pitch) }
    })
  }
}

fn paint_box(edit frame: Frame, box: PracticeBox, left: Int) {
  var square = Plot.new(box_size)
  for stroke in box.earlier { square.stroke(stroke, Ink {}) }
  square.stroke(box.added, added_ink)
  square.number(box.added, box.earlier.size + 1, added_ink.style)
  square.paint(edit frame, left)
}
