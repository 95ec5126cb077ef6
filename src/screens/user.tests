// Someone at an 80 by 24 terminal, for the screens' tests.
import extra/term_ui as ui
import extra/tui { Color, Run }
import /src/app { App }
import /src/geometry { Point, Stroke, step }
import /src/library { Drawing, Id, Library }
import /src/starter
import ./view

pub type User {
  pub app: App,
  pub screen: Text = "",
  rows: List<List<Run>> = [],
  session: ui.Session,
}

pub fn User.new(take library: Library = starter.library(), size: (Int, Int) = (80, 24)) -> User {
  var user = User { app: App { library }, session: ui.Session.new(size) }
  user.press("")
  user
}

// A teacher who has just drawn these strokes as her only drawing, whose id is 1. It's still open.
pub fn User.who_drew(name: Str, strokes: [Stroke]) -> User {
  var teacher = User.new(Library.of(Map.of_pairs([(1, Drawing { name })])))
  teacher.press("\r")
  teacher.draw(strokes)
  teacher
}

const key_codes = [
  ("↑", "\x1b[A"),
  ("↓", "\x1b[B"),
  ("→", "\x1b[C"),
  ("←", "\x1b[D"),
  ("⇟", "\x1b[6~"),
  ("⎋", "\x1b"),
  ("⌫", "\x7f"),
]

pub fn User.press(edit self, keys: Str) {
  var codes: Text = keys
  for (symbol, code) in key_codes { codes = codes.replace(symbol, code) }
  @session.send_keys(codes, uses_alt: false)
  frame = @session.render((edit provider) => with ui.View = edit provider {
    view.show(edit @app, _ => "Printed.")
  })

  @screen = frame.text().replace("\u{a0}", " ")
  @rows = frame.runs()
}

// Returns all that's on the screen in this color.
pub fn User.text_in(self, color: Color) -> Text {
  @rows.flat_map(row => row).filter(run => run.style.color == color).map(run => run.text).join("")
}

// Returns the column and row of each cell that has braille dots in this color.
pub fn User.dotted_in(self, color: Color) -> List<(Int, Int)> {
  var cells = List<(Int, Int)>()
  for row, runs in @rows {
    shown = runs.flat_map(run => run.text.char_list().map(cell => (cell, run.style.color)))
    for column, (cell, its_color) in shown {
      if its_color == color and cell is '\u{2801}'..='\u{28ff}' { cells.push((column, row)) }
    }
  }

  cells
}

pub fn User.sees(self, text: Str) -> Bool { @screen.contains(text) }

pub fn User.strokes(self, id: Id) -> List<Stroke> { @app.library.strokes(id) }

// Types the keys that draw these strokes, whose points have to be on the pen's grid.
pub fn User.draw(edit self, strokes: [Stroke]) {
  var keys = "", tip = @pen_tip()
  for stroke in strokes {
    for point in stroke.points {
      keys += arrows(point.x - tip.x, "←", "→") + arrows(point.y - tip.y, "↑", "↓") + " "
      tip = point
    }

    keys += "\r"
  }

  @press(keys)
}

fn User.pen_tip(self) -> Point {
  match @app.screens.last() {
    some(:editing(editor)) => editor.pen.tip
    some(:practicing(practice)) => practice.pen.tip
    else => panic("this screen has no pen")
  }
}

fn arrows(distance: Int, back: Str, on: Str) -> Text {
  (if distance < 0 { back } else { on }).repeat(distance.abs() / step)
}
