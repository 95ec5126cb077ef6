// What the screens have in common.
import extra/term_ui as ui
import extra/tui { Run, Style }
import /src/geometry { Stroke, side, step }
import ./plot { Ink, Plot }

pub const bold = Style { bold: true }
pub const plain_ink = Ink { thickness: 2 }

const min_side_columns = 30

// Shows a square that's as large as the screen allows, with other widgets to its right.
pub fn board(draw: fn(edit Plot), beside: fn()) {
  ui.with_size((columns, rows) => ui.row(height: :fill, gap: 2, () => {
    // Every step of the pen is the same whole number of dots.
    steps = side / step
    room = min((columns - min_side_columns) * 2, rows * 4) - 1
    size = max(room / steps, 1) * steps
    ui.canvas(width: :fixed(plot.extent(size).0), (edit frame) => {
      var square = Plot.new(size)
      draw(edit square)
      square.paint(edit frame)
    })

    ui.column(width: :fill, beside)
  }))
}

pub fn draw_numbered(edit square: Plot, strokes: [Stroke]) {
  for stroke in strokes { square.stroke(stroke, plain_ink) }
  number_strokes(edit square, strokes)
}

pub fn number_strokes(edit square: Plot, strokes: [Stroke]) {
  for i, stroke in strokes {
    square.number(stroke, i + 1, Style { color: :magenta, bold: true })
  }
}

// Lists keys and what they do. Its height is fixed, so that the square doesn't change size when the
// pen goes down.
pub fn key_help(entries: [(Str, Str)], rows: Size = 3) {
  var runs = List<Run>()
  for (keys, action) in entries {
    runs.push(Run { text: unbroken("{keys} "), style: Style { color: :cyan, bold: true } })
    runs.push(Run { text: unbroken(action) + "  " })
  }

  ui.column(height: :fixed(rows), () => ui.styled_text(runs))
}

fn unbroken(text: Str) -> Text { text.replace(" ", "\u{a0}") }

pub fn pressed(letter: Char) -> Bool { ui.is_pressed(:char(letter)) }
