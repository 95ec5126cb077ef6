// Draws a character's square on the terminal, in braille. A cell has 2 by 4 dots, which come out
// about evenly spaced.
import extra/tui { Frame, Style }
import /src/geometry { Point, Stroke, side }

// A cell has only one style, so where inks meet, the last one drawn colors it. A guide is hidden
// there, or its dots would look like part of the stroke.
pub data Ink { style: Style = Style {}, thickness: Size = 1, is_guide: Bool = false }

const guide = Ink { style: Style { dim: true }, is_guide: true }

data Cell { dots: u8 = 0, ink: Ink = guide }

// `size` is the number of dots between opposite edges of the square.
pub type Plot {
  size: Size,
  cells: Map<(Int, Int), Cell> = Map(),
  labels: List<Label> = [],
  cursor: (Int, Int)? = none,
}

data Label { column: Int, row: Int, text: Text, style: Style }

// Starts with a 田字格, which is a square with a dotted cross.
pub fn Plot.new(size: Size) -> Plot {
  var plot = Plot { size }
  for along in 0..=size {
    for line in [0, size / 2, size] {
      if line == size / 2 and along % 4 != 0 { continue }
      plot.dot(along, line, guide)
      plot.dot(line, along, guide)
    }
  }

  plot
}

// The columns and rows that a plot of this size covers.
pub fn extent(size: Size) -> (Size, Size) { (size / 2 + 1, size / 4 + 1) }

const braille_bits: [[u8; 2]; 4] = [[0x01, 0x08], [0x02, 0x10], [0x04, 0x20], [0x40, 0x80]]

fn Plot.dot(edit self, x: Int, y: Int, ink: Ink) {
  if not (0 <= x <= @size and 0 <= y <= @size) { return }
  edit cell = @cells.get_or_insert((x / 2, y / 4), Cell {})
  if cell.ink.is_guide and not ink.is_guide { cell.dots = 0 }
  cell.dots |= braille_bits[y % 4][x % 2]
  cell.ink = ink
}

fn Plot.locate(self, point: Point) -> (Int, Int) {
  ((point.x * @size + side / 2) / side, (point.y * @size + side / 2) / side)
}

pub fn Plot.stroke(edit self, stroke: Stroke, ink: Ink) {
  for i in 1..stroke.points.size {
    @line(@locate(stroke.points[i - 1]), @locate(stroke.points[i]), ink)
  }
}

fn Plot.line(edit self, from: (Int, Int), to: (Int, Int), ink: Ink) {
  steps = max(max((to.0 - from.0).abs(), (to.1 - from.1).abs()), 1)
  for done in 0..=steps {
    x = (from.0 * (steps - done) + to.0 * done + steps / 2) / steps
    y = (from.1 * (steps - done) + to.1 * done + steps / 2) / steps
    for right in 0..ink.thickness {
      for down in 0..ink.thickness { @dot(x + right, y + down, ink) }
    }
  }
}

// The terminal's cursor goes there too, since the dots alone are lost on top of a stroke.
pub fn Plot.crosshair(edit self, point: Point, ink: Ink) {
  (x, y) = @locate(point)
  @cursor = (x / 2, y / 4)
  for offset in -2..=2 {
    @dot(x + offset, y + offset, ink)
    @dot(x + offset, y - offset, ink)
  }
}

// Writes a stroke's number beside its start, in the free place that's closest to just behind it. If
// there's none, the number is left out so that it doesn't hide the drawing.
pub fn Plot.number(edit self, stroke: Stroke, number: Size, style: Style) {
  (x, y) = @locate(stroke.start())
  ahead = @locate(stroke.points[stroke.points.size / 2])
  text = "{number}"
  places = [(-1, 0), (0, -1), (1, 0), (0, 1), (-1, -1), (1, -1), (-2, 0), (2, 0), (-1, 1), (1, 1)]
  labels = places.map(((right, down)) => Label {
    column: x / 2 + right - if right < 0 { text.size - 1 } else { 0 },
    row: y / 4 + down,
    text,
    style,
  })

  best = labels
    .filter(label => @has_room(label))
    .min_by(
      label => (label.column - x / 2).sign() * (ahead.0 - x) + (label.row - y / 4) * (ahead.1 - y)
    )
  if best is some(label) { @labels.push(label) }
}

// Numbers keep a column apart, or 1 and 2 would read as 12.
fn Plot.has_room(self, label: Label) -> Bool {
  (columns, rows) = extent(@size)
  end = label.column + label.text.size
  if label.column < 0 or end > columns or not 0 <= label.row < rows { return false }
  for column in label.column..end {
    if @cells.get((column, label.row)) is some(cell) and not cell.ink.is_guide { return false }
  }

  not @labels.any(
    other => other.row == label.row
      and other.column <= end
      and label.column <= other.column + other.text.size
  )
}

pub fn Plot.paint(self, edit frame: Frame, left: Int = 0) {
  for (column, row), cell in @cells {
    pattern = Char.of(0x2800 + u32(cell.dots)) else panic("every braille pattern is a character")
    frame.put(left + column, row, "{pattern}", cell.ink.style)
  }

  for label in @labels {
    frame.put(left + label.column, label.row, label.text, label.style)
  }

  if @cursor is some((column, row)) { frame.cursor = (left + column, row) }
}
