// Short ways to write strokes and areas in tests. Their numbers are steps of the pen.
import ./checking/figure { Figure }
import ./checking/likeness { Likeness }
import ./geometry { Area, Point, Span, Stroke, step }
import ./starter

// Reads strokes such as "3,12 21,12 / 12,3 10,13~ 3,21", which curve through a point with a ~.
pub fn sketch(paths: Str) -> List<Stroke> { paths.split('/').map(sketch_one) }

pub fn sketch_one(path: Str) -> Stroke {
  :stroke(stroke) = starter.draw(path) else panic("a path gives a stroke")
  stroke
}

// This is for points that a test works out. Unlike the pen, it keeps one that's repeated.
pub fn through(corners: [(Int, Int)]) -> Stroke {
  Stroke { points: corners.map(((x, y)) => Point { x: x * step, y: y * step }) }
}

pub fn area(left: Int, top: Int, right: Int, bottom: Int) -> Area {
  Area {
    across: Span { low: left * step, high: right * step },
    down: Span { low: top * step, high: bottom * step },
  }
}

pub fn moved_by(strokes: [Stroke], right: Int, down: Int) -> List<Stroke> {
  strokes.map(stroke => Stroke {
    points: stroke.points.map(point => Point {
      x: point.x + right * step,
      y: point.y + down * step,
    }),
  })
}

// Turns a stroke clockwise about the middle of the square.
pub fn rotated(corners: [(Int, Int)], quarters: Int) -> Stroke {
  if quarters == 0 { return through(corners) }
  rotated(corners.map(((x, y)) => (24 - y, x)), quarters - 1)
}

pub fn compared(taught: Stroke, drawn: Stroke) -> Likeness {
  likeness.compare(Figure(taught), Figure(drawn))
}

// Lines that differ only in their height.
pub fn level_lines(heights: [Int]) -> List<Stroke> { heights.map(y => through([(4, y), (20, y)])) }

// The two strokes of 十.
pub fn bar() -> Stroke { sketch_one("3,12 21,12") }
pub fn post() -> Stroke { sketch_one("12,3 12,21") }

// 天, and 夫, whose third stroke goes through its first.
pub fn sky() -> List<Stroke> {
  sketch("5,6 19,6 / 3,12 21,12 / 12,6 12,12 4,22 / 12,12 21,22")
}

pub fn husband() -> List<Stroke> {
  sketch("5,6 19,6 / 3,12 21,12 / 12,2 12,12 4,22 / 12,12 21,22")
}

// A wider 天, whose numbers are all even, so that a copy at half its size is on the pen's grid too.
pub fn large_sky() -> List<Stroke> {
  sketch("4,6 20,6 / 2,12 22,12 / 12,6 12,12 4,22 / 12,12 22,22")
}

pub fn small_sky() -> List<Stroke> { sketch("2,3 10,3 / 1,6 11,6 / 6,3 6,6 2,11 / 6,6 11,11") }

// The wider 天, but its third stroke bends by just 45 degrees on its second, which makes a corner.
pub fn cornered_sky() -> List<Stroke> {
  sketch("4,6 20,6 / 2,12 22,12 / 12,6 12,12 2,22 / 12,12 22,22")
}

// 学, whose first two dots are nearly alike.
pub fn study() -> List<Stroke> {
  sketch("""
    5,2 7,5 / 11,1 13,5 / 19,1 16,6 / 3,7 2,11 / 3,7 22,7 20,10 / 7,11 17,11 12,14 /
    12,14 12,22 9,21 / 2,17 22,17
    """)
}

// 谢, whose strokes are crowded.
pub fn thanks() -> List<Stroke> {
  sketch("""
    2,3 4,5 / 1,9 4,9 4,19 6,17 / 11,1 10,4 / 8,4 8,14 / 8,4 14,4 14,22 12,21 / 8,7 13,7 /
    8,10 13,10 / 6,14 14,13 / 13,14 7,21 / 16,8 23,8 / 21,2 21,22 18,21 / 16,12 18,15
    """)
}

// 黑, which has four dots in a row and three level lines.
pub fn black() -> List<Stroke> {
  sketch("""
    5,2 6,10 / 5,2 19,2 18,10 / 8,4 10,7 / 16,4 14,7 / 6,9 18,9 / 12,2 12,16 / 5,13 19,13 /
    2,16 22,16 / 5,19 3,22 / 9,19 10,22 / 14,19 15,22 / 19,19 22,22
    """)
}

// 黑 with upright sides. A shaky attempt was once called out of turn against just these points.
pub fn upright_black() -> List<Stroke> {
  sketch("""
    6,2 6,10 / 6,2 18,2 18,10 / 8,4 10,7 / 16,4 14,7 / 6,10 18,10 / 12,2 12,16 / 5,13 19,13 /
    2,16 22,16 / 5,19 3,22 / 9,19 10,22 / 14,19 15,22 / 19,19 21,22
    """)
}

// 我, whose rising stroke is the reverse of its two falling ones.
pub fn me() -> List<Stroke> {
  sketch("""
    11,2 3,5 / 2,9 22,9 / 7,4 7,22 4,21 / 2,16 12,13 / 14,2 15,12 21,22 22,18 /
    20,12 11,21 / 18,3 20,6
    """)
}

// 汉, whose rising stroke and last sweep cross the square in opposite directions.
pub fn han() -> List<Stroke> {
  sketch("3,3 6,5 / 2,9 5,11 / 3,21 7,14 / 9,4 20,4 16,15 8,22 / 11,6 14,15 22,22")
}

// 汉 with curves and steeper dots. Its first dots were once called missing when they were traced.
pub fn curved_han() -> List<Stroke> {
  sketch("3,3 6,6 / 2,9 5,12 / 2,21 7,14 / 9,5 20,5 16,15~ 8,22 / 11,7 15,16~ 22,22")
}

// These are hard to mark. They have no curves, so a test can move any of their points by a step.
pub fn hard_characters() -> List<List<Stroke>> { [study(), thanks(), black(), me(), han()] }

// Those five, and all of the starter's.
pub fn characters() -> List<List<Stroke>> {
  library = starter.library()
  hard_characters() + library.drawings.keys().map(id => library.strokes(id))
}
