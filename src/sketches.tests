// Short ways to write strokes and areas in tests. Their numbers are steps of the pen.
import ./geometry { Area, Point, Span, Stroke, step }

pub fn through(corners: [(Int, Int)]) -> Stroke {
  Stroke { points: corners.map(((x, y)) => Point { x: x * step, y: y * step }) }
}

pub fn area(left: Int, top: Int, right: Int, bottom: Int) -> Area {
  Area {
    across: Span { low: left * step, high: right * step },
    down: Span { low: top * step, high: bottom * step },
  }
}

// The two strokes of 十.
pub fn bar() -> Stroke { through([(3, 12), (21, 12)]) }
pub fn post() -> Stroke { through([(12, 3), (12, 21)]) }
