// Points and strokes in the square that a character is written in, and squeezing them into a part
// of it. x runs to the right and y runs down.

// How far one key moves the pen. Coordinates are finer, for curves and squeezed components.
pub const step = 100
pub const side = 24 * step

pub type Coordinate = Int where 0 <= it <= side
pub data Point { x: Coordinate, y: Coordinate }

pub const center = Point { x: side / 2, y: side / 2 }

// Returns the point of the square that's closest to (x, y).
pub fn Point.nearest(x: Int, y: Int) -> Point { Point { x: x.clamp(0, side), y: y.clamp(0, side) } }

pub fn Point.distance_to(self, other: Point) -> Int { hypotenuse(other.x - @x, other.y - @y) }

pub fn hypotenuse(across: Int, down: Int) -> Int { (across * across + down * down).isqrt() }

// The path of the pen, from where it was put down to where it was lifted.
pub data Stroke { points: List<Point> } where points.size >= 2, "a stroke needs two points"

pub fn Stroke.start(self) -> Point { @points[0] }

pub fn Stroke.end(self) -> Point { @points[@points.size - 1] }

pub fn Stroke.reversed(self) -> Stroke { Stroke { points: @points.reversed() } }

pub fn Stroke.length(self) -> Int {
  var length = 0
  for i in 1..@points.size { length += @points[i - 1].distance_to(@points[i]) }
  length
}

// A stretch of one axis.
pub data Span { low: Coordinate, high: Coordinate } where low < high, "a span can't be empty"

pub fn Span.middle(self) -> Coordinate { (@low + @high) / 2 }

// Slides the span as far as it can go, up to `distance`.
pub fn Span.moved(self, distance: Int) -> Span {
  allowed = distance.clamp(-@low, side - @high)
  Span { low: @low + allowed, high: @high + allowed }
}

// Moves the high end, or the low one once the high one is at the edge of the square. A span that
// would vanish stays as it is.
pub fn Span.grown(self, amount: Int) -> Span {
  size = min(@high - @low + amount, side)
  if size <= 0 { return self }
  low = min(@low, side - size)
  Span { low, high: low + size }
}

pub data Area { across: Span, down: Span }

pub fn Area.moved(self, right: Int, down: Int) -> Area {
  Area { across: @across.moved(right), down: @down.moved(down) }
}

pub fn Area.grown(self, wider: Int, taller: Int) -> Area {
  Area { across: @across.grown(wider), down: @down.grown(taller) }
}

pub fn Area.outline(self) -> Stroke {
  (left, right, top, bottom) = (@across.low, @across.high, @down.low, @down.high)
  corners = [(left, top), (right, top), (right, bottom), (left, bottom), (left, top)]
  Stroke { points: corners.map(((x, y)) => Point { x, y }) }
}

pub const whole_square = Area {
  across: Span { low: 0, high: side },
  down: Span { low: 0, high: side },
}

// The margin keeps neighboring components apart, and gives a flat one such as 一 some height.
fn span_around(values: [Coordinate]) -> Span {
  claim every value in values { result.low <= value <= result.high }

  (some(low), some(high)) = (values.min(), values.max()) else return whole_square.across
  Span { low: max(low - step, 0), high: min(high + step, side) }
}

// Returns the area that the strokes cover, with a margin of one step.
pub fn area_around(strokes: [Stroke]) -> Area {
  points = strokes.flat_map(stroke => stroke.points)
  Area {
    across: span_around(points.map(point => point.x)),
    down: span_around(points.map(point => point.y)),
  }
}

fn rescale(value: Coordinate, from: Span, to: Span) -> Coordinate {
  require from.low <= value <= from.high

  claim to.low <= result <= to.high
  claim if from == to { result == value }

  to.low + (value - from.low) * (to.high - to.low) / (from.high - from.low)
}

// Stretches or shrinks a group of strokes so that the area around them becomes `target`.
pub fn squeeze(strokes: [Stroke], target: Area) -> List<Stroke> {
  claim result.size == strokes.size

  source = area_around(strokes)
  strokes.map(stroke => Stroke {
    points: stroke.points.map(point => Point {
      x: rescale(point.x, source.across, target.across),
      y: rescale(point.y, source.down, target.down),
    }),
  })
}
