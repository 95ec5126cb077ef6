// Points and strokes in the square that a character is written in, and squeezing them into a part
// of it. x runs to the right and y runs down.

// How far one key moves the pen. Coordinates are finer, for curves and squeezed components.
pub const step = 100
pub const side = 24 * step

pub type Coordinate = Int where 0 <= it <= side
pub data Point { x: Coordinate, y: Coordinate }

pub const center = Point { x: side / 2, y: side / 2 }

// Returns the point of the square that's closest to (x, y).
pub fn Point.nearest(x: Int, y: Int) -> Point { Point { x: x.clamp(0, side), y: y.clamp(0, side) } }

pub fn Point.distance_to(self, other: Point) -> Int {
  claim is_root(result, (other.x - @x) * (other.x - @x) + (other.y - @y) * (other.y - @y))

  hypotenuse(other.x - @x, other.y - @y)
}

pub fn hypotenuse(across: Int, down: Int) -> Int {
  claim is_root(result, across * across + down * down)
  claim max(across.abs(), down.abs()) <= result <= across.abs() + down.abs()

  (across * across + down * down).isqrt()
}

// The root is rounded down.
pub spec fn is_root(root: Int, square: Int) -> Bool {
  root >= 0 and root * root <= square < (root + 1) * (root + 1)
}

// The path of the pen, from where it was put down to where it was lifted.
pub data Stroke { points: List<Point> } where points.size >= 2, "a stroke needs two points"

pub fn Stroke.start(self) -> Point { @points[0] }

pub fn Stroke.end(self) -> Point { @points[@points.size - 1] }

// The middle of the smallest rectangle that holds the stroke.
pub fn Stroke.middle(self) -> Point {
  (xs, ys) = (@points.map(point => point.x).sorted(), @points.map(point => point.y).sorted())
  Point { x: (xs[0] + xs[xs.size - 1]) / 2, y: (ys[0] + ys[ys.size - 1]) / 2 }
}

pub fn Stroke.reversed(self) -> Stroke {
  claim result.points.size == @points.size
  claim every i, point in @points { result.points[@points.size - 1 - i] == point }

  Stroke { points: @points.reversed() }
}

pub fn Stroke.length(self) -> Int {
  claim result == length_to(self, @points.size - 1)

  var length = 0
  for i in 1..@points.size { length += @points[i - 1].distance_to(@points[i]) }

  length
}

// How far the pen has gone when it reaches this point of the stroke.
pub spec fn length_to(stroke: Stroke, at: Int) -> Int {
  claim result >= 0

  if not 0 < at < stroke.points.size { return 0 }
  length_to(stroke, at - 1) + stroke.points[at - 1].distance_to(stroke.points[at])
}

// A stretch of one axis.
pub data Span { low: Coordinate, high: Coordinate } where low < high, "a span can't be empty"

// Slides the span as far as it can go, up to `distance`.
pub fn Span.moved(self, distance: Int) -> Span {
  allowed = distance.clamp(-@low, side - @high)
  Span { low: @low + allowed, high: @high + allowed }
}

// Moves the high end, or the low one once the high one is at the edge of the square. A span that
// would vanish stays as it is.
pub fn Span.grown(self, amount: Int) -> Span {
  size = min(@high - @low + amount, side)
  if size <= 0 { return self }
  low = min(@low, side - size)
  Span { low, high: low + size }
}

pub data Area { across: Span, down: Span }

pub fn Area.moved(self, right: Int, down: Int) -> Area {
  Area { across: @across.moved(right), down: @down.moved(down) }
}

pub fn Area.grown(self, wider: Int, taller: Int) -> Area {
  Area { across: @across.grown(wider), down: @down.grown(taller) }
}

pub fn Area.outline(self) -> Stroke {
  (left, right, top, bottom) = (@across.low, @across.high, @down.low, @down.high)
  corners = [(left, top), (right, top), (right, bottom), (left, bottom), (left, top)]
  Stroke { points: corners.map(((x, y)) => Point { x, y }) }
}

pub const whole_square = Area {
  across: Span { low: 0, high: side },
  down: Span { low: 0, high: side },
}

// The margin keeps neighboring components apart, and gives a flat one such as 一 some height.
fn span_around(values: [Coordinate]) -> Span {
  claim every value in values { has_margin(result, value) }
  claim values.is_empty() or any value in values { result.low == max(value - step, 0) }
  claim values.is_empty() or any value in values { result.high == min(value + step, side) }

  (some(low), some(high)) = (values.min(), values.max()) else return whole_square.across
  Span { low: max(low - step, 0), high: min(high + step, side) }
}

// The value is a step or more from each end of the span, unless that end is the square's edge.
spec fn has_margin(span: Span, value: Int) -> Bool {
  span.low <= max(value - step, 0) and min(value + step, side) <= span.high
}

pub spec fn any_point(strokes: [Stroke], test: fn(Point) -> Bool) -> Bool {
  any stroke in strokes {
    any point in stroke.points { test(point) }
  }
}

// Returns the area that the strokes cover, with a margin of one step.
pub fn area_around(strokes: [Stroke]) -> Area {
  claim every stroke in strokes {
    every point in stroke.points {
      has_margin(result.across, point.x) and has_margin(result.down, point.y)
    }
  }

  // It's no larger than that.
  claim if not strokes.is_empty() {
    any_point(strokes, point => result.across.low == max(point.x - step, 0))
      and any_point(strokes, point => result.across.high == min(point.x + step, side))
      and any_point(strokes, point => result.down.low == max(point.y - step, 0))
      and any_point(strokes, point => result.down.high == min(point.y + step, side))
  }

  points = strokes.flat_map(stroke => stroke.points)
  Area {
    across: span_around(points.map(point => point.x)),
    down: span_around(points.map(point => point.y)),
  }
}

fn rescale(value: Coordinate, from: Span, to: Span) -> Coordinate {
  require from.low <= value <= from.high

  claim to.low <= result <= to.high
  claim if from == to { result == value }
  claim is_as_far_along(value, from, result, to)

  to.low + (value - from.low) * (to.high - to.low) / (from.high - from.low)
}

// `moved` is the same fraction of the way along `to` as `value` is along `from`, rounded down.
spec fn is_as_far_along(value: Int, from: Span, moved: Int, to: Span) -> Bool {
  (moved - to.low) * (from.high - from.low)
    <= (value - from.low) * (to.high - to.low)
    < (moved + 1 - to.low) * (from.high - from.low)
}

// Each point of `squeezed` lies in `to` as the stroke's point of the same turn does in `from`.
spec fn is_to_scale(stroke: Stroke, from: Area, squeezed: Stroke, to: Area) -> Bool {
  squeezed.points.size == stroke.points.size and every i, point in stroke.points {
    is_as_far_along(point.x, from.across, squeezed.points[i].x, to.across)
      and is_as_far_along(point.y, from.down, squeezed.points[i].y, to.down)
  }
}

// Wherever the pen went right, left, down or up between two points, it doesn't go the other way.
spec fn runs_the_same_way(stroke: Stroke, squeezed: Stroke) -> Bool {
  squeezed.points.size == stroke.points.size and every a in 0..stroke.points.size {
    every b in 0..stroke.points.size {
      (stroke.points[a].x > stroke.points[b].x or squeezed.points[a].x <= squeezed.points[b].x)
        and (stroke.points[a].y > stroke.points[b].y
          or squeezed.points[a].y <= squeezed.points[b].y)
    }
  }
}

// Stretches or shrinks a group of strokes so that the area around them becomes `target`.
pub fn squeeze(strokes: [Stroke], target: Area) -> List<Stroke> {
  // Each stroke keeps its turn, and is a copy to scale.
  claim result.size == strokes.size
  claim every i, stroke in strokes { is_to_scale(stroke, area_around(strokes), result[i], target) }

  // No stroke is turned round or mirrored, and none strays into a neighbor's area.
  claim every i, stroke in strokes { runs_the_same_way(stroke, result[i]) }
  claim every stroke in result {
    every point in stroke.points {
      target.across.low <= point.x <= target.across.high
        and target.down.low <= point.y <= target.down.high
    }
  }

  // Strokes that are saved as a component, and put back in their own area, don't move.
  claim if target == area_around(strokes) { result == strokes }

  source = area_around(strokes)
  strokes.map(stroke => Stroke {
    points: stroke.points.map(point => Point {
      x: rescale(point.x, source.across, target.across),
      y: rescale(point.y, source.down, target.down),
    }),
  })
}
