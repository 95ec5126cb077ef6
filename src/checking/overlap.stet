// How far two strokes run past each other, or how far they fall short of meeting.
import ../geometry { Point, Stroke, step }
import ./corners { legs }
import ./figure { Figure }
import ./vectors { Vector, ahead, aside, vector }

// It's in hundredths of a step, and is negative if the strokes share no point.
pub fn overlap(one: Figure, other: Figure) -> Int {
  (ones, others) = (pieces(one.stroke), pieces(other.stroke))
  shared = ones.flat_map(a => others.filter_map(b => meeting(a, b)))
  if shared.is_empty() {
    return -min(gap(one.stroke.points, others), gap(other.stroke.points, ones))
  }

  stretches = ones.flat_map(a => others.filter(b => run_along(a, b)).map(b => (a, b)))
  tips = ends_and_corners(one) + ends_and_corners(other)
  var largest = 0
  for point in shared {
    if stretches.any(((a, b)) => a.passes(point) and b.passes(point)) { continue }
    nearest = tips.map(tip => point.distance_to(tip)).min() else panic("a stroke has ends")
    largest = max(largest, nearest)
  }

  largest
}

fn ends_and_corners(figure: Figure) -> List<Point> {
  legs(figure).map(leg => leg.stroke.start()) + [figure.stroke.end()]
}

// A straight part of a stroke. A curve has several.
data Piece { from: Point, to: Point }

fn pieces(stroke: Stroke) -> List<Piece> {
  points = stroke.points
  List.filled_by(points.size - 1, i => Piece { from: points[i], to: points[i + 1] })
}

fn Piece.course(self) -> Vector { vector(@from, @to) }

// Returns the point that two pieces share, to the nearest hundredth of a step, unless they're
// parallel. Where parallel ones meet, the strokes end, run along each other, or go on in pieces
// that aren't parallel.
fn meeting(a: Piece, b: Piece) -> Point? {
  (slant, between) = (aside(a.course(), b.course()), vector(a.from, b.from))
  if slant == 0 { return none }

  // The lines meet at these fractions of `whole` along each piece.
  whole = slant.abs()
  along_a = aside(between, b.course()) * slant.sign()
  along_b = aside(between, a.course()) * slant.sign()
  if not (0 <= along_a <= whole and 0 <= along_b <= whole) { return none }
  Point {
    x: (a.from.x * (whole - along_a) + a.to.x * along_a + whole / 2) / whole,
    y: (a.from.y * (whole - along_a) + a.to.y * along_a + whole / 2) / whole,
  }
}

// Squeezing rounds each point, which can leave two pieces of one slanted line crossing at a tiny
// angle. So those that stay together for a step count too, even if they aren't quite parallel.
fn run_along(a: Piece, b: Piece) -> Bool {
  ends = [a.from, a.to, b.from, b.to].filter(end => a.passes(end) and b.passes(end))
  shortest = if aside(a.course(), b.course()) == 0 { 1 } else { step }
  ends.any(start => ends.any(end => start.distance_to(end) >= shortest))
}

// The point is less than two hundredths of a step from the piece.
fn Piece.passes(self, point: Point) -> Bool { @squared_distance_to(point) < 2 * 2 }

fn Piece.squared_distance_to(self, point: Point) -> Int {
  (course, from_start, from_end) = (@course(), vector(@from, point), vector(@to, point))
  if ahead(course, from_start) <= 0 { return ahead(from_start, from_start) }
  if ahead(course, from_end) >= 0 { return ahead(from_end, from_end) }
  aside(course, from_start) * aside(course, from_start) / ahead(course, course)
}

// The least distance from one of the points to one of the pieces.
fn gap(points: [Point], pieces: [Piece]) -> Int {
  var least = Int.max_value()
  for point in points {
    for piece in pieces { least = min(least, piece.squared_distance_to(point)) }
  }

  least.isqrt()
}
