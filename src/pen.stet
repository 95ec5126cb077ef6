// The keyboard pen, which the teacher and the pupil both draw with. Its tip moves over a grid, and
// the stroke runs through the points that were pinned on the way.
import ./geometry { Point, Stroke, step }

// How the stroke passes through a pinned point.
pub type Bend = corner | curve

data Pin { point: Point, bend: Bend }

pub type Pen { pub readonly tip: Point = geometry.center, pins: List<Pin> = [] }

// A curve between two pins is drawn as this many straight pieces.
const curve_pieces = 6

pub fn Pen.new() -> Pen { Pen {} }

pub fn Pen.is_down(self) -> Bool { not @pins.is_empty() }

// The pen stops at the edge of the square.
pub fn Pen.move(edit self, steps_right: Int, steps_down: Int) {
  @tip = Point.nearest(@tip.x + steps_right * step, @tip.y + steps_down * step)
}

// Puts the pen down, or pins the stroke to the tip. Pinning a point again changes its bend.
pub fn Pen.pin(edit self, bend: Bend) {
  if @pins.last()?.point == @tip { _ = @pins.pop() }
  @pins.push(Pin { point: @tip, bend })
}

// Takes out the last pin, and goes back to where it was.
pub fn Pen.unpin(edit self) {
  if @pins.pop() is some(pin) { @tip = pin.point }
}

pub fn Pen.discard(edit self) { @pins.clear() }

// Returns the stroke that lifting the pen would leave, or none if it hasn't drawn anything.
pub fn Pen.stroke(self) -> Stroke? {
  last = try @pins.last()
  pins = if last.point == @tip { copy @pins } else { @pins + [Pin { point: @tip, bend: :corner }] }
  if pins.size < 2 { return none }

  var points: List<Point> = [pins[0].point]
  for i in 1..pins.size { points.append(path_to(pins, i)) }
  Stroke { points }
}

// Ends the stroke. If there's none yet, the pen stays as it is.
pub fn Pen.lift(edit self) -> Stroke? {
  stroke = try @stroke()
  @discard()
  stroke
}

// The way that a curve passes a pin, which is parallel to the line between the pin's neighbors.
// It's given as a vector of this length, or as none if the stroke doesn't curve there.
fn tangent(pins: [Pin], at: Size, length: Int) -> (Int, Int)? {
  if pins[at].bend is :corner { return none }
  (before, after) = ((try pins.get(at - 1)).point, (try pins.get(at + 1)).point)
  distance = before.distance_to(after)
  if distance == 0 { return none }
  ((after.x - before.x) * length / distance, (after.y - before.y) * length / distance)
}

// Returns the points that lead to this pin from the one before, along a cubic Bézier curve.
fn path_to(pins: [Pin], at: Size) -> List<Point> {
  (from, to) = (pins[at - 1].point, pins[at].point)
  pull = from.distance_to(to) / 3
  (start, end) = match (tangent(pins, at - 1, pull), tangent(pins, at, pull)) {
    (none, none) => return [to]
    (none, some(arriving)) => (corner_tangent(from, to, arriving), arriving)
    (some(leaving), none) => (leaving, corner_tangent(from, to, leaving))
    (some(leaving), some(arriving)) => (leaving, arriving)
  }

  List.filled_by(
    curve_pieces,
    piece => Point.nearest(
      bezier([from.x, from.x + start.0, to.x - end.0, to.x], piece + 1),
      bezier([from.y, from.y + start.1, to.y - end.1, to.y], piece + 1),
    ),
  )
}

// The tangent with which a curve straightens out toward a corner, given the one at its other end.
fn corner_tangent(from: Point, to: Point, other: (Int, Int)) -> (Int, Int) {
  ((to.x - from.x - other.0) / 2, (to.y - from.y - other.1) / 2)
}

fn bezier(controls: [Int; 4], done: Int) -> Int {
  left = curve_pieces - done
  weighted = left * left * (left * controls[0] + 3 * done * controls[1])
    + done * done * (3 * left * controls[2] + done * controls[3])
  weighted / curve_pieces.pow(3)
}
