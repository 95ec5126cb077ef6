// Whether a pupil's character is too small, and how it would look at the teacher's size.
import ./geometry { Coordinate, Point, Stroke, side, step }

// A character may be this much smaller than hers without a remark, however small hers is.
const slack = 3 * step

// The pen rounds a curve differently at each size, by a few hundredths of a step.
const rounding = step / 20

// How far strokes reach along one axis. Unlike a Span, it may have no length.
data Extent { low: Coordinate, high: Coordinate } where low <= high

fn Extent.length(self) -> Int { @high - @low }

fn extent_of(values: [Coordinate]) -> Extent {
  (some(low), some(high)) = (values.min(), values.max()) else return Extent { low: 0, high: 0 }
  Extent { low, high }
}

// The smallest upright box round some strokes.
data Frame { across: Extent, down: Extent }

fn frame_of(strokes: [Stroke]) -> Frame {
  points = strokes.flat_map(stroke => stroke.points)
  Frame {
    across: extent_of(points.map(point => point.x)),
    down: extent_of(points.map(point => point.y)),
  }
}

fn Frame.size(self) -> Int { max(@across.length(), @down.length()) }

pub fn is_too_small(model: [Stroke], attempt: [Stroke]) -> Bool {
  (hers, his) = (frame_of(model).size(), frame_of(attempt).size())
  not attempt.is_empty() and 4 * his < 3 * hers and hers - his > slack
}

// Returns his strokes at her size, with the middle of his box on the middle of hers, or as near to
// it as the square allows.
pub fn enlarged(model: [Stroke], attempt: [Stroke]) -> List<Stroke> {
  (hers, his) = (frame_of(model), frame_of(attempt))
  left = centered(scaled(his.across.length(), his.size(), hers.size()), hers.across)
  top = centered(scaled(his.down.length(), his.size(), hers.size()), hers.down)
  attempt.map(stroke => Stroke {
    points: stroke.points.map(point => Point {
      x: left + scaled(point.x - his.across.low, his.size(), hers.size()),
      y: top + scaled(point.y - his.down.low, his.size(), hers.size()),
    }),
  })
}

// He drew just her strokes, in her order, at another size and place.
pub fn is_copy_to_scale(model: [Stroke], attempt: [Stroke]) -> Bool {
  // Enlarging makes his pen's rounding larger too.
  allowed = scaled(rounding, frame_of(attempt).size(), frame_of(model).size())
  attempt.size == model.size
    and every i, stroke in enlarged(model, attempt) { is_within(allowed, stroke, model[i]) }
}

fn is_within(allowed: Int, one: Stroke, other: Stroke) -> Bool {
  one.points.size == other.points.size and every i, point in one.points {
    (point.x - other.points[i].x).abs() <= allowed
      and (point.y - other.points[i].y).abs() <= allowed
  }
}

// Takes a length in a character of one size to the same character at another. One that's a single
// point stays so.
fn scaled(length: Int, from: Int, to: Int) -> Int {
  if from == 0 { 0 } else { length * to / from }
}

// Returns where something of this length starts, if it's centered on `around` and then moved just
// enough to fit in the square.
fn centered(length: Int, around: Extent) -> Coordinate {
  ((around.low + around.high - length) / 2).clamp(0, side - length)
}
