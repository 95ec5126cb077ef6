// How one stroke of a pupil's compares with one of the teacher's.
import ./geometry { Point, Stroke, hypotenuse, step }

// Strokes are compared at this many evenly spaced places.
const sample_count = 24

// A heading is a vector of this length. Two that are 30 degrees apart then differ by 52, and two
// that are 45 degrees apart by 77.
const heading_length = 100

// How far the headings may be off, on average. The pen's grid has few directions for a dot.
fn tolerance(taught: Stroke) -> Size {
  if taught.length() <= 3 * step { 77 } else { 52 }
}

data Sample { point: Point, heading: (Int, Int) }

fn samples(stroke: Stroke) -> List<Sample> {
  claim result.size == sample_count

  length = stroke.length()
  List.filled_by(sample_count, i => sample_at(stroke, length * (2 * i + 1) / (2 * sample_count)))
}

fn sample_at(stroke: Stroke, distance: Int) -> Sample {
  var left = distance
  for i in 1..stroke.points.size {
    (from, to) = (stroke.points[i - 1], stroke.points[i])
    (across, down, length) = (to.x - from.x, to.y - from.y, from.distance_to(to))
    if left < length {
      return Sample {
        point: Point { x: from.x + across * left / length, y: from.y + down * left / length },
        heading: (across * heading_length / length, down * heading_length / length),
      }
    }

    left -= length
  }

  // The stroke has been squeezed to a single point.
  Sample { point: stroke.start(), heading: (0, 0) }
}

// The average difference between the ways that the two pens are heading. It doesn't depend on where
// the strokes are, or how large.
fn shape_gap(taught: [Sample], drawn: [Sample]) -> Size {
  claim if taught == drawn { result == 0 }

  var total = 0
  for i, sample in taught {
    total += hypotenuse(
      sample.heading.0 - drawn[i].heading.0,
      sample.heading.1 - drawn[i].heading.1,
    )
  }

  total / sample_count
}

// The root mean square of the distance between the two pens.
fn place_gap(taught: [Sample], drawn: [Sample]) -> Size {
  var total = 0
  for i, sample in taught { total += sample.point.distance_to(drawn[i].point).pow(2) }
  (total / sample_count).isqrt()
}

// `forward` and `backward` are both the right shape.
pub type Shape = forward | backward | different

pub data Likeness { shape: Shape, distance: Size }

pub fn compare(taught: Stroke, drawn: Stroke) -> Likeness {
  // The teacher's own stroke is never a mistake, and turning it round doesn't hide its shape.
  claim if drawn == taught { result.shape is :forward }
  claim if drawn.reversed() == taught { result.shape is not :different }

  (model, as_drawn, turned) = (samples(taught), samples(drawn), samples(drawn.reversed()))
  (forward_gap, backward_gap) = (shape_gap(model, as_drawn), shape_gap(model, turned))
  shape: Shape = if min(forward_gap, backward_gap) > tolerance(taught) {
    :different
  } else if backward_gap < forward_gap {
    :backward
  } else {
    :forward
  }

  Likeness { shape, distance: min(place_gap(model, as_drawn), place_gap(model, turned)) }
}

// Whether a stroke has the right shape doesn't depend on which end the pupil started from.
pub proof fn shape_ignores_direction(taught: Stroke, drawn: Stroke) {
  claim (compare(taught, drawn).shape is :different)
    == (compare(taught, drawn.reversed()).shape is :different)
  claim if compare(taught, drawn).shape is :backward {
    compare(taught, drawn.reversed()).shape is :forward
  }
}
