// How one stroke of a pupil's compares with one of the teacher's.
import ../geometry { Point, Stroke, hypotenuse, is_root, length_to, side, step }
import ./corners { is_only_corner, side_of_only_corner, swerve }
import ./figure { Figure }
import ./vectors { Vector, ahead }

part proofs/likeness

// Strokes are compared at this many evenly spaced places.
const sample_count = 24

// A heading is a vector of this length. Two that are 30 degrees apart then differ by 52, and two
// that are 45 degrees apart by 77.
const heading_length = 100

// How far the headings may be off, on average. The pen's grid has few directions for a dot.
fn tolerance(taught: Stroke) -> Size {
  if taught.length() <= 3 * step { 77 } else { 52 }
}

type Pace = Int where -heading_length <= it <= heading_length

data Sample { point: Point, heading: (Pace, Pace) }

fn samples(stroke: Stroke) -> List<Sample> {
  // Each is in the middle of one of as many equal stretches.
  claim result.size == sample_count
  claim every i, sample in result {
    is_sample(sample, stroke, stroke.length() * (2 * i + 1) / (2 * sample_count))
  }

  length = stroke.length()
  List.filled_by(sample_count, i => sample_at(stroke, length * (2 * i + 1) / (2 * sample_count)))
}

fn sample_at(stroke: Stroke, distance: Int) -> Sample {
  claim if 0 <= distance <= max(length_to(stroke, stroke.points.size - 1) - 1, 0) {
    is_sample(result, stroke, distance)
  }

  var left = distance
  for i in 1..stroke.points.size {
    invariant left == distance - length_to(stroke, i - 1) and (distance < 0 or left >= 0)

    (from, to) = (stroke.points[i - 1], stroke.points[i])
    (across, down, length) = (to.x - from.x, to.y - from.y, from.distance_to(to))
    if left < length {
      return Sample {
        point: Point { x: from.x + across * left / length, y: from.y + down * left / length },
        heading: (across * heading_length / length, down * heading_length / length),
      }
    }

    left -= length
  }

  // The stroke has been squeezed to a single point.
  Sample { point: stroke.start(), heading: (0, 0) }
}

// The sample is where the pen is, and how it's heading, when it has gone this far.
spec fn is_sample(sample: Sample, stroke: Stroke, distance: Int) -> Bool {
  if length_to(stroke, stroke.points.size - 1) == 0 {
    return sample.point == stroke.points[0] and sample.heading == (0, 0)
  }

  any i in 1..stroke.points.size { is_on_piece(sample, stroke, distance, i) }
}

spec fn is_on_piece(sample: Sample, stroke: Stroke, distance: Int, i: Int) -> Bool {
  0 < i < stroke.points.size
    and is_between(
      sample,
      stroke.points[i - 1],
      stroke.points[i],
      distance - length_to(stroke, i - 1),
    )
}

spec fn is_between(sample: Sample, from: Point, to: Point, gone: Int) -> Bool {
  (across, down, length) = (to.x - from.x, to.y - from.y, from.distance_to(to))
  0 <= gone < length
    and sample.point.x == from.x + across * gone / length
    and sample.point.y == from.y + down * gone / length
    and sample.heading.0 == across * heading_length / length
    and sample.heading.1 == down * heading_length / length
}

// The average difference between the headings of the two pens. It doesn't depend on where
// the strokes are, or how large.
fn shape_gap(taught: [Sample], drawn: [Sample]) -> Size {
  proved require taught.size == drawn.size

  claim if taught == drawn { result == 0 }
  claim result
    == range_list(0, taught.size).sum(i => heading_gap(taught[i], drawn[i])) / sample_count

  var total = 0
  for i, sample in taught {
    invariant total == range_list(0, i).sum(j => heading_gap(taught[j], drawn[j]))

    total += hypotenuse(
      sample.heading.0 - drawn[i].heading.0,
      sample.heading.1 - drawn[i].heading.1,
    )
  }

  total / sample_count
}

// How unlike two strokes' shapes are, when both are followed from the start.
pub fn difference(one: Figure, other: Figure) -> Size {
  shape_gap(samples(one.stroke), samples(other.stroke))
}

spec fn heading_gap(one: Sample, other: Sample) -> Int {
  hypotenuse(one.heading.0 - other.heading.0, one.heading.1 - other.heading.1)
}

// The root mean square of the distance between the two pens.
fn place_gap(taught: [Sample], drawn: [Sample]) -> Size {
  proved require taught.size == drawn.size

  claim is_root(
    result,
    range_list(0, taught.size).sum(i => squared_gap(taught[i], drawn[i])) / sample_count,
  )

  var total = 0
  for i, sample in taught {
    invariant total == range_list(0, i).sum(j => squared_gap(taught[j], drawn[j]))

    total += sample.point.distance_to(drawn[i].point).pow(2)
  }

  (total / sample_count).isqrt()
}

spec fn squared_gap(one: Sample, other: Sample) -> Int {
  one.point.distance_to(other.point) * one.point.distance_to(other.point)
}

// `forward` and `backward` are both the right shape.
pub type Shape = forward | backward | different

fn average_offset(taught: [Sample], drawn: [Sample]) -> Vector {
  right = drawn.sum(sample => sample.point.x) - taught.sum(sample => sample.point.x)
  down = drawn.sum(sample => sample.point.y) - taught.sum(sample => sample.point.y)
  Vector { right: right / sample_count, down: down / sample_count }
}

// `offset` leads from the middle of her stroke to the middle of his.
pub data Likeness { shape: Shape, distance: Size, offset: Vector = Vector {} }

// How far apart the strokes would be if his were moved back by `drift`. A mean square is the square
// of the mean plus the spread around it, and moving a stroke only changes the mean.
pub fn Likeness.distance_without(self, drift: Vector) -> Size {
  spread = @distance.pow(2) - @offset.right.pow(2) - @offset.down.pow(2)
  square = spread + (@offset.right - drift.right).pow(2) + (@offset.down - drift.down).pow(2)
  max(square, 0).isqrt()  // The distance was rounded down, which can take a copy's below 0.
}

pub fn compare(taught: Figure, drawn: Figure) -> Likeness {
  // The teacher's own stroke is never a mistake, and reversing it doesn't hide its shape.
  claim if drawn == taught { result.shape is :forward }
  claim if drawn.stroke.reversed() == taught.stroke { result.shape is not :different }

  claim result.distance == min(
    place_gap(samples(taught.stroke), samples(drawn.stroke)),
    place_gap(samples(taught.stroke), samples(drawn.stroke.reversed())),
  )

  (model, as_drawn, reversed) =
    (samples(taught.stroke), samples(drawn.stroke), samples(drawn.stroke.reversed()))
  (forward_gap, backward_gap) = (shape_gap(model, as_drawn), shape_gap(model, reversed))
  shape: Shape = if min(forward_gap, backward_gap) > tolerance(taught.stroke) {
    :different
  } else if fold_direction(taught, drawn) is some(direction) {
    direction
  } else if backward_gap < forward_gap {
    :backward
  } else {
    :forward
  }

  nearer = if place_gap(model, reversed) < place_gap(model, as_drawn) { reversed } else { as_drawn }
  Likeness { shape, distance: place_gap(model, nearer), offset: average_offset(model, nearer) }
}

// A narrow fold has much the same headings from either end. But if each stroke has one corner, the
// side that it bends to and the line from its start to its end settle its direction when they
// agree.
fn fold_direction(taught: Figure, drawn: Figure) -> Shape? {
  sides = side_of_only_corner(taught) * side_of_only_corner(drawn)
  lines = ahead(taught.chord(), drawn.chord())
  if sides > 0 and lines > 0 { return :forward }
  if sides < 0 and lines < 0 { :backward } else { none }
}

// Neither a stroke's nearness nor whether it has the right shape depends on which end the pupil
// started from.
pub proof fn shape_ignores_direction(taught: Figure, drawn: Figure) {
  claim compare(taught, drawn).distance == compare(taught, drawn.reversed()).distance
  claim (compare(taught, drawn).shape is :different)
    == (compare(taught, drawn.reversed()).shape is :different)
  claim if compare(taught, drawn).shape is :backward {
    compare(taught, drawn.reversed()).shape is :forward
  }

  corners.reversing_changes_side(drawn)
}

// Up or down, and left or right.
pub spec data Diagonal { is_rightward: Bool, is_downward: Bool }

// The pen gets somewhere, and never moves against this diagonal along either axis. That's so of any
// straight stroke, of a sweep such as 丿, and of a corner such as 口's, but not of a hook.
pub spec fn runs(stroke: Stroke, diagonal: Diagonal) -> Bool {
  stroke.points[0] != stroke.points[stroke.points.size - 1] and every i in 1..stroke.points.size {
    follows(
      stroke.points[i].x - stroke.points[i - 1].x,
      stroke.points[i].y - stroke.points[i - 1].y,
      diagonal,
    )
  }
}

spec fn follows(across: Int, down: Int, diagonal: Diagonal) -> Bool {
  (if diagonal.is_rightward { across >= 0 } else { across <= 0 })
    and if diagonal.is_downward { down >= 0 } else { down <= 0 }
}

// A stroke that runs the teacher's way is never called backward, and one that runs the opposite way
// is never called forward, whatever its size and place, and whether or not it was enlarged.
pub proof fn direction_is_told_truly(taught: Figure, drawn: Figure, diagonal: Diagonal) {
  require runs(taught.stroke, diagonal)

  claim if runs(drawn.stroke, diagonal) { compare(taught, drawn).shape is not :backward }
  claim if runs(drawn.stroke.reversed(), diagonal) { compare(taught, drawn).shape is not :forward }

  claim compare(taught, taught.reversed()).shape is :backward

  if runs(drawn.stroke, diagonal) {
    opposed_strokes_differ(taught.stroke, drawn.stroke.reversed(), diagonal)
    strokes_of_one_diagonal_agree(taught.original, drawn.original, diagonal)
  }

  if runs(drawn.stroke.reversed(), diagonal) {
    opposed_strokes_differ(taught.stroke, drawn.stroke, diagonal)
    strokes_of_one_diagonal_agree(taught.original, drawn.original.reversed(), diagonal)
  }

  opposed_strokes_differ(taught.stroke, taught.stroke.reversed(), diagonal)
}

// It's positive if the straight lines from their starts to their ends are less than a right angle
// apart, and negative if they're more.
spec fn agreement(one: Stroke, other: Stroke) -> Int {
  (one.end().x - one.start().x) * (other.end().x - other.start().x)
    + (one.end().y - one.start().y) * (other.end().y - other.start().y)
}

// If each stroke has one corner, his isn't backward when it bends to her side and ends up her way,
// and isn't forward when it does neither, however narrow the fold.
pub proof fn a_fold_is_told_truly(taught: Figure, hers: Int, drawn: Figure, his: Int) {
  require is_only_corner(taught.original, hers), is_only_corner(drawn.original, his)

  claim if swerve(taught.original, hers).sign() * swerve(drawn.original, his).sign() > 0
      and agreement(taught.original, drawn.original) > 0 {
    compare(taught, drawn).shape is not :backward
  }

  claim if swerve(taught.original, hers).sign() * swerve(drawn.original, his).sign() < 0
      and agreement(taught.original, drawn.original) < 0 {
    compare(taught, drawn).shape is not :forward
  }
}

pub spec fn is_moved_copy(taught: Stroke, drawn: Stroke, right: Int, down: Int) -> Bool {
  drawn.points.size == taught.points.size and every i, point in taught.points {
    drawn.points[i].x == point.x + right and drawn.points[i].y == point.y + down
  }
}

// A copy is forward wherever it is, and is no further off than it was moved. That holds for one
// that enlarging made, too.
pub proof fn a_moved_copy_is_near(taught: Figure, drawn: Figure, right: Int, down: Int) {
  require is_moved_copy(taught.stroke, drawn.stroke, right, down)

  claim compare(taught, drawn).shape is :forward
  claim compare(taught, drawn).distance * compare(taught, drawn).distance
    <= right * right + down * down

  prove agreement(taught.original, drawn.original) >= 0

  samples_move_with_it(taught.stroke, drawn.stroke, right, down)
  moved_samples_are_near(samples(taught.stroke), samples(drawn.stroke), right, down)
}

// A rectangle, which may be flat.
pub spec data Bounds { left: Int, top: Int, right: Int, bottom: Int }

pub spec fn Bounds.has(self, point: Point) -> Bool {
  @left <= point.x <= @right and @top <= point.y <= @bottom
}

// The width of the widest level or upright strip that fits between the two.
pub spec fn Bounds.gap_to(self, other: Bounds) -> Int {
  max(max(other.left - @right, @left - other.right), max(other.top - @bottom, @top - other.bottom))
}

// Strokes with a clear strip between them are at least that far apart.
pub proof fn separate_strokes_are_far(taught: Figure, hers: Bounds, drawn: Figure, his: Bounds) {
  require every point in taught.stroke.points { hers.has(point) }
  require every point in drawn.stroke.points { his.has(point) }

  claim compare(taught, drawn).distance >= hers.gap_to(his)

  samples_stay_inside(taught.stroke, hers)
  samples_stay_inside(drawn.stroke, his)
  samples_stay_inside(drawn.stroke.reversed(), his)
  separate_samples_are_far(samples(taught.stroke), hers, samples(drawn.stroke), his)
  separate_samples_are_far(samples(taught.stroke), hers, samples(drawn.stroke.reversed()), his)
}
