// Finds where a stroke bends, and cuts it into legs at its corners.
import ../geometry { Point, Stroke }
import ./figure { Figure }
import ./vectors { Vector, ahead, aside, vector }

// A `sharp` bend is a right angle or more, a `blunt` one is 45 degrees or more, and anything less
// is part of a curve.
pub type Sharpness = slight | blunt | sharp

// Returns how sharply it bends at each point between the stroke's ends.
pub fn bends(figure: Figure) -> List<Sharpness> {
  points = figure.original.points
  List.filled_by(points.size - 2, i => bend_at(points[i], points[i + 1], points[i + 2]))
}

fn bend_at(from: Point, at: Point, to: Point) -> Sharpness {
  (arriving, leaving) = (vector(from, at), vector(at, to))
  if from == at or at == to or aside(arriving, leaving).abs() < ahead(arriving, leaving) {
    :slight
  } else if ahead(arriving, leaving) > 0 {
    :blunt
  } else {
    :sharp
  }
}

// Cuts a stroke at its corners.
pub fn legs(figure: Figure) -> List<Figure> {
  var legs = List<Figure>(), start = 0
  for i, bend in bends(figure) {
    if bend is :slight { continue }
    legs.push(figure.between(start, i + 1))
    start = i + 1
  }

  legs + [figure.between(start, figure.last_point())]
}

// A blunt or a sharp bend, by how the pen is heading before and after it.
pub data Corner { arriving: Vector, leaving: Vector, shorter_leg: Int }

pub fn corners(figure: Figure) -> List<Corner> {
  all = legs(figure)
  List.filled_by(all.size - 1, i => {
    (into, out) = (all[i], all[i + 1])
    Corner {
      arriving: into.last_heading(),
      leaving: out.first_heading(),
      shorter_leg: min(into.length(), out.length()),
    }
  })
}

pub fn Corner.is_sharp(self) -> Bool { ahead(@arriving, @leaving) <= 0 }

// Returns 1 if the stroke has just one corner and bends to its right there, -1 if it bends to its
// left, and otherwise 0.
pub fn side_of_only_corner(figure: Figure) -> Int {
  claim every at in 0..figure.original.points.size {
    if is_only_corner(figure.original, at) { result == swerve(figure.original, at).sign() }
  }

  claim result == 0
    or any at in 0..figure.original.points.size { is_only_corner(figure.original, at) }

  (all, points) = (bends(figure), figure.original.points)
  first = all.find_where(bend => bend is not :slight) else return 0
  if all[first + 1..].any(bend => bend is not :slight) { return 0 }
  (from, at, to) = (points[first], points[first + 1], points[first + 2])
  aside(vector(from, at), vector(at, to)).sign()
}

// From its other end, a stroke bends to the other side.
pub proof fn reversing_changes_side(figure: Figure) {
  claim side_of_only_corner(figure.reversed()) == -side_of_only_corner(figure)

  stroke = figure.original
  (reversed, last) = (stroke.reversed(), stroke.points.size - 1)
  prove every at in 0..=last {
    swerve(reversed, last - at) == -swerve(stroke, at)
      and is_corner(reversed, last - at) == is_corner(stroke, at)
  }

  prove every at in 0..=last {
    is_only_corner(reversed, last - at) == is_only_corner(stroke, at)
  }
}

// The pen bends by 45 degrees or more at this point of the stroke.
spec fn is_corner(stroke: Stroke, at: Int) -> Bool {
  if not 0 < at < stroke.points.size - 1 { return false }
  (from, here, to) = (stroke.points[at - 1], stroke.points[at], stroke.points[at + 1])
  from != here
    and here != to
    and swerve(stroke, at).abs() >= ahead(vector(from, here), vector(here, to))
}

pub spec fn is_only_corner(stroke: Stroke, at: Int) -> Bool {
  is_corner(stroke, at)
    and every other in 0..stroke.points.size { other == at or not is_corner(stroke, other) }
}

// It's positive if the pen bends to its right at this point, and negative if it bends to its left.
pub spec fn swerve(stroke: Stroke, at: Int) -> Int {
  if not 0 < at < stroke.points.size - 1 { return 0 }
  (from, here, to) = (stroke.points[at - 1], stroke.points[at], stroke.points[at + 1])
  (here.x - from.x) * (to.y - here.y) - (here.y - from.y) * (to.x - here.x)
}
