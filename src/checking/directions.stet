// Says in words where a stroke starts and which way it goes.
import ../geometry { Point, Stroke, side }
import ./vectors { Vector, ahead, aside, vector }

// A `sharp` turn is a right angle or more, a `blunt` one is 45 degrees or more, and anything less
// is part of a curve.
pub type Turn = slight | blunt | sharp

// A stroke as it's judged, which may have been enlarged. That rounds each point, which can make or
// unmake a corner, so its turns are read from `original`, and its lengths and places from `stroke`.
pub data Figure { stroke: Stroke, original: Stroke }
  where stroke.points.size == original.points.size

// It's judged just as it was drawn.
pub fn Figure.new(stroke: Stroke) -> Figure { Figure { stroke, original: stroke } }

pub fn as_drawn(strokes: [Stroke]) -> List<Figure> { strokes.map(stroke => Figure(stroke)) }

pub fn Figure.reversed(self) -> Figure {
  Figure { stroke: @stroke.reversed(), original: @original.reversed() }
}

// Returns the part between two of its points.
pub fn Figure.between(self, first: Int, last: Int) -> Figure {
  Figure {
    stroke: Stroke { points: @stroke.points[first..=last] },
    original: Stroke { points: @original.points[first..=last] },
  }
}

pub fn Figure.last_point(self) -> Int { @stroke.points.size - 1 }

pub fn Figure.length(self) -> Int { @stroke.length() }

// The line from its start straight to its end, and how the pen is heading at each of those.
pub fn Figure.chord(self) -> Vector { vector(@original.start(), @original.end()) }

fn Figure.first_heading(self) -> Vector { vector(@original.start(), @original.points[1]) }

pub fn Figure.last_heading(self) -> Vector {
  vector(@original.points[@last_point() - 1], @original.end())
}

// Returns the turn at each point between the stroke's ends.
pub fn turns(figure: Figure) -> List<Turn> {
  points = figure.original.points
  List.filled_by(points.size - 2, i => turn(points[i], points[i + 1], points[i + 2]))
}

fn turn(from: Point, at: Point, to: Point) -> Turn {
  (arriving, leaving) = (vector(from, at), vector(at, to))
  if from == at or at == to or aside(arriving, leaving).abs() < ahead(arriving, leaving) {
    :slight
  } else if ahead(arriving, leaving) > 0 {
    :blunt
  } else {
    :sharp
  }
}

// Returns 1 if the stroke has just one corner and turns to its right there, -1 if it turns to its
// left, and otherwise 0.
pub fn side_of_only_corner(figure: Figure) -> Int {
  claim every at in 0..figure.original.points.size {
    if is_only_corner(figure.original, at) { result == swerve(figure.original, at).sign() }
  }

  claim result == 0
    or any at in 0..figure.original.points.size { is_only_corner(figure.original, at) }

  (all, points) = (turns(figure), figure.original.points)
  first = all.find_where(turn => turn is not :slight) else return 0
  if all[first + 1..].any(turn => turn is not :slight) { return 0 }
  (from, at, to) = (points[first], points[first + 1], points[first + 2])
  aside(vector(from, at), vector(at, to)).sign()
}

// From its other end, a stroke turns to the other side.
pub proof fn reversing_changes_side(figure: Figure) {
  claim side_of_only_corner(figure.reversed()) == -side_of_only_corner(figure)

  stroke = figure.original
  (turned, last) = (stroke.reversed(), stroke.points.size - 1)
  prove every at in 0..=last {
    swerve(turned, last - at) == -swerve(stroke, at)
      and is_corner(turned, last - at) == is_corner(stroke, at)
  }

  prove every at in 0..=last {
    is_only_corner(turned, last - at) == is_only_corner(stroke, at)
  }
}

// The pen turns by 45 degrees or more at this point of the stroke.
spec fn is_corner(stroke: Stroke, at: Int) -> Bool {
  if not 0 < at < stroke.points.size - 1 { return false }
  (from, here, to) = (stroke.points[at - 1], stroke.points[at], stroke.points[at + 1])
  from != here
    and here != to
    and swerve(stroke, at).abs() >= ahead(vector(from, here), vector(here, to))
}

pub spec fn is_only_corner(stroke: Stroke, at: Int) -> Bool {
  is_corner(stroke, at)
    and every other in 0..stroke.points.size { other == at or not is_corner(stroke, other) }
}

// It's positive if the pen turns to its right at this point, and negative if it turns to its left.
pub spec fn swerve(stroke: Stroke, at: Int) -> Int {
  if not 0 < at < stroke.points.size - 1 { return 0 }
  (from, here, to) = (stroke.points[at - 1], stroke.points[at], stroke.points[at + 1])
  (here.x - from.x) * (to.y - here.y) - (here.y - from.y) * (to.x - here.x)
}

// A blunt or a sharp turn, by how the pen is heading before and after it.
pub data Corner { arriving: Vector, leaving: Vector, shorter_leg: Int }

pub fn corners(figure: Figure) -> List<Corner> {
  all = legs(figure)
  List.filled_by(all.size - 1, i => {
    (into, out) = (all[i], all[i + 1])
    Corner {
      arriving: into.last_heading(),
      leaving: out.first_heading(),
      shorter_leg: min(into.length(), out.length()),
    }
  })
}

pub fn Corner.is_sharp(self) -> Bool { ahead(@arriving, @leaving) <= 0 }

// The pens arrive within about 60 degrees of each other, and turn alike.
pub fn Corner.is_like(self, other: Corner) -> Bool {
  claim if self == other { result }

  aside(@arriving, other.arriving).abs() <= 2 * ahead(@arriving, other.arriving)
    and @turns_like(other)
}

// The pens don't turn to opposite sides, and leave within a right angle.
pub fn Corner.turns_like(self, other: Corner) -> Bool {
  claim if self == other { result }

  aside(@arriving, @leaving).sign() * aside(other.arriving, other.leaving).sign() >= 0
    and ahead(@leaving, other.leaving) >= 0
}

// Cuts a stroke at its corners.
pub fn legs(figure: Figure) -> List<Figure> {
  var legs = List<Figure>(), start = 0
  for i, bend in turns(figure) {
    if bend is :slight { continue }
    legs.push(figure.between(start, i + 1))
    start = i + 1
  }

  legs + [figure.between(start, figure.last_point())]
}

// Returns words such as "right, then down".
pub fn route(figure: Figure) -> Text {
  legs(figure).map(leg => describe_leg(leg.stroke)).join(", then ")
}

fn describe_leg(leg: Stroke) -> Text {
  (across, down) = (leg.end().x - leg.start().x, leg.end().y - leg.start().y)
  direction = compass(leaning(across, down), leaning(down, across))
  is_curved = leg.length() * 100 > leg.start().distance_to(leg.end()) * 101
  if is_curved { "{direction} in a curve" } else { direction }
}

type Leaning = back | level | on

// A movement along one axis doesn't count if the line is within about 22 degrees of the other.
fn leaning(along: Int, other: Int) -> Leaning {
  if along.abs() * 5 <= other.abs() * 2 { :level } else if along < 0 { :back } else { :on }
}

table compass(across: Leaning, down: Leaning) -> Str {
  :back  | :back  => "up-left"
  :level | :back  => "up"
  :on    | :back  => "up-right"
  :back  | :level => "left"
  :level | :level => "around"
  :on    | :level => "right"
  :back  | :on    => "down-left"
  :level | :on    => "down"
  :on    | :on    => "down-right"
}

const regions = [
  ["top left", "top", "top right"],
  ["left", "middle", "right"],
  ["bottom left", "bottom", "bottom right"],
]

pub fn region(point: Point) -> Str { regions[third(point.y)][third(point.x)] }

fn third(value: Int) -> Size {
  if value < side / 3 { 0 } else if value <= side * 2 / 3 { 1 } else { 2 }
}

expect region(Point { x: 800, y: 1600 }) == "middle"
expect region(Point { x: 700, y: 1700 }) == "bottom left"
