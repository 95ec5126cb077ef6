// Says in words where a stroke starts and which way it goes.
import ./geometry { Point, Stroke, side }

// A `sharp` turn is a right angle or more, a `blunt` one is 45 degrees or more, and anything less
// is part of a curve.
pub type Turn = slight | blunt | sharp

// Returns the turn at each point between the stroke's ends.
pub fn turns(stroke: Stroke) -> List<Turn> {
  points = stroke.points
  List.filled_by(points.size - 2, i => turn(points[i], points[i + 1], points[i + 2]))
}

pub fn movement(from: Point, to: Point) -> (Int, Int) { (to.x - from.x, to.y - from.y) }

// How far the second movement goes the first one's way, and how far to its right, on one scale.
pub fn ahead(first: (Int, Int), second: (Int, Int)) -> Int {
  first.0 * second.0 + first.1 * second.1
}

pub fn aside(first: (Int, Int), second: (Int, Int)) -> Int {
  first.0 * second.1 - first.1 * second.0
}

fn turn(from: Point, at: Point, to: Point) -> Turn {
  (arriving, leaving) = (movement(from, at), movement(at, to))
  if from == at or at == to or aside(arriving, leaving).abs() < ahead(arriving, leaving) {
    :slight
  } else if ahead(arriving, leaving) > 0 {
    :blunt
  } else {
    :sharp
  }
}

// Returns 1 if the stroke has just one corner and turns to its right there, -1 if it turns to its
// left, and otherwise 0.
pub fn side_of_only_corner(stroke: Stroke) -> Int {
  claim every at in 0..stroke.points.size {
    if is_only_corner(stroke, at) { result == swerve(stroke, at).sign() }
  }

  claim result == 0 or any at in 0..stroke.points.size { is_only_corner(stroke, at) }

  all = turns(stroke)
  first = all.find_where(turn => turn is not :slight) else return 0
  if all[first + 1..].any(turn => turn is not :slight) { return 0 }
  (from, at, to) = (stroke.points[first], stroke.points[first + 1], stroke.points[first + 2])
  aside(movement(from, at), movement(at, to)).sign()
}

// From its other end, a stroke turns to the other side.
pub proof fn reversing_changes_side(stroke: Stroke) {
  claim side_of_only_corner(stroke.reversed()) == -side_of_only_corner(stroke)

  (turned, last) = (stroke.reversed(), stroke.points.size - 1)
  prove every at in 0..=last {
    swerve(turned, last - at) == -swerve(stroke, at)
      and is_corner(turned, last - at) == is_corner(stroke, at)
  }

  prove every at in 0..=last {
    is_only_corner(turned, last - at) == is_only_corner(stroke, at)
  }
}

// The pen turns by 45 degrees or more at this point of the stroke.
spec fn is_corner(stroke: Stroke, at: Int) -> Bool {
  if not 0 < at < stroke.points.size - 1 { return false }
  (from, here, to) = (stroke.points[at - 1], stroke.points[at], stroke.points[at + 1])
  from != here
    and here != to
    and swerve(stroke, at).abs() >= ahead(movement(from, here), movement(here, to))
}

pub spec fn is_only_corner(stroke: Stroke, at: Int) -> Bool {
  is_corner(stroke, at)
    and every other in 0..stroke.points.size { other == at or not is_corner(stroke, other) }
}

// It's positive if the pen turns to its right at this point, and negative if it turns to its left.
pub spec fn swerve(stroke: Stroke, at: Int) -> Int {
  if not 0 < at < stroke.points.size - 1 { return 0 }
  (from, here, to) = (stroke.points[at - 1], stroke.points[at], stroke.points[at + 1])
  (here.x - from.x) * (to.y - here.y) - (here.y - from.y) * (to.x - here.x)
}

// A blunt or a sharp turn, by the way that the pen moves before and after it.
pub data Corner { arriving: (Int, Int), leaving: (Int, Int), shorter_leg: Int }

pub fn corners(stroke: Stroke) -> List<Corner> {
  all = legs(stroke)
  List.filled_by(all.size - 1, i => {
    (into, out) = (all[i], all[i + 1])
    Corner {
      arriving: movement(into.points[into.points.size - 2], into.end()),
      leaving: movement(out.start(), out.points[1]),
      shorter_leg: min(into.length(), out.length()),
    }
  })
}

pub fn Corner.is_sharp(self) -> Bool { ahead(@arriving, @leaving) <= 0 }

// The pens arrive within about 60 degrees of each other, and turn alike.
pub fn Corner.is_like(self, other: Corner) -> Bool {
  claim if self == other { result }

  aside(@arriving, other.arriving).abs() <= 2 * ahead(@arriving, other.arriving)
    and @turns_like(other)
}

// The pens don't turn to opposite sides, and leave within a right angle.
pub fn Corner.turns_like(self, other: Corner) -> Bool {
  claim if self == other { result }

  aside(@arriving, @leaving).sign() * aside(other.arriving, other.leaving).sign() >= 0
    and ahead(@leaving, other.leaving) >= 0
}

// Cuts a stroke at its corners.
pub fn legs(stroke: Stroke) -> List<Stroke> {
  var legs = List<Stroke>(), start = 0
  for i, bend in turns(stroke) {
    if bend is :slight { continue }
    legs.push(Stroke { points: stroke.points[start..i + 2] })
    start = i + 1
  }

  legs + [Stroke { points: stroke.points[start..] }]
}

// Returns words such as "right, then down".
pub fn route(stroke: Stroke) -> Text { legs(stroke).map(describe_leg).join(", then ") }

fn describe_leg(leg: Stroke) -> Text {
  (across, down) = (leg.end().x - leg.start().x, leg.end().y - leg.start().y)
  way = compass(leaning(across, down), leaning(down, across))
  is_curved = leg.length() * 100 > leg.start().distance_to(leg.end()) * 101
  if is_curved { "{way} in a curve" } else { way }
}

type Leaning = back | level | on

// A movement along one axis doesn't count if the line is within about 22 degrees of the other.
fn leaning(along: Int, other: Int) -> Leaning {
  if along.abs() * 5 <= other.abs() * 2 { :level } else if along < 0 { :back } else { :on }
}

table compass(across: Leaning, down: Leaning) -> Str {
  :back  | :back  => "up-left"
  :level | :back  => "up"
  :on    | :back  => "up-right"
  :back  | :level => "left"
  :level | :level => "around"
  :on    | :level => "right"
  :back  | :on    => "down-left"
  :level | :on    => "down"
  :on    | :on    => "down-right"
}

const regions = [
  ["top left", "top", "top right"],
  ["left", "middle", "right"],
  ["bottom left", "bottom", "bottom right"],
]

pub fn region(point: Point) -> Str { regions[third(point.y)][third(point.x)] }

fn third(value: Int) -> Size {
  if value < side / 3 { 0 } else if value <= side * 2 / 3 { 1 } else { 2 }
}

expect region(Point { x: 800, y: 1600 }) == "middle"
expect region(Point { x: 700, y: 1700 }) == "bottom left"
