// Says in words where a stroke starts and which way it goes.
import ../geometry { Point, Stroke, side }
import ./corners { legs }
import ./figure { Figure }

pub fn describe(stroke: Stroke) -> Text { route(Figure(stroke)) }

// Returns words such as "right, then down".
pub fn route(figure: Figure) -> Text {
  legs(figure).map(leg => describe_leg(leg.stroke)).join(", then ")
}

fn describe_leg(leg: Stroke) -> Text {
  (across, down) = (leg.end().x - leg.start().x, leg.end().y - leg.start().y)
  direction = compass(leaning(across, down), leaning(down, across))
  is_curved = leg.length() * 100 > leg.start().distance_to(leg.end()) * 101
  if is_curved { "{direction} in a curve" } else { direction }
}

type Leaning = back | level | on

// A movement along one axis doesn't count if the line is within about 22 degrees of the other.
fn leaning(along: Int, other: Int) -> Leaning {
  if along.abs() * 5 <= other.abs() * 2 { :level } else if along < 0 { :back } else { :on }
}

table compass(across: Leaning, down: Leaning) -> Str {
  :back  | :back  => "up-left"
  :level | :back  => "up"
  :on    | :back  => "up-right"
  :back  | :level => "left"
  :level | :level => "around"
  :on    | :level => "right"
  :back  | :on    => "down-left"
  :level | :on    => "down"
  :on    | :on    => "down-right"
}

const regions = [
  ["top left", "top", "top right"],
  ["left", "middle", "right"],
  ["bottom left", "bottom", "bottom right"],
]

pub fn region(point: Point) -> Str { regions[third(point.y)][third(point.x)] }

fn third(value: Int) -> Size {
  if value < side / 3 { 0 } else if value <= side * 2 / 3 { 1 } else { 2 }
}

expect region(Point { x: 800, y: 1600 }) == "middle"
expect region(Point { x: 700, y: 1700 }) == "bottom left"
