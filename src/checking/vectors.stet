// Movements in the square, and the angles between them.
import ../geometry { Point }

pub data Vector { right: Int = 0, down: Int = 0 }

pub fn vector(from: Point, to: Point) -> Vector {
  Vector { right: to.x - from.x, down: to.y - from.y }
}

// How far the second goes in the first one's direction, and how far to its right, on one scale.
pub fn ahead(first: Vector, second: Vector) -> Int {
  first.right * second.right + first.down * second.down
}

pub fn aside(first: Vector, second: Vector) -> Int {
  first.right * second.down - first.down * second.right
}

// It makes a smaller angle with `first` than with `second`.
pub fn Vector.is_nearer(self, first: Vector, second: Vector) -> Bool {
  (one, other) = (angle(self, first), angle(self, second))

  // `aside` orders any two angles but 0 and 180 degrees, which lie on one line.
  is_acute_against_obtuse = one.right > 0 > other.right
  aside(one, other) > 0 or is_acute_against_obtuse
}

// Returns the angle between the two, as a vector that makes that angle with the x axis.
fn angle(one: Vector, other: Vector) -> Vector {
  Vector { right: ahead(one, other), down: aside(one, other).abs() }
}

test "a vector is nearer to its own direction than to any other, even the opposite one" {
  own = Vector { right: 2 }
  other = each(Vector { right: 1, down: 1 }, Vector { down: -1 }, Vector { right: -1 })
  expect own.is_nearer(own, other) and not own.is_nearer(other, own)
  expect not own.is_nearer(other, other)
}
