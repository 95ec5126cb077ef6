// The form in which strokes are judged. Hers and his each become Figures once, as checking begins.
import ../geometry { Stroke }
import ./vectors { Vector, vector }

// A stroke as it's judged, which may have been enlarged. That rounds each point, which can make or
// unmake a corner, so its bends are read from `original`, and its lengths and places from `stroke`.
pub type Figure { pub readonly stroke: Stroke, pub readonly original: Stroke }
  where stroke.points.size == original.points.size
  claim runs_alike(@original, @stroke)

// One point is left of another, or above it, in the one stroke just when it is in the other.
pub spec fn runs_alike(one: Stroke, other: Stroke) -> Bool {
  one.points.size == other.points.size and every a in 0..one.points.size {
    every b in 0..one.points.size {
      (one.points[a].x < one.points[b].x) == (other.points[a].x < other.points[b].x)
        and (one.points[a].y < one.points[b].y) == (other.points[a].y < other.points[b].y)
    }
  }
}

// It's judged just as it was drawn.
pub fn Figure.new(stroke: Stroke) -> Figure { Figure { stroke, original: stroke } }

pub fn Figure.enlarged(original: Stroke, stroke: Stroke) -> Figure {
  proved require runs_alike(original, stroke)

  Figure { stroke, original }
}

pub fn as_drawn(strokes: [Stroke]) -> List<Figure> { strokes.map(stroke => Figure(stroke)) }

pub fn Figure.reversed(self) -> Figure {
  Figure { stroke: @stroke.reversed(), original: @original.reversed() }
}

// Returns the part between two of its points.
pub fn Figure.between(self, first: Int, last: Int) -> Figure {
  Figure {
    stroke: Stroke { points: @stroke.points[first..=last] },
    original: Stroke { points: @original.points[first..=last] },
  }
}

pub fn Figure.last_point(self) -> Int { @stroke.points.size - 1 }

pub fn Figure.length(self) -> Int { @stroke.length() }

// The line from its start straight to its end, and how the pen is heading at each of those.
pub fn Figure.chord(self) -> Vector { vector(@original.start(), @original.end()) }

pub fn Figure.first_heading(self) -> Vector { vector(@original.start(), @original.points[1]) }

pub fn Figure.last_heading(self) -> Vector {
  vector(@original.points[@last_point() - 1], @original.end())
}
