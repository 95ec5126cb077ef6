// Whether a pupil's character is too small, and how it would look at the teacher's size.
import ../geometry { Coordinate, Point, Stroke, any_point, side, step }
import ./figure { runs_alike }

part proofs/sizing

// A character may be this much smaller than hers without a remark, however small hers is.
const slack = 3 * step

// The pen rounds a curve differently at each size, by a few hundredths of a step.
const rounding = step / 20

// How far strokes reach along one axis. Unlike a Span, it may have no length.
data Extent { low: Coordinate, high: Coordinate } where low <= high

fn Extent.length(self) -> Int { @high - @low }

fn Extent.including(self, value: Coordinate) -> Extent {
  Extent { low: min(@low, value), high: max(@high, value) }
}

spec fn Extent.has(self, value: Int) -> Bool { @low <= value <= @high }

// The smallest upright box round some strokes.
data Frame { across: Extent, down: Extent }

fn frame_of(strokes: [Stroke]) -> Frame {
  claim never panics
  claim terminates
  claim if strokes.is_empty() { result.size() == 0 } else { is_frame_of(result, strokes) }

  start = strokes.first()?.start() else geometry.center
  var across = Extent { low: start.x, high: start.x }
  var down = Extent { low: start.y, high: start.y }
  for stroke in strokes {
    for point in stroke.points {
      (across, down) = (across.including(point.x), down.including(point.y))
    }
  }

  Frame { across, down }
}

// It holds every point, and each of its sides touches one.
spec fn is_frame_of(frame: Frame, strokes: [Stroke]) -> Bool {
  (every stroke in strokes {
    every point in stroke.points { frame.across.has(point.x) and frame.down.has(point.y) }
  })
    and any_point(strokes, point => point.x == frame.across.low)
    and any_point(strokes, point => point.x == frame.across.high)
    and any_point(strokes, point => point.y == frame.down.low)
    and any_point(strokes, point => point.y == frame.down.high)
}

fn Frame.size(self) -> Int { max(@across.length(), @down.length()) }

spec fn size_of(strokes: [Stroke]) -> Int {
  frame = frame_of(strokes)
  max(frame.across.high - frame.across.low, frame.down.high - frame.down.low)
}

// Nobody can tell small from unfinished, so an attempt with fewer strokes than hers is never too
// small.
pub fn is_too_small(model: [Stroke], attempt: [Stroke]) -> Bool {
  claim result
    == (attempt.size >= model.size
      and size_of(attempt) * 100 < size_of(model) * 75
      and size_of(attempt) + 300 < size_of(model))

  (hers, his) = (frame_of(model).size(), frame_of(attempt).size())
  attempt.size >= model.size and 4 * his < 3 * hers and hers - his > slack
}

// Returns his strokes at her size, with the middle of his box on the middle of hers, or as near to
// it as the square allows.
pub fn enlarged(model: [Stroke], attempt: [Stroke]) -> List<Stroke> {
  // Each stroke keeps its turn, and every point is enlarged alike, across and down.
  claim result.size == attempt.size
  claim if size_of(attempt) > 0 {
    every i, stroke in attempt {
      result[i].points.size == stroke.points.size and every j, point in stroke.points {
        is_enlarged(point, frame_of(attempt), result[i].points[j], frame_of(result))
      }
    }
  }

  claim if size_of(attempt) > 0 { size_of(result) == size_of(model) }
  claim if not attempt.is_empty() {
    is_centered(frame_of(result).across, frame_of(model).across)
      and is_centered(frame_of(result).down, frame_of(model).down)
  }

  (hers, his) = (frame_of(model), frame_of(attempt))
  left = centered(scaled(his.across.length(), his.size(), hers.size()), hers.across)
  top = centered(scaled(his.down.length(), his.size(), hers.size()), hers.down)
  strokes = attempt.map(stroke => Stroke {
    points: stroke.points.map(point => Point {
      x: left + scaled(point.x - his.across.low, his.size(), hers.size()),
      y: top + scaled(point.y - his.down.low, his.size(), hers.size()),
    }),
  })

  proof frame_is_enlarged_too(attempt, strokes, his, hers.size(), left, top)
  strokes
}

// It's as far into its box, for the box's size, as the point was into its own, rounded down.
spec fn is_enlarged(point: Point, from: Frame, moved: Point, to: Frame) -> Bool {
  moved.x - to.across.low == (point.x - from.across.low) * to.size() / from.size()
    and moved.y - to.down.low == (point.y - from.down.low) * to.size() / from.size()
}

// The middles are within half a hundredth of a step, unless an edge of the square is in the way.
spec fn is_centered(his: Extent, hers: Extent) -> Bool {
  excess = (his.low + his.high) - (hers.low + hers.high)
  excess.abs() <= 1 or (excess > 0 and his.low == 0) or (excess < 0 and his.high == side)
}

// He drew just her strokes, in her order, at another size and place.
pub fn is_copy_to_scale(model: [Stroke], attempt: [Stroke]) -> Bool {
  claim result
    == (size_of(attempt) > 0
      and is_nearly(model, enlarged(model, attempt), 5 * size_of(model) / size_of(attempt)))

  (hers, his) = (frame_of(model).size(), frame_of(attempt).size())

  // Enlarging makes his pen's rounding larger too.
  his > 0 and is_within(rounding * hers / his, enlarged(model, attempt), model)
}

fn is_within(allowed: Int, strokes: [Stroke], model: [Stroke]) -> Bool {
  claim result == is_nearly(model, strokes, allowed)

  if strokes.size != model.size { return false }
  every i, stroke in strokes {
    stroke.points.size == model[i].points.size and every j, his in stroke.points {
      hers = model[i].points[j]
      max((his.x - hers.x).abs(), (his.y - hers.y).abs()) <= allowed
    }
  }
}

// No stroke or point is missing or extra, and none is further off than this, across or down.
spec fn is_nearly(model: [Stroke], strokes: [Stroke], limit: Int) -> Bool {
  strokes.size == model.size and every i, stroke in model {
    strokes[i].points.size == stroke.points.size and every j, hers in stroke.points {
      hers.x - limit <= strokes[i].points[j].x <= hers.x + limit
        and hers.y - limit <= strokes[i].points[j].y <= hers.y + limit
    }
  }
}

// Takes a length in a character of one size to the same character at another. One that's a single
// point stays so.
fn scaled(length: Int, from: Int, to: Int) -> Int {
  if from == 0 { 0 } else { length * to / from }
}

// Returns where something of this length starts, if it's centered on `around` and then moved just
// enough to fit in the square.
fn centered(length: Int, around: Extent) -> Coordinate {
  ((around.low + around.high - length) / 2).clamp(0, side - length)
}

// Shrinks every length to `part` in `whole`, and then moves by so many `whole`ths of a hundredth.
pub spec data Shrinking { part: Int, whole: Int, right: Int, down: Int }

pub spec fn is_shrunk_copy(model: [Stroke], attempt: [Stroke], shrinking: Shrinking) -> Bool {
  0 < shrinking.part < shrinking.whole and attempt.size == model.size and every i, stroke in model {
    attempt[i].points.size == stroke.points.size and every j, point in stroke.points {
      attempt[i].points[j].x * shrinking.whole == point.x * shrinking.part + shrinking.right
        and attempt[i].points[j].y * shrinking.whole == point.y * shrinking.part + shrinking.down
    }
  }
}

// Enlarging an exact copy, of any scale and in any place, gives back her own strokes.
pub proof fn enlarging_undoes_shrinking(model: [Stroke], attempt: [Stroke], shrinking: Shrinking) {
  require is_shrunk_copy(model, attempt, shrinking), is_too_small(model, attempt)

  claim enlarged(model, attempt) == model
  claim is_copy_to_scale(model, attempt)

  (hers, his, large) = (frame_of(model), frame_of(attempt), enlarged(model, attempt))
  frame_is_shrunk_too(model, attempt, shrinking)
  prove his.size() * shrinking.whole == hers.size() * shrinking.part
  prove his.size() > 0
  prove every i, stroke in attempt {
    every j, point in stroke.points {
      large[i].points[j].x - frame_of(large).across.low == model[i].points[j].x - hers.across.low
    }
  } by {
    divides_exactly(
      point.x - his.across.low,
      model[i].points[j].x - hers.across.low,
      his.size(),
      hers.size(),
      shrinking,
    )
  }

  prove every i, stroke in attempt {
    every j, point in stroke.points {
      large[i].points[j].y - frame_of(large).down.low == model[i].points[j].y - hers.down.low
    }
  } by {
    divides_exactly(
      point.y - his.down.low,
      model[i].points[j].y - hers.down.low,
      his.size(),
      hers.size(),
      shrinking,
    )
  }

  a_centered_copy_is_hers(model, large)
}

// Enlarging doesn't change which way any part of a stroke runs, however it rounds.
pub proof fn enlarging_keeps_directions(model: [Stroke], attempt: [Stroke]) {
  require is_too_small(model, attempt)

  claim every i, stroke in attempt { runs_alike(stroke, enlarged(model, attempt)[i]) }

  (his, large) = (frame_of(attempt), enlarged(model, attempt))
  prove every i, stroke in attempt {
    every a, one in stroke.points {
      every b, other in stroke.points {
        (one.x < other.x) == (large[i].points[a].x < large[i].points[b].x)
          and (one.y < other.y) == (large[i].points[a].y < large[i].points[b].y)
      }
    }
  } by {
    scaling_up_keeps_order(
      one.x - his.across.low,
      other.x - his.across.low,
      his.size(),
      size_of(model),
    )
    scaling_up_keeps_order(one.y - his.down.low, other.y - his.down.low, his.size(), size_of(model))
  }
}

// Her own strokes, in any order and from either end, are never too small.
pub proof fn a_copy_is_large_enough(model: [Stroke], attempt: [Stroke]) {
  require every hers in model { attempt.has(hers) or attempt.has(hers.reversed()) }

  claim not is_too_small(model, attempt)
}
