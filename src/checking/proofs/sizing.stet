// The steps behind sizing's claims.
part of sizing

// Each point of `large` is the same point of `small`, measured from the corner of its box, scaled
// to this size, and measured out from (left, top).
spec fn is_mapped(
  small: [Stroke],
  large: [Stroke],
  from: Frame,
  size: Int,
  left: Int,
  top: Int,
) -> Bool {
  large.size == small.size and every i, stroke in small {
    large[i].points.size == stroke.points.size and every j, point in stroke.points {
      large[i].points[j].x == left + scaled(point.x - from.across.low, from.size(), size)
        and large[i].points[j].y == top + scaled(point.y - from.down.low, from.size(), size)
    }
  }
}

proof fn frame_is_enlarged_too(
  small: [Stroke],
  large: [Stroke],
  from: Frame,
  size: Int,
  left: Int,
  top: Int,
) {
  require 0 <= size <= side, from == frame_of(small), is_mapped(small, large, from, size, left, top)

  claim if not small.is_empty() {
    frame_of(large).across.low == left
      and frame_of(large).down.low == top
      and frame_of(large).across.high == left + scaled(from.across.length(), from.size(), size)
      and frame_of(large).down.high == top + scaled(from.down.length(), from.size(), size)
  }

  if small.is_empty() { return }
  to = frame_of(large)
  (width, height) =
    (scaled(from.across.length(), from.size(), size), scaled(from.down.length(), from.size(), size))
  prove every i, stroke in small {
    every j, point in stroke.points {
      left <= large[i].points[j].x <= left + width and top <= large[i].points[j].y <= top + height
    }
  } by {
    scaling_keeps_order(point.x - from.across.low, from.across.length(), from.size(), size)
    scaling_keeps_order(point.y - from.down.low, from.down.length(), from.size(), size)
  }

  prove left <= to.across.low and to.across.high <= left + width
  prove top <= to.down.low and to.down.high <= top + height
  prove every i, stroke in small {
    every j in 0..stroke.points.size {
      to.across.has(large[i].points[j].x) and to.down.has(large[i].points[j].y)
    }
  }

  prove to.across.low <= left
  prove to.down.low <= top
  prove to.across.high >= left + width
  prove to.down.high >= top + height
}

proof fn scaling_keeps_order(short: Int, long: Int, from: Int, to: Int) {
  require 0 <= short <= long <= side, 0 <= from <= side, 0 <= to <= side

  claim 0 <= scaled(short, from, to) <= scaled(long, from, to)
}

proof fn scaling_up_keeps_order(one: Int, other: Int, from: Int, to: Int) {
  require 0 <= one <= from, 0 <= other <= from, from <= to <= side

  claim (one < other) == (scaled(one, from, to) < scaled(other, from, to))
}

proof fn frame_is_shrunk_too(model: [Stroke], attempt: [Stroke], shrinking: Shrinking) {
  require is_shrunk_copy(model, attempt, shrinking), not attempt.is_empty()

  claim frame_of(attempt).across.low * shrinking.whole
    == frame_of(model).across.low * shrinking.part + shrinking.right
  claim frame_of(attempt).across.high * shrinking.whole
    == frame_of(model).across.high * shrinking.part + shrinking.right
  claim frame_of(attempt).down.low * shrinking.whole
    == frame_of(model).down.low * shrinking.part + shrinking.down
  claim frame_of(attempt).down.high * shrinking.whole
    == frame_of(model).down.high * shrinking.part + shrinking.down
}

proof fn divides_exactly(
  short: Int,
  long: Int,
  his_size: Int,
  her_size: Int,
  shrinking: Shrinking,
) {
  require 0 < shrinking.part < shrinking.whole, his_size > 0
  require short * shrinking.whole == long * shrinking.part,
    his_size * shrinking.whole == her_size * shrinking.part

  claim short * her_size / his_size == long
}

proof fn a_centered_copy_is_hers(model: [Stroke], large: [Stroke]) {
  require not model.is_empty(), large.size == model.size
  require every i, stroke in model {
    large[i].points.size == stroke.points.size and every j, point in stroke.points {
      large[i].points[j].x - frame_of(large).across.low == point.x - frame_of(model).across.low
        and large[i].points[j].y - frame_of(large).down.low == point.y - frame_of(model).down.low
    }
  }

  require is_centered(frame_of(large).across, frame_of(model).across)
  require is_centered(frame_of(large).down, frame_of(model).down)

  claim large == model
}
