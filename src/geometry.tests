import ./sketches { area, bar, post, sketch, sketch_one }

expect sketch_one("0,0 3,4 3,6").length() == 7 * step
expect area_around([bar(), post()]) == area(2, 2, 22, 22)
expect area_around(sketch("0,0 24,0")) == area(0, 0, 24, 1)
expect squeeze([], whole_square).is_empty()

test "squeezing into the left half halves the width and keeps the height" {
  expect squeeze([bar(), post()], area(2, 2, 12, 22)) == [
    Stroke { points: [Point { x: 250, y: 1200 }, Point { x: 1150, y: 1200 }] },
    sketch_one("7,3 7,21"),
  ]
}

test "a flat stroke goes across the middle of its area" {
  expect squeeze([bar()], area(2, 0, 22, 8)) == sketch("3,4 21,4")
}

test "strokes squeezed into their own area don't move" (strokes: List<Stroke>) {
  expect squeeze(strokes, area_around(strokes)) == strokes
}

test "squeezed strokes stay in their area" (strokes: List<Stroke>, target: Area) {
  for point in squeeze(strokes, target).flat_map(stroke => stroke.points) {
    expect target.across.low <= point.x <= target.across.high
    expect target.down.low <= point.y <= target.down.high
  }
}

test "a span stops at the edges of the square, and never vanishes" {
  span = Span { low: 2200, high: 2300 }
  expect span.moved(400) == Span { low: 2300, high: 2400 }
  expect span.moved(-9000) == Span { low: 0, high: 100 }
  expect span.grown(300) == Span { low: 2000, high: 2400 }
  expect span.grown(9000) == whole_square.across
  expect span.grown(-100) == span
}
