import ../sketches { large_sky, moved_by, sketch, small_sky }

fn line(length: Int) -> List<Stroke> {
  [Stroke { points: [Point { x: 0, y: 0 }, Point { x: length, y: 0 }] }]
}

test "too small is less than three quarters of her size" {
  expect not is_too_small(line(1600), line(1200)) and is_too_small(line(1600), line(1199))
}

test "too small is more than three steps short" {
  expect not is_too_small(line(500), line(200)) and is_too_small(line(500), line(199))
}

test "a size is the longer side of the box round all of the strokes" {
  expect not is_too_small(line(1600), sketch(each("3,2 3,18", "3,2 4,2 / 5,17 5,18")))
  expect is_too_small(sketch("3,2 4,2 / 5,17 5,18"), sketch("0,0 11,11 / 0,0 1,0"))
}

test "nothing that's empty or larger is too small" {
  expect not is_too_small(line(2400), []) and not is_too_small([], line(100))
  expect not is_too_small(line(100), line(2400))
}

test "an attempt with fewer strokes than hers isn't too small" {
  expect not is_too_small(large_sky(), small_sky()[..3])
  expect is_too_small(large_sky(), small_sky()) and is_too_small(large_sky()[..3], small_sky())
}

test "a character is enlarged evenly, and its middle goes on hers" {
  attempt = moved_by(sketch("0,0 2,0 / 1,0 1,4"), each(0, 22), each(0, 20))
  expect enlarged(sketch("2,10 18,14"), attempt) == sketch("6,4 14,4 / 10,4 10,20")
}

test "it's moved just enough to fit, at each edge" {
  (upright, level) = (sketch("12,8 12,16"), sketch("8,12 16,12"))
  expect enlarged(sketch("4,2 20,2"), upright) == sketch("12,0 12,16")
  expect enlarged(sketch("4,21 20,21"), upright) == sketch("12,8 12,24")
  expect enlarged(sketch("1,4 1,20"), level) == sketch("0,12 16,12")
  expect enlarged(sketch("24,4 24,20"), level) == sketch("8,12 24,12")
}

test "it's enlarged to hundredths of a step" {
  expect enlarged(line(2000), sketch("0,0 1,0 3,0"))[0].points.map(point => point.x)
    == [0, 666, 2000]
}

test "a single point goes to the middle of her box" {
  expect enlarged(line(2000), line(0))[0].start() == Point { x: 1000, y: 0 }
}

test "any character that's too small can be enlarged to her size" (
  model: List<Stroke>,
  attempt: List<Stroke>,
) {
  if is_too_small(model, attempt) and frame_of(attempt).size() > 0 {
    expect frame_of(enlarged(model, attempt)).size() == frame_of(model).size()
  }
}

test "a copy to scale may be off by a twentieth of a step, at his size" {
  (off, is_copy) = each((5, true), (6, false))
  attempt = [Stroke { points: [0, 200 + off, 400].map(x => Point { x, y: 700 }) }]
  expect is_copy_to_scale(sketch("2,2 12,2 22,2"), attempt) == is_copy
}

test "a copy to scale has all of her strokes and no more, in her order and direction" {
  his = small_sky()
  expect is_copy_to_scale(large_sky(), his)
  attempt = each(
    his[..3] + [his[3].reversed()],
    [his[1], his[0], his[2], his[3]],
    copy his[..3],
    his + his[3..],
    his[..3] + sketch("6,6 11,11 10,11"),
  )
  expect not is_copy_to_scale(large_sky(), attempt)
}
