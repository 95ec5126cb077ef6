import ./sketches { sketch_one, through }

// Draws from the middle to the right, and then down.
fn bent(bend: Bend) -> Pen {
  var pen = Pen.new()
  pen.pin(:corner)
  pen.move(6, 0)
  pen.pin(bend)
  pen.move(0, 6)
  pen
}

test "a stroke runs through its pins to the tip" {
  var pen = bent(:corner)
  expect pen.lift() == sketch_one("12,12 18,12 18,18")
  expect not pen.is_down()
}

test "a curve passes through the same points, and bulges between them" {
  stroke = bent(:curve).stroke() else panic("it has drawn")
  expect stroke.points.size == 13
  expect [0, 6, 12].map(i => stroke.points[i]) == sketch_one("12,12 18,12 18,18").points
  expect stroke.points[4].y < 1200 and stroke.points[8].x > 1800
}

test "a pen that's up, or hasn't moved, leaves no stroke" {
  var pen = Pen.new()
  pen.move(1, 1)
  expect pen.lift() is none
  pen.pin(:corner)
  pen.pin(:curve)
  expect pen.lift() is none and pen.is_down()
}

test "unpinning goes back a point at a time" {
  var pen = bent(:corner)
  pen.unpin()
  expect pen.stroke() == sketch_one("12,12 18,12")
  pen.unpin()
  expect pen == Pen.new()
}

test "the pen stops at the edge" {
  var pen = Pen.new()
  pen.move(-40, 40)
  expect pen.tip == Point { x: 0, y: geometry.side }
}

test "a stroke starts where the pen went down and ends at the tip" (moves: List<(i8, i8, Bend)>) {
  var pen = Pen.new()
  pen.pin(:corner)
  for (right, down, bend) in moves {
    pen.move(right, down)
    pen.pin(bend)
  }

  match pen.stroke() {
    some(stroke) => expect stroke.start() == geometry.center and stroke.points.last() == pen.tip
    none => expect moves.all(((right, down, _)) => right == 0 and down == 0)
  }
}
