import ../sketches { bar, compared, post, sketch_one, through }
import ../starter

fn shape_of(taught: Stroke, drawn: Str) -> Shape { compared(taught, sketch_one(drawn)).shape }

expect compared(bar(), bar()) == Likeness { shape: :forward, distance: 0 }

expect compared(bar(), sketch_one("21,15 3,15"))
  == Likeness { shape: :backward, distance: 300, offset: Vector { down: 300 } }

expect compared(bar(), post()).shape is :different

test "a shape may be smaller, elsewhere or a little tilted" {
  expect shape_of(bar(), "0,0 4,0") is :forward
  expect shape_of(bar(), "3,16 21,8") is :forward
  expect shape_of(bar(), "3,19 21,5") is :different
}

test "a dot may be tilted further" {
  dot = sketch_one("5,5 6,7")
  expect shape_of(dot, "5,5 7,6") is :forward
  expect shape_of(dot, "5,5 3,6") is :different
}

test "the limit is about 30 degrees, or 45 for a stroke of up to three steps" {
  expect shape_of(bar(), "3,17 21,7") is :forward    // 29 degrees
  expect shape_of(bar(), "3,17 21,6") is :different  // 31 degrees
  dot = sketch_one("5,5 8,5")
  expect shape_of(dot, "5,5 12,12") is :forward
  expect shape_of(dot, "5,5 12,13") is :different  // 49 degrees
  expect shape_of(sketch_one("5,5 9,5"), "5,5 12,12") is :different
}

test "a corner isn't its diagonal, or the other way round it" {
  corner = sketch_one("5,5 19,5 19,19")
  expect shape_of(corner, "5,5 19,5 19,13") is :forward
  expect shape_of(corner, "5,5 19,19") is :different
  expect shape_of(corner, "5,5 5,19 19,19") is :different
}

test "every stroke of the starter's is backward when it's turned round" {
  library = starter.library()
  for stroke in library.drawings.keys().flat_map(id => library.strokes(id)) {
    expect compared(stroke, stroke.reversed()) == Likeness { shape: :backward, distance: 0 }
  }
}

test "any straight stroke is backward when it's turned round" (from: Point, to: Point) {
  stroke = Stroke { points: [from, to] }
  expect compared(stroke, stroke.reversed()).shape == if from == to { :forward } else { :backward }
}

// A hook doubles back, so `direction_is_told_truly` says nothing about it.
test "a stroke with a hook is backward when it's turned round, whichever way both point" {
  for (x, y) in [(20, 12), (20, 20), (12, 20), (4, 20), (4, 12), (4, 4), (12, 4), (20, 4)] {
    for right in -4..=4 {
      for down in -4..=4 {
        hooked = through([(12, 12), (x, y), (x + right, y + down)])
        expect compared(hooked, hooked.reversed()).shape is :backward
      }
    }
  }
}

test "a fold that's within a key of hers at each point is backward just from its other end" {
  fold = each([(12, 10), (7, 13), (13, 12)], [(10, 4), (11, 12), (12, 5)])
  for keys in 0..729 {
    his = List.filled_by(
      3,
      i => (fold[i].0 + keys / 9.pow(i) % 3 - 1, fold[i].1 + keys / 9.pow(i) / 3 % 3 - 1),
    )
    (hers, drawn) = (through(fold), through(his))

    // A step can move his end past his start, and then it's a different fold.
    is_like_hers = swerve_of(fold) * swerve_of(his) > 0
      and (fold[2].0 - fold[0].0) * (his[2].0 - his[0].0)
          + (fold[2].1 - fold[0].1) * (his[2].1 - his[0].1)
        > 0
    if is_like_hers and compared(hers, drawn).shape is not :different {
      expect compared(hers, drawn).shape is :forward
      expect compared(hers, drawn.reversed()).shape is :backward
    }
  }
}

fn swerve_of(points: [(Int, Int)]) -> Int {
  [a, b, c] = points else panic("a fold has three points")
  (b.0 - a.0) * (c.1 - b.1) - (b.1 - a.1) * (c.0 - b.0)
}

test "the distance without a drift is that of a stroke which is moved back by it" {
  likeness = compared(sketch_one("2,2 14,2"), sketch_one("20,10 8,10"))
  expect likeness.distance_without(Vector {}) == 1000
  expect likeness.distance_without(Vector { right: 300, down: 400 }) == 500
  expect likeness.distance_without(Vector { right: 600, down: 800 }) == 0
}

test "any two strokes can be compared" (taught: Stroke, drawn: Stroke) {
  expect compared(taught, drawn).distance == compared(taught, drawn.reversed()).distance
}
