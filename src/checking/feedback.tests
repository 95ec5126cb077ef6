import ../geometry { Point, step }
import ../sketches { area, bar, characters, post, sketch, sketch_one }
import ../starter
import ./corners { legs }
import ./figure { Figure }
import ./pupil { checked, mistakes, said, told }

expect said([bar(), post()], sketch("4,13 19,11 / 11,2 12,22")).is_empty()

test "a backward stroke is called backward, and nothing else" {
  expect said([bar(), post()], [bar().reversed(), post()])
    == ["Stroke 1 is backward. It starts at the left and goes right."]
}

test "strokes out of turn are called that, and nothing else" {
  expect checked([bar(), post()], [post(), bar()]).map(remark => (remark.drawn, remark.text())) == [
    ([1], "Stroke 1 is out of turn. It comes before stroke 2."),
    ([0], "Stroke 2 is out of turn. It comes after stroke 1."),
  ]
}

test "missing and extra strokes are named" {
  expect said([bar(), post()], [bar(), sketch_one("1,1 3,3")])
    == ["Stroke 2 is missing. It starts at the top and goes down.", "Your stroke 2 is extra."]
}

test "a wrong shape is set beside the right one" {
  expect said(sketch("5,5 19,5 19,19"), sketch("5,5 10,13 19,19"))
    == ["Stroke 1 has the wrong shape. It goes right, then down. Yours goes down-right in a curve."]
}

test "the narrow fold of 累 is backward just when it's drawn from its other end" {
  hers = "12,10 7,13 13,12"
  expect told(hers, each("13,11 8,14 12,10", "13,11 8,14 11,10")) == ["Stroke 1 is backward."]
  expect told(hers, each("12,10 8,14 13,11", "11,10 8,14 13,11")) == []
}

test "the narrowest fold is only backward from its other end" {
  fold = Stroke { points: [(0, 0), (101, 0), (0, 1)].map(((x, y)) => Point { x, y }) }
  expect mistakes([fold], [fold.reversed()]) == [:backward(0)]
}

test "a stroke that goes out and straight back is right from either end" {
  points = each<List<(Int, Int)>>([(0, 0), (101, 0), (0, 0)], [(0, 0), (101, 0), (101, 1), (0, 1)])
  there_and_back = Stroke { points: points.map(((x, y)) => Point { x, y }) }
  expect said([there_and_back], [there_and_back.reversed()]).is_empty()
}

fn on_grid(point: Point) -> Point {
  Point { x: (point.x + step / 2) / step * step, y: (point.y + step / 2) / step * step }
}

fn grid_copy(stroke: Stroke) -> Stroke {
  Stroke {
    points: (legs(Figure(stroke)).map(leg => leg.stroke.start()) + [stroke.end()]).map(on_grid),
  }
}

test "squeezed and curved characters can be got right with straight lines on the pen's grid" {
  library = starter.library()
  for id, _ in library.drawings {
    model = library.strokes(id)
    expect said(model, model.map(grid_copy)) == []
  }
}

test "the nearest copy on the pen's grid never turns the wrong way, however it's squeezed" {
  (width, height) = (each(8, 11, 15, 24), each(8, 11, 15, 24))
  for character in characters() {
    model = geometry.squeeze(character, area(0, 0, width, height))
    expect not said(model, model.map(grid_copy)).any(text => text.contains("wrong way"))
  }
}

test "the model's strokes are never called missing or extra, however they're drawn" (
  strokes: List<(Stroke, Bool, u8)>,
) {
  model = strokes.map(each => each.0)
  attempt = strokes
    .sorted_by(each => each.2)
    .map(((stroke, is_reversed, _)) => if is_reversed { stroke.reversed() } else { stroke })
  for text in said(model, attempt) {
    expect text.contains("is backward") or text.contains("is out of turn")
  }
}

test "any attempt can be explained" (model: List<Stroke>, attempt: List<Stroke>) {
  texts = said(model, attempt)
  expect model.size - texts.count(text => text.contains("missing"))
    == attempt.size - texts.count(text => text.contains("extra"))
}
