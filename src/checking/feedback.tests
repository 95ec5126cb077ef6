import ../geometry { Point, step }
import ../sketches {
  area, bar, black, characters, cornered_sky, curved_han, husband, large_sky, level_lines, me,
  moved_by, post, sketch, sketch_one, sky, small_sky, study, thanks, upright_black,
}
import ../starter
import ./corners { legs }
import ./figure { Figure }
import ./join_remarks { is_copy }
import ./pupil { checked, mistakes, said, told }
import ./remark { Mistake }

expect said([bar(), post()], sketch("4,13 19,11 / 11,2 12,22")).is_empty()

test "a backward stroke is called backward, and nothing else" {
  expect said([bar(), post()], [bar().reversed(), post()])
    == ["Stroke 1 is backward. It starts at the left and goes right."]
}

test "strokes out of turn are called that, and nothing else" {
  expect checked([bar(), post()], [post(), bar()]).map(remark => (remark.drawn, remark.text())) == [
    ([1], "Stroke 1 is out of turn. It comes before stroke 2."),
    ([0], "Stroke 2 is out of turn. It comes after stroke 1."),
  ]
}

test "missing and extra strokes are named" {
  expect said([bar(), post()], [bar(), sketch_one("1,1 3,3")])
    == ["Stroke 2 is missing. It starts at the top and goes down.", "Your stroke 2 is extra."]
}

test "a wrong shape is set beside the right one" {
  expect said(sketch("5,5 19,5 19,19"), sketch("5,5 10,13 19,19"))
    == ["Stroke 1 has the wrong shape. It goes right, then down. Yours goes down-right in a curve."]
}

const crooked_dot = "Stroke 1 has the wrong shape. It goes down-right. Yours goes down."

fn study_with_crooked_dot() -> List<Stroke> { sketch("5,2 5,5") + study()[1..] }

test "a crooked dot is called the wrong shape, and nothing else" {
  expect said(study(), study_with_crooked_dot()) == [crooked_dot]
}

test "a crooked dot is called that though its neighbor isn't an exact copy" {
  attempt = sketch("6,2 6,4 / 11,2 13,5") + study()[2..]
  expect said(study(), attempt) == [crooked_dot]
}

test "a crooked stroke isn't taken for a longer one that has its slope" {
  var attempt = thanks()
  attempt[2] = sketch_one("11,1 12,4")
  expect said(thanks(), attempt)
    == ["Stroke 3 has the wrong shape. Look again at its slope and its proportions."]
}

test "a backward stroke is reported beside a crooked one" {
  var attempt = study_with_crooked_dot()
  attempt[7] = attempt[7].reversed()
  expect said(study(), attempt)
    == [crooked_dot, "Stroke 8 is backward. It starts at the bottom left and goes right."]
}

test "exchanged strokes are reported beside a crooked one" {
  var attempt = study_with_crooked_dot()
  attempt.swap(6, 7)
  expect said(study(), attempt) == [
    crooked_dot,
    "Stroke 7 is out of turn. It comes before stroke 8.",
    "Stroke 8 is out of turn. It comes after stroke 7.",
  ]
}

test "a shaky 黑 that's written in order is only told which strokes are crooked" {
  attempt = sketch("""
    6,1 7,11 / 5,2 19,3 18,10 / 9,3 9,7 / 16,4 13,8 / 5,9 18,10 / 13,1 11,15 / 4,14 18,12 /
    1,15 23,16 / 4,19 4,23 / 8,18 10,22 / 14,20 16,23 / 20,18 22,23
    """)
  expect mistakes(upright_black(), attempt) == [:misshapen(2), :misshapen(8)]
}

test "a crooked dot is called that though another stroke is left out" {
  expect mistakes(study(), study_with_crooked_dot()[..7]) == [:misshapen(0), :missing(7)]
}

test "a crooked dot is called that though a stroke is added" {
  attempt = study_with_crooked_dot() + sketch("20,20 22,22")
  expect mistakes(study(), attempt) == [:misshapen(0), :extra(8)]
}

test "backward and exchanged strokes are reported beside two crooked ones" {
  var attempt = study_with_crooked_dot()
  attempt[2] = sketch_one("18,1 19,6")
  attempt[5] = attempt[5].reversed()
  attempt.swap(6, 7)
  expect mistakes(study(), attempt)
    == [:misshapen(0), :misshapen(2), :backward(5), :out_of_turn(6, 7), :out_of_turn(7, 6)]
}

test "two strokes that sit on hers with each other's shapes are both crooked" {
  model = sketch("4,10 8,10 / 12,8 12,12")
  attempt = sketch("6,8 6,12 / 10,10 14,10")
  expect mistakes(model, attempt) == [:misshapen(0), :misshapen(1)]
}

test "a stroke that's left out isn't missing while a crooked one has its shape" {
  var attempt = study_with_crooked_dot()
  _ = attempt.remove(3)
  expect said(study(), attempt) == [
    "Stroke 1 is missing. It starts at the top left and goes down-right.",
    "Stroke 4 is out of turn. It comes after stroke 2.",
    "Stroke 4 is too high.",
  ]
}

test "a 三 that's a line too low is only too low, though two of its lines sit on hers" {
  three = level_lines([4, 9, 14])
  expect said(three, moved_by(three, 0, 5))
    == ["Stroke 1 is too low.", "Stroke 2 is too low.", "Stroke 3 is too low."]
}

test "alike dots that really are exchanged are out of turn" {
  var attempt = study()
  attempt.swap(0, 1)
  expect said(study(), attempt) == [
    "Stroke 1 is out of turn. It comes before stroke 2.",
    "Stroke 2 is out of turn. It comes after stroke 1.",
  ]
}

test "exchanged lines are out of turn though one lands on the other's place" {
  two = sketch("4,4 20,4 / 4,9 20,9")
  expect said(two, sketch("4,14 20,14 / 4,9 20,9")) == [
    "Stroke 1 is out of turn. It comes before stroke 2.",
    "Stroke 1 is too low.",
    "Stroke 2 is out of turn. It comes after stroke 1.",
    "Stroke 2 is too low.",
  ]
}

test "two lines that tilt into each other's places count as exchanged" {
  model = sketch("5,13 19,13 / 2,16 22,16")
  attempt = sketch("5,13 19,17 / 2,16 22,10")
  expect mistakes(model, attempt).filter(mistake => mistake is not :inexact(_)) == [
    :out_of_turn(0, 1),
    :out_of_turn(1, 0),
    :misjoined(Pair { later: 1, earlier: 0 }, :should_not_cross),
  ]
}

test "a small 三 that's drawn far too low is out of turn only if it was" {
  three = level_lines([2, 6, 10])
  low = moved_by(three, 0, 8)
  expect said(three, low)
    == ["Stroke 1 is too low.", "Stroke 2 is too low.", "Stroke 3 is too low."]
  expect said(three, [low[2], low[0], low[1]])
    .has("Stroke 3 is out of turn. It comes after stroke 1.")
}

test "a backward stroke of a 木 that's drawn in the other half isn't called missing" {
  tree = geometry.squeeze(starter.library().strokes(4), area(1, 1, 12, 23))
  attempt = moved_by(tree, 10, 0).map(stroke => stroke.reversed())
  expect mistakes(tree, attempt).filter(mistake => mistake is not :inexact(_))
    == [:backward(0), :backward(1), :backward(2), :backward(3)]
}

test "a stroke that goes out and straight back is right from either end" {
  points = each<List<(Int, Int)>>([(0, 0), (101, 0), (0, 0)], [(0, 0), (101, 0), (101, 1), (0, 1)])
  there_and_back = Stroke { points: points.map(((x, y)) => Point { x, y }) }
  expect said([there_and_back], [there_and_back.reversed()]).is_empty()
}

test "the narrowest fold is only backward from its other end" {
  fold = Stroke { points: [(0, 0), (101, 0), (0, 1)].map(((x, y)) => Point { x, y }) }
  expect mistakes([fold], [fold.reversed()]) == [:backward(0)]
}

test "specks that are too close to tell apart may be drawn in either order" {
  specks = [[(0, 1), (1, 0), (0, 0), (0, 2)], [(1, 0), (2, 1), (0, 0), (0, 2)]].map(
    points => Stroke { points: points.map(((x, y)) => Point { x, y }) }
  )
  expect said(specks, specks.reversed()) == []
}

fn on_grid(point: Point) -> Point {
  Point { x: (point.x + step / 2) / step * step, y: (point.y + step / 2) / step * step }
}

fn grid_copy(stroke: Stroke) -> Stroke {
  Stroke {
    points: (legs(Figure(stroke)).map(leg => leg.stroke.start()) + [stroke.end()]).map(on_grid),
  }
}

test "squeezed and curved characters can be got right with straight lines on the pen's grid" {
  library = starter.library()
  for id, _ in library.drawings {
    model = library.strokes(id)
    expect said(model, model.map(grid_copy)) == []
  }
}

test "the nearest copy on the pen's grid never turns the wrong way, however it's squeezed" {
  (width, height) = (each(8, 11, 15, 24), each(8, 11, 15, 24))
  for character in characters() {
    model = geometry.squeeze(character, area(0, 0, width, height))
    expect not said(model, model.map(grid_copy)).any(text => text.contains("wrong way"))
  }
}

test "the model's strokes are never called missing or extra, however they're drawn" (
  strokes: List<(Stroke, Bool, u8)>,
) {
  model = strokes.map(each => each.0)
  attempt = strokes
    .sorted_by(each => each.2)
    .map(((stroke, is_reversed, _)) => if is_reversed { stroke.reversed() } else { stroke })
  for text in said(model, attempt) {
    expect text.contains("is backward") or text.contains("is out of turn")
  }
}

test "any attempt can be explained" (model: List<Stroke>, attempt: List<Stroke>) {
  texts = said(model, attempt)
  expect model.size - texts.count(text => text.contains("missing"))
    == attempt.size - texts.count(text => text.contains("extra"))
}

test "夫 isn't accepted for 天, nor 天 for 夫" {
  expect checked(sky(), husband()).map(remark => (remark.drawn, remark.text()))
    == [([2, 0], "Stroke 3 shouldn't cross stroke 1.")]
  expect said(husband(), sky()) == ["Stroke 3 should cross stroke 1."]
}

test "八 isn't accepted for 人, nor 人 for 八" {
  person = sketch("12,3 10,13~ 3,21 / 11,10 15,17~ 21,21")
  eight = sketch("10,5 8,14~ 3,21 / 14,6 16,15~ 21,21")
  expect said(person, eight) == ["Stroke 2 should touch stroke 1."]
  expect said(eight, person) == ["Stroke 2 shouldn't touch stroke 1."]
}

test "力 isn't accepted for 刀, nor 由 for 田" {
  hook = "4,7 19,7 18,21 15,19"
  expect said(sketch("{hook} / 11,7 10,14 4,21"), sketch("{hook} / 11,3 10,14 4,21"))
    == ["Stroke 2 shouldn't cross stroke 1."]
  [field, reason] = [7, 3].map(
    top => sketch("4,7 4,21 / 4,7 20,7 20,21 / 4,14 20,14 / 12,{top} 12,21 / 4,21 20,21")
  ) else panic("there are two")
  expect said(field, reason) == ["Stroke 4 shouldn't cross stroke 2."]
}

test "a tiny 夫 passes for a tiny 天" {
  tiny = area(0, 0, 10, 10)
  expect said(geometry.squeeze(sky(), tiny), geometry.squeeze(husband(), tiny)).is_empty()
}

fn upright_from(top: Int) -> List<Stroke> { sketch("4,8 20,8 / 12,{top} 12,20") }

test "a join may be two steps off, but not three" {
  expect said(upright_from(8), upright_from(each(6, 10))).is_empty()
  expect said(upright_from(8), upright_from(5)) == ["Stroke 2 shouldn't cross stroke 1."]
  expect said(upright_from(8), upright_from(11)) == ["Stroke 2 should touch stroke 1."]
}

test "strokes that are backward or out of turn are checked for joins, by her numbers" {
  his = husband()
  attempt = [his[0], his[2].reversed(), his[1], his[3]]
  expect said(sky(), attempt) == [
    "Stroke 2 is out of turn. It comes before stroke 3.",
    "Stroke 3 is backward. It starts at the top and goes down-left in a curve.",
    "Stroke 3 is out of turn. It comes after stroke 2.",
    "Stroke 3 shouldn't cross stroke 1.",
  ]
  expect checked(sky(), attempt)[3].drawn == [1, 0]
}

test "missing, misshapen and extra strokes take no part in joins" {
  expect mistakes(sky(), husband()[1..]) == [:missing(0)]
  expect mistakes(sky(), sketch("7,2 17,10") + husband()[1..]) == [:misshapen(0)]
  expect mistakes(sky(), sky() + sketch("7,2 7,22")) == [:extra(4)]
}

test "remarks about joins come last, sorted by their numbers" {
  attempt = husband()[..3] + sketch("15,15 22,22")
  expect said(sky(), attempt) == [
    "Stroke 4 is too short.",
    "Stroke 3 shouldn't cross stroke 1.",
    "Stroke 4 should touch stroke 2.",
    "Stroke 4 should touch stroke 3.",
  ]
  expect said(sky(), husband() + sketch("1,23 1,20"))
    == ["Your stroke 5 is extra.", "Stroke 3 shouldn't cross stroke 1."]
}

test "a copy of a character gets no remark about a join, in any order and direction" (
  choices: [(Bool, u8); 12],
) {
  for model in characters() + [sky(), husband()] {
    attempt = List
      .filled_by(model.size, i => i)
      .sorted_by(i => choices[i].1)
      .map(i => if choices[i].0 { model[i].reversed() } else { model[i] })
    expect not mistakes(model, attempt).any(mistake => mistake is :misjoined(_, _))
  }
}

test "a copy gets no remark about a join, even if matching can't tell two of her strokes apart" {
  // They're so long that their hooks fall between the places where shapes are compared.
  zigzag = "0,0 24,0 0,2 24,4 0,6 24,8 0,10 12,12 12,22"
  model = sketch("{zigzag} 9,22 / {zigzag} 15,22 / 3,22 9,22")
  last = each(model[2], model[2].reversed())
  expect not mistakes(model, [model[1], model[0], last]).any(mistake => mistake is :misjoined(_, _))
}

test "an attempt isn't a copy if it has one of her strokes too often, or too seldom" {
  (level, upright) = (Figure(bar()), Figure(post()))
  expect is_copy([level, level, upright], [upright.reversed(), level, level.reversed()])
  expect not is_copy([level, level, upright], [level, upright, upright])
  expect not is_copy([level, upright], [level]) and not is_copy([level], [level, upright])
}

const too_small = "Your character is too small."

fn ten() -> List<Stroke> { sketch("4,12 20,12 / 12,4 12,20") }

test "a small 天 is only too small, wherever it is" {
  attempt = moved_by(small_sky(), each(-1..=13), each(-3, 0, 5, 12, 13))
  expect checked(large_sky(), attempt).map(remark => (remark.drawn, remark.text()))
    == [([], too_small)]
}

test "a small 士 isn't accepted for 土" {
  earth = sketch("6,10 18,10 / 12,4 12,20 / 2,20 22,20")
  scholar = sketch("1,5 11,5 / 6,2 6,10 / 3,10 9,10")
  expect checked(earth, scholar).map(remark => (remark.drawn, remark.text()))
    == [([], too_small), ([0], "Stroke 1 is too long."), ([2], "Stroke 3 is too short.")]
}

test "a small 夫 has its joins measured at her size" {
  var attempt = small_sky()
  attempt[2] = sketch_one("6,1 6,6 2,11")
  expect said(large_sky(), attempt) == [too_small, "Stroke 3 shouldn't cross stroke 1."]
}

test "a backward stroke of a small 天 is called backward" {
  attempt = small_sky()[..3] + sketch("11,11 6,6")
  expect said(large_sky(), attempt)
    == [too_small, "Stroke 4 is backward. It starts at the middle and goes down-right."]
}

test "a small 天 can have strokes that are out of turn or extra" {
  his = small_sky()
  expect mistakes(large_sky(), [his[1], his[0], his[2], his[3]])
    == [:too_small, :out_of_turn(0, 1), :out_of_turn(1, 0)]
  expect mistakes(large_sky(), his + sketch("1,3 1,5")) == [:too_small, :extra(4)]
}

test "a small 天 that lacks a stroke gets remarks on length and place" {
  expect mistakes(large_sky(), small_sky()[..3]).filter(mistake => mistake is not :inexact(_))
    == [:missing(3)]
  expect said(large_sky(), small_sky()[..3]).has("Stroke 1 is too short.")
}

test "three quarters of her size is large enough, and less isn't" {
  expect said(ten(), sketch("6,12 18,12 / 12,6 12,18")).is_empty()
  expect said(ten(), sketch("7,12 18,12 / 12,7 12,18")) == [too_small]
}

test "a flat character that has her size isn't too small" {
  expect said(ten(), sketch("4,12 20,12 / 12,9 12,15")) == ["Stroke 2 is too short."]
}

test "a dot of half her size is right, since it's only two steps short" {
  expect said(sketch("10,10 14,14"), sketch("11,11 13,13")).is_empty()
}

test "a small stroke is judged inside the square, though hers is near the edge" {
  expect said(sketch("4,2 20,2"), sketch("12,8 12,16"))
    == [too_small, "Stroke 1 has the wrong shape. It goes right. Yours goes down."]
}

test "nothing is said of the size of an attempt that's empty or too large" {
  expect mistakes(ten(), []) == [:missing(0), :missing(1)]
  expect said(sketch("8,12 16,12 / 12,8 12,16"), ten())
    == ["Stroke 1 is too long.", "Stroke 2 is too long."]
}

test "a small copy of a curve is only too small, though the pen rounds it differently" {
  (hers, his) = each(
    ("10,6 14,8~ 2,2", "6,4 8,5~ 2,2"),
    ("12,4 12,10~ 14,4 / 12,4 10,14~ 2,20", "7,3 7,6~ 8,3 / 7,3 6,8~ 2,11"),
    ("20,8 8,8~ 20,20 / 8,11 17,17~ 17,11", "8,4 4,4~ 8,8 / 4,5 7,7~ 7,5"),
  )
  expect said(sketch(hers), sketch(his)) == [too_small]
}

type Cell = Int where 0 <= it <= 4
data Pin { x: Cell, y: Cell, is_curved: Bool }

// Draws with the pen. Each stroke starts beyond the pins' cells, so that it can't be a point.
fn penned(paths: [[Pin; 3]], scale: Int, left: Int, top: Int) -> List<Stroke> {
  paths.flat_map(path => {
    words = path.map(pin => {
      bend = if pin.is_curved { "~" } else { "" }
      "{left + pin.x * scale},{top + pin.y * scale}{bend}"
    })

    sketch("{left + 5 * scale},{top} {words.join(" ")}")
  })
}

test "any small copy that's drawn with the pen is only too small, wherever it is" (
  first: [Pin; 3],
  rest: List<[Pin; 3]>,
  left: Cell,
  top: Cell,
) {
  // The first stroke sets the size, and the margins keep the edges from flattening a curve.
  paths = [[Pin { x: 0, y: 4, is_curved: false }; 3], first][..] + rest
  expect said(penned(paths, 3, 4, 6), penned(paths, each(1, 2), 3 + 2 * left, 3 + 2 * top))
    == [too_small]
}

test "an unfinished character isn't too small" {
  three = sketch("6,5 18,5 / 7,12 17,12 / 3,20 21,20")
  expect mistakes(three, three[..2]) == [:missing(2)]
}

test "a first stroke that's like another one turned round isn't called backward" {
  expect mistakes(me(), me()[..1])
    == [:missing(1), :missing(2), :missing(3), :missing(4), :missing(5), :missing(6)]
}

test "a small character isn't enlarged if a stroke that's in its place would then be backward" {
  hers = sketch("21,17 22,5 / 12,12 13,17 / 15,21 15,5")
  expect mistakes(hers, sketch("21,13 22,9 / 12,14 13,15 / 15,16 15,10"))
    == [:too_small, :inexact(0), :misshapen(1), :inexact(2)]
}

fn is_about_order(mistake: Mistake) -> Bool { mistake is :backward(_) | :out_of_turn(_, _) }

test "no run of her own strokes is called backward or out of turn, however small it is" {
  for model in characters() {
    for start in 0..model.size {
      for end in start..=model.size {
        expect mistakes(model, model[start..end]).filter(is_about_order) == []
      }
    }
  }
}

test "a backward or exchanged stroke of an unfinished character is reported as that" {
  for model in characters() {
    for count in 1..=model.size {
      expect mistakes(model, [model[0].reversed()][..] + model[1..count]).filter(is_about_order)
        == [:backward(0)]
      if count == 1 { continue }
      expect mistakes(model, [model[1], model[0]][..] + model[2..count]).filter(is_about_order)
        == [:out_of_turn(0, 1), :out_of_turn(1, 0)]
    }
  }
}

test "a pupil who traces the first stroke of 亻 is only told that the second is missing" {
  expect told("8,2 6,8~ 2,13 / 6,8 6,22", "8,2 6,8~ 2,13") == ["Stroke 2 is missing."]
}

test "the first dots of 汉 are judged where he drew them" {
  hers = curved_han()
  expect mistakes(hers, hers[..2]) == [:missing(2), :missing(3), :missing(4)]
  expect mistakes(hers, [hers[0], hers[1].reversed()])
    == [:backward(1), :missing(2), :missing(3), :missing(4)]
}

test "a first stroke of 我 that's two steps low is still the first" {
  expect mistakes(me(), sketch("11,4 3,7"))
    == [:missing(1), :missing(2), :missing(3), :missing(4), :missing(5), :missing(6)]
}

test "a small 十 is only too small once it has both of its strokes" {
  hers = "4,12 20,12 / 12,4 12,20"
  expect told(hers, "8,12 16,12") == ["Stroke 1 is too short.", "Stroke 2 is missing."]
  expect told(hers, "8,12 16,12 / 12,8 12,16") == [too_small]
}

test "a pupil who traces some of her strokes, from either end, is told just which he left out" (
  choices: [(Bool, Bool); 12],
) {
  for model in characters() {
    var attempt = List<Stroke>(), due = List<Mistake>()
    for taught, stroke in model {
      (is_left_out, is_reversed) = choices[taught]
      if is_left_out {
        due.push(:missing(taught))
      } else {
        attempt.push(if is_reversed { stroke.reversed() } else { stroke })
        if is_reversed { due.push(:backward(taught)) }
      }
    }

    expect mistakes(model, attempt) == due
  }
}

test "a traced stroke of an unfinished character isn't missing, though the others are crooked" {
  expect not mistakes(study(), sketch("5,1 5,3 / 11,1 13,5 / 21,3 17,5")).has(:missing(1))
  expect not mistakes(black(), sketch("5,2 6,10 / 3,3 16,3 17,10 / 7,5 12,4")).has(:missing(0))
}

test "the narrow fold of 累 is backward just when it's drawn from its other end" {
  hers = "12,10 7,13 13,12"
  expect told(hers, each("13,11 8,14 12,10", "13,11 8,14 11,10")) == ["Stroke 1 is backward."]
  expect told(hers, each("12,10 8,14 13,11", "11,10 8,14 13,11")) == []
}

test "a small 天 isn't said to cross where its third stroke bends on the second" {
  var attempt = sketch("8,6 16,6 / 6,9 17,9 / 12,6 12,9 6,15 / 12,9 17,14")
  expect said(cornered_sky(), attempt) == [too_small]
  attempt[2] = sketch_one("12,4 12,9 6,15")
  expect said(cornered_sky(), attempt) == [too_small, "Stroke 3 shouldn't cross stroke 1."]
}

// It isn't about size, length or place.
fn is_about_form(text: Str) -> Bool { not text.contains("is too") }

test "a small copy of any turn, made on a line, has her corner and her join at any size" {
  // The line sets the sizes, so that enlarging has to round.
  (her_size, his_size) = each((20, 11), (22, 13), (19, 12))
  legs_of_turn = List.filled_by(49, i => (i / 7 - 3, i % 7 - 3)).filter(leg => leg != (0, 0))
  for (x, y) in legs_of_turn {
    for (next_x, next_y) in legs_of_turn {
      hers =
        "0,10 {her_size},10 / {10 + 2 * x},{10 + 2 * y} 10,10 {10 + 2 * next_x},{10 + 2 * next_y}"
      his = "0,5 {his_size},5 / {5 + x},{5 + y} 5,5 {5 + next_x},{5 + next_y}"
      expect told(hers, his).filter(is_about_form) == []
    }
  }
}

test "a small stroke's hooks and direction are judged as they are at just twice the size" {
  (her_size, hers, his_size, his) = each(
    (22, "10,14 9,18 1,13", 13, [(6, 7), (4, 8), (1, 7)]),
    (21, "10,14 3,6 3,4", 9, [(5, 7), (1, 3), (2, 2)]),
    (22, "7,17 11,9 13,9", 14, [(3, 8), (6, 5), (6, 4)]),
    (19, "9,11 18,9 10,10", 12, [(5, 6), (8, 4), (4, 5)]),
  )
  [small, doubled] = [1, 2].map(scale => his.map(((x, y)) => "{scale * x},{scale * y}").join(" "))
    else panic("there are two")
  model = "0,0 {her_size},0 / {hers}"
  expect told(model, "0,0 {his_size},0 / {small}").filter(is_about_form)
    == told(model, "0,0 {her_size},0 / {doubled}").filter(is_about_form)
}

test "己 and 已 pass for each other, but 巳 doesn't pass for 己" {
  [oneself, already, snake] = [11, 7, 4].map(
    top => "5,4 18,4 18,11 / 5,11 18,11 / 5,{top} 5,21 21,21 21,17"
  ) else panic("there are three")
  expect told(oneself, already) == [] and told(already, oneself) == []
  expect told(oneself, snake) == ["Stroke 3 is too high.", "Stroke 3 shouldn't touch stroke 1."]
}

test "one stray dot hides that a character is too small" {
  expect said(large_sky(), small_sky() + sketch("20,20 21,21")) == [
    "Stroke 1 is too short.",
    "Stroke 1 is too far left.",
    "Stroke 2 is too short.",
    "Stroke 2 is too high and too far left.",
    "Stroke 3 is too short.",
    "Stroke 3 is too high and too far left.",
    "Stroke 4 is too short.",
    "Stroke 4 is too high and too far left.",
    "Your stroke 5 is extra.",
  ]
}

test "a small copy gets a false remark if the edge of the square has flattened its curve" {
  hers = "6,4 6,20~ 20,20 20,16 / 18,8 6,12"
  expect told(hers, "2,14 2,22~ 9,22 9,20 / 8,16 2,18") == [too_small]
  expect told(hers, "0,16 0,24~ 7,24 7,22 / 6,18 0,20")
    == [too_small, "Stroke 1 has a corner too many."]
}
