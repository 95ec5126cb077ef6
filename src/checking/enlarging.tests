import ../sketches { cornered_sky, large_sky, moved_by, sketch, sketch_one, small_sky }
import ./pupil { checked, mistakes, said, told }

const too_small = "Your character is too small."

// What counts as too small.

fn ten() -> List<Stroke> { sketch("4,12 20,12 / 12,4 12,20") }

test "three quarters of her size is large enough, and less isn't" {
  expect said(ten(), sketch("6,12 18,12 / 12,6 12,18")).is_empty()
  expect said(ten(), sketch("7,12 18,12 / 12,7 12,18")) == [too_small]
}

test "a flat character that has her size isn't too small" {
  expect said(ten(), sketch("4,12 20,12 / 12,9 12,15")) == ["Stroke 2 is too short."]
}

test "a dot of half her size is right, since it's only two steps short" {
  expect said(sketch("10,10 14,14"), sketch("11,11 13,13")).is_empty()
}

test "nothing is said of the size of an attempt that's empty or too large" {
  expect mistakes(ten(), []) == [:missing(0), :missing(1)]
  expect said(sketch("8,12 16,12 / 12,8 12,16"), ten())
    == ["Stroke 1 is too long.", "Stroke 2 is too long."]
}

test "one stray dot hides that a character is too small" {
  expect said(large_sky(), small_sky() + sketch("20,20 21,21")) == [
    "Stroke 1 is too short.",
    "Stroke 1 is too far left.",
    "Stroke 2 is too short.",
    "Stroke 2 is too high and too far left.",
    "Stroke 3 is too short.",
    "Stroke 3 is too high and too far left.",
    "Stroke 4 is too short.",
    "Stroke 4 is too high and too far left.",
    "Your stroke 5 is extra.",
  ]
}

test "an unfinished character isn't too small" {
  three = sketch("6,5 18,5 / 7,12 17,12 / 3,20 21,20")
  expect mistakes(three, three[..2]) == [:missing(2)]
}

test "a small 天 that lacks a stroke gets remarks on length and place" {
  expect mistakes(large_sky(), small_sky()[..3]).filter(mistake => mistake is not :inexact(_))
    == [:missing(3)]
  expect said(large_sky(), small_sky()[..3]).has("Stroke 1 is too short.")
}

test "a small 十 is only too small once it has both of its strokes" {
  hers = "4,12 20,12 / 12,4 12,20"
  expect told(hers, "8,12 16,12") == ["Stroke 1 is too short.", "Stroke 2 is missing."]
  expect told(hers, "8,12 16,12 / 12,8 12,16") == [too_small]
}

// A small copy.

test "a small 天 is only too small, wherever it is" {
  attempt = moved_by(small_sky(), each(-1..=13), each(-3, 0, 5, 12, 13))
  expect checked(large_sky(), attempt).map(remark => (remark.drawn, remark.text()))
    == [([], too_small)]
}

test "a small copy of a curve is only too small, though the pen rounds it differently" {
  (hers, his) = each(
    ("10,6 14,8~ 2,2", "6,4 8,5~ 2,2"),
    ("12,4 12,10~ 14,4 / 12,4 10,14~ 2,20", "7,3 7,6~ 8,3 / 7,3 6,8~ 2,11"),
    ("20,8 8,8~ 20,20 / 8,11 17,17~ 17,11", "8,4 4,4~ 8,8 / 4,5 7,7~ 7,5"),
  )
  expect said(sketch(hers), sketch(his)) == [too_small]
}

test "a small copy gets a false remark if the edge of the square has flattened its curve" {
  hers = "6,4 6,20~ 20,20 20,16 / 18,8 6,12"
  expect told(hers, "2,14 2,22~ 9,22 9,20 / 8,16 2,18") == [too_small]
  expect told(hers, "0,16 0,24~ 7,24 7,22 / 6,18 0,20")
    == [too_small, "Stroke 1 has a corner too many."]
}

type Cell = Int where 0 <= it <= 4
data Pin { x: Cell, y: Cell, is_curved: Bool }

// Draws with the pen. Each stroke starts beyond the pins' cells, so that it can't be a point.
fn penned(paths: [[Pin; 3]], scale: Int, left: Int, top: Int) -> List<Stroke> {
  paths.flat_map(path => {
    words = path.map(pin => {
      bend = if pin.is_curved { "~" } else { "" }
      "{left + pin.x * scale},{top + pin.y * scale}{bend}"
    })

    sketch("{left + 5 * scale},{top} {words.join(" ")}")
  })
}

test "any small copy that's drawn with the pen is only too small, wherever it is" (
  first: [Pin; 3],
  rest: List<[Pin; 3]>,
  left: Cell,
  top: Cell,
) {
  // The first stroke sets the size, and the margins keep the edges from flattening a curve.
  paths = [[Pin { x: 0, y: 4, is_curved: false }; 3], first][..] + rest
  expect said(penned(paths, 3, 4, 6), penned(paths, each(1, 2), 3 + 2 * left, 3 + 2 * top))
    == [too_small]
}

// Any other small attempt is judged at her size.

test "a small 士 isn't accepted for 土" {
  earth = sketch("6,10 18,10 / 12,4 12,20 / 2,20 22,20")
  scholar = sketch("1,5 11,5 / 6,2 6,10 / 3,10 9,10")
  expect checked(earth, scholar).map(remark => (remark.drawn, remark.text()))
    == [([], too_small), ([0], "Stroke 1 is too long."), ([2], "Stroke 3 is too short.")]
}

test "a backward stroke of a small 天 is called backward" {
  attempt = small_sky()[..3] + sketch("11,11 6,6")
  expect said(large_sky(), attempt)
    == [too_small, "Stroke 4 is backward. It starts at the middle and goes down-right."]
}

test "a small 天 can have strokes that are out of turn or extra" {
  his = small_sky()
  expect mistakes(large_sky(), [his[1], his[0], his[2], his[3]])
    == [:too_small, :out_of_turn(0, 1), :out_of_turn(1, 0)]
  expect mistakes(large_sky(), his + sketch("1,3 1,5")) == [:too_small, :extra(4)]
}

test "a small stroke is judged inside the square, though hers is near the edge" {
  expect said(sketch("4,2 20,2"), sketch("12,8 12,16"))
    == [too_small, "Stroke 1 has the wrong shape. It goes right. Yours goes down."]
}

test "a small character isn't enlarged if a stroke that's in its place would then be backward" {
  hers = sketch("21,17 22,5 / 12,12 13,17 / 15,21 15,5")
  expect mistakes(hers, sketch("21,13 22,9 / 12,14 13,15 / 15,16 15,10"))
    == [:too_small, :inexact(0), :misshapen(1), :inexact(2)]
}

test "a small 夫 has its joins measured at her size" {
  var attempt = small_sky()
  attempt[2] = sketch_one("6,1 6,6 2,11")
  expect said(large_sky(), attempt) == [too_small, "Stroke 3 shouldn't cross stroke 1."]
}

test "a small 天 isn't said to cross where its third stroke bends on the second" {
  var attempt = sketch("8,6 16,6 / 6,9 17,9 / 12,6 12,9 6,15 / 12,9 17,14")
  expect said(cornered_sky(), attempt) == [too_small]
  attempt[2] = sketch_one("12,4 12,9 6,15")
  expect said(cornered_sky(), attempt) == [too_small, "Stroke 3 shouldn't cross stroke 1."]
}

// It isn't about size, length or place.
fn is_about_form(text: Str) -> Bool { not text.contains("is too") }

test "a small copy of any turn, made on a line, has her corner and her join at any size" {
  // The line sets the sizes, so that enlarging has to round.
  (her_size, his_size) = each((20, 11), (22, 13), (19, 12))
  legs_of_turn = List.filled_by(49, i => (i / 7 - 3, i % 7 - 3)).filter(leg => leg != (0, 0))
  for (x, y) in legs_of_turn {
    for (next_x, next_y) in legs_of_turn {
      hers =
        "0,10 {her_size},10 / {10 + 2 * x},{10 + 2 * y} 10,10 {10 + 2 * next_x},{10 + 2 * next_y}"
      his = "0,5 {his_size},5 / {5 + x},{5 + y} 5,5 {5 + next_x},{5 + next_y}"
      expect told(hers, his).filter(is_about_form) == []
    }
  }
}

test "a small stroke's hooks and direction are judged as they are at just twice the size" {
  (her_size, hers, his_size, his) = each(
    (22, "10,14 9,18 1,13", 13, [(6, 7), (4, 8), (1, 7)]),
    (21, "10,14 3,6 3,4", 9, [(5, 7), (1, 3), (2, 2)]),
    (22, "7,17 11,9 13,9", 14, [(3, 8), (6, 5), (6, 4)]),
    (19, "9,11 18,9 10,10", 12, [(5, 6), (8, 4), (4, 5)]),
  )
  [small, doubled] = [1, 2].map(scale => his.map(((x, y)) => "{scale * x},{scale * y}").join(" "))
    else panic("there are two")
  model = "0,0 {her_size},0 / {hers}"
  expect told(model, "0,0 {his_size},0 / {small}").filter(is_about_form)
    == told(model, "0,0 {her_size},0 / {doubled}").filter(is_about_form)
}
