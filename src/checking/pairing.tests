import ../geometry { Point, Stroke }
import ../sketches {
  area, black, characters, curved_han, level_lines, me, moved_by, sketch, sketch_one, study, thanks,
  upright_black,
}
import ../starter
import ./joins { Pair }
import ./pupil { mistakes, said, told }
import ./remark { Mistake }

// Crooked strokes.

const crooked_dot = "Stroke 1 has the wrong shape. It goes down-right. Yours goes down."

fn study_with_crooked_dot() -> List<Stroke> { sketch("5,2 5,5") + study()[1..] }

test "a crooked dot is called the wrong shape, and nothing else" {
  expect said(study(), study_with_crooked_dot()) == [crooked_dot]
}

test "a crooked dot is called that though its neighbor isn't an exact copy" {
  attempt = sketch("6,2 6,4 / 11,2 13,5") + study()[2..]
  expect said(study(), attempt) == [crooked_dot]
}

test "a crooked stroke isn't taken for a longer one that has its slope" {
  var attempt = thanks()
  attempt[2] = sketch_one("11,1 12,4")
  expect said(thanks(), attempt)
    == ["Stroke 3 has the wrong shape. Look again at its slope and its proportions."]
}

test "a backward stroke is reported beside a crooked one" {
  var attempt = study_with_crooked_dot()
  attempt[7] = attempt[7].reversed()
  expect said(study(), attempt)
    == [crooked_dot, "Stroke 8 is backward. It starts at the bottom left and goes right."]
}

test "exchanged strokes are reported beside a crooked one" {
  var attempt = study_with_crooked_dot()
  attempt.swap(6, 7)
  expect said(study(), attempt) == [
    crooked_dot,
    "Stroke 7 is out of turn. It comes before stroke 8.",
    "Stroke 8 is out of turn. It comes after stroke 7.",
  ]
}

test "a shaky 黑 that's written in order is only told which strokes are crooked" {
  attempt = sketch("""
    6,1 7,11 / 5,2 19,3 18,10 / 9,3 9,7 / 16,4 13,8 / 5,9 18,10 / 13,1 11,15 / 4,14 18,12 /
    1,15 23,16 / 4,19 4,23 / 8,18 10,22 / 14,20 16,23 / 20,18 22,23
    """)
  expect mistakes(upright_black(), attempt) == [:misshapen(2), :misshapen(8)]
}

test "a crooked dot is called that though another stroke is left out" {
  expect mistakes(study(), study_with_crooked_dot()[..7]) == [:misshapen(0), :missing(7)]
}

test "a crooked dot is called that though a stroke is added" {
  attempt = study_with_crooked_dot() + sketch("20,20 22,22")
  expect mistakes(study(), attempt) == [:misshapen(0), :extra(8)]
}

test "backward and exchanged strokes are reported beside two crooked ones" {
  var attempt = study_with_crooked_dot()
  attempt[2] = sketch_one("18,1 19,6")
  attempt[5] = attempt[5].reversed()
  attempt.swap(6, 7)
  expect mistakes(study(), attempt)
    == [:misshapen(0), :misshapen(2), :backward(5), :out_of_turn(6, 7), :out_of_turn(7, 6)]
}

test "two strokes that sit on hers with each other's shapes are both crooked" {
  model = sketch("4,10 8,10 / 12,8 12,12")
  attempt = sketch("6,8 6,12 / 10,10 14,10")
  expect mistakes(model, attempt) == [:misshapen(0), :misshapen(1)]
}

test "a stroke that's left out isn't missing while a crooked one has its shape" {
  var attempt = study_with_crooked_dot()
  _ = attempt.remove(3)
  expect said(study(), attempt) == [
    "Stroke 1 is missing. It starts at the top left and goes down-right.",
    "Stroke 4 is out of turn. It comes after stroke 2.",
    "Stroke 4 is too high.",
  ]
}

// Strokes that are moved or exchanged.

test "a 三 that's a line too low is only too low, though two of its lines sit on hers" {
  three = level_lines([4, 9, 14])
  expect said(three, moved_by(three, 0, 5))
    == ["Stroke 1 is too low.", "Stroke 2 is too low.", "Stroke 3 is too low."]
}

test "a small 三 that's drawn far too low is out of turn only if it was" {
  three = level_lines([2, 6, 10])
  low = moved_by(three, 0, 8)
  expect said(three, low)
    == ["Stroke 1 is too low.", "Stroke 2 is too low.", "Stroke 3 is too low."]
  expect said(three, [low[2], low[0], low[1]])
    .has("Stroke 3 is out of turn. It comes after stroke 1.")
}

test "a backward stroke of a 木 that's drawn in the other half isn't called missing" {
  tree = geometry.squeeze(starter.library().strokes(4), area(1, 1, 12, 23))
  attempt = moved_by(tree, 10, 0).map(stroke => stroke.reversed())
  expect mistakes(tree, attempt).filter(mistake => mistake is not :inexact(_))
    == [:backward(0), :backward(1), :backward(2), :backward(3)]
}

test "alike dots that really are exchanged are out of turn" {
  var attempt = study()
  attempt.swap(0, 1)
  expect said(study(), attempt) == [
    "Stroke 1 is out of turn. It comes before stroke 2.",
    "Stroke 2 is out of turn. It comes after stroke 1.",
  ]
}

test "exchanged lines are out of turn though one lands on the other's place" {
  two = sketch("4,4 20,4 / 4,9 20,9")
  expect said(two, sketch("4,14 20,14 / 4,9 20,9")) == [
    "Stroke 1 is out of turn. It comes before stroke 2.",
    "Stroke 1 is too low.",
    "Stroke 2 is out of turn. It comes after stroke 1.",
    "Stroke 2 is too low.",
  ]
}

test "two lines that tilt into each other's places count as exchanged" {
  model = sketch("5,13 19,13 / 2,16 22,16")
  attempt = sketch("5,13 19,17 / 2,16 22,10")
  expect mistakes(model, attempt).filter(mistake => mistake is not :inexact(_)) == [
    :out_of_turn(0, 1),
    :out_of_turn(1, 0),
    :misjoined(Pair { later: 1, earlier: 0 }, :should_not_cross),
  ]
}

test "specks that are too close to tell apart may be drawn in either order" {
  specks = [[(0, 1), (1, 0), (0, 0), (0, 2)], [(1, 0), (2, 1), (0, 0), (0, 2)]].map(
    points => Stroke { points: points.map(((x, y)) => Point { x, y }) }
  )
  expect said(specks, specks.reversed()) == []
}

// Unfinished characters.

test "a pupil who traces the first stroke of 亻 is only told that the second is missing" {
  expect told("8,2 6,8~ 2,13 / 6,8 6,22", "8,2 6,8~ 2,13") == ["Stroke 2 is missing."]
}

test "the first dots of 汉 are judged where he drew them" {
  hers = curved_han()
  expect mistakes(hers, hers[..2]) == [:missing(2), :missing(3), :missing(4)]
  expect mistakes(hers, [hers[0], hers[1].reversed()])
    == [:backward(1), :missing(2), :missing(3), :missing(4)]
}

test "a first stroke that's like another one turned round isn't called backward" {
  expect mistakes(me(), me()[..1])
    == [:missing(1), :missing(2), :missing(3), :missing(4), :missing(5), :missing(6)]
}

test "a first stroke of 我 that's two steps low is still the first" {
  expect mistakes(me(), sketch("11,4 3,7"))
    == [:missing(1), :missing(2), :missing(3), :missing(4), :missing(5), :missing(6)]
}

fn is_about_order(mistake: Mistake) -> Bool { mistake is :backward(_) | :out_of_turn(_, _) }

test "no run of her own strokes is called backward or out of turn, however small it is" {
  for model in characters() {
    for start in 0..model.size {
      for end in start..=model.size {
        expect mistakes(model, model[start..end]).filter(is_about_order) == []
      }
    }
  }
}

test "a backward or exchanged stroke of an unfinished character is reported as that" {
  for model in characters() {
    for count in 1..=model.size {
      expect mistakes(model, [model[0].reversed()][..] + model[1..count]).filter(is_about_order)
        == [:backward(0)]
      if count == 1 { continue }
      expect mistakes(model, [model[1], model[0]][..] + model[2..count]).filter(is_about_order)
        == [:out_of_turn(0, 1), :out_of_turn(1, 0)]
    }
  }
}

test "a pupil who traces some of her strokes, from either end, is told just which he left out" (
  choices: [(Bool, Bool); 12],
) {
  for model in characters() {
    var attempt = List<Stroke>(), due = List<Mistake>()
    for taught, stroke in model {
      (is_left_out, is_reversed) = choices[taught]
      if is_left_out {
        due.push(:missing(taught))
      } else {
        attempt.push(if is_reversed { stroke.reversed() } else { stroke })
        if is_reversed { due.push(:backward(taught)) }
      }
    }

    expect mistakes(model, attempt) == due
  }
}

test "a traced stroke of an unfinished character isn't missing, though the others are crooked" {
  expect not mistakes(study(), sketch("5,1 5,3 / 11,1 13,5 / 21,3 17,5")).has(:missing(1))
  expect not mistakes(black(), sketch("5,2 6,10 / 3,3 16,3 17,10 / 7,5 12,4")).has(:missing(0))
}
