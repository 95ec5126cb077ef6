import ../sketches { area, bar, characters, husband, post, sketch, sky }
import ./pupil { checked, mistakes, said, told }

test "夫 isn't accepted for 天, nor 天 for 夫" {
  expect checked(sky(), husband()).map(remark => (remark.drawn, remark.text()))
    == [([2, 0], "Stroke 3 shouldn't cross stroke 1.")]
  expect said(husband(), sky()) == ["Stroke 3 should cross stroke 1."]
}

test "八 isn't accepted for 人, nor 人 for 八" {
  person = sketch("12,3 10,13~ 3,21 / 11,10 15,17~ 21,21")
  eight = sketch("10,5 8,14~ 3,21 / 14,6 16,15~ 21,21")
  expect said(person, eight) == ["Stroke 2 should touch stroke 1."]
  expect said(eight, person) == ["Stroke 2 shouldn't touch stroke 1."]
}

test "力 isn't accepted for 刀, nor 由 for 田" {
  hook = "4,7 19,7 18,21 15,19"
  expect said(sketch("{hook} / 11,7 10,14 4,21"), sketch("{hook} / 11,3 10,14 4,21"))
    == ["Stroke 2 shouldn't cross stroke 1."]
  [field, reason] = [7, 3].map(
    top => sketch("4,7 4,21 / 4,7 20,7 20,21 / 4,14 20,14 / 12,{top} 12,21 / 4,21 20,21")
  ) else panic("there are two")
  expect said(field, reason) == ["Stroke 4 shouldn't cross stroke 2."]
}

test "己 and 已 pass for each other, but 巳 doesn't pass for 己" {
  [oneself, already, snake] = [11, 7, 4].map(
    top => "5,4 18,4 18,11 / 5,11 18,11 / 5,{top} 5,21 21,21 21,17"
  ) else panic("there are three")
  expect told(oneself, already) == [] and told(already, oneself) == []
  expect told(oneself, snake) == ["Stroke 3 is too high.", "Stroke 3 shouldn't touch stroke 1."]
}

test "a tiny 夫 passes for a tiny 天" {
  tiny = area(0, 0, 10, 10)
  expect said(geometry.squeeze(sky(), tiny), geometry.squeeze(husband(), tiny)).is_empty()
}

fn upright_from(top: Int) -> List<Stroke> { sketch("4,8 20,8 / 12,{top} 12,20") }

test "a join may be two steps off, but not three" {
  expect said(upright_from(8), upright_from(each(6, 10))).is_empty()
  expect said(upright_from(8), upright_from(5)) == ["Stroke 2 shouldn't cross stroke 1."]
  expect said(upright_from(8), upright_from(11)) == ["Stroke 2 should touch stroke 1."]
}

test "strokes that are backward or out of turn are checked for joins, by her numbers" {
  his = husband()
  attempt = [his[0], his[2].reversed(), his[1], his[3]]
  expect said(sky(), attempt) == [
    "Stroke 2 is out of turn. It comes before stroke 3.",
    "Stroke 3 is backward. It starts at the top and goes down-left in a curve.",
    "Stroke 3 is out of turn. It comes after stroke 2.",
    "Stroke 3 shouldn't cross stroke 1.",
  ]
  expect checked(sky(), attempt)[3].drawn == [1, 0]
}

test "missing, misshapen and extra strokes take no part in joins" {
  expect mistakes(sky(), husband()[1..]) == [:missing(0)]
  expect mistakes(sky(), sketch("7,2 17,10") + husband()[1..]) == [:misshapen(0)]
  expect mistakes(sky(), sky() + sketch("7,2 7,22")) == [:extra(4)]
}

test "remarks about joins come last, sorted by their numbers" {
  attempt = husband()[..3] + sketch("15,15 22,22")
  expect said(sky(), attempt) == [
    "Stroke 4 is too short.",
    "Stroke 3 shouldn't cross stroke 1.",
    "Stroke 4 should touch stroke 2.",
    "Stroke 4 should touch stroke 3.",
  ]
  expect said(sky(), husband() + sketch("1,23 1,20"))
    == ["Your stroke 5 is extra.", "Stroke 3 shouldn't cross stroke 1."]
}

// A copy of her strokes.

test "a copy of a character gets no remark about a join, in any order and direction" (
  choices: [(Bool, u8); 12],
) {
  for model in characters() + [sky(), husband()] {
    attempt = List
      .filled_by(model.size, i => i)
      .sorted_by(i => choices[i].1)
      .map(i => if choices[i].0 { model[i].reversed() } else { model[i] })
    expect not mistakes(model, attempt).any(mistake => mistake is :misjoined(_, _))
  }
}

test "a copy gets no remark about a join, even if matching can't tell two of her strokes apart" {
  // They're so long that their hooks fall between the places where shapes are compared.
  zigzag = "0,0 24,0 0,2 24,4 0,6 24,8 0,10 12,12 12,22"
  model = sketch("{zigzag} 9,22 / {zigzag} 15,22 / 3,22 9,22")
  last = each(model[2], model[2].reversed())
  expect not mistakes(model, [model[1], model[0], last]).any(mistake => mistake is :misjoined(_, _))
}

test "an attempt isn't a copy if it has one of her strokes too often, or too seldom" {
  (level, upright) = (Figure(bar()), Figure(post()))
  expect is_copy([level, level, upright], [upright.reversed(), level, level.reversed()])
  expect not is_copy([level, level, upright], [level, upright, upright])
  expect not is_copy([level, upright], [level]) and not is_copy([level], [level, upright])
}
