import ../sketches { sketch, sky }
import ../starter

// The strokes are all drawn directly in the character.
fn lines(strokes: [Stroke]) -> List<Text> {
  listed(strokes, strokes.map(_ => 0)).map(join => join.text())
}

expect [-101, -100, 100, 101].map(kind_of) == [:apart, :touch, :touch, :cross]
expect lines([]).is_empty()

test "天 has one crossing and three touches" {
  expect lines(sky()) == [
    "Stroke 3 touches stroke 1.",
    "Stroke 3 crosses stroke 2.",
    "Stroke 4 touches stroke 2.",
    "Stroke 4 touches stroke 3.",
  ]
}

test "a corner on a line touches it, and so does a stroke that runs along it" {
  expect lines(sketch(each("4,12 20,12 / 6,4 12,12 18,4", "4,12 16,12 / 8,12 20,12")))
    == ["Stroke 2 touches stroke 1."]
}

test "林 has six joins in each 木, and none where their tips meet" {
  library = starter.library()
  woods = library.strokes(5)
  joins = listed(woods, library.families(5))
  expect joins.map(join => (join.pair.later + 1, join.pair.earlier + 1)) == [0, 4].flat_map(
    first => pairs(4).map(pair => (first + pair.later + 1, first + pair.earlier + 1))
  )
  expect lines(woods).has("Stroke 7 touches stroke 4.")
}

test "strokes that aren't siblings are listed only if they cross" {
  expect listed(sky(), [0, 1, 2, 3]).map(join => join.text()) == ["Stroke 3 crosses stroke 2."]
}

test "overlaps may differ by two and a half steps, and by any amount within one kind" {
  expect fault(0, 250, true) is none and fault(0, 251, true) == :should_not_cross
  expect fault(0, -250, true) is none and fault(0, -251, true) == :should_touch
  expect fault(101, 900, true) is none and fault(-900, -101, true) is none
}

test "only the remarks about crossing apply to strokes that aren't siblings" {
  (cross, touch, apart) = (400, 0, -400)
  changes = [
    (cross, touch),
    (cross, apart),
    (touch, cross),
    (apart, cross),
    (touch, apart),
    (apart, touch),
  ]
  expect changes.map(((hers, his)) => fault(hers, his, true)) == [
    :should_cross,
    :should_cross,
    :should_not_cross,
    :should_not_cross,
    :should_touch,
    :should_not_touch,
  ]
  expect changes.map(((hers, his)) => fault(hers, his, false))
    == [:should_cross, :should_cross, :should_not_cross, :should_not_cross, none, none]
}
