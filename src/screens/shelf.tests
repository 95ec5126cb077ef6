import ./user { User }

test "the shelf says where a component is used" {
  var teacher = User.new()
  teacher.press("↓↓↓")
  expect teacher.sees("木  mù, tree") and teacher.sees("4 strokes, used in 林 森 休")
}

test "Space puts a character in the lesson, or takes it out" {
  var teacher = User.new()
  teacher.press(" ↓ ")
  expect teacher.app.library.lesson() == [1, 4, 5, 8, 11]
}
