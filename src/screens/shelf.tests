import /src/sketches { bar }
import /src/starter
import ./user { User }

test "the shelf says where a component is used" {
  var teacher = User.new()
  teacher.press("↓↓↓")
  expect teacher.sees("木  mù, tree") and teacher.sees("4 strokes, used in 林 森 休")
}

test "Space puts a character in the lesson, or takes it out" {
  var teacher = User.new()
  teacher.press(" ↓ ")
  expect teacher.app.library.lesson() == [1, 4, 5, 8, 11]
}

test "a new character is named, drawn and in the lesson" {
  var teacher = User.new(Library.empty())
  teacher.press("n \r")
  expect teacher.sees("It needs a name.")
  teacher.press("一\tyī, one\r")
  teacher.draw([bar()])
  expect teacher.sees("Drawing 一  yī, one")
  expect teacher.app.library.lesson() == [1] and teacher.strokes(1) == [bar()]
}

test "renaming a component leaves the characters that use it as they were" {
  var teacher = User.new()
  woods = teacher.strokes(5)
  teacher.press("↓↓↓r⌫mu\r")
  expect teacher.sees("mu  mù, tree") and teacher.strokes(5) == woods
  expect teacher.app.library.lesson() == starter.library().lesson()
}

test "deleting asks first, and spares a component that's in use" {
  var teacher = User.new()
  teacher.press("x⎋")
  expect teacher.sees("three")
  teacher.press("xy")
  expect not teacher.sees("three")
  teacher.press("↓↓xy")
  expect teacher.sees("tree") and teacher.sees("Not done: other drawings use it.")
}
