import /src/library { Drawing }
import /src/sketches { bar, post, through }
import ./user { User }

// A teacher who has just drawn 十, as drawing 1.
fn with_ten() -> User {
  var teacher = User.new(Library.of(Map.of_pairs([(1, Drawing { name: "十" })])))
  teacher.press("\r")
  teacher.draw([bar(), post()])
  teacher
}

test "strokes are kept in the order that they're drawn" {
  var teacher = with_ten()
  teacher.press("↑7 →→ ↓↓↓\r")
  expect teacher.strokes(1) == [bar(), post(), through([(11, 19), (13, 19), (13, 22)])]
  expect teacher.sees("3  right, then down")
}

test "a stroke can be moved in the order, but not past its ends" {
  var teacher = with_ten()
  teacher.press("][[")
  expect teacher.strokes(1) == [post(), bar()]
}

test "a stroke that's drawn again keeps its turn" {
  var teacher = with_ten()
  shorter = through([(6, 10), (18, 10)])
  teacher.press("\tr")
  teacher.draw([shorter, bar()])
  expect teacher.strokes(1) == [shorter, post(), bar()]
}

test "flipping and deleting can be undone" {
  var teacher = with_ten()
  teacher.press("f\x1b[Zx")
  expect teacher.strokes(1) == [post().reversed()]
  teacher.press("uu")
  expect teacher.strokes(1) == [bar(), post()]
  teacher.press("uuuxf[]r\t")
  expect teacher.strokes(1).is_empty()
}

test "Esc drops an unfinished stroke, and then goes back" {
  var teacher = with_ten()
  teacher.press("r →→⎋")
  expect teacher.sees("Drawing 十") and teacher.strokes(1) == [bar(), post()]
  teacher.press("⎋")
  expect teacher.sees("Stroke Order Sheets")
}
