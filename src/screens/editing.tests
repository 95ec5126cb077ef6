import /src/library { Drawing }
import /src/sketches { area, bar, post, through }
import ./user { User }

// A teacher who has just drawn 十, as drawing 1.
fn with_ten() -> User {
  var teacher = User.new(Library.of(Map.of_pairs([(1, Drawing { name: "十" })])))
  teacher.press("\r")
  teacher.draw([bar(), post()])
  teacher
}

test "strokes are kept in the order that they're drawn" {
  var teacher = with_ten()
  teacher.press("↑7 →→ ↓↓↓\r")
  expect teacher.strokes(1) == [bar(), post(), through([(11, 19), (13, 19), (13, 22)])]
  expect teacher.sees("3  right, then down")
}

test "a stroke can be moved in the order, but not past its ends" {
  var teacher = with_ten()
  teacher.press("][[")
  expect teacher.strokes(1) == [post(), bar()]
}

test "a stroke that's drawn again keeps its turn" {
  var teacher = with_ten()
  shorter = through([(6, 10), (18, 10)])
  teacher.press("\tr")
  teacher.draw([shorter, bar()])
  expect teacher.strokes(1) == [shorter, post(), bar()]
}

test "flipping and deleting can be undone" {
  var teacher = with_ten()
  teacher.press("f\x1b[Zx")
  expect teacher.strokes(1) == [post().reversed()]
  teacher.press("uu")
  expect teacher.strokes(1) == [bar(), post()]
  teacher.press("uuuxf[]r\t")
  expect teacher.strokes(1).is_empty()
}

test "Esc drops an unfinished stroke, and then goes back" {
  var teacher = with_ten()
  teacher.press("r →→⎋")
  expect teacher.sees("Drawing 十") and teacher.strokes(1) == [bar(), post()]
  teacher.press("⎋")
  expect teacher.sees("Stroke Order Sheets")
}

test "a component is squeezed into each half of a new character" {
  var teacher = with_ten()
  teacher.press("⎋n艹\ra\r4w\ra\r6w→hh\r")
  expect teacher.sees("3-4  十")
  expect teacher.strokes(2) == [area(1, 1, 11, 23), area(13, 1, 23, 21)].flat_map(
    half => geometry.squeeze([bar(), post()], half)
  )
}

test "a component can be squeezed again, and Esc leaves it as it was" {
  var teacher = with_ten()
  teacher.press("⎋n艹\ra\r\rr↓↓⎋")
  expect teacher.strokes(2) == [bar(), post()]
  teacher.press("r↑\r")
  expect teacher.strokes(2) == [through([(3, 11), (21, 11)]), through([(12, 2), (12, 20)])]
}

test "correcting 木 from inside 林 corrects 林, 森 and 休" {
  var teacher = User.new()
  (id, first_strokes) = each((5, [0, 4][..]), (6, [0, 4, 8][..]), (8, [2][..]))
  var expected = teacher.strokes(id)
  for first in first_strokes { expected.swap(first, first + 1) }
  teacher.press("↓↓↓↓\re]⎋")
  expect teacher.sees("Drawing 林") and teacher.strokes(id) == expected
}

test "a drawing isn't offered the characters that contain it" {
  var teacher = User.new()
  teacher.press("↓↓↓\ra")
  expect teacher.sees("good") and not teacher.sees("woods") and not teacher.sees("forest")
}

test "strokes that are saved as a component stay as they were, and then follow it" {
  var teacher = with_ten()
  (dot, base) = (through([(1, 1), (2, 2)]), through([(2, 21), (22, 21)]))
  teacher.draw([base, dot])
  teacher.press(each("\t\tg↓", "\t\t\tg↑") + "\r丄\r")
  expect teacher.sees("2-3  丄") and teacher.strokes(2) == [post(), base]
  expect teacher.strokes(1) == [bar(), post(), base, dot]
  teacher.press("ef")
  expect teacher.strokes(1) == [bar(), post().reversed(), base, dot]
}

test "the square keeps its size when the pen goes down or a notice appears" {
  var teacher = User.new(size: (80, each(24..32)))
  teacher.press("\r")
  top_edge: Text = teacher.screen.lines()[1]
  teacher.press(each(" ", "e"))
  expect teacher.screen.lines()[1] == top_edge
}
