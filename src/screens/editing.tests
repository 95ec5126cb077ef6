import /src/geometry { Point, Stroke }
import /src/library { Drawing }
import /src/sketches { area, bar, post, sketch, sketch_one, sky, through }
import ./user { User }

fn with_ten() -> User { User.who_drew("十", [bar(), post()]) }

test "strokes are kept in the order that they're drawn" {
  var teacher = with_ten()
  teacher.press("↑7 →→ ↓↓↓\r")
  expect teacher.strokes(1) == [bar(), post(), sketch_one("11,19 13,19 13,22")]
  expect teacher.sees("3  right, then down")
}

test "a stroke can be moved in the order, but not past its ends" {
  var teacher = with_ten()
  teacher.press("][[")
  expect teacher.strokes(1) == [post(), bar()]
}

test "a stroke that's drawn again keeps its turn" {
  var teacher = with_ten()
  shorter = sketch_one("6,10 18,10")
  teacher.press("\tr")
  teacher.draw([shorter, bar()])
  expect teacher.strokes(1) == [shorter, post(), bar()]
}

test "flipping and deleting can be undone" {
  var teacher = with_ten()
  teacher.press("f\x1b[Zx")
  expect teacher.strokes(1) == [post().reversed()]
  teacher.press("uu")
  expect teacher.strokes(1) == [bar(), post()]
  teacher.press("uuuxf[]r\t")
  expect teacher.strokes(1).is_empty()
}

test "Esc drops an unfinished stroke, and then goes back" {
  var teacher = with_ten()
  teacher.press("r →→⎋")
  expect teacher.sees("Drawing 十") and teacher.strokes(1) == [bar(), post()]
  teacher.press("⎋")
  expect teacher.sees("Stroke Order Sheets")
}

test "a component is squeezed into each half of a new character" {
  var teacher = with_ten()
  teacher.press("⎋n艹\ra\r4w\ra\r6w→hh\r")
  expect teacher.sees("3-4  十")
  expect teacher.strokes(2) == [area(1, 1, 11, 23), area(13, 1, 23, 21)].flat_map(
    half => geometry.squeeze([bar(), post()], half)
  )
}

test "a component can be squeezed again, and Esc leaves it as it was" {
  var teacher = with_ten()
  teacher.press("⎋n艹\ra\r\rr↓↓⎋")
  expect teacher.strokes(2) == [bar(), post()]
  teacher.press("r↑\r")
  expect teacher.strokes(2) == sketch("3,11 21,11 / 12,2 12,20")
}

test "correcting 木 from inside 林 corrects 林, 森 and 休" {
  var teacher = User.new()
  (id, first_strokes) = each((5, [0, 4][..]), (6, [0, 4, 8][..]), (8, [2][..]))
  var expected = teacher.strokes(id)
  for first in first_strokes { expected.swap(first, first + 1) }
  teacher.press("↓↓↓↓\re]⎋")
  expect teacher.sees("Drawing 林") and teacher.strokes(id) == expected
}

test "a drawing isn't offered the characters that contain it" {
  var teacher = User.new()
  teacher.press("↓↓↓\ra")
  expect teacher.sees("good") and not teacher.sees("woods") and not teacher.sees("forest")
}

test "strokes that are saved as a component stay as they were, and then follow it" {
  var teacher = with_ten()
  (dot, base) = (sketch_one("1,1 2,2"), sketch_one("2,21 22,21"))
  teacher.draw([base, dot])
  teacher.press(each("\t\tg↓", "\t\t\tg↑") + "\r丄\r")
  expect teacher.sees("2-3  丄") and teacher.strokes(2) == [post(), base]
  expect teacher.strokes(1) == [bar(), post(), base, dot]
  teacher.press("ef")
  expect teacher.strokes(1) == [bar(), post().reversed(), base, dot]
}

test "the square keeps its size when the pen goes down or a notice appears" {
  var teacher = User.new(size: (80, each(24..32)))
  teacher.press("\r")
  top_edge: Text = teacher.screen.lines()[1]
  teacher.press(each(" ", "e"))
  expect teacher.screen.lines()[1] == top_edge
}

// The lines of the list, without its scroll bar.
fn joins_shown(teacher: User) -> List<Text> {
  teacher.screen.lines().filter_map(
    line => line.cut_text("Stroke ").1.map(rest => "Stroke {rest.replace("┃", "").trim()}")
  )
}

test "j shows the joins in place of the parts" {
  var teacher = User.who_drew("天", sky())
  expect teacher.sees("j joins") and teacher.sees("Esc back") and teacher.sees("1  right")
  teacher.press("j")
  expect not teacher.sees("1  right")
    and joins_shown(teacher) == [
      "Stroke 3 touches stroke 1.",
      "Stroke 3 crosses stroke 2.",
      "Stroke 4 touches stroke 2.",
      "Stroke 4 touches stroke 3.",
    ]
}

test "j says so if there are no joins" {
  var teacher = User.new()
  teacher.press(each("\rj", "n空\rj"))
  expect teacher.sees("No strokes cross, and none have to touch.")
}

test "j does nothing while the pen is down or a stroke is being redrawn" {
  var teacher = with_ten()
  teacher.press(each(" ", "r"))
  before = copy teacher.screen
  teacher.press("j")
  expect teacher.screen == before
}

test "no key changes anything while the joins show, and j or Esc goes back" {
  var teacher = User.who_drew("天", sky())
  teacher.press("\t\t")
  (before, screen) = (copy teacher.app, copy teacher.screen)
  teacher.press("j\t[]rfxugae →↓3c\r⌫\x1b[Z⇟")
  expect teacher.app.library == before.library and joins_shown(teacher).size == 4
  teacher.press(each("j", "⎋"))
  expect teacher.app == before and teacher.screen == screen
  teacher.press("u")
  expect teacher.strokes(1) == sky()[..3]
}

test "a long list of joins can all be read, and opens at its top each time" {
  var teacher = User.new()
  teacher.press("↓↓↓↓↓\rj")
  all = joins.listed(teacher.strokes(6), teacher.app.library.families(6)).map(join => join.text())
  expect all.size == 18 and joins_shown(teacher) == all

  teacher = User.who_drew("米", List.filled_by(9, i => through([(4 + 2 * i, 2), (20 - 2 * i, 22)])))
  teacher.press("j")
  top = joins_shown(teacher)
  var seen = Set.of(top)
  key = each("↓", "⇟")
  for _ in 0..20 {
    teacher.press(key)
    seen.extend(joins_shown(teacher))
  }

  expect top.size < 36 and seen.size == 36
  teacher.press("jj")
  expect joins_shown(teacher) == top
}

test "correcting a component changes the character's joins at once" {
  var teacher = User.who_drew("刀", sketch("4,7 19,7 18,21 15,19 / 11,7 10,14 4,21"))
  teacher.press("g↑\r部\rj")
  expect joins_shown(teacher) == ["Stroke 2 touches stroke 1."]
  teacher.press("je\tr")
  teacher.draw(sketch("11,3 10,14 4,21"))
  teacher.press("⎋j")
  expect teacher.sees("The joins of 刀") and joins_shown(teacher) == ["Stroke 2 crosses stroke 1."]
}

test "so does changing its area" {
  var teacher = User.who_drew("十", [bar(), sketch_one("12,12 12,21")])
  teacher.press("g\r丨\rj")
  expect joins_shown(teacher).is_empty()
  teacher.press("jr↑↑\rj")
  expect joins_shown(teacher) == ["Stroke 2 crosses stroke 1."]
}

test "a correction to a flat component is magnified, and its margin stops at the square's edge" {
  var teacher = User.who_drew("一", sketch("4,12 20,12"))
  teacher.press("⎋n旦\ra\r5\r")
  expect teacher.strokes(2) == [line_across(1200, 1200)]

  (correction, left, right) =
    each(("4,12 20,11", 1566, 833), ("4,1 20,1", 1200, 1200), ("4,0 20,0", 100, 100))
  teacher.press("er")
  teacher.draw(sketch(correction))
  expect teacher.strokes(2) == [line_across(left, right)]
}

// 一 in the whole square, with its ends at these heights, in hundredths of a step.
fn line_across(left: Int, right: Int) -> Stroke {
  Stroke { points: [Point { x: 222, y: left }, Point { x: 2177, y: right }] }
}

test "back from a component, u undoes the character's last change, and not the correction" {
  var teacher = User.new()
  teacher.press("n新\ra\r\ref⎋")
  expect teacher.sees("Drawing 新") and teacher.strokes(12).size == 3
  teacher.press("u")
  expect teacher.strokes(12).is_empty() and teacher.strokes(1)[..1] == sketch("19,5 5,5")
}

test "a group that's taken past the last stroke runs from the first, and outlasts its undoing" {
  var teacher = User.new()
  tree = copy teacher.app.library.drawings[4]
  teacher.press("↓↓↓\r\t\tg↓↓\rpart\r")
  expect teacher.sees("1-3  part") and teacher.sees("4  down-right")
  teacher.press("u")
  expect teacher.app.library.drawings[4] == tree
  expect teacher.app.library.drawings[12] == Drawing { name: "part", parts: tree.parts[..3] }
  expect not teacher.app.library.lesson().has(12)
}
