import /src/library { Drawing, Library, Part }
import /src/sketches { husband, sketch, sky, through }
import /src/starter
import ./user { User }

// The lines of 三, a little off from the teacher's.
fn top() -> Stroke { through([(6, 6), (18, 5)]) }
fn middle() -> Stroke { through([(8, 12), (16, 12)]) }
fn bottom() -> Stroke { through([(4, 19), (21, 19)]) }

test "a good attempt is praised, and leaves the library alone" {
  var pupil = User.new()
  pupil.press("p")
  pupil.draw([top(), middle(), bottom()])
  pupil.press("\r")
  expect pupil.sees("Every stroke is right.") and pupil.app.library == starter.library()
}

test "backward and out of turn are reported as that, and not as missing" {
  var pupil = User.new()
  pupil.press("p")
  pupil.draw([middle(), bottom().reversed(), top()])
  pupil.press("\r")
  expect pupil.sees("2 differences")
  expect pupil.sees("Stroke 1 is out of turn.") and pupil.sees("Stroke 3 is backward.")
}

test "remarks go when the attempt changes" {
  var pupil = User.new()
  pupil.press("p")
  pupil.draw([top(), middle()])
  pupil.press("\r")
  expect pupil.sees("Stroke 3 is missing.")
  (keys, count) = each((" →\r", 3), ("u", 1), ("r", 0))
  pupil.press(keys)
  expect pupil.sees("Strokes so far: {count}")
}

test "the teacher's strokes are hidden until he asks to trace them" {
  var pupil = User.new()
  pupil.press("p")
  expect not pupil.sees("⣀⣀⣀")
  pupil.press("t")
  expect pupil.sees("⣀⣀⣀")
}

test "n goes round the lesson" {
  var pupil = User.new()
  pupil.press("p")
  for name in "人木林休好人".chars {
    pupil.press("n")
    expect pupil.sees("Practicing {name}")
  }
}

test "the stroke that a remark is about turns red, and the others green" {
  var pupil = User.new()
  pupil.press("p")
  pupil.draw([bottom(), top(), middle()])
  pupil.press("\r")
  expect pupil.sees("1 difference") and pupil.sees("Stroke 3 is out of turn.")

  // Each line is at its own height within a cell, so it has its own braille pattern.
  (bottom_line, middle_line) = ("⠶⠶⠶⠶⠶⠶⠶⠶", "⠛⠛⠛⠛⠛⠛⠛⠛")
  expect pupil.text_in(:red).contains(bottom_line) and not pupil.text_in(:red).contains(middle_line)
  expect pupil.text_in(:green).contains(middle_line)
}

test "every remark can be read, by scrolling if there are many" {
  var pupil = User.new()
  pupil.press("↓↓↓↓↓p\r")
  expect pupil.sees("Practicing 森") and pupil.sees("12 differences")
  var seen = copy pupil.screen
  for _ in 0..3 {
    pupil.press("⇟")
    seen.add(pupil.screen)
  }

  for number in 1..=12 { expect seen.contains("Stroke {number} is missing.") }
}

fn with_sky() -> User {
  parts = sky().map(stroke => Part.stroke(stroke))
  User.new(Library.of(Map.of_pairs([(1, Drawing { name: "天", parts })])))
}

fn try_it(edit pupil: User, attempt: [Stroke]) {
  pupil.press("p")
  pupil.draw(attempt)
  pupil.press("\r")
}

test "a wrong join is a difference, and turns both of its strokes red" {
  var pupil = with_sky()
  try_it(edit pupil, husband())
  expect pupil.sees("1 difference") and pupil.sees("Stroke 3 shouldn't cross stroke 1.")
  some(:practicing(practice)) = pupil.app.screens.last() else panic("he's practicing")
  expect [0, 1, 2, 3].map(drawn => ink_for(practice, drawn).style.color)
    == [:red, :green, :red, :green]
  expect pupil.text_in(:red).contains("⣤⣤⣤⣤⣤⣤") and pupil.text_in(:green).contains("⠛⠛⠛⠛⠛⠛")
}

test "strokes that she groups no longer have to touch the others, and still mustn't cross them" {
  var user = with_sky(), attempt = sky()
  attempt[2] = sketch("12,9 12,12 4,22")[0]
  try_it(edit user, attempt)
  expect user.sees("1 difference") and user.sees("Stroke 3 should touch stroke 1.")
  user.press("⎋\r\tg↓↓\r大\r⎋")
  try_it(edit user, attempt)
  expect user.sees("Practicing 天") and user.sees("Every stroke is right.")
  user.press("⎋")
  try_it(edit user, husband())
  expect user.sees("1 difference") and user.sees("Stroke 3 shouldn't cross stroke 1.")
}
