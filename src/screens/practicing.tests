import extra/tui { Color }
import /src/sketches { husband, large_sky, sketch, sketch_one, sky, small_sky }
import /src/starter
import ./user { User }

// The lines of 三, a little off from the teacher's.
fn top() -> Stroke { sketch_one("6,6 18,5") }
fn middle() -> Stroke { sketch_one("8,12 16,12") }
fn bottom() -> Stroke { sketch_one("4,19 21,19") }

test "a good attempt is praised, and leaves the library alone" {
  var pupil = User.new()
  pupil.press("p")
  pupil.draw([top(), middle(), bottom()])
  pupil.press("\r")
  expect pupil.sees("Every stroke is right.") and pupil.app.library == starter.library()
}

test "backward and out of turn are reported as that, and not as missing" {
  var pupil = User.new()
  pupil.press("p")
  pupil.draw([middle(), bottom().reversed(), top()])
  pupil.press("\r")
  expect pupil.sees("2 differences")
  expect pupil.sees("Stroke 1 is out of turn.") and pupil.sees("Stroke 3 is backward.")
}

test "remarks go when the attempt changes" {
  var pupil = User.new()
  pupil.press("p")
  pupil.draw([top(), middle()])
  pupil.press("\r")
  expect pupil.sees("1 difference") and pupil.sees("Stroke 3 is missing.")
  (keys, count) = each((" →\r", 3), ("u", 1), ("r", 0))
  pupil.press(keys)
  expect pupil.sees("Strokes so far: {count}")
}

test "the teacher's strokes are hidden until he asks to trace them" {
  var pupil = User.new()
  pupil.press("p")
  expect not pupil.sees("⣀⣀⣀")
  pupil.press("t")
  expect pupil.sees("⣀⣀⣀")
}

test "n goes round the lesson" {
  var pupil = User.new()
  pupil.press("p")
  for name in "人木林休好人".chars {
    pupil.press("n")
    expect pupil.sees("Practicing {name}")
  }
}

test "the stroke that a remark is about turns red, and the others green" {
  var pupil = User.new()
  pupil.press("p")
  pupil.draw([bottom(), top(), middle()])
  pupil.press("\r")
  expect pupil.sees("1 difference") and pupil.sees("Stroke 3 is out of turn.")

  // Each line is at its own height within a cell, so it has its own braille pattern.
  (bottom_line, middle_line) = ("⠶⠶⠶⠶⠶⠶⠶⠶", "⠛⠛⠛⠛⠛⠛⠛⠛")
  expect pupil.text_in(:red).contains(bottom_line) and not pupil.text_in(:red).contains(middle_line)
  expect pupil.text_in(:green).contains(middle_line)
}

test "every remark can be read, by scrolling if there are many" {
  var pupil = User.new()
  pupil.press("↓↓↓↓↓p\r")
  expect pupil.sees("Practicing 森") and pupil.sees("12 differences")
  var seen = copy pupil.screen
  for _ in 0..3 {
    pupil.press("⇟")
    seen.add(pupil.screen)
  }

  for number in 1..=12 { expect seen.contains("Stroke {number} is missing.") }
}

fn colors(pupil: User) -> List<Color> {
  some(:practicing(practice)) = pupil.app.screens.last() else panic("he's practicing")
  List.filled_by(practice.attempt.size, drawn => ink_for(practice, drawn).style.color)
}

// He leaves the screen that's open, draws the attempt in practice, and checks it.
fn try_it(edit pupil: User, attempt: [Stroke]) {
  pupil.press("⎋p")
  pupil.draw(attempt)
  pupil.press("\r")
}

test "a wrong join is a difference, and turns both of its strokes red" {
  var pupil = User.who_drew("天", sky())
  try_it(edit pupil, husband())
  expect pupil.sees("1 difference") and pupil.sees("Stroke 3 shouldn't cross stroke 1.")
  expect colors(pupil) == [:red, :green, :red, :green]
  expect pupil.text_in(:red).contains("⣤⣤⣤⣤⣤⣤") and pupil.text_in(:green).contains("⠛⠛⠛⠛⠛⠛")
}

test "strokes that she groups no longer have to touch the others, and still mustn't cross them" {
  var user = User.who_drew("天", sky()), attempt = sky()
  attempt[2] = sketch("12,9 12,12 4,22")[0]
  try_it(edit user, attempt)
  expect user.sees("1 difference") and user.sees("Stroke 3 should touch stroke 1.")
  user.press("⎋\r\tg↓↓\r大\r")
  try_it(edit user, attempt)
  expect user.sees("Practicing 天") and user.sees("Every stroke is right.")
  try_it(edit user, husband())
  expect user.sees("1 difference") and user.sees("Stroke 3 shouldn't cross stroke 1.")
}

test "a small character is one difference, and stays green where he drew it" {
  var pupil = User.who_drew("天", large_sky())
  try_it(edit pupil, small_sky())
  expect pupil.sees("1 difference") and pupil.sees("Your character is too small.")
  expect colors(pupil) == [:green, :green, :green, :green]

  // The same cells are green as for a teacher who drew it that small.
  var other = User.who_drew("天", small_sky())
  try_it(edit other, small_sky())
  expect other.sees("Every stroke is right.")
  expect pupil.dotted_in(:green).size > 20 and pupil.dotted_in(:green) == other.dotted_in(:green)
}

test "a small character's wrong strokes turn red" {
  var pupil = User.who_drew("土", sketch("6,10 18,10 / 12,4 12,20 / 2,20 22,20"))
  try_it(edit pupil, sketch("1,5 11,5 / 6,2 6,10 / 3,10 9,10"))
  expect pupil.sees("3 differences") and colors(pupil) == [:red, :green, :red]
}

test "he can undo a stroke of a small character, add one and check again" {
  var pupil = User.who_drew("天", large_sky())
  try_it(edit pupil, small_sky()[..3] + [small_sky()[3].reversed()])
  expect pupil.sees("2 differences") and pupil.sees("Stroke 4 is backward.")
  pupil.press("u")
  pupil.draw(small_sky()[3..])
  pupil.press("\r")
  expect pupil.sees("1 difference") and pupil.sees("Your character is too small.")
  some(:practicing(practice)) = pupil.app.screens.last() else panic("he's practicing")
  expect practice.attempt == small_sky()
}
