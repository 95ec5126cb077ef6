// The pen's keys and its look, which are the same for the teacher and the pupil.
import extra/term_ui as ui
import extra/tui { Key, Mods, Style }
import /src/pen { Pen }
import ./plot { Ink, Plot }
import ./widgets { pressed }

const long_step = 4
const arrows: [(Key, Int, Int); 4] = [(:left, -1, 0), (:right, 1, 0), (:up, 0, -1), (:down, 0, 1)]

pub const pen_up_help = [("←↑↓→ 1-9", "move"), ("Shift+←↑↓→", "jump"), ("Space", "pen down")]

pub const pen_down_help = [
  ("←↑↓→ 1-9", "move"),
  ("Shift+←↑↓→", "jump"),
  ("Space", "corner"),
  ("c", "curve through here"),
  ("Enter", "end the stroke"),
  ("Backspace", "take back a point"),
  ("Esc", "cancel"),
]

// Returns the direction, as (right, down), of the arrow that was pressed.
pub fn arrow(mods: Mods) -> (Int, Int)? {
  var direction: (Int, Int)? = none
  for (key, right, down) in arrows {
    if ui.is_pressed(key, mods) { direction = (right, down) }
  }

  direction
}

// Returns the direction in which the digit that was pressed lies from the 5 of a number pad.
pub fn number_pad() -> (Int, Int)? {
  var direction: (Int, Int)? = none
  for i, digit in "789456123".char_list() {
    if pressed(digit) { direction = (i % 3 - 1, i / 3 - 1) }
  }

  direction
}

// Handles every key of the pen's but Enter and Esc.
pub fn steer(edit pen: Pen) {
  if arrow(:plain) is some((right, down)) { pen.move(right, down) }
  if arrow(:shift) is some((right, down)) { pen.move(right * long_step, down * long_step) }
  if number_pad() is some((right, down)) { pen.move(right, down) }
  if pressed(' ') { pen.pin(:corner) }
  if pressed('c') { pen.pin(:curve) }
  if ui.is_pressed(:backspace) { pen.unpin() }
}

pub fn draw_pen(edit square: Plot, pen: Pen) {
  style = Style { color: :yellow, bold: true }
  if pen.stroke() is some(stroke) { square.stroke(stroke, Ink { style, thickness: 2 }) }
  square.crosshair(pen.tip, Ink { style })
}
