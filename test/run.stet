// Types into the built program, PROGRAM, on a terminal of its own, and checks what it draws.
// The keys are those of the tour in README.md.
import exec
import io
import net
import settings
import tasks
import extra/tui

// These are Shift with an arrow.
const up = "\x1b[1;2A"
const down = "\x1b[1;2B"
const right = "\x1b[1;2C"
const left = "\x1b[1;2D"

const tour: List<(Text, Text)> = [
  ("nshi\r", "Drawing shi"),
  ("{left.repeat(2)} {right.repeat(4)}\r", "1  right"),
  ("{left.repeat(2)}{up.repeat(2)} {down.repeat(4)}\r", "2  down"),
  ("j", "Stroke 2 crosses stroke 1."),
  ("j", "2  down"),
  ("\x1bngu\ra\x1b[F\r8\r", "1-2  shi"),
  ("a\x1b[B\x1b[B\r2\r", "3-5  口"),
  ("\x1bsp", "Saved characters/sheet.html."),
  ("\x1b", "Stroke Order Sheets"),
  ("\x1b[Ap{right.repeat(2)} {left.repeat(4)}\r\r", "Stroke 1 is backward."),
  ("r{left} {right.repeat(2)}\r{left}{up} {down.repeat(2)}\r\r", "Your character is too small."),
  ("\x1b", "Stroke Order Sheets"),
]

// Plays the program's output on `screen`, which is a terminal emulator, until that shows `text`.
fn wait_for(terminal: net.Conn, edit screen: tui.Pane, text: Str) {
  while not screen.frame(0).text().contains(text) {
    output = tasks.limit_waits(10s, () => terminal.next()) catch _ { none }
    _ = screen.push(output else panic("it didn't show {text}, but {screen.frame(0).text()}"))
  }
}

fn main() {
  program = settings.program("PROGRAM") else panic("PROGRAM isn't set")
  options = exec.Start {
    input: :terminal,
    output: :terminal,
    rows: 24,
    columns: 80,
    input_permit: exec.any_input(),
  }

  // To pass arguments, write "{program} ARG" in place of `program`.
  :started(child) = exec.start(program, options) else panic("it didn't start")
  terminal = Exec.stream(child, :input) else panic("it has no terminal")
  var screen = tui.Pane.new(80, 24, 0)
  wait_for(terminal, edit screen, "3 strokes")
  for (keys, expected) in tour {
    terminal.add(keys.bytes)
    wait_for(terminal, edit screen, expected)
  }

  terminal.add("q".bytes)

  // Read to the end, since it can't end while the terminal's buffer is full.
  while tasks.limit_waits(10s, () => terminal.next()) is not none {}
  if not exec.wait_for_end(child) is :exited(0) { panic("it didn't end cleanly") }
  for saved in [io.read_text("characters/library.json"), io.read_text("characters/sheet.html")] {
    if not saved.contains("shi") { panic("the new character wasn't saved") }
  }
}
