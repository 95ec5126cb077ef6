import ./user { User }

// Single keys, and a few runs of them that get somewhere.
const moves = [
  "\r", "⎋", "\t", "↑", "↓", "←", "⌫", " ", "c", "3", "4", "[", "]", "a", "e", "f", "g", "h", "j",
  "n", "p", "r", "s", "t", "u", "w", "x", "y", "n字\r", " 33\r", "a↓\r\r", "g↓\r部\r",
]

test "no keys crash it or leave a stale selection, on a terminal of any size" (
  choices: [u8; 40],
  columns: u8,
  rows: u8,
) {
  var user = User.new(size: (columns % 100, rows % 30))
  for choice in choices {
    user.press(moves[choice % moves.size])
    if user.app.screens.last() is some(:editing(editor)) {
      expect editor.selected < max(editor.parts(user.app.library).size, 1)
    }
  }
}
