import /src/library { Library }
import ./user { User }

test "each box on the screen adds a stroke" {
  var teacher = User.new()
  teacher.press(" s")

  // Each line of 三 is drawn thick in its own box, and thin in those after it.
  expect teacher.screen.lines()[2..11].map(line => line.trim_suffix("┃").trim_end()).join("\n")
    == """
      ⡏⠉⠉⠉⠉⠉⠉⠉⠉⠉⠉⠉⠉⠉⠉⠉⠉⢹ ⡏⠉⠉⠉⠉⠉⠉⠉⠉⠉⠉⠉⠉⠉⠉⠉⠉⢹ ⡏⠉⠉⠉⠉⠉⠉⠉⠉⠉⠉⠉⠉⠉⠉⠉⠉⢹
      ⡇ 1⢀⣀⣀⣀⣀⣀⣀⣀⣀⣀⣀⣀  ⢸ ⡇  ⢀⣀⣀⣀⣀⣀⣀⣀⣀⣀⣀⡀  ⢸ ⡇  ⢀⣀⣀⣀⣀⣀⣀⣀⣀⣀⣀⡀  ⢸
      ⡇  ⠈⠉⠉⠉⠉⠉⠉⠉⠉⠉⠉⠉  ⢸ ⡇       ⠈        ⢸ ⡇       ⠈        ⢸
      ⡇       ⠈        ⢸ ⡇       ⠈        ⢸ ⡇       ⠈        ⢸
      ⡇ ⠂ ⠂ ⠂ ⠊ ⠂ ⠂ ⠂ ⠂⢸ ⡇ ⠂ 2⣤⣤⣤⣤⣤⣤⣤⣤⡄⠂ ⠂⢸ ⡇ ⠂ ⠂⠤⠤⠤⠤⠤⠤⠤⠤ ⠂ ⠂⢸
      ⡇       ⠈        ⢸ ⡇       ⠈        ⢸ ⡇       ⠈        ⢸
      ⡇       ⠈        ⢸ ⡇       ⠈        ⢸ ⡇       ⠈        ⢸
      ⡇       ⠈        ⢸ ⡇       ⠈        ⢸ ⡇3⠶⠶⠶⠶⠶⠶⠶⠶⠶⠶⠶⠶⠶⠶⠆⢸
      ⣇⣀⣀⣀⣀⣀⣀⣀⣈⣀⣀⣀⣀⣀⣀⣀⣀⣸ ⣇⣀⣀⣀⣀⣀⣀⣀⣈⣀⣀⣀⣀⣀⣀⣀⣀⣸ ⣇⣀⣀⣀⣀⣀⣀⣀⣈⣀⣀⣀⣀⣀⣀⣀⣀⣸
      """
}

test "an empty lesson has no sheet" {
  var teacher = User.new(Library.empty())
  teacher.press("s")
  expect teacher.sees("The lesson is empty.")
}

fn picture(box: PracticeBox) -> Text {
  var frame = Frame.new(plot.extent(box_size))
  paint_box(edit frame, box, 0)
  frame.text()
}

test "every box is shown whole and in its turn, however wide the terminal is" {
  (columns, boxes_across) = each((40, 2), (56, 2), (57, 3), (80, 4), (133, 7))
  var teacher = User.new(size: (columns, 250))
  teacher.press("s")
  lines = teacher.screen.lines()
  var at = 1
  for row in sheet.rows(teacher.app.library) {
    expect lines[at].trim_end() == row.title
    at += 1
    for boxes in sheet.boxes(row.strokes).chunks(boxes_across) {
      pictures = boxes.map(picture)
      for y in 0..plot.extent(box_size).1 {
        expect lines[at].trim_end() == pictures.map(each => each.lines()[y]).join(" ")
        at += 1
      }
    }
  }
}

test "the last character's boxes can be scrolled to" {
  var teacher = User.new()
  teacher.press("s⇟⇟⇟⇟⇟⇟")
  expect teacher.sees("good") and not teacher.sees("person")
}
