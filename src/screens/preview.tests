import /src/library { Library }
import ./user { User }

test "each box on the screen adds a stroke" {
  var teacher = User.new()
  teacher.press(" s")

  // Each line of 三 is drawn thick in its own box, and thin in those after it.
  expect teacher.screen.lines()[2..11].map(line => line.trim_suffix("┃").trim_end()).join("\n")
    == """
      ⡏⠉⠉⠉⠉⠉⠉⠉⠉⠉⠉⠉⠉⠉⠉⠉⠉⢹ ⡏⠉⠉⠉⠉⠉⠉⠉⠉⠉⠉⠉⠉⠉⠉⠉⠉⢹ ⡏⠉⠉⠉⠉⠉⠉⠉⠉⠉⠉⠉⠉⠉⠉⠉⠉⢹
      ⡇ 1⢀⣀⣀⣀⣀⣀⣀⣀⣀⣀⣀⣀  ⢸ ⡇  ⢀⣀⣀⣀⣀⣀⣀⣀⣀⣀⣀⡀  ⢸ ⡇  ⢀⣀⣀⣀⣀⣀⣀⣀⣀⣀⣀⡀  ⢸
      ⡇  ⠈⠉⠉⠉⠉⠉⠉⠉⠉⠉⠉⠉  ⢸ ⡇       ⠈        ⢸ ⡇       ⠈        ⢸
      ⡇       ⠈        ⢸ ⡇       ⠈        ⢸ ⡇       ⠈        ⢸
      ⡇ ⠂ ⠂ ⠂ ⠊ ⠂ ⠂ ⠂ ⠂⢸ ⡇ ⠂ 2⣤⣤⣤⣤⣤⣤⣤⣤⡄⠂ ⠂⢸ ⡇ ⠂ ⠂⠤⠤⠤⠤⠤⠤⠤⠤ ⠂ ⠂⢸
      ⡇       ⠈        ⢸ ⡇       ⠈        ⢸ ⡇       ⠈        ⢸
      ⡇       ⠈        ⢸ ⡇       ⠈        ⢸ ⡇       ⠈        ⢸
      ⡇       ⠈        ⢸ ⡇       ⠈        ⢸ ⡇3⠶⠶⠶⠶⠶⠶⠶⠶⠶⠶⠶⠶⠶⠶⠆⢸
      ⣇⣀⣀⣀⣀⣀⣀⣀⣈⣀⣀⣀⣀⣀⣀⣀⣀⣸ ⣇⣀⣀⣀⣀⣀⣀⣀⣈⣀⣀⣀⣀⣀⣀⣀⣀⣸ ⣇⣀⣀⣀⣀⣀⣀⣀⣈⣀⣀⣀⣀⣀⣀⣀⣀⣸
      """
}

test "an empty lesson has no sheet" {
  var teacher = User.new(Library.empty())
  teacher.press("s")
  expect teacher.sees("The lesson is empty.")
}
