// The characters that a new library starts with, to try things on and to build from.
import ./geometry { Area, Span, step }
import ./library { Drawing, Id, Library, Part, Placement }
import ./pen { Pen }

pub fn library() -> Library {
  build() catch _ {
    panic("each component is added before the characters that use it")
  }
}

fn build() -> Library {
  var library = Library.empty()
  _ = library.add(drawing("三", "sān, three", [
    draw("5,5 19,5"),
    draw("7,12 17,12"),
    draw("3,20 21,20"),
  ]))
  _ = library.add(lesson("人", "rén, person", [
    draw("12,3 10,13~ 3,21"),
    draw("11,10 15,17~ 21,21"),
  ]))
  _ = library.add(drawing("口", "kǒu, mouth", [
    draw("5,6 6,19"),
    draw("5,6 19,6 18,19"),
    draw("6,18 18,18"),
  ]))

  tree = library.add(lesson("木", "mù, tree", [
    draw("4,8 20,8"),
    draw("12,2 12,22"),
    draw("12,8 8,14~ 2,19"),
    draw("12,8 16,14~ 22,19"),
  ]))
  woods = library.add(lesson("林", "lín, woods", [
    place(tree, (1, 12), (1, 23)),
    place(tree, (11, 23), (1, 23)),
  ]))
  _ = library.add(drawing("森", "sēn, forest", [
    place(tree, (4, 20), (1, 12)),
    place(woods, (1, 23), (11, 23)),
  ]))

  person =
    library.add(drawing("亻", "rén, person at the side", [draw("8,2 6,8~ 2,13"), draw("6,8 6,22")]))
  _ = library.add(lesson("休", "xiū, to rest", [
    place(person, (1, 9), (1, 23)),
    place(tree, (7, 24), (1, 23)),
  ]))

  woman = library.add(drawing("女", "nǚ, woman", [
    draw("11,2 9,9~ 6,15 13,18~ 20,22"),
    draw("17,8 13,17~ 3,22"),
    draw("2,8 22,8"),
  ]))
  child = library.add(drawing("子", "zǐ, child", [
    draw("6,3 18,3 12,8"),
    draw("12,8 13,15~ 12,22 8,20"),
    draw("2,12 22,12"),
  ]))
  _ = library.add(lesson("好", "hǎo, good", [
    place(woman, (1, 12), (1, 23)),
    place(child, (11, 23), (1, 23)),
  ]))
  library
}

fn drawing(name: Str, meaning: Str, take parts: List<Part>) -> Drawing {
  Drawing { name, meaning, parts }
}

fn lesson(name: Str, meaning: Str, take parts: List<Part>) -> Drawing {
  Drawing { name, meaning, parts, is_in_lesson: true }
}

// Takes the pen through points that are written as x,y in steps. It curves at those with a ~.
pub fn draw(path: Str) -> Part {
  var pen = Pen.new()
  for word in path.words() {
    [x, y] = word.trim_suffix("~").split(',').filter_map(number => number.to_int())
      else panic("a point has two numbers")
    pen.move(x - pen.tip.x / step, y - pen.tip.y / step)
    pen.pin(if word.ends_with("~") { :curve } else { :corner })
  }

  :stroke(pen.lift() else panic("a path has two points"))
}

fn place(component: Id, across: (Int, Int), down: (Int, Int)) -> Part {
  :component(Placement { component, area: Area { across: span(across), down: span(down) } })
}

fn span(steps: (Int, Int)) -> Span { Span { low: steps.0 * step, high: steps.1 * step } }

test "each character has as many strokes as a dictionary gives" {
  starter = library()
  counts = starter.drawings.map((id, found) => "{found.name}{starter.strokes(id).size}")
  expect counts.join(" ") == "三3 人2 口3 木4 林8 森12 亻2 休6 女3 子3 好6"
}
