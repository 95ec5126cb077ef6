import ./geometry { Point }
import ./starter

// Reads the strokes back from the markup of each step's box.
fn printed_steps(page: Str) -> List<List<Stroke>> {
  steps = between(page, `class="steps">`, "</div>")[0]
  between(steps, "<svg", "</svg>").map(box => between(box, "points='", "'").map(read_stroke))
}

fn between(text: Str, open: Str, close: Str) -> List<Text> {
  text.split_text(open).list()[1..].map(rest => "{rest.cut_text(close).0}")
}

fn read_stroke(text: Str) -> Stroke {
  points = text.words().map(word => {
    numbers = word.split(',').filter_map(number => number.to_int())
    Point { x: numbers[0], y: numbers[1] }
  })

  Stroke { points }
}

test "each printed box has one stroke more than the last" (strokes: List<Stroke>) {
  steps = printed_steps(html([Row { title: "字", strokes }]).text())
  expect steps.size == strokes.size
  for i, box in steps { expect box == strokes[..i + 1] }
}

test "the new stroke stands out, with a ring at its start" {
  first = Stroke { points: [Point { x: 1, y: 2 }, Point { x: 3, y: 4 }] }
  expect step_box(PracticeBox { earlier: [first], added: first.reversed() })
    .text()
    .contains(
      "<polyline class='earlier' points='1,2 3,4'/><polyline class='added' points='3,4 1,2'/>"
        + "<circle cx='3' cy='4' r='50'/>"
    )
}

test "the page has the lesson's characters and no others" {
  page = html(sheet.rows(starter.library())).text()
  expect between(page, "<h2>", " ").join("") == "人木林休好"
}

test "a title can't add markup" {
  expect html([Row { title: "<b>", strokes: [] }]).text().contains("<h2>&lt;b&gt;")
}

test "each character has ten empty boxes to write in" {
  page = html(sheet.rows(starter.library())).text()
  blanks = between(page, `class="blanks">`, "</div>")
  expect blanks.size == 5
  for line in blanks {
    expect line.count("<svg") == 10
      and not line.contains("<polyline")
      and not line.contains("<circle")
  }
}
