// The practice sheet as a page for a browser to print. It's in black and gray, for photocopying.
import markup
import ./geometry { Stroke, length_to, side, step }
import ./sheet { PracticeBox, Row }

const style: Html = embed "page_style.html"

// This many fill a line of the page.
const blank_boxes = 10

// Opens a 田字格: a square with a dashed cross. Its margin has room for ink that's right on the
// edge.
const grid: Html = """
  <svg viewBox="{-step} {-step} {side + 2 * step} {side + 2 * step}"><rect width="{side}" height="{side}"/>
  <path d="M0 {side / 2}H{side}M{side / 2} 0V{side}"/>
  """

pub fn html(rows: [Row]) -> Html {
  // There's a section for each row, in order, and nothing after them.
  claim result.text().bytes == top().text().bytes + rows.flat_map(row => section(row).text().bytes)

  sections = rows.map(section)
  prove joined(sections) == rows.flat_map(row => section(row).text().bytes)
  "{top()}{sections}"
}

fn top() -> Html {
  """
    <!doctype html>
    <meta charset="utf-8">
    <title>Stroke order practice</title>
    {style}
    <header><h1>Stroke order practice</h1><span>Name ____________________ Date __________</span></header>
    <p>Each box adds the black stroke. Start it at the ring. Then write the character in the empty boxes.</p>

    """
}

fn section(row: Row) -> Html {
  claim result.text().contains(steps(row.strokes).text())

  """
    <section>
    <h2>{row.title} <small>{row.strokes.size.with_noun("stroke", "strokes")}</small></h2>
    {steps(row.strokes)}
    <div class="blanks">{List.filled(blank_boxes, square([]))}</div>
    </section>

    """
}

fn steps(strokes: [Stroke]) -> Html {
  // There's a square for each stroke, which has the strokes before that one, and then it.
  claim result.text().bytes
    == `<div class="steps">`.bytes
      + range_list(0, strokes.size).flat_map(turn => step_markup(strokes[..turn], strokes[turn]))
      + "</div>".bytes

  squares = sheet.boxes(strokes).map(step_box)
  prove every turn in 0..strokes.size {
    squares[turn].text().bytes == step_markup(strokes[..turn], strokes[turn])
  }

  prove joined(squares)
    == range_list(0, strokes.size).flat_map(turn => step_markup(strokes[..turn], strokes[turn]))
  "<div class=\"steps\">{squares}</div>"
}

fn step_box(box: PracticeBox) -> Html {
  claim result.text().bytes == step_markup(box.earlier, box.added)

  var ink = box.earlier.map(stroke => line(stroke, :earlier))
  prove joined(ink) == box.earlier.flat_map(stroke => line_markup(stroke, :earlier))
  ink.push(line(box.added, :added))
  ink.push(ring(box.added))
  square(ink)
}

// These are classes in the style sheet.
type Weight = earlier | added

fn line(stroke: Stroke, weight: Weight) -> Html {
  claim result.text().bytes == line_markup(stroke, weight)

  points = stroke.points.map(point => "{point.x},{point.y}").join(" ")
  "<polyline class='{weight}' points='{points}'/>"
}

fn ring(stroke: Stroke) -> Html {
  claim result.text().bytes == ring_markup(stroke)

  start = stroke.start()
  radius = (stroke.length() / 5).clamp(step / 2, step)  // A large ring would hide a dot.
  "<circle cx='{start.x}' cy='{start.y}' r='{radius}'/>"
}

fn square(ink: List<Html>) -> Html {
  claim result.text().bytes == square_markup(joined(ink))

  "{grid}{ink}</svg>\n"
}

spec fn joined(parts: [Html]) -> [u8] { parts.flat_map(part => part.text().bytes) }

spec fn step_markup(earlier: [Stroke], added: Stroke) -> [u8] {
  square_markup(
    earlier.flat_map(stroke => line_markup(stroke, :earlier))
      + line_markup(added, :added)
      + ring_markup(added)
  )
}

spec fn line_markup(stroke: Stroke, weight: Weight) -> [u8] {
  opening = if weight is :added {
    "<polyline class='added' points='"
  } else {
    "<polyline class='earlier' points='"
  }

  opening.bytes + stroke.points.map(point => "{point.x},{point.y}").join(" ") + "'/>".bytes
}

spec fn ring_markup(stroke: Stroke) -> [u8] {
  radius = (length_to(stroke, stroke.points.size - 1) / 5).clamp(50, 100)
  "<circle cx='{stroke.points[0].x}' cy='{stroke.points[0].y}' r='{radius}'/>".bytes
}

spec fn square_markup(ink: [u8]) -> [u8] { grid.text().bytes + ink + "</svg>\n".bytes }
