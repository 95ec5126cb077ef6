// The practice sheet as a page for a browser to print. It's in black and gray, for photocopying.
import markup
import ./geometry { Stroke, side, step }
import ./sheet { PracticeBox, Row }

const style: Html = embed "page_style.html"

// This many fill a line of the page.
const blank_boxes = 10

pub fn html(rows: [Row]) -> Html {
  """
    <!doctype html>
    <meta charset="utf-8">
    <title>Stroke order practice</title>
    {style}
    <header><h1>Stroke order practice</h1><span>Name ____________________ Date __________</span></header>
    <p>Each box adds the black stroke. Start it at the ring. Then write the character in the empty boxes.</p>
    {rows.map(section)}
    """
}

fn section(row: Row) -> Html {
  """
    <section>
    <h2>{row.title} <small>{row.strokes.size.with_noun("stroke", "strokes")}</small></h2>
    <div class="steps">{sheet.boxes(row.strokes).map(step_box)}</div>
    <div class="blanks">{List.filled(blank_boxes, square([]))}</div>
    </section>

    """
}

fn step_box(box: PracticeBox) -> Html {
  start = box.added.start()
  radius = (box.added.length() / 5).clamp(step / 2, step)  // A large ring would hide a dot.
  var ink = box.earlier.map(stroke => line(stroke, "earlier"))
  ink.push(line(box.added, "added"))
  ink.push("<circle cx='{start.x}' cy='{start.y}' r='{radius}'/>")
  square(ink)
}

fn line(stroke: Stroke, class: Str) -> Html {
  points = stroke.points.map(point => "{point.x},{point.y}").join(" ")
  "<polyline class='{class}' points='{points}'/>"
}

// A 田字格: a square with a dashed cross. Its margin has room for ink that's right on the edge.
fn square(ink: List<Html>) -> Html {
  (middle, outer) = (side / 2, side + 2 * step)
  """
    <svg viewBox="{-step} {-step} {outer} {outer}"><rect width="{side}" height="{side}"/>
    <path d="M0 {middle}H{side}M{middle} 0V{side}"/>{ink}</svg>

    """
}
