import /src/sketches { bar, post }

fn picture(plot: Plot) -> Text {
  var frame = Frame.new(extent(plot.size))
  plot.paint(edit frame)
  frame.text()
}

test "十 is drawn in its square, with its strokes numbered" {
  var plot = Plot.new(24)
  for stroke in [bar(), post()] { plot.stroke(stroke, Ink { thickness: 2 }) }
  for i, stroke in [bar(), post()] { plot.number(stroke, i + 1, Style {}) }
  expect picture(plot).trim_end() == """
    ⡏⠉⠉⠉⠉2⣀⠉⠉⠉⠉⠉⡇
    ⡇     ⣿     ⡇
    ⡇     ⣿     ⡇
    1⠘⠛⠛⠛⠛⣿⠛⠛⠛⠛⠃⡇
    ⡇     ⣿     ⡇
    ⡇     ⠿     ⡇
    ⠉⠉⠉⠉⠉⠉⠉⠉⠉⠉⠉⠉⠁
    """
}

test "nothing is drawn outside the square" (strokes: List<Stroke>, tip: Point) {
  var plot = Plot.new(24), frame = Frame.new((30, 30))
  for i, stroke in strokes {
    plot.stroke(stroke, Ink { thickness: 2 })
    plot.number(stroke, i + 9, Style {})
  }

  plot.crosshair(tip, Ink {})
  plot.paint(edit frame)
  expect frame.text().trim_end() == picture(plot).trim_end()
}
