// What a practice sheet holds. The printed page and the screen both draw these boxes.
import ./geometry { Stroke }
import ./library { Library }

// One step in writing a character.
pub data PracticeBox { earlier: [Stroke], added: Stroke }

pub fn boxes(strokes: [Stroke]) -> List<PracticeBox> {
  // There's a box for each stroke, in the teacher's order.
  claim result.size == strokes.size
  claim every i in 0..result.size { result[i].added == strokes[i] }

  // Apart from that stroke, a box shows just what the one before it did.
  claim if result.first() is some(first) { first.earlier.is_empty() }
  claim every i in 1..result.size {
    result[i].earlier == result[i - 1].earlier + [result[i - 1].added]
  }

  List.filled_by(strokes.size, i => PracticeBox { earlier: strokes[..i], added: strokes[i] })
}

pub data Row { title: Text, strokes: List<Stroke> }

// Returns a row for each character in the lesson.
pub fn rows(library: Library) -> List<Row> {
  // Each has that character's title and its present strokes.
  claim result.size == library.lesson().size
  claim every i, id in library.lesson() {
    result[i].title == library.drawings[id].title() and result[i].strokes == library.strokes(id)
  }

  library.lesson()
    .map(id => Row { title: library.drawings[id].title(), strokes: library.strokes(id) })
}
