// Chooses whether an attempt that's too small is judged at her size, or as he drew it.
import ../geometry { Stroke }
import ./corners { bends }
import ./figure { Figure, as_drawn }
import ./marking { Found }
import ./pairing
import ./sizing

pub fn figures_to_judge(model: [Stroke], attempt: [Stroke]) -> List<Figure> {
  proved require sizing.is_too_small(model, attempt)

  (drawn, enlarged) = (as_drawn(attempt), at_her_size(model, attempt))
  if enlarging_misleads(as_drawn(model), drawn, enlarged) { drawn } else { enlarged }
}

pub fn at_her_size(model: [Stroke], attempt: [Stroke]) -> List<Figure> {
  proved require sizing.is_too_small(model, attempt)

  // Each stroke is enlarged, and has just the bends that he drew.
  claim result.size == attempt.size
  claim every i, stroke in attempt {
    result[i].stroke == sizing.enlarged(model, attempt)[i]
      and bends(result[i]) == bends(Figure(stroke))
  }

  enlarged = sizing.enlarged(model, attempt)
  proof sizing.enlarging_keeps_directions(model, attempt)
  List.filled_by(attempt.size, i => Figure.enlarged(attempt[i], enlarged[i]))
}

// Enlarging can take his strokes off the ones of hers that they sit on. That mustn't change which
// are called backward or out of turn.
pub fn enlarging_misleads(model: [Figure], attempt: [Figure], enlarged: [Figure]) -> Bool {
  // It's only so if a stroke is marked backward or out of turn in one of them.
  claim if result {
    pairing.is_settled_by_place(model, attempt) and any taught in 0..model.size {
      (here, there) = (marking.mark(model, attempt)[taught], marking.mark(model, enlarged)[taught])
      here != there
        and (here?.shape == :backward
          or here?.out_of_turn_with is not none
          or there?.shape == :backward
          or there?.out_of_turn_with is not none)
    }
  }

  pairing.is_settled_by_place(model, attempt)
    and misordered(marking.mark(model, attempt)) != misordered(marking.mark(model, enlarged))
}

// Keeps just the marks of strokes that are backward or out of turn.
fn misordered(marks: [Found?]) -> List<Found?> {
  marks.map(mark => {
    found = try mark
    if found.shape is :backward or found.out_of_turn_with is not none { some(found) } else { none }
  })
}
