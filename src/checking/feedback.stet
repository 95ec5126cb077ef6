// Explains to a pupil how his attempt differs from the teacher's model.
import ../geometry { Stroke }
import ../library { Family }
import ./differences { differences }
import ./enlarging { at_her_size, enlarging_misleads, figures_to_judge }
import ./figure { as_drawn }
import ./join_remarks { copies, has_as_many_copies }
import ./joins { Fault, Pair }
import ./marking
import ./pairing
import ./remark { Remark, is_true, mentions }
import ./sizing

// The attempt's size is judged first. There are no remarks if it's right.
pub fn remarks(model: [Stroke], families: [Family], attempt: [Stroke]) -> List<Remark> {
  require families.size == model.size

  // An attempt that isn't too small is judged as he drew it.
  claim if not sizing.is_too_small(model, attempt) {
    result == differences(as_drawn(model), families, as_drawn(attempt))
      and not mentions(result, :too_small)
  }

  // One that is hears so first and once, with no stroke blamed. The rest is about his strokes at
  // her size, but for the two exceptions below.
  claim if sizing.is_too_small(model, attempt) {
    result is [first, ..]
      and first.mistake is :too_small
      and first.drawn.is_empty()
      and not mentions(result[1..], :too_small)
      and if sizing.is_copy_to_scale(model, attempt) {
        result.size == 1
      } else if enlarging_misleads(
        as_drawn(model),
        as_drawn(attempt),
        at_her_size(model, attempt),
      ) {
        result[1..] == differences(as_drawn(model), families, as_drawn(attempt))
      } else {
        result[1..] == differences(as_drawn(model), families, at_her_size(model, attempt))
      }
  }

  // If he hasn't finished, what's called missing goes by his strokes as he drew them.
  claim if attempt.size < model.size {
    every taught, mark in marking.mark(as_drawn(model), as_drawn(attempt)) {
      mentions(result, :missing(taught)) == (mark is none)
    }
  }

  // Whatever its size, if the places of his strokes settle which they are, he isn't told that one
  // is backward or out of turn when it wasn't. Unless it's a small copy, he's told if one was.
  claim if pairing.is_settled_by_place(as_drawn(model), as_drawn(attempt)) {
    every remark in result {
      if remark.mistake is :backward(_) | :out_of_turn(_, _) {
        is_true(remark, marking.mark(as_drawn(model), as_drawn(attempt)), attempt.size)
      }
    }
  }

  claim if pairing.is_settled_by_place(as_drawn(model), as_drawn(attempt))
      and not sizing.is_copy_to_scale(model, attempt) {
    every taught, mark in marking.mark(as_drawn(model), as_drawn(attempt)) {
      if mark is some(found) {
        (found.shape is not :backward or mentions(result, :backward(taught)))
          and if found.out_of_turn_with is some(other) {
            mentions(result, :out_of_turn(taught, other))
          }
      }
    }
  }

  hers = as_drawn(model)
  if not sizing.is_too_small(model, attempt) {
    return differences(hers, families, as_drawn(attempt))
  }

  too_small: List<Remark> = [Remark { drawn: [], mistake: :too_small }]

  // Rounding alone can make a corner of a curve, or a crossing of a touch.
  if sizing.is_copy_to_scale(model, attempt) { return too_small }

  too_small + differences(hers, families, figures_to_judge(model, attempt))
}

// A pupil who copies her character to scale, but too small, is told that and nothing else, wherever
// he wrote it.
pub proof fn a_small_copy_is_only_too_small(
  model: [Stroke],
  families: [Family],
  attempt: [Stroke],
  shrinking: sizing.Shrinking,
) {
  require families.size == model.size
  require sizing.is_shrunk_copy(model, attempt, shrinking), sizing.is_too_small(model, attempt)

  claim if remarks(model, families, attempt) returns told {
    told is [only] and only.mistake is :too_small
  }

  sizing.enlarging_undoes_shrinking(model, attempt, shrinking)
}

// A pupil who traces some of her strokes, in any order, is told that just the others are missing.
pub proof fn a_traced_stroke_is_not_missing(
  model: [Stroke],
  families: [Family],
  attempt: [Stroke],
  traced: [Size],
) {
  require families.size == model.size, attempt.size < model.size
  require marking.is_tracing(as_drawn(model), as_drawn(attempt), traced)

  claim if remarks(model, families, attempt) returns told
      and marking.mark(as_drawn(model), as_drawn(attempt)) returns _ {
    every taught in 0..model.size { mentions(told, :missing(taught)) == not traced.has(taught) }
  }

  marking.traced_strokes_are_matched(as_drawn(model), as_drawn(attempt), traced)
}

// A pupil who draws her own strokes, each from either end and in any order, isn't told about a
// join.
pub proof fn a_copy_is_joined_rightly(
  model: [Stroke],
  families: [Family],
  shuffled: [Stroke],
  attempt: [Stroke],
) {
  require families.size == model.size,
    is_permutation(shuffled, model),
    attempt.size == shuffled.size
  require every i, stroke in shuffled { attempt[i] == stroke or attempt[i] == stroke.reversed() }

  claim every pair: Pair {
    every fault: Fault {
      not mentions(remarks(model, families, attempt), :misjoined(pair, fault))
    }
  }

  prove every stroke: Stroke {
    copies(stroke, as_drawn(model)) == copies(stroke, as_drawn(attempt))
  } by {
    has_as_many_copies(stroke, model, shuffled, attempt)
  }

  sizing.a_copy_is_large_enough(model, attempt)
}
