// Applies the rules for joins to each two strokes of an attempt that has been marked.
import ../geometry { Stroke }
import ../library { Family }
import ./figure { Figure, as_drawn }
import ./joins { Fault, Pair }
import ./marking { Found, fits }
import ./overlap { overlap }
import ./remark { Remark, is_true, may_precede, mentions }

pub fn join_remarks(
  model: [Figure],
  families: [Family],
  attempt: [Figure],
  marks: [Found?],
) -> List<Remark> {
  proved require families.size == model.size, fits(marks, model, attempt)

  claim every remark in result {
    is_true(remark, marks, attempt.size) and remark.mistake is :misjoined(_, _)
  }

  claim every pair: Pair {
    every fault: Fault {
      mentions(result, :misjoined(pair, fault))
        == (not is_copy(model, attempt)
          and is_misjoined(pair, fault, model, families, attempt, marks))
    }
  }

  claim every b in 0..result.size {
    every a in 0..b { may_precede(result[a].mistake, result[b].mistake) }
  }

  // If matching can't tell two of her strokes apart, each one's copy may stand for the other.
  if is_copy(model, attempt) { return [] }

  joins.pairs(model.size).filter_map(pair => {
    (later, earlier) = (try marks[pair.later], try marks[pair.earlier])
    if later.shape is :different or earlier.shape is :different { return none }
    hers = overlap(model[pair.later], model[pair.earlier])
    his = overlap(attempt[later.drawn], attempt[earlier.drawn])
    fault = try joins.fault(hers, his, families[pair.later] == families[pair.earlier])
    some(Remark { drawn: [later.drawn, earlier.drawn], mistake: :misjoined(pair, fault) })
  })
}

// He drew both of these strokes in the right shape, and the way that they join calls for this
// remark.
pub spec fn is_misjoined(
  pair: Pair,
  fault: Fault,
  model: [Figure],
  families: [Family],
  attempt: [Figure],
  marks: [Found?],
) -> Bool {
  pair.earlier < pair.later < model.size
    and marks[pair.later] is some(later)
    and marks[pair.earlier] is some(earlier)
    and later.shape is not :different
    and earlier.shape is not :different
    and joins.is_due(
      fault,
      overlap(model[pair.later], model[pair.earlier]),
      overlap(attempt[later.drawn], attempt[earlier.drawn]),
      families[pair.later] == families[pair.earlier],
    )
}

// He drew just her strokes, point for point, in any order and from either end.
pub fn is_copy(model: [Figure], attempt: [Figure]) -> Bool {
  // An attempt with any stroke of his own is no copy, and nor is one that leaves out one of hers.
  claim if result {
    (every his in attempt { has_copy_of(model, his.stroke) })
      and every hers in model { has_copy_of(attempt, hers.stroke) }
  }

  attempt.all(his => copies(his.stroke, model) == copies(his.stroke, attempt))
    and model.all(hers => copies(hers.stroke, model) == copies(hers.stroke, attempt))
}

spec fn has_copy_of(figures: [Figure], stroke: Stroke) -> Bool {
  any figure in figures {
    figure.stroke == stroke or figure.stroke == stroke.reversed()
  }
}

pub fn copies(stroke: Stroke, among: [Figure]) -> Size {
  reversed = stroke.reversed()
  among.count(other => other.stroke == stroke or other.stroke == reversed)
}

pub proof fn has_as_many_copies(
  stroke: Stroke,
  model: [Stroke],
  shuffled: [Stroke],
  attempt: [Stroke],
) {
  require is_permutation(shuffled, model), attempt.size == shuffled.size
  require every i, own in shuffled { attempt[i] == own or attempt[i] == own.reversed() }

  claim copies(stroke, as_drawn(model)) == copies(stroke, as_drawn(attempt))

  reversed = stroke.reversed()
  prove shuffled.count(other => other == stroke or other == reversed)
    == attempt.count(other => other == stroke or other == reversed)
}
