// Turns the marks for an attempt into remarks, at the size and in the place that it's given.
import ../library { Family }
import ./figure { Figure }
import ./flaws { flaws }
import ./join_remarks { is_copy, is_misjoined, join_remarks }
import ./joins { Fault, Pair }
import ./likeness { compare }
import ./marking { Found, fits }
import ./pairing/by_sitting { goes_by_sitting }
import ./pairing/comparisons { compare_all }
import ./remark {
  Mistake, Remark, contrast, describe_flaw, how_to_write, is_true, is_true_of, may_precede,
  mentions,
}

// The remarks on each stroke come first, and then those on joins.
pub fn differences(model: [Figure], families: [Family], attempt: [Figure]) -> List<Remark> {
  require families.size == model.size

  // He's told of every mistake that was marked, and of no other.
  claim every taught, found in marking.mark(model, attempt) { is_reported(found, taught, result) }
  claim every drawn in 0..attempt.size {
    marking.mark(model, attempt).any(found => found?.drawn == drawn)
      or mentions(result, :extra(drawn))
  }

  claim every remark in result { is_true(remark, marking.mark(model, attempt), attempt.size) }

  // A stroke isn't called missing if he drew one that has its shape and no other's. Nor is it
  // called misshapen, unless the marking goes by which strokes sit on hers.
  claim every taught in 0..model.size {
    every drawn in 0..attempt.size {
      if every other in 0..model.size {
        (compare(model[other], attempt[drawn]).shape is not :different) == (other == taught)
      } {
        not mentions(result, :missing(taught))
          and (not mentions(result, :misshapen(taught))
            or goes_by_sitting(compare_all(model, attempt), attempt.size))
      }
    }
  }

  // The stroke that's pointed out as backward is the teacher's shape, drawn from its other end.
  claim every remark in result {
    if remark.mistake is :backward(taught) {
      remark.drawn is [drawn] and compare(model[taught], attempt[drawn]).shape is :backward
    }
  }

  // He's told of every join that differs from hers, and of no other.
  claim every pair: Pair {
    every fault: Fault {
      mentions(result, :misjoined(pair, fault))
        == (not is_copy(model, attempt)
          and is_misjoined(pair, fault, model, families, attempt, marking.mark(model, attempt)))
    }
  }

  // Each is told once, in order, after all the other remarks.
  claim every b in 0..result.size {
    every a in 0..b { may_precede(result[a].mistake, result[b].mistake) }
  }

  marks = marking.mark(model, attempt)
  stroke_remarks(model, attempt, marks) + join_remarks(model, families, attempt, marks)
}

fn stroke_remarks(model: [Figure], attempt: [Figure], marks: [Found?]) -> List<Remark> {
  proved require fits(marks, model, attempt)

  claim every taught, found in marks { is_reported(found, taught, result) }
  claim every drawn in 0..attempt.size {
    marks.any(found => found?.drawn == drawn) or mentions(result, :extra(drawn))
  }

  claim every remark in result {
    is_true(remark, marks, attempt.size) and remark.mistake is not :misjoined(_, _)
  }

  var all = List<Remark>()
  for taught, hers in model {
    match marks[taught] {
      some(found) => all.append(remarks_on(found, taught, hers, attempt[found.drawn]))
      none => all.push(Remark { drawn: [], mistake: :missing(taught), detail: how_to_write(hers) })
    }
  }

  all + marking.extras(marks, attempt.size)
    .map(drawn => Remark { drawn: [drawn], mistake: :extra(drawn) })
}

fn remarks_on(found: Found, position: Size, taught: Figure, drawn: Figure) -> List<Remark> {
  claim is_reported(found, position, result)
  claim every remark in result { is_true_of(remark, found, position) }

  var faults = List<(Mistake, Text)>()
  match found.shape {
    :forward => {}
    :backward => faults.push((:backward(position), how_to_write(taught)))
    :different => faults.push((:misshapen(position), contrast(taught, drawn)))
  }

  if found.out_of_turn_with is some(other) { faults.push((:out_of_turn(position, other), "")) }
  if found.shape is not :different {
    faults.append(
      flaws(taught, drawn).map(flaw => (Mistake.inexact(position), describe_flaw(flaw, taught)))
    )
  }

  faults.map(((mistake, detail)) => Remark { drawn: [found.drawn], mistake, detail })
}

// The remarks say all that's wrong with this stroke's direction, shape and turn.
spec fn is_reported(mark: Found?, taught: Size, remarks: [Remark]) -> Bool {
  found = mark else return mentions(remarks, :missing(taught))
  (found.shape is not :backward or mentions(remarks, :backward(taught)))
    and (found.shape is not :different or mentions(remarks, :misshapen(taught)))
    and if found.out_of_turn_with is some(other) { mentions(remarks, :out_of_turn(taught, other)) }
}
