// Marks a pupil's attempt at a character against the teacher's model of it.
import ./figure { Figure }
import ./likeness { Shape, compare }
import ./order
import ./pairing
import ./pairing/by_place { is_in_order_and_place, is_in_place }
import ./pairing/by_sitting {
  all_sit_in_order, goes_by_sitting, has_crooked_like_left_out, sits_on,
}
import ./pairing/comparisons { compare_all, is_nearest }

// How one of the teacher's strokes was drawn.
pub data Found {
  // Its position in the attempt.
  drawn: Size,
  shape: Shape,
  // If it's out of turn, a stroke of the model's that it was drawn on the wrong side of.
  out_of_turn_with: Size?,
}

// Returns an item for each stroke of the model, which is none if that stroke is missing.
pub fn mark(model: [Figure], attempt: [Figure]) -> List<Found?> {
  claim result.size == model.size

  // A stroke is never called missing while the pupil drew one of its shape, in either direction and
  // at any turn, that isn't counted as the right shape for another. Nor is it called misshapen,
  // unless the marking goes by which strokes sit on hers.
  claim every taught in 0..model.size {
    has_right_shape(result[taught])
      or (result[taught] is not none and goes_by_sitting(compare_all(model, attempt), attempt.size))
      or every drawn in 0..attempt.size {
        compare(model[taught], attempt[drawn]).shape is :different or any other in 0..model.size {
          has_right_shape(result[other]) and result[other]?.drawn == drawn
        }
      }
  }

  // A stroke is reported as backward exactly when it is.
  claim every taught in 0..model.size {
    if result[taught] is some(found) {
      found.drawn < attempt.size
        and found.shape == compare(model[taught], attempt[found.drawn]).shape
    }
  }

  // No stroke is counted twice, and of two that are in the wrong order, at least one is reported.
  claim every later in 0..model.size {
    every earlier in 0..later {
      if result[earlier] is some(first) and result[later] is some(second) {
        first.drawn < second.drawn
          or (first.drawn > second.drawn
            and (first.out_of_turn_with is not none or second.out_of_turn_with is not none))
      }
    }
  }

  // A stroke that's reported as out of turn really is on the wrong side of the one that's named.
  claim every taught in 0..model.size {
    if result[taught] is some(found) and found.out_of_turn_with is some(other) {
      other < model.size
        and result[other] is some(named)
        and if taught < other { found.drawn > named.drawn } else { found.drawn < named.drawn }
    }
  }

  // Of two strokes in the wrong order, the one that's further from its turn is the one reported.
  claim every taught in 0..model.size {
    (result[taught]?.out_of_turn_with is not none) == any other in 0..model.size {
      are_crossed(result, taught, other) and turns_off(result, taught) >= turns_off(result, other)
    }
  }

  // A pupil who writes in order, each stroke in its place, has each counted as the teacher's of the
  // same turn, and none is out of turn, even if one of them is crooked.
  claim if is_in_order_and_place(compare_all(model, attempt), attempt.size) {
    every turn in 0..model.size {
      result[turn] is some(found) and found.drawn == turn and found.out_of_turn_with is none
    }
  }

  // If he draws such strokes in another order, each is counted as the one that it's nearest to.
  claim if is_in_place(compare_all(model, attempt), attempt.size) {
    every taught in 0..model.size {
      result[taught] is some(found) and is_nearest(compare_all(model, attempt), taught, found.drawn)
    }
  }

  // However many are crooked, strokes that sit on hers stand for those, and no others are paired.
  claim if goes_by_sitting(compare_all(model, attempt), attempt.size) {
    every taught in 0..model.size {
      every drawn in 0..attempt.size {
        (result[taught]?.drawn == drawn) == sits_on(compare_all(model, attempt), taught, drawn)
      }
    }
  }

  // A pupil whose strokes all sit on hers, in her order, isn't told that any is out of turn, unless
  // a crooked one has the shape of one that he left out.
  claim if all_sit_in_order(compare_all(model, attempt), attempt.size) {
    has_crooked_like_left_out(compare_all(model, attempt), attempt.size)
      or every found in result { found?.out_of_turn_with is none }
  }

  likenesses = compare_all(model, attempt)
  partners = pairing.find_partners(likenesses, attempt.size)
  out_of_turn = order.out_of_turn(partners)
  marks = List.filled_by(model.size, taught => {
    drawn = try partners[taught]
    some(Found {
      drawn,
      shape: likenesses[taught][drawn].shape,
      out_of_turn_with: out_of_turn[taught],
    })
  })

  prove every taught in 0..model.size {
    order.shift(partners, taught) == turns_off(marks, taught)
  } by {
    shift_is_turns_off(partners, marks, taught)
  }

  prove if goes_by_sitting(likenesses, attempt.size) {
    every taught in 0..model.size {
      every drawn in 0..attempt.size {
        if marks[taught] is none and likenesses[taught][drawn].shape is not :different {
          any other in 0..model.size {
            has_right_shape(marks[other]) and marks[other]?.drawn == drawn
          }
        }
      }
    }
  }

  marks
}

proof fn shift_is_turns_off(partners: List<Size?>, marks: [Found?], taught: Size) {
  require taught < marks.size == partners.size
  require every i, found in marks { found?.drawn == partners[i] }

  claim order.shift(partners, taught) == turns_off(marks, taught)
}

// Each of his strokes is an exact copy of the one of hers that `traced` gives, and he traced none
// twice. No two of hers lie on top of each other.
pub spec fn is_tracing(model: [Figure], attempt: [Figure], traced: [Size]) -> Bool {
  traced.size == attempt.size
    and (every drawn, taught in traced {
      taught < model.size and attempt[drawn] == model[taught] and not traced[..drawn].has(taught)
    })
    and every a, one in model {
      every b, other in model { a == b or compare(one, other).distance > 0 }
    }
}

pub proof fn traced_strokes_are_matched(model: [Figure], attempt: [Figure], traced: [Size]) {
  require is_tracing(model, attempt, traced)

  claim every taught, found in mark(model, attempt) { (found is not none) == traced.has(taught) }

  if compare_all(model, attempt) returns likenesses {
    prove every drawn, taught in traced { likenesses[taught][drawn].distance == 0 } by {
      likeness.a_moved_copy_is_near(model[taught], model[taught], 0, 0)
    }

    prove every taught in 0..model.size {
      every drawn in 0..attempt.size {
        sits_on(likenesses, taught, drawn) == (traced[drawn] == taught)
      }
    }

    prove goes_by_sitting(likenesses, attempt.size)
  }
}

// The marks could be those of this attempt.
pub spec fn fits(marks: [Found?], model: [Figure], attempt: [Figure]) -> Bool {
  marks.size == model.size and every mark in marks {
    if mark is some(found) { found.drawn < attempt.size }
  }
}

spec fn has_right_shape(mark: Found?) -> Bool {
  mark is some(found) and found.shape is not :different
}

pub spec fn are_crossed(marks: [Found?], one: Int, other: Int) -> Bool {
  marks[one] is some(first)
    and marks[other] is some(second)
    and ((one < other and first.drawn > second.drawn)
      or (one > other and first.drawn < second.drawn))
}

// The difference between a stroke's turn in his order and in hers, among those that both drew.
spec fn turns_off(marks: [Found?], taught: Int) -> Int {
  own = marks[taught] else return 0
  in_his = marks.count(mark => mark is some(found) and found.drawn < own.drawn)
  in_hers = marks[..taught].count(mark => mark is not none)
  (in_his - in_hers).abs()
}

// Returns the positions of the attempt's strokes that stand for nothing in the model.
pub fn extras(marks: [Found?], drawn_count: Size) -> List<Size> {
  claim every drawn in result { drawn < drawn_count }
  claim every drawn in 0..drawn_count {
    result.has(drawn) == every found in marks { found?.drawn != drawn }
  }

  List
    .filled_by(drawn_count, drawn => Size(drawn))
    .filter(drawn => not marks.any(found => found?.drawn == drawn))
}
