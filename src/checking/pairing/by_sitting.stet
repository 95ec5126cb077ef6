// The first way of pairing, for an attempt whose strokes sit on hers, however many are crooked.
import ../../geometry { step }
import ../likeness { Likeness }
import ./assignment
import ./comparisons { find_least, is_nearest, nearest }

// A stroke can only sit on one of the teacher's if it's closer than this.
pub const sitting_limit = 2 * step

// Pairs each of the teacher's strokes with the one that sits on it, unless that leaves over both
// one of hers and one of his, or one of hers whose shape a crooked one has.
pub fn partners_by_sitting(likenesses: [List<Likeness>], drawn_count: Size) -> List<Size?>? {
  proved require every row in likenesses { row.size == drawn_count }

  claim (result is not none) == goes_by_sitting(likenesses, drawn_count)
  claim if result is some(partners) { is_paired_by_sitting(likenesses, partners, drawn_count) }

  partners = List.filled_by(likenesses.size, taught => sitter(likenesses, drawn_count, taught))
  is_any_extra = any drawn in 0..drawn_count { not partners.has(drawn) }
  prove is_any_extra == not all_sit(likenesses, drawn_count)
  if is_any_extra and partners.has(none) { return none }

  for taught, partner in partners {
    invariant every done in 0..taught {
      every drawn in 0..drawn_count { not is_crooked_like_left_out(likenesses, done, drawn) }
    }

    drawn = partner else continue
    if likenesses[taught][drawn].shape is not :different { continue }
    is_like_left_out = any other, row in likenesses {
      partners[other] is none and row[drawn].shape is not :different
    }

    if is_like_left_out { return none }
  }

  partners
}

// Returns the pupil's stroke that sits on this one of the teacher's.
fn sitter(likenesses: [List<Likeness>], drawn_count: Size, taught: Size) -> Size? {
  proved require taught < likenesses.size
  proved require every row in likenesses { row.size == drawn_count }

  claim if result is some(drawn) { drawn < drawn_count }
  claim every drawn in 0..drawn_count { (result == drawn) == sits_on(likenesses, taught, drawn) }

  distances = likenesses[taught].map(likeness => likeness.distance)
  drawn = try find_least(distances)
  if distances[drawn] < sitting_limit and nearest(likenesses, drawn) == taught {
    drawn
  } else {
    none
  }
}

// Each of his strokes sits on one of hers, or each of hers is sat on, and the exception that
// README.md gives doesn't apply.
pub spec fn goes_by_sitting(likenesses: [List<Likeness>], drawn_count: Int) -> Bool {
  (all_sit(likenesses, drawn_count)
      or every taught in 0..likenesses.size { is_sat_on(likenesses, taught) })
    and not has_crooked_like_left_out(likenesses, drawn_count)
}

pub spec fn is_paired_by_sitting(
  likenesses: [List<Likeness>],
  partners: [Size?],
  drawn_count: Int,
) -> Bool {
  partners.size == likenesses.size
    and assignment.is_one_to_one(partners, drawn_count)
    and every taught in 0..partners.size {
      every drawn in 0..drawn_count {
        (partners[taught] == drawn) == sits_on(likenesses, taught, drawn)
      }
    }
}

// The two are less than two steps apart, and each is the other's nearest, with no tie.
pub spec fn sits_on(likenesses: [List<Likeness>], taught: Int, drawn: Int) -> Bool {
  row = likenesses[taught]
  row[drawn].distance < 2 * step
    and is_nearest(likenesses, taught, drawn)
    and every other in 0..row.size { other == drawn or row[drawn].distance < row[other].distance }
}

spec fn is_sat_on(likenesses: [List<Likeness>], taught: Int) -> Bool {
  any drawn in 0..likenesses[taught].size { sits_on(likenesses, taught, drawn) }
}

spec fn all_sit(likenesses: [List<Likeness>], drawn_count: Int) -> Bool {
  every drawn in 0..drawn_count {
    any taught in 0..likenesses.size { sits_on(likenesses, taught, drawn) }
  }
}

pub spec fn all_sit_in_order(likenesses: [List<Likeness>], drawn_count: Int) -> Bool {
  all_sit(likenesses, drawn_count) and every taught in 0..likenesses.size {
    every drawn in 0..drawn_count {
      if sits_on(likenesses, taught, drawn) {
        every earlier in 0..taught {
          every later in drawn..drawn_count { not sits_on(likenesses, earlier, later) }
        }
      }
    }
  }
}

// His stroke has the wrong shape for this one that it sits on, and the right shape for one that
// nothing sits on.
spec fn is_crooked_like_left_out(likenesses: [List<Likeness>], taught: Int, drawn: Int) -> Bool {
  sits_on(likenesses, taught, drawn)
    and likenesses[taught][drawn].shape is :different
    and any other in 0..likenesses.size {
      not is_sat_on(likenesses, other) and likenesses[other][drawn].shape is not :different
    }
}

pub spec fn has_crooked_like_left_out(likenesses: [List<Likeness>], drawn_count: Int) -> Bool {
  any taught in 0..likenesses.size {
    any drawn in 0..drawn_count { is_crooked_like_left_out(likenesses, taught, drawn) }
  }
}
