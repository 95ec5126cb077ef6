// The second way of pairing, for a whole character with each stroke nearest to its own place.
import ../../geometry { step }
import ../likeness { Likeness }
import ./comparisons { farthest_misshapen, is_nearest, is_sound_pairing, nearest }

// Pairs each of the pupil's strokes with the teacher's that it's nearest to, if that leaves none
// over and at most one with the wrong shape.
pub fn partners_by_place(likenesses: [List<Likeness>], drawn_count: Size) -> List<Size?>? {
  proved require every row in likenesses { row.size == drawn_count }

  claim if result is some(partners) { is_sound_pairing(likenesses, partners, drawn_count) }
  claim if result is not none { is_in_place(likenesses, drawn_count) }
  claim if is_in_order_and_place(likenesses, drawn_count) {
    result is some(partners) and every turn in 0..drawn_count { partners[turn] == turn }
  }

  claim if is_in_place(likenesses, drawn_count) {
    result is some(partners) and is_paired_by_place(likenesses, partners)
  }

  if drawn_count != likenesses.size { return none }

  places = List.filled_by(drawn_count, drawn => nearest(likenesses, drawn))
  partners = List<Size?>.filled_by(drawn_count, taught => places.find(taught))
  prove if is_in_order_and_place(likenesses, drawn_count) {
    every turn in 0..drawn_count { places[turn] == turn }
  }

  prove if is_in_order_and_place(likenesses, drawn_count) {
    every turn in 0..drawn_count { partners[turn] == turn }
  }

  prove if is_in_place(likenesses, drawn_count) { is_paired_by_place(likenesses, partners) }

  if partners.has(none) { return none }
  prove is_paired_by_place(likenesses, partners)
  proof pigeonhole_in_range(partners, partner => partner else 0, 0, drawn_count)

  var crooked: Size? = none
  for taught, row in likenesses {
    invariant every done in 0..taught {
      is_crooked(likenesses, partners, done) == (crooked == done)
    }

    invariant if crooked is some(done) { done < taught }
    invariant if crooked is some(done) {
      partners[done] is some(own) and (own == done or likenesses[done][own].distance <= 7 * step)
    }

    drawn = try partners[taught]
    if row[drawn].shape is not :different { continue }

    // One that's both far off and in another turn is likelier to be extra.
    is_stray = drawn != taught and row[drawn].distance > farthest_misshapen
    prove is_crooked_in_place(likenesses, taught, drawn)
    prove if crooked is some(done) {
      partners[done] is some(other) and is_crooked_in_place(likenesses, done, other)
    }

    prove if is_in_place(likenesses, drawn_count) { crooked is none and not is_stray }
    if crooked is not none or is_stray { return none }
    crooked = taught
  }

  partners
}

// He drew as many strokes as she did, each is nearest to hers of the same turn, and at most one has
// the wrong shape for that stroke.
pub spec fn is_in_order_and_place(likenesses: [List<Likeness>], drawn_count: Int) -> Bool {
  drawn_count == likenesses.size
    and (every turn in 0..drawn_count { is_nearest(likenesses, turn, turn) })
    and every later in 0..drawn_count {
      every earlier in 0..later {
        likenesses[earlier][earlier].shape is not :different
          or likenesses[later][later].shape is not :different
      }
    }
}

// He drew as many strokes as she did, in any order, and each of hers is the nearest to one of his.
// At most one of those has the wrong shape, and it's in its turn or within seven steps.
pub spec fn is_in_place(likenesses: [List<Likeness>], drawn_count: Int) -> Bool {
  drawn_count == likenesses.size
    and (every taught in 0..drawn_count {
      any drawn in 0..drawn_count { is_nearest(likenesses, taught, drawn) }
    })
    and every taught in 0..drawn_count {
      every drawn in 0..drawn_count {
        if is_crooked_in_place(likenesses, taught, drawn) {
          (drawn == taught or likenesses[taught][drawn].distance <= 7 * step)
            and every earlier in 0..taught {
              every other in 0..drawn_count { not is_crooked_in_place(likenesses, earlier, other) }
            }
        }
      }
    }
}

spec fn is_crooked_in_place(likenesses: [List<Likeness>], taught: Int, drawn: Int) -> Bool {
  is_nearest(likenesses, taught, drawn) and likenesses[taught][drawn].shape is :different
}

pub spec fn is_paired_by_place(likenesses: [List<Likeness>], partners: [Size?]) -> Bool {
  every taught, partner in partners {
    partner is some(drawn) and is_nearest(likenesses, taught, drawn)
  }
}

spec fn is_crooked(likenesses: [List<Likeness>], partners: [Size?], taught: Int) -> Bool {
  partners[taught] is some(drawn) and likenesses[taught][drawn].shape is :different
}
