// The table that every way of pairing reads, in which each of her strokes is compared with each of
// his, and what can be said of a pairing from that.
import ../../geometry { step }
import ../figure { Figure }
import ../likeness { Likeness, compare }
import ./assignment

// A stroke of the wrong shape counts as a try at one of the teacher's if it's this close.
pub const farthest_misshapen = 7 * step

// Returns a row for each of the teacher's strokes, with an item for each of the pupil's.
pub fn compare_all(model: [Figure], attempt: [Figure]) -> List<List<Likeness>> {
  model.map(taught => attempt.map(drawn => compare(taught, drawn)))
}

pub spec fn is_nearest(likenesses: [List<Likeness>], taught: Int, drawn: Int) -> Bool {
  every other in 0..likenesses.size {
    other == taught or likenesses[taught][drawn].distance < likenesses[other][drawn].distance
  }
}

// Returns the teacher's stroke that this one of the pupil's is nearest to, or none if it's a tie.
pub fn nearest(likenesses: [List<Likeness>], drawn: Size) -> Size? {
  proved require every row in likenesses { drawn < row.size }

  claim every taught in 0..likenesses.size {
    (result == taught) == is_nearest(likenesses, taught, drawn)
  }

  find_least(likenesses.map(row => row[drawn].distance))
}

// Returns the position of the least distance, or none if it's a tie.
pub fn find_least(distances: [Size]) -> Size? {
  least = try distances.min()
  first = try distances.find(least)
  if distances[first + 1..].has(least) { none } else { first }
}

// No stroke is counted twice, and none of hers goes without one of its shape that's to spare.
pub spec fn is_sound_pairing(
  likenesses: [List<Likeness>],
  partners: [Size?],
  drawn_count: Int,
) -> Bool {
  partners.size == likenesses.size
    and assignment.is_one_to_one(partners, drawn_count)
    and every taught in 0..partners.size {
      (partners[taught] is some(own) and likenesses[taught][own].shape is not :different)
        or every drawn in 0..drawn_count {
          likenesses[taught][drawn].shape is :different or any other in 0..partners.size {
            partners[other] == drawn and likenesses[other][drawn].shape is not :different
          }
        }
    }
}
