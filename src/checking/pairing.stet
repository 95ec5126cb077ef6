// Decides which of the pupil's strokes stands for each of the teacher's.
import ./figure { Figure }
import ./likeness { Likeness }
import ./pairing/by_place {
  is_in_order_and_place, is_in_place, is_paired_by_place, partners_by_place,
}
import ./pairing/by_shape { partners_by_shape }
import ./pairing/by_sitting { goes_by_sitting, is_paired_by_sitting, partners_by_sitting }
import ./pairing/comparisons { compare_all, is_sound_pairing }

// Returns, for each of her strokes, the position of the one that he drew for it, if it has one. The
// first of three ways that fits the attempt is used.
pub fn find_partners(likenesses: [List<Likeness>], drawn_count: Size) -> List<Size?> {
  proved require every row in likenesses { row.size == drawn_count }

  claim if goes_by_sitting(likenesses, drawn_count) {
    is_paired_by_sitting(likenesses, result, drawn_count)
  } else {
    is_sound_pairing(likenesses, result, drawn_count)
  }

  claim if is_in_order_and_place(likenesses, drawn_count) {
    every turn in 0..drawn_count { result[turn] == turn }
  }

  claim if is_in_place(likenesses, drawn_count) { is_paired_by_place(likenesses, result) }

  // Shape comes last, since by that a crooked stroke could pass for its neighbor.
  if partners_by_sitting(likenesses, drawn_count) is some(partners) { return partners }
  if partners_by_place(likenesses, drawn_count) is some(partners) { return partners }
  partners_by_shape(likenesses, drawn_count)
}

// Where his strokes lie settles which of hers each stands for, in one of the first two ways.
pub fn is_settled_by_place(model: [Figure], attempt: [Figure]) -> Bool {
  claim result
    == (goes_by_sitting(compare_all(model, attempt), attempt.size)
      or is_in_place(compare_all(model, attempt), attempt.size))
  claim if is_in_order_and_place(compare_all(model, attempt), attempt.size) { result }

  likenesses = compare_all(model, attempt)
  partners_by_sitting(likenesses, attempt.size) is not none
    or partners_by_place(likenesses, attempt.size) is not none
}
