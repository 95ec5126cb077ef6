// The rule for which strokes are out of turn.
//
// `partners[taught]` is the position of the stroke that he drew for hers, if it has one.

// Returns an item for each of her strokes. If that's out of turn, the item is a stroke of hers that
// it was drawn on the wrong side of.
pub fn out_of_turn(partners: [Size?]) -> List<Size?> {
  shifts = List.filled_by(partners.size, taught => shift(partners, taught))
  List.filled_by(partners.size, taught => out_of_turn_with(partners, shifts, taught))
}

// Of two swapped strokes, the one that's shifted further is blamed, or both if it's a tie. So a
// first stroke that's left until last is one mistake, and doesn't put all the others out of turn.
fn out_of_turn_with(partners: [Size?], shifts: [Int], taught: Size) -> Size? {
  for other in 0..partners.size {
    if are_swapped(partners, taught, other) and shifts[taught] >= shifts[other] { return other }
  }

  none
}

// Whether both strokes were drawn, and in the opposite order to the teacher's.
fn are_swapped(partners: [Size?], one: Size, other: Size) -> Bool {
  (some(drawn), some(other_drawn)) = (partners[one], partners[other]) else return false
  if one < other { drawn > other_drawn } else { drawn < other_drawn }
}

// How many turns early or late a stroke is, leaving aside strokes that are missing or extra.
pub fn shift(partners: [Size?], taught: Size) -> Int {
  drawn = partners[taught] else return 0
  due = partners[..taught].count(partner => partner is not none)
  (partners.count(partner => partner is some(other) and other < drawn) - due).abs()
}
