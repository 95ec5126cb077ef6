// What can still be wrong with a stroke that has the right shape: its corners, length and place.
import ../geometry { step }
import ./corner_faults
import ./figure { Figure }
import ./vectors { Vector, vector }

// A stroke's place or length may be off by this much without a remark.
const slack = 3 * step

pub type Flaw =
  | corner(corner_faults.Fault)
  | too_long
  | too_short
  // How far it's off, with 0 for an axis along which it's near enough.
  | misplaced(Vector)

pub fn flaws(hers: Figure, his: Figure) -> List<Flaw> {
  // Her own stroke has none.
  claim if his == hers { result.is_empty() }

  in_corners = corner_faults.fault(hers, his).map(fault => Flaw.corner(fault))
  [in_corners, length_flaw(hers, his), place_flaw(hers, his)].filter_map(flaw => flaw)
}

fn length_flaw(hers: Figure, his: Figure) -> Flaw? {
  if is_much_longer(his.length(), hers.length()) { return :too_long }
  if is_much_longer(hers.length(), his.length()) { return :too_short }
  none
}

fn is_much_longer(length: Int, other: Int) -> Bool { length - other > max(slack, other / 3) }

fn place_flaw(hers: Figure, his: Figure) -> Flaw? {
  off = vector(hers.stroke.middle(), his.stroke.middle())
  too_far = Vector { right: if_too_far(off.right), down: if_too_far(off.down) }
  if too_far == Vector {} { none } else { :misplaced(too_far) }
}

fn if_too_far(distance: Int) -> Int {
  if distance.abs() > slack { distance } else { 0 }
}
