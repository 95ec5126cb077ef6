// Judges the corners of a stroke that has the right shape: first the hooks at its ends, and then
// all of its corners together.
import ../geometry { step }
import ./corners { Corner, bends, corners, legs }
import ./figure { Figure }
import ./likeness { compare, difference }
import ./vectors { ahead, aside }

pub type Fault = missing | extra | wrong_way

// A stroke has at most one fault. He may have drawn it from either end.
pub fn fault(hers: Figure, his: Figure) -> Fault? {
  hook_fault(hers, his) else other_corner_fault(hers, his)
}

// The pen can't copy a leg that was squeezed to less than a step, so its corner doesn't count.
fn is_drawable(leg_length: Int) -> Bool { leg_length >= step }

// Returns his stroke as it is when it's followed in her direction. If it goes out and straight
// back, that may be from either end.
fn followed_like_hers(hers: Figure, his: Figure) -> List<Figure> {
  claim if his == hers or his.reversed() == hers { result.has(hers) }

  from_either_end: List<Figure> = [his, his.reversed()]
  from_either_end.filter(followed => compare(hers, followed).shape is not :backward)
}

// A hook is too short to change a stroke's shape much, but it can make another character. Each is
// judged by the corner that it hangs from, so a bend in another part can't stand in for it.
fn hook_fault(hers: Figure, his: Figure) -> Fault? {
  claim if his == hers or his.reversed() == hers { result is none }

  faults = followed_like_hers(hers, his).map(followed => fault_at_ends(hers, followed))
  if faults.has(none) { none } else { faults[0] }
}

// Both strokes have to run in the same direction.
fn fault_at_ends(hers: Figure, his: Figure) -> Fault? {
  claim if his == hers { result is none }

  either(fault_at_end(hers.reversed(), his.reversed()), fault_at_end(hers, his))
}

// A hook that's missing at one end and extra at the other is at the wrong end.
table either(at_start: Fault?, at_end: Fault?) -> Fault? {
  some(:missing)   | some(:extra)   => :wrong_way
  some(:extra)     | some(:missing) => :wrong_way
  none             | _              => at_end
  some(:wrong_way) | some(_)        => at_end
  some(_)          | _              => at_start
}

// A stroke's last corner, with the part that leads up to it and the leg that follows it.
type Tail { whole: Figure, stem: Figure, corner: Corner, leg: Figure }

fn tail_of(whole: Figure) -> Tail? {
  corner = try corners(whole).last()
  leg = try legs(whole).last()
  Tail { whole, stem: whole.between(0, whole.last_point() - leg.last_point()), corner, leg }
}

// A leg of more than two fifths of the stroke is part of its shape.
fn Tail.is_hook(self) -> Bool {
  is_drawable(@corner.shorter_leg) and 5 * @leg.length() <= 2 * @whole.length()
}

// A blunt bend may be meant as a hook or not.
fn Tail.is_needed(self) -> Bool { @is_hook() and @corner.is_sharp() }

fn fault_at_end(hers: Figure, his: Figure) -> Fault? {
  claim if his == hers { result is none }

  match (tail_of(hers), tail_of(his)) {
    (none, none) => none
    (some(taught), none) => if taught.is_needed() { :missing } else { none }
    (none, some(drawn)) => if drawn.is_needed() { :extra } else { none }
    (some(taught), some(drawn)) => fault_between(taught, drawn)
  }
}

fn fault_between(hers: Tail, his: Tail) -> Fault? {
  claim if his == hers { result is none }

  if his.lacks_hook_of(hers) { return :missing }
  if hers.lacks_hook_of(his) { return :extra }
  if his.bends_from(hers) { :wrong_way } else { none }
}

fn Tail.lacks_hook_of(self, other: Tail) -> Bool {
  if not @stops_before(other) { return false }

  // In a zigzag, either stroke could be the other with one more leg.
  if other.stops_before(self) and difference(@whole, other.stem) >= difference(@stem, other.whole) {
    return false
  }

  if other.is_needed() { return true }

  // A hook that's rounded may bend sharply first, and then bluntly.
  other.is_hook()
    and tail_of(other.stem) is some(first)
    and first.is_needed()
    and @stops_before(first)
}

// This stroke ends on the leg that the other's hook hangs from, so its own last corner is a bend in
// another part. If the leg curves, either the whole of it or its last piece may show that.
fn Tail.stops_before(self, other: Tail) -> Bool {
  stem = other.corner.arriving
  is_far_back = not @is_needed() and @starts_well_before(other)
  [(@leg.chord(), other.leg.chord()), (@leg.last_heading(), other.leg.last_heading())].any(
    ((own, hook)) => {
      own.is_nearer(stem, hook) and (is_far_back or stem.is_nearer(own, @corner.arriving))
    }
  )
}

// This leg is over a third of its stroke, and would be over three steps longer than the other if
// the strokes were equally long.
fn Tail.starts_well_before(self, other: Tail) -> Bool {
  3 * @leg.length() > @whole.length()
    and @leg.length() * other.whole.length() > (other.leg.length() + 3 * step) * @whole.length()
}

// Both have a hook that hangs from the same leg, and they don't bend alike.
fn Tail.bends_from(self, other: Tail) -> Bool {
  (own, hook) = (@corner, other.corner)
  @is_hook()
    and other.is_hook()
    and hook.arriving.is_nearer(own.arriving, own.leaving)
    and own.arriving.is_nearer(hook.arriving, hook.leaving)
    and not bend_alike(own, hook)
}

// This goes by every corner, so a hook that has passed is looked at again, like any other.
fn other_corner_fault(hers: Figure, his: Figure) -> Fault? {
  if has_more_corners(hers, his) { return :missing }
  if has_more_corners(his, hers) { return :extra }
  if bends_wrongly(hers, his) { :wrong_way } else { none }
}

// A blunt bend may be meant as a corner or not, so it never counts against the pupil.
fn has_more_corners(one: Figure, other: Figure) -> Bool {
  sharp = bends(one).count(bend => bend is :sharp)
  undrawable = legs(one).count(leg => not is_drawable(leg.length()))
  sharp - undrawable > bends(other).count(bend => bend is not :slight)
}

// Each has a corner that the other lacks.
fn bends_wrongly(hers: Figure, his: Figure) -> Bool {
  claim if his == hers or his.reversed() == hers { not result }

  followed_like_hers(hers, his)
    .all(followed => has_own_corner(hers, followed) and has_own_corner(followed, hers))
}

fn has_own_corner(one: Figure, other: Figure) -> Bool {
  claim if one == other { not result }

  others = corners(other)
  corners(one).any(
    corner => is_drawable(corner.shorter_leg) and not others.any(each => are_alike(each, corner))
  )
}

// The pens arrive within about 60 degrees of each other, and bend alike. A hook at a stroke's start
// is the leg that arrives, so this holds it to 60 degrees. One at the end may be off by 90.
fn are_alike(one: Corner, other: Corner) -> Bool {
  claim if one == other { result }

  aside(one.arriving, other.arriving).abs() <= 2 * ahead(one.arriving, other.arriving)
    and bend_alike(one, other)
}

// The pens don't bend to opposite sides, and leave within a right angle of each other.
fn bend_alike(one: Corner, other: Corner) -> Bool {
  claim if one == other { result }

  aside(one.arriving, one.leaving).sign() * aside(other.arriving, other.leaving).sign() >= 0
    and ahead(one.leaving, other.leaving) >= 0
}
