// Compares the hooks at the ends of two strokes. Each is judged by the corner that it hangs from,
// so a bend in another part of either stroke can't stand in for it.
import ../geometry { step }
import ./corners { Corner, corners, legs }
import ./figure { Figure }
import ./likeness { difference }

pub type Fault = missing | extra | wrong_way

// Both strokes have to run the same way.
pub fn fault(hers: Figure, his: Figure) -> Fault? {
  claim if his == hers { result is none }

  either(fault_at_end(hers.reversed(), his.reversed()), fault_at_end(hers, his))
}

// A hook that's missing at one end and extra at the other is at the wrong end.
table either(at_start: Fault?, at_end: Fault?) -> Fault? {
  some(:missing)   | some(:extra)   => :wrong_way
  some(:extra)     | some(:missing) => :wrong_way
  none             | _              => at_end
  some(:wrong_way) | some(_)        => at_end
  some(_)          | _              => at_start
}

// A stroke's last corner, with the part that leads up to it and the leg that follows it.
type Tail { whole: Figure, stem: Figure, corner: Corner, leg: Figure }

fn tail_of(whole: Figure) -> Tail? {
  corner = try corners(whole).last()
  leg = try legs(whole).last()
  Tail { whole, stem: whole.between(0, whole.last_point() - leg.last_point()), corner, leg }
}

// The pen can't copy one that was squeezed to less than a step, and a leg of more than two fifths
// of the stroke is part of its shape.
fn Tail.is_hook(self) -> Bool {
  @corner.shorter_leg >= step and 5 * @leg.length() <= 2 * @whole.length()
}

// A blunt bend may be meant as a hook or not.
fn Tail.is_needed(self) -> Bool { @is_hook() and @corner.is_sharp() }

fn fault_at_end(hers: Figure, his: Figure) -> Fault? {
  claim if his == hers { result is none }

  match (tail_of(hers), tail_of(his)) {
    (none, none) => none
    (some(taught), none) => if taught.is_needed() { :missing } else { none }
    (none, some(drawn)) => if drawn.is_needed() { :extra } else { none }
    (some(taught), some(drawn)) => fault_between(taught, drawn)
  }
}

fn fault_between(hers: Tail, his: Tail) -> Fault? {
  claim if his == hers { result is none }

  if his.lacks_hook_of(hers) { return :missing }
  if hers.lacks_hook_of(his) { return :extra }
  if his.bends_from(hers) { :wrong_way } else { none }
}

fn Tail.lacks_hook_of(self, other: Tail) -> Bool {
  if not @stops_before(other) { return false }

  // In a zigzag, either stroke could be the other with one more leg.
  if other.stops_before(self) and difference(@whole, other.stem) >= difference(@stem, other.whole) {
    return false
  }

  if other.is_needed() { return true }

  // A hook that's rounded may bend sharply first, and then bluntly.
  other.is_hook()
    and tail_of(other.stem) is some(first)
    and first.is_needed()
    and @stops_before(first)
}

// This stroke ends on the leg that the other's hook hangs from, so its own last corner is a bend in
// another part. If the leg curves, either the whole of it or its last piece may show that.
fn Tail.stops_before(self, other: Tail) -> Bool {
  stem = other.corner.arriving
  is_far_back = not @is_needed() and @starts_well_before(other)
  [(@leg.chord(), other.leg.chord()), (@leg.last_heading(), other.leg.last_heading())].any(
    ((own, hook)) => {
      own.is_nearer(stem, hook) and (is_far_back or stem.is_nearer(own, @corner.arriving))
    }
  )
}

// This leg is over a third of its stroke, and would be over three steps longer than the other if
// the strokes were equally long.
fn Tail.starts_well_before(self, other: Tail) -> Bool {
  3 * @leg.length() > @whole.length()
    and @leg.length() * other.whole.length() > (other.leg.length() + 3 * step) * @whole.length()
}

// Both have a hook that hangs from the same leg, and they don't bend alike.
fn Tail.bends_from(self, other: Tail) -> Bool {
  (own, hook) = (@corner, other.corner)
  @is_hook()
    and other.is_hook()
    and hook.arriving.is_nearer(own.arriving, own.leaving)
    and own.arriving.is_nearer(hook.arriving, hook.leaving)
    and not own.bends_like(hook)
}
