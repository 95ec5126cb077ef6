// The mistakes that a pupil is told about, and the words for them.
import ./directions { region, route }
import ./figure { Figure }
import ./flaws { Flaw }
import ./joins { Fault, Pair }
import ./marking { Found }
import ./vectors { Vector }

// An extra stroke is given by its position in the attempt, and the others by theirs in the model.
pub type Mistake =
  | too_small
  | missing(Size)
  | backward(Size)
  | misshapen(Size)
  | out_of_turn(taught: Size, other: Size)
  // It has the right shape, but not the right corners, length or place.
  | inexact(Size)
  | extra(Size)
  | misjoined(Pair, Fault)

// `drawn` has the positions of the pupil's strokes that it's about.
pub data Remark { drawn: List<Size>, mistake: Mistake, detail: Text = "" }

pub fn Remark.text(self) -> Text {
  // The words name the mistake, and count strokes from 1.
  claim match @mistake {
    :too_small => result == "Your character is too small."
    :missing(taught) => result.starts_with("Stroke {taught + 1} is missing.")
    :backward(taught) => result.starts_with("Stroke {taught + 1} is backward.")
    :misshapen(taught) => result.starts_with("Stroke {taught + 1} has the wrong shape.")
    :out_of_turn(taught, _) => result.starts_with("Stroke {taught + 1} is out of turn.")
    :inexact(taught) => result.starts_with("Stroke {taught + 1} ")
    :extra(drawn) => result.starts_with("Your stroke {drawn + 1} is extra.")
    :misjoined(pair, fault) =>
      result == "Stroke {pair.later + 1} {fault.words} stroke {pair.earlier + 1}."
  }

  match @mistake {
    :too_small => "Your character is too small."
    :missing(taught) => "Stroke {taught + 1} is missing. {@detail}"
    :backward(taught) => "Stroke {taught + 1} is backward. {@detail}"
    :misshapen(taught) => "Stroke {taught + 1} has the wrong shape. {@detail}"
    :out_of_turn(taught, other) => {
      side = if taught < other { "before" } else { "after" }
      "Stroke {taught + 1} is out of turn. It comes {side} stroke {other + 1}."
    }
    :inexact(taught) => "Stroke {taught + 1} {@detail}"
    :extra(drawn) => "Your stroke {drawn + 1} is extra."
    :misjoined(pair, fault) => "Stroke {pair.later + 1} {fault.words} stroke {pair.earlier + 1}."
  }
}

// The detail for a stroke that's missing or backward.
pub fn how_to_write(taught: Figure) -> Text {
  "It starts at the {region(taught.stroke.start())} and goes {route(taught)}."
}

// The detail for one that's misshapen.
pub fn contrast(taught: Figure, drawn: Figure) -> Text {
  (hers, his) = (route(taught), route(drawn))
  if hers == his {
    "Look again at its slope and its proportions."
  } else {
    "It goes {hers}. Yours goes {his}."
  }
}

// The detail for one that's inexact.
pub fn describe_flaw(flaw: Flaw, taught: Figure) -> Text {
  match flaw {
    :corner(:missing) => "needs a corner or a hook. It goes {route(taught)}."
    :corner(:extra) => "has a corner too many. It goes {route(taught)}."
    :corner(:wrong_way) => "turns the wrong way. It goes {route(taught)}."
    :too_long => "is too long."
    :too_short => "is too short."
    :misplaced(off) => "is {describe_place(off)}."
  }
}

fn describe_place(off: Vector) -> Text {
  var words = List<Str>()
  if off.down != 0 {
    words.push(if off.down > 0 { "too low" } else { "too high" })
  }

  if off.right != 0 {
    words.push(if off.right > 0 { "too far right" } else { "too far left" })
  }

  words.join(" and ")
}

pub spec fn mentions(remarks: [Remark], mistake: Mistake) -> Bool {
  any remark in remarks { remark.mistake == mistake }
}

// Remarks about joins come last, sorted by their numbers.
pub spec fn may_precede(first: Mistake, second: Mistake) -> Bool {
  if first is :misjoined(pair, _) { second is :misjoined(next, _) and pair.precedes(next) }
}

// The remark agrees with the marks, and points at the right strokes of his.
pub spec fn is_true(remark: Remark, marks: [Found?], drawn_count: Int) -> Bool {
  match remark.mistake {
    :too_small => false
    :extra(drawn) => remark.drawn == [drawn]
      and drawn < drawn_count
      and every found in marks { found?.drawn != drawn }
    :missing(taught) => remark.drawn.is_empty() and taught < marks.size and marks[taught] is none
    :backward(taught) | :misshapen(taught) | :out_of_turn(taught, _) | :inexact(taught) =>
      taught < marks.size and marks[taught] is some(found) and is_true_of(remark, found, taught)
    :misjoined(pair, _) => pair.earlier < pair.later < marks.size
      and marks[pair.later] is some(later)
      and marks[pair.earlier] is some(earlier)
      and remark.drawn == [later.drawn, earlier.drawn]
  }
}

pub spec fn is_true_of(remark: Remark, found: Found, position: Int) -> Bool {
  remark.drawn == [found.drawn] and match remark.mistake {
    :backward(taught) => taught == position and found.shape is :backward
    :misshapen(taught) => taught == position and found.shape is :different
    :out_of_turn(taught, other) => taught == position and found.out_of_turn_with == other
    :inexact(taught) => taught == position and found.shape is not :different
    :too_small | :missing(_) | :extra(_) | :misjoined(_, _) => false
  }
}
