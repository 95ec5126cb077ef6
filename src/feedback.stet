// Explains to a pupil how his attempt differs from the teacher's model.
import ./directions { legs, region, route, turns }
import ./geometry { Stroke, area_around, step }
import ./marking { Found }

// A stroke's place or length may be off by this much without a remark.
const slack = 3 * step

// `drawn` is the position of the pupil's stroke that it's about, if there is one.
pub data Remark { drawn: Size?, text: Text }

// There are no remarks if the attempt is right.
pub fn remarks(model: [Stroke], attempt: [Stroke]) -> List<Remark> {
  marks = marking.mark(model, attempt)
  var all = List<Remark>()
  for taught, stroke in model {
    faults = match marks[taught] {
      some(found) => faults_of(found, taught, stroke, attempt[found.drawn])
      none => ["is missing. {how_to_write(stroke)}"]
    }

    for fault in faults {
      all.push(Remark { drawn: marks[taught]?.drawn, text: "Stroke {taught + 1} {fault}" })
    }
  }

  for drawn in marking.extras(marks, attempt.size) {
    all.push(Remark { drawn, text: "Your stroke {drawn + 1} is extra." })
  }

  all
}

fn how_to_write(stroke: Stroke) -> Text {
  "It starts at the {region(stroke.start())} and goes {route(stroke)}."
}

fn faults_of(found: Found, position: Size, taught: Stroke, drawn: Stroke) -> List<Text> {
  var faults = List<Text>()
  match found.shape {
    :forward => {}
    :backward => faults.push("is backward. {how_to_write(taught)}")
    :different => faults.push("has the wrong shape. {contrast(taught, drawn)}")
  }

  if found.out_of_turn_with is some(other) {
    side = if position < other { "before" } else { "after" }
    faults.push("is out of turn. It comes {side} stroke {other + 1}.")
  }

  if found.shape is :different { return faults }

  finer = [corner_fault(taught, drawn), length_fault(taught, drawn), place_fault(taught, drawn)]
  faults + finer.filter_map(fault => fault)
}

fn contrast(taught: Stroke, drawn: Stroke) -> Text {
  (hers, his) = (route(taught), route(drawn))
  if hers == his {
    "Look again at its slope and its proportions."
  } else {
    "It goes {hers}. Yours goes {his}."
  }
}

// A hook is too short to change a stroke's shape much, but it can make another character.
fn corner_fault(taught: Stroke, drawn: Stroke) -> Text? {
  if has_more_corners(taught, drawn) { return "needs a corner or a hook. It goes {route(taught)}." }
  if has_more_corners(drawn, taught) { return "has a corner too many. It goes {route(taught)}." }
  none
}

// A blunt turn may be meant as a corner or not, and a leg that was squeezed to less than a step
// can't be copied with the pen, so neither counts against the pupil.
fn has_more_corners(one: Stroke, other: Stroke) -> Bool {
  sharp = turns(one).count(turn => turn is :sharp)
  too_small = legs(one).count(leg => leg.length() < step)
  sharp - too_small > turns(other).count(turn => turn is not :slight)
}

fn length_fault(taught: Stroke, drawn: Stroke) -> Text? {
  if is_much_longer(drawn.length(), taught.length()) { return "is too long." }
  if is_much_longer(taught.length(), drawn.length()) { return "is too short." }
  none
}

fn is_much_longer(length: Int, other: Int) -> Bool { length - other > max(slack, other / 3) }

fn place_fault(taught: Stroke, drawn: Stroke) -> Text? {
  (hers, his) = (area_around([taught]), area_around([drawn]))
  (right, down) =
    (his.across.middle() - hers.across.middle(), his.down.middle() - hers.down.middle())
  var ways = List<Str>()
  if down.abs() > slack {
    ways.push(if down > 0 { "too low" } else { "too high" })
  }

  if right.abs() > slack {
    ways.push(if right > 0 { "too far right" } else { "too far left" })
  }

  if ways.is_empty() { none } else { "is {ways.join(" and ")}." }
}
