// The last way of pairing, which suits any attempt. Strokes of the right shape are paired first,
// with no regard to their direction or their order, and then any others that are close.
import ../likeness { Likeness }
import ../vectors { Vector }
import ./assignment
import ./by_sitting { sitting_limit }
import ./comparisons { farthest_misshapen, is_sound_pairing }

// It allows for the drift of his whole character, unless that's misleading.
pub fn partners_by_shape(likenesses: [List<Likeness>], drawn_count: Size) -> List<Size?> {
  proved require every row in likenesses { row.size == drawn_count }

  claim is_sound_pairing(likenesses, result, drawn_count)

  drift = find_drift(likenesses, drawn_count)
  partners = partners_without(drift, likenesses, drawn_count)
  if is_misleading(drift, likenesses, drawn_count, partners) {
    partners_without(Vector {}, likenesses, drawn_count)
  } else {
    partners
  }
}

// Of several alike strokes, it chooses by where his would be if they were moved back by `drift`.
fn partners_without(drift: Vector, likenesses: [List<Likeness>], drawn_count: Size) -> List<Size?> {
  proved require every row in likenesses { row.size == drawn_count }

  claim is_sound_pairing(likenesses, result, drawn_count)

  alike = distances_if_alike(likenesses, drift)
  var partners = List<Size?>.filled(likenesses.size, none)
  assignment.pair_up(edit partners, alike, drawn_count)
  assignment.pair_up(edit partners, likenesses.map(row => row.map(distance_if_close)), drawn_count)
  partners
}

// If he hasn't finished, a few crooked strokes can match ones that he hasn't reached, and make his
// character seem moved. That mustn't get a stroke that he traced called missing. But one that lands
// on hers because all of his are moved alike isn't a tracing.
fn is_misleading(
  drift: Vector,
  likenesses: [List<Likeness>],
  drawn_count: Size,
  partners: [Size?],
) -> Bool {
  drawn_count < likenesses.size
    and loses_a_traced_stroke(likenesses, partners)
    and not is_all_moved(likenesses, partners, drift)
}

fn loses_a_traced_stroke(likenesses: [List<Likeness>], partners: [Size?]) -> Bool {
  any taught, row in likenesses {
    partners[taught] is none and row.any(likeness => likeness.distance == 0)
  }
}

// Each of his strokes would be near enough to sit on its partner, if it were moved back by `drift`.
fn is_all_moved(likenesses: [List<Likeness>], partners: [Size?], drift: Vector) -> Bool {
  not any taught, partner in partners {
    partner is some(drawn) and likenesses[taught][drawn].distance_without(drift) >= sitting_limit
  }
}

// Returns how far the attempt as a whole lies from the model. It goes by the median of the strokes,
// so that a few stray ones don't count.
fn find_drift(likenesses: [List<Likeness>], drawn_count: Size) -> Vector {
  alike = distances_if_alike(likenesses, Vector {})
  var offsets = assignment.most_pairs(alike, drawn_count)
    .map(((taught, drawn)) => likenesses[taught][drawn].offset)

  // Between two middle values, the less drift the better.
  if offsets.size % 2 == 0 { offsets.push(Vector {}) }
  Vector {
    right: offsets.map(offset => offset.right).sorted()[offsets.size / 2],
    down: offsets.map(offset => offset.down).sorted()[offsets.size / 2],
  }
}

fn distances_if_alike(likenesses: [List<Likeness>], drift: Vector) -> List<List<Size?>> {
  claim result.size == likenesses.size
  claim every taught, row in likenesses {
    result[taught].size == row.size and every drawn, likeness in row {
      (result[taught][drawn] is none) == (likeness.shape is :different)
    }
  }

  likenesses.map(row => row.map(likeness => distance_if_alike(likeness, drift)))
}

fn distance_if_alike(likeness: Likeness, drift: Vector) -> Size? {
  if likeness.shape is :different { none } else { likeness.distance_without(drift) }
}

fn distance_if_close(likeness: Likeness) -> Size? {
  if likeness.distance > farthest_misshapen { none } else { likeness.distance }
}
