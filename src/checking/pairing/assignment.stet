// Pairs strokes so that they're as close as can be overall, given only a table of distances.
//
// `partners[taught]` is the position of the stroke that he drew for hers, if it has one.
// `distances[taught][drawn]` is how far apart two strokes are, or none if they may not be paired.
import graph
import ../../geometry

// Other pairs are rearranged to make room for one more, unless that costs more than a pair that's
// this far apart.
const farthest_rearranged = geometry.side / 2

pub spec fn is_one_to_one(partners: [Size?], drawn_count: Int) -> Bool {
  (every partner in partners {
    if partner is some(drawn) { drawn < drawn_count }
  })
    and every a in 0..partners.size {
      every b in 0..partners.size { a == b or partners[a] is none or partners[a] != partners[b] }
    }
}

// Gives partners to strokes that have none.
pub fn pair_up(edit partners: List<Size?>, distances: [List<Size?>], drawn_count: Size) {
  proved require distances.size == partners.size
  proved require every row in distances { row.size == drawn_count }
  proved require is_one_to_one(partners, drawn_count)

  claim partners.size == (old partners).size and is_one_to_one(partners, drawn_count)

  // Old pairs stay, and new ones are allowed.
  claim every taught in 0..partners.size {
    partners[taught] == (old partners)[taught]
      or ((old partners)[taught] is none
        and partners[taught] is some(drawn)
        and distances[taught][drawn] is not none)
  }

  // No two strokes that could be a pair are both left over.
  claim every taught in 0..partners.size { is_settled(partners, distances[taught], taught) }

  // The best pairing overall is only a suggestion, so the claims don't depend on it.
  suggested = closest_overall(partners, distances, drawn_count)
  for taught in 0..partners.size {
    if partners[taught] is none
        and suggested[taught] is some(drawn)
        and is_free(partners, distances[taught], drawn) {
      partners[taught] = drawn
    }
  }

  for taught in 0..partners.size {
    invariant every done in 0..taught { is_settled(partners, distances[done], done) }

    if partners[taught] is none { partners[taught] = closest_free(partners, distances[taught]) }
  }
}

spec fn is_settled(partners: [Size?], distances: [Size?], taught: Int) -> Bool {
  partners[taught] is not none
    or every drawn in 0..distances.size { distances[drawn] is none or partners.has(drawn) }
}

fn is_free(partners: [Size?], distances: [Size?], drawn: Size) -> Bool {
  distances[drawn] is not none and not partners.has(drawn)
}

fn closest_free(partners: [Size?], distances: [Size?]) -> Size? {
  claim match result {
    some(drawn) => drawn < distances.size and is_free(partners, distances, drawn)
    none => every drawn in 0..distances.size { not is_free(partners, distances, drawn) }
  }

  var closest: Size? = none, least = Int.max_value()
  for drawn, allowed in distances {
    if allowed is some(distance)
        and not partners.has(drawn)
        and (closest is none or distance < least) {
      (closest, least) = (drawn, distance)
    }
  }

  closest
}

// Returns as many (taught, drawn) pairs as there can be, however far apart, and of those the
// closest overall.
pub fn most_pairs(distances: [List<Size?>], drawn_count: Size) -> List<(Size, Size)> {
  costs = distances.flat_map(row => row.map(allowed => match allowed {
    some(distance) => u32(distance * distance)
    none => u32.max_value()
  }))

  var pairs = List<(Size, Size)>()
  for taught, assigned in graph.min_cost_assignment(distances.size, drawn_count, costs) {
    if assigned is some(drawn) and distances[taught][drawn] is not none {
      pairs.push((taught, drawn))
    }
  }

  pairs
}

// Pairs the free strokes so that the sum of the squared distances is least. Taking the closest pair
// first would match a 三 that's drawn too low with the wrong lines, and call it out of turn.
fn closest_overall(partners: [Size?], distances: [List<Size?>], drawn_count: Size) -> List<Size?> {
  unpaired = cost(farthest_rearranged, 0)
  is_taken = List.filled_by(drawn_count, drawn => partners.has(drawn))
  var costs = List.filled(partners.size * drawn_count, unpaired)
  for taught, row in distances {
    if partners[taught] is not none { continue }
    for drawn, allowed in row {
      if allowed is some(distance) and distance < farthest_rearranged and not is_taken[drawn] {
        costs[taught * drawn_count + drawn] = cost(distance, drawn - taught)
      }
    }
  }

  assigned = graph.min_cost_assignment(partners.size, drawn_count, costs)
  List.filled_by(partners.size, taught => {
    drawn: Size = try assigned[taught]
    if costs[taught * drawn_count + drawn] < unpaired { some(drawn) } else { none }
  })
}

// The turns only break ties, so that strokes which can't be told apart are taken to be in order.
fn cost(distance: Size, turns_apart: Int) -> u32 {
  u32(distance * distance * 1000 + min(turns_apart * turns_apart, 999))
}
